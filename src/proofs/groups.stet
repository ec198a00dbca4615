// The lemmas behind the claims in groups.stet.
part of groups

// What `trial_of` claims of a list of accounts holds of the ids that they are stored under.
proof fn is_trial_for_ids(state: State, ids: [Text], accounts: [Account], found: Trial) {
  require accounts.size == ids.size
  require every i in 0..ids.size { state.accounts.row(ids[i]) == accounts[i] }
  require trial.is_trial_of(accounts, found)
  claim is_trial_for(state, ids, found)

  prove accounts.sum(account => trial.days_granted(account))
    == ids.sum(id => days_granted_to(state, id))
  prove every day: Date {
    trial.grants_deadline(accounts, day) == ids.any(id => was_granted(state, id, day))
  }

  prove every i in 0..ids.size {
    if trial.has_terms_of(accounts, accounts[i], found) { has_terms_of(state, ids, ids[i], found) }
  }
}
