// The lemmas behind the claims in groups.stet.
part of groups

// What `trial_of` claims of a list of accounts holds of the ids that they are stored under.
proof fn is_trial_for_ids(state: State, ids: [Text], accounts: [Account], found: Trial) {
  require accounts.size == ids.size
  require every i in 0..ids.size { state.accounts.row(ids[i]) == accounts[i] }
  require trial.is_trial_of(accounts, found)
  claim is_trial_for(state, ids, found)

  prove accounts.sum(account => trial.days_granted(account))
    == ids.sum(id => days_granted_to(state, id))
  prove trial.extensions_of(accounts) == granted_to(state, ids)
}

// A chain of links can neither enter a group nor leave it.
proof fn chain_stays_on_one_side(state: State, a: Str, chain: [Text], b: Str, group: [Text]) {
  require are_all_linked_to(state, a, chain), are_all_linked_to(state, b, group)
  claim every i in 0..chain.size { group.has(chain[i]) == group.has(a) }
}

proof fn groups_are_apart(state: State, a: Str, one: Group, b: Str, other: Group) {
  require is_group_of(state, a, one), is_group_of(state, b, other), not has_member(one, b)
  claim every id: Text { not (has_member(one, id) and has_member(other, id)) }

  prove every ones: List<Text> {
    every others: List<Text> {
      if are_all_linked_to(state, a, ones)
          and are_all_linked_to(state, b, others)
          and not ones.has(b) {
        every id in others { not ones.has(id) }
      }
    }
  } by {
    chain_stays_on_one_side(state, b, others, a, ones)
  }
}

// This names the list that `is_group_of` says exists.
proof fn ids_are_the_group(state: State, id: Str, ids: List<Text>, group: Group) {
  require are_all_linked_to(state, id, ids)
  require are_members(state, ids, group.members), is_trial_for(state, ids, group.trial)
  claim is_group_of(state, id, group)
}

proof fn has_every_neighbor(state: State, start: Str, group: Group, id: Str) {
  require is_group_of(state, start, group), id == start or has_member(group, id)
  claim every other: Text {
    if are_linked(state, id, other) { has_member(group, other) }
  }
}
