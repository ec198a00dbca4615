// The lemmas that history.stet needs: two states with the same facts give the same group and trial.
part of groups

// A trial depends on the accounts and the public labels alone: not on the record of cuts, nor on
// the order in which a search happens to find the group.
pub proof fn same_facts_give_same_trial(a: State, b: State, id: Str, one: Group, other: Group) {
  require a.has_same_facts(b), a.is_numbered_in_order()
  require is_group_of(a, id, one), is_group_of(b, id, other)
  claim one.trial == other.trial

  prove every ones: List<Text> {
    every others: List<Text> {
      if are_all_linked_to(a, id, ones)
          and is_trial_for(a, ones, one.trial)
          and are_all_linked_to(b, id, others)
          and is_trial_for(b, others, other.trial) {
        one.trial == other.trial
      }
    }
  } by {
    same_facts_fit_same_group(a, b, id, others, other.trial)
    group_has_one_trial(a, id, ones, one.trial, others, other.trial)
  }
}

pub proof fn same_facts_give_same_members(a: State, b: State, id: Str, one: Group, other: Group) {
  require a.has_same_facts(b), is_group_of(a, id, one), is_group_of(b, id, other)
  claim every each: Text { has_member(one, each) == has_member(other, each) }

  prove every ones: List<Text> {
    every others: List<Text> {
      if are_all_linked_to(a, id, ones)
          and are_all_linked_to(b, id, others)
          and is_trial_for(b, others, other.trial) {
        every each: Text { ones.has(each) == others.has(each) }
      }
    }
  } by {
    same_facts_fit_same_group(a, b, id, others, other.trial)
    chain_stays_on_one_side(a, id, ones, id, others)
    chain_stays_on_one_side(a, id, others, id, ones)
  }
}

proof fn same_facts_fit_same_group(a: State, b: State, id: Str, ids: [Text], found: Trial) {
  require a.has_same_facts(b), are_all_linked_to(b, id, ids), is_trial_for(b, ids, found)
  claim are_all_linked_to(a, id, ids)
  claim is_trial_for(a, ids, found)

  prove every x: Text {
    every y: Text { are_linked(a, x, y) == are_linked(b, x, y) }
  }

  sum_same(ids, each => days_granted_to(a, each), each => days_granted_to(b, each))
  prove every each in ids { extensions_held(a, each) == extensions_held(b, each) }
  prove granted_to(a, ids) == granted_to(b, ids)
  prove every first in ids {
    has_terms_of(a, ids, first, found) == has_terms_of(b, ids, first, found)
  }
}

proof fn group_has_one_trial(
  state: State,
  id: Str,
  ones: [Text],
  one: Trial,
  others: [Text],
  other: Trial,
) {
  require state.is_numbered_in_order()
  require are_all_linked_to(state, id, ones), is_trial_for(state, ones, one)
  require are_all_linked_to(state, id, others), is_trial_for(state, others, other)
  claim one == other

  chain_stays_on_one_side(state, id, ones, id, others)
  chain_stays_on_one_side(state, id, others, id, ones)
  prove every each: Text { ones.has(each) == others.has(each) }
  same_ids_were_granted_the_same(state, ones, others)
  prove every x in ones {
    every y in others {
      if has_terms_of(state, ones, x, one) and has_terms_of(state, others, y, other) { x == y }
    }
  }

  prove one.started == other.started and one.days_allowed == other.days_allowed
  if ones.first_where(x => has_terms_of(state, ones, x, one)) is some(first)
      and state.accounts.row(first) is some(account) {
    original = own_last_day(account)
    trial.same_extensions_fit(
      original,
      granted_to(state, others),
      granted_to(state, ones),
      other.deadline_before,
      other.deadline,
    )
    trial.has_one_deadline(original, granted_to(state, ones), one, other)
  }

  prove one.deadline == other.deadline and one.deadline_before == other.deadline_before
  prove every day: Date { one.active_days.has(day) == other.active_days.has(day) }
}

proof fn same_ids_were_granted_the_same(state: State, ones: [Text], others: [Text]) {
  require ones.all_distinct(id => id), others.all_distinct(id => id)
  require every id: Text { ones.has(id) == others.has(id) }
  claim ones.sum(id => days_granted_to(state, id)) == others.sum(id => days_granted_to(state, id))

  if ones.last() is some(last) and others.find(last) is some(at) {
    same_ids_were_granted_the_same(state, ones[..ones.size - 1], others.without(at))
  }
}
