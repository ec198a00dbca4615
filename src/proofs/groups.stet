// The lemmas behind the claims in groups.stet.
part of groups

// What `trial_of` claims of a list of accounts holds of the ids that they are stored under.
proof fn is_trial_for_ids(state: State, ids: [Text], accounts: [Account], found: Trial) {
  require accounts.size == ids.size
  require every i in 0..ids.size { state.accounts.row(ids[i]) == accounts[i] }
  require trial.is_trial_of(accounts, found)
  claim is_trial_for(state, ids, found)

  prove accounts.sum(account => trial.days_granted(account))
    == ids.sum(id => days_granted_to(state, id))
  prove trial.extensions_of(accounts) == granted_to(state, ids)
}

// A chain of links can neither enter a group nor leave it.
proof fn chain_stays_on_one_side(state: State, a: Str, chain: [Text], b: Str, group: [Text]) {
  require are_all_linked_to(state, a, chain), are_all_linked_to(state, b, group)
  claim every i in 0..chain.size { group.has(chain[i]) == group.has(a) }
}

proof fn groups_are_apart(state: State, a: Str, one: Group, b: Str, other: Group) {
  require is_group_of(state, a, one), is_group_of(state, b, other), not has_member(one, b)
  claim every id: Text { not (has_member(one, id) and has_member(other, id)) }

  prove every ones: List<Text> {
    every others: List<Text> {
      if are_all_linked_to(state, a, ones)
          and are_all_linked_to(state, b, others)
          and not ones.has(b) {
        every id in others { not ones.has(id) }
      }
    }
  } by {
    chain_stays_on_one_side(state, b, others, a, ones)
  }
}

// This names the list that `is_group_of` says exists.
proof fn ids_are_the_group(state: State, id: Str, ids: List<Text>, group: Group) {
  require are_all_linked_to(state, id, ids)
  require are_members(state, ids, group.members), is_trial_for(state, ids, group.trial)
  claim is_group_of(state, id, group)
}

proof fn has_every_neighbor(state: State, start: Str, group: Group, id: Str) {
  require is_group_of(state, start, group), id == start or has_member(group, id)
  claim every other: Text {
    if are_linked(state, id, other) { has_member(group, other) }
  }
}

// A trial depends on the accounts and the public labels alone: not on the record of cuts, nor on
// the order in which a search happens to find the group.
pub proof fn same_facts_give_same_trial(a: State, b: State, id: Str, one: Group, other: Group) {
  require a.has_same_facts(b), a.is_numbered_in_order()
  require is_group_of(a, id, one), is_group_of(b, id, other)
  claim one.trial == other.trial

  prove every ones: List<Text> {
    every others: List<Text> {
      if are_all_linked_to(a, id, ones)
          and is_trial_for(a, ones, one.trial)
          and are_all_linked_to(b, id, others)
          and is_trial_for(b, others, other.trial) {
        one.trial == other.trial
      }
    }
  } by {
    same_facts_fit_same_group(a, b, id, others, other.trial)
    group_has_one_trial(a, id, ones, one.trial, others, other.trial)
  }
}

pub proof fn same_facts_give_same_members(a: State, b: State, id: Str, one: Group, other: Group) {
  require a.has_same_facts(b), is_group_of(a, id, one), is_group_of(b, id, other)
  claim every each: Text { has_member(one, each) == has_member(other, each) }

  prove every ones: List<Text> {
    every others: List<Text> {
      if are_all_linked_to(a, id, ones)
          and are_all_linked_to(b, id, others)
          and is_trial_for(b, others, other.trial) {
        every each: Text { ones.has(each) == others.has(each) }
      }
    }
  } by {
    same_facts_fit_same_group(a, b, id, others, other.trial)
    chain_stays_on_one_side(a, id, ones, id, others)
    chain_stays_on_one_side(a, id, others, id, ones)
  }
}

proof fn same_facts_fit_same_group(a: State, b: State, id: Str, ids: [Text], found: Trial) {
  require a.has_same_facts(b), are_all_linked_to(b, id, ids), is_trial_for(b, ids, found)
  claim are_all_linked_to(a, id, ids)
  claim is_trial_for(a, ids, found)

  prove every x: Text {
    every y: Text { are_linked(a, x, y) == are_linked(b, x, y) }
  }

  sum_same(ids, each => days_granted_to(a, each), each => days_granted_to(b, each))
  prove every each in ids { extensions_held(a, each) == extensions_held(b, each) }
  prove granted_to(a, ids) == granted_to(b, ids)
  prove every first in ids {
    has_terms_of(a, ids, first, found) == has_terms_of(b, ids, first, found)
  }
}

proof fn group_has_one_trial(
  state: State,
  id: Str,
  ones: [Text],
  one: Trial,
  others: [Text],
  other: Trial,
) {
  require state.is_numbered_in_order()
  require are_all_linked_to(state, id, ones), is_trial_for(state, ones, one)
  require are_all_linked_to(state, id, others), is_trial_for(state, others, other)
  claim one == other

  chain_stays_on_one_side(state, id, ones, id, others)
  chain_stays_on_one_side(state, id, others, id, ones)
  prove every each: Text { ones.has(each) == others.has(each) }
  same_ids_were_granted_the_same(state, ones, others)
  prove every x in ones {
    every y in others {
      if has_terms_of(state, ones, x, one) and has_terms_of(state, others, y, other) { x == y }
    }
  }

  prove one.started == other.started and one.days_allowed == other.days_allowed
  if ones.first_where(x => has_terms_of(state, ones, x, one)) is some(first)
      and state.accounts.row(first) is some(account) {
    original = own_last_day(account)
    trial.same_extensions_fit(
      original,
      granted_to(state, others),
      granted_to(state, ones),
      other.deadline_before,
      other.deadline,
    )
    trial.has_one_deadline(original, granted_to(state, ones), one, other)
  }

  prove one.deadline == other.deadline and one.deadline_before == other.deadline_before
  prove every day: Date { one.active_days.has(day) == other.active_days.has(day) }
}

proof fn same_ids_were_granted_the_same(state: State, ones: [Text], others: [Text]) {
  require ones.all_distinct(id => id), others.all_distinct(id => id)
  require every id: Text { ones.has(id) == others.has(id) }
  claim ones.sum(id => days_granted_to(state, id)) == others.sum(id => days_granted_to(state, id))

  if ones.last() is some(last) and others.find(last) is some(at) {
    same_ids_were_granted_the_same(state, ones[..ones.size - 1], others.without(at))
  }
}

// `b` is `a` once `id` has been granted calendar days, by the newest of all the extensions.
spec fn is_newest_grant(a: State, b: State, id: Str, new: Extension) -> Bool {
  new.calendar_days is not none
    and has_newest_id(a, new)
    and b.only_account_differs(a, id)
    and a.accounts.row(id) is some(was)
    and b.accounts.row(id) is some(now)
    and now == Account { ..was, extensions: now.extensions }
    and now.extensions == was.extensions + [new]
}

pub spec fn has_newest_id(state: State, new: Extension) -> Bool {
  every id: Text {
    every earlier in extensions_held(state, id) { earlier.id < new.id }
  }
}

spec fn counts_on(was: Trial, new: Extension, now: Trial) -> Bool {
  now.deadline_before.get(new.id) == was.deadline
    and trial.day_given(new, now.deadline_before) == now.deadline.day_number()
    and now.days_allowed == was.days_allowed + (new.active_days else 0)
    and now.active_days == was.active_days
}

pub proof fn grant_counts_on(
  a: State,
  b: State,
  id: Str,
  new: Extension,
  asked: Str,
  was: Group,
  now: Group,
) {
  require a.is_numbered_in_order(), is_newest_grant(a, b, id, new)
  require is_group_of(a, asked, was), is_group_of(b, asked, now), has_member(was, id)
  claim counts_on(was.trial, new, now.trial)

  prove every x: Text {
    every y: Text { are_linked(a, x, y) == are_linked(b, x, y) }
  }

  prove every ones: List<Text> {
    every others: List<Text> {
      if are_all_linked_to(a, asked, ones)
          and ones.has(id)
          and is_trial_for(a, ones, was.trial)
          and are_all_linked_to(b, asked, others)
          and is_trial_for(b, others, now.trial) {
        counts_on(was.trial, new, now.trial)
      }
    }
  } by {
    chain_stays_on_one_side(a, asked, ones, asked, others)
    chain_stays_on_one_side(a, asked, others, asked, ones)
    grant_counts_on_for_ids(a, b, id, new, ones, was.trial, others, now.trial)
  }
}

proof fn grant_counts_on_for_ids(
  a: State,
  b: State,
  id: Str,
  new: Extension,
  ones: [Text],
  was: Trial,
  others: [Text],
  now: Trial,
) {
  require a.is_numbered_in_order(), is_newest_grant(a, b, id, new), ones.has(id)
  require ones.all_distinct(each => each), others.all_distinct(each => each)
  require every each: Text { ones.has(each) == others.has(each) }
  require is_trial_for(a, ones, was), is_trial_for(b, others, now)
  claim counts_on(was, new, now)

  same_ids_were_granted_the_same(b, ones, others)
  prove days_granted_to(b, id) == days_granted_to(a, id) + (new.active_days else 0)
  if ones.find(id) is some(at) {
    sum_differs_at(ones, at, each => days_granted_to(a, each), each => days_granted_to(b, each))
  }

  prove every x in ones {
    every y in others {
      if has_terms_of(a, ones, x, was) and has_terms_of(b, others, y, now) { x == y }
    }
  }

  gain_one_extension(a, b, id, new, ones, others)

  if ones.first_where(x => has_terms_of(a, ones, x, was)) is some(first)
      and a.accounts.row(first) is some(account) {
    original = own_last_day(account)
    earlier = granted_to(a, ones)
    prove has_terms_of(b, others, first, now)
    trial.same_extensions_fit(
      original,
      granted_to(b, others),
      earlier + [new],
      now.deadline_before,
      now.deadline,
    )
    trial.newest_counts_on(original, earlier, was, new, now)
  }

  prove every each: Text {
    every day: Date { was_active(a, each, day) == was_active(b, each, day) }
  }

  prove every day: Date { was.active_days.has(day) == now.active_days.has(day) }
}

proof fn gain_one_extension(
  a: State,
  b: State,
  id: Str,
  new: Extension,
  ones: [Text],
  others: [Text],
) {
  require is_newest_grant(a, b, id, new), ones.has(id)
  require every each: Text { ones.has(each) == others.has(each) }
  claim every extension: Extension {
    granted_to(b, others).has(extension) == (granted_to(a, ones).has(extension) or extension == new)
  }

  prove every each: Text {
    every extension: Extension {
      extensions_held(b, each).has(extension)
        == (extensions_held(a, each).has(extension) or (each == id and extension == new))
    }
  }
}

// The rest are for listing.stet.
proof fn holders_are_colleagues(state: State, start: Str, id: Str, link: Link) {
  require are_colleagues(state, start, id)
  require state.holds(id, link), state.marking(link.kind, link.label) is none
  claim every other: Text {
    if state.holds(other, link) { are_colleagues(state, start, other) }
  }
}

proof fn one_came_first(state: State, a: Str, b: Str) {
  require are_colleagues(state, a, b), a != b
  require state.accounts.row(a) is not none, state.accounts.row(b) is not none
  claim if came_before(state, b, a) {
    has_earlier_colleague(state, a)
  } else {
    has_earlier_colleague(state, b)
  }
}

proof fn others_joined_later(state: State, id: Str, group: Group) {
  require is_group_of(state, id, group)
  claim group.members.size > 0 and has_member(group, id)
  claim every member in group.members {
    member.id == group.members[0].id or has_earlier_colleague(state, member.id)
  }

  prove every member in group.members { are_colleagues(state, member.id, group.members[0].id) } by {
    members_are_colleagues(state, id, group, member.id, group.members[0].id)
  }

  prove every i in 0..group.members.size {
    group.members[0].account.number <= group.members[i].account.number
  }
}

proof fn members_are_colleagues(state: State, id: Str, group: Group, a: Str, b: Str) {
  require is_group_of(state, id, group), has_member(group, a), has_member(group, b)
  claim are_colleagues(state, a, b)

  prove every ones: List<Text> {
    every start: Text {
      every others: List<Text> {
        if are_all_linked_to(state, id, ones)
            and ones.has(a)
            and ones.has(b)
            and are_all_linked_to(state, start, others) {
          others.has(a) == others.has(b)
        }
      }
    }
  } by {
    chain_stays_on_one_side(state, id, ones, start, others)
  }
}
