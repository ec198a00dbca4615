// The proof of rule 7 in NOTES.md: calendar days add just that many days, and none of them is past.
// The server never runs this code. The first function states the rule, and the rest are its lemmas.
part of groups

// Grants calendar days to `id`, and compares the trial of anyone in its group before and after.
// They have that many more days from today on, or all that there are, and have used no more and no
// fewer active days. Only active days that come with the grant change how many they're allowed.
pub fn calendar_days_are_all_ahead(edit state: State, id: Str, new: Extension, asked: Str) -> Bool
    fails nothing {
  proved require state.is_numbered_in_order()
  proved require has_newest_id(state, new)  // as the store promises of a new id
  claim result

  days = new.calendar_days else return true
  was = group_of(state, asked) else return true
  if not was.members.any(member => member.id == id) { return true }
  if not state.grant_extension(id, new) { return true }
  now = group_of(state, asked) else return false
  proof grant_counts_on(old state, state, id, new, asked, was, now)

  today = time.date(new.at)
  all_days = days_ahead(today, Date { year: 9999, month: 12, day: 31 })
  days_ahead(today, now.trial.deadline)
      == min(days_ahead(today, was.trial.deadline) + days, all_days)
    and now.trial.deadline_given_by(new) == now.trial.deadline
    and now.trial.active_days == was.trial.active_days
    and now.trial.days_allowed - was.trial.days_allowed == (new.active_days else 0)
}

// How many days there are from today to the deadline, counting both.
fn days_ahead(today: Date, deadline: Date) -> Int { max(time.days_between(today, deadline) + 1, 0) }

// `b` is `a` once `id` has been granted calendar days, by the newest of all the extensions.
spec fn is_newest_grant(a: State, b: State, id: Str, new: Extension) -> Bool {
  new.calendar_days is not none
    and has_newest_id(a, new)
    and b.only_account_differs(a, id)
    and a.accounts.row(id) is some(was)
    and b.accounts.row(id) is some(now)
    and now == Account { ..was, extensions: now.extensions }
    and now.extensions == was.extensions + [new]
}

pub spec fn has_newest_id(state: State, new: Extension) -> Bool {
  every id: Text {
    every earlier in extensions_held(state, id) { earlier.id < new.id }
  }
}

spec fn counts_on(was: Trial, new: Extension, now: Trial) -> Bool {
  now.deadline_before.get(new.id) == was.deadline
    and trial.day_given(new, now.deadline_before) == now.deadline.day_number()
    and now.days_allowed == was.days_allowed + (new.active_days else 0)
    and now.active_days == was.active_days
}

pub proof fn grant_counts_on(
  a: State,
  b: State,
  id: Str,
  new: Extension,
  asked: Str,
  was: Group,
  now: Group,
) {
  require a.is_numbered_in_order(), is_newest_grant(a, b, id, new)
  require is_group_of(a, asked, was), is_group_of(b, asked, now), has_member(was, id)
  claim counts_on(was.trial, new, now.trial)

  prove every x: Text {
    every y: Text { are_linked(a, x, y) == are_linked(b, x, y) }
  }

  prove every ones: List<Text> {
    every others: List<Text> {
      if are_all_linked_to(a, asked, ones)
          and ones.has(id)
          and is_trial_for(a, ones, was.trial)
          and are_all_linked_to(b, asked, others)
          and is_trial_for(b, others, now.trial) {
        counts_on(was.trial, new, now.trial)
      }
    }
  } by {
    chain_stays_on_one_side(a, asked, ones, asked, others)
    chain_stays_on_one_side(a, asked, others, asked, ones)
    grant_counts_on_for_ids(a, b, id, new, ones, was.trial, others, now.trial)
  }
}

proof fn grant_counts_on_for_ids(
  a: State,
  b: State,
  id: Str,
  new: Extension,
  ones: [Text],
  was: Trial,
  others: [Text],
  now: Trial,
) {
  require a.is_numbered_in_order(), is_newest_grant(a, b, id, new), ones.has(id)
  require ones.all_distinct(each => each), others.all_distinct(each => each)
  require every each: Text { ones.has(each) == others.has(each) }
  require is_trial_for(a, ones, was), is_trial_for(b, others, now)
  claim counts_on(was, new, now)

  same_ids_were_granted_the_same(b, ones, others)
  prove days_granted_to(b, id) == days_granted_to(a, id) + (new.active_days else 0)
  if ones.find(id) is some(at) {
    sum_differs_at(ones, at, each => days_granted_to(a, each), each => days_granted_to(b, each))
  }

  prove every x in ones {
    every y in others {
      if has_terms_of(a, ones, x, was) and has_terms_of(b, others, y, now) { x == y }
    }
  }

  gain_one_extension(a, b, id, new, ones, others)

  if ones.first_where(x => has_terms_of(a, ones, x, was)) is some(first)
      and a.accounts.row(first) is some(account) {
    original = own_last_day(account)
    earlier = granted_to(a, ones)
    prove has_terms_of(b, others, first, now)
    trial.same_extensions_fit(
      original,
      granted_to(b, others),
      earlier + [new],
      now.deadline_before,
      now.deadline,
    )
    trial.newest_counts_on(original, earlier, was, new, now)
  }

  prove every each: Text {
    every day: Date { was_active(a, each, day) == was_active(b, each, day) }
  }

  prove every day: Date { was.active_days.has(day) == now.active_days.has(day) }
}

proof fn gain_one_extension(
  a: State,
  b: State,
  id: Str,
  new: Extension,
  ones: [Text],
  others: [Text],
) {
  require is_newest_grant(a, b, id, new), ones.has(id)
  require every each: Text { ones.has(each) == others.has(each) }
  claim every extension: Extension {
    granted_to(b, others).has(extension) == (granted_to(a, ones).has(extension) or extension == new)
  }

  prove every each: Text {
    every extension: Extension {
      extensions_held(b, each).has(extension)
        == (extensions_held(a, each).has(extension) or (each == id and extension == new))
    }
  }
}
