import ./account { Days, Extension, Terms }

fn march(day: Int) -> Date { Date.of(2027, 3, day) else panic("March has that day") }

// An account with 3 active days within 10 calendar days. The days are those of March.
fn account(number: Int, signed_up: Int, active: [Int]) -> Account {
  Account {
    number,
    signed_up: march(signed_up),
    terms: Terms { active_days: 3, calendar_days: 10 },
    domain: none,
    payment: none,
    active_days: active.map(march),
  }
}

test "a day on which several accounts are active counts once" {
  trial = trial_of([account(1, 1, [1, 2]), account(2, 1, [2]), account(3, 2, [2])])
  expect trial.active_days == Set.of([march(1), march(2)]) and trial.days_left() == 1
}

test "the first to arrive sets the terms, even if the clock was then set back" {
  later = Account { ..account(2, 4, []), terms: Terms { active_days: 20, calendar_days: 25 } }
  trial = trial_of([later, account(1, 5, [])])
  expect trial.started == march(5) and trial.deadline == march(14) and trial.days_allowed == 3
}

test "the last active day and the deadline are both open" {
  spent = trial_of([account(1, 1, [1, 3, 5])])
  expect spent.status(march(5)) is :open and spent.status(march(6)) is :used_up
  idle = trial_of([account(1, 1, [])])
  expect idle.status(march(10)) is :open and idle.status(march(11)) is :expired
}

test "use beyond the trial doesn't open it, or make its days negative" {
  trial = trial_of([account(1, 1, [1, 2, 3, 4])])
  expect trial.status(march(4)) is :used_up and trial.days_left() == 0
}

fn extended(take account: Account, active_days: Days?, deadline: Date?) -> Account {
  extension = Extension { id: "", active_days, deadline, reason: "", by: "sam", at: Moment.epoch() }
  account.extensions.push(extension)
  account
}

test "extensions add their days, and the latest deadline wins" {
  first = extended(extended(account(1, 1, []), 2, march(25)), none, march(20))
  trial = trial_of([first, extended(account(2, 2, []), 4, none)])
  expect trial.days_allowed == 9 and trial.deadline == march(25)
}

test "an extension never brings a deadline forward" {
  expect trial_of([extended(account(1, 1, []), none, march(5))]).deadline == march(10)
}

// Calendar days that were granted on a day of March. Grants were made in the order of their ids.
fn calendar_days(id: Str, days: Days, granted: Int) -> Extension {
  at = march(granted).start_of_day()
  Extension {
    id,
    active_days: none,
    deadline: none,
    calendar_days: days,
    reason: "",
    by: "sam",
    at,
  }
}

fn until(id: Str, deadline: Date) -> Extension {
  Extension { ..calendar_days(id, 1, 1), calendar_days: none, deadline }
}

// An account whose own deadline is March 10.
fn holder(number: Int, take extensions: List<Extension>) -> Account {
  Account { ..account(number, 1, []), extensions }
}

test "calendar days follow the deadline, or begin on the day of the grant if it has passed" {
  (granted, deadline) = each((1, 17), (10, 17), (11, 17), (12, 18), (20, 26))
  trial = trial_of([holder(1, [calendar_days("a", 7, granted)])])
  expect trial.deadline == march(deadline) and trial.days_allowed == 3
}

test "each grant counts on from those before it, whoever has them and whatever their times" {
  (a, b) = (calendar_days("a", 2, 14), until("b", march(20)))
  (c, d) = (calendar_days("c", 3, 2), until("d", march(21)))
  trial = trial_of([holder(2, [c]), holder(1, [b, d]), holder(3, [a])])
  expect trial.deadline == march(23)
  for (extension, day) in [(a, 15), (b, 20), (c, 23), (d, 21)] {
    expect trial.deadline_given_by(extension) == march(day)
  }
}

test "calendar days stop at the end of the year 9999" {
  near_the_end = until("a", Date { year: 9999, month: 12, day: 29 })
  (days, last) = each((1, 30), (2, 31), (3, 31), (3650, 31))
  expect trial_of([holder(1, [near_the_end, calendar_days("b", days, 1)])]).deadline
    == Date { year: 9999, month: 12, day: last }

  late = Extension { ..calendar_days("a", 7, 1), at: last_date.start_of_day() }
  expect trial_of([holder(1, [late])]).deadline == last_date
}
