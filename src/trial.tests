import ./account { Days, Extension, Terms }

fn march(day: Int) -> Date { Date.of(2027, 3, day) else panic("March has that day") }

// An account with 3 active days within 10 calendar days. The days are those of March.
fn account(number: Int, signed_up: Int, active: [Int]) -> Account {
  Account {
    number,
    signed_up: march(signed_up),
    terms: Terms { active_days: 3, calendar_days: 10 },
    domain: none,
    payment: none,
    active_days: active.map(march),
  }
}

test "a day on which several accounts are active counts once" {
  trial = trial_of([account(1, 1, [1, 2]), account(2, 1, [2]), account(3, 2, [2])])
  expect trial.active_days == Set.of([march(1), march(2)]) and trial.days_left() == 1
}

test "the first to arrive sets the terms, even if the clock was then set back" {
  later = Account { ..account(2, 4, []), terms: Terms { active_days: 20, calendar_days: 25 } }
  trial = trial_of([later, account(1, 5, [])])
  expect trial.started == march(5) and trial.deadline == march(14) and trial.days_allowed == 3
}

test "the last active day and the deadline are both open" {
  spent = trial_of([account(1, 1, [1, 3, 5])])
  expect spent.status(march(5)) is :open and spent.status(march(6)) is :used_up
  idle = trial_of([account(1, 1, [])])
  expect idle.status(march(10)) is :open and idle.status(march(11)) is :expired
}

test "use beyond the trial doesn't open it, or make its days negative" {
  trial = trial_of([account(1, 1, [1, 2, 3, 4])])
  expect trial.status(march(4)) is :used_up and trial.days_left() == 0
}

fn extended(take account: Account, active_days: Days?, deadline: Date?) -> Account {
  extension = Extension { id: "", active_days, deadline, reason: "", by: "sam", at: Moment.epoch() }
  account.extensions.push(extension)
  account
}

test "extensions add their days, and the latest deadline wins" {
  first = extended(extended(account(1, 1, []), 2, march(25)), none, march(20))
  trial = trial_of([first, extended(account(2, 2, []), 4, none)])
  expect trial.days_allowed == 9 and trial.deadline == march(25)
}

test "an extension never brings a deadline forward" {
  expect trial_of([extended(account(1, 1, []), none, march(5))]).deadline == march(10)
}
