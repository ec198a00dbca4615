// The trial that a group of accounts has. It's worked out from their own facts, and never stored.
import time { Date }
import ./account { Account }

pub data Trial {
  started: Date,
  deadline: Date,  // the last day on which it can be open
  days_allowed: Int,
  active_days: Set<Date>,
}

pub type Status = open | used_up | expired

pub fn trial_of(accounts: [Account]) -> Trial {
  require not accounts.is_empty()

  claim is_trial_of(accounts, result)

  first = accounts.min_by(account => account.number) else panic("a group has an account")
  Trial {
    started: first.signed_up,
    deadline: extended_deadline(first.own_deadline(), accounts),
    days_allowed: first.terms.active_days + accounts.sum(account => account.extra_days()),
    active_days: active_days_of(accounts),
  }
}

pub spec fn is_trial_of(accounts: [Account], trial: Trial) -> Bool {
  any first in accounts { has_terms_of(accounts, first, trial) }
    and every day: Date {
      if grants_deadline(accounts, day) { day <= trial.deadline }
    }
    and every day: Date {
      trial.active_days.has(day) == accounts.any(account => account.active_days.has(day))
    }
}

// The terms are those of the first to arrive. The others add their extensions, and nothing else.
pub spec fn has_terms_of(accounts: [Account], first: Account, trial: Trial) -> Bool {
  calendar_days = time.days_between(first.signed_up, trial.deadline) + 1
  accounts.all(other => first.number <= other.number)
    and trial.started == first.signed_up
    and trial.days_allowed
      == first.terms.active_days + accounts.sum(account => days_granted(account))
    and calendar_days >= first.terms.calendar_days
    and (calendar_days == first.terms.calendar_days or grants_deadline(accounts, trial.deadline))
}

pub spec fn days_granted(account: Account) -> Int {
  account.extensions.sum(extension => if extension.active_days is some(days) { days } else { 0 })
}

pub spec fn grants_deadline(accounts: [Account], day: Date) -> Bool {
  any account in accounts {
    any extension in account.extensions { extension.deadline == day }
  }
}

fn extended_deadline(original: Date, accounts: [Account]) -> Date {
  claim result >= original
  claim result == original or grants_deadline(accounts, result)
  claim every day: Date {
    if grants_deadline(accounts, day) { day <= result }
  }

  var latest = original
  for done, account in accounts {
    invariant every day: Date {
      if grants_deadline(accounts[..done], day) { day <= latest }
    }

    for at, extension in account.extensions {
      invariant every earlier in account.extensions[..at] {
        if earlier.deadline is some(day) { day <= latest }
      }

      if extension.deadline is some(day) and day > latest { latest = day }
    }
  }

  latest
}

fn active_days_of(accounts: [Account]) -> Set<Date> {
  // A day counts if and only if one of the accounts was active on it. A set has it only once.
  claim every day: Date {
    result.has(day) == accounts.any(account => account.active_days.has(day))
  }

  var days = Set<Date>()
  for account in accounts { days.extend(account.active_days) }
  days
}

// A day that has been counted stays open until it ends, even if it was the last one.
pub fn Trial.status(self, today: Date) -> Status {
  claim (result is :expired) == (today > @deadline)

  // It's open just when using it today would keep the group within its days and its deadline.
  claim (result is :open) == (today <= @deadline and @days_used_with(today) <= @days_allowed)

  if today > @deadline { return :expired }
  other_days = @active_days.size - if @active_days.has(today) { 1 } else { 0 }
  if other_days < @days_allowed { :open } else { :used_up }
}

spec fn Trial.days_used_with(self, day: Date) -> Int {
  if @active_days.has(day) { @active_days.size } else { @active_days.size + 1 }
}

// How many more active days the group is allowed, whether or not they fit before the deadline.
pub fn Trial.days_left(self) -> Int {
  claim result >= 0
  claim result + @active_days.size == max(@days_allowed, @active_days.size)

  if @active_days.size < @days_allowed { @days_allowed - @active_days.size } else { 0 }
}
