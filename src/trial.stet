// The trial that a group of accounts has. It's worked out from their own facts, and never stored.
part proofs/trial

import time { Date }
import ./account { Account, Extension }

pub data Trial {
  started: Date,
  deadline: Date,                    // the last day on which it can be open
  deadline_before: Map<Text, Date>,  // what calendar days count on from, by their extension's id
  days_allowed: Int,
  active_days: Set<Date>,
}

pub type Status = open | used_up | expired

pub fn trial_of(accounts: [Account]) -> Trial {
  require not accounts.is_empty()

  claim is_trial_of(accounts, result)

  first = accounts.min_by(account => account.number) else panic("a group has an account")
  (deadline, deadline_before) = extended_deadline(first.own_deadline(), accounts)
  Trial {
    started: first.signed_up,
    deadline,
    deadline_before,
    days_allowed: first.terms.active_days + accounts.sum(account => account.extra_days()),
    active_days: active_days_of(accounts),
  }
}

pub spec fn is_trial_of(accounts: [Account], trial: Trial) -> Bool {
  any first in accounts { has_terms_of(accounts, first, trial) } and every day: Date {
    trial.active_days.has(day) == accounts.any(account => account.active_days.has(day))
  }
}

// The terms are those of the first to arrive. The others add their extensions, and nothing else.
pub spec fn has_terms_of(accounts: [Account], first: Account, trial: Trial) -> Bool {
  accounts.all(other => first.number <= other.number)
    and trial.started == first.signed_up
    and trial.days_allowed
      == first.terms.active_days + accounts.sum(account => days_granted(account))
    and is_extended(
      own_last_day(first),
      extensions_of(accounts),
      trial.deadline_before,
      trial.deadline,
    )
}

pub spec fn days_granted(account: Account) -> Int {
  account.extensions.sum(extension => if extension.active_days is some(days) { days } else { 0 })
}

// The claims about deadlines count in day numbers, which go on past the last date.
pub spec fn own_last_day(account: Account) -> Int {
  account.signed_up.day_number() + account.terms.calendar_days - 1
}

pub spec fn extensions_of(accounts: [Account]) -> [Extension] {
  accounts.flat_map(account => account.extensions)
}

// The deadline is the latest of the original and those that the extensions give. Calendar days
// count on from the latest of the original and those that were given before them.
pub spec fn is_extended(
  original: Int,
  extensions: [Extension],
  before: Map<Text, Date>,
  deadline: Date,
) -> Bool {
  every id: Text {
    before.has(id)
      == extensions.any(extension => extension.id == id and extension.calendar_days is not none)
  }
    and every id: Text {
      if before.get(id) is some(start) { is_latest(original, extensions, before, id, start) }
    }
    and is_latest(original, extensions, before, none, deadline)
}

// If there's a `limit`, only the extensions whose ids come before it count.
pub spec fn is_latest(
  original: Int,
  extensions: [Extension],
  before: Map<Text, Date>,
  limit: Text?,
  day: Date,
) -> Bool {
  day.day_number() >= original
    and every extension in extensions {
      if is_before(extension, limit) and day_given(extension, before) is some(given) {
        given <= day.day_number()
      }
    }
    and (day.day_number() == original or any extension in extensions {
      is_before(extension, limit) and day_given(extension, before) == day.day_number()
    })
}

spec fn is_before(extension: Extension, limit: Text?) -> Bool {
  if limit is some(id) { extension.id < id } else { true }
}

pub spec fn day_given(extension: Extension, before: Map<Text, Date>) -> Int? {
  days = extension.calendar_days else return extension.deadline?.day_number()
  start = before.get(extension.id) else return none
  eve_of_grant = time.date(extension.at).day_number() - 1
  min(max(start.day_number(), eve_of_grant) + days, last_date.day_number())
}

pub const last_date = Date { year: 9999, month: 12, day: 31 }

// Returns the deadline that the extensions leave, and those that their calendar days count on from.
fn extended_deadline(original: Date, accounts: [Account]) -> (Date, Map<Text, Date>) {
  claim is_extended(original.day_number(), extensions_of(accounts), result.1, result.0)

  extensions = in_order_of_grant(accounts)
  var latest = original, before = Map<Text, Date>()
  for done, extension in extensions {
    invariant is_extended(original.day_number(), extensions[..done], before, latest)

    spec was_before = before
    spec was_latest = latest
    if extension.calendar_days is not none { _ = before.get_or_insert(extension.id, latest) }
    if deadline_given(extension, before) is some(day) and day > latest { latest = day }
    proof count_one_more(
      original.day_number(),
      extensions[..done],
      was_before,
      was_latest,
      extension,
      before,
      latest,
    )
  }

  proof same_extensions_fit(
    original.day_number(),
    extensions,
    extensions_of(accounts),
    before,
    latest,
  )
  (latest, before)
}

// Order matters only to calendar days, so without any of those, the extensions aren't sorted.
fn in_order_of_grant(accounts: [Account]) -> List<read Extension> {
  claim every extension: Extension {
    result.has(extension) == extensions_of(accounts).has(extension)
  }

  claim every i in 0..result.size {
    every j in 0..i { may_follow(result[j], result[i]) }
  }

  var extensions = List<read Extension>()
  for done, account in accounts {
    invariant extensions == extensions_of(accounts[..done])

    for extension in account.extensions { extensions.push(extension) }
  }

  // Ids give the order, which times can't if the clock was set back. The store never repeats an
  // id, but if two tied, neither would count on from the other.
  if extensions.any(extension => extension.calendar_days is not none) {
    extensions.sort_by(extension => (extension.id[..], extension.calendar_days is none))
  }

  extensions
}

fn deadline_given(extension: Extension, before: Map<Text, Date>) -> Date? {
  claim result?.day_number() == day_given(extension, before)

  days = extension.calendar_days else return extension.deadline
  start = before.get(extension.id) else panic("the extension is one of the group's")
  granted = time.date(extension.at)
  day = if start < granted { granted.plus_days(days - 1) } else { start.plus_days(days) }
  day else last_date
}

// The deadline that one of the group's extensions gives, or none if it gives only active days.
pub fn Trial.deadline_given_by(self, extension: Extension) -> Date? {
  claim result?.day_number() == day_given(extension, @deadline_before)

  deadline_given(extension, @deadline_before)
}

fn active_days_of(accounts: [Account]) -> Set<Date> {
  // A day counts if and only if one of the accounts was active on it. A set has it only once.
  claim every day: Date {
    result.has(day) == accounts.any(account => account.active_days.has(day))
  }

  var days = Set<Date>()
  for account in accounts { days.extend(account.active_days) }
  days
}

// A day that has been counted stays open until it ends, even if it was the last one.
pub fn Trial.status(self, today: Date) -> Status {
  claim (result is :expired) == (today > @deadline)

  // It's open just when using it today would keep the group within its days and its deadline.
  claim (result is :open) == (today <= @deadline and @days_used_with(today) <= @days_allowed)

  if today > @deadline { return :expired }
  other_days = @active_days.size - if @active_days.has(today) { 1 } else { 0 }
  if other_days < @days_allowed { :open } else { :used_up }
}

spec fn Trial.days_used_with(self, day: Date) -> Int {
  if @active_days.has(day) { @active_days.size } else { @active_days.size + 1 }
}

// How many more active days the group is allowed, whether or not they fit before the deadline.
pub fn Trial.days_left(self) -> Int {
  claim result >= 0
  claim result + @active_days.size == max(@days_allowed, @active_days.size)

  if @active_days.size < @days_allowed { @days_allowed - @active_days.size } else { 0 }
}
