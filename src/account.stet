// What's known about one sign-up. Nothing here depends on any other account.
import json { Json }
import time { Date }

// The product's own name for an account. It appears in paths, so it has nothing to escape.
pub type AccountId = Text
  where is_account_id(it),
    "must be 1 to 128 letters, digits and - _ . @ +, and can't begin with a dot"

fn is_account_id(text: Str) -> Bool {
  1 <= text.size <= 128
    and not text.starts_with(".")
    and text.bytes.all(c => c.is_letter() or c.is_digit() or c is '-' | '_' | '.' | '@' | '+')
}

// An opaque name for a company domain or a payment method. A blank one is refused, since it would
// link every sign-up that left the field blank.
pub type Label = Text
  where it.size <= 512 and not it.is_blank(), "must be 1 to 512 bytes, and not blank"

pub type LabelKind = domain | payment
pub LabelKind is Json

// A label of one kind. Unless it's public, it joins all of the accounts that hold it.
pub data Link { kind: LabelKind, label: Text }

pub spec fn Link.is_among(self, domain: Label?, payment: Label?) -> Bool {
  match @kind {
    :domain => domain == @label
    :payment => payment == @label
  }
}

pub const max_days = 3_650
pub type Days = Int where 1 <= it <= max_days

// What a new sign-up is offered.
pub data Terms { active_days: Days, calendar_days: Days } where active_days < calendar_days

pub type Reason = Text where it.size <= 500

// More active days, a later deadline, or both. The deadline is given as a date or as a number of
// calendar days. Where those days end depends on the group, so that date is never stored.
pub data Extension {
  id: Text,  // A later grant's sorts after an earlier one's.
  active_days: Days?,
  deadline: Date?,
  calendar_days: Days? = none,
  reason: Reason,
  by: Text,
  at: Moment,
} where deadline is none or calendar_days is none

pub data Account {
  // The order of arrival, which a date can't give: two may share a day, or the clock be set back.
  number: Int,
  signed_up: Date,
  terms: Terms,
  // The labels that came with the sign-up. Each is none if it wasn't given, or has been cut.
  domain: Label?,
  payment: Label?,
  active_days: List<Date> = [],
  extensions: List<Extension> = [],
}

pub fn Account.label(self, kind: LabelKind) -> Label? {
  match kind {
    :domain => @domain
    :payment => @payment
  }
}

pub fn Account.set_label(edit self, kind: LabelKind, take label: Label?) {
  match kind {
    :domain => @domain = label
    :payment => @payment = label
  }
}

// The last day of the calendar days that this account was offered, of which its sign-up was the
// first.
pub fn Account.own_deadline(self) -> Date {
  claim time.days_between(@signed_up, result) == @terms.calendar_days - 1

  @signed_up.plus_days(@terms.calendar_days - 1) else panic("a trial ends before the year 10000")
}

pub type BadDay = before_sign_up | in_the_future

// Notes that the account used the product on `day`. The state of its trial has no say in this, or a
// mistaken link could lose a day that the account would have had counted without it.
pub fn Account.record_use(edit self, day: Date, today: Date) {
  // Today is always accepted, even if the clock has been set back to before the sign-up.
  claim succeeds == (day == today or @signed_up <= day < today)
  claim every other: Date {
    @active_days.has(other) == ((old @active_days).has(other) or (succeeds and other == day))
  }

  claim self == Account { ..old self, active_days: @active_days }

  if day > today { fail BadDay.in_the_future }
  if day < min(@signed_up, today) { fail BadDay.before_sign_up }
  @active_days.push_unique(day)
}

pub fn Account.extra_days(self) -> Int {
  @extensions.sum(extension => extension.active_days else 0)
}
