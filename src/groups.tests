import random
import time { Date }
import ./account { Label, LabelKind, Terms }
import ./state { Marking }

fn sign_up(edit state: State, id: Str, domain: Label?, payment: Label?) {
  terms = Terms { active_days: 3, calendar_days: 10 }
  expect state.sign_up(id, domain, payment, terms, Date { year: 2027, month: 3, day: 1 })
}

fn members(state: State, id: Str) -> Text {
  group = group_of(state, id) else panic("there's no such account")
  group.members.map(member => member.id).join(" ")
}

test "a chain of shared labels makes one group, in order of arrival" {
  var state = State()
  sign_up(edit state, "di", "acme", "visa")
  sign_up(edit state, "bo", "bolt", "amex")
  sign_up(edit state, "ed", "edge", "cash")
  expect members(state, "di") == "di" and members(state, "bo") == "bo"
  sign_up(edit state, "cy", "acme", "amex")
  sign_up(edit state, "al", "bolt", none)
  for id in ["al", "bo", "cy", "di"] { expect members(state, id) == "di bo cy al" }
  expect members(state, "ed") == "ed"
  expect group_of(state, "nobody") is none
}

test "missing labels, other spellings and labels of the other kind link nobody" {
  var state = State()
  sign_up(edit state, "al", none, none)
  sign_up(edit state, "bo", none, none)
  sign_up(edit state, "cy", "x", "y")
  sign_up(edit state, "di", "y", "x")
  sign_up(edit state, "ed", "X", "yy")
  for id in ["al", "bo", "cy", "di", "ed"] { expect members(state, id) == id }
}

test "a public domain links nobody, and leaves payment methods alone" {
  var state = State()
  state.mark_public(:domain, "mail", Marking { by: "sam", at: Moment.epoch() })
  sign_up(edit state, "al", "mail", "visa")
  sign_up(edit state, "bo", "mail", "mail")
  sign_up(edit state, "cy", "mail", "visa")
  sign_up(edit state, "di", none, "mail")
  expect members(state, "al") == "al cy" and members(state, "bo") == "bo di"
}

test "a public payment method links nobody, whenever they signed up, and leaves domains alone" {
  var state = State()
  sign_up(edit state, "al", "acme", "agency")
  sign_up(edit state, "bo", "agency", "agency")
  state.mark_public(:payment, "agency", Marking { by: "sam", at: Moment.epoch() })
  sign_up(edit state, "cy", "acme", "agency")
  sign_up(edit state, "di", "agency", none)
  sign_up(edit state, "ed", none, "agency")
  expect members(state, "al") == "al cy" and members(state, "bo") == "bo di"
  expect members(state, "ed") == "ed"
  expect state.unmark_public(:payment, "agency")
  expect members(state, "ed") == "al bo cy di ed"
}

fn add(edit state: State, id: Str, domain: Label?, payment: Label?) {
  expect state.add_labels(id, domain, payment, Date { year: 2027, month: 3, day: 2 })
}

test "added labels link to each other and to sign-ups' labels, and the earlier ones still link" {
  var state = State()
  sign_up(edit state, "di", "acme", "visa")
  sign_up(edit state, "bo", none, "amex")
  for id in ["cy", "al", "a"] { sign_up(edit state, id, none, none) }
  add(edit state, "bo", none, "visa")
  add(edit state, "bo", "bolt", "cash")
  add(edit state, "cy", "bolt", none)
  add(edit state, "al", none, "amex")
  for id in ["al", "bo", "cy", "di"] { expect members(state, id) == "di bo cy al" }
  expect members(state, "a") == "a"  // Its id begins another's, whose labels aren't its own.
}

test "an added label links nobody if it's public, or of the other kind" {
  var state = State()
  state.mark_public(:domain, "mail", Marking { by: "sam", at: Moment.epoch() })
  sign_up(edit state, "al", "mail", "x")
  for id in ["bo", "cy"] { sign_up(edit state, id, none, none) }
  add(edit state, "bo", "mail", "y")
  add(edit state, "cy", "mail", none)
  for label in ["x", "y"] { add(edit state, "cy", label, none) }
  for id in ["al", "bo", "cy"] { expect members(state, id) == id }
}

test "a sign-up's label that was cut stays cut when it's sent again" {
  var state = State()
  for id in ["al", "bo"] { sign_up(edit state, id, none, "visa") }
  expect state.cut_link("bo", :payment, none, "", "sam", Moment.epoch())
  add(edit state, "bo", none, "visa")
  expect members(state, "bo") == "bo"
}

// Up to 40 accounts, whose ids have nothing to do with their order. Some labels are added, cut or
// public, and some accounts and labels have more of each other than one step of a search reads.
fn drawn_state(seed: u64) -> State {
  var rng = random.new(seed), state = State()
  var ids = List.filled_by(rng.between(1, 40), n => "{n}")
  rng.shuffle(edit ids)
  labels = rng.between(1, 60)
  for id in ids {
    domain: Label? = if rng.chance(0.6) { "{rng.below(labels)}" } else { none }
    sign_up(edit state, id, domain, if rng.chance(0.3) { "{rng.below(labels)}" } else { none })
  }

  holders = rng.between(1, ids.size)
  for _ in 0..rng.below(60) {
    id = "{rng.below(holders)}"
    label: Label = "{rng.below(labels)}"
    kind = LabelKind.all[rng.below(2)]
    if kind is :domain {
      add(edit state, id, label, none)
    } else {
      add(edit state, id, none, label)
    }

    match rng.below(12) {
      0 => state.mark_public(kind, label, Marking { by: "sam", at: Moment.epoch() })
      1 | 2 => _ = state.cut_link(id, kind, label, "", "sam", Moment.epoch())
      3 => _ = state.cut_link(id, kind, none, "", "sam", Moment.epoch())
      else => {}
    }
  }

  state
}

fn is_first(state: State, id: Str) -> Bool { members(state, id).split(' ').first() == id }

// One that was missed would leave the list right, but slow.
test "a search with steps to spare finds an earlier colleague whenever there is one" (seed: u64) {
  state = drawn_state(seed)
  for id in state.accounts.all().keys() {
    var lister = Lister { state, joined_later: Set(), steps_left: 10_000 }
    expect lister.search_from(id) == if is_first(state, id) { :came_first } else { :met_earlier }
  }
}

test "a search with no steps left gives up" {
  var state = State()
  for id in ["al", "bo"] { sign_up(edit state, id, "acme", none) }
  var lister = Lister { state, joined_later: Set(), steps_left: 0 }
  expect lister.search_from(each("al", "bo")) is :gave_up
}

test "a search may dive in every other turn, of 100, 300, 500 steps and so on" {
  var turn = Turn {}
  for taken in 0..2_500 {
    expect turn.may_dive == (taken is 100..=399 | 900..=1_599)
    turn.count_step()
  }
}

test "a page has just the groups that its accounts began, whenever it runs out of steps" (
  seed: u64,
  skipped: u8,
  steps_left: u8,
) {
  state = drawn_state(seed)
  ids = state.accounts.all().keys()
  var lister = Lister { state, joined_later: Set(), steps_left }
  for id in ids[skipped % ids.size..] {
    expect lister.group_begun_by(id) == if is_first(state, id) { group_of(state, id) } else { none }
  }
}

// The proof about calendar days covers only runs that return.
test "a grant of calendar days to a colleague runs to its end, whenever it's made" {
  first = Date { year: 2027, month: 3, day: 1 }
  week = Extension {
    id: "2",
    active_days: none,
    deadline: none,
    calendar_days: 7,
    reason: "",
    by: "sam",
    at: Moment.epoch(),
  }

  var state = State()
  for id in ["ann", "bo"] { sign_up(edit state, id, "acme", none) }
  expect state.record_use("ann", first, first)
  expect state.grant_extension("ann", Extension { ..week, id: "1" })
  at = first.start_of_day() + 24h * each(-1, 0, 16, 17, 18, 2_911_000, 2_912_018)
  expect calendar_days_are_all_ahead(edit state, "bo", Extension { ..week, at }, "ann")
}
