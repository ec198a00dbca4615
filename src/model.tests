// A slow, plain version of the service, written from SPEC.md and NOTES.md. It calls none of the
// real code. Days are counted from 2027-03-01, and a trial has 3 active days within 10.
import json { Json }
import time

pub type Person = ann | bo | cy | di | ed
pub type Name = red | green | blue  // With so few labels, sign-ups often share one.
pub type Kind = domain | payment
pub type Few = Int where 1 <= it <= 4
pub type Span = Int where 1 <= it <= 12  // in days, and long enough to pass a deadline

pub data Labels { domain: Name?, payment: Name? }

// `withdraw` and `restore` pick from the extensions and the cuts that stand, counting round from
// the oldest, so that they seldom miss. One that isn't named gives just its cut's account and kind.
pub type Action =
  | sign_up(Person, Labels)
  | add(Person, Labels)
  | use_product(Person)
  | report_late(Person, days_ago: Span)
  | extend(Person, active_days: Few, days_from_now: Span)
  | give_days(Person, calendar_days: Span, active_days: Few?)
  | withdraw(pick: Few)
  | cut(Person, Kind, Name?)
  | restore(pick: Few, is_named: Bool)
  | set_public(Kind, Name, Bool)
  | wait_days(Span)

data Arrival { person: Person, day: Int, labels: Labels }
pub data Hold { person: Person, kind: Kind, name: Name }
type Move = until(deadline: Int) | later_by(days: Int, granted: Int)
data Grant { person: Person, active_days: Int?, move: Move }

pub type Model {
  pub readonly today: Int = 0,
  arrivals: List<Arrival> = [],
  given: List<(Hold, Int)> = [],  // every label that was sent, with its day, even if it's a repeat
  uses: List<(Person, Int)> = [],
  grants: List<Grant> = [],
  pub readonly cuts: List<Hold> = [],
  public: Set<(Kind, Name)> = Set(),
}

pub fn Model.new() -> Model { Model {} }

pub fn Model.has(self, person: Person) -> Bool { @arrivals.any(each => each.person == person) }

// Returns whether the service should accept the action.
pub fn Model.apply(edit self, action: Action) -> Bool {
  match action {
    :sign_up(person, labels) => {
      if @has(person) { return false }
      @arrivals.push(Arrival { person, day: @today, labels })
      @give(person, labels)
    }
    :add(person, labels) => {
      if not @has(person) or (labels.domain is none and labels.payment is none) { return false }
      @give(person, labels)
    }
    :use_product(person) => {
      if not @has(person) { return false }
      @uses.push((person, @today))
    }
    :report_late(person, days_ago) => {
      arrival = @arrivals.first_where(each => each.person == person) else return false
      if @today - days_ago < arrival.day { return false }
      @uses.push((person, @today - days_ago))
    }
    :extend(person, active_days, days_from_now) => {
      if not @has(person) { return false }
      @grants.push(Grant { person, active_days, move: :until(@today + days_from_now) })
    }
    :give_days(person, calendar_days, active_days) => {
      if not @has(person) { return false }
      @grants.push(Grant { person, active_days, move: :later_by(calendar_days, @today) })
    }
    :withdraw(pick) => {
      if @grants.is_empty() { return false }
      _ = @grants.remove(pick % @grants.size)
    }
    :cut(person, kind, named) => {
      hold = @meant(person, kind, named) else return false
      if not @holds_of(person).has(hold) { return false }
      @cuts.push_unique(hold)
    }
    :restore(pick, is_named) => {
      if @cuts.is_empty() { return false }
      Hold { person, kind, name } = @cuts[pick % @cuts.size]
      hold = @meant(person, kind, if is_named { name } else { none }) else return false
      _ = @cuts.remove(@cuts.find(hold) else return false)
    }
    :set_public(kind, name, true) => @public.add((kind, name))
    :set_public(kind, name, false) => return @public.swap_remove((kind, name))
    :wait_days(days) => @today += days
  }

  true
}

fn Model.give(edit self, person: Person, labels: Labels) {
  for kind in [Kind.domain, Kind.payment] {
    if labels.of(kind) is some(name) { @given.push((Hold { person, kind, name }, @today)) }
  }
}

// All that the person was ever given, oldest first.
pub fn Model.holds_of(self, person: Person) -> List<Hold> {
  var holds = List<Hold>()
  for (hold, _) in @given {
    if hold.person == person { holds.push_unique(hold) }
  }

  holds
}

fn Model.meant(self, person: Person, kind: Kind, named: Name?) -> Hold? {
  arrival = try @arrivals.first_where(each => each.person == person)
  Hold { person, kind, name: try (named else arrival.labels.of(kind)) }
}

pub fn Labels.of(self, kind: Kind) -> Name? {
  if kind is :domain { @domain } else { @payment }
}

fn Model.are_linked(self, a: Arrival, b: Arrival) -> Bool {
  @holds_of(a.person).any(hold => {
    other = Hold { ..hold, person: b.person }
    @holds_of(b.person).has(other)
      and not @public.has((hold.kind, hold.name))
      and not @cuts.has(hold)
      and not @cuts.has(other)
  })
}

// The person's group, in order of arrival.
fn Model.group(self, person: Person) -> List<Arrival> {
  var group = @arrivals.filter(each => each.person == person)
  for _ in @arrivals {
    group = @arrivals.filter(a => group.any(b => a == b or @are_linked(a, b)))
  }

  group
}

// The deadline that the first `count` of all the grants leave the person's group with.
fn Model.deadline(self, person: Person, count: Int) -> Int {
  group = @group(person)
  var deadline = group[0].day + 9
  for grant in @grants[..count].filter(each => group.any(member => member.person == each.person)) {
    match grant.move {
      :until(day) => deadline = max(deadline, day)
      :later_by(days, granted) => for _ in 0..days {
        deadline = if deadline < granted { granted } else { deadline + 1 }
      }
    }
  }

  deadline
}

// The person's trial in brief, as in "open 1/3 until 2027-03-10".
pub fn Model.trial(self, person: Person) -> Text {
  people = @group(person).map(each => each.person)
  deadline = @deadline(person, @grants.size)
  allowed = 3 + @grants.filter(each => people.has(each.person)).sum(each => each.active_days else 0)

  var used = 0, used_before_today = 0
  for day in 0..=@today {
    if people.any(each => @uses.has((each, day))) { used += 1 }
    if day < @today { used_before_today = used }
  }

  status = if @today > deadline {
    "expired"
  } else if used_before_today >= allowed {
    "used_up"
  } else {
    "open"
  }

  "{status} {used}/{allowed} until {date_of(deadline)}"
}

// What sales see in the list of public domains, or of public payment methods.
pub fn Model.public_labels(self, kind: Kind) -> List<Text> {
  Name.all.filter(name => @public.has((kind, name))).map(name => "{name.name}").sorted()
}

// What sales see in the list of groups.
pub data Listed { first_account: Text, size: Int, trial: ListedTrial }
pub data ListedTrial { started: Text, days_left: Int }
pub Listed is Json

pub fn Model.listed(self) -> List<Listed> {
  firsts = @arrivals.filter(arrival => @group(arrival.person)[0] == arrival)
  firsts.sorted_by(first => first.person.name).map(first => {
    people = @group(first.person).map(each => each.person)
    granted = @grants.filter(each => people.has(each.person)).sum(grant => grant.active_days else 0)
    used = Set.of(@uses.filter(use => people.has(use.0)).map(use => use.1)).size
    trial = ListedTrial { started: date_of(first.day), days_left: max(3 + granted - used, 0) }
    Listed { first_account: first.person.name, size: people.size, trial }
  })
}

// What sales see of each account in a group.
pub data Shown { accounts: List<ShownAccount> }
pub Shown is Json

pub data ShownAccount {
  id: Text,
  signed_up: Text,
  domain: Name?,
  payment: Name?,
  labels: List<ShownLabel>,
  active_days: List<Text>,
  extensions: List<ShownExtension>,
  cuts: List<ShownCut>,
}

pub data ShownLabel { link: Kind, label: Name, added: Text, cut: Bool, public: Bool }
pub data ShownExtension { active_days: Int?, calendar_days: Int?, deadline: Text }
pub data ShownCut { link: Kind, label: Name }

pub fn Model.shown(self, person: Person) -> Shown {
  Shown { accounts: @group(person).map(arrival => @shown_account(arrival)) }
}

fn Model.shown_account(self, arrival: Arrival) -> ShownAccount {
  Arrival { person, day, labels } = arrival
  var active_days = List<Text>()
  for each in 0..=@today {
    if @uses.has((person, each)) { active_days.push(date_of(each)) }
  }

  var extensions = List<ShownExtension>()
  for at, grant in @grants {
    if grant.person == person { extensions.push(@shown_extension(at)) }
  }

  holds = @holds_of(person)
  cut_kinds = Kind.all.filter(kind => @meant(person, kind, none) is some(hold) and @cuts.has(hold))
  ShownAccount {
    id: person.name,
    signed_up: date_of(day),
    domain: if cut_kinds.has(:domain) { none } else { labels.domain },
    payment: if cut_kinds.has(:payment) { none } else { labels.payment },
    labels: holds.map(hold => ShownLabel {
      link: hold.kind,
      label: hold.name,
      added: date_of(@given.first_where(each => each.0 == hold)?.1 else panic("it was given")),
      cut: @cuts.has(hold),
      public: @public.has((hold.kind, hold.name)),
    }),
    active_days,
    extensions,
    cuts: holds
      .filter(hold => @cuts.has(hold))
      .map(hold => ShownCut { link: hold.kind, label: hold.name }),
  }
}

fn Model.shown_extension(self, at: Int) -> ShownExtension {
  Grant { person, active_days, move } = @grants[at]
  match move {
    :until(day) => ShownExtension { active_days, calendar_days: none, deadline: date_of(day) }
    :later_by(days, _) => {
      ShownExtension {
        active_days,
        calendar_days: days,
        deadline: date_of(@deadline(person, at + 1)),
      }
    }
  }
}

pub fn date_of(day: Int) -> Text {
  "{time.date((time.parse("2027-03-01T00:00:00Z") else panic("that's a time")) + 24h * day)}"
}
