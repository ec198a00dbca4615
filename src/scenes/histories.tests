// Generated histories, which are compared with the model and with each other.
import json
import server/scenarios { Reply, day, kill, start, wait }
import ../model { Action, Hold, Kind, Labels, Model, Name, Person }
import ./helpers {
  Seen, app, cut, cut_named, extend, groups_on, mark, pages_of_groups, report_day, restore,
  restore_named, sam, trial, try_add, try_sign_up, try_use, unmark, with_short_terms,
}

with scenarios

// One history on the server. Its ids and labels begin with `prefix`, so that one server can hold
// two that have nothing in common. It keeps the extensions' paths and the cuts that stand.
type World {
  prefix: Text,
  sign_ups: Map<Person, Labels> = Map(),
  extensions: List<Text> = [],
  cuts: List<Hold> = [],
}

fn World.id(self, person: Person) -> Text { "{@prefix}{person.name}" }
fn World.label(self, name: Name) -> Text { "{@prefix}{name.name}" }
fn World.label_if(self, name: Name?) -> Text? { @label(try name) }

fn World.sign_up_hold(self, person: Person, kind: Kind) -> Hold? {
  Hold { person, kind, name: try (try @sign_ups.get(person)).of(kind) }
}

data GivenDays is json.Json { calendar_days: Int, active_days: Int? }

fn World.grant(edit self, person: Person, body: Str) -> Reply {
  granted = extend(@id(person), body)
  if granted.status() == 201 {
    @extensions.push("/accounts/{@id(person)}/extensions/{granted.text_at("id")}")
  }

  granted
}

// Takes an action on the server, and returns whether it was accepted.
fn World.act(edit self, action: Action, today: Int) -> Bool {
  reply = match action {
    :sign_up(person, Labels { domain, payment }) => {
      _ = @sign_ups.get_or_insert(person, Labels { domain, payment })
      try_sign_up(@id(person), @label_if(domain), @label_if(payment))
    }
    :add(person, Labels { domain, payment }) => {
      added = try_add(@id(person), @label_if(domain), @label_if(payment))
      if added.status() == 400 and added.text_at("error") == "no_labels" { return false }
      added
    }
    :use_product(person) => try_use(@id(person))
    :report_late(person, days_ago) => {
      reported = report_day(@id(person), model.date_of(today - days_ago))
      if reported.status() == 400 and reported.text_at("error") == "before_sign_up" { return false }
      reported
    }
    :extend(person, active_days, days_from_now) => {
      body = json.object()
        .put("active_days", active_days)
        .put("deadline", model.date_of(today + days_from_now))
      @grant(person, body.finish())
    }
    :give_days(person, calendar_days, active_days) => {
      granted = @grant(person, json.encode(GivenDays { calendar_days, active_days }))
      if granted.status() == 201 {
        expect trial(@id(person)).ends_with("until {granted.text_at("deadline")}")
      }

      granted
    }
    :withdraw(pick) => {
      if @extensions.is_empty() { return false }
      sam().delete(@extensions.remove(pick % @extensions.size))
    }
    :cut(person, kind, none) => {
      sides = cut(@id(person), kind.name)
      if sides.status() == 200 {
        @cuts.push_unique(@sign_up_hold(person, kind) else panic("there was no label to cut"))
      }

      sides
    }
    :cut(person, kind, some(name)) => {
      sides = cut_named(@id(person), kind.name, @label(name))
      if sides.status() == 200 { @cuts.push_unique(Hold { person, kind, name }) }
      sides
    }
    :restore(pick, is_named) => {
      if @cuts.is_empty() { return false }
      if is_named {
        Hold { person, kind, name } = @cuts.remove(pick % @cuts.size)
        restore_named(@id(person), kind.name, @label(name))
      } else {
        Hold { person, kind, .. } = @cuts[pick % @cuts.size]
        restored = @sign_up_hold(person, kind)
        @cuts.retain(hold => hold != restored)
        restore(@id(person), kind.name)
      }
    }
    :set_public(kind, name, is_public) => {
      if is_public { mark(kind.name, @label(name)) } else { unmark(kind.name, @label(name)) }
    }
    :wait_days(days) => {
      wait(day * days)
      return true
    }
  }

  expect reply.status() is 200 | 201 | 204 | 404 | 409
  reply.status() < 300
}

// The people in this person's group, and its trial.
fn World.group(self, person: Person) -> (List<Text>, Text) {
  group = sam().get("/accounts/{@id(person)}/group")
  accounts = json.decode<List<Seen>>(group.json_at("accounts"))
  (accounts.map(account => "{account.id.trim_prefix(@prefix)}"), group.json_at("trial"))
}

type Actions = List<Action> where it.size <= 45

// Three people sign up first, on different days, so that most actions have an account to act on.
fn history(first_labels: [Labels; 3], rest: Actions) -> List<Action> {
  var actions = List<Action>()
  for at, labels in first_labels {
    person = Person.all[at]
    actions.extend([:sign_up(person, labels), :use_product(person), :wait_days(1)])
  }

  actions + rest
}

fn without(cuts: [Hold], person: Person, labels: Labels) -> Labels {
  is_cut =
    Kind.all.filter(kind => labels.of(kind) is some(name) and cuts.has(Hold { person, kind, name }))
  Labels {
    domain: if is_cut.has(:domain) { none } else { labels.domain },
    payment: if is_cut.has(:payment) { none } else { labels.payment },
  }
}

test "the server agrees with a plain model" (first_labels: [Labels; 3], rest: Actions) {
  set_time_limit(120s)
  with_short_terms(() => {
    var world = World { prefix: "" }, expected = Model()
    for action in history(first_labels, rest) {
      expect world.act(action, expected.today) == expected.apply(action)
      for person in Person.all.filter(each => expected.has(each)) {
        expect trial(person.name) == expected.trial(person)
      }
    }

    // A fact that was lost may not have changed a trial yet. All of them have to be on the disk.
    kill()
    start([])
    for person in Person.all.filter(each => expected.has(each)) {
      expect json.decode<model.Shown>(sam().get("/accounts/{person.name}/group").body)
        == expected.shown(person)
    }

    expect groups_on(sam().get("/groups")) == expected.listed()
    expect pages_of_groups(1) == expected.listed().map(each => "{each.first_account} {each.size}")
    for kind in Kind.all {
      marks = json.parse(sam().get("/public-{kind.name}s").body)
      expect marks.at("{kind.name}s").items().map(each => each.at(kind.name).text())
        == expected.public_labels(kind)
    }
  })
}

// In one world, links are cut and restored. In the other, nothing is ever cut, and the labels whose
// cuts stand at the end are never sent. The model only says which those will be.
test "after cuts, everyone has the trial they'd have had if those links had never existed" (
  first_labels: [Labels; 3],
  rest: Actions,
  last_cut: (Person, Kind, Name?),
) {
  set_time_limit(120s)
  actions = history(first_labels, rest) + [:cut(last_cut.0, last_cut.1, last_cut.2)]
  var outcome = Model()
  for action in actions { _ = outcome.apply(action) }

  with_short_terms(() => {
    var with_cuts = World { prefix: "a." }, never_linked = World { prefix: "b." }, today = 0
    for action in actions {
      _ = with_cuts.act(action, today)
      match action {
        :sign_up(person, labels) => {
          _ = never_linked.act(:sign_up(person, without(outcome.cuts, person, labels)), today)
        }
        :add(person, labels) => {
          _ = never_linked.act(:add(person, without(outcome.cuts, person, labels)), today)
        }
        :use_product(_)
            | :report_late(_, _)
            | :extend(_, _, _)
            | :give_days(_, _, _)
            | :withdraw(_)
            | :set_public(_, _, _) => {
          _ = never_linked.act(action, today)
        }
        :cut(_, _, _) | :restore(_, _) => {}
        :wait_days(days) => today += days
      }
    }

    for person in Person.all.filter(each => outcome.has(each)) {
      expect app().get("/accounts/{with_cuts.id(person)}/trial").body
        == app().get("/accounts/{never_linked.id(person)}/trial").body
    }
  })
}

// In one world, labels come when they come. In the other, each person signs up with the last domain
// and card that they'll ever give, and adds the rest at once. The same links are cut in the end.
test "everyone has the group and the trial they'd have had by giving their labels at sign-up" (
  first_labels: [Labels; 3],
  rest: Actions,
  last_labels: (Person, Labels),
) {
  set_time_limit(120s)
  actions = history(first_labels, rest) + [:add(last_labels.0, last_labels.1)]
  var outcome = Model()
  for action in actions { _ = outcome.apply(action) }

  with_short_terms(() => {
    var late = World { prefix: "a." }, early = World { prefix: "b." }, today = 0
    for action in actions {
      _ = late.act(action, today)
      match action {
        :sign_up(person, _) => {
          holds = outcome.holds_of(person)
          domain = holds.last_where(hold => hold.kind is :domain)?.name
          payment = holds.last_where(hold => hold.kind is :payment)?.name
          _ = early.act(:sign_up(person, Labels { domain, payment }), today)
          for hold in holds {
            expect early.act(
              :add(person, match hold.kind {
                :domain => Labels { domain: hold.name, payment: none }
                :payment => Labels { domain: none, payment: hold.name }
              }),
              today,
            )
          }
        }
        :add(_, _) | :cut(_, _, _) | :restore(_, _) => {}
        :wait_days(days) => today += days
        else => { _ = early.act(action, today) }
      }
    }

    for hold in outcome.cuts {
      expect early.act(:cut(hold.person, hold.kind, hold.name), today)
    }

    for person in Person.all.filter(each => outcome.has(each)) {
      expect late.group(person) == early.group(person)
    }
  })
}
