// These tests run the real server, with the helpers in scenes/helpers.tests.
import json
import tasks
import server/access_test { Customer }
import server/request_search
import server/scenarios { Reply, anonymous, day, kill, start, wait }
import ./model { Action, Hold, Kind, Labels, Model, Name, Person }
import ./scenes/helpers {
  Seen, add, app, cut, cut_named, extend, give_days, group_sizes, groups_on, label_body, labels_of,
  link_body, mark, pages_of_groups, product_token, report_day, restore, restore_named, sales_token,
  sam, seen, sign_up, trial, try_add, try_sign_up, try_use, unmark, use_product, with_default_terms,
  with_key, with_short_terms,
}

with scenarios

// One history on the server. Its ids and labels begin with `prefix`, so that one server can hold
// two that have nothing in common. It keeps the extensions' paths and the cuts that stand.
type World {
  prefix: Text,
  sign_ups: Map<Person, Labels> = Map(),
  extensions: List<Text> = [],
  cuts: List<Hold> = [],
}

fn World.id(self, person: Person) -> Text { "{@prefix}{person.name}" }
fn World.label(self, name: Name) -> Text { "{@prefix}{name.name}" }
fn World.label_if(self, name: Name?) -> Text? { @label(try name) }

fn World.sign_up_hold(self, person: Person, kind: Kind) -> Hold? {
  Hold { person, kind, name: try (try @sign_ups.get(person)).of(kind) }
}

data GivenDays is json.Json { calendar_days: Int, active_days: Int? }

fn World.grant(edit self, person: Person, body: Str) -> Reply {
  granted = extend(@id(person), body)
  if granted.status() == 201 {
    @extensions.push("/accounts/{@id(person)}/extensions/{granted.text_at("id")}")
  }

  granted
}

// Takes an action on the server, and returns whether it was accepted.
fn World.act(edit self, action: Action, today: Int) -> Bool {
  reply = match action {
    :sign_up(person, Labels { domain, payment }) => {
      _ = @sign_ups.get_or_insert(person, Labels { domain, payment })
      try_sign_up(@id(person), @label_if(domain), @label_if(payment))
    }
    :add(person, Labels { domain, payment }) => {
      added = try_add(@id(person), @label_if(domain), @label_if(payment))
      if added.status() == 400 and added.text_at("error") == "no_labels" { return false }
      added
    }
    :use_product(person) => try_use(@id(person))
    :report_late(person, days_ago) => {
      reported = report_day(@id(person), model.date_of(today - days_ago))
      if reported.status() == 400 and reported.text_at("error") == "before_sign_up" { return false }
      reported
    }
    :extend(person, active_days, days_from_now) => {
      body = json.object()
        .put("active_days", active_days)
        .put("deadline", model.date_of(today + days_from_now))
      @grant(person, body.finish())
    }
    :give_days(person, calendar_days, active_days) => {
      granted = @grant(person, json.encode(GivenDays { calendar_days, active_days }))
      if granted.status() == 201 {
        expect trial(@id(person)).ends_with("until {granted.text_at("deadline")}")
      }

      granted
    }
    :withdraw(pick) => {
      if @extensions.is_empty() { return false }
      sam().delete(@extensions.remove(pick % @extensions.size))
    }
    :cut(person, kind, none) => {
      sides = cut(@id(person), kind.name)
      if sides.status() == 200 {
        @cuts.push_unique(@sign_up_hold(person, kind) else panic("there was no label to cut"))
      }

      sides
    }
    :cut(person, kind, some(name)) => {
      sides = cut_named(@id(person), kind.name, @label(name))
      if sides.status() == 200 { @cuts.push_unique(Hold { person, kind, name }) }
      sides
    }
    :restore(pick, is_named) => {
      if @cuts.is_empty() { return false }
      if is_named {
        Hold { person, kind, name } = @cuts.remove(pick % @cuts.size)
        restore_named(@id(person), kind.name, @label(name))
      } else {
        Hold { person, kind, .. } = @cuts[pick % @cuts.size]
        restored = @sign_up_hold(person, kind)
        @cuts.retain(hold => hold != restored)
        restore(@id(person), kind.name)
      }
    }
    :set_public(kind, name, is_public) => {
      if is_public { mark(kind.name, @label(name)) } else { unmark(kind.name, @label(name)) }
    }
    :wait_days(days) => {
      wait(day * days)
      return true
    }
  }

  expect reply.status() is 200 | 201 | 204 | 404 | 409
  reply.status() < 300
}

type Actions = List<Action> where it.size <= 45

// Three people sign up first, on different days, so that most actions have an account to act on.
fn history(first_labels: [Labels; 3], rest: Actions) -> List<Action> {
  var actions = List<Action>()
  for at, labels in first_labels {
    person = Person.all[at]
    actions.extend([:sign_up(person, labels), :use_product(person), :wait_days(1)])
  }

  actions + rest
}

test "the server agrees with a plain model" (first_labels: [Labels; 3], rest: Actions) {
  set_time_limit(120s)
  with_short_terms(() => {
    var world = World { prefix: "" }, expected = Model()
    for action in history(first_labels, rest) {
      expect world.act(action, expected.today) == expected.apply(action)
      for person in Person.all.filter(each => expected.has(each)) {
        expect trial(person.name) == expected.trial(person)
      }
    }

    // A fact that was lost may not have changed a trial yet. All of them have to be on the disk.
    kill()
    start([])
    for person in Person.all.filter(each => expected.has(each)) {
      expect json.decode<model.Shown>(sam().get("/accounts/{person.name}/group").body)
        == expected.shown(person)
    }

    expect groups_on(sam().get("/groups")) == expected.listed()
    expect pages_of_groups(1) == expected.listed().map(each => "{each.first_account} {each.size}")
    for kind in Kind.all {
      marks = json.parse(sam().get("/public-{kind.name}s").body)
      expect marks.at("{kind.name}s").items().map(each => each.at(kind.name).text())
        == expected.public_labels(kind)
    }
  })
}

fn without(cuts: [Hold], person: Person, labels: Labels) -> Labels {
  is_cut =
    Kind.all.filter(kind => labels.of(kind) is some(name) and cuts.has(Hold { person, kind, name }))
  Labels {
    domain: if is_cut.has(:domain) { none } else { labels.domain },
    payment: if is_cut.has(:payment) { none } else { labels.payment },
  }
}

// In one world, links are cut and restored. In the other, nothing is ever cut, and the labels whose
// cuts stand at the end are never sent. The model only says which those will be.
test "after cuts, everyone has the trial they'd have had if those links had never existed" (
  first_labels: [Labels; 3],
  rest: Actions,
  last_cut: (Person, Kind, Name?),
) {
  set_time_limit(120s)
  actions = history(first_labels, rest) + [:cut(last_cut.0, last_cut.1, last_cut.2)]
  var outcome = Model()
  for action in actions { _ = outcome.apply(action) }

  with_short_terms(() => {
    var with_cuts = World { prefix: "a." }, never_linked = World { prefix: "b." }, today = 0
    for action in actions {
      _ = with_cuts.act(action, today)
      match action {
        :sign_up(person, labels) => {
          _ = never_linked.act(:sign_up(person, without(outcome.cuts, person, labels)), today)
        }
        :add(person, labels) => {
          _ = never_linked.act(:add(person, without(outcome.cuts, person, labels)), today)
        }
        :use_product(_)
            | :report_late(_, _)
            | :extend(_, _, _)
            | :give_days(_, _, _)
            | :withdraw(_)
            | :set_public(_, _, _) => {
          _ = never_linked.act(action, today)
        }
        :cut(_, _, _) | :restore(_, _) => {}
        :wait_days(days) => today += days
      }
    }

    for person in Person.all.filter(each => outcome.has(each)) {
      expect app().get("/accounts/{with_cuts.id(person)}/trial").body
        == app().get("/accounts/{never_linked.id(person)}/trial").body
    }
  })
}

// In one world, labels come when they come. In the other, each person signs up with the last domain
// and card that they'll ever give, and adds the rest at once. The same links are cut in the end.
test "everyone has the group and the trial they'd have had by giving their labels at sign-up" (
  first_labels: [Labels; 3],
  rest: Actions,
  last_labels: (Person, Labels),
) {
  set_time_limit(120s)
  actions = history(first_labels, rest) + [:add(last_labels.0, last_labels.1)]
  var outcome = Model()
  for action in actions { _ = outcome.apply(action) }

  with_short_terms(() => {
    var late = World { prefix: "a." }, early = World { prefix: "b." }, today = 0
    for action in actions {
      _ = late.act(action, today)
      match action {
        :sign_up(person, _) => {
          holds = outcome.holds_of(person)
          domain = holds.last_where(hold => hold.kind is :domain)?.name
          payment = holds.last_where(hold => hold.kind is :payment)?.name
          _ = early.act(:sign_up(person, Labels { domain, payment }), today)
          for hold in holds {
            expect early.act(
              :add(person, match hold.kind {
                :domain => Labels { domain: hold.name, payment: none }
                :payment => Labels { domain: none, payment: hold.name }
              }),
              today,
            )
          }
        }
        :add(_, _) | :cut(_, _, _) | :restore(_, _) => {}
        :wait_days(days) => today += days
        else => { _ = early.act(action, today) }
      }
    }

    for hold in outcome.cuts {
      expect early.act(:cut(hold.person, hold.kind, hold.name), today)
    }

    for person in Person.all.filter(each => outcome.has(each)) {
      expect late.group(person) == early.group(person)
    }
  })
}

// The people in this person's group, and its trial.
fn World.group(self, person: Person) -> (List<Text>, Text) {
  group = sam().get("/accounts/{@id(person)}/group")
  accounts = json.decode<List<Seen>>(group.json_at("accounts"))
  (accounts.map(account => "{account.id.trim_prefix(@prefix)}"), group.json_at("trial"))
}

// With `only: []` there are no faults, and just the order of the server's tasks changes.
test "callers who act at the same time lose nothing, and their day counts once" {
  with_short_terms(() => {
    sign_up("ann", "acme", "visa")
    sign_up("bo", "acme", "amex")
    statuses = simulate(only: [], () => tasks.map_index(7, caller => match caller {
      0 => report_day("ann", "2027-03-01").status()
      1 => report_day("bo", "2027-03-01").status()
      2 | 3 => extend("ann", `{"active_days":2}`).status()
      4 => cut("ann", "payment").status()
      else => try_sign_up("cy", payment: "visa").status()
    }))

    expect statuses[..5] == [204, 204, 201, 201, 200] and statuses[5..].sorted() == [201, 409]
    expect trial("bo") == "open 1/7 until 2027-03-10"
    expect trial("cy") == "open 0/3 until 2027-03-10"
  })
}

test "callers who undo things on one account at the same time undo nothing else" {
  with_short_terms(() => {
    sign_up("ann", "acme", "visa")
    granted = [`{"active_days":1}`, `{"active_days":2}`, `{"active_days":4}`].map(
      body => extend("ann", body).text_at("id")
    )
    expect cut("ann", "domain").status() == 200
    statuses = simulate(only: [], () => tasks.map_index(7, caller => match caller {
      0 => report_day("ann", "2027-03-01").status()
      1 => cut("ann", "payment").status()
      2 => restore("ann", "domain").status()
      3 => extend("ann", `{"active_days":8}`).status()
      4 => sam().delete("/accounts/ann/extensions/{granted[2]}").status()
      else => sam().delete("/accounts/ann/extensions/{granted[1]}").status()
    }))

    expect statuses[..5] == [204, 200, 204, 201, 204] and statuses[5..].sorted() == [204, 404]
    expect trial("ann") == "open 1/12 until 2027-03-10"
    ann = sam().get("/accounts/ann/group")
    expect ann.text_at("accounts.0.domain") == "acme"
      and ann.json_at("accounts.0.payment") == "null"
    expect ann.int_at("accounts.0.cuts.size") == 1
      and ann.text_at("accounts.0.cuts.0.label") == "visa"
  })
}

test "marks that are made and removed during other writes lose nothing, and restore no cut" {
  with_short_terms(() => {
    for id in ["ann", "bo"] { sign_up(id, payment: "agency") }
    for id in ["di", "ed", "fay"] { sign_up(id, payment: "visa") }
    expect mark("payment", "visa").status() == 204
    statuses = simulate(only: [], () => tasks.map_index(8, caller => match caller {
      0 | 1 => mark("payment", "agency").status()
      2 => try_sign_up("cy", payment: "agency").status()
      3 => report_day("ann", "2027-03-01").status()
      4 => extend("bo", `{"active_days":2}`).status()
      5 => cut("di", "payment").status()
      else => unmark("payment", "visa").status()
    }))

    expect statuses[..6] == [204, 204, 201, 204, 201, 200] and statuses[6..].sorted() == [204, 404]
    expect group_sizes() == "ann 1, bo 1, cy 1, di 1, ed 2"
    expect trial("ann") == "open 1/3 until 2027-03-10"
    expect trial("bo") == "open 0/5 until 2027-03-10"
  })
}

test "labels that are sent at the same time are each kept once, and undo no cut" {
  with_short_terms(() => {
    sign_up("ann", payment: "visa")
    add("ann", payment: "amex")
    sign_up("bo", payment: "visa")
    sign_up("cy", payment: "amex")
    statuses = simulate(only: [], () => tasks.map_index(8, caller => match caller {
      0 => cut("ann", "payment").status()
      1 => cut_named("ann", "payment", "amex").status()
      2 => try_add("ann", payment: "visa").status()
      3 => try_add("ann", "bolt", "amex").status()
      4 => report_day("ann", "2027-03-01").status()
      else => try_add("ann", payment: "cash").status()
    }))

    expect statuses == [200, 200, 204, 204, 204, 204, 204, 204]
    labels = labels_of("ann")
    expect labels[..2] == ["payment visa 2027-03-01 cut", "payment amex 2027-03-01 cut"]
    expect labels[2..].sorted() == ["domain bolt 2027-03-01", "payment cash 2027-03-01"]
    expect group_sizes() == "ann 1, bo 1, cy 1" and trial("ann") == "open 1/3 until 2027-03-10"
  })
}

test "calendar days that are granted at the same time all count, and each reply has its own date" {
  with_short_terms(() => {
    ids = ["ann", "bo"]
    for id in ids { sign_up(id, "acme") }
    replies = simulate(only: [], () => tasks.map_index(4, caller => give_days(ids[caller % 2], 7)))
    expect replies.map(reply => reply.text_at("deadline")).sorted()
      == ["2027-03-17", "2027-03-24", "2027-03-31", "2027-04-07"]
    expect trial("ann") == "open 0/3 until 2027-04-07"
    group = sam().get("/accounts/ann/group")
    for reply in replies { expect group.body.contains(reply.body) }
  })
}

fn sign_up_use_grant_and_cut() -> List<Reply> {
  [
    with_key(app(), "1").post("/accounts", `{"id":"cy","domain":"bolt"}`),
    report_day("bo", "2027-03-01"),
    with_key(sam(), "2").post("/accounts/bo/extensions", `{"active_days":2}`),
    cut("bo", "payment"),
  ]
}

// This runs many times, with a crash, a power loss or a bad disk at each write and sync in turn.
test "whatever fails, what was acknowledged is kept, and a retry does nothing twice" {
  set_time_limit(120s)
  with_short_terms(() => {
    sign_up("ann", "acme", "visa")
    sign_up("bo", "bolt", "visa")
    replies = simulate(sign_up_use_grant_and_cut)

    bo = sam().get("/accounts/bo/group")
    if replies[0].end is :status(201) { expect bo.contains(`"id":"cy"`) }
    if replies[1].end is :status(204) { expect bo.int_at("trial.days_used") == 1 }
    if replies[2].end is :status(201) { expect bo.int_at("trial.days_allowed") == 5 }
    if replies[3].end is :status(200) { expect bo.text_at("accounts.0.id") == "bo" }

    expect sign_up_use_grant_and_cut().map(reply => reply.status()) == [201, 204, 201, 200]
    expect trial("cy") == "open 1/5 until 2027-03-10"
    expect trial("ann") == "open 0/3 until 2027-03-10"
  })
}

fn mark_one_card_and_unmark_another() -> List<Reply> {
  [
    mark("payment", "agency"),
    with_key(sam(), "1").post("/public-payments/remove", label_body("payment", "visa")),
  ]
}

test "whatever fails, a payment method's mark or its removal is kept once it's acknowledged" {
  set_time_limit(120s)
  with_short_terms(() => {
    for id in ["ann", "bo"] { sign_up(id, payment: "agency") }
    for id in ["cy", "di"] { sign_up(id, payment: "visa") }
    expect mark("payment", "visa").status() == 204
    replies = simulate(mark_one_card_and_unmark_another)

    if replies[0].end is :status(204) { expect sam().get("/accounts/bo/group").int_at("size") == 1 }
    if replies[1].end is :status(204) { expect sam().get("/accounts/di/group").int_at("size") == 2 }

    expect mark_one_card_and_unmark_another().map(reply => reply.status()) == [204, 204]
    expect group_sizes() == "ann 1, bo 1, cy 2"
  })
}

fn add_cut_and_restore_labels() -> List<Reply> {
  restorer = with_key(sam(), "1")
  [
    try_add("ann", "acme", "cash"),
    cut_named("ann", "payment", "visa"),
    restorer.post("/accounts/ann/cuts/remove", link_body("payment", "amex")),
  ]
}

test "whatever fails, an added label, its cut or its restoring is kept once it's acknowledged" {
  set_time_limit(120s)
  with_short_terms(() => {
    sign_up("ann")
    for card in ["visa", "amex"] { add("ann", payment: card) }
    expect cut_named("ann", "payment", "amex").status() == 200
    replies = simulate(add_cut_and_restore_labels)

    labels = seen("ann").labels
    expect labels.size is 2 | 4  // Two that come together are saved together.
    if replies[0].end is :status(204) { expect labels.size == 4 }
    if replies[1].end is :status(200) { expect labels[0].cut }
    if replies[2].end is :status(204) { expect not labels[1].cut }

    expect add_cut_and_restore_labels().map(reply => reply.status()) == [204, 200, 204]
    expect seen("ann").labels.map(each => (each.label, each.cut))
      == [("visa", true), ("amex", false), ("acme", false), ("cash", false)]
  })
}

fn give_two_weeks() -> List<Reply> {
  ["ann", "bo"].map(id => {
    with_key(sam(), id).post("/accounts/{id}/extensions", `{"calendar_days":7}`)
  })
}

test "whatever fails, calendar days are kept once they're acknowledged, and a retry adds none" {
  set_time_limit(120s)
  with_short_terms(() => {
    for id in ["ann", "bo"] { sign_up(id, "acme") }
    replies = simulate(give_two_weeks)

    group = sam().get("/accounts/ann/group")
    for at, retry in give_two_weeks() {
      expect retry.status() == 201
      if replies[at].end is :status(201) {
        expect group.body.contains(replies[at].body) and retry.body == replies[at].body
      }
    }

    expect trial("ann") == "open 0/3 until 2027-03-24"
  })
}

// Sends each kind of write once, which gives the search requests to vary.
fn set_up_customer(name: Str) -> Customer {
  sign_up(name, "acme", "visa")
  add(name, "bolt", "amex")
  use_product(name)
  _ = give_days(name, 7)
  granted = extend(name, `{"active_days":1}`)
  _ = sam().delete("/accounts/{name}/extensions/{granted.text_at("id")}")
  for kind in ["domain", "payment"] { _ = cut(name, kind) }
  _ = restore(name, "domain")
  _ = cut_named(name, "payment", "amex")
  _ = restore_named(name, "payment", "amex")
  for (kind, label) in [("domain", "acme"), ("payment", "visa")] {
    _ = mark(kind, label)
    _ = unmark(kind, label)
  }

  Customer { people: [sam(), app()] }
}

test "no sequence of requests breaks a rule or causes a panic" (seed: request_search.Seed) {
  request_search.run(with_short_terms, seed, set_up_customer)
}

test "trials are 14 days within 45 by default, and new terms apply only to new customers" {
  with_default_terms(() => {
    sign_up("ann", "acme")
    start(["TRIAL_ACTIVE_DAYS=3", "TRIAL_CALENDAR_DAYS=10"])
    sign_up("bo", "acme")
    sign_up("cy", "other")
    expect trial("bo") == "open 0/14 until 2027-04-14"
    expect trial("cy") == "open 0/3 until 2027-03-10"
  })
}

test "the server doesn't start with bad settings" {
  (bad, named) = each(
    (["SALES_TOKENS=sam:{sales_token}", "TRIAL_CALENDAR_DAYS=14"], "TRIAL_CALENDAR_DAYS"),
    (["SALES_TOKENS=sam:{product_token}", "TRIAL_CALENDAR_DAYS=15"], "SALES_TOKENS"),
    (["SALES_TOKENS=app:{sales_token}", "TRIAL_CALENDAR_DAYS=15"], "SALES_TOKENS"),
  )

  scenarios.run(
    main,
    autostart: false,
    settings: ["PRODUCT_TOKENS=app:{product_token}", bad[0], bad[1]],
    () => {
      ended = scenarios.run_command("")
      expect ended.exit_code == 2 and ended.stderr.contains(named)
    },
  )
}

test "the health check needs no token" {
  with_default_terms(() => { expect anonymous().get("/healthz").status() == 200 })
}
