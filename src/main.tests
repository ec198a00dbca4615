// These tests run the real server, with the helpers in scenes/helpers.tests.
import tasks
import server/access_test { Customer }
import server/request_search
import server/scenarios { Reply, anonymous, start }
import ./scenes/helpers {
  add, app, cut, cut_named, extend, give_days, group_sizes, label_body, labels_of, link_body, mark,
  product_token, report_day, restore, restore_named, sales_token, sam, seen, sign_up, trial,
  try_add, try_sign_up, unmark, use_product, with_default_terms, with_key, with_short_terms,
}

with scenarios

// With `only: []` there are no faults, and just the order of the server's tasks changes.
test "callers who act at the same time lose nothing, and their day counts once" {
  with_short_terms(() => {
    sign_up("ann", "acme", "visa")
    sign_up("bo", "acme", "amex")
    statuses = simulate(only: [], () => tasks.map_index(7, caller => match caller {
      0 => report_day("ann", "2027-03-01").status()
      1 => report_day("bo", "2027-03-01").status()
      2 | 3 => extend("ann", `{"active_days":2}`).status()
      4 => cut("ann", "payment").status()
      else => try_sign_up("cy", payment: "visa").status()
    }))

    expect statuses[..5] == [204, 204, 201, 201, 200] and statuses[5..].sorted() == [201, 409]
    expect trial("bo") == "open 1/7 until 2027-03-10"
    expect trial("cy") == "open 0/3 until 2027-03-10"
  })
}

test "callers who undo things on one account at the same time undo nothing else" {
  with_short_terms(() => {
    sign_up("ann", "acme", "visa")
    granted = [`{"active_days":1}`, `{"active_days":2}`, `{"active_days":4}`].map(
      body => extend("ann", body).text_at("id")
    )
    expect cut("ann", "domain").status() == 200
    statuses = simulate(only: [], () => tasks.map_index(7, caller => match caller {
      0 => report_day("ann", "2027-03-01").status()
      1 => cut("ann", "payment").status()
      2 => restore("ann", "domain").status()
      3 => extend("ann", `{"active_days":8}`).status()
      4 => sam().delete("/accounts/ann/extensions/{granted[2]}").status()
      else => sam().delete("/accounts/ann/extensions/{granted[1]}").status()
    }))

    expect statuses[..5] == [204, 200, 204, 201, 204] and statuses[5..].sorted() == [204, 404]
    expect trial("ann") == "open 1/12 until 2027-03-10"
    ann = sam().get("/accounts/ann/group")
    expect ann.text_at("accounts.0.domain") == "acme"
      and ann.json_at("accounts.0.payment") == "null"
    expect ann.int_at("accounts.0.cuts.size") == 1
      and ann.text_at("accounts.0.cuts.0.label") == "visa"
  })
}

test "marks that are made and removed during other writes lose nothing, and restore no cut" {
  with_short_terms(() => {
    for id in ["ann", "bo"] { sign_up(id, payment: "agency") }
    for id in ["di", "ed", "fay"] { sign_up(id, payment: "visa") }
    expect mark("payment", "visa").status() == 204
    statuses = simulate(only: [], () => tasks.map_index(8, caller => match caller {
      0 | 1 => mark("payment", "agency").status()
      2 => try_sign_up("cy", payment: "agency").status()
      3 => report_day("ann", "2027-03-01").status()
      4 => extend("bo", `{"active_days":2}`).status()
      5 => cut("di", "payment").status()
      else => unmark("payment", "visa").status()
    }))

    expect statuses[..6] == [204, 204, 201, 204, 201, 200] and statuses[6..].sorted() == [204, 404]
    expect group_sizes() == "ann 1, bo 1, cy 1, di 1, ed 2"
    expect trial("ann") == "open 1/3 until 2027-03-10"
    expect trial("bo") == "open 0/5 until 2027-03-10"
  })
}

test "labels that are sent at the same time are each kept once, and undo no cut" {
  with_short_terms(() => {
    sign_up("ann", payment: "visa")
    add("ann", payment: "amex")
    sign_up("bo", payment: "visa")
    sign_up("cy", payment: "amex")
    statuses = simulate(only: [], () => tasks.map_index(8, caller => match caller {
      0 => cut("ann", "payment").status()
      1 => cut_named("ann", "payment", "amex").status()
      2 => try_add("ann", payment: "visa").status()
      3 => try_add("ann", "bolt", "amex").status()
      4 => report_day("ann", "2027-03-01").status()
      else => try_add("ann", payment: "cash").status()
    }))

    expect statuses == [200, 200, 204, 204, 204, 204, 204, 204]
    labels = labels_of("ann")
    expect labels[..2] == ["payment visa 2027-03-01 cut", "payment amex 2027-03-01 cut"]
    expect labels[2..].sorted() == ["domain bolt 2027-03-01", "payment cash 2027-03-01"]
    expect group_sizes() == "ann 1, bo 1, cy 1" and trial("ann") == "open 1/3 until 2027-03-10"
  })
}

test "calendar days that are granted at the same time all count, and each reply has its own date" {
  with_short_terms(() => {
    ids = ["ann", "bo"]
    for id in ids { sign_up(id, "acme") }
    replies = simulate(only: [], () => tasks.map_index(4, caller => give_days(ids[caller % 2], 7)))
    expect replies.map(reply => reply.text_at("deadline")).sorted()
      == ["2027-03-17", "2027-03-24", "2027-03-31", "2027-04-07"]
    expect trial("ann") == "open 0/3 until 2027-04-07"
    group = sam().get("/accounts/ann/group")
    for reply in replies { expect group.body.contains(reply.body) }
  })
}

fn sign_up_use_grant_and_cut() -> List<Reply> {
  [
    with_key(app(), "1").post("/accounts", `{"id":"cy","domain":"bolt"}`),
    report_day("bo", "2027-03-01"),
    with_key(sam(), "2").post("/accounts/bo/extensions", `{"active_days":2}`),
    cut("bo", "payment"),
  ]
}

// This runs many times, with a crash, a power loss or a bad disk at each write and sync in turn.
test "whatever fails, what was acknowledged is kept, and a retry does nothing twice" {
  set_time_limit(120s)
  with_short_terms(() => {
    sign_up("ann", "acme", "visa")
    sign_up("bo", "bolt", "visa")
    replies = simulate(sign_up_use_grant_and_cut)

    bo = sam().get("/accounts/bo/group")
    if replies[0].end is :status(201) { expect bo.contains(`"id":"cy"`) }
    if replies[1].end is :status(204) { expect bo.int_at("trial.days_used") == 1 }
    if replies[2].end is :status(201) { expect bo.int_at("trial.days_allowed") == 5 }
    if replies[3].end is :status(200) { expect bo.text_at("accounts.0.id") == "bo" }

    expect sign_up_use_grant_and_cut().map(reply => reply.status()) == [201, 204, 201, 200]
    expect trial("cy") == "open 1/5 until 2027-03-10"
    expect trial("ann") == "open 0/3 until 2027-03-10"
  })
}

fn mark_one_card_and_unmark_another() -> List<Reply> {
  [
    mark("payment", "agency"),
    with_key(sam(), "1").post("/public-payments/remove", label_body("payment", "visa")),
  ]
}

test "whatever fails, a payment method's mark or its removal is kept once it's acknowledged" {
  set_time_limit(120s)
  with_short_terms(() => {
    for id in ["ann", "bo"] { sign_up(id, payment: "agency") }
    for id in ["cy", "di"] { sign_up(id, payment: "visa") }
    expect mark("payment", "visa").status() == 204
    replies = simulate(mark_one_card_and_unmark_another)

    if replies[0].end is :status(204) { expect sam().get("/accounts/bo/group").int_at("size") == 1 }
    if replies[1].end is :status(204) { expect sam().get("/accounts/di/group").int_at("size") == 2 }

    expect mark_one_card_and_unmark_another().map(reply => reply.status()) == [204, 204]
    expect group_sizes() == "ann 1, bo 1, cy 2"
  })
}

fn add_cut_and_restore_labels() -> List<Reply> {
  restorer = with_key(sam(), "1")
  [
    try_add("ann", "acme", "cash"),
    cut_named("ann", "payment", "visa"),
    restorer.post("/accounts/ann/cuts/remove", link_body("payment", "amex")),
  ]
}

test "whatever fails, an added label, its cut or its restoring is kept once it's acknowledged" {
  set_time_limit(120s)
  with_short_terms(() => {
    sign_up("ann")
    for card in ["visa", "amex"] { add("ann", payment: card) }
    expect cut_named("ann", "payment", "amex").status() == 200
    replies = simulate(add_cut_and_restore_labels)

    labels = seen("ann").labels
    expect labels.size is 2 | 4  // Two that come together are saved together.
    if replies[0].end is :status(204) { expect labels.size == 4 }
    if replies[1].end is :status(200) { expect labels[0].cut }
    if replies[2].end is :status(204) { expect not labels[1].cut }

    expect add_cut_and_restore_labels().map(reply => reply.status()) == [204, 200, 204]
    expect seen("ann").labels.map(each => (each.label, each.cut))
      == [("visa", true), ("amex", false), ("acme", false), ("cash", false)]
  })
}

fn give_two_weeks() -> List<Reply> {
  ["ann", "bo"].map(id => {
    with_key(sam(), id).post("/accounts/{id}/extensions", `{"calendar_days":7}`)
  })
}

test "whatever fails, calendar days are kept once they're acknowledged, and a retry adds none" {
  set_time_limit(120s)
  with_short_terms(() => {
    for id in ["ann", "bo"] { sign_up(id, "acme") }
    replies = simulate(give_two_weeks)

    group = sam().get("/accounts/ann/group")
    for at, retry in give_two_weeks() {
      expect retry.status() == 201
      if replies[at].end is :status(201) {
        expect group.body.contains(replies[at].body) and retry.body == replies[at].body
      }
    }

    expect trial("ann") == "open 0/3 until 2027-03-24"
  })
}

// Sends each kind of write once, which gives the search requests to vary.
fn set_up_customer(name: Str) -> Customer {
  sign_up(name, "acme", "visa")
  add(name, "bolt", "amex")
  use_product(name)
  _ = give_days(name, 7)
  granted = extend(name, `{"active_days":1}`)
  _ = sam().delete("/accounts/{name}/extensions/{granted.text_at("id")}")
  for kind in ["domain", "payment"] { _ = cut(name, kind) }
  _ = restore(name, "domain")
  _ = cut_named(name, "payment", "amex")
  _ = restore_named(name, "payment", "amex")
  for (kind, label) in [("domain", "acme"), ("payment", "visa")] {
    _ = mark(kind, label)
    _ = unmark(kind, label)
  }

  Customer { people: [sam(), app()] }
}

test "no sequence of requests breaks a rule or causes a panic" (seed: request_search.Seed) {
  request_search.run(with_short_terms, seed, set_up_customer)
}

test "trials are 14 days within 45 by default, and new terms apply only to new customers" {
  with_default_terms(() => {
    sign_up("ann", "acme")
    start(["TRIAL_ACTIVE_DAYS=3", "TRIAL_CALENDAR_DAYS=10"])
    sign_up("bo", "acme")
    sign_up("cy", "other")
    expect trial("bo") == "open 0/14 until 2027-04-14"
    expect trial("cy") == "open 0/3 until 2027-03-10"
  })
}

test "the server doesn't start with bad settings" {
  (bad, named) = each(
    (["SALES_TOKENS=sam:{sales_token}", "TRIAL_CALENDAR_DAYS=14"], "TRIAL_CALENDAR_DAYS"),
    (["SALES_TOKENS=sam:{product_token}", "TRIAL_CALENDAR_DAYS=15"], "SALES_TOKENS"),
    (["SALES_TOKENS=app:{sales_token}", "TRIAL_CALENDAR_DAYS=15"], "SALES_TOKENS"),
  )

  scenarios.run(
    main,
    autostart: false,
    settings: ["PRODUCT_TOKENS=app:{product_token}", bad[0], bad[1]],
    () => {
      ended = scenarios.run_command("")
      expect ended.exit_code == 2 and ended.stderr.contains(named)
    },
  )
}

test "the health check needs no token" {
  with_default_terms(() => { expect anonymous().get("/healthz").status() == 200 })
}
