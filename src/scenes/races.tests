// Callers who act at the same time. With `only: []` there are no faults, and just the order of the
// server's tasks changes.
import tasks
import server/scenarios
import ./helpers {
  add, cut, cut_named, extend, give_days, group_sizes, labels_of, mark, report_day, restore, sam,
  sign_up, trial, try_add, try_sign_up, unmark, with_short_terms,
}

with scenarios

test "callers who act at the same time lose nothing, and their day counts once" {
  with_short_terms(() => {
    sign_up("ann", "acme", "visa")
    sign_up("bo", "acme", "amex")
    statuses = simulate(only: [], () => tasks.map_index(7, caller => match caller {
      0 => report_day("ann", "2027-03-01").status()
      1 => report_day("bo", "2027-03-01").status()
      2 | 3 => extend("ann", `{"active_days":2}`).status()
      4 => cut("ann", "payment").status()
      else => try_sign_up("cy", payment: "visa").status()
    }))

    expect statuses[..5] == [204, 204, 201, 201, 200] and statuses[5..].sorted() == [201, 409]
    expect trial("bo") == "open 1/7 until 2027-03-10"
    expect trial("cy") == "open 0/3 until 2027-03-10"
  })
}

test "callers who undo things on one account at the same time undo nothing else" {
  with_short_terms(() => {
    sign_up("ann", "acme", "visa")
    granted = [`{"active_days":1}`, `{"active_days":2}`, `{"active_days":4}`].map(
      body => extend("ann", body).text_at("id")
    )
    expect cut("ann", "domain").status() == 200
    statuses = simulate(only: [], () => tasks.map_index(7, caller => match caller {
      0 => report_day("ann", "2027-03-01").status()
      1 => cut("ann", "payment").status()
      2 => restore("ann", "domain").status()
      3 => extend("ann", `{"active_days":8}`).status()
      4 => sam().delete("/accounts/ann/extensions/{granted[2]}").status()
      else => sam().delete("/accounts/ann/extensions/{granted[1]}").status()
    }))

    expect statuses[..5] == [204, 200, 204, 201, 204] and statuses[5..].sorted() == [204, 404]
    expect trial("ann") == "open 1/12 until 2027-03-10"
    ann = sam().get("/accounts/ann/group")
    expect ann.text_at("accounts.0.domain") == "acme"
      and ann.json_at("accounts.0.payment") == "null"
    expect ann.int_at("accounts.0.cuts.size") == 1
      and ann.text_at("accounts.0.cuts.0.label") == "visa"
  })
}

test "marks that are made and removed during other writes lose nothing, and restore no cut" {
  with_short_terms(() => {
    for id in ["ann", "bo"] { sign_up(id, payment: "agency") }
    for id in ["di", "ed", "fay"] { sign_up(id, payment: "visa") }
    expect mark("payment", "visa").status() == 204
    statuses = simulate(only: [], () => tasks.map_index(8, caller => match caller {
      0 | 1 => mark("payment", "agency").status()
      2 => try_sign_up("cy", payment: "agency").status()
      3 => report_day("ann", "2027-03-01").status()
      4 => extend("bo", `{"active_days":2}`).status()
      5 => cut("di", "payment").status()
      else => unmark("payment", "visa").status()
    }))

    expect statuses[..6] == [204, 204, 201, 204, 201, 200] and statuses[6..].sorted() == [204, 404]
    expect group_sizes() == "ann 1, bo 1, cy 1, di 1, ed 2"
    expect trial("ann") == "open 1/3 until 2027-03-10"
    expect trial("bo") == "open 0/5 until 2027-03-10"
  })
}

test "labels that are sent at the same time are each kept once, and undo no cut" {
  with_short_terms(() => {
    sign_up("ann", payment: "visa")
    add("ann", payment: "amex")
    sign_up("bo", payment: "visa")
    sign_up("cy", payment: "amex")
    statuses = simulate(only: [], () => tasks.map_index(8, caller => match caller {
      0 => cut("ann", "payment").status()
      1 => cut_named("ann", "payment", "amex").status()
      2 => try_add("ann", payment: "visa").status()
      3 => try_add("ann", "bolt", "amex").status()
      4 => report_day("ann", "2027-03-01").status()
      else => try_add("ann", payment: "cash").status()
    }))

    expect statuses == [200, 200, 204, 204, 204, 204, 204, 204]
    labels = labels_of("ann")
    expect labels[..2] == ["payment visa 2027-03-01 cut", "payment amex 2027-03-01 cut"]
    expect labels[2..].sorted() == ["domain bolt 2027-03-01", "payment cash 2027-03-01"]
    expect group_sizes() == "ann 1, bo 1, cy 1" and trial("ann") == "open 1/3 until 2027-03-10"
  })
}

test "calendar days that are granted at the same time all count, and each reply has its own date" {
  with_short_terms(() => {
    ids = ["ann", "bo"]
    for id in ids { sign_up(id, "acme") }
    replies = simulate(only: [], () => tasks.map_index(4, caller => give_days(ids[caller % 2], 7)))
    expect replies.map(reply => reply.text_at("deadline")).sorted()
      == ["2027-03-17", "2027-03-24", "2027-03-31", "2027-04-07"]
    expect trial("ann") == "open 0/3 until 2027-04-07"
    group = sam().get("/accounts/ann/group")
    for reply in replies { expect group.body.contains(reply.body) }
  })
}
