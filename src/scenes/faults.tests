// Each of these runs many times, with a crash, a power loss or a bad disk at each write and sync in
// turn. It sends its writes under the fault, and then sends them again.
import server/scenarios { Reply }
import ./helpers {
  add, app, cut, cut_named, group_sizes, label_body, link_body, mark, report_day, sam, seen,
  sign_up, trial, try_add, with_key, with_short_terms,
}

with scenarios

fn sign_up_use_grant_and_cut() -> List<Reply> {
  [
    with_key(app(), "1").post("/accounts", `{"id":"cy","domain":"bolt"}`),
    report_day("bo", "2027-03-01"),
    with_key(sam(), "2").post("/accounts/bo/extensions", `{"active_days":2}`),
    cut("bo", "payment"),
  ]
}

test "whatever fails, what was acknowledged is kept, and a retry does nothing twice" {
  set_time_limit(120s)
  with_short_terms(() => {
    sign_up("ann", "acme", "visa")
    sign_up("bo", "bolt", "visa")
    replies = simulate(sign_up_use_grant_and_cut)

    bo = sam().get("/accounts/bo/group")
    if replies[0].end is :status(201) { expect bo.contains(`"id":"cy"`) }
    if replies[1].end is :status(204) { expect bo.int_at("trial.days_used") == 1 }
    if replies[2].end is :status(201) { expect bo.int_at("trial.days_allowed") == 5 }
    if replies[3].end is :status(200) { expect bo.text_at("accounts.0.id") == "bo" }

    expect sign_up_use_grant_and_cut().map(reply => reply.status()) == [201, 204, 201, 200]
    expect trial("cy") == "open 1/5 until 2027-03-10"
    expect trial("ann") == "open 0/3 until 2027-03-10"
  })
}

fn mark_one_card_and_unmark_another() -> List<Reply> {
  [
    mark("payment", "agency"),
    with_key(sam(), "1").post("/public-payments/remove", label_body("payment", "visa")),
  ]
}

test "whatever fails, a payment method's mark or its removal is kept once it's acknowledged" {
  set_time_limit(120s)
  with_short_terms(() => {
    for id in ["ann", "bo"] { sign_up(id, payment: "agency") }
    for id in ["cy", "di"] { sign_up(id, payment: "visa") }
    expect mark("payment", "visa").status() == 204
    replies = simulate(mark_one_card_and_unmark_another)

    if replies[0].end is :status(204) { expect sam().get("/accounts/bo/group").int_at("size") == 1 }
    if replies[1].end is :status(204) { expect sam().get("/accounts/di/group").int_at("size") == 2 }

    expect mark_one_card_and_unmark_another().map(reply => reply.status()) == [204, 204]
    expect group_sizes() == "ann 1, bo 1, cy 2"
  })
}

fn add_cut_and_restore_labels() -> List<Reply> {
  restorer = with_key(sam(), "1")
  [
    try_add("ann", "acme", "cash"),
    cut_named("ann", "payment", "visa"),
    restorer.post("/accounts/ann/cuts/remove", link_body("payment", "amex")),
  ]
}

test "whatever fails, an added label, its cut or its restoring is kept once it's acknowledged" {
  set_time_limit(120s)
  with_short_terms(() => {
    sign_up("ann")
    for card in ["visa", "amex"] { add("ann", payment: card) }
    expect cut_named("ann", "payment", "amex").status() == 200
    replies = simulate(add_cut_and_restore_labels)

    labels = seen("ann").labels
    expect labels.size is 2 | 4  // Two that come together are saved together.
    if replies[0].end is :status(204) { expect labels.size == 4 }
    if replies[1].end is :status(200) { expect labels[0].cut }
    if replies[2].end is :status(204) { expect not labels[1].cut }

    expect add_cut_and_restore_labels().map(reply => reply.status()) == [204, 200, 204]
    expect seen("ann").labels.map(each => (each.label, each.cut))
      == [("visa", true), ("amex", false), ("acme", false), ("cash", false)]
  })
}

fn give_two_weeks() -> List<Reply> {
  ["ann", "bo"].map(id => {
    with_key(sam(), id).post("/accounts/{id}/extensions", `{"calendar_days":7}`)
  })
}

test "whatever fails, calendar days are kept once they're acknowledged, and a retry adds none" {
  set_time_limit(120s)
  with_short_terms(() => {
    for id in ["ann", "bo"] { sign_up(id, "acme") }
    replies = simulate(give_two_weeks)

    group = sam().get("/accounts/ann/group")
    for at, retry in give_two_weeks() {
      expect retry.status() == 201
      if replies[at].end is :status(201) {
        expect group.body.contains(replies[at].body) and retry.body == replies[at].body
      }
    }

    expect trial("ann") == "open 0/3 until 2027-03-24"
  })
}
