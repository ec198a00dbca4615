// Labels that an account is given after its sign-up.
import server/scenarios { anonymous, day, kill, move_clock, start, wait }
import ./helpers {
  add, app, cut, cut_named, days_left, extend, group_sizes, label_body, labels_of, restore,
  restore_named, sam, seen, sign_up, started, trial, try_add, use_product, with_default_terms,
  with_short_terms,
}

with scenarios

test "a card that's added after signing up links at once, and can be cut and restored by itself" {
  with_default_terms(() => {
    sign_up("ann", "acme", "visa")
    for _ in 0..2 {
      use_product("ann")
      wait(day)
    }

    sign_up("bo", "bolt")
    for id in ["ann", "bo"] { use_product(id) }
    wait(day)
    use_product("bo")
    wait(day)
    expect trial("bo") == "open 2/14 until 2027-04-16"
    expect started("bo") == "2027-03-03" and days_left("bo") == 12
    add("bo", payment: "visa")
    for id in ["ann", "bo"] {
      expect trial(id) == "open 4/14 until 2027-04-14"
      expect started(id) == "2027-03-01" and days_left(id) == 10
    }

    // The card that's been replaced still links, and sending it again changes nothing.
    wait(day)
    for card in ["amex", "visa"] { add("bo", payment: card) }
    sign_up("cy", payment: "amex")
    use_product("cy")
    expect group_sizes() == "ann 3"
    expect trial("cy") == "open 5/14 until 2027-04-14" and days_left("cy") == 9
    expect labels_of("bo")
      == ["domain bolt 2027-03-03", "payment visa 2027-03-05", "payment amex 2027-03-06"]
    expect seen("bo").domain == "bolt" and seen("bo").payment is none

    expect extend("cy", `{"active_days":5}`).status() == 201
    for refused in [cut("bo", "payment"), cut_named("bo", "payment", "bolt")] {
      expect refused.status() == 409 and refused.text_at("error") == "no_such_link"
    }

    sides = cut_named("bo", "payment", "visa")
    expect sides.status() == 200 and sides.int_at("groups.size") == 2
    expect sides.json_at("groups.0") == sam().get("/accounts/cy/group").body
    expect sides.json_at("groups.1") == sam().get("/accounts/ann/group").body
    add("bo", payment: "visa")
    for id in ["bo", "cy"] {
      expect trial(id) == "open 3/19 until 2027-04-16"
      expect started(id) == "2027-03-03" and days_left(id) == 16
    }

    expect trial("ann") == "open 3/14 until 2027-04-14" and days_left("ann") == 11
    expect labels_of("bo")
      == ["domain bolt 2027-03-03", "payment visa 2027-03-05 cut", "payment amex 2027-03-06"]

    kill()
    start([])
    expect restore("bo", "payment").status() == 404
    expect restore_named("bo", "payment", "visa").status() == 204
    for id in ["ann", "bo", "cy"] {
      expect trial(id) == "open 5/19 until 2027-04-14" and days_left(id) == 14
    }

    expect labels_of("bo")[1] == "payment visa 2027-03-05"
    expect restore_named("bo", "payment", "visa").status() == 404
  })
}

test "a card that's added to an expired trial ends a newcomer's, until either link is cut" {
  with_default_terms(() => {
    sign_up("di")
    use_product("di")
    wait(day * 50)
    expect trial("di") == "expired 1/14 until 2027-04-14"
    add("di", payment: "visa")
    sign_up("ed")
    expect trial("ed") == "open 0/14 until 2027-06-03"
    add("ed", payment: "visa")
    expect trial("ed") == "expired 1/14 until 2027-04-14"
    expect cut_named(each("di", "ed"), "payment", "visa").int_at("groups.size") == 2
    expect trial("ed") == "open 0/14 until 2027-06-03"
    expect started("ed") == "2027-04-20" and days_left("ed") == 14
  })
}

test "labels are shown once each, in order of arrival, even if the clock is set back" {
  with_short_terms(() => {
    sign_up("ann", "z", "y")
    wait(day)
    add("ann", "x", "a")
    add("ann", "z", "x")
    move_clock(day * -2)
    expect sam().post("/accounts/ann/labels", `{"payment":"y","domain":"a"}`).status() == 204
    expect labels_of("ann") == [
      "domain z 2027-03-01",
      "payment y 2027-03-01",
      "domain x 2027-03-02",
      "payment a 2027-03-02",
      "payment x 2027-03-02",
      "domain a 2027-02-28",
    ]
  })
}

test "a missing or bad label is refused, and nothing is added" {
  with_default_terms(() => {
    sign_up("jo")
    for body in [`{}`, `{"domain":null,"payment":null}`] {
      reply = app().post("/accounts/jo/labels", body)
      expect reply.status() == 400 and reply.text_at("error") == "no_labels"
    }

    for label in ["", " ", "a".repeat(513)] {
      expect try_add("jo", "good", label).status() == 400
      expect try_add("jo", label, "good").status() == 400
    }

    expect anonymous().post("/accounts/jo/labels", label_body("payment", "visa")).status() == 401
    expect labels_of("jo").is_empty()
    expect try_add("nobody", payment: "visa").status() == 404
    sign_up("nobody")
    expect labels_of("nobody").is_empty()
    add("jo", "d".repeat(512), "p".repeat(512))
  })
}

test "an account keeps 1,000 cards in order, and each of them links" {
  set_time_limit(120s)
  with_default_terms(() => {
    sign_up("jo")
    for n in 1..=1000 { add("jo", payment: "c{n}") }
    expect seen("jo").labels.map(each => each.label) == List.filled_by(1000, at => "c{at + 1}")
    sign_up("kit", payment: "c1")
    sign_up("lou", payment: "c1000")
    expect group_sizes() == "jo 3"
  })
}
