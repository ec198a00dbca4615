// Cutting links, and restoring them.
import json
import server/scenarios { day, hour, wait }
import ./helpers {
  Seen, SeenCut, add, app, cut, cut_named, cuts_of, extend, group_sizes, label_body, labels_of,
  link_body, mark, restore, restore_named, sam, seen, sign_up, sue, trial, use_product,
  with_default_terms, with_key, with_short_terms,
}

with scenarios

test "a cut gives each side its own start, days and extensions, and can be undone" {
  with_short_terms(() => {
    sign_up("ann", "acme", "visa")
    for _ in 0..3 {
      use_product("ann")
      wait(day)
    }

    sign_up("bo", "bolt", "visa")
    sign_up("cy", "bolt")
    use_product("cy")
    expect extend("cy", `{"active_days":1}`).status() == 201
    wait(day)
    expect trial("bo") == "used_up 4/4 until 2027-03-10"

    sides = cut("bo", "payment")
    expect sides.int_at("groups.size") == 2
    expect sides.json_at("groups.0") == sam().get("/accounts/cy/group").body
    expect sides.json_at("groups.1") == sam().get("/accounts/ann/group").body
    expect sides.text_at("groups.0.accounts.0.cuts.0.label") == "visa"
    expect sides.text_at("groups.0.accounts.0.cuts.0.reason") == "an agency's card"
    expect sides.text_at("groups.0.accounts.0.cuts.0.by") == "sam"
    expect trial("ann") == "used_up 3/3 until 2027-03-10"
    expect trial("bo") == "open 1/4 until 2027-03-13"
    expect cut("bo", "payment").body == sides.body

    sign_up("di", payment: "visa")  // A new holder of the label doesn't bring the link back.
    expect trial("bo") == "open 1/4 until 2027-03-13"

    expect restore("bo", "payment").status() == 204
    expect restore("bo", "payment").status() == 404
    expect trial("bo") == "used_up 4/4 until 2027-03-10"
    expect sam().get("/accounts/bo/group").int_at("accounts.1.cuts.size") == 0
  })
}

test "a later sign-up with both sides' labels joins them again, though the cut stands" {
  with_short_terms(() => {
    sign_up("ann", "acme", "visa")
    use_product("ann")
    wait(day * 20)
    sign_up("bo", "bolt", "visa")
    expect cut("bo", "payment").int_at("groups.size") == 2
    expect trial("bo") == "open 0/3 until 2027-03-30"
    sign_up("cy", "bolt", "visa")
    expect trial("bo") == "expired 1/3 until 2027-03-10"
    expect cut("cy", "payment").int_at("groups.size") == 2
    expect trial("bo") == "open 0/3 until 2027-03-30"
  })
}

test "restoring a link keeps the account's days, its extensions and its other cut" {
  (first, second) = each(("domain", "payment"), ("payment", "domain"))
  with_short_terms(() => {
    for id in ["ann", "bo"] { sign_up(id, "acme", "visa") }
    use_product("bo")
    expect extend("bo", `{"active_days":2}`).status() == 201
    uncut = sam().get("/accounts/bo/group").body
    expect cut("bo", second).status() == 200
    cut_once = sam().get("/accounts/bo/group").body
    expect cut("bo", first).status() == 200

    expect restore("bo", first).status() == 204
    expect sam().get("/accounts/bo/group").body == cut_once
    expect restore("bo", second).status() == 204
    expect sam().get("/accounts/bo/group").body == uncut
  })
}

test "a cut shows one group if another link remains, or the label linked nobody" {
  with_short_terms(() => {
    for id in ["ann", "bo"] { sign_up(id, "acme", "visa") }
    still_joined = cut("bo", "domain")
    expect still_joined.int_at("groups.size") == 1
    expect still_joined.int_at("groups.0.accounts.size") == 2
    expect cut("bo", "payment").int_at("groups.size") == 2
    expect cut("ann", "payment").int_at("groups.size") == 1

    for id in ["cy", "di"] { sign_up(id, "mail") }
    _ = mark("domain", "mail")
    expect cut("cy", "domain").int_at("groups.size") == 1
  })
}

test "a cut's reply shows the first page of each side, and the group's own route goes on from it" {
  with_default_terms(() => {
    for n in 1..=52 { sign_up("u{n}", "acme") }
    sides = cut("u1", "domain")
    expect sides.int_at("groups.0.size") == 1 and sides.json_at("groups.0.next") == "null"
    expect sides.int_at("groups.1.size") == 51
    expect json.decode<List<Seen>>(sides.json_at("groups.1.accounts")).map(account => account.id)
      == List.filled_by(50, at => "u{at + 2}")

    rest = sam().get("/accounts/u2/group?from={sides.int_at("groups.1.next")}")
    expect rest.int_at("accounts.size") == 1 and rest.text_at("accounts.0.id") == "u52"
    expect rest.json_at("next") == "null"
  })
}

test "a cut that names no label is of the sign-up's, and DELETE restores only that" {
  with_default_terms(() => {
    sign_up("hal", "a")
    sign_up("ivy", "b")
    add("hal", "b")
    add("ivy", "a")
    expect cut_named("ivy", "domain", "a").int_at("groups.size") == 1
    expect cut("ivy", "domain").int_at("groups.size") == 2
    expect seen("ivy").domain is none and seen("ivy").cuts.map(each => each.label) == ["b", "a"]
    expect restore("ivy", "domain").status() == 204
    expect group_sizes() == "hal 2" and seen("ivy").domain == "b"
    expect labels_of("ivy") == ["domain b 2027-03-01", "domain a 2027-03-01 cut"]
  })
}

test "a named cut keeps its first reason and outlasts a resent label, whenever that was given" {
  label = each("visa", "amex")
  with_default_terms(() => {
    for id in ["ann", "bo"] {
      sign_up(id, payment: "visa")
      add(id, payment: "amex")
    }

    uncut = sam().get("/accounts/bo/group").body
    body = json.object().put("link", "payment").put("label", label).put("reason", "why").finish()
    first = sue().post("/accounts/bo/cuts", body)
    expect seen("bo").cuts == [SeenCut { link: "payment", label, reason: "why", by: "sue" }]
    wait(hour)
    add("bo", payment: label)
    expect cut_named("bo", "payment", label).body == first.body

    for (id, kind, other) in [
      ("ann", "payment", label),
      ("bo", "domain", label),
      ("bo", "payment", "cash"),
      ("nobody", "payment", label),
    ] {
      expect restore_named(id, kind, other).status() == 404
    }

    expect restore_named("bo", "payment", label).status() == 204
    expect sam().get("/accounts/bo/group").body == uncut
  })
}

test "a link that's restored and cut again has only the new reason, whenever its label came" {
  comes_late = each(false, true)
  with_default_terms(() => {
    if comes_late {
      sign_up("cy")
      add("cy", payment: "visa")
    } else {
      sign_up("cy", payment: "visa")
    }

    body = `{"link":"payment","label":"visa","reason":"first"}`
    expect sam().post("/accounts/cy/cuts", body).status() == 200
    expect restore_named("cy", "payment", "visa").status() == 204
    expect cut_named("cy", "payment", "visa").status() == 200
    expect labels_of("cy") == ["payment visa 2027-03-01 cut"] and cuts_of("cy") == ["visa: "]
  })
}

test "a link that never existed can't be cut" {
  with_short_terms(() => {
    sign_up("ann", "acme")
    expect cut("ann", "payment").text_at("error") == "no_such_link"
    expect cut("ann", "phone").status() == 400
    expect cut("nobody", "domain").status() == 404
  })
}

test "a bad request to cut or restore a named label changes nothing" {
  with_short_terms(() => {
    sign_up("ann", "acme", "visa")
    expect cut("ann", "payment").status() == 200
    for label in ["", " ", "a".repeat(513)] {
      expect cut_named("ann", "domain", label).status() == 400
      expect restore_named("ann", "payment", label).status() == 400
    }

    for body in [`{"link":"payment"}`, `{"link":"payment","label":null}`, `{"label":"visa"}`] {
      expect sam().post("/accounts/ann/cuts/remove", body).status() == 400
    }

    expect app().post("/accounts/ann/cuts/remove", link_body("payment", "visa")).status() == 403
    expect cut_named("nobody", "payment", "visa").status() == 404
    keyed = with_key(sam(), "1")
    for _ in 0..2 {
      expect keyed.post("/accounts/ann/cuts", link_body("domain", "bolt")).status() == 409
    }

    expect sam().delete("/accounts/ann/cuts/remove").status() == 404
    expect labels_of("ann") == ["domain acme 2027-03-01", "payment visa 2027-03-01 cut"]
  })
}

// The route doesn't send the response to its write, so it could lose a refusal that came that way.
test "a cut that reuses another's idempotency key isn't acknowledged" {
  with_short_terms(() => {
    sign_up("ann", "acme", "visa")
    keyed = with_key(sam(), "1")
    expect keyed.post("/accounts/ann/cuts", `{"link":"domain"}`).status() == 200
    expect keyed.post("/accounts/ann/cuts", `{"link":"payment"}`).text_at("error") == "key_reused"
    expect sam().get("/accounts/ann/group").text_at("accounts.0.payment") == "visa"
  })
}

test "a keyed retry of a named cut or its removal doesn't undo what sales have done since" {
  with_short_terms(() => {
    for id in ["ann", "bo"] { sign_up(id) }
    adder = with_key(app(), "1")
    for _ in 0..2 {
      expect adder.post("/accounts/bo/labels", label_body("payment", "visa")).status() == 204
    }

    expect adder.post("/accounts/bo/labels", label_body("payment", "amex")).text_at("error")
      == "key_reused"
    add("ann", payment: "visa")

    body = link_body("payment", "visa")
    cutter = with_key(sam(), "1")
    remover = with_key(sam(), "2")
    expect cutter.post("/accounts/bo/cuts", body).int_at("groups.size") == 2
    expect remover.post("/accounts/bo/cuts/remove", body).status() == 204
    expect cutter.post("/accounts/bo/cuts", body).int_at("groups.size") == 1
    expect cut_named("bo", "payment", "visa").int_at("groups.size") == 2
    expect remover.post("/accounts/bo/cuts/remove", body).status() == 204
    expect labels_of("bo") == ["payment visa 2027-03-01 cut"]
  })
}
