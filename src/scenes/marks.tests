// Marking domains and payment methods as public.
import server/scenarios { day, hour, kill, start, wait }
import ./helpers {
  add, app, cut, days_left, extend, group_sizes, label_body, labels_of, mark, restore, sam, sign_up,
  started, sue, trial, unmark, use_product, with_default_terms, with_key, with_short_terms,
}

with scenarios

test "marking a domain as public parts those that it linked, until the mark is removed" {
  with_short_terms(() => {
    sign_up("ann", "mail")
    use_product("ann")
    wait(day)
    sign_up("bo", "mail")
    for _ in 0..2 { expect mark("domain", "mail").status() == 204 }
    sign_up("cy", "mail")
    expect trial("ann") == "open 1/3 until 2027-03-10"
    for id in ["bo", "cy"] { expect trial(id) == "open 0/3 until 2027-03-11" }

    expect unmark("domain", "mail").status() == 204
    expect unmark("domain", "mail").status() == 404
    expect trial("cy") == "open 1/3 until 2027-03-10"
  })
}

test "an agency's card links nobody while it's public, and its mark and its cuts are independent" {
  with_default_terms(() => {
    sign_up("ann", "acme", "agency")
    use_product("ann")
    for _ in 0..2 {
      wait(day)
      use_product("ann")
    }

    sign_up("bo", "bolt", "agency")
    use_product("bo")
    expect trial("bo") == "open 3/14 until 2027-04-14"
    expect started("bo") == "2027-03-01" and days_left("bo") == 11
    expect mark("payment", "agency").status() == 204
    expect trial("bo") == "open 1/14 until 2027-04-16"
    expect started("bo") == "2027-03-03" and days_left("bo") == 13
    expect trial("ann") == "open 3/14 until 2027-04-14" and days_left("ann") == 11

    // The next colleague on that card doesn't join the two firms again.
    sign_up("cy", "bolt", "agency")
    expect app().get("/accounts/cy/trial").body == app().get("/accounts/bo/trial").body
    expect group_sizes() == "ann 1, bo 2"
    bolt = sam().get("/accounts/cy/group")
    for at in 0..2 {
      expect bolt.text_at("accounts.{at}.payment") == "agency"
      expect bolt.json_at("accounts.{at}.cuts") == "[]"
    }

    expect extend("cy", `{"active_days":5}`).status() == 201
    expect trial("bo") == "open 1/19 until 2027-04-16" and days_left("bo") == 18
    expect trial("ann") == "open 3/14 until 2027-04-14"
    expect unmark("payment", "agency").status() == 204
    expect group_sizes() == "ann 3"
    for id in ["ann", "bo", "cy"] {
      expect trial(id) == "open 3/19 until 2027-04-14"
      expect started(id) == "2027-03-01" and days_left(id) == 16
    }

    expect unmark("payment", "agency").status() == 404

    // A cut that's made while the card is public outlasts the mark.
    expect mark("payment", "agency").status() == 204
    sides = cut("ann", "payment")
    expect sides.status() == 200 and sides.int_at("groups.size") == 1
    expect sides.int_at("groups.0.size") == 1 and sides.text_at("groups.0.accounts.0.id") == "ann"
    expect unmark("payment", "agency").status() == 204
    expect group_sizes() == "ann 1, bo 2"
    expect ["ann", "bo", "cy"].map(id => days_left(id)) == [11, 18, 18]
    expect restore("ann", "payment").status() == 204
    for id in ["ann", "bo", "cy"] { expect days_left(id) == 16 }
  })
}

test "a link that's restored while its payment method is public links nobody until the mark goes" {
  with_short_terms(() => {
    for id in ["ann", "bo"] { sign_up(id, payment: "agency") }
    expect cut("bo", "payment").int_at("groups.size") == 2
    expect mark("payment", "agency").status() == 204
    expect cut("bo", "payment").int_at("groups.size") == 1
    expect restore("bo", "payment").status() == 204
    expect sam().get("/accounts/bo/group").text_at("accounts.0.payment") == "agency"
    expect group_sizes() == "ann 1, bo 1"
    expect unmark("payment", "agency").status() == 204
    expect group_sizes() == "ann 2"
  })
}

test "a payment method's mark does nothing to a domain that's spelled alike, nor the reverse" {
  with_default_terms(() => {
    for id in ["d1", "d2"] { sign_up(id, domain: "x") }
    for id in ["p1", "p2"] { sign_up(id, payment: "x") }
    expect mark("payment", "x").status() == 204
    expect group_sizes() == "d1 2, p1 1, p2 1"
    expect sam().get("/public-domains").json_at("domains") == "[]"
    expect unmark("domain", "x").status() == 404
    expect sam().get("/public-payments").text_at("payments.0.payment") == "x"

    expect mark("domain", "x").status() == 204
    expect unmark("payment", "x").status() == 204
    expect unmark("payment", "x").status() == 404
    expect sam().get("/public-payments").body == `{"payments":[],"next":null}`
    expect group_sizes() == "d1 1, d2 1, p1 2"
  })
}

test "accounts that share both labels are parted only when both are public" {
  is_domain_public = each(false, true)
  is_payment_public = each(false, true)
  with_default_terms(() => {
    for id in ["eve", "fay"] { sign_up(id, "mail", "agency") }
    if is_domain_public { expect mark("domain", "mail").status() == 204 }
    if is_payment_public { expect mark("payment", "agency").status() == 204 }
    expect group_sizes()
      == if is_domain_public and is_payment_public { "eve 1, fay 1" } else { "eve 2" }
  })
}

test "an added label that's public links nobody until its mark is removed" {
  with_default_terms(() => {
    expect mark("payment", "agency").status() == 204
    for id in ["eve", "fay", "gus"] { sign_up(id) }
    for id in ["eve", "fay"] { add(id, payment: "agency") }
    add("gus", domain: "agency")
    expect group_sizes() == "eve 1, fay 1, gus 1"
    expect sam().get("/accounts/eve/group").json_at("accounts.0.labels")
      == `[{"link":"payment","label":"agency","added":"2027-03-01","cut":false,"public":true}]`
    expect labels_of("gus") == ["domain agency 2027-03-01"]
    expect unmark("payment", "agency").status() == 204
    expect group_sizes() == "eve 2, gus 1"
  })
}

test "public domains are listed in pages" {
  with_short_terms(() => {
    for label in ["b", "a/+"] { expect mark("domain", label).status() == 204 }
    first = sam().get("/public-domains?limit=1")
    expect first.text_at("domains.0.domain") == "a/+" and first.text_at("domains.0.by") == "sam"
    second = sam().get("/public-domains?from={first.text_at("next")}")
    expect second.text_at("domains.0.domain") == "b" and second.json_at("next") == "null"
  })
}

test "a domain that's marked again is listed once, with the time of its first mark" {
  with_default_terms(() => {
    expect mark("domain", "mail").status() == 204
    marked_at = sam().get("/public-domains").text_at("domains.0.at")
    expect marked_at.starts_with("2027-03-01T09:00:")
    wait(hour)
    expect mark("domain", "mail").status() == 204
    expect sam().get("/public-domains").body
      == `{"domains":[{"domain":"mail","by":"sam","at":"` + marked_at + `"}],"next":null}`
  })
}

test "public payment methods keep their first mark through a crash, and are listed in pages" {
  with_default_terms(() => {
    for label in ["b", "a"] { expect mark("payment", label).status() == 204 }
    marked_at = sam().get("/public-payments").text_at("payments.1.at")
    expect marked_at.starts_with("2027-03-01T09:00:")
    wait(hour)
    expect sue().post("/public-payments", label_body("payment", "b")).status() == 204
    kill()
    start([])

    first = sam().get("/public-payments?limit=1")
    expect first.int_at("payments.size") == 1 and first.text_at("payments.0.payment") == "a"
    second = sam().get("/public-payments?limit=1&from={first.text_at("next")}")
    expect second.text_at("payments.0.payment") == "b" and second.json_at("next") == "null"
    expect second.text_at("payments.0.by") == "sam" and second.text_at("payments.0.at") == marked_at
  })
}

test "a missing or bad domain is refused, and nothing is marked" {
  with_default_terms(() => {
    too_long = label_body("domain", "d".repeat(513))
    for path in ["/public-domains", "/public-domains/remove"] {
      for body in [`{}`, `{"domain":" "}`, too_long[..], `{"payment":"mail"}`] {
        expect sam().post(path, body).status() == 400
      }
    }

    expect sam().get("/public-domains").body == `{"domains":[],"next":null}`
  })
}

test "a missing or bad payment method is refused, and nothing is marked" {
  with_default_terms(() => {
    for path in ["/public-payments", "/public-payments/remove"] {
      for body in [`{}`, `{"payment":null}`, `{"domain":"x"}`] {
        expect sam().post(path, body).status() == 400
      }

      for label in ["", " ", "p".repeat(513)] {
        expect sam().post(path, label_body("payment", label)).status() == 400
      }
    }

    expect sam().get("/public-payments").json_at("payments") == "[]"
    expect mark("payment", "p".repeat(512)).status() == 204
  })
}

test "a keyed retry of a mark or its removal doesn't undo what sales have done since" {
  with_short_terms(() => {
    for id in ["ann", "bo"] { sign_up(id, payment: "agency") }
    body = label_body("payment", "agency")
    marker = with_key(sam(), "1")
    remover = with_key(sam(), "2")
    expect marker.post("/public-payments", body).status() == 204
    expect remover.post("/public-payments/remove", body).status() == 204
    expect marker.post("/public-payments", body).status() == 204
    expect group_sizes() == "ann 2"
    expect mark("payment", "agency").status() == 204
    expect remover.post("/public-payments/remove", body).status() == 204
    expect group_sizes() == "ann 1, bo 1"
  })
}
