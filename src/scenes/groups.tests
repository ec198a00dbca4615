// The trial that a group shares, and how sales are shown groups.
import server/scenarios { day, wait }
import ./helpers {
  add, app, cut, cut_named, extend, pages_of_groups, report_day, sam, sign_up, trial, use_product,
  with_default_terms, with_short_terms,
}

with scenarios

test "a colleague who joins late inherits what remains, and a shared day counts once" {
  with_short_terms(() => {
    sign_up("ann", "acme", "visa")
    use_product("ann")
    wait(day * 3)
    sign_up("bo", "acme", "amex")
    expect trial("bo") == "open 1/3 until 2027-03-10"
    for id in ["ann", "bo"] { use_product(id) }
    for id in ["ann", "bo"] { expect trial(id) == "open 2/3 until 2027-03-10" }
    wait(day * 7)
    sign_up("cy", "other", "amex")
    expect trial("cy") == "expired 2/3 until 2027-03-10"
    sign_up("di", "elsewhere", "cash")
    expect trial("di") == "open 0/3 until 2027-03-20"
  })
}

test "a sign-up that joins two groups leaves one trial, which sales can look into" {
  with_short_terms(() => {
    sign_up("bo", domain: "acme")
    wait(day)
    use_product("bo")
    sign_up("ann", payment: "visa")
    expect report_day("bo", "2027-03-01").status() == 204
    wait(day)
    use_product("ann")
    sign_up("cy", "acme", "visa")
    expect trial("ann") == "open 3/3 until 2027-03-10"

    group = sam().get("/accounts/cy/group")
    expect group.json_at("trial") == app().get("/accounts/bo/trial").body
    expect group.json_at("active_days") == `["2027-03-01","2027-03-02","2027-03-03"]`
    expect group.int_at("accounts.size") == 3 and group.text_at("accounts.0.id") == "bo"
    expect group.json_at("accounts.0.active_days") == `["2027-03-01","2027-03-02"]`
    expect group.text_at("accounts.1.signed_up") == "2027-03-02"
    expect group.json_at("accounts.1.domain") == "null"
    expect group.text_at("accounts.1.payment") == "visa"
    expect app().get("/accounts/cy/group").status() == 403
    expect sam().get("/accounts/nobody/group").status() == 404
  })
}

test "a sign-up that joins two groups can reopen one's trial with the other's extension" {
  with_short_terms(() => {
    sign_up("ann", "acme", "visa")
    wait(day * 20)
    sign_up("bo", "bolt", "amex")
    expect extend("bo", `{"active_days":30,"deadline":"2027-12-31"}`).status() == 201
    expect trial("ann") == "expired 0/3 until 2027-03-10"
    sign_up("cy", "bolt", "visa")
    expect trial("ann") == "open 0/33 until 2027-12-31"
  })
}

test "a group's accounts come in pages, and a cut between two of them skips nobody" {
  with_short_terms(() => {
    for id in ["di", "cy", "bo", "al"] { sign_up(id, "acme") }
    first = sam().get("/accounts/al/group?limit=2")
    expect first.int_at("size") == 4 and first.int_at("accounts.size") == 2
    expect first.text_at("accounts.0.id") == "di" and first.text_at("accounts.1.id") == "cy"
    _ = cut("di", "domain")
    second = sam().get("/accounts/al/group?limit=2&from={first.int_at("next")}")
    expect second.text_at("accounts.0.id") == "bo" and second.text_at("accounts.1.id") == "al"
    expect second.int_at("size") == 3 and second.json_at("next") == "null"
  })
}

test "each group is listed once, under its first sign-up" {
  with_short_terms(() => {
    for id in ["cy", "al", "ed"] { sign_up(id, "acme") }
    sign_up("bo")
    use_product("al")
    first = sam().get("/groups?limit=1")
    expect first.int_at("groups.size") == 1 and first.text_at("groups.0.first_account") == "bo"
    rest = sam().get("/groups?from={first.text_at("next")}")
    expect rest.int_at("groups.size") == 1 and rest.json_at("next") == "null"
    expect rest.text_at("groups.0.first_account") == "cy" and rest.int_at("groups.0.size") == 3
    expect rest.json_at("groups.0.trial") == app().get("/accounts/ed/trial").body
  })
}

test "a group whose first two accounts share no label is listed once, until a cut parts them" {
  with_default_terms(() => {
    for (id, domain) in [("m", "x"), ("z", "y"), ("a", "x"), ("b", "y")] { sign_up(id, domain) }
    sign_up("k")
    for id in ["a", "b"] { add(id, payment: "c") }
    expect pages_of_groups(1) == ["k 1", "m 4"]
    expect cut_named("b", "payment", "c").status() == 200
    expect pages_of_groups(1) == ["k 1", "m 2", "z 2"]
  })
}

test "every list takes a limit of 1 to 200" {
  with_default_terms(() => {
    sign_up("u2", "acme")
    for path in ["/accounts/u2/group", "/groups", "/public-domains", "/public-payments"] {
      for (limit, status) in [(0, 400), (1, 200), (200, 200), (201, 400)] {
        expect sam().get("{path}?limit={limit}").status() == status
      }
    }
  })
}
