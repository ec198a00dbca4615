// Signing up, and the days that one account uses.
import json
import server/scenarios { day, hour, kill, move_clock, start, wait }
import ./helpers {
  app, extend, groups_on, report_day, sam, sign_up, trial, try_sign_up, use_product,
  with_default_terms, with_key, with_short_terms,
}

with scenarios

test "a sign-up survives a crash, and its id can't be used again" {
  with_short_terms(() => {
    first = try_sign_up("ann", "acme", "card")
    expect first.status() == 201 and first.text_at("signed_up") == "2027-03-01"
    kill()
    start([])
    again = try_sign_up("ann")
    expect again.status() == 409 and again.text_at("error") == "account_exists"
  })
}

test "a bad id or label is refused" {
  with_short_terms(() => {
    for id in ["", "..", "a/b", "a b", "a".repeat(129)] { expect try_sign_up(id).status() == 400 }
    for label in ["", " ", "a".repeat(513)] {
      expect try_sign_up("ann", domain: label).status() == 400
      expect try_sign_up("ann", payment: label).status() == 400
    }

    expect try_sign_up("a".repeat(128), "d".repeat(512), "p".repeat(512)).status() == 201
    expect try_sign_up("Ann_1-b+c@d.e").status() == 201
    expect trial("Ann_1-b+c@d.e") == "open 0/3 until 2027-03-10"
  })
}

test "ids that differ only in case are different accounts, and capitals are listed first" {
  with_default_terms(() => {
    for id in ["ann", "Ann"] { sign_up(id) }
    use_product("ann")
    listed = groups_on(sam().get("/groups"))
    expect listed.map(group => (group.first_account, group.trial.days_left))
      == [("Ann", 14), ("ann", 13)]
  })
}

test "only days of use are counted, and the last one lasts until midnight" {
  with_short_terms(() => {
    sign_up("ann")
    expect trial("ann") == "open 0/3 until 2027-03-10"
    use_product("ann")
    use_product("ann")
    wait(day * 4)
    expect app().get("/accounts/ann/trial").body
      == `{"status":"open","today":"2027-03-05","started":"2027-03-01","deadline":"2027-03-10",`
        + `"days_allowed":3,"days_used":1,"days_left":2}`

    use_product("ann")
    wait(day)
    use_product("ann")
    wait(hour * 14)
    expect trial("ann") == "open 3/3 until 2027-03-10"
    wait(hour)
    expect trial("ann") == "used_up 3/3 until 2027-03-10"
  })
}

test "a trial ends after its deadline, though it has days left" {
  with_short_terms(() => {
    sign_up("ann")
    wait(day * 9)
    expect trial("ann") == "open 0/3 until 2027-03-10"
    wait(day)
    expect trial("ann") == "expired 0/3 until 2027-03-10"
  })
}

test "a late report counts for its own day, if the account could have been active then" {
  with_short_terms(() => {
    sign_up("ann")
    wait(day)
    expect report_day("ann", "2027-02-28").text_at("error") == "before_sign_up"
    expect report_day("ann", "2027-03-03").text_at("error") == "in_the_future"
    expect report_day("ann", "2027-02-30").status() == 400
    expect trial("ann") == "open 0/3 until 2027-03-10"
    for date in ["2027-03-02", "2027-03-01", "2027-03-02"] {
      expect report_day("ann", date).status() == 204
    }

    expect trial("ann") == "open 2/3 until 2027-03-10"
    expect report_day("nobody", "2027-03-01").status() == 404
    expect app().get("/accounts/nobody/trial").status() == 404
  })
}

test "a report that's retried after midnight needs its day, unless the first try arrived" {
  with_short_terms(() => {
    for id in ["arrived", "lost", "dated"] { sign_up(id) }
    keyed = with_key(app(), "1")
    expect keyed.post("/accounts/arrived/activity", `{}`).status() == 204
    wait(hour * 15)
    expect keyed.post("/accounts/arrived/activity", `{}`).status() == 204

    // The server never saw the first tries of these two.
    expect with_key(app(), "2").post("/accounts/lost/activity", `{}`).status() == 204
    for _ in 0..2 { expect report_day("dated", "2027-03-01").status() == 204 }

    for (id, date) in [("arrived", "2027-03-01"), ("lost", "2027-03-02"), ("dated", "2027-03-01")] {
      expect sam().get("/accounts/{id}/group").json_at("active_days") == json.encode([date])
    }
  })
}

test "use that's reported after the deadline is kept, whichever day it was on" {
  with_short_terms(() => {
    sign_up("ann")
    wait(day * 20)
    for date in ["2027-03-02", "2027-03-15"] { expect report_day("ann", date).status() == 204 }
    use_product("ann")
    expect sam().get("/accounts/ann/group").json_at("active_days")
      == `["2027-03-02","2027-03-15","2027-03-21"]`

    expect extend("ann", `{"deadline":"2027-03-30"}`).status() == 201
    wait(day)
    expect trial("ann") == "used_up 3/3 until 2027-03-30"
  })
}

test "use is still recorded when the clock is set back past the sign-up" {
  with_short_terms(() => {
    sign_up("ann")
    move_clock(hour * -10)
    use_product("ann")
    expect trial("ann") == "open 1/3 until 2027-03-10"
  })
}
