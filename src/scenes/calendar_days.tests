// Extensions that give a number of calendar days.
import server/scenarios { day, kill, move_clock, start, wait }
import ./helpers {
  add, app, cut, days_left, extend, give_days, give_deadline, sam, seen, sign_up, started, trial,
  use_product, with_default_terms, with_key, with_short_terms, withdraw,
}

with scenarios

// The deadline that sales are now shown for an account's first extension.
fn shown_deadline(id: Str) -> Text? { seen(id).extensions[0].deadline }

test "calendar days move the whole group's deadline, add up, and go when they're withdrawn" {
  with_default_terms(() => {
    sign_up("ann", "acme")
    wait(day * 2)
    sign_up("bo", "acme")
    use_product("bo")
    expect trial("bo") == "open 1/14 until 2027-04-14"
    wait(day * 7)
    to_bo = give_days("bo", 7)
    expect to_bo.status() == 201 and to_bo.int_at("calendar_days") == 7
    expect to_bo.text_at("deadline") == "2027-04-21" and to_bo.json_at("active_days") == "null"
    for id in ["ann", "bo"] {
      expect trial(id) == "open 1/14 until 2027-04-21" and days_left(id) == 13
    }

    keyed = with_key(sam(), "1")
    body = `{"calendar_days":7,"active_days":2}`
    to_ann = keyed.post("/accounts/ann/extensions", body)
    expect to_ann.status() == 201 and to_ann.text_at("deadline") == "2027-04-28"
    expect keyed.post("/accounts/ann/extensions", body).body == to_ann.body
    sign_up("cy", "acme")
    kill()
    start([])
    for id in ["ann", "bo", "cy"] {
      expect trial(id) == "open 1/16 until 2027-04-28" and days_left(id) == 15
    }

    group = sam().get("/accounts/cy/group")
    expect group.json_at("accounts.0.extensions.0") == to_ann.body
    expect group.json_at("accounts.1.extensions.0") == to_bo.body
    withdraw("ann", to_ann)

    // A late retry gets the first reply, and grants nothing.
    expect keyed.post("/accounts/ann/extensions", body).body == to_ann.body
    for id in ["ann", "bo", "cy"] {
      expect trial(id) == "open 1/14 until 2027-04-21" and days_left(id) == 13
    }
  })
}

test "calendar days count on from a granted deadline, and a later grant's wins only if it's later" {
  with_default_terms(() => {
    sign_up("di")
    expect give_deadline("di", "2027-05-01").json_at("calendar_days") == "null"
    expect give_days("di", 10).status() == 201
    expect trial("di") == "open 0/14 until 2027-05-11"
    expect give_deadline("di", "2027-05-05").text_at("deadline") == "2027-05-05"
    expect trial("di") == "open 0/14 until 2027-05-11"
    expect give_deadline("di", "2027-05-20").status() == 201
    expect trial("di") == "open 0/14 until 2027-05-20"
    expect sam().get("/accounts/di/group").text_at("accounts.0.extensions.1.deadline")
      == "2027-05-11"
  })
}

test "calendar days reopen an expired trial, counting from the day of the grant" {
  with_default_terms(() => {
    sign_up("ed")
    use_product("ed")
    wait(day * 92)
    expect trial("ed") == "expired 1/14 until 2027-04-14"
    expect give_days("ed", 7).text_at("deadline") == "2027-06-07"
    expect trial("ed") == "open 1/14 until 2027-06-07"
    expect started("ed") == "2027-03-01" and days_left("ed") == 13
    wait(day * 6)
    expect trial("ed") == "open 1/14 until 2027-06-07"
    wait(day)
    expect trial("ed") == "expired 1/14 until 2027-06-07"
  })
}

test "one calendar day is one more, on a trial's last day or the day after" {
  with_default_terms(() => {
    for id in ["fay", "gus"] { sign_up(id) }
    wait(day * 44)
    expect give_days("fay", 1).status() == 201
    expect trial("fay") == "open 0/14 until 2027-04-15"
    wait(day)
    expect trial("gus") == "expired 0/14 until 2027-04-14"
    expect give_days("gus", 1).status() == 201
    expect trial("gus") == "open 0/14 until 2027-04-15"
  })
}

test "calendar days don't reopen a trial that's used up" {
  with_default_terms(() => {
    sign_up("hal")
    for _ in 0..14 {
      use_product("hal")
      wait(day)
    }

    expect give_days("hal", 30).status() == 201
    expect trial("hal") == "used_up 14/14 until 2027-05-14" and days_left("hal") == 0
  })
}

test "calendar days are counted again after a withdrawal, from the day on which they were granted" {
  with_short_terms(() => {
    for id in ["ann", "bo"] { sign_up(id, "acme") }
    mistake = give_deadline("ann", "2027-05-01")
    wait(day * 14)
    expect give_days("bo", 7).text_at("deadline") == "2027-05-08"
    wait(day * 2)
    withdraw("ann", mistake)
    expect trial("ann") == "open 0/3 until 2027-03-21" and shown_deadline("bo") == "2027-03-21"
  })
}

test "calendar days stay with their account through a cut, and add up when groups are joined" {
  with_short_terms(() => {
    sign_up("ann", payment: "visa")
    wait(day * 5)
    sign_up("bo", payment: "visa")
    expect give_days("ann", 2).text_at("deadline") == "2027-03-12"
    expect give_days("bo", 7).text_at("deadline") == "2027-03-19"
    sides = cut("bo", "payment")
    expect sides.text_at("groups.0.accounts.0.extensions.0.deadline") == "2027-03-22"
    expect trial("bo") == "open 0/3 until 2027-03-22"
    expect trial("ann") == "open 0/3 until 2027-03-12"
    for id in ["ann", "bo"] { add(id, "acme") }
    expect trial("ann") == "open 0/3 until 2027-03-19" and shown_deadline("bo") == "2027-03-19"
  })
}

test "grants count in their own order, though the clock is set back and the server restarted" {
  with_short_terms(() => {
    for id in ["ann", "bo"] { sign_up(id, "acme") }
    wait(day * 20)
    expect give_deadline("bo", "2027-05-01").status() == 201
    kill()
    move_clock(day * -15)
    start([])
    expect give_days("ann", 7).text_at("deadline") == "2027-05-08"
    expect trial("bo") == "open 0/3 until 2027-05-08"
  })
}

test "a bad grant of calendar days is refused, and grants nothing" {
  with_default_terms(() => {
    sign_up("ivy")
    for days in ["0", "3651", "1.5", `"7"`, "null", `7,"deadline":"2027-05-01"`] {
      expect extend("ivy", `{"calendar_days":` + days + `}`).status() == 400
    }

    expect app().post("/accounts/ivy/extensions", `{"calendar_days":7}`).status() == 403
    expect give_days("nobody", 7).status() == 404
    expect sam().get("/accounts/ivy/group").json_at("accounts.0.extensions") == "[]"
    longest = give_days("ivy", 3650)
    expect longest.status() == 201 and longest.text_at("deadline") == "2037-04-11"
  })
}

test "an account may have 100 grants of calendar days, and a group's stop at the year 9999" {
  set_time_limit(120s)
  with_short_terms(() => {
    for n in 0..8 {
      sign_up("a{n}", "acme")
      for _ in 0..100 { expect give_days("a{n}", 3650).status() == 201 }
    }

    expect give_days("a0", 1).text_at("error") == "too_many_extensions"
    sign_up("bo", "acme")
    last = give_days("bo", 1)
    expect last.text_at("deadline") == "9999-12-31" and shown_deadline("bo") == "9999-12-31"
    withdraw("bo", last)
    expect trial("bo") == "open 0/3 until 9999-12-31"
  })
}
