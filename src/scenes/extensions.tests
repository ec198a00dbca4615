// Granting extensions and withdrawing them. Calendar days have a file of their own.
import json
import server/scenarios { Reply, day, wait }
import ./helpers {
  extend, give_deadline, sam, sign_up, trial, with_default_terms, with_key, with_short_terms,
  withdraw,
}

with scenarios

// A refusal in brief, as in "409 account_exists".
fn refusal(reply: Reply) -> Text { "{reply.status()} {reply.text_at("error")}" }

test "an extension reopens the whole group's trial, until it's withdrawn" {
  with_short_terms(() => {
    for id in ["ann", "bo"] { sign_up(id, "acme") }
    wait(day * 20)
    granted = extend("bo", `{"active_days":2,"deadline":"2027-03-21","reason":"a pilot"}`)
    expect granted.status() == 201 and granted.text_at("by") == "sam"
    expect granted.int_at("active_days") == 2 and granted.text_at("reason") == "a pilot"
    expect extend("bo", `{"active_days":1}`).status() == 201
    expect trial("ann") == "open 0/6 until 2027-03-21"
    expect sam().get("/accounts/ann/group").json_at("accounts.1.extensions.0") == granted.body

    path = "/accounts/bo/extensions/{granted.text_at("id")}"
    expect sam().delete(path).status() == 204
    expect sam().delete(path).status() == 404
    expect trial("ann") == "expired 0/4 until 2027-03-10"
  })
}

test "withdrawing an extension takes the one that's named, and only from its own account" {
  withdrawn = each(0..3)
  with_short_terms(() => {
    for id in ["ann", "bo"] { sign_up(id, "acme") }
    var granted = [`{"active_days":1}`, `{"active_days":2}`, `{"active_days":4}`].map(
      body => extend("ann", body)
    )
    mistake = granted.remove(withdrawn)
    expect sam().delete("/accounts/bo/extensions/{mistake.text_at("id")}").status() == 404
    expect trial("bo") == "open 0/10 until 2027-03-10"
    expect sam().delete("/accounts/ann/extensions/{mistake.text_at("id")}").status() == 204
    expect trial("bo") == "open 0/{10 - mistake.int_at("active_days")} until 2027-03-10"
    expect sam().get("/accounts/ann/group").json_at("accounts.0.extensions")
      == "[{granted[0].body},{granted[1].body}]"
  })
}

test "a bad extension is refused" {
  with_short_terms(() => {
    sign_up("ann")
    expect extend("ann", `{"reason":"why"}`).text_at("error") == "empty_extension"
    for days in [-1, 0, 3651] {
      expect extend("ann", json.object().put("active_days", days).finish()).status() == 400
    }

    for date in ["2027-02-28", "2037-02-27", "9999-12-31"] {
      expect extend("ann", json.object().put("deadline", date).finish()).text_at("error")
        == "bad_deadline"
    }

    expect extend("nobody", `{"active_days":1}`).status() == 404
    expect trial("ann") == "open 0/3 until 2027-03-10"
    for _ in 0..100 {
      expect extend("ann", `{"active_days":3650,"deadline":"2037-02-26"}`).status() == 201
    }

    expect extend("ann", `{"active_days":1}`).text_at("error") == "too_many_extensions"
    expect trial("ann") == "open 0/365003 until 2037-02-26"
  })
}

test "a grant is refused for its fields, then its account, then its date and then the 100 it has" {
  with_default_terms(() => {
    expect refusal(extend("nobody", `{}`)) == "400 empty_extension"
    expect refusal(extend("nobody", `{"deadline":"2027-03-10","calendar_days":7}`))
      == "400 bad_deadline"
    expect give_deadline("nobody", "2027-02-28").status() == 404

    sign_up("di")
    first = give_deadline("di", "2027-03-01")
    expect first.status() == 201 and trial("di") == "open 0/14 until 2027-04-14"
    for _ in 0..99 { expect extend("di", `{"active_days":1}`).status() == 201 }
    expect refusal(give_deadline("di", "2027-02-28")) == "400 bad_deadline"
    expect refusal(extend("di", `{"active_days":1}`)) == "409 too_many_extensions"

    withdraw("di", first)
    expect extend("di", `{"active_days":1}`).status() == 201
    expect trial("di") == "open 0/114 until 2027-04-14"
  })
}

test "a grant's fields are checked before its key, and its date after" {
  with_default_terms(() => {
    sign_up("di")
    keyed = with_key(sam(), "1")
    path = "/accounts/di/extensions"
    expect keyed.post(path, `{"active_days":1}`).status() == 201
    expect refusal(keyed.post(path, `{}`)) == "400 empty_extension"
    expect refusal(keyed.post(path, `{"deadline":"2027-03-10","calendar_days":7}`))
      == "400 bad_deadline"
    expect keyed.post(path, `{"deadline":"2027-02-28"}`).text_at("error") == "key_reused"
  })
}
