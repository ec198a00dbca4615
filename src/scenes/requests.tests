// Who may call each route, and what a write refuses to be sent.
import json
import server/scenarios { Reply, TestClient, anonymous, day, wait }
import ./helpers {
  add, app, cut, cuts_of, days_left, extend, group_sizes, report_day, restore_named, sam, seen,
  sign_up, trial, use_product, with_default_terms, with_key, with_short_terms,
}

with scenarios

// Cuts the card that the account signed up with, and grants it an active day.
fn cut_and_extend(id: Str, reason: Str) -> List<Int> {
  cut_body = json.object().put("link", "payment").put("reason", reason).finish()
  grant_body = json.object().put("active_days", 1).put("reason", reason).finish()
  [sam().post("/accounts/{id}/cuts", cut_body).status(), extend(id, grant_body).status()]
}

// Whose route it is. Sales may call the product's too.
type Owner = product | sales

data Write { owner: Owner, method: Text, path: Text, body: Text }

fn Write.send(self, client: TestClient) -> Reply { client.call(@method, @path, @body) }

// Sets up an account, and returns a write for each route. Sent in order, each changes something.
fn every_write() -> List<Write> {
  sign_up("ann", "acme", "visa")
  granted = extend("ann", `{"active_days":1}`).text_at("id")
  expect cut("ann", "domain").status() == 200
  [
    (Owner.product, "POST", "/accounts", `{"id":"bo"}`),
    (Owner.product, "POST", "/accounts/ann/labels", `{"payment":"amex"}`),
    (Owner.product, "POST", "/accounts/ann/activity", `{"day":"2027-03-01"}`),
    (Owner.sales, "POST", "/accounts/ann/cuts", `{"link":"payment"}`),
    (Owner.sales, "POST", "/accounts/ann/cuts/remove", `{"link":"payment","label":"visa"}`),
    (Owner.sales, "DELETE", "/accounts/ann/cuts/domain", ""),
    (Owner.sales, "POST", "/accounts/ann/extensions", `{"calendar_days":7}`),
    (Owner.sales, "DELETE", "/accounts/ann/extensions/{granted}"[..], ""),
    (Owner.sales, "POST", "/public-domains", `{"domain":"mail"}`),
    (Owner.sales, "POST", "/public-domains/remove", `{"domain":"mail"}`),
    (Owner.sales, "POST", "/public-payments", `{"payment":"agency"}`),
    (Owner.sales, "POST", "/public-payments/remove", `{"payment":"agency"}`),
  ].map(((owner, method, path, body)) => Write { owner, method, path, body })
}

fn all_that_sales_see() -> List<Text> {
  paths = ["/groups", "/accounts/ann/group", "/public-domains", "/public-payments"]
  paths.map(path => sam().get(path).body)
}

type FieldName = x | id | domain | payment | day | link | label | active_days | from | limit
type Extra = named(FieldName) | other(Text)

// The write, with one thing more in each of the places where it could go.
fn Write.with_extra(self, name: Str, value: Str) -> List<Write> {
  query = "{name.percent_encode()}={value.percent_encode()}"
  var writes: List<Write> = [Write { ..self, path: "{@path}?{query}" }]
  if @method == "DELETE" {
    writes.push(Write { ..self, body: json.object().put(name, value).finish() })
    writes.push(Write { ..self, body: query })
  } else {
    field = json.object().put("other_{name}", value).finish()
    writes.push(Write { ..self, body: "{@body.trim_suffix("}")},{field[1..]}" })
  }

  writes
}

test "a sign-up needs a token" {
  with_short_terms(() => {
    stranger = anonymous().with_header("authorization", "Bearer [REDACTED]")
    expect anonymous().post("/accounts", `{"id":"ann"}`).status() == 401
    expect stranger.post("/accounts", `{"id":"ann"}`).status() == 401
  })
}

test "the product can't use any of sales' routes" {
  with_short_terms(() => {
    sign_up("ann", "acme")
    for (method, path) in [
      ("GET", "/groups"),
      ("GET", "/accounts/ann/group"),
      ("POST", "/accounts/ann/cuts"),
      ("POST", "/accounts/ann/cuts/remove"),
      ("DELETE", "/accounts/ann/cuts/domain"),
      ("POST", "/accounts/ann/extensions"),
      ("DELETE", "/accounts/ann/extensions/1"),
      ("GET", "/public-domains"),
      ("POST", "/public-domains"),
      ("POST", "/public-domains/remove"),
      ("GET", "/public-payments"),
      ("POST", "/public-payments"),
      ("POST", "/public-payments/remove"),
    ] {
      expect app().call(method, path, "").status() == 403
      expect anonymous().call(method, path, "").status() == 401
    }

    expect anonymous().get("/accounts/ann/trial").status() == 401
    expect anonymous().post("/accounts/ann/activity", `{}`).status() == 401
  })
}

test "a reason may have 500 bytes, and is shown whole" {
  with_default_terms(() => {
    sign_up("bo", payment: "visa")
    longest = "é".repeat(250)
    expect cut_and_extend("bo", "{longest}x") == [400, 400]
    expect seen("bo").cuts.is_empty() and seen("bo").extensions.is_empty()
    expect cut_and_extend("bo", longest) == [200, 201]
    group = sam().get("/accounts/bo/group")
    expect group.text_at("accounts.0.cuts.0.reason") == longest
    expect group.text_at("accounts.0.extensions.0.reason") == longest
  })
}

test "a DELETE that names a label is refused, and doesn't restore the sign-up's instead" {
  with_default_terms(() => {
    sign_up("ann", payment: "agency")
    use_product("ann")
    sign_up("bo", payment: "agency")
    add("bo", payment: "visa")
    for body in [
      `{"link":"payment","reason":"an agency"}`,
      `{"link":"payment","label":"visa","reason":"a typo"}`,
    ] {
      expect sam().post("/accounts/bo/cuts", body).status() == 200
    }

    path = "/accounts/bo/cuts/payment"
    expect sam().delete("{path}?label=visa").status() == 400
    for body in [`{"label": "visa"}`, "visa"] {
      expect sam().call("DELETE", path, body).status() == 400
    }

    expect group_sizes() == "ann 1, bo 1" and days_left("bo") == 14
    expect cuts_of("bo") == ["agency: an agency", "visa: a typo"]
    expect app().delete("{path}?label=visa").status() == 403
    expect anonymous().delete("{path}?label=visa").status() == 401

    expect restore_named("bo", "payment", "visa").status() == 204 and days_left("bo") == 14
    expect sam().delete(path).status() == 204 and days_left("bo") == 13
    expect cut("bo", "payment").status() == 200 and days_left("bo") == 14
    expect sam().call("DELETE", path, `{}`).status() == 204
    expect days_left("bo") == 13 and cuts_of("bo").is_empty()
  })
}

test "a day or a label in a query is refused, and no other is charged or cut instead" {
  with_default_terms(() => {
    sign_up("cy", payment: "c1")
    add("cy", payment: "c2")
    wait(day)
    expect app().post("/accounts/cy/activity?day=2027-03-01", `{}`).status() == 400
    expect trial("cy") == "open 0/14 until 2027-04-14"
    expect report_day("cy", "2027-03-01").status() == 204
    expect sam().get("/accounts/cy/group").json_at("active_days") == `["2027-03-01"]`
    expect sam().post("/accounts/cy/cuts?label=c2", `{"link":"payment"}`).status() == 400
    expect cuts_of("cy").is_empty()
  })
}

test "a write that's refused for its query leaves its key unused, and a read ignores its query" {
  with_default_terms(() => {
    expect app().post("/accounts?domain=acme", `{"id":"di"}`).status() == 400
    expect app().get("/accounts/di/trial").status() == 404
    sign_up("di")

    keyed = with_key(sam(), "1")
    expect keyed.post("/accounts/di/extensions?calendar_days=7", `{"active_days":7}`).status()
      == 400
    granted = keyed.post("/accounts/di/extensions", `{"active_days":7,"calendar_days":7}`)
    expect granted.status() == 201 and trial("di") == "open 0/21 until 2027-04-21"

    path = "/accounts/di/extensions/{granted.text_at("id")}"
    expect sam().delete("{path}?active_days=1").status() == 400
    expect sam().call("DELETE", path, `{"active_days":1}`).status() == 400
    expect trial("di") == "open 0/21 until 2027-04-21"
    expect app().get("/accounts/di/trial?x=1").status() == 200
  })
}

test "a refusal says what wasn't taken, and a query or a body that says nothing is let through" {
  with_short_terms(() => {
    sign_up("ann", "acme")
    path = "/accounts/ann/cuts/domain"
    no_query = "a write takes no query parameters"
    no_body = "a DELETE takes no body, other than \{}"
    for (query, body, message) in [
      ("?label=acme&x=1", "", "label: {no_query}"),
      ("?&dry+run", "", "dry run: {no_query}"),
      ("", `{"label":null,"x":1}`, "label: {no_body}"),
    ] {
      refused = sam().call("DELETE", "{path}{query}", body)
      expect refused.status() == 400 and refused.text_at("error") == "unknown_name"
      expect refused.text_at("message") == message
    }

    for body in ["acme", "null", "[]", " ", `{}{}`] {
      refused = sam().call("DELETE", path, body)
      expect refused.status() == 400 and refused.text_at("message") == no_body
    }

    for (query, body) in [("?", ""), ("?&", ""), ("", " \{ }\n")] {
      expect cut("ann", "domain").status() == 200
      expect sam().call("DELETE", "{path}{query}", body, :text).status() == 204
    }
  })
}

test "a write that's sent anything it can't use is refused, changes nothing and keeps its key" (
  extra: Extra,
  value: Text,
) {
  set_time_limit(120s)
  name = match extra {
    :named(field) => "{field.name}"
    :other(text) => text
  }

  with_short_terms(() => {
    for at, write in every_write() {
      before = all_that_sales_see()
      keyed = with_key(sam(), "key-{at}")
      for mistaken in write.with_extra(name, value) {
        expect mistaken.send(keyed).status() == 400
        expect mistaken.send(anonymous()).status() == 401
        expect mistaken.send(app()).status() == if write.owner is :product { 400 } else { 403 }
      }

      expect all_that_sales_see() == before
      expect write.send(keyed).status() is 200 | 201 | 204
      expect all_that_sales_see() != before
    }
  })
}
