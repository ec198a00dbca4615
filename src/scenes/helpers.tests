// What the scenes share. A scene runs the real server on a simulated network, disk and clock. It
// begins with no data, on 2027-03-01 at 09:00 UTC, and with the terms that its `with_` function
// gives.
import json
import server/scenarios { Reply, TestClient, as_user }
import ../main
import ../model

// The server and its callers.

pub const product_token = "the-token-of-the-product"
pub const sales_token = "the-token-of-sam-in-sales"
const sue_token = "the-token-of-sue-in-sales"

// Trials have 3 active days within 10 calendar days, as the model's do.
pub fn with_short_terms(scenario: fn()) {
  scenarios.run(
    main.main,
    settings: [
      "PRODUCT_TOKENS=app:{product_token}",
      "SALES_TOKENS=sam:{sales_token}",
      "TRIAL_ACTIVE_DAYS=3",
      "TRIAL_CALENDAR_DAYS=10",
    ],
    scenario,
  )
}

// Trials have the default 14 active days within 45, and Sue is in sales too.
pub fn with_default_terms(scenario: fn()) {
  scenarios.run(
    main.main,
    settings: [
      "PRODUCT_TOKENS=app:{product_token}",
      "SALES_TOKENS=sam:{sales_token},sue:{sue_token}",
    ],
    scenario,
  )
}

pub fn app() -> TestClient {
  as_user("app").with_header("authorization", "Bearer {product_token}")
}

pub fn sam() -> TestClient {
  as_user("sam").with_header("authorization", "Bearer {sales_token}")
}

pub fn sue() -> TestClient {
  as_user("sue").with_header("authorization", "Bearer {sue_token}")
}

pub fn with_key(client: TestClient, key: Str) -> TestClient {
  client.with_header("idempotency-key", key)
}

// The product's writes. Each `try_` one returns the reply, and its twin expects it to be accepted.

data SignUp is json.Json { id: Text, domain: Text?, payment: Text? }

pub fn try_sign_up(id: Str, domain: Str? = none, payment: Str? = none) -> Reply {
  app().post("/accounts", json.encode(SignUp { id, domain, payment }))
}

pub fn sign_up(id: Str, domain: Str? = none, payment: Str? = none) {
  expect try_sign_up(id, domain, payment).status() == 201
}

data NewLabels is json.Json { domain: Text?, payment: Text? }

pub fn try_add(id: Str, domain: Str? = none, payment: Str? = none) -> Reply {
  app().post("/accounts/{id}/labels", json.encode(NewLabels { domain, payment }))
}

pub fn add(id: Str, domain: Str? = none, payment: Str? = none) {
  expect try_add(id, domain, payment).status() == 204
}

pub fn try_use(id: Str) -> Reply { app().post("/accounts/{id}/activity", `{}`) }
pub fn use_product(id: Str) { expect try_use(id).status() == 204 }

pub fn report_day(id: Str, date: Str) -> Reply {
  app().post("/accounts/{id}/activity", json.object().put("day", date).finish())
}

// Sales' writes. A `kind` is "domain" or "payment".

pub fn extend(id: Str, body: Str) -> Reply { sam().post("/accounts/{id}/extensions", body) }

pub fn give_days(id: Str, days: Int) -> Reply {
  extend(id, json.object().put("calendar_days", days).finish())
}

pub fn give_deadline(id: Str, date: Str) -> Reply {
  extend(id, json.object().put("deadline", date).finish())
}

pub fn withdraw(id: Str, granted: Reply) {
  expect sam().delete("/accounts/{id}/extensions/{granted.text_at("id")}").status() == 204
}

// These two are for the label that came with the sign-up.
pub fn cut(id: Str, kind: Str) -> Reply {
  body = json.object().put("link", kind).put("reason", "an agency's card").finish()
  sam().post("/accounts/{id}/cuts", body)
}

pub fn restore(id: Str, kind: Str) -> Reply { sam().delete("/accounts/{id}/cuts/{kind}") }

pub fn link_body(kind: Str, label: Str) -> Text {
  json.object().put("link", kind).put("label", label).finish()
}

pub fn cut_named(id: Str, kind: Str, label: Str) -> Reply {
  sam().post("/accounts/{id}/cuts", link_body(kind, label))
}

pub fn restore_named(id: Str, kind: Str, label: Str) -> Reply {
  sam().post("/accounts/{id}/cuts/remove", link_body(kind, label))
}

pub fn label_body(kind: Str, label: Str) -> Text { json.object().put(kind, label).finish() }

pub fn mark(kind: Str, label: Str) -> Reply {
  sam().post("/public-{kind}s", label_body(kind, label))
}

pub fn unmark(kind: Str, label: Str) -> Reply {
  sam().post("/public-{kind}s/remove", label_body(kind, label))
}

// What the server shows.

// An account's trial in brief, as in "open 1/3 until 2027-03-10".
pub fn trial(id: Str) -> Text {
  reply = app().get("/accounts/{id}/trial")
  days = "{reply.int_at("days_used")}/{reply.int_at("days_allowed")}"
  "{reply.text_at("status")} {days} until {reply.text_at("deadline")}"
}

pub fn started(id: Str) -> Text { app().get("/accounts/{id}/trial").text_at("started") }
pub fn days_left(id: Str) -> Int { app().get("/accounts/{id}/trial").int_at("days_left") }

pub fn groups_on(page: Reply) -> List<model.Listed> {
  json.decode<List<model.Listed>>(page.json_at("groups"))
}

// Each group's first account and size, as in "ann 1, bo 2".
fn sizes_on(page: Reply) -> Text {
  groups_on(page).map(group => "{group.first_account} {group.size}").join(", ")
}

pub fn group_sizes() -> Text { sizes_on(sam().get("/groups")) }

pub fn pages_of_groups(limit: Int) -> List<Text> {
  var pages = List<Text>(), from = ""
  loop {
    page = sam().get("/groups?limit={limit}&from={from}")
    pages.push(sizes_on(page))
    if page.json_at("next") == "null" { return pages }
    from = page.text_at("next")
  }
}

pub data SeenLabel { link: Text, label: Text, added: Text, cut: Bool, public: Bool }
pub data SeenCut { link: Text, label: Text, reason: Text, by: Text }
pub data SeenExtension { deadline: Text? }

pub data Seen {
  id: Text,
  domain: Text?,
  payment: Text?,
  labels: List<SeenLabel>,
  extensions: List<SeenExtension>,
  cuts: List<SeenCut>,
}

pub Seen is json.Json

// What sales see of one account in its group.
pub fn seen(id: Str) -> Seen {
  accounts = json.decode<List<Seen>>(sam().get("/accounts/{id}/group").json_at("accounts"))
  accounts.first_where(account => account.id == id) else panic("an account is in its own group")
}

// An account's labels in brief, each as in "payment visa 2027-03-05 cut".
pub fn labels_of(id: Str) -> List<Text> {
  seen(id).labels.map(each => {
    flags = "{if each.cut { " cut" } else { "" }}{if each.public { " public" } else { "" }}"
    "{each.link} {each.label} {each.added}{flags}"
  })
}

// An account's cuts in brief, each as in "visa: why".
pub fn cuts_of(id: Str) -> List<Text> { seen(id).cuts.map(each => "{each.label}: {each.reason}") }
