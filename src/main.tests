// These tests run the real server on a simulated network, disk and clock. Each begins on
// 2027-03-01 at 09:00 UTC, with trials of 3 active days within 10 calendar days.
import json
import server/scenarios { Reply, TestClient, anonymous, as_user, kill, start }

with scenarios

const product_token = "the-token-of-the-product"
const sales_token = "the-token-of-sam-in-sales"

fn with_server(scenario: fn()) {
  scenarios.run(
    main,
    settings: [
      "PRODUCT_TOKENS=app:{product_token}",
      "SALES_TOKENS=sam:{sales_token}",
      "TRIAL_ACTIVE_DAYS=3",
      "TRIAL_CALENDAR_DAYS=10",
    ],
    scenario,
  )
}

fn app() -> TestClient {
  as_user("app").with_header("authorization", "Bearer {product_token}")
}

data SignUp is json.Json { id: Text, domain: Text?, payment: Text? }

fn try_sign_up(id: Str, domain: Str? = none, payment: Str? = none) -> Reply {
  app().post("/accounts", json.encode(SignUp { id, domain, payment }))
}

test "a sign-up survives a crash, and its id can't be used again" {
  with_server(() => {
    first = try_sign_up("ann", "acme", "card")
    expect first.status() == 201 and first.text_at("signed_up") == "2027-03-01"
    kill()
    start([])
    again = try_sign_up("ann")
    expect again.status() == 409 and again.text_at("error") == "account_exists"
  })
}

test "a sign-up needs a token" {
  with_server(() => {
    stranger = anonymous().with_header("authorization", "Bearer [REDACTED]")
    expect anonymous().post("/accounts", `{"id":"ann"}`).status() == 401
    expect stranger.post("/accounts", `{"id":"ann"}`).status() == 401
  })
}

test "a bad id or label is refused" {
  with_server(() => {
    for id in ["", "..", "a/b", "a b", "a".repeat(129)] { expect try_sign_up(id).status() == 400 }
    for label in ["", " ", "a".repeat(513)] {
      expect try_sign_up("ann", domain: label).status() == 400
      expect try_sign_up("ann", payment: label).status() == 400
    }

    expect try_sign_up("a".repeat(128), "d".repeat(512), "p".repeat(512)).status() == 201
    expect try_sign_up("Ann_1-b+c@d.e").status() == 201
  })
}
