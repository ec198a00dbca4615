// The server as a whole: its settings, its health check and a search of all its routes. The other
// scenes are in scenes/, with a file for each subject.
import server/access_test { Customer }
import server/request_search
import server/scenarios { anonymous, start }
import ./scenes/helpers {
  add, app, cut, cut_named, extend, give_days, mark, product_token, restore, restore_named,
  sales_token, sam, sign_up, trial, unmark, use_product, with_default_terms, with_short_terms,
}

with scenarios

// Sends each kind of write once, which gives the search requests to vary.
fn set_up_customer(name: Str) -> Customer {
  sign_up(name, "acme", "visa")
  add(name, "bolt", "amex")
  use_product(name)
  _ = give_days(name, 7)
  granted = extend(name, `{"active_days":1}`)
  _ = sam().delete("/accounts/{name}/extensions/{granted.text_at("id")}")
  for kind in ["domain", "payment"] { _ = cut(name, kind) }
  _ = restore(name, "domain")
  _ = cut_named(name, "payment", "amex")
  _ = restore_named(name, "payment", "amex")
  for (kind, label) in [("domain", "acme"), ("payment", "visa")] {
    _ = mark(kind, label)
    _ = unmark(kind, label)
  }

  Customer { people: [sam(), app()] }
}

test "the health check needs no token" {
  with_default_terms(() => { expect anonymous().get("/healthz").status() == 200 })
}

test "trials are 14 days within 45 by default, and new terms apply only to new customers" {
  with_default_terms(() => {
    sign_up("ann", "acme")
    start(["TRIAL_ACTIVE_DAYS=3", "TRIAL_CALENDAR_DAYS=10"])
    sign_up("bo", "acme")
    sign_up("cy", "other")
    expect trial("bo") == "open 0/14 until 2027-04-14"
    expect trial("cy") == "open 0/3 until 2027-03-10"
  })
}

test "the server doesn't start with bad settings" {
  (bad, named) = each(
    (["SALES_TOKENS=sam:{sales_token}", "TRIAL_CALENDAR_DAYS=14"], "TRIAL_CALENDAR_DAYS"),
    (["SALES_TOKENS=sam:{product_token}", "TRIAL_CALENDAR_DAYS=15"], "SALES_TOKENS"),
    (["SALES_TOKENS=app:{sales_token}", "TRIAL_CALENDAR_DAYS=15"], "SALES_TOKENS"),
  )

  scenarios.run(
    main,
    autostart: false,
    settings: ["PRODUCT_TOKENS=app:{product_token}", bad[0], bad[1]],
    () => {
      ended = scenarios.run_command("")
      expect ended.exit_code == 2 and ended.stderr.contains(named)
    },
  )
}

test "no sequence of requests breaks a rule or causes a panic" (seed: request_search.Seed) {
  request_search.run(with_short_terms, seed, set_up_customer)
}
