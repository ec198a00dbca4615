// Runs the built server with one customer who keeps the product busy all day. The product speaks
// for every customer with one token, so a limit on that caller would turn the others away too.
import tasks
import web
import ./helpers { on_empty_server, trial_of }

const reports = 110_000  // more than the store's default limit on one caller's idempotency keys

fn post_with_key(app: web.Client, path: Url, body: Str, key: Str) -> web.Response {
  headers = [("idempotency-key", key)]
  app.request(path, web.Request { method: "POST", headers, body: :json(body) })
}

fn check_busy_customer() {
  app = helpers.app()
  first = post_with_key(app, "/accounts", `{"id":"busy"}`, "busy-sign-up")
  _ = tasks.map_index(reports, 64, n => {
    // What matters is that the others are served, whatever becomes of these.
    _ = post_with_key(app, "/accounts/busy/activity", `{}`, "report-{n}") catch _ { return }
  })

  _ = post_with_key(app, "/accounts", `{"id":"quiet"}`, "quiet-sign-up")
  _ = post_with_key(app, "/accounts/quiet/activity", `{}`, "quiet-report")
  if trial_of("quiet").days_used != 1 { panic("another customer's day wasn't counted") }

  // No key was forgotten to make room.
  if post_with_key(app, "/accounts", `{"id":"busy"}`, "busy-sign-up").body != first.body {
    panic("a retry didn't get the first reply")
  }
}

fn main() { on_empty_server(_ => check_busy_customer()) }
