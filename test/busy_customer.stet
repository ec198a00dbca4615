// Runs the built server with one customer who keeps the product busy all day. The product speaks
// for every customer with one token, so a limit on that caller would turn the others away too.
import exec
import json { Json }
import tasks
import web
import ./built_server { start }

const reports = 110_000  // more than the store's default limit on one caller's idempotency keys

data Trial is Json { days_used: Int }

fn post_with_key(app: web.Client, path: Url, body: Str, key: Str) -> web.Response {
  headers = [("idempotency-key", key)]
  app.request(path, web.Request { method: "POST", headers, body: :json(body) })
}

fn main() {
  app = built_server.app()
  server = start()
  first = post_with_key(app, "/accounts", `{"id":"busy"}`, "busy-sign-up")
  _ = tasks.map_index(reports, 64, n => {
    // What matters is that the others are served, whatever becomes of these.
    _ = post_with_key(app, "/accounts/busy/activity", `{}`, "report-{n}") catch _ { return }
  })

  _ = post_with_key(app, "/accounts", `{"id":"quiet"}`, "quiet-sign-up")
  _ = post_with_key(app, "/accounts/quiet/activity", `{}`, "quiet-report")
  if app.get_json<Trial>("/accounts/quiet/trial").days_used != 1 {
    panic("another customer's day wasn't counted")
  }

  // No key was forgotten to make room.
  if post_with_key(app, "/accounts", `{"id":"busy"}`, "busy-sign-up").body != first.body {
    panic("a retry didn't get the first reply")
  }

  if exec.stop(server, :term, 10s) is not :exited(0) { panic("the server didn't stop cleanly") }
}
