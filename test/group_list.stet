// What the scripts that time the list of groups share.
import exec
import io
import json { Json }
import tasks
import ./built_server

pub fn on_empty_server<T: Owned, E>(scene: fn() -> T fails E) -> T {
  io.remove_tree("timed-data")
  server = built_server.start("timed-data")
  outcome = scene()
  if exec.stop(server, :term, 10s) is not :exited(0) { panic("the server didn't stop cleanly") }
  outcome
}

pub data SignUp is Json { id: Text, domain: Text?, payment: Text? }

// Many are sent at once, so they arrive only roughly in order.
pub fn sign_up_all(accounts: [SignUp]) {
  app = built_server.app()
  _ = tasks.map(accounts, 32, new => { _ = app.post("/accounts", :json(json.encode(new))) })
}

pub data Row { first_account: Text, size: Int, trial: json.RawJson }
data Page is Json { groups: List<Row>, next: Text? }
pub data Listing { rows: List<Row>, pages: Int, took: Duration }

// Follows `next` to the end of the list.
pub fn go_through(limit: Int = 50) -> Listing {
  sam = built_server.sam()
  began = Clock.monotonic()
  var rows = List<Row>(), pages = 0, from = ""
  loop {
    page = sam.get_json<Page>("/groups?limit={limit}&from={from}")
    rows.extend(page.groups)
    pages += 1
    from = page.next else return Listing { rows, pages, took: Clock.monotonic() - began }
  }
}
