// What the scripts in test/ and slow/ share. This isn't a script itself. Each of those starts in an
// empty folder, with the program's path in PROGRAM, a free port in PORT, and its address in URL.
import exec
import io
import json { Json }
import settings
import tasks
import time { Date }
import web

const product_token: Literal = "the-token-of-the-product"
const sales_token: Literal = "the-token-of-sam-in-sales"

pub type Server { process: exec.Child }

// Runs the scene on a server that has no data, and checks that the server then stops cleanly.
pub fn on_empty_server<T: Owned, E>(scene: fn(edit Server) -> T fails E) -> T {
  io.remove_tree("script-data")
  var server = Server { process: start() }
  outcome = scene(edit server)
  if exec.stop(server.process, :term, 10s) is not :exited(0) {
    panic("the server didn't stop cleanly")
  }

  outcome
}

// What the server shows after this was really on the disk.
pub fn Server.kill_and_restart(edit self) {
  _ = exec.stop(@process, :kill, 0s)
  @process = start()
}

// Waits until the server says that it's ready.
fn start() -> exec.Child {
  program = settings.program("PROGRAM") else panic("PROGRAM isn't set")
  options = exec.Start {
    output: :pipe,
    error: :discard,
    overrides: exec.any_environment(),
    settings: [
      exec.EnvVar { name: "DATA", value: "script-data" },
      exec.EnvVar { name: "PRODUCT_TOKENS", value: "app:{product_token}" },
      exec.EnvVar { name: "SALES_TOKENS", value: "sam:{sales_token}" },
    ],
  }

  :started(process) = exec.start(program, options) else panic("the server didn't start")
  if Exec.stream(process, :output)?.next() is none { panic("the server didn't start") }
  process
}

pub fn app() -> web.Client { client(product_token) }
pub fn sam() -> web.Client { client(sales_token) }

fn client(token: Literal) -> web.Client {
  url = settings.url("URL") else panic("URL isn't set")
  web.Client { site: web.site(url), auth: web.bearer_from_secret(token, url) }
}

pub data SignUp is Json { id: Text, domain: Text? = none, payment: Text? = none }
pub data Labels is Json { domain: Text? = none, payment: Text? = none }

// These two send many at once, so they arrive only roughly in order.
pub fn sign_up_all(accounts: [SignUp]) {
  product = app()
  _ = tasks.map(accounts, 32, new => { _ = product.post("/accounts", :json(json.encode(new))) })
}

pub fn add_all(labels: [(Text, Labels)]) {
  product = app()
  _ = tasks.map(labels, 32, ((id, new)) => {
    _ = product.post("/accounts/{id}/labels", :json(json.encode(new)))
  })
}

pub data Trial is Json { status: Text, deadline: Date, days_allowed: Int, days_used: Int }

pub fn trial_of(id: Str) -> Trial { app().get_json<Trial>("/accounts/{id}/trial") }

pub data ShownLabel { label: Text }
pub data Member { id: Text, labels: List<ShownLabel> }
pub data Group is Json { size: Int, trial: json.RawJson, accounts: List<Member> }

pub fn group_of(id: Str, limit: Int = 50) -> Group {
  sam().get_json<Group>("/accounts/{id}/group?limit={limit}")
}

data Sides is Json { groups: List<Group> }

// Cuts a link, and returns the size of the group on each side.
pub fn cut(id: Str, body: Str) -> List<Int> {
  sam().post_json<Sides>("/accounts/{id}/cuts", body).groups.map(group => group.size)
}

pub data Row { first_account: Text, size: Int, trial: json.RawJson }
data Page is Json { groups: List<Row>, next: Text? }
pub data Listing { rows: List<Row>, pages: Int, took: Duration }

// Follows `next` to the end of the list of groups.
pub fn list_groups(limit: Int = 50) -> Listing {
  sales = sam()
  began = Clock.monotonic()
  var rows = List<Row>(), pages = 0, from = ""
  loop {
    page = sales.get_json<Page>("/groups?limit={limit}&from={from}")
    rows.extend(page.groups)
    pages += 1
    from = page.next else return Listing { rows, pages, took: Clock.monotonic() - began }
  }
}
