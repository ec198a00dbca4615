// Runs the built server with real sockets and files, on the largest group that's likely: thousands
// of strangers whose mail domain nobody has marked as public. Their labels are the longest allowed.
//
// This starts in an empty folder, with the program's path in PROGRAM, a free port in PORT, and its
// address in URL.
import exec
import json { Json }
import settings
import tasks
import web

const strangers = 20_000
const product_token: Literal = "the-token-of-the-product"
const sales_token: Literal = "the-token-of-sam-in-sales"

data SignUp is Json { id: Text, domain: Text, payment: Text }
data Trial is Json { status: Text, days_allowed: Int }
data Group is Json { size: Int }
data Groups is Json { groups: List<Group> }

// Starts the server, and waits until it says that it's ready.
fn start() -> exec.Child {
  program = settings.program("PROGRAM") else panic("PROGRAM isn't set")
  options = exec.Start {
    output: :pipe,
    error: :discard,
    overrides: exec.any_environment(),
    settings: [
      exec.EnvVar { name: "PRODUCT_TOKENS", value: "app:{product_token}" },
      exec.EnvVar { name: "SALES_TOKENS", value: "sam:{sales_token}" },
    ],
  }

  :started(server) = exec.start(program, options) else panic("the server didn't start")
  if Exec.stream(server, :output)?.next() is none { panic("the server didn't start") }
  server
}

fn main() {
  url = settings.url("URL") else panic("URL isn't set")
  app = web.Client { site: web.site(url), auth: web.bearer_from_secret(product_token, url) }
  sam = web.Client { site: web.site(url), auth: web.bearer_from_secret(sales_token, url) }
  domain = "m".repeat(512)
  var server = start()
  _ = tasks.map_index(strangers, 32, n => {
    new = SignUp { id: "user-{n}", domain, payment: n.zero_pad(512) }
    _ = app.post("/accounts", :json(json.encode(new)))
    _ = app.post("/accounts/user-{n}/activity", :json(`{}`))
  })

  _ = sam.post("/accounts/user-0/extensions", :json(`{"active_days":6}`))

  // It's all really on the disk.
  _ = exec.stop(server, :kill, 0s)
  server = start()
  if app.get_json<Trial>("/accounts/user-1/trial") != (Trial { status: "open", days_allowed: 20 }) {
    panic("the group doesn't share its extension")
  }

  if sam.get_json<Groups>("/groups").groups != [Group { size: strangers }] {
    panic("the strangers aren't listed as one group")
  }

  sides = sam.post_json<Groups>("/accounts/user-0/cuts", `{"link":"domain"}`)
  if sides.groups.map(group => group.size) != [1, strangers - 1] {
    panic("the cut didn't part one account from the rest")
  }

  _ = sam.post("/public-domains", :json(json.object().put("domain", domain).finish()))
  if sam.get_json<Group>("/accounts/user-1/group").size != 1 {
    panic("a public domain links accounts")
  }

  if exec.stop(server, :term, 10s) is not :exited(0) { panic("the server didn't stop cleanly") }
}
