// Runs the built server with real sockets and files, on the largest groups that are likely:
// thousands of strangers whose mail domain, or whose reseller's card, nobody has marked as public.
// Their labels are the longest allowed.
import exec
import json { Json }
import tasks
import time { Date }
import ./built_server { start }

const strangers = 20_000

data SignUp is Json { id: Text, domain: Text, payment: Text }
data Trial is Json { status: Text, days_allowed: Int }
data Dated is Json { deadline: Date }
data Group is Json { size: Int }
data Groups is Json { groups: List<Group> }

fn check_shared_card() {
  app = built_server.app()
  sam = built_server.sam()
  payment = "p".repeat(512)
  _ = tasks.map_index(strangers, 32, n => {
    new = SignUp { id: "client-{n}", domain: n.zero_pad(512), payment }
    _ = app.post("/accounts", :json(json.encode(new)))
  })

  body = json.object().put("payment", payment).finish()
  _ = sam.post("/public-payments", :json(body))
  if sam.get_json<Group>("/accounts/client-1/group").size != 1 {
    panic("a public payment method links accounts")
  }

  sides = sam.post_json<Groups>("/accounts/client-0/cuts", `{"link":"payment"}`)
  if sides.groups != [Group { size: 1 }] { panic("a public payment method's cut has two sides") }

  _ = sam.post("/public-payments/remove", :json(body))
  if sam.get_json<Group>("/accounts/client-1/group").size != strangers - 1 {
    panic("removing the mark didn't join just those whose links weren't cut")
  }
}

fn main() {
  app = built_server.app()
  sam = built_server.sam()
  domain = "m".repeat(512)
  var server = start()
  _ = tasks.map_index(strangers, 32, n => {
    new = SignUp { id: "user-{n}", domain, payment: n.zero_pad(512) }
    _ = app.post("/accounts", :json(json.encode(new)))
    _ = app.post("/accounts/user-{n}/activity", :json(`{}`))
  })

  _ = sam.post("/accounts/user-0/extensions", :json(`{"active_days":6}`))

  // This one goes through the whole group inside its change, which has tighter limits than a read.
  before = app.get_json<Dated>("/accounts/user-1/trial").deadline
  week = sam.post_json<Dated>("/accounts/user-2/extensions", `{"calendar_days":7}`)
  if time.days_between(before, week.deadline) != 7 { panic("a week isn't seven days") }

  // It's all really on the disk.
  _ = exec.stop(server, :kill, 0s)
  server = start()
  if app.get_json<Trial>("/accounts/user-1/trial") != (Trial { status: "open", days_allowed: 20 }) {
    panic("the group doesn't share its extension")
  }

  if app.get_json<Dated>("/accounts/user-1/trial") != week {
    panic("the group doesn't share its calendar days")
  }

  if sam.get_json<Groups>("/groups").groups != [Group { size: strangers }] {
    panic("the strangers aren't listed as one group")
  }

  sides = sam.post_json<Groups>("/accounts/user-0/cuts", `{"link":"domain"}`)
  if sides.groups.map(group => group.size) != [1, strangers - 1] {
    panic("the cut didn't part one account from the rest")
  }

  _ = sam.post("/public-domains", :json(json.object().put("domain", domain).finish()))
  if sam.get_json<Group>("/accounts/user-1/group").size != 1 {
    panic("a public domain links accounts")
  }

  check_shared_card()
  if exec.stop(server, :term, 10s) is not :exited(0) { panic("the server didn't stop cleanly") }
}
