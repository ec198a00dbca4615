// Runs the built server with real sockets and files, on the largest groups that are likely:
// thousands of strangers whose mail domain, or whose reseller's card, nobody has marked as public.
// Their labels are the longest allowed.
import json { Json }
import tasks
import time { Date }
import ./helpers {
  Server, SignUp, cut, group_of, list_groups, on_empty_server, sign_up_all, trial_of,
}

const strangers = 20_000

data Granted is Json { deadline: Date }

fn check_shared_domain(edit server: Server) {
  app = helpers.app()
  sam = helpers.sam()
  domain = "m".repeat(512)
  sign_up_all(List.filled_by(strangers, n => {
    SignUp { id: "user-{n}", domain, payment: n.zero_pad(512) }
  }))

  _ = tasks.map_index(strangers, 32, n => {
    _ = app.post("/accounts/user-{n}/activity", :json(`{}`))
  })

  _ = sam.post("/accounts/user-0/extensions", :json(`{"active_days":6}`))

  // This one goes through the whole group inside its change, which has tighter limits than a read.
  before = trial_of("user-1").deadline
  week = sam.post_json<Granted>("/accounts/user-2/extensions", `{"calendar_days":7}`)
  if time.days_between(before, week.deadline) != 7 { panic("a week isn't seven days") }

  server.kill_and_restart()
  trial = trial_of("user-1")
  if trial.status != "open" or trial.days_allowed != 20 {
    panic("the group doesn't share its extension")
  }

  if trial.deadline != week.deadline { panic("the group doesn't share its calendar days") }
  if list_groups().rows.map(row => row.size) != [strangers] {
    panic("the strangers aren't listed as one group")
  }

  if cut("user-0", `{"link":"domain"}`) != [1, strangers - 1] {
    panic("the cut didn't part one account from the rest")
  }

  _ = sam.post("/public-domains", :json(json.object().put("domain", domain).finish()))
  if group_of("user-1").size != 1 { panic("a public domain links accounts") }
}

fn check_shared_card() {
  sam = helpers.sam()
  payment = "p".repeat(512)
  sign_up_all(List.filled_by(strangers, n => {
    SignUp { id: "client-{n}", domain: n.zero_pad(512), payment }
  }))

  body = json.object().put("payment", payment).finish()
  _ = sam.post("/public-payments", :json(body))
  if group_of("client-1").size != 1 { panic("a public payment method links accounts") }
  if cut("client-0", `{"link":"payment"}`) != [1] {
    panic("a public payment method's cut has two sides")
  }

  _ = sam.post("/public-payments/remove", :json(body))
  if group_of("client-1").size != strangers - 1 {
    panic("removing the mark didn't join just those whose links weren't cut")
  }
}

fn main() {
  on_empty_server(server => {
    check_shared_domain(edit server)
    check_shared_card()
  })
}
