// Runs the built server with one account that has far more cards than anyone should, each with the
// longest label allowed. None may be refused, since a refused one could hide a link.
import json
import ./helpers {
  Labels, Server, SignUp, add_all, app, cut, group_of, on_empty_server, sam, sign_up_all, trial_of,
}

const cards = 20_000

fn card(n: Int) -> Text { n.zero_pad(512) }

fn check_many_cards(edit server: Server) {
  sign_up_all([SignUp { id: "jo" }])
  add_all(List.filled_by<(Text, Labels)>(cards, n => ("jo", Labels { payment: card(n) })))
  _ = app().post("/accounts/jo/activity", :json(`{}`))
  sign_up_all([
    SignUp { id: "kit", payment: card(0) },
    SignUp { id: "lou", payment: card(cards - 1) },
  ])

  server.kill_and_restart()
  if trial_of("lou").days_used != 1 { panic("the last card doesn't link") }
  labels = group_of("kit").accounts[0].labels
  if labels.map(each => each.label).sorted() != List.filled_by(cards, card) {
    panic("sales aren't shown each card once")
  }

  link = json.object().put("link", "payment").put("label", card(0)).finish()
  if cut("jo", link) != [2, 1] { panic("the cut didn't part just the holder of that card") }
  _ = sam().post("/accounts/jo/cuts/remove", :json(link))
  if trial_of("kit").days_used != 1 { panic("the link wasn't restored") }
}

fn main() { on_empty_server(check_many_cards) }
