// Runs the built server with one account that has far more cards than anyone should, each with the
// longest label allowed. None may be refused, since a refused one could hide a link.
import exec
import json { Json }
import tasks
import ./built_server { start }

const cards = 20_000

data Label { label: Text }
data Account { labels: List<Label> }
data Group is Json { size: Int, accounts: List<Account> }
data Groups is Json { groups: List<Group> }
data Trial is Json { days_used: Int }

fn card(n: Int) -> Text { n.zero_pad(512) }

fn main() {
  app = built_server.app()
  sam = built_server.sam()
  var server = start()
  _ = app.post("/accounts", :json(`{"id":"jo"}`))
  _ = tasks.map_index(cards, 32, n => {
    _ = app.post("/accounts/jo/labels", :json(json.object().put("payment", card(n)).finish()))
  })

  _ = app.post("/accounts/jo/activity", :json(`{}`))
  for (id, n) in [("kit", 0), ("lou", cards - 1)] {
    _ = app.post("/accounts", :json(json.object().put("id", id).put("payment", card(n)).finish()))
  }

  // It's all really on the disk.
  _ = exec.stop(server, :kill, 0s)
  server = start()
  if app.get_json<Trial>("/accounts/lou/trial").days_used != 1 {
    panic("the last card doesn't link")
  }

  labels = sam.get_json<Group>("/accounts/kit/group").accounts[0].labels
  if labels.map(each => each.label).sorted() != List.filled_by(cards, card) {
    panic("sales aren't shown each card once")
  }

  link = json.object().put("link", "payment").put("label", card(0)).finish()
  if sam.post_json<Groups>("/accounts/jo/cuts", link).groups.map(group => group.size) != [2, 1] {
    panic("the cut didn't part just the holder of that card")
  }

  _ = sam.post("/accounts/jo/cuts/remove", :json(link))
  if app.get_json<Trial>("/accounts/kit/trial").days_used != 1 { panic("the link wasn't restored") }
  if exec.stop(server, :term, 10s) is not :exited(0) { panic("the server didn't stop cleanly") }
}
