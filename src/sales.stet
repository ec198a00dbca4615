// The routes that only sales staff may call.
import error
import time
import server/http { Request, Staff }
import server/verbs { Verbs }
import ./groups
import ./state { database }
import ./views { GroupView }

pub fn add_routes(edit router: http.Router<Text>) {
  router.read("GET /accounts/:id/group", show_group)
}

fn show_group(_: Staff<Text>, request: Request, id: Str) -> GroupView {
  today = time.date(Clock.now())
  database.read(request, state => views.group_view(error.found(groups.group_of(state, id)), today))
}
