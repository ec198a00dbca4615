// The routes that only sales staff may call. Those that show groups are here, and the rest are in
// the parts.
part sales/cuts, sales/extensions, sales/marks

import error
import json { Json, RawJson }
import time { Date }
import server/http { Created, Reply, Request, Response, Staff }
import server/saved_state { Database, Tx }
import server/verbs { Verbs }
import ./account { Days, Extension, Label, LabelKind, Reason, max_days }
import ./groups
import ./history { is_saved_with, outcome }
import ./leftovers { NothingElse }
import ./state { database, Marking, State }
import ./views { GroupView, PageSize, TrialView, usual_page_size }

pub fn add_routes(edit router: http.Router<Text>) {
  router.read("GET /groups", list_groups)
  router.read("GET /accounts/:id/group", show_group)
  router.write("POST /accounts/:id/cuts", cut_link)
  router.write("POST /accounts/:id/cuts/remove", restore_named_link)
  router.write("DELETE /accounts/:id/cuts/:link", restore_sign_up_link)
  router.write("POST /accounts/:id/extensions", grant_extension)
  router.write("DELETE /accounts/:id/extensions/:extension_id", withdraw_extension)
  router.read("GET /public-domains", list_domains)
  router.write("POST /public-domains", mark_domain)
  router.write("POST /public-domains/remove", unmark_domain)
  router.read("GET /public-payments", list_payments)
  router.write("POST /public-payments", mark_payment)
  router.write("POST /public-payments/remove", unmark_payment)
}

data Wanted is http.Query { from: Text = "", limit: PageSize = usual_page_size }

data GroupSummary { first_account: Text, size: Int, trial: TrialView }
data Groups { groups: List<GroupSummary>, next: Text? }
Groups is Json { writes_null = true }

// Each group is listed under the id of its first sign-up.
fn list_groups(_: Staff<Text>, request: Request, wanted: Wanted) -> Groups {
  today = time.date(Clock.now())
  database.read(request, state => {
    var lister = groups.Lister(state)
    page = state.accounts.all().page(wanted.from, wanted.limit, (id, _) => {
      group = try lister.group_begun_by(id)
      trial = views.trial_view(group.trial, today)
      GroupSummary { first_account: id, size: group.members.size, trial }
    })

    Groups { groups: page.items, next: page.next }
  })
}

data WantedMembers is http.Query { from: Int = 0, limit: PageSize = usual_page_size }

fn show_group(_: Staff<Text>, request: Request, id: Str, wanted: WantedMembers) -> GroupView {
  today = time.date(Clock.now())
  database.read(request, state => {
    group = error.found(groups.group_of(state, id))
    views.group_view(state, group, today, wanted.from, wanted.limit)
  })
}
