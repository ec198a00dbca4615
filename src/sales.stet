// The routes that only sales staff may call.
part sales/cuts, sales/marks

import error
import json { Json, RawJson }
import time { Date }
import server/http { Created, Reply, Request, Response, Staff }
import server/saved_state { Database, Tx }
import server/verbs { Verbs }
import ./account { Days, Extension, Label, LabelKind, Reason, max_days }
import ./groups
import ./history { is_saved_with, outcome }
import ./leftovers { NothingElse }
import ./state { database, Marking, State }
import ./views { GroupView, PageSize, TrialView, usual_page_size }

pub fn add_routes(edit router: http.Router<Text>) {
  router.read("GET /groups", list_groups)
  router.read("GET /accounts/:id/group", show_group)
  router.write("POST /accounts/:id/cuts", cut_link)
  router.write("POST /accounts/:id/cuts/remove", restore_named_link)
  router.write("DELETE /accounts/:id/cuts/:link", restore_sign_up_link)
  router.write("POST /accounts/:id/extensions", grant_extension)
  router.write("DELETE /accounts/:id/extensions/:extension_id", withdraw_extension)
  router.read("GET /public-domains", list_domains)
  router.write("POST /public-domains", mark_domain)
  router.write("POST /public-domains/remove", unmark_domain)
  router.read("GET /public-payments", list_payments)
  router.write("POST /public-payments", mark_payment)
  router.write("POST /public-payments/remove", unmark_payment)
}

data Wanted is http.Query { from: Text = "", limit: PageSize = usual_page_size }

data GroupSummary { first_account: Text, size: Int, trial: TrialView }
data Groups { groups: List<GroupSummary>, next: Text? }
Groups is Json { writes_null = true }

// Each group is listed under the id of its first sign-up.
fn list_groups(_: Staff<Text>, request: Request, wanted: Wanted) -> Groups {
  today = time.date(Clock.now())
  database.read(request, state => {
    var lister = groups.Lister(state)
    page = state.accounts.all().page(wanted.from, wanted.limit, (id, _) => {
      group = try lister.group_begun_by(id)
      trial = views.trial_view(group.trial, today)
      GroupSummary { first_account: id, size: group.members.size, trial }
    })

    Groups { groups: page.items, next: page.next }
  })
}

data WantedMembers is http.Query { from: Int = 0, limit: PageSize = usual_page_size }

fn show_group(_: Staff<Text>, request: Request, id: Str, wanted: WantedMembers) -> GroupView {
  today = time.date(Clock.now())
  database.read(request, state => {
    group = error.found(groups.group_of(state, id))
    views.group_view(state, group, today, wanted.from, wanted.limit)
  })
}

data NewExtension is Json {
  active_days: Days?,
  deadline: Date?,
  calendar_days: Days?,
  reason: Reason = "",
}

fn grant_extension(
  caller: Staff<Text>,
  request: Request,
  _: NothingElse,
  id: Str,
  new: NewExtension,
) -> Response {
  claim if succeeds {
    Database.write returned _
  } else {
    Database.write called
      or (new.active_days is none and new.deadline is none and new.calendar_days is none)
      or (new.deadline is not none and new.calendar_days is not none)
  }

  if new.active_days is none and new.deadline is none and new.calendar_days is none {
    fail error.bad_request("give active_days, calendar_days or a deadline", code: "empty_extension")
  }

  if new.deadline is not none and new.calendar_days is not none {
    fail error.bad_request("give calendar_days or a deadline, not both", code: "bad_deadline")
  }

  database.write(request, caller, (state, tx) => {
    claim if succeeds { is_saved_with(result) }
    claim succeeds
      == ((old state).accounts.row(id) is some(account)
        and account.extensions.size < 100
        and if new.deadline is some(day) {
          0 <= time.days_between(time.date(tx.now), day) <= 3_650
        })

    claim if succeeds {
      any extension: Extension {
        any Tx.new_id(_) returned fresh { extension.id == fresh }
          and extension.active_days == new.active_days
          and extension.deadline == new.deadline
          and extension.calendar_days == new.calendar_days
          and extension.reason == new.reason
          and extension.by == (old tx).user_id
          and extension.at == (old tx).now
          and outcome(old state, :grant_extension(id, extension)).matches(state, true)
      }
    }

    if not state.accounts.has(id) { fail error.not_found() }
    if new.deadline is some(day)
        and not (0 <= time.days_between(time.date(tx.now), day) <= max_days) {
      fail error.bad_request("the deadline is past, or over ten years away", code: "bad_deadline")
    }

    extension = Extension {
      id: tx.new_id(),
      active_days: new.active_days,
      deadline: new.deadline,
      calendar_days: new.calendar_days,
      reason: new.reason,
      by: tx.user_id,
      at: tx.now,
    }

    if not state.grant_extension(id, extension) {
      fail error.conflict("that account has too many extensions", code: "too_many_extensions")
    }

    // The date is found in the change, so that a keyed retry gets the same one.
    Created(views.extension_view(extension, deadline_to_tell(state, id, extension))).respond()
  })
}

// Other writers wait while this runs, so it only looks for the group if it has to.
fn deadline_to_tell(state: State, id: Str, extension: Extension) -> Date? {
  if extension.calendar_days is none { return extension.deadline }
  group = groups.group_of(state, id) else panic("the account has just been granted an extension")
  group.trial.deadline_given_by(extension)
}

fn withdraw_extension(
  caller: Staff<Text>,
  request: Request,
  _: NothingElse,
  id: Str,
  extension_id: Str,
) -> Response {
  claim if succeeds { Database.write returned _ } else { Database.write called }

  database.write(request, caller, (state, _) => {
    claim if succeeds { is_saved_with(result) }
    claim outcome(old state, :withdraw_extension(id, extension_id)).matches(state, succeeds)

    if not state.withdraw_extension(id, extension_id) { fail error.not_found() }
    http.empty(204)
  })
}
