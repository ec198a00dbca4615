// The routes that only sales staff may call.
part sales/marks

import error
import json { Json, RawJson }
import time { Date }
import server/http { Created, Reply, Request, Response, Staff }
import server/saved_state { Database, Tx }
import server/verbs { Verbs }
import ./account { Days, Extension, Label, LabelKind, Reason, max_days }
import ./groups
import ./history { is_saved_with, outcome }
import ./leftovers { NothingElse }
import ./state { database, Marking, State }
import ./views { GroupView, PageSize, TrialView, usual_page_size }

pub fn add_routes(edit router: http.Router<Text>) {
  router.read("GET /groups", list_groups)
  router.read("GET /accounts/:id/group", show_group)
  router.write("POST /accounts/:id/cuts", cut_link)
  router.write("POST /accounts/:id/cuts/remove", remove_cut)
  router.write("DELETE /accounts/:id/cuts/:link", restore_link)
  router.write("POST /accounts/:id/extensions", grant_extension)
  router.write("DELETE /accounts/:id/extensions/:extension_id", withdraw_extension)
  router.read("GET /public-domains", list_domains)
  router.write("POST /public-domains", mark_domain)
  router.write("POST /public-domains/remove", unmark_domain)
  router.read("GET /public-payments", list_payments)
  router.write("POST /public-payments", mark_payment)
  router.write("POST /public-payments/remove", unmark_payment)
}

data Wanted is http.Query { from: Text = "", limit: PageSize = usual_page_size }

data GroupSummary { first_account: Text, size: Int, trial: TrialView }
data Groups { groups: List<GroupSummary>, next: Text? }
Groups is Json { writes_null = true }

// Each group is listed under the id of its first sign-up.
fn list_groups(_: Staff<Text>, request: Request, wanted: Wanted) -> Groups {
  today = time.date(Clock.now())
  database.read(request, state => {
    var lister = groups.Lister(state)
    page = state.accounts.all().page(wanted.from, wanted.limit, (id, _) => {
      group = try lister.group_begun_by(id)
      trial = views.trial_view(group.trial, today)
      GroupSummary { first_account: id, size: group.members.size, trial }
    })

    Groups { groups: page.items, next: page.next }
  })
}

data WantedMembers is http.Query { from: Int = 0, limit: PageSize = usual_page_size }

fn show_group(_: Staff<Text>, request: Request, id: Str, wanted: WantedMembers) -> GroupView {
  today = time.date(Clock.now())
  database.read(request, state => {
    group = error.found(groups.group_of(state, id))
    views.group_view(state, group, today, wanted.from, wanted.limit)
  })
}

data NewCut is Json { link: LabelKind, label: Label?, reason: Reason = "" }
data Sides is Json { groups: List<GroupView> }

fn cut_link(caller: Staff<Text>, request: Request, _: NothingElse, id: Str, new: NewCut) -> Sides {
  claim if succeeds { Database.write returned _ } else { Database.write called }

  _ = database.write(request, caller, (state, tx) => {
    claim if succeeds { is_saved_with(result) }
    claim outcome(old state, :cut_link(id, new.link, new.label, new.reason, tx.user_id, tx.now))
      .matches(state, succeeds)

    if not state.accounts.has(id) { fail error.not_found() }
    if not state.cut_link(id, new.link, new.label, new.reason, tx.user_id, tx.now) {
      fail error.conflict("that account has no such label", code: "no_such_link")
    }

    http.empty(204)
  })

  // The groups are found after the change, so that a large one doesn't hold up other writers. If
  // this read fails, the caller can safely send the same cut again.
  today = time.date(Clock.now())
  database.read(request, state => {
    link = state.link_meant(id, new.link, new.label) else panic("a label is never lost")
    sides = groups.sides_of_cut(state, id, link)
    Sides { groups: sides.map(group => views.group_view(state, group, today)) }
  })
}

data NamedCut is Json { link: LabelKind, label: Label }

fn remove_cut(
  caller: Staff<Text>,
  request: Request,
  _: NothingElse,
  id: Str,
  named: NamedCut,
) -> Response {
  claim if succeeds { Database.write returned _ } else { Database.write called }

  database.write(request, caller, (state, _) => {
    claim if succeeds { is_saved_with(result) }
    claim outcome(old state, :restore_link(id, named.link, named.label)).matches(state, succeeds)

    if not state.restore_link(id, named.link, named.label) { fail error.not_found() }
    http.empty(204)
  })
}

// Restores only the label that came with the sign-up.
fn restore_link(
  caller: Staff<Text>,
  request: Request,
  _: NothingElse,
  id: Str,
  link: LabelKind,
) -> Response {
  claim if succeeds { Database.write returned _ } else { Database.write called }

  database.write(request, caller, (state, _) => {
    claim if succeeds { is_saved_with(result) }
    claim outcome(old state, :restore_link(id, link, none)).matches(state, succeeds)

    if not state.restore_link(id, link, none) { fail error.not_found() }
    http.empty(204)
  })
}

data NewExtension is Json {
  active_days: Days?,
  deadline: Date?,
  calendar_days: Days?,
  reason: Reason = "",
}

fn grant_extension(
  caller: Staff<Text>,
  request: Request,
  _: NothingElse,
  id: Str,
  new: NewExtension,
) -> Response {
  claim if succeeds {
    Database.write returned _
  } else {
    Database.write called
      or (new.active_days is none and new.deadline is none and new.calendar_days is none)
      or (new.deadline is not none and new.calendar_days is not none)
  }

  if new.active_days is none and new.deadline is none and new.calendar_days is none {
    fail error.bad_request("give active_days, calendar_days or a deadline", code: "empty_extension")
  }

  if new.deadline is not none and new.calendar_days is not none {
    fail error.bad_request("give calendar_days or a deadline, not both", code: "bad_deadline")
  }

  database.write(request, caller, (state, tx) => {
    claim if succeeds { is_saved_with(result) }
    claim succeeds
      == ((old state).accounts.row(id) is some(account)
        and account.extensions.size < 100
        and if new.deadline is some(day) {
          0 <= time.days_between(time.date(tx.now), day) <= 3_650
        })

    claim if succeeds {
      any extension: Extension {
        any Tx.new_id(_) returned fresh { extension.id == fresh }
          and extension.active_days == new.active_days
          and extension.deadline == new.deadline
          and extension.calendar_days == new.calendar_days
          and extension.reason == new.reason
          and extension.by == (old tx).user_id
          and extension.at == (old tx).now
          and outcome(old state, :grant_extension(id, extension)).matches(state, true)
      }
    }

    if not state.accounts.has(id) { fail error.not_found() }
    if new.deadline is some(day)
        and not (0 <= time.days_between(time.date(tx.now), day) <= max_days) {
      fail error.bad_request("the deadline is past, or over ten years away", code: "bad_deadline")
    }

    extension = Extension {
      id: tx.new_id(),
      active_days: new.active_days,
      deadline: new.deadline,
      calendar_days: new.calendar_days,
      reason: new.reason,
      by: tx.user_id,
      at: tx.now,
    }

    if not state.grant_extension(id, extension) {
      fail error.conflict("that account has too many extensions", code: "too_many_extensions")
    }

    // The date is found in the change, so that a keyed retry gets the same one.
    Created(views.extension_view(extension, deadline_to_tell(state, id, extension))).respond()
  })
}

// Other writers wait while this runs, so it only looks for the group if it has to.
fn deadline_to_tell(state: State, id: Str, extension: Extension) -> Date? {
  if extension.calendar_days is none { return extension.deadline }
  group = groups.group_of(state, id) else panic("the account has just been granted an extension")
  group.trial.deadline_given_by(extension)
}

fn withdraw_extension(
  caller: Staff<Text>,
  request: Request,
  _: NothingElse,
  id: Str,
  extension_id: Str,
) -> Response {
  claim if succeeds { Database.write returned _ } else { Database.write called }

  database.write(request, caller, (state, _) => {
    claim if succeeds { is_saved_with(result) }
    claim outcome(old state, :withdraw_extension(id, extension_id)).matches(state, succeeds)

    if not state.withdraw_extension(id, extension_id) { fail error.not_found() }
    http.empty(204)
  })
}
