// The routes that the product calls. Sales staff may call them too.
import error
import json { Json }
import settings
import time { Date }
import server/http { Created, Reply, Request, Response, SignedIn }
import server/saved_state { Database }
import server/verbs { Verbs }
import ./account { AccountId, BadDay, Label, Terms }
import ./groups
import ./history { is_saved_with, outcome }
import ./leftovers { NothingElse }
import ./state { database }
import ./views { TrialView }

pub fn add_routes(edit router: http.Router<Text>) {
  router.write("POST /accounts", sign_up)
  router.write("POST /accounts/:id/labels", add_labels)
  router.write("POST /accounts/:id/activity", report_use)
  router.read("GET /accounts/:id/trial", show_trial)
}

data SignUp is Json { id: AccountId, domain: Label?, payment: Label? }
data SignedUp is Json { id: Text, signed_up: Date }

fn sign_up(caller: SignedIn<Text>, request: Request, _: NothingElse, new: SignUp) -> Response {
  claim if succeeds { Database.write returned _ } else { Database.write called }

  terms: Terms = settings.Given<Terms>.get()
  database.write(request, caller, (state, tx) => {
    claim if succeeds { is_saved_with(result) }
    claim outcome(old state, :sign_up(new.id, new.domain, new.payment, terms, time.date(tx.now)))
      .matches(state, succeeds)

    today = time.date(tx.now)
    if not state.sign_up(new.id, new.domain, new.payment, terms, today) {
      fail error.conflict("that account has already signed up", code: "account_exists")
    }

    Created(SignedUp { id: new.id, signed_up: today }).respond()
  })
}

data NewLabels is Json { domain: Label?, payment: Label? }

fn add_labels(
  caller: SignedIn<Text>,
  request: Request,
  _: NothingElse,
  id: Str,
  new: NewLabels,
) -> Response {
  claim if succeeds {
    Database.write returned _
  } else {
    Database.write called or (new.domain is none and new.payment is none)
  }

  if new.domain is none and new.payment is none {
    fail error.bad_request("give a domain, a payment method or both", code: "no_labels")
  }

  database.write(request, caller, (state, tx) => {
    claim if succeeds { is_saved_with(result) }
    claim outcome(old state, :add_labels(id, new.domain, new.payment, time.date(tx.now)))
      .matches(state, succeeds)

    if not state.add_labels(id, new.domain, new.payment, time.date(tx.now)) {
      fail error.not_found()
    }

    http.empty(204)
  })
}

data Activity is Json { day: Date? }  // A report that's late says which day it's for.

fn report_use(
  caller: SignedIn<Text>,
  request: Request,
  _: NothingElse,
  id: Str,
  activity: Activity,
) -> Response {
  claim if succeeds { Database.write returned _ } else { Database.write called }

  database.write(request, caller, (state, tx) => {
    claim if succeeds { is_saved_with(result) }
    claim outcome(
      old state,
      :record_use(id, activity.day else time.date(tx.now), time.date(tx.now)),
    ).matches(state, succeeds)

    today = time.date(tx.now)
    day = activity.day else today
    is_known = state.record_use(id, day, today) catch bad_day { fail refusal_of(bad_day) }
    if not is_known { fail error.not_found() }
    http.empty(204)
  })
}

fn refusal_of(bad_day: BadDay) -> error.Error {
  match bad_day {
    :before_sign_up => error.bad_request("the day is before the sign-up", code: "before_sign_up")
    :in_the_future => error.bad_request("the day hasn't begun in UTC", code: "in_the_future")
  }
}

fn show_trial(_: SignedIn<Text>, request: Request, id: Str) -> TrialView {
  today = time.date(Clock.now())
  database.read(request, state => {
    group = error.found(groups.group_of(state, id))
    views.trial_view(group.trial, today)
  })
}
