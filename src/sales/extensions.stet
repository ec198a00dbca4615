// Granting extensions, and withdrawing them.
part of sales

data NewExtension is Json {
  active_days: Days?,
  deadline: Date?,
  calendar_days: Days?,
  reason: Reason = "",
}

// Every reason to refuse a grant, in the order in which they're checked.
type Refusal = gives_nothing | two_deadlines | no_account | deadline_out_of_range | too_many

fn error_for(refusal: Refusal) -> error.Error {
  match refusal {
    :gives_nothing => {
      error.bad_request("give active_days, calendar_days or a deadline", code: "empty_extension")
    }
    :two_deadlines => {
      error.bad_request("give calendar_days or a deadline, not both", code: "bad_deadline")
    }
    :no_account => error.not_found()
    :deadline_out_of_range => {
      error.bad_request("the deadline is past, or over ten years away", code: "bad_deadline")
    }
    :too_many => error.conflict("that account has too many extensions", code: "too_many_extensions")
  }
}

fn grant_extension(
  caller: Staff<Text>,
  request: Request,
  _: NothingElse,
  id: Str,
  new: NewExtension,
) -> Response {
  claim if succeeds {
    Database.write returned _
  } else {
    Database.write called or has_bad_fields(new)
  }

  // This needs nothing that's stored, so it comes before even the idempotency key is looked at.
  check_fields(new)
  database.write(request, caller, (state, tx) => {
    claim if succeeds { is_saved_with(result) }
    claim succeeds == may_grant(old state, id, new, time.date(tx.now))
    claim if succeeds {
      any extension: Extension {
        any Tx.new_id(_) returned fresh { extension.id == fresh }
          and is_as_asked(extension, new, (old tx).user_id, (old tx).now)
          and outcome(old state, :grant_extension(id, extension)).matches(state, true)
      }
    }

    extension = store_grant(edit state, edit tx, id, new)

    // The date is found in the change, so that a keyed retry gets the same one.
    Created(views.extension_view(extension, deadline_to_tell(state, id, extension))).respond()
  })
}

fn check_fields(new: NewExtension) {
  match (new.active_days, new.deadline, new.calendar_days) {
    (none, none, none) => fail error_for(:gives_nothing)
    (_, some(_), some(_)) => fail error_for(:two_deadlines)
    else => {}
  }
}

fn store_grant(edit state: State, edit tx: Tx, id: Str, new: NewExtension) -> Extension {
  NewExtension { active_days, deadline, calendar_days, reason } = new
  if not state.accounts.has(id) { fail error_for(:no_account) }
  if deadline is some(day) and not (0 <= time.days_between(time.date(tx.now), day) <= max_days) {
    fail error_for(:deadline_out_of_range)
  }

  extension = Extension {
    id: tx.new_id(),
    active_days,
    deadline,
    calendar_days,
    reason,
    by: tx.user_id,
    at: tx.now,
  }

  if not state.grant_extension(id, extension) { fail error_for(:too_many) }
  extension
}

// Other writers wait while this runs, so it only looks for the group if it has to.
fn deadline_to_tell(state: State, id: Str, extension: Extension) -> Date? {
  if extension.calendar_days is none { return extension.deadline }
  group = groups.group_of(state, id) else panic("the account has just been granted an extension")
  group.trial.deadline_given_by(extension)
}

spec fn has_bad_fields(new: NewExtension) -> Bool {
  (new.active_days is none and new.deadline is none and new.calendar_days is none)
    or (new.deadline is not none and new.calendar_days is not none)
}

// The limits are spelled out as README.md gives them. If this used the code's `max_extensions` and
// `max_days`, a slip in one of those would change the claim too, and the proof would still pass.
spec fn may_grant(state: State, id: Str, new: NewExtension, today: Date) -> Bool {
  state.accounts.row(id) is some(account)
    and account.extensions.size < 100
    and if new.deadline is some(day) { 0 <= time.days_between(today, day) <= 3_650 }
}

spec fn is_as_asked(extension: Extension, new: NewExtension, by: Str, at: Moment) -> Bool {
  extension.active_days == new.active_days
    and extension.deadline == new.deadline
    and extension.calendar_days == new.calendar_days
    and extension.reason == new.reason
    and extension.by == by
    and extension.at == at
}

fn withdraw_extension(
  caller: Staff<Text>,
  request: Request,
  _: NothingElse,
  id: Str,
  extension_id: Str,
) -> Response {
  claim if succeeds { Database.write returned _ } else { Database.write called }

  database.write(request, caller, (state, _) => {
    claim if succeeds { is_saved_with(result) }
    claim outcome(old state, :withdraw_extension(id, extension_id)).matches(state, succeeds)

    if not state.withdraw_extension(id, extension_id) { fail error.not_found() }
    http.empty(204)
  })
}
