// Marking labels as public. Domains and payment methods have the same three routes, whose handlers
// only say which kind is meant.
part of sales

// A label goes in the body, since it may have characters that a URL would change.
data Domain is Json { domain: Label }
data Payment is Json { payment: Label }

fn mark_domain(caller: Staff<Text>, request: Request, _: NothingElse, body: Domain) -> Response {
  claim mark(kind: :domain, label: body.domain) called
  claim if succeeds { Database.write returned _ }

  mark(caller, request, :domain, body.domain)
}

fn mark_payment(caller: Staff<Text>, request: Request, _: NothingElse, body: Payment) -> Response {
  claim mark(kind: :payment, label: body.payment) called
  claim if succeeds { Database.write returned _ }

  mark(caller, request, :payment, body.payment)
}

fn mark(caller: Staff<Text>, request: Request, kind: LabelKind, label: Str) -> Response {
  claim if succeeds { Database.write returned _ } else { Database.write called }

  database.write(request, caller, (state, tx) => {
    claim if succeeds { is_saved_with(result) }
    claim outcome(old state, :mark_public(kind, label, Marking { by: tx.user_id, at: tx.now }))
      .matches(state, succeeds)

    state.mark_public(kind, label, Marking { by: tx.user_id, at: tx.now })
    http.empty(204)
  })
}

fn unmark_domain(caller: Staff<Text>, request: Request, _: NothingElse, body: Domain) -> Response {
  claim unmark(kind: :domain, label: body.domain) called
  claim if succeeds { Database.write returned _ }

  unmark(caller, request, :domain, body.domain)
}

fn unmark_payment(
  caller: Staff<Text>,
  request: Request,
  _: NothingElse,
  body: Payment,
) -> Response {
  claim unmark(kind: :payment, label: body.payment) called
  claim if succeeds { Database.write returned _ }

  unmark(caller, request, :payment, body.payment)
}

fn unmark(caller: Staff<Text>, request: Request, kind: LabelKind, label: Str) -> Response {
  claim if succeeds { Database.write returned _ } else { Database.write called }

  database.write(request, caller, (state, _) => {
    claim if succeeds { is_saved_with(result) }
    claim outcome(old state, :unmark_public(kind, label)).matches(state, succeeds)

    if not state.unmark_public(kind, label) { fail error.not_found() }
    http.empty(204)
  })
}

fn list_domains(_: Staff<Text>, request: Request, wanted: Wanted) -> RawJson {
  list_marks(request, :domain, wanted)
}

fn list_payments(_: Staff<Text>, request: Request, wanted: Wanted) -> RawJson {
  list_marks(request, :payment, wanted)
}

// A mark has a `domain` or a `payment`, and its JSON leaves the other out.
data Mark is Json { domain: Text? = none, payment: Text? = none, by: Text, at: Moment }

// The list is named for its kind, as "domains" or "payments".
fn list_marks(request: Request, kind: LabelKind, wanted: Wanted) -> RawJson {
  database.read(request, state => {
    page = state.markings(kind).all().page<Mark>(wanted.from, wanted.limit, (label, marking) => {
      match kind {
        :domain => Mark { domain: label, by: marking.by, at: marking.at }
        :payment => Mark { payment: label, by: marking.by, at: marking.at }
      }
    })

    json.object().put("{kind.name}s", page.items).put("next", page.next).finish_raw()
  })
}
