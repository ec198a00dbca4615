// Marking labels as public. Domains and payment methods have the same three routes, whose handlers
// only say which kind is meant.
part of sales

// A label goes in the body, since it may have characters that a URL would change.
data Domain is Json { domain: Label }
data Payment is Json { payment: Label }

fn mark_domain(caller: Staff<Text>, request: Request, _: NothingElse, body: Domain) -> Response {
  claim mark(kind: :domain, label: body.domain) called
  claim if succeeds { Database.write returned _ }

  mark(caller, request, :domain, body.domain)
}

fn mark_payment(caller: Staff<Text>, request: Request, _: NothingElse, body: Payment) -> Response {
  claim mark(kind: :payment, label: body.payment) called
  claim if succeeds { Database.write returned _ }

  mark(caller, request, :payment, body.payment)
}

fn mark(caller: Staff<Text>, request: Request, kind: LabelKind, label: Str) -> Response {
  claim if succeeds { Database.write returned _ } else { Database.write called }

  database.write(request, caller, (state, tx) => {
    claim if succeeds { is_saved_with(result) }
    claim outcome(old state, :mark_public(kind, label, Marking { by: tx.user_id, at: tx.now }))
      .matches(state, succeeds)

    state.mark_public(kind, label, Marking { by: tx.user_id, at: tx.now })
    http.empty(204)
  })
}

fn unmark_domain(caller: Staff<Text>, request: Request, _: NothingElse, body: Domain) -> Response {
  claim unmark(kind: :domain, label: body.domain) called
  claim if succeeds { Database.write returned _ }

  unmark(caller, request, :domain, body.domain)
}

fn unmark_payment(
  caller: Staff<Text>,
  request: Request,
  _: NothingElse,
  body: Payment,
) -> Response {
  claim unmark(kind: :payment, label: body.payment) called
  claim if succeeds { Database.write returned _ }

  unmark(caller, request, :payment, body.payment)
}

fn unmark(caller: Staff<Text>, request: Request, kind: LabelKind, label: Str) -> Response {
  claim if succeeds { Database.write returned _ } else { Database.write called }

  database.write(request, caller, (state, _) => {
    claim if succeeds { is_saved_with(result) }
    claim outcome(old state, :unmark_public(kind, label)).matches(state, succeeds)

    if not state.unmark_public(kind, label) { fail error.not_found() }
    http.empty(204)
  })
}

fn list_domains(_: Staff<Text>, request: Request, wanted: Wanted) -> RawJson {
  list_marks(request, :domain, wanted)
}

fn list_payments(_: Staff<Text>, request: Request, wanted: Wanted) -> RawJson {
  list_marks(request, :payment, wanted)
}

// The reply's fields are named for the kind, as in {"domains": [{"domain": …}], "next": null}.
fn list_marks(request: Request, kind: LabelKind, wanted: Wanted) -> RawJson {
  database.read(request, state => {
    marks = state.markings(kind).all()
    page = marks.page(wanted.from, wanted.limit, (label, marking) => some((label, marking)))
    items = page.items.map(((label, marking)) => {
      json.object().put(kind.name, label).put("by", marking.by).put("at", marking.at).finish_raw()
    })

    json.object().put("{kind.name}s", items).put("next", page.next).finish_raw()
  })
}
