// Cutting links and restoring them. Callers give a label's kind as its `link`.
part of sales

data NewCut { kind: LabelKind, label: Label?, reason: Reason = "" }
NewCut is Json { kind as "link" }

data Sides is Json { groups: List<GroupView> }

fn cut_link(caller: Staff<Text>, request: Request, _: NothingElse, id: Str, new: NewCut) -> Sides {
  claim if succeeds { Database.write returned _ } else { Database.write called }

  _ = database.write(request, caller, (state, tx) => {
    claim if succeeds { is_saved_with(result) }
    claim outcome(old state, :cut_link(id, new.kind, new.label, new.reason, tx.user_id, tx.now))
      .matches(state, succeeds)

    if not state.accounts.has(id) { fail error.not_found() }
    if not state.cut_link(id, new.kind, new.label, new.reason, tx.user_id, tx.now) {
      fail error.conflict("that account has no such label", code: "no_such_link")
    }

    http.empty(204)
  })

  // The groups are found after the change, so that a large one doesn't hold up other writers. If
  // this read fails, the caller can safely send the same cut again.
  today = time.date(Clock.now())
  database.read(request, state => {
    link = state.link_meant(id, new.kind, new.label) else panic("a label is never lost")
    sides = groups.sides_of_cut(state, id, link)
    Sides { groups: sides.map(group => views.group_view(state, group, today)) }
  })
}

data NamedLink { kind: LabelKind, label: Label }
NamedLink is Json { kind as "link" }

fn restore_named_link(
  caller: Staff<Text>,
  request: Request,
  _: NothingElse,
  id: Str,
  body: NamedLink,
) -> Response {
  claim restore(id: id, kind: body.kind, named: some(body.label)) called
  claim if succeeds { Database.write returned _ }

  restore(caller, request, id, body.kind, body.label)
}

fn restore_sign_up_link(
  caller: Staff<Text>,
  request: Request,
  _: NothingElse,
  id: Str,
  link: LabelKind,  // It has to have the name that the path gives it.
) -> Response {
  claim restore(id: id, kind: link, named: none) called
  claim if succeeds { Database.write returned _ }

  restore(caller, request, id, link, none)
}

fn restore(
  caller: Staff<Text>,
  request: Request,
  id: Str,
  kind: LabelKind,
  named: Label?,
) -> Response {
  claim if succeeds { Database.write returned _ } else { Database.write called }

  database.write(request, caller, (state, _) => {
    claim if succeeds { is_saved_with(result) }
    claim outcome(old state, :restore_link(id, kind, named)).matches(state, succeeds)

    if not state.restore_link(id, kind, named) { fail error.not_found() }
    http.empty(204)
  })
}
