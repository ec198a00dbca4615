// The rules that every change has to pass. Each is checked as the server runs, and is also proved
// of every route. They read only the rows that changed.
part of state

pub State is saved_state.Stored {
  fn rules(before: State, after: State, edit tx: Tx) {
    kept_start =
      tx.keeps_rule("a sign-up is never removed or started again", starts_are_fixed(before, after))
    proved require kept_start

    kept_order =
      tx.keeps_rule("a new sign-up comes after all the others", newcomers_come_last(before, after))
    proved require kept_order

    kept_days = tx.keeps_rule("a day of use is never forgotten", days_are_kept(before, after))
    proved require kept_days

    kept_labels =
      tx.keeps_rule("a label only changes by being cut or restored", labels_are_kept(before, after))
    proved require kept_labels

    kept_cuts =
      tx.keeps_rule("a cut is on record until it's restored", cuts_are_kept(before, after))
    proved require kept_cuts

    kept_added = tx.keeps_rule(
      "an added label is never lost, moved or dated again",
      added_labels_are_kept(before, after),
    )
    proved require kept_added

    kept_added_new =
      tx.keeps_rule("an account is given each label only once", added_labels_are_new(before, after))
    proved require kept_added_new

    kept_extensions =
      tx.keeps_rule("an extension stands until it's withdrawn", extensions_are_kept(before, after))
    proved require kept_extensions

    is_sales = tx.role >= sales_role
    sales_mark_domains = tx.keeps_rule(
      "only sales can say which domains are public",
      after.public_domains.all_changes(before.public_domains, (_, _, _) => is_sales),
    )
    proved require sales_mark_domains

    sales_mark_payments = tx.keeps_rule(
      "only sales can say which payment methods are public",
      after.public_payments.all_changes(before.public_payments, (_, _, _) => is_sales),
    )
    proved require sales_mark_payments

    sales_extend = tx.keeps_rule(
      "only sales can grant or withdraw an extension",
      is_sales or extensions_are_unchanged(before, after),
    )
    proved require sales_extend

    sales_cut = tx.keeps_rule(
      "only sales can cut or restore a link",
      is_sales or cuts_are_unchanged(before, after),
    )
    proved require sales_cut

    // Other proofs rest on these two, which are true of empty data. They're never run.
    if not tx.skips_proof {
      proved require if before.is_numbered_in_order() { after.is_numbered_in_order() }
      proved require if before.has_each_label_once() { after.has_each_label_once() }
    }
  }
}

fn starts_are_fixed(before: State, after: State) -> Bool {
  after.accounts.all_changes(before.accounts, (_, old_row, new_row) => {
    was = old_row else return true
    now = new_row else return false
    now.number == was.number and now.signed_up == was.signed_up and now.terms == was.terms
  })
}

fn newcomers_come_last(before: State, after: State) -> Bool {
  after.accounts.all_changes(before.accounts, (_, old_row, new_row) => {
    (none, some(now)) = (old_row, new_row) else return true
    now.number > before.accounts.size()
  })
}

fn days_are_kept(before: State, after: State) -> Bool {
  after.accounts.all_changes(before.accounts, (_, old_row, new_row) => {
    was = old_row else return true
    now = new_row else return false
    was.active_days.all(day => now.active_days.has(day))
  })
}

// By this rule and the next, a sign-up's label only moves between its account and its cut.
fn labels_are_kept(before: State, after: State) -> Bool {
  after.accounts.all_changes(before.accounts, (id, old_row, new_row) => {
    (some(was), some(now)) = (old_row, new_row) else return true
    LabelKind.all.all(kind => match (was.label(kind), now.label(kind)) {
      (some(label), none) => after.label_kept_in_cut(id, kind) == label
      (none, some(label)) => {
        before.label_kept_in_cut(id, kind) == label and after.label_kept_in_cut(id, kind) is none
      }
      (old_label, new_label) => old_label == new_label
    })
  })
}

fn cuts_are_kept(before: State, after: State) -> Bool {
  of_sign_ups = after.cuts.all_changes(before.cuts, ((id, kind_name), old_row, new_row) => {
    (some(was), some(now)) = (before.accounts.get(id), after.accounts.get(id)) else return false
    LabelKind.all.any(
      kind => kind.name == kind_name and match (old_row, new_row) {
        (none, some(cut)) => was.label(kind) == cut.label and now.label(kind) is none
        (some(cut), none) => now.label(kind) == cut.label
        else => false
      }
    )
  })

  of_sign_ups and after.added_labels.all_changes(before.added_labels, (_, old_row, new_row) => {
    (some(was), some(now)) = (old_row?.cut, new_row?.cut) else return true
    now == was
  })
}

fn added_labels_are_kept(before: State, after: State) -> Bool {
  after.added_labels.all_changes(before.added_labels, (_, old_row, new_row) => {
    was = old_row else return true
    new_row is some(now) and now.number == was.number and now.added == was.added
  })
}

// A second copy of a label would still link once the first was cut.
fn added_labels_are_new(before: State, after: State) -> Bool {
  after.added_labels.all_changes(before.added_labels, ((id, kind_name, label), old_row, _) => {
    if old_row is not none { return true }
    after.accounts.has(id)
      and LabelKind.all.any(
        kind => kind.name == kind_name and after.sign_up_label(id, kind) != label
      )
  })
}

// A rule can't see the request, so which one goes is left to `withdraw_extension`'s claims.
fn extensions_are_kept(before: State, after: State) -> Bool {
  after.accounts.all_changes(before.accounts, (_, old_row, new_row) => {
    (some(was), some(now)) = (old_row, new_row) else return true
    now.extensions.first_items(was.extensions.size) == was.extensions or is_withdrawal(was, now)
  })
}

// Whether one extension has gone, and the account is otherwise as it was.
fn is_withdrawal(was: Account, now: Account) -> Bool {
  now == Account { ..was, extensions: now.extensions } and any at in 0..was.extensions.size {
    now.extensions == was.extensions[..at] + was.extensions[at + 1..]
  }
}

fn extensions_are_unchanged(before: State, after: State) -> Bool {
  after.accounts.all_changes(before.accounts, (_, old_row, new_row) => {
    now = new_row else return true
    if old_row is some(was) { now.extensions == was.extensions } else { now.extensions.is_empty() }
  })
}

fn cuts_are_unchanged(before: State, after: State) -> Bool {
  after.cuts.all_changes(before.cuts, (_, _, _) => false)
    and after.accounts.all_changes(before.accounts, (_, old_row, new_row) => {
      (some(was), some(now)) = (old_row, new_row) else return true
      now.domain == was.domain and now.payment == was.payment
    })
    and after.added_labels.all_changes(before.added_labels, (_, old_row, new_row) => {
      new_row?.cut == old_row?.cut
    })
}
