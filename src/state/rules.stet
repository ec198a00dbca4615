// The rules that every change has to pass. Each is checked as the server runs, and is also proved
// of every route.
part of state

pub State is saved_state.Stored {
  fn rules(before: State, after: State, edit tx: Tx) {
    State { accounts, public_domains, public_payments, cuts, added_labels } = after

    start_is_fixed = accounts.all_changes(before.accounts, (_, old_row, new_row) => {
      was = old_row else return true
      now = new_row else return false
      now.number == was.number and now.signed_up == was.signed_up and now.terms == was.terms
    })

    kept_start = tx.keeps_rule("a sign-up is never removed or started again", start_is_fixed)
    proved require kept_start

    newcomers_come_last = accounts.all_changes(before.accounts, (_, old_row, new_row) => {
      (none, some(now)) = (old_row, new_row) else return true
      now.number > before.accounts.size()
    })

    kept_order = tx.keeps_rule("a new sign-up comes after all the others", newcomers_come_last)
    proved require kept_order
    if not tx.skips_proof {
      proved require if before.is_numbered_in_order() { after.is_numbered_in_order() }
    }

    days_are_kept = accounts.all_changes(before.accounts, (_, old_row, new_row) => {
      was = old_row else return true
      now = new_row else return false
      was.active_days.all(day => now.active_days.has(day))
    })

    kept_days = tx.keeps_rule("a day of use is never forgotten", days_are_kept)
    proved require kept_days

    // By these two rules, a label only moves between an account and the record of its cut.
    labels_are_kept = accounts.all_changes(before.accounts, (id, old_row, new_row) => {
      (some(was), some(now)) = (old_row, new_row) else return true
      LabelKind.all.all(kind => match (was.label(kind), now.label(kind)) {
        (some(label), none) => after.cut_label(id, kind) == label
        (none, some(label)) => {
          before.cut_label(id, kind) == label and after.cut_label(id, kind) is none
        }
        (old_label, new_label) => old_label == new_label
      })
    })

    kept_labels = tx.keeps_rule("a label only changes by being cut or restored", labels_are_kept)
    proved require kept_labels

    cuts_are_kept = cuts.all_changes(before.cuts, ((id, link), old_row, new_row) => {
      (some(was), some(now)) = (before.accounts.get(id), accounts.get(id)) else return false
      LabelKind.all.any(
        kind => kind.name == link and match (old_row, new_row) {
          (none, some(cut)) => was.label(kind) == cut.label and now.label(kind) is none
          (some(cut), none) => now.label(kind) == cut.label
          else => false
        }
      )
    })
      and added_labels.all_changes(before.added_labels, (_, old_row, new_row) => {
        (some(was), some(now)) = (old_row?.cut, new_row?.cut) else return true
        now == was
      })

    kept_cuts = tx.keeps_rule("a cut is on record until it's restored", cuts_are_kept)
    proved require kept_cuts

    added_are_kept = added_labels.all_changes(before.added_labels, (_, old_row, new_row) => {
      was = old_row else return true
      new_row is some(now) and now.number == was.number and now.added == was.added
    })

    kept_added = tx.keeps_rule("an added label is never lost, moved or dated again", added_are_kept)
    proved require kept_added

    // A second copy of a label would still link once the first was cut.
    added_are_new = added_labels.all_changes(
      before.added_labels,
      ((id, link, label), old_row, _) => {
        old_row is not none
          or (accounts.has(id)
            and LabelKind.all.any(
              kind => kind.name == link and after.sign_up_label(id, kind) != label
            ))
      },
    )

    kept_added_new = tx.keeps_rule("an account is given each label only once", added_are_new)
    proved require kept_added_new
    if not tx.skips_proof {
      proved require if before.has_each_label_once() { after.has_each_label_once() }
    }

    // A rule can't see the request, so which one goes is left to `withdraw_extension`'s claims.
    extensions_are_kept = accounts.all_changes(before.accounts, (_, old_row, new_row) => {
      (some(was), some(now)) = (old_row, new_row) else return true
      now.extensions.first_items(was.extensions.size) == was.extensions or is_withdrawal(was, now)
    })

    kept_extensions = tx.keeps_rule("an extension stands until it's withdrawn", extensions_are_kept)
    proved require kept_extensions

    is_sales = tx.role >= sales_role
    marked_by_sales = public_domains.all_changes(before.public_domains, (_, _, _) => is_sales)
    kept_marked_by_sales =
      tx.keeps_rule("only sales can say which domains are public", marked_by_sales)
    proved require kept_marked_by_sales

    payments_marked_by_sales =
      public_payments.all_changes(before.public_payments, (_, _, _) => is_sales)
    kept_payments_marked_by_sales =
      tx.keeps_rule("only sales can say which payment methods are public", payments_marked_by_sales)
    proved require kept_payments_marked_by_sales

    extended_by_sales = accounts.all_changes(before.accounts, (_, old_row, new_row) => {
      now = new_row else return true
      is_sales
        or if old_row is some(was) {
          now.extensions == was.extensions
        } else {
          now.extensions.is_empty()
        }
    })

    kept_extended_by_sales =
      tx.keeps_rule("only sales can grant or withdraw an extension", extended_by_sales)
    proved require kept_extended_by_sales

    cut_by_sales = cuts.all_changes(before.cuts, (_, _, _) => is_sales)
      and accounts.all_changes(before.accounts, (_, old_row, new_row) => {
        (some(was), some(now)) = (old_row, new_row) else return true
        is_sales or (now.domain == was.domain and now.payment == was.payment)
      })
      and added_labels.all_changes(before.added_labels, (_, old_row, new_row) => {
        is_sales or new_row?.cut == old_row?.cut
      })

    kept_cut_by_sales = tx.keeps_rule("only sales can cut or restore a link", cut_by_sales)
    proved require kept_cut_by_sales
  }
}

// Whether one extension has gone, and the account is otherwise as it was.
fn is_withdrawal(was: Account, now: Account) -> Bool {
  now == Account { ..was, extensions: now.extensions } and any at in 0..was.extensions.size {
    now.extensions == was.extensions[..at] + was.extensions[at + 1..]
  }
}
