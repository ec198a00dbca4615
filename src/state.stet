// The stored data, the changes that are made to it, and the rules that every change has to pass.
import time { Date }
import server/saved_state { Tx }
import server/store
import ./access { sales_role }
import ./account { Account, AccountId, Label, LabelKind, Reason, Terms }

pub data Marking { by: Text, at: Moment }

pub data Cut { label: Label, reason: Reason, by: Text, at: Moment }

pub type State {
  pub accounts: store.Table<Text, Account, store.InMemory, ByLabel> = store.Table(),
  pub public_domains: store.Table<Text, Marking> = store.Table(),

  // By account and kind of label. These are only shown and undone: no group or trial reads them.
  pub cuts: store.Table<(Text, Text), Cut> = store.Table(),
}

pub State is store.Tables

pub const database = saved_state.Database<State>.new()

pub data ByLabel { domain: store.Index<Text>, payment: store.Index<Text> }

ByLabel is store.Indexes<Text, Account> {
  fn add_keys(edit self, _id: Text, account: Account) {
    if account.domain is some(label) { @domain.add(label) }
    if account.payment is some(label) { @payment.add(label) }
  }
}

// The ids of the accounts that have this label.
pub fn State.holders(self, kind: LabelKind, label: Str) -> List<Text> {
  claim every id: Text {
    result.has(id) == (@accounts.row(id) is some(account) and account.label(kind) == label)
  }

  match kind {
    :domain => @accounts.all_with_key(it => it.domain, label).keys()
    :payment => @accounts.all_with_key(it => it.payment, label).keys()
  }
}

// Returns false if the id is taken.
pub fn State.sign_up(
  edit self,
  id: AccountId,
  domain: Label?,
  payment: Label?,
  terms: Terms,
  today: Date,
) -> Bool {
  claim result == ((old @accounts).row(id) is none)
  claim if result {
    @accounts.row(id)
      == Account { number: (old @accounts).size() + 1, signed_up: today, terms, domain, payment }
  }

  claim @accounts.differs_only_at(old @accounts, id)

  if @accounts.has(id) { return false }
  number = @accounts.size() + 1
  @accounts.insert(id, Account { number, signed_up: today, terms, domain, payment })
  true
}

// Takes a label from an account, which is left just as if it had signed up without it. Returns
// false if there's no such account, or it has no such label.
pub fn State.cut_link(
  edit self,
  id: Str,
  kind: LabelKind,
  reason: Reason,
  by: Str,
  at: Moment,
) -> Bool {
  claim result == ((old @accounts).row(id) is some(was) and was.label(kind) is not none)
  claim if (old @accounts).row(id) is some(was) {
    @accounts.row(id) is some(now)
      and now == match kind {
        :domain => Account { ..was, domain: none }
        :payment => Account { ..was, payment: none }
      }
  }

  claim @accounts.differs_only_at(old @accounts, id)
  claim identical(@public_domains, old @public_domains)

  var account = @accounts.get(id) else return false
  label = account.label(kind) else return false
  @cuts.put((id, kind.name), Cut { label, reason, by, at })
  account.set_label(kind, none)
  @accounts.put(id, account)
  true
}

// Gives an account back a label that was cut. Returns false if there's no such cut.
pub fn State.restore_link(edit self, id: Str, kind: LabelKind) -> Bool {
  cut = @cuts.get((id, kind.name)) else return false
  var account = @accounts.get(id) else panic("an account is never removed")
  account.set_label(kind, cut.label)
  @accounts.put(id, account)
  @cuts.remove((id, kind.name))
  true
}

pub State is saved_state.Stored {
  fn rules(before: State, after: State, edit tx: Tx) {
    State { accounts, public_domains, cuts } = after

    start_is_fixed = accounts.all_changes(before.accounts, (_, old_row, new_row) => {
      was = old_row else return true
      now = new_row else return false
      now.number == was.number and now.signed_up == was.signed_up and now.terms == was.terms
    })

    kept_start = tx.keeps_rule("a sign-up is never removed or started again", start_is_fixed)
    proved require kept_start

    days_are_kept = accounts.all_changes(before.accounts, (_, old_row, new_row) => {
      was = old_row else return true
      now = new_row else return false
      was.active_days.all(day => now.active_days.has(day))
    })

    kept_days = tx.keeps_rule("a day of use is never forgotten", days_are_kept)
    proved require kept_days

    is_sales = tx.role >= sales_role
    marked_by_sales = public_domains.all_changes(before.public_domains, (_, _, _) => is_sales)
    tx.guard_rule("only sales can say which domains are public", marked_by_sales)

    extended_by_sales = accounts.all_changes(before.accounts, (_, old_row, new_row) => {
      now = new_row else return true
      is_sales
        or if old_row is some(was) {
          now.extensions == was.extensions
        } else {
          now.extensions.is_empty()
        }
    })

    tx.guard_rule("only sales can grant or withdraw an extension", extended_by_sales)

    cut_by_sales = cuts.all_changes(before.cuts, (_, _, _) => is_sales)
      and accounts.all_changes(before.accounts, (_, old_row, new_row) => {
        (some(was), some(now)) = (old_row, new_row) else return true
        is_sales or (now.domain == was.domain and now.payment == was.payment)
      })

    tx.guard_rule("only sales can cut or restore a link", cut_by_sales)
  }
}
