// The stored data, the changes that are made to it, and the rules that every change has to pass.
import time { Date }
import server/saved_state { Tx }
import server/store
import ./access { sales_role }
import ./account { Account, AccountId, Label, LabelKind, Terms }

pub data Marking { by: Text, at: Moment }

pub type State {
  pub accounts: store.Table<Text, Account, store.InMemory, ByLabel> = store.Table(),
  pub public_domains: store.Table<Text, Marking> = store.Table(),
}

pub State is store.Tables

pub const database = saved_state.Database<State>.new()

pub data ByLabel { domain: store.Index<Text>, payment: store.Index<Text> }

ByLabel is store.Indexes<Text, Account> {
  fn add_keys(edit self, _id: Text, account: Account) {
    if account.domain is some(label) { @domain.add(label) }
    if account.payment is some(label) { @payment.add(label) }
  }
}

// The ids of the accounts that have this label.
pub fn State.holders(self, kind: LabelKind, label: Str) -> List<Text> {
  match kind {
    :domain => @accounts.all_with_key(it => it.domain, label).keys()
    :payment => @accounts.all_with_key(it => it.payment, label).keys()
  }
}

// Returns false if the id is taken.
pub fn State.sign_up(
  edit self,
  id: AccountId,
  domain: Label?,
  payment: Label?,
  terms: Terms,
  today: Date,
) -> Bool {
  if @accounts.has(id) { return false }
  number = @accounts.size() + 1
  @accounts.insert(id, Account { number, signed_up: today, terms, domain, payment })
  true
}

pub State is saved_state.Stored {
  fn rules(before: State, after: State, edit tx: Tx) {
    State { accounts, public_domains } = after

    start_is_fixed = accounts.all_changes(before.accounts, (_, old_row, new_row) => {
      was = old_row else return true
      now = new_row else return false
      now.number == was.number and now.signed_up == was.signed_up and now.terms == was.terms
    })

    kept_start = tx.keeps_rule("a sign-up is never removed or started again", start_is_fixed)
    proved require kept_start

    days_are_kept = accounts.all_changes(before.accounts, (_, old_row, new_row) => {
      was = old_row else return true
      now = new_row else return false
      was.active_days.all(day => now.active_days.has(day))
    })

    kept_days = tx.keeps_rule("a day of use is never forgotten", days_are_kept)
    proved require kept_days

    is_sales = tx.role >= sales_role
    marked_by_sales = public_domains.all_changes(before.public_domains, (_, _, _) => is_sales)
    tx.guard_rule("only sales can say which domains are public", marked_by_sales)

    extended_by_sales = accounts.all_changes(before.accounts, (_, old_row, new_row) => {
      now = new_row else return true
      is_sales
        or if old_row is some(was) {
          now.extensions == was.extensions
        } else {
          now.extensions.is_empty()
        }
    })

    tx.guard_rule("only sales can grant or withdraw an extension", extended_by_sales)
  }
}
