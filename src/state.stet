// The stored tables. The parts in state/ have the writes to them, and the rules that those pass.
part state/accounts, state/labels, state/cuts, state/marks, state/rules

import time { Date }
import server/saved_state { Tx }
import server/store
import ./access { sales_role }
import ./account { Account, AccountId, Extension, Label, LabelKind, Link, Reason, Terms }

// Only this module can edit the tables, so every write is one of its methods. Their claims say just
// what each one changes.
pub type State {
  pub readonly accounts: store.Table<Text, Account, store.InMemory, ByLabel> = store.Table(),
  pub readonly public_domains: store.Table<Text, Marking> = store.Table(),
  pub readonly public_payments: store.Table<Text, Marking> = store.Table(),

  // state/labels.stet explains these two. Both are keyed by an account's id and a kind's name, and
  // the second by a label too.
  pub readonly cuts: store.Table<(Text, Text), Cut> = store.Table(),
  pub readonly added_labels: store.Table<(Text, Text, Text), AddedLabel, store.InMemory, ByLink> =
    store.Table(),
}

pub State is store.Tables

pub fn State.new() -> State {
  claim result.is_numbered_in_order()
  claim result.has_each_label_once()

  State {}
}

pub const database = saved_state.Database<State>.new()

// These are all that a group or a trial may depend on.
pub spec fn State.has_same_facts(self, other: State) -> Bool {
  every id: Text {
    unlabeled(@accounts.row(id)) == unlabeled(other.accounts.row(id))
  }
    and every id: Text {
      every link: Link { @holds(id, link) == other.holds(id, link) }
    }
    and every domain: Text {
      @public_domains.row(domain) == other.public_domains.row(domain)
    }
    and every payment: Text {
      @public_payments.row(payment) == other.public_payments.row(payment)
    }
}

pub spec fn unlabeled(row: Account?) -> Account? {
  account = row else return none
  Account { ..account, domain: none, payment: none }
}
