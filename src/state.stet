// The stored tables. The parts in state/ have the writes to them, and the rules that those pass.
part state/accounts, state/labels, state/cuts, state/marks, state/rules

import time { Date }
import server/saved_state { Tx }
import server/store
import ./access { sales_role }
import ./account { Account, AccountId, Extension, Label, LabelKind, Link, Reason, Terms }

// Only this module can edit the tables, so every write is one of its methods. Their claims say just
// what each one changes.
pub type State {
  pub readonly accounts: store.Table<Text, Account, store.InMemory, ByLabel> = store.Table(),
  pub readonly public_domains: store.Table<Text, Marking> = store.Table(),
  pub readonly public_payments: store.Table<Text, Marking> = store.Table(),

  // state/labels.stet explains these two. Both are keyed by an account's id and a kind's name, and
  // the second by a label too.
  pub readonly cuts: store.Table<(Text, Text), Cut> = store.Table(),
  pub readonly added_labels: store.Table<(Text, Text, Text), AddedLabel, store.InMemory, ByLink> =
    store.Table(),
}

pub State is store.Tables

pub fn State.new() -> State {
  claim result.is_numbered_in_order()
  claim result.has_each_label_once()

  State {}
}

pub const database = saved_state.Database<State>.new()

// These are all that a group or a trial may depend on.
pub spec fn State.has_same_facts(self, other: State) -> Bool {
  every id: Text {
    unlabeled(@accounts.row(id)) == unlabeled(other.accounts.row(id))
  }
    and every id: Text {
      every link: Link { @holds(id, link) == other.holds(id, link) }
    }
    and every domain: Text {
      @public_domains.row(domain) == other.public_domains.row(domain)
    }
    and every payment: Text {
      @public_payments.row(payment) == other.public_payments.row(payment)
    }
}

pub spec fn unlabeled(row: Account?) -> Account? {
  account = row else return none
  Account { ..account, domain: none, payment: none }
}

pub type Side = before | after

// A few of a label's holders or an account's labels, and where to go on from if there may be more.
pub data Stretch<T> { items: List<T>, next: T? }

// The `most` holders of this label whose ids are nearest to `id` on that side.
pub fn State.holders_beside(self, link: Link, id: Str, side: Side, most: Size) -> Stretch<Text> {
  claim every other in result.items { @holds(other, link) }
  claim if result.next is some(other) { @holds(other, link) }

  from_sign_up = match link.kind {
    :domain => @accounts.all_with_key(it => it.domain, link.label)
    :payment => @accounts.all_with_key(it => it.payment, link.label)
  }

  added = @added_labels.all_with_key(it => it.link, (link.kind.name, link.label))
  (own, later) = match side {
    :before => (from_sign_up.before(id).reversed(), added.before(id).reversed())
    :after => (from_sign_up.after(id), added.after(id))
  }

  var ids = own.limit(most).keys() + later.limit(most).keys().map(key => key.0)
  prove every other in ids { @holds(other, link) }
  ids.sort()
  prove every other in ids { @holds(other, link) }
  if side is :before { ids.reverse() }
  prove every other in ids { @holds(other, link) }
  ids.truncate(most)
  next = if ids.size == most { ids.last() } else { none }
  Stretch { items: ids, next }
}

// Of the `most` labels that were added to this account and sort nearest to `link` on that side,
// those that aren't cut. With no link, it starts from one end.
pub fn State.added_links_beside(
  self,
  id: Str,
  link: Link?,
  side: Side,
  most: Size,
) -> Stretch<Link> {
  claim every other in result.items { @holds(id, other) }

  own = @added_labels.all().under(id)
  key = link.map(each => (id, each.kind.name, each.label))
  rows = match side {
    :before => own.before(key).reversed().limit(most).to_list()
    :after => own.after(key).limit(most).to_list()
  }

  var items = List<Link>(), last: Link? = none
  for ((_, name, label), row) in rows {
    each = Link { kind: kind_named(name), label }
    if row.cut is none { items.push(each) }
    last = each
  }

  Stretch { items, next: if rows.size == most { last } else { none } }
}
