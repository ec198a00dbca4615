// The proof of rule 5: a cut leaves everyone the trial that they'd have had without the link.
// The server never runs this code. Each route that writes claims that its change has the `outcome`
// of one Write, so what's proved here of any list of those holds of any series of requests.
import time { Date }
import server/http { Response }
import ./account { Account, AccountId, Extension, Label, LabelKind, Reason, Terms }
import ./groups
import ./state { Marking, State }

// There's a case for each method that edits a State.
pub type Write =
  | sign_up(AccountId, domain: Label?, payment: Label?, terms: Terms, today: Date)
  | add_labels(Text, domain: Label?, payment: Label?, today: Date)
  | record_use(Text, day: Date, today: Date)
  | grant_extension(Text, Extension)
  | withdraw_extension(Text, extension_id: Text)
  | cut_link(Text, LabelKind, label: Label?, reason: Reason, by: Text, at: Moment)
  | restore_link(Text, LabelKind, label: Label?)
  | mark_public(LabelKind, label: Text, marking: Marking)
  | unmark_public(LabelKind, label: Text)

// Runs any history twice, the second time with `id` signing up without its label of that kind.
// If the link stands cut at the end of the first run, each account has the same trial in both.
pub fn cut_leaves_no_trace(history: [Write], id: Str, kind: LabelKind, asked: Str) -> Bool
    fails nothing {
  claim result

  var real = State(), unlinked = State()
  for write in history {
    // With no tie for first, the facts leave only one trial that a group can have.
    invariant real.is_numbered_in_order()
    invariant differ_by_link(real, unlinked, id, kind)

    apply_to_both(edit real, edit unlinked, write, id, kind)
  }

  if not real.cuts.has((id, kind.name)) { return true }

  // The label was all that the accounts differed by, and the cut has taken it away.
  prove real.has_same_facts(unlinked)
  match (groups.group_of(real, asked), groups.group_of(unlinked, asked)) {
    (some(one), some(other)) => {
      proof groups.same_facts_give_same_trial(real, unlinked, asked, one, other)
      one.trial == other.trial
    }
    (none, none) => true
    else => false
  }
}

fn apply_to_both(edit real: State, edit unlinked: State, write: Write, id: Str, kind: LabelKind) {
  proved require real.is_numbered_in_order()
  proved require differ_by_link(real, unlinked, id, kind)
  claim real.is_numbered_in_order()
  claim differ_by_link(real, unlinked, id, kind)

  _ = apply(edit real, write)
  _ = apply(edit unlinked, without_label(write, id, kind))
}

// Returns whether the write was accepted.
fn apply(edit state: State, write: Write) -> Bool {
  match write {
    :sign_up(id, domain, payment, terms, today) => state.sign_up(id, domain, payment, terms, today)
    :add_labels(id, domain, payment, today) => state.add_labels(id, domain, payment, today)
    :record_use(id, day, today) => state.record_use(id, day, today) catch _ { false }
    :grant_extension(id, extension) => state.grant_extension(id, extension)
    :withdraw_extension(id, extension_id) => state.withdraw_extension(id, extension_id)
    :cut_link(id, kind, label, reason, by, at) => state.cut_link(id, kind, label, reason, by, at)
    :restore_link(id, kind, label) => state.restore_link(id, kind, label)
    :mark_public(kind, label, marking) => {
      state.mark_public(kind, label, marking)
      true
    }
    :unmark_public(kind, label) => state.unmark_public(kind, label)
  }
}

pub data Outcome { state: State, is_accepted: Bool }

pub fn outcome(state: State, write: Write) -> Outcome {
  var next = copy state
  is_accepted = apply(edit next, write)
  Outcome { state: next, is_accepted }
}

pub spec fn Outcome.matches(self, state: State, is_accepted: Bool) -> Bool {
  identical(@state, state) and @is_accepted == is_accepted
}

// The store discards a change that returns a 4xx or a 5xx, whatever it did to the State.
pub spec fn is_saved_with(reply: Response) -> Bool { reply.status < 400 }

fn without_label(write: Write, id: Str, kind: LabelKind) -> Write {
  :sign_up(who, domain, payment, terms, today) = write else return write
  if who != id { return write }
  match kind {
    :domain => :sign_up(who, none, payment, terms, today)
    :payment => :sign_up(who, domain, none, terms, today)
  }
}

// The two states are alike, except that `unlinked` has neither the label nor a cut of it.
spec fn differ_by_link(real: State, unlinked: State, id: Str, kind: LabelKind) -> Bool {
  real.accounts.size() == unlinked.accounts.size()
    and every other: Text {
      if other != id { unlinked.accounts.row(other) == real.accounts.row(other) }
    }
    and unlinked.accounts.row(id) == lacking(real.accounts.row(id), kind)
    and every domain: Text {
      unlinked.public_domains.row(domain) == real.public_domains.row(domain)
    }
    and every payment: Text {
      unlinked.public_payments.row(payment) == real.public_payments.row(payment)
    }
    and every other: Text {
      every link: LabelKind {
        if other != id or link != kind {
          unlinked.cuts.row((other, link.name)) == real.cuts.row((other, link.name))
        }
      }
    }
    and unlinked.cuts.row((id, kind.name)) is none
    and if real.cuts.row((id, kind.name)) is not none {
      real.accounts.row(id) is some(account) and account.label(kind) is none
    }
}

spec fn lacking(row: Account?, kind: LabelKind) -> Account? {
  account = row else return none
  match kind {
    :domain => Account { ..account, domain: none }
    :payment => Account { ..account, payment: none }
  }
}
