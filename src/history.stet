// The proofs of rules 4 and 5 in NOTES.md: a label that comes late links just as it would have at
// sign-up, and a cut leaves everyone the trial that they'd have had without the link.
// The server never runs this code. Each route that writes claims that its change has the `outcome`
// of one Write, so what's proved here of any list of those holds of any series of requests.
import time { Date }
import server/http { Response }
import ./account { AccountId, Extension, Label, LabelKind, Link, Reason, Terms }
import ./groups { Group }
import ./state { Marking, State, unlabeled }

// There's a case for each method that edits a State.
pub type Write =
  | sign_up(AccountId, domain: Label?, payment: Label?, terms: Terms, today: Date)
  | add_labels(Text, domain: Label?, payment: Label?, today: Date)
  | record_use(Text, day: Date, today: Date)
  | grant_extension(Text, Extension)
  | withdraw_extension(Text, extension_id: Text)
  | cut_link(Text, LabelKind, label: Label?, reason: Reason, by: Text, at: Moment)
  | restore_link(Text, LabelKind, label: Label?)
  | mark_public(LabelKind, label: Text, marking: Marking)
  | unmark_public(LabelKind, label: Text)

// Runs any history twice, the second time with `id` never being given that label, however often it
// was sent. If the link stands cut at the end of the first run, each account has the same trial in
// both.
pub fn cut_leaves_no_trace(history: [Write], id: Str, link: Link, asked: Str) -> Bool
    fails nothing {
  claim result

  var real = State(), unlinked = State()
  for write in history {
    // The runs never differ by more than that label, which the second never gets.
    invariant differ_by_link(real, unlinked, id, link)
    invariant not unlinked.was_given(id, link)

    apply_to_both(edit real, write, edit unlinked, without_label(write, id, link), id, link)
  }

  if real.cut_of(id, link) is none { return true }

  // The label was all that the accounts differed by, and the cut has taken it away.
  have_same_group_and_trial(real, unlinked, asked)
}

// Runs any history twice, the second time with `id` giving that label at its sign-up, if that had
// none of its kind. If `id` holds the label at the end of both runs, each account has the same
// group and trial in both.
pub fn late_label_links_alike(
  history: [Write],
  id: Str,
  kind: LabelKind,
  label: Label,
  asked: Str,
) -> Bool fails nothing {
  claim result

  link = Link { kind, label }
  var real = State(), early = State()
  for write in history {
    // Nothing that's done before the label comes is any different for its being late.
    invariant differ_by_link(real, early, id, link)

    apply_to_both(edit real, write, edit early, with_label(write, id, kind, label), id, link)
  }

  if not real.accounts.has(id) { return true }
  if not (real.links_of(id).has(link) and early.links_of(id).has(link)) { return true }
  have_same_group_and_trial(real, early, asked)
}

fn have_same_group_and_trial(a: State, b: State, id: Str) -> Bool {
  proved require a.has_same_facts(b)

  // With no tie for first, the facts leave only one trial that a group can have.
  proved require a.is_numbered_in_order()
  claim result

  match (groups.group_of(a, id), groups.group_of(b, id)) {
    (some(one), some(other)) => {
      proof groups.same_facts_give_same_trial(a, b, id, one, other)
      proof groups.same_facts_give_same_members(a, b, id, one, other)
      one.trial == other.trial and is_within(one, other) and is_within(other, one)
    }
    (none, none) => true
    else => false
  }
}

fn is_within(one: Group, other: Group) -> Bool {
  claim if every id: Text { groups.has_member(one, id) == groups.has_member(other, id) } { result }

  prove every member in one.members { groups.has_member(one, member.id) }
  one.members.all(member => other.members.any(each => each.id == member.id))
}

// Makes two writes that are alike, except that one may give `id` the label.
fn apply_to_both(edit a: State, to_a: Write, edit b: State, to_b: Write, id: Str, link: Link) {
  proved require without_label(to_a, id, link) == without_label(to_b, id, link)
  proved require differ_by_link(a, b, id, link)
  claim differ_by_link(a, b, id, link)
  claim follows_write(old b, b, to_b, id, link)

  step(edit a, to_a)
  step(edit b, to_b)
  prove agree_apart_from_labels(a, b) by { cases to_a }
  prove every who: Text {
    every other: Link {
      if who != id or other != link { agree_on(a, b, who, other) }
    }
  } by {
    prove agree_on(old a, old b, who, other)
    prove ((old a).accounts.row(who) is none) == ((old b).accounts.row(who) is none)
    prove follows_write(old a, a, to_a, who, other)
    prove follows_write(old b, b, to_b, who, other)
    cases to_a
  }
}

fn step(edit state: State, write: Write) {
  proved require is_valid(state)
  claim is_valid(state)
  claim every id: Text {
    every link: Link { follows_write(old state, state, write, id, link) }
  }

  _ = apply(edit state, write)
}

// What a write does to one link. It doesn't depend on any other, which is why a cut leaves no
// trace.
spec fn follows_write(was: State, now: State, write: Write, id: Str, link: Link) -> Bool {
  is_known = was.accounts.row(id) is not none
  signs_up_with_it = write is :sign_up(who, domain, payment, _, _)
    and who == id
    and not is_known
    and link.is_among(domain, payment)
  adds_it = write is :add_labels(who, domain, payment, _)
    and who == id
    and is_known
    and link.is_among(domain, payment)
    and not was.was_given(id, link)
  cuts_it =
    write is :cut_link(who, kind, named, _, _, _) and who == id and was.means(id, kind, named, link)
  restores_it = write is :restore_link(who, kind, named)
    and who == id
    and was.means(id, kind, named, link)
    and was.was_given(id, link)

  now.came_with_sign_up(id, link) == (was.came_with_sign_up(id, link) or signs_up_with_it)
    and now.was_given(id, link) == (was.was_given(id, link) or signs_up_with_it or adds_it)
    and now.holds(id, link)
      == ((was.holds(id, link) and not cuts_it) or signs_up_with_it or adds_it or restores_it)
}

// Returns whether the write was accepted.
fn apply(edit state: State, write: Write) -> Bool {
  match write {
    :sign_up(id, domain, payment, terms, today) => state.sign_up(id, domain, payment, terms, today)
    :add_labels(id, domain, payment, today) => state.add_labels(id, domain, payment, today)
    :record_use(id, day, today) => state.record_use(id, day, today) catch _ { false }
    :grant_extension(id, extension) => state.grant_extension(id, extension)
    :withdraw_extension(id, extension_id) => state.withdraw_extension(id, extension_id)
    :cut_link(id, kind, label, reason, by, at) => state.cut_link(id, kind, label, reason, by, at)
    :restore_link(id, kind, label) => state.restore_link(id, kind, label)
    :mark_public(kind, label, marking) => {
      state.mark_public(kind, label, marking)
      true
    }
    :unmark_public(kind, label) => state.unmark_public(kind, label)
  }
}

pub data Outcome { state: State, is_accepted: Bool }

pub fn outcome(state: State, write: Write) -> Outcome {
  var next = copy state
  is_accepted = apply(edit next, write)
  Outcome { state: next, is_accepted }
}

pub spec fn Outcome.matches(self, state: State, is_accepted: Bool) -> Bool {
  identical(@state, state) and @is_accepted == is_accepted
}

// The store discards a change that returns a 4xx or a 5xx, whatever it did to the State.
pub spec fn is_saved_with(reply: Response) -> Bool { reply.status < 400 }

fn with_label(write: Write, id: Str, kind: LabelKind, label: Label) -> Write {
  :sign_up(who, domain, payment, terms, today) = write else return write
  if who != id { return write }
  match kind {
    :domain => :sign_up(who, domain else label, payment, terms, today)
    :payment => :sign_up(who, domain, payment else label, terms, today)
  }
}

fn without_label(write: Write, id: Str, link: Link) -> Write {
  match write {
    :sign_up(who, domain, payment, terms, today) if who == id => {
      :sign_up(who, unless(link, :domain, domain), unless(link, :payment, payment), terms, today)
    }
    :add_labels(who, domain, payment, today) if who == id => {
      :add_labels(who, unless(link, :domain, domain), unless(link, :payment, payment), today)
    }
    else => write
  }
}

// The label that was sent, unless it's that of `link`.
fn unless(link: Link, kind: LabelKind, sent: Label?) -> Label? {
  if kind == link.kind and sent == link.label { none } else { sent }
}

// The two states are valid, and alike except in whether, and when, `id` was given that label.
spec fn differ_by_link(a: State, b: State, id: Str, link: Link) -> Bool {
  is_valid(a) and is_valid(b) and agree_apart_from_labels(a, b) and every who: Text {
    every other: Link {
      if who != id or other != link { agree_on(a, b, who, other) }
    }
  }
}

spec fn is_valid(state: State) -> Bool {
  state.is_numbered_in_order() and state.has_each_label_once()
}

spec fn agree_apart_from_labels(a: State, b: State) -> Bool {
  a.accounts.size() == b.accounts.size()
    and every id: Text {
      unlabeled(a.accounts.row(id)) == unlabeled(b.accounts.row(id))
    }
    and every domain: Text { a.public_domains.row(domain) == b.public_domains.row(domain) }
    and every payment: Text {
      a.public_payments.row(payment) == b.public_payments.row(payment)
    }
}

spec fn agree_on(a: State, b: State, id: Str, link: Link) -> Bool {
  a.came_with_sign_up(id, link) == b.came_with_sign_up(id, link)
    and a.was_given(id, link) == b.was_given(id, link)
    and a.holds(id, link) == b.holds(id, link)
}
