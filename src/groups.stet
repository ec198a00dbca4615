// Which accounts belong to one customer. Groups are found when they're read, and never stored, so
// there's nothing to bring up to date when a link comes or goes.
part listing, search, proofs/groups, proofs/listing, proofs/same_facts, proofs/calendar_days

import time { Date }
import ./account { Account, Extension, Link }
import ./state { State }
import ./trial { Trial, is_extended, own_last_day }

pub data Member { id: Text, account: Account }

// Its members are in the order in which they signed up.
pub data Group { members: List<Member>, trial: Trial }

// Returns none if there's no such account.
pub fn group_of(state: State, id: Str) -> Group? {
  claim (result is none) == (state.accounts.row(id) is none)
  claim if result is some(group) { is_group_of(state, id, group) }

  // Someone who holds only public labels is alone, whoever else has signed up.
  claim if result is some(group) and holds_only_public_labels(state, id) { group.members.size == 1 }

  if not state.accounts.has(id) { return none }
  ids = linked_ids(state, id)
  accounts = ids.map(each => state.accounts.get(each) else panic("a linked account exists"))
  trial = trial.trial_of(accounts)
  proof is_trial_for_ids(state, ids, accounts, trial)
  var members = List.filled_by(ids.size, at => Member { id: ids[at], account: accounts[at] })
  members.sort_by_int(member => member.account.number)
  group = Group { members, trial }
  proof ids_are_the_group(state, id, ids, group)
  group
}

spec fn holds_only_public_labels(state: State, id: Str) -> Bool {
  every link: Link {
    if state.holds(id, link) { state.marking(link.kind, link.label) is not none }
  }
}

pub spec fn is_group_of(state: State, id: Str, group: Group) -> Bool {
  any ids: List<Text> {
    are_all_linked_to(state, id, ids)
      and are_members(state, ids, group.members)
      and is_trial_for(state, ids, group.trial)
  }
}

// No stranger is let in, no colleague is left out, and nobody is there twice.
spec fn are_all_linked_to(state: State, start: Str, ids: [Text]) -> Bool {
  ids.size > 0
    and ids[0] == start
    and every i in 1..ids.size {
      any j in 0..i { are_linked(state, ids[j], ids[i]) }
    }
    and every id in ids {
      every other: Text {
        if are_linked(state, id, other) { ids.has(other) }
      }
    }
    and every i in 0..ids.size {
      every j in 0..i { ids[i] != ids[j] }
    }
}

// The members are the accounts `ids` as they're stored, each once, in order of arrival.
spec fn are_members(state: State, ids: [Text], members: [Member]) -> Bool {
  members.size == ids.size
    and every other: Text { members.any(member => member.id == other) == ids.has(other) }
    and every member in members { state.accounts.row(member.id) == member.account }
    and every i in 1..members.size { members[i - 1].account.number <= members[i].account.number }
}

// The trial that the accounts `ids` have between them. It has the terms of the first to arrive and
// everyone's extensions, and is charged for just the days on which one of them was active.
spec fn is_trial_for(state: State, ids: [Text], trial: Trial) -> Bool {
  any first in ids { has_terms_of(state, ids, first, trial) } and every day: Date {
    trial.active_days.has(day) == ids.any(id => was_active(state, id, day))
  }
}

spec fn has_terms_of(state: State, ids: [Text], first: Str, trial: Trial) -> Bool {
  account = state.accounts.row(first) else return false
  every id in ids {
    state.accounts.row(id) is some(other) and account.number <= other.number
  }
    and trial.started == account.signed_up
    and trial.days_allowed == account.terms.active_days + ids.sum(id => days_granted_to(state, id))
    and is_extended(
      own_last_day(account),
      granted_to(state, ids),
      trial.deadline_before,
      trial.deadline,
    )
}

spec fn days_granted_to(state: State, id: Str) -> Int {
  if state.accounts.row(id) is some(account) { trial.days_granted(account) } else { 0 }
}

spec fn granted_to(state: State, ids: [Text]) -> [Extension] {
  ids.flat_map(id => extensions_held(state, id))
}

spec fn extensions_held(state: State, id: Str) -> [Extension] {
  if state.accounts.row(id) is some(account) { account.extensions } else { [] }
}

spec fn was_active(state: State, id: Str, day: Date) -> Bool {
  state.accounts.row(id) is some(account) and account.active_days.has(day)
}

// The groups at the two ends of a link that was cut: the account's own, and then that of the
// label's other holders. There's just one if they're still joined another way, or the label links
// nobody.
pub fn sides_of_cut(state: State, id: Str, link: Link) -> List<Group> {
  claim 1 <= result.size <= 2 and is_group_of(state, id, result[0])

  // Everyone at the other end is shown, and a second group is shown only if it's theirs.
  claim every other: Text {
    if is_across_cut(state, link, other) { has_member(result[result.size - 1], other) }
  }

  claim if result.size == 2 {
    any other: Text {
      is_across_cut(state, link, other) and is_group_of(state, other, result[1])
    }
  }

  // Nobody is on both sides.
  claim if result.size == 2 {
    every other: Text {
      not (has_member(result[0], other) and has_member(result[1], other))
    }
  }

  var sides: List<Group> = [group_of(state, id) else panic("an account is never removed")]
  if state.is_public(link.kind, link.label) { return sides }
  other = state.holders(link).first() else return sides
  if not sides[0].members.any(member => member.id == other) {
    sides.push(group_of(state, other) else panic("a label's holder exists"))
    proof groups_are_apart(state, id, sides[0], other, sides[1])
  }

  // The label links its holders to each other, so the group that has one of them has them all.
  prove every each: Text {
    if is_across_cut(state, link, each) { are_linked(state, other, each) }
  }

  proof has_every_neighbor(
    state,
    if sides.size == 1 { id } else { other },
    sides[sides.size - 1],
    other,
  )
  sides
}

// Whether an account that held this label would be linked to `other` by it.
spec fn is_across_cut(state: State, link: Link, other: Str) -> Bool {
  state.holds(other, link) and state.marking(link.kind, link.label) is none
}

pub spec fn has_member(group: Group, id: Str) -> Bool {
  group.members.any(member => member.id == id)
}

// Two accounts are linked if they share a payment method or a domain, and it isn't public. It makes
// no difference when either of them gave it.
spec fn are_linked(state: State, a: Str, b: Str) -> Bool {
  any link: Link {
    state.holds(a, link) and state.holds(b, link) and state.marking(link.kind, link.label) is none
  }
}

// The account `start`, and all those that a chain of links leads to. Each label is followed once,
// so a label that thousands share doesn't take thousands of passes over them.
fn linked_ids(state: State, start: Str) -> List<Text> {
  claim are_all_linked_to(state, start, result)
  claim if holds_only_public_labels(state, start) { result.size == 1 }

  var ids: List<Text> = [start], found = Set.of(ids), followed = Set<Link>(), at = 0
  while at < ids.size {
    // Everyone who's linked to an account before `at` has been found.
    invariant every i in 0..at {
      every other: Text {
        if are_linked(state, ids[i], other) { found.has(other) }
      }
    }

    // So has every holder of a label that was followed, which is why it needn't be followed again.
    invariant every link: Link {
      every id: Text {
        if followed.has(link) and state.holds(id, link) { found.has(id) }
      }
    }

    neighbors = follow_links(state, ids[at], edit followed)
    add_new(edit ids, edit found, neighbors)
    at += 1
  }

  ids
}

// Adds those of `more` that aren't in `ids` yet. `found` is the same ids as a set.
fn add_new(edit ids: List<Text>, edit found: Set<Text>, more: [Text]) {
  proved require every id: Text { found.has(id) == ids.has(id) }
  proved require every i in 0..ids.size {
    every j in 0..i { ids[i] != ids[j] }
  }

  claim every id: Text { found.has(id) == ids.has(id) }
  claim every id: Text { found.has(id) == ((old found).has(id) or more.has(id)) }
  claim every i in 0..ids.size {
    every j in 0..i { ids[i] != ids[j] }
  }

  claim (old ids).is_prefix_of(ids)
  claim every i in (old ids).size..ids.size { more.has(ids[i]) }

  for id in more {
    if found.add(id) { ids.push(id) }
  }
}

// Follows those of an account's links that haven't been followed yet, and returns their holders.
fn follow_links(state: State, id: Str, edit followed: Set<Link>) -> List<Text> {
  claim every other in result { are_linked(state, id, other) }
  claim every other: Text {
    if are_linked(state, id, other) {
      any link: Link { followed.has(link) and state.holds(other, link) }
    }
  }

  claim every link: Link {
    every other: Text {
      if followed.has(link) and not (old followed).has(link) and state.holds(other, link) {
        result.has(other)
      }
    }
  }

  links = state.links_of(id)
  var neighbors = List<Text>()
  for done, link in links {
    invariant every earlier in links[..done] {
      followed.has(earlier) or state.marking(earlier.kind, earlier.label) is not none
    }

    if not state.is_public(link.kind, link.label) and followed.add(link) {
      neighbors.append(state.holders(link))
    }
  }

  neighbors
}
