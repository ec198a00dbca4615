// Picks out each group's first account, for the list of groups. A page goes through the accounts in
// order of id, and knows nothing of the pages before it. So it can't afford to find the whole group
// of each account, and only looks far enough to meet someone who signed up earlier.
part of groups

import ./state { Side }

// What one page has learned so far.
pub type Lister { state: read State, joined_later: Set<Text>, steps_left: Int }
  claim every id: Text {
    if @joined_later.has(id) { has_earlier_colleague(@state, id) }
  }

// A page's searches may cost about as much as finding every group would. Then it does that instead.
pub fn Lister.new(state: State) -> Lister {
  steps_left = state.accounts.size() + state.added_labels.size()
  Lister { state, joined_later: Set(), steps_left }
}

// Returns the account's group, or none if someone else in it signed up first.
pub fn Lister.group_begun_by(edit self, id: Str) -> Group? {
  claim identical(@state, old @state)
  claim if result is some(group) {
    is_group_of(@state, id, group) and group.members[0].id == id
  } else {
    has_earlier_colleague(@state, id)
  }

  if @joined_later.has(id) or @finds_earlier(id) { return none }
  group = group_of(@state, id) else panic("a listed account exists")
  proof others_joined_later(@state, id, group)
  first = group.members[0].id
  for member in group.members {
    if member.id != first { @joined_later.add(member.id) }
  }

  if first == id { group } else { none }
}

// Searches outward from `start`, and notes the later colleagues that it meets on the way. Returns
// false if there's no earlier one, or the page runs out of steps.
fn Lister.finds_earlier(edit self, start: Str) -> Bool {
  claim identical(@state, old @state)
  claim if result { has_earlier_colleague(@state, start) }

  state = @state
  own = state.accounts.get(start) else panic("a listed account exists")
  var search = Search { state, start }
  search.visit(start, own, none)
  while @steps_left > 0 {
    invariant identical(search.state, state) and search.start == start
    invariant identical(@state, state)

    @steps_left -= 1
    for (id, via) in search.step() else return false {
      if id == start or not search.met.add(id) { continue }
      account = state.accounts.get(id) else panic("a label's holder exists")
      proof one_came_first(state, start, id)
      if account.number < own.number { return true }
      @joined_later.add(id)
      search.visit(id, account, via)
    }
  }

  false
}

// A label's holders, like an account's labels, are read a few at a time, and both ways from where
// the search came in. If each search began at the same end, then ids in the wrong order could make
// them all read the same thousands. This way n holders cost about n log n reads in any order.
type Step = along_holders(Text, Link, Side) | along_labels(Text, Link?, Side)

const stride = 4
const many_steps = 32

type Search {
  state: read State,
  start: Str,
  steps: Deque<Step> = Deque(),
  taken: Size = 0,
  met: Set<Text> = Set(),
  followed: Set<Link> = Set(),
}
  claim every step in @steps { stays_in_group(@state, @start, step) }

// Taking the oldest step finds the nearest accounts first. But where links branch a lot, nearly the
// whole group may be nearer than any early account. So there the search takes turns, of 100, 300,
// 500 steps and so on, with following one path as far as it goes.
fn Search.dives(self) -> Bool { @steps.size > many_steps and @taken.isqrt() / 10 % 2 == 1 }

// Takes a step, and returns the accounts that it reaches, each with the label that led there.
// Returns none if there are no more steps.
fn Search.step(edit self) -> List<(Text, Link)>? {
  claim identical(@state, old @state) and @start == old @start
  claim if result is some(reached) {
    every (id, _) in reached { are_colleagues(@state, @start, id) }
  }

  dives = @dives()
  @taken += 1
  most = if dives { 1 } else { stride }
  match try (if dives { @steps.pop_back() } else { @steps.pop_front() }) {
    :along_holders(id, link, side) => {
      near = @state.holders_beside(link, id, side, most)
      proof holders_are_colleagues(@state, @start, id, link)
      if near.next is some(next) { @steps.push_back(:along_holders(next, link, side)) }
      near.items.map(other => (other, link))
    }
    :along_labels(id, link, side) => {
      near = @state.added_links_beside(id, link, side, most)
      for other in near.items { @follow(id, other) }
      if near.next is some(next) { @steps.push_back(:along_labels(id, next, side)) }
      List<(Text, Link)>()
    }
  }
}

fn Search.visit(edit self, id: Str, account: Account, via: Link?) {
  proved require are_colleagues(@state, @start, id), @state.accounts.row(id) == account
  claim identical(@state, old @state) and @start == old @start

  if account.domain is some(label) { @follow(id, Link { kind: :domain, label }) }
  if account.payment is some(label) { @follow(id, Link { kind: :payment, label }) }
  if @state.added_labels.count_under(id) == 0 { return }
  @steps.push_back(:along_labels(id, via, :before))
  @steps.push_back(:along_labels(id, via, :after))
}

fn Search.follow(edit self, id: Str, link: Link) {
  proved require are_colleagues(@state, @start, id), @state.holds(id, link)
  claim identical(@state, old @state) and @start == old @start

  if @followed.has(link) or @state.holder_count(link) == 1 { return }
  if @state.is_public(link.kind, link.label) { return }
  @followed.add(link)
  @steps.push_back(:along_holders(id, link, :before))
  @steps.push_back(:along_holders(id, link, :after))
}

spec fn stays_in_group(state: State, start: Str, step: Step) -> Bool {
  match step {
    :along_holders(id, link, _) => are_colleagues(state, start, id)
      and state.holds(id, link)
      and state.marking(link.kind, link.label) is none
    :along_labels(id, _, _) => are_colleagues(state, start, id)
  }
}

// Every change keeps the accounts numbered in order, as `State.rules` proves.
pub spec fn has_earlier_colleague(state: State, id: Str) -> Bool {
  if state.is_numbered_in_order() {
    any other: Text {
      are_colleagues(state, id, other) and came_before(state, other, id)
    }
  }
}

// No group has one of them without the other.
spec fn are_colleagues(state: State, a: Str, b: Str) -> Bool {
  every start: Text {
    every ids: List<Text> {
      if are_all_linked_to(state, start, ids) { ids.has(a) == ids.has(b) }
    }
  }
}

spec fn came_before(state: State, a: Str, b: Str) -> Bool {
  state.accounts.row(a) is some(one)
    and state.accounts.row(b) is some(other)
    and one.number < other.number
}
