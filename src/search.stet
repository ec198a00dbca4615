// Walks outward from one account through its group, a step at a time, so that listing.stet can stop
// as soon as it has its answer.
part of groups

import ./state { Near, Side, kind_named }

// A label's holders, like an account's labels, are read a few at a time, and both ways from where
// the search came in. If each search began at the same end, then ids in the wrong order could make
// them all read the same thousands. This way n holders cost about n log n reads in any order.
type Step = along_holders(Text, Link, Side) | along_labels(Text, Link?, Side)

// These three affect only the speed, which test/list_shapes.stet times.

// How many rows a step reads. Finding its place in an index costs more than reading on from there,
// but most searches end after a few rows, and any more would be wasted.
const rows_per_step = 4

// With more steps than this waiting, the links branch a lot. A label that thousands share keeps
// just a few waiting, and there it's quicker not to dive.
const many_waiting = 32

// In steps. Most searches end within their first turn, and so never dive.
const first_turn = 100

type Search {
  state: read State,
  start: Str,
  steps: Deque<Step> = Deque(),
  turn: Turn = Turn {},
  met: Set<Text> = Set(),
  followed: Set<Link> = Set(),
}
  claim every step in @steps { stays_in_group(@state, @start, step) }

// Taking the oldest step finds the nearest accounts first. But where links branch a lot, nearly the
// whole group may be nearer than any early account. So every other turn may dive: it takes the
// newest step, which follows one path as far as it goes. The turns grow, to 100, 300, 500 steps and
// so on, so that a long search makes deeper dives.
type Turn { may_dive: Bool = false, length: Int = first_turn, taken: Int = 0 }

fn Turn.count_step(edit self) {
  @taken += 1
  if @taken == @length {
    self = Turn { may_dive: not @may_dive, length: @length + 2 * first_turn }
  }
}

// Takes a step, and returns the accounts that it reaches, each with the label that led there.
// Returns none if there are no more steps.
fn Search.step(edit self) -> List<(Text, Link)>? {
  claim identical(@state, old @state) and @start == old @start
  claim if result is some(reached) {
    every (id, _) in reached { are_colleagues(@state, @start, id) }
  }

  dives = @turn.may_dive and @steps.size > many_waiting
  @turn.count_step()
  most = if dives { 1 } else { rows_per_step }
  match try (if dives { @steps.pop_back() } else { @steps.pop_front() }) {
    :along_holders(id, link, side) => {
      near = holders_beside(@state, link, id, side, most)
      proof holders_are_colleagues(@state, @start, id, link)
      if near.next is some(next) { @steps.push_back(:along_holders(next, link, side)) }
      near.items.map(other => (other, link))
    }
    :along_labels(id, link, side) => {
      near = added_links_beside(@state, id, link, side, most)
      for other in near.items { @follow(id, other) }
      if near.next is some(next) { @steps.push_back(:along_labels(id, next, side)) }
      List<(Text, Link)>()
    }
  }
}

// Goes on to an account's labels: the sign-up's at once, and the added ones, which may be many, by
// further steps.
fn Search.visit(edit self, id: Str, account: Account, via: Link?) {
  proved require are_colleagues(@state, @start, id), @state.accounts.row(id) == account
  claim identical(@state, old @state) and @start == old @start

  if account.domain is some(label) { @follow(id, Link { kind: :domain, label }) }
  if account.payment is some(label) { @follow(id, Link { kind: :payment, label }) }
  if @state.added_labels.count_under(id) == 0 { return }
  @steps.push_back(:along_labels(id, via, :before))
  @steps.push_back(:along_labels(id, via, :after))
}

// Goes on to a label's other holders, if it links any.
fn Search.follow(edit self, id: Str, link: Link) {
  proved require are_colleagues(@state, @start, id), @state.holds(id, link)
  claim identical(@state, old @state) and @start == old @start

  if @followed.has(link) or @state.holder_count(link) == 1 { return }
  if @state.is_public(link.kind, link.label) { return }
  @followed.add(link)
  @steps.push_back(:along_holders(id, link, :before))
  @steps.push_back(:along_holders(id, link, :after))
}

spec fn stays_in_group(state: State, start: Str, step: Step) -> Bool {
  match step {
    :along_holders(id, link, _) => are_colleagues(state, start, id)
      and state.holds(id, link)
      and state.marking(link.kind, link.label) is none
    :along_labels(id, _, _) => are_colleagues(state, start, id)
  }
}

// A few of a label's holders or an account's labels, and where to go on from if there may be more.
data Stretch<T> { items: List<T>, next: T? }

// The `most` holders of this label whose ids are nearest to `id` on that side, nearest first.
fn holders_beside(state: State, link: Link, id: Str, side: Side, most: Size) -> Stretch<Text> {
  claim every other in result.items { state.holds(other, link) }
  claim if result.next is some(other) { state.holds(other, link) }

  var ids = state.holders(link, Near { id, side, most })
  ids.sort()
  prove every other in ids { state.holds(other, link) }
  if side is :before { ids.reverse() }
  ids.truncate(most)
  next = if ids.size == most { ids.last() } else { none }
  Stretch { items: ids, next }
}

// Of the `most` labels that were added to this account and sort nearest to `link` on that side,
// those that aren't cut. With no link, it starts from one end.
fn added_links_beside(state: State, id: Str, link: Link?, side: Side, most: Size) -> Stretch<Link> {
  claim every other in result.items { state.holds(id, other) }

  own = state.added_labels.all().under(id)
  key = link.map(each => (id, each.kind.name, each.label))
  rows = match side {
    :before => own.before(key).reversed().limit(most).to_list()
    :after => own.after(key).limit(most).to_list()
  }

  var items = List<Link>(), last: Link? = none
  for ((_, name, label), row) in rows {
    each = Link { kind: kind_named(name), label }
    if row.cut is none { items.push(each) }
    last = each
  }

  Stretch { items, next: if rows.size == most { last } else { none } }
}
