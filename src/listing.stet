// Picks out each group's first account, for the list of groups. A page goes through the accounts in
// order of id, and knows nothing of the pages before it. So it can't afford to find the whole group
// of each account, and only looks far enough to meet someone who signed up earlier.
part of groups

// What one page has learned so far.
pub type Lister { state: read State, joined_later: Set<Text>, steps_left: Int }
  claim every id: Text {
    if @joined_later.has(id) { has_earlier_colleague(@state, id) }
  }

// A page's searches may cost about as much as finding every group would. Then it does that instead.
pub fn Lister.new(state: State) -> Lister {
  steps_left = state.accounts.size() + state.added_labels.size()
  Lister { state, joined_later: Set(), steps_left }
}

// Returns the account's group, or none if someone else in it signed up first.
pub fn Lister.group_begun_by(edit self, id: Str) -> Group? {
  claim identical(@state, old @state)
  claim if result is some(group) {
    is_group_of(@state, id, group) and group.members[0].id == id
  } else {
    has_earlier_colleague(@state, id)
  }

  if @joined_later.has(id) or @search_from(id) is :met_earlier { return none }

  // The account came first, or the search gave up. Either way, the whole group settles it.
  group = group_of(@state, id) else panic("a listed account exists")
  proof others_joined_later(@state, id, group)
  first = group.members[0].id
  for member in group.members {
    if member.id != first { @joined_later.add(member.id) }
  }

  if first == id { group } else { none }
}

type Finding = met_earlier | came_first | gave_up

// Searches outward from `start` for a colleague who signed up earlier. It spends the page's steps,
// and gives up if those run out. The later colleagues that it meets go in `joined_later`.
fn Lister.search_from(edit self, start: Str) -> Finding {
  claim identical(@state, old @state)
  claim if result is :met_earlier { has_earlier_colleague(@state, start) }

  state = @state
  own = state.accounts.get(start) else panic("a listed account exists")
  var search = Search { state, start }
  search.visit(start, own, none)
  while @steps_left > 0 {
    invariant identical(search.state, state) and search.start == start
    invariant identical(@state, state)

    @steps_left -= 1
    for (id, via) in search.step() else return :came_first {
      if id == start or not search.met.add(id) { continue }
      account = state.accounts.get(id) else panic("a label's holder exists")
      proof one_came_first(state, start, id)
      if account.number < own.number { return :met_earlier }
      @joined_later.add(id)
      search.visit(id, account, via)
    }
  }

  :gave_up
}

// Every change keeps the accounts numbered in order, as `State.rules` proves.
pub spec fn has_earlier_colleague(state: State, id: Str) -> Bool {
  if state.is_numbered_in_order() {
    any other: Text {
      are_colleagues(state, id, other) and came_before(state, other, id)
    }
  }
}

// No group has one of them without the other.
spec fn are_colleagues(state: State, a: Str, b: Str) -> Bool {
  every start: Text {
    every ids: List<Text> {
      if are_all_linked_to(state, start, ids) { ids.has(a) == ids.has(b) }
    }
  }
}

spec fn came_before(state: State, a: Str, b: Str) -> Bool {
  state.accounts.row(a) is some(one)
    and state.accounts.row(b) is some(other)
    and one.number < other.number
}
