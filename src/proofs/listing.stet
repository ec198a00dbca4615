// The lemmas behind the claims in listing.stet and search.stet.
part of groups

proof fn holders_are_colleagues(state: State, start: Str, id: Str, link: Link) {
  require are_colleagues(state, start, id)
  require state.holds(id, link), state.marking(link.kind, link.label) is none
  claim every other: Text {
    if state.holds(other, link) { are_colleagues(state, start, other) }
  }
}

proof fn one_came_first(state: State, a: Str, b: Str) {
  require are_colleagues(state, a, b), a != b
  require state.accounts.row(a) is not none, state.accounts.row(b) is not none
  claim if came_before(state, b, a) {
    has_earlier_colleague(state, a)
  } else {
    has_earlier_colleague(state, b)
  }
}

proof fn others_joined_later(state: State, id: Str, group: Group) {
  require is_group_of(state, id, group)
  claim group.members.size > 0 and has_member(group, id)
  claim every member in group.members {
    member.id == group.members[0].id or has_earlier_colleague(state, member.id)
  }

  prove every member in group.members { are_colleagues(state, member.id, group.members[0].id) } by {
    members_are_colleagues(state, id, group, member.id, group.members[0].id)
  }

  prove every i in 0..group.members.size {
    group.members[0].account.number <= group.members[i].account.number
  }
}

proof fn members_are_colleagues(state: State, id: Str, group: Group, a: Str, b: Str) {
  require is_group_of(state, id, group), has_member(group, a), has_member(group, b)
  claim are_colleagues(state, a, b)

  prove every ones: List<Text> {
    every start: Text {
      every others: List<Text> {
        if are_all_linked_to(state, id, ones)
            and ones.has(a)
            and ones.has(b)
            and are_all_linked_to(state, start, others) {
          others.has(a) == others.has(b)
        }
      }
    }
  } by {
    chain_stays_on_one_side(state, id, ones, start, others)
  }
}
