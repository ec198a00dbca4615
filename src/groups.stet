// Which accounts belong to one customer. Groups are found when they're read, and never stored, so
// there's nothing to bring up to date when a link comes or goes.
import ./account { Account, LabelKind }
import ./state { State }
import ./trial { Trial }

pub data Member { id: Text, account: Account }

// Its members are in the order in which they signed up.
pub data Group { members: List<Member>, trial: Trial }

// Returns none if there's no such account.
pub fn group_of(state: State, id: Str) -> Group? {
  if not state.accounts.has(id) { return none }
  ids = linked_ids(state, id)
  accounts = ids.map(each => state.accounts.get(each) else panic("a linked account exists"))
  trial = trial.trial_of(accounts)
  var members = List.filled_by(ids.size, at => Member { id: ids[at], account: accounts[at] })
  members.sort_by_int(member => member.account.number)
  Group { members, trial }
}

// The groups at the two ends of a link that was cut: the account's own, and then that of the
// label's other holders. There's just one if they're still joined another way, or the label links
// nobody.
pub fn sides_of_cut(state: State, id: Str, kind: LabelKind) -> List<Group> {
  var sides: List<Group> = [group_of(state, id) else panic("an account is never removed")]
  cut = state.cuts.get((id, kind.name)) else return sides
  if not is_linking(state, kind, cut.label) { return sides }
  if state.holders(kind, cut.label).first() is some(other)
      and not sides[0].members.any(member => member.id == other) {
    sides.push(group_of(state, other) else panic("a label's holder exists"))
  }

  sides
}

// A label that joins all of the accounts that hold it.
data Link { kind: LabelKind, label: Text }

// The account `start`, and all those that a chain of links leads to. Each label is followed once,
// so a label that thousands share doesn't take thousands of passes over them.
fn linked_ids(state: State, start: Str) -> List<Text> {
  var ids: List<Text> = [start], found = Set.of(ids), followed = Set<Link>(), at = 0
  while at < ids.size {
    for link in links_of(state, ids[at]) {
      if not followed.add(link) { continue }
      for holder in state.holders(link.kind, link.label) {
        if found.add(holder) { ids.push(holder) }
      }
    }

    at += 1
  }

  ids
}

fn links_of(state: State, id: Str) -> List<Link> {
  account = state.accounts.get(id) else panic("a linked account exists")
  LabelKind.all.filter_map(kind => {
    label = try account.label(kind)
    if is_linking(state, kind, label) { Link { kind, label } } else { none }
  })
}

fn is_linking(state: State, kind: LabelKind, label: Str) -> Bool {
  kind is :payment or not state.public_domains.has(label)
}
