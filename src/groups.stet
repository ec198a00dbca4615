// Which accounts belong to one customer. Groups are found when they're read, and never stored, so
// there's nothing to bring up to date when a link comes or goes.
import ./account { Account, LabelKind }
import ./state { State }
import ./trial { Trial }

pub data Member { id: Text, account: Account }

// Its members are in the order in which they signed up.
pub data Group { members: List<Member>, trial: Trial }

// Returns none if there's no such account.
pub fn group_of(state: State, id: Str) -> Group? {
  if not state.accounts.has(id) { return none }
  ids = linked_ids(state, id)
  accounts = ids.map(each => state.accounts.get(each) else panic("a linked account exists"))
  trial = trial.trial_of(accounts)
  var members = List.filled_by(ids.size, at => Member { id: ids[at], account: accounts[at] })
  members.sort_by_int(member => member.account.number)
  Group { members, trial }
}

// A label that joins all of the accounts that hold it.
data Link { kind: LabelKind, label: Text }

// The account `start`, and all those that a chain of links leads to. Each label is followed once,
// so a label that thousands share doesn't take thousands of passes over them.
fn linked_ids(state: State, start: Str) -> List<Text> {
  var ids: List<Text> = [start], found = Set.of(ids), followed = Set<Link>(), at = 0
  while at < ids.size {
    for link in links_of(state, ids[at]) {
      if not followed.add(link) { continue }
      for holder in state.holders(link.kind, link.label) {
        if found.add(holder) { ids.push(holder) }
      }
    }

    at += 1
  }

  ids
}

fn links_of(state: State, id: Str) -> List<Link> {
  account = state.accounts.get(id) else panic("a linked account exists")
  var links = List<Link>()
  if account.domain is some(label) and not state.public_domains.has(label) {
    links.push(Link { kind: :domain, label })
  }

  if account.payment is some(label) { links.push(Link { kind: :payment, label }) }
  links
}
