// However accounts are grouped, and whatever their ids, going through the list of groups has to
// take less time than asking for a lone account's trial once for each account and each label. That
// yardstick is measured on the same server, so it allows for a slow or busy machine.
import json
import random
import ./helpers {
  Labels, Listing, Row, SignUp, add_all, group_of, list_groups, on_empty_server, sign_up_all,
}

const linked = 3_000

// Their ids are mixed in with the others', which spreads those over many pages.
const alone = 3_000
const page_size = 10

type Shape = one_domain | middling | chain | star | comb | tangle | fringe
type Order = ascending | descending | shuffled  // of the linked accounts' ids, as they sign up

// The labels of the nth of the linked accounts to sign up.
fn labels_in(shape: Shape, n: Int, edit rng: random.Rng) -> (Text, Text) {
  match shape {
    :one_domain => ("mail", "card-{n}")
    :middling => ("firm-{n % 15}", "card-{n}")
    :chain => ("firm-{n / 2}", "card-{(n + 1) / 2}")
    :star => ("firm-{n}", "card-{n.zero_pad(4)}")  // A last account is given all of these cards.
    // The earliest accounts are joined only by the latest, who share a domain with many others.
    :comb => (if n < 300 { "firm-{n}" } else { "mail" }, "card-{min(n, linked - 1 - n)}")
    :tangle => ("firm-{rng.below(linked / 4)}", "card-{rng.below(linked / 4)}")
    // The 100 earliest accounts are each at the far end of a chain of 10 that hangs from a tangle.
    :fringe => {
      (chain, place) = (n % 100, n / 100)
      if place >= 10 { return labels_in(:tangle, n, edit rng) }
      firm = if place == 9 { "firm-{chain}" } else { "firm-{chain}-{(place + 1) / 2}" }
      (firm, "card-{chain}-{place / 2}")
    }
  }
}

// Returns the number of accounts.
fn sign_up_in(shape: Shape, order: Order, labels_come_late: Bool, edit rng: random.Rng) -> Int {
  var ids = List.filled_by(linked, _ => rng.next().hex(16))
  if order is not :shuffled { ids.sort() }
  if order is :descending { ids.reverse() }

  var accounts = List.filled_by(linked, n => {
    (domain, payment) = labels_in(shape, n, edit rng)
    SignUp { id: ids[n], domain, payment }
  })

  var added = List<(Text, Labels)>()
  if shape is :star {
    added = accounts.map(each => ("agency", Labels { payment: each.payment }))
  }

  if labels_come_late {
    for edit each in accounts {
      added.push((each.id, Labels { domain: each.domain.take(), payment: each.payment.take() }))
    }
  }

  accounts.push(SignUp { id: "agency" })
  accounts.push(SignUp { id: "yardstick", domain: "yardstick", payment: "yardstick" })
  for n in 0..alone {
    accounts.push(SignUp { id: rng.next().hex(16), domain: "own-{n}", payment: "own-{n}" })
  }

  sign_up_all(accounts)
  add_all(added)
  accounts.size
}

fn time_of_lone_reads(count: Int) -> Duration {
  app = helpers.app()
  began = Clock.monotonic()
  for _ in 0..count / 20 { _ = app.get_json<json.Tree>("/accounts/yardstick/trial") }
  (Clock.monotonic() - began) * 20
}

fn check_rows(listing: Listing, accounts: Int) {
  if listing.rows.sum(row => row.size) != accounts { panic("the list doesn't have everyone once") }
  for row in listing.rows.filter(each => each.size > 1) {
    own = group_of(row.first_account, limit: 1)
    if row != (Row { first_account: own.accounts[0].id, size: own.size, trial: own.trial }) {
      panic("a row isn't what its group's page shows")
    }
  }
}

// A busy machine can slow any one try.
fn is_quick(accounts: Int) -> Bool {
  for _ in 0..6 {
    listing = list_groups(page_size)
    check_rows(listing, accounts)
    allowed = time_of_lone_reads(accounts * 3)  // An account has about two labels.
    Console.print("  took {listing.took}, of {allowed}")
    if listing.took <= allowed { return true }
  }

  false
}

fn main() {
  var rng = random.new(1), too_slow = 0
  for shape in Shape.all {
    for order in Order.all {
      // Each shape and each order is tried with labels of both sorts.
      labels_come_late = (Int(shape) + Int(order)) % 2 == 1
      Console.print("{shape.name}, {order.name}, with late labels: {labels_come_late}")
      on_empty_server(_ => {
        if not is_quick(sign_up_in(shape, order, labels_come_late, edit rng)) { too_slow += 1 }
      })
    }
  }

  if too_slow > 0 {
    Console.print("too slow for {too_slow} of {Shape.all.size * Order.all.size}")
    panic("the list's time isn't in proportion to the accounts and their labels")
  }
}
