// Times the whole list of groups on the built server, with 70,000 and 100,000 accounts. It compares
// times closely, so it isn't run beside the scripts in test/. AGENTS.md says how to run it.
import random
import /test/helpers { Listing, SignUp, list_groups, on_empty_server, sam, sign_up_all }

// Accounts with random ids and a card each, in a shuffled order. The nth has the nth domain.
fn sign_up_with(take domains: List<Text>) {
  var rng = random.new(1)
  rng.shuffle(edit domains)
  sign_up_all(domains.map(domain => {
    id = rng.next().hex(16)
    SignUp { id, domain, payment: "card-{id}" }
  }))
}

fn quickest_listing() -> Listing {
  List.filled_by(3, _ => list_groups()).min_by(listing => listing.took)
    else panic("there are three")
}

fn check(name: Str, listing: Listing, pages: Int, groups: Int, largest: Int) {
  Console.print("{name}: {listing.took}")
  if listing.pages != pages or listing.rows.size != groups {
    panic("the list has the wrong length")
  }

  if listing.rows.map(row => row.size).max() != largest { panic("the largest group is wrong") }
}

fn with_one_large_group() {
  sign_up_with(List.filled_by(70_000, n => if n < 20_000 { "mail" } else { "own-{n}" }))
  unmarked = quickest_listing()
  check("50,000 alone and 20,000 together", unmarked, 1_001, 50_001, 20_000)
  _ = sam().post("/public-domains", :json(`{"domain":"mail"}`))
  marked = quickest_listing()
  check("70,000 alone", marked, 1_400, 70_000, 1)
  if unmarked.took > marked.took * 2 { panic("one large group slows the whole list") }
}

fn time_with_groups_of(size: Int, groups: Int, pages: Int) -> Duration {
  sign_up_with(List.filled_by(size * groups, n => "domain-{n % groups}"))
  listing = quickest_listing()
  check("{groups.with_commas()} groups of {size}", listing, pages, groups, size)
  listing.took
}

fn main() {
  on_empty_server(_ => with_one_large_group())
  middling = on_empty_server(_ => time_with_groups_of(50, groups: 2_000, pages: 40))
  small = on_empty_server(_ => time_with_groups_of(5, groups: 20_000, pages: 400))
  if middling > small * 2 { panic("middling groups slow the whole list") }
}
