// The routes that only sales staff may call.
import error
import json { Json }
import time
import server/http { Request, Response, Staff }
import server/verbs { Verbs }
import ./account { Label }
import ./groups
import ./state { database, Marking }
import ./views { GroupView }

pub fn add_routes(edit router: http.Router<Text>) {
  router.read("GET /accounts/:id/group", show_group)
  router.read("GET /public-domains", list_public_domains)
  router.write("POST /public-domains", mark_public)
  router.write("POST /public-domains/remove", unmark_public)
}

fn show_group(_: Staff<Text>, request: Request, id: Str) -> GroupView {
  today = time.date(Clock.now())
  database.read(request, state => views.group_view(error.found(groups.group_of(state, id)), today))
}

type PageSize = Int where 1 <= it <= 200
data Wanted is http.Query { from: Text = "", limit: PageSize = 50 }

data PublicDomain { domain: Text, by: Text, at: Moment }
data PublicDomains { domains: List<PublicDomain>, next: Text? }
PublicDomains is Json { writes_null = true }

fn list_public_domains(_: Staff<Text>, request: Request, wanted: Wanted) -> PublicDomains {
  database.read(request, state => {
    page = state.public_domains.all().page(wanted.from, wanted.limit, (domain, marking) => {
      some(PublicDomain { domain, by: marking.by, at: marking.at })
    })

    PublicDomains { domains: page.items, next: page.next }
  })
}

// A label goes in the body, since it may have characters that a URL would change.
data Domain is Json { domain: Label }

fn mark_public(caller: Staff<Text>, request: Request, given: Domain) -> Response {
  database.write(request, caller, (state, tx) => {
    if not state.public_domains.has(given.domain) {
      state.public_domains.insert(given.domain, Marking { by: tx.user_id, at: tx.now })
    }

    http.empty(204)
  })
}

fn unmark_public(caller: Staff<Text>, request: Request, given: Domain) -> Response {
  database.write(request, caller, (state, _) => {
    if not state.public_domains.has(given.domain) { fail error.not_found() }
    state.public_domains.remove(given.domain)
    http.empty(204)
  })
}
