// The routes that the product calls. Sales staff may call them too.
import error
import json { Json }
import settings
import time { Date }
import server/http { Created, Reply, Request, Response, SignedIn }
import server/verbs { Verbs }
import ./account { AccountId, Label, Terms }
import ./state { database }

pub fn add_routes(edit router: http.Router<Text>) { router.write("POST /accounts", sign_up) }

data SignUp is Json { id: AccountId, domain: Label?, payment: Label? }
data SignedUp is Json { id: Text, signed_up: Date }

fn sign_up(caller: SignedIn<Text>, request: Request, new: SignUp) -> Response {
  terms: Terms = settings.Given<Terms>.get()
  database.write(request, caller, (state, tx) => {
    today = time.date(tx.now)
    if not state.sign_up(new.id, new.domain, new.payment, terms, today) {
      fail error.conflict("that account has already signed up", code: "account_exists")
    }

    Created(SignedUp { id: new.id, signed_up: today }).respond()
  })
}
