// A write that ignored part of its request could do something other than what its caller meant. A
// POST's body is read strictly by its own type, and the other parts are refused here.
import error
import json
import url
import server/http { Request }

// Every write takes one of these, before its other inputs.
pub type NothingElse {}

pub NothingElse is http.Input {
  source = :request
  fn read(request: Request, _name: Str) -> NothingElse {
    refuse_query(request.target().cut('?').1 else "")
    if request.method == "DELETE" { refuse_body(request.any_sent().body()) }
    NothingElse {}
  }
}

fn refuse_query(query: Str) {
  first = url.parse_query(query).first() else return
  refusal = error.bad_request("a write takes no query parameters", code: "unknown_name")
  fail error.with_field(refusal, first.name)
}

fn refuse_body(body: [u8]) {
  if body.is_empty() or body.filter(byte => not byte.is_space()) == "\{}" { return }
  reason: error.Sentence = "a DELETE takes no body, other than \{}"
  name = first_field(body) else fail error.bad_request(reason)
  fail error.with_field(error.bad_request(reason, code: "unknown_name"), name)
}

// Returns none unless the body is a JSON object that has a field.
fn first_field(body: [u8]) -> Text? {
  fields = try json.try_decode<Map<Text, json.RawJson>>(try body.utf8())
  fields.keys().first()
}
