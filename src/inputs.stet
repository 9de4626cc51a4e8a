// Refuses the parts of a request that its route doesn't take, which the library would ignore.
import error
import json { Json }
import server/http { Request }

// The input of a route that takes no fields. Its body has to be missing, empty or `{}`.
pub type NoBody {}

data NoFields is Json {}

pub NoBody is http.Input {
  source = :body

  fn read(request: Request, _name: Str) -> NoBody {
    sent = request.any_sent()
    if not sent.body().is_empty() { _ = sent.read<NoFields>() }
    NoBody {}
  }
}

// The input of a route that takes no query.
pub type NoQuery {}

pub NoQuery is http.Input {
  source = :query

  fn read(request: Request, _name: Str) -> NoQuery {
    check_query_names(request, [])
    NoQuery {}
  }
}

pub fn check_query_names(request: Request, known: [Str]) {
  query = request.target().cut('?').1 else return
  for pair in query.split('&') {
    if pair.is_empty() { continue }
    sent = pair.cut('=').0
    name = sent.percent_decode(plus_is_space: true) else fail unknown_name(sent)
    if not known.has(name) { fail unknown_name(name) }
  }
}

// The name could be a claim code. As a field, it goes to its sender and not to the log.
fn unknown_name(name: Str) -> error.Error {
  error.with_field(error.new(400, "isn't a known query name", code: "unknown_name"), name)
}
