// Refuses the parts of a request that its route doesn't take, which the library would ignore.
import error
import format
import json { Json }
import server/http { Input, Query, Request }

// The input of a route that takes no fields. Its body has to be missing, empty or `{}`.
pub type NoBody {}

data NoFields is Json {}

pub NoBody is Input {
  source = :body

  fn read(request: Request, _name: Str) -> NoBody {
    // The library's JSON input refuses an empty body, so this has to see the bytes first. Only the
    // opt-out `any_sent` shows them to an input.
    sent = request.any_sent()
    if not sent.body().is_empty() { _ = sent.read<NoFields>() }
    NoBody {}
  }
}

// The query of a route that takes none.
pub data NoQuery is Query {}

// A request's query, which hasn't been read yet. Q has a field for each name that the route takes.
pub data SentQuery<Q> { request: Request, values: http.Later<Q> }

const names_in<Q: Query>: [Str] = format.names_of<Q, http.InQuery>()

// Refuses a bad value first, and then any name that isn't one of Q's.
pub fn SentQuery.read<Q: Query + Input + Owned>(self) -> Q {
  query = @values.read()
  check_query_names(@request, names_in<Q>)
  query
}

fn check_query_names(request: Request, known: [Str]) {
  query = request.target().cut('?').1 else return
  for pair in query.split('&') {
    if pair.is_empty() { continue }
    sent = pair.cut('=').0
    name = sent.percent_decode(plus_is_space: true) else fail unknown_name(sent)
    if not known.has(name) { fail unknown_name(name) }
  }
}

// The name could be a claim code. As a field, it goes to its sender and not to the log.
fn unknown_name(name: Str) -> error.Error {
  error.with_field(error.new(400, "isn't a known query name", code: "unknown_name"), name)
}
