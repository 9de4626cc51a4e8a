// Refuses the parts of a request that its route doesn't take, which the library would ignore.
import json { Json }
import server/http { Request }

// The input of a route that takes no fields. Its body has to be missing, empty or `{}`.
pub type NoBody {}

data NoFields is Json {}

pub NoBody is http.Input {
  source = :body

  fn read(request: Request, _name: Str) -> NoBody {
    sent = request.any_sent()
    if not sent.body().is_empty() { _ = sent.read<NoFields>() }
    NoBody {}
  }
}
