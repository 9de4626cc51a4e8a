// The routes for cobblers.
import server/http { Request, Response }
import server/verbs { Verbs }
import ./inputs { NoBody, NoQuery }
import ./replies { save_change }
import ./staff { Cobbler }
import ./state { database }
import ./ticket { Quote }

pub fn add_routes(edit router: http.Router<Text>) {
  router.write("POST /tickets/:id/bench", move_to_bench)
  router.write("POST /tickets/:id/shelf", move_to_shelf)
  router.write("POST /tickets/:id/jobs/:number/done", finish_job)
  router.write("POST /tickets/:id/jobs/:number/undone", take_back_mark)
  router.write("POST /tickets/:id/ready", move_to_ready)
  router.write("POST /tickets/:id/extras", propose_extra)
}

fn move_to_bench(cobbler: Cobbler<NoQuery>, request: Request, id: Str, _: NoBody) -> Response {
  database.write(request, cobbler.caller, (state, _) => {
    changed = save_change(edit state, id, ticket => ticket.move_to_bench())
    http.json_of(200, changed)
  })
}

fn move_to_shelf(cobbler: Cobbler<NoQuery>, request: Request, id: Str, _: NoBody) -> Response {
  database.write(request, cobbler.caller, (state, _) => {
    changed = save_change(edit state, id, ticket => ticket.move_to_shelf())
    http.json_of(200, changed)
  })
}

fn finish_job(
  cobbler: Cobbler<NoQuery>,
  request: Request,
  id: Str,
  number: Int,
  _: NoBody,
) -> Response {
  database.write(request, cobbler.caller, (state, _) => {
    changed = save_change(edit state, id, ticket => ticket.finish_job(number))
    http.json_of(200, changed)
  })
}

fn take_back_mark(
  cobbler: Cobbler<NoQuery>,
  request: Request,
  id: Str,
  number: Int,
  _: NoBody,
) -> Response {
  database.write(request, cobbler.caller, (state, _) => {
    changed = save_change(edit state, id, ticket => ticket.take_back_mark(number))
    http.json_of(200, changed)
  })
}

fn move_to_ready(cobbler: Cobbler<NoQuery>, request: Request, id: Str, _: NoBody) -> Response {
  database.write(request, cobbler.caller, (state, _) => {
    changed = save_change(edit state, id, ticket => ticket.move_to_ready())
    http.json_of(200, changed)
  })
}

fn propose_extra(cobbler: Cobbler<NoQuery>, request: Request, id: Str, quote: Quote) -> Response {
  database.write(request, cobbler.caller, (state, _) => {
    changed =
      save_change(edit state, id, ticket => ticket.propose_extra(quote), typed_texts: [quote.work])
    http.json_of(200, changed)
  })
}
