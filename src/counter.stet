// The routes for counter staff.
import json { Json }
import server/http { Created, Reply, Request, Response }
import server/saved_state { Tx }
import server/verbs { Verbs }
import ./replies { TicketReply, change_ticket, refused }
import ./staff { Clerk }
import ./state { database }
import ./ticket { Answer, DropOff, Stamp, Ticket }

pub fn add_routes(edit router: http.Router<Text>) {
  router.write("POST /tickets", open_ticket)
  router.write("POST /tickets/:id/jobs/:number/answer", record_answer)
}

fn stamp(tx: Tx) -> Stamp { Stamp { by: tx.user_id, at: tx.now } }

fn open_ticket(clerk: Clerk, request: Request, drop_off: DropOff) -> Response {
  database.write(request, clerk.caller, (state, tx) => {
    id = tx.new_id()
    ticket = Ticket.open(drop_off, stamp(tx)) catch refusal { fail refused(refusal) }
    state.tickets.insert(id, ticket)
    Created(TicketReply.of(id, ticket)).respond()
  })
}

data Answered is Json { answer: Answer }

fn record_answer(clerk: Clerk, request: Request, id: Str, number: Int, body: Answered) -> Response {
  database.write(request, clerk.caller, (state, _) => {
    change_ticket(edit state, id, ticket => ticket.record_answer(number, body.answer))
  })
}
