// The routes for counter staff.
import server/http { Created, Reply, Request, Response }
import server/saved_state { Tx }
import server/verbs { Verbs }
import ./replies { TicketReply, refused }
import ./staff { Clerk }
import ./state { database }
import ./ticket { DropOff, Stamp, Ticket }

pub fn add_routes(edit router: http.Router<Text>) { router.write("POST /tickets", open_ticket) }

fn stamp(tx: Tx) -> Stamp { Stamp { by: tx.user_id, at: tx.now } }

fn open_ticket(clerk: Clerk, request: Request, drop_off: DropOff) -> Response {
  database.write(request, clerk.caller, (state, tx) => {
    id = tx.new_id()
    ticket = Ticket.open(drop_off, stamp(tx)) catch refusal { fail refused(refusal) }
    state.tickets.insert(id, ticket)
    Created(TicketReply.of(id, ticket)).respond()
  })
}
