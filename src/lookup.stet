// The routes that find tickets, which all staff may use.
import json { Json }
import server/http { Request }
import server/store
import server/verbs { Verbs }
import ./bill { Bill }
import ./inputs { NoQuery }
import ./names { customer_keys }
import ./replies { TicketReply, bill_reply, ticket_reply }
import ./staff { AnyStaff }
import ./state { State, database }
import ./ticket { Place, Ticket, Words }

pub fn add_routes(edit router: http.Router<Text>) {
  router.read("GET /tickets", list)
  router.read("GET /tickets/:id", show)
  router.read("GET /tickets/:id/bill", show_bill)
}

fn show(_: AnyStaff<NoQuery>, id: Str) -> TicketReply { ticket_reply(database.state(), id) }

fn show_bill(_: AnyStaff<NoQuery>, id: Str) -> Bill { bill_reply(database.state(), id) }

type PageSize = Int where 1 <= it <= 200
data Search is http.Query { place: Place?, customer: Words?, from: Text = "", limit: PageSize = 50 }

data TicketPage { tickets: List<TicketReply>, next: Text? }
TicketPage is Json { writes_null = true }

// Lists the oldest first, which is the order to work in.
fn list(staff: AnyStaff<Search>, request: Request) -> TicketPage {
  search = staff.query
  database.read(request, state => {
    page = match (search.customer, search.place) {
      (some(name), _) => search.by_customer(state, name)
      (none, some(place)) => state.tickets
        .all_with_key(it => it.place, place.name)
        .page(search.from, search.limit, (id, ticket) => search.item(id, ticket))
      (none, none) =>
        state.tickets.all().page(search.from, search.limit, (id, ticket) => search.item(id, ticket))
    }

    TicketPage { tickets: page.items, next: page.next }
  })
}

fn Search.by_customer(self, state: State, name: Str) -> store.Page<TicketReply> {
  // The rarest key comes first, so that most tickets are ruled out by one lookup.
  keys = customer_keys(name).sorted_by(key => state.tickets.count_by(it => it.customer, key))

  // A cursor only fits the key that was walked, and the rarest may change between two pages.
  walked = keys.max_by(key => (key.size, key[..])) else panic("every name has a key")
  state.tickets.all_with_key(it => it.customer, walked).page(@from, @limit, (id, ticket) => {
    if keys.all(key => is_found_by(state, id, key)) { @item(id, ticket) } else { none }
  })
}

fn is_found_by(state: State, id: Str, key: Str) -> Bool {
  state.tickets.all_with_key(it => it.customer, key).from(id).through(id).count() > 0
}

// Returns none for a customer's ticket that's in another place than the one that was asked for.
fn Search.item(self, id: Str, ticket: Ticket) -> TicketReply? {
  if @place is some(place) and ticket.place != place { return none }
  TicketReply.of(id, ticket)
}
