// The stored data, and the rules that every change to it has to keep.
import unicode
import server/saved_state { Tx }
import server/store
import ./claim_code { CodeHash }
import ./ticket { Ticket }

pub data TicketIndexes {
  place: store.Index<Text>,
  customer: store.Index<Text>,
  code: store.Index<CodeHash>,
}

pub TicketIndexes is store.Indexes<Text, Ticket> {
  fn add_keys(edit self, _id: Text, ticket: Ticket) {
    @place.add(ticket.place.name)
    @customer.add(unicode.name_key(ticket.customer))
    @code.add_unique(ticket.code_hash)
  }
}

pub type State {
  pub tickets: store.Table<Text, Ticket, store.InMemory, TicketIndexes> = store.Table(),
}

pub State is store.Tables

pub const database = saved_state.Database<State>.new()

pub State is saved_state.Stored {
  fn rules(before: State, after: State, edit tx: Tx) {
    State { tickets } = after  // A new table won't compile until it's listed here.

    none_is_lost = tickets.all_changes(before.tickets, (_, _, now) => now is not none)
    kept_none_is_lost = tx.keeps_rule("a ticket is never removed", none_is_lost)
    proved require kept_none_is_lost
  }
}
