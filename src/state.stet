// The stored data: one table of tickets, and its indexes.
import server/saved_state { Tx }
import server/store
import ./claim_code { CodeHash }
import ./names { customer_keys }
import ./rules
import ./ticket { Ticket }

pub data TicketIndexes {
  place: store.Index<Text>,
  customer: store.Index<Text>,
  code: store.Index<CodeHash>,
}

pub TicketIndexes is store.Indexes<Text, Ticket> {
  fn add_keys(edit self, _id: Text, ticket: Ticket) {
    // A code finds only its own ticket. The proofs about codes can't see that past the loop.
    claim every hash: CodeHash {
      @code.has(hash) == ((old self).code.has(hash) or hash == ticket.code_hash)
    }

    @place.add(ticket.place.name)
    for key in customer_keys(ticket.customer) { @customer.add(key) }
    @code.add_unique(ticket.code_hash)
  }
}

pub type State {
  pub tickets: store.Table<Text, Ticket, store.InMemory, TicketIndexes> = store.Table(),
}

pub State is store.Tables

pub const database = saved_state.Database<State>.new()

pub State is saved_state.Stored {
  // The library logs who called which route, and this adds which ticket they changed.
  fn add_to_change(before: State, edit after: State, edit tx: Tx) {
    _ = after.tickets.all_changes(before.tickets, (id, _, _) => {
      tx.log_after_commit("audit: changed ticket {id} caller {tx.user_id}")
      true
    })
  }

  fn rules(before: State, after: State, edit tx: Tx) {
    rules.enforce(before, after, edit tx)
    proved require true  // This passes the rules' proofs on to each route that makes a change.
  }
}
