// Releasing shoes against a claim code.
import ./bill { Bill }
import ./claim_code { CodeHash }
import ./state { State }
import ./ticket { Refusal, Stamp }

// Closes the ticket that has this code, and returns its bill.
pub fn release(edit state: State, code_hash: CodeHash, stamp: Stamp) -> Bill {
  // The shoes were ready, and this was their code. Their ticket is closed, and no other changes.
  claim if succeeds {
    (old state).tickets.row(result.ticket) is some(before)
      and before.place == :ready
      and before.code_hash == code_hash
      and result == Bill.of(result.ticket, before)
  }

  claim if succeeds {
    state.tickets.row(result.ticket) is some(after)
      and after.place == :collected
      and after.code_hash == code_hash
  }

  claim if succeeds {
    state.tickets.differs_only_at((old state).tickets, result.ticket)
  }

  // A code that has been used releases nothing.
  claim every id: Text {
    if (old state).tickets.row(id) is some(used)
        and used.code_hash == code_hash
        and used.place == :collected {
      fails
    }
  }

  // The code of shoes that are ready is never refused.
  claim every id: Text {
    if (old state).tickets.row(id) is some(waiting)
        and waiting.code_hash == code_hash
        and waiting.place == :ready {
      succeeds and result.ticket == id
    }
  }

  (id, found) = state.tickets.find(it => it.code, code_hash) else fail Refusal.unknown_code
  var ticket = copy found
  ticket.collect(stamp)
  state.tickets.put(id, ticket)
  Bill.of(id, ticket)
}
