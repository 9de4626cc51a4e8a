// Releasing shoes against a claim code, by a pickup or a return. Either closes their ticket.
import ./bill { Bill }
import ./claim_code { ClaimCode }
import ./code_in_text { has_working_code_in }
import ./state { State }
import ./ticket { Refusal, Stamp, Words }

// Closes the ticket that has this code, and returns its bill. It takes the code and not its hash,
// since any route could read a hash from the store, and release shoes with no code at all.
pub fn pick_up(edit state: State, code: ClaimCode, stamp: Stamp) -> Bill {
  // The shoes were ready, and this was their code. Their ticket is closed, and no other changes.
  claim if succeeds {
    (old state).tickets.row(result.ticket) is some(before)
      and before.place == :ready
      and before.code_hash == code.hash()
      and result == Bill.of(result.ticket, before)
      and state.tickets.row(result.ticket) is some(after)
      and after.is_collected_from(before, stamp)
  }

  claim if succeeds {
    state.tickets.differs_only_at((old state).tickets, result.ticket)
  }

  // A retry is sent this same bill.
  claim if succeeds { final_bill(state, code) == result }

  // A code that has been used releases nothing.
  claim every id: Text {
    if (old state).tickets.row(id) is some(used)
        and used.code_hash == code.hash()
        and used.place is :collected | :returned {
      fails Refusal.code_used
    }
  }

  // A wrong code always gets the same refusal, so it doesn't tell how close a guess was.
  claim if every id: Text { (old state).tickets.row(id)?.code_hash != code.hash() } {
    fails Refusal.unknown_code
  }

  // The code of shoes that are ready is never refused.
  claim every id: Text {
    if (old state).tickets.row(id) is some(waiting)
        and waiting.code_hash == code.hash()
        and waiting.place == :ready {
      succeeds and result.ticket == id
    }
  }

  (id, found) = state.tickets.find(it => it.code, code.hash()) else fail Refusal.unknown_code
  var ticket = copy found
  ticket.pick_up(stamp)
  state.tickets.put(id, ticket)
  Bill.of(id, ticket)
}

// Like `pick_up`, but for shoes on the shelf, whose unfinished work is called off.
pub fn give_back(edit state: State, code: ClaimCode, reason: Words, stamp: Stamp) -> Bill {
  // The shoes were on the shelf, and this was their code. Their ticket is closed, and no other
  // changes.
  claim if succeeds {
    (old state).tickets.row(result.ticket) is some(before)
      and before.place == :shelf
      and before.code_hash == code.hash()
      and state.tickets.row(result.ticket) is some(after)
      and after.is_returned_from(before, reason, stamp)
      and result == Bill.of(result.ticket, after)
  }

  claim if succeeds {
    state.tickets.differs_only_at((old state).tickets, result.ticket)
  }

  // A retry is sent this same bill.
  claim if succeeds { final_bill(state, code) == result }

  // A code that has been used releases nothing.
  claim every id: Text {
    if (old state).tickets.row(id) is some(used)
        and used.code_hash == code.hash()
        and used.place is :collected | :returned {
      fails Refusal.code_used
    }
  }

  // A wrong code always gets the same refusal, so it doesn't tell how close a guess was.
  claim if every id: Text { (old state).tickets.row(id)?.code_hash != code.hash() } {
    fails Refusal.unknown_code
  }

  // The code of shoes on the shelf is refused only for a working code in the reason.
  claim every id: Text {
    if (old state).tickets.row(id) is some(waiting)
        and waiting.code_hash == code.hash()
        and waiting.place == :shelf {
      if has_working_code_in(old state, [reason]) {
        fails Refusal.code_in_text
      } else {
        succeeds and result.ticket == id
      }
    }
  }

  (id, found) = state.tickets.find(it => it.code, code.hash()) else fail Refusal.unknown_code
  var ticket = copy found
  ticket.give_back(reason, stamp)

  // This comes before the save, so that the code that's being entered still counts.
  if has_working_code_in(state, [reason]) { fail Refusal.code_in_text }
  state.tickets.put(id, ticket)
  Bill.of(id, ticket)
}

// The bill of the ticket that this code has closed, or none if it hasn't closed one.
pub fn final_bill(state: State, code: ClaimCode) -> Bill? {
  claim every id: Text {
    if state.tickets.row(id) is some(ticket) and ticket.code_hash == code.hash() {
      if ticket.place is :collected | :returned {
        result == Bill.of(id, ticket)
      } else {
        result is none
      }
    }
  }

  claim if every id: Text { state.tickets.row(id)?.code_hash != code.hash() } { result is none }

  (id, ticket) = try state.tickets.find(it => it.code, code.hash())
  if ticket.place.is_closed() { Bill.of(id, ticket) } else { none }
}
