// Finds working codes in the texts that staff type. A code works until it's replaced or its ticket
// is closed.
import ./claim_code { ClaimCode, holds_code }
import ./state { State }

pub fn has_working_code_in(state: State, texts: [Text]) -> Bool {
  claim result == any id: Text {
    state.tickets.row(id) is some(ticket)
      and ticket.place is not :collected | :returned
      and holds_code(texts, ticket.code_hash)
  }

  texts.any(text => ClaimCode.all_in(text).any(code => is_working(state, code)))
}

fn is_working(state: State, code: ClaimCode) -> Bool {
  claim result == any id: Text {
    state.tickets.row(id) is some(ticket)
      and ticket.code_hash == code.hash()
      and ticket.place is not :collected | :returned
  }

  state.tickets.find(it => it.code, code.hash()) is some((_, found)) and not found.place.is_closed()
}
