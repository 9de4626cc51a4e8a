// Proves that replies give away nothing about a stored code. Nothing calls this: main.stet imports
// it so that it's proved.
import error
import ./bill { Bill }
import ./claim_code { ClaimCode, CodeHash, holds_code }
import ./code_in_text { has_working_code_in }
import ./release
import ./replies { TicketReply, bill_reply, refused, save_change, save_new, ticket_reply }
import ./state { State }
import ./ticket { Answer, CodeReplacement, DropOff, Price, Quote, Stamp, Ticket, Words }

// Each route that reads a stored ticket, with its inputs. Add a case for each new one. The list of
// tickets is left to privacy.tests, since a proof can't compare two walks of a table.
pub type Call =
  | open(DropOff, CodeHash, Stamp)
  | show
  | show_bill
  | move_to_bench
  | move_to_shelf
  | finish_job(Int)
  | take_back_mark(Int)
  | move_to_ready
  | propose_extra(Quote)
  | record_answer(Int, Answer)
  | add_repair(Quote, Stamp)
  | drop_repair(Int, Words, Stamp)
  | correct_price(Int, Price, Words, Stamp)
  | replace_code(CodeHash, CodeReplacement)
  | pick_up(ClaimCode, Stamp)
  | give_back(ClaimCode, Words, Stamp)
  | retry_release(ClaimCode)

fn Call.texts(self) -> List<Text> {
  match self {
    :open(drop_off, _, _) => drop_off.texts()
    :propose_extra(quote) | :add_repair(quote, _) => [quote.work]
    :drop_repair(_, reason, _) | :correct_price(_, _, reason, _) | :give_back(_, reason, _) => [
      reason,
    ]
    :replace_code(_, replacement) => [replacement.identity_check]
    else => []
  }
}

// Whether the caller sent the code that has this hash, at a pickup, at a return or in a text.
fn Call.sends(self, hash: CodeHash) -> Bool {
  if self is :pick_up(code, _) | :retry_release(code) { return code.hash() == hash }
  if self is :give_back(code, _, _) and code.hash() == hash { return true }
  holds_code(@texts(), hash)
}

type Outcome = ticket(TicketReply) | bill(Bill) | refusal(error.Error)

// Each case does what its handler does with the state.
fn reply_to(edit state: State, id: Str, call: Call) -> Outcome {
  match call {
    :open(drop_off, hash, stamp) => :ticket(save_new(edit state, id, drop_off, hash, stamp))
    :show => :ticket(ticket_reply(state, id))
    :show_bill => :bill(bill_reply(state, id))
    :move_to_bench => :ticket(save_change(edit state, id, it => it.move_to_bench()))
    :move_to_shelf => :ticket(save_change(edit state, id, it => it.move_to_shelf()))
    :finish_job(number) => :ticket(save_change(edit state, id, it => it.finish_job(number)))
    :take_back_mark(number) => :ticket(save_change(edit state, id, it => it.take_back_mark(number)))
    :move_to_ready => :ticket(save_change(edit state, id, it => it.move_to_ready()))
    :propose_extra(quote) =>
      :ticket(save_change(edit state, id, it => it.propose_extra(quote), call.texts()))
    :record_answer(number, answer) =>
      :ticket(save_change(edit state, id, it => it.record_answer(number, answer)))
    :add_repair(quote, stamp) =>
      :ticket(save_change(edit state, id, it => it.add_repair(quote, stamp), call.texts()))
    :drop_repair(number, reason, stamp) => :ticket(
      save_change(edit state, id, it => it.drop_repair(number, reason, stamp), call.texts())
    )
    :correct_price(number, price, reason, stamp) => :ticket(
      save_change(
        edit state,
        id,
        it => it.correct_price(number, price, reason, stamp),
        call.texts(),
      )
    )
    :replace_code(hash, replacement) =>
      :ticket(save_change(edit state, id, it => it.replace_code(hash, replacement), call.texts()))
    :pick_up(code, stamp) =>
      :bill(release.pick_up(edit state, code, stamp) catch refusal { fail refused(refusal) })
    :give_back(code, reason, stamp) => :bill(
      release.give_back(edit state, code, reason, stamp) catch refusal { fail refused(refusal) }
    )
    :retry_release(code) => :bill(error.found(release.final_bill(state, code)))
  }
}

fn outcome_of(state: State, id: Str, call: Call) -> Outcome {
  var scratch = copy state

  // allow(lost-edit): each run has a state of its own, and only its reply is compared.
  reply_to(edit scratch, id, call) catch failure { :refusal(failure) }
}

// Giving a ticket another code, as `twin` has, makes no difference to a reply or a refusal about
// that ticket or any other, unless the caller has sent one of the two codes.
pub fn code_changes_no_reply(
  edit state: State,
  asked_id: Str,
  call: Call,
  id: Str,
  twin: Ticket,
) -> ProofOnly<Bool> fails nothing {
  claim result

  ticket = state.tickets.get(id) else return proof_only(true)
  if call.sends(ticket.code_hash) or call.sends(twin.code_hash) { return proof_only(true) }

  before = outcome_of(state, asked_id, call)
  state.tickets.put(id, twin)

  // The texts hold neither code, so they're refused in both runs or in neither.
  prove has_working_code_in(state, call.texts()) == has_working_code_in(old state, call.texts())
  after = outcome_of(state, asked_id, call)

  // There are too many calls for one search, so these take a few at a time.
  spec agree = not twin.differs_only_in_code(ticket) or identical(before, after)
  prove if call is :open(_, _, _) | :show | :show_bill | :replace_code(_, _) { agree }
  prove if call is :move_to_bench | :move_to_shelf | :move_to_ready { agree }
  prove if call is :take_back_mark(_) { agree }
  prove if call is :finish_job(_) | :propose_extra(_) | :record_answer(_, _) { agree }
  prove if call is :add_repair(_, _) | :drop_repair(_, _, _) | :correct_price(_, _, _, _) { agree }
  prove if call is :pick_up(_, _) { agree }
  prove if call is :give_back(_, _, _) { agree }
  prove if call is :retry_release(_) { agree }

  proof_only(not twin.differs_only_in_code(ticket) or identical(before, after))
}
