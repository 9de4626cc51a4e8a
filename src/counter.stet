// The routes for counter staff.
import error
import format
import json { Json }
import server/http { Created, Reply, Request, Response }
import server/saved_state { Tx }
import server/verbs { Verbs }
import ./bill { Bill }
import ./claim_code { ClaimCode }
import ./inputs { NoQuery }
import ./release
import ./replies { TicketReply, refused, save_change, save_new }
import ./staff { Clerk }
import ./state { State, database }
import ./ticket { Answer, CodeReplacement, DropOff, Price, Quote, Refusal, Stamp, Words }

pub fn add_routes(edit router: http.Router<Text>) {
  router.write("POST /tickets", open_ticket)
  router.write("POST /tickets/:id/jobs/:number/answer", record_answer)
  router.write("POST /tickets/:id/repairs", add_repair)
  router.write("POST /tickets/:id/jobs/:number/drop", drop_repair)
  router.write("POST /tickets/:id/jobs/:number/price", correct_price)
  router.write("POST /pickups", pick_up)
  router.write("POST /returns", give_back)
  router.write("POST /tickets/:id/claim-code", replace_code)
}

fn stamp(tx: Tx) -> Stamp { Stamp { by: tx.user_id, at: tx.now } }

data Slip is Json { claim_code: Text, ticket: format.Flat<TicketReply> }

// This is the only time that a code is shown. The reply isn't kept for a repeat of the request,
// since that would put the code on the disk.
fn hand_over_slip(edit tx: Tx, code: ClaimCode, ticket: TicketReply) -> Response {
  tx.mark_response_secret()
  slip = Slip { claim_code: code.printed(), ticket: format.Flat { value: ticket } }
  Created(slip).respond()
}

fn open_ticket(clerk: Clerk<NoQuery>, request: Request, drop_off: DropOff) -> Response {
  database.write(request, clerk.caller, (state, tx) => {
    id = tx.new_id()
    code = ClaimCode.draw()
    opened = save_new(edit state, id, drop_off, code.hash(), stamp(tx))
    hand_over_slip(edit tx, code, opened)
  })
}

data Answered is Json { answer: Answer }

fn record_answer(
  clerk: Clerk<NoQuery>,
  request: Request,
  id: Str,
  number: Int,
  body: Answered,
) -> Response {
  database.write(request, clerk.caller, (state, _) => {
    changed = save_change(edit state, id, ticket => ticket.record_answer(number, body.answer))
    http.json_of(200, changed)
  })
}

fn add_repair(clerk: Clerk<NoQuery>, request: Request, id: Str, quote: Quote) -> Response {
  database.write(request, clerk.caller, (state, tx) => {
    changed = save_change(
      edit state,
      id,
      ticket => ticket.add_repair(quote, stamp(tx)),
      typed_texts: [quote.work],
    )
    http.json_of(200, changed)
  })
}

data Dropped is Json { reason: Words }

fn drop_repair(
  clerk: Clerk<NoQuery>,
  request: Request,
  id: Str,
  number: Int,
  body: Dropped,
) -> Response {
  database.write(request, clerk.caller, (state, tx) => {
    changed = save_change(
      edit state,
      id,
      ticket => ticket.drop_repair(number, body.reason, stamp(tx)),
      typed_texts: [body.reason],
    )
    http.json_of(200, changed)
  })
}

data Corrected is Json { price: Price, reason: Words }

fn correct_price(
  clerk: Clerk<NoQuery>,
  request: Request,
  id: Str,
  number: Int,
  body: Corrected,
) -> Response {
  database.write(request, clerk.caller, (state, tx) => {
    changed = save_change(
      edit state,
      id,
      ticket => ticket.correct_price(number, body.price, body.reason, stamp(tx)),
      typed_texts: [body.reason],
    )
    http.json_of(200, changed)
  })
}

data Pickup is Json { code: Text }

fn pick_up(clerk: Clerk<NoQuery>, request: Request, body: Pickup) -> Response {
  release_shoes(clerk, request, body.code, release.pick_up)
}

data Return is Json { code: Text, reason: Words }

fn give_back(clerk: Clerk<NoQuery>, request: Request, body: Return) -> Response {
  release_shoes(clerk, request, body.code, (state, code, by) => {
    release.give_back(edit state, code, body.reason, by)
  })
}

// The code is looked up and used in one change, and changes run one at a time. So of two clerks who
// enter it at the same moment, the second finds it used.
fn release_shoes(
  clerk: Clerk<NoQuery>,
  request: Request,
  typed_code: Str,
  close_ticket: fn(edit State, ClaimCode, Stamp) -> Bill fails Refusal,
) -> Response {
  code = error.check_field("code", ClaimCode.read(typed_code), "must be 12 letters and digits")
  database.write(request, clerk.caller, (state, tx) => {
    bill = close_ticket(edit state, code, stamp(tx)) catch refusal { fail refused(refusal) }

    // The store wouldn't keep a long reply when memory is short. So it's told to keep no bill, and
    // every retry is answered in the same way, by `bill_for_retry`.
    tx.mark_response_secret()
    http.json_of(200, bill)
  }) catch failure {
    bill_for_retry(code, failure)
  }
}

// A write fails with `already_done` only if this clerk's same request has succeeded under this key.
// That closed the ticket, so its bill can't have changed. Any other failure is passed on.
fn bill_for_retry(code: ClaimCode, failure: error.Error) -> Response {
  if failure.code != "already_done" { fail failure }
  bill = release.final_bill(database.state(), code) else panic("the first try closed the ticket")
  http.json_of(200, bill).as_repeat()
}

data LostCode is Json { identity_check: Words }

fn replace_code(clerk: Clerk<NoQuery>, request: Request, id: Str, body: LostCode) -> Response {
  database.write(request, clerk.caller, (state, tx) => {
    code = ClaimCode.draw()
    replacement = CodeReplacement { stamp: stamp(tx), identity_check: body.identity_check }
    changed = save_change(
      edit state,
      id,
      ticket => ticket.replace_code(code.hash(), replacement),
      typed_texts: [body.identity_check],
    )
    hand_over_slip(edit tx, code, changed)
  })
}
