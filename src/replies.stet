// Reads or saves a ticket for a route, and makes the reply or the refusal. Replies have types of
// their own, so that a field that's added to a stored ticket isn't sent by accident.
import error
import json { Json }
import ./bill { Bill }
import ./claim_code { CodeHash }
import ./code_in_text { has_working_code_in }
import ./state { State }
import ./ticket {
  Change, CodeReplacement, Consent, DropOff, Job, Place, Price, Refusal, Shoes, Stamp, Ticket,
  max_corrections, max_jobs,
}

pub data JobReply {
  number: Int,
  shoes: Shoes,
  work: Text,
  price: Price,
  consent: Consent,
  done: Bool,
}

pub data TicketReply is Json {
  id: Text,
  customer: Text,
  description: Text,
  shoes: Shoes,
  place: Place,
  jobs: List<JobReply>,
  opened: Stamp,
  collected: Stamp?,
  code_replacements: List<CodeReplacement>,
  changes: List<Change>,
}

pub fn TicketReply.of(id: Str, ticket: Ticket) -> TicketReply {
  claim result.id == id and result.place == ticket.place and result.jobs.size == ticket.jobs.size

  // A clerk tells whose shoes these are by what was noted at drop-off.
  claim result.customer == ticket.customer and result.description == ticket.description
  claim result.shoes == ticket.shoes

  // No stamp, change of code or change to the work is hidden.
  claim result.opened == ticket.opened and result.collected == ticket.collected
  claim result.code_replacements == ticket.code_replacements and result.changes == ticket.changes

  // The price that a clerk reads out is the one that's billed, under the number that answers it.
  claim every index, job in ticket.jobs { shows_job(result.jobs[index], index + 1, job) }

  var jobs = List<JobReply>()
  for index, job in ticket.jobs {
    quote = job.quote
    jobs.push(JobReply {
      number: index + 1,
      shoes: quote.shoes,
      work: quote.work,
      price: job.price(),
      consent: job.consent,
      done: job.is_done,
    })
  }

  TicketReply {
    id,
    customer: ticket.customer,
    description: ticket.description,
    shoes: ticket.shoes,
    place: ticket.place,
    jobs,
    opened: ticket.opened,
    collected: ticket.collected,
    code_replacements: ticket.code_replacements,
    changes: ticket.changes,
  }
}

spec fn shows_job(shown: JobReply, number: Int, job: Job) -> Bool {
  shown.number == number
    and shown.shoes == job.quote.shoes
    and shown.work == job.quote.work
    and shown.price == job.price()
    and shown.consent == job.consent
    and shown.done == job.is_done
}

pub fn ticket_reply(state: State, id: Str) -> TicketReply {
  TicketReply.of(id, error.found(state.tickets.get(id)))
}

pub fn bill_reply(state: State, id: Str) -> Bill { Bill.of(id, error.found(state.tickets.get(id))) }

// Opens a ticket under an id that isn't in use, and returns it.
pub fn save_new(
  edit state: State,
  id: Str,
  drop_off: DropOff,
  code_hash: CodeHash,
  stamp: Stamp,
) -> TicketReply {
  ticket = Ticket.open(drop_off, code_hash, stamp) catch refusal { fail refused(refusal) }
  refuse_working_codes(state, drop_off.texts())
  state.tickets.insert(id, ticket)
  TicketReply.of(id, ticket)
}

// Changes one ticket, and returns it as it then is. `typed_texts` are all the texts that came with
// the change. A working code is refused even in one that isn't kept, such as the reason for
// a repeated drop.
pub fn save_change(
  edit state: State,
  id: Str,
  change: fn(edit Ticket) fails Refusal,
  typed_texts: [Text] = [],
) -> TicketReply {
  claim if succeeds { state.tickets.differs_only_at((old state).tickets, id) }
  claim if succeeds {
    state.tickets.row(id) is some(saved) and result == TicketReply.of(id, saved)
  }

  var ticket = error.found(state.tickets.get(id))
  change(edit ticket) catch refusal { fail refused(refusal) }
  refuse_working_codes(state, typed_texts)
  state.tickets.put(id, ticket)
  TicketReply.of(id, ticket)
}

// Proves that `save_change` passes the stored ticket to a change, saves whatever that makes of it,
// and itself refuses only a code in a text. Its own claims can't mention its closure. Nothing calls
// this.
pub fn accepted_change_is_saved(
  edit state: State,
  id: Str,
  changed: Ticket,
  typed_texts: [Text],
) -> Bool {
  claim succeeds and result

  stored = copy state.tickets.get(id) else return true
  if has_working_code_in(state, typed_texts) { return true }

  _ = save_change(edit state, id, ticket => {
    if ticket != stored { fail Refusal.no_such_job }
    ticket = changed
  }, typed_texts)

  state.tickets.get(id) == changed
}

// Call this after every other check, whose refusals come first, and before the ticket is saved, so
// that a code that's being replaced still counts.
fn refuse_working_codes(state: State, texts: [Text]) {
  if has_working_code_in(state, texts) { fail refused(:code_in_text) }
}

pub fn refused(refusal: Refusal) -> error.Error {
  (status, message) = explain(refusal)
  error.new(status, message, code: "{refusal}")
}

table explain(refusal: Refusal) -> (u16, error.Sentence) {
  :no_repairs           => (400, "A ticket needs at least one repair.")
  :too_many_jobs        => (400, "A ticket holds at most {max_jobs} jobs.")
  :shoe_not_on_ticket   => (400, "That shoe isn't on the ticket.")
  :no_such_job          => (404, "The ticket has no such job.")
  :not_on_shelf         => (409, "The shoes aren't on the shelf.")
  :not_on_bench         => (409, "The shoes aren't on the bench.")
  :work_not_done        => (409, "There's still work to do on this ticket.")
  :not_approved         => (409, "That job isn't an agreed repair or an approved extra.")
  :not_an_extra         => (409, "That job is a repair, and only an extra takes an answer.")
  :not_a_repair         => (409, "That job is an extra, and only a repair can be dropped.")
  :already_declined     => (409, "The customer has declined that extra. Propose it again.")
  :work_already_done    => (409, "That job has already been done.")
  :price_too_high       => (409, "A price can't be more than the job's first price.")
  :too_many_corrections => (409, "A ticket takes at most {max_corrections} corrections.")
  :ticket_closed        => (409, "The shoes have left the shop, so the ticket is closed.")
  :unknown_code         => (404, "No ticket has that claim code.")
  :code_used            => (409, "That claim code has been used.")
  :not_ready            => (409, "The shoes aren't ready yet.")
  :too_many_codes       => (409, "This ticket's code has been replaced too many times.")
  :code_in_text         => (400, "A text holds a claim code. Take the code out, and try again.")
}
