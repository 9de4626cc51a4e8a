// One ticket, and all that may happen to it. Nothing here knows about HTTP or the store.
import json { Json }
import server/store
import ./claim_code { CodeHash }

pub const max_jobs = 100
pub const max_code_replacements = 100
pub const max_corrections = 100

pub type Money = Decimal(2)
pub type Price = Money where 0 <= it <= 1_000_000
pub type Words = Text where it.size <= 500, not it.is_blank(), "can't be blank"

pub type Shoes = left | right | pair
pub type Place = shelf | bench | ready | collected | returned

// Whether the shoes have left the shop.
pub table Place.is_closed(self) -> Bool {
  :shelf or :bench or :ready => false
  :collected or :returned    => true
}

// Who did something, and when.
pub data Stamp is Json { by: Text, at: Moment }

// A piece of work and its price. The price of work on a pair is for both shoes.
pub data Quote is Json { shoes: Shoes, work: Words, price: Price }

// A repair is agreed at the counter, and may be dropped. The other three are for an extra.
pub type Consent = agreed | unanswered | approved | declined | dropped
pub type Answer = yes | no

// The quote never changes, so it has the job's first price.
pub data Job {
  quote: Quote,
  consent: Consent,
  is_done: Bool = false,
  corrected_price: Price? = none,
}

pub fn Job.price(self) -> Price {
  claim if @corrected_price is some(price) { result == price } else { result == @quote.price }

  @corrected_price else @quote.price
}

// Whether the customer has asked for this work.
pub table Consent.is_given(self) -> Bool {
  :agreed or :approved                 => true
  :unanswered or :declined or :dropped => false
}

// A new code gets round the need for the old one, so the ticket keeps who gave it out, and how they
// knew the customer.
pub data CodeReplacement is Json { stamp: Stamp, identity_check: Words }

pub type ChangeKind = added | dropped | repriced | returned

// An entry in a ticket's record of what has changed since drop-off. `job` is a job's number.
pub data Change is Json {
  kind: ChangeKind,
  stamp: Stamp,
  job: Int? = none,
  reason: Words? = none,
  old_price: Price? = none,
  new_price: Price? = none,
}

pub type Refusal =
  | no_repairs
  | too_many_jobs
  | shoe_not_on_ticket
  | no_such_job
  | not_on_shelf
  | not_on_bench
  | work_not_done
  | not_approved
  | not_an_extra
  | not_a_repair
  | already_declined
  | work_already_done
  | price_too_high
  | too_many_corrections
  | ticket_closed
  | unknown_code
  | code_used
  | not_ready
  | too_many_codes
  | code_in_text

// A ticket has one place and its shoes have none of their own, so a pair can't be split.
pub type Ticket {
  pub readonly customer: Words,
  pub readonly description: Words,
  pub readonly shoes: Shoes,
  pub readonly opened: Stamp,
  pub readonly code_hash: CodeHash,
  pub readonly jobs: List<Job>,
  pub readonly place: Place = :shelf,
  // Who released the shoes, by a pickup or a return. Replies and saved tickets both use this name.
  pub readonly collected: Stamp? = none,
  pub readonly code_replacements: List<CodeReplacement> = [],
  pub readonly changes: List<Change> = [],
}
  claim (@place is :collected | :returned) == (@collected is not none)
  claim @jobs.size <= max_jobs
  // There's no work on a shoe that the customer didn't bring.
  claim every job in @jobs { @shoes == :pair or job.quote.shoes == @shoes }
  // Neither shoe is ready, or leaves the shop, until the work on both is done or called off.
  claim if @place is :ready | :collected | :returned {
    every job in @jobs {
      job.is_done or job.consent is :unanswered | :declined | :dropped
    }
  }
  // No work is recorded as done unless the customer asked for it.
  claim every job in @jobs {
    if job.is_done { job.consent is :agreed | :approved }
  }
  // No job costs more than its first price.
  claim every job in @jobs { job.price() <= job.quote.price }

pub Ticket is store.Row

// What a customer leaves at the counter, and the repairs that they agree to there.
pub data DropOff is Json { customer: Words, description: Words, shoes: Shoes, repairs: List<Quote> }

pub fn DropOff.texts(self) -> List<Text> {
  texts: List<Text> = [@customer, @description]
  texts + @repairs.map(quote => quote.work)
}

fn Shoes.include(self, other: Shoes) -> Bool { self == :pair or self == other }

pub fn Ticket.open(drop_off: DropOff, code_hash: CodeHash, opened: Stamp) -> Ticket {
  claim succeeds
    == (1 <= drop_off.repairs.size <= max_jobs and every quote in drop_off.repairs {
      drop_off.shoes == :pair or quote.shoes == drop_off.shoes
    })

  claim if succeeds { result.place == :shelf and result.code_hash == code_hash }
  claim if succeeds {
    result.customer == drop_off.customer
      and result.description == drop_off.description
      and result.shoes == drop_off.shoes
      and result.opened == opened
      and result.code_replacements.is_empty()
      and result.changes.is_empty()
  }

  // Its jobs are the repairs as they were entered, and all are still to do.
  claim if succeeds {
    result.jobs == drop_off.repairs.map(quote => Job { quote, consent: :agreed, is_done: false })
  }

  DropOff { customer, description, shoes, repairs } = drop_off
  if repairs.is_empty() { fail Refusal.no_repairs }
  if repairs.size > max_jobs { fail Refusal.too_many_jobs }
  if not repairs.all(quote => shoes.include(quote.shoes)) { fail Refusal.shoe_not_on_ticket }

  jobs = repairs.map(quote => Job { quote, consent: :agreed })
  Ticket { customer, description, shoes, opened, code_hash, jobs }
}

// Jobs are numbered from 1, and keep their numbers.
fn Ticket.index_of(self, number: Int) -> Int {
  if not (1 <= number <= @jobs.size) { fail Refusal.no_such_job }
  number - 1
}

pub fn Ticket.move_to_bench(edit self) {
  claim succeeds == (old @place == :shelf)
  claim if succeeds { self == Ticket { ..old self, place: :bench } }

  if @place != :shelf { fail Refusal.not_on_shelf }
  @place = :bench
}

pub fn Ticket.move_to_shelf(edit self) {
  claim succeeds == (old @place == :bench)
  claim if succeeds { self == Ticket { ..old self, place: :shelf } }

  if @place != :bench { fail Refusal.not_on_bench }
  @place = :shelf
}

pub fn Ticket.finish_job(edit self, number: Int) {
  // Any work that the customer asked for can be marked done at the bench, even a second time.
  claim succeeds
    == (old @place == :bench
      and 1 <= number <= old @jobs.size
      and (old @jobs)[number - 1].consent is :agreed | :approved)
  claim if succeeds {
    @jobs[number - 1] == Job { ..(old @jobs)[number - 1], is_done: true }
  }

  claim self == Ticket { ..old self, jobs: @jobs }

  // Finishing the work on one shoe doesn't finish any on the other.
  claim @jobs.size == old @jobs.size
  claim every index in 0..@jobs.size { index + 1 == number or @jobs[index] == (old @jobs)[index] }

  index = @index_of(number)
  if @place != :bench { fail Refusal.not_on_bench }
  if not @jobs[index].consent.is_given() { fail Refusal.not_approved }
  @jobs[index].is_done = true
}

pub fn Ticket.take_back_mark(edit self, number: Int) {
  // Any job of an open ticket will do, wherever the shoes are, and even if it isn't marked done.
  claim succeeds == (old @place is not :collected | :returned and 1 <= number <= old @jobs.size)
  claim if succeeds {
    @jobs[number - 1] == Job { ..(old @jobs)[number - 1], is_done: false }
  }

  // Nothing else changes, except that ready shoes that lose a mark go back to the shelf.
  claim if succeeds {
    was_done = (old @jobs)[number - 1].is_done
    @place == if old @place == :ready and was_done { :shelf } else { old @place }
  }

  claim self == Ticket { ..old self, jobs: @jobs, place: @place }
  claim @jobs.size == old @jobs.size
  claim every index in 0..@jobs.size { index + 1 == number or @jobs[index] == (old @jobs)[index] }

  index = @index_of(number)
  if @place.is_closed() { fail Refusal.ticket_closed }
  if not @jobs[index].is_done { return }
  if @place == :ready { @place = :shelf }  // There's more work to do.
  @jobs[index].is_done = false
}

pub fn Ticket.move_to_ready(edit self) {
  // Nothing but unfinished work keeps shoes on the bench. An extra that nobody answers doesn't.
  claim succeeds
    == (old @place == :bench and every job in old @jobs {
      job.is_done or job.consent is :unanswered | :declined | :dropped
    })

  claim if succeeds { self == Ticket { ..old self, place: :ready } }

  if @place != :bench { fail Refusal.not_on_bench }
  if @jobs.any(job => job.consent.is_given() and not job.is_done) { fail Refusal.work_not_done }
  @place = :ready
}

pub fn Ticket.propose_extra(edit self, quote: Quote) {
  claim succeeds
    == (old @place is not :collected | :returned
      and old @jobs.size < max_jobs
      and (@shoes == :pair or quote.shoes == @shoes))
  claim if succeeds { @jobs == old @jobs + [Job { quote, consent: :unanswered }] }
  claim self == Ticket { ..old self, jobs: @jobs }

  @check_new_job(quote)
  @jobs.push(Job { quote, consent: :unanswered })
}

pub fn Ticket.add_repair(edit self, quote: Quote, stamp: Stamp) {
  claim succeeds
    == (old @place is not :collected | :returned
      and old @jobs.size < max_jobs
      and (@shoes == :pair or quote.shoes == @shoes))
  claim if succeeds {
    @jobs == old @jobs + [Job { quote, consent: :agreed }]
      and @changes == old @changes + [Change { kind: :added, stamp, job: @jobs.size }]
      and @place == if old @place == :ready { :shelf } else { old @place }
  }

  claim self == Ticket { ..old self, jobs: @jobs, place: @place, changes: @changes }

  @check_new_job(quote)
  if @place == :ready { @place = :shelf }  // There's more work to do.
  @jobs.push(Job { quote, consent: :agreed })
  @changes.push(Change { kind: :added, stamp, job: @jobs.size })
}

fn Ticket.check_new_job(self, quote: Quote) {
  if @place.is_closed() { fail Refusal.ticket_closed }
  if not @shoes.include(quote.shoes) { fail Refusal.shoe_not_on_ticket }
  if @jobs.size == max_jobs { fail Refusal.too_many_jobs }
}

// A yes can be withdrawn until the work is done. A no is final, so a late or repeated yes can't
// bring back a charge.
pub fn Ticket.record_answer(edit self, number: Int, answer: Answer) {
  claim succeeds
    == (old @place is not :collected | :returned
      and 1 <= number <= old @jobs.size
      and takes_answer((old @jobs)[number - 1], answer))
  claim if succeeds {
    @jobs[number - 1] == Job {
      ..(old @jobs)[number - 1],
      consent: if answer == :yes { :approved } else { :declined },
    }
  }

  // Nothing else changes, except that a first yes sends ready shoes back to the shelf.
  claim if succeeds {
    is_first_yes = answer == :yes and (old @jobs)[number - 1].consent == :unanswered
    @place == if old @place == :ready and is_first_yes { :shelf } else { old @place }
  }

  claim self == Ticket { ..old self, jobs: @jobs, place: @place }

  // An answer is about one extra alone.
  claim @jobs.size == old @jobs.size
  claim every index in 0..@jobs.size { index + 1 == number or @jobs[index] == (old @jobs)[index] }

  index = @index_of(number)
  Job { consent, is_done, .. } = @jobs[index]
  if @place.is_closed() { fail Refusal.ticket_closed }
  if consent is :agreed | :dropped { fail Refusal.not_an_extra }

  match answer {
    :yes => {
      if consent == :declined { fail Refusal.already_declined }
      if @place == :ready and not is_done { @place = :shelf }  // There's more work to do.
      @jobs[index].consent = :approved
    }
    :no => {
      if is_done { fail Refusal.work_already_done }
      @jobs[index].consent = :declined
    }
  }
}

spec fn takes_answer(job: Job, answer: Answer) -> Bool {
  match job.consent {
    :agreed | :dropped => false
    :unanswered => true
    :approved => answer == :yes or not job.is_done
    :declined => answer == :no
  }
}

pub fn Ticket.drop_repair(edit self, number: Int, reason: Words, stamp: Stamp) {
  claim succeeds
    == (old @place is not :collected | :returned
      and 1 <= number <= old @jobs.size
      and (old @jobs)[number - 1].consent is :agreed | :dropped
      and not (old @jobs)[number - 1].is_done)
  claim if succeeds {
    @jobs[number - 1] == Job { ..(old @jobs)[number - 1], consent: :dropped }
  }

  // Only the first drop goes on record.
  claim if succeeds {
    if (old @jobs)[number - 1].consent == :dropped {
      @changes == old @changes
    } else {
      @changes == old @changes + [Change { kind: :dropped, stamp, job: number, reason }]
    }
  }

  // The shoes don't move, and no other job changes.
  claim self == Ticket { ..old self, jobs: @jobs, changes: @changes }
  claim @jobs.size == old @jobs.size
  claim every index in 0..@jobs.size { index + 1 == number or @jobs[index] == (old @jobs)[index] }

  index = @index_of(number)
  Job { consent, is_done, .. } = @jobs[index]
  if @place.is_closed() { fail Refusal.ticket_closed }
  if consent == :dropped { return }
  if consent != :agreed { fail Refusal.not_a_repair }
  if is_done { fail Refusal.work_already_done }
  @jobs[index].consent = :dropped
  @changes.push(Change { kind: :dropped, stamp, job: number, reason })
}

pub fn Ticket.correct_price(edit self, number: Int, price: Price, reason: Words, stamp: Stamp) {
  claim succeeds
    == (old @place is not :collected | :returned
      and 1 <= number <= old @jobs.size
      and takes_price((old @jobs)[number - 1], price, old @changes))
  claim if succeeds { @jobs[number - 1].price() == price }

  // Sending the current price changes nothing, and any other goes on record.
  claim if succeeds {
    was = (old @jobs)[number - 1]
    if price == was.price() {
      self == old self
    } else {
      @jobs[number - 1] == Job { ..was, corrected_price: price }
        and @changes
          == old @changes + [
            Change {
              kind: :repriced,
              stamp,
              job: number,
              reason,
              old_price: was.price(),
              new_price: price,
            },
          ]
    }
  }

  // The shoes don't move, and no other job changes.
  claim self == Ticket { ..old self, jobs: @jobs, changes: @changes }
  claim @jobs.size == old @jobs.size
  claim every index in 0..@jobs.size { index + 1 == number or @jobs[index] == (old @jobs)[index] }

  index = @index_of(number)
  old_price = @jobs[index].price()
  if @place.is_closed() { fail Refusal.ticket_closed }
  if not @jobs[index].consent.is_given() { fail Refusal.not_approved }
  if price == old_price { return }
  if price > @jobs[index].quote.price { fail Refusal.price_too_high }
  if @changes.count(change => change.kind == :repriced) >= max_corrections {
    fail Refusal.too_many_corrections
  }

  @jobs[index].corrected_price = price
  @changes.push(Change { kind: :repriced, stamp, job: number, reason, old_price, new_price: price })
}

spec fn takes_price(job: Job, price: Price, changes: [Change]) -> Bool {
  job.consent is :agreed | :approved
    and price <= job.quote.price
    and (price == job.price()
      or changes.count(change => change.kind == :repriced) < max_corrections)
}

// Whether this is `before` once it has been collected, with nothing else changed.
pub spec fn Ticket.is_collected_from(self, before: Ticket, stamp: Stamp) -> Bool {
  before.place == :ready and self == Ticket { ..before, place: :collected, collected: stamp }
}

pub fn Ticket.pick_up(edit self, stamp: Stamp) {
  claim succeeds == (old @place == :ready)
  claim if succeeds { @is_collected_from(old self, stamp) }

  if @place.is_closed() { fail Refusal.code_used }
  if @place != :ready { fail Refusal.not_ready }
  @place = :collected
  @collected = stamp
}

// Whether this is `before` once it has been given back, with its unfinished work called off, one
// more entry in its record, and nothing else changed.
pub spec fn Ticket.is_returned_from(self, before: Ticket, reason: Words, stamp: Stamp) -> Bool {
  before.place == :shelf
    and self
      == Ticket { ..before, place: :returned, collected: stamp, jobs: @jobs, changes: @changes }
    and @changes == before.changes + [Change { kind: :returned, stamp, reason }]
    and @jobs.size == before.jobs.size
    and every index, job in before.jobs {
      @jobs[index] == Job { ..job, consent: consent_after_return(job) }
    }
}

spec fn consent_after_return(job: Job) -> Consent {
  match (job.consent, job.is_done) {
    (:agreed, false) => :dropped
    (:approved, false) => :declined
    else => job.consent
  }
}

pub fn Ticket.give_back(edit self, reason: Words, stamp: Stamp) {
  claim succeeds == (old @place == :shelf)
  claim if succeeds { @is_returned_from(old self, reason, stamp) }

  if @place.is_closed() { fail Refusal.code_used }
  if @place != :shelf { fail Refusal.not_on_shelf }
  for edit job in @jobs {
    if job.consent.is_given() and not job.is_done {
      job.consent = if job.consent == :agreed { :dropped } else { :declined }
    }
  }

  @place = :returned
  @collected = stamp
  @changes.push(Change { kind: :returned, stamp, reason })
}

pub spec fn Ticket.differs_only_in_code(self, other: Ticket) -> Bool {
  self == Ticket { ..other, code_hash: @code_hash }
}

pub fn Ticket.replace_code(edit self, code_hash: CodeHash, replacement: CodeReplacement) {
  claim succeeds
    == (old @place is not :collected | :returned
      and old @code_replacements.size < max_code_replacements)
  claim if succeeds { @code_hash == code_hash }
  claim if succeeds { @code_replacements == old @code_replacements + [replacement] }
  claim self == Ticket { ..old self, code_hash: @code_hash, code_replacements: @code_replacements }

  if @place.is_closed() { fail Refusal.ticket_closed }
  if @code_replacements.size >= max_code_replacements { fail Refusal.too_many_codes }
  @code_hash = code_hash
  @code_replacements.push(replacement)
}
