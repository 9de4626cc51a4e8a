// One ticket, and all that may happen to it. Nothing here knows about HTTP or the store.
import json { Json }
import server/store

pub const max_jobs = 100

pub type Money = Decimal(2)
pub type Price = Money where 0 <= it <= 1_000_000
pub type Words = Text where it.size <= 500, not it.is_blank(), "can't be blank"

pub type Shoes = left | right | pair
pub type Place = shelf | bench | ready | collected

// Who did something, and when.
pub data Stamp is Json { by: Text, at: Moment }

// A piece of work and its price. The price of work on a pair is for both shoes.
pub data Quote is Json { shoes: Shoes, work: Words, price: Price }

pub data Job { quote: Quote, is_done: Bool = false }

pub type Refusal =
  | no_repairs
  | too_many_jobs
  | shoe_not_on_ticket
  | no_such_job
  | not_on_shelf
  | not_on_bench
  | work_not_done

// A ticket has one place and its shoes have none of their own, so a pair can't be split.
pub type Ticket {
  pub readonly customer: Words,
  pub readonly description: Words,
  pub readonly shoes: Shoes,
  pub readonly opened: Stamp,
  pub readonly jobs: List<Job>,
  pub readonly place: Place = :shelf,
}
  claim @jobs.size <= max_jobs
  // There's no work on a shoe that the customer didn't bring.
  claim every job in @jobs { @shoes == :pair or job.quote.shoes == @shoes }
  // Neither shoe is ready, or leaves the shop, until the work on both is done.
  claim if @place is :ready | :collected {
    every job in @jobs { job.is_done }
  }

pub Ticket is store.Row

// What a customer leaves at the counter, and the repairs that they agree to there.
pub data DropOff is Json { customer: Words, description: Words, shoes: Shoes, repairs: List<Quote> }

fn Shoes.include(self, other: Shoes) -> Bool { self == :pair or self == other }

pub fn Ticket.open(drop_off: DropOff, opened: Stamp) -> Ticket {
  claim if succeeds { result.place == :shelf }

  DropOff { customer, description, shoes, repairs } = drop_off
  if repairs.is_empty() { fail Refusal.no_repairs }
  if repairs.size > max_jobs { fail Refusal.too_many_jobs }
  if not repairs.all(quote => shoes.include(quote.shoes)) { fail Refusal.shoe_not_on_ticket }

  Ticket { customer, description, shoes, opened, jobs: repairs.map(quote => Job { quote }) }
}

// Jobs are numbered from 1, and keep their numbers.
fn Ticket.index_of(self, number: Int) -> Int {
  if not (1 <= number <= @jobs.size) { fail Refusal.no_such_job }
  number - 1
}

pub fn Ticket.move_to_bench(edit self) {
  if @place != :shelf { fail Refusal.not_on_shelf }
  @place = :bench
}

pub fn Ticket.finish_job(edit self, number: Int) {
  index = @index_of(number)
  if @place != :bench { fail Refusal.not_on_bench }
  @jobs[index].is_done = true
}

pub fn Ticket.move_to_ready(edit self) {
  // Nothing but unfinished work keeps shoes on the bench.
  claim succeeds == (old @place == :bench and every job in old @jobs { job.is_done })
  claim if succeeds { @place == :ready }

  if @place != :bench { fail Refusal.not_on_bench }
  if not @jobs.all(job => job.is_done) { fail Refusal.work_not_done }
  @place = :ready
}
