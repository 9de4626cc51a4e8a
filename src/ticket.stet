// One ticket, and all that may happen to it. Nothing here knows about HTTP or the store.
import json { Json }
import server/store

pub const max_jobs = 100

pub type Money = Decimal(2)
pub type Price = Money where 0 <= it <= 1_000_000
pub type Words = Text where it.size <= 500, not it.is_blank(), "can't be blank"

pub type Shoes = left | right | pair
pub type Place = shelf | bench | ready | collected

// Who did something, and when.
pub data Stamp is Json { by: Text, at: Moment }

// A piece of work and its price. The price of work on a pair is for both shoes.
pub data Quote is Json { shoes: Shoes, work: Words, price: Price }

pub data Job { quote: Quote }

pub type Refusal = no_repairs | too_many_jobs | shoe_not_on_ticket

// A ticket has one place and its shoes have none of their own, so a pair can't be split.
pub type Ticket {
  pub readonly customer: Words,
  pub readonly description: Words,
  pub readonly shoes: Shoes,
  pub readonly opened: Stamp,
  pub readonly jobs: List<Job>,
  pub readonly place: Place = :shelf,
}
  claim @jobs.size <= max_jobs
  // There's no work on a shoe that the customer didn't bring.
  claim every job in @jobs { @shoes == :pair or job.quote.shoes == @shoes }

pub Ticket is store.Row

// What a customer leaves at the counter, and the repairs that they agree to there.
pub data DropOff is Json { customer: Words, description: Words, shoes: Shoes, repairs: List<Quote> }

fn Shoes.include(self, other: Shoes) -> Bool { self == :pair or self == other }

pub fn Ticket.open(drop_off: DropOff, opened: Stamp) -> Ticket {
  claim if succeeds { result.place == :shelf }

  DropOff { customer, description, shoes, repairs } = drop_off
  if repairs.is_empty() { fail Refusal.no_repairs }
  if repairs.size > max_jobs { fail Refusal.too_many_jobs }
  if not repairs.all(quote => shoes.include(quote.shoes)) { fail Refusal.shoe_not_on_ticket }

  Ticket { customer, description, shoes, opened, jobs: repairs.map(quote => Job { quote }) }
}
