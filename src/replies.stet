// What callers are sent. Replies have types of their own, so that a field that's added to a stored
// ticket isn't sent by accident.
import error
import json { Json }
import ./ticket { Place, Price, Refusal, Shoes, Stamp, Ticket, max_jobs }

pub data JobReply { number: Int, shoes: Shoes, work: Text, price: Price }

pub data TicketReply is Json {
  id: Text,
  customer: Text,
  description: Text,
  shoes: Shoes,
  place: Place,
  jobs: List<JobReply>,
  opened: Stamp,
}

pub fn TicketReply.of(id: Str, ticket: Ticket) -> TicketReply {
  var jobs = List<JobReply>()
  for index, job in ticket.jobs {
    quote = job.quote
    jobs.push(JobReply {
      number: index + 1,
      shoes: quote.shoes,
      work: quote.work,
      price: quote.price,
    })
  }

  TicketReply {
    id,
    customer: ticket.customer,
    description: ticket.description,
    shoes: ticket.shoes,
    place: ticket.place,
    jobs,
    opened: ticket.opened,
  }
}

pub table refused(refusal: Refusal) -> error.Error {
  :no_repairs         => error.bad_request("A ticket needs at least one repair.", code: "no_repairs")
  :too_many_jobs      => error.bad_request("A ticket holds at most {max_jobs} jobs.", code: "too_many_jobs")
  :shoe_not_on_ticket => error.bad_request("That shoe isn't on the ticket.", code: "shoe_not_on_ticket")
}
