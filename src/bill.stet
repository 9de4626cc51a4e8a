// What a customer owes. A Bill is sent just as it's made here.
import json { Json }
import ./ticket { Money, Quote, Ticket }

pub data Bill is Json {
  ticket: Text,
  customer: Text,
  description: Text,
  lines: List<Quote>,
  total: Money,
}

pub fn Bill.of(id: Str, ticket: Ticket) -> Bill {
  claim result.ticket == id and result.customer == ticket.customer
  claim result.description == ticket.description

  // It lists the agreed repairs and the approved extras at their current prices, and nothing else.
  claim result.lines
    == ticket.jobs
      .filter(job => job.consent is :agreed | :approved)
      .map(job => Quote { ..job.quote, price: job.price() })
  claim result.total == result.lines.sum(line => line.price)

  // At a pickup or a return nobody pays for work that wasn't done, and no work that was done goes
  // unpaid.
  claim if ticket.place is :ready | :collected | :returned {
    result.lines == ticket.jobs
      .filter(job => job.is_done)
      .map(job => Quote { ..job.quote, price: job.price() })
  }

  lines = ticket.jobs
    .filter(job => job.consent.is_given())
    .map(job => Quote { ..job.quote, price: job.price() })
  total = lines.sum(line => line.price)
  Bill { ticket: id, customer: ticket.customer, description: ticket.description, lines, total }
}
