// Forges tickets that no method would make, for the tests of the store's rules.

pub fn with_changes(ticket: Ticket, changes: [Change]) -> Ticket { Ticket { ..ticket, changes } }

pub fn with_price(ticket: Ticket, number: Int, price: Price) -> Ticket {
  var forged = copy ticket
  forged.jobs[number - 1].corrected_price = price
  forged
}
