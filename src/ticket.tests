// Forges tickets that no method would make, for the tests of the store's rules.

pub fn with_changes(ticket: Ticket, changes: [Change]) -> Ticket { Ticket { ..ticket, changes } }
