# Notes

## Open questions about the spec
- **May a customer take shoes back unrepaired, or have an agreed price corrected?** The spec has
  neither, so there's no way to cancel a ticket or to edit an agreed repair. A price of 2450 that was
  meant as 24.50 is billed, and shoes that can't be mended leave only if their jobs are marked done.
  The owner will settle both in a ticket of their own.
- **Should a refusal hide a code that was sent as the name of a JSON field?** A body such as
  `{"7KQ2-M9XD-40TB": 1}` gets 400 `unknown_name`, which repeats that name to its sender, whether or
  not it's a code. It isn't stored or logged. That refusal was kept as it is, like all the others,
  though a strict reading of rule 7 would change it.

## Rules that must always hold
1. My two shoes are always in the same place, and neither is ready until the work on both is done.
2. I pay for the repairs that I agreed to and the extras that I approved, at the prices that I was
   given. An extra that I declined or never answered costs me nothing.
3. My shoes are released only when they're ready, and only against my current claim code.
4. My claim code works once, even if two clerks enter it at the same moment.
5. My ticket is never lost, and once I've collected my shoes, neither it nor my bill changes.
6. Only counter staff can add to my bill, give out my code or release my shoes. Only cobblers can
   say that the work is done.
7. My claim code is shown once, to the clerk who hands it to me. While it works, no request gets it
   stored, logged or shown again, in any form that a pickup would take. No reply tells anything about
   it to someone who didn't send it.
8. My ticket keeps what was noted at drop-off, and my code never changes without a record of who
   changed it.
9. A search for my whole name finds my ticket, in any case, and with or without its accents.

## Other rules
- A cobbler marks each job done, and can only do so while the shoes are on the bench. That can't be
  undone.
- An extra can be proposed or answered at any time before pickup. An unanswered one doesn't hold the
  shoes up.
- A late yes sends ready shoes back to the shelf.
- A yes can be withdrawn until the work is done. A no is final, though a cobbler can propose the
  extra again.
- Giving the same answer again, or marking a job done again at the bench, changes nothing.
- A code that's entered before the shoes are ready is refused, and isn't used up.
- A code can be typed in any case, with or without dashes and spaces. O counts as 0, and I and L as 1.
- A pickup that the same clerk retries with the same `Idempotency-Key` gets its bill again.
- The clerk decides how to identify a customer who has lost their code, and records it.
- A ticket's code can be replaced 100 times. The ticket shows who did so, when, and what they checked.
- A search by customer finds a ticket when each of its words is a whole word of the name, in any
  order. Case and accents are ignored.
- White space, hyphens, commas and periods separate a name's words, and any dash counts as a hyphen.
  Apostrophes, straight or curly, are left out.
- A search with no words, such as "---", finds only names with no words. One that's all white space
  is refused, and an empty `customer=` filters nothing.
- All staff see every ticket. Closed tickets are kept for good.
- The log says who called each route that writes, and which ticket they changed. It doesn't show the
  id that a refused request named, since that could be a claim code sent by mistake.
- Backups are the shop's job.
