# Notes

## Open questions about the spec
None.

## Rules that must always hold
1. My two shoes are always in the same place, and neither is ready until the work on both is done.
2. I pay for the repairs that I agreed to and the extras that I approved, at the prices that I was
   given or as they were corrected. I never pay more for a job than its first price, nor anything for
   work that wasn't done. A dropped repair, or an extra that I declined or never answered, costs me
   nothing.
3. My shoes leave together, and only against my current claim code: by a pickup when they're ready,
   or by a return from the shelf.
4. My claim code works once, even if two clerks enter it at the same moment, by either route.
5. My ticket is never lost, and once my shoes have left, neither it nor my bill changes.
6. Only counter staff can change my bill, give out my code or release my shoes. Only cobblers can
   say that the work is done, or take that back.
7. My claim code is shown once, to the clerk who hands it to me. While it works, no request gets it
   stored, logged or shown again, in any form that a pickup would take. No reply tells anything about
   it to someone who didn't send it.
8. My ticket keeps what was noted at drop-off, and my code never changes without a record of who
   changed it.
9. A search for my whole name finds my ticket, in any case, and with or without its accents. A
   search with a letter or digit that found it in an earlier version still does. What a search ignores,
   such as ʼ or the Arabic tatweel, doesn't count as a letter.
10. Every added or dropped repair, corrected price and return is on record, with who did it and when.
    No entry is ever edited or removed.
11. A done job stays done unless a cobbler takes back its mark. That changes none of my other jobs,
    none of my answers and none of my prices.
12. A request with a field or query name that its route doesn't take changes nothing.

## Other rules
- A cobbler marks each job done, and can only do so while the shoes are on the bench.
- Any cobbler can take back a done mark while the ticket is open, wherever the shoes are, and any
  number of times. The job is then like one that was never marked. It adds no entry to the record.
- Taking back the mark of a job that isn't done changes nothing, and leaves ready shoes ready. A
  closed ticket still refuses it.
- An extra can be proposed or answered while the ticket is open. An unanswered one doesn't hold the
  shoes up.
- A late yes, an added repair or a mark that's taken back sends ready shoes back to the shelf.
- A cobbler can put shoes down, from the bench to the shelf. Finished jobs stay finished.
- An added repair is agreed at once, and has an extra's limits. Dropped repairs count toward them.
- A repair can be dropped until it's done, and that's final. An extra is declined, and not dropped.
- The price of an agreed repair or an approved extra can be corrected, even once it's done, to
  anything from 0 to its first price. A ticket takes 100 corrections. A price that no job could have,
  such as one over 1,000,000, gets 400 as it does elsewhere.
- A drop or a correction never moves the shoes.
- On an open ticket, dropping a repair again or sending a billed job's current price changes nothing,
  even at the limit. Its reason isn't kept, but is still refused if it holds a working code.
- A return drops the unfinished repairs and declines the unfinished approved extras. Its one entry in
  the record stands for all of those.
- A yes can be withdrawn until the work is done. A no is final, though a cobbler can propose the
  extra again.
- Giving the same answer again, or marking a job done again at the bench, changes nothing.
- A code isn't used up by a pickup or a return that's refused.
- A code can be typed in any case, with or without dashes and spaces. O counts as 0, and I and L as 1.
- A pickup or a return that the same clerk retries with the same `Idempotency-Key` gets its bill
  again.
- The refusal for an unknown JSON field or query name repeats it, even if it's a code. It goes only
  to its sender, so it doesn't break rule 7.
- The clerk decides how to identify a customer who has lost their code, and records it.
- A ticket's code can be replaced 100 times. The ticket shows who did so, when, and what they checked.
- A search by customer finds a ticket when each of its words is a whole word of the name, in any
  order. Case and accents are ignored.
- The apostrophes that a search leaves out are the straight, curly and full-width ones, the prime, ʻ
  and ʼ, and the lone acute and grave accents. A symbol, such as + or $, stays in its word.
- A search with no words, such as "---", finds only names with no words. One that's all white space
  is refused, and an empty `customer=` filters nothing.
- All staff see every ticket. Closed tickets are kept for good.
- The log says who called each route that writes, and which ticket they changed. It doesn't show the
  id that a refused request named, since that could be a claim code sent by mistake.
- Backups are the shop's job.
