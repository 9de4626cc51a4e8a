# Notes

## Open questions about the spec
None.

## Rules that must always hold
These are in a customer's words.

1. My two shoes are always in the same place, and neither is ready until the work on both is done.
2. I pay for the repairs that I agreed to and the extras that I approved, at the prices that I was
   given or as they were corrected. I never pay more for a job than its first price, nor anything for
   work that wasn't done. A dropped repair, or an extra that I declined or never answered, costs me
   nothing.
3. My shoes leave only against my current claim code: by a pickup when they're ready, or by a return
   from the shelf. The code works once, even if two clerks enter it at the same moment, by either route.
4. My ticket is never lost, and keeps what was noted at drop-off. Once my shoes have left, neither it
   nor my bill changes.
5. Only counter staff can change my bill, give out my code or release my shoes.
6. Only a cobbler can mark a job done, and it stays done unless a cobbler takes back the mark. That
   changes none of my other jobs, none of my answers and none of my prices.
7. My claim code is shown once, to the clerk who hands it to me. While it works, no request gets it
   stored, logged or shown again, in any form that a pickup would take. No reply tells anything about
   it to someone who didn't send it. Repeating an unknown field or query name to its sender doesn't
   count as showing it.
8. Every change of code, added or dropped repair, corrected price and return is on record, with who
   did it and when. No entry is ever edited or removed.
9. A search for my whole name finds my ticket, in any case, and with or without its accents. A
   search with a letter or digit that found it in an earlier version still does. What a search ignores,
   such as ʼ or the Arabic tatweel, doesn't count as a letter.
10. A request with a field or query name that its route doesn't take changes nothing.

## Other rules
Done marks:
- A job is marked done only while the shoes are on the bench. Marking it again there changes nothing.
- Any cobbler can take back a mark, any number of times. The job is then like one that was never
  marked, and the record gets no entry.
- Taking back the mark of a job that isn't done changes nothing, and leaves ready shoes ready. A
  closed ticket refuses even that.

Extras:
- An extra can be proposed or answered while the ticket is open. An unanswered one doesn't hold the
  shoes up.
- A yes can be withdrawn until the work is done. A no is final, though a cobbler can propose the
  extra again. Giving the same answer again changes nothing.

Repairs and prices:
- An added repair is agreed at once. Added and dropped repairs count toward a ticket's 100 jobs.
- A repair can be dropped until it's done, and that's final. An extra is declined, and not dropped.
- The price of an agreed repair or an approved extra can be corrected, even once it's done. A price
  that no job could have, such as one over 1,000,000, gets 400.
- A drop or a correction never moves the shoes.
- On an open ticket, dropping a repair again or sending a billed job's current price changes nothing,
  even at the limit. Its reason isn't kept, but is still refused if it holds a working code.

Claim codes:
- A code isn't used up by a pickup or a return that's refused.
- A code can be typed in any case, with or without dashes and spaces. O counts as 0, and I and L as 1.
- The clerk decides how to identify a customer who has lost their code.

Searches:
- The apostrophes that a search leaves out are the straight, curly and full-width ones, the prime, ʻ
  and ʼ, and the lone acute and grave accents. A symbol, such as + or $, stays in its word.
- A search with no words, such as "---", finds only names with no words. One that's all white space
  is refused, and an empty `customer=` filters nothing.

The log:
- It says who called each route that writes, and which ticket they changed. It doesn't show the id
  that a refused request named, since that could be a claim code sent by mistake.
