# Reviews

## 2027-01-06, at bb93d2e: no bug found
I read the code, and tried the built server with:
- **Odd input:** prices, job numbers, JSON, queries and cursors at and past their limits. Names in
  other cases and without accents, for each letter below U+20000 that has such a form (and a sample of
  Hangul), and names of 500 bytes.
- **Strangers and codes:** a wrong token, the wrong role, and a working code in 14 headers, the
  method, the path, the query and badly typed fields. None of those was sent back, stored or logged.
- **Repeats:** 16 copies of one added repair under one key, and retried slips. Retried pickups and
  returns, up to the largest bill, before and after a kill.
- **Races:** 400 rounds of two pickups, a return, a mark taken back, a drop and a correction, all at
  once on ready shoes. The shoes never left twice, and each bill was the sum of the jobs marked done.
- **Restarts:** three kills under load, which lost no slip and revived no code. Data from three
  earlier versions, a second server on one folder, a linked folder, and damaged or replaced files.
- **Size:** 30,000 tickets. Paging listed each once, and the slowest search took 54 ms.

### For the owner to decide
I saw each of these. None breaks a rule as it's written, unless the storage is tampered with, but each
could hurt someone.

1. **Should a code that's nearly exact be refused in a text too?** With en dashes, no-break spaces or
   dots between its groups, a working code was accepted as another ticket's `identity_check`, which all
   staff can read. Pasting could do that by accident. Eleven of its twelve symbols were accepted too,
   and trying the 32 endings at `/pickups` released the shoes.
2. **Should a mark that's taken back be on record?** On ready shoes with a bill of 84.50, a cobbler took
   back the mark on the soles, and a return then billed 24.50. The ticket doesn't show that the soles
   were ever marked. The log names the cobbler and the ticket, but not the job.
3. **Should the customer's answer be on record?** A yes adds a charge, but no entry in `changes`. If
   the customer disputes it, the ticket can't say who recorded the yes, or when.
4. **Should an added repair need an `Idempotency-Key`?** Sent twice without one, a 3.00 repair was
   added twice, and both were on the bill. The clerk has to notice, and drop one.
5. **Should a search forgive more?** "Sean O´Hara", with an acute accent for its apostrophe, isn't found
   by "Sean O'Hara" or "sean ohara". "Zic Lee/Roe" isn't found by "Zic Lee". A name with a pasted
   zero-width space isn't found by the name as it looks. The clerk needs that search when a slip is lost.
6. **What happens when the 100th replacement code is lost?** Another gets 409 `too_many_codes`, so no
   route can then release the shoes or close the ticket.
7. **Should README.md say to stop the server before copying or restoring its folder?** Both of these are
   the library's way, and the log warns of them, but each let a used code work again:
   - After a kill, a data file that was cut short opened without its last writes, even with
     `DATA_THERE=1`. Cut in half, it had 8 of its 20 tickets. After a clean stop, it was refused.
   - When the folder was swapped for a copy under a running server, a pickup in the next instant still
     got 200, before writes began to get 503. After a restart, that ticket was open again.
