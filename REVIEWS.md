# Reviews

The bug below has been fixed, and so have questions 5, 9, 12 and 13. The owner has decided that the
other questions need no change.

## 2027-01-06, at bb93d2e: no bug found
I read the code, and tried the built server with:
- **Odd input:** prices, job numbers, JSON, queries and cursors at and past their limits. Names in
  other cases and without accents, for each letter below U+20000 that has such a form (and a sample of
  Hangul), and names of 500 bytes.
- **Strangers and codes:** a wrong token, the wrong role, and a working code in 14 headers, the
  method, the path, the query and badly typed fields. None of those was sent back, stored or logged.
- **Repeats:** 16 copies of one added repair under one key, and retried slips. Retried pickups and
  returns, up to the largest bill, before and after a kill.
- **Races:** 400 rounds of two pickups, a return, a mark taken back, a drop and a correction, all at
  once on ready shoes. The shoes never left twice, and each bill was the sum of the jobs marked done.
- **Restarts:** three kills under load, which lost no slip and revived no code. Data from three
  earlier versions, a second server on one folder, a linked folder, and damaged or replaced files.
- **Size:** 30,000 tickets. Paging listed each once, and the slowest search took 54 ms.

### For the owner to decide
I saw each of these. None breaks a rule as it's written, unless the storage is tampered with, but each
could hurt someone.

1. **Should a code that's nearly exact be refused in a text too?** With en dashes, no-break spaces or
   dots between its groups, a working code was accepted as another ticket's `identity_check`, which all
   staff can read. Pasting could do that by accident. Eleven of its twelve symbols were accepted too,
   and trying the 32 endings at `/pickups` released the shoes.
2. **Should a mark that's taken back be on record?** On ready shoes with a bill of 84.50, a cobbler took
   back the mark on the soles, and a return then billed 24.50. The ticket doesn't show that the soles
   were ever marked. The log names the cobbler and the ticket, but not the job.
3. **Should the customer's answer be on record?** A yes adds a charge, but no entry in `changes`. If
   the customer disputes it, the ticket can't say who recorded the yes, or when.
4. **Should an added repair need an `Idempotency-Key`?** Sent twice without one, a 3.00 repair was
   added twice, and both were on the bill. The clerk has to notice, and drop one.
5. **Should a search forgive more?** "Sean O´Hara", with an acute accent for its apostrophe, isn't found
   by "Sean O'Hara" or "sean ohara". "Zic Lee/Roe" isn't found by "Zic Lee". A name with a pasted
   zero-width space isn't found by the name as it looks. The clerk needs that search when a slip is lost.
6. **What happens when the 100th replacement code is lost?** Another gets 409 `too_many_codes`, so no
   route can then release the shoes or close the ticket.
7. **Should README.md say to stop the server before copying or restoring its folder?** Both of these are
   the library's way, and the log warns of them, but each let a used code work again:
   - After a kill, a data file that was cut short opened without its last writes, even with
     `DATA_THERE=1`. Cut in half, it had 8 of its 20 tickets. After a clean stop, it was refused.
   - When the folder was swapped for a copy under a running server, a pickup in the next instant still
     got 200, before writes began to get 503. After a restart, that ticket was open again.

## 2027-01-06, at 92e24f4: one minor bug
I read the code, and tried the built server where the review above hadn't:
- **Staff lists:** 28 odd or broken values of `COUNTER_TOKENS`, one name in both roles, and a token that's
  changed between a pickup and its retry.
- **Long histories:** 66,000 random requests on 1,000 tickets, with late retries among them. All agreed
  with a model of my own, and so did the lists, before and after a kill and a clean stop. Paging through
  the shelf while emptying it skipped nothing.
- **Keys:** empty, odd and very long ones, and one key for two clerks, roles, routes or codes.
- **Broken calls:** 200 pickups whose caller hung up, half of them in mid-body, and SIGTERM during 2,000
  more. Each retry got its bill, no code worked twice, and the log had as many changes as were made.
- **No room:** memory filled with 269,000 tickets, or with 800 large ones, and a data file that couldn't
  grow. After a kill in the last two, every ticket was there, and a refused pickup's code still worked.
- **The rest:** 16 tickets at every limit at once, other HTTP methods, and 31 names in various scripts.

### Bug: once memory is half full, a retried pickup or return doesn't get a long bill again
- **Input:** start with `STET_MEMORY=64M`, and open 600 tickets, each with 100 repairs whose `work` is 500
  bytes. Open one more with four such repairs at 1.00 each, and make it ready. As one clerk, send its code
  to `POST /pickups` twice, with `Idempotency-Key: k1` both times.
- **Right answer:** 200 and the bill for 4.00, both times, as in an empty shop. README.md and NOTES.md
  both say that such a retry gets its bill again, and neither makes an exception.
- **What it did:** the first got the bill, of 2,267 bytes. The retry got 409 `already_done`, with neither
  the bill nor the ticket's id, and still did after a restart with 1G. With 180,000 ordinary tickets in
  128M, a return did the same. A bill of 207 bytes was always sent again.
- **Harm:** it's small, and few shops would meet it. Nothing is lost, and the code stays used. A clerk who
  missed the first reply has to find the ticket by name, and ask for `GET /tickets/:id/bill`.

### For the owner to decide
I saw each of these, and none clearly breaks a written rule. The seven questions above are still open.

8. **Should shoes be able to leave when the server has no room?** With memory full, a pickup with an
   `Idempotency-Key`, as README.md advises, got 507, though one without a key worked. A pickup got 507 when
   the data file couldn't grow, too. `GET /healthz` said 200 both times, and README.md doesn't mention
   `STET_MEMORY`.
9. **Should `done` refuse a body?** For a job on a pair, `{"shoes": "left"}` was ignored, the whole job was
   marked done, and the pair could go to ready. `{"done": false}` marked a job done too. Routes that take
   a body refuse a field that they don't know.
10. **Should a clerk be told that another has just replaced the same code?** In each of 100 races, both
    clerks got 201 and a slip, but one slip's code already got `unknown_code`. The customer might be
    handed that one.
11. **Should withdrawing a mistaken yes make the shoes ready again?** A yes and then a no left finished
    shoes on the shelf, and their pickup got 409 `not_ready`. Without a cobbler, the clerk can only
    release them as a return, which did bill the right 84.50.
12. **Should brackets, quotes and other scripts' punctuation separate a name's words?** This adds to
    question 5. "Pat Lee (Jr)" isn't found by "Pat Lee Jr", nor `Robert "Bob" Zed` by "Bob Zed", nor
    "ジョン・スミス" by "ジョン スミス". The Arabic comma doesn't count as a comma, though the Chinese one does.
13. **Should a very short token stop the server from starting?** With a staff entry written backwards, as
    `TOKEN:anna`, it only logged a warning. The token "anna" then opened a ticket, whose stamp showed
    the real token as the clerk's name.
