# Shoe repair tickets

This HTTP service keeps track of the work in a shoe repair shop. It keeps the two shoes of a pair
together, bills only the work that the customer agreed to, and releases shoes against a claim code
that works once. Its callers are the shop's counter staff, or clerks, and its cobblers.

## From drop-off to pickup

1. A clerk opens a **ticket** for a pair or a single shoe, with the agreed **repairs** and their
   prices. The customer gets a slip with a **claim code**, and the shoes go on the **shelf**.
2. A cobbler takes the shoes to the **bench**, and proposes an **extra** if they find more damage.
   A clerk records the customer's yes or no. Repairs and extras are the ticket's **jobs**.
3. The cobbler marks each job done. Once all the work that the customer asked for is done, the
   cobbler moves the shoes to **ready**.
4. At the **pickup**, a clerk enters the code. The service sends the bill and closes the ticket.

A customer can also have unfinished shoes back from the shelf. That's a **return**, which takes the
same code, and bills only the finished work. Both a pickup and a return **release** the shoes, and
the ticket is then **closed**.

## Trying it

This script builds the service, and takes one ticket through a new, empty shop. Run it in bash from
the project's folder. It needs curl, jq and openssl, and port 8080 has to be free.

    stet build
    CLERK=$(openssl rand -hex 16) COBBLER=$(openssl rand -hex 16) shop=$(mktemp -d)
    COUNTER_TOKENS=ann:$CLERK COBBLER_TOKENS=cy:$COBBLER DATA=$shop/data tmp/main >"$shop/log" 2>&1 &
    server=$!

    # Wait until it's listening.
    curl -s -o /dev/null --retry 30 --retry-delay 1 --retry-all-errors 127.0.0.1:8080/healthz

    clerk()   { curl -s -w '\n' -H "Authorization: Bearer $CLERK" "127.0.0.1:8080$@"; }
    cobbler() { curl -s -w '\n' -H "Authorization: Bearer $COBBLER" -X POST "127.0.0.1:8080$@"; }

    slip=$(clerk /tickets --json '{"customer": "Dee Park", "description": "brown brogues",
      "shoes": "pair", "repairs": [{"shoes": "pair", "work": "new heels", "price": 24.50}]}')
    id=$(echo "$slip" | jq -r .id) code=$(echo "$slip" | jq -r .claim_code)

    cobbler /tickets/$id/bench
    cobbler /tickets/$id/extras --json '{"shoes": "left", "work": "restitch", "price": 8}'
    clerk /tickets/$id/jobs/2/answer --json '{"answer": "yes"}'
    cobbler /tickets/$id/jobs/1/done
    cobbler /tickets/$id/jobs/2/done
    cobbler /tickets/$id/ready

    clerk /pickups --json "{\"code\": \"$code\"}"    # the bill, with "total":32.50
    clerk /pickups --json "{\"code\": \"$code\"}"    # 409 code_used

    kill $server; wait $server

Each reply is printed on a line of its own, and the server's log is in `$shop/log`.

## Running a shop

The service reads these environment variables.

| Setting | Meaning |
|-|-|
| `COUNTER_TOKENS`, `COBBLER_TOKENS` | The staff, as `name:token,name:token`. Both are required |
| `DATA` | The folder for the tickets, `data` by default |
| `DATA_THERE` | Set it to 1 after the first ticket, so that a wrong `DATA` stops the service. Otherwise it starts an empty shop, with only a warning in the log |
| `STET_MEMORY` | The most memory that it may use, such as `2G`. By default that's the container's limit, or all of the machine's memory |
| `HOST`, `PORT` | Where it listens, 127.0.0.1:8080 by default |
| `HOSTS` | The names that it's called by, if other machines reach it. Put a TLS proxy in front then |

### Staff
- Restart the service to add or remove someone. A person who does both jobs needs two tokens.
- Each token needs at least 16 bytes, or the service exits before it touches the data.
- Put the name first. An entry that's written backwards isn't caught if the name has 16 bytes or
  more. That name would then work as a token, and tickets would show the real token as a name.

### Backups
- The service makes no backups, so losing the folder loses the tickets. Copy it before an upgrade
  too, since an earlier version may not open what a later one has saved.
- Stop the server before you copy or restore its folder, or a used code may work again. A copy also
  knows nothing of the codes that were used after it was made.

### Running out of room
- Every ticket is held in memory, and closed ones are kept for good. Once three quarters of
  `STET_MEMORY` is in use, or the disk is full, a write that adds data gets 507 and changes nothing.
  Restart with more memory, or make room on the disk.
- Reads still work then, and `GET /healthz` still says 200.
- With memory full, a pickup may work only without an `Idempotency-Key`, since a key takes room.

### At the counter
- A repair that's added twice without an `Idempotency-Key` is billed twice. Drop one of the two.
- If a code is lost, find the ticket by `customer` and replace the code. If two clerks replace it at
  once, both get a slip, but only the later code works.
- If a stored text shows a working code, replace that code. The text itself stays as it is.

## Routes

Staff sign in with the header `Authorization: Bearer TOKEN`.

| Route | Who | Body | Reply |
|-|-|-|-|
| `POST /tickets` | counter | `customer`, `description`, `shoes`, `repairs` | 201, the ticket and its `claim_code` |
| `POST /tickets/:id/jobs/:number/answer` | counter | `answer`: `yes` or `no` | The ticket |
| `POST /tickets/:id/repairs` | counter | `shoes`, `work`, `price` | The ticket |
| `POST /tickets/:id/jobs/:number/drop` | counter | `reason` | The ticket |
| `POST /tickets/:id/jobs/:number/price` | counter | `price`, `reason` | The ticket |
| `POST /tickets/:id/claim-code` | counter | `identity_check`: how you know the customer | 201, the ticket and a new `claim_code`, which cancels the lost one |
| `POST /pickups` | counter | `code` | The bill. The ticket is closed |
| `POST /returns` | counter | `code`, `reason` | The bill for the finished work. The ticket is closed |
| `POST /tickets/:id/bench` | cobbler | | The ticket |
| `POST /tickets/:id/shelf` | cobbler | | The ticket, put down from the bench |
| `POST /tickets/:id/extras` | cobbler | `shoes`, `work`, `price` | The ticket |
| `POST /tickets/:id/jobs/:number/done` | cobbler | | The ticket |
| `POST /tickets/:id/jobs/:number/undone` | cobbler | | The ticket, with that job's done mark taken back |
| `POST /tickets/:id/ready` | cobbler | | The ticket |
| `GET /tickets/:id` | all staff | | The ticket |
| `GET /tickets/:id/bill` | all staff | | The bill so far, or the final one |
| `GET /tickets?place=&customer=&limit=&from=` | all staff | | `tickets`, oldest first, and `next`, to pass as `from` |
| `GET /healthz` | anyone | | 200 |

### Tickets and jobs
- `shoes` is `left`, `right` or `pair`, and `place` is `shelf`, `bench`, `ready`, `collected` or
  `returned`. In the last two the ticket is closed, and `collected` says who released the shoes, and
  when.
- A ticket's `jobs` are numbered from 1. A job's `consent` is `agreed` or `dropped` for a repair, and
  `unanswered`, `approved` or `declined` for an extra.
- A done mark can be taken back until the ticket is closed, wherever the shoes are. Ready shoes go
  back to the shelf if they lose a mark, get another repair, or get a first yes to an extra.
- Shoes are returned only from the shelf, so a cobbler puts them down first. A return drops their
  unfinished repairs, and declines their unfinished approved extras.

[NOTES.md](NOTES.md) has the finer rules.

### A ticket's record
A ticket's `code_replacements` say who replaced its code, when, and what they checked. Its `changes`
say how the work has changed, oldest first. Each has a `stamp`, for who and when, and a `kind`:

| `kind` | Also has |
|-|-|
| `added` | `job`, the job's number |
| `dropped` | `job`, `reason` |
| `repriced` | `job`, `reason`, `old_price`, `new_price` |
| `returned` | `reason`. This one entry stands for all the work that the return calls off |

### Limits
- A ticket has 1 to 100 jobs, and a text has up to 500 bytes.
- A price is 0 to 1,000,000, with at most two decimal places. It can be corrected to anything from 0
  to the job's first price.
- A ticket takes 100 corrections, and its code can be replaced 100 times.

### Lists and searches
- All staff see every ticket.
- A page has up to 200 tickets, and 50 by default. A page of very large tickets has fewer, so follow
  `next`. A `from` that isn't a cursor gives the first page.
- `customer` finds the names that have each of its words, in any order, so "lee pat" finds
  "Pat  Lee", and "Le" doesn't. White space and whatever Unicode classes as punctuation separate words.
- Case, accents, apostrophes and Unicode's format characters, such as the zero-width space, are
  ignored. Names are shown as they were typed.

### Refusals
- A refusal looks like `{"error": "not_ready", "message": "The shoes aren't ready yet."}`.
- A JSON field or a query name that a route doesn't take gets 400 `unknown_name`, and changes nothing.
  A 401 or a 403 comes first. Only `/healthz` ignores its query.
- `bench`, `shelf`, `ready`, `done` and `undone` take no body, an empty one or `{}`. Any other gets
  400.

### Keeping codes secret
- A claim code is shown once, and only its hash is stored.
- A request gets 400 `code_in_text`, and changes nothing, if its `customer`, `description`, `work`,
  `reason` or `identity_check` holds a working code. That's the current code of any ticket that isn't
  closed, even the one that's being replaced or entered. Any other refusal comes first.
- A text holds a code if a pickup would read any stretch of it as that code. Used and replaced codes
  are accepted, and so are license numbers. A code that's disguised in some other way, as with dots
  between its groups, or split between two texts, isn't caught.
- The refusal for an unknown field or query name repeats it to the sender, even if it's a code.

### Retries
- To retry a write safely for up to a day, send an `Idempotency-Key` header.
- A pickup or a return that the same clerk retries gets its bill again, however long it is. A retry of
  a request that made a code gets 409 `already_done`, so replace that code. Any other retry gets the
  first reply, or 409 `already_done` if that was over 2,000 bytes and memory was half full.
- Use a new random key each time that a clerk enters something. Another request under the same key
  gets 409 `key_reused`. If the key came from the claim code, a clerk who entered a used code would
  get its bill again, and not `code_used`.

## What's proved, and what's only tested

A rule that's proved holds for every input, which `stet prove` checks. A rule that's only tested has
been tried on examples and on generated inputs, by `stet test --scripts`.

**Proved of every change to the store,** whichever route makes it (src/rules.stet, and the claims
on `Ticket`):
- Shoes are never ready, collected or returned while an agreed repair or an approved extra isn't
  marked done. They become ready only from the bench, are collected only when ready, and are returned
  only from the shelf. A pair can't be split, because a ticket has only one place.
- Ready shoes go back to the shelf only with a first yes to an extra, an added repair, or a mark
  that's taken back.
- A job is marked done only at the bench, and only if the customer asked for it.
- A change that takes back a done mark does nothing else to that ticket, except to send ready shoes
  to the shelf. Every other mark, answer and price stays as it was, and so do the records.
- No job is removed, and its shoes, work and first price never change. It never costs more than that
  first price.
- A job that's added later starts as an agreed repair or an unanswered extra. A dropped one stays
  dropped, and a declined one stays declined.
- Each added or dropped repair, corrected price and return comes with a new entry in `changes`, and
  no entry is removed or edited. A return's one entry stands for the repairs that it drops.
- A ticket is never removed, and a closed one never changes. Its customer, description, shoes and
  opening stamp stay as they were.
- A code changes only along with a new entry in `code_replacements`, and no entry is removed or
  edited.
- Each new stamp has the name of whoever made the change, and its time.
- A ticket gets no new text in which a working code is found. Finding the codes in a text is only
  tested.

**Proved of each action** (src/ticket.stet, src/release.stet, src/bill.stet and src/replies.stet):
- Each of these is accepted exactly when the rules here and in NOTES.md allow it, and changes just
  what was asked for: opening a ticket, moving shoes, marking a job done or taking that back, proposing
  or answering an extra, adding or dropping a repair, correcting a price, and replacing a code.
- An accepted change to an existing ticket is saved as it was made, unless a working code is found in
  one of its texts.
- The current code of ready shoes is accepted at a pickup, which closes their ticket and changes
  nothing else. Every other code is refused. A used one is refused as used, and all unknown codes get
  the same refusal.
- A return treats codes in the same way, for shoes on the shelf, but also refuses a reason in which a
  working code is found. It closes the ticket, calls off just the unfinished work, and adds one
  entry to `changes`.
- A bill lists exactly the agreed repairs and the approved extras at their current prices, and its
  total is their sum. At a pickup or a return those are exactly the jobs that are marked done.
- Right after a pickup or a return, its code looks up the same bill for a retry. A code that hasn't
  closed a ticket looks up none. Telling a retry from a new request is only tested.
- A ticket's reply has its drop-off details, place, jobs, current prices, stamps, `changes` and
  `code_replacements` as they're stored.

The code around these actions is only tested: that a route calls the right action with what it was
sent, saves a new ticket as it was entered, reads the ticket that was asked for, and sends back the
right JSON or error.

**Proved of claim codes** (src/privacy.stet): when staff open, read or change one ticket, the ticket,
bill or refusal that they get tells nothing about any code's stored hash, unless they sent that code
at a pickup, at a return or in a text. This doesn't cover:
- A code that's written in a stored text, as a disguised one can be. All staff can read that.
- `GET /tickets`, timing, headers, and the new `claim_code` on a slip.
- A route that does more than the proof says. The proof has its own copy of what each route calls,
  which is kept up by hand.

**Proved of the routes:** all but `GET /healthz` need a signed-in caller.

The proofs trust the library's store, and are about calls that neither panic nor fail to save.

**Checked on every write, and not proved:**
- Only counter staff open a ticket, record an answer, change a bill or a code, or release shoes.
  Only cobblers propose an extra, mark a job done, take back a mark, or move shoes to or from the
  bench. A cobbler's marks still decide which jobs a return bills.
- No two tickets have the same code.

**Only tested:**
- Tokens are checked, short ones stop the service from starting, and each route lets in only the
  staff whom it's for.
- A request with a field or a query name that its route doesn't take changes nothing.
- No route but a pickup or a return closes a ticket, and none but `undone` takes back a mark.
- Codes are made, read and hashed correctly. Lists, searches, retries and the numbers in the limits
  are as this page says.
- The codes found in a text are just those that a pickup would read there, and other refusals come
  before `code_in_text`.
- Lists and headers give away nothing about a code. A first code, a replacement, or one that's typed
  at a pickup or a return or refused in a text never reaches the disk or the log.
- The rules hold when two requests race. The pairs that are tried include:
  - two clerks with one code, by either route
  - a pickup against a late yes, an added repair or a replacement
  - a return against a move to the bench
  - a drop against finishing that job
  - two corrections
  - taking back a mark against a return, a pickup or a move to ready
  - a text that holds a code against that code's replacement
- A slip stays good and a code works just once when the server crashes or the disk fails, and in a
  copy of a stopped server's folder.
