# Shoe repair tickets

An HTTP service for a shoe repair shop. It keeps pairs together, bills only approved work, and
releases shoes against a one-time claim code.

## Running it

    stet build
    export CLERK=$(openssl rand -hex 16) COBBLER=$(openssl rand -hex 16)
    COUNTER_TOKENS=ann:$CLERK COBBLER_TOKENS=cy:$COBBLER tmp/main &

| Setting | Meaning |
|-|-|
| `COUNTER_TOKENS`, `COBBLER_TOKENS` | The staff, as `name:token,name:token`. Both are required. Each token needs at least 16 bytes, or the service exits before it touches the data. Restart to add or remove someone. A person who does both jobs needs two tokens |
| `DATA` | The folder for the tickets, `data` by default |
| `DATA_THERE` | Set it to 1 after the first ticket. Otherwise a wrong `DATA` starts an empty shop, with only a warning in the log |
| `HOST`, `PORT` | Where it listens, 127.0.0.1:8080 by default |
| `HOSTS` | The names that it's called by, if other machines reach it. Put a TLS proxy in front then |

The service makes no backups, so losing the folder loses the tickets. Copy it before an upgrade,
since an earlier version may not open what a later one has saved.

One ticket, from drop-off to pickup:

    clerk()   { curl -s -H "Authorization: Bearer $CLERK" "127.0.0.1:8080$@"; }
    cobbler() { curl -s -H "Authorization: Bearer $COBBLER" -X POST "127.0.0.1:8080$@"; }

    slip=$(clerk /tickets --json '{"customer": "Dee Park", "description": "brown brogues",
      "shoes": "pair", "repairs": [{"shoes": "pair", "work": "new heels", "price": 24.50}]}')
    id=$(echo "$slip" | jq -r .id) code=$(echo "$slip" | jq -r .claim_code)

    cobbler /tickets/$id/bench
    cobbler /tickets/$id/extras --json '{"shoes": "left", "work": "restitch", "price": 8}'
    clerk /tickets/$id/jobs/2/answer --json '{"answer": "yes"}'
    cobbler /tickets/$id/jobs/1/done
    cobbler /tickets/$id/jobs/2/done
    cobbler /tickets/$id/ready

    clerk /pickups --json "{\"code\": \"$code\"}"    # the bill, with "total":32.50
    clerk /pickups --json "{\"code\": \"$code\"}"    # 409 code_used

## Routes

| Route | Who | Body | Reply |
|-|-|-|-|
| `POST /tickets` | counter | `customer`, `description`, `shoes`, `repairs` | 201, the ticket and its `claim_code` |
| `POST /tickets/:id/jobs/:number/answer` | counter | `answer`: `yes` or `no` | The ticket |
| `POST /tickets/:id/repairs` | counter | `shoes`, `work`, `price` | The ticket |
| `POST /tickets/:id/jobs/:number/drop` | counter | `reason` | The ticket |
| `POST /tickets/:id/jobs/:number/price` | counter | `price`, `reason` | The ticket |
| `POST /tickets/:id/claim-code` | counter | `identity_check`: how you know the customer | 201, the ticket and a new `claim_code`, which cancels the lost one |
| `POST /pickups` | counter | `code` | The bill. The ticket is closed |
| `POST /returns` | counter | `code`, `reason` | The bill for the finished work. The ticket is closed |
| `POST /tickets/:id/bench` | cobbler | | The ticket |
| `POST /tickets/:id/shelf` | cobbler | | The ticket, put down from the bench |
| `POST /tickets/:id/extras` | cobbler | `shoes`, `work`, `price` | The ticket |
| `POST /tickets/:id/jobs/:number/done` | cobbler | | The ticket |
| `POST /tickets/:id/jobs/:number/undone` | cobbler | | The ticket, with that job's done mark taken back |
| `POST /tickets/:id/ready` | cobbler | | The ticket |
| `GET /tickets/:id` | all staff | | The ticket |
| `GET /tickets/:id/bill` | all staff | | The bill so far, or the final one |
| `GET /tickets?place=&customer=&limit=&from=` | all staff | | `tickets`, oldest first, and `next`, to pass as `from` |
| `GET /healthz` | anyone | | 200 |

- `shoes` is `left`, `right` or `pair`, and `place` is `shelf`, `bench`, `ready`, `collected` or
  `returned`. In the last two the ticket is closed, and `collected` says who released the shoes, and
  when.
- Repairs and extras are the ticket's `jobs`, numbered from 1. A job's `consent` is `agreed` or
  `dropped` for a repair, and `unanswered`, `approved` or `declined` for an extra.
- A price can be corrected to anything from 0 to the job's first price, 100 times for each ticket.
- A done mark can be taken back until the ticket is closed, wherever the shoes are. Ready shoes then
  go back to the shelf. For a job that isn't marked done, the request changes nothing.
- Shoes are returned only from the shelf, so a cobbler puts them down first. A return drops their
  unfinished repairs, and declines their unfinished approved extras.
- A ticket's `changes` are its record, oldest first. Each has a `stamp` and a `kind`:

  | `kind` | Also has |
  |-|-|
  | `added` | `job`, the job's number |
  | `dropped` | `job`, `reason` |
  | `repriced` | `job`, `reason`, `old_price`, `new_price` |
  | `returned` | `reason` |

- A ticket has 1 to 100 jobs, a price is 0 to 1,000,000 with at most two decimal places, and a text
  has up to 500 bytes. A page has up to 200 tickets, and 50 by default. A page of very large
  tickets has fewer, so follow `next`. A `from` that isn't a cursor gives the first page.
- `customer` finds the names that have each of its words, in any order, so "lee pat" finds
  "Pat  Lee", and "Le" doesn't. White space and whatever Unicode classes as punctuation separate words.
  Case, accents, apostrophes (including ´ and \`) and Unicode's format characters, such as the
  zero-width space, are ignored. Names are shown as they were typed.
- `bench`, `shelf`, `ready`, `done` and `undone` take no body, an empty one or `{}`. Any other gets
  400.
- A JSON field or a query name that a route doesn't take gets 400 `unknown_name`, and changes nothing.
  A 401 or a 403 comes first. Only `/healthz` ignores its query.
- A refusal looks like `{"error": "not_ready", "message": "The shoes aren't ready yet."}`.
- A claim code is shown once, and only its hash is stored. If it's lost, find the ticket by
  `customer` and replace the code.
- A request gets 400 `code_in_text`, and changes nothing, if its `customer`, `description`, `work`,
  `reason` or `identity_check` holds a working code. That's the current code of any ticket that isn't
  closed, even the one that's being replaced or entered. Any other refusal comes first.
- A text holds a code if a pickup would read any stretch of it as that code. Used and replaced codes
  are accepted, and so are license numbers. A code that's disguised in some other way, as with dots
  between its groups, or split between two texts, isn't caught.
- Texts that are already stored stay as they are. If one shows a working code, replace that code.
- The refusal for an unknown field or query name repeats it to the sender, even if it's a code.
- To retry a write safely for up to a day, send an `Idempotency-Key` header. A retried pickup or
  return then gets its bill again, however long it is. A retry of a request that made a code gets 409
  `already_done`, so replace that code. Any other retry gets the first reply, or 409 `already_done`
  if that was over 2,000 bytes and memory was half full.
- Use a new random key each time that a clerk enters something. If the key came from the claim code,
  a clerk who entered a used code would get its bill again, and not `code_used`.

## How sure it is

**Proved of every change to the store,** whichever route makes it (src/rules.stet, and the claims
on `Ticket`):
- Shoes are never ready, collected or returned while an agreed repair or an approved extra isn't
  marked done. They become ready only from the bench, are collected only when ready, and are returned
  only from the shelf. A pair can't be split, because a ticket has only one place.
- Ready shoes go back to the shelf only with a first yes to an extra, an added repair, or a mark
  that's taken back.
- A job is marked done only at the bench, and only if the customer asked for it.
- A change that takes back a done mark does nothing else to that ticket, except to send ready shoes
  to the shelf. Every other mark, answer and price stays as it was, and so do the records.
- No job is removed, and its shoes, work and first price never change. It never costs more than that
  first price.
- A job that's added later starts as an agreed repair or an unanswered extra. A dropped one stays
  dropped, and a declined one stays declined.
- Each added or dropped repair, corrected price and return comes with a new entry in `changes`, and
  no entry is removed or edited. A return's one entry stands for the repairs that it drops.
- A ticket is never removed, and a closed one never changes. Its customer, description, shoes and
  opening stamp stay as they were.
- A code changes only along with a new entry in `code_replacements`, and no entry is removed or
  edited.
- Each new stamp has the name of whoever made the change, and its time.
- A ticket gets no new text in which a working code is found. Finding the codes in a text is only
  tested.

**Proved of each action** (src/ticket.stet, src/release.stet, src/bill.stet and src/replies.stet):
- Each of these is accepted exactly when NOTES.md's rules allow it, and changes just what was asked
  for: opening a ticket, moving shoes, marking a job done or taking that back, proposing or answering
  an extra, adding or dropping a repair, correcting a price, and replacing a code.
- An accepted change to an existing ticket is saved as it was made, unless a working code is found in
  one of its texts.
- The current code of ready shoes is accepted at a pickup, which closes their ticket and changes
  nothing else. Every other code is refused, including a used one, and all unknown codes get the same
  refusal.
- A return treats codes in the same way, for shoes on the shelf, but also refuses a reason in which a
  working code is found. It closes the ticket, calls off just the unfinished work, and adds one
  entry to `changes`.
- A bill lists exactly the agreed repairs and the approved extras at their current prices, and its
  total is their sum. At a pickup or a return those are exactly the jobs that are marked done.
- Right after a pickup or a return, its code looks up the same bill for a retry. A code that hasn't
  closed a ticket looks up none. Telling a retry from a new request is only tested.
- A ticket's reply has its drop-off details, place, jobs, current prices, stamps, `changes` and
  `code_replacements` as they're stored.

The code around these actions is only tested: that a route calls the right action with what it was
sent, saves a new ticket as it was entered, reads the ticket that was asked for, and sends back the
right JSON or error.

**Proved of claim codes** (src/privacy.stet): when staff open, read or change one ticket, the ticket,
bill or refusal that they get tells nothing about any code's stored hash, unless they sent that code
at a pickup, at a return or in a text. This doesn't cover:
- A code that's written in a stored text, as a disguised one can be. All staff can read that.
- `GET /tickets`, timing, headers, and the new `claim_code` on a slip.
- A route that does more than the proof says. The proof has its own copy of what each route calls,
  which is kept up by hand.

**Proved of the routes:** all but `GET /healthz` need a signed-in caller.

The proofs trust the library's store, and are about calls that neither panic nor fail to save.

**Checked on every write, and not proved:**
- Only counter staff open a ticket, record an answer, change a bill or a code, or release shoes.
  Only cobblers propose an extra, mark a job done, take back a mark, or move shoes to or from the
  bench. A cobbler's marks still decide which jobs a return bills.
- No two tickets have the same code.

**Only tested:**
- Checking tokens, refusing short ones at the start, and which role may call each route.
- That a request with a field or a query name that its route doesn't take changes nothing.
- That no route but a pickup or a return closes a ticket, and that none but `undone` takes back a
  mark.
- Making, reading and hashing codes; lists and searches; and the numbers in the limits.
- That the codes found in a text are just those that a pickup would read there, and that other
  refusals come before `code_in_text`.
- That lists and headers give away nothing about a code, and that a first code, a replacement, or
  one that's typed at a pickup or a return or refused in a text never reaches the disk or the log.
- Races: two clerks with one code, by either route; a pickup against a late yes, an added repair or a
  replacement; a return against a move to the bench; a drop against finishing that job; two
  corrections; taking back a mark against a return, a pickup or a move to ready; and a text that
  holds a code against that code's replacement.
- That a slip stays good and a code works just once when the server crashes or the disk fails.
