// Tries the built server on real sockets and files: the largest ticket, the longest record, races
// between many clerks, a kill, 20,000 tickets, and bad settings.
import exec
import json { Json }
import tasks
import web
import ./helpers/built_shop {
  Bill, DropOff, Quote, Slip, drop_off_of, launch, listens, open, signed_in, start, stop_cleanly,
}

data Change { kind: Text }
data Record is Json { changes: List<Change> }
data Job { done: Bool }
data Progress is Json { place: Text, jobs: List<Job> }
data Listed is Json { id: Text }
data Page is Json { tickets: List<Listed>, next: Text? }

// JSON takes six bytes for each byte of this text.
fn longest_text() -> Text { "\u{1}".repeat(500) }

fn largest_drop_off() -> DropOff {
  drop_off_of(longest_text(), repair_count: 100, price: 1_000_000)
}

// Takes back all 100 marks at the same moment.
fn take_back_every_mark(cobbler: web.Client, id: Str) {
  _ = tasks.map_index(100, index => {
    cobbler.request("/tickets/{id}/jobs/{index + 1}/undone", web.Request { method: "POST" })
  })

  progress = cobbler.get_json<Progress>("/tickets/{id}")
  if progress.jobs.any(job => job.done) { panic("a mark stayed") }
  if progress.place != "shelf" { panic("the shoes' place is {progress.place}") }
}

// Returns none if the code has been used.
fn release(clerk: web.Client, route: Str, body: Str) -> Bill? {
  :response(reply) = clerk.send("/{route}", web.Request { method: "POST", body: :json(body) })
    else panic("the server didn't reply")
  if reply.status == 409 and reply.body.contains("code_used") { return none }
  json.decode<Bill>(reply.body)
}

fn pick_up(clerk: web.Client, code: Str) -> Bill? {
  release(clerk, "pickups", json.object().put("code", code).finish())
}

// Gives a ticket the longest record that it can have, ending with a return that many clerks race
// for, and returns its id.
fn return_the_most_changed_ticket(clerk: web.Client, cobbler: web.Client) -> Text {
  text = longest_text()
  slip = open(drop_off_of(text))
  repair = json.encode(Quote { shoes: "pair", work: text, price: 1_000_000 })
  for _ in 2..=100 {
    _ = clerk.post_json<Listed>("/tickets/{slip.id}/repairs", repair)
  }

  correction = json.object().put("price", 0).put("reason", text).finish()
  reason = json.object().put("reason", text).finish()
  for number in 1..=100 {
    _ = clerk.post_json<Listed>("/tickets/{slip.id}/jobs/{number}/price", correction)
    _ = clerk.post_json<Listed>("/tickets/{slip.id}/jobs/{number}/drop", reason)
  }

  for place in ["bench", "shelf"] {
    _ = cobbler.request("/tickets/{slip.id}/{place}", web.Request { method: "POST" })
  }

  body = json.object().put("code", slip.claim_code).put("reason", text).finish()
  bills = tasks.map_index(32, _ => release(clerk, "returns", body)).filter_map(bill => bill)
  if bills != [Bill { ticket: slip.id, total: 0 }] { panic("the return worked {bills.size} times") }
  slip.id
}

// Returns how many tickets there are, reading the largest pages that can be asked for.
fn count_tickets(clerk: web.Client) -> Int {
  var count = 0, from = ""
  loop {
    page = clerk.get_json<Page>("/tickets?limit=200&from={from}")
    count += page.tickets.size
    from = page.next else return count
  }
}

// These names share their longest word, so each search has to walk them all.
fn search_a_crowd(clerk: web.Client) {
  _ = tasks.map_index(50, batch => {
    for number in 0..400 { _ = open(drop_off_of("Christopher B{batch} N{number}")) }
  })

  for (typed, count) in [
    ("n399 christopher b49", 1),
    ("christopher n7", 50),
    ("christopher wu", 0),
  ] {
    found = clerk.get_json<Page>("/tickets?customer={typed}").tickets.size
    if found != count { panic("{typed} found {found} tickets") }
  }
}

// Every stretch of every text could be a code, which makes about 50,000 to look up.
fn hide_a_code_in_the_largest_ticket(clerk: web.Client) {
  var drop_off = drop_off_of("0123456789".repeat(50), repair_count: 100)
  code = open(drop_off).claim_code

  drop_off.repairs[99].work = code.pad_start(500, '7')
  request = web.Request { method: "POST", body: :json(json.encode(drop_off)) }
  :response(reply) = clerk.send("/tickets", request) else panic("the server didn't reply")
  if reply.status != 400 or not reply.body.contains("code_in_text") { panic("the code was missed") }
}

fn main() {
  if listens(launch(cobblers: "cy:ann-0123456789abcdef")) {
    panic("one token was given both roles")
  }

  (clerk, cobbler) = (signed_in("ann"), signed_in("cy"))
  var server = start()

  slip = open(largest_drop_off())
  slip.do_every_job(100, place: "ready")

  var code = copy slip.claim_code
  for _ in 0..100 {
    check = json.object().put("identity_check", longest_text()).finish()
    code = clerk.post_json<Slip>("/tickets/{slip.id}/claim-code", check).claim_code
  }

  take_back_every_mark(cobbler, slip.id)
  slip.do_every_job(100, place: "ready")

  bills = tasks.map_index(32, _ => pick_up(clerk, code)).filter_map(bill => bill)
  if bills != [Bill { ticket: slip.id, total: 100_000_000 }] {
    panic("the code worked {bills.size} times")
  }

  returned = return_the_most_changed_ticket(clerk, cobbler)

  _ = exec.stop(server, :kill, 0s)
  server = start()
  if pick_up(clerk, code) is not none { panic("the code worked again after a kill") }
  if clerk.get_json<Bill>("/tickets/{slip.id}/bill") != bills[0] { panic("the bill changed") }
  entry_count = clerk.get_json<Record>("/tickets/{returned}").changes.size
  if entry_count != 300 { panic("the record has {entry_count} entries") }

  for _ in 0..200 { _ = open(largest_drop_off()) }

  if count_tickets(clerk) != 202 { panic("the list has lost or repeated a ticket") }

  search_a_crowd(clerk)
  hide_a_code_in_the_largest_ticket(clerk)

  stop_cleanly(server)
}
