// Retries pickups and returns on the built server once its memory is half full, when the store
// stops keeping long replies. A scene has no memory limit, so it can't try that.
import exec
import json
import tasks
import web
import ./helpers/built_shop {
  Bill, DropOff, Money, drop_off_of, open, signed_in, start, stop_cleanly,
}

fn post(by: Str, path: Url, body: Str, key: Str?) -> web.Response {
  var headers = List<(Str, Str)>()
  if key is some(sent) { headers.push(("idempotency-key", sent)) }
  request = web.Request { method: "POST", headers, body: :json(body) }
  :response(reply) = signed_in(by).send(path, request) else panic("the server didn't reply")
  reply
}

// Each repair's work is 500 bytes of `filler`, so the fourth takes a bill over 2,000 bytes.
fn long_drop_off(repair_count: Int, filler: Str = "!") -> DropOff {
  drop_off = drop_off_of(filler.repeat(500), repair_count)
  DropOff { ..drop_off, customer: "Dee Park", description: "boots" }
}

// A pickup or a return that the server would accept, and what it should bill.
data Release { route: Text, body: Text, bill: Bill }

fn prepare(route: Str, repair_count: Int, filler: Str = "!") -> Release {
  slip = open(long_drop_off(repair_count, filler))
  code = json.object().put("code", slip.claim_code)
  (place, body) = if route == "pickups" {
    ("ready", code)
  } else {
    ("shelf", code.put("reason", "moving"))
  }

  slip.do_every_job(repair_count, place)
  Release { route, body: body.finish(), bill: Bill { ticket: slip.id, total: Money(repair_count) } }
}

fn Release.send(self, by: Str, key: Str?) -> web.Response { post(by, "/{@route}", @body, key) }

// Sends it as Ann, and returns the bill's bytes.
fn Release.billed(self, key: Str) -> List<u8> {
  reply = @send("ann", key)
  if reply.status != 200 { panic("{@route} sent no bill, but {reply.lossy_text()}") }
  if json.decode<Bill>(reply.body) != @bill { panic("{@route} sent the wrong bill") }
  reply.body
}

fn check_conflict(reply: web.Response, code: Str) {
  if reply.status != 409 or not reply.body.contains(code) { panic("the reply wasn't 409 {code}") }
}

// The last of these bills is the longest, since JSON takes six bytes for each byte of its work.
fn retry_bills_of_every_length() {
  for route in ["pickups", "returns"] {
    for (repair_count, filler) in [
      (1, "!"),
      (3, "!"),
      (4, "!"),
      (20, "!"),
      (100, "!"),
      (100, "\u{1}"),
    ] {
      release = prepare(route, repair_count, filler)
      bills = tasks.map_index(8, _ => release.billed(key: release.bill.ticket))
      if bills.any(bill => bill != bills[0]) { panic("{route} sent two different bills") }
    }
  }
}

fn main() {
  little_memory = [exec.EnvVar { name: "STET_MEMORY", value: "64M" }]
  var server = start(little_memory)
  for _ in 0..600 { _ = open(long_drop_off(100)) }

  retry_bills_of_every_length()

  pickup = prepare("pickups", 4)
  bill = pickup.billed("k1")
  if pickup.billed("k1") != bill { panic("a retried pickup got another bill") }
  given_back = prepare("returns", 4)
  if given_back.billed("k2") != given_back.billed("k2") {
    panic("a retried return got another bill")
  }

  check_conflict(pickup.send("ann", none), "code_used")
  check_conflict(pickup.send("ann", "new"), "code_used")
  check_conflict(pickup.send("bo", "k1"), "code_used")
  _ = post("ann", "/tickets", json.encode(long_drop_off(1)), "k3")

  _ = exec.stop(server, :kill, 0s)
  server = start(little_memory)
  if pickup.billed("k1") != bill { panic("a restart changed the bill") }
  check_conflict(post("ann", "/tickets", json.encode(long_drop_off(1)), "k3"), "already_done")

  stop_cleanly(server)
}
