// Retries pickups and returns on the built server once its memory is half full, when the store
// stops keeping long replies. A scene has no memory limit, so it can't try that.
import exec
import json { Json }
import settings
import tasks
import web

type Money = Decimal(2)

data Quote is Json { shoes: Text, work: Text, price: Int }
data DropOff is Json { customer: Text, description: Text, shoes: Text, repairs: List<Quote> }
data Slip is Json { id: Text, claim_code: Text }
data Bill is Json { ticket: Text, total: Money }

fn start() -> exec.Child {
  program = settings.program("PROGRAM") else panic("PROGRAM isn't set")
  options = exec.Start {
    output: :pipe,
    overrides: exec.any_environment(),
    settings: [
      exec.EnvVar {
        name: "COUNTER_TOKENS",
        value: "ann:ann-0123456789abcdef,bo:bo-0123456789abcdef",
      },
      exec.EnvVar { name: "COBBLER_TOKENS", value: "cy:cy-0123456789abcdef" },
      exec.EnvVar { name: "STET_MEMORY", value: "64M" },
    ],
  }

  :started(server) = exec.start(program, options) else panic("the server didn't start")
  if Exec.stream(server, :output)?.next() is none { panic("the server didn't listen") }
  server
}

fn post(by: Str, path: Url, body: Str = `{}`, key: Str? = none) -> web.Response {
  url = settings.url("URL") else panic("URL isn't set")
  client = web.Client {
    site: web.site(url),
    auth: web.bearer_from_secret("{by}-0123456789abcdef", url),
  }

  var headers = List<(Str, Str)>()
  if key is some(sent) { headers.push(("idempotency-key", sent)) }
  :response(reply) = client.send(path, web.Request { method: "POST", headers, body: :json(body) })
    else panic("the server didn't reply")
  reply
}

fn drop_off(repair_count: Int, work: Str = "!") -> Text {
  repairs = List.filled(repair_count, Quote { shoes: "pair", work: work.repeat(500), price: 1 })
  json.encode(DropOff { customer: "Dee Park", description: "boots", shoes: "pair", repairs })
}

// A pickup or a return that the server would accept, and what it should bill.
data Release { route: Text, body: Text, bill: Bill }

fn prepare(route: Str, repair_count: Int, work: Str = "!") -> Release {
  slip = json.decode<Slip>(post("ann", "/tickets", drop_off(repair_count, work)).body)
  _ = post("cy", "/tickets/{slip.id}/bench")
  for number in 1..=repair_count { _ = post("cy", "/tickets/{slip.id}/jobs/{number}/done") }

  code = json.object().put("code", slip.claim_code)
  (place, body) = if route == "pickups" {
    ("ready", code)
  } else {
    ("shelf", code.put("reason", "moving"))
  }

  _ = post("cy", "/tickets/{slip.id}/{place}")
  Release { route, body: body.finish(), bill: Bill { ticket: slip.id, total: Money(repair_count) } }
}

fn Release.send(self, by: Str, key: Str?) -> web.Response { post(by, "/{@route}", @body, key) }

// Sends it as Ann, and returns the bill's bytes.
fn Release.billed(self, key: Str) -> List<u8> {
  reply = @send("ann", key)
  if reply.status != 200 { panic("{@route} sent no bill, but {reply.lossy_text()}") }
  if json.decode<Bill>(reply.body) != @bill { panic("{@route} sent the wrong bill") }
  reply.body
}

fn check_conflict(reply: web.Response, code: Str) {
  if reply.status != 409 or not reply.body.contains(code) { panic("the reply wasn't 409 {code}") }
}

// The last of these bills is the longest, since JSON takes six bytes for each byte of its work.
fn retry_bills_of_every_length() {
  for route in ["pickups", "returns"] {
    for (repair_count, work) in [
      (1, "!"),
      (3, "!"),
      (4, "!"),
      (20, "!"),
      (100, "!"),
      (100, "\u{1}"),
    ] {
      release = prepare(route, repair_count, work)
      bills = tasks.map_index(8, _ => release.billed(key: release.bill.ticket))
      if bills.any(bill => bill != bills[0]) { panic("{route} sent two different bills") }
    }
  }
}

fn main() {
  var server = start()
  for _ in 0..600 {
    if post("ann", "/tickets", drop_off(100)).status != 201 { panic("the shop filled up early") }
  }

  retry_bills_of_every_length()

  pickup = prepare("pickups", 4)
  bill = pickup.billed("k1")
  if pickup.billed("k1") != bill { panic("a retried pickup got another bill") }
  given_back = prepare("returns", 4)
  if given_back.billed("k2") != given_back.billed("k2") {
    panic("a retried return got another bill")
  }

  check_conflict(pickup.send("ann", none), "code_used")
  check_conflict(pickup.send("ann", "new"), "code_used")
  check_conflict(pickup.send("bo", "k1"), "code_used")
  _ = post("ann", "/tickets", drop_off(1), "k3")

  _ = exec.stop(server, :kill, 0s)
  server = start()
  if pickup.billed("k1") != bill { panic("a restart changed the bill") }
  check_conflict(post("ann", "/tickets", drop_off(1), "k3"), "already_done")

  if exec.stop(server, :term, 10s) is not :exited(0) { panic("the server didn't stop cleanly") }
}
