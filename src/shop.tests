// What the scenes share: the real server on a simulated network, disk and clock, and its staff.
import json
import server/scenarios {
  Checkpoint, Reply, TestClient, as_user, count_writes_containing, main_host, send_sigterm, start,
  start_command,
}
import ./main

fn token(name: Str) -> Text { "{name}-0123456789abcdef" }

pub fn with_shop(scene: fn()) {
  staff = [
    "COUNTER_TOKENS=ann:{token("ann")},bo:{token("bo")}",
    "COBBLER_TOKENS=cy:{token("cy")},di:{token("di")}",
  ]

  scenarios.run(main.main, settings: staff, scene)
}

pub fn signed_in(name: Str) -> TestClient {
  as_user(name).with_header("authorization", "Bearer {token(name)}")
}

pub fn clerk() -> TestClient { signed_in("ann") }
pub fn cobbler() -> TestClient { signed_in("cy") }

// Sends each request with this `Idempotency-Key`.
pub fn with_key(key: Str, by: Str = "ann") -> TestClient {
  signed_in(by).with_header("idempotency-key", key)
}

pub fn quote(shoes: Str, work: Str, price: Str) -> Text {
  `{"shoes":"` + shoes + `","work":"` + work + `","price":` + price + "}"
}

pub fn drop_off(shoes: Str, repairs: [Text], customer: Str = "Dee Park") -> Text {
  `{"customer":"`
    + customer
    + `","description":"brown brogues","shoes":"`
    + shoes
    + `","repairs":[`
    + repairs.join(",")
    + "]}"
}

// A pair with a job on each shoe, for 30.50 in all.
pub fn brogues() -> Text {
  drop_off("pair", [quote("left", "new heel", "12.50"), quote("right", "new sole", "18")])
}

// A pair with two jobs on both shoes, for 84.50 in all.
pub fn boots() -> Text {
  drop_off("pair", [quote("pair", "heels", "24.50"), quote("pair", "soles", "60.00")])
}

// What the customer leaves with.
pub data Slip { id: Text, code: Text }

pub fn Slip.path(self) -> Text { "/tickets/{@id}" }

pub fn open(body: Str) -> Slip {
  reply = clerk().post("/tickets", body)
  Slip { id: reply.text_at("id"), code: reply.text_at("claim_code") }
}

pub fn Slip.propose(self, shoes: Str, price: Str) -> Reply {
  cobbler().post("{@path()}/extras", quote(shoes, "restitch", price))
}

pub fn Slip.answer(self, number: Int, answer: Str) -> Reply {
  clerk().post("{@path()}/jobs/{number}/answer", json.object().put("answer", answer).finish())
}

pub fn Slip.add_repair(self, shoes: Str, price: Str, work: Str = "new lace") -> Reply {
  clerk().post("{@path()}/repairs", quote(shoes, work, price))
}

pub fn Slip.drop(self, number: Int, reason: Str = "too dear") -> Reply {
  clerk().post("{@path()}/jobs/{number}/drop", json.object().put("reason", reason).finish())
}

pub fn Slip.correct(
  self,
  number: Int,
  price: Str,
  reason: Str = "a slip",
  by: Str = "ann",
) -> Reply {
  body = `{"price":` + price + `,"reason":` + json.quote(reason) + "}"
  signed_in(by).post("{@path()}/jobs/{number}/price", body)
}

pub fn Slip.take_back(self, number: Int, by: Str = "cy") -> Reply {
  signed_in(by).post("{@path()}/jobs/{number}/undone", "")
}

pub fn Slip.total(self) -> Text { clerk().get("{@path()}/bill").json_at("total") }

// The JSON of each entry in the ticket's record, with just a name for its stamp.
pub fn Slip.changes(self) -> List<Text> {
  ticket = clerk().get(@path())
  List.filled_by(ticket.int_at("changes.size"), index => {
    entry = "changes.{index}"
    ticket.json_at(entry)
      .replace(ticket.json_at("{entry}.stamp"), ticket.json_at("{entry}.stamp.by"))
  })
}

// Has a cobbler post to a path under the ticket's, such as "bench" or "jobs/1/done".
pub fn Slip.try_step(self, step: Str) -> Reply { cobbler().post("{@path()}/{step}", "") }

// Has a cobbler take these steps, each of which has to be accepted.
pub fn Slip.work_on(self, steps: [Str]) {
  for step in steps { expect @try_step(step).status() == 200 }
}

// Takes the shoes to the bench, does these jobs, and marks the shoes ready.
pub fn Slip.repair(self, jobs: [Int]) {
  @work_on(["bench"])
  for number in jobs { @work_on(["jobs/{number}/done"]) }
  expect @try_step("ready").text_at("place") == "ready"
}

pub fn Slip.replace_code(self, identity_check: Str = "driving license") -> Reply {
  clerk().post("{@path()}/claim-code", json.object().put("identity_check", identity_check).finish())
}

pub fn enter_code(client: TestClient, code: Str) -> Reply {
  client.post("/pickups", json.object().put("code", code).finish())
}

pub fn give_back(client: TestClient, code: Str, reason: Str = "moving away") -> Reply {
  client.post("/returns", json.object().put("code", code).put("reason", reason).finish())
}

// The two ways to release shoes.
pub type Way = pickup | giving_back

// Shoes with 84.50 of finished work, which can leave in this way.
pub fn Way.prepare(self) -> Slip {
  slip = open(boots())
  slip.repair([1, 2])
  if self == :giving_back {
    // This sends them to the shelf, with some work for the return to call off.
    expect slip.propose("left", "4").status() == 200 and slip.answer(3, "yes").status() == 200
  }

  slip
}

pub fn Way.send(self, client: TestClient, slip: Slip) -> Reply {
  if self == :pickup { enter_code(client, slip.code) } else { give_back(client, slip.code) }
}

// The status and the error's code, as in "409 not_ready".
pub fn refusal(reply: Reply) -> Text { "{reply.status()} {reply.text_at("error")}" }

pub fn spellings(code: Str) -> List<Text> {
  [code, code.lower_ascii()].flat_map(cased => ["-", " ", ""].map(gap => cased.replace("-", gap)))
}

pub fn expect_no_trace(since: Checkpoint, code: Str) {
  // A stop may write a snapshot. The first expect shows that both searches can find a text.
  send_sigterm()
  start([])
  expect count_writes_containing("Dee Park") > 0 and since.was_logged("/tickets")

  for spelling in spellings(code) {
    expect count_writes_containing(spelling) == 0 and not since.was_logged(spelling)
  }
}

// Starts the service with these settings, which it has to refuse, and returns what it printed.
pub fn refused_start(settings: Str) -> Text {
  service = start_command("PORT=8090 DATA=shop {settings}")
  expect service.wait_for_exit(5s) == 2
  expect main_host().edit_disk(disk => disk.files.is_empty() and not disk.is_folder("shop"))
  service.stdout() + service.stderr()
}
