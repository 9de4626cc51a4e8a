// A claim code is the shop's one secret. These tests look for it wherever it mustn't be. They
// send keys, since a write that has one is stored with its reply: the likeliest way to the disk.
import json
import server/scenarios { Reply, TestClient, anonymous, checkpoint, wait }
import server/two_worlds
import ./shop {
  Slip, brogues, clerk, cobbler, enter_code, expect_no_trace, give_back, open, quote, refusal,
  signed_in, spellings, with_key, with_shop,
}

with scenarios

test "a replacement code is shown once, and never stored or logged" {
  with_shop(() => {
    since = checkpoint()
    path = "{open(brogues()).path()}/claim-code"
    body = `{"identity_check":"passport"}`
    code = with_key("lost").post(path, body).text_at("claim_code")
    expect refusal(with_key("lost").post(path, body)) == "409 already_done"
    expect_no_trace(since, code)
  })
}

test "a code that's typed at pickup is never stored, logged or sent back, whatever comes of it" {
  spelling = each(0..6)
  with_shop(() => {
    since = checkpoint()
    slip = open(brogues())
    typed = spellings(slip.code)[spelling]
    var replies: List<Reply> = [
      enter_code(with_key("early"), typed),
      enter_code(with_key("mistyped"), "{typed}!"),
      with_key("malformed").post("/pickups", `{"code":"` + typed),
      enter_code(cobbler(), typed),
      enter_code(anonymous(), typed),
    ]

    slip.repair([1, 2])
    for key in ["pickup", "pickup", "again"] { replies.push(enter_code(with_key(key), typed)) }

    expect replies.map(reply => reply.status()) == [409, 400, 400, 403, 401, 200, 200, 409]
    expect not replies.any(reply => reply.contains(typed))
    expect_no_trace(since, slip.code)
  })
}

test "a code that's typed at a return is never stored, logged or sent back, whatever comes of it" {
  spelling = each(0..6)
  with_shop(() => {
    since = checkpoint()
    slip = open(brogues())
    typed = spellings(slip.code)[spelling]
    var replies: List<Reply> = [
      give_back(with_key("mistyped"), "{typed}!"),
      give_back(with_key("no-reason"), typed, reason: " "),
      give_back(with_key("quoted"), typed, reason: typed),
      give_back(cobbler(), typed),
    ]

    for key in ["return", "return", "again"] { replies.push(give_back(with_key(key), typed)) }

    expect replies.map(reply => reply.status()) == [400, 400, 400, 403, 200, 200, 409]
    expect not replies.any(reply => reply.contains(typed))
    expect_no_trace(since, slip.code)
  })
}

test "a code that's mistaken for its ticket's id isn't logged, though a changed ticket's id is" {
  with_shop(() => {
    slip = open(brogues())
    since = checkpoint()
    mistaken = Slip { ..slip, id: slip.code }
    for reply in [
      clerk().get(mistaken.path()),
      mistaken.propose("left", "4"),
      mistaken.answer(3, "yes"),
      mistaken.replace_code(),
    ] {
      expect reply.status() == 404
    }

    expect clerk().post("{mistaken.path()}/bench", "").status() == 403
    expect clerk().get("/tickets?customer={slip.code}").int_at("tickets.size") == 0

    slip.repair([1, 2])
    expect since.log_lines().any(line => line.contains(slip.id) and line.contains("cy"))
    expect_no_trace(since, slip.code)
  })
}

test "a code that's sent as a key, as a field's name or in a bad text isn't stored or logged" {
  with_shop(() => {
    since = checkpoint()
    code = open(brogues()).code
    expect with_key(code).post("/tickets", brogues()).status() == 201
    for (word, sent) in [("customer", code), ("Dee Park", code.repeat(40))] {
      expect with_key(word).post("/tickets", brogues().replace(word, sent)).status() == 400
    }

    expect_no_trace(since, code)
  })
}

// Gives each ticket a new code, collects the last one's shoes, and returns the first one's slip.
// A world's random numbers depend on how many steps it has taken, so the number of `pauses` changes
// the codes, but not the times.
fn draw_new_codes(slips: [Slip], pauses: Int) -> Reply {
  for _ in 0..pauses { wait(2s / pauses) }
  replies = slips.map(slip => slip.replace_code())
  expect enter_code(clerk(), replies[slips.size - 1].text_at("claim_code")).status() == 200
  replies[0]
}

// The code without its last symbol, and with a wrong one.
fn near_misses(code: Str) -> List<Text> {
  start = code[..code.size - 1]
  [start, start + if code.ends_with("2") { "3" } else { "2" }]
}

fn play_with_other_codes(edit worlds: two_worlds.Worlds) {
  slips = List.filled_by(6, _ => open(brogues()))
  for slip in slips { _ = slip.propose("left", "4") }
  slips[3].work_on(["bench"])
  for slip in slips[4..] { slip.repair([1, 2]) }

  outsiders = [signed_in("bo"), cobbler(), anonymous()]
  first_worlds_slip = worlds.secretly_either(
    owner: clerk(),
    outsiders,
    () => draw_new_codes(slips, pauses: 1),
    () => draw_new_codes(slips, pauses: 2),
  )

  // The test fails unless this gets different replies, which shows that the codes do differ.
  code = first_worlds_slip.text_at("claim_code")
  _ = enter_code(clerk(), code)

  // A text that only comes close to a working code is treated like any other.
  for text in near_misses(code) + ["passport", slips[0].code] {
    for word in ["Dee Park", "brown brogues", "new sole"] {
      expect signed_in("bo").post("/tickets", brogues().replace(word, text)).status() == 201
    }

    _ = cobbler().post("{slips[0].path()}/extras", quote("left", text, "4"))
    _ = signed_in("bo").post("{slips[0].path()}/repairs", quote("left", text, "4"))
    reason = json.object().put("reason", text).finish()
    for slip in slips {
      _ = signed_in("bo").post("{slip.path()}/jobs/2/drop", reason)
      _ = slip.correct(1, "5", reason: text, by: "bo")
      _ = give_back(signed_in("bo"), slip.code, reason: text)
    }

    _ = give_back(signed_in("bo"), text)
    for slip in [slips[1], slips[5]] {
      check = json.object().put("identity_check", text).finish()
      _ = signed_in("bo").post("{slip.path()}/claim-code", check)
    }
  }

  // Tickets in every place get every kind of write, so that refusals are compared too.
  for slip in slips[2..] {
    _ = enter_code(signed_in("bo"), slip.code)
    for step in ["ready", "jobs/1/done", "bench", "jobs/2/undone"] { _ = slip.try_step(step) }

    _ = slip.propose("right", "4")
    _ = signed_in("bo").post("{slip.path()}/jobs/3/answer", `{"answer":"yes"}`)
  }

  worlds.also_get(["/tickets?limit=2", "/tickets?place=shelf&customer=Dee+Park&limit=2"])
}

// The right code is meant to get another reply, typed in or in a text. The writes that the library
// makes up would send it, so the scene calls those routes itself, with only wrong ones.
test "nobody but the clerk who handed them out can tell which codes the tickets have" {
  set_time_limit(120s)
  two_worlds.run(with_shop, worlds => play_with_other_codes(edit worlds), except: [
    "POST /pickups",
    "POST /returns",
    "POST /tickets",
    "POST /tickets/:id/extras",
    "POST /tickets/:id/repairs",
    "POST /tickets/:id/jobs/:number/drop",
    "POST /tickets/:id/jobs/:number/price",
    "POST /tickets/:id/claim-code",
  ])
}
