// Opening a ticket.
import server/scenarios { anonymous, checkpoint, count_writes_containing, power_loss, start }
import ./shop {
  brogues, clerk, cobbler, drop_off, enter_code, quote, refusal, signed_in, with_key, with_shop,
}

with scenarios

test "a new ticket is on the shelf, with its agreed repairs" {
  with_shop(() => {
    opened = clerk().post("/tickets", brogues())
    expect opened.status() == 201
    expect opened.text_at("place") == "shelf" and opened.text_at("opened.by") == "ann"
    expect opened.int_at("jobs.size") == 2 and opened.int_at("jobs.1.number") == 2
    expect opened.text_at("jobs.1.work") == "new sole" and opened.json_at("jobs.1.price") == "18.00"
  })
}

test "only counter staff open a ticket" {
  with_shop(() => {
    expect anonymous().post("/tickets", brogues()).status() == 401
    expect signed_in("stranger").post("/tickets", brogues()).status() == 401
    expect cobbler().post("/tickets", brogues()).status() == 403
  })
}

test "a single shoe's ticket takes work on that shoe alone" {
  with_shop(() => {
    expect clerk().post("/tickets", drop_off("left", [quote("left", "heel", "5")])).status() == 201
    for other in ["right", "pair"] {
      reply = clerk().post("/tickets", drop_off("left", [quote(other, "heel", "5")]))
      expect refusal(reply) == "400 shoe_not_on_ticket"
    }
  })
}

test "a ticket has 1 to 100 repairs" {
  with_shop(() => {
    heel = quote("pair", "heel", "5")
    expect refusal(clerk().post("/tickets", drop_off("pair", []))) == "400 no_repairs"
    expect clerk().post("/tickets", drop_off("pair", List.filled(100, heel))).status() == 201
    expect refusal(clerk().post("/tickets", drop_off("pair", List.filled(101, heel))))
      == "400 too_many_jobs"
  })
}

test "a price is whole cents from 0 to a million, and a text has 1 to 500 bytes" {
  with_shop(() => {
    for (work, price, status) in [
      ("heel", "0", 201),
      ("heel", "1000000", 201),
      ("heel", "-0.01", 400),
      ("heel", "1000000.01", 400),
      ("heel", "1.005", 400),
      ("heel", "null", 400),
      (" ", "5", 400),
    ] {
      reply = clerk().post("/tickets", drop_off("pair", [quote("pair", work, price)]))
      expect reply.status() == status
    }

    too_long = drop_off("pair", [quote("pair", "a".repeat(501), "5")])
    expect clerk().post("/tickets", too_long).text_at("field") == "repairs[0].work"
  })
}

test "a claim code is shown once, and never stored or logged" {
  with_shop(() => {
    since = checkpoint()
    ann = with_key("first")
    opened = ann.post("/tickets", brogues())
    expect refusal(ann.post("/tickets", brogues())) == "409 already_done"

    listed = cobbler().get("/tickets")
    expect listed.int_at("tickets.size") == 1 and count_writes_containing("Dee Park") > 0
    code = opened.text_at("claim_code")
    for spelling in [code, code.replace("-", "")] {
      expect not listed.contains(spelling) and not since.was_logged(spelling)
      expect count_writes_containing(spelling) == 0
    }
  })
}

test "whatever fails, a slip that was handed over has its ticket, and a retry opens no second one" {
  with_shop(() => {
    ann = with_key("drop-off")
    first = simulate(() => ann.post("/tickets", brogues()))
    retry = ann.post("/tickets", brogues())
    power_loss()
    start([])

    expect clerk().get("/tickets").int_at("tickets.size") == 1
    if first.end is :status(201) { expect refusal(retry) == "409 already_done" }
    for reply in [first, retry].filter(reply => reply.end is :status(201)) {
      expect refusal(enter_code(clerk(), reply.text_at("claim_code"))) == "409 not_ready"
    }
  })
}
