// Changing the work after drop-off.
import tasks
import server/scenarios
import ./shop {
  boots, clerk, cobbler, drop_off, enter_code, give_back, open, quote, refusal, signed_in,
  with_shop,
}

with scenarios

test "an added repair is agreed at once, is on record, and sends ready shoes back to the shelf" {
  with_shop(() => {
    slip = open(boots())
    slip.repair([1, 2])
    expect clerk().get(slip.path()).json_at("changes") == "[]"

    added = slip.add_repair("left", "3.00")
    expect added.status() == 200 and added.text_at("place") == "shelf"
    expect added.json_at("jobs.2")
      == `{"number":3,"shoes":"left","work":"new lace","price":3.00,"consent":"agreed","done":false}`
    expect slip.changes() == [`{"kind":"added","stamp":"ann","job":3}`]
    expect cobbler().get("/tickets").json_at("tickets.0.changes") == added.json_at("changes")
    expect refusal(enter_code(clerk(), slip.code)) == "409 not_ready"

    slip.repair([3])
    expect enter_code(clerk(), slip.code).json_at("total") == "87.50"
    expect refusal(slip.add_repair("left", "3")) == "409 ticket_closed"
  })
}

test "an added repair leaves shoes on the bench, holds them up, and takes no answer" {
  with_shop(() => {
    slip = open(boots())
    slip.work_on(["bench", "jobs/1/done", "jobs/2/done"])

    expect slip.add_repair("pair", "3").text_at("place") == "bench"
    expect refusal(slip.try_step("ready")) == "409 work_not_done"
    expect refusal(slip.answer(3, "no")) == "409 not_an_extra"
  })
}

test "an added repair has an extra's limits" {
  with_shop(() => {
    slip = open(drop_off("left", List.filled(99, quote("left", "heel", "5"))))
    expect refusal(slip.add_repair("right", "4")) == "400 shoe_not_on_ticket"
    expect refusal(slip.add_repair("left", "1000000.01")) == "400 bad_request"
    expect slip.add_repair("left", "4").int_at("jobs.size") == 100
    expect refusal(slip.add_repair("left", "4")) == "400 too_many_jobs"
    expect slip.changes().size == 1
  })
}

test "when a pickup races an added repair, the shoes leave without that charge or they stay" {
  with_shop(() => {
    slip = open(boots())
    slip.repair([1, 2])
    (picked_up, added) = simulate(only: [], () => {
      tasks.all(() => enter_code(signed_in("bo"), slip.code), () => slip.add_repair("left", "3"))
    })

    if picked_up.status() == 200 {
      expect picked_up.json_at("total") == "84.50" and refusal(added) == "409 ticket_closed"
    } else {
      expect refusal(picked_up) == "409 not_ready" and added.text_at("place") == "shelf"
    }
  })
}

test "a dropped repair is on record once, isn't billed, and doesn't hold the shoes up" {
  with_shop(() => {
    slip = open(boots())
    path = slip.path()
    slip.work_on(["bench", "jobs/1/done"])

    expect refusal(slip.drop(1)) == "409 work_already_done"
    for _ in 0..2 { expect slip.drop(2).text_at("jobs.1.consent") == "dropped" }
    expect slip.changes() == [`{"kind":"dropped","stamp":"ann","job":2,"reason":"too dear"}`]
    expect refusal(slip.try_step("jobs/2/done")) == "409 not_approved"
    for price in ["50.00", "60.00"] { expect refusal(slip.correct(2, price)) == "409 not_approved" }
    for answer in ["yes", "no"] { expect refusal(slip.answer(2, answer)) == "409 not_an_extra" }
    expect clerk().get(path).text_at("place") == "bench"

    slip.work_on(["ready"])
    bill = enter_code(clerk(), slip.code)
    expect bill.int_at("lines.size") == 1 and bill.json_at("total") == "24.50"
    expect refusal(slip.drop(2)) == "409 ticket_closed"
  })
}

test "shoes whose repairs are all dropped still go by the bench to their pickup" {
  with_shop(() => {
    slip = open(boots())
    for number in 1..=2 { expect slip.drop(number).status() == 200 }
    expect refusal(enter_code(clerk(), slip.code)) == "409 not_ready"
    expect refusal(slip.try_step("ready")) == "409 not_on_bench"

    slip.work_on(["bench", "ready"])
    bill = enter_code(clerk(), slip.code)
    expect bill.status() == 200
    expect bill.json_at("lines") == "[]" and bill.json_at("total") == "0.00"
  })
}

test "only a repair is dropped, and only for a reason" {
  with_shop(() => {
    slip = open(boots())
    for _ in 0..3 { _ = slip.propose("left", "4") }
    _ = slip.answer(3, "yes")
    _ = slip.answer(4, "no")
    for number in 3..=5 { expect refusal(slip.drop(number)) == "409 not_a_repair" }
    for number in [0, 6] { expect refusal(slip.drop(number)) == "404 no_such_job" }
    for reason in ["", " ", "a".repeat(501)] { expect slip.drop(1, reason).status() == 400 }
    expect clerk().post("{slip.path()}/jobs/1/drop", "\{}").status() == 400
    expect slip.changes().is_empty()
  })
}

test "when a drop races the cobbler who finishes that job, it's billed just if it was done" {
  with_shop(() => {
    slip = open(boots())
    path = slip.path()
    slip.work_on(["bench"])
    (dropped, finished) = simulate(only: [], () => {
      tasks.all(() => slip.drop(2), () => slip.try_step("jobs/2/done"))
    })

    if dropped.status() == 200 {
      expect refusal(finished) == "409 not_approved" and slip.total() == "24.50"
    } else {
      expect refusal(dropped) == "409 work_already_done" and finished.status() == 200
      expect slip.total() == "84.50"
    }
  })
}

// What `Slip.changes` shows for a correction.
fn repriced(by: Str, number: Int, from: Str, to: Str) -> Text {
  `{"kind":"repriced","stamp":"`
    + by
    + `","job":`
    + "{number}"
    + `,"reason":"a slip","old_price":`
    + from
    + `,"new_price":`
    + to
    + "}"
}

test "a finished job's price can be corrected, up to its first price" {
  with_shop(() => {
    slip = open(boots())
    slip.repair([1, 2])
    expect slip.correct(2, "6.00").json_at("jobs.1.price") == "6.00" and slip.total() == "30.50"
    expect refusal(slip.correct(2, "60.01")) == "409 price_too_high"
    for _ in 0..2 {
      expect slip.correct(2, "55.00", by: "bo").text_at("place") == "ready"
    }

    expect slip.changes()
      == [repriced("ann", 2, "60.00", "6.00"), repriced("bo", 2, "6.00", "55.00")]

    bill = enter_code(clerk(), slip.code)
    expect bill.json_at("total") == "79.50" and bill.json_at("lines.1.price") == "55.00"
    for price in ["50", "55"] {
      expect refusal(slip.correct(2, price)) == "409 ticket_closed"
    }
  })
}

test "an added repair or an approved extra can go to 0 and back, and other extras can't change" {
  with_shop(() => {
    slip = open(boots())
    _ = slip.add_repair("left", "4")
    for _ in 0..3 { _ = slip.propose("left", "4") }
    _ = slip.answer(4, "yes")
    _ = slip.answer(5, "no")
    for number in 3..=4 {
      expect slip.correct(number, "0").status() == 200 and slip.total() == "88.50"
      expect refusal(slip.correct(number, "4.01")) == "409 price_too_high"
      expect slip.correct(number, "4").status() == 200 and slip.total() == "92.50"
    }

    for number in 5..=6 {
      expect refusal(slip.correct(number, "4")) == "409 not_approved"
    }

    expect refusal(slip.correct(7, "4")) == "404 no_such_job"
    for price in ["-0.01", "1.005", "null"] { expect slip.correct(1, price).status() == 400 }
    expect slip.correct(1, "4", reason: " ").status() == 400
  })
}

test "a ticket takes 100 corrections, and that limit neither counts nor stops other changes" {
  with_shop(() => {
    slip = open(boots())
    _ = slip.add_repair("left", "4")
    for round in 0..100 { expect slip.correct(1, "{24 - round % 2}").status() == 200 }

    unchanged = slip.correct(1, "23.00")
    expect unchanged.status() == 200 and unchanged.int_at("changes.size") == 101
    for number in 1..=2 {
      expect refusal(slip.correct(number, "22")) == "409 too_many_corrections"
    }

    expect slip.drop(2).status() == 200 and give_back(clerk(), slip.code).status() == 200
    expect slip.changes().size == 103
  })
}

test "when two clerks correct one price at the same moment, the record has both in their order" {
  with_shop(() => {
    slip = open(boots())
    _ = simulate(only: [], () => {
      tasks.all(() => slip.correct(2, "50"), () => slip.correct(2, "40", by: "bo"))
    })

    if slip.total() == "64.50" {
      expect slip.changes()
        == [repriced("ann", 2, "60.00", "50.00"), repriced("bo", 2, "50.00", "40.00")]
    } else {
      expect slip.changes()
        == [repriced("bo", 2, "60.00", "40.00"), repriced("ann", 2, "40.00", "50.00")]
      expect slip.total() == "74.50"
    }
  })
}

test "only counter staff add a repair, drop one or correct a price" {
  with_shop(() => {
    slip = open(boots())
    expect cobbler().post("{slip.path()}/repairs", quote("left", "new lace", "3")).status() == 403
    expect cobbler().post("{slip.path()}/jobs/2/drop", `{"reason":"too dear"}`).status() == 403
    expect slip.correct(1, "20", by: "cy").status() == 403
  })
}
