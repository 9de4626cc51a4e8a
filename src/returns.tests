// Giving shoes back unfinished. retries.tests has what happens when a code is entered twice at
// once.
import tasks
import server/scenarios { power_loss, start }
import ./shop {
  boots, clerk, cobbler, enter_code, give_back, open, refusal, signed_in, with_key, with_shop,
}

with scenarios

test "a return calls off the unfinished work, and bills the rest" {
  with_shop(() => {
    slip = open(boots())
    path = slip.path()
    for price in ["8.00", "12.00", "5.00"] { _ = slip.propose("left", price) }
    for number in 3..=4 { _ = slip.answer(number, "yes") }
    slip.work_on(["bench", "jobs/1/done", "jobs/3/done"])
    _ = slip.correct(1, "20.00")

    expect refusal(slip.drop(4)) == "409 not_a_repair"
    expect refusal(slip.correct(5, "4.00")) == "409 not_approved"
    expect refusal(give_back(clerk(), slip.code)) == "409 not_on_shelf"

    slip.work_on(["shelf"])
    bill = give_back(clerk(), slip.code)
    expect bill.status() == 200 and bill.json_at("total") == "28.00"
    expect bill.json_at("lines")
      == `[{"shoes":"pair","work":"heels","price":20.00},{"shoes":"left","work":"restitch","price":8.00}]`

    closed = clerk().get(path)
    expect closed.text_at("place") == "returned" and closed.text_at("collected.by") == "ann"
    expect List.filled_by(5, index => closed.text_at("jobs.{index}.consent"))
      == ["agreed", "dropped", "approved", "declined", "unanswered"]
    expect closed.int_at("changes.size") == 2 and closed.text_at("changes.0.kind") == "repriced"
    expect slip.changes()[1] == `{"kind":"returned","stamp":"ann","reason":"moving away"}`

    power_loss()
    start([])
    expect clerk().get(path).body == closed.body and clerk().get("{path}/bill").body == bill.body
  })
}

test "ready shoes go by pickup, and can't be returned before or after it" {
  with_shop(() => {
    slip = open(boots())
    slip.repair([1, 2])
    _ = slip.add_repair("left", "3.00")
    slip.repair([3])
    expect refusal(give_back(clerk(), slip.code)) == "409 not_on_shelf"
    expect enter_code(clerk(), slip.code).json_at("total") == "87.50"
    expect refusal(give_back(clerk(), slip.code)) == "409 code_used"
  })
}

test "only counter staff return shoes" {
  with_shop(() => {
    expect give_back(cobbler(), open(boots()).code).status() == 403
  })
}

test "a return takes the current code once, and closes the ticket as a pickup does" {
  with_shop(() => {
    slip = open(boots())
    code = slip.replace_code().text_at("claim_code")
    expect refusal(give_back(clerk(), slip.code)) == "404 unknown_code"
    expect give_back(clerk(), code[1..]).text_at("field") == "code"
    expect give_back(clerk(), code, reason: " ").text_at("field") == "reason"

    ann = with_key("return")
    for _ in 0..2 {
      bill = give_back(ann, code.lower_ascii().replace("-", ""))
      expect bill.json_at("lines") == "[]" and bill.json_at("total") == "0.00"
    }

    expect refusal(give_back(signed_in("bo"), code)) == "409 code_used"
    expect refusal(enter_code(signed_in("bo"), code)) == "409 code_used"
    for (place, count) in [("returned", 1), ("shelf", 0), ("collected", 0)] {
      expect clerk().get("/tickets?place={place}").int_at("tickets.size") == count
    }
  })
}

test "a return is stamped in `collected`, as it is in the record" {
  with_shop(() => {
    slip = open(boots())
    expect give_back(signed_in("bo"), slip.code).status() == 200
    closed = clerk().get(slip.path())
    expect closed.int_at("changes.size") == 1 and closed.text_at("collected.by") == "bo"
    expect closed.json_at("collected") == closed.json_at("changes.0.stamp")
  })
}

test "a returned ticket refuses every step and every change" {
  with_shop(() => {
    slip = open(boots())
    expect give_back(signed_in("bo"), slip.code).status() == 200
    closed = clerk().get(slip.path()).body

    expect refusal(slip.try_step("bench")) == "409 not_on_shelf"
    for step in ["shelf", "ready", "jobs/1/done"] {
      expect refusal(slip.try_step(step)) == "409 not_on_bench"
    }

    for reply in [slip.propose("left", "4"), slip.add_repair("left", "4"), slip.replace_code()] {
      expect refusal(reply) == "409 ticket_closed"
    }

    expect refusal(slip.try_step("jobs/3/done")) == "404 no_such_job"
    for (number, expected) in [(1, "409 ticket_closed"), (3, "404 no_such_job")] {
      expect refusal(slip.take_back(number)) == expected
      expect refusal(slip.answer(number, "yes")) == expected
      expect refusal(slip.drop(number)) == expected
      expect refusal(slip.correct(number, "24.50")) == expected
    }

    expect clerk().get(slip.path()).body == closed
  })
}

test "when a return races a move to the bench, just one of those succeeds" {
  with_shop(() => {
    slip = open(boots())
    (returned, moved) = simulate(only: [], () => {
      tasks.all(() => give_back(clerk(), slip.code), () => slip.try_step("bench"))
    })

    place = clerk().get(slip.path()).text_at("place")
    if returned.status() == 200 {
      expect refusal(moved) == "409 not_on_shelf" and place == "returned"
    } else {
      expect refusal(returned) == "409 not_on_shelf" and moved.status() == 200 and place == "bench"
    }
  })
}

// The added repair takes ready shoes to the shelf, so either route could be the one that works.
test "when a pickup races an added repair and a return, the shoes leave once" {
  with_shop(() => {
    slip = open(boots())
    slip.repair([1, 2])
    (picked_up, returned) = simulate(only: [], () => {
      tasks.all(
        () => enter_code(signed_in("bo"), slip.code),
        () => {
          _ = slip.add_repair("left", "3")
          give_back(clerk(), slip.code)
        },
      )
    })

    if picked_up.status() == 200 {
      expect picked_up.json_at("total") == "84.50" and refusal(returned) == "409 code_used"
    } else {
      expect returned.json_at("total") == "84.50"
      expect refusal(picked_up) is "409 not_ready" | "409 code_used"
    }
  })
}
