// Picking up ready shoes. retries.tests has what happens when a code is entered twice at once.
import tasks
import server/scenarios { power_loss, start }
import ./shop {
  Slip, brogues, clerk, cobbler, drop_off, enter_code, open, quote, refusal, signed_in, with_shop,
}

with scenarios

fn ready_brogues() -> Slip {
  slip = open(brogues())
  slip.repair([1, 2])
  slip
}

test "a code returns the bill and closes its own ticket" {
  with_shop(() => {
    other = ready_brogues()
    slip = open(drop_off("right", [quote("right", "new heel", "9.99")]))
    for price in ["5", "20", "300"] { _ = slip.propose("right", price) }
    _ = slip.answer(2, "yes")
    _ = slip.answer(3, "no")
    slip.repair([1, 2])

    bill = enter_code(clerk(), slip.code.lower_ascii().replace("-", " "))
    expect bill.status() == 200 and bill.text_at("ticket") == slip.id
    expect bill.json_at("total") == "14.99" and bill.int_at("lines.size") == 2

    closed = clerk().get(slip.path())
    expect closed.text_at("place") == "collected" and closed.text_at("collected.by") == "ann"
    expect clerk().get(other.path()).text_at("place") == "ready"
  })
}

test "a code entered too early is refused, and still works later" {
  with_shop(() => {
    slip = open(brogues())
    expect refusal(enter_code(clerk(), slip.code)) == "409 not_ready"
    _ = slip.propose("left", "4")
    slip.repair([1, 2])
    _ = slip.answer(3, "yes")
    expect refusal(enter_code(clerk(), slip.code)) == "409 not_ready"
    slip.repair([3])
    expect enter_code(clerk(), slip.code).json_at("total") == "34.50"
  })
}

test "a wrong code releases nothing, and nor does a cobbler" {
  with_shop(() => {
    slip = ready_brogues()
    expect refusal(enter_code(clerk(), "0000-0000-0000")) == "404 unknown_code"
    for typed in ["", slip.id, slip.code[1..]] {
      expect enter_code(clerk(), typed).text_at("field") == "code"
    }

    expect enter_code(cobbler(), slip.code).status() == 403
    expect clerk().get(slip.path()).text_at("place") == "ready"
  })
}

test "a used code stays used after a power cut" {
  with_shop(() => {
    slip = ready_brogues()
    expect enter_code(clerk(), slip.code).status() == 200
    power_loss()
    start([])
    expect refusal(enter_code(clerk(), slip.code)) == "409 code_used"
  })
}

test "when a pickup races a late yes, the shoes leave without that charge or they stay" {
  with_shop(() => {
    slip = ready_brogues()
    _ = slip.propose("left", "4")
    (picked_up, answered) = simulate(only: [], () => {
      tasks.all(() => enter_code(signed_in("bo"), slip.code), () => slip.answer(3, "yes"))
    })

    // The summary of a run reports it if one of these two orders was never tried.
    ticket = clerk().get(slip.path())
    if picked_up.status() == 200 {
      expect picked_up.json_at("total") == "30.50" and refusal(answered) == "409 ticket_closed"
      expect ticket.text_at("place") == "collected"
      expect ticket.text_at("jobs.2.consent") == "unanswered"
      expect clerk().get("{slip.path()}/bill").body == picked_up.body
    } else {
      expect refusal(picked_up) == "409 not_ready" and answered.status() == 200
      expect ticket.text_at("place") == "shelf" and ticket.text_at("jobs.2.consent") == "approved"
      slip.repair([3])
      expect enter_code(clerk(), slip.code).json_at("total") == "34.50"
    }
  })
}

test "a closed ticket takes no more changes, and keeps its bill" {
  with_shop(() => {
    slip = ready_brogues()
    _ = slip.propose("left", "4")
    bill = enter_code(clerk(), slip.code)
    for answer in ["yes", "no"] {
      expect refusal(slip.answer(3, answer)) == "409 ticket_closed"
    }

    expect refusal(slip.propose("left", "4")) == "409 ticket_closed"
    for step in ["bench", "shelf", "jobs/1/done", "ready"] {
      expect slip.try_step(step).status() == 409
    }

    expect clerk().get("{slip.path()}/bill").body == bill.body
  })
}
