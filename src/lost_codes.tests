// Replacing a lost code.
import tasks
import server/scenarios { power_loss, start }
import ./shop { brogues, clerk, cobbler, enter_code, open, refusal, signed_in, with_shop }

with scenarios

test "a new code cancels the lost one, and the ticket says who gave it out and why" {
  with_shop(() => {
    slip = open(brogues())
    slip.repair([1, 2])
    code = slip.replace_code().text_at("claim_code")

    ticket = clerk().get(slip.path())
    expect ticket.text_at("code_replacements.0.stamp.by") == "ann" and not ticket.contains(code)
    expect ticket.text_at("code_replacements.0.identity_check") == "driving license"

    expect refusal(enter_code(clerk(), slip.code)) == "404 unknown_code"
    expect enter_code(clerk(), code).json_at("total") == "30.50"
    expect refusal(slip.replace_code()) == "409 ticket_closed"
  })
}

test "only counter staff replace a code, and they have to say what they checked" {
  with_shop(() => {
    path = "{open(brogues()).path()}/claim-code"
    expect cobbler().post(path, `{"identity_check":"passport"}`).status() == 403
    expect clerk().post(path, `{"identity_check":" "}`).status() == 400
    expect clerk().post(path, "\{}").status() == 400
    expect clerk().post("/tickets/nothing/claim-code", `{"identity_check":"passport"}`).status()
      == 404
  })
}

test "a code can be replaced 100 times, and the last one stays good" {
  with_shop(() => {
    slip = open(brogues())
    slip.repair([1, 2])
    codes = List.filled_by(100, _ => slip.replace_code().text_at("claim_code"))
    expect refusal(slip.replace_code()) == "409 too_many_codes"
    expect enter_code(clerk(), codes[98]).status() == 404
    expect enter_code(clerk(), codes[99]).status() == 200
  })
}

test "when a lost code is entered as it's being replaced, just one of those succeeds" {
  with_shop(() => {
    slip = open(brogues())
    slip.repair([1, 2])
    (picked_up, replaced) = simulate(only: [], () => {
      tasks.all(() => enter_code(signed_in("bo"), slip.code), () => slip.replace_code())
    })

    expect (picked_up.status(), replaced.status()) is (200, 409) | (404, 201)
  })
}

test "whatever fails, the lost code is canceled just when its replacement is on record" {
  with_shop(() => {
    slip = open(brogues())
    replaced = simulate(() => slip.replace_code())
    power_loss()
    start([])

    is_on_record = clerk().get(slip.path()).int_at("code_replacements.size") == 1
    expect refusal(enter_code(clerk(), slip.code))
      == if is_on_record { "404 unknown_code" } else { "409 not_ready" }
    if replaced.end is :status(201) {
      expect is_on_record
      expect refusal(enter_code(clerk(), replaced.text_at("claim_code"))) == "409 not_ready"
    }
  })
}
