// Proposing extras, and recording the customer's answers.
import tasks
import server/scenarios
import ./shop { brogues, clerk, cobbler, drop_off, open, quote, refusal, signed_in, with_shop }

with scenarios

test "an extra can't be done until it's approved, and then it has to be" {
  with_shop(() => {
    slip = open(brogues())
    path = slip.path()
    slip.work_on(["bench", "jobs/1/done", "jobs/2/done"])

    expect slip.propose("right", "4").text_at("jobs.2.consent") == "unanswered"
    expect refusal(slip.try_step("jobs/3/done")) == "409 not_approved"

    expect slip.answer(3, "yes").text_at("jobs.2.consent") == "approved"
    expect refusal(slip.try_step("ready")) == "409 work_not_done"
    slip.work_on(["jobs/3/done"])
    expect slip.try_step("ready").text_at("place") == "ready"
  })
}

test "a declined or unanswered extra doesn't hold the shoes up" {
  with_shop(() => {
    slip = open(brogues())
    for _ in 0..2 { _ = slip.propose("left", "4") }
    expect slip.answer(3, "no").text_at("jobs.2.consent") == "declined"
    slip.repair([1, 2])
  })
}

test "a yes sends ready shoes back to the shelf, unless that work is done" {
  with_shop(() => {
    slip = open(brogues())
    for _ in 0..2 { _ = slip.propose("left", "4") }
    slip.repair([1, 2])
    expect slip.answer(3, "no").text_at("place") == "ready"
    expect slip.answer(4, "yes").text_at("place") == "shelf"
    slip.repair([4])
    expect slip.answer(4, "yes").text_at("place") == "ready"
  })
}

test "a yes can be withdrawn until the work is done, and a no is final" {
  with_shop(() => {
    slip = open(brogues())
    for number in 3..=4 {
      _ = slip.propose("left", "4")
      _ = slip.answer(number, "yes")
    }

    expect slip.answer(3, "no").text_at("jobs.2.consent") == "declined"
    expect refusal(slip.answer(3, "yes")) == "409 already_declined"
    slip.repair([1, 2, 4])
    expect refusal(slip.answer(4, "no")) == "409 work_already_done"
  })
}

test "only an extra takes an answer, and only a yes or a no" {
  with_shop(() => {
    slip = open(brogues())
    _ = slip.propose("left", "4")
    expect refusal(slip.answer(1, "no")) == "409 not_an_extra"
    expect refusal(slip.answer(4, "yes")) == "404 no_such_job"
    expect slip.answer(3, "maybe").status() == 400
    expect clerk().post("{slip.path()}/jobs/3/answer", "\{}").status() == 400
  })
}

test "an extra is for a shoe on the ticket, and counts toward its 100 jobs" {
  with_shop(() => {
    slip = open(drop_off("left", List.filled(99, quote("left", "heel", "5"))))
    expect refusal(slip.propose("right", "4")) == "400 shoe_not_on_ticket"
    expect slip.propose("left", "4").int_at("jobs.size") == 100
    expect refusal(slip.propose("left", "4")) == "400 too_many_jobs"
  })
}

test "only cobblers propose an extra, and only counter staff record the answer" {
  with_shop(() => {
    slip = open(brogues())
    expect clerk().post("{slip.path()}/extras", quote("left", "dye", "4")).status() == 403
    _ = slip.propose("left", "4")
    expect cobbler().post("{slip.path()}/jobs/3/answer", `{"answer":"yes"}`).status() == 403
  })
}

test "when a yes and a no arrive together, the no stands" {
  with_shop(() => {
    slip = open(brogues())
    _ = slip.propose("left", "4")
    _ = simulate(
      only: [],
      () => tasks.all(
        () => slip.answer(3, "yes"),
        () => signed_in("bo").post("{slip.path()}/jobs/3/answer", `{"answer":"no"}`),
      ),
    )
    expect clerk().get(slip.path()).text_at("jobs.2.consent") == "declined"
  })
}

test "a yes that arrives as the shoes are marked ready never leaves them ready" {
  with_shop(() => {
    slip = open(brogues())
    path = slip.path()
    _ = slip.propose("left", "4")
    slip.work_on(["bench", "jobs/1/done", "jobs/2/done"])

    (_, ready) = simulate(only: [], () => {
      tasks.all(() => slip.answer(3, "yes"), () => slip.try_step("ready"))
    })

    expect clerk().get(path).text_at("place")
      == if ready.status() == 200 { "shelf" } else { "bench" }
  })
}
