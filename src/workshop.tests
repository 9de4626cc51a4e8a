// Moving shoes, and marking their jobs done.
import server/scenarios
import ./shop { brogues, clerk, cobbler, open, refusal, with_shop }

with scenarios

test "a pair isn't ready until the work on both shoes is done" {
  with_shop(() => {
    slip = open(brogues())
    expect slip.try_step("bench").text_at("place") == "bench"
    expect refusal(slip.try_step("ready")) == "409 work_not_done"

    left_done = slip.try_step("jobs/1/done")
    expect left_done.json_at("jobs.0.done") == "true"
      and left_done.json_at("jobs.1.done") == "false"
    expect refusal(slip.try_step("ready")) == "409 work_not_done"

    expect slip.try_step("jobs/2/done").text_at("place") == "bench"
    expect slip.try_step("ready").text_at("place") == "ready"
    expect clerk().get("/tickets?place=ready").int_at("tickets.size") == 1
    expect clerk().get("/tickets?place=shelf").int_at("tickets.size") == 0
  })
}

test "shoes go from shelf to bench to ready, and are worked on only at the bench" {
  with_shop(() => {
    slip = open(brogues())
    expect refusal(slip.try_step("ready")) == "409 not_on_bench"
    expect refusal(slip.try_step("jobs/1/done")) == "409 not_on_bench"
    slip.work_on(["bench"])
    expect refusal(slip.try_step("bench")) == "409 not_on_shelf"
  })
}

test "shoes are put down only from the bench, and their finished jobs stay finished" {
  with_shop(() => {
    slip = open(brogues())
    expect refusal(slip.try_step("shelf")) == "409 not_on_bench"
    slip.work_on(["bench", "jobs/1/done"])

    put_down = slip.try_step("shelf")
    expect put_down.text_at("place") == "shelf" and put_down.json_at("jobs.0.done") == "true"
    slip.repair([2])
    expect refusal(slip.try_step("shelf")) == "409 not_on_bench"
  })
}

test "a ticket or a job that doesn't exist gets 404" {
  with_shop(() => {
    slip = open(brogues())
    expect cobbler().post("/tickets/nothing/bench", "").status() == 404
    slip.work_on(["bench"])
    for number in [0, 3, -1, Int.min_value(), Int.max_value()] {
      expect slip.try_step("jobs/{number}/done").status() == 404
    }
  })
}

test "counter staff can't do a cobbler's work" {
  with_shop(() => {
    slip = open(brogues())
    for step in ["bench", "shelf", "jobs/1/done", "ready"] {
      expect clerk().post("{slip.path()}/{step}", "").status() == 403
    }
  })
}
