import server/scenarios
import ./shop { boots, brogues, clerk, cobbler, enter_code, open, refusal, with_shop }

with scenarios

test "a pair isn't ready until the work on both shoes is done" {
  with_shop(() => {
    path = open(brogues()).path()
    expect cobbler().post("{path}/bench", "").text_at("place") == "bench"
    expect refusal(cobbler().post("{path}/ready", "")) == "409 work_not_done"

    left_done = cobbler().post("{path}/jobs/1/done", "")
    expect left_done.json_at("jobs.0.done") == "true"
      and left_done.json_at("jobs.1.done") == "false"
    expect refusal(cobbler().post("{path}/ready", "")) == "409 work_not_done"

    expect cobbler().post("{path}/jobs/2/done", "").text_at("place") == "bench"
    expect cobbler().post("{path}/ready", "").text_at("place") == "ready"
    expect clerk().get("/tickets?place=ready").int_at("tickets.size") == 1
    expect clerk().get("/tickets?place=shelf").int_at("tickets.size") == 0
  })
}

test "shoes go from shelf to bench to ready, and are worked on only at the bench" {
  with_shop(() => {
    path = open(brogues()).path()
    expect refusal(cobbler().post("{path}/ready", "")) == "409 not_on_bench"
    expect refusal(cobbler().post("{path}/jobs/1/done", "")) == "409 not_on_bench"
    expect cobbler().post("{path}/bench", "").status() == 200
    expect refusal(cobbler().post("{path}/bench", "")) == "409 not_on_shelf"
  })
}

test "shoes are put down only from the bench, and their finished jobs stay finished" {
  with_shop(() => {
    slip = open(brogues())
    path = slip.path()
    expect refusal(cobbler().post("{path}/shelf", "")) == "409 not_on_bench"
    for step in ["bench", "jobs/1/done"] { _ = cobbler().post("{path}/{step}", "") }

    put_down = cobbler().post("{path}/shelf", "")
    expect put_down.text_at("place") == "shelf" and put_down.json_at("jobs.0.done") == "true"
    slip.repair([2])
    expect refusal(cobbler().post("{path}/shelf", "")) == "409 not_on_bench"
  })
}

test "a ticket or a job that doesn't exist gets 404" {
  with_shop(() => {
    path = open(brogues()).path()
    expect cobbler().post("/tickets/nothing/bench", "").status() == 404
    expect cobbler().post("{path}/bench", "").status() == 200
    for number in [0, 3, -1, Int.min_value(), Int.max_value()] {
      expect cobbler().post("{path}/jobs/{number}/done", "").status() == 404
    }
  })
}

test "counter staff can't do a cobbler's work" {
  with_shop(() => {
    path = open(brogues()).path()
    for step in ["bench", "shelf", "jobs/1/done", "ready"] {
      expect clerk().post("{path}/{step}", "").status() == 403
    }
  })
}

test "a job isn't marked done by a request that names one shoe, or says that it isn't done" {
  with_shop(() => {
    path = open(boots()).path()
    _ = cobbler().post("{path}/bench", "")
    for body in [`{"shoes": "left"}`, `{"done": false}`] {
      expect refusal(cobbler().post("{path}/jobs/1/done", body)) == "400 unknown_name"
    }

    expect cobbler().post("{path}/jobs/1/done", "nonsense").status() == 400
    expect clerk().post("{path}/jobs/1/done", `{"shoes": "left"}`).status() == 403
    expect clerk().get(path).json_at("jobs.0.done") == "false"

    expect cobbler().post("{path}/jobs/1/done", `{}`).json_at("jobs.0.done") == "true"
    expect cobbler().post("{path}/jobs/2/done", "").json_at("jobs.1.done") == "true"
  })
}

test "each of a cobbler's steps is refused for one shoe, and then taken for the pair" {
  with_shop(() => {
    slip = open(boots())
    marks = ["jobs/1/done", "jobs/1/undone", "jobs/1/done", "jobs/2/done"]
    for step in ["bench", "shelf", "bench"][..] + marks[..] + ["ready"] {
      path = "{slip.path()}/{step}"
      before = clerk().get(slip.path()).body
      expect refusal(cobbler().post(path, `{"shoes": "left"}`)) == "400 unknown_name"
      expect clerk().get(slip.path()).body == before
      expect cobbler().post(path, "").status() == 200
    }

    expect enter_code(clerk(), slip.code).json_at("total") == "84.50"
  })
}
