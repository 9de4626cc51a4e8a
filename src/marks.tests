// Taking back a done mark.
import tasks
import server/scenarios { power_loss, start }
import ./shop { boots, clerk, enter_code, give_back, open, refusal, with_shop }

with scenarios

test "any cobbler can take back a mark, and the job can be marked again" {
  with_shop(() => {
    slip = open(boots())
    slip.work_on(["bench", "jobs/2/done"])

    undone = slip.take_back(2, by: "di")
    expect undone.status() == 200 and undone.text_at("place") == "bench"
    expect undone.json_at("jobs.1")
      == `{"number":2,"shoes":"pair","work":"soles","price":60.00,"consent":"agreed","done":false}`
    expect undone.json_at("changes") == "[]" and slip.total() == "84.50"

    slip.work_on(["jobs/1/done", "jobs/2/done", "ready"])
    expect enter_code(clerk(), slip.code).json_at("total") == "84.50"
  })
}

test "a mark is taken back on the shelf, and a return then calls that job off" {
  with_shop(() => {
    slip = open(boots())
    slip.work_on(["bench", "jobs/1/done", "jobs/2/done", "shelf"])
    expect refusal(slip.drop(2)) == "409 work_already_done"

    undone = slip.take_back(2)
    expect undone.status() == 200 and undone.text_at("place") == "shelf"
    expect undone.json_at("jobs.0.done") == "true"

    bill = give_back(clerk(), slip.code)
    expect bill.int_at("lines.size") == 1 and bill.json_at("total") == "24.50"
    expect clerk().get(slip.path()).text_at("jobs.1.consent") == "dropped"
  })
}

test "an extra keeps its yes and its corrected price, and can then be declined" {
  with_shop(() => {
    slip = open(boots())
    slip.work_on(["bench"])
    _ = slip.propose("left", "8.00")
    _ = slip.answer(3, "yes")
    slip.work_on(["jobs/3/done"])
    _ = slip.correct(3, "6.00")

    expect slip.take_back(3).json_at("jobs.2")
      == `{"number":3,"shoes":"left","work":"restitch","price":6.00,"consent":"approved","done":false}`
    expect slip.total() == "90.50"

    declined = slip.answer(3, "no")
    expect declined.status() == 200 and slip.total() == "84.50"
    expect declined.int_at("changes.size") == 1 and declined.text_at("changes.0.kind") == "repriced"
  })
}

test "only a cobbler takes back a mark, and a job that has none stays as it is" {
  with_shop(() => {
    slip = open(boots())
    slip.work_on(["bench", "jobs/1/done"])
    _ = slip.drop(2)
    _ = slip.propose("left", "8.00")
    marked = clerk().get(slip.path()).body

    expect slip.take_back(1, by: "ann").status() == 403
    expect clerk().get(slip.path()).json_at("jobs.0.done") == "true"

    unmarked = marked.replace(`"done":true`, `"done":false`)
    for number in [1, 1, 2, 3] {
      reply = slip.take_back(number)
      expect reply.status() == 200 and reply.body == unmarked
    }

    for number in [4, 0, -1, Int.min_value(), Int.max_value()] {
      expect refusal(slip.take_back(number)) == "404 no_such_job"
    }

    power_loss()
    start([])
    expect clerk().get(slip.path()).json_at("jobs.0.done") == "false"
    expect slip.drop(1).status() == 200
  })
}

test "no mark is taken back on a closed ticket, whether or not the job is done" {
  with_shop(() => {
    returned = open(boots())
    returned.work_on(["bench", "jobs/1/done", "shelf"])
    expect give_back(clerk(), returned.code).status() == 200
    for number in 1..=2 {
      expect refusal(returned.take_back(number)) == "409 ticket_closed"
    }

    expect returned.total() == "24.50"

    collected = open(boots())
    collected.repair([1, 2])
    expect enter_code(clerk(), collected.code).status() == 200
    expect refusal(collected.take_back(1)) == "409 ticket_closed"
  })
}

test "ready shoes go back to the shelf, but only if they lose a mark" {
  with_shop(() => {
    slip = open(boots())
    _ = slip.propose("left", "8.00")
    slip.repair([1, 2])
    ready = clerk().get(slip.path()).body
    expect slip.take_back(3).body == ready

    undone = slip.take_back(2)
    expect undone.status() == 200 and undone.text_at("place") == "shelf"
    expect undone.json_at("jobs.0.done") == "true" and undone.json_at("jobs.1.done") == "false"
    expect clerk().get("/tickets?place=ready").int_at("tickets.size") == 0
    expect refusal(enter_code(clerk(), slip.code)) == "409 not_ready"

    slip.repair([2])
    expect enter_code(clerk(), slip.code).json_at("total") == "84.50"
  })
}

test "when taking back a mark races a return, the job is billed just if its mark stayed" {
  with_shop(() => {
    slip = open(boots())
    slip.work_on(["bench", "jobs/1/done", "shelf"])
    (undone, bill) = simulate(only: [], () => {
      tasks.all(() => slip.take_back(1), () => give_back(clerk(), slip.code))
    })

    if undone.status() == 200 {
      expect bill.json_at("total") == "0.00"
    } else {
      expect refusal(undone) == "409 ticket_closed" and bill.json_at("total") == "24.50"
    }
  })
}

test "when taking back a mark races a pickup, the shoes leave with all their marks or stay" {
  with_shop(() => {
    slip = open(boots())
    slip.repair([1, 2])
    (undone, picked_up) = simulate(only: [], () => {
      tasks.all(() => slip.take_back(2), () => enter_code(clerk(), slip.code))
    })

    if undone.status() == 200 {
      expect refusal(picked_up) == "409 not_ready" and undone.text_at("place") == "shelf"
    } else {
      expect refusal(undone) == "409 ticket_closed" and picked_up.json_at("total") == "84.50"
    }
  })
}

test "when taking back a mark races a move to ready, the shoes never end up ready" {
  with_shop(() => {
    slip = open(boots())
    slip.work_on(["bench", "jobs/1/done", "jobs/2/done"])
    (undone, ready) = simulate(only: [], () => {
      tasks.all(() => slip.take_back(2, by: "di"), () => slip.try_step("ready"))
    })

    place = clerk().get(slip.path()).text_at("place")
    expect undone.status() == 200
    if ready.status() == 200 {
      expect place == "shelf"
    } else {
      expect refusal(ready) == "409 work_not_done" and place == "bench"
    }
  })
}
