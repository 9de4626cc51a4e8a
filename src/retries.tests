// Requests that are sent twice, by one clerk or by two. test/full_shop.stet also retries some when
// memory is short.
import tasks
import server/scenarios { Reply, set_disk_fault, start, wait }
import ./shop { Slip, Way, boots, clerk, open, quote, refusal, signed_in, with_key, with_shop }

with scenarios

// Expects that the ticket has this clerk's stamp, and that a return is on record just once.
fn expect_released_by(name: Str, way: Way, slip: Slip) {
  expect clerk().get(slip.path()).text_at("collected.by") == name
  entry = `{"kind":"returned","stamp":"` + name + `","reason":"moving away"}`
  entries: List<Text> = if way == :pickup { [] } else { [entry] }
  expect slip.changes() == entries
}

test "when two clerks enter a code at the same moment, it works for just one" {
  way = each(Way.all)
  with_shop(() => {
    slip = way.prepare()
    names = ["ann", "bo"]
    replies = simulate(only: [], () => tasks.map(names, name => way.send(signed_in(name), slip)))
    winner = replies.find_where(reply => reply.status() == 200) else panic("neither was served")
    expect refusal(replies[1 - winner]) == "409 code_used"
    expect_released_by(names[winner], way, slip)
  })
}

// Each run has a different fault: a crash, a power cut, a full disk, a failed sync or a lost reply.
test "whatever fails, one clerk gets the bill once both have retried" {
  way = each(Way.all)
  with_shop(() => {
    slip = way.prepare()
    names = ["ann", "bo"]
    firsts = simulate(() => tasks.map(names, name => way.send(with_key("k1", by: name), slip)))

    retries = tasks.map(names, name => way.send(with_key("k1", by: name), slip))
    winner = retries.find_where(reply => reply.status() == 200) else panic("neither was served")
    expect retries[winner].json_at("total") == "84.50"
    expect refusal(retries[1 - winner]) == "409 code_used"
    expect firsts[1 - winner].end is not :status(200)
    expect_released_by(names[winner], way, slip)
  })
}

test "a retry gets the same bill, even if it overtakes the first try" {
  way = each(Way.all)
  with_shop(() => {
    slip = way.prepare()
    replies = simulate(only: [], () => tasks.map_index(3, _ => way.send(with_key("k1"), slip)))
    bill = clerk().get("{slip.path()}/bill")
    expect bill.json_at("total") == "84.50"
    for reply in replies { expect reply.status() == 200 and reply.body == bill.body }
    expect replies.count(reply => reply.contains("x-already-done")) == 2
  })
}

test "a retry that comes while the first try is being saved waits for its bill" {
  way = each(Way.all)
  with_shop(() => {
    slip = way.prepare()
    set_disk_fault(:slow(1s))
    replies = tasks.map_index(8, index => {
      wait(300ms * index)
      way.send(with_key("k1"), slip)
    })

    for reply in replies { expect reply.json_at("total") == "84.50" }
  })
}

test "a used code gets its bill only in the same clerk's retry of the same request, for a day" {
  way = each(Way.all)
  with_shop(() => {
    (slip, other) = (way.prepare(), way.prepare())
    expect way.send(with_key("k1"), slip).status() == 200
      and way.send(with_key("k2"), other).status() == 200
    expect with_key("k3").post("/tickets", boots()).status() == 201

    expect refusal(way.send(with_key("new"), slip)) == "409 code_used"
    expect refusal(way.send(with_key("k1", by: "bo"), slip)) == "409 code_used"
    for key in ["k2", "k3"] {
      expect refusal(way.send(with_key(key), slip)) == "409 key_reused"
    }

    other_way: Way = if way == :pickup { :giving_back } else { :pickup }
    expect refusal(other_way.send(with_key("k1"), slip)) == "409 key_reused"

    wait(23h)
    expect way.send(with_key("k1"), slip).text_at("ticket") == slip.id
    wait(2h)
    expect refusal(way.send(with_key("k1"), slip)) == "409 code_used"
  })
}

test "a key that a clerk used as a cobbler doesn't pass for a retry" {
  way = each(Way.all)
  with_shop(() => {
    slip = way.prepare()
    expect way.send(with_key("k1"), slip).status() == 200
    keyed = with_key("k2", by: "cy")
    expect keyed.post("{open(boots()).path()}/bench", "").status() == 200

    start(["COUNTER_TOKENS=cy:clerk-0123456789abcdef"])
    expect refusal(way.send(with_key("k2", by: "clerk"), slip)) == "409 role_lowered"
  })
}

test "a retried repair is added once and gets its first reply, but is added again without its key" {
  with_shop(() => {
    slip = open(boots())
    (path, lace) = ("{slip.path()}/repairs", quote("left", "lace", "3.00"))
    first = with_key("k1").post(path, lace)
    slip.work_on(["bench"])

    retry = with_key("k1").post(path, lace)
    expect retry.status() == 200 and retry.body == first.body and retry.text_at("place") == "shelf"
    ticket = clerk().get(slip.path())
    expect ticket.text_at("place") == "bench" and ticket.int_at("jobs.size") == 3
    expect slip.changes().size == 1 and slip.total() == "87.50"

    expect refusal(with_key("k1").post(path, quote("left", "lace", "4.00"))) == "409 key_reused"
    expect clerk().post(path, lace).status() == 200 and slip.total() == "90.50"
  })
}
