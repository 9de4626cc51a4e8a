// Requests that are sent twice. test/full_shop.stet also retries some when memory is short.
import tasks
import server/scenarios { Reply, set_disk_fault, start, wait }
import ./shop {
  Slip, boots, clerk, enter_code, give_back, open, quote, refusal, with_key, with_shop,
}

with scenarios

type Way = pickup | giving_back

// Shoes with 84.50 of finished work, which can leave in this way.
fn Way.prepare(self) -> Slip {
  slip = open(boots())
  last_step = if self == :pickup { "ready" } else { "shelf" }
  slip.work_on(["bench", "jobs/1/done", "jobs/2/done", last_step])

  slip
}

fn Way.send(self, slip: Slip, key: Str, by: Str = "ann") -> Reply {
  keyed = with_key(key, by)
  if self == :pickup { enter_code(keyed, slip.code) } else { give_back(keyed, slip.code) }
}

test "a retry gets the same bill, even if it overtakes the first try" {
  way = each(Way.all)
  with_shop(() => {
    slip = way.prepare()
    replies = simulate(only: [], () => tasks.map_index(3, _ => way.send(slip, "k1")))
    bill = clerk().get("{slip.path()}/bill")
    expect bill.json_at("total") == "84.50"
    for reply in replies { expect reply.status() == 200 and reply.body == bill.body }
    expect replies.count(reply => reply.contains("x-already-done")) == 2
  })
}

test "a retry that comes while the first try is being saved waits for its bill" {
  way = each(Way.all)
  with_shop(() => {
    slip = way.prepare()
    set_disk_fault(:slow(1s))
    replies = tasks.map_index(8, index => {
      wait(300ms * index)
      way.send(slip, "k1")
    })

    for reply in replies { expect reply.json_at("total") == "84.50" }
  })
}

test "a used code gets its bill only in the same clerk's retry of the same request, for a day" {
  way = each(Way.all)
  with_shop(() => {
    (slip, other) = (way.prepare(), way.prepare())
    expect way.send(slip, "k1").status() == 200 and way.send(other, "k2").status() == 200
    expect with_key("k3").post("/tickets", boots()).status() == 201

    expect refusal(way.send(slip, "new")) == "409 code_used"
    expect refusal(way.send(slip, "k1", by: "bo")) == "409 code_used"
    for key in ["k2", "k3"] { expect refusal(way.send(slip, key)) == "409 key_reused" }
    other_way: Way = if way == :pickup { :giving_back } else { :pickup }
    expect refusal(other_way.send(slip, "k1")) == "409 key_reused"

    wait(23h)
    expect way.send(slip, "k1").text_at("ticket") == slip.id
    wait(2h)
    expect refusal(way.send(slip, "k1")) == "409 code_used"
  })
}

test "a key that a clerk used as a cobbler doesn't pass for a retry" {
  way = each(Way.all)
  with_shop(() => {
    slip = way.prepare()
    expect way.send(slip, "k1").status() == 200
    keyed = with_key("k2", by: "cy")
    expect keyed.post("{open(boots()).path()}/bench", "").status() == 200

    start(["COUNTER_TOKENS=cy:clerk-0123456789abcdef"])
    expect refusal(way.send(slip, "k2", by: "clerk")) == "409 role_lowered"
  })
}

test "a retried repair is added once and gets its first reply, but is added again without its key" {
  with_shop(() => {
    slip = open(boots())
    (path, lace) = ("{slip.path()}/repairs", quote("left", "lace", "3.00"))
    first = with_key("k1").post(path, lace)
    slip.work_on(["bench"])

    retry = with_key("k1").post(path, lace)
    expect retry.status() == 200 and retry.body == first.body and retry.text_at("place") == "shelf"
    ticket = clerk().get(slip.path())
    expect ticket.text_at("place") == "bench" and ticket.int_at("jobs.size") == 3
    expect slip.changes().size == 1 and slip.total() == "87.50"

    expect refusal(with_key("k1").post(path, quote("left", "lace", "4.00"))) == "409 key_reused"
    expect clerk().post(path, lace).status() == 200 and slip.total() == "90.50"
  })
}
