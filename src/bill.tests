import server/scenarios
import ./shop { brogues, clerk, drop_off, open, quote, with_shop }

with scenarios

test "an extra is on the bill only while it's approved" {
  with_shop(() => {
    slip = open(brogues())
    for price in ["4.25", "100", "1000"] { _ = slip.propose("left", price) }
    expect slip.total() == "30.50"
    _ = slip.answer(3, "yes")
    _ = slip.answer(4, "yes")
    expect slip.total() == "134.75"
    _ = slip.answer(4, "no")

    bill = clerk().get("{slip.path()}/bill")
    expect bill.json_at("total") == "34.75" and bill.int_at("lines.size") == 3
    expect bill.json_at("lines.2") == `{"shoes":"left","work":"restitch","price":4.25}`
    expect clerk().get("/tickets/nothing/bill").status() == 404
  })
}

test "the largest bill is exact" {
  with_shop(() => {
    slip = open(drop_off("pair", List.filled(100, quote("pair", "gild", "999999.99"))))
    expect slip.total() == "99999999.00"
  })
}
