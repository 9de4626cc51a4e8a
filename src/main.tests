// Tests of the whole service, which find each route by themselves.
import server/access_test { Customer }
import server/request_search
import server/scenarios
import ./shop { brogues, clerk, cobbler, enter_code, open, with_shop }

with scenarios

// The search replays these requests as other people, in other orders and with other values.
fn set_up(_name: Str) -> Customer {
  slip = open(brogues())
  for _ in 0..3 { _ = slip.propose("left", "4") }
  _ = slip.answer(3, "yes")
  _ = slip.answer(4, "no")
  slip.repair([1, 2, 3])
  code = slip.replace_code().text_at("claim_code")
  expect enter_code(clerk(), code).status() == 200
  Customer { people: [clerk(), cobbler()] }
}

test "no sequence of requests breaks a rule, panics or gets a 500" (seed: request_search.Seed) {
  request_search.run(with_shop, seed, set_up)
}
