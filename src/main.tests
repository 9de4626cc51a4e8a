// Tests of the whole service, which find each route by themselves.
import server/access_test { Customer }
import server/request_search
import server/scenarios { anonymous, served_routes }
import ./shop { brogues, clerk, cobbler, enter_code, give_back, open, quote, signed_in, with_shop }

with scenarios

// The search replays these requests as other people, in other orders and with other values.
fn set_up(_name: Str) -> Customer {
  slip = open(brogues())
  for _ in 0..3 { _ = slip.propose("left", "4") }
  _ = slip.answer(3, "yes")
  _ = slip.answer(4, "no")
  for _ in 0..2 { _ = slip.add_repair("left", "3") }
  _ = slip.drop(7)
  _ = slip.correct(1, "10")
  slip.repair([1, 2, 3, 6])
  _ = slip.take_back(2)
  slip.repair([2])
  code = slip.replace_code().text_at("claim_code")
  expect enter_code(clerk(), code).status() == 200
  expect give_back(clerk(), open(brogues()).code).status() == 200
  Customer { people: [clerk(), cobbler()] }
}

test "no sequence of requests breaks a rule, panics or gets a 500" (seed: request_search.Seed) {
  request_search.run(with_shop, seed, set_up)
}

type Audience = anyone | all_staff | counter_staff | cobblers

// This is README.md's table. A new route fails the test below until it's listed here.
table audience(route: Str) -> Audience? {
  "GET /healthz"                          => :anyone
  "GET /tickets" or "GET /tickets/:id" or "GET /tickets/:id/bill" => :all_staff
  "POST /tickets" or "POST /pickups" or "POST /returns" => :counter_staff
  "POST /tickets/:id/jobs/:number/answer" or "POST /tickets/:id/claim-code" => :counter_staff
  "POST /tickets/:id/repairs" or "POST /tickets/:id/jobs/:number/drop" => :counter_staff
  "POST /tickets/:id/jobs/:number/price"  => :counter_staff
  "POST /tickets/:id/bench" or "POST /tickets/:id/shelf" or "POST /tickets/:id/ready" => :cobblers
  "POST /tickets/:id/extras" or "POST /tickets/:id/jobs/:number/done" => :cobblers
  "POST /tickets/:id/jobs/:number/undone" => :cobblers
  else                                    => none
}

test "each route lets in just those whom it's for" {
  with_shop(() => {
    id = open(brogues()).id
    routes = served_routes()
    expect routes.size == 18
    for (method, pattern) in routes {
      meant_for = audience("{method} {pattern}") else panic("who may call {method} {pattern}?")
      path = pattern.replace(":id", id).replace(":number", "1")
      for (client, is_allowed, refused_with) in [
        (anonymous(), meant_for == :anyone, 401),
        (signed_in("stranger"), meant_for == :anyone, 401),
        (clerk(), meant_for != :cobblers, 403),
        (cobbler(), meant_for != :counter_staff, 403),
      ] {
        status = client.call(method, path, "").status()
        expect if is_allowed { status is 200 | 400 | 409 } else { status == refused_with }
        if not is_allowed {
          expect client.call(method, "{path}?x=1", `{"x":1}`).status() == refused_with
        }
      }
    }
  })
}

// Each route accepts one of these, unless it opens a ticket or needs a real code.
fn bodies() -> List<Text> {
  [
    "",
    `{"code":"0000-0000-0000"}`,
    `{"code":"0000-0000-0000","reason":"moving away"}`,
    `{"identity_check":"passport"}`,
    `{"answer":"no"}`,
    `{"reason":"too dear"}`,
    `{"price":1,"reason":"a slip"}`,
    quote("left", "dye", "4"),
  ]
}

// The store's rules can't see a request, so they'd let a new route close a ticket with no code.
test "no route releases shoes to a caller who hasn't got their code" {
  place = each("shelf", "ready")

  with_shop(() => {
    for (method, pattern) in served_routes() {
      slip = open(brogues())
      _ = slip.propose("left", "4")
      if place == "ready" { slip.repair([1, 2]) }
      path = pattern.replace(":id", slip.id).replace(":number", "3")
      for client in [clerk(), cobbler()] {
        for body in bodies() { _ = client.call(method, path, body) }
      }

      expect clerk().get(slip.path()).text_at("place") == match (place, pattern) {
        ("ready", "/tickets/:id/repairs") => "shelf"
        ("shelf", "/tickets/:id/bench") => "bench"
        else => place
      }
    }
  })
}

// Nor can they tell which route has taken back a mark.
test "no other route takes back a done mark" {
  last_step = each("jobs/3/done", "shelf", "ready")
  with_shop(() => {
    for (method, pattern) in served_routes() {
      for number in [1, 3] {
        slip = open(brogues())
        _ = slip.propose("left", "4")
        _ = slip.answer(3, "yes")
        slip.work_on(["bench", "jobs/1/done", "jobs/2/done", "jobs/3/done", last_step])

        path = pattern.replace(":id", slip.id).replace(":number", "{number}")
        for client in [clerk(), cobbler()] {
          for body in bodies() {
            _ = client.call(method, path, body.replace("0000-0000-0000", slip.code))
          }
        }

        shown = clerk().get(slip.path())
        for job in 1..=3 {
          is_taken_back = job == number and pattern == "/tickets/:id/jobs/:number/undone"
          expect shown.json_at("jobs.{job - 1}.done") == "{not is_taken_back}"
        }
      }
    }
  })
}
