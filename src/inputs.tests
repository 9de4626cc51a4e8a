// No route ignores a part of a request.
import server/scenarios { Call, anonymous, checkpoint, served_routes }
import ./shop {
  boots, clerk, cobbler, enter_code, expect_no_trace, open, quote, refusal, with_key, with_shop,
}

with scenarios

// Opens a ticket, and returns a request about it that this route would accept.
fn good_call(method: Str, pattern: Str) -> Call {
  slip = open(boots())
  _ = slip.propose("left", "4")
  path =
    pattern.replace(":id", slip.id).replace(":number/answer", "3/answer").replace(":number", "1")
  if method == "GET" { return clerk().new_request(method, path, "") }

  action = pattern.cut_last('/').1 else panic("a path has a slash")
  steps: List<Str> = match action {
    "shelf" | "done" => ["bench"]
    "undone" | "ready" => ["bench", "jobs/1/done", "jobs/2/done"]
    "pickups" => ["bench", "jobs/1/done", "jobs/2/done", "ready"]
    else => []
  }

  slip.work_on(steps)

  body: Text = match action {
    "tickets" => boots()
    "repairs" | "extras" => quote("left", "dye", "4")
    "answer" => `{"answer":"yes"}`
    "drop" => `{"reason":"too dear"}`
    "price" => `{"price":1,"reason":"a slip"}`
    "claim-code" => `{"identity_check":"passport"}`
    "pickups" => `{"code":"` + slip.code + `"}`
    "returns" => `{"code":"` + slip.code + `","reason":"moving away"}`
    else => ""
  }

  client = if body.is_empty() or action == "extras" { cobbler() } else { clerk() }
  client.new_request(method, path, body)
}

fn all_tickets() -> Text { clerk().get("/tickets").body }

test "every route that writes refuses a body that it doesn't take, and changes nothing" {
  with_shop(() => {
    for (method, pattern) in served_routes() {
      if method == "GET" { continue }
      good = good_call(method, pattern)
      before = all_tickets()
      for field in [`"done":false`, `"note":null`, `"":{}`] {
        body = "\{" + field + if good.body.is_empty() { "}" } else { ",{good.body[1..]}" }
        expect refusal(Call { ..good, body }.send()) == "400 unknown_name"
      }

      for body in ["nonsense", "shoes=left", " ", "null", "false", "0", `""`, "[]", `{`, `{}{}`] {
        expect Call { ..good, body }.send().status() == 400
        expect Call { ..good, body, body_type: :form }.send().status() == 400
      }

      expect all_tickets() == before
      expect good.send().status() is 200 | 201
      expect all_tickets() != before
    }
  })
}

test "a job isn't marked done by a request that names one shoe, or says that it isn't done" {
  with_shop(() => {
    slip = open(boots())
    slip.work_on(["bench"])
    for body in [`{"shoes": "left"}`, `{"done": false}`] {
      expect refusal(cobbler().post("{slip.path()}/jobs/1/done", body)) == "400 unknown_name"
    }

    expect cobbler().post("{slip.path()}/jobs/1/done", "nonsense").status() == 400
    expect clerk().post("{slip.path()}/jobs/1/done", `{"shoes": "left"}`).status() == 403
    expect clerk().get(slip.path()).json_at("jobs.0.done") == "false"

    expect cobbler().post("{slip.path()}/jobs/1/done", `{}`).json_at("jobs.0.done") == "true"
    expect slip.try_step("jobs/2/done").json_at("jobs.1.done") == "true"
  })
}

test "each of a cobbler's steps refuses a body that names one shoe, and works without it" {
  with_shop(() => {
    slip = open(boots())
    marks = ["jobs/1/done", "jobs/1/undone", "jobs/1/done", "jobs/2/done"]
    for step in ["bench", "shelf", "bench"][..] + marks[..] + ["ready"] {
      path = "{slip.path()}/{step}"
      before = clerk().get(slip.path()).body
      expect refusal(cobbler().post(path, `{"shoes": "left"}`)) == "400 unknown_name"
      expect clerk().get(slip.path()).body == before
      expect cobbler().post(path, "").status() == 200
    }

    expect enter_code(clerk(), slip.code).json_at("total") == "84.50"
  })
}

test "every route but /healthz refuses a query name that it doesn't take, and changes nothing" {
  with_shop(() => {
    for (method, pattern) in served_routes() {
      if pattern == "/healthz" { continue }
      good = good_call(method, pattern)
      before = all_tickets()
      var queries: List<Text> = [
        "shoes=left",
        "shoes=",
        "shoes",
        "=left",
        "&&id=1",
        "limit=1&x=1",
        "Place=shelf",
        "place[]=shelf",
        "place+=shelf",
        "x=1;place=shelf",
        "?place=shelf",
        "%zz=1",
        "%ff=1",
        "%0a",
        "x".repeat(2_000),
      ]

      if "{method} {pattern}" != "GET /tickets" {
        queries += ["place=shelf", "customer=Dee", "from=", "limit=1"]
      }

      for query in queries {
        expect refusal(Call { ..good, path: "{good.path}?{query}" }.send()) == "400 unknown_name"
      }

      expect all_tickets() == before
      expect Call { ..good, path: "{good.path}?" }.send().status() is 200 | 201
    }
  })
}

test "a misspelt query lists nobody's tickets, and marks no job" {
  with_shop(() => {
    slip = open(boots())
    slip.work_on(["bench"])
    for query in ["custmer=Zed", "place=bench&plase=ready"] {
      expect refusal(clerk().get("/tickets?{query}")) == "400 unknown_name"
    }

    expect refusal(slip.try_step("jobs/1/done?shoes=left")) == "400 unknown_name"
    expect clerk().get(slip.path()).json_at("jobs.0.done") == "false"

    for query in ["place=bench&customer=&limit=1&from=", "from=nonsense", "%70lace=bench&", ""] {
      expect clerk().get("/tickets?{query}").text_at("tickets.0.id") == slip.id
    }

    expect anonymous().get("/healthz?probe=1").status() == 200
  })
}

test "an unknown query name is refused before a bad job or body, but after a search's bad value" {
  with_shop(() => {
    path = open(boots()).path()
    too_long = " ".repeat(600_000)
    for (number, body, status) in [
      ("x", "", 404),
      ("1", `{"y":1}`, 400),
      ("1", too_long[..], 413),
    ] {
      done = "{path}/jobs/{number}/done"
      expect cobbler().post(done, body).status() == status
      refused = cobbler().post("{done}?x=1", body)
      expect refusal(refused) == "400 unknown_name" and refused.text_at("field") == "x"
    }

    search = clerk().get("/tickets?x=1&limit=0")
    expect refusal(search) == "400 bad_request" and search.text_at("field") == "limit"
  })
}

test "a read refuses a body that's too large before it looks at its query" {
  with_shop(() => {
    ticket = open(boots()).path()
    for path in ["{ticket}?x=1", "{ticket}/bill?x=1", "/tickets?x=1", "/tickets?limit=0"] {
      expect clerk().call("GET", path, " ".repeat(600_000)).status() == 413
    }
  })
}

test "a code that's sent as a query's name is refused, and isn't used up, stored or logged" {
  with_shop(() => {
    since = checkpoint()
    slip = open(boots())
    slip.repair([1, 2])
    refused = with_key("k1").post("/pickups?{slip.code}=1", `{"code":"` + slip.code + `"}`)
    expect refusal(refused) == "400 unknown_name" and refused.text_at("field") == slip.code
    expect clerk().get(slip.path()).text_at("place") == "ready"
    expect enter_code(clerk(), slip.code).json_at("total") == "84.50"
    expect_no_trace(since, slip.code)
  })
}
