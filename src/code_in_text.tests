// Staff may copy a claim code into any text. It mustn't be stored while it still works.
import tasks
import server/scenarios { Reply, checkpoint, count_writes_containing, kill, start }
import ./shop {
  Slip, boots, brogues, clerk, cobbler, drop_off, enter_code, expect_no_trace, give_back, open,
  quote, refusal, with_shop,
}

with scenarios

test "an identity check that quotes the customer's other slip is refused, and changes nothing" {
  with_shop(() => {
    since = checkpoint()
    (ready, lost) = (open(brogues()), open(brogues()))
    ready.repair([1, 2])

    reply = lost.replace_code("showed her other slip, {ready.code}")
    expect reply.status() == 400 and reply.text_at("error") == "code_in_text"
    expect clerk().get(lost.path()).int_at("code_replacements.size") == 0
    expect refusal(enter_code(clerk(), lost.code)) == "409 not_ready"
    expect_no_trace(since, ready.code)
    expect enter_code(clerk(), ready.code).text_at("ticket") == ready.id
  })
}

type Field =
  | customer
  | description
  | first_repair
  | second_repair
  | extra
  | identity_check
  | added_repair
  | correction

// Sends a good request that has this text. Unless it opens a ticket, it's for the slip's.
fn Field.send(self, text: Str, slip: Slip) -> Reply {
  match self {
    :customer => clerk().post("/tickets", brogues().replace("Dee Park", text))
    :description => clerk().post("/tickets", brogues().replace("brown brogues", text))
    :first_repair => clerk().post("/tickets", brogues().replace("new heel", text))
    :second_repair => clerk().post("/tickets", brogues().replace("new sole", text))
    :extra => cobbler().post("{slip.path()}/extras", quote("left", text, "4"))
    :identity_check => slip.replace_code(text)
    :added_repair => slip.add_repair("left", "4", work: text)
    :correction => slip.correct(1, "4", reason: text)
  }
}

fn Field.success(self) -> Int {
  if self is :extra | :added_repair | :correction { 200 } else { 201 }
}

test "a code is refused however it's spelled, before and after a restart" {
  with_shop(() => {
    // This one has each digit that a letter can stand for.
    var slip = open(brogues())
    while not (slip.code.has('0') and slip.code.has('1')) { slip = open(brogues()) }

    bare = slip.code.replace("-", "")
    listed = clerk().get("/tickets?limit=200").body
    for _ in 0..2 {
      for reply in [
        Field.customer.send("Dee {bare.lower_ascii()}", slip),
        Field.description.send("ref{slip.code.replace("-", " ").replace("0", "O")}boots", slip),
        Field.first_repair.send(slip.code.replace("1", "I"), slip),
        Field.first_repair.send(slip.code.replace("1", "l"), slip),
        Field.second_repair.send("as {bare[..1]}-{bare[1..6]} - {bare[6..]}", slip),
        Field.extra.send("as {bare[..1]}-{bare[1..6]} - {bare[6..]}", slip),
        Field.identity_check.send(slip.code, slip),
      ] {
        expect refusal(reply) == "400 code_in_text"
        expect reply.text_at("message").contains("Take the code out")
      }

      expect clerk().get("/tickets?limit=200").body == listed
      kill()
      start([])
    }
  })
}

test "a text that only looks like a code is accepted" {
  with_shop(() => {
    (slip, other) = (open(brogues()), open(brogues()))
    for text in ["license D123-4567-8901", "heel-toes-sole, waterproofed", slip.code[..13]] {
      for field in Field.all { expect field.send(text, other).status() == field.success() }
    }
  })
}

test "a code is accepted in a text once it has been replaced or used" {
  field = each(Field.all)
  with_shop(() => {
    (slip, other) = (open(brogues()), open(brogues()))
    code = slip.replace_code("passport").text_at("claim_code")
    expect field.send(slip.code, other).status() == field.success()
    expect refusal(field.send(code, other)) == "400 code_in_text"

    slip.repair([1, 2])
    expect enter_code(clerk(), code).status() == 200
    expect field.send(code, other).status() == field.success()
  })
}

test "any other refusal comes before the one for a code" {
  with_shop(() => {
    (slip, closed) = (open(brogues()), open(brogues()))
    closed.repair([1, 2])
    expect enter_code(clerk(), closed.code).status() == 200
    for field in [Field.extra, Field.identity_check, Field.added_repair, Field.correction] {
      expect refusal(field.send(slip.code, closed)) == "409 ticket_closed"
      expect refusal(field.send(slip.code, Slip { ..slip, id: "nothing" })) == "404 not_found"
    }

    work = quote("left", slip.code, "4")
    expect clerk().post("{closed.path()}/extras", work).status() == 403
    for (body, expected) in [
      (drop_off("right", [work]), "400 shoe_not_on_ticket"),
      (drop_off("left", List.filled(101, work)), "400 too_many_jobs"),
      (drop_off("left", [], customer: slip.code), "400 no_repairs"),
      (drop_off("left", [work], customer: " "), "400 bad_request"),
    ] {
      expect refusal(clerk().post("/tickets", body)) == expected
    }
  })
}

test "a drop's reason can't hold a working code, even when the drop would change nothing" {
  with_shop(() => {
    slip = open(brogues())
    expect refusal(slip.drop(3, slip.code)) == "404 no_such_job"
    expect refusal(slip.drop(2, slip.code)) == "400 code_in_text"
    expect slip.drop(2).status() == 200
    expect refusal(slip.drop(2, slip.code)) == "400 code_in_text"
  })
}

test "no reason or added repair holds a working code, even the one that's being entered" {
  with_shop(() => {
    since = checkpoint()
    (slip, other) = (open(boots()), open(boots()))
    listed = clerk().get("/tickets").body
    text = "slip {slip.code}"
    for reply in [
      slip.drop(2, text),
      slip.correct(1, "20.00", text),
      slip.add_repair("left", "3", text),
      give_back(clerk(), slip.code, text),
      give_back(clerk(), other.code, text),
    ] {
      expect refusal(reply) == "400 code_in_text"
    }

    expect clerk().get("/tickets").body == listed
    expect_no_trace(since, slip.code)

    // Other refusals come first.
    other.work_on(["bench"])
    expect refusal(give_back(clerk(), other.code, text)) == "409 not_on_shelf"
    expect refusal(give_back(clerk(), "0000-0000-0000", text)) == "404 unknown_code"

    expect give_back(clerk(), slip.code).status() == 200
    expect clerk().post("/tickets", boots().replace("brown brogues", slip.code)).status() == 201
  })
}

test "when an extra that quotes a code races its replacement, it's saved only if it comes second" {
  with_shop(() => {
    slip = open(brogues())
    (proposed, replaced) = simulate(only: [], () => {
      tasks.all(() => Field.extra.send(slip.code, slip), () => slip.replace_code())
    })

    expect replaced.int_at("jobs.size") == 2
    if proposed.status() == 200 {
      expect proposed.int_at("code_replacements.size") == 1
    } else {
      expect refusal(proposed) == "400 code_in_text"
    }
  })
}

table Gap | text: Str {
  nothing | ""
  dash    | "-"
  space   | " "
  both    | " - "
}

table Neighbor | text: Str {
  nothing      | ""
  symbols      | "ref7"
  others       | "u, é"
}

table Look | zero: Str | one: Str {
  digits   | "0"       | "1"
  o_and_i  | "O"       | "I"
  o_and_l  | "O"       | "L"
}

// How one of a code's symbols is typed.
data Typing { look: Look, is_lower: Bool, gap: Gap }

fn respell(code: Str, typings: [Typing; 12]) -> Text {
  var typed = ""
  for index, symbol in code.replace("-", "").char_list() {
    Typing { look, is_lower, gap } = typings[index]
    letter = "{symbol}".replace("0", look.zero).replace("1", look.one)
    typed += if is_lower { letter.lower_ascii() } else { letter }
    typed += gap.text
  }

  typed
}

test "no text keeps a code in any form that a pickup takes, wherever the shoes are" (
  typings: [Typing; 12],
  left: Neighbor,
  right: Neighbor,
) {
  set_time_limit(120s)
  with_shop(() => {
    since = checkpoint()
    (slip, other) = (open(brogues()), open(brogues()))
    typed = respell(slip.code, typings)
    for steps in ["", "bench", "jobs/1/done jobs/2/done ready"] {
      slip.work_on(steps.words().list())
      listed = clerk().get("/tickets").body
      for field in Field.all {
        for target in [slip, other] {
          reply = field.send("{left.text}{typed}{right.text}", target)
          expect reply.status() == 400 and reply.text_at("error") == "code_in_text"
          expect not [typed, slip.code, slip.id, "Dee Park"].any(secret => reply.contains(secret))
        }
      }

      expect clerk().get("/tickets").body == listed
    }

    expect_no_trace(since, slip.code)
    expect count_writes_containing(typed) == 0 and not since.was_logged(typed)
    expect enter_code(clerk(), typed).text_at("ticket") == slip.id
  })
}
