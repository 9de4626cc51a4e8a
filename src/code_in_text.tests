// Staff may copy a claim code into any text. It mustn't be stored while it still works.
import server/scenarios { Reply, checkpoint, count_writes_containing }
import ./shop {
  Slip, brogues, clerk, cobbler, enter_code, expect_no_trace, open, quote, refusal, with_shop,
}

with scenarios

test "an identity check that quotes the customer's other slip is refused, and changes nothing" {
  with_shop(() => {
    since = checkpoint()
    (ready, lost) = (open(brogues()), open(brogues()))
    ready.repair([1, 2])

    reply = lost.replace_code("showed her other slip, {ready.code}")
    expect reply.status() == 400 and reply.text_at("error") == "code_in_text"
    expect clerk().get(lost.path()).int_at("code_replacements.size") == 0
    expect refusal(enter_code(clerk(), lost.code)) == "409 not_ready"
    expect_no_trace(since, ready.code)
    expect enter_code(clerk(), ready.code).text_at("ticket") == ready.id
  })
}

type Field = customer | description | first_repair | second_repair | extra | identity_check

// Sends a good request that has this text. An extra or an identity check is for the slip's ticket.
fn Field.send(self, text: Str, slip: Slip) -> Reply {
  match self {
    :customer => clerk().post("/tickets", brogues().replace("Dee Park", text))
    :description => clerk().post("/tickets", brogues().replace("brown brogues", text))
    :first_repair => clerk().post("/tickets", brogues().replace("new heel", text))
    :second_repair => clerk().post("/tickets", brogues().replace("new sole", text))
    :extra => cobbler().post("{slip.path()}/extras", quote("left", text, "4"))
    :identity_check => slip.replace_code(text)
  }
}

table Gap | text: Str {
  nothing | ""
  dash    | "-"
  space   | " "
  both    | " - "
}

table Neighbor | text: Str {
  nothing      | ""
  symbols      | "ref7"
  others       | "u, é"
}

table Look | zero: Str | one: Str {
  digits   | "0"       | "1"
  o_and_i  | "O"       | "I"
  o_and_l  | "O"       | "L"
}

// How one of a code's symbols is typed.
data Typing { look: Look, is_lower: Bool, gap: Gap }

fn respell(code: Str, typings: [Typing; 12]) -> Text {
  var typed = ""
  for index, symbol in code.replace("-", "").char_list() {
    Typing { look, is_lower, gap } = typings[index]
    letter = "{symbol}".replace("0", look.zero).replace("1", look.one)
    typed += if is_lower { letter.lower_ascii() } else { letter }
    typed += gap.text
  }

  typed
}

test "no text keeps a code in any form that a pickup takes, wherever the shoes are" (
  typings: [Typing; 12],
  left: Neighbor,
  right: Neighbor,
) {
  set_time_limit(120s)
  with_shop(() => {
    since = checkpoint()
    (slip, other) = (open(brogues()), open(brogues()))
    typed = respell(slip.code, typings)
    for steps in ["", "bench", "jobs/1/done jobs/2/done ready"] {
      for step in steps.words() {
        expect cobbler().post("{slip.path()}/{step}", "").status() == 200
      }

      listed = clerk().get("/tickets").body
      for field in Field.all {
        for target in [slip, other] {
          reply = field.send("{left.text}{typed}{right.text}", target)
          expect reply.status() == 400 and reply.text_at("error") == "code_in_text"
          expect not [typed, slip.code, slip.id, "Dee Park"].any(secret => reply.contains(secret))
        }
      }

      expect clerk().get("/tickets").body == listed
    }

    expect_no_trace(since, slip.code)
    expect count_writes_containing(typed) == 0 and not since.was_logged(typed)
    expect enter_code(clerk(), typed).text_at("ticket") == slip.id
  })
}
