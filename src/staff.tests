// The lists of staff, and their tokens.
import json
import shlex
import server/scenarios { anonymous, start }
import ./main
import ./shop { boots, enter_code, open, refused_start, signed_in, with_shop }

with scenarios

fn signs_in(token: Str) -> Bool {
  anonymous().with_header("authorization", "Bearer {token}").get("/tickets").status() == 200
}

test "a clerk who is taken off the list is refused, and stays on the tickets that she opened" {
  with_shop(() => {
    slip = open(boots())
    slip.repair([1, 2])
    start(["COUNTER_TOKENS=bo:bo-0123456789abcdef"])
    expect signed_in("ann").get(slip.path()).status() == 401
    expect enter_code(signed_in("ann"), slip.code).status() == 401

    expect enter_code(signed_in("bo"), slip.code).json_at("total") == "84.50"
    closed = signed_in("bo").get(slip.path())
    expect closed.text_at("opened.by") == "ann" and closed.text_at("collected.by") == "bo"
  })
}

test "the service doesn't start without a list of cobblers" {
  scenarios.run(main.main, autostart: false, () => {
    expect refused_start("COUNTER_TOKENS=ann:ann-0123456789abcdef").contains("COBBLER_TOKENS")
  })
}

test "a staff entry that's written backwards stops the service, which shows neither half" {
  scenarios.run(main.main, autostart: false, () => {
    token = "0123456789abcdef0123456789abcdef"
    printed = refused_start("COUNTER_TOKENS={token}:anna COBBLER_TOKENS=cy:cy-0123456789abcdef")
    expect printed.contains("COUNTER_TOKENS")
    expect not printed.contains(token) and not printed.contains("anna")
  })
}

test "a second cobbler's token needs 16 bytes" {
  scenarios.run(main.main, autostart: false, () => {
    clerks = "COUNTER_TOKENS=ann:ann-0123456789abcdef"
    cobblers = "COBBLER_TOKENS=cy:cy-0123456789abcdef,di:0123456789abcde"
    expect refused_start("{clerks} {cobblers}").contains("COBBLER_TOKENS")

    start([clerks, "{cobblers}f"])
    expect signs_in("0123456789abcdef")
  })
}

table Length | bytes: Int {
  tiny       | 6
  just_short | 15
  just_long  | 16
  usual      | 32
  long       | 64
}

// A colon in a token mustn't end it, and an accent takes two bytes.
table Opening | text: Str {
  plain       | "zz"
  colon       | "z:"
  accent      | "é"
}

data Entry { name: Length, token: Length, opening: Opening }
type Form = pairs | object | escaped_object
data StaffList { entries: List<Entry>, form: Form } where 1 <= entries.size <= 3

// Each entry's name and token. `tag` is a letter that keeps them apart from the other list's.
fn StaffList.people(self, tag: Str) -> List<(Text, Text)> {
  List.filled_by(@entries.size, index => {
    Entry { name, token, opening } = @entries[index]
    (
      "n{tag}{index}".pad_end(name.bytes, 'y'),
      opening.text + "{tag}{index}".pad_end(token.bytes - opening.text.size, 'x'),
    )
  })
}

fn StaffList.written(self, tag: Str) -> Text {
  people = @people(tag)
  object = json.encode(Map.of(people, ((name, token)) => (token, name)))
  match @form {
    :pairs => people.map(((name, token)) => "{name}:{token}").join(",")
    :object => object
    :escaped_object => " " + object.replace("x", `\u0078`)
  }
}

fn StaffList.has_short_token(self) -> Bool { @entries.any(entry => entry.token.bytes < 16) }

test "the service starts only if every token has 16 bytes, however the lists are written" (
  clerks: StaffList,
  cobblers: StaffList,
) {
  scenarios.run(main.main, autostart: false, () => {
    counter_setting = "COUNTER_TOKENS={clerks.written("a")}"
    cobbler_setting = "COBBLER_TOKENS={cobblers.written("b")}"
    people = clerks.people("a") + cobblers.people("b")
    if clerks.has_short_token() or cobblers.has_short_token() {
      printed = refused_start(shlex.join([counter_setting, cobbler_setting]))
      at_fault = if clerks.has_short_token() { "COUNTER_TOKENS" } else { "COBBLER_TOKENS" }
      expect printed.contains(at_fault)
      expect not people.any(((name, token)) => printed.contains(name) or printed.contains(token))
    } else {
      start([counter_setting, cobbler_setting])
      for (_, token) in people { expect signs_in(token) }
    }
  })
}
