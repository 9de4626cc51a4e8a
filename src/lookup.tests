// Reading, listing and searching for tickets.
import json
import server/scenarios { Reply, anonymous, power_loss, start }
import ./shop { Slip, brogues, clerk, cobbler, drop_off, open, quote, with_shop }

with scenarios

test "all staff can read a ticket, even after a power cut, and nobody else can" {
  with_shop(() => {
    slip = open(brogues())
    power_loss()
    start([])
    for reader in [clerk(), cobbler()] {
      expect reader.get(slip.path()).text_at("customer") == "Dee Park"
    }

    expect clerk().get("/tickets/nothing").status() == 404
    expect anonymous().get(slip.path()).status() == 401
    expect anonymous().get("/tickets").status() == 401
  })
}

test "a ticket shows what was noted at drop-off" {
  shoes = each("left", "right", "pair")
  with_shop(() => {
    ticket = cobbler().get(open(drop_off(shoes, [quote(shoes, "heel", "5")])).path())
    expect ticket.text_at("description") == "brown brogues"
    expect ticket.text_at("shoes") == shoes and ticket.text_at("jobs.0.shoes") == shoes
  })
}

test "tickets are listed oldest first, a page at a time" {
  with_shop(() => {
    slips = List.filled_by(3, _ => open(brogues()))
    for filter in ["", "&place=shelf", "&customer=Dee+Park"] {
      first = cobbler().get("/tickets?limit=2{filter}")
      expect first.int_at("tickets.size") == 2 and first.text_at("tickets.0.id") == slips[0].id
      second = cobbler().get("/tickets?limit=2{filter}&from={first.text_at("next")}")
      expect second.text_at("tickets.0.id") == slips[2].id and second.json_at("next") == "null"
    }
  })
}

test "tickets are found by their place, and by the customer's name in any case" {
  with_shop(() => {
    _ = open(brogues())
    _ = open(drop_off("left", [quote("left", "heel", "5")], customer: "Émile Roux"))
    for (query, count) in [
      ("place=shelf", 2),
      ("place=bench", 0),
      ("customer=%C3%A9MILE+roux", 1),
      ("customer=nobody", 0),
      ("customer=dee+park&place=shelf", 1),
      ("customer=dee+park&place=ready", 0),
    ] {
      expect clerk().get("/tickets?{query}").int_at("tickets.size") == count
    }

    expect clerk().get("/tickets?place=floor").status() == 400
  })
}

// Turkish pairs I with ı and İ with i, and Greek and French leave accents off their capitals.
test "a name is found whichever way its language writes it in capitals" {
  with_shop(() => {
    for spellings in [
      ("Ayşe Yılmaz", "AYŞE YILMAZ"),
      ("ipek çelik", "İPEK ÇELİK"),
      ("Νίκος Παππάς", "ΝΙΚΟΣ ΠΑΠΠΑΣ"),
      ("Hélène Roux", "HELENE ROUX"),
      ("Jan Weiß", " JAN WEISS "),
      ("ɫa", "ⱢA"),
    ] {
      names = [spellings.0, spellings.1]
      slips = names.map(name => open(drop_off("left", [quote("left", "heel", "5")], name)))
      for typed in names {
        found = clerk().get("/tickets?customer={typed.percent_encode()}")
        expect found.int_at("tickets.size") == 2
        for index, slip in slips {
          expect found.text_at("tickets.{index}.id") == slip.id
          expect found.text_at("tickets.{index}.customer") == names[index]
        }
      }
    }
  })
}

fn open_for(name: Str) -> Slip { open(brogues().replace(`"Dee Park"`, json.quote(name))) }

fn search_for(typed: Str, more: Str = "") -> Reply {
  clerk().get("/tickets?customer={typed.percent_encode()}{more}")
}

fn listed(page: Reply, field: Str = "customer") -> List<Text> {
  List.filled_by(page.int_at("tickets.size"), index => page.text_at("tickets.{index}.{field}"))
}

const six_names: List<Text> = [
  "Pat  Lee", "Ashlee Roe", "Lee, Pat", "Lee Lee", "Mary-Jane O'Neil", "---",
]

test "a name is found by its whole words in any order, before and after a restart" {
  with_shop(() => {
    for name in six_names { _ = open_for(name) }
    for _ in 0..2 {
      expect listed(search_for("lee")) == ["Pat  Lee", "Lee, Pat", "Lee Lee"]
      for typed in ["Pat Lee", "LEE PAT"] {
        expect listed(search_for(typed)) == ["Pat  Lee", "Lee, Pat"]
      }

      for typed in ["jane oneil", "Mary Jane O’Neil"] {
        expect listed(search_for(typed)) == ["Mary-Jane O'Neil"]
      }

      expect listed(search_for("-")) == ["---"]
      for typed in ["Le", "Neil", "Pat Roe"] { expect listed(search_for(typed)).is_empty() }
      expect search_for(" ").status() == 400
      power_loss()
      start([])
    }
  })
}

test "a name is found past its punctuation, its lone accents and its invisible characters" {
  cases: List<(Text, List<Text>)> = [
    (`Robert "Bob" Zed`, ["Bob Zed", `"Bob"`]),
    ("Zic Lee/Roe", ["Zic Lee", "roe", "Lee/Roe"]),
    ("Pat Lee (Jr)", ["Pat Lee Jr"]),
    ("Sean O´Hara", ["Sean O'Hara", "sean ohara", "Sean O´Hara"]),
    ("Ida O'Dea", ["ida o´dea"]),
    ("Ann\u{200b}ika Day", ["annika day"]),
    ("ジョン・スミス", ["ジョン スミス"]),
  ]

  with_shop(() => {
    for (name, _) in cases { _ = open_for(name) }
    for _ in 0..2 {
      for (name, searches) in cases {
        for typed in searches { expect listed(search_for(typed)) == [name] }
      }

      for typed in ["Rob", "LeeRoe"] { expect listed(search_for(typed)).is_empty() }
      start([])
    }
  })
}

test "a search by a word is paged, and narrowed by place" {
  with_shop(() => {
    slips = six_names.map(name => open_for(name))
    slips[2].work_on(["bench"])

    first = search_for("lee", "&limit=2")
    expect listed(first) == ["Pat  Lee", "Lee, Pat"]
    second = search_for("lee", "&limit=2&from={first.text_at("next")}")
    expect listed(second) == ["Lee Lee"] and second.json_at("next") == "null"
    expect listed(search_for("lee", "&place=shelf")) == ["Pat  Lee", "Lee Lee"]
  })
}

test "the next page repeats no ticket, though another word has become the rarest" {
  with_shop(() => {
    for name in ["Pat Lee", "Lee, Pat", "Pat Roe"] { _ = open_for(name) }
    first = search_for("Pat Lee", "&limit=1")
    for name in ["Jo Lee", "Al Lee"] { _ = open_for(name) }
    expect listed(search_for("Pat Lee", "&from={first.text_at("next")}")) == ["Lee, Pat"]
  })
}

// A name is built from its words, so the test knows them without splitting or folding any text.
table Word | plain: Str | fancy: Str {
  lee      | "lee"      | "LÉE"
  ashlee   | "Ashlee"   | "ash'lee"
  oneil    | "oneil"    | "O’Neil"
  ohara    | "O`Hara"   | "o´ha\u{200b}ra"
  nikos    | "ΝΙΚΟΣ"    | "‘Νίκος’"
}

table Separator | text: Str {
  space         | " "
  tab           | "\t"
  hard_space    | "\u{a0}"
  hyphen        | "-"
  hard_hyphen   | "\u{2011}"
  comma         | ","
  period        | "."
  slash         | "/"
  brackets      | ")("
  middle_dot    | "・"
  several       | " ,  ' -"
}

data Part { word: Word, is_fancy: Bool, then: Separator }
type Name = List<Part> where it.size <= 3

fn spell(name: Name) -> Text {
  if name.is_empty() { return "-.'" }
  name.map(it => "{if it.is_fancy { it.word.fancy } else { it.word.plain }}{it.then.text}").join("")
}

test "a search's pages list just the names that have all its words, once each and oldest first" (
  names: [Name; 8],
  searches: [Name; 4],
) {
  set_time_limit(120s)
  with_shop(() => {
    slips = names.map(name => open_for(spell(name)))
    for search in searches[..] + names[..] {
      var expected = List<Text>()
      for index, name in names {
        has_words = search.all(wanted => name.any(it => it.word == wanted.word))
        if has_words and search.is_empty() == name.is_empty() { expected.push(slips[index].id) }
      }

      var found = List<Text>(), from = ""
      loop {
        page = search_for(spell(search), "&limit=2&from={from}")
        found += listed(page, "id")
        if page.json_at("next") == "null" { break }
        from = page.text_at("next")
      }

      expect found == expected
    }
  })
}

test "any name finds its own ticket" (name: Words) {
  with_shop(() => {
    _ = open_for(name)
    expect listed(search_for(name)) == [name]
  })
}
