import server/scenarios { anonymous, power_loss, start }
import ./shop { brogues, clerk, cobbler, drop_off, open, quote, with_shop }

with scenarios

test "all staff can read a ticket, even after a power cut, and nobody else can" {
  with_shop(() => {
    slip = open(brogues())
    power_loss()
    start([])
    for reader in [clerk(), cobbler()] {
      expect reader.get(slip.path()).text_at("customer") == "Dee Park"
    }

    expect clerk().get("/tickets/nothing").status() == 404
    expect anonymous().get(slip.path()).status() == 401
    expect anonymous().get("/tickets").status() == 401
  })
}

test "a ticket shows what was noted at drop-off" {
  shoes = each("left", "right", "pair")
  with_shop(() => {
    ticket = cobbler().get(open(drop_off(shoes, [quote(shoes, "heel", "5")])).path())
    expect ticket.text_at("description") == "brown brogues"
    expect ticket.text_at("shoes") == shoes and ticket.text_at("jobs.0.shoes") == shoes
  })
}

test "tickets are listed oldest first, a page at a time" {
  with_shop(() => {
    slips = List.filled_by(3, _ => open(brogues()))
    for filter in ["", "&place=shelf", "&customer=Dee+Park"] {
      first = cobbler().get("/tickets?limit=2{filter}")
      expect first.int_at("tickets.size") == 2 and first.text_at("tickets.0.id") == slips[0].id
      second = cobbler().get("/tickets?limit=2{filter}&from={first.text_at("next")}")
      expect second.text_at("tickets.0.id") == slips[2].id and second.json_at("next") == "null"
    }
  })
}

test "tickets are found by their place, and by the customer's name in any case" {
  with_shop(() => {
    _ = open(brogues())
    _ = open(drop_off("left", [quote("left", "heel", "5")], customer: "Émile Roux"))
    for (query, count) in [
      ("place=shelf", 2),
      ("place=bench", 0),
      ("customer=%C3%A9MILE+roux", 1),
      ("customer=nobody", 0),
      ("customer=dee+park&place=shelf", 1),
      ("customer=dee+park&place=ready", 0),
    ] {
      expect clerk().get("/tickets?{query}").int_at("tickets.size") == count
    }

    expect clerk().get("/tickets?place=floor").status() == 400
  })
}

// Turkish pairs I with ı and İ with i, and Greek and French leave accents off their capitals.
test "a name is found whichever way its language writes it in capitals" {
  with_shop(() => {
    for spellings in [
      ("Ayşe Yılmaz", "AYŞE YILMAZ"),
      ("ipek çelik", "İPEK ÇELİK"),
      ("Νίκος Παππάς", "ΝΙΚΟΣ ΠΑΠΠΑΣ"),
      ("Hélène Roux", "HELENE ROUX"),
      ("Jan Weiß", " JAN WEISS "),
      ("ɫa", "ⱢA"),
    ] {
      names = [spellings.0, spellings.1]
      slips = names.map(name => open(drop_off("left", [quote("left", "heel", "5")], name)))
      for typed in names {
        found = clerk().get("/tickets?customer={typed.percent_encode()}")
        expect found.int_at("tickets.size") == 2
        for index, slip in slips {
          expect found.text_at("tickets.{index}.id") == slip.id
          expect found.text_at("tickets.{index}.customer") == names[index]
        }
      }
    }
  })
}
