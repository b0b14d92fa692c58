// A town's junctions, and the rules for names, which streets share.
import json
import unicode
import server/test_db
import ../main { with_server }
import ../names { Name }
import ./clients { Town, add_town, admin, leg, named, street, wording }
import ./fixtures { first_town, town_with_mismatch }

with main

test "engineers keep the town's list of junctions" {
  with_server(() => {
    (steyr, wels) = (add_town("Steyr"), add_town("Wels"))
    list = "{steyr.path}/junctions"
    expect steyr.reviewer.post(list, named("Ennsbrücke")).status() == 403
    expect steyr.engineer.post(list, named("Ensbrücke")).int_at("id") == 1
    expect steyr.engineer.put("{list}/1", named("Ennsbrücke")).status() == 200
    expect steyr.engineer.post(list, named("Ennsbrücke")).status() == 409
    expect steyr.engineer.post(list, named("a\0b")).status() == 400
    expect wels.engineer.post("{wels.path}/junctions", named("Ennsbrücke")).status() == 201
    expect steyr.reviewer.get(list).json_at("items") == `[{"id":1,"name":"Ennsbrücke"}]`

    expect wels.engineer.delete("{wels.path}/junctions/1").status() == 404
    expect steyr.engineer.delete("{list}/1").status() == 204
    expect steyr.reviewer.get(list).int_at("items.size") == 0
  })
}

test "a stray space doesn't make a second junction, which would hide a loop" {
  with_server(() => {
    town = add_town("Steyr")
    _ = town.add_junctions(["Tabor"])
    expect town.engineer.post("{town.path}/junctions", named("Tabor ")).status() == 409
  })
}

test "a filler, a kind of dash or a space by punctuation doesn't make a second name" {
  with_server(() => {
    (town, plan) = first_town()
    town.add_street(plan, street("Ring", 90, 1, [leg(2, 10)]))
    for name in [
      "Bahnhof", "St. Pölten", "A / B", "Karl-Marx-Platz", "bahnhof", "St Pölten",
      "Karl Marx Platz", "B1 23", "B12 3", "-",
    ] {
      expect town.engineer.post("{town.path}/junctions", named(name)).text_at("name") == name
      added = town.engineer.post("{plan}/streets", street(name, 90, 1, [leg(2, 10)]))
      expect added.text_at("name") == name
    }

    before = town.snapshot([plan])
    for name in [
      "Bahnhof\u{3164}",
      "Bahnhof\u{115f}",
      "Bahnhof\u{180b}",
      "Bahnhof\u{ffa0}",
      "Bahnhof\u{e0020}",
      "Bahnhof\u{e0100}",
      "St.Pölten",
      "A/B",
      "Karl\u{2011}Marx\u{2011}Platz",
      "Karl \u{2013} Marx \u{2013} Platz",
    ] {
      expect statuses_of_naming(town, plan, name) == [409, 409, 409, 409]
    }

    expect town.snapshot([plan]) == before
  })
}

// Gives the name to a new junction, to junction 1, to a new street and to street 1.
fn statuses_of_naming(town: Town, plan: Str, name: Str) -> List<Int> {
  body = street(name, 90, 1, [leg(2, 10)])
  [
    town.engineer.post("{town.path}/junctions", named(name)).status(),
    town.rename(1, name).status(),
    town.engineer.post("{plan}/streets", body).status(),
    town.engineer.put("{plan}/streets/1", body).status(),
  ]
}

test "a look-alike's refusal says who has the name, and a name has up to 100 characters" {
  with_server(() => {
    (town, plan) = first_town()
    (junctions, streets) = ("{town.path}/junctions", "{plan}/streets")
    expect town.add_junctions(["St. Pölten"]) == [7]
    town.add_street(plan, street("St. Pölten", 90, 1, [leg(2, 10)]))
    expect wording(town.engineer.post(junctions, named("St.Pölten")))
      == "409 junction 7 already has that name"
    expect wording(town.engineer.post(streets, street("St.Pölten", 90, 1, [leg(2, 10)])))
      == "409 street 1 already has that name"

    for (length, status) in [(100, 201), (101, 400)] {
      name = "ß".repeat(length)
      expect town.engineer.post(junctions, named(name)).status() == status
      expect town.engineer.post(streets, street(name, 90, 1, [leg(2, 10)])).status() == status
    }
  })
}

test "nothing is given a name that shows nothing" {
  with_server(() => {
    (town, plan) = town_with_mismatch()
    before = town.snapshot([plan])
    for name in ["\u{3164}", "\u{ad}", "\u{200e}", "\u{1}", " \u{ad}", "\u{a0}"] {
      account = json.object().put("name", name).put("role", "member").finish()
      expect statuses_of_naming(town, plan, name) == [400, 400, 400, 400]
      expect town.engineer.post("{town.path}/plans", named(name)).status() == 400
      expect admin().post("/towns", named(name)).status() == 400
      expect admin().post("/accounts", account).status() == 400
    }

    expect town.snapshot([plan]) == before
  })
}

// One of the ways that "Am Brückl-Ost" may arrive, when it's typed or pasted.
type Spelling = [Variant; 8]
type Variant = Int where 0 <= it <= 3

fn am_brueckl(spelling: Spelling) -> Text {
  edges = ["", " ", "\u{feff}", "\r\n"]
  gap = [" ", "  ", "\u{a0}", "\t"][spelling[1]]
  umlaut = ["ü", "u\u{308}"][spelling[2] % 2]
  hidden = ["", "\u{ad}", "\u{200b}", "\u{1}"][spelling[3]]
  sides = ["", " ", "\u{3164}\u{a0}", " \u{e0020} "]
  dash = ["-", "\u{2011}", "\u{2013}", "\u{2212}"][spelling[5]]
  joint = "{sides[spelling[6]]}{dash}{sides[spelling[7]]}"
  "{edges[spelling[0]]}Am{gap}Br{umlaut}{hidden}ckl{joint}Ost{edges[spelling[4]]}"
}

test "no route saves a junction or a street under a name that looks like another's" (
  first: Spelling,
  others: [Spelling; 6],
) {
  with_server(() => {
    (town, plan) = first_town()
    taken = am_brueckl(first)
    expect town.rename(1, taken).text_at("name") == taken
    town.add_street(plan, street(taken, 90, 1, [leg(2, 10)]))

    // A difference that can be seen is enough.
    _ = town.add_junctions(["Am Bruckl-Ost", "AmBrückl-Ost", "Am Brückl Ost"])
    town.add_street(plan, street("Am Bruckl-Ost", 90, 3, [leg(4, 10)]))

    for spelling in others {
      name = am_brueckl(spelling)
      body = street(name, 90, 1, [leg(2, 10)])
      expect town.engineer.post("{town.path}/junctions", named(name)).status() == 409
      expect town.rename(2, name).status() == 409
      expect town.engineer.post("{plan}/streets", body).status() == 409
      expect town.engineer.put("{plan}/streets/2", body).status() == 409

      // Its owner may spell it another way, and another plan may use it.
      expect town.rename(1, name).status() == 200
      expect town.engineer.put("{plan}/streets/1", body).status() == 200
      town.add_street(town.add_plan("Night"), body)
    }
  })
}

test "each character counts in a name as Unicode's tables and NOTES.md say" {
  set_time_limit(5m)

  // The key of "0c0 c 0" for each character c, unless that's just its normal form.
  var expected = List<Text>()
  for code in 1..=0x10ffff {
    c = Char.of(u32(code)) else continue
    is_spacing = c.is_space() and code != 0x85  // That one counts as a control.
    is_invisible = unicode.is_default_ignorable(c) or code < 0x20 or 0x7f <= code <= 0x9f
    if is_spacing {
      expected.push("{code}: 0 0 0")
    } else if is_invisible {
      expected.push("{code}: 00 0")
    } else if code is 0x2010..=0x2015 | 0x2212 {
      expected.push("{code}: 0-0-0")
    } else if c is '.' | '/' | '-' {
      expected.push("{code}: 0{c}0{c}0")
    }

    expect (Name.of(" {c}") is none) == (is_spacing or is_invisible)
  }

  with_server(() => {
    keys = test_db.rows("""
      select code || ': ' || name_key(name)
      from generate_series(1, 1114111) code, lateral (select replace('0c0 c 0', 'c', chr(code)) as name) probe
      where case when code not between 55296 and 57343 then name_key(name) <> normalize(name) end
      order by code
      """)
    expect keys.map(row => copy (row[0] else "no key")) == expected
  })
}
