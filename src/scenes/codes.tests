// When two codes are the same. upgrades.tests has the twins that an upgrade finds.
import sql { Sql }
import tasks
import unicode
import server/scenarios { Reply }
import server/test_db
import /src/code_model { Codes, Piece, Spelling, spell }
import /src/main { with_saved_data, with_server }
import ./helpers {
  add_household, add_parcel, add_village, admin, before_twins, ids_with, is_taken, look_up, named,
  survey, village_totals,
}

with main

table Register | list: Str                | records: Str {
  villages     | "/villages"              | "/villages"
  parcels      | "/villages/1/parcels"    | "/parcels"
  households   | "/villages/1/households" | "/households"
}

fn Register.body(self, code: Str) -> Text {
  if self == :parcels { survey(code, 10) } else { named(code) }
}

fn Register.add(self, code: Str) -> Reply { admin().post(@list, @body(code)) }

// ## Codes that read the same

test "an invisible character doesn't let a parcel be counted twice" {
  with_server(() => {
    village = add_village("east")
    (parcels, field) = ("/villages/{village}/parcels", add_parcel(village, "12/3", 1000))
    for code in ["12/3\u{200b}", "\u{feff}12/3", "12\u{ad}/3", "12/3 \u{200b}"] {
      expect is_taken(admin().post(parcels, survey(code, 1000)))
      expect look_up(parcels, code) == [(field, "12/3")]
    }

    expect village_totals(village).int_at("size") == 1000
  })
}

test "a household is found however its accent is typed, but not without it" {
  with_server(() => {
    (east, west) = (add_village("east"), add_village("west"))
    (households, bo) = ("/villages/{east}/households", add_household(east, "R\u{e9}-7"))
    expect look_up(households, "RE\u{301}-7") == [(bo, "R\u{e9}-7")]
    expect is_taken(admin().post(households, named("RE\u{301}-7")))
    expect admin().post("/villages/{west}/households", named("RE\u{301}-7")).status() == 201
    expect admin().post(households, named("Re-7")).status() == 201
  })
}

test "a letter and its mark are read alike in other scripts too" {
  with_server(() => {
    _ = add_village("\u{95b}1")
    expect is_taken(admin().post("/villages", named("\u{91c}\u{93c}1")))
    expect admin().post("/villages", named("\u{91c}1")).status() == 201
  })
}

test "any white space is one space, but a letter that only looks like another differs" {
  with_server(() => {
    village = add_village("east")
    _ = add_parcel(village, "12 A", 10)
    parcels = "/villages/{village}/parcels"
    for code in ["12\u{a0}a", "12  A"] { expect is_taken(admin().post(parcels, survey(code, 10))) }
    for code in ["12A", "12 \u{410}"] {
      expect admin().post(parcels, survey(code, 10)).status() == 201
    }
  })
}

test "a final sigma, or a micro sign, doesn't let a record be registered twice" {
  register = each(Register.all)
  with_server(() => {
    _ = add_village("east")
    id = register.add("ΟΔΟΣ 1").int_at("id")
    for code in ["Οδος 1", "οδοσ 1"] {
      expect is_taken(register.add(code)) and look_up(register.list, code) == [(id, "ΟΔΟΣ 1")]
    }

    for code in ["Οδός 1", "\u{39c}1", "ilik", "ılık", "ss", "ß"] {
      expect register.add(code).status() == 201
    }

    expect is_taken(register.add("\u{b5}1"))
  })
}

test "an iota under a letter is a mark, and not the letter iota" {
  with_server(() => {
    _ = add_parcel(add_village("east"), "\u{1fb3}", 1000)
    expect is_taken(Register.parcels.add("\u{1fbc}"))
    expect Register.parcels.add("αι").status() == 201
  })
}

test "a code can be corrected to another spelling of itself, but not of another's" {
  with_server(() => {
    village = add_village("east")
    (first, second) = (add_parcel(village, "12/3", 10), add_parcel(village, "12/4", 10))
    before = admin().get("/parcels/{second}").body
    expect is_taken(admin().put("/parcels/{second}", survey("12/3\u{200b}", 20)))
    expect admin().get("/parcels/{second}").body == before

    expect admin().put("/parcels/{first}", survey("12/3\u{200b}", 10)).status() == 204
    expect look_up("/villages/{village}/parcels", "12/3") == [(first, "12/3\u{200b}")]
  })
}

test "a new code needs something that can be seen" {
  with_server(() => {
    village = add_village("east")
    for code in ["\u{200b}", "\u{200b} \u{200b}"] {
      expect admin().post("/villages", named(code)).status() == 400
      expect admin().post("/villages/{village}/parcels", survey(code, 10)).status() == 400
      expect admin().post("/villages/{village}/households", named(code)).status() == 400
    }
  })
}

// ## Every character

// The numbers of the characters `c` for which the database finds a condition true.
fn characters_where(condition: Sql) -> List<Int> {
  rows = test_db.rows("""
    select n from (select generate_series(1, 55295) union all select generate_series(57344, 1114111))
      as all_but_surrogates (n), chr(n) as c
    where {condition} order by n
    """)
  rows.map(row => row[0]?.to_int() else panic("it's a number"))
}

test "the database leaves out just the invisible characters, and knows each white space" {
  set_time_limit(5m)
  every_character = List.filled_by(0x110000, n => n).filter_map(n => Char.of(u32(n)))
  with_server(() => {
    expect characters_where("reading_of('a' || c || 'b') = 'ab'")
      == every_character.filter(c => unicode.is_default_ignorable(c)).map(c => Int(c))
    expect characters_where("reading_of('a' || c || 'b') = 'a b'")
      == every_character.filter(c => c.is_space()).map(c => Int(c))
  })
}

test "every letter still matches its lower case, with or without an accent" {
  set_time_limit(5m)
  with_server(() => {
    expect characters_where("""
      c <> lower(c) and exists (select from unnest(array['', '\u{301}', '\u{307}', '\u{323}']) mark
        where reading_of(c || mark) <> reading_of(lower(c) || mark))
      """)
      == []
  })
}

test "of all small letters, the database reads alike just those that the model does" {
  set_time_limit(5m)
  small = List
    .filled_by(0x110000, n => n)
    .filter_map(n => Char.of(u32(n)))
    .filter(c => unicode.category(c).label == "Ll")

  // An iota that's written under a letter is a mark, though Unicode gives it a capital.
  codes = small.map(c => "{c}") + ["\u{3b1}\u{345}", "\u{3b1}\u{3b9}", "ss"]
  with_server(() => {
    rows = test_db.rows("""
      select code, reading_of(code) from unnest({codes}::text[]) with ordinality as given (code, at)
      order by at
      """)

    alike = rows.group_by(row => row[1]).map((_, same) => same.filter_map(row => row[0]))
    expected = codes.group_by(code => code_model.reading(code)).values()
    expect alike.filter(same => same.size > 1) == expected.filter(same => same.size > 1)
  })
}

// ## Against the model, on data that has twins

// These have twins, triplets, and codes with nothing to see. The last four are two pairs of twins
// by one migration, and all the same by a later one.
const old_codes: List<Text> = [
  "e",
  "E\u{200b}",
  "\u{feff}e",
  "\u{e9}",
  "e\u{301}",
  "\u{130}",
  "\u{200b}",
  "\u{200b}\u{200b}",
  "ς",
  "Σ",
  "σ\u{200b}",
  "ς\u{200b}",
]

// Saves the old codes with ids from 1. A second village has them too, which must make no
// difference.
fn Register.old_rows(self) -> List<Sql> {
  codes: Sql = "unnest({old_codes}::text[]) with ordinality as old (code, at)"
  two_villages: Sql = "insert into village (code, name) values ('east', 'east'), ('west', 'west')"
  in_each: Sql = "from village, {codes} order by village.id, at"
  match self {
    :villages => ["insert into village (code, name) select code, code from {codes} order by at"]
    :parcels => [
      two_villages,
      "insert into parcel (village, code, size) select id, old.code, 10 {in_each}",
    ]
    :households => [
      two_villages,
      "insert into household (village, code, name) select id, old.code, old.code {in_each}",
    ]
  }
}

// A record is chosen by its place in the list.
type CodeStep =
  | add(Spelling)
  | recode(u8, Spelling)
  | copy_code(u8, u8)
  | keep_code(u8)
  | remove(u8)

type CodeSteps = List<CodeStep> where it.size <= 20

// Gives the code to the record at that place, or to a new one.
fn give_code(edit model: Codes, register: Register, place: Size?, code: Str) {
  expect look_up(register.list, code) == model.same_as(code)
  if place is some(at) {
    id = model.records[at].0
    status = admin().put("{register.records}/{id}", register.body(code)).status()
    expect status == (model.refusal(id, code) else 204)
    if status == 204 { model.records[at] = (id, code) }
  } else {
    reply = register.add(code)
    expect reply.status() == (model.refusal(none, code) else 201)
    if reply.status() == 201 { model.records.push((reply.int_at("id"), code)) }
  }
}

fn expect_codes(register: Register, steps: [CodeStep]) {
  with_saved_data(before_twins, register.old_rows(), () => {
    var model = Codes { records: List.filled_by(old_codes.size, at => (at + 1, old_codes[at])) }
    for step in steps {
      size = model.records.size
      match step {
        :add(pieces) => give_code(edit model, register, none, spell(pieces))
        _ if size == 0 => {}
        :recode(n, pieces) => give_code(edit model, register, Int(n) % size, spell(pieces))
        :copy_code(n, from) =>
          give_code(edit model, register, Int(n) % size, model.records[Int(from) % size].1)
        :keep_code(n) =>
          give_code(edit model, register, Int(n) % size, model.records[Int(n) % size].1)
        :remove(n) => {
          (id, _) = model.records.remove(Int(n) % size)
          expect admin().delete("{register.records}/{id}").status() == 204
        }
      }
    }

    expect ids_with(admin().get(register.list), "code") == model.records
  })
}

test "codes are found and refused as the model says" (register: Register, steps: CodeSteps) {
  set_time_limit(5m)
  expect_codes(register, steps)
}

test "every short spelling is found and refused as the model says" {
  set_time_limit(5m)
  pairs = Piece.all.flat_map(first => Piece.all.map(second => CodeStep.add([first, second])))
  expect_codes(each(Register.all), Piece.all.map(piece => CodeStep.add([piece])) + pairs)
}

test "an old twin may keep its code or take a free one, and can't go back" {
  steps = List.filled_by(old_codes.size, at => CodeStep.keep_code(u8(at))) + [
    :recode(1, [:e, :joiner]),  // Another spelling of the twins' code isn't free.
    :recode(0, [:e, :e]),
    :add([:e]),
    :recode(1, [:e, :e, :e]),
    :recode(1, [:e]),
    :recode(0, [:e, :e, :e]),
    :recode(2, [:e]),  // It's the last of the three, so the code is its own.
    :remove(2),
    :add([:e]),
    :recode(5, [:joiner]),
    :recode(5, [:acute]),
    :recode(5, [:zero_width]),
  ]

  expect_codes(each(Register.all), steps)
}

// ## Requests that race for a code

test "of twenty spellings of a code that are added at once, one is saved" {
  with_server(() => {
    households = "/villages/{add_village("east")}/households"
    replies = tasks.map_index(20, at => {
      admin().post(households, named("77" + "\u{200b}".repeat(at + 1)))
    })

    expect replies.count(reply => reply.status() == 201) == 1 and replies.count(is_taken) == 19
  })
}

// The second is an old twin, and the sixth isn't.
test "a code goes to one of the additions and corrections that ask for it at once" {
  set_time_limit(5m)
  register = each(Register.all)
  with_saved_data(before_twins, register.old_rows(), () => {
    replies = simulate(only: [], () => tasks.map_index(3, at => match at {
      0 => admin().post(register.list, register.body("\u{f1} 1"))
      1 => admin().put("{register.records}/2", register.body("N\u{303}  1"))
      else => admin().put("{register.records}/6", register.body("\u{d1}\u{a0}1\u{ad}"))
    }))

    expect replies.count(is_taken) == 2 and replies.count(reply => reply.status() < 300) == 1
    expect look_up(register.list, "\u{f1} 1").size == 1
  })
}

test "a twin that's leaving its code can't end up sharing it with a new record" {
  set_time_limit(5m)
  register = each(Register.all)
  with_saved_data(before_twins, register.old_rows(), () => {
    expect admin().delete("{register.records}/4").status() == 204
    replies = simulate(only: [], () => tasks.map_index(3, at => match at {
      0 => admin().put("{register.records}/5", register.body("free"))
      1 => admin().put("{register.records}/5", register.body(old_codes[4]))
      else => admin().post(register.list, register.body("\u{c9}"))
    }))

    expect replies[0].status() == 204
    expect replies[1].status() == 204 or is_taken(replies[1])
    expect replies[2].status() == 201 or is_taken(replies[2])
    expect Codes { records: ids_with(admin().get(register.list), "code") }.same_as("\u{e9}").size
      <= 1
  })
}
