// These tests run the real server beside an empty database, on a simulated network and clock.
import json
import sql { Sql }
import tasks
import unicode
import server/db { Schema }
import server/scenarios { Reply, anonymous, becomes_true, kill, start }
import server/test_db
import ./accounts { Entry }
import ./code_model { Codes, Piece, Spelling, spell }
import ./examples { Case, Figure, Hearsay, SmallParcel, Who, owning }
import ./land { Deal, Statement, Terms }
import ./layouts { Journey, Pieces, Rounded }
import ./lettings { ShownLetting }
import ./model { Model, everyone }
import ./ruling_model { Docket, Scene }
import ./verdicts { RuledLetting, Verdict }
import ./visit_model { area_held_up, problems_for, shown_of }
import ./scenes/helpers {
  add_household, add_parcel, add_village, admin, areas_in, enter, ids_with, is_taken, items_in,
  look_up, named, return_visits, rows_in, rule, rule_on, say, set_tolerance, set_up_rounding,
  stamp_of, statuses_in, survey, tolerances, unseen_in, village_totals, withdraw,
}

with main

// ## Codes that read the same

test "an invisible character doesn't let a parcel be counted twice" {
  with_server(() => {
    village = add_village("east")
    (parcels, field) = ("/villages/{village}/parcels", add_parcel(village, "12/3", 1000))
    for code in ["12/3\u{200b}", "\u{feff}12/3", "12\u{ad}/3", "12/3 \u{200b}"] {
      expect is_taken(admin().post(parcels, survey(code, 1000)))
      expect look_up(parcels, code) == [(field, "12/3")]
    }

    expect village_totals(village).int_at("size") == 1000
  })
}

test "a household is found however its accent is typed, but not without it" {
  with_server(() => {
    (east, west) = (add_village("east"), add_village("west"))
    (households, bo) = ("/villages/{east}/households", add_household(east, "R\u{e9}-7"))
    expect look_up(households, "RE\u{301}-7") == [(bo, "R\u{e9}-7")]
    expect is_taken(admin().post(households, named("RE\u{301}-7")))
    expect admin().post("/villages/{west}/households", named("RE\u{301}-7")).status() == 201
    expect admin().post(households, named("Re-7")).status() == 201
  })
}

test "a letter and its mark are read alike in other scripts too" {
  with_server(() => {
    _ = add_village("\u{95b}1")
    expect is_taken(admin().post("/villages", named("\u{91c}\u{93c}1")))
    expect admin().post("/villages", named("\u{91c}1")).status() == 201
  })
}

test "any white space is one space, but a letter that only looks like another differs" {
  with_server(() => {
    village = add_village("east")
    _ = add_parcel(village, "12 A", 10)
    parcels = "/villages/{village}/parcels"
    for code in ["12\u{a0}a", "12  A"] { expect is_taken(admin().post(parcels, survey(code, 10))) }
    for code in ["12A", "12 \u{410}"] {
      expect admin().post(parcels, survey(code, 10)).status() == 201
    }
  })
}

test "a code can be corrected to another spelling of itself, but not of another's" {
  with_server(() => {
    village = add_village("east")
    (first, second) = (add_parcel(village, "12/3", 10), add_parcel(village, "12/4", 10))
    before = admin().get("/parcels/{second}").body
    expect is_taken(admin().put("/parcels/{second}", survey("12/3\u{200b}", 20)))
    expect admin().get("/parcels/{second}").body == before

    expect admin().put("/parcels/{first}", survey("12/3\u{200b}", 10)).status() == 204
    expect look_up("/villages/{village}/parcels", "12/3") == [(first, "12/3\u{200b}")]
  })
}

test "a new code needs something that can be seen" {
  with_server(() => {
    village = add_village("east")
    for code in ["\u{200b}", "\u{200b} \u{200b}"] {
      expect admin().post("/villages", named(code)).status() == 400
      expect admin().post("/villages/{village}/parcels", survey(code, 10)).status() == 400
      expect admin().post("/villages/{village}/households", named(code)).status() == 400
    }
  })
}

test "of twenty spellings of a code that are added at once, one is saved" {
  with_server(() => {
    households = "/villages/{add_village("east")}/households"
    replies = tasks.map_index(20, at => {
      admin().post(households, named("77" + "\u{200b}".repeat(at + 1)))
    })

    expect replies.count(reply => reply.status() == 201) == 1 and replies.count(is_taken) == 19
  })
}

// Starts the server on rows that were saved when only case was ignored.
fn with_old_rows(inserts: [Sql], scene: fn()) {
  test_db.run(main, database.Migrations.steps[..6], inserts: inserts, scene)
}

test "twins that were already saved are kept, and no more can be made" {
  old_rows: [Sql; 2] = [
    "insert into village (code, name) values ('east', 'east')",
    "insert into parcel (village, code, size) values (1, '5', 1000), (1, '5\u{200b}', 1000)",
  ]

  with_old_rows(old_rows, () => {
    parcels = "/villages/1/parcels"
    expect village_totals(1).int_at("size") == 2000
    expect look_up(parcels, "5") == [(1, "5"), (2, "5\u{200b}")]
    expect is_taken(admin().post(parcels, survey("\u{feff}5", 1000)))

    expect admin().put("/parcels/2", survey("5\u{200b}", 900)).status() == 204
    expect admin().delete("/parcels/1").status() == 204
    expect village_totals(1).int_at("size") == 900
    expect is_taken(admin().post(parcels, survey("5", 1000)))
  })
}

// The numbers of the characters `c` for which the database finds a condition true.
fn characters_where(condition: Sql) -> List<Int> {
  rows = test_db.rows("""
    select n from (select generate_series(1, 55295) union all select generate_series(57344, 1114111))
      as all_but_surrogates (n), chr(n) as c
    where {condition} order by n
    """)
  rows.map(row => row[0]?.to_int() else panic("it's a number"))
}

test "the database leaves out just the invisible characters, and knows each white space" {
  set_time_limit(5m)
  every_character = List.filled_by(0x110000, n => n).filter_map(n => Char.of(u32(n)))
  with_server(() => {
    expect characters_where("reading_of('a' || c || 'b') = 'ab'")
      == every_character.filter(c => unicode.is_default_ignorable(c)).map(c => Int(c))
    expect characters_where("reading_of('a' || c || 'b') = 'a b'")
      == every_character.filter(c => c.is_space()).map(c => Int(c))
  })
}

test "every letter still matches its lower case, with or without an accent" {
  set_time_limit(5m)
  with_server(() => {
    expect characters_where("""
      c <> lower(c) and exists (select from unnest(array['', '\u{301}', '\u{307}', '\u{323}']) mark
        where reading_of(c || mark) <> reading_of(lower(c) || mark))
      """)
      == []
  })
}

// ## The register, against the model of codes

table Register | list: Str                | records: Str {
  villages     | "/villages"              | "/villages"
  parcels      | "/villages/1/parcels"    | "/parcels"
  households   | "/villages/1/households" | "/households"
}

fn Register.body(self, code: Str) -> Text {
  if self == :parcels { survey(code, 10) } else { named(code) }
}

fn Register.add(self, code: Str) -> Reply { admin().post(@list, @body(code)) }

// These have twins, triplets, and codes with nothing to see. The last four are two pairs of twins
// by one migration, and all the same by a later one.
const old_codes: List<Text> = [
  "e",
  "E\u{200b}",
  "\u{feff}e",
  "\u{e9}",
  "e\u{301}",
  "\u{130}",
  "\u{200b}",
  "\u{200b}\u{200b}",
  "ς",
  "Σ",
  "σ\u{200b}",
  "ς\u{200b}",
]

// Saves the old codes with ids from 1. A second village has them too, which must make no
// difference.
fn Register.old_rows(self) -> List<Sql> {
  codes: Sql = "unnest({old_codes}::text[]) with ordinality as old (code, at)"
  two_villages: Sql = "insert into village (code, name) values ('east', 'east'), ('west', 'west')"
  in_each: Sql = "from village, {codes} order by village.id, at"
  match self {
    :villages => ["insert into village (code, name) select code, code from {codes} order by at"]
    :parcels => [
      two_villages,
      "insert into parcel (village, code, size) select id, old.code, 10 {in_each}",
    ]
    :households => [
      two_villages,
      "insert into household (village, code, name) select id, old.code, old.code {in_each}",
    ]
  }
}

// A record is chosen by its place in the list.
type CodeStep =
  | add(Spelling)
  | recode(u8, Spelling)
  | copy_code(u8, u8)
  | keep_code(u8)
  | remove(u8)

type CodeSteps = List<CodeStep> where it.size <= 20

// Gives the code to the record at that place, or to a new one.
fn give_code(edit model: Codes, register: Register, place: Size?, code: Str) {
  expect look_up(register.list, code) == model.same_as(code)
  if place is some(at) {
    id = model.records[at].0
    status = admin().put("{register.records}/{id}", register.body(code)).status()
    expect status == (model.refusal(id, code) else 204)
    if status == 204 { model.records[at] = (id, code) }
  } else {
    reply = register.add(code)
    expect reply.status() == (model.refusal(none, code) else 201)
    if reply.status() == 201 { model.records.push((reply.int_at("id"), code)) }
  }
}

fn expect_codes(register: Register, steps: [CodeStep]) {
  with_old_rows(register.old_rows(), () => {
    var model = Codes { records: List.filled_by(old_codes.size, at => (at + 1, old_codes[at])) }
    for step in steps {
      size = model.records.size
      match step {
        :add(pieces) => give_code(edit model, register, none, spell(pieces))
        _ if size == 0 => {}
        :recode(n, pieces) => give_code(edit model, register, Int(n) % size, spell(pieces))
        :copy_code(n, from) =>
          give_code(edit model, register, Int(n) % size, model.records[Int(from) % size].1)
        :keep_code(n) =>
          give_code(edit model, register, Int(n) % size, model.records[Int(n) % size].1)
        :remove(n) => {
          (id, _) = model.records.remove(Int(n) % size)
          expect admin().delete("{register.records}/{id}").status() == 204
        }
      }
    }

    expect ids_with(admin().get(register.list), "code") == model.records
  })
}

test "codes are found and refused as the model says" (register: Register, steps: CodeSteps) {
  set_time_limit(5m)
  expect_codes(register, steps)
}

test "every short spelling is found and refused as the model says" {
  set_time_limit(5m)
  pairs = Piece.all.flat_map(first => Piece.all.map(second => CodeStep.add([first, second])))
  expect_codes(each(Register.all), Piece.all.map(piece => CodeStep.add([piece])) + pairs)
}

test "an old twin may keep its code or take a free one, and can't go back" {
  steps = List.filled_by(old_codes.size, at => CodeStep.keep_code(u8(at))) + [
    :recode(1, [:e, :joiner]),  // Another spelling of the twins' code isn't free.
    :recode(0, [:e, :e]),
    :add([:e]),
    :recode(1, [:e, :e, :e]),
    :recode(1, [:e]),
    :recode(0, [:e, :e, :e]),
    :recode(2, [:e]),  // It's the last of the three, so the code is its own.
    :remove(2),
    :add([:e]),
    :recode(5, [:joiner]),
    :recode(5, [:acute]),
    :recode(5, [:zero_width]),
  ]

  expect_codes(each(Register.all), steps)
}

// The second is an old twin, and the sixth isn't.
test "a code goes to one of the additions and corrections that ask for it at once" {
  set_time_limit(5m)
  register = each(Register.all)
  with_old_rows(register.old_rows(), () => {
    replies = simulate(only: [], () => tasks.map_index(3, at => match at {
      0 => admin().post(register.list, register.body("\u{f1} 1"))
      1 => admin().put("{register.records}/2", register.body("N\u{303}  1"))
      else => admin().put("{register.records}/6", register.body("\u{d1}\u{a0}1\u{ad}"))
    }))

    expect replies.count(is_taken) == 2 and replies.count(reply => reply.status() < 300) == 1
    expect look_up(register.list, "\u{f1} 1").size == 1
  })
}

test "a twin that's leaving its code can't end up sharing it with a new record" {
  set_time_limit(5m)
  register = each(Register.all)
  with_old_rows(register.old_rows(), () => {
    expect admin().delete("{register.records}/4").status() == 204
    replies = simulate(only: [], () => tasks.map_index(3, at => match at {
      0 => admin().put("{register.records}/5", register.body("free"))
      1 => admin().put("{register.records}/5", register.body(old_codes[4]))
      else => admin().post(register.list, register.body("\u{c9}"))
    }))

    expect replies[0].status() == 204
    expect replies[1].status() == 204 or is_taken(replies[1])
    expect replies[2].status() == 201 or is_taken(replies[2])
    expect Codes { records: ids_with(admin().get(register.list), "code") }.same_as("\u{e9}").size
      <= 1
  })
}

// ## Small letters that share a capital

test "a final sigma, or a micro sign, doesn't let a record be registered twice" {
  register = each(Register.all)
  with_server(() => {
    _ = add_village("east")
    id = register.add("ΟΔΟΣ 1").int_at("id")
    for code in ["Οδος 1", "οδοσ 1"] {
      expect is_taken(register.add(code)) and look_up(register.list, code) == [(id, "ΟΔΟΣ 1")]
    }

    for code in ["Οδός 1", "\u{39c}1", "ilik", "ılık", "ss", "ß"] {
      expect register.add(code).status() == 201
    }

    expect is_taken(register.add("\u{b5}1"))
  })
}

test "of all small letters, the database reads alike just those that the model does" {
  set_time_limit(5m)
  small = List
    .filled_by(0x110000, n => n)
    .filter_map(n => Char.of(u32(n)))
    .filter(c => unicode.category(c).label == "Ll")

  // An iota that's written under a letter is a mark, though Unicode gives it a capital.
  codes = small.map(c => "{c}") + ["\u{3b1}\u{345}", "\u{3b1}\u{3b9}", "ss"]
  with_server(() => {
    rows = test_db.rows("""
      select code, reading_of(code) from unnest({codes}::text[]) with ordinality as given (code, at)
      order by at
      """)

    alike = rows.group_by(row => row[1]).map((_, same) => same.filter_map(row => row[0]))
    expected = codes.group_by(code => code_model.reading(code)).values()
    expect alike.filter(same => same.size > 1) == expected.filter(same => same.size > 1)
  })
}

test "parcels that were saved with either sigma are kept as twins" {
  old_rows: List<Sql> = [
    "insert into village (code, name) values ('east', 'east')",
    "insert into parcel (village, code, size) values (1, 'ΟΔΟΣ 1', 1000), (1, 'Οδος 1', 1000)",
    "insert into household (village, code, name) values (1, 'ann', 'ann'), (1, 'bo', 'bo')",
    "insert into account select id, 1, 1, now() from household",
    "insert into statement values (1, 1, 1000, 0), (2, 2, 1000, 0)",
  ]

  test_db.run(main, database.Migrations.steps[..13], inserts: old_rows, () => {
    twins: List<(Int, Text)> = [(1, "ΟΔΟΣ 1"), (2, "Οδος 1")]
    expect areas_in(village_totals(1)) == (2000, 0, 0)
    expect look_up(Register.parcels.list, "οδοσ 1") == twins
    for (id, code) in twins {
      expect admin().put("/parcels/{id}", survey(code, 900)).status() == 204
    }

    expect is_taken(Register.parcels.add("οδοσ 1"))
  })
}

// ## A village's tolerance

// The ruling and the stamp are as that service wrote them.
test "what was saved before there were tolerances has one of 0, and its rulings and stamps" {
  verdict: Text = `{"letting":{"landlord":1,"tenant":2,"lease":580,"sharecrop":0}}`
  grounds = `{"interviewed":[1,2],"figures":{"letting":{"landlord":1,"tenant":2,`
    + `"landlord_says":{"lease":560,"sharecrop":0},"tenant_says":{"lease":561,"sharecrop":0}}}}`
  old_rows: List<Sql> = [
    "insert into village (code, name) values ('east', 'east')",
    "insert into parcel (village, code, size) values (1, '1', 1000)",
    "insert into household (village, code, name) values (1, 'ann', 'ann'), (1, 'bo', 'bo')",
    "insert into account select id, 1, 1, now() from household",
    "insert into statement values (1, 1, 1000, 0), (2, 1, 0, 0)",
    "insert into deal values (1, 1, 'let_out', 2, 'lease', 560), (2, 1, 'taken_in', 1, 'lease', 561)",
    "insert into ruling values (1, 1, {verdict}::text::json, {grounds}::text::json, 'why', 1, now())",
    "insert into party values (1, 1, 1), (1, 1, 2)",
  ]

  test_db.run(main, database.Migrations.steps[..12], inserts: old_rows, () => {
    expect tolerances() == [0] and statuses_in(1) == ["standing"]
    expect village_totals(1).int_at("unresolved_without_rulings") == 561
    expect stamp_of(1) == "b78303409ebc197f3588232ea504c02e1034229016a2164c8252fdd1da53ddba"
  })
}

// ## All four reports, against the slow models
// The models number households from 0, and the server from 1.

data Field { is_west: Bool, size: SmallParcel, hearsay: Hearsay }
type Fields = List<Field> where it.size <= 3

// A parcel as the server numbers it, and as the model counts it.
data Entered { id: Int, village: Int, model: Model }

// An account has one deal at most for each household and terms.
fn as_entered(deals: [Deal]) -> List<Deal> {
  everyone().flat_map(who => Terms.all.filter_map(terms => {
    area = model.by_terms(deals, who)[Int(terms)]
    if area == 0 { none } else { Deal { household: who + 1, terms, area } }
  }))
}

// Leaves out the parcels that the household has nothing to say about.
fn account_of(who: Int, parcels: [Entered]) -> List<Entry> {
  parcels.filter_map(parcel => entry_of(parcel.id, parcel.model.own_words[who]))
}

fn entry_of(parcel: Int, said: Statement) -> Entry? {
  (taken_in, let_out) = (as_entered(said.taken_in), as_entered(said.let_out))
  entry = Entry { parcel, owned: said.owned, taken_in, let_out, idle: said.idle }
  if entry == Entry { parcel } { none } else { entry }
}

fn worked_in(parcels: [Entered], who: Int) -> List<Int> {
  [parcels.sum(each => each.model.cultivated(who)), parcels.sum(each => each.model.idle(who))]
}

fn areas_of(parcels: [Entered]) -> (Int, Int, Int) {
  cultivated = everyone().sum(who => worked_in(parcels, who)[0])
  idle = everyone().sum(who => worked_in(parcels, who)[1])
  (cultivated, idle, parcels.sum(parcel => parcel.model.size) - cultivated - idle)
}

fn expect_tracing(parcel: Entered) {
  (reply, model) = (admin().get("/parcels/{parcel.id}/tracing"), parcel.model)
  expect areas_in(reply) == areas_of([parcel])
  holders = rows_in(reply, "holders", ["household", "owned", "cultivated", "idle", "unresolved"])
  for who in everyone() {
    row = holders.first_where(holder => holder[0] == who + 1) else [who + 1, 0, 0, 0, 0]
    expect row[1..]
      == [model.owned(who), model.cultivated(who), model.idle(who), model.unresolved(who)]
  }

  expected = everyone().flat_map(from => everyone().filter_map(to => {
    if model.area(from, to) == 0 and model.ruling_on(from, to) is none { return none }
    shown = ShownLetting { ..shown_of(model, from, to), landlord: from + 1, tenant: to + 1 }
    (shown, model.passed(from, to))
  }))

  lettings = items_in(reply, "lettings").map(letting => {
    (json.decode<ShownLetting>(letting.body), letting.int_at("passed"))
  })

  expect lettings.sorted_by(((shown, _)) => (shown.landlord, shown.tenant)) == expected
}

fn expect_holding(who: Int, parcels: [Entered]) {
  reply = admin().get("/households/{who + 1}/holding")
  expect [reply.int_at("cultivated"), reply.int_at("idle")] == worked_in(parcels, who)
  mentioned = parcels.filter(parcel => {
    [parcel.model.own_words[who], parcel.model.said[who]].any(
      said => entry_of(parcel.id, said) is not none
    )
  })

  expect rows_in(reply, "parcels", ["parcel", "cultivated", "idle"])
    == mentioned.map(parcel => [parcel.id] + worked_in([parcel], who))
}

fn expect_totals(village: Int, parcels: [Entered]) {
  reply = village_totals(village)
  expect areas_in(reply) == areas_of(parcels)
  unruled = parcels.map(parcel => Entered {
    ..parcel,
    model: Model(parcel.model.size, parcel.model.own_words, parcel.model.tolerance),
  })

  expect reply.int_at("unresolved_without_rulings") == areas_of(unruled).2
  cultivators = everyone().filter(who => worked_in(parcels, who).sum() > 0)
  expect rows_in(reply, "cultivators", ["household.id", "cultivated", "idle"])
    == cultivators.map(who => [who + 1] + worked_in(parcels, who))
}

fn expect_visits(village: Int, parcels: [Entered], interviewed: [Int]) {
  var expected = List<(Text, Int)>()
  for parcel in parcels {
    problems = problems_for(parcel.model, interviewed, none)
    if not problems.is_empty() {
      expected.push(("parcel", area_held_up(parcel.model, none, problems)))
    }
  }

  for who in everyone() {
    problems = parcels.map(parcel => (parcel.model, problems_for(parcel.model, interviewed, who)))
    if problems.all(((_, own)) => own.is_empty()) { continue }
    expected.push(("h{who}", problems.sum(((model, own)) => area_held_up(model, who, own))))
  }

  expect return_visits(village)
    == expected.sorted_by(((_, area)) => -area).map(((whom, area)) => "{whom} {area}")
}

// Enters the accounts, beginning with `first`'s, and then reads every report.
fn expect_reports(fields: Fields, first: Who) {
  with_server(() => {
    villages = [add_village("east"), add_village("west")]
    for who in everyone() { expect add_household(villages[who % 2], "h{who}") == who + 1 }
    parcels = List.filled_by(fields.size, at => {
      Field { is_west, size, hearsay } = fields[at]
      village = villages[if is_west { 1 } else { 0 }]
      Entered {
        id: add_parcel(village, "{at}", size),
        village,
        model: Model(size, hearsay.statements()),
      }
    })

    // One who has nothing to say isn't interviewed, unless it's the first.
    interviewed = (everyone()[first..] + everyone()[..first]).filter(
      who => who == first or not account_of(who, parcels).is_empty()
    )
    for who in interviewed {
      expect enter(admin(), who + 1, account_of(who, parcels)).status() == 200
    }

    for parcel in parcels { expect_tracing(parcel) }
    for who in everyone() { expect_holding(who, parcels) }
    for village in villages {
      own = parcels.filter(parcel => parcel.village == village)
      expect_totals(village, own)
      expect_visits(village, own, interviewed)
    }
  })
}

test "every report matches the models, whoever is interviewed first" (fields: Fields, first: Who) {
  set_time_limit(5m)
  expect_reports(fields, first)
}

// Few generated cases fit in a run, so this one has many things in it at once.
test "every report matches the models for cut, disputed and circular lettings" {
  cut = Hearsay {
    remarks: [:owns(0, 6), :leases(0, 1, 5), :leases(0, 2, 3), :rests(1, 1), :rests(3, 2)],
    ring: [],
    absent: none,
  }

  held = Hearsay {
    remarks: [:owns(1, 4), :owns(3, 5), :lets(3, 4, :sharecrop, 2, :landlord), :leases(1, 0, 1)],
    ring: [(1, 6), (2, 1)],
    absent: 4,
  }

  fields: Fields = [
    Field { is_west: false, size: 7, hearsay: cut },
    Field { is_west: true, size: 9, hearsay: held },
    Field { is_west: false, size: 8, hearsay: held },
  ]

  expect_reports(fields, first: each(0, 4))
}

// ## Rulings over time, against the slow models

// Each household that's interviewed gives its part of one of two versions of the parcel, so that it
// often goes back to what it said before. A ruling is chosen by its place in the list.
type CensusStep =
  | interview(Who, is_second: Bool)
  | resize(is_second: Bool)
  | rule_owners(Who, List<Who>)
  | rule_lettings(List<(Who, Who, Figure, Figure)>)
  | withdraw(u8)
  | tolerate(Figure)

data Telling { size: SmallParcel, hearsay: Hearsay }
type CensusSteps = List<CensusStep> where it.size <= 16

fn as_numbered(verdict: Verdict) -> Verdict {
  match verdict {
    :owners(shares) => owning(shares.map(share => (share.household + 1, share.area)))
    :letting(ruled) =>
      :letting(RuledLetting { ..ruled, landlord: ruled.landlord + 1, tenant: ruled.tenant + 1 })
  }
}

fn rule_in_both(edit docket: Docket, field: Int, case: Case) {
  ruled = case.verdicts()
  if ruled.is_empty() { return }
  ids = List.filled_by(ruled.size, at => docket.entries.size + at + 1)
  numbered = ruled.map(as_numbered)
  unseen = docket.unseen(ruled).map(who => who + 1)
  for who in unseen {
    others = unseen.filter(other => other != who)
    expect unseen_in(rule_on(field, stamp_of(field), numbered, heard: others)) == who
  }

  expect rule(field, numbered, heard: unseen) == ids
  for verdict in ruled { docket.rule(verdict) }
}

fn expect_census(first: Telling, second: Telling, steps: [CensusStep]) {
  with_server(() => {
    village = add_village("east")
    for who in everyone() { expect add_household(village, "h{who}") == who + 1 }
    field = add_parcel(village, "1", first.size)
    var docket = Docket { now: Scene { size: first.size, said: Model(first.size, []).said } }
    var tolerance = 0
    for step in steps {
      blank = Case { size: docket.now.size, hearsay: first.hearsay }
      match step {
        :interview(who, is_second) => {
          version = if is_second { second } else { first }
          docket.now.said[who] = Model(version.size, version.hearsay.statements()).said[who]
          docket.now.interviewed.push_unique(who)
          say(who + 1, [docket.now.said[who]].filter_map(said => entry_of(field, said)))
        }
        :resize(is_second) => {
          docket.now.size = if is_second { second.size } else { first.size }
          expect admin().put("/parcels/{field}", survey("1", docket.now.size)).status() == 204
        }
        :rule_owners(owner, others) =>
          rule_in_both(edit docket, field, Case { ..blank, owners: others + [owner] })
        :rule_lettings(lettings) => rule_in_both(edit docket, field, Case { ..blank, lettings })
        :tolerate(figure) => {
          tolerance = figure
          set_tolerance(village, tolerance)
        }
        :withdraw(_) if docket.entries.is_empty() => {}
        :withdraw(n) => {
          at = Int(n) % docket.entries.size
          expect withdraw(at + 1).status() == if docket.withdraw(at) { 204 } else { 409 }
        }
      }

      expect statuses_in(village) == docket.entries.map(entry => docket.status(entry))
    }

    Scene { size, said, interviewed } = docket.now
    parcel = Entered {
      id: field,
      village,
      model: Model.ruled(size, said, docket.standing(), interviewed, tolerance),
    }

    expect_tracing(parcel)
    for who in everyone() { expect_holding(who, [parcel]) }
    expect_totals(village, [parcel])
    expect_visits(village, [parcel], interviewed)
  })
}

test "rulings stand as the model says, and every report follows them" (
  first: Telling,
  second: Telling,
  steps: CensusSteps,
) {
  set_time_limit(5m)
  expect_census(first, second, steps)
}

// Few generated cases fit in a run, so this stops a busy census after each of its steps.
test "rulings on rings and absent households stand as the model says" {
  set_time_limit(5m)
  first = Hearsay {
    remarks: [:owns(0, 6), :leases(0, 1, 5), :lets(1, 2, :sharecrop, 2, :tenant), :rests(1, 1)],
    ring: [],
    absent: none,
  }

  second = Hearsay { ..first, remarks: [:owns(1, 2), :leases(0, 1, 4)], ring: [(1, 6), (2, 1)] }
  steps: CensusSteps = [
    :interview(1, false),
    :interview(2, false),
    :rule_owners(0, [3, 0]),
    :rule_lettings([(0, 1, 3, 1), (1, 2, 0, 0), (3, 4, 1, 0), (4, 2, 0, 4), (2, 3, 0, 0)]),
    :interview(1, true),
    :interview(1, false),
    :rule_lettings([(1, 0, 4, 4), (0, 1, 4, 4)]),
    :resize(true),
    :withdraw(6),
    :resize(false),
    :interview(4, false),
    :withdraw(1),
    :interview(0, false),
  ]

  expect_census(
    Telling { size: 7, hearsay: first },
    Telling { size: 9, hearsay: second },
    steps[..each(3..=steps.size)],
  )
}

test "households that have no land are heard before they're ruled on, as the model says" {
  hearsay = Hearsay {
    remarks: [:owns(0, 6), :lets(0, 1, :lease, 2, :landlord)],
    ring: [],
    absent: none,
  }

  telling = Telling { size: 6, hearsay }
  expect_census(
    telling,
    telling,
    everyone()[..4].map(who => CensusStep.interview(who, false)) + [
      :rule_lettings([(1, 2, 1, 0), (3, 4, 0, 0)]),
      :rule_owners(3, [2]),
      :withdraw(2),
      :interview(4, false),
      :rule_owners(4, [3, 2]),
    ],
  )
}

test "every report follows the models as tolerances and rulings come and go" {
  set_time_limit(5m)
  pieces: Pieces = [
    Journey { owner: 0, tenants: [1, 2], is_idle: false },
    Journey { owner: 0, tenants: [1, 3, 4], is_idle: true },
  ]

  case =
    Rounded { pieces, tellers: [:tenant, :both, :tenant, :landlord, :tenant], tolerance: 0 }.case()
  telling = Telling { size: case.size, hearsay: case.hearsay }
  steps: CensusSteps = everyone().map(who => CensusStep.interview(who, false)) + [
    :tolerate(1),
    :tolerate(2),
    :rule_owners(0, []),
    :rule_lettings([(1, 2, 1, 0)]),
    :rule_lettings([(0, 1, 4, 1)]),
    :withdraw(2),
    :tolerate(0),
  ]

  expect_census(telling, telling, steps[..each(6..=steps.size)])
}

// ## Older builds

type BeforeRulings {}
BeforeRulings is Schema { steps = database.Migrations.steps[..11] }

type BeforeTolerances {}
BeforeTolerances is Schema { steps = database.Migrations.steps[..12] }

type WithTolerances {}
WithTolerances is Schema { steps = database.Migrations.steps[..13] }

// Whether a build that has just these migrations would start on the scene's database.
fn would_start<Build: Schema>() -> Bool {
  var opened = test_db.of_scene()
  with db.Pool = db.new_pool() {
    opened.migrate<Build>() catch _ { return false }
  }

  true
}

test "builds from before tolerances won't start on a database that this one has opened" {
  // The database is new, or was saved by the first build that had tolerances.
  test_db.run(main, database.Migrations.steps[..each(0, 13)], () => {
    site = set_up_rounding()
    before = village_totals(site.village).body
    kill()
    expect not would_start<BeforeTolerances>()
    expect not would_start<BeforeRulings>()
    expect would_start<WithTolerances>()
    start([])
    expect village_totals(site.village).body == before
  })
}

fn saved_columns() -> List<List<Text?>> {
  test_db.rows("""
    select table_name, column_name from information_schema.columns
    where table_schema = current_schema() order by 1, 2
    """)
}

// A build would report as if such a column weren't there, so a migration that adds one has to
// block.
test "any build that lacks one of today's columns also lacks a migration that blocks it" {
  set_time_limit(5m)
  steps = database.Migrations.steps
  test_db.run(main, steps[..each(1..=steps.size)], autostart: false, () => {
    (columns, known) = (saved_columns(), test_db.rows("select name from st_step"))
    start([])
    expect becomes_true(1m, () => anonymous().get("/healthz").end is :status(200))
    blocking = test_db.rows("select name from st_step where blocks_rollback")
    expect saved_columns() == columns or not blocking.all(name => known.has(name))
  })
}
