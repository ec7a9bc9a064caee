// Data that older builds saved, and those builds on today's database.
import sql { Sql }
import server/db { Schema, Step }
import server/scenarios { anonymous, becomes_true, kill, start }
import server/test_db
import /src/database
import /src/examples { leasing }
import /src/main { with_saved_data }
import ./helpers {
  admin, areas_in, before_capitals, before_rulings, before_tolerances, before_twins, is_taken,
  look_up, rule_on, set_up_rounding, stamp_of, statuses_in, survey, tolerances, tracing_of,
  village_totals, village_visits, with_capitals,
}

with main

// ## Older data

test "twins that were already saved are kept, and no more can be made" {
  old_rows: [Sql; 2] = [
    "insert into village (code, name) values ('east', 'east')",
    "insert into parcel (village, code, size) values (1, '5', 1000), (1, '5\u{200b}', 1000)",
  ]

  with_saved_data(before_twins, old_rows, () => {
    parcels = "/villages/1/parcels"
    expect village_totals(1).int_at("size") == 2000
    expect look_up(parcels, "5") == [(1, "5"), (2, "5\u{200b}")]
    expect is_taken(admin().post(parcels, survey("\u{feff}5", 1000)))

    expect admin().put("/parcels/2", survey("5\u{200b}", 900)).status() == 204
    expect admin().delete("/parcels/1").status() == 204
    expect village_totals(1).int_at("size") == 900
    expect is_taken(admin().post(parcels, survey("5", 1000)))
  })
}

test "parcels that were saved with either sigma are kept as twins" {
  old_rows: List<Sql> = [
    "insert into village (code, name) values ('east', 'east')",
    "insert into parcel (village, code, size) values (1, 'ΟΔΟΣ 1', 1000), (1, 'Οδος 1', 1000)",
    "insert into household (village, code, name) values (1, 'ann', 'ann'), (1, 'bo', 'bo')",
    "insert into account select id, 1, 1, now() from household",
    "insert into statement values (1, 1, 1000, 0), (2, 2, 1000, 0)",
  ]

  with_saved_data(before_capitals, old_rows, () => {
    twins: List<(Int, Text)> = [(1, "ΟΔΟΣ 1"), (2, "Οδος 1")]
    expect areas_in(village_totals(1)) == (2000, 0, 0)
    expect look_up("/villages/1/parcels", "οδοσ 1") == twins
    for (id, code) in twins {
      expect admin().put("/parcels/{id}", survey(code, 900)).status() == 204
    }

    expect is_taken(admin().post("/villages/1/parcels", survey("οδοσ 1", 10)))
  })
}

// The ruling and the stamp are as that service wrote them.
test "what was saved before there were tolerances has one of 0, and its rulings and stamps" {
  verdict: Text = `{"letting":{"landlord":1,"tenant":2,"lease":580,"sharecrop":0}}`
  grounds = `{"interviewed":[1,2],"figures":{"letting":{"landlord":1,"tenant":2,`
    + `"landlord_says":{"lease":560,"sharecrop":0},"tenant_says":{"lease":561,"sharecrop":0}}}}`
  old_rows: List<Sql> = [
    "insert into village (code, name) values ('east', 'east')",
    "insert into parcel (village, code, size) values (1, '1', 1000)",
    "insert into household (village, code, name) values (1, 'ann', 'ann'), (1, 'bo', 'bo')",
    "insert into account select id, 1, 1, now() from household",
    "insert into statement values (1, 1, 1000, 0), (2, 1, 0, 0)",
    "insert into deal values (1, 1, 'let_out', 2, 'lease', 560), (2, 1, 'taken_in', 1, 'lease', 561)",
    "insert into ruling values (1, 1, {verdict}::text::json, {grounds}::text::json, 'why', 1, now())",
    "insert into party values (1, 1, 1), (1, 1, 2)",
  ]

  with_saved_data(before_tolerances, old_rows, () => {
    expect tolerances() == [0] and statuses_in(1) == ["standing"]
    expect village_totals(1).int_at("unresolved_without_rulings") == 561
    expect stamp_of(1) == "b78303409ebc197f3588232ea504c02e1034229016a2164c8252fdd1da53ddba"
  })
}

// Ann hasn't been interviewed. She's ruled to own the field, and to lease 700 to Bo and 500 to Cy,
// as they say. The tolerance is 50. The rows, and the replies below, are from a real build.
fn ruled_field() -> List<Sql> {
  verdicts: List<Text> = [
    `{"owners":[{"household":1,"area":1000}]}`,
    `{"letting":{"landlord":1,"tenant":2,"lease":700,"sharecrop":0}}`,
    `{"letting":{"landlord":1,"tenant":3,"lease":500,"sharecrop":0}}`,
  ]

  grounds: List<Text> = [
    `{"interviewed":[],"figures":{"ownership":[1000,[]]}}`,
    `{"interviewed":[2],"figures":{"letting":{"landlord":1,"tenant":2,`
      + `"landlord_says":{"lease":0,"sharecrop":0},"tenant_says":{"lease":700,"sharecrop":0}}}}`,
    `{"interviewed":[3],"figures":{"letting":{"landlord":1,"tenant":3,`
      + `"landlord_says":{"lease":0,"sharecrop":0},"tenant_says":{"lease":500,"sharecrop":0}}}}`,
  ]

  [
    "insert into village (code, name, tolerance) values ('east', 'east', 50)",
    "insert into parcel (village, code, size) values (1, '1', 1000)",
    "insert into household (village, code, name) select 1, n, n from unnest(array['ann', 'bo', 'cy']) n",
    "insert into account values (2, 1, 1, now()), (3, 1, 1, now())",
    "insert into statement values (2, 1, 0, 0), (3, 1, 0, 0)",
    "insert into deal values (2, 1, 'taken_in', 1, 'lease', 700), (3, 1, 'taken_in', 1, 'lease', 500)",
    """
      insert into ruling (parcel, verdict, grounds, reason, ruled_by, ruled_at)
      select 1, verdict::json, grounds::json, 'why', 1, '2027-01-09T14:01:22.848229Z'
      from unnest({verdicts}::text[], {grounds}::text[]) as saved (verdict, grounds)
      """,
    "insert into party values (1, 1, 1), (2, 1, 1), (2, 1, 2), (3, 1, 1), (3, 1, 3)",
  ]
}

test "saved rulings and a saved tolerance give the same reports, and their stamp is still good" {
  stamp = "c860f31895a617f7588e8a581111c0f2013f4e612f85c4bf3451cb9cbdda7337"
  village = `{"village":{"id":1,"code":"east","name":"east","tolerance":50},`
  ann = `{"household":{"id":1,"village":1,"code":"ann","name":"ann"},`
  bo = `{"household":{"id":2,"village":1,"code":"bo","name":"bo"},`
  cy = `{"household":{"id":3,"village":1,"code":"cy","name":"cy"},`
  problems = `"problems":[{"kind":"overdrawn","household":1,"holds":1000,"lets_out":1200,"idle":0}]`
  ruled =
    `"reason":"why","ruled_by":1,"ruled_at":"2027-01-09T14:01:22.848229Z","status":"standing"}`

  with_saved_data(with_capitals, ruled_field(), () => {
    expect village_totals(1).body
      == village
        + `"size":1000,"cultivated":800,"idle":0,"unresolved":200,"unresolved_without_rulings":1000,`
        + `"cultivators":[`
        + bo
        + `"cultivated":500,"idle":0},`
        + cy
        + `"cultivated":300,"idle":0}]}`

    expect village_visits(1).body
      == village
        + `"visits":[`
        + ann
        + `"area":200,"parcels":[{"parcel":1,"area":200,`
        + problems
        + `}]}]}`

    expect tracing_of(1).body
      == `{"parcel":{"id":1,"village":1,"code":"1","size":1000},`
        + `"cultivated":800,"idle":0,"unresolved":200,"holders":[`
        + `{"household":1,"owned":1000,"cultivated":0,"idle":0,"unresolved":200},`
        + `{"household":2,"owned":0,"cultivated":500,"idle":0,"unresolved":0},`
        + `{"household":3,"owned":0,"cultivated":300,"idle":0,"unresolved":0}],"lettings":[`
        + `{"landlord":1,"tenant":2,"landlord_says":{"lease":0,"sharecrop":0},`
        + `"tenant_says":{"lease":700,"sharecrop":0},"ruled":{"lease":700,"sharecrop":0},"passed":500},`
        + `{"landlord":1,"tenant":3,"landlord_says":{"lease":0,"sharecrop":0},`
        + `"tenant_says":{"lease":500,"sharecrop":0},"ruled":{"lease":500,"sharecrop":0},"passed":300}],`
        + problems
        + `,"rulings":[1,2,3],"stamp":"`
        + stamp
        + `"}`

    for at, (household, area) in [(ann, 0), (bo, 500), (cy, 300)] {
      areas = `"cultivated":` + "{area}" + `,"idle":0`
      expect admin().get("/households/{at + 1}/holding").body
        == household + areas + `,"parcels":[{"parcel":1,` + areas + `}]}`
    }

    expect admin().get("/villages/1/rulings").body
      == `{"items":[{"id":1,"parcel":1,"owners":[{"household":1,"area":1000}],`
        + ruled
        + `,{"id":2,"parcel":1,"letting":{"landlord":1,"tenant":2,"lease":700,"sharecrop":0},`
        + ruled
        + `,{"id":3,"parcel":1,"letting":{"landlord":1,"tenant":3,"lease":500,"sharecrop":0},`
        + ruled
        + `]}`

    expect rule_on(1, stamp, [leasing(1, 2, 500)]).status() == 201
  })
}

// ## Older builds

type BeforeRulings {}
BeforeRulings is Schema { steps = before_rulings }

type BeforeTolerances {}
BeforeTolerances is Schema { steps = before_tolerances }

type BeforeCapitals {}
BeforeCapitals is Schema { steps = before_capitals }

// Whether a build that has just these migrations would start on the scene's database.
fn would_start<Build: Schema>() -> Bool {
  var opened = test_db.of_scene()
  with db.Pool = db.new_pool() {
    opened.migrate<Build>() catch _ { return false }
  }

  true
}

test "builds from before tolerances won't start on a database that this one has opened" {
  // The database is new, or was saved by the first build that had tolerances.
  build: List<Step> = if each(true, false) { [] } else { before_capitals }
  with_saved_data(build, () => {
    site = set_up_rounding()
    before = village_totals(site.village).body
    kill()
    expect not would_start<BeforeTolerances>()
    expect not would_start<BeforeRulings>()
    expect would_start<BeforeCapitals>()
    start([])
    expect village_totals(site.village).body == before
  })
}

fn saved_columns() -> List<List<Text?>> {
  test_db.rows("""
    select table_name, column_name from information_schema.columns
    where table_schema = current_schema() order by 1, 2
    """)
}

// A build would report as if such a column weren't there, so a migration that adds one has to
// block.
test "any build that lacks one of today's columns also lacks a migration that blocks it" {
  set_time_limit(5m)
  steps = database.Migrations.steps
  with_saved_data(steps[..each(1..=steps.size)], autostart: false, () => {
    (columns, known) = (saved_columns(), test_db.rows("select name from st_step"))
    start([])
    expect becomes_true(1m, () => anonymous().get("/healthz").end is :status(200))
    blocking = test_db.rows("select name from st_step where blocks_rollback")
    expect saved_columns() == columns or not blocking.all(name => known.has(name))
  })
}
