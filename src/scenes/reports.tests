// The four reports, from the accounts alone.
import tasks
import /src/accounts { Entry }
import /src/examples { lease, sharecrop }
import /src/land
import /src/main { with_server }
import ./helpers {
  Site, add_household, add_parcel, add_village, admin, areas_in, asked_about, cultivators_of, enter,
  return_visits, say, set_up_site, survey, village_totals,
}

with main

// Ann owns the field and leases 600 to Bo, who leaves 50 idle and gives 200 to Cy to sharecrop.
// Cy says that it's `cy_says`.
fn enter_chain(site: Site, cy_says: land.PositiveArea) {
  Site { field, ann, bo, cy, eve, .. } = site
  _ = enter(eve, cy, [Entry { parcel: field, taken_in: [sharecrop(bo, cy_says)] }])
  _ = enter(eve, bo, [
    Entry { parcel: field, taken_in: [lease(ann, 600)], let_out: [sharecrop(cy, 200)], idle: 50 },
  ])
  _ = enter(eve, ann, [Entry { parcel: field, owned: 1000, let_out: [lease(bo, 600)] }])
}

// ## Totals

test "village totals count a field once, and follow a corrected account" {
  with_server(() => {
    site = set_up_site()
    expect areas_in(village_totals(site.village)) == (0, 0, 1000)
    enter_chain(site, cy_says: 250)
    expect areas_in(village_totals(site.village)) == (700, 50, 250)

    corrected = Entry { parcel: site.field, taken_in: [sharecrop(site.bo, 200)] }
    _ = enter(site.eve, site.cy, [corrected], replaces: 1)
    totals = village_totals(site.village)
    expect totals.int_at("size") == 1000 and areas_in(totals) == (950, 50, 0)
    expect totals.int_at("cultivators.size") == 3
    for at, (name, cultivated, idle) in [("ann", 400, 0), ("bo", 350, 50), ("cy", 200, 0)] {
      expect totals.text_at("cultivators.{at}.household.name") == name
      expect totals.int_at("cultivators.{at}.cultivated") == cultivated
      expect totals.int_at("cultivators.{at}.idle") == idle
    }

    expect site.eve.get("/villages/{site.village}/totals").status() == 403
    expect village_totals(99).status() == 404
  })
}

test "land counts in the village where it lies" {
  with_server(() => {
    Site { village, field, eve, .. } = set_up_site()
    west = add_village("west")
    _ = enter(eve, add_household(west, "dee"), [Entry { parcel: field, owned: 1000 }])
    expect village_totals(village).int_at("cultivators.0.household.village") == west
    expect areas_in(village_totals(west)) == (0, 0, 0)
  })
}

test "totals never see half of an account" {
  set_time_limit(5m)
  with_server(() => {
    Site { village, field, ann, bo, eve, .. } = set_up_site()
    _ = enter(eve, ann, [Entry { parcel: field, owned: 1000, let_out: [lease(bo, 600)] }])
    corrected = Entry { parcel: field, owned: 900, let_out: [lease(bo, 100)] }
    replies = simulate(only: [], () => tasks.map_index(3, at => {
      if at == 0 { enter(eve, ann, [corrected], replaces: 1) } else { village_totals(village) }
    }))

    for totals in replies[1..] { expect areas_in(totals) is (400, 0, 600) | (800, 0, 200) }
  })
}

// ## Return visits

test "return visits come largest first, and go once they're settled" {
  with_server(() => {
    site = set_up_site()
    Site { village, field, bo, cy, eve, .. } = site
    (garden, dee) = (add_parcel(village, "2", 300), add_household(add_village("west"), "dee"))
    enter_chain(site, cy_says: 250)
    expect return_visits(village) == ["parcel 300", "bo 250", "cy 250"]
    expect admin().get("/villages/{village}/visits").json_at("visits.1.parcels")
      == `[{"parcel":1,"area":250,"problems":[{"kind":"disputed","landlord":2,"tenant":3,`
        + `"landlord_says":{"lease":0,"sharecrop":200},"tenant_says":{"lease":0,"sharecrop":250}}]}]`

    // Cy puts the sharecrop right, and names a tenant who hasn't been interviewed.
    _ = enter(
      eve,
      cy,
      parcels: [
        Entry { parcel: field, taken_in: [sharecrop(bo, 200)] },
        Entry { parcel: garden, owned: 300, let_out: [lease(dee, 120)] },
      ],
      replaces: 1,
    )
    expect return_visits(village) == ["dee 120"]

    // Dee says that she has no land, so now it's one word against another.
    _ = enter(eve, dee, [])
    expect return_visits(village) == ["cy 120", "dee 120"]

    _ = enter(eve, dee, [Entry { parcel: garden, taken_in: [lease(cy, 120)] }], replaces: 1)
    expect return_visits(village).is_empty()
    expect eve.get("/villages/{village}/visits").status() == 403
  })
}

test "an owner who may have slipped is visited, though a dispute below it lacks a little land" {
  with_server(() => {
    Site { village, field, ann, bo, cy, .. } = set_up_site()
    say(ann, [Entry { parcel: field, owned: 100, let_out: [lease(bo, 100)] }])
    say(bo, [Entry { parcel: field, taken_in: [lease(ann, 100)], let_out: [lease(cy, 100)] }])
    say(cy, [Entry { parcel: field, taken_in: [lease(bo, 101)] }])
    expect areas_in(village_totals(village)) == (0, 0, 1000)
    expect return_visits(village) == ["bo 1000", "cy 1000", "ann 900"]
    expect asked_about(village, 2) == ["unclaimed"]
  })
}

test "the owners are spared a visit only if landlords with no source lack all that's unclaimed" {
  with_server(() => {
    Site { village, field, ann, bo, cy, .. } = set_up_site()
    (zed, yan) = (add_household(village, "zed"), add_household(village, "yan"))
    say(bo, [Entry { parcel: field, taken_in: [lease(zed, 50)] }])
    expect return_visits(village) == ["zed 1000"]

    say(ann, [Entry { parcel: field, owned: 100 }])
    say(bo, [Entry { parcel: field, taken_in: [lease(zed, 899)] }])
    expect areas_in(village_totals(village)) == (100, 0, 900)
    expect return_visits(village) == ["ann 900", "zed 900"]

    say(bo, [Entry { parcel: field, taken_in: [lease(zed, 900)] }])
    expect return_visits(village) == ["zed 900"]

    say(bo, [Entry { parcel: field, taken_in: [lease(zed, 500)] }])
    say(cy, [Entry { parcel: field, taken_in: [lease(yan, 400)] }])
    expect return_visits(village) == ["zed 900", "yan 900"]
  })
}

test "rival owners are visited about the overclaim alone, and for what it cuts from tenants" {
  with_server(() => {
    Site { village, field, ann, bo, cy, .. } = set_up_site()
    (dee, ed) = (add_household(village, "dee"), add_household(village, "ed"))
    say(ann, [Entry { parcel: field, owned: 700, let_out: [lease(dee, 350), lease(ed, 350)] }])
    say(bo, [Entry { parcel: field, owned: 400 }])
    say(cy, [Entry { parcel: field, owned: 30 }])
    for who in [dee, ed] {
      say(who, [Entry { parcel: field, taken_in: [lease(ann, 350)] }])
    }

    expect areas_in(village_totals(village)) == (710, 0, 290)
    expect cultivators_of(village) == [[bo, 270], [dee, 220], [ed, 220]]
    expect return_visits(village) == ["ann 290", "bo 290", "cy 150"]
    for place in 0..3 { expect asked_about(village, place) == ["overclaimed"] }
  })
}

test "a ring that doesn't add up holds all its land, and both households are visited for it" {
  with_server(() => {
    Site { village, field, bo, cy, .. } = set_up_site()
    _ = admin().put("/parcels/{field}", survey("1", 550))
    say(bo, [
      Entry { parcel: field, owned: 550, taken_in: [lease(cy, 20)], let_out: [lease(cy, 600)] },
    ])
    say(cy, [Entry { parcel: field, taken_in: [lease(bo, 600)], let_out: [lease(bo, 20)] }])

    expect areas_in(village_totals(village)) == (0, 0, 550)
    expect return_visits(village) == ["bo 550", "cy 550"]
    expect asked_about(village, 0) == ["circular", "circular", "overdrawn"]
    expect asked_about(village, 1) == ["circular", "circular"]
  })
}

test "an owner's word stands against a landlord with no source, who is visited for no land" {
  with_server(() => {
    Site { village, field, ann, bo, cy, .. } = set_up_site()
    say(ann, [Entry { parcel: field, owned: 1000 }])
    say(bo, [Entry { parcel: field, let_out: [lease(cy, 500)] }])
    say(cy, [Entry { parcel: field, taken_in: [lease(bo, 500)] }])

    expect areas_in(village_totals(village)) == (1000, 0, 0)
    expect cultivators_of(village) == [[ann, 1000]]
    expect return_visits(village) == ["bo 0"] and asked_about(village, 0) == ["overdrawn"]
  })
}

// ## Tracings and holdings

test "a parcel's tracing shows how far each letting got" {
  with_server(() => {
    site = set_up_site()
    enter_chain(site, cy_says: 250)
    traced = admin().get("/parcels/{site.field}/tracing")
    expect areas_in(traced) == (700, 50, 250)
    expect traced.json_at("holders")
      == `[{"household":1,"owned":1000,"cultivated":400,"idle":0,"unresolved":0},`
        + `{"household":2,"owned":0,"cultivated":300,"idle":50,"unresolved":250},`
        + `{"household":3,"owned":0,"cultivated":0,"idle":0,"unresolved":0}]`

    expect traced.int_at("lettings.0.passed") == 600 and traced.int_at("lettings.1.passed") == 0
    expect traced.int_at("problems.size") == 1 and traced.text_at("problems.0.kind") == "disputed"
    expect site.eve.get("/parcels/{site.field}/tracing").status() == 403
    expect admin().get("/parcels/99/tracing").status() == 404

    // A new survey finds the parcel a little larger.
    _ = admin().put("/parcels/{site.field}", survey("1", 1010))
    expect areas_in(admin().get("/parcels/{site.field}/tracing")) == (700, 50, 260)
  })
}

test "a household's holding has its land in every village" {
  with_server(() => {
    Site { field, ann, bo, cy, eve, .. } = set_up_site()
    far = add_parcel(add_village("west"), "1", 70)
    _ = enter(eve, ann, [Entry { parcel: field, owned: 1000, let_out: [lease(bo, 600)] }])
    _ = enter(eve, bo, [
      Entry { parcel: field, taken_in: [lease(ann, 600)] },
      Entry { parcel: far, owned: 70, idle: 20 },
    ])

    holding = admin().get("/households/{bo}/holding")
    expect holding.int_at("cultivated") == 650 and holding.int_at("idle") == 20
    expect holding.json_at("parcels")
      == `[{"parcel":1,"cultivated":600,"idle":0},{"parcel":2,"cultivated":50,"idle":20}]`

    expect admin().get("/households/{cy}/holding").int_at("cultivated") == 0
    expect eve.get("/households/{bo}/holding").status() == 403
    expect admin().get("/households/99/holding").status() == 404
  })
}
