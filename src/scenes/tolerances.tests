// A village's tolerance.
import tasks
import /src/accounts { Entry }
import /src/examples { lease, leasing, sharecrop }
import /src/main { with_server }
import ./helpers {
  Site, add_household, add_parcel, add_user, add_village, admin, anns_rounded_field, areas_in,
  asked_about, bos_field, cultivators_of, is_stale, named, problem_kinds, return_visits, rows_in,
  rule, rule_on, say, set_tolerance, set_up_rounding, set_up_site, stamp_of, statuses_in,
  tolerances, tolerating, tracing_of, village_totals,
}

with main

// ## Setting it

test "a tolerance is from 0 to 1000, and stays until a supervisor gives another" {
  with_server(() => {
    (east, eve) = (add_village("east"), add_user("eve", "enumerator"))
    for value in ["-1", "1001", "1.5", `"50"`, "null", "true"] {
      expect admin().post("/villages", tolerating("west", value)).status() == 400
      expect admin().put("/villages/{east}", tolerating("east", value)).status() == 400
    }

    expect admin().post("/villages", tolerating("west", "1000")).status() == 201
    expect tolerances() == [0, 1000]
    set_tolerance(east, 1000)
    expect admin().put("/villages/{east}", `{"code":"east","name":"Eastfield"}`).status() == 204
    expect eve.put("/villages/{east}", tolerating("east", "5")).status() == 403

    shown = `{"id":1,"code":"east","name":"Eastfield","tolerance":1000}`
    expect eve.get("/villages").json_at("items.0") == shown
    for report in ["totals", "visits"] {
      expect admin().get("/villages/{east}/{report}").json_at("village") == shown
    }

    set_tolerance(east, 0)
    expect tolerances() == [0, 1000]
    expect eve.post("/villages/{east}/households", tolerating("ann", "5")).status() == 400
  })
}

test "renaming a village doesn't undo a tolerance that's set at the same moment" {
  set_time_limit(5m)
  with_server(() => {
    path = "/villages/{add_village("east")}"
    bodies = [named("west"), tolerating("east", "50")]
    statuses =
      simulate(only: [], () => tasks.map_index(2, at => { admin().put(path, bodies[at]).status() }))

    expect statuses == [204, 204] and tolerances() == [50]
  })
}

// ## Counting with it

fn is_untroubled(site: Site) -> Bool {
  problem_kinds(site.field).is_empty() and return_visits(site.village).is_empty()
}

test "a tolerance settles a small difference at once, and changes neither account" {
  with_server(() => {
    site = set_up_rounding(tolerance: 0)
    Site { village, field, ann, bo, .. } = site
    accounts = [ann, bo].map(who => admin().get("/households/{who}/account").body)
    seen = stamp_of(field)
    expect areas_in(village_totals(village)) == (300, 100, 600)

    set_tolerance(village, 50)
    expect areas_in(village_totals(village)) == (900, 100, 0) and is_untroubled(site)
    expect cultivators_of(village) == [[ann, 340], [bo, 560]]
    expect village_totals(village).int_at("unresolved_without_rulings") == 0
    expect tracing_of(field).json_at("lettings")
      == `[{"landlord":1,"tenant":2,"landlord_says":{"lease":560,"sharecrop":0},`
        + `"tenant_says":{"lease":600,"sharecrop":0},"within_tolerance":true,"passed":560}]`
    expect stamp_of(field) != seen and is_stale(rule_on(field, seen, [leasing(ann, bo, 580)]))
    expect [ann, bo].map(who => admin().get("/households/{who}/account").body) == accounts

    set_tolerance(village, 0)
    expect areas_in(village_totals(village)) == (300, 100, 600)
  })
}

test "a tenant may differ by the tolerance either way, but no more, and not on the terms" {
  with_server(() => {
    site = set_up_rounding()
    Site { village, field, ann, bo, .. } = site
    for area in [510, 610, 560] {
      say(bo, [bos_field(site, area)])
      expect cultivators_of(village) == [[ann, 340], [bo, 560]] and is_untroubled(site)
      expect tracing_of(field).contains("within_tolerance") == (area != 560)
    }

    for (deal, areas) in [
      (lease(ann, 509), (340, 100, 560)),
      (lease(ann, 611), (289, 100, 611)),
      (sharecrop(ann, 560), (340, 100, 560)),
    ] {
      say(bo, [Entry { parcel: field, taken_in: [deal] }])
      expect problem_kinds(field) == ["disputed"] and areas_in(village_totals(village)) == areas
      expect not tracing_of(field).contains("tolera")
    }
  })
}

test "the tolerance is for each of the terms, and not for one side's word or a claim to own" {
  with_server(() => {
    Site { village, field, ann, bo, .. } = set_up_rounding()
    say(ann, [Entry { parcel: field, owned: 1000, let_out: [lease(bo, 300), sharecrop(bo, 200)] }])
    say(bo, [Entry { parcel: field, taken_in: [lease(ann, 340), sharecrop(ann, 240)] }])
    expect cultivators_of(village) == [[ann, 500], [bo, 500]]

    say(ann, [Entry { parcel: field, owned: 1000, let_out: [lease(bo, 30)] }])
    say(bo, [])
    expect problem_kinds(field) == ["disputed"]
    expect areas_in(village_totals(village)) == (970, 0, 30)

    say(ann, [Entry { parcel: field, owned: 980 }])
    expect problem_kinds(field) == ["unclaimed"]
    expect areas_in(village_totals(village)) == (980, 0, 20)
  })
}

test "a tenant may leave idle all that it says it has" {
  with_server(() => {
    site = set_up_rounding()
    say(site.bo, [Entry { ..bos_field(site, 600), idle: 600 }])
    totals = village_totals(site.village)
    expect areas_in(totals) == (340, 660, 0) and is_untroubled(site)
    expect rows_in(totals, "cultivators", ["household.id", "idle"])
      == [[site.ann, 100], [site.bo, 560]]
  })
}

test "land that a tolerated difference leaves unresolved is still on a visit" {
  with_server(() => {
    site = set_up_rounding()
    Site { village, field, ann, bo, cy, .. } = site
    dee = add_household(village, "dee")
    say(bo, [Entry { ..bos_field(site, 600), let_out: [lease(cy, 300), lease(dee, 300)] }])
    for who in [cy, dee] {
      say(who, [Entry { parcel: field, taken_in: [lease(bo, 300)] }])
    }

    expect cultivators_of(village) == [[ann, 340], [cy, 260], [dee, 260]]
    expect return_visits(village) == ["bo 40"]
    expect tracing_of(field).json_at("problems")
      == `[{"kind":"overdrawn","household":2,"holds":560,"lets_out":600,"idle":0}]`
  })
}

test "a tolerated letting on a held ring shows the households' own words in its problem" {
  with_server(() => {
    site = set_up_rounding()
    Site { village, field, ann, bo, .. } = site
    say(ann, [Entry { ..anns_rounded_field(site), taken_in: [lease(bo, 590)] }])
    say(bo, [Entry { ..bos_field(site, 600), let_out: [lease(ann, 600)] }])
    problems =
      `[{"kind":"circular","landlord":2,"tenant":1,"landlord_says":{"lease":600,"sharecrop":0},`
        + `"tenant_says":{"lease":590,"sharecrop":0},"within_tolerance":true}]`
    expect tracing_of(field).json_at("problems") == problems
    expect admin().get("/villages/{village}/visits").json_at("visits.0.parcels.0.problems")
      == problems
    expect return_visits(village) == ["ann 560", "bo 560"]
  })
}

test "a sublease may be within tolerance too" {
  with_server(() => {
    site = set_up_rounding()
    Site { village, field, ann, bo, cy, .. } = site
    say(bo, [Entry { ..bos_field(site, 600), let_out: [lease(cy, 200)] }])
    say(cy, [Entry { parcel: field, taken_in: [lease(bo, 230)] }])
    expect cultivators_of(village) == [[ann, 340], [bo, 360], [cy, 200]] and is_untroubled(site)
    for at in 0..2 {
      expect tracing_of(field).json_at("lettings.{at}.within_tolerance") == "true"
    }
  })
}

test "raising the tolerance can unsettle land, and lowering it again brings the stamp back" {
  with_server(() => {
    Site { village, field, ann, bo, cy, .. } = set_up_site()
    say(ann, [Entry { parcel: field, owned: 1000, let_out: [lease(cy, 1000), lease(bo, 50)] }])
    say(bo, [Entry { parcel: field, taken_in: [lease(ann, 1)] }])
    say(cy, [Entry { parcel: field, taken_in: [lease(ann, 1000)] }])
    expect areas_in(village_totals(village)) == (999, 0, 1)
    seen = stamp_of(field)

    set_tolerance(village, 50)
    expect areas_in(village_totals(village)) == (950, 0, 50)
    expect return_visits(village) == ["ann 50"] and asked_about(village, 0) == ["overdrawn"]

    set_tolerance(village, 0)
    expect rule_on(field, seen, [leasing(ann, bo, 0)]).status() == 201
    expect areas_in(village_totals(village)) == (1000, 0, 0) and return_visits(village).is_empty()
  })
}

test "a ruling outweighs the tolerance, and stands when that changes" {
  with_server(() => {
    site = set_up_rounding()
    Site { village, field, ann, bo, .. } = site
    _ = rule(field, [leasing(ann, bo, 580)])
    for (tolerance, unresolved) in [(50, 0), (0, 600), (1000, 0)] {
      set_tolerance(village, tolerance)
      expect statuses_in(village) == ["standing"]
      expect cultivators_of(village) == [[ann, 320], [bo, 580]]
      expect tracing_of(field).int_at("lettings.0.ruled.lease") == 580
      expect not tracing_of(field).contains("within_tolerance")
      expect village_totals(village).int_at("unresolved_without_rulings") == unresolved
    }

    // Once it has lapsed, the tolerance applies again.
    say(bo, [bos_field(site, 590)])
    expect cultivators_of(village) == [[ann, 340], [bo, 560]]
    expect tracing_of(field).contains("within_tolerance")
  })
}

test "the tolerance is that of the village where the parcel lies" {
  with_server(() => {
    (east, west) = (add_village("east"), add_village("west"))
    (ann, bo) = (add_household(west, "ann"), add_household(west, "bo"))
    fields = [add_parcel(east, "1", 1000), add_parcel(west, "1", 1000)]
    say(ann, fields.map(parcel => Entry {
      parcel,
      owned: 1000,
      idle: 100,
      let_out: [lease(bo, 560)],
    }))

    say(bo, fields.map(parcel => Entry { parcel, taken_in: [lease(ann, 600)] }))

    var stamps = Set.of(fields.map(stamp_of))
    for tolerance in [49, 50] {
      set_tolerance(east, tolerance)
      expect stamps.add(stamp_of(fields[0])) and stamps.has(stamp_of(fields[1]))
    }

    expect areas_in(village_totals(east)) == (900, 100, 0)
    expect areas_in(village_totals(west)) == (300, 100, 600)
    holding = admin().get("/households/{bo}/holding")
    expect holding.int_at("cultivated") == 560
    expect rows_in(holding, "parcels", ["parcel", "cultivated"]) == [[1, 560], [2, 0]]
  })
}
