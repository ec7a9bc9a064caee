// A supervisor's rulings. ruling_races.tests has those that race or fail.
import json
import server/scenarios { kill, start }
import /src/accounts { Entry }
import /src/examples { lease, leasing, owning, sharecrop }
import /src/land { Deal }
import /src/main { with_server }
import /src/rulings { NewRulings }
import /src/verdicts { RuledLetting, Verdict }
import ./helpers {
  Site, add_parcel, add_user, add_village, admin, areas_in, asked_about, bos_field, cultivators_of,
  ids_with, is_stale, return_visits, rule, rule_on, rulings_in, say, set_up_dispute, set_up_site,
  stamp_of, statuses_in, survey, tracing_of, unseen_in, village_totals, withdraw,
}

with main

// ## Counting with them

test "a ruling settles a dispute, and changes neither account" {
  with_server(() => {
    Site { village, field, ann, bo, .. } = set_up_dispute()
    accounts = [ann, bo].map(who => admin().get("/households/{who}/account").body)
    expect rule(field, [leasing(ann, bo, 550)]) == [1]
    kill()
    start([])

    expect areas_in(village_totals(village)) == (900, 100, 0)
    expect cultivators_of(village) == [[ann, 350], [bo, 550]]
    expect village_totals(village).int_at("unresolved_without_rulings") == 600
    expect return_visits(village).is_empty()
    expect tracing_of(field).json_at("rulings") == "[1]"
    expect tracing_of(field).json_at("lettings")
      == `[{"landlord":1,"tenant":2,"landlord_says":{"lease":600,"sharecrop":0},`
        + `"tenant_says":{"lease":500,"sharecrop":0},"ruled":{"lease":550,"sharecrop":0},"passed":550}]`
    expect [ann, bo].map(who => admin().get("/households/{who}/account").body) == accounts
  })
}

test "an absent landlord passes land on by a ruling, and is visited for the rest" {
  with_server(() => {
    Site { village, field, ann, bo, .. } = set_up_site()
    say(bo, [Entry { parcel: field, taken_in: [sharecrop(ann, 600)] }])
    letting = RuledLetting { landlord: ann, tenant: bo, sharecrop: 600 }
    expect rule(field, [:letting(letting), owning([(ann, 1000)])]) == [1, 2]
    expect areas_in(village_totals(village)) == (600, 0, 400)
    expect tracing_of(field).json_at("problems") == `[{"kind":"unheard","household":1,"area":400}]`
    expect return_visits(village) == ["ann 400"]
    expect admin().get("/households/{ann}/account").text_at("code") == "no_account"

    say(ann, [])
    expect tracing_of(field).json_at("rulings") == "[]"
    expect areas_in(village_totals(village)) == (0, 0, 1000)
    expect admin().get("/households/{ann}/holding").json_at("parcels") == "[]"
  })
}

test "a tenant who named the wrong landlord is put right by one request" {
  with_server(() => {
    Site { village, field, ann, bo, cy, .. } = set_up_site()
    say(ann, [Entry { parcel: field, owned: 1000, let_out: [lease(bo, 600)] }])
    say(bo, [Entry { parcel: field, taken_in: [lease(ann, 600)], let_out: [lease(cy, 200)] }])
    say(cy, [Entry { parcel: field, taken_in: [lease(ann, 200)] }])
    expect areas_in(village_totals(village)) == (600, 0, 400)

    _ = rule(field, [leasing(ann, cy, 0), leasing(bo, cy, 200)])
    expect cultivators_of(village) == [[ann, 400], [bo, 400], [cy, 200]]
    expect return_visits(village).is_empty()
    expect tracing_of(field).int_at("lettings.size") == 3
    expect tracing_of(field).json_at("lettings.2")
      == `{"landlord":1,"tenant":3,"landlord_says":{"lease":0,"sharecrop":0},`
        + `"tenant_says":{"lease":200,"sharecrop":0},"ruled":{"lease":0,"sharecrop":0},"passed":0}`
  })
}

test "a ruling can leave a landlord overdrawn" {
  with_server(() => {
    Site { village, field, ann, bo, cy, .. } = set_up_site()
    say(ann, [Entry { parcel: field, owned: 1000, let_out: [lease(bo, 700), lease(cy, 200)] }])
    say(bo, [Entry { parcel: field, taken_in: [lease(ann, 700)] }])
    say(cy, [Entry { parcel: field, taken_in: [lease(ann, 500)] }])
    _ = rule(field, [leasing(ann, cy, 500)])
    expect cultivators_of(village) == [[bo, 500], [cy, 300]]
    expect areas_in(village_totals(village)) == (800, 0, 200)
    expect village_totals(village).int_at("unresolved_without_rulings") == 300
    expect tracing_of(field).json_at("problems")
      == `[{"kind":"overdrawn","household":1,"holds":1000,"lets_out":1200,"idle":0}]`
    expect return_visits(village) == ["ann 200"]
  })
}

test "a landlord who hasn't been interviewed can be ruled into being overdrawn" {
  with_server(() => {
    Site { village, field, ann, bo, cy, .. } = set_up_site()
    say(bo, [Entry { parcel: field, taken_in: [lease(ann, 700)] }])
    say(cy, [Entry { parcel: field, taken_in: [lease(ann, 500)] }])
    _ = rule(field, [owning([(ann, 1000)]), leasing(ann, bo, 700), leasing(ann, cy, 500)])
    expect areas_in(village_totals(village)) == (800, 0, 200)
    expect cultivators_of(village) == [[bo, 500], [cy, 300]]
    expect return_visits(village) == ["ann 200"] and asked_about(village, 0) == ["overdrawn"]
  })
}

test "a ruled letting on a held ring shows the households' own words in its problem" {
  with_server(() => {
    Site { village, field, ann, bo, .. } = set_up_dispute()
    _ = rule(field, [leasing(ann, bo, 1200), leasing(bo, ann, 1200)])
    problem =
      `{"kind":"circular","landlord":1,"tenant":2,"landlord_says":{"lease":600,"sharecrop":0},`
        + `"tenant_says":{"lease":500,"sharecrop":0},"ruled":{"lease":1200,"sharecrop":0}}`
    expect tracing_of(field).json_at("problems").contains(problem)
    expect admin().get("/villages/{village}/visits").json_at("visits.0.parcels").contains(problem)
  })
}

// ## Refusals

test "a ruling that can't be understood saves nothing" {
  with_server(() => {
    Site { village, field, ann, bo, eve, .. } = set_up_dispute()
    (seen, good) = (stamp_of(field), leasing(ann, bo, 550))
    refusals: List<(Str, List<Verdict>)> = [
      ("wrong_total", [owning([(ann, 999)]), good]),
      ("wrong_total", [owning([(ann, 1000), (bo, 1)])]),
      ("wrong_total", [owning([]), good]),
      ("repeated_owner", [owning([(ann, 500), (ann, 500)])]),
      ("repeated_letting", [good, good]),
      ("own_letting", [good, leasing(bo, bo, 1)]),
      ("unknown_household", [good, leasing(ann, 99, 0)]),
      ("unknown_household", [owning([(Int.min_value(), 1000)])]),
      ("nothing_ruled", []),
    ]

    for (code, ruled) in refusals {
      reply = rule_on(field, seen, ruled)
      expect reply.status() == 400 and reply.text_at("code") == code
    }

    body = `{"seen":"`
      + seen
      + `","reason":"why","owners":[{"household":1,"area":1000}],`
      + `"lettings":[{"landlord":1,"tenant":2,"lease":5}]}`
    slips: List<(Text, Text)> = [
      ("why", ""),
      ("why", "é".repeat(501)),
      ("why", `a\u0000`),
      (`"seen":"` + seen + `",`, ""),
      (":5}", ":-5}"),
      (":5}", ":0.5}"),
      ("1000}", `1000},{"household":2,"area":0}`),
    ]

    for (part, wrong) in slips {
      expect admin().post("/parcels/{field}/rulings", body.replace(part, wrong)).status() == 400
    }

    expect rule_on(field, seen, [good], client: eve).status() == 403
    expect rule_on(99, seen, [good]).status() == 404
    expect stamp_of(field) == seen and rulings_in(village).is_empty()
    expect admin().post("/parcels/{field}/rulings", body.replace("why", "é".repeat(500))).status()
      == 201
  })
}

test "a ruling needs the latest stamp" {
  with_server(() => {
    site = set_up_dispute()
    Site { field, ann, bo, cy, .. } = site
    change = each(0..5)
    _ = rule(field, [leasing(ann, cy, 0)])
    seen = stamp_of(field)
    match change {
      0 => say(bo, [bos_field(site, 520)])
      1 => say(cy, [])  // Only the ruling names Cy.
      2 => _ = rule(field, [leasing(ann, cy, 0)])
      3 => _ = rule(field, [owning([(ann, 1000)])])
      else => _ = admin().put("/parcels/{field}", survey("1", 1100))
    }

    expect is_stale(rule_on(field, seen, [owning([(ann, 1000)]), leasing(ann, bo, 550)]))
    expect is_stale(rule_on(field, "", [leasing(ann, bo, 550)]))
  })
}

// ## Accounts that a tracing doesn't show

test "a ruling on a household that has no land needs the supervisor's word that it was heard" {
  with_server(() => {
    Site { village, field, ann, bo, cy, .. } = set_up_site()
    say(ann, [Entry { parcel: field, owned: 1000 }])
    (seen, ruled) = (stamp_of(field), [leasing(ann, bo, 400)])
    say(bo, [])
    expect stamp_of(field) == seen
    expect unseen_in(rule_on(field, seen, ruled)) == bo
    expect unseen_in(rule_on(field, seen, ruled, heard: [ann, cy, 99])) == bo

    expect is_stale(rule_on(field, "wrong", ruled))
    by_name = json.encode(NewRulings {
      seen,
      reason: "why",
      lettings: [RuledLetting { landlord: ann, tenant: bo, lease: 400 }],
    }).replace(`"heard":[]`, `"heard":"Bo"`)

    expect admin().post("/parcels/{field}/rulings", by_name).status() == 400
    expect rule_on(field, seen, [owning([(bo, 999)])]).text_at("code") == "wrong_total"
    expect rule_on(field, seen, [leasing(bo, 99, 1)]).text_at("code") == "unknown_household"
    expect rulings_in(village).is_empty()

    expect rule_on(field, seen, ruled, heard: [bo, cy, 99, bo]).status() == 201
    expect cultivators_of(village) == [[ann, 600], [bo, 400]]

    // Now a standing ruling names him.
    expect rule_on(field, stamp_of(field), [leasing(ann, bo, 300)]).status() == 201
  })
}

test "a household that has no land isn't made an owner without `heard`" {
  with_server(() => {
    Site { village, field, ann, .. } = set_up_site()
    seen = stamp_of(field)
    say(ann, [])
    expect unseen_in(rule_on(field, seen, [owning([(ann, 1000)])])) == ann
    expect areas_in(village_totals(village)) == (0, 0, 1000)
  })
}

test "a ruling needs no `heard` for one who hasn't been interviewed, or whom an account names" {
  with_server(() => {
    Site { village, field, ann, bo, .. } = set_up_site()
    is_named = each(false, true)
    let_out: List<Deal> = if is_named { [lease(bo, 400)] } else { [] }
    say(ann, [Entry { parcel: field, owned: 1000, let_out }])
    if is_named { say(bo, []) }
    expect rule_on(field, stamp_of(field), [leasing(ann, bo, 400)]).status() == 201
    expect areas_in(village_totals(village)) == if is_named { (1000, 0, 0) } else { (600, 0, 400) }
  })
}

// All that there is about Cy, before his first interview.
type Mention = nothing | by_account | in_other_parcel | by_ruling | by_lapsed | by_withdrawn

fn mention_cy(site: Site, garden: Int, mention: Mention) {
  Site { field, ann, bo, cy, .. } = site
  match mention {
    :nothing => {}
    :by_account => say(bo, [Entry { parcel: field, let_out: [lease(cy, 5)] }])
    :in_other_parcel => {
      say(bo, [Entry { parcel: garden, let_out: [lease(cy, 5)] }])
      _ = rule(garden, [leasing(ann, cy, 5)], heard: [ann])
    }
    :by_ruling | :by_lapsed | :by_withdrawn => {
      ids = rule(field, [leasing(bo, cy, 5)])
      if mention == :by_lapsed { say(bo, [bos_field(site, 500)]) }
      if mention == :by_withdrawn { _ = withdraw(ids[0]) }
    }
  }
}

test "nothing is ruled of a household that was first interviewed after the stamp was read" {
  set_time_limit(5m)
  (mention, has_land_in) = (each(Mention.all), each(0..3))
  with_server(() => {
    site = set_up_site()
    Site { village, field, ann, cy, .. } = site
    garden = add_parcel(village, "2", 300)
    say(ann, [Entry { parcel: field, owned: 1000 }])
    mention_cy(site, garden, mention)
    seen = stamp_of(field)
    say(cy, [garden, field][..has_land_in].map(parcel => Entry { parcel, owned: 1 }))

    before = rulings_in(village)
    for ruled in [
      [owning([(ann, 999), (cy, 1)]), leasing(ann, site.bo, 1)],
      [leasing(ann, site.bo, 1), leasing(ann, cy, 400)],
      [owning([(ann, 1000)]), leasing(cy, ann, 0)],
    ] {
      expect rule_on(field, seen, ruled).status() == 409 and rulings_in(village) == before
    }
  })
}

// ## Listing them

test "the list shows what was ruled, why, by whom and when" {
  with_server(() => {
    Site { village, field, ann, bo, eve, .. } = set_up_dispute()
    sam = add_user("sam", "supervisor")
    _ = rule_on(field, stamp_of(field), [leasing(ann, bo, 550), owning([(bo, 1), (ann, 999)])], sam)
    reply = admin().get("/villages/{village}/rulings")
    ruled_at = reply.text_at("items.0.ruled_at")
    rest = `"reason":"I checked","ruled_by":3,"ruled_at":"` + ruled_at + `","status":"standing"}`
    expect ruled_at.starts_with("2027-03-01T09:")
    expect reply.json_at("items.0")
      == `{"id":1,"parcel":1,"owners":[{"household":2,"area":1},{"household":1,"area":999}],` + rest
    expect reply.json_at("items.1")
      == `{"id":2,"parcel":1,"letting":{"landlord":1,"tenant":2,"lease":550,"sharecrop":0},` + rest

    expect eve.get("/villages/{village}/rulings").status() == 403
    expect admin().get("/villages/99/rulings").status() == 404
    expect admin().get("/villages/{village}/rulings?status=void").status() == 400
  })
}

test "the list is narrowed by village, parcel and status before it's paged" {
  with_server(() => {
    site = set_up_dispute()
    Site { village, field, ann, bo, cy, .. } = site
    (garden, far) = (add_parcel(village, "2", 10), add_parcel(add_village("west"), "1", 10))
    for parcel in [field, far, garden, field] {
      _ = rule(parcel, [leasing(ann, bo, 5), leasing(bo, cy, 5)], heard: [ann, bo])
    }

    say(cy, [])
    expect rulings_in(village).map(((id, _)) => id) == [1, 2, 5, 6, 7, 8]
    expect rulings_in(village, "?parcel={garden}") == [(5, "standing"), (6, "lapsed")]
    expect rulings_in(village, "?parcel={field}&status=lapsed") == [(8, "lapsed")]
    expect rulings_in(village, "?parcel={far}").is_empty()
    for (status, ids) in [("replaced", [1, 2]), ("standing", [5, 7]), ("lapsed", [6, 8])] {
      first = admin().get("/villages/{village}/rulings?status={status}&limit=1")
      expect ids_with(first, "status") == [(ids[0], status)]
      expect rulings_in(village, "?status={status}&after={first.text_at("next")}")
        == [(ids[1], status)]
    }
  })
}

// ## Lapsing and ending

test "a ruling lapses and stands again with its grounds, until it's replaced or withdrawn" {
  with_server(() => {
    site = set_up_dispute()
    Site { village, field, ann, bo, eve, .. } = site
    _ = rule(field, [leasing(ann, bo, 550)])
    say(bo, [Entry { ..bos_field(site, 500), idle: 50 }])
    expect rulings_in(village) == [(1, "standing")]
    expect areas_in(village_totals(village)) == (850, 150, 0)

    say(bo, [Entry { ..bos_field(site, 520), idle: 50 }])
    expect rulings_in(village, "?status=lapsed") == [(1, "lapsed")]
    expect tracing_of(field).text_at("problems.0.kind") == "disputed"
    expect not tracing_of(field).contains("ruled")
    expect areas_in(village_totals(village)) == (300, 100, 600)

    say(bo, [Entry { ..bos_field(site, 500), idle: 50 }])
    expect rulings_in(village) == [(1, "standing")]
    _ = rule(field, [leasing(ann, bo, 600)])
    expect eve.delete("/rulings/2").status() == 403
    expect withdraw(2).status() == 204
    expect rulings_in(village) == [(1, "replaced"), (2, "withdrawn")]
    expect areas_in(village_totals(village)) == (300, 100, 600)
    for id in [1, 2] {
      expect withdraw(id).status() == 409 and withdraw(id).text_at("code") == "ruling_ended"
    }

    expect withdraw(3).status() == 404
  })
}

test "a ruling on a letting that nobody reports still stands when its landlord lets to another" {
  with_server(() => {
    Site { village, field, ann, bo, cy, .. } = set_up_site()
    say(ann, [Entry { parcel: field, owned: 1000 }])
    say(bo, [])
    _ = rule(field, [leasing(ann, bo, 400)], heard: [bo])
    say(ann, [Entry { parcel: field, owned: 1000, let_out: [lease(cy, 400)] }])
    say(cy, [Entry { parcel: field, taken_in: [lease(ann, 400)] }])

    expect statuses_in(village) == ["standing"]
    expect cultivators_of(village) == [[ann, 200], [bo, 400], [cy, 400]]
    expect return_visits(village).is_empty()
  })
}

test "ruled owners are counted, and can't be removed until the ruling ends" {
  with_server(() => {
    Site { village, field, ann, bo, cy, .. } = set_up_site()
    for rival in [ann, bo] { say(rival, [Entry { parcel: field, owned: 1000 }]) }
    say(cy, [])
    _ = rule(field, [owning([(ann, 700), (cy, 300)])], heard: [cy])
    expect areas_in(village_totals(village)) == (1000, 0, 0)
    expect cultivators_of(village) == [[ann, 700], [cy, 300]]
    expect tracing_of(field).json_at("problems") == "[]"
    expect admin().get("/households/{cy}/holding").json_at("parcels")
      == `[{"parcel":1,"cultivated":300,"idle":0}]`

    _ = admin().put("/parcels/{field}", survey("1", 1100))
    expect rulings_in(village) == [(1, "lapsed")]
    expect areas_in(village_totals(village)) == (200, 0, 900)
    expect admin().delete("/households/{cy}").text_at("code") == "in_use"

    seen = stamp_of(field)
    expect withdraw(1).status() == 204 and stamp_of(field) != seen
    expect admin().delete("/households/{cy}").status() == 204
    expect rulings_in(village) == [(1, "withdrawn")]
  })
}

test "a parcel is kept by its live rulings, and takes the others with it" {
  with_server(() => {
    Site { village, field, ann, bo, .. } = set_up_site()
    unruled = stamp_of(field)
    _ = rule(field, [owning([(ann, 1000)])])
    _ = rule(field, [owning([(bo, 1000)])])
    expect admin().delete("/households/{ann}").status() == 204
    expect admin().delete("/parcels/{field}").text_at("code") == "in_use"

    expect withdraw(2).status() == 204 and stamp_of(field) != unruled
    expect admin().delete("/parcels/{field}").status() == 204
    expect rulings_in(village).is_empty() and withdraw(1).status() == 404
  })
}
