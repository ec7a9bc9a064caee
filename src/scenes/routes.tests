// What holds of every route.
import server/access_test { Customer }
import /src/accounts { Entry }
import /src/examples { leasing, owning }
import /src/main { with_server }
import ./helpers {
  Site, add_household, add_parcel, add_user, add_village, enter, rule_on, set_up_site, stamp_of,
}

with main

test "text that Postgres can't store, and ids that don't exist, are the caller's mistakes" {
  with_server(() => {
    Site { village, ann, eve, .. } = set_up_site()
    with_nul = `{"code":"a","name":"a\u0000b"}`
    expect eve.post("/villages/{village}/households", with_nul).status() == 400
    expect eve.get("/villages?code=a%00b").status() == 400
    for id in [0, -1, Int.max_value(), Int.min_value()] {
      expect eve.get("/households/{id}/account").status() == 404
      expect enter(eve, ann, [Entry { parcel: id }]).text_at("code") == "unknown_parcel"
      expect enter(eve, ann, [], replaces: id).text_at("code") == "stale_revision"
    }
  })
}

fn set_up_team(name: Str) -> Customer {
  (supervisor, enumerator) =
    (add_user("{name} sam", "supervisor"), add_user("{name} eve", "enumerator"))
  village = add_village(name)
  (field, owner) = (add_parcel(village, name, 1000), add_household(village, name))
  _ = enter(enumerator, owner, [Entry { parcel: field, owned: 900 }])
  tenant = add_household(village, "{name} tenant")
  ruled = [
    owning([(owner, 900), (tenant, 100)]),
    leasing(owner, tenant, 5),
    leasing(tenant, owner, 0),
  ]
  _ = rule_on(field, stamp_of(field), ruled, supervisor)
  page = supervisor.get("/villages/{village}/rulings?limit=1")
  _ = supervisor.get("/villages/{village}/rulings?after={page.text_at("next")}")
  Customer {
    people: [supervisor, enumerator],
    refused: [
      (enumerator, "/users/*"),
      (enumerator, "POST PUT DELETE /villages/* except /villages/:village/households"),
      (enumerator, "PUT DELETE /parcels/*"),
      (enumerator, "/villages/:village/totals"),
      (enumerator, "/villages/:village/visits"),
      (enumerator, "/parcels/:parcel/tracing"),
      (enumerator, "/parcels/:parcel/rulings"),
      (enumerator, "/rulings/*"),
      (enumerator, "/villages/:village/rulings"),
      (enumerator, "/households/:household/holding"),
    ],
  }
}

// This finds each route by itself. All users work on one census, so only their roles differ.
test "no route lets in a stranger, or gives an enumerator a supervisor's rights" {
  set_time_limit(5m)
  access_test.run(with_server, set_up_team, [:shared("/*")])
}
