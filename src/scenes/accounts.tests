// Entering a household's account.
import json
import tasks
import server/scenarios { kill, start }
import /src/accounts { Entry }
import /src/examples { lease, sharecrop }
import /src/main { with_server }
import ./helpers { Site, add_parcel, admin, enter, set_up_site }

with main

fn saved_entries(household: Int) -> List<Entry> {
  json.decode<List<Entry>>(admin().get("/households/{household}/account").json_at("parcels"))
}

test "an account reads back after a restart, and a new one replaces all of it" {
  with_server(() => {
    Site { village, field, ann, bo, cy, eve } = set_up_site()
    expect eve.get("/households/{ann}/account").text_at("code") == "no_account"
    first: List<Entry> = [
      Entry { parcel: field, owned: 900, idle: 5, let_out: [lease(bo, 60), sharecrop(bo, 7)] },
      Entry { parcel: add_parcel(village, "2", 50), taken_in: [lease(bo, 1), lease(cy, 2)] },
    ]

    expect enter(eve, ann, first).int_at("revision") == 1
    kill()
    start([])
    expect saved_entries(ann) == first
    expect eve.get("/households/{ann}/account").int_at("entered_by") == 2

    second: List<Entry> = [Entry { parcel: field, owned: 1000 }]
    expect enter(eve, ann, second, replaces: 1).int_at("revision") == 2
    expect saved_entries(ann) == second
  })
}

test "an account that can't be understood is refused, and the last one stays" {
  with_server(() => {
    Site { field, ann, bo, eve, .. } = set_up_site()
    good = Entry { parcel: field, owned: 1000 }
    _ = enter(eve, ann, [good])
    refusals: List<(Str, List<Entry>)> = [
      ("unknown_parcel", [good, Entry { parcel: 99, owned: 1 }]),
      ("unknown_household", [Entry { parcel: field, taken_in: [lease(99, 1)] }]),
      ("repeated_parcel", [good, good]),
      ("repeated_letting", [Entry { parcel: field, let_out: [lease(bo, 1), lease(bo, 2)] }]),
      ("own_letting", [Entry { parcel: field, taken_in: [lease(ann, 1)] }]),
    ]

    for (code, parcels) in refusals {
      reply = enter(eve, ann, parcels, replaces: 1)
      expect reply.status() == 400 and reply.text_at("code") == code
    }

    for body in [`{"replaces":1}`, `{"replaces":1,"parcels":[{"parcel":1,"owned":-1}]}`] {
      expect eve.put("/households/{ann}/account", body).status() == 400
    }

    expect enter(eve, 99, [good]).status() == 404
    expect saved_entries(ann) == [good]
  })
}

test "a parcel or a household can't be removed while an account needs it" {
  with_server(() => {
    Site { field, ann, bo, eve, .. } = set_up_site()
    _ = enter(eve, ann, [Entry { parcel: field, owned: 1000, let_out: [lease(bo, 600)] }])
    paths = ["/parcels/{field}", "/households/{ann}", "/households/{bo}"]
    for path in paths { expect admin().delete(path).text_at("code") == "in_use" }
    _ = enter(eve, ann, [], replaces: 1)
    for path in paths { expect admin().delete(path).status() == 204 }
  })
}

// ## Races and failures

test "of enumerators who enter one account at once, only one is saved" {
  with_server(() => {
    Site { field, ann, bo, eve, .. } = set_up_site()
    versions = List.filled_by(3, at => Entry { parcel: field, let_out: [lease(bo, at + 1)] })
    for replaces in [none, some(1)] {
      statuses = tasks.map_index(3, at => enter(eve, ann, [versions[at]], replaces).status())
      expect statuses.sorted() == [200, 409, 409]
      expect saved_entries(ann) == [versions[statuses.find(200) else panic("one was saved")]]
    }

    expect enter(eve, ann, [], replaces: 1).text_at("code") == "stale_revision"
    expect enter(eve, bo, [], replaces: 1).text_at("code") == "stale_revision"
  })
}

test "whatever fails, an account is saved whole or not at all, and a retry saves it once" {
  set_time_limit(5m)
  with_server(() => {
    Site { field, ann, bo, cy, eve, .. } = set_up_site()
    first: List<Entry> = [Entry { parcel: field, owned: 1000, let_out: [lease(bo, 600)] }]
    second: List<Entry> = [Entry { parcel: field, owned: 900, let_out: [lease(cy, 500)] }]
    _ = enter(eve, ann, first)

    retrying = eve.with_header("idempotency-key", "return visit")
    reply = simulate(() => enter(retrying, ann, second, replaces: 1))
    saved = saved_entries(ann)
    expect saved == second or (saved == first and reply.end is not :status(200))
    expect enter(retrying, ann, second, replaces: 1).int_at("revision") == 2
    expect saved_entries(ann) == second
  })
}

test "a parcel is never removed from under an account that's being entered" {
  set_time_limit(5m)
  with_server(() => {
    Site { field, ann, eve, .. } = set_up_site()
    entries: List<Entry> = [Entry { parcel: field, owned: 1000 }]
    _ = enter(eve, ann, [])
    statuses = simulate(only: [], () => tasks.map_index(2, at => {
      reply = if at == 0 {
        enter(eve, ann, entries, replaces: 1)
      } else {
        admin().delete("/parcels/{field}")
      }

      reply.status()
    }))

    if statuses[0] == 200 {
      expect statuses[1] == 409 and saved_entries(ann) == entries
    } else {
      // It's 400 if the parcel had gone before it was looked up, and 409 if it went just after.
      expect statuses is [400 | 409, 204] and saved_entries(ann).is_empty()
    }
  })
}
