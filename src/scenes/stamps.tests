// What changes a parcel's stamp, and what doesn't.
import server/scenarios { kill, start }
import /src/accounts { Entry }
import /src/examples { lease, sharecrop }
import /src/main { with_server }
import ./helpers { Site, add_parcel, admin, named, say, set_up_site, stamp_of, survey }

with main

test "a stamp changes with the size, with all that's said, and with a first interview" {
  with_server(() => {
    Site { village, field, ann, bo, cy, .. } = set_up_site()
    var stamps = Set.of([stamp_of(add_parcel(village, "2", 1000))])
    expect stamps.add(stamp_of(field))
    _ = admin().put("/parcels/{field}", survey("1", 1001))
    expect stamps.add(stamp_of(field))

    for entry in [
      Entry { parcel: field },
      Entry { parcel: field, owned: 5 },
      Entry { parcel: field, idle: 5 },
      Entry { parcel: field, taken_in: [lease(bo, 5)] },
      Entry { parcel: field, let_out: [lease(bo, 5)] },
      Entry { parcel: field, let_out: [lease(bo, 6)] },
      Entry { parcel: field, let_out: [sharecrop(bo, 6)] },
      Entry { parcel: field, let_out: [sharecrop(cy, 6)] },
    ] {
      say(ann, [entry])
      expect stamps.add(stamp_of(field))
    }

    say(cy, [])
    expect stamps.add(stamp_of(field))
  })
}

test "a stamp doesn't change with other parcels, with labels, or with a restart" {
  with_server(() => {
    Site { village, field, ann, bo, cy, .. } = set_up_site()
    garden = add_parcel(village, "2", 300)
    say(ann, [Entry { parcel: field, owned: 1000, let_out: [lease(bo, 600), sharecrop(bo, 1)] }])
    say(bo, [])
    stamp = stamp_of(field)

    say(ann, [
      Entry { parcel: garden, owned: 300 },
      Entry { parcel: field, owned: 1000, let_out: [sharecrop(bo, 1), lease(bo, 600)] },
    ])
    say(bo, [Entry { parcel: garden, taken_in: [lease(ann, 1)] }])
    say(cy, [Entry { parcel: garden, owned: 1 }])
    _ = admin().put("/parcels/{garden}", survey("2", 301))
    _ = admin().put("/parcels/{field}", survey("1a", 1000))
    _ = admin().put("/households/{ann}", named("anne"))
    kill()
    start([])
    expect stamp_of(field) == stamp
  })
}
