// Rulings that race with other requests, or meet a failure.
import tasks
import /src/accounts { Entry }
import /src/examples { lease, leasing, owning }
import /src/main { with_server }
import ./helpers {
  Site, add_parcel, admin, bos_field, enter, is_stale, rule, rule_on, rulings_in, say,
  set_up_dispute, set_up_site, stamp_of, statuses_in, survey, tracing_of, unseen_in, withdraw,
}

with main

test "of twenty rulings that are made at once on one stamp, one is saved" {
  with_server(() => {
    site = set_up_dispute()
    Site { village, field, ann, bo, .. } = site
    (garden, first_seen) = (add_parcel(village, "2", 300), stamp_of(field))
    say(bo, [bos_field(site, 520)])
    expect is_stale(rule_on(field, first_seen, [leasing(ann, bo, 550)]))

    seen = stamp_of(field)
    say(bo, [bos_field(site, 520), Entry { parcel: garden, owned: 300 }])
    replies = tasks.map_index(20, at => rule_on(field, seen, [leasing(ann, bo, 500 + at)]))
    winner = replies.find_where(reply => reply.status() == 201) else panic("one was saved")
    expect replies.count(is_stale) == 19 and rulings_in(village).size == 1
    expect tracing_of(field).int_at("lettings.0.passed") == 500 + winner
  })
}

type Meanwhile = changes_figure | drops_parcel | is_first_interviewed | claims_to_own | is_resized

test "a ruling never stands over a change that raced it" {
  set_time_limit(5m)
  meanwhile = each(Meanwhile.all)
  with_server(() => {
    site = set_up_dispute()
    Site { village, field, ann, bo, cy, eve } = site
    ruled = match meanwhile {
      :changes_figure | :drops_parcel => leasing(ann, bo, 550)
      :is_first_interviewed => leasing(ann, cy, 50)
      :claims_to_own | :is_resized => owning([(ann, 1000)])
    }

    seen = stamp_of(field)
    replies = simulate(only: [], () => tasks.map_index(2, at => match meanwhile {
      _ if at == 0 => rule_on(field, seen, [ruled])
      :changes_figure => enter(eve, bo, [bos_field(site, 520)], replaces: 1)
      :drops_parcel => enter(eve, bo, [], replaces: 1)
      :is_first_interviewed => enter(eve, cy, [Entry { parcel: field, taken_in: [lease(bo, 5)] }])
      :claims_to_own => enter(eve, cy, [Entry { parcel: field, owned: 1 }])
      :is_resized => admin().put("/parcels/{field}", survey("1", 1100))
    }))

    expect replies[1].status() == if meanwhile == :is_resized { 204 } else { 200 }
    if replies[0].status() == 201 {
      expect rulings_in(village) == [(1, "lapsed")]
    } else {
      expect is_stale(replies[0]) and rulings_in(village).is_empty()
    }
  })
}

test "a ruling never stands over an interview that raced it and reports no land" {
  set_time_limit(5m)
  with_server(() => {
    Site { village, field, ann, cy, eve, .. } = set_up_dispute()
    seen = stamp_of(field)
    replies = simulate(only: [], () => tasks.map_index(2, at => {
      if at == 0 { rule_on(field, seen, [leasing(ann, cy, 50)]) } else { enter(eve, cy, []) }
    }))

    expect replies[1].status() == 200
    if replies[0].status() == 201 {
      expect rulings_in(village) == [(1, "lapsed")]
    } else {
      expect unseen_in(replies[0]) == cy and rulings_in(village).is_empty()
    }
  })
}

test "of a withdrawal and a replacement at once, one is refused" {
  set_time_limit(5m)
  with_server(() => {
    Site { village, field, ann, bo, .. } = set_up_dispute()
    _ = rule(field, [leasing(ann, bo, 550)])
    seen = stamp_of(field)
    replies = simulate(only: [], () => tasks.map_index(2, at => {
      if at == 0 { withdraw(1) } else { rule_on(field, seen, [leasing(ann, bo, 560)]) }
    }))

    if replies[0].status() == 204 {
      expect is_stale(replies[1]) and rulings_in(village) == [(1, "withdrawn")]
    } else {
      expect replies[0].text_at("code") == "ruling_ended" and replies[1].status() == 201
      expect rulings_in(village) == [(1, "replaced"), (2, "standing")]
    }
  })
}

test "nothing is removed from under a ruling that's being made" {
  set_time_limit(5m)
  (path, refusal) = each(("/households/1", 400), ("/parcels/1", 404))
  with_server(() => {
    Site { village, field, ann, .. } = set_up_site()
    seen = stamp_of(field)
    statuses = simulate(only: [], () => tasks.map_index(2, at => {
      reply = if at == 0 {
        rule_on(field, seen, [owning([(ann, 1000)])])
      } else {
        admin().delete(path)
      }

      reply.status()
    }))

    expect statuses == if rulings_in(village).is_empty() { [refusal, 204] } else { [201, 409] }
  })
}

test "whatever fails, a request's rulings are saved all or none, and a retry saves them once" {
  set_time_limit(5m)
  with_server(() => {
    Site { village, field, ann, bo, .. } = set_up_dispute()
    _ = rule(field, [leasing(ann, bo, 550)])
    (seen, ruled) = (stamp_of(field), [owning([(ann, 1000)]), leasing(ann, bo, 560)])

    retrying = admin().with_header("idempotency-key", "the deed")
    reply = simulate(() => rule_on(field, seen, ruled, retrying))
    saved = statuses_in(village)
    expect saved == ["replaced", "standing", "standing"]
      or (saved == ["standing"] and reply.end is not :status(201))
    expect rule_on(field, seen, ruled, retrying).json_at("ids")
      == tracing_of(field).json_at("rulings")
    expect statuses_in(village) == ["replaced", "standing", "standing"]
  })
}
