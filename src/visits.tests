import ./examples { Remark, SmallParcel, Who, ann, bo, cy, dee, lease, statements_of }
import ./land { Area, Statement }

fn visits_for(size: Area, statements: [Statement], parcel: ParcelId = 1) -> List<Visit> {
  traced = tracing.trace_parcel(size, statements)
  interviewed = Set.of(statements.map(statement => statement.household))
  for_parcel(parcel, traced, findings.find(traced, statements, interviewed))
}

fn summary(visits: List<Visit>) -> List<(HouseholdId?, Int)> {
  rank(visits).map(visit => (visit.household, Int(visit.area)))
}

test "a landlord's visit covers all of its disputes, and a tenant's only its own" {
  visits = visits_for(1000, [
    Statement { household: ann, owned: 1000, let_out: [lease(bo, 100), lease(cy, 300)] },
    Statement { household: bo, taken_in: [lease(ann, 150)] },
  ])
  expect summary(visits) == [(cy, 300), (ann, 150), (bo, 150)]
}

test "tenants who claim more than is left could each settle only their own claim" {
  visits = visits_for(500, [
    Statement { household: ann, owned: 500 },
    Statement { household: bo, taken_in: [lease(ann, 450)] },
    Statement { household: cy, taken_in: [lease(ann, 100)] },
  ])
  expect summary(visits) == [(ann, 500), (bo, 450), (cy, 100)]
}

test "a dispute below another has nothing to settle until that one is settled" {
  visits = visits_for(1000, [
    Statement { household: ann, owned: 1000, let_out: [lease(bo, 600)] },
    Statement { household: bo, taken_in: [lease(ann, 500)], let_out: [lease(cy, 200)] },
    Statement { household: cy, taken_in: [lease(bo, 250)] },
  ])
  expect summary(visits) == [(ann, 600), (bo, 600), (cy, 0)]
}

test "land that's in doubt further down counts toward the visit that could settle it" {
  visits = visits_for(500, [
    Statement { household: ann, owned: 500, let_out: [lease(bo, 600)] },
    Statement {
      household: bo,
      taken_in: [lease(ann, 600)],
      let_out: [lease(cy, 300), lease(dee, 300)],
    },
    Statement { household: cy, taken_in: [lease(bo, 300)] },
    Statement { household: dee, taken_in: [lease(bo, 300)] },
  ])
  expect summary(visits) == [(ann, 100)]
}

test "a household gets one visit for all parcels, and each unreported parcel gets its own" {
  half_owned = [Statement { household: ann, owned: 300 }]
  visits = visits_for(500, [], parcel: 1)
    + visits_for(600, half_owned, parcel: 2)
    + visits_for(600, half_owned, parcel: 3)
    + visits_for(600, [], parcel: 4)
  expect summary(visits) == [(none, 600), (ann, 600), (none, 500)]
  expect rank(visits).flat_map(visit => visit.parcels.map(each => each.parcel)) == [4, 2, 3, 1]
}

test "visits cover all unresolved land, and none promises more" (
  size: SmallParcel,
  remarks: List<Remark>,
  absent: Who?,
) {
  everyone = statements_of(remarks, (landlord, tenant) => landlord != tenant)
  statements = everyone.filter(statement => absent != statement.household)
  traced = tracing.trace_parcel(size, statements)
  unresolved = traced.areas().unresolved
  expect visits_for(size, statements).all(visit => visit.area <= unresolved)

  // If one household could answer for every finding, its visit would be for just that land.
  found = findings.find(traced, statements, Set.of(statements.map(each => each.household)))
  to_one = found.map(finding => Finding { ..finding, ask: [ann] })
  expect for_parcel(1, traced, to_one).sum(visit => visit.area) == unresolved
  expect visits_for(size, statements).sum(visit => visit.area) >= unresolved
}
