import ./examples { ann, bo, cy, lease, unruled_parcel }

// Returns each problem in a parcel of 1000, and whom to ask. `silent` households have been
// interviewed, and didn't mention the parcel.
fn problems(
  statements: [Statement],
  silent: [HouseholdId] = [],
) -> List<(Problem, List<HouseholdId>)> {
  speakers = statements.filter(statement => statement.is_interviewed)
  interviewed = Set.of(speakers.map(statement => statement.household) + silent)
  parcel = unruled_parcel(1, 1000, statements)
  found = find(parcel.trace(), parcel, interviewed)
  found.map(finding => (finding.problem, finding.ask))
}

fn ann_lets(area: land.PositiveArea) -> Statement {
  Statement { household: ann, owned: 1000, let_out: [lease(bo, area)] }
}

fn bo_takes(area: land.PositiveArea) -> Statement {
  Statement { household: bo, taken_in: [lease(ann, area)] }
}

test "accounts that agree have no findings" {
  expect problems([ann_lets(600), bo_takes(600)]).is_empty()
}

test "both sides of a dispute are asked" {
  expect problems([ann_lets(600), bo_takes(500)]) is [(:disputed(_), ask)] and ask == [ann, bo]
  expect problems([ann_lets(600)], silent: [bo]) is [(:disputed(_), both)] and both == [ann, bo]
}

test "if one side hasn't been interviewed, only that side is asked" {
  expect problems([ann_lets(600)]) is [(:unconfirmed(_), ask)] and ask == [bo]
}

test "rival owners are all asked" {
  found =
    problems([Statement { household: ann, owned: 700 }, Statement { household: bo, owned: 400 }])
  expect found == [(:overclaimed(Ownership { size: 1000, claimed: 1100 }), [ann, bo])]
}

test "unclaimed land leads to a landlord, or else to the known owners, or else to nobody" {
  part_owner = Statement { household: cy, owned: 400 }
  unclaimed = Problem.unclaimed(Ownership { size: 1000, claimed: 400 })
  expect problems([part_owner, bo_takes(600)])[0] == (unclaimed, [ann])
  expect problems([part_owner, bo_takes(600)], silent: [ann])[0] == (unclaimed, [ann, bo])
  expect problems([part_owner]) == [(unclaimed, [cy])]
  expect problems([]) is [(:unclaimed(_), ask)] and ask.is_empty()
}

test "an account that uses more land than it holds is overdrawn" {
  expect problems([ann_lets(1001), bo_takes(1001)]) is [(:overdrawn(_), ask)] and ask == [ann]
  expect problems([Statement { ..ann_lets(600), idle: 401 }, bo_takes(600)]) is [(:overdrawn(_), _)]
  expect problems([Statement { ..ann_lets(600), idle: 400 }, bo_takes(600)]).is_empty()
}

test "a ring that needs more land than enters it is circular" {
  found = problems([
    Statement { ..ann_lets(1200), taken_in: [lease(bo, 1200)] },
    Statement { ..bo_takes(1200), let_out: [lease(ann, 1200)] },
  ])
  expect found is [(:circular(_), _), (:circular(_), _)]
}

test "a household that hasn't been interviewed is asked about any land that's left to it" {
  expect problems([Statement { ..ann_lets(600), is_interviewed: false }, bo_takes(600)])
    == [(:unheard(Remainder { household: ann, area: 400 }), [ann])]
  expect problems([Statement { ..ann_lets(1000), is_interviewed: false }, bo_takes(1000)])
    .is_empty()
}
