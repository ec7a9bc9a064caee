import ./examples { ann, bo, cy, dee, lease, leasing, owning, sharecrop }

data Parcel { size: Area, statements: List<Statement> }

// Ann says that she leases 600 to Bo, and he says 500. Cy and Dee haven't been interviewed.
fn disputed() -> Parcel {
  statements: List<Statement> = [
    Statement { household: ann, owned: 1000, let_out: [lease(bo, 600)] },
    Statement { household: bo, taken_in: [lease(ann, 500)] },
  ]

  Parcel { size: 1000, statements }
}

// Whether a ruling on that parcel stands after a change to it, and after any first interviews.
fn outlasts(
  verdict: Verdict,
  change: fn(edit Parcel),
  newly_interviewed: [HouseholdId] = [],
) -> Bool {
  var parcel = disputed()
  grounds = grounds_for([verdict], parcel.size, parcel.statements, Set.of([ann, bo]))[0]
  change(edit parcel)
  not standing(
    [Ruling { id: 1, verdict, grounds }],
    parcel.size,
    parcel.statements,
    Set.of(newly_interviewed + [ann, bo]),
  ).is_empty()
}

test "a ruling on a letting stands on both sides' figures for it, and on no others" {
  ruled = leasing(ann, bo, 550)
  expect not outlasts(ruled, parcel => parcel.statements[0].let_out = [lease(bo, 550)])
  expect not outlasts(ruled, parcel => parcel.statements[1].taken_in = [sharecrop(ann, 500)])
  expect not outlasts(ruled, parcel => parcel.statements.truncate(1))

  expect outlasts(ruled, parcel => parcel.size = 1)
  expect outlasts(ruled, parcel => parcel.statements[0].owned = 1)
  expect outlasts(ruled, parcel => parcel.statements[1].idle = 1)
  expect outlasts(ruled, parcel => parcel.statements[0].let_out.push(lease(cy, 1)))
  expect outlasts(ruled, parcel => parcel.statements[1].let_out.push(lease(ann, 1)))
}

test "a ruling on ownership stands on the size and on everyone's claims, named or not" {
  ruled = owning([(cy, 1000)])
  expect not outlasts(ruled, parcel => parcel.size = 1001)
  expect not outlasts(ruled, parcel => parcel.statements[0].owned = 999)
  expect not outlasts(ruled, parcel => parcel.statements[1].owned = 1)
  expect not outlasts(ruled, parcel => {
    parcel.statements[0].owned = 0
    parcel.statements[1].owned = 1000
  })

  expect outlasts(ruled, parcel => parcel.statements[0].let_out = [])
  expect outlasts(ruled, parcel => parcel.statements.truncate(1))
}

test "a ruling lapses at the first interview of a household that it names" {
  ruled = each(owning([(ann, 1), (cy, 999)]), leasing(cy, bo, 0), leasing(bo, cy, 1))
  expect not outlasts(ruled, _ => {}, newly_interviewed: [cy])
  expect outlasts(ruled, _ => {}, newly_interviewed: [dee])
}
