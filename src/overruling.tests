import ./examples { ann, bo, cy, dee, lease, leasing, owning, ruled_parcel, sharecrop }
import ./verdicts { Verdict }

// Ann says that she leases 600 to Bo, and he says 500. Cy's account leaves the parcel out, and Dee
// has none.
const said: List<Statement> = [
  Statement { household: ann, owned: 1000, idle: 9, let_out: [lease(bo, 600), lease(cy, 1)] },
  Statement { household: bo, owned: 5, taken_in: [lease(ann, 500)], let_out: [lease(ann, 2)] },
]

fn counted(ruled: [Verdict]) -> List<Statement> {
  ruled_parcel(1, 1000, said, ruled, Set.of([ann, bo, cy])).counted()
}

test "a ruled letting replaces both sides' figures for it, and no others" {
  ruled = RuledLetting { landlord: ann, tenant: bo, sharecrop: 550 }
  expect counted([:letting(ruled)]) == [
    Statement { ..said[0], let_out: [lease(cy, 1), sharecrop(bo, 550)] },
    Statement { ..said[1], taken_in: [sharecrop(ann, 550)] },
  ]
}

test "ruled owners replace everyone's claims, whether or not they've been interviewed" {
  expect counted([owning([(dee, 100), (cy, 200), (ann, 700)])]) == [
    Statement { ..said[0], owned: 700 },
    Statement { ..said[1], owned: 0 },
    Statement { household: cy, owned: 200 },
    Statement { household: dee, owned: 100, is_interviewed: false },
  ]
}

test "a letting that's ruled to be none brings nobody into the parcel" {
  expect counted([leasing(ann, cy, 0), leasing(cy, dee, 0)])
    == [Statement { ..said[0], let_out: [lease(bo, 600)] }, said[1]]
}
