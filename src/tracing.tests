import ./examples { ann, bo, cy, dee, lease, sharecrop }
import ./ledger { Areas }

// The areas that Ann, Bo, Cy and Dee are counted as cultivating.
fn cultivated(traced: Ledger) -> List<Size> {
  [ann, bo, cy, dee].map(household => traced.holders.get(household)?.cultivated else 0)
}

// Ann owns 1000 and leases 600 to Bo, who gives 200 to Cy to sharecrop.
fn chain() -> List<Statement> {
  [
    Statement { household: ann, owned: 1000, let_out: [lease(bo, 600)] },
    Statement { household: bo, taken_in: [lease(ann, 600)], let_out: [sharecrop(cy, 200)] },
    Statement { household: cy, taken_in: [sharecrop(bo, 200)] },
  ]
}

test "a field that an owner, a tenant and a subtenant all report is counted once" {
  var statements = chain()
  statements[1].idle = 50
  traced = trace_parcel(1000, statements)
  expect cultivated(traced) == [400, 350, 200, 0]
  expect traced.areas() == Areas { cultivated: 950, idle: 50 }
}

test "an agreed sublease below a disputed lease stays unresolved" {
  var statements = chain()
  statements[1].taken_in = [lease(ann, 500)]
  traced = trace_parcel(1000, statements)
  expect cultivated(traced) == [400, 0, 0, 0] and traced.areas().unresolved == 600
}

test "a disputed sublease leaves the land above it counted" {
  var statements = chain()
  statements[2].taken_in = [sharecrop(bo, 250)]
  traced = trace_parcel(1000, statements)
  expect cultivated(traced) == [400, 350, 0, 0] and traced.areas().unresolved == 250
}

test "a tenant's own land is counted beside what's disputed" {
  var statements = chain()
  statements[1].owned = 300
  statements[1].taken_in = []
  traced = trace_parcel(1300, statements)
  expect cultivated(traced) == [400, 100, 200, 0] and traced.areas().unresolved == 600
}

test "a tenant can't pass on more than it took in" {
  var statements = chain()
  statements[1].let_out = [sharecrop(cy, 900)]
  statements[2].taken_in = [sharecrop(bo, 900)]
  expect cultivated(trace_parcel(1000, statements)) == [400, 0, 600, 0]
}

test "land with no known owner is unresolved" {
  expect trace_parcel(1000, []).areas() == Areas { unresolved: 1000 }
  expect trace_parcel(1000, chain()[1..]).areas() == Areas { unresolved: 1000 }
  expect trace_parcel(1001, chain()).areas() == Areas { cultivated: 1000, unresolved: 1 }
}

test "owners who claim too much are counted for what's surely theirs" {
  rivals = [Statement { household: ann, owned: 700 }, Statement { household: bo, owned: 400 }]
  expect cultivated(trace_parcel(1000, rivals)) == [600, 300, 0, 0]
  expect cultivated(trace_parcel(400, rivals)) == [0, 0, 0, 0]
}

test "when less is left than a household reports, its idle land is counted first" {
  traced = trace_parcel(1000, [
    Statement { household: ann, owned: 1000, idle: 200 },
    Statement { household: bo, taken_in: [lease(ann, 300)] },
  ])
  expect traced.areas() == Areas { cultivated: 500, idle: 200, unresolved: 300 }
}

fn let_back(owned: Area, back: Area) -> List<Statement> {
  [
    Statement { household: ann, owned, let_out: [lease(bo, 600)], taken_in: [sharecrop(bo, back)] },
    Statement { household: bo, taken_in: [lease(ann, 600)], let_out: [sharecrop(ann, back)] },
  ]
}

test "an owner may sharecrop part of its own field back" {
  expect cultivated(trace_parcel(1000, let_back(owned: 1000, back: 200))) == [600, 400, 0, 0]
}

test "a ring of lettings can't make land" {
  expect trace_parcel(100, let_back(owned: 100, back: 600)).areas() == Areas { unresolved: 100 }
}

test "a chain of 20,000 subleases is followed to its end" {
  last = 20_000
  statements = List.filled_by(last + 1, household => Statement {
    household,
    owned: if household == 0 { 7 } else { 0 },
    taken_in: if household == 0 { [] } else { [lease(household - 1, 7)] },
    let_out: if household == last { [] } else { [lease(household + 1, 7)] },
  })

  expect trace_parcel(7, statements).holders[last].cultivated == 7
}
