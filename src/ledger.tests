import ./examples { ann, bo, cy }
import ./lettings { Sides, Version }

fn from_ann(tenant: HouseholdId, given: Size, taken: Size) -> Letting {
  (landlord_says, tenant_says) = (Version { lease: given }, Version { lease: taken })
  Letting { sides: Sides { landlord: ann, tenant, landlord_says, tenant_says } }
}

test "land is unresolved until it's counted" {
  var ledger = Ledger(1000, [Statement { household: ann, owned: 900 }])
  expect ledger.areas() == Areas { unresolved: 1000 }
  ledger.count(ann, 200)
  expect ledger.areas() == Areas { cultivated: 700, idle: 200, unresolved: 100 }
}

test "an agreed letting reaches its tenant, and a disputed one reaches nobody" {
  var ledger = Ledger(1000, [Statement { household: ann, owned: 1000 }])
  ledger.let_out(ann, [from_ann(bo, 300, 300), from_ann(cy, 100, 200)], Set())
  for household in [ann, bo, cy] { ledger.count(household, 0) }
  expect [ann, bo, cy].map(household => ledger.holders[household].cultivated) == [500, 300, 0]
  expect ledger.areas().unresolved == 200
}

test "a landlord isn't counted for land that its tenants may have" {
  var ledger = Ledger(1000, [Statement { household: ann, owned: 1000 }])
  ledger.let_out(ann, [from_ann(bo, 700, 700), from_ann(cy, 500, 500)], Set())
  for household in [ann, bo, cy] { ledger.count(household, 0) }
  expect [ann, bo, cy].map(household => ledger.holders[household].cultivated) == [0, 500, 300]
  expect ledger.areas().unresolved == 200
}
