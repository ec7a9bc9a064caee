import ./examples { ann, bo, cy, dee }
import ./lettings { Sides, Version }

fn agreed(landlord: HouseholdId, tenant: HouseholdId) -> Letting {
  said = Version { lease: 1 }
  Letting { sides: Sides { landlord, tenant, landlord_says: said, tenant_says: said } }
}

// Bo and Cy are on a ring. Cy's letting to Ann isn't agreed, so it doesn't put her on it.
fn ring_below_ann() -> List<Letting> {
  disputed = Letting { sides: Sides { ..agreed(cy, ann).sides, tenant_says: Version {} } }
  [agreed(cy, dee), agreed(cy, bo), agreed(bo, cy), agreed(ann, bo), disputed]
}

test "only those on a ring of agreed lettings share a group" {
  expect in_order(ring_below_ann()).map(group => group.sorted()) == [[ann], [bo, cy]]
  expect in_order([]).is_empty()
}

test "the check refuses a wrong order, a split ring, a missing landlord and a repeated one" {
  all = ring_below_ann()
  expect check_order([[ann], [cy, bo]], all)
  expect not check_order([[bo, cy], [ann]], all)
  expect not check_order([[ann], [bo], [cy]], all)
  expect not check_order([[bo, cy]], all)
  expect not check_order([[ann], [bo, cy, bo]], all)
  expect not check_order([[ann], [ann], [bo, cy]], all)
}
