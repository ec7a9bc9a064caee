import ./examples { ann, bo, cy, lease, sharecrop }

// Pairs what Ann says she lets to Bo with what he says he takes from her.
fn ann_to_bo(let_out: List<Deal>, taken_in: List<Deal>, tolerance: Tolerance = 0) -> Letting {
  statements = [Statement { household: ann, let_out }, Statement { household: bo, taken_in }]
  [letting] = pair_up(statements, tolerance) else panic("two sides make one letting")
  expect letting.sides.landlord == ann and letting.sides.tenant == bo
  letting
}

test "a letting that both sides report is one letting" {
  letting = ann_to_bo([lease(bo, 600), sharecrop(bo, 50)], [sharecrop(ann, 50), lease(ann, 600)])
  expect letting.is_agreed() and letting.area() == 650
}

test "sides that differ on the area dispute the larger figure" {
  (given, taken) = each((600, 500), (500, 600))
  letting = ann_to_bo([lease(bo, given)], [lease(ann, taken)])
  expect not letting.is_agreed() and letting.area() == 600
}

test "sides that differ on the terms dispute the land once" {
  letting = ann_to_bo([lease(bo, 600)], [sharecrop(ann, 600)])
  expect not letting.is_agreed() and letting.area() == 600
}

test "one side's word isn't agreement" {
  expect not ann_to_bo([lease(bo, 600)], []).is_agreed()
  expect not ann_to_bo([], [lease(ann, 600)]).is_agreed()
}

test "sides within tolerance agree on the landlord's figure, and keep their own words" {
  taken = each(510, 559, 560, 600, 610)
  letting = ann_to_bo([lease(bo, 560)], [lease(ann, taken)], tolerance: 50)
  expect letting.is_agreed() and letting.area() == 560 and letting.least_area() == 560
  expect letting.sides.tenant_says.lease == taken and letting.is_tolerated == (taken != 560)
}

test "the tolerance is for each of the terms, and not for their sum" {
  given = [lease(bo, 300), sharecrop(bo, 200)]
  expect ann_to_bo(given, [lease(ann, 350), sharecrop(ann, 250)], 50).agreed_area() == 500
  expect not ann_to_bo(given, [lease(ann, 351), sharecrop(ann, 200)], 50).is_agreed()
  expect not ann_to_bo(given, [lease(ann, 350), sharecrop(ann, 149)], 50).is_agreed()
}

test "no tolerance covers a letting, or terms, that only one side reports" {
  expect not ann_to_bo([lease(bo, 1)], [], 1000).is_agreed()
  expect not ann_to_bo([], [sharecrop(ann, 1)], 1000).is_agreed()
  expect not ann_to_bo([lease(bo, 1)], [sharecrop(ann, 1)], 1000).is_agreed()
  expect not ann_to_bo([lease(bo, 9), sharecrop(bo, 1)], [lease(ann, 9)], 1000).is_agreed()
}

test "lettings in opposite directions are kept apart, and sorted" {
  statement = Statement {
    household: bo,
    let_out: [lease(cy, 1), lease(ann, 2)],
    taken_in: [lease(ann, 2)],
  }

  pairs = pair_up([statement], tolerance: 0)
    .map(letting => (letting.sides.landlord, letting.sides.tenant))
  expect pairs == [(ann, bo), (bo, ann), (bo, cy)]
}
