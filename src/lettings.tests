import ./examples { ann, bo, cy, lease, sharecrop }

// Pairs what Ann says she lets to Bo with what he says he takes from her.
fn ann_to_bo(let_out: List<Deal>, taken_in: List<Deal>) -> Letting {
  statements = [Statement { household: ann, let_out }, Statement { household: bo, taken_in }]
  [letting] = pair_up(statements) else panic("two sides make one letting")
  expect letting.landlord == ann and letting.tenant == bo
  letting
}

test "a letting that both sides report is one letting" {
  letting = ann_to_bo([lease(bo, 600), sharecrop(bo, 50)], [sharecrop(ann, 50), lease(ann, 600)])
  expect letting.is_agreed() and letting.area() == 650
}

test "sides that differ on the area dispute the larger figure" {
  (given, taken) = each((600, 500), (500, 600))
  letting = ann_to_bo([lease(bo, given)], [lease(ann, taken)])
  expect not letting.is_agreed() and letting.area() == 600
}

test "sides that differ on the terms dispute the land once" {
  letting = ann_to_bo([lease(bo, 600)], [sharecrop(ann, 600)])
  expect not letting.is_agreed() and letting.area() == 600
}

test "one side's word isn't agreement" {
  expect not ann_to_bo([lease(bo, 600)], []).is_agreed()
  expect not ann_to_bo([], [lease(ann, 600)]).is_agreed()
}

test "lettings in opposite directions are kept apart, and sorted" {
  statement = Statement {
    household: bo,
    let_out: [lease(cy, 1), lease(ann, 2)],
    taken_in: [lease(ann, 2)],
  }

  pairs = pair_up([statement]).map(letting => (letting.landlord, letting.tenant))
  expect pairs == [(ann, bo), (bo, ann), (bo, cy)]
}
