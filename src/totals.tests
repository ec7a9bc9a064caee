import ./examples { ann, bo, lease, unruled_parcel }
import ./land { Statement }

test "a household's land is added up across parcels, and a mere landlord has none" {
  let_to_bo: List<Statement> = [
    Statement { household: ann, owned: 600, let_out: [lease(bo, 600)] },
    Statement { household: bo, taken_in: [lease(ann, 600)], idle: 50 },
  ]

  totals = add_up([
    unruled_parcel(1, 600, let_to_bo),
    unruled_parcel(2, 300, [Statement { household: bo, owned: 200 }]),
  ])

  expect (totals.size, totals.cultivated, totals.idle, totals.unresolved) == (900, 750, 50, 100)
  expect totals.by_household == Map.of_pairs([(bo, Worked { cultivated: 750, idle: 50 })])
}
