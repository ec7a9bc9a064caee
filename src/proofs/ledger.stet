// Why landlords who let out together can't make land between them.
part of ledger

// The tenants of `taken` have gained its land, and the landlords of `given` have parted with it.
spec fn has_moved(
  before: Map<HouseholdId, Holder>,
  after: Map<HouseholdId, Holder>,
  taken: [Transfer],
  given: [Transfer],
) -> Bool {
  all_kept(after)
      == all_kept(before) + taken.sum(each => each.passed) - given.sum(each => each.passed)
    and (every household: HouseholdId {
      (was, now) = (before.get(household) else Holder {}, after.get(household) else Holder {})
      now.in_hand == was.in_hand + passed_to(taken, household) - let_out_by(given, household)
        and now.contested == was.contested + unmet_by(given, household)
        and now.owned == was.owned
        and now.shortfall == was.shortfall
        and now.cultivated == was.cultivated
        and now.idle == was.idle
    })
    and every group: Set<HouseholdId> {
      kept_in(after, group)
        == kept_in(before, group) + passed_into(taken, group) - passed_from(given, group)
    }
}

spec fn all_kept(holders: Map<HouseholdId, Holder>) -> Int {
  holders.values().sum(holder => holder.in_hand + holder.cultivated + holder.idle)
}

spec fn kept_in(holders: Map<HouseholdId, Holder>, group: Set<HouseholdId>) -> Int {
  holders.entry_list().sum(entry => {
    if group.has(entry.key) {
      entry.value.in_hand + entry.value.cultivated + entry.value.idle
    } else {
      0
    }
  })
}

spec fn passed_into(made: [Transfer], group: Set<HouseholdId>) -> Int {
  made.sum(transfer => if group.has(transfer.letting.sides.tenant) { transfer.passed } else { 0 })
}

spec fn passed_from(made: [Transfer], group: Set<HouseholdId>) -> Int {
  made.sum(transfer => if group.has(transfer.letting.sides.landlord) { transfer.passed } else { 0 })
}

// They had nothing and no more entered than left, so what they have adds up to 0 at most.
proof fn cut_off_keep_nothing(
  before: Map<HouseholdId, Holder>,
  after: Map<HouseholdId, Holder>,
  made: [Transfer],
  below: Set<HouseholdId>,
) {
  require kept_in(after, below)
    == kept_in(before, below) + passed_into(made, below) - passed_from(made, below)
  require every household in below { kept_by(before, household) == 0 }
  require every transfer in made {
    if below.has(transfer.letting.sides.tenant) and transfer.passed > 0 {
      below.has(transfer.letting.sides.landlord)
    }
  }

  claim every household in below { kept_by(after, household) == 0 }
}

// Different households can't have more in hand between them than the parcel has.
pub proof fn in_hand_fits(traced: Ledger, households: [HouseholdId]) {
  require households.all_distinct(household => household)
  claim households.sum(household => traced.in_hand(household)) <= traced.size

  in_hand_by_entry(traced, households)
}

spec fn in_hand_among(holders: Map<HouseholdId, Holder>, households: [HouseholdId]) -> Int {
  holders.entry_list().sum(entry => if households.has(entry.key) { entry.value.in_hand } else { 0 })
}

proof fn in_hand_by_entry(traced: Ledger, households: [HouseholdId]) {
  require households.all_distinct(household => household)
  claim households.sum(household => traced.in_hand(household))
    <= in_hand_among(traced.holders, households)

  if households.last() is some(last) {
    rest = households[..households.size - 1]
    in_hand_by_entry(traced, rest)
    prove traced.in_hand(last) <= in_hand_among(traced.holders, [last])
  }
}
