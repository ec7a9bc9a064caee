// What holds of the ledger while landlords are letting out.
part of tracing

spec fn lettings_by(all: [Letting], landlord: HouseholdId) -> [Letting] {
  all.filter(letting => letting.sides.landlord == landlord)
}

spec fn listed(by_landlord: ByLandlord, landlord: HouseholdId) -> [Letting] {
  if by_landlord.get(landlord) is some(own) { own } else { [] }
}

spec fn is_grouped(by_landlord: ByLandlord) -> Bool {
  every landlord: HouseholdId {
    every letting in listed(by_landlord, landlord) { letting.sides.landlord == landlord }
  }
}

spec fn least_by(all: [Letting], landlord: HouseholdId) -> Int {
  all.sum(letting => if letting.sides.landlord == landlord {
    ledger.smaller_figure(letting)
  } else {
    0
  })
}

spec fn needed_by(by_landlord: ByLandlord, landlord: HouseholdId) -> Int {
  listed(by_landlord, landlord).sum(letting => ledger.smaller_figure(letting))
}

spec fn is_covered(traced: Ledger, by_landlord: ByLandlord, landlord: HouseholdId) -> Bool {
  needed_by(by_landlord, landlord) <= traced.received(landlord)
}

// None of these has let out yet, and none is listed twice.
spec fn is_ready(traced: Ledger, group: [HouseholdId]) -> Bool {
  traced.has_counted_nobody()
    and group.all_distinct(landlord => landlord)
    and every landlord in group { traced.made_by(landlord).is_empty() }
}

spec fn is_done(traced: Ledger, by_landlord: ByLandlord, landlord: HouseholdId) -> Bool {
  lettings_in(traced.made_by(landlord)) == listed(by_landlord, landlord)
    and has_let_fairly(traced, landlord)
}

spec fn has_only_let_out(traced: Ledger, before: Ledger) -> Bool {
  traced.size == before.size and traced.has_same_owners(before) and traced.has_counted_nobody()
}

spec fn lets_to(group: [HouseholdId], by_landlord: ByLandlord, tenant: HouseholdId) -> Bool {
  any landlord in group {
    any letting in listed(by_landlord, landlord) {
      letting.sides.tenant == tenant and letting.is_agreed()
    }
  }
}

// Outside the group, nobody has let out, and only its tenants have received anything.
spec fn has_left_others_alone(
  traced: Ledger,
  before: Ledger,
  group: [HouseholdId],
  by_landlord: ByLandlord,
) -> Bool {
  every other: HouseholdId {
    (group.has(other) or traced.made_by(other) == before.made_by(other))
      and (lets_to(group, by_landlord, other) or traced.received(other) == before.received(other))
  }
}

proof fn same_for_each_landlord(transfers: [Transfer], all: [Letting]) {
  require every landlord: HouseholdId {
    lettings_in(transfers.filter(transfer => transfer.letting.sides.landlord == landlord))
      == lettings_by(all, landlord)
  }

  claim is_permutation(lettings_in(transfers), all)

  prove every letting in lettings_in(transfers) + all {
    lettings_in(transfers).count_of(letting) == all.count_of(letting)
  } by {
    counted_by_landlord(transfers, letting)
  }
}

proof fn counted_by_landlord(transfers: [Transfer], letting: Letting) {
  claim lettings_in(
    transfers.filter(transfer => transfer.letting.sides.landlord == letting.sides.landlord)
  ).count_of(letting) == lettings_in(transfers).count_of(letting)
}

proof fn allotted_fairly(made: [Transfer], available: Int, own: [Letting], ring: Set<HouseholdId>) {
  require ledger.is_allotted(made, available, own, ring)
  claim if ring.is_empty() and own.sum(letting => ledger.smaller_figure(letting)) <= available {
    is_met_in_full(made)
  }
}

proof fn cut_off_as_said(traced: Ledger, statements: [Statement], tolerance: Int, all: [Letting]) {
  require is_permutation(lettings_in(traced.transfers), all)
  require every letting in all { lettings.is_as_said(statements, letting.sides) }
  require every letting in all {
    if letting.is_tolerated { lettings.is_agreed_in(statements, letting.pair(), tolerance) }
  }

  require tolerance >= 0
  require every household: HouseholdId {
    traced.owned(household) == surely_owned(traced.size, statements, household)
  }

  claim every below: Set<HouseholdId> {
    if has_no_agreed_source(statements, tolerance, below) {
      ledger.is_cut_off(traced.holders, traced.transfers, below)
    }
  } by {
    prove every household in below { traced.owned(household) == 0 }

    prove every transfer in traced.transfers {
      if transfer.passed > 0 {
        lettings.is_agreed_in(statements, transfer.letting.pair(), tolerance)
      }
    }
  }
}

proof fn filtered_alike(made: [Transfer], landlord: HouseholdId) {
  claim lettings_in(made.filter(transfer => transfer.letting.sides.landlord == landlord))
    == lettings_by(lettings_in(made), landlord)
}

proof fn least_is_needed(all: [Letting], landlord: HouseholdId) {
  claim least_by(all, landlord)
    == lettings_by(all, landlord).sum(letting => ledger.smaller_figure(letting))
}
