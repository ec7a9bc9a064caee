// Follows one parcel from its owners, down the lettings, to those who work it.
import ./land { Area, HouseholdId, Statement, Tolerance }
import ./landlords { is_among }
import ./ledger { Ledger, Transfer, is_shared_out, surely_owned }
import ./lettings { Letting }

part proofs/tracing

type ByLandlord = Map<HouseholdId, List<Letting>>

// Takes at most one statement from each household.
pub fn trace_parcel(size: Area, statements: [Statement], tolerance: Tolerance) -> Ledger {
  claim result.size == size
  claim every household: HouseholdId {
    result.owned(household) == surely_owned(size, statements, household)
  }

  // Each letting is dealt with once. These don't say that an agreed one which is held is on a ring,
  // only that its landlord is short. tracing.tests checks that against a model.
  claim is_permutation(lettings_in(result.transfers), lettings.pair_up(statements, tolerance))
  claim every landlord: HouseholdId { has_let_fairly(result, landlord) }
  claim every household: HouseholdId { is_counted(result, statements, household) }

  // No tenant is passed land that both sides of another letting, held or not, say is let there.
  claim every landlord: HouseholdId {
    leaves_room(result.made_by(landlord), result.received(landlord))
  }

  // Nobody below a disputed letting is counted for its land, however far down they are.
  claim every below: Set<HouseholdId> {
    if has_no_agreed_source(statements, tolerance, below) {
      every household in below { result.cultivated(household) + result.idle(household) == 0 }
    }
  }

  var traced = Ledger(size, statements)
  all = lettings.pair_up(statements, tolerance)
  let_out_all(edit traced, all)
  count_everyone(edit traced, statements)
  proof cut_off_as_said(traced, statements, tolerance, all)
  traced
}

// None of these says that it owns land, or has an agreed letting from anyone but another of them.
spec fn has_no_agreed_source(
  statements: [Statement],
  tolerance: Int,
  below: Set<HouseholdId>,
) -> Bool {
  (every statement in statements { statement.owned == 0 or not below.has(statement.household) })
    and every pair: lettings.Pair {
      if below.has(pair.1) and lettings.is_agreed_in(statements, pair, tolerance) {
        below.has(pair.0)
      }
    }
}

spec fn leaves_room(made: [Transfer], received: Int) -> Bool {
  let_by_both = made.sum(transfer => ledger.smaller_figure(transfer.letting))
  every transfer in made {
    transfer.passed == 0
      or transfer.passed + let_by_both - ledger.smaller_figure(transfer.letting) <= received
  }
}

spec fn lettings_in(transfers: [Transfer]) -> [Letting] {
  transfers.map(transfer => transfer.letting)
}

// If all that a landlord ever receives covers the smaller figure of each of its lettings, the
// agreed ones pass in full. Otherwise each one that isn't held passes its sure share of that.
spec fn has_let_fairly(traced: Ledger, landlord: HouseholdId) -> Bool {
  made = traced.made_by(landlord)
  if made.sum(transfer => ledger.smaller_figure(transfer.letting)) <= traced.received(landlord) {
    is_met_in_full(made)
  } else {
    is_shared_out(made, traced.received(landlord))
      and every transfer in made { transfer.is_held or transfer.letting.is_agreed() }
  }
}

spec fn is_met_in_full(made: [Transfer]) -> Bool {
  every transfer in made {
    transfer.is_held == not transfer.letting.is_agreed()
      and transfer.passed == ledger.agreed_area(transfer.letting)
  }
}

// A household is counted for all that's left to it after its lettings, first as the idle land that
// it reports and then as cultivated. One that made no statement, or that hasn't been interviewed,
// is counted for nothing.
spec fn is_counted(traced: Ledger, statements: [Statement], household: HouseholdId) -> Bool {
  own = statements.first_where(
    statement => statement.household == household and statement.is_interviewed
  ) else return traced.cultivated(household) == 0 and traced.idle(household) == 0

  traced.cultivated(household) + traced.idle(household) == traced.left_to(household)
    and traced.idle(household) == min(own.idle, traced.left_to(household))
}

fn count_everyone(edit traced: Ledger, statements: [Statement]) {
  proved require traced.has_counted_nobody()
  claim traced.size == old traced.size and traced.transfers == old traced.transfers
  claim traced.has_same_owners(old traced)
  claim every household: HouseholdId { is_counted(traced, statements, household) }

  for at, statement in statements {
    invariant every household: HouseholdId { is_counted(traced, statements[..at], household) }

    if statement.is_interviewed { traced.count(statement.household, statement.idle) }
  }
}

fn let_out_all(edit traced: Ledger, all: [Letting]) {
  proved require traced.transfers.is_empty() and traced.has_counted_nobody()
  claim has_only_let_out(traced, old traced)
  claim is_permutation(lettings_in(traced.transfers), all)
  claim every landlord: HouseholdId { has_let_fairly(traced, landlord) }

  by_landlord = all.group_by(letting => letting.sides.landlord)
  prove every landlord: HouseholdId { listed(by_landlord, landlord) == lettings_by(all, landlord) }
  groups = landlords.in_order(all)
  for at, group in groups {
    invariant every landlord: HouseholdId {
      if is_among(groups[..at], landlord) {
        is_done(traced, by_landlord, landlord)
      } else {
        traced.made_by(landlord).is_empty()
      }
    }

    prove every household: HouseholdId {
      if is_among(groups[..at], household) { not lets_to(group, by_landlord, household) }
    }

    let_out_group(edit traced, group, by_landlord)
  }

  prove every landlord: HouseholdId {
    lettings_in(traced.made_by(landlord)) == lettings_by(all, landlord)
  }

  proof same_for_each_landlord(traced.transfers, all)
}

// A ring needn't be a mistake, since an owner may lease a field out and sharecrop part of it back.
// Whoever can already cover their lettings goes first, as more land wouldn't change those.
// The rest need land from each other. If their accounts add up, they let out together. Otherwise no
// order among them is fair, so their lettings along the ring are held.
fn let_out_group(edit traced: Ledger, group: [HouseholdId], by_landlord: ByLandlord) {
  proved require is_ready(traced, group) and is_grouped(by_landlord)
  claim has_only_let_out(traced, old traced)
  claim has_left_others_alone(traced, old traced, group, by_landlord)
  claim every landlord in group { is_done(traced, by_landlord, landlord) }

  short = let_out_covered(edit traced, group, by_landlord)
  if let_out_together(edit traced, short, by_landlord) { return }

  spec before = traced
  ring = Set.of(group)
  for at, landlord in short {
    invariant has_left_others_alone(traced, old traced, group, by_landlord)
    invariant every member in group { traced.received(member) == before.received(member) }
    invariant every member in group {
      if short[at..].has(member) {
        traced.made_by(member).is_empty()
      } else {
        is_done(traced, by_landlord, member)
      }
    }

    let_out_one(edit traced, landlord, by_landlord, ring)
  }
}

// Returns false, and does nothing, if the landlords' lettings don't add up.
fn let_out_together(edit traced: Ledger, short: [HouseholdId], by_landlord: ByLandlord) -> Bool {
  proved require is_ready(traced, short) and is_grouped(by_landlord)
  claim if not result { identical(traced, old traced) }
  claim has_only_let_out(traced, old traced)
  claim has_left_others_alone(traced, old traced, short, by_landlord)
  claim every household: HouseholdId {
    traced.received(household) >= (old traced).received(household)
  }

  claim if result {
    every landlord in short { is_done(traced, by_landlord, landlord) }
  }

  var waiting = List<Letting>()
  for at, landlord in short {
    invariant every each: HouseholdId {
      lettings_by(waiting, each)
        == if short[..at].has(each) { listed(by_landlord, each) } else { [] }
    }

    invariant every letting in waiting {
      short.has(letting.sides.landlord) and listed(by_landlord, letting.sides.landlord).has(letting)
    }

    waiting.extend(by_landlord[landlord])
  }

  if not adds_up(traced, short, waiting) { return false }
  spec before = traced
  traced.let_out_together(waiting)
  prove every household: HouseholdId {
    lets_to(short, by_landlord, household) or ledger.agreed_to(waiting, household) == 0
  }

  prove every household: HouseholdId { ledger.agreed_to(waiting, household) >= 0 }
  prove every landlord in short {
    lettings_in(traced.made_by(landlord)) == listed(by_landlord, landlord)
  } by {
    filtered_alike(ledger.in_full(waiting), landlord)
  }

  prove every landlord in short { is_covered(traced, by_landlord, landlord) } by {
    least_is_needed(waiting, landlord)
    prove before.in_hand(landlord) == before.received(landlord)
  }

  prove every other: HouseholdId {
    short.has(other) or traced.made_by(other) == before.made_by(other)
  } by {
    filtered_alike(ledger.in_full(waiting), other)
  }

  prove every landlord in short { is_met_in_full(traced.made_by(landlord)) }
  prove every other: HouseholdId {
    traced.made_by(other).sum(transfer => ledger.smaller_figure(transfer.letting))
      == lettings_in(traced.made_by(other)).sum(letting => ledger.smaller_figure(letting))
  }

  true
}

// Whether each of these landlords could cover its lettings, if they all passed in full. One that's
// larger than all the land in their hands would have to hold the same piece twice.
fn adds_up(traced: Ledger, short: [HouseholdId], waiting: [Letting]) -> Bool {
  proved require short.all_distinct(landlord => landlord)
  claim if result {
    every letting in waiting { ledger.agreed_area(letting) <= traced.size }
  }

  claim if result {
    every household: HouseholdId {
      ledger.agreed_by(waiting, household) <= least_by(waiting, household)
        and least_by(waiting, household)
          <= traced.in_hand(household) + ledger.agreed_to(waiting, household)
    }
  }

  var gains = Map<HouseholdId, Int>()
  for at, letting in waiting {
    invariant every household: HouseholdId {
      (gains.get(household) else 0)
        == ledger.agreed_to(waiting[..at], household) - least_by(waiting[..at], household)
    }

    gains.get_or_insert(letting.sides.landlord, 0) -= letting.least_area()
    gains.get_or_insert(letting.sides.tenant, 0) += letting.agreed_area()
  }

  proof ledger.in_hand_fits(traced, short)
  in_hand = short.sum(landlord => traced.in_hand(landlord))
  gains.all((household, gain) => traced.in_hand(household) + gain >= 0)
    and waiting.all(letting => letting.agreed_area() <= in_hand)
}

// Returns the landlords that are left, none of whom can cover its lettings.
fn let_out_covered(
  edit traced: Ledger,
  group: [HouseholdId],
  by_landlord: ByLandlord,
) -> List<HouseholdId> {
  proved require is_ready(traced, group)
  claim has_only_let_out(traced, old traced)
  claim has_left_others_alone(traced, old traced, group, by_landlord)
  claim is_ready(traced, result)
  claim every landlord in result {
    group.has(landlord) and not is_covered(traced, by_landlord, landlord)
  }

  claim every landlord in group {
    result.has(landlord)
      or (is_covered(traced, by_landlord, landlord) and is_done(traced, by_landlord, landlord))
  }

  var waiting = group.map(landlord => (landlord, needed_for(by_landlord[landlord])))
  while waiting.find_where(((landlord, needed)) => traced.in_hand(landlord) >= needed) is some(at) {
    invariant has_left_others_alone(traced, old traced, group, by_landlord)
    invariant waiting.all_distinct(entry => entry.0)
    invariant every entry in waiting {
      group.has(entry.0)
        and traced.made_by(entry.0).is_empty()
        and entry.1 == needed_by(by_landlord, entry.0)
    }

    invariant every member in group {
      waiting.any(entry => entry.0 == member)
        or (is_covered(traced, by_landlord, member) and is_done(traced, by_landlord, member))
    }

    (landlord, _) = waiting.swap_remove(at)
    let_out_one(edit traced, landlord, by_landlord, ring: Set())
  }

  waiting.map(((landlord, _)) => landlord)
}

// Makes one landlord's lettings. A landlord that's short has to be in `ring`, so that no more land
// reaches it afterward.
fn let_out_one(
  edit traced: Ledger,
  landlord: HouseholdId,
  by_landlord: ByLandlord,
  ring: Set<HouseholdId>,
) {
  proved require traced.has_counted_nobody() and traced.made_by(landlord).is_empty()
  proved require if is_covered(traced, by_landlord, landlord) {
    ring.is_empty()
  } else {
    ring.has(landlord)
  }

  claim has_only_let_out(traced, old traced)
  claim has_left_others_alone(traced, old traced, [landlord], by_landlord)
  claim is_done(traced, by_landlord, landlord)
  claim every other: HouseholdId { traced.received(other) >= (old traced).received(other) }
  claim every other in ring { traced.received(other) == (old traced).received(other) }
  claim every other: HouseholdId {
    if other != landlord
        and is_done(old traced, by_landlord, other)
        and (is_covered(old traced, by_landlord, other) or ring.has(other)) {
      is_done(traced, by_landlord, other)
    }
  }

  spec before = traced
  traced.let_out(landlord, by_landlord[landlord], ring)
  proof allotted_fairly(
    traced.made_by(landlord),
    before.received(landlord),
    listed(by_landlord, landlord),
    ring,
  )
  prove every other: HouseholdId {
    traced.made_by(other).sum(transfer => ledger.smaller_figure(transfer.letting))
      == lettings_in(traced.made_by(other)).sum(letting => ledger.smaller_figure(letting))
  }
}

// The land that it takes to cover a landlord's lettings. One side's word alone adds nothing to it.
fn needed_for(own: [Letting]) -> Int {
  claim result == own.sum(letting => ledger.smaller_figure(letting))

  own.sum(letting => letting.least_area())
}
