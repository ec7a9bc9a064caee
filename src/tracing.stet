// Follows one parcel from its owners, down the lettings, to those who work it.
import ./land { Area, HouseholdId, Statement }
import ./landlords
import ./ledger { Ledger, surely_owned }
import ./lettings { Letting }

type ByLandlord = Map<HouseholdId, List<Letting>>

// Takes at most one statement from each household.
pub fn trace_parcel(size: Area, statements: [Statement]) -> Ledger {
  claim result.size == size
  claim every household: HouseholdId {
    result.owned(household) == surely_owned(size, statements, household)
  }

  claim every household: HouseholdId { is_counted(result, statements, household) }

  all = lettings.pair_up(statements)
  by_landlord = all.group_by(letting => letting.landlord)
  var traced = Ledger(size, statements)
  for group in landlords.in_order(all) { let_out_group(edit traced, group, by_landlord) }
  count_everyone(edit traced, statements)
  traced
}

// A household is counted for all that's left to it after its lettings, first as the idle land that
// it reports and then as cultivated. One that made no statement is counted for nothing.
spec fn is_counted(traced: Ledger, statements: [Statement], household: HouseholdId) -> Bool {
  own = statements.first_where(statement => statement.household == household)
    else return traced.cultivated(household) == 0 and traced.idle(household) == 0

  traced.cultivated(household) + traced.idle(household) == traced.left_to(household)
    and traced.idle(household) == min(own.idle, traced.left_to(household))
}

fn count_everyone(edit traced: Ledger, statements: [Statement]) {
  proved require traced.has_counted_nobody()
  claim traced.size == old traced.size and traced.transfers == old traced.transfers
  claim traced.has_same_owners(old traced)
  claim every household: HouseholdId { is_counted(traced, statements, household) }

  for at, statement in statements {
    invariant every household: HouseholdId { is_counted(traced, statements[..at], household) }

    traced.count(statement.household, statement.idle)
  }
}

// A ring needn't be a mistake, since an owner may lease a field out and sharecrop part of it back.
// Whoever can already cover their agreed lettings goes first, as more land wouldn't change those.
// The rest are short, and no order among them is fair, so their lettings along the ring are held.
fn let_out_group(edit traced: Ledger, group: [HouseholdId], by_landlord: ByLandlord) {
  claim traced.size == old traced.size and traced.has_same_owners(old traced)
  claim if (old traced).has_counted_nobody() { traced.has_counted_nobody() }

  var waiting = group.map(landlord => (landlord, agreed_area(by_landlord[landlord])))
  while waiting.find_where(((landlord, needed)) => traced.in_hand(landlord) >= needed) is some(at) {
    (landlord, _) = waiting.swap_remove(at)
    traced.let_out(landlord, by_landlord[landlord], ring: Set())
  }

  ring = Set.of(group)
  for (landlord, _) in waiting { traced.let_out(landlord, by_landlord[landlord], ring) }
}

fn agreed_area(own: [Letting]) -> Int {
  own.sum(letting => if letting.is_agreed() { letting.area() } else { 0 })
}
