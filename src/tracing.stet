// Follows one parcel from its owners, down the lettings, to those who work it.
import graph
import ./land { Area, HouseholdId, Statement }
import ./ledger { Ledger }
import ./lettings { Letting }

type ByLandlord = Map<HouseholdId, List<Letting>>

// Takes at most one statement from each household.
pub fn trace_parcel(size: Area, statements: [Statement]) -> Ledger {
  claim result.size == size

  all = lettings.pair_up(statements)
  by_landlord = all.group_by(letting => letting.landlord)
  var traced = Ledger(size, statements)
  for group in landlords_first(all) { let_out_group(edit traced, group, by_landlord) }
  for statement in statements { traced.count(statement.household, statement.idle) }
  traced
}

// Returns the landlords so that each comes after those it takes land from. Those whose agreed
// lettings go round in a ring share a group, and any other is alone in its own.
fn landlords_first(all: [Letting]) -> List<List<HouseholdId>> {
  landlords = Set.of(all.map(letting => letting.landlord))
  sublet = all.filter(letting => letting.is_agreed() and landlords.has(letting.tenant))
  edges = sublet.map(letting => (letting.tenant, letting.landlord))
  graph.strongly_connected_components(landlords.keys(), edges)
}

// A ring needn't be a mistake, since an owner may lease a field out and sharecrop part of it back.
// Whoever can already cover their agreed lettings goes first, as more land wouldn't change those.
// The rest are short, and no order among them is fair, so their lettings along the ring are held.
fn let_out_group(edit traced: Ledger, group: [HouseholdId], by_landlord: ByLandlord) {
  claim traced.size == old traced.size

  var waiting = group.map(landlord => (landlord, agreed_area(by_landlord[landlord])))
  while waiting.find_where(((landlord, needed)) => traced.in_hand(landlord) >= needed) is some(at) {
    (landlord, _) = waiting.swap_remove(at)
    traced.let_out(landlord, by_landlord[landlord], ring: Set())
  }

  ring = Set.of(group)
  for (landlord, _) in waiting { traced.let_out(landlord, by_landlord[landlord], ring) }
}

fn agreed_area(own: [Letting]) -> Int {
  own.sum(letting => if letting.is_agreed() { letting.area() } else { 0 })
}
