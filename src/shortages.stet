// A landlord is short if it can't cover its agreed lettings. Land then stays unresolved in its
// hands, as nobody knows which tenant has it, and the tenants whose lettings are cut may be short
// in turn. So a problem that costs one household land, which is its loss, can hold up land far
// below it.
import ./land { HouseholdId }
import ./landlords
import ./ledger { Ledger, Transfer }

// One landlord that's short, or all such landlords on one ring, since what holds one of those holds
// them all.
pub data Shortage {
  in_hand: Int,
  is_ring: Bool,
  cuts: List<Int> = [],                 // What each agreed letting didn't pass.
  spreads_to: List<(Place, Int)> = [],  // The cuts to tenants who are short too.
}

// Each square meter that a landlord lacks is cut from every one of its agreed lettings, and so is
// lost to each of those tenants in turn. It may be all that holds a ring, so that counts in full.
pub fn Shortage.part_of(self, cut: Int, loss: Int) -> Int {
  if @is_ring and loss > 0 { cut } else { min(cut, loss) }
}

// How much of its land is unresolved because of this loss, or is `reserved` for held lettings.
pub fn Shortage.explained_by(self, loss: Int, reserved: Int = 0) -> Int {
  if @is_ring and loss > 0 { return @in_hand }
  min(reserved + @cuts.sum(cut => min(cut, loss)), @in_hand)
}

// In `all`, a shortage comes before those that it spreads to. `places` says where each landlord
// that's short is in that list.
pub data Shortages { all: List<Shortage> = [], places: Map<HouseholdId, Place> = Map() }
pub type Place = Size

pub fn shortages_in(traced: Ledger) -> Shortages {
  var shortages = Shortages {}
  unmet = traced.transfers.filter(transfer => transfer.passed < transfer.letting.agreed_area())
  if unmet.is_empty() { return shortages }

  short = Set.of(unmet.map(transfer => transfer.letting.sides.landlord))
  for group in landlords.in_order(traced.transfers.map(transfer => transfer.letting)) {
    members = group.filter(landlord => short.has(landlord))
    if members.is_empty() { continue }
    for landlord in members { shortages.places[landlord] = shortages.all.size }
    in_hand = members.sum(landlord => traced.in_hand(landlord))
    shortages.all.push(Shortage { in_hand, is_ring: group.size > 1 })
  }

  for Transfer { letting, passed, .. } in unmet {
    (place, cut) = (shortages.places[letting.sides.landlord], letting.area() - passed)
    shortages.all[place].cuts.push(cut)
    if shortages.places.get(letting.sides.tenant) is some(below) and below != place {
      shortages.all[place].spreads_to.push((below, cut))
    }
  }

  shortages
}

// Takes each shortage's own loss, and adds what reaches it from the shortages above.
pub fn Shortages.spread(self, take losses: List<Int>) -> List<Int> {
  for place, shortage in @all {
    for (below, cut) in shortage.spreads_to {
      losses[below] += shortage.part_of(cut, losses[place])
    }
  }

  losses
}
