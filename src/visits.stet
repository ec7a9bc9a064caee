// Turns findings into return visits, and works out how much land each could settle.
import json { Json }
import ./findings { Finding, Loss, Problem }
import ./land { HouseholdId, ParcelId, ReportedParcel }
import ./landlords
import ./ledger { Ledger, Transfer }
import ./tracing

// What to ask about one parcel. `area` is the unresolved land that those problems hold up.
pub data Inquiry is Json { parcel: ParcelId, area: Size, problems: List<Problem> }

// With no household, it's a visit to one parcel, to find out whose that is.
pub data Visit { household: HouseholdId?, area: Size, parcels: List<Inquiry> }

pub fn plan(parcels: [ReportedParcel], interviewed: Set<HouseholdId>) -> List<Visit> {
  rank(parcels.flat_map(parcel => {
    traced = tracing.trace_parcel(parcel.size, parcel.counted(), parcel.tolerance)
    for_parcel(parcel.id, traced, to_report(traced, findings.find(traced, parcel, interviewed)))
  }))
}

// Leaves out the excused findings, unless that would leave unresolved land on no visit. A tenant
// who rounds up, and sublets it all in several pieces, may leave some in doubt between them.
pub fn to_report(traced: Ledger, take found: List<Finding>) -> List<Finding> {
  claim every finding in old found { finding.is_excused or result.has(finding) }

  if not found.any(finding => finding.is_excused) { return found }

  shortages = shortages_in(traced)
  is_unexplained = unexplained_by(found, shortages)
  found.retain(finding => {
    not finding.is_excused or finding.losses.any(loss => {
      loss.area > 0
        and shortages.places.get(loss.household) is some(place)
        and is_unexplained[place]
    })
  })

  found
}

// For each shortage, whether it holds up land, there or further down, that the findings which
// aren't excused don't account for.
fn unexplained_by(found: [Finding], shortages: Shortages) -> List<Bool> {
  var stake = Stake {}
  for finding in found {
    if finding.is_excused { continue }

    // Of rival owners, the one with the largest claim answers for the most.
    stake.add(finding, finding.losses.max_by(loss => loss.area)?.household, shortages)
  }

  var is_unexplained = shortages.all.map(shortage => shortage.in_hand > 0)
  stake.follow(shortages, (place, area) => {
    is_unexplained[place] = area < shortages.all[place].in_hand
  })

  for place, shortage in reverse shortages.all {
    if shortage.spreads_to.any(((below, _)) => is_unexplained[below]) {
      is_unexplained[place] = true
    }
  }

  is_unexplained
}

// Returns the visits that one parcel calls for.
fn for_parcel(parcel: ParcelId, traced: Ledger, found: [Finding]) -> List<Visit> {
  var by_household = Map<HouseholdId?, List<Size>>()
  for at, finding in found {
    if finding.ask.is_empty() { by_household.get_or_insert(none, []).push(at) }
    for household in finding.ask { by_household.get_or_insert(household, []).push(at) }
  }

  shortages = shortages_in(traced)
  by_household.map((household, own) => {
    var stake = Stake {}
    for at in own { stake.add(found[at], household, shortages) }
    area = stake.unresolved(traced, shortages)
    Visit {
      household,
      area,
      parcels: [Inquiry { parcel, area, problems: own.map(at => found[at].problem) }],
    }
  })
}

// What one household's findings call into question. Where they overlap, land is only counted once.
data Stake {
  unowned: Int = 0,                          // How much of the land that has no owner they explain.
  contested: Map<HouseholdId, Int> = Map(),  // Land in doubt, by its holder, if that isn't short.
  reserved: Map<Place, Int> = Map(),         // The same if it is, but only what both sides say.
  losses: Map<Place, Int> = Map(),           // How much of a shortage they may explain.
}

fn Stake.add(edit self, finding: Finding, visited: HouseholdId?, shortages: Shortages) {
  var most = Int.max_value()
  match finding.problem {
    :unclaimed(ownership) => @unowned = ownership.size - ownership.claimed
    :overclaimed(_) => {
      // One owner's claim takes no more from any other than the others take from it.
      own = finding.losses.first_where(loss => loss.household == visited)
        else panic("only owners are asked")
      most = own.area
      @unowned = finding.losses.sum(loss => min(loss.area, most))
    }
    :disputed(letting) | :unconfirmed(letting) => {
      if shortages.places.get(letting.landlord) is some(place) {
        @reserved.get_or_insert(place, 0) += letting.least_area()
      } else {
        @contested.get_or_insert(letting.landlord, 0) += letting.area()
      }
    }
    :unheard(remainder) => @contested.get_or_insert(remainder.household, 0) += remainder.area
    :circular(_) | :overdrawn(_) => {}
  }

  for Loss { household, area } in finding.losses {
    if area > 0 and shortages.places.get(household) is some(place) {
      @losses.get_or_insert(place, 0) += min(area, most)
    }
  }
}

fn Stake.unresolved(take self, traced: Ledger, shortages: Shortages) -> Size {
  var area = min(@unowned, traced.unowned)
  for landlord, claimed in @contested { area += min(claimed, traced.in_hand(landlord)) }
  @follow(shortages, (_, explained) => area += explained)
  area
}

// Calls `explains` with each shortage that the losses reach, and how much of its land they explain.
// Each square meter that a landlord lacks is cut from every one of its agreed lettings, and so is
// lost to each of those tenants in turn. It may be all that holds a ring, so that counts in full.
fn Stake.follow(take self, shortages: Shortages, explains: fn(Place, Int)) {
  var waiting = Heap<Place>()
  for place, _ in @losses { waiting.push(place, (a, b) => a < b) }
  while waiting.pop((a, b) => a < b) is some(place) {
    shortage = shortages.all[place]
    lacking = if shortage.is_ring { Int.max_value() } else { @losses[place] }
    area = if shortage.is_ring {
      shortage.in_hand
    } else {
      explained = (@reserved.get(place) else 0) + shortage.cuts.sum(cut => min(cut, lacking))
      min(explained, shortage.in_hand)
    }

    explains(place, area)
    for (below, cut) in shortage.spreads_to {
      if not @losses.has(below) { waiting.push(below, (a, b) => a < b) }
      @losses.get_or_insert(below, 0) += min(cut, lacking)
    }
  }
}

// A landlord who can't cover its lettings, or all such landlords on one ring, since what holds one
// of those holds them all. Their land is unresolved, as nobody knows which tenant has it.
data Shortage {
  in_hand: Int,
  is_ring: Bool,
  cuts: List<Int> = [],                 // What each agreed letting didn't pass.
  spreads_to: List<(Place, Int)> = [],  // The cuts to tenants who are short too.
}

// In `all`, a shortage comes before those that it spreads to.
data Shortages { all: List<Shortage> = [], places: Map<HouseholdId, Place> = Map() }
type Place = Size

fn shortages_in(traced: Ledger) -> Shortages {
  var shortages = Shortages {}
  unmet = traced.transfers.filter(transfer => transfer.passed < transfer.letting.agreed_area())
  if unmet.is_empty() { return shortages }

  short = Set.of(unmet.map(transfer => transfer.letting.landlord))
  for group in landlords.in_order(traced.transfers.map(transfer => transfer.letting)) {
    members = group.filter(landlord => short.has(landlord))
    if members.is_empty() { continue }
    for landlord in members { shortages.places[landlord] = shortages.all.size }
    in_hand = members.sum(landlord => traced.in_hand(landlord))
    shortages.all.push(Shortage { in_hand, is_ring: group.size > 1 })
  }

  for Transfer { letting, passed, .. } in unmet {
    (place, cut) = (shortages.places[letting.landlord], letting.area() - passed)
    shortages.all[place].cuts.push(cut)
    if shortages.places.get(letting.tenant) is some(below) and below != place {
      shortages.all[place].spreads_to.push((below, cut))
    }
  }

  shortages
}

// Joins each household's visits into one, and puts those that could settle the most first.
fn rank(take visits: List<Visit>) -> List<Visit> {
  claim every at in 1..result.size { result[at - 1].area >= result[at].area }

  // A household gets one visit, for all the land that it could settle in each parcel.
  claim every household: HouseholdId { result.count(visit => visit.household == household) <= 1 }
  claim every household: HouseholdId? {
    area_for(result, household) == area_for(old visits, household)
  }

  var ranked = List<Visit>(), by_household = Map<HouseholdId, Visit>()
  for at, visit in take visits {
    invariant every each in ranked { each.household is none }
    invariant every household, joined in by_household { joined.household == household }
    invariant area_for(ranked, none) == area_for((old visits)[..at], none)
    invariant every household: HouseholdId {
      (by_household.get(household)?.area else 0) == area_for((old visits)[..at], household)
    }

    household = visit.household else {
      ranked.push(visit)
      continue
    }

    edit joined = by_household.get_or_insert(household, Visit { household, area: 0, parcels: [] })
    joined.area += visit.area
    joined.parcels.append(visit.parcels)
  }

  // The sort is stable. So in a tie, households go by id, and come after the visits to parcels.
  households = by_household.keys().sorted()
  for at, household in households {
    invariant area_for(ranked, none) == area_for(old visits, none)
    invariant every each: HouseholdId {
      is_listed = households[..at].has(each)
      ranked.count(visit => visit.household == each) == (if is_listed { 1 } else { 0 })
        and area_for(ranked, each) == (if is_listed { area_for(old visits, each) } else { 0 })
    }

    ranked.push(by_household[household])
  }

  ranked.sort_by(visit => -visit.area)
  ranked
}

spec fn area_for(visits: [Visit], household: HouseholdId?) -> Int {
  visits.sum(visit => if visit.household == household { visit.area } else { 0 })
}
