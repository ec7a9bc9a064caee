// Turns findings into return visits, and works out how much land each could settle.
import graph
import json { Json }
import ./findings { Finding, Loss, Problem }
import ./land { HouseholdId, ParcelId, ReportedParcel }
import ./landlords
import ./ledger { Ledger, Transfer }
import ./tracing

// What to ask about one parcel. `area` is the unresolved land that those problems hold up.
pub data Inquiry is Json { parcel: ParcelId, area: Size, problems: List<Problem> }

// With no household, it's a visit to one parcel, to find out whose that is.
pub data Visit { household: HouseholdId?, area: Size, parcels: List<Inquiry> }

pub fn plan(parcels: [ReportedParcel], interviewed: Set<HouseholdId>) -> List<Visit> {
  rank(parcels.flat_map(parcel => {
    traced = tracing.trace_parcel(parcel.size, parcel.statements)
    for_parcel(parcel.id, traced, findings.find(traced, parcel.statements, interviewed))
  }))
}

// Returns the visits that one parcel calls for.
fn for_parcel(parcel: ParcelId, traced: Ledger, found: [Finding]) -> List<Visit> {
  var by_household = Map<HouseholdId?, List<Size>>()
  for at, finding in found {
    if finding.ask.is_empty() { by_household.get_or_insert(none, []).push(at) }
    for household in finding.ask { by_household.get_or_insert(household, []).push(at) }
  }

  shortages = shortages_in(traced)
  by_household.map((household, own) => {
    var stake = Stake {}
    for at in own { stake.add(found[at], household, shortages) }
    area = stake.unresolved(traced, shortages)
    Visit {
      household,
      area,
      parcels: [Inquiry { parcel, area, problems: own.map(at => found[at].problem) }],
    }
  })
}

// What one household's findings call into question. Where they overlap, land is only counted once.
data Stake {
  unowned: Int = 0,                          // How much of the land that has no owner they explain.
  contested: Map<HouseholdId, Int> = Map(),  // The area of lettings in doubt, by landlord.
  losses: Map<HouseholdId, Int> = Map(),     // How much of a landlord's shortage they may explain.
}

fn Stake.add(edit self, finding: Finding, visited: HouseholdId?, shortages: Shortages) {
  var most = Int.max_value()
  match finding.problem {
    :unclaimed(ownership) => @unowned = ownership.size - ownership.claimed
    :overclaimed(_) => {
      // One owner's claim takes no more from any other than the others take from it.
      own = finding.losses.first_where(loss => loss.household == visited)
        else panic("only owners are asked")
      most = own.area
      @unowned = finding.losses.sum(loss => min(loss.area, most))
    }
    :disputed(letting) | :unconfirmed(letting) => {
      // A short landlord has no land to spare for what only one side says is let.
      area = if shortages.has(letting.landlord) { letting.least_area() } else { letting.area() }
      @contested.get_or_insert(letting.landlord, 0) += area
    }
    :circular(_) | :overdrawn(_) => {}
  }

  for Loss { household, area } in finding.losses {
    if area > 0 and shortages.has(household) {
      @losses.get_or_insert(household, 0) += min(area, most)
    }
  }
}

// Each square meter that a landlord lacks is cut from every one of its agreed lettings, and so is
// lost to each of those tenants in turn. It may be all that holds a ring, so that counts in full.
fn Stake.unresolved(take self, traced: Ledger, shortages: Shortages) -> Size {
  short = graph.reachable(@losses.keys(), landlord => shortages[landlord].spreads_to.keys())
  for landlord in short.keys().sorted_by(landlord => shortages[landlord].place) {
    shortage = shortages[landlord]
    lacking = if shortage.is_on_ring { Int.max_value() } else { @losses[landlord] }
    @contested.get_or_insert(landlord, 0) += shortage.cuts.sum(cut => min(cut, lacking))
    for tenant, cut in shortage.spreads_to { @losses.get_or_insert(tenant, 0) += min(cut, lacking) }
  }

  var area = min(@unowned, traced.unowned)
  for landlord, claimed in @contested { area += min(claimed, traced.in_hand(landlord)) }
  area
}

// A short landlord can't cover its lettings, so the agreed ones are cut, or held if they're on a
// ring. What it has in hand is unresolved, since nobody knows which tenant has it.
data Shortage {
  place: Size,  // Unless it's on a ring, a landlord comes after those that it takes land from.
  is_on_ring: Bool = false,
  cuts: List<Int> = [],                       // What each agreed letting didn't pass.
  spreads_to: Map<HouseholdId, Int> = Map(),  // Who's short too because of it, and by how much.
}

type Shortages = Map<HouseholdId, Shortage>

fn shortages_in(traced: Ledger) -> Shortages {
  unmet = traced.transfers.filter(transfer => transfer.passed < transfer.letting.agreed_area())
  short = Set.of(unmet.map(transfer => transfer.letting.landlord))
  var shortages = Shortages()
  for place, Transfer { letting, is_held, passed } in unmet {
    edit shortage = shortages.get_or_insert(letting.landlord, Shortage { place })
    cut = letting.area() - passed
    shortage.cuts.push(cut)
    if is_held { shortage.is_on_ring = true }
    if short.has(letting.tenant) { shortage.spreads_to[letting.tenant] = cut }
  }

  if unmet.any(transfer => transfer.is_held) { link_rings(edit shortages, traced) }
  shortages
}

// A ring's short landlords only let out together, so what holds one of them holds them all.
fn link_rings(edit shortages: Shortages, traced: Ledger) {
  for group in landlords.in_order(traced.transfers.map(transfer => transfer.letting)) {
    held = group.filter(landlord => shortages.get(landlord)?.is_on_ring else false)
    for at, landlord in held {
      _ = shortages[landlord].spreads_to.get_or_insert(held[(at + 1) % held.size], 0)
    }
  }
}

// Joins each household's visits into one, and puts those that could settle the most first.
fn rank(take visits: List<Visit>) -> List<Visit> {
  claim every at in 1..result.size { result[at - 1].area >= result[at].area }

  // A household gets one visit, for all the land that it could settle in each parcel.
  claim every household: HouseholdId { result.count(visit => visit.household == household) <= 1 }
  claim every household: HouseholdId? {
    area_for(result, household) == area_for(old visits, household)
  }

  var ranked = List<Visit>(), by_household = Map<HouseholdId, Visit>()
  for at, visit in take visits {
    invariant every each in ranked { each.household is none }
    invariant every household, joined in by_household { joined.household == household }
    invariant area_for(ranked, none) == area_for((old visits)[..at], none)
    invariant every household: HouseholdId {
      (by_household.get(household)?.area else 0) == area_for((old visits)[..at], household)
    }

    household = visit.household else {
      ranked.push(visit)
      continue
    }

    edit joined = by_household.get_or_insert(household, Visit { household, area: 0, parcels: [] })
    joined.area += visit.area
    joined.parcels.append(visit.parcels)
  }

  // The sort is stable. So in a tie, households go by id, and come after the visits to parcels.
  households = by_household.keys().sorted()
  for at, household in households {
    invariant area_for(ranked, none) == area_for(old visits, none)
    invariant every each: HouseholdId {
      is_listed = households[..at].has(each)
      ranked.count(visit => visit.household == each) == (if is_listed { 1 } else { 0 })
        and area_for(ranked, each) == (if is_listed { area_for(old visits, each) } else { 0 })
    }

    ranked.push(by_household[household])
  }

  ranked.sort_by(visit => -visit.area)
  ranked
}

spec fn area_for(visits: [Visit], household: HouseholdId?) -> Int {
  visits.sum(visit => if visit.household == household { visit.area } else { 0 })
}
