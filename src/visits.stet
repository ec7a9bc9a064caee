// Turns findings into return visits, and works out how much land each could settle.
import graph
import json { Json }
import ./findings { Finding, Problem }
import ./land { HouseholdId, ParcelId, ReportedParcel }
import ./ledger { Ledger, Transfer }
import ./tracing

// What to ask about one parcel. `area` is the unresolved land that those problems hold up.
pub data Inquiry is Json { parcel: ParcelId, area: Size, problems: List<Problem> }

// With no household, it's a visit to one parcel, to find out whose that is.
pub data Visit { household: HouseholdId?, area: Size, parcels: List<Inquiry> }

pub fn plan(parcels: [ReportedParcel], interviewed: Set<HouseholdId>) -> List<Visit> {
  rank(parcels.flat_map(parcel => {
    traced = tracing.trace_parcel(parcel.size, parcel.statements)
    for_parcel(parcel.id, traced, findings.find(traced, parcel.statements, interviewed))
  }))
}

// Returns the visits that one parcel calls for.
fn for_parcel(parcel: ParcelId, traced: Ledger, found: [Finding]) -> List<Visit> {
  var by_household = Map<HouseholdId?, List<Size>>()
  for at, finding in found {
    if finding.ask.is_empty() { by_household.get_or_insert(none, []).push(at) }
    for household in finding.ask { by_household.get_or_insert(household, []).push(at) }
  }

  shortages = shortages_in(traced)
  by_household.map((household, own) => {
    var stake = Stake {}
    for at in own { stake.add(found[at]) }
    area = stake.unresolved(traced, shortages)
    Visit {
      household,
      area,
      parcels: [Inquiry { parcel, area, problems: own.map(at => found[at].problem) }],
    }
  })
}

// What some findings call into question. Where they overlap, land is only counted once.
data Stake {
  has_ownership: Bool = false,
  contested: Map<HouseholdId, Int> = Map(),  // The area of lettings in doubt, by landlord.
  deprived: List<HouseholdId> = [],
}

fn Stake.add(edit self, finding: Finding) {
  @deprived.extend(finding.deprives)
  match finding.problem {
    :unclaimed(_) | :overclaimed(_) => @has_ownership = true
    :disputed(letting) | :unconfirmed(letting) => {
      @contested.get_or_insert(letting.landlord, 0) += letting.area()
    }
    :circular(_) | :overdrawn(_) => {}
  }
}

fn Stake.unresolved(self, traced: Ledger, shortages: Shortages) -> Size {
  var area: Size = if @has_ownership { traced.unowned } else { 0 }

  // A short landlord's land is all wanted for its agreed lettings, so there's none to contest.
  for landlord, claimed in @contested {
    if not shortages.has(landlord) { area += min(claimed, traced.in_hand(landlord)) }
  }

  starts = @deprived.filter(household => shortages.has(household))
  short = graph.reachable(starts, landlord => copy shortages[landlord])
  area + short.keys().sum(household => traced.in_hand(household))
}

// A short household can't cover its agreed lettings, so they're cut, or held if they're on a ring.
// What it has in hand is unresolved, since nobody knows which tenant has it. This has each one, and
// the tenants that its shortage spreads to, who got less than was agreed and are short too.
type Shortages = Map<HouseholdId, List<HouseholdId>>

fn shortages_in(traced: Ledger) -> Shortages {
  var shortages = Shortages()
  for Transfer { letting, passed, .. } in traced.transfers {
    if letting.is_agreed() and passed < letting.area() {
      shortages.get_or_insert(letting.landlord, []).push(letting.tenant)
    }
  }

  Map.of(shortages.keys(), landlord => {
    (landlord, shortages[landlord].filter(tenant => shortages.has(tenant)))
  })
}

// Joins each household's visits into one, and puts those that could settle the most first.
fn rank(take visits: List<Visit>) -> List<Visit> {
  claim every at in 1..result.size { result[at - 1].area >= result[at].area }

  // A household gets one visit, for all the land that it could settle in each parcel.
  claim every household: HouseholdId { result.count(visit => visit.household == household) <= 1 }
  claim every household: HouseholdId? {
    area_for(result, household) == area_for(old visits, household)
  }

  var ranked = List<Visit>(), by_household = Map<HouseholdId, Visit>()
  for at, visit in take visits {
    invariant every each in ranked { each.household is none }
    invariant every household, joined in by_household { joined.household == household }
    invariant area_for(ranked, none) == area_for((old visits)[..at], none)
    invariant every household: HouseholdId {
      (by_household.get(household)?.area else 0) == area_for((old visits)[..at], household)
    }

    household = visit.household else {
      ranked.push(visit)
      continue
    }

    edit joined = by_household.get_or_insert(household, Visit { household, area: 0, parcels: [] })
    joined.area += visit.area
    joined.parcels.append(visit.parcels)
  }

  // The sort is stable. So in a tie, households go by id, and come after the visits to parcels.
  households = by_household.keys().sorted()
  for at, household in households {
    invariant area_for(ranked, none) == area_for(old visits, none)
    invariant every each: HouseholdId {
      is_listed = households[..at].has(each)
      ranked.count(visit => visit.household == each) == (if is_listed { 1 } else { 0 })
        and area_for(ranked, each) == (if is_listed { area_for(old visits, each) } else { 0 })
    }

    ranked.push(by_household[household])
  }

  ranked.sort_by(visit => -visit.area)
  ranked
}

spec fn area_for(visits: [Visit], household: HouseholdId?) -> Int {
  visits.sum(visit => if visit.household == household { visit.area } else { 0 })
}
