// Turns findings into return visits, with those that could settle the most land first.
import json { Json }
import ./findings { Finding, Problem }
import ./land { HouseholdId, ParcelId }
import ./ledger { Ledger }
import ./reported { ReportedParcel }
import ./stakes

// What to ask about one parcel. `area` is the unresolved land that those problems hold up.
pub data Inquiry is Json { parcel: ParcelId, area: Size, problems: List<Problem> }

// With no household, it's a visit to one parcel, to find out whose that is.
pub data Visit { household: HouseholdId?, area: Size, parcels: List<Inquiry> }

pub fn plan(parcels: [ReportedParcel], interviewed: Set<HouseholdId>) -> List<Visit> {
  rank(parcels.flat_map(parcel => {
    traced = parcel.trace()
    for_parcel(parcel.id, traced, findings.find(traced, parcel, interviewed))
  }))
}

// Returns the visits that one parcel calls for.
fn for_parcel(parcel: ParcelId, traced: Ledger, found: [Finding]) -> List<Visit> {
  var asked = Map<HouseholdId?, List<Size>>()
  for at, finding in found {
    if finding.ask.is_empty() { asked.get_or_insert(none, []).push(at) }
    for household in finding.ask { asked.get_or_insert(household, []).push(at) }
  }

  stakes.areas_held_up(traced, found, asked).map(((household, area)) => {
    inquiry = Inquiry { parcel, area, problems: asked[household].map(at => found[at].problem) }
    Visit { household, area, parcels: [inquiry] }
  })
}

// Joins each household's visits into one, and puts those that could settle the most first.
fn rank(take visits: List<Visit>) -> List<Visit> {
  claim every at in 1..result.size { result[at - 1].area >= result[at].area }

  // A household gets one visit, for all the land that it could settle in each parcel.
  claim every household: HouseholdId { result.count(visit => visit.household == household) <= 1 }
  claim every household: HouseholdId? {
    area_for(result, household) == area_for(old visits, household)
  }

  var ranked = List<Visit>(), by_household = Map<HouseholdId, Visit>()
  for at, visit in take visits {
    invariant every each in ranked { each.household is none }
    invariant every household, joined in by_household { joined.household == household }
    invariant area_for(ranked, none) == area_for((old visits)[..at], none)
    invariant every household: HouseholdId {
      (by_household.get(household)?.area else 0) == area_for((old visits)[..at], household)
    }

    household = visit.household else {
      ranked.push(visit)
      continue
    }

    edit joined = by_household.get_or_insert(household, Visit { household, area: 0, parcels: [] })
    joined.area += visit.area
    joined.parcels.append(visit.parcels)
  }

  // The sort is stable. So in a tie, households go by id, and come after the visits to parcels.
  households = by_household.keys().sorted()
  for at, household in households {
    invariant area_for(ranked, none) == area_for(old visits, none)
    invariant every each: HouseholdId {
      is_listed = households[..at].has(each)
      ranked.count(visit => visit.household == each) == (if is_listed { 1 } else { 0 })
        and area_for(ranked, each) == (if is_listed { area_for(old visits, each) } else { 0 })
    }

    ranked.push(by_household[household])
  }

  ranked.sort_by(visit => -visit.area)
  ranked
}

spec fn area_for(visits: [Visit], household: HouseholdId?) -> Int {
  visits.sum(visit => if visit.household == household { visit.area } else { 0 })
}
