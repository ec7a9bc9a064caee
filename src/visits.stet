// Turns findings into return visits, and works out how much land each could settle.
import graph
import json { Json }
import ./findings { Finding, Problem }
import ./land { HouseholdId, ParcelId, ReportedParcel }
import ./ledger { Ledger }
import ./tracing

// What to ask about one parcel. `area` is the unresolved land that those problems hold up.
pub data Inquiry is Json { parcel: ParcelId, area: Size, problems: List<Problem> }

// With no household, it's a visit to one parcel, to find out whose that is.
pub data Visit { household: HouseholdId?, area: Size, parcels: List<Inquiry> }

pub fn plan(parcels: [ReportedParcel], interviewed: Set<HouseholdId>) -> List<Visit> {
  rank(parcels.flat_map(parcel => {
    traced = tracing.trace_parcel(parcel.size, parcel.statements)
    for_parcel(parcel.id, traced, findings.find(traced, parcel.statements, interviewed))
  }))
}

// Returns the visits that one parcel calls for.
fn for_parcel(parcel: ParcelId, traced: Ledger, found: [Finding]) -> List<Visit> {
  var by_household = Map<HouseholdId?, List<Size>>()
  for at, finding in found {
    if finding.ask.is_empty() { by_household.get_or_insert(none, []).push(at) }
    for household in finding.ask { by_household.get_or_insert(household, []).push(at) }
  }

  knock_on = knock_on_shortages(traced)
  by_household.map((household, own) => {
    // Nobody knows which letting a short household's land went to, so that's unresolved too.
    starts = own.flat_map(at => found[at].leaves_short)
    short = graph.reachable(starts, landlord => knock_on.get(landlord) else [])
    area = own.sum(at => found[at].withheld) + short.keys().sum(each => traced.in_hand(each))
    Visit {
      household,
      area,
      parcels: [Inquiry { parcel, area, problems: own.map(at => found[at].problem) }],
    }
  })
}

// For each landlord, the tenants who got less than was agreed, and can't cover their own lettings.
fn knock_on_shortages(traced: Ledger) -> Map<HouseholdId, List<HouseholdId>> {
  var tenants = Map<HouseholdId, List<HouseholdId>>()
  for transfer in traced.transfers {
    letting = transfer.letting
    is_cut = letting.is_agreed() and transfer.passed() < letting.area()
    if is_cut and traced.holders[letting.tenant].owed > 0 {
      tenants.get_or_insert(letting.landlord, []).push(letting.tenant)
    }
  }

  tenants
}

// Joins each household's visits into one, and puts those that could settle the most first.
fn rank(take visits: List<Visit>) -> List<Visit> {
  claim every at in 1..result.size { result[at - 1].area >= result[at].area }

  var ranked = List<Visit>(), by_household = Map<HouseholdId, Visit>()
  for visit in take visits {
    household = visit.household else {
      ranked.push(visit)
      continue
    }

    edit joined = by_household.get_or_insert(household, Visit { household, area: 0, parcels: [] })
    joined.area += visit.area
    joined.parcels.append(visit.parcels)
  }

  // The sort is stable. So in a tie, households go by id, and come after the visits to parcels.
  for household in by_household.keys().sorted() { ranked.push(by_household[household]) }
  ranked.sort_by(visit => -visit.area)
  ranked
}
