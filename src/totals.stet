// Adds up the land in a set of parcels, under the households that work it.
import json { Json }
import ./land { HouseholdId, ReportedParcel }
import ./ledger { Holder, Ledger }
import ./tracing

pub data Worked is Json { cultivated: Size = 0, idle: Size = 0 }

pub type Totals {
  pub readonly size: Size = 0,
  pub readonly cultivated: Size = 0,
  pub readonly idle: Size = 0,
  pub readonly unresolved: Size = 0,
  pub readonly by_household: Map<HouseholdId, Worked> = Map(),  // Only those who have some land.
}
  claim @cultivated + @idle + @unresolved == @size

  // All the land that's counted is under one household or another.
  claim @cultivated == @by_household.values().sum(worked => worked.cultivated)
  claim @idle == @by_household.values().sum(worked => worked.idle)

pub fn add_up(parcels: [ReportedParcel]) -> Totals {
  claim result.size == parcels.sum(parcel => parcel.size)

  var totals = Totals {}
  for parcel in parcels {
    totals.add(tracing.trace_parcel(parcel.size, parcel.statements))
  }

  totals
}

fn Totals.add(edit self, traced: Ledger) {
  claim @size == old @size + traced.size

  areas = traced.areas()
  @size += traced.size
  @cultivated += areas.cultivated
  @idle += areas.idle
  @unresolved += areas.unresolved
  credit_workers(edit @by_household, traced.holders)
}

fn credit_workers(edit by_household: Map<HouseholdId, Worked>, holders: Map<HouseholdId, Holder>) {
  claim by_household.values().sum(worked => worked.cultivated)
    == (old by_household).values().sum(worked => worked.cultivated)
      + holders.values().sum(holder => holder.cultivated)
  claim by_household.values().sum(worked => worked.idle)
    == (old by_household).values().sum(worked => worked.idle)
      + holders.values().sum(holder => holder.idle)

  for household, holder in holders {
    if holder.cultivated == 0 and holder.idle == 0 { continue }
    edit worked = by_household.get_or_insert(household, Worked {})
    worked.cultivated += holder.cultivated
    worked.idle += holder.idle
  }
}
