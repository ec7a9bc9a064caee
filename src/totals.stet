// Adds up the land in a set of parcels, under the households that work it.
import ./land { HouseholdId }
import ./ledger { Holder, Ledger }
import ./reported { ReportedParcel }
import ./tracing

pub data Worked { cultivated: Size = 0, idle: Size = 0 }

pub type Totals {
  pub readonly size: Size = 0,
  pub readonly cultivated: Size = 0,
  pub readonly idle: Size = 0,
  pub readonly unresolved: Size = 0,
  pub readonly unresolved_without_rulings: Size = 0,
  pub readonly by_household: Map<HouseholdId, Worked> = Map(),  // Only those who have some land.
}
  claim @cultivated + @idle + @unresolved == @size

  // All the land that's counted is under one household or another.
  claim @cultivated == @by_household.values().sum(worked => worked.cultivated)
  claim @idle == @by_household.values().sum(worked => worked.idle)

pub fn add_up(parcels: [ReportedParcel]) -> Totals {
  claim result.size == parcels.sum(parcel => parcel.size)
  claim every household: HouseholdId {
    cultivated_by(result.by_household, household) == cultivated_in(parcels, household)
      and idle_by(result.by_household, household) == idle_in(parcels, household)
  }

  claim result.unresolved_without_rulings == parcels.sum(parcel => unresolved_as_said(parcel))

  var totals = Totals {}
  for at, parcel in parcels {
    invariant totals.unresolved_without_rulings
      == parcels[..at].sum(each => unresolved_as_said(each))
    invariant every household: HouseholdId {
      cultivated_by(totals.by_household, household) == cultivated_in(parcels[..at], household)
        and idle_by(totals.by_household, household) == idle_in(parcels[..at], household)
    }

    traced = parcel.trace()
    totals.add(traced)
    totals.unresolved_without_rulings += if parcel.ruled is none {
      traced.areas().unresolved
    } else {
      parcel.trace_without_rulings().areas().unresolved
    }
  }

  totals
}

fn Totals.add(edit self, traced: Ledger) {
  claim @size == old @size + traced.size
  claim @unresolved_without_rulings == old @unresolved_without_rulings
  claim every household: HouseholdId {
    cultivated_by(@by_household, household)
        == cultivated_by(old @by_household, household) + traced.cultivated(household)
      and idle_by(@by_household, household)
        == idle_by(old @by_household, household) + traced.idle(household)
  }

  areas = traced.areas()
  @size += traced.size
  @cultivated += areas.cultivated
  @idle += areas.idle
  @unresolved += areas.unresolved
  credit_workers(edit @by_household, traced.holders)
}

fn credit_workers(edit by_household: Map<HouseholdId, Worked>, holders: Map<HouseholdId, Holder>) {
  claim by_household.values().sum(worked => worked.cultivated)
    == (old by_household).values().sum(worked => worked.cultivated)
      + holders.values().sum(holder => holder.cultivated)
  claim by_household.values().sum(worked => worked.idle)
    == (old by_household).values().sum(worked => worked.idle)
      + holders.values().sum(holder => holder.idle)
  claim every household: HouseholdId {
    holder = holders.get(household) else Holder {}
    cultivated_by(by_household, household)
        == cultivated_by(old by_household, household) + holder.cultivated
      and idle_by(by_household, household) == idle_by(old by_household, household) + holder.idle
  }

  for household, holder in holders {
    if holder.cultivated == 0 and holder.idle == 0 { continue }
    edit worked = by_household.get_or_insert(household, Worked {})
    worked.cultivated += holder.cultivated
    worked.idle += holder.idle
  }
}

// ## One household's land, for claims
// These spell out how a parcel is traced, so that a slip in `ReportedParcel.trace` fails a proof.

pub spec fn cultivated_by(by_household: Map<HouseholdId, Worked>, household: HouseholdId) -> Int {
  by_household.get(household)?.cultivated else 0
}

pub spec fn idle_by(by_household: Map<HouseholdId, Worked>, household: HouseholdId) -> Int {
  by_household.get(household)?.idle else 0
}

// What tracing each of these parcels counts a household for.
pub spec fn cultivated_in(parcels: [ReportedParcel], household: HouseholdId) -> Int {
  parcels.sum(parcel => if ledger_of(parcel) is some(traced) {
    traced.cultivated(household)
  } else {
    0
  })
}

pub spec fn idle_in(parcels: [ReportedParcel], household: HouseholdId) -> Int {
  parcels.sum(parcel => if ledger_of(parcel) is some(traced) { traced.idle(household) } else { 0 })
}

// A claim can only add up calls that are known to return. To a proof, this is none if one doesn't.
pub fn ledger_of(parcel: ReportedParcel) -> Ledger? {
  tracing.trace_parcel(parcel.size, parcel.counted(), parcel.tolerance)
}

// What the accounts leave unresolved, with the tolerance but no rulings.
pub spec fn unresolved_as_said(parcel: ReportedParcel) -> Int {
  traced = unruled_ledger_of(parcel) else return 0
  traced.unowned + traced.holders.values().sum(holder => holder.in_hand)
}

pub fn unruled_ledger_of(parcel: ReportedParcel) -> Ledger? {
  tracing.trace_parcel(parcel.size, parcel.statements, parcel.tolerance)
}

// A household's holding and a village's totals start from different parcels. They still agree,
// since a parcel that the household doesn't mention adds nothing to its land.
pub proof fn unmentioned_add_nothing(parcels: [ReportedParcel], household: HouseholdId) {
  spec mentioned =
    parcels.filter(parcel => parcel.counted().any(said => said.household == household))
  claim cultivated_in(mentioned, household) == cultivated_in(parcels, household)
  claim idle_in(mentioned, household) == idle_in(parcels, household)
}
