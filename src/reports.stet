// The routes for supervisors. Each reads the accounts as they were at one moment, and then gives up
// its database connection before it works anything out.
import format { Flat }
import json { Json }
import server/db { Tx }
import server/http
import server/verbs { Verbs }
import ./access { Supervisor }
import ./findings { Problem }
import ./gathering { Evidence, ParcelEvidence, gather, gather_one }
import ./land { HouseholdId, ParcelId }
import ./ledger { Ledger }
import ./lettings { ShownLetting, Version }
import ./register { Household, Parcel, Village }
import ./reported { ReportedParcel }
import ./stamps
import ./totals { cultivated_in, idle_in }
import ./tracing
import ./visits { Inquiry }

pub fn add_routes(edit router: http.Router<access.Caller>) {
  // With a time limit of their own, several large reports may run on one core at once.
  router.with(http.Options { time_limit: 60s }, group => {
    group.read("GET /villages/:village/totals", village_totals)
    group.read("GET /villages/:village/visits", village_visits)
    group.read("GET /parcels/:parcel/tracing", parcel_tracing)
    group.read("GET /households/:household/holding", household_holding)
  })
}

fn gather_village(id: Int) -> (Village, Evidence) {
  db.snapshot(tx => {
    (register.find_village(edit tx, id), gather(edit tx, access.parcels().where("village = {id}")))
  })
}

// ## Village totals

data Cultivator is Json { household: Household, cultivated: Size, idle: Size }

data VillageTotals is Json {
  village: Village,
  size: Size,
  cultivated: Size,
  idle: Size,
  unresolved: Size,
  unresolved_without_rulings: Size,
  cultivators: List<Cultivator>,
}

fn village_totals(_: Supervisor, request: http.Request, village: Int) -> VillageTotals {
  (found, evidence) = gather_village(village)
  request.compute(() => totals_of(found, evidence))
}

fn totals_of(village: Village, evidence: Evidence) -> VillageTotals {
  claim result.size == evidence.parcels.sum(parcel => parcel.size)
  claim result.cultivated + result.idle + result.unresolved == result.size
  claim result.cultivated == result.cultivators.sum(cultivator => cultivator.cultivated)
  claim result.idle == result.cultivators.sum(cultivator => cultivator.idle)
  claim result.unresolved_without_rulings
    == evidence.parcels.sum(parcel => totals.unresolved_as_said(parcel))

  // Each household is listed once with what the parcels' tracings count it for, if that's anything.
  claim result.cultivators.all_distinct(cultivator => cultivator.household.id)
  claim every cultivator in result.cultivators {
    cultivator.cultivated == cultivated_in(evidence.parcels, cultivator.household.id)
      and cultivator.idle == idle_in(evidence.parcels, cultivator.household.id)
  }

  claim every id: HouseholdId {
    if cultivated_in(evidence.parcels, id) + idle_in(evidence.parcels, id) > 0 {
      any cultivator in result.cultivators { cultivator.household.id == id }
    }
  }

  sums = totals.add_up(evidence.parcels)
  cultivators = sums.by_household.map((id, worked) => {
    Cultivator {
      household: evidence.households[id],
      cultivated: worked.cultivated,
      idle: worked.idle,
    }
  })

  VillageTotals {
    village,
    size: sums.size,
    cultivated: sums.cultivated,
    idle: sums.idle,
    unresolved: sums.unresolved,
    unresolved_without_rulings: sums.unresolved_without_rulings,
    cultivators: cultivators.sorted_by(cultivator => cultivator.household.id),
  }
}

// ## Return visits

data ReturnVisit { household: Household?, area: Size, parcels: List<Inquiry> }
ReturnVisit is Json { writes_null = true }

data VillageVisits is Json { village: Village, visits: List<ReturnVisit> }

fn village_visits(_: Supervisor, request: http.Request, village: Int) -> VillageVisits {
  (found, evidence) = gather_village(village)
  request.compute(() => VillageVisits { village: found, visits: visits_of(evidence) })
}

fn visits_of(evidence: Evidence) -> List<ReturnVisit> {
  claim every at in 1..result.size { result[at - 1].area >= result[at].area }

  visits.plan(evidence.parcels, evidence.interviewed).map(visit => ReturnVisit {
    household: visit.household.map(id => evidence.households[id]),
    area: visit.area,
    parcels: visit.parcels,
  })
}

// ## One parcel, letting by letting

data TracedHolder is Json {
  household: HouseholdId,
  owned: Size,
  cultivated: Size,
  idle: Size,
  unresolved: Size,
}

data TracedLetting is Json { letting: Flat<ShownLetting>, passed: Size }

data Tracing is Json {
  parcel: Parcel,
  cultivated: Size,
  idle: Size,
  unresolved: Size,
  holders: List<TracedHolder>,
  lettings: List<TracedLetting>,
  problems: List<Problem>,
  rulings: List<Int>,
  stamp: Text,
}

fn parcel_tracing(_: Supervisor, request: http.Request, parcel: ParcelId) -> Tracing {
  evidence = db.snapshot(tx => gather_one(edit tx, parcel))
  request.compute(() => tracing_of(evidence, stamps.stamp_of(evidence)))
}

fn tracing_of(evidence: ParcelEvidence, stamp: Str) -> Tracing {
  claim result.cultivated + result.idle + result.unresolved == result.parcel.size
  claim result.cultivated == result.holders.sum(holder => holder.cultivated)
  claim result.idle == result.holders.sum(holder => holder.idle)
  spec ledger = tracing.trace_parcel(
    evidence.parcel.size,
    evidence.reported.counted(),
    evidence.reported.tolerance,
  )
  claim result.holders.all_distinct(holder => holder.household)
  claim every holder in result.holders {
    holder.owned == ledger.owned(holder.household)
      and holder.cultivated == ledger.cultivated(holder.household)
      and holder.idle == ledger.idle(holder.household)
  }

  claim every id: HouseholdId {
    if ledger.cultivated(id) + ledger.idle(id) > 0 {
      any holder in result.holders { holder.household == id }
    }
  }

  reported = evidence.reported
  traced = reported.trace()
  found = findings.find(traced, reported, evidence.interviewed)
  areas = traced.areas()
  holders = traced.holders.map((household, holder) => {
    TracedHolder {
      household,
      owned: holder.owned,
      cultivated: holder.cultivated,
      idle: holder.idle,
      unresolved: holder.in_hand,
    }
  })

  Tracing {
    parcel: evidence.parcel,
    cultivated: areas.cultivated,
    idle: areas.idle,
    unresolved: areas.unresolved,
    holders: holders.sorted_by(holder => holder.household),
    lettings: lettings_of(traced, reported),
    problems: found.map(finding => finding.problem),
    rulings: if reported.ruled is some(ruled) { ruled.ids } else { [] },
    stamp,
  }
}

// Those that are ruled to be none come last. They're in no counted statement, so weren't traced.
fn lettings_of(traced: Ledger, reported: ReportedParcel) -> List<TracedLetting> {
  var lettings = traced.transfers.map(transfer => {
    TracedLetting { letting: Flat(reported.show(transfer.letting)), passed: transfer.passed }
  })

  if reported.ruled is some(ruled) {
    for _, shown in ruled.lettings {
      if shown.ruled == Version {} {
        lettings.push(TracedLetting { letting: Flat(shown), passed: 0 })
      }
    }
  }

  lettings
}

// ## One household's land, in any village

data Plot is Json { parcel: ParcelId, cultivated: Size, idle: Size }
data Holding is Json { household: Household, cultivated: Size, idle: Size, parcels: List<Plot> }

fn household_holding(_: Supervisor, request: http.Request, household: HouseholdId) -> Holding {
  (found, evidence) = db.snapshot(tx => {
    own = access.statements().where("household = {household}")
    named = access.parties().where("household = {household}")
    mentioned = access.parcels()
      .where("id in (select statement.parcel from {own} union select party.parcel from {named})")
    (register.find_household(edit tx, household), gather(edit tx, mentioned))
  })

  request.compute(() => holding_of(found, evidence.parcels))
}

// Takes the parcels where the household's account or a live ruling names it, and lists those where
// it has a counted statement. It's counted for no others, as `totals.unmentioned_add_nothing`
// proves.
fn holding_of(household: Household, parcels: [ReportedParcel]) -> Holding {
  claim result.cultivated == cultivated_in(parcels, household.id)
  claim result.idle == idle_in(parcels, household.id)
  claim are_plots_of(
    result.parcels,
    parcels.filter(parcel => has_statement(parcel, household.id)),
    household.id,
  )

  var plots = List<Plot>()
  for at, parcel in parcels {
    invariant plots.sum(plot => plot.cultivated) == cultivated_in(parcels[..at], household.id)
    invariant plots.sum(plot => plot.idle) == idle_in(parcels[..at], household.id)
    invariant are_plots_of(
      plots,
      parcels[..at].filter(each => has_statement(each, household.id)),
      household.id,
    )

    if not parcel.counted().any(said => said.household == household.id) { continue }
    traced = parcel.trace()
    holder = traced.holders[household.id]
    plots.push(Plot { parcel: parcel.id, cultivated: holder.cultivated, idle: holder.idle })
  }

  Holding {
    household,
    cultivated: plots.sum(plot => plot.cultivated),
    idle: plots.sum(plot => plot.idle),
    parcels: plots,
  }
}

spec fn has_statement(parcel: ReportedParcel, household: HouseholdId) -> Bool {
  any said in parcel.counted() { said.household == household }
}

spec fn are_plots_of(plots: [Plot], parcels: [ReportedParcel], household: HouseholdId) -> Bool {
  plots.size == parcels.size and every at, plot in plots {
    plot.parcel == parcels[at].id
      and plot.cultivated == cultivated_in([parcels[at]], household)
      and plot.idle == idle_in([parcels[at]], household)
  }
}
