// The routes for supervisors. Each reads the accounts as they were at one moment, and then gives up
// its database connection before it works anything out.
import json { Json }
import sql { Rows }
import server/db { Tx }
import server/http
import server/verbs { Verbs }
import ./access { Parcels, Supervisor }
import ./land { HouseholdId, ReportedParcel }
import ./register { Household, Parcel, Village }
import ./statements
import ./totals
import ./visits { Inquiry }

pub fn add_routes(edit router: http.Router<Text>) {
  router.read("GET /villages/:village/totals", village_totals)
  router.read("GET /villages/:village/visits", village_visits)
}

// ## Loading

// Some parcels, what's been said about them, and the households that have said it or are named.
data Evidence {
  parcels: List<ReportedParcel>,
  households: Map<HouseholdId, Household>,
  interviewed: Set<HouseholdId>,
}

fn gather(edit tx: Tx, rows: Rows<Parcels>) -> Evidence {
  parcels = statements.on_parcels(edit tx, tx.all<Parcel>("select * from {rows} order by id"))
  var involved = Set<HouseholdId>()
  for parcel in parcels {
    for statement in parcel.statements {
      involved.add(statement.household)
      for deal in statement.taken_in + statement.let_out { involved.add(deal.household) }
    }
  }

  ids = involved.keys()
  households = tx.all<Household>("select * from {access.households()} where id = any({ids})")
  interviewed =
    tx.all<Int>("select household from {access.accounts()} where household = any({ids})")
  Evidence {
    parcels,
    households: Map.of(households, household => (household.id, household)),
    interviewed: Set.of(interviewed),
  }
}

fn gather_village(id: Int) -> (Village, Evidence) {
  db.snapshot(tx => {
    (register.find_village(edit tx, id), gather(edit tx, access.parcels().where("village = {id}")))
  })
}

// ## Village totals

data Cultivator is Json { household: Household, cultivated: Size, idle: Size }

data VillageTotals is Json {
  village: Village,
  size: Size,
  cultivated: Size,
  idle: Size,
  unresolved: Size,
  cultivators: List<Cultivator>,
}

fn village_totals(_: Supervisor, request: http.Request, village: Int) -> VillageTotals {
  (found, evidence) = gather_village(village)
  request.compute(() => totals_of(found, evidence))
}

fn totals_of(village: Village, evidence: Evidence) -> VillageTotals {
  claim result.size == evidence.parcels.sum(parcel => parcel.size)
  claim result.cultivated + result.idle + result.unresolved == result.size
  claim result.cultivated == result.cultivators.sum(cultivator => cultivator.cultivated)
  claim result.idle == result.cultivators.sum(cultivator => cultivator.idle)

  sums = totals.add_up(evidence.parcels)
  cultivators = sums.by_household.map((id, worked) => {
    Cultivator {
      household: evidence.households[id],
      cultivated: worked.cultivated,
      idle: worked.idle,
    }
  })

  VillageTotals {
    village,
    size: sums.size,
    cultivated: sums.cultivated,
    idle: sums.idle,
    unresolved: sums.unresolved,
    cultivators: cultivators.sorted_by(cultivator => cultivator.household.id),
  }
}

// ## Return visits

data ReturnVisit { household: Household?, area: Size, parcels: List<Inquiry> }
ReturnVisit is Json { writes_null = true }

data VillageVisits is Json { village: Village, visits: List<ReturnVisit> }

fn village_visits(_: Supervisor, request: http.Request, village: Int) -> VillageVisits {
  (found, evidence) = gather_village(village)
  request.compute(() => VillageVisits { village: found, visits: visits_of(evidence) })
}

fn visits_of(evidence: Evidence) -> List<ReturnVisit> {
  claim every at in 1..result.size { result[at - 1].area >= result[at].area }

  visits.plan(evidence.parcels, evidence.interviewed).map(visit => ReturnVisit {
    household: visit.household.map(id => evidence.households[id]),
    area: visit.area,
    parcels: visit.parcels,
  })
}
