// Loads what's known about some parcels.
import sql { Rows }
import server/db { Tx }
import ./access { Parcels }
import ./land { HouseholdId, ReportedParcel }
import ./register { Household, Parcel }
import ./statements

// Some parcels, what's been said about them, and the households that have said it or are named.
pub type Evidence {
  pub readonly parcels: List<ReportedParcel>,
  pub readonly households: Map<HouseholdId, Household>,
  pub readonly interviewed: Set<HouseholdId>,
}
  claim every id, household in @households { household.id == id }

// A large village is read in batches, so that it doesn't hold up other requests on its core.
const batch_size = 1000

pub fn gather(edit tx: Tx, rows: Rows<Parcels>) -> Evidence {
  var parcels = List<ReportedParcel>(), involved = Set<HouseholdId>()
  for batch in tx.all<Parcel>("select * from {rows} order by id").chunks(batch_size) {
    for parcel in statements.on_parcels(edit tx, batch) {
      for statement in parcel.statements {
        involved.add(statement.household)
        for deal in statement.taken_in + statement.let_out { involved.add(deal.household) }
      }

      parcels.push(parcel)
    }
  }

  ids = involved.keys()
  households = tx.all<Household>("select * from {access.households()} where id = any({ids})")
  interviewed =
    tx.all<Int>("select household from {access.accounts()} where household = any({ids})")
  Evidence {
    parcels,
    households: Map.of(households, household => (household.id, household)),
    interviewed: Set.of(interviewed),
  }
}
