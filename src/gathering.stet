// Loads what's known about some parcels.
import sql { Rows }
import server/db { Tx }
import ./access { Parcels, Rulings }
import ./docket
import ./land { HouseholdId, ReportedParcel }
import ./overruling
import ./register { Household, Parcel }
import ./statements

// Some parcels, what's been said and ruled about them, and the households that have said it or are
// named.
pub type Evidence {
  pub readonly parcels: List<ReportedParcel>,
  pub readonly households: Map<HouseholdId, Household>,
  pub readonly interviewed: Set<HouseholdId>,
}
  claim every id, household in @households { household.id == id }

// A large village is read in batches, so that it doesn't hold up other requests on its core.
const batch_size = 1000

pub fn gather(edit tx: Tx, rows: Rows<Parcels>) -> Evidence {
  var parcels = List<ReportedParcel>(), involved = Set<HouseholdId>()
  for batch in tx.all<Parcel>("select * from {rows} order by id").chunks(batch_size) {
    tolerances = register.tolerances_for(edit tx, batch)
    var reported = statements.on_parcels(edit tx, batch)
    for at, parcel in batch { reported[at].tolerance = tolerances[parcel.village] }
    standing = docket.standing_on(edit tx, reported, access.rulings())
    for parcel in take reported {
      for statement in parcel.statements {
        involved.add(statement.household)
        for deal in statement.taken_in + statement.let_out { involved.add(deal.household) }
      }

      own = standing.get(parcel.id) else {
        parcels.push(parcel)
        continue
      }

      for ruling in own { involved.extend(ruling.verdict.named()) }
      ruled = overruling.apply(parcel.statements, own)
      parcels.push(ReportedParcel { ..parcel, ruled })
    }
  }

  ids = involved.keys()
  households = tx.all<Household>("select * from {access.households()} where id = any({ids})")
  Evidence {
    parcels,
    households: Map.of(households, household => (household.id, household)),
    interviewed: statements.interviewed_among(edit tx, ids),
  }
}

// Returns which of these rulings stand.
pub fn standing_ids(edit tx: Tx, rulings: Rows<Rulings>) -> Set<Int> {
  parcels = tx.all<Parcel>("""
    select * from {access.parcels()}
    where id in (select ruling.parcel from {rulings} where ruling.ended is null)
    """)

  var ids = Set<Int>()
  for batch in parcels.chunks(batch_size) {
    for _, own in docket.standing_on(edit tx, statements.on_parcels(edit tx, batch), rulings) {
      ids.extend(own.map(ruling => ruling.id))
    }
  }

  ids
}
