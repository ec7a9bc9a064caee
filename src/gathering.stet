// Loads what's known about some parcels.
import sql { Rows }
import server/db { Tx }
import ./access { Parcels, Rulings }
import ./docket
import ./land { HouseholdId }
import ./register { Household, Parcel }
import ./reported { ReportedParcel }
import ./statements
import ./verdicts { Ruling }

// Some parcels, what's been said and ruled about them, and the households that have said it or are
// named.
pub type Evidence {
  pub readonly parcels: List<ReportedParcel>,
  pub readonly households: Map<HouseholdId, Household>,
  pub readonly interviewed: Set<HouseholdId>,
}
  claim every id, household in @households { household.id == id }

// A large village is read in batches, so that it doesn't hold up other requests on its core.
const batch_size = 1000

pub fn gather(edit tx: Tx, rows: Rows<Parcels>) -> Evidence {
  var parcels = List<ReportedParcel>(), involved = Set<HouseholdId>()
  for batch in tx.all<Parcel>("select * from {rows} order by id").chunks(batch_size) {
    tolerances = register.tolerances_for(edit tx, batch)
    var said = statements.on_parcels(edit tx, batch)
    standing = docket.standing_on(edit tx, batch, said, access.rulings())
    for Parcel { id, village, size, .. } in batch {
      own = replace(edit said[id], [])
      for statement in own {
        involved.add(statement.household)
        for deal in statement.taken_in + statement.let_out { involved.add(deal.household) }
      }

      rulings: [Ruling] = if standing.get(id) is some(found) { found } else { [] }
      for ruling in rulings { involved.extend(ruling.verdict.named()) }
      parcels.push(ReportedParcel(id, size, own, rulings, tolerances[village]))
    }
  }

  ids = involved.keys()
  households = tx.all<Household>("select * from {access.households()} where id = any({ids})")
  Evidence {
    parcels,
    households: Map.of(households, household => (household.id, household)),
    interviewed: statements.interviewed_among(edit tx, ids),
  }
}

// Returns which of these rulings stand.
pub fn standing_ids(edit tx: Tx, rulings: Rows<Rulings>) -> Set<Int> {
  parcels = tx.all<Parcel>("""
    select * from {access.parcels()}
    where id in (select ruling.parcel from {rulings} where ruling.ended is null)
    """)

  var ids = Set<Int>()
  for batch in parcels.chunks(batch_size) {
    said = statements.on_parcels(edit tx, batch)
    for _, own in docket.standing_on(edit tx, batch, said, rulings) {
      ids.extend(own.map(ruling => ruling.id))
    }
  }

  ids
}
