// Loads what's known about some parcels.
import sql { Rows }
import server/db { Tx }
import ./access { Parcels, Rulings }
import ./docket { History }
import ./land { HouseholdId, ParcelId, Statement, Tolerance }
import ./register { Household, Parcel }
import ./reported { ReportedParcel }
import ./statements
import ./verdicts { Ruling }

// Some parcels, what's been said and ruled about them, and the households that have said it or are
// named.
pub type Evidence {
  pub readonly parcels: List<ReportedParcel>,
  pub readonly households: Map<HouseholdId, Household>,
  pub readonly interviewed: Set<HouseholdId>,
}
  claim every id, household in @households { household.id == id }

// A large village is read in batches, so that it doesn't hold up other requests on its core.
const batch_size = 1000

pub fn gather(edit tx: Tx, rows: Rows<Parcels>) -> Evidence {
  var parcels = List<ReportedParcel>(), involved = Set<HouseholdId>()
  for batch in tx.all<Parcel>("select * from {rows} order by id").chunks(batch_size) {
    var loaded = load(edit tx, batch)
    for parcel in batch { parcels.push(loaded.take_out(parcel, edit involved)) }
  }

  ids = involved.keys()
  households = tx.all<Household>("select * from {access.households()} where id = any({ids})")
  Evidence {
    parcels,
    households: Map.of(households, household => (household.id, household)),
    interviewed: statements.interviewed_among(edit tx, ids),
  }
}

// All that one parcel's tracing and its stamp are made from.
pub type ParcelEvidence {
  pub readonly parcel: Parcel,
  pub readonly reported: ReportedParcel,
  pub readonly involved: Set<HouseholdId>,     // Those that have spoken of it or are named.
  pub readonly interviewed: Set<HouseholdId>,  // Which of those have given an account.
  pub readonly history: History,
}
  claim @reported.size == @parcel.size

// Fails with 404 if there's no such parcel.
pub fn gather_one(edit tx: Tx, id: ParcelId) -> ParcelEvidence {
  parcel = register.find_parcel(edit tx, id)
  var loaded = load(edit tx, [parcel]), involved = Set<HouseholdId>()
  reported = loaded.take_out(parcel, edit involved)
  interviewed = statements.interviewed_among(edit tx, involved.keys())
  ParcelEvidence { parcel, reported, involved, interviewed, history: docket.history(edit tx, id) }
}

// What the database has on a batch of parcels.
data Loaded {
  tolerances: Map<Int, Tolerance>,  // By village.
  said: Map<ParcelId, List<Statement>>,
  standing: Map<ParcelId, List<Ruling>>,
}

fn load(edit tx: Tx, parcels: [Parcel]) -> Loaded {
  tolerances = register.tolerances_for(edit tx, parcels)
  said = statements.on_parcels(edit tx, parcels)
  standing = docket.standing_on(edit tx, parcels, said, access.rulings())
  Loaded { tolerances, said, standing }
}

// Moves one parcel out of the batch, and adds the households that it involves to the set.
fn Loaded.take_out(edit self, parcel: Parcel, edit involved: Set<HouseholdId>) -> ReportedParcel {
  claim result.size == parcel.size

  said = @said.swap_remove(parcel.id) else panic("each parcel is taken out once")
  for statement in said {
    involved.add(statement.household)
    for deal in statement.taken_in + statement.let_out { involved.add(deal.household) }
  }

  standing = @standing.swap_remove(parcel.id) else []
  for ruling in standing { involved.extend(ruling.verdict.named()) }
  ReportedParcel(parcel.id, parcel.size, said, standing, @tolerances[parcel.village])
}

// Returns which of these rulings stand.
pub fn standing_ids(edit tx: Tx, rulings: Rows<Rulings>) -> Set<Int> {
  parcels = tx.all<Parcel>("""
    select * from {access.parcels()}
    where id in (select ruling.parcel from {rulings} where ruling.ended is null)
    """)

  var ids = Set<Int>()
  for batch in parcels.chunks(batch_size) {
    said = statements.on_parcels(edit tx, batch)
    for _, own in docket.standing_on(edit tx, batch, said, rulings) {
      ids.extend(own.map(ruling => ruling.id))
    }
  }

  ids
}
