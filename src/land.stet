// What a household says about one parcel. Every area is in whole square meters.
import json { Json }
import sql { Row }

// 100,000 km², which is larger than any farm.
const max_area = 100_000_000_000

pub type Area = Int where 0 <= it <= max_area
pub type PositiveArea = Int where 1 <= it <= max_area

// How far a letting's two sides may differ, on each of its terms, and still count as agreed.
pub type Tolerance = Int where 0 <= it <= 1000

pub type HouseholdId = Int
pub type ParcelId = Int

// A sublease isn't listed, since it's just a lease whose landlord is a tenant too.
pub type Terms = lease | sharecrop
pub Terms is Json
pub Terms is Row

// One side's word on a letting. `household` is the other side.
pub data Deal is Json { household: HouseholdId, terms: Terms, area: PositiveArea }

// The household cultivates whatever it holds and neither lets out nor leaves idle.
pub data Statement {
  household: HouseholdId,
  owned: Area = 0,
  taken_in: List<Deal> = [],
  let_out: List<Deal> = [],
  idle: Area = 0,
  is_interviewed: Bool = true,  // It's false if only rulings speak for a household with no account.
}

// `stamps.stamp_of` hashes this JSON, and so Deal's too. Adding, moving or renaming a field of
// either would change every stamp that's been given out, so keep the JSON as it is, by `as` or
// `skip`. No request or reply has a Statement.
pub Statement is Json { is_interviewed as "is_heard" }

pub spec fn claimed_by(statements: [Statement], household: HouseholdId) -> Int {
  statements.sum(statement => if statement.household == household { statement.owned } else { 0 })
}
