// Helpers for writing out what households say.
import ./land { Deal, HouseholdId, PositiveArea }

pub const ann = 1
pub const bo = 2
pub const cy = 3
pub const dee = 4

pub fn lease(household: HouseholdId, area: PositiveArea) -> Deal {
  Deal { household, terms: :lease, area }
}

pub fn sharecrop(household: HouseholdId, area: PositiveArea) -> Deal {
  Deal { household, terms: :sharecrop, area }
}
