// A parcel, with all that the reports go by: what was said, what's ruled and the tolerance.
import format { Flat }
import ./land { Area, ParcelId, Statement, Tolerance }
import ./ledger { Ledger }
import ./lettings { Letting, ShownLetting }
import ./overruling { Ruled }
import ./tracing
import ./verdicts { Ruling }

// Only `new` makes one, so none lacks its rulings or its tolerance.
pub type ReportedParcel {
  pub readonly id: ParcelId,
  pub readonly size: Area,
  pub readonly statements: List<Statement>,  // The households' own words.
  pub readonly ruled: Ruled?,                // It's none unless a ruling stands on the parcel.
  pub readonly tolerance: Tolerance,         // That of the village where it lies.
}

pub fn ReportedParcel.new(
  id: ParcelId,
  size: Area,
  take statements: List<Statement>,
  standing: [Ruling],
  tolerance: Tolerance,
) -> ReportedParcel {
  claim result.size == size

  ruled = if standing.is_empty() { none } else { some(overruling.apply(statements, standing)) }
  ReportedParcel { id, size, statements, ruled, tolerance }
}

// The statements that the reports go by. A ruled letting's two sides are the same in these, so the
// tolerance has no effect on it.
pub fn ReportedParcel.counted(self) -> [Statement] {
  if @ruled is some(ruled) { ruled.statements } else { @statements }
}

pub fn ReportedParcel.trace(self) -> Ledger { tracing.trace_parcel(@size, @counted(), @tolerance) }

pub fn ReportedParcel.trace_without_rulings(self) -> Ledger {
  tracing.trace_parcel(@size, @statements, @tolerance)
}

// Takes a letting from the counted statements, and puts the households' own words back.
pub fn ReportedParcel.show(self, letting: Letting) -> ShownLetting {
  if @ruled is some(ruled)
      and ruled.lettings.get((letting.sides.landlord, letting.sides.tenant)) is some(shown) {
    return shown
  }

  within_tolerance = if letting.is_tolerated { some(true) } else { none }
  ShownLetting { sides: Flat(letting.sides), within_tolerance }
}
