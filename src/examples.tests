// Helpers for writing out what households say, and what supervisors rule.
import ./land { Area, Deal, HouseholdId, ParcelId, PositiveArea, Statement, Terms, Tolerance }
import ./ledger { Ledger }
import ./reported { ReportedParcel }
import ./tracing
import ./verdicts { RuledLetting, Ruling, Share, Verdict }

pub const ann = 1
pub const bo = 2
pub const cy = 3
pub const dee = 4

pub fn lease(household: HouseholdId, area: PositiveArea) -> Deal {
  Deal { household, terms: :lease, area }
}

pub fn sharecrop(household: HouseholdId, area: PositiveArea) -> Deal {
  Deal { household, terms: :sharecrop, area }
}

pub fn owning(shares: [(HouseholdId, PositiveArea)]) -> Verdict {
  :owners(shares.map(((household, area)) => Share { household, area }))
}

pub fn leasing(landlord: HouseholdId, tenant: HouseholdId, area: Area) -> Verdict {
  :letting(RuledLetting { landlord, tenant, lease: area })
}

// Traces with no tolerance.
pub fn trace_strictly(size: Area, statements: [Statement]) -> Ledger {
  tracing.trace_parcel(size, statements, tolerance: 0)
}

pub fn unruled_parcel(
  id: ParcelId,
  size: Area,
  statements: [Statement],
  tolerance: Tolerance = 0,
) -> ReportedParcel {
  ReportedParcel(id, size, statements, standing: [], tolerance: tolerance)
}

// A parcel on which these have just been ruled.
pub fn ruled_parcel(
  id: ParcelId,
  size: Area,
  statements: [Statement],
  ruled: [Verdict],
  interviewed: Set<HouseholdId>,
  tolerance: Tolerance = 0,
) -> ReportedParcel {
  grounds = verdicts.grounds_for(ruled, size, statements, interviewed)
  standing =
    List.filled_by(ruled.size, at => Ruling { id: at, verdict: ruled[at], grounds: grounds[at] })
  ReportedParcel(id, size, statements, standing, tolerance)
}

// ## Generated accounts
// There are few households and small areas, so that they often overlap, tie and form rings.

pub const household_count = 5
pub type Who = Int where 0 <= it < household_count
pub type Small = Int where 1 <= it <= 6
pub type SmallParcel = Int where 1 <= it <= 20

pub type Teller = both | landlord | tenant

pub type Remark =
  | owns(Who, Small)
  | rests(Who, Small)
  | leases(Who, Who, Small)  // Both sides say so. This makes agreement the usual case.
  | lets(Who, Who, Terms, Small, Teller)

// Agreed leases from each household to the next, and from the last back to the first. Remarks
// alone seldom make a long ring.
pub type Ring = List<(Who, Small)> where it.size <= household_count

// Whatever may be said about a parcel, by all the households or all but one.
pub data Hearsay { remarks: List<Remark>, ring: Ring, absent: Who? }

pub fn Hearsay.statements(self) -> List<Statement> {
  var remarks = copy @remarks
  for at, (who, area) in @ring {
    remarks.push(:leases(who, @ring[(at + 1) % @ring.size].0, area))
  }

  all = statements_of(remarks, (landlord, tenant) => landlord != tenant)
  all.filter(statement => @absent != statement.household)
}

// Returns a statement for every household, at the index of its id. A letting is left out unless
// `may_let` allows its landlord and tenant.
pub fn statements_of(remarks: [Remark], may_let: fn(Who, Who) -> Bool) -> List<Statement> {
  var statements = List.filled_by(household_count, household => Statement { household })
  for remark in remarks {
    (landlord, tenant, terms, area, teller) = match remark {
      :owns(who, owned) => {
        statements[who].owned += owned
        continue
      }
      :rests(who, idle) => {
        statements[who].idle = idle
        continue
      }
      :leases(from, to, leased) => (from, to, Terms.lease, leased, Teller.both)
      :lets(from, to, on, let, told_by) => (from, to, on, let, told_by)
    }

    if not may_let(landlord, tenant) { continue }
    if teller != :tenant {
      statements[landlord].let_out.push(Deal { household: tenant, terms, area })
    }

    if teller != :landlord {
      statements[tenant].taken_in.push(Deal { household: landlord, terms, area })
    }
  }

  statements
}

// ## Generated rulings

pub type Figure = Int where 0 <= it <= 4
pub type Absentees = List<Who> where it.size <= 2

// Whatever may be said about a parcel and then ruled. The `owners` are dealt a square meter each in
// turn, and ownership isn't ruled if there are none. The lettings that are `struck_out` are ruled
// to be none.
pub data Case {
  size: SmallParcel,
  hearsay: Hearsay,
  owners: List<Who> = [],
  lettings: List<(Who, Who, Figure, Figure)> = [],
  struck_out: List<(Who, Who)> = [],
  tolerance: Figure = 0,
}

// Leaves out those who haven't been interviewed, or have nothing to say.
pub fn Case.statements(self, interviewed: [HouseholdId]) -> List<Statement> {
  @hearsay.statements().filter(said => {
    interviewed.has(said.household) and said != Statement { household: said.household }
  })
}

// There's one at most on each matter, and any on ownership comes first.
pub fn Case.verdicts(self) -> List<Verdict> {
  var found = List<Verdict>(), shares = Map<HouseholdId, Int>(), pairs = Set<(Who, Who)>()
  if not @owners.is_empty() {
    for at in 0..@size { shares.increment(@owners[at % @owners.size]) }
    found.push(:owners(shares.map((household, area) => Share { household, area })))
  }

  for (landlord, tenant, lease, sharecrop) in @lettings {
    if landlord == tenant or not pairs.add((landlord, tenant)) { continue }
    found.push(:letting(RuledLetting { landlord, tenant, lease, sharecrop }))
  }

  for (landlord, tenant) in @struck_out {
    if landlord != tenant and pairs.add((landlord, tenant)) {
      found.push(leasing(landlord, tenant, 0))
    }
  }

  found
}

pub fn Case.parcel(self, id: ParcelId, interviewed: [HouseholdId]) -> ReportedParcel {
  ruled_parcel(id, @size, @statements(interviewed), @verdicts(), Set.of(interviewed), @tolerance)
}
