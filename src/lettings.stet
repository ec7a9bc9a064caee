// Sets each landlord's word on a parcel beside the tenant's.
import format { Flat }
import json { Json }
import ./land { Deal, HouseholdId, Statement, Terms, Tolerance }

part proofs/lettings

// How much one side says is let. It's all zeros if that side doesn't mention the letting.
pub data Version is Json { lease: Size = 0, sharecrop: Size = 0 }

pub fn Version.total(self) -> Int { @lease + @sharecrop }

fn Version.add(edit self, deal: Deal) {
  match deal.terms {
    :lease => @lease += deal.area
    :sharecrop => @sharecrop += deal.area
  }
}

// Each side's word on all that one household lets to another in one parcel. Replies show this
// JSON, and it's saved in a ruling's grounds, so its fields have to stay as they are.
pub data Sides is Json {
  landlord: HouseholdId,
  tenant: HouseholdId,
  landlord_says: Version = Version {},
  tenant_says: Version = Version {},
}

// The larger of the two figures, since the tenant may be working that much.
pub fn Sides.area(self) -> Int { max(@landlord_says.total(), @tenant_says.total()) }

// The smaller of the two figures. Both sides say that at least this much is let.
pub fn Sides.least_area(self) -> Int { min(@landlord_says.total(), @tenant_says.total()) }

fn Sides.are_within(self, tolerance: Tolerance) -> Bool {
  are_close(@landlord_says.lease, @tenant_says.lease, tolerance)
    and are_close(@landlord_says.sharecrop, @tenant_says.sharecrop, tolerance)
}

// Terms that only one side reports are never close, however small the area.
fn are_close(given: Size, taken: Size, tolerance: Tolerance) -> Bool {
  (given == 0) == (taken == 0) and (given - taken).abs() <= tolerance
}

// A letting as it's traced. If it's ruled, both its sides say what the ruling does.
pub data Letting {
  sides: Sides,
  is_tolerated: Bool = false,  // The two sides differ, but are within tolerance.
}

pub fn Letting.is_agreed(self) -> Bool {
  @is_tolerated or @sides.landlord_says == @sides.tenant_says
}

// Within tolerance, only the landlord's figure counts, here and below.
pub fn Letting.area(self) -> Int {
  claim result == @sides.landlord_says.lease + @sides.landlord_says.sharecrop
    or result == @sides.tenant_says.lease + @sides.tenant_says.sharecrop

  if @is_tolerated { @sides.landlord_says.total() } else { @sides.area() }
}

pub fn Letting.least_area(self) -> Int {
  if @is_tolerated { @sides.landlord_says.total() } else { @sides.least_area() }
}

pub fn Letting.agreed_area(self) -> Int {
  if @is_agreed() { @area() } else { 0 }
}

// A letting as a reply shows it, so its JSON has to stay as it is. Unlike a Letting's, its sides
// are the households' own words even if it's ruled.
pub data ShownLetting is Json {
  sides: Flat<Sides>,
  ruled: Version? = none,
  within_tolerance: Bool? = none,  // It's true, or else left out.
}

// ## Pairing up what was said

// Returns each letting that either side mentions, once, in order of landlord and then tenant.
pub fn pair_up(statements: [Statement], tolerance: Tolerance) -> List<Letting> {
  claim result.all_distinct(letting => letting.pair())
  claim every letting in result { is_as_said(statements, letting.sides) }
  claim every letting in result {
    letting.is_tolerated
      == (letting.sides.landlord_says != letting.sides.tenant_says
        and is_agreed_in(statements, letting.pair(), tolerance))
  }

  // Without a tolerance, no difference is let through.
  claim if tolerance == 0 {
    every letting in result { not letting.is_tolerated }
  }

  claim every pair: Pair {
    is_mentioned(statements, pair) == any letting in result { letting.pair() == pair }
  }

  var lettings = Map<Pair, Sides>()
  for at, statement in statements {
    invariant is_well_kept(lettings)
    invariant has_noted(lettings, statements[..at])

    note(edit lettings, statement.household, :landlord, statement.let_out, :all)
    note(edit lettings, statement.household, :tenant, statement.taken_in, :all)
  }

  var all = lettings.map((_, sides) => Letting {
    sides,
    is_tolerated: sides.landlord_says != sides.tenant_says and sides.are_within(tolerance),
  })

  all.sort_by(letting => (letting.sides.landlord, letting.sides.tenant))
  all
}

// A landlord, and then its tenant.
pub type Pair = (HouseholdId, HouseholdId)
pub type Side = landlord | tenant

// Returns each side's word on just these lettings, whether or not anyone mentions them.
pub fn look_up(statements: [Statement], pairs: [Pair]) -> Map<Pair, Sides> {
  claim every pair in pairs { result.has(pair) }
  claim every pair, sides in result { sides.pair() == pair and is_as_said(statements, sides) }

  var found = Map.of(pairs, pair => (pair, Sides { landlord: pair.0, tenant: pair.1 }))
  for at, statement in statements {
    invariant every pair in pairs { found.has(pair) }
    invariant every pair, sides in found {
      sides.pair() == pair and is_as_said(statements[..at], sides)
    }

    note(edit found, statement.household, :landlord, statement.let_out, :listed)
    note(edit found, statement.household, :tenant, statement.taken_in, :listed)
  }

  found
}

// Whether to note every letting that's mentioned, or only those that are in the map already.
type Scope = all | listed

// Adds what one household says as a landlord, or as a tenant.
fn note(
  edit lettings: Map<Pair, Sides>,
  household: HouseholdId,
  side: Side,
  deals: [Deal],
  scope: Scope,
) {
  proved require scope == :listed or is_well_kept(lettings)
  claim has_added(old lettings, lettings, household, side, deals, scope)

  for at, deal in deals {
    invariant has_added(old lettings, lettings, household, side, deals[..at], scope)

    pair = if side == :landlord { (household, deal.household) } else { (deal.household, household) }
    if scope == :listed and not lettings.has(pair) { continue }
    edit sides = lettings.get_or_insert(pair, Sides { landlord: pair.0, tenant: pair.1 })
    if side == :landlord { sides.landlord_says.add(deal) } else { sides.tenant_says.add(deal) }
  }
}

// ## What the statements say, for claims

pub spec fn Sides.pair(self) -> Pair { (@landlord, @tenant) }
pub spec fn Letting.pair(self) -> Pair { @sides.pair() }

pub spec fn dealt(deals: [Deal], other: HouseholdId, terms: Terms) -> Int {
  claim result >= 0

  deals.sum(deal => if deal.household == other and deal.terms == terms { deal.area } else { 0 })
}

// The area that one side of a pair says is let between them.
pub spec fn said(statements: [Statement], pair: Pair, side: Side, terms: Terms) -> Int {
  statements.sum(statement => match side {
    :landlord if statement.household == pair.0 => dealt(statement.let_out, pair.1, terms)
    :tenant if statement.household == pair.1 => dealt(statement.taken_in, pair.0, terms)
    else => 0
  })
}

pub spec fn is_mentioned(statements: [Statement], pair: Pair) -> Bool {
  said(statements, pair, :landlord, :lease) > 0
    or said(statements, pair, :landlord, :sharecrop) > 0
    or said(statements, pair, :tenant, :lease) > 0
    or said(statements, pair, :tenant, :sharecrop) > 0
}

// Both households say that there's a letting, on the same terms, and on each of those their figures
// differ by no more than the tolerance.
pub spec fn is_agreed_in(statements: [Statement], pair: Pair, tolerance: Int) -> Bool {
  is_mentioned(statements, pair)
    and is_agreed_on(statements, pair, :lease, tolerance)
    and is_agreed_on(statements, pair, :sharecrop, tolerance)
}

spec fn is_agreed_on(statements: [Statement], pair: Pair, terms: Terms, tolerance: Int) -> Bool {
  given = said(statements, pair, :landlord, terms)
  taken = said(statements, pair, :tenant, terms)
  (given == 0 and taken == 0)
    or (given > 0 and taken > 0 and given - tolerance <= taken <= given + tolerance)
}

// Each side of the letting is that household's own word, and all of it.
pub spec fn is_as_said(statements: [Statement], sides: Sides) -> Bool {
  sides.landlord_says.lease == said(statements, sides.pair(), :landlord, :lease)
    and sides.landlord_says.sharecrop == said(statements, sides.pair(), :landlord, :sharecrop)
    and sides.tenant_says.lease == said(statements, sides.pair(), :tenant, :lease)
    and sides.tenant_says.sharecrop == said(statements, sides.pair(), :tenant, :sharecrop)
}
