// What holds of the lettings while they're being paired up.
part of lettings

spec fn is_well_kept(lettings: Map<Pair, Sides>) -> Bool {
  every pair, sides in lettings { sides.pair() == pair and sides.area() > 0 }
}

spec fn noted(lettings: Map<Pair, Sides>, pair: Pair, side: Side, terms: Terms) -> Int {
  sides = lettings.get(pair) else return 0
  version = if side == :landlord { sides.landlord_says } else { sides.tenant_says }
  if terms == :lease { version.lease } else { version.sharecrop }
}

spec fn has_noted(lettings: Map<Pair, Sides>, statements: [Statement]) -> Bool {
  every pair: Pair {
    every terms: Terms {
      noted(lettings, pair, :landlord, terms) == said(statements, pair, :landlord, terms)
        and noted(lettings, pair, :tenant, terms) == said(statements, pair, :tenant, terms)
    }
  }
}

// Each letting in scope has gained just what the deals say. If that's only the listed ones, none
// has come or gone.
spec fn has_added(
  before: Map<Pair, Sides>,
  after: Map<Pair, Sides>,
  household: HouseholdId,
  side: Side,
  deals: [Deal],
  scope: Scope,
) -> Bool {
  (scope == :listed or is_well_kept(after)) and every pair: Pair {
    (scope == :all or before.get(pair)?.pair() == after.get(pair)?.pair()) and every terms: Terms {
      given = if (side, household) == (:landlord, pair.0) { dealt(deals, pair.1, terms) } else { 0 }
      taken = if (side, household) == (:tenant, pair.1) { dealt(deals, pair.0, terms) } else { 0 }
      if scope == :all or before.has(pair) {
        noted(after, pair, :landlord, terms) == noted(before, pair, :landlord, terms) + given
          and noted(after, pair, :tenant, terms) == noted(before, pair, :tenant, terms) + taken
      }
    }
  }
}
