// What holds of the pieces from which the counted statements are joined.
part of overruling

spec fn speaks_for(
  spoken: [Statement],
  ruled: [RuledLetting],
  interviewed: Set<HouseholdId>,
) -> Bool {
  (every each in spoken {
    each.owned == 0 and each.idle == 0 and each.is_interviewed == interviewed.has(each.household)
  })
    and every pair: Pair, side: Side, terms: Terms {
      lettings.said(spoken, pair, side, terms) == ruled_area(ruled, pair, terms)
    }
}

spec fn says_the_same(joined: [Statement], pieces: [Statement]) -> Bool {
  (every household: HouseholdId {
    claimed_by(joined, household) == claimed_by(pieces, household)
      and idle_by(joined, household) == idle_by(pieces, household)
  })
    and every pair: Pair, side: Side, terms: Terms {
      lettings.said(joined, pair, side, terms) == lettings.said(pieces, pair, side, terms)
    }
}

proof fn add_up(all: [Statement], first: [Statement], second: [Statement], third: [Statement]) {
  require all == first + second + third
  claim every pair: Pair, side: Side, terms: Terms {
    lettings.said(all, pair, side, terms)
      == lettings.said(first, pair, side, terms)
        + lettings.said(second, pair, side, terms)
        + lettings.said(third, pair, side, terms)
  }

  claim every household: HouseholdId {
    claimed_by(all, household)
        == claimed_by(first, household)
          + claimed_by(second, household)
          + claimed_by(third, household)
      and idle_by(all, household)
        == idle_by(first, household) + idle_by(second, household) + idle_by(third, household)
  }
}
