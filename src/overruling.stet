// Writes standing rulings into a copy of a parcel's statements, as if the households had said so.
// Tracing, problems and visits then go by their usual rules.
import format { Flat }
import ./land { Deal, HouseholdId, Statement, Terms, claimed_by }
import ./lettings { Pair, ShownLetting, Side, Version }
import ./verdicts { RuledLetting, Ruling, Share, share_of }

part proofs/overruling

// What the rulings that stand on one parcel make of it.
pub data Ruled {
  ids: List<Int>,
  statements: List<Statement>,
  lettings: Map<Pair, ShownLetting>,  // Each that's ruled, even if it's ruled to be none.
}

// Takes at most one ruling on each matter. Since they stand, their grounds say who's interviewed.
pub fn apply(said: [Statement], standing: [Ruling]) -> Ruled {
  claim result.statements.all_distinct(statement => statement.household)
  claim replaces_lettings(result.statements, said, standing.flat_map(ruling => lettings_in(ruling)))
  claim replaces_claims(result.statements, said, standing.flat_map(ruling => owners_in(ruling)))

  // A ruling doesn't stand in for an interview.
  claim every statement in result.statements {
    statement.is_interviewed
      == if said.first_where(each => each.household == statement.household) is some(own) {
        own.is_interviewed
      } else {
        any ruling in standing { ruling.grounds.interviewed.has(statement.household) }
      }
  }

  claim every pair, shown in result.lettings {
    shown.sides.value.pair() == pair and lettings.is_as_said(said, shown.sides.value)
  }

  owners = standing.flat_map(ruling => owners_in(ruling))
  ruled = standing.flat_map(ruling => lettings_in(ruling))
  interviewed = Set.of(standing.flat_map(ruling => ruling.grounds.interviewed))
  Ruled {
    ids: standing.map(ruling => ruling.id),
    statements: as_if_said(said, owners, ruled, interviewed),
    lettings: beside_own_words(said, ruled),
  }
}

fn owners_in(ruling: Ruling) -> List<Share> {
  if ruling.verdict is :owners(shares) { shares } else { [] }
}

fn lettings_in(ruling: Ruling) -> List<RuledLetting> {
  if ruling.verdict is :letting(letting) { [letting] } else { [] }
}

// `owners` is empty if ownership isn't ruled.
fn as_if_said(
  said: [Statement],
  owners: [Share],
  ruled: [RuledLetting],
  interviewed: Set<HouseholdId>,
) -> List<Statement> {
  claim result.all_distinct(statement => statement.household)
  claim replaces_lettings(result, said, ruled)
  claim replaces_claims(result, said, owners)
  claim every statement in result {
    statement.is_interviewed
      == if said.first_where(each => each.household == statement.household) is some(own) {
        own.is_interviewed
      } else {
        interviewed.has(statement.household)
      }
  }

  pairs = Set.of(ruled.map(letting => (letting.landlord, letting.tenant)))
  kept = what_stays(said, pairs, keeps_claims: owners.is_empty())
  (owning, letting_out) = (for_owners(owners, interviewed), for_lettings(ruled, interviewed))
  proof add_up(kept + owning + letting_out, kept, owning, letting_out)
  pieces = kept + owning + letting_out
  prove every pair: Pair {
    pairs.has(pair) == ruled.any(letting => (letting.landlord, letting.tenant) == pair)
  }

  prove every pair: Pair, terms: Terms { pairs.has(pair) or ruled_area(ruled, pair, terms) == 0 }
  prove replaces_lettings(pieces, said, ruled)
  prove replaces_claims(pieces, said, owners)
  join(pieces)
}

fn what_stays(said: [Statement], ruled: Set<Pair>, keeps_claims: Bool) -> List<Statement> {
  claim result.size == said.size
  claim every at, own in said {
    result[at].household == own.household and result[at].is_interviewed == own.is_interviewed
  }

  claim every pair: Pair, side: Side, terms: Terms {
    lettings.said(result, pair, side, terms)
      == if ruled.has(pair) { 0 } else { lettings.said(said, pair, side, terms) }
  }

  claim every household: HouseholdId {
    idle_by(result, household) == idle_by(said, household)
      and claimed_by(result, household)
        == if keeps_claims { claimed_by(said, household) } else { 0 }
  }

  said.map(own => Statement {
    ..own,
    owned: if keeps_claims { own.owned } else { 0 },
    taken_in: own.taken_in.filter(deal => not ruled.has((deal.household, own.household))),
    let_out: own.let_out.filter(deal => not ruled.has((own.household, deal.household))),
  })
}

fn for_owners(owners: [Share], interviewed: Set<HouseholdId>) -> List<Statement> {
  claim every pair: Pair, side: Side, terms: Terms { lettings.said(result, pair, side, terms) == 0 }
  claim every household: HouseholdId {
    claimed_by(result, household) == share_of(owners, household) and idle_by(result, household) == 0
  }

  owners.map(share => Statement {
    household: share.household,
    owned: share.area,
    is_interviewed: interviewed.has(share.household),
  })
}

// A letting that's ruled to be none brings nobody into the parcel.
fn for_lettings(ruled: [RuledLetting], interviewed: Set<HouseholdId>) -> List<Statement> {
  claim speaks_for(result, ruled, interviewed)
  claim every household: HouseholdId {
    claimed_by(result, household) == 0 and idle_by(result, household) == 0
  }

  var spoken = List<Statement>()
  for at, letting in ruled {
    invariant speaks_for(spoken, ruled[..at], interviewed)

    RuledLetting { landlord, tenant, lease, sharecrop } = letting
    if lease == 0 and sharecrop == 0 { continue }
    spoken.push(Statement {
      household: landlord,
      let_out: deals_with(tenant, letting),
      is_interviewed: interviewed.has(landlord),
    })

    spoken.push(Statement {
      household: tenant,
      taken_in: deals_with(landlord, letting),
      is_interviewed: interviewed.has(tenant),
    })
  }

  spoken
}

fn deals_with(household: HouseholdId, ruled: RuledLetting) -> List<Deal> {
  claim every other: HouseholdId {
    lettings.dealt(result, other, :lease) == (if other == household { ruled.lease } else { 0 })
      and lettings.dealt(result, other, :sharecrop)
        == (if other == household { ruled.sharecrop } else { 0 })
  }

  var deals = List<Deal>()
  if ruled.lease > 0 {
    deals.push(Deal { household, terms: :lease, area: ruled.lease })
  }

  if ruled.sharecrop > 0 {
    deals.push(Deal { household, terms: :sharecrop, area: ruled.sharecrop })
  }

  deals
}

// Joins each household's statements into one, which is interviewed if the first of them is.
fn join(take pieces: List<Statement>) -> List<Statement> {
  claim result.all_distinct(statement => statement.household)
  claim says_the_same(result, old pieces)
  claim every whole in result {
    (old pieces).first_where(piece => piece.household == whole.household)?.is_interviewed
      == whole.is_interviewed
  }

  var joined = Map<HouseholdId, Statement>()
  for at, piece in take pieces {
    invariant every household, each in joined { each.household == household }
    invariant says_the_same(joined.values(), (old pieces)[..at])
    invariant every household: HouseholdId {
      joined.get(household)?.is_interviewed
        == (old pieces)[..at].first_where(each => each.household == household)?.is_interviewed
    }

    edit whole = joined.get_or_insert(piece.household, Statement {
      household: piece.household,
      is_interviewed: piece.is_interviewed,
    })

    whole.owned += piece.owned
    whole.idle += piece.idle
    whole.taken_in.extend(piece.taken_in)
    whole.let_out.extend(piece.let_out)
  }

  joined.values().sorted_by(statement => statement.household)
}

fn beside_own_words(said: [Statement], ruled: [RuledLetting]) -> Map<Pair, ShownLetting> {
  own_words = lettings.look_up(said, ruled.map(letting => (letting.landlord, letting.tenant)))
  Map.of(ruled, letting => {
    pair = (letting.landlord, letting.tenant)
    figures = Version { lease: letting.lease, sharecrop: letting.sharecrop }
    (pair, ShownLetting { sides: Flat(own_words[pair]), ruled: figures })
  })
}

// ## For claims

// Both sides of a ruled letting say just what's ruled, and those of any other say what they said.
spec fn replaces_lettings(counted: [Statement], said: [Statement], ruled: [RuledLetting]) -> Bool {
  every pair: Pair, side: Side, terms: Terms {
    is_ruled = ruled.any(letting => (letting.landlord, letting.tenant) == pair)
    lettings.said(counted, pair, side, terms)
      == if is_ruled {
        ruled_area(ruled, pair, terms)
      } else {
        lettings.said(said, pair, side, terms)
      }
  }
}

spec fn ruled_area(ruled: [RuledLetting], pair: Pair, terms: Terms) -> Int {
  ruled.sum(letting => if (letting.landlord, letting.tenant) != pair {
    0
  } else if terms == :lease {
    letting.lease
  } else {
    letting.sharecrop
  })
}

// Ruled owners take the place of all claims to own, and idle land is as it was reported.
spec fn replaces_claims(counted: [Statement], said: [Statement], owners: [Share]) -> Bool {
  every household: HouseholdId {
    idle_by(counted, household) == idle_by(said, household)
      and claimed_by(counted, household)
        == if owners.is_empty() { claimed_by(said, household) } else { share_of(owners, household) }
  }
}

spec fn idle_by(statements: [Statement], household: HouseholdId) -> Int {
  statements.sum(statement => if statement.household == household { statement.idle } else { 0 })
}
