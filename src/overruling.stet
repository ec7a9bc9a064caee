// Writes standing rulings into a copy of a parcel's statements, as if the households had said so.
// Tracing, problems and visits then go by their usual rules.
import ./land { Deal, HouseholdId, PositiveArea, Statement, Terms }
import ./lettings { Pair, ShownLetting, Version }
import ./verdicts { RuledLetting, Ruling, Share }

// What the rulings that stand on one parcel make of it.
pub data Ruled {
  ids: List<Int>,
  statements: List<Statement>,
  lettings: Map<Pair, ShownLetting>,  // Each that's ruled, even if it's ruled to be none.
}

// Takes at most one ruling on each matter. Since they stand, their grounds say who's interviewed.
pub fn apply(said: [Statement], standing: [Ruling]) -> Ruled {
  var owners = List<Share>(), ruled = List<RuledLetting>(), interviewed = Set<HouseholdId>()
  for ruling in standing {
    interviewed.extend(ruling.grounds.interviewed)
    match ruling.verdict {
      :owners(shares) => owners.extend(shares)
      :letting(letting) => ruled.push(letting)
    }
  }

  Ruled {
    ids: standing.map(ruling => ruling.id),
    statements: as_if_said(said, owners, ruled, interviewed),
    lettings: beside_own_words(said, ruled),
  }
}

// `owners` is empty if ownership isn't ruled.
fn as_if_said(
  said: [Statement],
  owners: [Share],
  ruled: [RuledLetting],
  interviewed: Set<HouseholdId>,
) -> List<Statement> {
  pairs = Set.of(ruled.map(letting => (letting.landlord, letting.tenant)))
  var draft = Map.of(
    said,
    own => (
      own.household,
      Statement {
        ..own,
        owned: if owners.is_empty() { own.owned } else { 0 },
        taken_in: own.taken_in.filter(deal => not pairs.has((deal.household, own.household))),
        let_out: own.let_out.filter(deal => not pairs.has((own.household, deal.household))),
      },
    ),
  )

  for Share { household, area } in owners {
    draft.get_or_insert(household, blank(household, interviewed)).owned += area
  }

  for RuledLetting { landlord, tenant, lease, sharecrop } in ruled {
    for (terms, figure) in [(Terms.lease, lease), (Terms.sharecrop, sharecrop)] {
      area = PositiveArea.of(figure) else continue
      edit giver = draft.get_or_insert(landlord, blank(landlord, interviewed))
      giver.let_out.push(Deal { household: tenant, terms, area })
      edit taker = draft.get_or_insert(tenant, blank(tenant, interviewed))
      taker.taken_in.push(Deal { household: landlord, terms, area })
    }
  }

  draft.values().sorted_by(statement => statement.household)
}

// For a household that says nothing of the parcel itself.
fn blank(household: HouseholdId, interviewed: Set<HouseholdId>) -> Statement {
  Statement { household, is_heard: interviewed.has(household) }
}

fn beside_own_words(said: [Statement], ruled: [RuledLetting]) -> Map<Pair, ShownLetting> {
  own_words = lettings.look_up(said, ruled.map(letting => (letting.landlord, letting.tenant)))
  Map.of(ruled, letting => {
    pair = (letting.landlord, letting.tenant)
    (pair, own_words[pair].shown(Version { lease: letting.lease, sharecrop: letting.sharecrop }))
  })
}
