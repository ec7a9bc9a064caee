// What a supervisor may rule, and the grounds on which a ruling stands.
import json { Json }
import ./land { Area, HouseholdId, PositiveArea, Statement }
import ./lettings { Pair, Sides }

pub data Share is Json { household: HouseholdId, area: PositiveArea }

// Two zeros mean that there's no such letting.
pub data RuledLetting is Json {
  landlord: HouseholdId,
  tenant: HouseholdId,
  lease: Area = 0,
  sharecrop: Area = 0,
}

pub type Verdict = owners(List<Share>) | letting(RuledLetting)
pub Verdict is Json { is_saved = true }

// The letting that it's about, or none if it's about who owns the parcel.
pub fn Verdict.matter(self) -> Pair? {
  match self {
    :owners(_) => none
    :letting(ruled) => (ruled.landlord, ruled.tenant)
  }
}

pub fn Verdict.named(self) -> List<HouseholdId> {
  match self {
    :owners(shares) => shares.map(share => share.household)
    :letting(ruled) => [ruled.landlord, ruled.tenant]
  }
}

// `interviewed` has those of the households that the ruling names.
pub data Grounds { interviewed: List<HouseholdId>, figures: Figures }
pub Grounds is Json { is_saved = true }

// A letting's sides are just the households' own words, so a change of tolerance can't make a
// ruling lapse.
pub type Figures = ownership(size: Area, claims: List<Share>) | letting(Sides)

// The grounds that each of these would have, if it were ruled now on a parcel of that size.
pub fn grounds_for(
  verdicts: [Verdict],
  size: Area,
  said: [Statement],
  interviewed: Set<HouseholdId>,
) -> List<Grounds> {
  claim result.size == verdicts.size
  claim every at, verdict in verdicts { are_grounds(result[at], verdict, size, said, interviewed) }

  own_words = lettings.look_up(said, verdicts.filter_map(verdict => verdict.matter()))
  verdicts.map(verdict => Grounds {
    interviewed: verdict.named().filter(household => interviewed.has(household)),
    figures: match verdict.matter() {
      some(pair) => :letting(own_words[pair])
      none => :ownership(size, claims_to_own(said))
    },
  })
}

spec fn are_grounds(
  grounds: Grounds,
  verdict: Verdict,
  size: Area,
  said: [Statement],
  interviewed: Set<HouseholdId>,
) -> Bool {
  match verdict {
    :owners(shares) => grounds.figures is :ownership(ruled_size, claims)
      and ruled_size == size
      and are_claims(claims, said)
      and grounds.interviewed
        == shares.map(share => share.household).filter(owner => interviewed.has(owner))
    :letting(ruled) => grounds.figures is :letting(sides)
      and sides.pair() == (ruled.landlord, ruled.tenant)
      and lettings.is_as_said(said, sides)
      and grounds.interviewed
        == [ruled.landlord, ruled.tenant].filter(side => interviewed.has(side))
  }
}

spec fn are_claims(claims: [Share], said: [Statement]) -> Bool {
  every household: HouseholdId {
    share_of(claims, household) == land.claimed_by(said, household)
  }
}

pub spec fn share_of(shares: [Share], household: HouseholdId) -> Int {
  shares.sum(share => if share.household == household { share.area } else { 0 })
}

fn claims_to_own(said: [Statement]) -> List<Share> {
  claim are_claims(result, said)

  claims = said.filter_map(statement => {
    Share { household: statement.household, area: try PositiveArea.of(statement.owned) }
  })

  claims.sorted_by(share => share.household)
}

// One that hasn't been replaced or withdrawn, with the grounds that it was made on.
pub data Ruling { id: Int, verdict: Verdict, grounds: Grounds }

// Returns those whose grounds are as they were. The others have lapsed.
pub fn standing(
  rulings: [Ruling],
  size: Area,
  said: [Statement],
  interviewed: Set<HouseholdId>,
) -> List<Ruling> {
  // None stands over figures, or a first interview, that it wasn't made on.
  claim every ruling in result {
    rulings.has(ruling) and are_grounds(ruling.grounds, ruling.verdict, size, said, interviewed)
  }

  now = grounds_for(rulings.map(ruling => ruling.verdict), size, said, interviewed)
  var found = List<Ruling>()
  for at, ruling in rulings {
    if ruling.grounds == now[at] { found.push(ruling) }
  }

  found
}
