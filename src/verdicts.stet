// What a supervisor may rule, and the grounds on which a ruling stands.
import json { Json }
import ./land { Area, HouseholdId, PositiveArea, ReportedParcel }
import ./lettings { Letting, Pair, Version }

pub data Share is Json { household: HouseholdId, area: PositiveArea }

// Two zeros mean that there's no such letting.
pub data RuledLetting is Json {
  landlord: HouseholdId,
  tenant: HouseholdId,
  lease: Area = 0,
  sharecrop: Area = 0,
}

pub type Verdict = owners(List<Share>) | letting(RuledLetting)
pub Verdict is Json { is_saved = true }

// The letting that it's about, or none if it's about who owns the parcel.
pub fn Verdict.matter(self) -> Pair? {
  match self {
    :owners(_) => none
    :letting(ruled) => (ruled.landlord, ruled.tenant)
  }
}

pub fn Verdict.named(self) -> List<HouseholdId> {
  match self {
    :owners(shares) => shares.map(share => share.household)
    :letting(ruled) => [ruled.landlord, ruled.tenant]
  }
}

// `interviewed` has those of the households that the ruling names.
pub data Grounds { interviewed: List<HouseholdId>, figures: Figures }
pub Grounds is Json { is_saved = true }

pub type Figures = ownership(size: Area, claims: List<Share>) | letting(Sides)

// Just the households' own words, so a change of tolerance can't make a ruling lapse.
pub data Sides {
  landlord: HouseholdId,
  tenant: HouseholdId,
  landlord_says: Version = Version {},
  tenant_says: Version = Version {},
}

fn sides_of(letting: Letting) -> Sides {
  Letting { landlord, tenant, landlord_says, tenant_says, .. } = letting
  Sides { landlord, tenant, landlord_says, tenant_says }
}

// The grounds that each of these would have, if it were ruled now.
pub fn grounds_for(
  verdicts: [Verdict],
  parcel: ReportedParcel,
  interviewed: Set<HouseholdId>,
) -> List<Grounds> {
  claim result.size == verdicts.size
  claim every at, verdict in verdicts { are_grounds(result[at], verdict, parcel, interviewed) }

  own_words = lettings.look_up(parcel.statements, verdicts.filter_map(verdict => verdict.matter()))
  verdicts.map(verdict => Grounds {
    interviewed: verdict.named().filter(household => interviewed.has(household)),
    figures: match verdict.matter() {
      some(pair) => :letting(sides_of(own_words[pair]))
      none => :ownership(parcel.size, claims_to_own(parcel))
    },
  })
}

spec fn are_grounds(
  grounds: Grounds,
  verdict: Verdict,
  parcel: ReportedParcel,
  interviewed: Set<HouseholdId>,
) -> Bool {
  match verdict {
    :owners(shares) => grounds.figures is :ownership(size, claims)
      and size == parcel.size
      and are_claims(claims, parcel)
      and grounds.interviewed
        == shares.map(share => share.household).filter(owner => interviewed.has(owner))
    :letting(ruled) => grounds.figures
        is :letting(Sides { landlord, tenant, landlord_says, tenant_says })
      and (landlord, tenant) == (ruled.landlord, ruled.tenant)
      and lettings.is_as_said(parcel.statements, Letting {
        landlord,
        tenant,
        landlord_says,
        tenant_says,
      })
      and grounds.interviewed
        == [ruled.landlord, ruled.tenant].filter(side => interviewed.has(side))
  }
}

spec fn are_claims(claims: [Share], parcel: ReportedParcel) -> Bool {
  every household: HouseholdId {
    share_of(claims, household) == land.claimed_by(parcel.statements, household)
  }
}

pub spec fn share_of(shares: [Share], household: HouseholdId) -> Int {
  shares.sum(share => if share.household == household { share.area } else { 0 })
}

fn claims_to_own(parcel: ReportedParcel) -> List<Share> {
  claim are_claims(result, parcel)

  claims = parcel.statements.filter_map(said => {
    Share { household: said.household, area: try PositiveArea.of(said.owned) }
  })

  claims.sorted_by(share => share.household)
}

// One that hasn't been replaced or withdrawn, with the grounds that it was made on.
pub data Ruling { id: Int, verdict: Verdict, grounds: Grounds }

// Returns those whose grounds are as they were. The others have lapsed.
pub fn standing(
  rulings: [Ruling],
  parcel: ReportedParcel,
  interviewed: Set<HouseholdId>,
) -> List<Ruling> {
  // None stands over figures, or a first interview, that it wasn't made on.
  claim every ruling in result {
    rulings.has(ruling) and are_grounds(ruling.grounds, ruling.verdict, parcel, interviewed)
  }

  now = grounds_for(rulings.map(ruling => ruling.verdict), parcel, interviewed)
  var found = List<Ruling>()
  for at, ruling in rulings {
    if ruling.grounds == now[at] { found.push(ruling) }
  }

  found
}
