// A slow model of the return visits, written from README.md. It shares only types with the program.
import ./examples { household_count }
import ./findings { Balance, Ownership, Problem }
import ./land { HouseholdId }
import ./lettings { Letting, Version }
import ./model { Model, by_terms, everyone }

// ## Problems

fn letting_of(parcel: Model, landlord: HouseholdId, tenant: HouseholdId) -> Letting {
  given = by_terms(parcel.said[landlord].let_out, tenant)
  taken = by_terms(parcel.said[tenant].taken_in, landlord)
  Letting {
    landlord,
    tenant,
    landlord_says: Version { lease: given[0], sharecrop: given[1] },
    tenant_says: Version { lease: taken[0], sharecrop: taken[1] },
  }
}

fn problems_in(parcel: Model, interviewed: [HouseholdId]) -> List<Problem> {
  var problems = List<Problem>()
  ownership = Ownership { size: parcel.size, claimed: parcel.said.sum(said => said.owned) }
  if ownership.claimed < parcel.size { problems.push(:unclaimed(ownership)) }
  if ownership.claimed > parcel.size { problems.push(:overclaimed(ownership)) }

  for from, said in parcel.said {
    for to in everyone() {
      if parcel.area(from, to) == 0 or not parcel.is_held(from, to) { continue }
      letting = letting_of(parcel, from, to)
      problems.push(
        if parcel.is_agreed(from, to) {
          :circular(letting)
        } else if interviewed.has(from) and interviewed.has(to) {
          :disputed(letting)
        } else {
          :unconfirmed(letting)
        }
      )
    }

    holds = said.owned + said.taken_in.sum(deal => deal.area)
    lets_out = said.let_out.sum(deal => deal.area)
    if lets_out + said.idle > holds {
      problems.push(:overdrawn(Balance { household: from, holds, lets_out, idle: said.idle }))
    }
  }

  problems
}

// ## Who is visited

fn has_no_source(parcel: Model, who: HouseholdId) -> Bool {
  taken_in = everyone().sum(from => parcel.area(from, who))
  everyone().sum(to => parcel.area(who, to)) > parcel.said[who].owned + taken_in
}

fn is_asked(parcel: Model, interviewed: [HouseholdId], problem: Problem, who: HouseholdId) -> Bool {
  is_owner = parcel.said[who].owned > 0
  match problem {
    :disputed(letting) | :circular(letting) => who == letting.landlord or who == letting.tenant
    :unconfirmed(letting) =>
      (who == letting.landlord or who == letting.tenant) and not interviewed.has(who)
    :overdrawn(balance) => who == balance.household
    :overclaimed(_) => is_owner
    :unclaimed(_) => {
      landlords = everyone().filter(landlord => has_no_source(parcel, landlord))
      if landlords.is_empty() { return is_owner }
      landlords.has(who) or landlords.any(from => {
        interviewed.has(from) and parcel.area(from, who) > 0 and not parcel.is_agreed(from, who)
      })
    }
  }
}

// The problems for a visit to one household. With none, they're those that nobody is asked about.
pub fn problems_for(
  parcel: Model,
  interviewed: [HouseholdId],
  household: HouseholdId?,
) -> List<Problem> {
  problems_in(parcel, interviewed).filter(problem => {
    asked = everyone().filter(who => is_asked(parcel, interviewed, problem, who))
    if household is some(who) { asked.has(who) } else { asked.is_empty() }
  })
}

// ## How much they hold up

// Whether a household is too short of land for some agreed letting of its own.
fn is_cut(parcel: Model, who: HouseholdId) -> Bool {
  parcel.is_short(who) and everyone().any(to => parcel.is_agreed(who, to))
}

fn smaller_figure(letting: Letting) -> Int {
  (given, taken) = (letting.landlord_says, letting.tenant_says)
  min(given.lease + given.sharecrop, taken.lease + taken.sharecrop)
}

// Whether a problem may be why a short household is short, through no more than `steps` landlords.
fn explains(parcel: Model, problem: Problem, who: HouseholdId, steps: Int) -> Bool {
  if not is_cut(parcel, who) { return false }
  is_direct = match problem {
    :disputed(letting) | :unconfirmed(letting) =>
      who == letting.tenant or (who == letting.landlord and smaller_figure(letting) > 0)
    :circular(letting) => who == letting.landlord or who == letting.tenant
    :overdrawn(balance) => who == balance.household and balance.lets_out > balance.holds
    :overclaimed(_) => parcel.said[who].owned > 0
    :unclaimed(_) => false
  }

  is_direct
    or (steps > 0 and everyone().any(from => {
      parcel.is_agreed(from, who)
        and parcel.passed(from, who) < parcel.area(from, who)
        and explains(parcel, problem, from, steps - 1)
    }))
}

// Goes through each place where land can be unresolved, so no piece is counted twice.
pub fn area_held_up(parcel: Model, problems: [Problem]) -> Int {
  var area = 0
  if problems.any(problem => problem is :unclaimed(_) | :overclaimed(_)) {
    area += parcel.size - everyone().sum(who => parcel.owned(who))
  }

  for who in everyone() {
    if problems.any(problem => explains(parcel, problem, who, household_count)) {
      area += parcel.unresolved(who)
    } else if not is_cut(parcel, who) {
      in_doubt = problems.sum(problem => match problem {
        :disputed(letting) | :unconfirmed(letting) if letting.landlord == who =>
          parcel.area(who, letting.tenant)
        else => 0
      })

      area += min(in_doubt, parcel.unresolved(who))
    }
  }

  area
}
