// A slow model of the return visits, written from README.md. It shares only types with the program.
import format { Flat }
import ./findings { Balance, Ownership, Problem, Remainder }
import ./land { HouseholdId }
import ./lettings { ShownLetting, Sides, Version }
import ./model { Model, by_terms, everyone }

// ## Problems

fn letting_of(parcel: Model, landlord: HouseholdId, tenant: HouseholdId) -> Sides {
  given = by_terms(parcel.own_words[landlord].let_out, tenant)
  taken = by_terms(parcel.own_words[tenant].taken_in, landlord)
  Sides {
    landlord,
    tenant,
    landlord_says: Version { lease: given[0], sharecrop: given[1] },
    tenant_says: Version { lease: taken[0], sharecrop: taken[1] },
  }
}

pub fn shown_of(parcel: Model, from: HouseholdId, to: HouseholdId) -> ShownLetting {
  sides = letting_of(parcel, from, to)
  ruled = parcel.ruling_on(from, to)
    .map(found => Version { lease: found.lease, sharecrop: found.sharecrop })
  var shown = ShownLetting { sides: Flat(sides), ruled }
  if ruled is none and sides.landlord_says != sides.tenant_says and parcel.is_agreed(from, to) {
    shown.within_tolerance = true
  }

  shown
}

// How much more a household takes in by its own figures than by those that are counted.
fn rounded_up_by(parcel: Model, who: HouseholdId) -> Int {
  parcel.as_ruled[who].taken_in.sum(deal => deal.area)
    - parcel.said[who].taken_in.sum(deal => deal.area)
}

// The household that a tolerated difference alone would make overdrawn.
fn excused_by(parcel: Model, problem: Problem) -> Balance? {
  :overdrawn(balance) = problem else return none
  lacking = balance.lets_out + balance.idle - balance.holds
  if lacking <= rounded_up_by(parcel, balance.household) { balance } else { none }
}

// A tolerated difference makes nobody overdrawn, except that all unresolved land needs a visit.
fn problems_in(parcel: Model, interviewed: [HouseholdId]) -> List<Problem> {
  all = problems_as_counted(parcel, interviewed)
  largest = parcel.said.max_by(said => said.owned)?.household
  others = all.filter(problem => excused_by(parcel, problem) is none)
  asked = Asked { parcel, household: largest, problems: others }
  all.filter(problem => {
    balance = excused_by(parcel, problem) else return true
    balance.lets_out > balance.holds and asked.misses_land_below(balance.household)
  })
}

fn problems_as_counted(parcel: Model, interviewed: [HouseholdId]) -> List<Problem> {
  var problems = List<Problem>()
  ownership = Ownership { size: parcel.size, claimed: parcel.said.sum(said => said.owned) }
  if ownership.claimed < parcel.size { problems.push(:unclaimed(ownership)) }
  if ownership.claimed > parcel.size { problems.push(:overclaimed(ownership)) }

  for from, said in parcel.said {
    for to in everyone() {
      if parcel.area(from, to) == 0 or not parcel.is_held(from, to) { continue }
      letting = letting_of(parcel, from, to)
      problems.push(
        if parcel.is_agreed(from, to) {
          :circular(shown_of(parcel, from, to))
        } else if interviewed.has(from) and interviewed.has(to) {
          :disputed(letting)
        } else {
          :unconfirmed(letting)
        }
      )
    }

    holds = said.owned + said.taken_in.sum(deal => deal.area)
    lets_out = said.let_out.sum(deal => deal.area)
    if lets_out + said.idle > holds {
      problems.push(:overdrawn(Balance { household: from, holds, lets_out, idle: said.idle }))
    }

    if not said.is_interviewed and parcel.left_to(from) > 0 {
      problems.push(:unheard(Remainder { household: from, area: parcel.left_to(from) }))
    }
  }

  problems
}

// ## Who is visited

// How much of the land that a household lets has no source.
fn lacked_by(parcel: Model, who: HouseholdId) -> Int {
  taken_in = everyone().sum(from => parcel.area(from, who)) + max(0, rounded_up_by(parcel, who))
  max(0, everyone().sum(to => parcel.area(who, to)) - parcel.said[who].owned - taken_in)
}

fn is_asked(parcel: Model, interviewed: [HouseholdId], problem: Problem, who: HouseholdId) -> Bool {
  is_owner = parcel.said[who].owned > 0
  match problem {
    :disputed(letting) => who == letting.landlord or who == letting.tenant
    :circular(shown) => who == shown.sides.value.landlord or who == shown.sides.value.tenant
    :unconfirmed(letting) =>
      (who == letting.landlord or who == letting.tenant) and not interviewed.has(who)
    :overdrawn(balance) => who == balance.household
    :unheard(remainder) => who == remainder.household
    :overclaimed(_) => is_owner
    :unclaimed(Ownership { size, claimed }) => {
      landlords = everyone().filter(landlord => lacked_by(parcel, landlord) > 0)
      lacking = landlords.sum(landlord => lacked_by(parcel, landlord))
      if is_owner and lacking < size - claimed { return true }
      landlords.has(who) or landlords.any(from => {
        interviewed.has(from) and parcel.area(from, who) > 0 and not parcel.is_agreed(from, who)
      })
    }
  }
}

// The problems for a visit to one household. With none, they're those that nobody is asked about.
pub fn problems_for(
  parcel: Model,
  interviewed: [HouseholdId],
  household: HouseholdId?,
) -> List<Problem> {
  problems_in(parcel, interviewed).filter(problem => {
    asked = everyone().filter(who => is_asked(parcel, interviewed, problem, who))
    if household is some(who) { asked.has(who) } else { asked.is_empty() }
  })
}

// ## How much they hold up

// What an agreed letting didn't pass.
fn cut_from(parcel: Model, from: HouseholdId, to: HouseholdId) -> Int {
  if parcel.is_agreed(from, to) { parcel.area(from, to) - parcel.passed(from, to) } else { 0 }
}

fn is_on_held_ring(parcel: Model, who: HouseholdId) -> Bool {
  everyone().any(to => parcel.is_agreed(who, to) and parcel.is_held(who, to))
}

fn smaller_figure(letting: Sides) -> Int {
  (given, taken) = (letting.landlord_says, letting.tenant_says)
  min(given.lease + given.sharecrop, taken.lease + taken.sharecrop)
}

// One household's problems in a parcel.
data Asked { parcel: Model, household: HouseholdId?, problems: List<Problem> }

// What an owner would gain, at most, if the visited owner gave up its claim.
fn Asked.taken_from(self, owner: HouseholdId) -> Int {
  visited = @household else return 0
  min(@parcel.said[visited].owned, @parcel.said[owner].owned - @parcel.owned(owner))
}

// How much the problems may cost a household, directly or by landlords who aren't in `ring`.
fn Asked.loss(self, who: HouseholdId, ring: [HouseholdId]) -> Int {
  direct = @problems.sum(problem => match problem {
    :circular(shown) => {
      Sides { landlord, tenant, .. } = shown.sides.value
      if who == landlord or who == tenant { @parcel.area(landlord, tenant) } else { 0 }
    }
    :disputed(letting) | :unconfirmed(letting) => if who == letting.tenant {
      @parcel.area(letting.landlord, who)
    } else if who == letting.landlord {
      smaller_figure(letting)
    } else {
      0
    }
    :overdrawn(balance) if who == balance.household => max(0, balance.lets_out - balance.holds)
    :overclaimed(_) => @taken_from(who)
    else => 0
  })

  direct + everyone().filter(from => not ring.has(from)).sum(from => @cut_explained(from, who))
}

fn Asked.cut_explained(self, from: HouseholdId, to: HouseholdId) -> Int {
  cut = cut_from(@parcel, from, to)
  if cut == 0 { return 0 }
  if not is_on_held_ring(@parcel, from) { return min(cut, @loss(from, ring: [])) }
  ring = @parcel.short_on_ring(from)
  if ring.any(who => @loss(who, ring) > 0) { cut } else { 0 }
}

// Goes through each place where land can be unresolved, so no piece is counted twice.
pub fn area_held_up(parcel: Model, household: HouseholdId?, problems: [Problem]) -> Int {
  asked = Asked { parcel, household, problems }
  unowned = parcel.size - everyone().sum(who => parcel.owned(who))
  area = problems.sum(problem => match problem {
    :unclaimed(_) => unowned
    :overclaimed(_) => min(unowned, everyone().sum(owner => asked.taken_from(owner)))
    :unheard(remainder) => remainder.area
    else => 0
  })

  area + everyone().sum(who => asked.held_up_with(who))
}

fn is_cut(parcel: Model, who: HouseholdId) -> Bool {
  everyone().any(to => cut_from(parcel, who, to) > 0)
}

// What the problems hold up in one landlord's hands.
fn Asked.held_up_with(self, who: HouseholdId) -> Int {
  in_doubt = @problems.sum(problem => match problem {
    :disputed(letting) | :unconfirmed(letting) if letting.landlord == who => if is_cut(
      @parcel, who,
    ) {
      smaller_figure(letting)
    } else {
      @parcel.area(who, letting.tenant)
    }
    else => 0
  })

  cuts = everyone().sum(to => @cut_explained(who, to))
  is_all = cuts > 0 and is_on_held_ring(@parcel, who)
  if is_all { @parcel.unresolved(who) } else { min(in_doubt + cuts, @parcel.unresolved(who)) }
}

// Whether the problems leave out land that's with this landlord, if it's short, or with one that it
// leaves short in turn.
fn Asked.misses_land_below(self, who: HouseholdId) -> Bool {
  var reached: List<HouseholdId> = [who]
  for _ in everyone() {
    reached = everyone().filter(
      to => is_cut(@parcel, to) and reached.any(from => {
        from == to
          or cut_from(@parcel, from, to) > 0
          or (is_cut(@parcel, from) and @parcel.short_on_ring(from).has(to))
      })
    )
  }

  reached.any(each => @held_up_with(each) < @parcel.unresolved(each))
}
