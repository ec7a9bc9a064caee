// Turns findings into return visits, and works out how much land each could settle.
import json { Json }
import ./findings { Finding, Loss, Problem }
import ./land { HouseholdId, ParcelId }
import ./landlords
import ./ledger { Ledger, Transfer }
import ./reported { ReportedParcel }

// What to ask about one parcel. `area` is the unresolved land that those problems hold up.
pub data Inquiry is Json { parcel: ParcelId, area: Size, problems: List<Problem> }

// With no household, it's a visit to one parcel, to find out whose that is.
pub data Visit { household: HouseholdId?, area: Size, parcels: List<Inquiry> }

pub fn plan(parcels: [ReportedParcel], interviewed: Set<HouseholdId>) -> List<Visit> {
  rank(parcels.flat_map(parcel => {
    traced = parcel.trace()
    for_parcel(parcel.id, traced, to_report(traced, findings.find(traced, parcel, interviewed)))
  }))
}

// Leaves out the excused findings, unless that would leave unresolved land on no visit. A tenant
// who rounds up, and sublets it all in several pieces, may leave some in doubt between them.
pub fn to_report(traced: Ledger, take found: List<Finding>) -> List<Finding> {
  claim every finding in old found { finding.is_excused or result.has(finding) }

  if not found.any(finding => finding.is_excused) { return found }

  shortages = shortages_in(traced)
  is_unexplained = unexplained_by(found, shortages)
  found.retain(finding => {
    not finding.is_excused or finding.losses.any(loss => {
      loss.area > 0
        and shortages.places.get(loss.household) is some(place)
        and is_unexplained[place]
    })
  })

  found
}

// For each shortage, whether it holds up land, there or further down, that the findings which
// aren't excused don't account for.
fn unexplained_by(found: [Finding], shortages: Shortages) -> List<Bool> {
  var stake = Stake {}
  for finding in found {
    if not finding.is_excused { stake.add(finding, shortages) }
  }

  // Of rival owners, the one with the largest claim answers for the most.
  rivals = rivals_in(found, shortages)
  overclaim = rivals.overclaim(most: rivals.losses.values().max() else 0, shortages)
  var explained = copy overclaim.explained
  stake.follow(overclaim, shortages, (place, more) => explained[place] += more)

  var is_unexplained =
    List.filled_by(explained.size, place => explained[place] < shortages.all[place].in_hand)

  for place, shortage in reverse shortages.all {
    if shortage.spreads_to.any(((below, _)) => is_unexplained[below]) {
      is_unexplained[place] = true
    }
  }

  is_unexplained
}

// Returns the visits that one parcel calls for.
fn for_parcel(parcel: ParcelId, traced: Ledger, found: [Finding]) -> List<Visit> {
  var by_household = Map<HouseholdId?, List<Size>>()
  for at, finding in found {
    if finding.ask.is_empty() { by_household.get_or_insert(none, []).push(at) }
    for household in finding.ask { by_household.get_or_insert(household, []).push(at) }
  }

  shortages = shortages_in(traced)
  rivals = rivals_in(found, shortages)
  var visits = List<Visit>()
  for most, households in by_household.keys().group_by(household => rivals.loss_of(household)) {
    overclaim = rivals.overclaim(most, shortages)
    for household in households {
      own = by_household[household]
      var stake = Stake {}
      for at in own { stake.add(found[at], shortages) }
      area = stake.unresolved(traced, overclaim, shortages)
      inquiry = Inquiry { parcel, area, problems: own.map(at => found[at].problem) }
      visits.push(Visit { household, area, parcels: [inquiry] })
    }
  }

  visits
}

// What each owner of an overclaimed parcel loses to the others. Any other parcel has no rivals.
data Rivals { losses: Map<HouseholdId, Int>, by_place: List<Int> }

fn rivals_in(found: [Finding], shortages: Shortages) -> Rivals {
  var rivals = Rivals { losses: Map(), by_place: List.filled(shortages.all.size, 0) }
  for finding in found {
    if finding.problem is not :overclaimed(_) { continue }
    for Loss { household, area } in finding.losses {
      rivals.losses[household] = area
      if shortages.places.get(household) is some(place) { rivals.by_place[place] += area }
    }
  }

  rivals
}

fn Rivals.loss_of(self, household: HouseholdId?) -> Int {
  @losses.get(household else return 0) else 0
}

// What one rival's claim calls into question. That takes in the whole parcel, so it's worked out
// just once for all who lose the same, and each one's other findings are then added to it.
data Overclaim {
  unowned: Int,          // How much of the land that has no owner it explains.
  losses: List<Int>,     // How much of each shortage it may explain.
  explained: List<Int>,  // How much of each shortage's land it explains.
  in_hand: Int,          // The sum of those.
}

// One owner's claim takes no more from any other than the `most` that the others take from it.
fn Rivals.overclaim(self, most: Int, shortages: Shortages) -> Overclaim {
  var unowned = 0, losses = @by_place.map(loss => min(loss, most))
  for _, loss in @losses { unowned += min(loss, most) }
  for place, shortage in shortages.all {
    for (below, cut) in shortage.spreads_to {
      losses[below] += shortage.part_of(cut, losses[place])
    }
  }

  explained = List.filled_by(losses.size, place => shortages.all[place].explained_by(losses[place]))
  Overclaim { unowned, losses, explained, in_hand: explained.sum() }
}

// What one household's findings call into question, besides any Overclaim. Where they overlap, land
// is only counted once.
data Stake {
  unowned: Int = 0,                          // How much of the land that has no owner they explain.
  contested: Map<HouseholdId, Int> = Map(),  // Land in doubt, by its holder, if that isn't short.
  reserved: Map<Place, Int> = Map(),         // The same if it is, but only what both sides say.
  losses: Map<Place, Int> = Map(),           // How much of a shortage they may explain.
}

fn Stake.add(edit self, finding: Finding, shortages: Shortages) {
  match finding.problem {
    :unclaimed(ownership) => @unowned = ownership.size - ownership.claimed
    :overclaimed(_) => return
    :disputed(letting) | :unconfirmed(letting) => {
      if shortages.places.get(letting.landlord) is some(place) {
        @reserved.get_or_insert(place, 0) += letting.least_area()
      } else {
        @contested.get_or_insert(letting.landlord, 0) += letting.area()
      }
    }
    :unheard(remainder) => @contested.get_or_insert(remainder.household, 0) += remainder.area
    :circular(_) | :overdrawn(_) => {}
  }

  for Loss { household, area } in finding.losses {
    if area > 0 and shortages.places.get(household) is some(place) {
      @losses.get_or_insert(place, 0) += area
    }
  }
}

fn Stake.unresolved(take self, traced: Ledger, overclaim: Overclaim, shortages: Shortages) -> Size {
  var area = min(@unowned + overclaim.unowned, traced.unowned) + overclaim.in_hand
  for landlord, claimed in @contested { area += min(claimed, traced.in_hand(landlord)) }
  @follow(overclaim, shortages, (_, more) => area += more)
  area
}

// Calls `explains` with each shortage that the losses reach, and how much more of its land they
// explain than the overclaim does alone.
fn Stake.follow(take self, overclaim: Overclaim, shortages: Shortages, explains: fn(Place, Int)) {
  var waiting = Heap<Place>()
  for place, _ in @losses { waiting.push(place, (a, b) => a < b) }
  while waiting.pop((a, b) => a < b) is some(place) {
    shortage = shortages.all[place]
    loss = overclaim.losses[place] + @losses[place]
    area = shortage.explained_by(loss, reserved: @reserved.get(place) else 0)
    explains(place, area - overclaim.explained[place])
    for (below, cut) in shortage.spreads_to {
      more = shortage.part_of(cut, loss) - shortage.part_of(cut, overclaim.losses[place])
      if more == 0 { continue }
      if not @losses.has(below) { waiting.push(below, (a, b) => a < b) }
      @losses.get_or_insert(below, 0) += more
    }
  }
}

// A landlord who can't cover its lettings, or all such landlords on one ring, since what holds one
// of those holds them all. Their land is unresolved, as nobody knows which tenant has it.
data Shortage {
  in_hand: Int,
  is_ring: Bool,
  cuts: List<Int> = [],                 // What each agreed letting didn't pass.
  spreads_to: List<(Place, Int)> = [],  // The cuts to tenants who are short too.
}

// Each square meter that a landlord lacks is cut from every one of its agreed lettings, and so is
// lost to each of those tenants in turn. It may be all that holds a ring, so that counts in full.
fn Shortage.part_of(self, cut: Int, loss: Int) -> Int {
  if @is_ring and loss > 0 { cut } else { min(cut, loss) }
}

// How much of its land is unresolved because of this loss, or is `reserved` for held lettings.
fn Shortage.explained_by(self, loss: Int, reserved: Int = 0) -> Int {
  if @is_ring and loss > 0 { return @in_hand }
  min(reserved + @cuts.sum(cut => min(cut, loss)), @in_hand)
}

// In `all`, a shortage comes before those that it spreads to.
data Shortages { all: List<Shortage> = [], places: Map<HouseholdId, Place> = Map() }
type Place = Size

fn shortages_in(traced: Ledger) -> Shortages {
  var shortages = Shortages {}
  unmet = traced.transfers.filter(transfer => transfer.passed < transfer.letting.agreed_area())
  if unmet.is_empty() { return shortages }

  short = Set.of(unmet.map(transfer => transfer.letting.landlord))
  for group in landlords.in_order(traced.transfers.map(transfer => transfer.letting)) {
    members = group.filter(landlord => short.has(landlord))
    if members.is_empty() { continue }
    for landlord in members { shortages.places[landlord] = shortages.all.size }
    in_hand = members.sum(landlord => traced.in_hand(landlord))
    shortages.all.push(Shortage { in_hand, is_ring: group.size > 1 })
  }

  for Transfer { letting, passed, .. } in unmet {
    (place, cut) = (shortages.places[letting.landlord], letting.area() - passed)
    shortages.all[place].cuts.push(cut)
    if shortages.places.get(letting.tenant) is some(below) and below != place {
      shortages.all[place].spreads_to.push((below, cut))
    }
  }

  shortages
}

// Joins each household's visits into one, and puts those that could settle the most first.
fn rank(take visits: List<Visit>) -> List<Visit> {
  claim every at in 1..result.size { result[at - 1].area >= result[at].area }

  // A household gets one visit, for all the land that it could settle in each parcel.
  claim every household: HouseholdId { result.count(visit => visit.household == household) <= 1 }
  claim every household: HouseholdId? {
    area_for(result, household) == area_for(old visits, household)
  }

  var ranked = List<Visit>(), by_household = Map<HouseholdId, Visit>()
  for at, visit in take visits {
    invariant every each in ranked { each.household is none }
    invariant every household, joined in by_household { joined.household == household }
    invariant area_for(ranked, none) == area_for((old visits)[..at], none)
    invariant every household: HouseholdId {
      (by_household.get(household)?.area else 0) == area_for((old visits)[..at], household)
    }

    household = visit.household else {
      ranked.push(visit)
      continue
    }

    edit joined = by_household.get_or_insert(household, Visit { household, area: 0, parcels: [] })
    joined.area += visit.area
    joined.parcels.append(visit.parcels)
  }

  // The sort is stable. So in a tie, households go by id, and come after the visits to parcels.
  households = by_household.keys().sorted()
  for at, household in households {
    invariant area_for(ranked, none) == area_for(old visits, none)
    invariant every each: HouseholdId {
      is_listed = households[..at].has(each)
      ranked.count(visit => visit.household == each) == (if is_listed { 1 } else { 0 })
        and area_for(ranked, each) == (if is_listed { area_for(old visits, each) } else { 0 })
    }

    ranked.push(by_household[household])
  }

  ranked.sort_by(visit => -visit.area)
  ranked
}

spec fn area_for(visits: [Visit], household: HouseholdId?) -> Int {
  visits.sum(visit => if visit.household == household { visit.area } else { 0 })
}
