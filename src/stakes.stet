// Works out how much of a parcel's unresolved land some of its findings hold up. That land has no
// owner, or is in doubt with a holder who isn't short, or is in a shortage. Read src/shortages.stet
// first.
import ./findings { Finding, Loss }
import ./land { HouseholdId }
import ./ledger { Ledger }
import ./overclaims { Overclaim, Rivals }
import ./shortages { Place, Shortages, shortages_in }

// What some findings call into question. Where they overlap, land is only counted once.
pub data Stake {
  has_unowned: Bool = false,                 // Whether they explain the land that has no owner.
  contested: Map<HouseholdId, Int> = Map(),  // Land in doubt, by its holder, if that isn't short.
  reserved: Map<Place, Int> = Map(),         // The same if it is, but only what both sides say.
  losses: Map<Place, Int> = Map(),           // How much of a shortage they may explain.
}

pub fn Stake.add(edit self, finding: Finding, shortages: Shortages) {
  match finding.problem {
    :unclaimed(_) | :overclaimed(_) => @has_unowned = true
    :disputed(sides) | :unconfirmed(sides) => {
      if shortages.places.get(sides.landlord) is some(place) {
        @reserved.get_or_insert(place, 0) += sides.least_area()
      } else {
        @contested.get_or_insert(sides.landlord, 0) += sides.area()
      }
    }
    :unheard(remainder) => @contested.get_or_insert(remainder.household, 0) += remainder.area
    :circular(_) | :overdrawn(_) => {}  // These hold up land only by their losses.
  }

  for Loss { household, area } in finding.losses {
    if area > 0 and shortages.places.get(household) is some(place) {
      @losses.get_or_insert(place, 0) += area
    }
  }
}

fn Stake.explained_at(self, place: Place, loss: Int, shortages: Shortages) -> Int {
  shortages.all[place].explained_by(loss, reserved: @reserved.get(place) else 0)
}

// For each shortage, whether it holds up land, there or further down, that the findings don't
// account for.
pub fn Stake.leaves_unexplained(self, shortages: Shortages) -> List<Bool> {
  losses = shortages.spread(List.filled_by(shortages.all.size, place => @losses.get(place) else 0))

  var is_unexplained = List.filled(shortages.all.size, false)
  for place, shortage in reverse shortages.all {
    is_unexplained[place] = @explained_at(place, losses[place], shortages) < shortage.in_hand
      or shortage.spreads_to.any(((below, _)) => is_unexplained[below])
  }

  is_unexplained
}

// ## Each household's findings

// Takes the positions in `found` of what each household is asked about, and returns the area that
// those hold up, in no particular order.
//
// An owner answers for only its own part of an overclaim. That part takes in the whole parcel, so
// working it out for each owner would take time by the square of their number. It's done once for
// all who lose the same, and each one's other findings are then added to it.
pub fn areas_held_up(
  traced: Ledger,
  found: [Finding],
  asked: Map<HouseholdId?, List<Size>>,
) -> List<(HouseholdId?, Size)> {
  shortages = shortages_in(traced)
  rivals = Rivals(found, shortages)
  var areas = List<(HouseholdId?, Size)>()
  for loss, households in asked.keys().group_by(household => rivals.loss_of(household)) {
    overclaim = rivals.overclaim(most: loss, shortages)
    for household in households {
      var others = Stake {}
      for at in asked[household] {
        if found[at].problem is not :overclaimed(_) { others.add(found[at], shortages) }
      }

      areas.push((household, others.area_with(overclaim, traced, shortages)))
    }
  }

  areas
}

fn Stake.area_with(take self, overclaim: Overclaim, traced: Ledger, shortages: Shortages) -> Size {
  var area = if @has_unowned { traced.unowned } else { min(overclaim.unowned, traced.unowned) }
  for holder, claimed in @contested { area += min(claimed, traced.in_hand(holder)) }
  area + overclaim.in_hand + @explained_beyond(overclaim, shortages)
}

// How much more of the shortages' land the losses explain than the overclaim does alone. Unlike
// `Shortages.spread`, this goes only to the shortages that they reach, from the top down.
fn Stake.explained_beyond(take self, overclaim: Overclaim, shortages: Shortages) -> Int {
  var area = 0, waiting = Heap<Place>()
  for place, _ in @losses { waiting.push(place, (a, b) => a < b) }
  while waiting.pop((a, b) => a < b) is some(place) {
    shortage = shortages.all[place]
    loss = overclaim.losses[place] + @losses[place]
    area += @explained_at(place, loss, shortages) - overclaim.explained[place]
    for (below, cut) in shortage.spreads_to {
      more = shortage.part_of(cut, loss) - shortage.part_of(cut, overclaim.losses[place])
      if more == 0 { continue }
      if not @losses.has(below) { waiting.push(below, (a, b) => a < b) }
      @losses.get_or_insert(below, 0) += more
    }
  }

  area
}
