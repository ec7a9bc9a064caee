// Works out one owner's part of an overclaim. Every other finding holds up the same land whoever is
// asked about it, but a small claim to own mustn't rank with rival claims to the whole parcel.
import ./findings { Finding, Loss }
import ./land { HouseholdId }
import ./shortages { Shortages }

// What each owner of an overclaimed parcel loses to the others. Any other parcel has no rivals.
pub type Rivals { losses: Map<HouseholdId, Int>, by_place: List<Int> }

pub fn Rivals.new(found: [Finding], shortages: Shortages) -> Rivals {
  var rivals = Rivals { losses: Map(), by_place: List.filled(shortages.all.size, 0) }
  for finding in found {
    if finding.problem is not :overclaimed(_) { continue }
    for Loss { household, area } in finding.losses {
      rivals.losses[household] = area
      if shortages.places.get(household) is some(place) { rivals.by_place[place] += area }
    }
  }

  rivals
}

pub fn Rivals.loss_of(self, household: HouseholdId?) -> Int {
  @losses.get(household else return 0) else 0
}

// What one owner's claim holds up. It's all zeros for a household that loses nothing to rivals.
pub data Overclaim {
  unowned: Int,          // How much of the land that has no owner it may explain.
  losses: List<Int>,     // How much of each shortage it may explain.
  explained: List<Int>,  // How much of each shortage's land it explains.
  in_hand: Int,          // The sum of those.
}

// One owner's claim takes no more from any other than the `most` that the others take from it.
pub fn Rivals.overclaim(self, most: Int, shortages: Shortages) -> Overclaim {
  var unowned = 0
  for _, loss in @losses { unowned += min(loss, most) }
  losses = shortages.spread(@by_place.map(loss => min(loss, most)))
  explained = List.filled_by(losses.size, place => shortages.all[place].explained_by(losses[place]))
  Overclaim { unowned, losses, explained, in_hand: explained.sum() }
}
