// Puts a parcel's landlords in an order in which land only ever passes forward.
import graph
import ./land { HouseholdId }
import ./lettings { Letting }

pub type Group = List<HouseholdId>

// Returns the landlords so that each comes after those it takes land from. Those whose agreed
// lettings go round in a ring share a group, and any other is alone in its own.
pub fn in_order(all: [Letting]) -> List<Group> {
  claim is_in_order(result, all)

  landlords = Set.of(all.map(letting => letting.sides.landlord))
  sublet = all.filter(letting => letting.is_agreed() and landlords.has(letting.sides.tenant))
  edges = sublet.map(letting => (letting.sides.tenant, letting.sides.landlord))
  groups = graph.strongly_connected_components(landlords.keys(), edges)

  // The library's search isn't proved, so its answer is checked.
  if not check_order(groups, all) { panic("components come after those that they point to") }
  groups
}

// Each landlord is in the groups just once, and no agreed letting leads to an earlier group.
pub spec fn is_in_order(groups: [Group], all: [Letting]) -> Bool {
  has_no_repeats(groups)
    and (every letting in all { is_among(groups, letting.sides.landlord) })
    and every letting in all {
      every at, group in groups {
        if letting.is_agreed() and group.has(letting.sides.landlord) {
          not is_among(groups[..at], letting.sides.tenant)
        }
      }
    }
}

spec fn has_no_repeats(groups: [Group]) -> Bool {
  every at, group in groups {
    group.all_distinct(member => member)
      and every member in group { not is_among(groups[..at], member) }
  }
}

pub spec fn is_among(groups: [Group], household: HouseholdId) -> Bool {
  any group in groups { group.has(household) }
}

fn check_order(groups: [Group], all: [Letting]) -> Bool {
  claim if result { is_in_order(groups, all) }

  var places = Map<HouseholdId, Size>()
  for at, group in groups {
    invariant every member, place in places { place < at and groups[place].has(member) }

    for done, member in group {
      invariant group[..done].all_distinct(each => each)
      invariant every i in 0..at {
        every each in groups[i] { places.get(each) == i }
      }

      invariant every each in group[..done] { places.get(each) == at }

      if places.put(member, at) is not none { return false }
    }
  }

  all.all(letting => {
    from = places.get(letting.sides.landlord) else return false
    not letting.is_agreed() or from <= (places.get(letting.sides.tenant) else from)
  })
}
