// Lays out a real parcel, and has the households describe it. This knows none of the rules.
import ./examples { Who, lease, statements_of }
import ./land { HouseholdId, Statement }

// One square meter. It's handed down in order of id, and its last tenant may then let it `back` to
// a household with a lower id, which makes rings.
pub data Spot { first: Who, others: List<Who>, back: Who?, is_idle: Bool }

pub fn Spot.way_down(self) -> List<Who> { Set.of(@others + [@first]).keys().sorted() }

pub fn Spot.let_back_to(self) -> Who? {
  back = try @back
  if @way_down().any(who => who > back) { back } else { none }
}

// The households that it passes through, from its owner to its worker.
fn Spot.hands(self) -> List<Who> {
  if @let_back_to() is some(back) { @way_down() + [back] } else { @way_down() }
}

fn Spot.worker(self) -> Who { @hands().last() else panic("a spot has an owner") }

// Returns a statement for every household, at the index of its id.
pub fn true_statements(spots: [Spot]) -> List<Statement> {
  var statements = statements_of([], (_, _) => true)
  for spot in spots {
    hands = spot.hands()
    statements[hands[0]].owned += 1
    if spot.is_idle { statements[spot.worker()].idle += 1 }
    for at in 1..hands.size {
      statements[hands[at - 1]].let_out.push(lease(hands[at], 1))
      statements[hands[at]].taken_in.push(lease(hands[at - 1], 1))
    }
  }

  statements
}

// What a household cultivates, and what it leaves idle.
pub fn really_worked(spots: [Spot], household: HouseholdId) -> (Int, Int) {
  worked = spots.filter(spot => spot.worker() == household)
  (worked.count(spot => not spot.is_idle), worked.count(spot => spot.is_idle))
}
