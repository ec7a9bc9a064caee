// Lays out a real parcel, and has the households describe it. This knows none of the rules.
import ./examples { Case, Figure, Hearsay, Remark, Teller, Who, lease, statements_of }
import ./land { HouseholdId, Statement }

// One square meter. It's handed down in order of id, and its last tenant may then let it `back` to
// a household with a lower id, which makes rings.
pub data Spot { first: Who, others: List<Who>, back: Who?, is_idle: Bool }

pub fn Spot.way_down(self) -> List<Who> { Set.of(@others + [@first]).keys().sorted() }

pub fn Spot.let_back_to(self) -> Who? {
  back = try @back
  if @way_down().any(who => who > back) { back } else { none }
}

fn Spot.journey(self) -> Journey {
  way = if @let_back_to() is some(back) { @way_down() + [back] } else { @way_down() }
  Journey { owner: way[0], tenants: way[1..], is_idle: @is_idle }
}

// One square meter that may be let to anyone in any order, and so come back and go out again.
pub data Journey { owner: Who, tenants: List<Who>, is_idle: Bool }

// The households that it passes through, from its owner to its worker. A step is left out if it's
// already been taken, since one letting can't hold the same piece of land twice.
fn Journey.hands(self) -> List<Who> {
  var hands: List<Who> = [@owner], steps = Set<(Who, Who)>()
  for tenant in @tenants {
    landlord = hands[hands.size - 1]
    if landlord != tenant and steps.add((landlord, tenant)) { hands.push(tenant) }
  }

  hands
}

fn Journey.worker(self) -> Who { @hands().last() else panic("a journey has an owner") }

// Returns a statement for every household, at the index of its id.
pub fn statements_about(journeys: [Journey]) -> List<Statement> {
  var statements = statements_of([], (_, _) => true)
  for journey in journeys {
    hands = journey.hands()
    statements[journey.owner].owned += 1
    if journey.is_idle { statements[journey.worker()].idle += 1 }
    for at in 1..hands.size {
      statements[hands[at - 1]].let_out.push(lease(hands[at], 1))
      statements[hands[at]].taken_in.push(lease(hands[at - 1], 1))
    }
  }

  statements
}

// What a household cultivates, and what it leaves idle.
pub fn worked_after(journeys: [Journey], household: HouseholdId) -> (Int, Int) {
  worked = journeys.filter(journey => journey.worker() == household)
  (worked.count(journey => not journey.is_idle), worked.count(journey => journey.is_idle))
}

pub fn true_statements(spots: [Spot]) -> List<Statement> {
  statements_about(spots.map(spot => spot.journey()))
}

pub fn really_worked(spots: [Spot], household: HouseholdId) -> (Int, Int) {
  worked_after(spots.map(spot => spot.journey()), household)
}

// ## Rounded accounts

pub type Pieces = List<Journey> where 1 <= it.size <= 6
pub type Tellers = List<Teller> where it.size > 0

// Each journey is of 3 m². At each step, the next of the `tellers` reports all 3, and any other
// side says 2. Remarks alone seldom come as close as that.
pub data Rounded { pieces: Pieces, tellers: Tellers, tolerance: Figure }

pub fn Rounded.case(self, besides: [Remark] = []) -> Case {
  var remarks = copy besides, step = 0
  for piece in @pieces {
    hands = piece.hands()
    remarks.push(:owns(piece.owner, 3))
    if piece.is_idle { remarks.push(:rests(piece.worker(), 3)) }
    for at in 1..hands.size {
      remarks.push(:leases(hands[at - 1], hands[at], 2))
      remarks.push(:lets(hands[at - 1], hands[at], :lease, 1, @tellers[step % @tellers.size]))
      step += 1
    }
  }

  hearsay = Hearsay { remarks, ring: [], absent: none }
  Case { size: 3 * @pieces.size, hearsay, tolerance: @tolerance }
}
