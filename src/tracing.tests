import ./examples {
  Absentees, Case, Hearsay, Remark, Small, SmallParcel, Who, ann, bo, cy, dee, household_count,
  lease, leasing, owning, ruled_parcel, sharecrop, statements_of, trace_strictly,
}
import ./land { PositiveArea }
import ./verdicts { Verdict }
import ./layouts {
  Journey, Rounded, Spot, really_worked, statements_about, true_statements, worked_after,
}
import ./ledger { Areas, Holder }
import ./model { Model, everyone }

// The areas that Ann, Bo, Cy and Dee are counted as cultivating.
fn cultivated(traced: Ledger) -> List<Size> {
  [ann, bo, cy, dee].map(household => traced.holders.get(household)?.cultivated else 0)
}

// Ann owns 1000 and leases 600 to Bo, who gives 200 to Cy to sharecrop.
fn chain() -> List<Statement> {
  [
    Statement { household: ann, owned: 1000, let_out: [lease(bo, 600)] },
    Statement { household: bo, taken_in: [lease(ann, 600)], let_out: [sharecrop(cy, 200)] },
    Statement { household: cy, taken_in: [sharecrop(bo, 200)] },
  ]
}

test "a field that an owner, a tenant and a subtenant all report is counted once" {
  var statements = chain()
  statements[1].idle = 50
  traced = trace_strictly(1000, statements)
  expect cultivated(traced) == [400, 350, 200, 0]
  expect traced.areas() == Areas { cultivated: 950, idle: 50 }
}

test "an agreed sublease below a disputed lease stays unresolved" {
  var statements = chain()
  statements[1].taken_in = [lease(ann, 500)]
  traced = trace_strictly(1000, statements)
  expect cultivated(traced) == [400, 0, 0, 0] and traced.areas().unresolved == 600
}

test "land passes down lettings that are within tolerance, at the landlords' figures" {
  var statements = chain()
  statements[1].taken_in = [lease(ann, 650)]
  statements[2].taken_in = [sharecrop(bo, 151)]
  expect cultivated(trace_parcel(1000, statements, tolerance: 50)) == [400, 400, 200, 0]
  expect cultivated(trace_parcel(1000, statements, tolerance: 49)) == [350, 0, 0, 0]
}

test "a disputed sublease leaves the land above it counted" {
  var statements = chain()
  statements[2].taken_in = [sharecrop(bo, 250)]
  traced = trace_strictly(1000, statements)
  expect cultivated(traced) == [400, 350, 0, 0] and traced.areas().unresolved == 250
}

test "one tenant's inflated claim takes nothing from the agreed lettings beside it" {
  traced = trace_strictly(900, [
    Statement {
      household: ann,
      owned: 900,
      let_out: [lease(bo, 300), lease(cy, 300), lease(dee, 300)],
    },
    Statement { household: bo, taken_in: [lease(ann, 300)] },
    Statement { household: cy, taken_in: [lease(ann, 300)] },
    Statement { household: dee, taken_in: [lease(ann, 600)] },
  ])
  expect cultivated(traced) == [0, 300, 300, 0] and traced.areas().unresolved == 300
}

// Ann has 100, and lets all of it to Cy and all of it to Bo.
fn let_twice() -> List<Statement> {
  [
    Statement { household: ann, owned: 100, let_out: [lease(bo, 100), lease(cy, 100)] },
    Statement { household: bo, taken_in: [lease(ann, 100)] },
    Statement { household: cy, taken_in: [lease(ann, 100)] },
  ]
}

test "land that both sides of a dispute say is let isn't counted for another tenant" {
  var statements = let_twice()
  statements[1].taken_in = [lease(ann, 99)]
  traced = trace_strictly(100, statements)
  expect cultivated(traced) == [0, 0, 1, 0] and traced.areas().unresolved == 99
}

test "land that's let along a held ring isn't counted for another tenant" {
  var statements = let_twice()
  statements[1].let_out = [lease(ann, 1)]
  statements[0].taken_in = [lease(bo, 1)]
  expect trace_strictly(100, statements).areas() == Areas { unresolved: 100 }
}

test "a tenant's own land is counted beside what's disputed" {
  var statements = chain()
  statements[1].owned = 300
  statements[1].taken_in = []
  traced = trace_strictly(1300, statements)
  expect cultivated(traced) == [400, 100, 200, 0] and traced.areas().unresolved == 600
}

test "a tenant can't pass on more than it took in" {
  var statements = chain()
  statements[1].let_out = [sharecrop(cy, 900)]
  statements[2].taken_in = [sharecrop(bo, 900)]
  expect cultivated(trace_strictly(1000, statements)) == [400, 0, 600, 0]
}

test "a household that hasn't been interviewed passes land on, and is counted for none" {
  var statements = chain()
  statements[1].is_interviewed = false
  traced = trace_strictly(1000, statements)
  expect cultivated(traced) == [400, 0, 200, 0] and traced.areas().unresolved == 400
}

test "land with no known owner is unresolved" {
  expect trace_strictly(1000, []).areas() == Areas { unresolved: 1000 }
  expect trace_strictly(1000, chain()[1..]).areas() == Areas { unresolved: 1000 }
  expect trace_strictly(1001, chain()).areas() == Areas { cultivated: 1000, unresolved: 1 }
}

test "owners who claim too much are counted for what's surely theirs" {
  rivals = [Statement { household: ann, owned: 700 }, Statement { household: bo, owned: 400 }]
  expect cultivated(trace_strictly(1000, rivals)) == [600, 300, 0, 0]
  expect cultivated(trace_strictly(400, rivals)) == [0, 0, 0, 0]
}

test "when less is left than a household reports, its idle land is counted first" {
  traced = trace_strictly(1000, [
    Statement { household: ann, owned: 1000, idle: 200 },
    Statement { household: bo, taken_in: [lease(ann, 300)] },
  ])
  expect traced.areas() == Areas { cultivated: 500, idle: 200, unresolved: 300 }
}

fn let_back(owned: Area, back: Area) -> List<Statement> {
  [
    Statement { household: ann, owned, let_out: [lease(bo, 600)], taken_in: [sharecrop(bo, back)] },
    Statement { household: bo, taken_in: [lease(ann, 600)], let_out: [sharecrop(ann, back)] },
  ]
}

test "an owner may sharecrop part of its own field back" {
  expect cultivated(trace_strictly(1000, let_back(owned: 1000, back: 200))) == [600, 400, 0, 0]
}

test "an owner may sublet land that it has taken back" {
  var statements = let_back(owned: 600, back: 200)
  statements[0].let_out.push(lease(cy, 150))
  statements.push(Statement { household: cy, taken_in: [lease(ann, 150)] })
  expect cultivated(trace_strictly(600, statements)) == [50, 400, 150, 0]
}

test "a ring of lettings can't make land" {
  expect trace_strictly(100, let_back(owned: 100, back: 600)).areas() == Areas { unresolved: 100 }
}

test "a letting that leaves a held ring passes what those along it would leave" {
  var statements = let_back(owned: 650, back: 1)
  statements[0].let_out.push(lease(cy, 70))
  statements.push(Statement { household: cy, taken_in: [lease(ann, 70)] })
  traced = trace_strictly(650, statements)
  expect cultivated(traced) == [0, 0, 50, 0] and traced.areas().unresolved == 600
}

test "a chain of 20,000 subleases is followed to its end" {
  last = 20_000
  statements = List.filled_by(last + 1, household => Statement {
    household,
    owned: if household == 0 { 7 } else { 0 },
    taken_in: if household == 0 { [] } else { [lease(household - 1, 7)] },
    let_out: if household == last { [] } else { [lease(household + 1, 7)] },
  })

  expect trace_strictly(7, statements).holders[last].cultivated == 7
}

// ## Against the land itself
// These lay out a real parcel, and have the households describe it. They know none of the rules.

// What a household is counted as cultivating, and as leaving idle.
fn counted(traced: Ledger, household: HouseholdId) -> (Int, Int) {
  holder = traced.holders.get(household) else return (0, 0)
  (holder.cultivated, holder.idle)
}

test "true accounts put every square meter under its worker" (spots: List<Spot>) {
  traced = trace_strictly(spots.size, true_statements(spots))
  expect traced.areas().unresolved == 0
  for who in 0..household_count { expect counted(traced, who) == really_worked(spots, who) }
}

test "true accounts leave nothing unresolved, however land goes round" (journeys: List<Journey>) {
  traced = trace_strictly(journeys.size, statements_about(journeys))
  expect traced.areas().unresolved == 0 and not traced.transfers.any(made => made.is_held)
  for who in 0..household_count { expect counted(traced, who) == worked_after(journeys, who) }
}

test "a missing account unsettles only land near it" (spots: List<Spot>, absent: Who) {
  traced =
    trace_strictly(spots.size, true_statements(spots).filter(each => each.household != absent))
  expect counted(traced, absent) == (0, 0)

  // Land that was only let back to it may go to meet its landlord's agreed lettings instead.
  expect traced.areas().unresolved >= spots.count(spot => spot.way_down().has(absent))
  for who in 0..household_count {
    (found, real) = (counted(traced, who), really_worked(spots, who))
    expect found.0 <= real.0 and found.1 <= real.1

    // Land is handed down in order of id, so unless some was let back to them, none of theirs came
    // through the absent household.
    if who < absent and not spots.any(spot => spot.let_back_to() == who) { expect found == real }
  }
}

test "a missing account gets nobody counted for more, however land goes round" (
  journeys: List<Journey>,
  absent: Who,
) {
  statements = statements_about(journeys).filter(each => each.household != absent)
  traced = trace_strictly(journeys.size, statements)
  for who in 0..household_count {
    (found, real) = (counted(traced, who), worked_after(journeys, who))
    expect found.0 <= real.0 and found.1 <= real.1
  }
}

test "ruling the truth puts every square meter under its worker, whatever was said" (
  journeys: List<Journey>,
  remarks: List<Remark>,
  tolerance: Tolerance,
) {
  truth = statements_about(journeys)
  owners = truth.filter(each => each.owned > 0)
  var ruled: List<Verdict> = [
    owning(owners.map(owner => (owner.household, PositiveArea(owner.owned)))),
  ]
  var said = statements_of(remarks, (landlord, tenant) => landlord != tenant)
  for from in everyone() {
    said[from].idle = truth[from].idle  // Idle land can't be ruled.
    for to in everyone().filter(other => other != from) {
      ruled.push(leasing(from, to, truth[from].let_out.count(deal => deal.household == to)))
    }
  }

  parcel = ruled_parcel(1, journeys.size, said, ruled, Set.of(everyone()))
  traced = trace_parcel(parcel.size, parcel.counted(), tolerance)
  expect traced.areas().unresolved == 0
  for who in everyone() { expect counted(traced, who) == worked_after(journeys, who) }
}

// ## Disagreeing gains nobody anything

// Whichever side of an agreed lease overstates it, or calls it a sharecrop.
data Quibble { from: Who, to: Who, area: Small, is_landlords: Bool, is_about_terms: Bool }
  where from < to

test "a dispute never gets anyone counted for more than agreement would" (
  size: SmallParcel,
  remarks: List<Remark>,
  quibble: Quibble,
) {
  Quibble { from, to, area, is_landlords, is_about_terms } = quibble
  var statements = statements_of(remarks, (landlord, tenant) => {
    landlord < tenant and (landlord, tenant) != (from, to)
  })

  statements[from].let_out.push(lease(to, area))
  statements[to].taken_in.push(lease(from, area))
  agreed = trace_strictly(size, statements)

  edit deals = if is_landlords { statements[from].let_out } else { statements[to].taken_in }
  edit deal = deals[deals.size - 1]
  if is_about_terms { deal.terms = :sharecrop } else { deal.area += 1 }
  disputed = trace_strictly(size, statements)
  for who in 0..household_count {
    expect disputed.holders[who].cultivated <= agreed.holders[who].cultivated
    expect disputed.holders[who].idle <= agreed.holders[who].idle
  }
}

// ## Against a slow model

fn expect_as_modeled(size: Area, statements: [Statement]) {
  expect_to_match(trace_strictly(size, statements), Model(size, statements))
}

fn expect_to_match(traced: Ledger, model: Model) {
  var lettings = List<(HouseholdId, HouseholdId, Bool, Int)>()
  for who in 0..household_count {
    holder = traced.holders.get(who) else Holder {}
    expect counted(traced, who) == (model.cultivated(who), model.idle(who))
    expect holder.owned == model.owned(who) and holder.in_hand == model.unresolved(who)
    for to in 0..household_count {
      if model.area(who, to) == 0 { continue }
      lettings.push((who, to, model.is_held(who, to), model.passed(who, to)))
    }
  }

  made = traced.transfers.map(transfer => {
    (
      transfer.letting.sides.landlord,
      transfer.letting.sides.tenant,
      transfer.is_held,
      Int(transfer.passed),
    )
  })

  expect made.sorted() == lettings
}

test "any accounts with no ring match the model" (size: SmallParcel, remarks: List<Remark>) {
  expect_as_modeled(size, statements_of(remarks, (landlord, tenant) => landlord < tenant))
}

test "any accounts match the model, rings included" (size: SmallParcel, hearsay: Hearsay) {
  expect_as_modeled(size, hearsay.statements())
}

test "any rulings on any accounts match the model, whatever the tolerance" (
  case: Case,
  absent: Absentees,
) {
  interviewed = everyone().filter(who => not absent.has(who))
  traced = trace_parcel(case.size, case.parcel(1, interviewed).counted(), case.tolerance)
  expect_to_match(traced, Model.of_case(case, interviewed))
  for who in absent { expect counted(traced, who) == (0, 0) }
}

test "rounded accounts match the model" (rounded: Rounded) {
  case = rounded.case()
  traced = trace_parcel(case.size, case.statements(everyone()), case.tolerance)
  expect_to_match(traced, Model.of_case(case, everyone()))
}

test "every way for three households to let a little to each other matches the model" {
  pairs: List<(Who, Who)> = [(0, 1), (0, 2), (1, 0), (1, 2), (2, 0), (2, 1)]
  for owned in [[1, 0, 0], [2, 0, 0], [3, 0, 0], [1, 1, 0], [2, 1, 0], [1, 1, 1]] {
    // Each digit of `world`, in base 3, is the area of one letting.
    for world in 0..3.pow(pairs.size) {
      var remarks = List<Remark>()
      for who, area in owned {
        if area > 0 { remarks.push(:owns(who, area)) }
      }

      for at, (from, to) in pairs {
        area = world / 3.pow(at) % 3
        if area > 0 { remarks.push(:leases(from, to, area)) }
      }

      expect_as_modeled(owned.sum(), statements_of(remarks, (_, _) => true))
    }
  }
}

// ## Whatever is said, rings included

test "nobody is counted for more than it says it keeps" (size: SmallParcel, remarks: List<Remark>) {
  statements = statements_of(remarks, (landlord, tenant) => landlord != tenant)
  traced = trace_strictly(size, statements)
  for who, statement in statements {
    taken_in = statement.taken_in.sum(deal => deal.area)
    let_out = statement.let_out.sum(deal => deal.area)
    (worked, idle) = counted(traced, who)
    expect worked + idle <= max(0, statement.owned + taken_in - let_out)
  }
}

test "order and ids make no difference" (size: SmallParcel, remarks: List<Remark>, turn: Who) {
  statements = statements_of(remarks, (landlord, tenant) => landlord != tenant)
  var renamed = statements.reversed()
  for edit statement in renamed {
    statement.household = renumbered(statement.household, turn)
    for edit deal in statement.let_out { deal.household = renumbered(deal.household, turn) }
    for edit deal in statement.taken_in { deal.household = renumbered(deal.household, turn) }
  }

  (before, after) = (trace_strictly(size, statements), trace_strictly(size, renamed))
  for who in 0..household_count {
    expect before.holders[who] == after.holders[renumbered(who, turn)]
  }
}

fn renumbered(who: HouseholdId, turn: Who) -> HouseholdId { (2 * who + turn) % household_count }
