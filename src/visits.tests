import ./examples {
  Absentees, Case, Hearsay, Remark, Small, SmallParcel, Who, ann, bo, cy, dee, lease, sharecrop,
  statements_of, trace_strictly, unruled_parcel,
}
import ./land { Area, Deal, Statement, Terms }
import ./layouts { Journey, Pieces, Rounded, Tellers, statements_about }
import ./model { Model, everyone }
import ./visit_model { area_held_up, problems_for }

fn visits_for(size: Area, statements: [Statement], parcel: ParcelId = 1) -> List<Visit> {
  reported = unruled_parcel(parcel, size, statements)
  traced = reported.trace()
  speakers = statements.filter(statement => statement.is_interviewed)
  interviewed = Set.of(speakers.map(statement => statement.household))
  for_parcel(parcel, traced, findings.find(traced, reported, interviewed))
}

fn summary(visits: List<Visit>) -> List<(HouseholdId?, Int)> {
  rank(visits).map(visit => (visit.household, Int(visit.area)))
}

test "a landlord's visit covers all of its disputes, and a tenant's only its own" {
  visits = visits_for(1000, [
    Statement { household: ann, owned: 1000, let_out: [lease(bo, 100), lease(cy, 300)] },
    Statement { household: bo, taken_in: [lease(ann, 150)] },
  ])
  expect summary(visits) == [(cy, 300), (ann, 150), (bo, 150)]
}

test "tenants who claim more than is left could each settle only their own claim" {
  visits = visits_for(500, [
    Statement { household: ann, owned: 500 },
    Statement { household: bo, taken_in: [lease(ann, 450)] },
    Statement { household: cy, taken_in: [lease(ann, 100)] },
  ])
  expect summary(visits) == [(ann, 500), (bo, 450), (cy, 100)]
}

test "a dispute that leaves its landlord short for another letting has that land to settle" {
  visits = visits_for(100, [
    Statement { household: ann, owned: 100, let_out: [lease(bo, 100), lease(cy, 100)] },
    Statement { household: bo, taken_in: [lease(ann, 99)] },
    Statement { household: cy, taken_in: [lease(ann, 100)] },
  ])
  expect summary(visits) == [(ann, 99), (bo, 99)]
}

test "a dispute below another has nothing to settle until that one is settled" {
  visits = visits_for(1000, [
    Statement { household: ann, owned: 1000, let_out: [lease(bo, 600)] },
    Statement { household: bo, taken_in: [lease(ann, 500)], let_out: [lease(cy, 200)] },
    Statement { household: cy, taken_in: [lease(bo, 250)] },
  ])
  expect summary(visits) == [(ann, 600), (bo, 600), (cy, 0)]
}

test "land that's in doubt further down counts toward the visit that could settle it" {
  visits = visits_for(500, [
    Statement { household: ann, owned: 500, let_out: [lease(bo, 600)] },
    Statement {
      household: bo,
      taken_in: [lease(ann, 600)],
      let_out: [lease(cy, 300), lease(dee, 300)],
    },
    Statement { household: cy, taken_in: [lease(bo, 300)] },
    Statement { household: dee, taken_in: [lease(bo, 300)] },
  ])
  expect summary(visits) == [(ann, 100)]
}

test "a dispute over 1 m² doesn't rank with all the land that its tenant has let twice" {
  visits = visits_for(1001, [
    Statement { household: ann, owned: 1, let_out: [lease(bo, 1)] },
    Statement { household: bo, owned: 1000, let_out: [lease(cy, 800), lease(dee, 800)] },
    Statement { household: cy, taken_in: [lease(bo, 800)] },
    Statement { household: dee, taken_in: [lease(bo, 800)] },
  ])

  // Ann's is for that square meter, and one more for each of Bo's lettings that it could add to.
  expect summary(visits) == [(bo, 601), (ann, 3)]
}

test "a claim to own 1 m² doesn't rank with rival claims to the whole parcel" {
  visits = visits_for(1000, [
    Statement { household: ann, owned: 1 },
    Statement { household: bo, owned: 1000 },
    Statement { household: cy, owned: 1000 },
  ])
  expect summary(visits) == [(bo, 1000), (cy, 1000), (ann, 3)]
}

test "a ring that's held for want of disputed land counts toward that dispute's visits" {
  visits = visits_for(600, [
    Statement { household: ann, owned: 100, let_out: [lease(bo, 90)] },
    Statement {
      household: bo,
      owned: 500,
      taken_in: [lease(ann, 100), lease(cy, 50)],
      let_out: [lease(cy, 600)],
    },
    Statement { household: cy, taken_in: [lease(bo, 600)], let_out: [lease(bo, 50)] },
  ])
  expect summary(visits) == [(ann, 600), (bo, 600), (cy, 500)]
}

test "a held ring's tenant could settle its landlord's land, though it isn't short itself" {
  visits = visits_for(600, [
    Statement { household: bo, owned: 550, taken_in: [lease(cy, 20)], let_out: [lease(cy, 600)] },
    Statement { household: cy, owned: 50, taken_in: [lease(bo, 600)], let_out: [lease(bo, 20)] },
  ])
  expect summary(visits) == [(bo, 570), (cy, 570)]
}

test "a dispute that keeps a ring from adding up counts all the land that's held on it" {
  // One square meter goes from Cy to Dee, Cy, Ann, Bo, Ann, Dee and household 0.
  journey = Journey { owner: cy, tenants: [dee, cy, ann, bo, ann, dee, 0], is_idle: false }
  var statements = statements_about([journey])
  statements[cy].let_out.retain(deal => deal.household != dee)
  expect summary(visits_for(1, statements)) == [(ann, 1), (bo, 1), (cy, 1), (dee, 1)]
}

test "each of 20,000 households on a held ring gets a visit for its land" {
  count = 20_000
  visits = visits_for(100, List.filled_by(count, household => Statement {
    household,
    owned: if household == 0 { 100 } else { 0 },
    taken_in: [lease((household + count - 1) % count, 200)],
    let_out: [lease((household + 1) % count, 200)],
  }))

  expect visits.size == count and visits.all(visit => visit.area == 100)
}

// Whom each of many owners lets all its land to, and what else is wrong with its account.
type Outlet = nobody | few_tenants | few_subletters | next_owner | ring
type Besides = nothing | dispute | too_much_idle

fn many_owners(count: Size, outlet: Outlet, besides: Besides) -> List<Statement> {
  var statements = List.filled_by(2 * count + 100, household => Statement { household })
  for owner in 0..count {
    statements[owner].owned = 100 + owner % 7
    (tenant, area) = (count + owner % 50, statements[owner].owned)
    match outlet {
      :nobody => {}
      :few_tenants => agree(edit statements, owner, tenant, area)
      :few_subletters => {
        agree(edit statements, owner, tenant, area)
        agree(edit statements, tenant, tenant + 50, area)
      }
      :next_owner => {
        held = area + statements[owner].taken_in.sum(deal => deal.area)
        agree(edit statements, owner, owner + 1, held)
      }
      :ring => agree(edit statements, owner, (owner + 1) % count, 1000 * count)
    }

    match besides {
      :nothing => {}
      :dispute => statements[count + 100 + owner].taken_in.push(lease(owner, 5))
      :too_much_idle => statements[owner].idle = 1000
    }
  }

  statements
}

fn agree(edit statements: List<Statement>, landlord: HouseholdId, tenant: HouseholdId, area: Int) {
  statements[landlord].let_out.push(lease(tenant, area))
  statements[tenant].taken_in.push(lease(landlord, area))
}

// A test may only take so many steps, and work by the square of the owners would take far more.
test "each of 20,000 rival owners gets a visit in good time, whatever they do with their land" {
  statements = many_owners(20_000, each(Outlet.all), each(Besides.all))
  claimed = statements.sum(statement => statement.owned)
  visits = visits_for(each(claimed - 1, claimed / 2), statements)
  expect visits.count(visit => visit.parcels[0].problems[0] is :overclaimed(_)) == 20_000
}

test "too much idle land isn't why a landlord is short" {
  visits = visits_for(300, [
    Statement {
      household: bo,
      owned: 300,
      taken_in: [lease(ann, 100)],
      let_out: [lease(cy, 200), lease(dee, 200)],
      idle: 1,
    },
    Statement { household: cy, taken_in: [lease(bo, 200)] },
    Statement { household: dee, taken_in: [lease(bo, 200)] },
  ])
  expect summary(visits) == [(ann, 100), (bo, 0)]
}

test "a household that hasn't been interviewed is visited for its own land and its held lettings" {
  visits = visits_for(1000, [
    Statement { household: ann, owned: 1000, let_out: [lease(bo, 600)], is_interviewed: false },
    Statement { household: bo, taken_in: [lease(ann, 600)] },
    Statement { household: cy, taken_in: [lease(ann, 150)] },
  ])
  expect summary(visits) == [(ann, 400)]
  expect visits[0].parcels[0].problems is [:unconfirmed(_), :unheard(left)] and left.area == 250
}

test "a household gets one visit for all parcels, and each unreported parcel gets its own" {
  half_owned = [Statement { household: ann, owned: 300 }]
  visits = visits_for(500, [], parcel: 1)
    + visits_for(600, half_owned, parcel: 2)
    + visits_for(600, half_owned, parcel: 3)
    + visits_for(600, [], parcel: 4)
  expect summary(visits) == [(none, 600), (ann, 600), (none, 500)]
  expect rank(visits).flat_map(visit => visit.parcels.map(each => each.parcel)) == [4, 2, 3, 1]
}

test "visits cover all unresolved land, and none promises more" (
  size: SmallParcel,
  hearsay: Hearsay,
) {
  statements = hearsay.statements()
  parcel = unruled_parcel(1, size, statements)
  traced = parcel.trace()
  unresolved = traced.areas().unresolved
  expect visits_for(size, statements).all(visit => visit.area <= unresolved)

  // If the largest owner could answer for every finding, its visit would be for just that land.
  found = findings.find(traced, parcel, Set.of(statements.map(each => each.household)))
  largest = statements.max_by(each => each.owned) else panic("only one household is absent")
  to_one = found.map(finding => Finding { ..finding, ask: [largest.household] })
  expect for_parcel(1, traced, to_one).sum(visit => visit.area) == unresolved
  expect visits_for(size, statements).sum(visit => visit.area) >= unresolved
}

test "whatever is ruled, the visits cover all unresolved land" (case: Case, absent: Absentees) {
  expect_covered(case, everyone().filter(who => not absent.has(who)))
}

type FewRemarks = List<Remark> where it.size <= 2

test "whatever is tolerated, the visits cover all unresolved land" (
  rounded: Rounded,
  besides: FewRemarks,
) {
  expect_covered(rounded.case(besides), everyone())
}

fn expect_covered(case: Case, interviewed: [HouseholdId]) {
  parcel = case.parcel(1, interviewed)
  traced = parcel.trace()
  unresolved = traced.areas().unresolved
  visits = plan([parcel], Set.of(interviewed))
  expect visits.all(visit => visit.area <= unresolved)
  expect visits.sum(visit => visit.area) >= unresolved

  found = findings.find(traced, parcel, Set.of(interviewed))
  largest = parcel.counted().max_by(each => each.owned)?.household else 0
  to_one = found.map(finding => Finding { ..finding, ask: [largest] })
  expect for_parcel(1, traced, to_one).sum(visit => visit.area) == unresolved
}

// Makes each claim to own, and each letting, 1000 times as large.
fn enlarged(take statements: List<Statement>) -> List<Statement> {
  for edit statement in statements {
    statement.owned *= 1000
    for edit deal in statement.let_out { deal.area *= 1000 }
    for edit deal in statement.taken_in { deal.area *= 1000 }
  }

  statements
}

// What a newcomer to the parcel has to do with a single square meter of it.
type Trifle = owns | lets_to(Who) | takes_from(Who) | overdraws_to(Who)

// A held ring is left out, since a square meter may be all that it lacks.
test "a visit about one square meter is small, however much else is wrong" (
  size: SmallParcel,
  remarks: List<Remark>,
  trifle: Trifle,
) {
  var statements = enlarged(statements_of(remarks, (landlord, tenant) => landlord < tenant))

  // The parcel has no unclaimed land, which an owner of any part might know about.
  parcel_size = min(1000 * size, statements.sum(statement => statement.owned))
  var newcomer = Statement { household: statements.size }
  match trifle {
    :owns => newcomer.owned = 1
    :lets_to(tenant) => newcomer.let_out = [lease(tenant, 1)]
    :takes_from(landlord) => {
      newcomer.taken_in = [sharecrop(landlord, 1)]
      statements[landlord].let_out.push(lease(newcomer.household, 1))
    }
    :overdraws_to(tenant) => {
      newcomer.let_out = [lease(tenant, 1)]
      statements[tenant].taken_in.push(lease(newcomer.household, 1))
    }
  }

  visits = visits_for(parcel_size, statements + [newcomer])
  expect area_of_visit(visits, newcomer.household) < 1000
}

// ## Within a tolerance of 50

// Ann owns `owned` of 1000, and says that she leases 560 to Bo. Returns each visit's household,
// area and problems.
fn below_rounding(
  tenants: [Statement],
  owned: Area = 1000,
) -> List<(HouseholdId?, Int, List<Problem>)> {
  statements = tenants + [Statement { household: ann, owned, let_out: [lease(bo, 560)] }]
  parcel = unruled_parcel(1, 1000, statements, tolerance: 50)
  plan([parcel], Set.of(statements.map(statement => statement.household)))
    .map(visit => (visit.household, Int(visit.area), visit.parcels[0].problems))
}

fn taking(
  tenant: HouseholdId,
  from: HouseholdId,
  area: Area,
  sublets: List<Deal> = [],
) -> Statement {
  Statement { household: tenant, taken_in: [lease(from, area)], let_out: sublets }
}

fn overdrawn(holds: Size, lets_out: Size = 0, idle: Size = 0) -> List<Problem> {
  [:overdrawn(findings.Balance { household: bo, holds, lets_out, idle })]
}

test "a tenant is overdrawn if it uses more than both it and its landlord say that it has" {
  (said, most) = each((600, 600), (520, 560))
  expect below_rounding([Statement { ..taking(bo, ann, said), idle: most }]).is_empty()
  expect below_rounding([Statement { ..taking(bo, ann, said), idle: most + 1 }])
    == [(bo, 0, overdrawn(holds: 560, idle: most + 1))]
}

test "a tenant who rounds up and sublets it all in one piece isn't visited" {
  tenants = [taking(bo, ann, 600, [lease(cy, 600)]), taking(cy, bo, 600)]
  expect below_rounding(tenants).is_empty()

  // Nor is it taken for a landlord whose land has no source.
  expect below_rounding(tenants, owned: 980) is [(whom, 20, [:unclaimed(_)])] and whom == ann
}

test "a tenant who rounds up is visited for land that this leaves in doubt, however far down" {
  halves = [lease(dee, 300), lease(0, 300)]
  expect below_rounding([taking(bo, ann, 600, halves), taking(dee, bo, 300), taking(0, bo, 300)])
    == [(bo, 40, overdrawn(holds: 560, lets_out: 600))]

  expect below_rounding([
    taking(bo, ann, 600, [lease(cy, 600)]),
    taking(cy, bo, 600, halves),
    taking(dee, cy, 300),
    taking(0, cy, 300),
  ]) == [(bo, 40, overdrawn(holds: 560, lets_out: 600))]
}

test "a tenant who rounds up is visited if other problems account for only part of the land" {
  visits = below_rounding([
    taking(bo, ann, 600, [lease(cy, 600)]),
    taking(cy, bo, 600, [lease(dee, 310), lease(0, 310)]),
    taking(dee, cy, 310),
    taking(0, cy, 310),
  ])
  expect visits.map(((whom, area, _)) => (whom, area)) == [(bo, 60), (cy, 40)]
}

test "a tenant who rounds down has a source for all that its landlord says" {
  visits = below_rounding([taking(bo, ann, 520, [lease(cy, 560)]), taking(cy, bo, 560)], owned: 980)
  expect visits is [(whom, 20, [:unclaimed(_)])] and whom == ann
}

test "a tenant who rounds up isn't overdrawn if a dispute accounts for the land in doubt" {
  visits = below_rounding([
    taking(bo, ann, 600, [lease(cy, 300), lease(dee, 300)]),
    taking(cy, bo, 300),
    taking(dee, bo, 400),
  ])
  expect visits is [(_, 300, [:disputed(_)]), (_, 300, [:disputed(_)])]
}

// ## Against the land itself
// All the accounts of a real parcel are true but one. Putting that one right would settle all the
// unresolved land, so that's what a visit to its household could settle.

fn area_of_visit(visits: [Visit], household: HouseholdId) -> Int {
  visits.sum(visit => if visit.household == household { visit.area } else { 0 })
}

type Direction = taken_in | let_out

// What one side says in place of the truth about a letting. With no `deal`, it leaves it out.
data Slip { who: Who, direction: Direction, other: Who, deal: (Terms, Small)? } where who != other

test "a visit is for just the land that one wrong letting holds up" (
  journeys: List<Journey>,
  slip: Slip,
) {
  var statements = statements_about(journeys)
  edit wrong = statements[slip.who]
  edit deals = if slip.direction == :let_out { wrong.let_out } else { wrong.taken_in }
  deals.retain(deal => deal.household != slip.other)
  if slip.deal is some((terms, area)) { deals.push(Deal { household: slip.other, terms, area }) }

  unresolved = trace_strictly(journeys.size, statements).areas().unresolved
  visits = visits_for(journeys.size, statements)
  expect area_of_visit(visits, slip.who) == unresolved
  expect area_of_visit(visits, slip.other) == unresolved

  // Nobody else is troubled, unless it has left a ring short of land.
  for visit in visits {
    if visit.household == slip.who or visit.household == slip.other { continue }
    expect visit.parcels[0].problems.all(problem => problem is :circular(_))
  }
}

test "a visit is for just the land that one missing account holds up" (
  journeys: List<Journey>,
  absent: Who,
) {
  statements = statements_about(journeys).filter(statement => statement.household != absent)
  traced = trace_strictly(journeys.size, statements)

  // Nobody else may know that it owns land, so that part needn't lead to it.
  visits = visits_for(journeys.size, statements).filter(visit => visit.household == absent)
  is_lead = visits.any(visit => visit.parcels[0].problems.any(problem => problem is :unclaimed(_)))
  untraced = if is_lead { 0 } else { traced.unowned }
  expect area_of_visit(visits, absent) == traced.areas().unresolved - untraced
}

test "a visit is for just the land that one false claim to own holds up" (
  journeys: List<Journey>,
  who: Who,
  extra: Small,
) {
  var statements = statements_about(journeys)
  statements[who].owned += extra
  unresolved = trace_strictly(journeys.size, statements).areas().unresolved
  expect area_of_visit(visits_for(journeys.size, statements), who) == unresolved
}

// Here other accounts are wrong too, but all together by less than the owner's.
test "an owner who claims too little is asked about it, whatever small slips others make" (
  pieces: Pieces,
  slips: FewRemarks,
) {
  var statements = enlarged(statements_about(pieces))
  owner = pieces[0].owner
  statements[owner].owned -= 900
  for who, slip in statements_of(slips, (landlord, tenant) => landlord != tenant) {
    statements[who].owned += slip.owned
    statements[who].let_out.extend(slip.let_out)
    statements[who].taken_in.extend(slip.taken_in)
  }

  visits = visits_for(1000 * pieces.size, statements).filter(visit => visit.household == owner)
  expect visits is [visit] and visit.parcels[0].problems.count(each => each is :unclaimed(_)) == 1
}

// Only landlords understate here, so each account adds up by its own figures.
test "rounding alone sends nobody on a visit, unless it leaves land unresolved" (
  pieces: Pieces,
  tellers: Tellers,
) {
  by_tenants =
    tellers.map(teller => if teller == :landlord { examples.Teller.tenant } else { teller })
  case = Rounded { pieces, tellers: by_tenants, tolerance: 0 }.case()
  parcel = unruled_parcel(1, case.size, case.statements(everyone()), tolerance: pieces.size)
  unresolved = parcel.trace().areas().unresolved
  visits = plan([parcel], Set.of(everyone()))
  expect visits.is_empty() == (unresolved == 0)
}

// ## Against a slow model

type Village = List<(SmallParcel, Hearsay)> where it.size <= 3

// `silent` has been interviewed, even if it mentions no parcel.
test "each visit has the model's household, problems, area and place" (
  village: Village,
  silent: Who,
) {
  parcels = List.filled_by(village.size, id => {
    unruled_parcel(id, village[id].0, village[id].1.statements())
  })

  speakers = parcels.flat_map(parcel => parcel.statements.map(statement => statement.household))
  interviewed = speakers + [silent]
  expect_as_modeled(
    parcels,
    parcels.map(parcel => Model(parcel.size, parcel.statements)),
    interviewed,
  )
}

type Cases = List<Case> where it.size <= 3

test "each visit is as the model has it, whatever is ruled" (cases: Cases, absent: Absentees) {
  interviewed = everyone().filter(who => not absent.has(who))
  parcels = List.filled_by(cases.size, id => cases[id].parcel(id, interviewed))
  expect_as_modeled(parcels, cases.map(case => Model.of_case(case, interviewed)), interviewed)
}

test "each visit is as the model has it, whatever is rounded" (
  rounded: Rounded,
  besides: FewRemarks,
) {
  case = rounded.case(besides)
  expect_as_modeled([case.parcel(0, everyone())], [Model.of_case(case, everyone())], everyone())
}

// A parcel's id is its place in both lists.
fn expect_as_modeled(parcels: [ReportedParcel], models: [Model], interviewed: [HouseholdId]) {
  numbered = List.filled_by(models.size, id => (id, models[id]))
  to_parcels = numbered.flat_map(parcel => modeled_visit(none, [parcel], interviewed))
  to_households = everyone().flat_map(who => modeled_visit(who, numbered, interviewed))
  expected = (to_parcels + to_households).sorted_by(visit => -visit.area)

  var planned = plan(parcels, Set.of(interviewed))
  for edit visit in planned {
    for edit inquiry in visit.parcels { inquiry.problems.sort_by(problem => json.encode(problem)) }
  }

  expect planned == expected
}

// Returns one visit, or an empty list if there's nothing to ask.
fn modeled_visit(
  household: HouseholdId?,
  parcels: [(ParcelId, Model)],
  interviewed: [HouseholdId],
) -> List<Visit> {
  inquiries = parcels.filter_map(((parcel, model)) => {
    problems = problems_for(model, interviewed, household).sorted_by(each => json.encode(each))
    if problems.is_empty() { return none }
    Inquiry { parcel, area: area_held_up(model, household, problems), problems }
  })

  if inquiries.is_empty() { return [] }
  [Visit { household, area: inquiries.sum(inquiry => inquiry.area), parcels: inquiries }]
}
