// Generated censuses go through the server, and its reports are compared with the slow models. The
// models number households from 0, and the server from 1.
import format { Flat }
import json
import /src/accounts { Entry }
import /src/examples { Case, Figure, Hearsay, SmallParcel, Who, owning }
import /src/land { Deal, Statement, Terms }
import /src/layouts { Journey, Pieces, Rounded }
import /src/lettings { ShownLetting, Sides }
import /src/main { with_server }
import /src/model { Model, everyone }
import /src/ruling_model { Docket, Scene }
import /src/verdicts { RuledLetting, Verdict }
import /src/visit_model { area_held_up, problems_for, shown_of }
import ./helpers {
  add_household, add_parcel, add_village, admin, areas_in, enter, items_in, return_visits, rows_in,
  rule, rule_on, say, set_tolerance, stamp_of, statuses_in, survey, unseen_in, village_totals,
  withdraw,
}

with main

// ## All four reports

data Field { is_west: Bool, size: SmallParcel, hearsay: Hearsay }
type Fields = List<Field> where it.size <= 3

// A parcel as the server numbers it, and as the model counts it.
data Entered { id: Int, village: Int, model: Model }

// An account has one deal at most for each household and terms.
fn as_entered(deals: [Deal]) -> List<Deal> {
  everyone().flat_map(who => Terms.all.filter_map(terms => {
    area = model.by_terms(deals, who)[Int(terms)]
    if area == 0 { none } else { Deal { household: who + 1, terms, area } }
  }))
}

// Leaves out the parcels that the household has nothing to say about.
fn account_of(who: Int, parcels: [Entered]) -> List<Entry> {
  parcels.filter_map(parcel => entry_of(parcel.id, parcel.model.own_words[who]))
}

fn entry_of(parcel: Int, said: Statement) -> Entry? {
  (taken_in, let_out) = (as_entered(said.taken_in), as_entered(said.let_out))
  entry = Entry { parcel, owned: said.owned, taken_in, let_out, idle: said.idle }
  if entry == Entry { parcel } { none } else { entry }
}

fn worked_in(parcels: [Entered], who: Int) -> List<Int> {
  [parcels.sum(each => each.model.cultivated(who)), parcels.sum(each => each.model.idle(who))]
}

fn areas_of(parcels: [Entered]) -> (Int, Int, Int) {
  cultivated = everyone().sum(who => worked_in(parcels, who)[0])
  idle = everyone().sum(who => worked_in(parcels, who)[1])
  (cultivated, idle, parcels.sum(parcel => parcel.model.size) - cultivated - idle)
}

fn expect_tracing(parcel: Entered) {
  (reply, model) = (admin().get("/parcels/{parcel.id}/tracing"), parcel.model)
  expect areas_in(reply) == areas_of([parcel])
  holders = rows_in(reply, "holders", ["household", "owned", "cultivated", "idle", "unresolved"])
  for who in everyone() {
    row = holders.first_where(holder => holder[0] == who + 1) else [who + 1, 0, 0, 0, 0]
    expect row[1..]
      == [model.owned(who), model.cultivated(who), model.idle(who), model.unresolved(who)]
  }

  expected = everyone().flat_map(from => everyone().filter_map(to => {
    if model.area(from, to) == 0 and model.ruling_on(from, to) is none { return none }
    shown = shown_of(model, from, to)
    sides = Sides { ..shown.sides.value, landlord: from + 1, tenant: to + 1 }
    (ShownLetting { ..shown, sides: Flat(sides) }, model.passed(from, to))
  }))

  lettings = items_in(reply, "lettings").map(letting => {
    (json.decode<ShownLetting>(letting.body), letting.int_at("passed"))
  })

  expect lettings.sorted_by(((shown, _)) => (shown.sides.value.landlord, shown.sides.value.tenant))
    == expected
}

fn expect_holding(who: Int, parcels: [Entered]) {
  reply = admin().get("/households/{who + 1}/holding")
  expect [reply.int_at("cultivated"), reply.int_at("idle")] == worked_in(parcels, who)
  mentioned = parcels.filter(parcel => {
    [parcel.model.own_words[who], parcel.model.said[who]].any(
      said => entry_of(parcel.id, said) is not none
    )
  })

  expect rows_in(reply, "parcels", ["parcel", "cultivated", "idle"])
    == mentioned.map(parcel => [parcel.id] + worked_in([parcel], who))
}

fn expect_totals(village: Int, parcels: [Entered]) {
  reply = village_totals(village)
  expect areas_in(reply) == areas_of(parcels)
  unruled = parcels.map(parcel => Entered {
    ..parcel,
    model: Model(parcel.model.size, parcel.model.own_words, parcel.model.tolerance),
  })

  expect reply.int_at("unresolved_without_rulings") == areas_of(unruled).2
  cultivators = everyone().filter(who => worked_in(parcels, who).sum() > 0)
  expect rows_in(reply, "cultivators", ["household.id", "cultivated", "idle"])
    == cultivators.map(who => [who + 1] + worked_in(parcels, who))
}

fn expect_visits(village: Int, parcels: [Entered], interviewed: [Int]) {
  var expected = List<(Text, Int)>()
  for parcel in parcels {
    problems = problems_for(parcel.model, interviewed, none)
    if not problems.is_empty() {
      expected.push(("parcel", area_held_up(parcel.model, none, problems)))
    }
  }

  for who in everyone() {
    problems = parcels.map(parcel => (parcel.model, problems_for(parcel.model, interviewed, who)))
    if problems.all(((_, own)) => own.is_empty()) { continue }
    expected.push(("h{who}", problems.sum(((model, own)) => area_held_up(model, who, own))))
  }

  expect return_visits(village)
    == expected.sorted_by(((_, area)) => -area).map(((whom, area)) => "{whom} {area}")
}

// Enters the accounts, beginning with `first`'s, and then reads every report.
fn expect_reports(fields: Fields, first: Who) {
  with_server(() => {
    villages = [add_village("east"), add_village("west")]
    for who in everyone() { expect add_household(villages[who % 2], "h{who}") == who + 1 }
    parcels = List.filled_by(fields.size, at => {
      Field { is_west, size, hearsay } = fields[at]
      village = villages[if is_west { 1 } else { 0 }]
      Entered {
        id: add_parcel(village, "{at}", size),
        village,
        model: Model(size, hearsay.statements()),
      }
    })

    // One who has nothing to say isn't interviewed, unless it's the first.
    interviewed = (everyone()[first..] + everyone()[..first]).filter(
      who => who == first or not account_of(who, parcels).is_empty()
    )
    for who in interviewed {
      expect enter(admin(), who + 1, account_of(who, parcels)).status() == 200
    }

    for parcel in parcels { expect_tracing(parcel) }
    for who in everyone() { expect_holding(who, parcels) }
    for village in villages {
      own = parcels.filter(parcel => parcel.village == village)
      expect_totals(village, own)
      expect_visits(village, own, interviewed)
    }
  })
}

test "every report matches the models, whoever is interviewed first" (fields: Fields, first: Who) {
  set_time_limit(5m)
  expect_reports(fields, first)
}

// Few generated cases fit in a run, so this one has many things in it at once.
test "every report matches the models for cut, disputed and circular lettings" {
  cut = Hearsay {
    remarks: [:owns(0, 6), :leases(0, 1, 5), :leases(0, 2, 3), :rests(1, 1), :rests(3, 2)],
    ring: [],
    absent: none,
  }

  held = Hearsay {
    remarks: [:owns(1, 4), :owns(3, 5), :lets(3, 4, :sharecrop, 2, :landlord), :leases(1, 0, 1)],
    ring: [(1, 6), (2, 1)],
    absent: 4,
  }

  fields: Fields = [
    Field { is_west: false, size: 7, hearsay: cut },
    Field { is_west: true, size: 9, hearsay: held },
    Field { is_west: false, size: 8, hearsay: held },
  ]

  expect_reports(fields, first: each(0, 4))
}

// ## Rulings and tolerances over time

// Each household that's interviewed gives its part of one of two versions of the parcel, so that it
// often goes back to what it said before. A ruling is chosen by its place in the list.
type CensusStep =
  | interview(Who, is_second: Bool)
  | resize(is_second: Bool)
  | rule_owners(Who, List<Who>)
  | rule_lettings(List<(Who, Who, Figure, Figure)>)
  | withdraw(u8)
  | tolerate(Figure)

data Telling { size: SmallParcel, hearsay: Hearsay }
type CensusSteps = List<CensusStep> where it.size <= 16

fn as_numbered(verdict: Verdict) -> Verdict {
  match verdict {
    :owners(shares) => owning(shares.map(share => (share.household + 1, share.area)))
    :letting(ruled) =>
      :letting(RuledLetting { ..ruled, landlord: ruled.landlord + 1, tenant: ruled.tenant + 1 })
  }
}

fn rule_in_both(edit docket: Docket, field: Int, case: Case) {
  ruled = case.verdicts()
  if ruled.is_empty() { return }
  ids = List.filled_by(ruled.size, at => docket.entries.size + at + 1)
  numbered = ruled.map(as_numbered)
  unseen = docket.unseen(ruled).map(who => who + 1)
  for who in unseen {
    others = unseen.filter(other => other != who)
    expect unseen_in(rule_on(field, stamp_of(field), numbered, heard: others)) == who
  }

  expect rule(field, numbered, heard: unseen) == ids
  for verdict in ruled { docket.rule(verdict) }
}

fn expect_census(first: Telling, second: Telling, steps: [CensusStep]) {
  with_server(() => {
    village = add_village("east")
    for who in everyone() { expect add_household(village, "h{who}") == who + 1 }
    field = add_parcel(village, "1", first.size)
    var docket = Docket { now: Scene { size: first.size, said: Model(first.size, []).said } }
    var tolerance = 0
    for step in steps {
      blank = Case { size: docket.now.size, hearsay: first.hearsay }
      match step {
        :interview(who, is_second) => {
          version = if is_second { second } else { first }
          docket.now.said[who] = Model(version.size, version.hearsay.statements()).said[who]
          docket.now.interviewed.push_unique(who)
          say(who + 1, [docket.now.said[who]].filter_map(said => entry_of(field, said)))
        }
        :resize(is_second) => {
          docket.now.size = if is_second { second.size } else { first.size }
          expect admin().put("/parcels/{field}", survey("1", docket.now.size)).status() == 204
        }
        :rule_owners(owner, others) =>
          rule_in_both(edit docket, field, Case { ..blank, owners: others + [owner] })
        :rule_lettings(lettings) => rule_in_both(edit docket, field, Case { ..blank, lettings })
        :tolerate(figure) => {
          tolerance = figure
          set_tolerance(village, tolerance)
        }
        :withdraw(_) if docket.entries.is_empty() => {}
        :withdraw(n) => {
          at = Int(n) % docket.entries.size
          expect withdraw(at + 1).status() == if docket.withdraw(at) { 204 } else { 409 }
        }
      }

      expect statuses_in(village) == docket.entries.map(entry => docket.status(entry))
    }

    Scene { size, said, interviewed } = docket.now
    parcel = Entered {
      id: field,
      village,
      model: Model.ruled(size, said, docket.standing(), interviewed, tolerance),
    }

    expect_tracing(parcel)
    for who in everyone() { expect_holding(who, [parcel]) }
    expect_totals(village, [parcel])
    expect_visits(village, [parcel], interviewed)
  })
}

test "rulings stand as the model says, and every report follows them" (
  first: Telling,
  second: Telling,
  steps: CensusSteps,
) {
  set_time_limit(5m)
  expect_census(first, second, steps)
}

// Few generated cases fit in a run, so this stops a busy census after each of its steps.
test "rulings on rings and absent households stand as the model says" {
  set_time_limit(5m)
  first = Hearsay {
    remarks: [:owns(0, 6), :leases(0, 1, 5), :lets(1, 2, :sharecrop, 2, :tenant), :rests(1, 1)],
    ring: [],
    absent: none,
  }

  second = Hearsay { ..first, remarks: [:owns(1, 2), :leases(0, 1, 4)], ring: [(1, 6), (2, 1)] }
  steps: CensusSteps = [
    :interview(1, false),
    :interview(2, false),
    :rule_owners(0, [3, 0]),
    :rule_lettings([(0, 1, 3, 1), (1, 2, 0, 0), (3, 4, 1, 0), (4, 2, 0, 4), (2, 3, 0, 0)]),
    :interview(1, true),
    :interview(1, false),
    :rule_lettings([(1, 0, 4, 4), (0, 1, 4, 4)]),
    :resize(true),
    :withdraw(6),
    :resize(false),
    :interview(4, false),
    :withdraw(1),
    :interview(0, false),
  ]

  expect_census(
    Telling { size: 7, hearsay: first },
    Telling { size: 9, hearsay: second },
    steps[..each(3..=steps.size)],
  )
}

test "households that have no land are heard before they're ruled on, as the model says" {
  hearsay = Hearsay {
    remarks: [:owns(0, 6), :lets(0, 1, :lease, 2, :landlord)],
    ring: [],
    absent: none,
  }

  telling = Telling { size: 6, hearsay }
  expect_census(
    telling,
    telling,
    everyone()[..4].map(who => CensusStep.interview(who, false)) + [
      :rule_lettings([(1, 2, 1, 0), (3, 4, 0, 0)]),
      :rule_owners(3, [2]),
      :withdraw(2),
      :interview(4, false),
      :rule_owners(4, [3, 2]),
    ],
  )
}

test "every report follows the models as tolerances and rulings come and go" {
  set_time_limit(5m)
  pieces: Pieces = [
    Journey { owner: 0, tenants: [1, 2], is_idle: false },
    Journey { owner: 0, tenants: [1, 3, 4], is_idle: true },
  ]

  case =
    Rounded { pieces, tellers: [:tenant, :both, :tenant, :landlord, :tenant], tolerance: 0 }.case()
  telling = Telling { size: case.size, hearsay: case.hearsay }
  steps: CensusSteps = everyone().map(who => CensusStep.interview(who, false)) + [
    :tolerate(1),
    :tolerate(2),
    :rule_owners(0, []),
    :rule_lettings([(1, 2, 1, 0)]),
    :rule_lettings([(0, 1, 4, 1)]),
    :withdraw(2),
    :tolerate(0),
  ]

  expect_census(telling, telling, steps[..each(6..=steps.size)])
}
