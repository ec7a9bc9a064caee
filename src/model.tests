// A slow model of one parcel, written from the rules in README.md. It shares no code with the
// program, and needs no order of landlords: all of them let out again and again until nothing
// moves.
import ./examples { Case, household_count }
import ./land { Deal, HouseholdId, Statement, Terms }
import ./verdicts { RuledLetting, Verdict }

pub fn everyone() -> List<HouseholdId> { List.filled_by(household_count, who => who) }

pub type Model {
  pub readonly size: Int,
  pub readonly said: List<Statement>,  // By id. One who made no statement has an empty one.
  agreed: List<List<Int>>,             // By landlord and then tenant.
  least: List<List<Int>>,              // The smaller of the two sides' figures, likewise.
  pub readonly received: List<Int>,    // By id. It includes what the household owns.
  together: List<HouseholdId> = [],    // Those on rings that were found to add up.
  // Like `said`, but without the rulings or the tolerance.
  pub readonly own_words: List<Statement>,
  pub readonly as_ruled: List<Statement>,  // Like `said`, but without the tolerance.
  pub readonly verdicts: List<Verdict> = [],
  pub readonly tolerance: Int,
}

fn by_id(statements: [Statement]) -> List<Statement> {
  var said = everyone().map(household => Statement { household })
  for statement in statements { said[statement.household] = statement }
  said
}

// Rewrites each tenant's side of a letting that's within tolerance to say what its landlord does.
fn tolerating(take said: List<Statement>, tolerance: Int) -> List<Statement> {
  for from in everyone() {
    for to in everyone() {
      (given, taken) = (by_terms(said[from].let_out, to), by_terms(said[to].taken_in, from))
      has_same_terms = given.map(area => area > 0) == taken.map(area => area > 0)
      gap = max((given[0] - taken[0]).abs(), (given[1] - taken[1]).abs())
      if not has_same_terms or gap > tolerance { continue }
      letting = RuledLetting { landlord: from, tenant: to, lease: given[0], sharecrop: given[1] }
      rewrite(edit said[to].taken_in, from, letting)
    }
  }

  said
}

pub fn Model.new(size: Int, statements: [Statement], tolerance: Int = 0) -> Model {
  own_words = by_id(statements)
  said = tolerating(own_words, tolerance)
  agreed = everyone().map(from => everyone().map(to => {
    given = by_terms(said[from].let_out, to)
    if given == by_terms(said[to].taken_in, from) { given.sum() } else { 0 }
  }))

  least = everyone().map(from => everyone().map(to => {
    min(by_terms(said[from].let_out, to).sum(), by_terms(said[to].taken_in, from).sum())
  }))

  // Starting from nothing keeps a ring from making land of its own.
  var model = Model {
    size,
    said,
    own_words,
    as_ruled: own_words,
    tolerance,
    agreed,
    least,
    received: everyone().map(_ => 0),
  }

  loop {
    next = everyone().map(to => model.owned(to) + everyone().sum(from => model.passed(from, to)))
    if next != model.received {
      model.received = next
      continue
    }

    // A ring waits for any above it, which may yet pass it more land.
    ready = everyone().filter(who => model.adds_up(model.short_on_ring(who)))
    first = ready.first_where(who => {
      ready.all(other => not model.leads_to(other, who) or model.leads_to(who, other))
    }) else return model

    model.together += model.short_on_ring(first)
  }
}

pub fn Model.short_on_ring(self, who: HouseholdId) -> List<HouseholdId> {
  everyone().filter(other => @is_short(other) and @leads_to(who, other) and @leads_to(other, who))
}

fn Model.adds_up(self, short: [HouseholdId]) -> Bool {
  not short.is_empty() and short.all(who => {
    @received[who] + short.sum(from => @agreed[from][who]) >= @least[who].sum()
      and @agreed[who].all(area => area <= short.sum(each => @received[each]))
  })
}

// ## Rulings

// Takes the standing rulings one by one, and rewrites the accounts to say what each says.
pub fn Model.ruled(
  size: Int,
  statements: [Statement],
  verdicts: [Verdict],
  interviewed: [HouseholdId],
  tolerance: Int,
) -> Model {
  var said = by_id(statements)
  for who in everyone() { said[who].is_interviewed = interviewed.has(who) }
  for verdict in verdicts {
    match verdict {
      :owners(shares) => for who in everyone() {
        said[who].owned = shares.first_where(share => share.household == who)?.area else 0
      }
      :letting(ruled) => {
        rewrite(edit said[ruled.landlord].let_out, ruled.tenant, ruled)
        rewrite(edit said[ruled.tenant].taken_in, ruled.landlord, ruled)
      }
    }
  }

  Model { ..Model(size, said, tolerance), own_words: by_id(statements), verdicts }
}

pub fn Model.of_case(case: Case, interviewed: [HouseholdId]) -> Model {
  Model.ruled(case.size, case.statements(interviewed), case.verdicts(), interviewed, case.tolerance)
}

fn rewrite(edit deals: List<Deal>, other: HouseholdId, ruled: RuledLetting) {
  deals.retain(deal => deal.household != other)
  if ruled.lease > 0 { deals.push(examples.lease(other, ruled.lease)) }
  if ruled.sharecrop > 0 { deals.push(examples.sharecrop(other, ruled.sharecrop)) }
}

pub fn Model.ruling_on(self, from: HouseholdId, to: HouseholdId) -> RuledLetting? {
  for verdict in @verdicts {
    if verdict is :letting(ruled) and (ruled.landlord, ruled.tenant) == (from, to) { return ruled }
  }

  none
}

// ## Lettings

// The area that's leased, and then the area that's sharecropped.
pub fn by_terms(deals: [Deal], other: HouseholdId) -> List<Int> {
  Terms.all.map(terms => {
    deals.filter(deal => deal.household == other and deal.terms == terms).sum(deal => deal.area)
  })
}

// The larger of the two sides' figures, or 0 if neither mentions such a letting.
pub fn Model.area(self, from: HouseholdId, to: HouseholdId) -> Int {
  max(by_terms(@said[from].let_out, to).sum(), by_terms(@said[to].taken_in, from).sum())
}

pub fn Model.is_agreed(self, from: HouseholdId, to: HouseholdId) -> Bool { @agreed[from][to] > 0 }

// Whether what a household received is too little for what both sides say that it lets.
pub fn Model.is_short(self, who: HouseholdId) -> Bool { @received[who] < @least[who].sum() }

fn Model.leads_to(self, from: HouseholdId, to: HouseholdId, steps: Int = household_count) -> Bool {
  if from == to { return true }
  steps > 0 and everyone().any(next => @is_agreed(from, next) and @leads_to(next, to, steps - 1))
}

pub fn Model.is_held(self, from: HouseholdId, to: HouseholdId) -> Bool {
  not @is_agreed(from, to) or (@is_short(from) and @leads_to(to, from))
}

pub fn Model.passed(self, from: HouseholdId, to: HouseholdId) -> Int {
  if @together.has(from) { return @agreed[from][to] }
  if @is_held(from, to) { return 0 }
  others = everyone().filter(other => other != to)
  (@received[from] - others.sum(other => @least[from][other])).clamp(0, @agreed[from][to])
}

// ## Households

pub fn Model.owned(self, who: HouseholdId) -> Int {
  others = @said.filter(other => other.household != who)
  (@size - others.sum(other => other.owned)).clamp(0, @said[who].owned)
}

pub fn Model.left_to(self, who: HouseholdId) -> Int {
  max(0, @received[who] - everyone().sum(to => @area(who, to)))
}

fn Model.kept(self, who: HouseholdId) -> Int {
  if @said[who].is_interviewed { @left_to(who) } else { 0 }
}

pub fn Model.idle(self, who: HouseholdId) -> Int { min(@kept(who), @said[who].idle) }
pub fn Model.cultivated(self, who: HouseholdId) -> Int { @kept(who) - @idle(who) }

// The land that reached a household, and that neither it nor any tenant is counted for.
pub fn Model.unresolved(self, who: HouseholdId) -> Int {
  @received[who] - @kept(who) - everyone().sum(to => @passed(who, to))
}
