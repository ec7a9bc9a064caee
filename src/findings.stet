// Finds where the accounts of one parcel disagree, and whom to ask about it.
import json { Json }
import ./excuses
import ./land { HouseholdId, Statement }
import ./ledger { Ledger, Transfer }
import ./lettings { Letting, ShownLetting, Sides }
import ./reported { ReportedParcel }

// Each case's name is its `kind` in a reply. `unheard` has nothing to do with a ruling's `heard`.
// Only an agreed letting can be ruled or within tolerance, so only `circular` has more to show than
// the two sides.
pub type Problem =
  | unclaimed(Ownership)    // The owners' claims don't cover the parcel.
  | overclaimed(Ownership)  // They come to more than the parcel.
  | disputed(Sides)         // Its two sides differ.
  | unconfirmed(Sides)      // One side hasn't been interviewed.
  | circular(ShownLetting)  // It's on a ring, and its landlord is short of land.
  | overdrawn(Balance)      // By its account and any rulings, a household uses more than it holds.
  | unheard(Remainder)      // Rulings leave land to a household that hasn't been interviewed.

pub Problem is Json { tag = :member("kind") }

pub data Ownership { size: Size, claimed: Size }
pub data Balance { household: HouseholdId, holds: Size, lets_out: Size, idle: Size }
pub data Remainder { household: HouseholdId, area: Size }

pub data Finding {
  problem: Problem,
  ask: List<HouseholdId>,  // It's empty if no household is known to have a part in it.
  losses: List<Loss> = [],
  is_excused: Bool = false,  // It's only due to a difference that's within tolerance.
}

// The most by which a problem may leave a household short of the land that it needs.
pub data Loss { household: HouseholdId, area: Int }

// Returns the findings that are reported. `interviewed` has each household that has given an
// account, even if it left this parcel out.
pub fn find(
  traced: Ledger,
  parcel: ReportedParcel,
  interviewed: Set<HouseholdId>,
) -> List<Finding> {
  // Nothing is left out but a household's being overdrawn.
  claim every finding in find_all(traced, parcel, interviewed) {
    finding.problem is :overdrawn(_) or result.has(finding)
  }

  excuses.to_report(traced, find_all(traced, parcel, interviewed))
}

// These include the ones that are excused.
fn find_all(
  traced: Ledger,
  parcel: ReportedParcel,
  interviewed: Set<HouseholdId>,
) -> List<Finding> {
  // No letting is held without someone being asked about it.
  claim every transfer in traced.transfers {
    if transfer.is_held {
      any finding in result {
        is_asked_about(finding, transfer.letting, parcel, interviewed)
      }
    }
  }

  // Nor does land go unowned, or get claimed twice, without a finding.
  spec claimed = parcel.counted().sum(statement => statement.owned)
  claim (claimed < traced.size) == any finding in result { finding.problem is :unclaimed(_) }
  claim (claimed > traced.size) == any finding in result { finding.problem is :overclaimed(_) }

  // Nor is land left with a household that hasn't been interviewed, without a visit to it for that
  // land.
  claim every statement in parcel.counted() {
    who = statement.household
    left = traced.left_to(who) - traced.cultivated(who) - traced.idle(who)
    if not statement.is_interviewed and left > 0 {
      any finding in result {
        finding.problem is :unheard(remainder)
          and remainder.household == who
          and remainder.area == left
          and finding.ask == [who]
      }
    }
  }

  // The tolerance excuses nothing but a household's being overdrawn.
  claim every finding in result { not finding.is_excused or finding.problem is :overdrawn(_) }

  statements = parcel.counted()
  overstated = overstated_in(traced.transfers)
  var found = List<Finding>()
  if about_ownership(traced, statements, overstated, interviewed) is some(finding) {
    found.push(finding)
  }

  found.append(
    traced.transfers.filter_map(transfer => about_letting(transfer, parcel, interviewed))
  )
  found.append(statements.filter_map(statement => about_balance(statement, overstated)))
  found.append(statements.filter_map(statement => about_remainder(traced, statement)))
  found
}

// If the sides differ and one hasn't been interviewed, that one is asked. Otherwise both are.
spec fn is_asked_about(
  finding: Finding,
  letting: Letting,
  parcel: ReportedParcel,
  interviewed: Set<HouseholdId>,
) -> Bool {
  both: List<HouseholdId> = [letting.sides.landlord, letting.sides.tenant]
  if letting.sides.landlord_says == letting.sides.tenant_says or letting.is_tolerated {
    finding.problem == :circular(parcel.show(letting)) and finding.ask == both
  } else if interviewed.has(letting.sides.landlord) and interviewed.has(letting.sides.tenant) {
    finding.problem == :disputed(letting.sides) and finding.ask == both
  } else {
    finding.problem == :unconfirmed(letting.sides)
      and every side in both { finding.ask.has(side) != interviewed.has(side) }
  }
}

// How much more each tenant says it takes in, within tolerance, than its landlords say. It's
// negative if the tenant says less.
fn overstated_in(transfers: [Transfer]) -> Map<HouseholdId, Int> {
  var overstated = Map<HouseholdId, Int>()
  for Transfer { letting, .. } in transfers {
    if not letting.is_tolerated { continue }
    taken = letting.sides.tenant_says.total()
    overstated.get_or_insert(letting.sides.tenant, 0) += taken - letting.area()
  }

  overstated
}

fn about_ownership(
  traced: Ledger,
  statements: [Statement],
  overstated: Map<HouseholdId, Int>,
  interviewed: Set<HouseholdId>,
) -> Finding? {
  ownership = Ownership { size: traced.size, claimed: statements.sum(statement => statement.owned) }
  if ownership.claimed == ownership.size { return none }

  claims = statements.filter(statement => statement.owned > 0)
  owners = claims.map(owner => owner.household)
  if ownership.claimed > ownership.size {
    excess = ownership.claimed - ownership.size
    losses =
      claims.map(owner => Loss { household: owner.household, area: min(owner.owned, excess) })
    return Finding { problem: :overclaimed(ownership), ask: owners, losses }
  }

  // If the land that has no source can't explain it all, an owner may have claimed too little.
  lacking = without_source(traced.transfers, statements, overstated)
  var ask = leads_to_owner(traced.transfers, lacking, interviewed)
  if lacking.values().sum() < ownership.size - ownership.claimed { ask.extend(owners) }
  Finding { problem: :unclaimed(ownership), ask: ask.keys().sorted() }
}

// Each landlord who lets more than anyone's word gives it, and how much more.
fn without_source(
  transfers: [Transfer],
  statements: [Statement],
  overstated: Map<HouseholdId, Int>,
) -> Map<HouseholdId, Int> {
  var spare = Map.of(statements, statement => (statement.household, Int(statement.owned)))
  for transfer in transfers {
    spare.get_or_insert(transfer.letting.sides.tenant, 0) += transfer.letting.area()
    spare.get_or_insert(transfer.letting.sides.landlord, 0) -= transfer.letting.area()
  }

  for tenant, area in overstated { spare[tenant] += max(0, area) }
  Map.of_pairs(spare.filter_map((landlord, area) => if area < 0 {
    (landlord, -area)
  } else {
    none
  }))
}

// A missing owner is most likely a landlord whose land has no source. If that landlord has been
// interviewed and disputes a letting, the tenant may know better.
fn leads_to_owner(
  transfers: [Transfer],
  lacking: Map<HouseholdId, Int>,
  interviewed: Set<HouseholdId>,
) -> Set<HouseholdId> {
  var leads = Set<HouseholdId>()
  for transfer in transfers {
    letting = transfer.letting
    if not lacking.has(letting.sides.landlord) { continue }
    leads.add(letting.sides.landlord)
    if interviewed.has(letting.sides.landlord) and not letting.is_agreed() {
      leads.add(letting.sides.tenant)
    }
  }

  leads
}

fn about_letting(
  transfer: Transfer,
  parcel: ReportedParcel,
  interviewed: Set<HouseholdId>,
) -> Finding? {
  if not transfer.is_held { return none }

  letting = transfer.letting
  both: List<HouseholdId> = [letting.sides.landlord, letting.sides.tenant]

  // The tenant goes without the land, and the landlord's other lettings have to leave room for it.
  losses: List<Loss> = [
    Loss { household: letting.sides.tenant, area: letting.area() },
    Loss { household: letting.sides.landlord, area: letting.least_area() },
  ]

  if letting.is_agreed() {
    return Finding { problem: :circular(parcel.show(letting)), ask: both, losses }
  }

  not_interviewed = both.filter(side => not interviewed.has(side))
  if not_interviewed.is_empty() {
    Finding { problem: :disputed(letting.sides), ask: both, losses }
  } else {
    Finding { problem: :unconfirmed(letting.sides), ask: not_interviewed, losses }
  }
}

fn about_balance(statement: Statement, overstated: Map<HouseholdId, Int>) -> Finding? {
  says_it_holds = statement.owned + statement.taken_in.sum(deal => deal.area)
  balance = Balance {
    household: statement.household,
    holds: says_it_holds - (overstated.get(statement.household) else 0),
    lets_out: statement.let_out.sum(deal => deal.area),
    idle: statement.idle,
  }

  if balance.lets_out + balance.idle <= balance.holds { return none }

  // Too much idle land takes nothing from the tenants.
  loss = Loss { household: balance.household, area: max(0, balance.lets_out - balance.holds) }
  is_excused = balance.lets_out + balance.idle <= says_it_holds
  Finding { problem: :overdrawn(balance), ask: [balance.household], losses: [loss], is_excused }
}

fn about_remainder(traced: Ledger, statement: Statement) -> Finding? {
  if statement.is_interviewed { return none }

  remainder = Remainder {
    household: statement.household,
    area: traced.uncounted(statement.household),
  }

  if remainder.area == 0 { return none }
  Finding { problem: :unheard(remainder), ask: [remainder.household] }
}
