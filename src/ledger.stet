// Where each square meter of one parcel has got to. Land starts out unresolved, and can only be
// moved from one place in the ledger to another, so none is lost or counted twice.
import ./land { Area, HouseholdId, Statement }
import ./lettings { Letting, Version }
import ./shares { sure_share, sure_shares }

part proofs/ledger

pub data Holder {
  owned: Size = 0,      // What it's credited with owning, which may be less than it claims.
  in_hand: Size = 0,    // What has reached it and is neither let out nor counted, so is unresolved.
  contested: Size = 0,  // The area of its lettings that are held.
  shortfall: Size = 0,  // How much was cut from its other lettings, for lack of land.
  cultivated: Size = 0,
  idle: Size = 0,
}

// What came of a letting. One that's held passes nothing, and its land stays with the landlord.
pub data Transfer { letting: Letting, is_held: Bool, passed: Size }

pub type Ledger {
  pub readonly size: Area,
  pub readonly unowned: Size,
  pub readonly holders: Map<HouseholdId, Holder> = Map(),
  pub readonly transfers: List<Transfer> = [],
}
  // Each square meter is in exactly one place.
  claim @size
    == @unowned + @holders.values().sum(holder => holder.in_hand + holder.cultivated + holder.idle)

  // What a household lets out or is counted for comes out of what it owns or was passed.
  claim every household: HouseholdId {
    let_out_by(@transfers, household) + kept_by(@holders, household)
      == owned_by(@holders, household) + passed_to(@transfers, household)
  }

  // A tenant gets land only by a letting that both sides report alike, or within tolerance, and no
  // more than the landlord says.
  claim every transfer in @transfers {
    if transfer.passed > 0 {
      (transfer.letting.sides.landlord_says == transfer.letting.sides.tenant_says
          or transfer.letting.is_tolerated)
        and transfer.passed
          <= transfer.letting.sides.landlord_says.lease
            + transfer.letting.sides.landlord_says.sharecrop
    }
  }

  // However often land may go round a ring, no letting passes more than the parcel has.
  claim every transfer in @transfers { transfer.passed <= @size }

  // A holder's record of its unmet lettings matches the lettings themselves.
  claim every household: HouseholdId {
    recorded_unmet(@holders, household) == unmet_by(@transfers, household)
  }

  // Land has to come from an owner, so even households on a ring can't make any between them.
  claim every below: Set<HouseholdId> {
    if is_cut_off(@holders, @transfers, below) {
      every household in below { kept_by(@holders, household) == 0 }
    }
  }

// None of these is credited with owning land, or was passed any from outside.
pub spec fn is_cut_off(
  holders: Map<HouseholdId, Holder>,
  transfers: [Transfer],
  below: Set<HouseholdId>,
) -> Bool {
  (every household in below { owned_by(holders, household) == 0 }) and every transfer in transfers {
    if below.has(transfer.letting.sides.tenant) and transfer.passed > 0 {
      below.has(transfer.letting.sides.landlord)
    }
  }
}

spec fn let_out_by(transfers: [Transfer], household: HouseholdId) -> Int {
  transfers.sum(transfer => if transfer.letting.sides.landlord == household {
    transfer.passed
  } else {
    0
  })
}

spec fn passed_to(transfers: [Transfer], household: HouseholdId) -> Int {
  transfers.sum(transfer => if transfer.letting.sides.tenant == household {
    transfer.passed
  } else {
    0
  })
}

spec fn owned_by(holders: Map<HouseholdId, Holder>, household: HouseholdId) -> Int {
  if holders.get(household) is some(holder) { holder.owned } else { 0 }
}

spec fn kept_by(holders: Map<HouseholdId, Holder>, household: HouseholdId) -> Int {
  holder = holders.get(household) else return 0
  holder.in_hand + holder.cultivated + holder.idle
}

spec fn recorded_unmet(holders: Map<HouseholdId, Holder>, household: HouseholdId) -> Int {
  holder = holders.get(household) else return 0
  holder.contested + holder.shortfall
}

spec fn unmet_by(transfers: [Transfer], household: HouseholdId) -> Int {
  transfers.sum(transfer => {
    if transfer.letting.sides.landlord == household {
      transfer.letting.area() - transfer.passed
    } else {
      0
    }
  })
}

// ## One household's part, for claims

pub spec fn Ledger.owned(self, household: HouseholdId) -> Int { owned_by(@holders, household) }

pub spec fn Ledger.cultivated(self, household: HouseholdId) -> Int {
  if @holders.get(household) is some(holder) { holder.cultivated } else { 0 }
}

pub spec fn Ledger.idle(self, household: HouseholdId) -> Int {
  if @holders.get(household) is some(holder) { holder.idle } else { 0 }
}

pub spec fn Ledger.received(self, household: HouseholdId) -> Int {
  @owned(household) + passed_to(@transfers, household)
}

// What it received, less the larger figure of each of its lettings, whether that's agreed or not.
pub spec fn Ledger.left_to(self, household: HouseholdId) -> Int {
  max(0, @received(household) - area_let_by(@transfers, household))
}

spec fn area_let_by(transfers: [Transfer], household: HouseholdId) -> Int {
  claim result == let_out_by(transfers, household) + unmet_by(transfers, household)

  transfers.sum(transfer => {
    if transfer.letting.sides.landlord == household { larger_figure(transfer.letting) } else { 0 }
  })
}

// Within tolerance, the tenant is taken to say what the landlord does.
spec fn tenants_side(letting: Letting) -> Version {
  if letting.is_tolerated { letting.sides.landlord_says } else { letting.sides.tenant_says }
}

spec fn larger_figure(letting: Letting) -> Int {
  (given, taken) = (letting.sides.landlord_says, tenants_side(letting))
  max(given.lease + given.sharecrop, taken.lease + taken.sharecrop)
}

pub spec fn smaller_figure(letting: Letting) -> Int {
  (given, taken) = (letting.sides.landlord_says, tenants_side(letting))
  min(given.lease + given.sharecrop, taken.lease + taken.sharecrop)
}

// As much of what a household claims to own as the others' claims leave of the parcel.
pub spec fn surely_owned(size: Int, statements: [Statement], household: HouseholdId) -> Int {
  shares_of(statements, household, size, claimed: statements.sum(statement => statement.owned))
}

spec fn shares_of(statements: [Statement], household: HouseholdId, size: Int, claimed: Int) -> Int {
  statements.sum(statement => {
    if statement.household == household { sure_share(size, statement.owned, claimed) } else { 0 }
  })
}

pub spec fn Ledger.made_by(self, landlord: HouseholdId) -> [Transfer] {
  @transfers.filter(transfer => transfer.letting.sides.landlord == landlord)
}

pub spec fn Ledger.has_counted_nobody(self) -> Bool {
  every household: HouseholdId { @cultivated(household) == 0 and @idle(household) == 0 }
}

pub spec fn Ledger.has_same_owners(self, other: Ledger) -> Bool {
  every household: HouseholdId { @owned(household) == other.owned(household) }
}

// ## Moving land

// Credits each owner with what's surely theirs.
pub fn Ledger.new(size: Area, statements: [Statement]) -> Ledger {
  claim result.size == size and result.transfers.is_empty() and result.has_counted_nobody()
  claim every household: HouseholdId {
    result.owned(household) == surely_owned(size, statements, household)
  }

  var ledger = Ledger { size, unowned: size }
  shares = sure_shares(size, statements.map(statement => Size(statement.owned)))
  spec claimed = statements.sum(statement => statement.owned)
  prove every at, share in shares { share == sure_share(size, statements[at].owned, claimed) }
  for at, share in shares {
    invariant ledger.size == size and ledger.unowned == size - shares[..at].sum()
    invariant every household: HouseholdId {
      ledger.owned(household) == shares_of(statements[..at], household, size, claimed)
    }

    ledger.credit_owner(statements[at].household, share)
  }

  ledger
}

fn Ledger.credit_owner(edit self, household: HouseholdId, area: Size) {
  proved require area <= @unowned

  @unowned -= area
  edit holder = @holders.get_or_insert(household, Holder {})
  holder.owned += area
  holder.in_hand += area
}

pub fn Ledger.in_hand(self, household: HouseholdId) -> Size {
  claim if @made_by(household).is_empty() and @has_counted_nobody() {
    result == @received(household)
  }

  @holders.get(household)?.in_hand else 0
}

// Makes all of a landlord's lettings at once, from what it has in hand. Those that aren't agreed
// are held, and so are those to a tenant in `ring`. One that's held still competes with the others,
// for as much as both its sides say is let.
pub fn Ledger.let_out(
  edit self,
  landlord: HouseholdId,
  lettings: [Letting],
  ring: Set<HouseholdId>,
) {
  require lettings.all(letting => letting.sides.landlord == landlord)
  claim @size == old @size and @has_same_owners(old self)
  claim if (old self).has_counted_nobody() { @has_counted_nobody() }
  claim @transfers == old @transfers + allot((old self).in_hand(landlord), lettings, ring)
  claim if (old self).made_by(landlord).is_empty() and (old self).has_counted_nobody() {
    is_allotted(@made_by(landlord), (old self).received(landlord), lettings, ring)
  }

  claim every other: HouseholdId {
    if other != landlord { @made_by(other) == (old self).made_by(other) }
  }

  // Nobody loses what they've received, and only the tenants of lettings that aren't held gain.
  claim every household: HouseholdId {
    @received(household) == (old self).received(household)
      or (@received(household) > (old self).received(household)
        and not ring.has(household)
        and any letting in lettings { letting.sides.tenant == household and letting.is_agreed() })
  }

  available = @in_hand(landlord)
  transfers = allot(available, lettings, ring)
  for at, transfer in transfers {
    invariant @in_hand(landlord) >= available - transfers[..at].sum(made => made.passed)

    @record(transfer)
  }
}

fn allot(available: Size, lettings: [Letting], ring: Set<HouseholdId>) -> List<Transfer> {
  claim is_allotted(result, available, lettings, ring)
  claim result.size == lettings.size
  claim result.sum(transfer => transfer.passed) <= available
  claim every at, transfer in result {
    transfer.letting == lettings[at]
      and transfer.passed <= transfer.letting.area()
      and (transfer.passed == 0 or transfer.letting.is_agreed())
  }

  // If there's land enough for what both sides say, no dispute stops a letting from passing in
  // full.
  claim if ring.is_empty() and lettings.sum(letting => smaller_figure(letting)) <= available {
    every transfer in result { transfer.passed == agreed_area(transfer.letting) }
  }

  shares = sure_shares(available, lettings.map(letting => Size(letting.least_area())))
  List.filled_by(lettings.size, at => {
    letting = lettings[at]
    is_held = not letting.is_agreed() or ring.has(letting.sides.tenant)
    Transfer { letting, is_held, passed: if is_held { 0 } else { shares[at] } }
  })
}

// A transfer for each letting, which is held just if it isn't agreed or its tenant is in `ring`.
pub spec fn is_allotted(
  made: [Transfer],
  available: Int,
  lettings: [Letting],
  ring: Set<HouseholdId>,
) -> Bool {
  made.map(transfer => transfer.letting) == lettings
    and is_shared_out(made, available)
    and every transfer in made {
      transfer.is_held
        == (not transfer.letting.is_agreed() or ring.has(transfer.letting.sides.tenant))
    }
}

// A letting that's held passes nothing. Any other passes what's surely its own.
pub spec fn is_shared_out(made: [Transfer], available: Int) -> Bool {
  total = made.sum(transfer => smaller_figure(transfer.letting))
  every transfer in made {
    transfer.passed == sure_share(available, wanted_by(transfer), total)
  }
}

spec fn wanted_by(transfer: Transfer) -> Int {
  if transfer.is_held { 0 } else { agreed_area(transfer.letting) }
}

pub spec fn agreed_area(letting: Letting) -> Int {
  if letting.sides.landlord_says != tenants_side(letting) { return 0 }
  letting.sides.landlord_says.lease + letting.sides.landlord_says.sharecrop
}

fn Ledger.record(edit self, transfer: Transfer) {
  proved require transfer.passed <= @in_hand(transfer.letting.sides.landlord)
  proved require transfer.passed <= transfer.letting.area()
  proved require transfer.passed == 0 or transfer.letting.is_agreed()
  claim @size == old @size and @transfers == old @transfers + [transfer]
  claim @has_same_owners(old self)
  claim if (old self).has_counted_nobody() { @has_counted_nobody() }
  claim @in_hand(transfer.letting.sides.landlord)
    >= (old self).in_hand(transfer.letting.sides.landlord) - transfer.passed

  edit landlord = @holders.get_or_insert(transfer.letting.sides.landlord, Holder {})
  landlord.in_hand -= transfer.passed
  unmet = transfer.letting.area() - transfer.passed
  if transfer.is_held { landlord.contested += unmet } else { landlord.shortfall += unmet }
  @holders.get_or_insert(transfer.letting.sides.tenant, Holder {}).in_hand += transfer.passed
  @transfers.push(transfer)
}

// Makes the lettings of several landlords at one stroke, so that what they let to each other can go
// toward covering them. The agreed ones pass in full.
pub fn Ledger.let_out_together(edit self, lettings: [Letting]) {
  proved require every household: HouseholdId {
    agreed_by(lettings, household) <= @in_hand(household) + agreed_to(lettings, household)
  }

  proved require every letting in lettings { agreed_area(letting) <= @size }
  claim @size == old @size and @has_same_owners(old self)
  claim if (old self).has_counted_nobody() { @has_counted_nobody() }
  claim @transfers == old @transfers + in_full(lettings)
  claim every landlord: HouseholdId {
    @made_by(landlord)
      == (old self).made_by(landlord)
        + in_full(lettings).filter(transfer => transfer.letting.sides.landlord == landlord)
  }

  claim every household: HouseholdId {
    @received(household) == (old self).received(household) + agreed_to(lettings, household)
  }

  made = in_full(lettings)
  prove every household: HouseholdId {
    let_out_by(made, household) == agreed_by(lettings, household)
      and passed_to(made, household) == agreed_to(lettings, household)
  }

  spec before = @holders
  take_in_all(edit @holders, made)
  give_up_all(edit @holders, made)
  @transfers.extend(made)
  prove every below: Set<HouseholdId> {
    if is_cut_off(@holders, @transfers, below) {
      every household in below { kept_by(@holders, household) == 0 }
    }
  } by {
    prove if is_cut_off(@holders, @transfers, below) {
      every household in below { kept_by(@holders, household) == 0 }
    } by {
      prove is_cut_off(before, old @transfers, below)
      cut_off_keep_nothing(before, @holders, made, below)
    }
  }
}

pub fn in_full(lettings: [Letting]) -> List<Transfer> {
  claim result.size == lettings.size and result.map(transfer => transfer.letting) == lettings
  claim every transfer in result {
    transfer.is_held == not transfer.letting.is_agreed()
      and transfer.passed == agreed_area(transfer.letting)
  }

  lettings.map(letting => {
    Transfer { letting, is_held: not letting.is_agreed(), passed: letting.agreed_area() }
  })
}

fn take_in_all(edit holders: Map<HouseholdId, Holder>, made: [Transfer]) {
  claim has_moved(old holders, holders, made, [])

  for at, Transfer { letting, passed, .. } in made {
    invariant has_moved(old holders, holders, made[..at], [])

    holders.get_or_insert(letting.sides.tenant, Holder {}).in_hand += passed
  }
}

fn give_up_all(edit holders: Map<HouseholdId, Holder>, made: [Transfer]) {
  claim has_moved(old holders, holders, [], made)

  for at, Transfer { letting, passed, .. } in made {
    invariant has_moved(old holders, holders, [], made[..at])

    edit landlord = holders.get_or_insert(letting.sides.landlord, Holder {})
    landlord.in_hand -= passed
    landlord.contested += letting.area() - passed
  }
}

pub spec fn agreed_by(lettings: [Letting], landlord: HouseholdId) -> Int {
  lettings.sum(letting => if letting.sides.landlord == landlord { agreed_area(letting) } else { 0 })
}

pub spec fn agreed_to(lettings: [Letting], tenant: HouseholdId) -> Int {
  lettings.sum(letting => if letting.sides.tenant == tenant { agreed_area(letting) } else { 0 })
}

// The land that's left to a household after its lettings, and that it hasn't been counted for.
pub fn Ledger.uncounted(self, household: HouseholdId) -> Size {
  claim result == max(0, @left_to(household) - @cultivated(household) - @idle(household))

  holder = @holders.get(household) else return 0
  max(0, holder.in_hand - holder.contested - holder.shortfall)
}

// Counts the land that's left to a household, apart from any that a tenant may have. If that's less
// than it reports, its idle land is counted first, so that what's cultivated is never overstated.
pub fn Ledger.count(edit self, household: HouseholdId, reported_idle: Area) {
  claim @size == old @size and @transfers == old @transfers and @has_same_owners(old self)
  claim every other: HouseholdId {
    if other != household {
      @cultivated(other) == (old self).cultivated(other) and @idle(other) == (old self).idle(other)
    }
  }

  // It's counted for what's left to it, and counting it again adds nothing.
  spec counted = (old self).cultivated(household) + (old self).idle(household)
  spec uncounted = max(0, (old self).left_to(household) - counted)
  claim @cultivated(household) + @idle(household) == counted + uncounted
  claim @idle(household) == (old self).idle(household) + min(reported_idle, uncounted)

  // Just the land that its unmet lettings could account for stays unresolved.
  claim if (old @holders).get(household) is some(before) {
    @in_hand(household) == min(before.in_hand, before.contested + before.shortfall)
  }

  edit holder = @holders.get_or_insert(household, Holder {})
  kept = max(0, holder.in_hand - holder.contested - holder.shortfall)
  idle = min(reported_idle, kept)
  holder.in_hand -= kept
  holder.idle += idle
  holder.cultivated += kept - idle
}

pub data Areas { cultivated: Size = 0, idle: Size = 0, unresolved: Size = 0 }

pub fn Ledger.areas(self) -> Areas {
  claim result.cultivated + result.idle + result.unresolved == @size

  holders = @holders.values()
  Areas {
    cultivated: holders.sum(holder => holder.cultivated),
    idle: holders.sum(holder => holder.idle),
    unresolved: @unowned + holders.sum(holder => holder.in_hand),
  }
}
