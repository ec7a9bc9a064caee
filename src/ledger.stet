// Where each square meter of one parcel has got to. Land starts out unresolved, and can only be
// moved from one place in the ledger to another, so none is lost or counted twice.
import ./land { Area, HouseholdId, Statement }
import ./lettings { Letting }
import ./shares { sure_shares }

pub data Holder {
  owned: Size = 0,    // What it's credited with owning, which may be less than it claims.
  in_hand: Size = 0,  // What has reached it, and has been neither let out nor counted.
  owed: Size = 0,     // How much more it would take to cover its lettings.
  cultivated: Size = 0,
  idle: Size = 0,
}

// The land that a letting took from its landlord. It either reached the tenant or is unresolved.
pub data Transfer { letting: Letting, area: Size, has_passed: Bool }

pub fn Transfer.passed(self) -> Size {
  if @has_passed { @area } else { 0 }
}

pub fn Transfer.withheld(self) -> Size {
  if @has_passed { 0 } else { @area }
}

pub type Ledger {
  pub readonly size: Area,
  pub readonly unowned: Size,
  pub readonly holders: Map<HouseholdId, Holder> = Map(),
  pub readonly transfers: List<Transfer> = [],
}
  // Each square meter is in exactly one place.
  claim @size
    == @unowned
      + @transfers.sum(transfer => transfer.withheld())
      + @holders.values().sum(holder => holder.in_hand + holder.cultivated + holder.idle)

  // What a household lets out or is counted for comes out of what it owns or was passed.
  claim every household: HouseholdId {
    let_out_by(@transfers, household) + kept_by(@holders, household)
      == owned_by(@holders, household) + passed_to(@transfers, household)
  }

  // A tenant gets land only by a letting that both sides report alike, and no more than they say.
  claim every transfer in @transfers {
    if transfer.has_passed {
      transfer.letting.landlord_says == transfer.letting.tenant_says
        and transfer.area
          <= transfer.letting.tenant_says.lease + transfer.letting.tenant_says.sharecrop
    }
  }

spec fn let_out_by(transfers: [Transfer], household: HouseholdId) -> Int {
  transfers.sum(transfer => if transfer.letting.landlord == household { transfer.area } else { 0 })
}

spec fn passed_to(transfers: [Transfer], household: HouseholdId) -> Int {
  transfers.sum(transfer => {
    if transfer.has_passed and transfer.letting.tenant == household { transfer.area } else { 0 }
  })
}

spec fn owned_by(holders: Map<HouseholdId, Holder>, household: HouseholdId) -> Int {
  if holders.get(household) is some(holder) { holder.owned } else { 0 }
}

spec fn kept_by(holders: Map<HouseholdId, Holder>, household: HouseholdId) -> Int {
  holder = holders.get(household) else return 0
  holder.in_hand + holder.cultivated + holder.idle
}

// Credits each owner with what's surely theirs.
pub fn Ledger.new(size: Area, statements: [Statement]) -> Ledger {
  claim result.size == size

  var ledger = Ledger { size, unowned: size }
  shares = sure_shares(size, statements.map(statement => Size(statement.owned)))
  for at, share in shares {
    invariant ledger.size == size and ledger.unowned == size - shares[..at].sum()

    ledger.credit_owner(statements[at].household, share)
  }

  ledger
}

fn Ledger.credit_owner(edit self, household: HouseholdId, area: Size) {
  proved require area <= @unowned

  @unowned -= area
  edit holder = @holders.get_or_insert(household, Holder {})
  holder.owned += area
  holder.in_hand += area
}

pub fn Ledger.in_hand(self, household: HouseholdId) -> Size {
  @holders.get(household)?.in_hand else 0
}

// Takes all of a landlord's lettings out of what it has in hand. Those that are disputed stay
// unresolved, and so do those to a tenant in `ring`.
pub fn Ledger.let_out(
  edit self,
  landlord: HouseholdId,
  lettings: [Letting],
  ring: Set<HouseholdId>,
) {
  require lettings.all(letting => letting.landlord == landlord)
  claim @size == old @size

  available = @in_hand(landlord)
  shares = sure_shares(available, lettings.map(letting => letting.area()))
  for at, letting in lettings {
    invariant @size == old @size and @in_hand(landlord) >= available - shares[..at].sum()

    has_passed = letting.is_agreed() and not ring.has(letting.tenant)
    @record(Transfer { letting, area: shares[at], has_passed })
  }
}

fn Ledger.record(edit self, transfer: Transfer) {
  proved require transfer.area <= @in_hand(transfer.letting.landlord)
  proved require transfer.area <= transfer.letting.area()
  proved require if transfer.has_passed { transfer.letting.is_agreed() }

  edit landlord = @holders.get_or_insert(transfer.letting.landlord, Holder {})
  landlord.in_hand -= transfer.area
  landlord.owed += transfer.letting.area() - transfer.area
  @holders.get_or_insert(transfer.letting.tenant, Holder {}).in_hand += transfer.passed()
  @transfers.push(transfer)
}

// Counts the land that's left to a household once its lettings are covered. If that's less than it
// reports, its idle land is counted first, so that what's cultivated is never overstated.
pub fn Ledger.count(edit self, household: HouseholdId, reported_idle: Area) {
  claim @size == old @size

  edit holder = @holders.get_or_insert(household, Holder {})
  kept = max(0, holder.in_hand - holder.owed)
  idle = min(reported_idle, kept)
  holder.in_hand -= kept
  holder.idle += idle
  holder.cultivated += kept - idle
}

pub data Areas { cultivated: Size = 0, idle: Size = 0, unresolved: Size = 0 }

pub fn Ledger.areas(self) -> Areas {
  claim result.cultivated + result.idle + result.unresolved == @size

  holders = @holders.values()
  withheld = @transfers.sum(transfer => transfer.withheld())
  Areas {
    cultivated: holders.sum(holder => holder.cultivated),
    idle: holders.sum(holder => holder.idle),
    unresolved: @unowned + withheld + holders.sum(holder => holder.in_hand),
  }
}
