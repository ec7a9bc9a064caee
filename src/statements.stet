// Saves and loads what households have said. A statement has a row, and so has each of its deals.
import sql { Row, Rows }
import server/db { Tx }
import ./access { AnyUser, Deals, Statements }
import ./land { Area, Deal, HouseholdId, ParcelId, PositiveArea, Statement, Terms }
import ./register { Parcel }

// Which list of its statement a deal is in.
type Direction = taken_in | let_out
Direction is Row

data StatementRow is Row { household: HouseholdId, parcel: ParcelId, owned: Area, idle: Area }

data DealRow is Row {
  household: HouseholdId,
  parcel: ParcelId,
  side: Direction,
  other: HouseholdId,
  terms: Terms,
  area: PositiveArea,
}

// Replaces all that a household has said. The caller has to have written its account's row first.
pub fn replace_all(
  edit tx: Tx,
  user: AnyUser,
  household: HouseholdId,
  new: [(ParcelId, Statement)],
) {
  var statement_rows = List<StatementRow>(), deal_rows = List<DealRow>()
  for (parcel, statement) in new {
    statement_rows.push(StatementRow {
      household,
      parcel,
      owned: statement.owned,
      idle: statement.idle,
    })

    for (side, deals) in [
      (Direction.taken_in, statement.taken_in),
      (Direction.let_out, statement.let_out),
    ] {
      for Deal { household: other, terms, area } in deals {
        deal_rows.push(DealRow { household, parcel, side, other, terms, area })
      }
    }
  }

  tx.execute("delete from {access.writable_deals(user)} where household = {household}")
  tx.execute("delete from {access.writable_statements(user)} where household = {household}")
  _ = tx.insert_all(access.writable_statements(user), statement_rows)
  _ = tx.insert_all(access.writable_deals(user), deal_rows)
}

pub fn by_household(edit tx: Tx, household: HouseholdId) -> List<(ParcelId, Statement)> {
  load(
    edit tx,
    access.statements().where("household = {household}"),
    access.deals().where("household = {household}"),
  )
}

// Returns what has been said of each of these parcels, even if that's nothing.
pub fn on_parcels(edit tx: Tx, parcels: [Parcel]) -> Map<ParcelId, List<Statement>> {
  ids = parcels.map(parcel => parcel.id)
  found = load(
    edit tx,
    access.statements().where("parcel = any({ids})"),
    access.deals().where("parcel = any({ids})"),
  )

  var by_parcel = Map.of(ids, id => (id, List<Statement>()))
  for (parcel, statement) in take found { by_parcel[parcel].push(statement) }
  by_parcel
}

pub fn interviewed_among(edit tx: Tx, households: [HouseholdId]) -> Set<HouseholdId> {
  Set.of(
    tx.all<Int>("select household from {access.accounts()} where household = any({households})")
  )
}

// Returns the statements in order of parcel and then household.
fn load(
  edit tx: Tx,
  statements: Rows<Statements>,
  deals: Rows<Deals>,
) -> List<(ParcelId, Statement)> {
  var found = Map<(ParcelId, HouseholdId), Statement>()
  for row in tx.all<StatementRow>("select * from {statements} order by parcel, household") {
    StatementRow { household, parcel, owned, idle } = row
    found[(parcel, household)] = Statement { household, owned, idle }
  }

  for row in tx.all<DealRow>("select * from {deals} order by parcel, household, other, terms") {
    edit statement = found.get((row.parcel, row.household)) else panic("a deal has a statement")
    deal = Deal { household: row.other, terms: row.terms, area: row.area }
    match row.side {
      :taken_in => statement.taken_in.push(deal)
      :let_out => statement.let_out.push(deal)
    }
  }

  found.map(((parcel, _), statement) => (parcel, statement))
}
