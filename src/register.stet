// The routes for the register of villages, and of the parcels and households in them.
import error
import json { Json }
import sql { Row }
import server/db { Page, Tx }
import server/http { Created }
import server/row
import server/verbs { Verbs }
import ./access { AnyUser, Supervisor }
import ./api { Added, Name, Paging }
import ./codes { Code }
import ./land { HouseholdId, ParcelId, PositiveArea, Tolerance }

pub fn add_routes(edit router: http.Router<access.Caller>) {
  router.read("GET /villages", list_villages)
  router.change("POST /villages", add_village)
  router.change("PUT /villages/:id", correct_village)
  router.change("DELETE /villages/:id", remove_village)

  router.query("GET /villages/:village/parcels", list_parcels)
  router.change("POST /villages/:village/parcels", add_parcel)
  router.query(
    "GET /parcels/:id",
    (_: AnyUser, edit tx: Tx, id: ParcelId) => find_parcel(edit tx, id),
  )
  router.change("PUT /parcels/:id", correct_parcel)
  router.change("DELETE /parcels/:id", remove_parcel)

  router.query("GET /villages/:village/households", list_households)
  router.change("POST /villages/:village/households", add_household)
  router.query(
    "GET /households/:id",
    (_: AnyUser, edit tx: Tx, id: HouseholdId) => find_household(edit tx, id),
  )
  router.change("PUT /households/:id", correct_household)
  router.change("DELETE /households/:id", remove_household)
}

data Labels is Json { code: Code, name: Name }
data Filter is http.Query { code: Code? = none }

// ## Villages

pub data Village is Json, Row { id: Int, code: Text, name: Text, tolerance: Tolerance }

data NewVillage { code: Code, name: Name, tolerance: Tolerance? = none }
NewVillage is Json { null_is_none = false }

pub fn find_village(edit tx: Tx, id: Int) -> Village {
  error.found(tx.find<Village>(access.villages(), id))
}

fn list_villages(_: AnyUser, filter: Filter, paging: Paging) -> Page<Village> {
  var rows = access.villages()
  if filter.code is some(code) { rows = rows.where("reading_of(code) = reading_of({code})") }
  db.page<Village>(rows, "id", paging.page())
}

fn add_village(supervisor: Supervisor, edit tx: Tx, new: NewVillage) -> Created<Added> {
  Created(row.required(tx.execute_one<Added>("""
    insert into {access.writable_villages(supervisor)} (code, name, tolerance)
    values ({new.code}, {new.name}, {new.tolerance else 0}) returning id
    """)))
}

fn correct_village(supervisor: Supervisor, edit tx: Tx, id: Int, new: NewVillage) {
  tx.must_change("""
    update {access.writable_villages(supervisor)}
    set code = {new.code}, name = {new.name}, tolerance = coalesce({new.tolerance}, tolerance)
    where id = {id}
    """)
}

fn remove_village(supervisor: Supervisor, edit tx: Tx, id: Int) {
  tx.must_change("delete from {access.writable_villages(supervisor)} where id = {id}")
}

// ## Parcels

pub data Parcel is Json, Row { id: ParcelId, village: Int, code: Text, size: PositiveArea }
data Survey is Json { code: Code, size: PositiveArea }

pub fn find_parcel(edit tx: Tx, id: ParcelId) -> Parcel {
  error.found(tx.find<Parcel>(access.parcels(), id))
}

// Returns the tolerance of each village where one of these lies, by the village's id.
pub fn tolerances_for(edit tx: Tx, parcels: [Parcel]) -> Map<Int, Tolerance> {
  ids = Set.of(parcels.map(parcel => parcel.village)).keys()
  villages = tx.all<Village>("select * from {access.villages()} where id = any({ids})")
  Map.of(villages, village => (village.id, village.tolerance))
}

fn list_parcels(
  _: AnyUser,
  edit tx: Tx,
  village: Int,
  filter: Filter,
  paging: Paging,
) -> Page<Parcel> {
  _ = find_village(edit tx, village)
  var rows = access.parcels().where("village = {village}")
  if filter.code is some(code) { rows = rows.where("reading_of(code) = reading_of({code})") }
  tx.page<Parcel>(rows, "id", paging.page())
}

fn add_parcel(supervisor: Supervisor, edit tx: Tx, village: Int, new: Survey) -> Created<Added> {
  _ = find_village(edit tx, village)
  Created(row.required(tx.execute_one<Added>("""
    insert into {access.writable_parcels(supervisor)} (village, code, size)
    values ({village}, {new.code}, {new.size}) returning id
    """)))
}

fn correct_parcel(supervisor: Supervisor, edit tx: Tx, id: ParcelId, new: Survey) {
  parcels = access.writable_parcels(supervisor)
  tx.must_change("update {parcels} set code = {new.code}, size = {new.size} where id = {id}")
}

fn remove_parcel(supervisor: Supervisor, edit tx: Tx, id: ParcelId) {
  tx.must_change("delete from {access.writable_parcels(supervisor)} where id = {id}")
}

// ## Households

pub data Household is Json, Row { id: HouseholdId, village: Int, code: Text, name: Text }

pub fn find_household(edit tx: Tx, id: HouseholdId) -> Household {
  error.found(tx.find<Household>(access.households(), id))
}

fn list_households(
  _: AnyUser,
  edit tx: Tx,
  village: Int,
  filter: Filter,
  paging: Paging,
) -> Page<Household> {
  _ = find_village(edit tx, village)
  var rows = access.households().where("village = {village}")
  if filter.code is some(code) { rows = rows.where("reading_of(code) = reading_of({code})") }
  tx.page<Household>(rows, "id", paging.page())
}

fn add_household(user: AnyUser, edit tx: Tx, village: Int, new: Labels) -> Created<Added> {
  _ = find_village(edit tx, village)
  Created(row.required(tx.execute_one<Added>("""
    insert into {access.writable_households(user)} (village, code, name)
    values ({village}, {new.code}, {new.name}) returning id
    """)))
}

fn correct_household(user: AnyUser, edit tx: Tx, id: HouseholdId, new: Labels) {
  households = access.writable_households(user)
  tx.must_change("update {households} set code = {new.code}, name = {new.name} where id = {id}")
}

fn remove_household(user: AnyUser, edit tx: Tx, id: HouseholdId) {
  tx.must_change("delete from {access.writable_households(user)} where id = {id}")
}
