// The routes for a household's account of its land. An account is refused only if it can't be
// understood. One that doesn't add up is still what the household said, and becomes a finding.
import error
import json { Json }
import sql { Row }
import server/db { Tx }
import server/http
import server/verbs { Verbs }
import ./access { AnyUser }
import ./land { Area, Deal, HouseholdId, ParcelId, Statement }
import ./register
import ./statements

pub fn add_routes(edit router: http.Router<access.Caller>) {
  router.query("GET /households/:household/account", show_account)

  // An estate may have thousands of tenants.
  router.with(http.Options { max_body: 1 << 20 }, group => {
    group.change("PUT /households/:household/account", enter_account)
  })
}

// The part of an account that's about one parcel.
pub data Entry is Json {
  parcel: ParcelId,
  owned: Area = 0,
  taken_in: List<Deal> = [],
  let_out: List<Deal> = [],
  idle: Area = 0,
}

data AccountRow is Row { revision: Int, entered_by: Int, entered_at: Moment }
data Account is Json { revision: Int, entered_by: Int, entered_at: Moment, parcels: List<Entry> }

fn show_account(_: AnyUser, edit tx: Tx, household: HouseholdId) -> Account {
  _ = register.find_household(edit tx, household)
  AccountRow { revision, entered_by, entered_at } = tx.one<AccountRow>(
    "select * from {access.accounts()} where household = {household}"
  ) else fail error.new(404, "that household hasn't been interviewed", code: "no_account")

  parcels = statements.by_household(edit tx, household).map(((parcel, said)) => {
    Entry {
      parcel,
      owned: said.owned,
      taken_in: said.taken_in,
      let_out: said.let_out,
      idle: said.idle,
    }
  })

  Account { revision, entered_by, entered_at, parcels }
}

// `replaces` is the revision that the enumerator last saw, or none for a first interview.
pub data NewAccount is Json { replaces: Int? = none, parcels: List<Entry> }
data Saved is Json, Row { revision: Int }

fn enter_account(user: AnyUser, edit tx: Tx, household: HouseholdId, new: NewAccount) -> Saved {
  _ = register.find_household(edit tx, household)
  check_entries(household, new.parcels)
  check_registered(edit tx, new.parcels)

  saved = next_revision(edit tx, user, household, new.replaces) else fail error.conflict(
    "`replaces` isn't the account's latest revision",
    code: "stale_revision",
  )

  statements.replace_all(edit tx, user, household, new.parcels.map(entry => {
    Entry { parcel, owned, taken_in, let_out, idle } = entry
    (parcel, Statement { household, owned, taken_in, let_out, idle })
  }))

  saved
}

// Returns none if `replaces` isn't the latest. The test and the write are one statement, so of two
// requests that replace the same revision, only one can pass.
fn next_revision(edit tx: Tx, user: AnyUser, household: HouseholdId, replaces: Int?) -> Saved? {
  accounts = access.writable_accounts(user)
  user_id = user.id.user
  last = replaces else return tx.execute_one<Saved>("""
    insert into {accounts} (household, revision, entered_by, entered_at)
    values ({household}, 1, {user_id}, now()) on conflict do nothing returning revision
    """)

  tx.execute_one<Saved>("""
    update {accounts} set revision = revision + 1, entered_by = {user_id}, entered_at = now()
    where household = {household} and revision = {last} returning revision
    """)
}

// A repeat is refused, and not added up, since it may be one thing that was typed twice.
fn check_entries(household: HouseholdId, entries: [Entry]) {
  var parcels = Set<ParcelId>()
  for Entry { parcel, taken_in, let_out, .. } in entries {
    error.check(parcels.add(parcel), "parcel {parcel} is listed twice", code: "repeated_parcel")
    check_deals(household, parcel, taken_in)
    check_deals(household, parcel, let_out)
  }
}

fn check_deals(household: HouseholdId, parcel: ParcelId, deals: [Deal]) {
  var seen = Set<(HouseholdId, land.Terms)>()
  for Deal { household: other, terms, .. } in deals {
    error.check(
      other != household,
      "in parcel {parcel}, the household deals with itself",
      code: "own_letting",
    )
    error.check(
      seen.add((other, terms)),
      "parcel {parcel} lists a {terms} with household {other} twice",
      code: "repeated_letting",
    )
  }
}

// The foreign keys would refuse these too, but couldn't say which id is wrong.
fn check_registered(edit tx: Tx, entries: [Entry]) {
  parcels = entries.map(entry => entry.parcel)
  known_parcels = Set.of(tx.all<Int>("select id from {access.parcels()} where id = any({parcels})"))
  for id in parcels {
    error.check(known_parcels.has(id), "parcel {id} isn't registered", code: "unknown_parcel")
  }

  others = entries.flat_map(entry => entry.taken_in + entry.let_out).map(deal => deal.household)
  known_others =
    Set.of(tx.all<Int>("select id from {access.households()} where id = any({others})"))
  for id in others {
    error.check(known_others.has(id), "household {id} isn't registered", code: "unknown_household")
  }
}
