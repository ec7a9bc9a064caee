// Who is calling, and which tables they may read or write. A statement can only take a table from
// one of these functions.

import error
import json { Json }
import keys
import sql { Everyone, Row, Rows, Writable }
import server/auth
import server/db { Tx }
import server/http { SignedIn, Staff }
import server/tables

// ## Callers

// In order of rank, since the library knows a role by its number.
pub type Role = enumerator | supervisor
pub Role is Json
pub Role is Row

// `token_hash` is that of the token that came with the request. The admin's isn't stored.
pub type Caller { pub readonly user: Int, token_hash: [u8; 32]? }

pub type AnyUser = SignedIn<Caller>
pub type Supervisor = Staff<Caller>

// A migration adds this user, who is a supervisor.
pub const admin_id = 1

data TokenOwner is Row { id: Int, role: Role }

// The admin's token is a setting. Every other is stored, as its hash.
pub fn sign_in(request: http.SignInRequest, admin_token: keys.Key) -> auth.SignIn<Caller> {
  proof = auth.verify_key("ADMIN_TOKEN", request.bearer(), admin_token) catch e {
    return auth.key_unavailable(e)
  }

  if proof is not none {
    return auth.by_proof_lookup_with_id(
      proof,
      _ => :found(Caller { user: admin_id, token_hash: none }, Int(Role.supervisor)),
      caller => "{caller.user}",
    )
  }

  auth.by_hash_with_id(request.bearer(), hash => find_caller(hash), caller => "{caller.user}")
}

fn find_caller(hash: [u8; 32]) -> auth.LookupResult<Caller> {
  owner = Users.whole().find_by_token<TokenOwner>("token_hash", hash) else return :unknown
  :found(Caller { user: owner.id, token_hash: hash }, Int(owner.role))
}

// ## Tables

pub type Villages {}
Villages is tables.Shared { name = "village" }

pub fn villages() -> Rows<Villages> { Villages.rows().read_only() }
pub fn writable_villages(_: Supervisor) -> Writable<Villages, Everyone> { Villages.rows() }

pub type Parcels {}
Parcels is tables.Shared { name = "parcel" }

pub fn parcels() -> Rows<Parcels> { Parcels.rows().read_only() }
pub fn writable_parcels(_: Supervisor) -> Writable<Parcels, Everyone> { Parcels.rows() }

pub type Households {}
Households is tables.Shared { name = "household" }

pub fn households() -> Rows<Households> { Households.rows().read_only() }

// Enumerators come across households as they go, so they may register them.
pub fn writable_households(_: AnyUser) -> Writable<Households, Everyone> { Households.rows() }

// A ruling locks the households that it names, and only writable rows can be locked.
pub fn lockable_households(_: Supervisor) -> Writable<Households, Everyone> { Households.rows() }

pub type Accounts {}
Accounts is tables.Shared { name = "account" }

pub fn accounts() -> Rows<Accounts> { Accounts.rows().read_only() }
pub fn writable_accounts(_: AnyUser) -> Writable<Accounts, Everyone> { Accounts.rows() }

pub type Statements {}
Statements is tables.Shared { name = "statement" }

pub fn statements() -> Rows<Statements> { Statements.rows().read_only() }
pub fn writable_statements(_: AnyUser) -> Writable<Statements, Everyone> { Statements.rows() }

pub type Deals {}
Deals is tables.Shared { name = "deal" }

pub fn deals() -> Rows<Deals> { Deals.rows().read_only() }
pub fn writable_deals(_: AnyUser) -> Writable<Deals, Everyone> { Deals.rows() }

pub type Rulings {}
Rulings is tables.Shared { name = "ruling" }

pub fn rulings() -> Rows<Rulings> { Rulings.rows().read_only() }
pub fn writable_rulings(_: Supervisor) -> Writable<Rulings, Everyone> { Rulings.rows() }

pub type Parties {}
Parties is tables.Shared { name = "party" }

pub fn parties() -> Rows<Parties> { Parties.rows().read_only() }
pub fn writable_parties(_: Supervisor) -> Writable<Parties, Everyone> { Parties.rows() }

pub type Users {}
Users is tables.Shared { name = "census_user" }

pub fn users(_: Supervisor) -> Rows<Users> { Users.rows().read_only() }

// The supervisor's token may have ended since it was looked up. So changes to users take turns, by
// locking the admin's row, and each looks at its own token again when its turn comes.
pub fn writable_users(edit tx: Tx, supervisor: Supervisor) -> Writable<Users, Everyone> {
  _ = tx.one<Int>("select id from {Users.rows()} where id = {admin_id} for no key update")
  if supervisor.id.token_hash is some(hash)
      and tx.one<Int>("select id from {Users.rows()} where token_hash = {hash}") is none {
    fail error.new(401, "sign in to do this")
  }

  Users.rows()
}
