// Who is calling, and which tables they may read or write. A statement can only take a table from
// one of these functions.

import json { Json }
import keys
import sql { Everyone, Row, Writable }
import server/auth
import server/http { Staff }
import server/tables

// ## Callers

// In order of rank, since the library knows a role by its number.
pub type Role = enumerator | supervisor
pub Role is Json
pub Role is Row

pub type Supervisor = Staff<Text>

const admin_id: Str = "1"

// The admin is a supervisor whose token is a setting.
pub fn sign_in(request: http.SignInRequest, admin_token: keys.Key) -> auth.SignIn<Text> {
  proof = auth.verify_key("ADMIN_TOKEN", request.bearer(), admin_token) catch e {
    return auth.key_unavailable(e)
  }

  auth.by_proof_lookup(proof, _ => :found(copy admin_id, Int(Role.supervisor)))
}

// ## Tables

pub type Villages {}
Villages is tables.Shared { name = "village" }

pub fn writable_villages(_: Supervisor) -> Writable<Villages, Everyone> { Villages.rows() }
