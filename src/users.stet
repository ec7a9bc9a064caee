// Supervisors add enumerators and other supervisors, and hand out their tokens.
import error
import json { Json }
import sql { Row }
import server/auth
import server/db { Page, Tx }
import server/http { Created }
import server/row
import server/verbs { Verbs }
import ./access { Role, Supervisor }
import ./api { Added, Name, Paging }

pub fn add_routes(edit router: http.Router<access.Caller>) {
  router.read("GET /users", list_users)
  router.change("POST /users", add_user)

  // A token is never stored, so a retry can't be sent the same one. It gets a new one.
  router.change("POST /users/:id/token", replace_token, key: :ignored)
  router.change("DELETE /users/:id/token", withdraw_token)
}

data User is Json, Row { id: Int, name: Text, role: Role }

fn list_users(supervisor: Supervisor, paging: Paging) -> Page<User> {
  db.page<User>(access.users(supervisor), "id", paging.page())
}

data NewUser is Json { name: Name, role: Role }

fn add_user(supervisor: Supervisor, edit tx: Tx, new: NewUser) -> Created<Added> {
  users = access.writable_users(edit tx, supervisor)
  Created(
    row.required(
      tx.execute_one<Added>(
        "insert into {users} (name, role) values ({new.name}, {new.role}) returning id"
      )
    )
  )
}

// The user's last token stops working.
fn replace_token(supervisor: Supervisor, edit tx: Tx, id: Int) -> http.Response {
  refuse_admin(id)
  users = access.writable_users(edit tx, supervisor)
  token = auth.new_token()
  tx.must_change("update {users} set token_hash = {token.hash} where id = {id}")
  http.json_with_token(201, "token", token)
}

fn withdraw_token(supervisor: Supervisor, edit tx: Tx, id: Int) {
  refuse_admin(id)
  users = access.writable_users(edit tx, supervisor)
  tx.must_change("update {users} set token_hash = null where id = {id}")
}

// Otherwise a request would seem to have ended the admin's token, which would go on working.
fn refuse_admin(id: Int) {
  if id == access.admin_id {
    fail error.conflict("the admin's token is set by ADMIN_TOKEN")
  }
}
