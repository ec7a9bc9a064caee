// These tests run the real server beside an empty database, on a simulated network and clock.
import json
import keys { FakeKeys }
import server/db { Schema }
import server/scenarios { Reply, TestClient, anonymous, as_user }
import server/test_db

with scenarios

const admin_token: Str = "the admin's token for tests"

// The test database accepts any client, so its password is empty.
with Keys, KeyChecks =
  FakeKeys.with_keys([("DATABASE_URL", "".bytes), ("ADMIN_TOKEN", admin_token.bytes)])

fn with_server(scene: fn()) { test_db.run(main, database.Migrations.steps, scene) }

fn with_token(name: Str, token: Str) -> TestClient {
  as_user(name).with_header("authorization", "Bearer {token}")
}

fn admin() -> TestClient { with_token("admin", admin_token) }

// ## Users

fn add_user(name: Str, role: Str) -> TestClient {
  id = admin()
    .post("/users", json.object().put("name", name).put("role", role).finish())
    .int_at("id")
  with_token(name, admin().post("/users/{id}/token", "").text_at("token"))
}

test "only supervisors manage users, and a token ends when it's replaced or withdrawn" {
  with_server(() => {
    (eve, sam) = (add_user("eve", "enumerator"), add_user("sam", "supervisor"))
    expect eve.get("/users").status() == 403
    expect eve.post("/users", `{"name":"eve","role":"supervisor"}`).status() == 403
    expect eve.post("/users/3/token", "").status() == 403
    expect eve.delete("/users/3/token").status() == 403

    expect sam.post("/users/2/token", "").status() == 201
    expect eve.get("/users").status() == 401
    expect admin().delete("/users/3/token").status() == 204
    expect sam.get("/users").status() == 401
    expect admin().get("/users").json_at("items.2") == `{"id":3,"name":"sam","role":"supervisor"}`
  })
}

test "the admin's token can't be changed by a request" {
  with_server(() => {
    expect admin().post("/users/1/token", "").status() == 409
    expect admin().delete("/users/1/token").status() == 409
  })
}

// ## The register

fn named(code: Str) -> Text { json.object().put("code", code).put("name", code).finish() }

test "a village is registered once, by a supervisor" {
  with_server(() => {
    expect anonymous().post("/villages", named("V1")).status() == 401
    expect admin().post("/villages", named("V1")).status() == 201
    expect admin().post("/villages", named("v1")).text_at("code") == "code_taken"
    expect admin().post("/villages", named("V1 ")).status() == 400
  })
}
