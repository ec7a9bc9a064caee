// Users and their tokens.
import tasks
import server/scenarios { anonymous }
import server/two_worlds
import /src/examples { owning }
import /src/main { with_server }
import ./helpers {
  add_household, add_parcel, add_user, add_village, admin, rule_on, stamp_of, with_token,
}

with main

test "only supervisors manage users, and a token ends when it's replaced or withdrawn" {
  with_server(() => {
    (eve, sam) = (add_user("eve", "enumerator"), add_user("sam", "supervisor"))
    expect eve.get("/users").status() == 403
    expect eve.post("/users", `{"name":"eve","role":"supervisor"}`).status() == 403
    expect eve.post("/users/3/token", "").status() == 403
    expect eve.delete("/users/3/token").status() == 403

    expect sam.post("/users/2/token", "").status() == 201
    expect eve.get("/users").status() == 401
    expect admin().delete("/users/3/token").status() == 204
    expect sam.get("/users").status() == 401
    expect admin().get("/users").json_at("items.2") == `{"id":3,"name":"sam","role":"supervisor"}`
  })
}

test "the admin's token can't be changed by a request" {
  with_server(() => {
    expect admin().post("/users/1/token", "").status() == 409
    expect admin().delete("/users/1/token").status() == 409
  })
}

test "no reply to anyone else depends on a user's token" {
  set_time_limit(5m)
  two_worlds.run(with_server, worlds => {
    (eve, sam) = (add_user("eve", "enumerator"), add_user("sam", "supervisor"))
    _ = worlds.secretly(
      owner: add_user("tom", "supervisor"),
      outsiders: [eve, sam, anonymous()],
      () => admin().post("/users/4/token", ""),
    )

    // A ruling needs a stamp, which the library can't guess.
    village = add_village("east")
    (field, ann) = (add_parcel(village, "1", 10), add_household(village, "ann"))
    for client in [eve, sam, anonymous()] {
      _ = rule_on(field, stamp_of(field), [owning([(ann, 10)])], client)
    }
  })
}

test "a token isn't kept for a retry, which gets a new one" {
  with_server(() => {
    _ = add_user("eve", "enumerator")
    retrying = admin().with_header("idempotency-key", "eve's token")
    tokens = List.filled_by(2, _ => retrying.post("/users/2/token", "").text_at("token"))
    expect tokens.map(token => with_token("eve", token).get("/villages").status()) == [401, 200]
  })
}

// ## Changes that race

test "a supervisor can't outlast a withdrawal by replacing its own token" {
  set_time_limit(5m)
  with_server(() => {
    sam = add_user("sam", "supervisor")
    replies = simulate(only: [], () => tasks.map_index(2, at => {
      if at == 0 { admin().delete("/users/2/token") } else { sam.post("/users/2/token", "") }
    }))

    expect replies[0].status() == 204 and sam.get("/users").status() == 401
    if replies[1].status() != 401 {
      expect with_token("sam", replies[1].text_at("token")).get("/users").status() == 401
    }
  })
}

// Sam is user 2 and Tom is user 3, and both are supervisors.
type Colleague = Int where 2 <= it <= 3
data TokenCall { by: Colleague, target: Colleague, is_withdrawal: Bool }

// Which tokens work if the calls are made one after the other: Sam's, Tom's, and any that each call
// issues.
fn working_after(calls: [TokenCall], order: [Size]) -> List<Bool> {
  var owners: List<Int?> = [2, 3, none, none]
  for at in order {
    call = calls[at]
    if owners[call.by - 2] is none { continue }
    owners = owners.map(owner => if owner == call.target { none } else { owner })
    if not call.is_withdrawal { owners[2 + at] = call.target }
  }

  owners.map(owner => owner is not none)
}

test "two changes to tokens at once leave the tokens that one after the other would" {
  set_time_limit(5m)
  calls = [
    TokenCall { by: 3, target: 2, is_withdrawal: each(true, false) },
    TokenCall { by: 2, target: each(2, 3), is_withdrawal: each(true, false) },
  ]

  with_server(() => {
    clients = [add_user("sam", "supervisor"), add_user("tom", "supervisor")]
    replies = simulate(only: [], () => tasks.map_index(2, at => {
      (client, path) = (clients[calls[at].by - 2], "/users/{calls[at].target}/token")
      if calls[at].is_withdrawal { client.delete(path) } else { client.post(path, "") }
    }))

    var working = clients.map(client => client.get("/users").status() == 200)
    for at, reply in replies {
      expect reply.status() == 401
        or reply.status() == if calls[at].is_withdrawal { 204 } else { 201 }
      working.push(
        reply.status() == 201
          and with_token("new", reply.text_at("token")).get("/users").status() == 200
      )
    }

    expect working == working_after(calls, [0, 1]) or working == working_after(calls, [1, 0])
  })
}
