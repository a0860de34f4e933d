// A token that has been revoked or replaced stops working, and can never change who has access.
import tasks
import server/db { Db }
import server/scenarios { Reply, TestClient, anonymous }
import server/test_db
import ../main { with_server }
import ./helpers {
  Route, SentEvent, add_account, admin, configure, routes, stages_up_to, stricter_stages, upload,
  while_locked, with_token,
}

with main

// ## Between requests

test "a token ends when it's replaced or revoked" {
  with_server(() => {
    first = add_account("ann", "auditor")
    second = with_token("ann", admin().post("/accounts/2/token", "").text_at("token"))
    expect first.get("/regions").status() == 401 and second.get("/regions").status() == 200
    expect admin().delete("/accounts/2/token").status() == 204
    expect second.get("/regions").status() == 401

    expect admin().delete("/accounts/3/token").status() == 404
    expect admin().delete("/accounts/1/token").status() == 409
    expect admin().post("/accounts/1/token", "").status() == 409
  })
}

test "issuing a token ignores its body, and revoking one can be repeated" {
  with_server(() => {
    _ = add_account("ann", "auditor")
    expect admin().post("/accounts/2/token", "anything").status() == 201
    for _ in 0..2 { expect admin().delete("/accounts/2/token").status() == 204 }
  })
}

// ## During a request

fn issue_token(id: Int, client: TestClient = admin()) -> TestClient {
  reply = client.post("/accounts/{id}/token", "")
  expect reply.status() == 201
  with_token("account {id}", reply.text_at("token"))
}

fn has_access(client: TestClient) -> Bool { client.get("/regions").status() == 200 }

// Sends all of a request but a final space, runs `meanwhile`, and then sends the space.
fn send_held(client: TestClient, method: Str, path: Str, body: Str, meanwhile: fn()) -> Reply {
  headers = client.headers.map(((name, value)) => "{name}: {value}\r\n").join("")
  head = "{method} {path} HTTP/1.1\r\nhost: 127.0.0.1\r\n{headers}content-length: {body.size + 1}"
  expect scenarios.write("held", "{head}\r\n\r\n{body}", 500ms)[0].end is :gave_up
  meanwhile()
  scenarios.wait(500ms)
  reply = scenarios.write("held", " ", 2s)[0]
  scenarios.close("held")
  reply
}

test "an admin can replace their own token, but not once it has been revoked or replaced" {
  with_server(() => {
    first = add_account("boss", "admin")
    second = issue_token(2, first)
    expect not has_access(first) and has_access(second)

    after_revoking = send_held(second, "POST", "/accounts/2/token", "", () => {
      expect admin().delete("/accounts/2/token").status() == 204
    })

    expect after_revoking.status() == 401
    expect after_revoking.body == second.get("/regions").body

    var replacement = anonymous()
    after_replacing =
      send_held(issue_token(2), "POST", "/accounts/2/token", "", () => replacement = issue_token(2))
    expect after_replacing.status() == 401 and has_access(replacement)
  })
}

type Ending = revoked | replaced

// Ends the token of boss, whose id is 3. Returns the accounts as they are once that's answered.
fn end_token(ending: Ending) -> List<List<Text?>> {
  match ending {
    :revoked => { expect admin().delete("/accounts/3/token").status() == 204 }
    :replaced => { _ = issue_token(3) }
  }

  stored_accounts()
}

fn stored_accounts() -> List<List<Text?>> {
  test_db.rows("select account::text from account order by id")
}

// The scene is given kim and boss, who are admins with the ids 2 and 3.
fn with_two_admins(scene: fn(TestClient, TestClient)) {
  with_server(() => scene(add_account("kim", "admin"), add_account("boss", "admin")))
}

// Each way for boss to change who has access.
fn access_changes() -> List<Route> {
  others = routes().filter(route => route.method != "GET" and route.path.starts_with("/accounts"))
  own = others.map(route => Route { ..route, path: route.path.replace("/2/", "/3/") })
  others + own.filter(route => not others.has(route))
}

test "no held request changes who has access once its token has ended, whatever its route" {
  set_time_limit(2m)
  ending = each(Ending.all)
  with_two_admins((kim, _) => {
    expect routes().size == scenarios.served_routes().size
    expect configure("north", stages_up_to(3)).status() == 200
    expect configure("south", stages_up_to(3)).status() == 200
    expect upload(SentEvent {}).status() == 201

    for route in routes() + access_changes() {
      if route.method == "GET" { continue }
      var left = stored_accounts()
      reply = send_held(
        issue_token(3),
        route.method,
        route.path,
        route.body,
        () => left = end_token(ending),
      )
      expect stored_accounts() == left and has_access(kim)
      if access_changes().has(route) { expect reply.status() == 401 }
    }
  })
}

// The server library signs a request in again if it has waited for over 3 s.
test "a change of access gets 401 once its token has ended, however long it was held" {
  (ending, route, hold) = (each(Ending.all), each(access_changes()), each(5s, 45s))
  with_two_admins((_, boss) => {
    var left = stored_accounts()
    reply = send_held(boss, route.method, route.path, route.body, () => {
      left = end_token(ending)
      scenarios.wait(hold)
    })

    expect reply.status() == 401 and stored_accounts() == left
  })
}

// Holds up writes to kim's account, and to the name eve, for 2 s.
fn hold_up_accounts() {
  with db.Pool = db.new_pool(), Db = test_db.of_scene() {
    db.transaction_no_retry(tx => {
      _ = tx.all<Int>("select id from account where name = 'kim' for update")
      _ = tx.execute_one<Int>("insert into account values (99, 'eve', 'auditor') returning id")
      _ = Timer.sleep(2s)
      tx.rollback()
    })
  }
}

test "a change of access that's held up in the database isn't saved after its token has ended" {
  (ending, route) = (each(Ending.all), each(access_changes()))
  with_two_admins((_, boss) => {
    (_, reply, left) = tasks.all(
      () => hold_up_accounts(),
      () => {
        _ = Timer.sleep(500ms)
        boss.call(route.method, route.path, route.body)
      },
      () => {
        _ = Timer.sleep(1s)
        end_token(ending)
      },
    )

    expect reply.status() == route.status and stored_accounts() == left
  })
}

test "if two admins end each other's tokens at once, just one of them is done" {
  set_time_limit(2m)
  (method, done) = each(("DELETE", 204), ("POST", 201))
  with_two_admins((kim, boss) => {
    statuses = simulate(only: [], () => tasks.map_index(2, i => {
      (if i == 0 { kim } else { boss }).call(method, "/accounts/{3 - i}/token", "").status()
    }))

    expect statuses.sorted() == [done, 401]
    expect [has_access(kim), has_access(boss)] == [statuses[0] == done, statuses[1] == done]
  })
}

test "a write that's waiting for its region is still saved if its token ends meanwhile" {
  ending = each(Ending.all)
  with_two_admins((_, boss) => {
    _ = configure("busy", stages_up_to(3))
    while_locked(() => {
      (status, _) = tasks.all(
        () => configure("busy", stricter_stages(), client: boss).status(),
        () => {
          _ = Timer.sleep(1s)
          end_token(ending)
        },
      )

      expect status == 200
    })
  })
}
