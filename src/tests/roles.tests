// Who may call each route.
import sql
import server/access_test { Customer }
import server/request_search
import server/scenarios { TestClient, anonymous }
import server/test_db
import server/two_worlds
import ../main { with_database, with_server }
import ./helpers {
  Rank, SentEvent, add_account, admin, configure, event_in, restore, routes, stages_up_to,
  stored_rows, stricter_stages, upload, with_regions, with_token, withdraw,
}

with main

// ## Examples

test "only a known token may list the regions" {
  with_server(() => {
    expect admin().get("/regions").int_at("items.size") == 0
    expect anonymous().get("/regions").status() == 401
    expect with_token("eve", "a guess").get("/regions").status() == 401
  })
}

test "only admins manage accounts" {
  with_server(() => {
    for role in ["auditor", "engineer"] {
      client = add_account(role, role)
      expect client.get("/regions").status() == 200
      expect client.get("/accounts").status() == 403
      expect client.post("/accounts", `{"name":"eve","role":"admin"}`).status() == 403
      expect client.post("/accounts/2/token", "").status() == 403
      expect client.delete("/accounts/2/token").status() == 403
    }

    expect add_account("ada", "admin").get("/accounts").int_at("items.size") == 4
    expect admin().post("/accounts", `{"name":"ada","role":"auditor"}`).status() == 409
  })
}

test "each route works for its roles, and refuses everyone else without changing anything" {
  rank = each(Rank.all)
  with_regions(() => {
    _ = upload(SentEvent {})
    _ = add_account("spare", "auditor")
    revoked = add_account("revoked", "admin")
    expect admin().delete("/accounts/3/token").status() == 204

    clients: List<TestClient> = if rank is :stranger {
      [anonymous(), with_token("eve", "a guess at the admin's token"), revoked]
    } else {
      [add_account("ada", rank.name)]
    }

    for client in clients {
      for route in routes() {
        before = stored_rows()
        status = client.call(route.method, route.path, route.body).status()
        if Int(rank) >= Int(route.least) {
          expect status == route.status
        } else {
          expect status == if rank is :stranger { 401 } else { 403 }
          expect stored_rows() == before
        }
      }
    }
  })
}

test "a stranger can't tell whether an event or a region exists" {
  set_time_limit(2m)
  two_worlds.run(with_server, worlds => {
    _ = worlds.secretly(owner: admin(), outsiders: [anonymous()], () => {
      _ = configure("north", stages_up_to(3))
      upload(SentEvent {})
    })

    worlds.also_get([
      "/regions/north", "/regions/north/changes", "/regions/north/withdrawals",
      "/report?region=north", "/events?region=north",
    ])
  })
}

// ## Any route, even one that's added later

// The next two tests find the routes themselves, so they cover any that's added later. They repeat
// the set-up's requests, which would replace a token that it had made, so these two are there
// first.
fn with_staff(scene: fn()) {
  accounts: Sql = """
    insert into account (name, role, token_hash) values
      ('eli', 'engineer', sha256('a token for the engineer')),
      ('ann', 'auditor', sha256('a token for the auditor'))
    """
  with_database(rows: [accounts], scene)
}

fn set_up(name: Str) -> Customer {
  engineer = with_token("eli", "a token for the engineer")
  auditor = with_token("ann", "a token for the auditor")
  leaver = add_account(name, "admin")
  leaver_id = admin().get("/accounts").int_at("items.size")
  expect admin().delete("/accounts/{leaver_id}/token").status() == 204
  expect configure(name, stages_up_to(3)).status() == 200
  expect upload(SentEvent { region: name }, engineer).status() == 201

  mistake = upload(event_in(name, 30), engineer).int_at("id")
  expect withdraw(mistake).status() == 204 and restore(mistake).status() == 200
  expect withdraw(mistake).status() == 204

  // It has a region of its own, since a second scheme would close PUT /regions/:name.
  expect configure("{name}-dated", stages_up_to(3), reason: "New").status() == 200
  expect upload(SentEvent { region: "{name}-dated" }, engineer).status() == 201
  expect configure("{name}-dated", stricter_stages(), from: "2027-01-01", reason: "Reset").status()
    == 200

  Customer {
    people: [admin(), engineer, auditor],
    refused: [
      (auditor, "POST PUT PATCH DELETE /*"),
      (engineer, "PUT PATCH DELETE /*"),
      (engineer, "POST /* except /events"),
      (auditor, "/accounts/*"),
      (engineer, "/accounts/*"),
      (leaver, "/* except /healthz"),
    ],
    never_changes: [
      ([auditor, engineer], "select * from stage"),
      ([auditor, engineer], "select * from scheme_change"),
      ([auditor, engineer], "select * from withdrawal"),
      ([auditor, engineer], "select withdrawn_event::text from withdrawn_event"),
      ([auditor, engineer], "select account::text from account"),
      ([auditor], "select event::text from event"),
      ([auditor], "select * from grade"),
    ],
  }
}

test "no route lets a role do more than it may" {
  set_time_limit(5m)
  access_test.run(with_staff, set_up, [:shared("/*")], read_rows: test_db.rows)
}

test "no request breaks a rule or gets a 500" (seed: request_search.Seed) {
  set_time_limit(5m)
  request_search.run(with_staff, seed, set_up, requests: 150)
}
