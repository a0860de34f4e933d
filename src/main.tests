// These tests run the real server beside an empty database, on a simulated network and clock.
import json
import keys { FakeKeys }
import server/db { Schema }
import server/scenarios { TestClient, anonymous, as_user }
import server/test_db

with scenarios

const admin_token: Str = "the admin's token for tests"

// The test database accepts any client, so its password is empty.
with Keys, KeyChecks =
  FakeKeys.with_keys([("DATABASE_URL", "".bytes), ("ADMIN_TOKEN", admin_token.bytes)])

fn with_server(scene: fn()) { test_db.run(main, database.Migrations.steps, scene) }

fn with_token(name: Str, token: Str) -> TestClient {
  as_user(name).with_header("authorization", "Bearer {token}")
}

fn admin() -> TestClient { with_token("admin", admin_token) }

fn add_account(name: Str, role: Str) -> TestClient {
  body = json.object().text("name", name).text("role", role).finish()
  id = admin().post("/accounts", body).int_at("id")
  with_token(name, admin().post("/accounts/{id}/token", "").text_at("token"))
}

test "only a known token may list the regions" {
  with_server(() => {
    expect admin().get("/regions").int_at("items.size") == 0
    expect anonymous().get("/regions").status() == 401
    expect with_token("eve", "a guess").get("/regions").status() == 401
  })
}

test "only admins manage accounts" {
  with_server(() => {
    for role in ["auditor", "engineer"] {
      client = add_account(role, role)
      expect client.get("/regions").status() == 200
      expect client.get("/accounts").status() == 403
      expect client.post("/accounts", `{"name":"eve","role":"admin"}`).status() == 403
      expect client.post("/accounts/2/token", "").status() == 403
      expect client.delete("/accounts/2/token").status() == 403
    }

    expect add_account("ada", "admin").get("/accounts").int_at("items.size") == 4
    expect admin().post("/accounts", `{"name":"ada","role":"auditor"}`).status() == 409
  })
}

test "a token ends when it's replaced or revoked" {
  with_server(() => {
    first = add_account("ann", "auditor")
    second = with_token("ann", admin().post("/accounts/2/token", "").text_at("token"))
    expect first.get("/regions").status() == 401 and second.get("/regions").status() == 200
    expect admin().delete("/accounts/2/token").status() == 204
    expect second.get("/regions").status() == 401

    expect admin().delete("/accounts/3/token").status() == 404
    expect admin().delete("/accounts/1/token").status() == 409
    expect admin().post("/accounts/1/token", "").status() == 409
  })
}
