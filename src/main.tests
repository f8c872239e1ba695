// These tests run the real server beside an empty database, on a simulated network and clock.
import json
import keys { FakeKeys }
import server/db { Schema }
import server/scenarios { TestClient, anonymous, as_user }
import server/test_db

with scenarios

const admin_token: Str = "the admin's token for tests"

// The test database accepts any client, so its password is empty.
with Keys, KeyChecks =
  FakeKeys.with_keys([("DATABASE_URL", "".bytes), ("ADMIN_TOKEN", admin_token.bytes)])

fn with_server(scene: fn()) { test_db.run(main, database.Migrations.steps, scene) }

fn with_token(name: Str, token: Str) -> TestClient {
  as_user(name).with_header("authorization", "Bearer {token}")
}

fn admin() -> TestClient { with_token("admin", admin_token) }

fn add_account(name: Str, role: Role = :analyst) -> TestClient {
  body = json.object().text("name", name).text("role", role.name).finish()
  id = admin().post("/accounts", body).int_at("id")
  with_token(name, admin().post("/accounts/{id}/token", "").text_at("token"))
}

// 25 mL of acid, titrated with 0.1 M base from a 50 mL burette.
fn setup_json(sample: Str = "Flask 1") -> Text {
  `{"sample":`
    + json.quote(sample)
    + `,"analyte":"HCl","titrant":"NaOH",`
    + `"capacity_ml":50,"sample_ml":25,"titrant_molarity":0.1}`
}

fn new_run_json(setup: Str = setup_json()) -> Text { "\{\"setup\":{setup}}" }

test "only the admin hands out tokens, and a new token ends the last one" {
  with_server(() => {
    (ann, ida) = (add_account("ann"), add_account("ida", :instructor))
    expect ann.post("/runs", new_run_json()).status() == 201
    expect anonymous().post("/runs", new_run_json()).status() == 401
    for client in [ann, ida] {
      expect client.post("/accounts", `{"name":"eve","role":"instructor"}`).status() == 403
      expect client.post("/accounts/2/token", "").status() == 403
    }

    expect admin().post("/accounts/2/token", "").status() == 201
    expect ann.post("/runs", new_run_json()).status() == 401
  })
}

test "a setup that's out of range is refused" {
  with_server(() => {
    ann = add_account("ann")
    for (good, bad) in [
      (`"Flask 1"`, `""`),
      (`"capacity_ml":50`, `"capacity_ml":0`),
      (`"capacity_ml":50`, `"capacity_ml":50.005`),
      (`"sample_ml":25`, `"sample_ml":0`),
      (`0.1`, `-0.1`),
      (`0.1`, `0.1,"titrant_moles":0`),
    ] {
      expect ann.post("/runs", new_run_json(setup_json().replace(good, bad))).status() == 400
    }
  })
}
