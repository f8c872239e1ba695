// The server that a scene runs, with its database and its accounts.
import json
import sql
import server/db
import server/scenarios { TestClient, as_user }
import server/test_db
import ../access { Role }
import ../database
import ../main { admin_token }

// ## The server

pub fn with_server(scene: fn()) { with_saved_rows([], scene) }

// A build is named for the first migration that it lacks, and is the number of those that it has.
pub const before_admin_has_no_stored_token = 16
pub const before_add_run_endpoint_ph = 27
pub const before_refuse_earlier_builds = 29
pub const this_build = database.Migrations.steps.size

// Starts the server on a database that has these rows. If an earlier build made it, that's an
// upgrade.
pub fn with_saved_rows(rows: [Sql], made_by: Int = this_build, scene: fn()) {
  test_db.run(main.main, database.Migrations.steps[..made_by], inserts: rows, scene)
}

// Sends a statement straight to the database, as another program could.
pub fn execute(statement: sql.Statement) {
  with db.Pool = db.new_pool(), db.Db = test_db.of_scene() {
    db.transaction(tx => tx.execute(statement))
  }
}

// For a test's set-up, where nothing should be refused.
pub fn execute_all(statements: [sql.Statement]) {
  for statement in statements {
    execute(statement) catch e { panic("the set-up's rows fit: {e}") }
  }
}

// ## Callers

pub fn with_token(name: Str, token: Str) -> TestClient {
  as_user(name).with_header("authorization", "Bearer {token}")
}

pub fn admin() -> TestClient { with_token("admin", admin_token) }

pub fn add_account(name: Str, role: Role = :analyst) -> TestClient {
  body = json.object().text("name", name).text("role", role.name).finish()
  id = admin().post("/accounts", body).int_at("id")
  with_token(name, admin().post("/accounts/{id}/token", "").text_at("token"))
}

pub fn with_key(client: TestClient, key: Str) -> TestClient {
  client.with_header("idempotency-key", key)
}
