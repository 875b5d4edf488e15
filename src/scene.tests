// Helpers for the tests that run the real server beside an empty database, on a simulated network
// and clock. The clock starts on 2027-03-01, just after 09:00 UTC.
import json
import keys { FakeKeys }
import server/db { Schema }
import server/scenarios { Reply, TestClient, as_user }
import server/test_db
import ./access { Role }
import ./database
import ./main

const admin_token: Str = "the admin's token for tests"

// The test database accepts any client, so its password is empty.
pub fn test_keys() -> FakeKeys {
  FakeKeys.with_keys([("DATABASE_URL", "".bytes), ("ADMIN_TOKEN", admin_token.bytes)])
}

pub fn with_server(scene: fn()) { test_db.run(main.main, database.Migrations.steps, scene) }

pub fn with_token(name: Str, token: Str) -> TestClient {
  as_user(name).with_header("authorization", "Bearer {token}")
}

pub fn admin() -> TestClient { with_token("admin", admin_token) }

pub fn signed_in(name: Str, role: Role) -> TestClient {
  body = json.object().put("name", name).put("role", role).finish()
  id = admin().post("/accounts", body).int_at("id")
  with_token(name, admin().post("/accounts/{id}/token", "").text_at("token"))
}

pub fn add_device(name: Str, is_core: Bool = false) -> Int {
  body = json.object().put("name", name).put("is_core", is_core).finish()
  admin().post("/devices", body).int_at("id")
}

pub fn add_customer(name: Str) -> Int {
  admin().post("/customers", json.object().put("name", name).finish()).int_at("id")
}

pub const long_ago: Str = "2026-01-01T00:00:00Z"

// `downstream` is "device_id" or "customer_id".
pub fn add_link(upstream_id: Int, downstream: Str, id: Int, since: Str = long_ago) -> Int {
  body = json.object().put("upstream_id", upstream_id).put(downstream, id).put("since", since)
  admin().post("/links", body.finish()).int_at("id")
}

// Each report is a device, "up" or "down", and a time.
pub fn report(probe: TestClient, reports: [(Int, Str, Str)]) -> Reply {
  items = reports.map(((device_id, status, at)) => {
    json.object().put("device_id", device_id).put("status", status).put("at", at).finish()
  })

  probe.post("/reports", `{"reports":[` + items.join(",") + "]}")
}
