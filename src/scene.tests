// Helpers for the tests that run the real server beside an empty database, on a simulated network
// and clock. The clock starts on 2027-03-01, just after 09:00 UTC.
import error
import json
import keys { FakeKeys }
import sql
import server/db { Schema }
import server/scenarios { Reply, TestClient, as_user }
import server/test_db
import ./access { Role }
import ./database
import ./main

const admin_token: Str = "the admin's token for tests"

// The test database accepts any client, so its password is empty.
pub fn test_keys() -> FakeKeys {
  FakeKeys.with_keys([("DATABASE_URL", "".bytes), ("ADMIN_TOKEN", admin_token.bytes)])
}

pub fn with_server(scene: fn()) { test_db.run(main.main, database.Migrations.steps, scene) }

// Time passes quickest while the server is off.
pub fn skip_time(time: Duration) {
  scenarios.kill()
  scenarios.wait(time)
  scenarios.start([])
}

// ## Reaching the database, as another server would

// Returns how many rows the statement wrote.
pub fn execute(statement: sql.Statement) -> Int {
  with db.Db = test_db.of_scene() { db.execute(statement) }
}

pub fn is_refused(statement: sql.Statement) -> Bool {
  _ = execute(statement) catch error.Error { status: 500, .. } { return true }
  false
}

// Runs the statement, and doesn't commit it or free its locks until `meanwhile` has returned.
pub fn while_uncommitted(statement: sql.Statement, meanwhile: fn()) {
  var opened = test_db.of_scene()
  opened.idle_transaction_timeout = none
  with db.Db = opened {
    db.transaction_no_retry(tx => {
      _ = tx.execute_and_count(statement)
      meanwhile()
    })
  }
}

// ## Requests

pub fn with_token(name: Str, token: Str) -> TestClient {
  as_user(name).with_header("authorization", "Bearer {token}")
}

pub fn admin() -> TestClient { with_token("admin", admin_token) }

pub fn signed_in(name: Str, role: Role) -> TestClient {
  body = json.object().put("name", name).put("role", role).finish()
  id = admin().post("/accounts", body).int_at("id")
  with_token(name, admin().post("/accounts/{id}/token", "").text_at("token"))
}

pub fn add_device(name: Str, is_core: Bool = false) -> Int {
  body = json.object().put("name", name).put("is_core", is_core).finish()
  admin().post("/devices", body).int_at("id")
}

pub fn add_customer(name: Str) -> Int {
  admin().post("/customers", json.object().put("name", name).finish()).int_at("id")
}

// The path is like "/devices/1".
pub fn rename(path: Str, name: Str) -> Reply {
  admin().patch(path, json.object().put("name", name).finish())
}

pub fn set_core(device_id: Int, is_core: Bool) -> Reply {
  admin().patch("/devices/{device_id}", json.object().put("is_core", is_core).finish())
}

pub const long_ago: Str = "2026-01-01T00:00:00Z"

// `downstream` is "device_id" or "customer_id".
pub fn add_link(upstream_id: Int, downstream: Str, id: Int, since: Str = long_ago) -> Int {
  body = json.object().put("upstream_id", upstream_id).put(downstream, id).put("since", since)
  admin().post("/links", body.finish()).int_at("id")
}

// Each report is a device, "up" or "down", and a time.
pub fn report(probe: TestClient, reports: [(Int, Str, Str)]) -> Reply {
  items = reports.map(((device_id, status, at)) => {
    json.object().put("device_id", device_id).put("status", status).put("at", at).finish()
  })

  probe.post("/reports", `{"reports":[` + items.join(",") + "]}")
}

// The core (1) feeds north (2) and south (3), which both feed the edge (4), which serves
// customer 1.
pub fn add_diamond() {
  for name in ["core", "north", "south", "edge"] { _ = add_device(name, is_core: name == "core") }
  for (upstream, device) in [(1, 2), (1, 3), (2, 4), (3, 4)] {
    _ = add_link(upstream, "device_id", device)
  }

  _ = add_link(4, "customer_id", add_customer("Acme"))
}

// These helpers take a time in UTC, like "2026-12-10T10:00", or with seconds after that.
fn utc(time: Str) -> Text {
  if time.count(":") == 1 { "{time}:00Z" } else { "{time}Z" }
}

// Sends one report, which has to be new. The status is "up" or "down".
pub fn say(probe: TestClient, device_id: Int, status: Str, at: Str) {
  expect report(probe, [(device_id, status, utc(at))]).int_at("added") == 1
}

pub fn report_outage(probe: TestClient, device_id: Int, start: Str, end: Str) {
  say(probe, device_id, "down", start)
  say(probe, device_id, "up", end)
}

fn times(start: Str, end: Str) -> json.Writer {
  json.object().put("start", utc(start)).put("end", utc(end))
}

pub fn declare(operator: TestClient, device_id: Int, start: Str, end: Str) -> Reply {
  operator.post("/windows", times(start, end).put("device_id", device_id).finish())
}

pub fn reschedule(operator: TestClient, window_id: Int, start: Str, end: Str) -> Reply {
  operator.put("/windows/{window_id}", times(start, end).finish())
}

// ## Closing months

// The core K (1) feeds X (2) and Y (3), which feed the customers A (1) and B (2). The probe that's
// passed on has reported X down from 10:00 to 11:00 on 10 December 2026.
pub fn with_december(
  then: fn(TestClient),
  devices: [Str] = ["K", "X", "Y"],
  customers: [Str] = ["A", "B"],
) {
  with_server(() => {
    core = add_device(devices[0], is_core: true)
    for at, customer in customers {
      id = add_device(devices[at + 1])
      _ = (add_link(core, "device_id", id), add_link(id, "customer_id", add_customer(customer)))
    }

    probe = signed_in("pip", :probe)
    report_outage(probe, 2, "2026-12-10T10:00", "2026-12-10T11:00")
    then(probe)
  })
}

pub fn close(month: Str = "2026-12") -> Reply { admin().post("/months/{month}/close", "") }

pub fn refusal(reply: Reply) -> (Int, Text) { (reply.status(), reply.text_at("code")) }

// A customer's downtime and the version that was read, on which both routes have to agree.
pub fn downtime(customer: Int, query: Str = "", month: Str = "2026-12") -> (Int, Int) {
  reply = admin().get("/customers/{customer}/downtime/{month}{query}")
  listed = admin().get("/downtime/{month}{query}")
  expect reply.body.starts_with(listed.json_at("items.{customer - 1}").trim_suffix("}"))
  (reply.int_at("downtime_minutes"), reply.int_at("version"))
}

// The list of spans at `path` in a reply, each as in "12-10T10:00 to 12-10T11:00".
pub fn spans(reply: Reply, path: Str) -> List<Text> {
  List.filled_by(reply.int_at("{path}.size"), i => {
    (start, end) = (reply.text_at("{path}.{i}.start"), reply.text_at("{path}.{i}.end"))
    "{start[5..16]} to {end[5..16]}"
  })
}

// Customer 1's stretches, each as in "12-10T10:00 to 12-10T11:00 exempt".
pub fn stretches(query: Str = "", month: Str = "2026-12") -> List<Text> {
  reply = admin().get("/customers/1/downtime/{month}{query}")
  texts = spans(reply, "stretches")
  List.filled_by(texts.size, i => "{texts[i]} {reply.text_at("stretches.{i}.treatment")}")
}

// A customer's downtime and each device's share of it, as in "90: K 60, X 30". Both routes have to
// agree.
pub fn charges(customer: Int, query: Str = "") -> Text {
  reply = admin().get("/customers/{customer}/downtime/2026-12{query}")
  shares = List.filled_by(reply.int_at("devices.size"), i => {
    "{reply.text_at("devices.{i}.name")} {reply.int_at("devices.{i}.minutes")}"
  })

  "{downtime(customer, query).0}: {shares.join(", ")}".trim()
}

// A page of changes, as in "A (-40, 0, -40) X (-40, 0)". A customer has their downtime, exempt and
// unexcused minutes, and a device has its minutes and exempt minutes.
pub fn changes(query: Str = "", month: Str = "2026-12") -> List<Text> {
  page = admin().get("/months/{month}/changes{query}")
  List.filled_by(page.int_at("items.size"), i => {
    var text =
      described(page, "items.{i}", ["downtime_minutes", "exempt_minutes", "unexcused_minutes"])
    for d in 0..page.int_at("items.{i}.devices.size") {
      text += " " + described(page, "items.{i}.devices.{d}", ["minutes", "exempt_minutes"])
    }

    text
  })
}

fn described(reply: Reply, path: Str, fields: [Str]) -> Text {
  numbers = fields.map(field => "{reply.int_at("{path}.{field}")}")
  "{reply.text_at("{path}.name")} ({numbers.join(", ")})"
}

// With no `customer_ids`, it's for everyone.
pub fn correct(customer_ids: [Int] = [], month: Str = "2026-12") -> Reply {
  var body = json.object().put("reason", "late reports")
  if not customer_ids.is_empty() { body = body.put("customer_ids", customer_ids) }
  admin().post("/months/{month}/corrections", body.finish())
}
