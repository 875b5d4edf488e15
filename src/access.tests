import tasks
import server/access_test { Customer }
import server/scenarios { Reply, TestClient, anonymous, becomes_true, wait }
import server/test_db
import server/two_worlds
import ./scene { admin, signed_in, with_server }

with scenarios
with Keys, keys.KeyChecks = scene.test_keys()

const times: Str = `"start":"2027-03-02T08:00:00Z","end":"2027-03-02T09:00:00Z"`
const readers: List<Role> = [:operator, :admin]

// A request that works for each route, and the roles that may send it.
const requests: List<(Text, Text, Text, List<Role>)> = [
  ("POST", "/accounts", `{"name":"new","role":"probe"}`, [:admin]),
  ("GET", "/accounts", "", [:admin]),
  ("POST", "/accounts/4/token", "", [:admin]),
  ("DELETE", "/accounts/4/token", "", [:admin]),
  ("POST", "/devices", `{"name":"new"}`, [:admin]),
  ("PATCH", "/devices/1", `{"name":"hub"}`, [:admin]),
  ("GET", "/devices", "", readers),
  ("POST", "/customers", `{"name":"new"}`, [:admin]),
  ("PATCH", "/customers/1", `{"name":"Acme Ltd"}`, [:admin]),
  ("GET", "/customers", "", readers),
  ("POST", "/links", `{"upstream_id":1,"device_id":4}`, [:admin]),
  ("DELETE", "/links/1", "", [:admin]),
  ("GET", "/links", "", readers),
  ("PUT", "/caps/2027-03", `{"minutes":5}`, [:admin]),
  ("GET", "/caps", "", readers),
  (
    "POST",
    "/reports",
    `{"reports":[{"device_id":1,"status":"up","at":"2027-03-01T08:00:00Z"}]}`,
    [:probe],
  ),
  ("GET", "/devices/1/reports", "", readers),
  ("POST", "/windows", "\{\"device_id\":1,{times}}", [:operator]),
  ("PUT", "/windows/1", "\{{times}}", [:operator]),
  ("DELETE", "/windows/1", "", [:operator]),
  ("GET", "/windows/1", "", readers),
  ("GET", "/windows", "", readers),
  ("GET", "/customers/1/downtime/2027-03", "", readers),
  ("GET", "/downtime/2027-03", "", readers),
  ("POST", "/months/2027-02/close", "", [:admin]),
  ("GET", "/months/2027-02/versions", "", readers),
  ("GET", "/months/2027-02/changes", "", readers),
  ("POST", "/months/2027-01/corrections", `{"reason":"late"}`, [:admin]),
]

// Adds what those requests need, and returns a client for each role.
fn set_up_requests() -> List<TestClient> {
  scene.add_diamond()
  clients = [signed_in("pip", :probe), signed_in("olga", :operator), admin()]
  expect scene.close("2027-01").status() == 201
  scene.report_outage(clients[0], 4, "2027-01-10T10:00", "2027-01-10T11:00")
  clients
}

test "each route is for its own roles alone" {
  with_server(() => {
    clients = set_up_requests()
    for (method, path, body, roles) in requests {
      expect anonymous().call(method, path, body).status() == 401
      for role in Role.all {
        status = clients[Int(role)].call(method, path, body).status()
        expect if roles.has(role) { 200 <= status < 300 } else { status == 403 }
      }
    }
  })
}

// Every row of every table, apart from the library's.
fn all_rows() -> List<List<Text?>> {
  test_db.rows("""
    select query_to_xml(format('select * from %I as t order by t', tablename), true, false, '')::text
    from pg_tables
    where schemaname = 'public' and tablename <> 'acted_once' and not starts_with(tablename, 'st_')
    order by tablename
    """)
}

test "each write that's repeated under its idempotency key is done once" {
  with_server(() => {
    clients = set_up_requests()
    for index, (method, path, body, roles) in requests {
      if method == "GET" { continue }
      client = clients[Int(roles[0])].with_header("idempotency-key", "key-{index}")
      before = all_rows()
      expect client.call(method, path, body).status() < 300
      once = all_rows()
      expect once != before

      _ = client.call(method, path, body)
      expect all_rows() == once
    }
  })
}

test "each write refuses a query or a body that it doesn't read, and changes nothing" {
  with_server(() => {
    clients = set_up_requests()
    for (method, path, body, roles) in requests {
      if method == "GET" { continue }
      client = clients[Int(roles[0])]
      before = all_rows()
      for query in ["is_core=true", "until=2030-01-01T00:00:00Z", "dry_run", "limit=", "=1"] {
        expect client.call(method, "{path}?{query}", body).status() == 400
      }

      if body.is_empty() {
        for stray in [`{"at":"2030-01-01T00:00:00Z"}`, `{"at":null}`, "null", "[]", "at=1", " "] {
          expect client.call(method, path, stray).status() == 400
        }
      }

      expect all_rows() == before
      expect client.call(method, "{path}?", if body.is_empty() { `{}` } else { body }).status()
        < 300
    }
  })
}

// The last step of saving a version is its new names. That counts a try, and then waits for
// advisory lock 1.
fn add_gate() {
  _ = scene.execute("create sequence tries")
  _ = scene.execute("""
    create function gate() returns trigger language plpgsql
      as $$ begin perform nextval('tries'), pg_advisory_xact_lock(1); return null; end $$
    """)
  _ = scene.execute("create trigger gate after insert on issued_names execute function gate()")
}

fn tries() -> Text? { test_db.rows("select pg_sequence_last_value('tries')")[0][0] }

// Runs `meanwhile` after `issue` has written a version that has new names, and before it commits.
fn while_saving(issue: concurrent fn() -> Reply, meanwhile: fn()) -> Reply {
  add_gate()
  _ = scene.execute("analyze")  // Postgres then scans these small tables, which conflicts the most.
  (_, reply) = tasks.all(
    () => scene.while_uncommitted("select pg_advisory_xact_lock(1)", () => {
      expect becomes_true(10s, () => tries() is not none)
      meanwhile()
    }),
    () => {
      wait(1s)
      issue()
    },
  )

  reply
}

test "a version is saved at the first try, and no other request waits for it" {
  with_server(() => {
    clients = set_up_requests()
    expect scene.rename("/customers/1", "Acme plc").status() == 200
    has_keys = each(true, false)

    // This is account 4, whose token those requests replace and revoke.
    keyed = signed_in("ada", :admin).with_header("idempotency-key", "correction")
    corrected = while_saving(
      () => keyed.post("/months/2027-01/corrections", `{"reason":"late"}`),
      () => for index, (method, path, body, roles) in requests {
        if path.starts_with("/months") { continue }
        var client = clients[Int(roles[0])]
        if has_keys {
          client = client.with_header("idempotency-key", "key-{index}")
        }

        expect client.call(method, path, body).status() < 300
      },
    )

    expect corrected.status() == 201 and tries() == "1"
  })
}

fn set_up_team(name: Str) -> Customer {
  (probe, operator) = (signed_in("{name} probe", :probe), signed_in("{name} operator", :operator))
  device = scene.add_device(name, is_core: true)
  _ = scene.add_link(device, "customer_id", scene.add_customer(name))
  _ = scene.add_link(device, "device_id", scene.add_device("{name} edge"))
  _ = scene.declare(operator, device, "2027-03-02T08:00", "2027-03-02T09:00")
  _ = admin().put("/caps/2027-03", `{"minutes":5}`)
  scene.report_outage(probe, device, "2027-02-10T10:00", "2027-02-10T11:00")
  for path in ["/downtime/2027-02", "/customers/1/downtime/2027-02"] { _ = operator.get(path) }

  Customer {
    people: [admin(), operator, probe],
    refused: [
      (probe, "/* except /reports /healthz"),
      (operator, "POST PUT PATCH DELETE /* except /windows/*"),
    ],
  }
}

// This finds each route by itself, so it covers one that's missing from the list above.
test "a probe can only report, and an operator can only change windows" {
  set_time_limit(5m)
  access_test.run(with_server, set_up_team, [:shared("/*")])
}

test "a probe can't tell what another has reported, even by sending the same" {
  set_time_limit(120s)
  two_worlds.run(with_server, worlds => {
    (pip, pam) = (signed_in("pip", :probe), signed_in("pam", :probe))
    scene.add_diamond()
    reports = [(1, "down", "2027-02-10T10:00:00Z")]
    _ = worlds.secretly(
      owner: admin(),
      outsiders: [pip, anonymous()],
      () => scene.report(pam, reports),
    )
    expect scene.report(pip, reports).int_at("added") == 1

    // The search doesn't make up these batches, a month, or an empty body.
    _ = (scene.report(pip, []), scene.report(pip, [(1, "up", "2027-02-10T10:00:00Z")]))
    for outsider in [pip, anonymous()] {
      _ = (outsider.put("/caps/2027-03", `{"minutes":5}`), outsider.delete("/links/1"))
      _ = (outsider.delete("/accounts/3/token"), outsider.post("/accounts/3/token", ""))
      _ = (outsider.delete("/windows/1"), outsider.post("/months/2027-02/close", ""))
      _ = outsider.post("/months/2027-02/corrections", `{"reason":"late"}`)
    }
  })
}
