import server/access_test { Customer }
import server/scenarios { anonymous }
import server/test_db
import server/two_worlds
import ./every_route { requests, set_up_requests }
import ./scene { admin, signed_in, with_server }

with scenarios
with Keys, keys.KeyChecks = scene.test_keys()

test "each route is for its own roles alone" {
  with_server(() => {
    clients = set_up_requests()
    for (method, path, body, roles) in requests {
      expect anonymous().call(method, path, body).status() == 401
      for role in Role.all {
        status = clients[Int(role)].call(method, path, body).status()
        expect if roles.has(role) { 200 <= status < 300 } else { status == 403 }
      }
    }
  })
}

// Every row of every table, apart from the library's.
fn all_rows() -> List<List<Text?>> {
  test_db.rows("""
    select query_to_xml(format('select * from %I as t order by t', tablename), true, false, '')::text
    from pg_tables
    where schemaname = 'public' and tablename <> 'acted_once' and not starts_with(tablename, 'st_')
    order by tablename
    """)
}

test "each write that's repeated under its idempotency key is done once" {
  with_server(() => {
    clients = set_up_requests()
    for index, (method, path, body, roles) in requests {
      if method == "GET" { continue }
      client = clients[Int(roles[0])].with_header("idempotency-key", "key-{index}")
      before = all_rows()
      expect client.call(method, path, body).status() < 300
      once = all_rows()
      expect once != before

      _ = client.call(method, path, body)
      expect all_rows() == once
    }
  })
}

test "each write refuses a query or a body that it doesn't read, and changes nothing" {
  with_server(() => {
    clients = set_up_requests()
    for (method, path, body, roles) in requests {
      if method == "GET" { continue }
      client = clients[Int(roles[0])]
      before = all_rows()
      for query in ["is_core=true", "until=2030-01-01T00:00:00Z", "dry_run", "limit=", "=1"] {
        expect client.call(method, "{path}?{query}", body).status() == 400
      }

      if body.is_empty() {
        for stray in [`{"at":"2030-01-01T00:00:00Z"}`, `{"at":null}`, "null", "[]", "at=1", " "] {
          expect client.call(method, path, stray).status() == 400
        }
      }

      expect all_rows() == before
      expect client.call(method, "{path}?", if body.is_empty() { `{}` } else { body }).status()
        < 300
    }
  })
}

fn set_up_team(name: Str) -> Customer {
  (probe, operator) = (signed_in("{name} probe", :probe), signed_in("{name} operator", :operator))
  device = scene.add_device(name, is_core: true)
  _ = scene.add_link(device, "customer_id", scene.add_customer(name))
  _ = scene.add_link(device, "device_id", scene.add_device("{name} edge"))
  _ = scene.declare(operator, device, "2027-03-02T08:00", "2027-03-02T09:00")
  _ = admin().put("/caps/2027-03", `{"minutes":5}`)
  scene.report_outage(probe, device, "2027-02-10T10:00", "2027-02-10T11:00")
  for path in ["/downtime/2027-02", "/customers/1/downtime/2027-02"] { _ = operator.get(path) }

  Customer {
    people: [admin(), operator, probe],
    refused: [
      (probe, "/* except /reports /healthz"),
      (operator, "POST PUT PATCH DELETE /* except /windows/*"),
    ],
  }
}

// This finds each route by itself, so it covers one that's missing from every_route.tests.
test "a probe can only report, and an operator can only change windows" {
  set_time_limit(5m)
  access_test.run(with_server, set_up_team, [:shared("/*")])
}

test "a probe can't tell what another has reported, even by sending the same" {
  set_time_limit(120s)
  two_worlds.run(with_server, worlds => {
    (pip, pam) = (signed_in("pip", :probe), signed_in("pam", :probe))
    scene.add_diamond()
    reports = [(1, "down", "2027-02-10T10:00:00Z")]
    _ = worlds.secretly(
      owner: admin(),
      outsiders: [pip, anonymous()],
      () => scene.report(pam, reports),
    )
    expect scene.report(pip, reports).int_at("added") == 1

    // The search doesn't make up these batches, a month, or an empty body.
    _ = (scene.report(pip, []), scene.report(pip, [(1, "up", "2027-02-10T10:00:00Z")]))
    for outsider in [pip, anonymous()] {
      _ = (outsider.put("/caps/2027-03", `{"minutes":5}`), outsider.delete("/links/1"))
      _ = (outsider.delete("/accounts/3/token"), outsider.post("/accounts/3/token", ""))
      _ = (outsider.delete("/windows/1"), outsider.post("/months/2027-02/close", ""))
      _ = outsider.post("/months/2027-02/corrections", `{"reason":"late"}`)
    }
  })
}
