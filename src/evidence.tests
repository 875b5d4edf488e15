import keys
import server/scenarios { TestClient }
import server/test_db
import ./scene { admin, report, signed_in, with_server }

with scenarios
with Keys, keys.KeyChecks = scene.test_keys()

// Adds a core device, and a customer with the same id whom it serves.
fn add_site(name: Str) -> Int {
  device = scene.add_device(name, is_core: true)
  _ = scene.add_link(device, "customer_id", scene.add_customer(name))
  device
}

fn add_probes(count: Int) -> List<TestClient> {
  List.filled_by(count, i => signed_in("probe {i}", :probe))
}

fn minutes_down_in_february(customer: Int) -> Int {
  admin().get("/customers/{customer}/downtime/2027-02").int_at("downtime_minutes")
}

const february = 28 * 24 * 60

test "a month begins with the last verdict before it, however old" {
  with_server(() => {
    probes = add_probes(2)

    // Each is when one probe said "down", when the other said "up", and February's downtime.
    cases: List<(Str, Str, Int)> = [
      ("1970-01-01T00:00:00Z", "1970-01-01T00:00:00Z", february),
      ("2026-06-01T10:00:01Z", "2026-06-01T10:00:59Z", february),  // a tie in the newest minute
      ("2026-06-01T10:00:00Z", "2026-06-01T10:00:01Z", february),
      ("2026-06-01T10:00:00Z", "2026-06-01T10:09:00Z", february),
      ("2026-06-01T10:00:00Z", "2026-06-01T10:09:01Z", 0),
      ("2027-01-31T23:50:00Z", "2027-02-01T00:00:00Z", 0),
      ("2027-01-31T23:50:00.001Z", "2027-02-01T00:00:00Z", february),
      ("2027-01-01T00:00:00Z", "2027-02-01T00:00:00.001Z", 1),
      ("2027-02-28T23:59:00Z", "2027-02-01T00:00:00Z", 1),
      ("2027-02-28T23:59:00.001Z", "2027-02-01T00:00:00Z", 0),
    ]

    for index, (down_at, up_at, expected) in cases {
      site = add_site("site {index}")
      expect report(probes[0], [(site, "down", down_at)]).status() == 200
      expect report(probes[1], [(site, "up", up_at)]).status() == 200
      expect minutes_down_in_february(site) == expected
    }
  })
}

// One device is down by a tie and the other is up by one vote, so any vote that's lost shows.
test "no vote is lost when a read ends among the reports of one instant" {
  with_server(() => {
    probes = add_probes(5)
    (tied, outvoted) = (add_site("tied"), add_site("outvoted"))
    for index, probe in probes {
      status = if index < 2 { "down" } else { "up" }
      devices: List<Int> = if index < 4 { [tied, outvoted] } else { [outvoted] }
      _ = report(probe, devices.map(device => (device, status, "2027-02-28T23:00:00Z")))
    }

    // Earlier reports fill the first read, until it has room for none of those.
    with db.Pool = db.new_pool(), db.Db = test_db.of_scene() {
      for room in reverse 0..=5 {
        _ = db.execute("""
          insert into report (device_id, at, is_down, probe_id)
          select device.id, timestamptz '2027-02-02T00:00:00Z' + n * interval '1s', false, 2
          from device, generate_series(1, {reports_per_read - room}::bigint) as n
          on conflict do nothing
          """)
        expect [tied, outvoted].map(minutes_down_in_february) == [60, 0]
      }
    }
  })
}
