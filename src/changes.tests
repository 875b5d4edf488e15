import keys
import server/scenarios
import ./scene { admin, changes, close, downtime, report_outage, say, with_december }

with scenarios
with Keys, keys.KeyChecks = scene.test_keys()

test "an open month has no changes, and version 1's are from no downtime" {
  with_december(_ => {
    for query in ["", "?version=0", "?version=1"] {
      expect scene.refusal(admin().get("/months/2026-12/changes{query}")) == (409, "not_closed")
    }

    expect close().status() == 201
    expect admin().get("/months/2026-12/changes?version=1").json_at("items")
      == `[{"customer_id":1,"name":"A","downtime_minutes":60,"exempt_minutes":0,"unexcused_minutes":60,`
        + `"devices":[{"device_id":2,"name":"X","minutes":60,"exempt_minutes":0}]}]`
    expect changes() == [] and changes("?version=0") == []
    for number in [2, -1] {
      expect admin().get("/months/2026-12/changes?version={number}").status() == 404
    }
  })
}

test "a late report is a change in the closed month, and counts at once in an open one" {
  with_december(probe => {
    expect close("2026-11").int_at("changed_customers") == 0
    report_outage(probe, 3, "2026-11-30T23:30", "2026-12-01T00:15")
    expect downtime(2, month: "2026-11") == (0, 1)
    expect changes(month: "2026-11") == ["B (30, 0, 30) Y (30, 0)"]
    expect downtime(2) == (15, 0)
  })
}

test "a page of changes may be empty, and still lead to more" {
  with_december(probe => {
    expect close().status() == 201
    say(probe, 3, "down", "2026-12-31T23:00")
    first = admin().get("/months/2026-12/changes?limit=1")
    expect first.int_at("items.size") == 0
    expect changes("?after={first.text_at("next")}") == ["B (60, 0, 60) Y (60, 0)"]
  })
}

test "each change is its own customer's, in whichever batch or page it's listed" {
  set_time_limit(120s)
  scene.with_server(() => {
    // Customer n hangs on device dn, which is down for n minutes if n is odd.
    (probe, core) = (scene.signed_in("pip", :probe), scene.add_device("K", is_core: true))
    for n in 1..=45 {
      device = scene.add_device("d{n}")
      _ = scene.add_link(core, "device_id", device)
      _ = scene.add_link(device, "customer_id", scene.add_customer("c{n}"))
    }

    expect close().status() == 201
    var expected = List<Text>()
    for n in 1..=45 by 2 {
      report_outage(probe, core + n, "2026-12-10T10:00", "2026-12-10T10:{n.zero_pad(2)}")
      (customer, device) = if n == 41 { ("late", "spur") } else { ("c{n}", "d{n}") }
      expected.push("{customer} ({n}, 0, {n}) {device} ({n}, 0)")
    }

    expect scene.rename("/customers/41", "late").status() == 200
    expect scene.rename("/devices/{core + 41}", "spur").status() == 200
    expect changes() == expected and scene.correct().int_at("changed_customers") == 23

    var query = "?version=2&limit=10"
    for items in expected.chunks(10) {
      expect changes(query) == items
      next = json.parse(admin().get("/months/2026-12/changes{query}").body).at("next").opt_text()
      expect (next is none) == (items.size == 3)
      query = "?version=2&limit=10&after={next else ""}"
    }
  })
}

// Each share is a device, its minutes, and how many of those are exempt.
fn shares(numbers: [(Int, Int, Int)]) -> List<Share> {
  numbers.map(((device_id, minutes, exempt_minutes)) => {
    Share { device_id, name: "device {device_id}", minutes, exempt_minutes }
  })
}

test "a change has just the devices that differ, in order of id" {
  before = Totals { cap_minutes: 9, devices: shares([(5, 8, 0), (2, 7, 1), (4, 3, 3), (6, 0, 0)]) }
  after = Totals { cap_minutes: 9, devices: shares([(3, 9, 2), (2, 7, 1), (4, 3, 0), (1, 0, 0)]) }
  expect Change.between(Customer { id: 1, name: "A" }, before, after).devices
    == shares([(3, 9, 2), (4, 0, -3), (5, -8, 0)])
}
