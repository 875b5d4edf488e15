import keys
import server/scenarios { Reply, TestClient, wait }
import ./scene {
  admin, charges, declare, downtime, report, report_outage, say, signed_in, stretches, with_server,
}

with scenarios
with Keys, keys.KeyChecks = scene.test_keys()

fn with_diamond(then: fn(TestClient)) {
  with_server(() => {
    scene.add_diamond()
    then(signed_in("pip", :probe))
  })
}

fn downtime_in(month: Str) -> Reply { admin().get("/customers/1/downtime/{month}") }

test "late reports move the blame upstream, but only while both paths were lost" {
  with_diamond(probe => {
    report_outage(probe, 4, "2027-02-10T10:00", "2027-02-10T11:00")
    report_outage(probe, 2, "2027-02-10T09:00", "2027-02-10T10:50")
    expect downtime_in("2027-02").json_at("devices")
      == `[{"device_id":4,"name":"edge","minutes":60,"exempt_minutes":0}]`

    report_outage(probe, 3, "2027-02-10T10:30", "2027-02-10T12:00")
    february = downtime_in("2027-02")
    expect february.int_at("downtime_minutes") == 60 and february.int_at("stretches.size") == 3
    expect [0, 1, 2].map(i => february.int_at("devices.{i}.minutes")) == [40, 10, 10]
    expect february.text_at("stretches.1.start") == "2027-02-10T10:30:00.000Z"
    expect february.text_at("stretches.1.end") == "2027-02-10T10:50:00.000Z"
    expect february.json_at("stretches.1.device_ids") == "[2,3]"
  })
}

test "an outage is split between its months, and counted up to the present" {
  with_diamond(probe => {
    _ = report(probe, [(1, "down", "2027-01-31T23:00:00Z")])
    months = ["1970-01", "2026-12", "2027-01", "2027-02", "2027-03", "2027-04", "9999-12"]
    expect months.map(month => downtime_in(month).int_at("downtime_minutes"))
      == [0, 0, 60, 28 * 24 * 60, 9 * 60, 0, 0]
  })
}

test "votes from the end of one month count in the next" {
  with_diamond(first => {
    _ = report(first, [(4, "down", "2027-01-31T23:55:00Z")])
    second = signed_in("pam", :probe)
    for at in ["01-31T23:59", "02-01T00:04", "02-01T00:05"] {
      _ = report(second, [(4, "up", "2027-{at}:00Z")])
    }

    expect downtime_in("2027-02").int_at("downtime_minutes") == 5
  })
}

test "rewiring the network today leaves last month as it was" {
  with_diamond(probe => {
    for device in [2, 3] {
      report_outage(probe, device, "2027-02-10T10:00", "2027-02-10T11:00")
    }

    before = downtime_in("2027-02")
    expect before.int_at("downtime_minutes") == 60

    expect admin().post("/links", `{"upstream_id":1,"device_id":4}`).status() == 201
    for link in 1..=5 { expect admin().delete("/links/{link}").status() == 200 }
    expect downtime_in("2027-02").body == before.body
  })
}

test "a revoked probe's last word stands until another probe reports" {
  with_diamond(probe => {
    _ = report(probe, [(4, "down", "2027-02-28T22:00:00Z")])
    expect admin().delete("/accounts/2/token").status() == 204
    expect report(probe, [(4, "up", "2027-02-28T22:30:00Z")]).status() == 401
    expect downtime_in("2027-02").int_at("downtime_minutes") == 120

    _ = report(signed_in("pam", :probe), [(4, "up", "2027-02-28T23:00:00Z")])
    expect downtime_in("2027-02").int_at("downtime_minutes") == 60
  })
}

test "a month is listed for every customer" {
  with_diamond(probe => {
    _ = scene.add_link(2, "customer_id", scene.add_customer("Bolt"))
    _ = scene.add_customer("Not connected yet")
    report_outage(probe, 2, "2027-02-10T10:00", "2027-02-10T10:25")

    listed = admin().get("/downtime/2027-02")
    expect [0, 1, 2].map(i => listed.int_at("items.{i}.downtime_minutes")) == [0, 25, 0]
    expect listed.text_at("items.1.devices.0.name") == "north" and not listed.contains("stretches")

    next = admin().get("/downtime/2027-02?limit=1").text_at("next")
    expect admin().get("/downtime/2027-02?after={next}").text_at("items.0.name") == "Bolt"
  })
}

// Follows the list of February to its end, and returns each item as JSON.
fn listed_by(limit: Int) -> List<Text> {
  var items = List<Text>(), after = ""
  loop {
    page = admin().get("/downtime/2027-02?limit={limit}&after={after}")
    count = page.int_at("items.size")
    for i in 0..count { items.push(page.json_at("items.{i}")) }
    after = json.parse(page.body).at("next").opt_text() else return items
    expect count == limit
  }
}

test "each customer has their own figures, in whichever batch or page they're listed" {
  set_time_limit(120s)
  with_server(() => {
    probe = signed_in("pip", :probe)

    // Customer n hangs on device n alone, which is down for n minutes. No two answers are alike.
    var expected = List<Text>()
    for n in 1..=103 {
      device = scene.add_device("device {n}", is_core: true)
      _ = scene.add_link(device, "customer_id", scene.add_customer("customer {n}"))
      end = "2027-02-10T0{n / 60}:{(n % 60).zero_pad(2)}"
      report_outage(probe, device, "2027-02-10T00:00", end)

      share = json.object()
        .put("device_id", n)
        .put("name", "device {n}")
        .put("minutes", n)
        .put("exempt_minutes", 0)
      item = json.object()
        .put("customer_id", n)
        .put("name", "customer {n}")
        .put("month", "2027-02")
        .put("version", 0)
        .put("downtime_minutes", n)
        .put("exempt_minutes", 0)
        .put("unexcused_minutes", n)
        .put("cap_minutes", 240)
      expected.push(item.put("devices", [share.finish_raw()]).finish())
    }

    for limit in [100, statements_at_once - 1, statements_at_once, statements_at_once + 1] {
      expect listed_by(limit) == expected
    }

    expect scene.close("2027-02").int_at("changed_customers") == 103
    expect listed_by(100) == expected.map(item => item.replace(`"version":0`, `"version":1`))
  })
}

// The core (1) feeds one device (2), which serves customer 1. Three probes report on that device.
fn with_one_path(then: fn(TestClient, TestClient, TestClient)) {
  with_server(() => {
    core = scene.add_device("core", is_core: true)
    edge = scene.add_device("edge")
    _ = scene.add_link(core, "device_id", edge)
    _ = scene.add_link(edge, "customer_id", scene.add_customer("Acme"))
    then(signed_in("a", :probe), signed_in("b", :probe), signed_in("c", :probe))
  })
}

test "an outvoted probe doesn't begin an outage when all fall silent" {
  with_one_path((a, b, c) => {
    for probe in [a, b] { say(probe, 2, "up", "2026-12-10T10:00") }
    say(c, 2, "down", "2026-12-10T10:00:20")
    expect downtime(1).0 == 0 and stretches() == []
  })
}

test "an outvoted probe doesn't end an outage when all fall silent" {
  with_one_path((a, b, c) => {
    for probe in [a, b] { say(probe, 2, "down", "2026-12-10T10:00") }
    say(c, 2, "up", "2026-12-10T10:00:20")
    for probe in [a, b] { say(probe, 2, "up", "2026-12-10T16:00") }
    expect downtime(1).0 == 360 and stretches() == ["12-10T10:00 to 12-10T16:00 unplanned"]
  })
}

test "a tie stands until the next report, though one of its votes runs out" {
  with_one_path((a, b, _) => {
    say(a, 2, "down", "2026-12-10T10:00")
    say(b, 2, "up", "2026-12-10T10:05")
    say(b, 2, "up", "2026-12-10T10:15")
    expect downtime(1).0 == 15 and stretches() == ["12-10T10:00 to 12-10T10:15 unplanned"]
  })
}

test "a verdict stands into the next month" {
  with_one_path((a, b, c) => {
    for probe in [a, b] { say(probe, 2, "down", "2026-11-30T20:00") }
    say(c, 2, "up", "2026-11-30T20:09")
    say(a, 2, "up", "2026-12-01T01:00")
    expect downtime(1).0 == 60 and stretches() == ["12-01T00:00 to 12-01T01:00 unplanned"]
  })
}

test "a blip within one second is listed, and isn't downtime" {
  statuses = each(["down", "up"], ["up", "down"])
  with_one_path((a, _, _) => {
    for status in statuses { say(a, 2, status, "2026-12-10T10:00:05") }
    expect downtime(1).0 == 0 and stretches() == []

    listed = admin().get("/devices/2/reports")
    expect listed.int_at("items.size") == 2
    expect [0, 1].map(i => listed.text_at("items.{i}.status")) == ["up", "down"]
  })
}

test "a blip doesn't hide the report before it from the next month" {
  with_one_path((a, _, _) => {
    say(a, 2, "down", "2026-11-30T22:00")
    for status in ["up", "down"] { say(a, 2, status, "2026-11-30T23:00") }
    say(a, 2, "up", "2026-12-01T00:30")
    expect downtime(1).0 == 30 and stretches() == ["12-01T00:00 to 12-01T00:30 unplanned"]
  })
}

test "devices that fail together each night are charged alike" {
  with_server(() => {
    probe = signed_in("pip", :probe)
    (core, customer) = (scene.add_device("core", is_core: true), scene.add_customer("Acme"))
    devices = ["X", "Y"].map(name => scene.add_device(name))
    for device in devices {
      _ = (
        scene.add_link(core, "device_id", device),
        scene.add_link(device, "customer_id", customer),
      )
    }

    for day in 1..=31 {
      night = "2026-12-{day.zero_pad(2)}T02"
      for device in devices { report_outage(probe, device, "{night}:00", "{night}:01") }
      if day == 1 { expect charges(1) == "1: X 1, Y 0" }
    }

    expect charges(1) == "31: X 16, Y 15"

    // It would be Y's turn, but January has a round of its own.
    for device in devices {
      report_outage(probe, device, "2027-01-01T02:00", "2027-01-01T02:01")
    }

    expect downtime_in("2027-01").text_at("devices.0.name") == "X"
  })
}

test "a device that nothing feeds is only blamed by a customer who has no other" {
  scene.with_december(probe => {
    (x, z) = (2, scene.add_device("Z"))
    _ = scene.add_link(z, "customer_id", 1)
    for (device, name) in [(z, "C"), (x, "D"), (x, "E")] {
      _ = scene.add_link(device, "customer_id", scene.add_customer(name))
    }

    report_outage(probe, z, "2026-12-10T10:30", "2026-12-10T11:30")
    expect [1, 2, 3, 4, 5].map(id => charges(id))
      == ["60: X 60", "0:", "60: Z 60", "60: X 60", "60: X 60"]
  })
}

test "an unknown customer or month isn't found" {
  with_diamond(_ => {
    expect admin().get("/customers/2/downtime/2027-02").status() == 404
    for month in ["2027-13", "0000-01", "february"] { expect downtime_in(month).status() == 404 }
  })
}

test "no window or edit excuses the past, or takes back what it excused" {
  with_diamond(probe => {
    operator = signed_in("olga", :operator)
    _ = report(probe, [(4, "down", "2027-03-01T08:30:00Z")])
    _ = declare(operator, 4, "2027-03-01T08:00", "2027-03-01T09:10")
    wait(20m)
    before = stretches(month: "2027-03")
    expect before == [
      "03-01T08:30 to 03-01T09:01 unplanned",
      "03-01T09:01 to 03-01T09:10 exempt",
      "03-01T09:10 to 03-01T09:20 unplanned",
    ]

    _ = scene.reschedule(operator, 1, "2027-03-01T08:00", "2027-03-01T12:00")
    expect stretches(month: "2027-03") == before

    wait(10m)
    _ = operator.delete("/windows/1")
    wait(10m)
    expect stretches(month: "2027-03")[1..] == [
      "03-01T09:01 to 03-01T09:10 exempt",
      "03-01T09:10 to 03-01T09:21 unplanned",
      "03-01T09:21 to 03-01T09:31 exempt",
      "03-01T09:31 to 03-01T09:40 unplanned",
    ]
  })
}

test "a window excuses only the downtime that's blamed on its device" {
  with_diamond(probe => {
    operator = signed_in("olga", :operator)
    for device in [1, 2] {
      _ = declare(operator, device, "2027-03-01T09:05", "2027-03-01T09:15")
    }

    _ = declare(operator, 4, "2027-03-01T09:15", "2027-03-01T09:20")
    wait(30m)
    report_outage(probe, 1, "2027-03-01T09:05", "2027-03-01T09:10")
    for device in [2, 3, 4] {
      report_outage(probe, device, "2027-03-01T09:05", "2027-03-01T09:20")
    }

    expect stretches(month: "2027-03")
      == ["03-01T09:05 to 03-01T09:10 exempt", "03-01T09:10 to 03-01T09:20 unplanned"]
    march = downtime_in("2027-03")
    expect march.int_at("exempt_minutes") == 5 and march.int_at("unexcused_minutes") == 10
    expect march.json_at("devices.0")
      == `{"device_id":1,"name":"core","minutes":5,"exempt_minutes":5}`
  })
}
