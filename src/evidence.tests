import keys
import random
import time
import server/scenarios { TestClient }
import ./scene { admin, report, signed_in, with_server }

with scenarios
with Keys, keys.KeyChecks = scene.test_keys()

// Adds a core device, and a customer with the same id whom it serves.
fn add_site(name: Str) -> Int {
  device = scene.add_device(name, is_core: true)
  _ = scene.add_link(device, "customer_id", scene.add_customer(name))
  device
}

fn add_probes(count: Int) -> List<TestClient> {
  List.filled_by(count, i => signed_in("probe {i}", :probe))
}

fn minutes_down_in_february(customer: Int) -> Int {
  admin().get("/customers/{customer}/downtime/2027-02").int_at("downtime_minutes")
}

const february = 28 * 24 * 60

test "a month begins with the last verdict before it, however old" {
  with_server(() => {
    probes = add_probes(2)

    // Each is when one probe said "down", when the other said "up", and February's downtime.
    cases: List<(Str, Str, Int)> = [
      ("1970-01-01T00:00:00Z", "1970-01-01T00:00:00Z", february),
      ("2026-06-01T10:00:01Z", "2026-06-01T10:00:59Z", february),  // a tie in the newest minute
      ("2026-06-01T10:00:00Z", "2026-06-01T10:00:01Z", february),
      ("2026-06-01T10:00:00Z", "2026-06-01T10:09:00Z", february),
      ("2026-06-01T10:00:00Z", "2026-06-01T10:09:01Z", 0),
      ("2027-01-31T23:50:00Z", "2027-02-01T00:00:00Z", 0),
      ("2027-01-31T23:50:00.001Z", "2027-02-01T00:00:00Z", february),
      ("2027-01-01T00:00:00Z", "2027-02-01T00:00:00.001Z", 1),
      ("2027-02-28T23:59:00Z", "2027-02-01T00:00:00Z", 1),
      ("2027-02-28T23:59:00.001Z", "2027-02-01T00:00:00Z", 0),
    ]

    for index, (down_at, up_at, expected) in cases {
      site = add_site("site {index}")
      expect report(probes[0], [(site, "down", down_at)]).status() == 200
      expect report(probes[1], [(site, "up", up_at)]).status() == 200
      expect minutes_down_in_february(site) == expected
    }
  })
}

// One device is down by a tie and the other is up by one vote, so any vote that's lost shows.
test "no vote is lost when a read ends among the reports of one instant" {
  with_server(() => {
    probes = add_probes(5)
    (tied, outvoted) = (add_site("tied"), add_site("outvoted"))
    for index, probe in probes {
      status = if index < 2 { "down" } else { "up" }
      devices: List<Int> = if index < 4 { [tied, outvoted] } else { [outvoted] }
      _ = report(probe, devices.map(device => (device, status, "2027-02-28T23:00:00Z")))
    }

    // Earlier reports fill the first read, until it has room for none of those.
    for room in reverse 0..=5 {
      _ = scene.execute("""
        insert into report (device_id, at, is_down, probe_id)
        select device.id, timestamptz '2027-02-02T00:00:00Z' + n * interval '1s', false, 2
        from device, generate_series(1, {reports_per_read - room}::bigint) as n
        on conflict do nothing
        """)
      expect [tied, outvoted].map(minutes_down_in_february) == [60, 0]
    }
  })
}

test "a blip cancels out when a read ends between its two reports" {
  with_server(() => {
    (probes, site) = (add_probes(1), add_site("site"))
    _ = report(probes[0], ["up", "down"].map(status => (site, status, "2027-02-28T23:00:00Z")))
    _ = scene.execute("""
      insert into report (device_id, at, is_down, probe_id)
      select {site}, timestamptz '2027-02-02T00:00:00Z' + n * interval '1s', false, 2
      from generate_series(1, {reports_per_read - 1}::bigint) as n
      """)

    expect minutes_down_in_february(site) == 0
  })
}

test "reports that are a microsecond apart don't cancel out" {
  with_server(() => {
    (probes, site) = (add_probes(1), add_site("site"))
    (up_at, down_at) = ("2027-01-10T10:00:05.000001Z", "2027-01-10T10:00:05.000002Z")
    _ = report(probes[0], [(site, "up", up_at), (site, "down", down_at)])
    expect minutes_down_in_february(site) == february

    // This is the same instant as `down_at`, however it's written.
    _ = report(probes[0], [(site, "up", "2027-01-10T12:00:05.000002+02:00")])
    expect minutes_down_in_february(site) == 0
  })
}

// 2027-02-01T00:00Z, in seconds.
const february_start = 1_801_440_000

// Two sites get the same reports, from around the start of a month. One of them also gets blips,
// which are a probe's "up" and "down" of one instant, and gets everything in any order.
test "blips change no answer, wherever they fall among the other reports" (seed: u64) {
  set_time_limit(120s)
  with_server(() => {
    var rng = random.new(seed), plain = List<(Int, Text, Text)>(), blips = List<(Int, Text, Text)>()
    probes = add_probes(3)
    for second in february_start - 1800..february_start + 900 by 150 {
      at = time.format(Moment.from_seconds(second))
      for probe in 0..probes.size {
        match rng.below(12) {
          0 => plain.push((probe, "up", at))
          1 => plain.push((probe, "down", at))
          2 | 3 => blips.extend([(probe, "up", at), (probe, "down", at)])
          else => {}
        }
      }
    }

    var noisy = plain + blips
    rng.shuffle(edit noisy)
    for name, sent in Map.of_pairs([("plain", plain), ("noisy", noisy)]) {
      site = add_site(name)
      for (probe, status, at) in sent {
        expect report(probes[probe], [(site, status, at)]).int_at("added") == 1
      }
    }

    for month in ["2027-01", "2027-02"] {
      answers = [1, 2].map(site => admin().get("/customers/{site}/downtime/{month}"))
      stretches = answers.map(answer => answer.json_at("stretches"))
      expect stretches[1] == stretches[0].replace("[1]", "[2]")
    }
  })
}
