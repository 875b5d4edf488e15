// Tests of the whole service.
import json
import random
import tasks
import time
import server/scenarios { Reply, TestClient, wait }
import ./model { Difference, DownMinute, Labels, Notice, Outcome, Said, Wire, World }
import ./scene { admin, signed_in, with_server }

with scenarios
with Keys, keys.KeyChecks = scene.test_keys()

// ## The server against the model

// 2027-03-01T09:00Z, in seconds. Each step of a run happens just after a whole minute.
const scene_start = 1_803_891_600
const never_ends = 2 * scene_start

fn stamp(second: Int) -> Text { time.format(Moment.from_seconds(second)) }

fn minute_of(text: Str) -> Int { (time.parse(text) else panic("a time")).seconds() / 60 }

// What `scene.add_diamond` makes.
fn diamond() -> World {
  wires = [(1, 2), (1, 3), (2, 4), (3, 4), (4, 1)].map(((upstream, downstream)) => {
    Wire { upstream, downstream, since: 0, until: never_ends }
  })

  World { cores: [1], links: wires[..4], lines: wires[4..] }
}

fn outcome_in(reply: Reply) -> Outcome {
  var outcome = Outcome {}
  for i in 0..reply.int_at("stretches.size") {
    at = "stretches.{i}"
    causes = json.decode<List<Int>>(reply.json_at("{at}.device_ids"))
    for minute in minute_of(reply.text_at("{at}.start"))..minute_of(reply.text_at("{at}.end")) {
      outcome.minutes.push(DownMinute {
        minute,
        causes,
        treatment: reply.text_at("{at}.treatment"),
      })
    }
  }

  for i in 0..reply.int_at("devices.size") {
    (device, exempt) =
      (reply.int_at("devices.{i}.device_id"), reply.int_at("devices.{i}.exempt_minutes"))
    outcome.shares[device] = reply.int_at("devices.{i}.minutes")
    if exempt > 0 { outcome.exempt_shares[device] = exempt }
  }

  outcome
}

fn send_reports(
  edit world: World,
  edit rng: random.Rng,
  probes: [TestClient],
  now: Int,
  devices: Int = 4,
) {
  var reports = List<Said>()
  for probe in 0..probes.size {
    at = now - 30 * rng.below(20)
    reports.push(Said { device: 1 + rng.below(devices), probe, at, is_down: rng.below(2) == 0 })
  }

  statuses = tasks.map(reports, said => {
    status = if said.is_down { "down" } else { "up" }
    scene.report(probes[said.probe], [(said.device, status, stamp(said.at))]).status()
  })

  expect statuses.all(status => status == 200)
  world.reports.append(reports)
}

// Declares a window, or edits or cancels an earlier one.
fn send_notice(
  edit world: World,
  edit rng: random.Rng,
  operator: TestClient,
  now: Int,
  devices: Int = 4,
) {
  start = now + 30 * (rng.below(30) - 20)
  var end = start + 30 * (1 + rng.below(60))
  times = json.object().put("start", stamp(start)).put("end", stamp(end))

  window = if rng.below(2) == 0 and rng.choice(world.notices) is some(earlier) {
    if rng.below(4) == 0 {
      end = start
      operator.delete("/windows/{earlier.window}")
    } else {
      operator.put("/windows/{earlier.window}", times.finish())
    }
  } else {
    operator.post("/windows", times.put("device_id", 1 + rng.below(devices)).finish())
  }

  (id, device) = (window.int_at("id"), window.int_at("device_id"))
  world.notices.push(Notice { window: id, device, declared: now + 1, start, end })
}

// Records a link that was in use for a while, and that the diamond doesn't have.
fn send_link(edit world: World, edit rng: random.Rng, now: Int) {
  (upstream, downstream) = [(1, 4), (2, 3), (4, 2), (3, 1)][rng.below(4)]
  since = now - 30 * rng.below(20)
  wire = Wire { upstream, downstream, since, until: since + 30 * rng.below(20) }
  is_line = downstream == 1
  id = scene.add_link(
    upstream,
    if is_line { "customer_id" } else { "device_id" },
    downstream,
    stamp(since),
  )
  expect admin().delete("/links/{id}?at={stamp(wire.until)}").status() == 200
  if is_line { world.lines.push(wire) } else { world.links.push(wire) }
}

test "the server agrees with the model" (seed: u64) {
  set_time_limit(120s)
  with_server(() => {
    var rng = random.new(seed), world = World { ..diamond(), cap: 6 }, now = scene_start
    scene.add_diamond()
    _ = admin().put("/caps/2027-03", `{"minutes":6}`)
    probes = [signed_in("pip", :probe), signed_in("pam", :probe)]
    operator = signed_in("olga", :operator)

    for _ in 0..8 {
      send_reports(edit world, edit rng, probes, now)
      send_notice(edit world, edit rng, operator, now)
      if rng.below(3) == 0 { send_link(edit world, edit rng, now) }
      wait(3m)
      now += 180

      reply = operator.get("/customers/1/downtime/2027-03")
      expected = world.outcome(1, scene_start / 60 - 10, now / 60)
      expect outcome_in(reply) == expected
      expect reply.int_at("downtime_minutes") == expected.minutes.size
      expect reply.int_at("exempt_minutes") == expected.exempt_shares.values().sum()
    }
  })
}

// ## Several customers and cores, across the end of a month

// 2027-04-01T00:00Z, in seconds.
const april = 1_806_537_600

const customers: List<Int> = [1, 2, 3]

// Two cores (1 and 5) feed the diamond, and device 6 has no path. Customer 2 has two lines, and
// customer 3 has only one, to device 6.
fn add_two_cores() -> World {
  scene.add_diamond()
  _ = (scene.add_device("second core", is_core: true), scene.add_device("island"))
  _ = (scene.add_customer("Bolt"), scene.add_customer("Cog"))

  var world = World { ..diamond(), cores: [1, 5] }
  _ = scene.add_link(5, "device_id", 3)
  world.links.push(Wire { upstream: 5, downstream: 3, since: 0, until: never_ends })
  for (upstream, downstream) in [(2, 2), (5, 2), (6, 3)] {
    _ = scene.add_link(upstream, "customer_id", downstream)
    world.lines.push(Wire { upstream, downstream, since: 0, until: never_ends })
  }

  world
}

// Ends a link or a line that has no end, or else adds it, as of some minutes before or after now.
fn rewire(edit world: World, edit rng: random.Rng, now: Int) {
  is_line = rng.below(3) == 0
  (upstream, downstream) = (1 + rng.below(6), 1 + rng.below(if is_line { 3 } else { 6 }))
  if not is_line and upstream == downstream { return }

  field = if is_line { "customer_id" } else { "device_id" }
  at = now + 30 * (rng.below(25) - 19)
  edit wires = if is_line { world.lines } else { world.links }
  for edit wire in wires {
    if wire.upstream == upstream and wire.downstream == downstream and wire.until == never_ends {
      listed = admin().get("/links?upstream_id={upstream}&{field}={downstream}")
      id = listed.int_at("items.{listed.int_at("items.size") - 1}.id")
      expect admin().delete("/links/{id}?at={stamp(at)}").status() == 200
      wire.until = at
      return
    }
  }

  _ = scene.add_link(upstream, field, downstream, stamp(at))
  wires.push(Wire { upstream, downstream, since: at, until: never_ends })
}

// Puts a device into the core or takes it out. The model only knows which are in it now.
fn reclassify(edit world: World, edit rng: random.Rng) {
  (device, is_core) = (1 + rng.below(6), rng.below(2) == 0)
  expect scene.set_core(device, is_core).status() == 200
  world.cores.retain(core => core != device)
  if is_core { world.cores.push(device) }
}

// The model isn't told, since a repeat should change nothing.
fn repeat_a_report(world: World, edit rng: random.Rng, probes: [TestClient]) {
  said = rng.choice(world.reports) else return
  status = if said.is_down { "down" } else { "up" }
  reply = scene.report(probes[said.probe], [(said.device, status, stamp(said.at))])
  expect reply.int_at("added") == 0
}

fn outcomes(world: World, from: Int, to: Int) -> List<Outcome> {
  customers.map(customer => world.outcome(customer, from / 60, to / 60))
}

fn expect_month(world: World, month: Str, from: Int, to: Int) {
  expect_outcomes(month, outcomes(world, from, to), world.cap)
}

// Compares each customer's answer, and their item in the month's list, with the model's. The month
// may have a query after it.
fn expect_outcomes(month: Str, all_expected: [Outcome], cap: Int) {
  listed = admin().get("/downtime/{month}")
  expect listed.int_at("items.size") == customers.size
  for index, customer in customers {
    reply = admin().get("/customers/{customer}/downtime/{month}")
    expected = all_expected[index]
    expect outcome_in(reply) == expected

    exempt = expected.exempt_shares.values().sum()
    totals = [
      ("customer_id", customer),
      ("downtime_minutes", expected.minutes.size),
      ("exempt_minutes", exempt),
      ("unexcused_minutes", expected.minutes.size - exempt),
      ("cap_minutes", cap),
    ]

    for (field, total) in totals {
      expect reply.int_at(field) == total and listed.int_at("items.{index}.{field}") == total
    }

    expect listed.json_at("items.{index}.devices") == reply.json_at("devices")
  }
}

test "the server agrees with the model on every customer, in two months" (seed: u64) {
  set_time_limit(120s)
  with_server(() => {
    var rng = random.new(seed), world = add_two_cores()
    (march_cap, april_cap) = (rng.below(4), rng.below(8))
    for (month, cap) in [("2027-03", march_cap), ("2027-04", april_cap)] {
      expect admin().put("/caps/{month}", json.object().put("minutes", cap).finish()).status()
        == 200
    }

    probes = ["pip", "pam", "pat"].map(name => signed_in(name, :probe))
    operator = signed_in("olga", :operator)

    began = april - 12 * 60
    scene.skip_time(Duration.from_seconds(began - scene_start))

    var now = began
    for _ in 0..8 {
      for _ in 0..2 {
        send_reports(edit world, edit rng, probes, now, devices: 6)
        send_notice(edit world, edit rng, operator, now, devices: 6)
        rewire(edit world, edit rng, now)
      }

      repeat_a_report(world, edit rng, probes)
      if rng.below(2) == 0 { reclassify(edit world, edit rng) }
      wait(3m)
      now += 180

      expect_month(World { ..world, cap: march_cap }, "2027-03", began - 600, min(now, april))
      expect_month(World { ..world, cap: april_cap }, "2027-04", april, now)
    }
  })
}

// ## A month that's closed and corrected

fn march_changes(version: Int) -> List<Difference> {
  page = admin().get("/months/2027-03/changes?version={version}")
  List.filled_by(page.int_at("items.size"), i => {
    minutes = page.int_at("items.{i}.downtime_minutes")
    exempt = page.int_at("items.{i}.exempt_minutes")
    expect page.int_at("items.{i}.unexcused_minutes") == minutes - exempt

    devices = List.filled_by(page.int_at("items.{i}.devices.size"), d => {
      at = "items.{i}.devices.{d}"
      (
        page.int_at("{at}.device_id"),
        page.int_at("{at}.minutes"),
        page.int_at("{at}.exempt_minutes"),
      )
    })

    Difference { customer: page.int_at("items.{i}.customer_id"), minutes, exempt, devices }
  })
}

// There are few names to choose from, so that they clash and come back.
fn send_rename(edit names: List<Text>, edit rng: random.Rng, list: Str) {
  (id, name) = (1 + rng.below(names.size), "name {rng.below(6)}")
  status = if model.rename(edit names, id, name) { 200 } else { 409 }
  expect scene.rename("{list}/{id}", name).status() == status
}

// Compares the names in a list of downtime or of changes with those that each customer should see.
fn expect_names(path: Str, seen: [Labels]) {
  page = admin().get(path)
  for i in 0..page.int_at("items.size") {
    index = page.int_at("items.{i}.customer_id") - 1
    expect page.text_at("items.{i}.name") == seen[index].customers[index]
    for d in 0..page.int_at("items.{i}.devices.size") {
      at = "items.{i}.devices.{d}"
      expect page.text_at("{at}.name") == seen[index].devices[page.int_at("{at}.device_id") - 1]
    }
  }
}

test "every version, and its changes, agree with the model" (seed: u64) {
  set_time_limit(120s)
  with_server(() => {
    var rng = random.new(seed), world = add_two_cores()
    world.cap = rng.below(6)
    _ = admin().put("/caps/2027-03", json.object().put("minutes", world.cap).finish())
    probes = ["pip", "pam"].map(name => signed_in(name, :probe))
    operator = signed_in("olga", :operator)

    // Windows are declared ten minutes before the month ends, and all else is recorded late.
    scene.skip_time(Duration.from_seconds(april - 600 - scene_start))
    for _ in 0..6 {
      send_notice(edit world, edit rng, operator, april - 600, devices: 6)
    }

    wait(10m)

    // Before version 1, nobody has any downtime.
    var issued: List<List<Outcome>> = [customers.map(_ => Outcome {})]
    var labels = Labels {
      devices: ["core", "north", "south", "edge", "second core", "island"],
      customers: ["Acme", "Bolt", "Cog"],
    }

    // The names that each customer sees in each version.
    var issued_labels: List<List<Labels>> = [customers.map(_ => labels)]
    for round in 0..5 {
      for _ in 0..2 {
        send_reports(edit world, edit rng, probes, april, devices: 6)
      }

      rewire(edit world, edit rng, april - 180)
      if rng.below(2) == 0 { reclassify(edit world, edit rng) }
      for _ in 0..2 { send_rename(edit labels.devices, edit rng, "/devices") }
      send_rename(edit labels.customers, edit rng, "/customers")

      live = outcomes(world, april - 900, april)
      latest = issued[issued.size - 1]
      if round > 0 {
        expect march_changes(0) == model.differences(latest, live)
        expect_names("/months/2027-03/changes", customers.map(_ => labels))
      }

      named: List<Int> = if round == 0 { [] } else { customers.filter(_ => rng.below(3) == 0) }
      next = customers.map(id => if named.is_empty() or named.has(id) {
        live[id - 1]
      } else {
        latest[id - 1]
      })

      changed = model.differences(latest, next).size
      reply = if round == 0 { scene.close("2027-03") } else { scene.correct(named, "2027-03") }
      if round > 0 and changed == 0 {
        expect scene.refusal(reply) == (409, "no_change")
      } else {
        expect reply.int_at("version") == issued.size
          and reply.int_at("changed_customers") == changed
        issued.push(next)

        had = issued_labels[issued_labels.size - 1]
        issued_labels.push(customers.map(id => {
          if named.is_empty() or named.has(id) { labels } else { had[id - 1] }
        }))
      }
    }

    expect_outcomes("2027-03", issued[issued.size - 1], world.cap)
    expect_outcomes("2027-03?version=0", outcomes(world, april - 900, april), world.cap)
    expect_names("/downtime/2027-03?version=0", customers.map(_ => labels))
    for version in 1..issued.size {
      expect_outcomes("2027-03?version={version}", issued[version], world.cap)
      expect march_changes(version) == model.differences(issued[version - 1], issued[version])
      for path in ["/downtime/2027-03", "/months/2027-03/changes"] {
        expect_names("{path}?version={version}", issued_labels[version])
      }
    }
  })
}
