import random
import tasks
import ./model { DownMinute, Notice, Said, Wire, World }

const period = Span { start: 2, end: 30 }

fn span_of(wire: Wire) -> Span { Span { start: wire.since / 60, end: wire.until / 60 } }

fn outages_of(world: World, device: Device) -> Outages {
  var watch = health.Watch(period)
  for said in world.reports.sorted_by(said => said.at) {
    if said.device != device { continue }
    at = Moment.from_seconds(said.at)
    watch.hear(health.Report { at, probe_id: said.probe, is_down: said.is_down })
  }

  watch.finish()
}

// Each device has one window.
fn schedule_of(world: World) -> Schedule {
  var schedule = Schedule {}
  for device, notices in world.notices.group_by(notice => notice.device) {
    schedule.by_device[device] = maintenance.excused_spans(notices.map(notice => {
      (start, end) = (Moment.from_seconds(notice.start), Moment.from_seconds(notice.end))
      plan = if start < end { maintenance.Plan { start, end } } else { none }
      maintenance.Revision { declared_at: Moment.from_seconds(notice.declared), plan }
    }))
  }

  schedule
}

fn history_of(world: World) -> History {
  History {
    period,
    cores: world.cores,
    links: world.links.map(wire => {
      DatedLink {
        link: Link { upstream: wire.upstream, downstream: wire.downstream },
        span: span_of(wire),
      }
    }),
    lines: world.lines.map(wire => Line {
      customer: wire.downstream,
      device: wire.upstream,
      span: span_of(wire),
    }),
    outages: Map.of(world.reports, said => (said.device, outages_of(world, said.device))),
    schedule: schedule_of(world),
    cap: world.cap,
  }
}

fn wire(upstream: Int, downstream: Int, since: Minute = 0, until: Minute = 99) -> Wire {
  Wire { upstream, downstream, since: 60 * since, until: 60 * until }
}

fn outage(device: Int, start: Minute, end: Minute) -> List<Said> {
  [
    Said { device, probe: 1, at: 60 * start, is_down: true },
    Said { device, probe: 1, at: 60 * end, is_down: false },
  ]
}

fn stretches_of(world: World) -> List<(Int, Int, List<Int>)> {
  statements = history_of(world).statements([0])
  statements[0].stretches.map(stretch => (stretch.span.start, stretch.span.end, stretch.causes))
}

test "blame moves upstream only while both paths are lost" {
  world = World {
    cores: [1],
    links: [wire(1, 2), wire(1, 3), wire(2, 4), wire(3, 4)],
    lines: [wire(4, 0)],
    reports: outage(4, 0, 20) + outage(2, 5, 15) + outage(3, 10, 40),
  }

  expect stretches_of(world) == [(2, 10, [4]), (10, 15, [2, 3]), (15, 20, [4])]
}

test "a new path only helps from when it was added" {
  world = World {
    cores: [1],
    links: [wire(1, 2), wire(2, 3), wire(1, 3, since: 12)],
    lines: [wire(3, 0, since: 7)],
    reports: outage(2, 5, 25),
  }

  expect stretches_of(world) == [(7, 12, [2])]
}

// A random world is seldom connected, so this adds to one that is, and that has two core devices.
fn random_world(seed: u64) -> World {
  var rng = random.new(seed)
  var world = World { cores: [1, 2], links: [wire(1, 3), wire(3, 5)], lines: [wire(5, 0)] }
  for _ in 0..rng.below(10) {
    since = rng.below(15)
    world.links.push(wire(1 + rng.below(6), 1 + rng.below(6), since, since + 1 + rng.below(40)))
  }

  for _ in 0..rng.below(4) {
    since = rng.below(15)
    world.lines.push(wire(1 + rng.below(6), rng.below(2), since, since + 1 + rng.below(40)))
  }

  for _ in 0..rng.below(25) {
    (device, probe) = (1 + rng.below(6), rng.below(3))
    world.reports.push(Said { device, probe, at: 30 * rng.below(60), is_down: rng.below(2) == 0 })
  }

  world.cap = rng.below(20)
  for _ in 0..rng.below(12) {
    (device, start) = (1 + rng.below(6), 30 * rng.below(30))
    end = start + 30 * rng.below(40)
    world.notices.push(Notice { window: device, device, declared: 30 * rng.below(40), start, end })
  }

  world
}

test "statements agree with the model" (seed: u64) {
  world = random_world(seed)
  for customer, statement in history_of(world).statements([0, 1]) {
    var down = List<DownMinute>()
    for stretch in statement.stretches {
      for minute in stretch.span.start..stretch.span.end {
        down.push(DownMinute { minute, causes: stretch.causes, treatment: stretch.treatment.name })
      }
    }

    expected = world.outcome(customer, period.start, period.end)
    expect down == expected.minutes
    expect statement.shares().downtime == expected.shares
      and statement.shares().exempt == expected.exempt_shares
  }
}

// ## Large networks

type Shape = rings | grid | fan | one_way_grid | one_way_chain
type Trouble = failures | planned_work | failures_in_a_blackout

const device_count = 2000
const month = Span { start: 0, end: 30_000 }

// Devices 0 and 1 are the core, and every other device is upstream of the last.
fn links_of(shape: Shape) -> List<DatedLink> {
  last = device_count - 1
  var pairs = List<(Device, Device)>()
  for device in 0..device_count {
    match shape {
      // Rings of ten hang between neighbors on a backbone of twenty.
      :rings => if device < 20 {
        pairs.push((device, (device + 1) % 20))
      } else {
        if device % 10 == 0 { pairs.push((device / 10 % 20, device)) }
        pairs.push((device, if device % 10 == 9 { (device / 10 + 1) % 20 } else { device + 1 }))
      }
      :grid | :one_way_grid => {
        if device % 40 > 0 { pairs.push((device - 1, device)) }
        if device >= 40 { pairs.push((device - 40, device)) }
      }
      :fan => if 1 < device < last { pairs.extend([(0, device), (1, device), (device, last)]) }
      :one_way_chain => if device < last { pairs.push((device, max(device + 1, 2))) }
    }
  }

  if shape is :rings | :grid { pairs += pairs.map(((a, b)) => (b, a)) }
  pairs.map(((upstream, downstream)) => {
    DatedLink { link: Link { upstream, downstream }, span: month }
  })
}

fn down_in(spans: [Span]) -> Outages {
  var watch = health.Watch(month)
  for span in spans {
    for (minute, is_down) in [(span.start, true), (span.end, false)] {
      watch.hear(health.Report { at: minutes.start_of(minute), probe_id: 1, is_down })
    }
  }

  watch.finish()
}

// The cores are down in `blackout`. In every second minute, one other device has the trouble.
fn troubled_history(shape: Shape, trouble: Trouble, blackout: Span) -> History {
  var rng = random.new(1), troubled = Map<Device, List<Span>>()
  for start in month.start..month.end by 2 {
    troubled.get_or_insert(2 + rng.below(device_count - 3), []).push(Span { start, end: start + 1 })
  }

  var history = History {
    period: month,
    cores: [0, 1],
    links: links_of(shape),
    lines: [Line { customer: 0, device: device_count - 1, span: month }],
    outages: Map.of([0, 1], core => (core, down_in([blackout]))),
    schedule: Schedule {},
    cap: 0,
  }

  if trouble == :planned_work {
    history.schedule.by_device = troubled

    // There's nothing to work out unless something is down.
    history.outages[2] = down_in([month])
  } else {
    for device, spans in troubled { history.outages[device] = down_in(spans) }
  }

  history
}

test "trouble elsewhere in a large network doesn't hold up a customer's statement" {
  trouble = each(Trouble.all)
  blackout = Span { start: 100, end: if trouble == :failures_in_a_blackout { 29_900 } else { 110 } }

  // In these shapes, there's a way round each device that has the trouble.
  shape: Shape = each(:rings, :grid, :fan)
  history = troubled_history(shape, trouble, blackout)

  stretches = tasks.isolated(limits: tasks.Limits { cpu: :total(1s) }, () => {
    history.statements([0])[0].stretches
  })

  expect stretches == [statement.Stretch { span: blackout, causes: [0, 1], treatment: :unplanned }]
}

type Loss = flapping_cores | long_blackout | no_core

test "customers who are cut off together don't each need a search of the network" {
  // In these shapes, the network is in one piece while it's cut off.
  shape: Shape = each(:rings, :grid, :one_way_grid, :one_way_chain)
  loss = each(Loss.all)
  flaps = List.filled_by(200, i => Span { start: 100 + 10 * i, end: 105 + 10 * i })
  blackouts: List<Span> = match loss {
    :flapping_cores => flaps
    :long_blackout => [Span { start: 0, end: 3000 }]
    :no_core => []
  }

  // Customer 0's own device keeps failing too, so each of those minutes has to be looked at.
  customers = List.filled_by(300, customer => customer)
  var outages = Map.of([0, 1], core => (core, down_in(blackouts)))
  outages[device_count - 1] = down_in(flaps)
  history = History {
    period: month,
    cores: if loss == :no_core { [] } else { [0, 1] },
    links: links_of(shape),
    lines: customers.map(customer => {
      Line { customer, device: device_count - 1 - customer, span: month }
    }),
    outages,
    schedule: Schedule {},
    cap: 0,
  }

  downtimes = tasks.isolated(limits: tasks.Limits { cpu: :total(2s) }, () => {
    history.statements(customers).map(statement => statement.downtime)
  })

  expect downtimes[0] == if loss == :long_blackout { 3000 } else { 1000 }
  expect downtimes[1..].all(downtime => downtime == blackouts.sum(span => span.size()))
}
