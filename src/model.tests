// A slow, plain version of the rules in README.md, which looks at each minute by itself. It calls
// nothing of the program's. Times are in seconds, so minute m begins at 60 * m.

pub data Said { device: Int, probe: Int, at: Int, is_down: Bool }

fn first_minute_of(report: Said) -> Int { (report.at + 59) / 60 }

// The reports may be in any order.
pub fn is_down(reports: [Said], device: Int, minute: Int) -> Bool {
  heard = reports.filter(report => {
    is_canceled = reports.has(Said { ..report, is_down: not report.is_down })
    report.device == device and report.at <= 60 * minute and not is_canceled
  })

  latest = heard.filter(report => {
    not heard.any(other => other.probe == report.probe and other.at > report.at)
  })

  // The verdict is that of the last minute in which a report began to count.
  counted_in = heard.map(first_minute_of).max() else return false
  votes = latest.filter(report => 60 * counted_in - report.at < 600)
  probes_down = Set.of(votes.filter(vote => vote.is_down).map(vote => vote.probe))
  probes_up = Set.of(votes.filter(vote => not vote.is_down).map(vote => vote.probe))
  probes_down.size >= probes_up.size
}

// A link that's in use from the second `since` until the second `until`.
pub data Wire { upstream: Int, downstream: Int, since: Int, until: Int }

fn Wire.is_in_use(self, minute: Int) -> Bool { @since <= 60 * minute < @until }

// One version of a window. A canceled one ends when it starts.
pub data Notice { window: Int, device: Int, declared: Int, start: Int, end: Int }

pub data World {
  cores: List<Int>,
  links: List<Wire> = [],
  lines: List<Wire> = [],  // Each of these leads to a customer.
  reports: List<Said> = [],
  notices: List<Notice> = [],  // in the order that they were given
  cap: Int = 0,
}

// Every path without a loop that leads from the core to the start of `tail`, followed by the rest.
fn World.paths(self, tail: List<Int>, minute: Int) -> List<List<Int>> {
  var paths = List<List<Int>>()
  if @cores.has(tail[0]) { paths.push(tail) }
  for link in @links {
    if link.is_in_use(minute) and link.downstream == tail[0] and not tail.has(link.upstream) {
      paths.append(@paths([link.upstream] + tail, minute))
    }
  }

  paths
}

fn World.is_down(self, device: Int, minute: Int) -> Bool { is_down(@reports, device, minute) }

fn World.has_surviving_path(self, device: Int, minute: Int) -> Bool {
  @paths([device], minute)
    .any(path => path.all(step => step == device or not @is_down(step, minute)))
}

pub fn World.causes(self, customer: Int, minute: Int) -> List<Int> {
  lines = @lines.filter(line => line.downstream == customer and line.is_in_use(minute))
  devices = Set.of(lines.map(line => line.upstream)).keys().sorted()
  paths = devices.flat_map(device => @paths([device], minute))
  if paths.is_empty() {
    return if devices.all(device => @is_down(device, minute)) { devices } else { [] }
  }

  if paths.any(path => path.all(step => not @is_down(step, minute))) { return [] }

  // On each path, the last device whose downtime is its own.
  own = paths.map(path => {
    path.last_where(step => @is_down(step, minute) and @has_surviving_path(step, minute))
      else panic("the first failure on a path is its own")
  })

  Set.of(own).keys().sorted()
}

fn World.is_under_maintenance(self, device: Int, minute: Int) -> Bool {
  var in_force = Map<Int, Notice>()
  for notice in @notices {
    if notice.device == device and notice.declared <= 60 * minute {
      in_force[notice.window] = notice
    }
  }

  in_force.any((_, notice) => notice.start <= 60 * minute < notice.end)
}

pub data DownMinute { minute: Int, causes: List<Int>, treatment: Text }

pub data Outcome {
  minutes: List<DownMinute> = [],
  shares: Map<Int, Int> = Map(),
  exempt_shares: Map<Int, Int> = Map(),
}

// What a customer's statement should say of the minutes from `start` up to `end`.
pub fn World.outcome(self, customer: Int, start: Int, end: Int) -> Outcome {
  var outcome = Outcome {}, cap_left = @cap
  for minute in start..end {
    causes = @causes(customer, minute)
    if causes.is_empty() { continue }

    is_planned = causes.all(device => @is_under_maintenance(device, minute))
    treatment = if not is_planned {
      "unplanned"
    } else if cap_left > 0 {
      "exempt"
    } else {
      "over_cap"
    }

    // Each set of devices has its own round, from the lowest id. All of them are listed.
    charged = causes[outcome.minutes.count(earlier => earlier.causes == causes) % causes.size]
    outcome.minutes.push(DownMinute { minute, causes, treatment })
    for device in causes { _ = outcome.shares.get_or_insert(device, 0) }
    outcome.shares.increment(charged)
    if treatment == "exempt" {
      outcome.exempt_shares.increment(charged)
      cap_left -= 1
    }
  }

  outcome
}

// ## Closed months

// How a customer's statement has changed. Each device has its id, minutes and exempt minutes.
pub data Difference { customer: Int, minutes: Int, exempt: Int, devices: List<(Int, Int, Int)> }

// Each list has every customer's outcome, in order of id from 1.
pub fn differences(before: [Outcome], after: [Outcome]) -> List<Difference> {
  var found = List<Difference>()
  for i, new in after {
    was = before[i]
    if new.minutes == was.minutes { continue }

    devices = Set.of(was.shares.keys() + new.shares.keys()).keys().sorted().map(id => {
      minutes = (new.shares.get(id) else 0) - (was.shares.get(id) else 0)
      (id, minutes, (new.exempt_shares.get(id) else 0) - (was.exempt_shares.get(id) else 0))
    })

    found.push(Difference {
      customer: i + 1,
      minutes: new.minutes.size - was.minutes.size,
      exempt: new.exempt_shares.values().sum() - was.exempt_shares.values().sum(),
      devices: devices.filter(((_, minutes, exempt)) => minutes != 0 or exempt != 0),
    })
  }

  found
}

// ## Names

// What each device and customer is called at one time, in order of id from 1.
pub data Labels { devices: List<Text>, customers: List<Text> }

// Returns false, and changes nothing, if another has that name.
pub fn rename(edit names: List<Text>, id: Int, name: Str) -> Bool {
  for at, held in names {
    if held == name and at != id - 1 { return false }
  }

  names[id - 1] = name
  true
}
