import ./model

const period = Span { start: 5, end: 60 }

// Each report is a probe, a time in seconds, and whether the device was down.
fn outages_of(reports: [(Int, Int, Bool)]) -> Outages {
  var watch = Watch(period)
  for (probe_id, second, is_down) in reports.sorted_by(report => report.1) {
    watch.hear(Report { at: Moment.from_seconds(second), probe_id, is_down })
  }

  watch.finish()
}

fn down_minutes(reports: [(Int, Int, Bool)]) -> List<(Int, Int)> {
  outages_of(reports).spans.map(span => (span.start, span.end))
}

test "a report stands until there's a newer one" {
  expect down_minutes([]) == []
  expect down_minutes([(1, 600, true), (1, 3000, false)]) == [(10, 50)]
  expect down_minutes([(1, 0, true)]) == [(5, 60)]
}

test "an outage that's over before a minute begins isn't counted" {
  expect down_minutes([(1, 601, true), (1, 659, false)]) == []
  expect down_minutes([(1, 659, true), (1, 661, false)]) == [(11, 12)]
}

test "the majority decides, and a tie counts as down" {
  expect down_minutes([(1, 600, true), (2, 600, false), (3, 600, false)]) == []
  expect down_minutes([(1, 600, true), (2, 600, false)]) == [(10, 60)]
}

test "a probe's up and down of one instant cancel out, and no other reports do" {
  blip: List<(Int, Int, Bool)> = [(1, 600, true), (1, 600, false)]
  expect down_minutes(blip) == []
  expect down_minutes(blip + [(1, 600, true)]) == []
  expect down_minutes(blip + [(2, 600, true)]) == [(10, 60)]
  expect down_minutes([(1, 600, false), (1, 601, true)]) == [(11, 60)]

  // A blip doesn't replace or renew its probe's vote, or set off a count.
  expect down_minutes(blip + [(1, 300, true), (2, 720, false), (2, 900, false)]) == [(5, 15)]
  expect down_minutes(blip + [(2, 0, true), (3, 60, false)]) == [(5, 60)]
}

test "a probe that falls silent loses its vote to one that speaks ten minutes later" {
  expect down_minutes([(1, 600, true), (2, 720, false)]) == [(10, 60)]
  expect down_minutes([(1, 600, true), (2, 1140, false)]) == [(10, 60)]
  expect down_minutes([(1, 600, true), (2, 1141, false)]) == [(10, 20)]
}

type Probe = Int where 1 <= it <= 4
type HalfMinute = Int where 0 <= it <= 130

fn in_seconds(drawn: [(Probe, HalfMinute, Bool)]) -> List<(Int, Int, Bool)> {
  drawn.map(((probe, half, is_down)) => (Int(probe), 30 * half, is_down))
}

test "a device only goes down or comes up when a report begins to count" (
  drawn: List<(Probe, HalfMinute, Bool)>,
) {
  reports = in_seconds(drawn)
  outages = outages_of(reports)
  for minute in period.start + 1..period.end {
    if outages.has(minute) != outages.has(minute - 1) {
      expect reports.any(((_, at, _)) => 60 * (minute - 1) < at <= 60 * minute)
    }
  }
}

test "a watch agrees with the model" (drawn: List<(Probe, HalfMinute, Bool)>) {
  reports = in_seconds(drawn)
  said = reports.map(((probe, at, is_down)) => model.Said { device: 1, probe, at, is_down })
  outages = outages_of(reports)
  for minute in 0..70 {
    expect outages.has(minute) == (period.has(minute) and model.is_down(said, 1, minute))
  }
}
