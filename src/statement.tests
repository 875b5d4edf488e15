const period = Span { start: 0, end: 1000 }
const no_windows = Schedule {}

test "touching spans with the same causes are one stretch" {
  var statement = Statement(period, no_windows, 60)
  statement.add(Span { start: 10, end: 20 }, [1])
  statement.add(Span { start: 20, end: 25 }, [1])
  statement.add(Span { start: 25, end: 35 }, [1, 2])
  statement.add(Span { start: 36, end: 38 }, [1, 2])

  expect statement.stretches.map(stretch => (stretch.span.start, stretch.span.end))
    == [(10, 25), (25, 35), (36, 38)]
  expect statement.downtime == 27 and statement.shares().downtime == Map.of_pairs([(1, 21), (2, 6)])
}

type Length = Int where 1 <= it <= 100
type CauseCount = Int where 1 <= it <= 7

test "simultaneous failures get equal shares, to within a minute" (
  start: Length,
  length: Length,
  count: CauseCount,
) {
  causes = List.filled_by(count, i => 10 + i)
  var statement = Statement(period, no_windows, 60)
  statement.add(Span { start, end: start + length }, causes)
  for cause in causes {
    expect length / count
      <= (statement.shares().downtime.get(cause) else 0)
      <= length.ceil_div(count)
  }
}

type Minutes = Int where 1 <= it <= 5
type Subset = Int where 1 <= it <= 7

// Each failure is a gap, a length, and which of three devices are blamed. Two are under
// maintenance.
test "devices that are blamed together are listed, and stay within a minute of each other" (
  failures: List<(Minutes, Minutes, Subset)>,
  cap: Minutes,
) {
  whole = Span { start: 0, end: 10 * failures.size + 1 }
  schedule = Schedule { by_device: Map.of([0, 1], device => (device, [whole])) }
  var statement = Statement(whole, schedule, cap), charged = Map<(Subset, Device), Int>(), end = 0
  for (gap, length, subset) in failures {
    causes = [0, 1, 2].filter(device => ((subset >> device) & 1) == 1)
    start = end + gap - 1
    end = start + length
    before = statement.shares().downtime
    statement.add(Span { start, end }, causes)

    for device in causes {
      expect statement.shares().downtime.has(device)
      added = statement.shares().downtime[device] - (before.get(device) else 0)
      charged.get_or_insert((subset, device), 0) += added
    }

    joint = causes.map(device => charged[(subset, device)])
    expect joint.all(one => joint.all(other => one <= other + 1))
  }
}

fn treatments(statement: Statement) -> List<(Int, Int, Treatment)> {
  statement.stretches.map(stretch => (stretch.span.start, stretch.span.end, stretch.treatment))
}

test "the earliest planned minutes are exempt, up to the cap" {
  schedule = Schedule {
    by_device: Map.of_pairs([(1, [Span { start: 0, end: 500 }, Span { start: 0, end: 400 }])]),
  }

  var statement = Statement(period, schedule, 60)
  statement.add(Span { start: 0, end: 40 }, [1])
  statement.add(Span { start: 40, end: 50 }, [1, 2])
  statement.add(Span { start: 100, end: 150 }, [1])

  expect treatments(statement)
    == [(0, 40, :exempt), (40, 50, :unplanned), (100, 120, :exempt), (120, 150, :over_cap)]
  expect statement.shares().exempt == Map.of_pairs([(1, 60)])
}

test "each set of devices has one round, whatever its minutes' treatment" {
  planned = Span { start: 10, end: 1000 }
  schedule = Schedule { by_device: Map.of([1, 2, 3], device => (device, [planned])) }
  var statement = Statement(period, schedule, 2)
  statement.add(Span { start: 1, end: 2 }, [1, 2])       // 1, unplanned
  statement.add(Span { start: 11, end: 12 }, [1, 2])     // 2, exempt
  statement.add(Span { start: 13, end: 15 }, [1, 2, 3])  // 1, exempt, and then 2, over the cap
  statement.add(Span { start: 15, end: 16 }, [1, 2])     // 1, over the cap

  expect statement.shares().downtime == Map.of_pairs([(1, 3), (2, 2), (3, 0)])
  expect statement.shares().exempt == Map.of_pairs([(1, 1), (2, 1)])
}
