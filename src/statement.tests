const period = Span { start: 0, end: 1000 }
const no_windows = Schedule {}

test "touching spans with the same causes are one stretch" {
  var statement = Statement(period, no_windows, 60)
  statement.add(Span { start: 10, end: 20 }, [1])
  statement.add(Span { start: 20, end: 25 }, [1])
  statement.add(Span { start: 25, end: 35 }, [1, 2])
  statement.add(Span { start: 36, end: 38 }, [1, 2])

  expect statement.stretches.map(stretch => (stretch.span.start, stretch.span.end))
    == [(10, 25), (25, 35), (36, 38)]
  expect statement.downtime == 27 and statement.shares == Map.of_pairs([(1, 21), (2, 6)])
}

type Length = Int where 1 <= it <= 100
type CauseCount = Int where 1 <= it <= 7

test "simultaneous failures get equal shares, to within a minute" (
  start: Length,
  length: Length,
  count: CauseCount,
) {
  causes = List.filled_by(count, i => 10 + i)
  var statement = Statement(period, no_windows, 60)
  statement.add(Span { start, end: start + length }, causes)
  for cause in causes {
    expect length / count <= (statement.shares.get(cause) else 0) <= length.ceil_div(count)
  }
}

fn treatments(statement: Statement) -> List<(Int, Int, Treatment)> {
  statement.stretches.map(stretch => (stretch.span.start, stretch.span.end, stretch.treatment))
}

test "the earliest planned minutes are exempt, up to the cap" {
  schedule = Schedule {
    by_device: Map.of_pairs([(1, [Span { start: 0, end: 500 }, Span { start: 0, end: 400 }])]),
  }

  var statement = Statement(period, schedule, 60)
  statement.add(Span { start: 0, end: 40 }, [1])
  statement.add(Span { start: 40, end: 50 }, [1, 2])
  statement.add(Span { start: 100, end: 150 }, [1])

  expect treatments(statement)
    == [(0, 40, :exempt), (40, 50, :unplanned), (100, 120, :exempt), (120, 150, :over_cap)]
  expect statement.exempt_shares == Map.of_pairs([(1, 60)])
}
