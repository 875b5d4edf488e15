// Each revision is when it was declared, and its plan's start and end, all in seconds.
fn excused(revisions: [(Int, (Int, Int)?)]) -> List<(Minute, Minute)> {
  spans = excused_spans(revisions.map(((declared, times)) => {
    plan = times.map(((start, end)) => Plan {
      start: Moment.from_seconds(start),
      end: Moment.from_seconds(end),
    })

    Revision { declared_at: Moment.from_seconds(declared), plan }
  }))

  spans.map(span => (span.start, span.end))
}

test "a window excuses only minutes that begin after it was declared" {
  expect excused([]) == []
  expect excused([(0, (600, 1200))]) == [(10, 20)]
  expect excused([(900, (600, 1200))]) == [(15, 20)]
  expect excused([(901, (600, 1200))]) == [(16, 20)]
  expect excused([(1200, (600, 1200))]) == []
}

test "an edit changes only what's still to come" {
  expect excused([(0, (600, 1200)), (300, (0, 1200))]) == [(5, 20)]
  expect excused([(0, (600, 1200)), (1500, (0, 1800))]) == [(10, 20), (25, 30)]
  expect excused([(0, (600, 1200)), (900, (600, 660))]) == [(10, 15)]
  expect excused([(0, (600, 1200)), (900, none)]) == [(10, 15)]
  expect excused([(0, (600, 1200)), (300, none)]) == []
}

test "the later of two revisions wins, even if the clock stood still or went back" {
  expect excused([(60, (600, 1200)), (60, (900, 960))]) == [(15, 16)]
  expect excused([(60, (600, 1200)), (0, (900, 960))]) == [(15, 16)]
}
