// One customer's downtime in a period: its stretches, and each device's share of it.
import ./blame { Device }
import ./minutes { Minute, Span }

pub data Stretch { span: Span, causes: List<Device> }

pub type Statement {
  pub readonly period: Span,
  pub readonly stretches: List<Stretch> = [],
  pub readonly shares: Map<Device, Int> = Map(),  // in minutes
}
  // No minute is counted twice, or in another period.
  claim every i in 0..@stretches.size {
    every j in 0..i { @stretches[j].span.end <= @stretches[i].span.start }
  }

  claim every stretch in @stretches {
    @period.start <= stretch.span.start and stretch.span.end <= @period.end
  }

  // The shares add up to the downtime.
  claim @shares.values().sum() == @stretches.sum(stretch => stretch.span.end - stretch.span.start)

pub fn Statement.new(period: Span) -> Statement { Statement { period } }

pub fn Statement.downtime(self) -> Int {
  claim result == @shares.values().sum()

  @stretches.sum(stretch => stretch.span.end - stretch.span.start)
}

// Counts `span` as downtime. Spans have to come in order of time.
pub fn Statement.add(edit self, span: Span, causes: [Device]) {
  require not causes.is_empty(), @period.start <= span.start, span.end <= @period.end
  require if @stretches.last() is some(last) { last.span.end <= span.start }

  claim @shares.values().sum() == (old @shares).values().sum() + span.end - span.start

  share_out(edit @shares, span, causes)
  if edit @stretches.last() is some(last)
      and last.span.end == span.start
      and last.causes == causes {
    last.span.end = span.end
  } else {
    @stretches.push(Stretch { span, causes })
  }
}

// Simultaneous failures take the minutes in turn. Whose turn it is goes by the minute's number, so
// that it doesn't depend on where a span was cut, and odd minutes don't all fall on one device.
fn share_out(edit shares: Map<Device, Int>, span: Span, causes: [Device]) {
  require not causes.is_empty()
  claim shares.values().sum() == (old shares).values().sum() + span.end - span.start

  for minute in span.start..span.end {
    shares.get_or_insert(causes[minute.floor_mod(causes.size)], 0) += 1
  }
}
