// When a device was down, going by what its probes reported.
//
// Each probe's latest report is a vote for ten minutes. The majority decides, and a tie counts as
// down. The reports of the newest minute never expire, so when every probe falls silent, the last
// word stands. A device that was never reported is up.
import sql { Row }
import ./minutes { Minute, Span, is_among }

pub const vote_minutes = 10

pub data Report is Row { at: Moment, probe_id: Int, is_down: Bool }

// The spans in which a device was down.
pub type Outages { pub readonly spans: List<Span> = [] }
  claim every j in 0..@spans.size {
    every i in 0..j { @spans[i].end < @spans[j].start }
  }

fn Outages.add(edit self, span: Span) {
  require if @spans.last() is some(last) { last.end <= span.start }

  if edit @spans.last() is some(last) and last.end == span.start {
    last.end = span.end
  } else {
    @spans.push(span)
  }
}

pub fn Outages.has(self, minute: Minute) -> Bool {
  claim result == is_among(minute, @spans)

  next = @spans.partition_point(span => span.end <= minute)
  @spans.get(next) is some(span) and span.has(minute)
}

data Vote { minute: Minute, is_down: Bool }

// Follows one device through a period. It takes reports one by one, since a month can have more of
// them than a request should hold.
pub type Watch {
  period: Span,
  votes: Map<Int, Vote> = Map(),  // by probe
  newest: Minute? = none,         // The minutes before this one have been decided.
  outages: Outages = Outages {},
}

pub fn Watch.new(period: Span) -> Watch { Watch { period } }

// Reports have to come in order of time. If a probe says both things of one instant, "down" has to
// come last, so that it wins whichever was sent first.
pub fn Watch.hear(edit self, report: Report) {
  minute = minutes.first_from(report.at)
  if @newest is some(newest) and minute < newest { panic("reports are read in order of time") }

  @decide_until(minute)
  @votes[report.probe_id] = Vote { minute, is_down: report.is_down }
  @newest = minute
}

pub fn Watch.finish(take self) -> Outages {
  @decide_until(@period.end)
  take @outages
}

fn Watch.decide_until(edit self, end: Minute) {
  newest = @newest else return
  var minute = newest
  while minute < end {
    @votes.retain((_, vote) => vote.minute == newest or minute < vote.minute + vote_minutes)

    var next_change = end
    for _, vote in @votes {
      if vote.minute < newest { next_change = min(next_change, vote.minute + vote_minutes) }
    }

    is_down = 2 * @votes.count((_, vote) => vote.is_down) >= @votes.size
    if is_down and @period.overlap(Span { start: minute, end: next_change }) is some(span) {
      @outages.add(span)
    }

    minute = next_change
  }
}
