// Downtime is counted in whole minutes of UTC. Each minute is as things stood at its first instant.
import time { YearMonth }

// Minutes are numbered from the start of 1970.
pub type Minute = Int

const micros_per_minute = 60_000_000

// Whether `minute` begins at or after `moment`.
pub spec fn is_from(minute: Minute, moment: Moment) -> Bool {
  moment.micros() <= minute * 60_000_000
}

// The first minute that something which happens at `moment` can affect.
pub fn first_from(moment: Moment) -> Minute {
  claim (result - 1) * 60_000_000 < moment.micros() <= result * 60_000_000

  moment.micros().ceil_div(micros_per_minute)
}

pub fn start_of(minute: Minute) -> Moment { Moment.from_seconds(minute * 60) }

// The minutes from `start` up to, but not including, `end`.
pub data Span { start: Minute, end: Minute } where start < end

pub fn Span.of(start: Minute, end: Minute) -> Span? {
  if start < end { Span { start, end } } else { none }
}

pub fn Span.size(self) -> Int { @end - @start }

pub fn Span.has(self, minute: Minute) -> Bool { @start <= minute < @end }

pub spec fn is_among(minute: Minute, spans: [Span]) -> Bool {
  any span in spans { span.start <= minute < span.end }
}

pub fn Span.overlap(self, other: Span) -> Span? {
  Span.of(max(@start, other.start), min(@end, other.end))
}

pub fn of_month(month: YearMonth) -> Span {
  Span {
    start: first_from(month.first_day().start_of_day()),
    end: first_from(month.last_day().start_of_day() + 24h),
  }
}

// The minutes of this span that are over by `now`, if there are any.
pub fn Span.elapsed(self, now: Moment) -> Span? {
  claim every minute: Minute {
    (result is some(span) and span.has(minute))
      == (@has(minute) and (minute + 1) * 60_000_000 <= now.micros())
  }

  Span.of(@start, min(@end, now.micros().floor_div(micros_per_minute)))
}

// The minutes of this span that begin at or after `since` and before `until`, if there are any.
pub fn Span.between(self, since: Moment, until: Moment?) -> Span? {
  claim every minute: Minute {
    has_ended = until is some(moment) and is_from(minute, moment)
    (result is some(span) and span.has(minute))
      == (@has(minute) and is_from(minute, since) and not has_ended)
  }

  end = if until is some(moment) { min(@end, first_from(moment)) } else { @end }
  Span.of(max(@start, first_from(since)), end)
}

// Whether this span is wholly inside or wholly outside each of `others`.
pub spec fn Span.is_uncut_by(self, others: [Span]) -> Bool {
  every other in others {
    not (@start < other.start < @end) and not (@start < other.end < @end)
  }
}

// Cuts this span wherever one of `others` begins or ends.
pub fn Span.cut_by(self, others: [Span]) -> List<Span> {
  // Each minute is in exactly one piece, and the pieces are in order.
  claim result.size > 0 and result[0].start == @start and result[result.size - 1].end == @end
  claim every i in 1..result.size { result[i - 1].end == result[i].start }
  claim every piece in result { @start <= piece.start and piece.end <= @end }

  claim every piece in result { piece.is_uncut_by(others) }

  var cuts: List<Minute> = [@start, @end]
  for at, other in others {
    invariant every done in others[..at] {
      (not @has(done.start) or cuts.has(done.start)) and (not @has(done.end) or cuts.has(done.end))
    }

    if @has(other.start) { cuts.push(other.start) }
    if @has(other.end) { cuts.push(other.end) }
  }

  cuts.sort()
  cuts.dedup()
  List.filled_by(cuts.size - 1, i => Span { start: cuts[i], end: cuts[i + 1] })
}

// The first of the pieces that `cut_by` would make.
pub fn Span.first_piece(self, others: [Span]) -> Span {
  claim result.start == @start and result.end <= @end and result.is_uncut_by(others)

  var end = @end
  for other in others {
    if @start < other.start { end = min(end, other.start) }
    if @start < other.end { end = min(end, other.end) }
  }

  Span { start: @start, end }
}
