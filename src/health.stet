// When a device was down, going by what its probes reported.
//
// Each probe's latest report is a vote for ten minutes. The majority decides, and a tie counts as
// down. Votes are only counted in a minute in which a report begins to count, and that verdict
// stands until the next such minute. A device that was never reported is up. If a probe says both
// "up" and "down" of one instant, the two cancel out.
import sql { Row }
import ./minutes { Minute, Span, is_among, is_from }

part proofs/health

const vote_minutes = 10

pub data Report is Row { at: Moment, probe_id: Int, is_down: Bool }

// ## The rules
// These are the terms in which the claims are stated. `reports` may be in any order.

// The first minute that the report counts for.
pub spec fn Report.minute(self) -> Int { @at.micros().ceil_div(60_000_000) }

pub spec fn Report.opposite(self) -> Report { Report { ..self, is_down: not @is_down } }

pub spec fn uncanceled(reports: [Report]) -> [Report] {
  opaque

  claim every report: Report {
    result.has(report) == (reports.has(report) and not reports.has(report.opposite()))
  }

  reports.filter(report => not reports.has(report.opposite()))
}

// Whether `report` had a vote in the last count up to `minute`. Each report sets off a count.
pub spec fn is_vote(reports: [Report], report: Report, minute: Int) -> Bool {
  reports.has(report) and report.minute() <= minute and every other in reports {
    is_replaced = other.probe_id == report.probe_id and other.at > report.at
    has_expired = other.minute() >= report.minute() + 10
    if other.minute() <= minute { not is_replaced and not has_expired }
  }
}

pub spec data Ballot { votes: List<Report> }

// Whether `votes` has each of the minute's votes, once.
pub spec fn is_ballot(reports: [Report], votes: [Report], minute: Int) -> Bool {
  votes.all_distinct(vote => vote)
    and every report: Report { votes.has(report) == is_vote(reports, report, minute) }
}

pub spec fn says_down(votes: [Report]) -> Bool {
  votes.size > 0 and votes.count(vote => vote.is_down) >= votes.count(vote => not vote.is_down)
}

pub spec fn is_voted_down(reports: [Report], minute: Int) -> Bool {
  opaque
  any ballot: Ballot {
    is_ballot(reports, ballot.votes, minute) and says_down(ballot.votes)
  }
}

pub spec fn is_down(reports: [Report], minute: Int) -> Bool {
  is_voted_down(uncanceled(reports), minute)
}

// The same reports give the same answer, in any order, and however often each is listed.
pub proof fn only_the_set_matters(a: [Report], b: [Report], minute: Minute) {
  require every report: Report { a.has(report) == b.has(report) }
  claim is_down(a, minute) == is_down(b, minute)

  same_reports_agree(uncanceled(a), uncanceled(b), minute)
}

// If a probe says both "up" and "down" of one instant, it's as if it had said neither.
pub proof fn both_is_neither(
  both: [Report],
  neither: [Report],
  at: Moment,
  probe_id: Int,
  minute: Minute,
) {
  require every report: Report {
    if report.at == at and report.probe_id == probe_id {
      both.has(report) and not neither.has(report)
    } else {
      both.has(report) == neither.has(report)
    }
  }

  claim is_down(both, minute) == is_down(neither, minute)

  same_reports_agree(uncanceled(both), uncanceled(neither), minute)
}

// A verdict stands until a report begins to count, even across the end of a month.
pub proof fn silence_changes_nothing(reports: [Report], minute: Int) {
  require every report in uncanceled(reports) { report.minute() != minute }
  claim is_down(reports, minute) == is_down(reports, minute - 1)
}

// A device is never down unless a probe has said so, by then.
pub proof fn down_was_reported(reports: [Report], minute: Minute) {
  require is_down(reports, minute)
  claim any report in uncanceled(reports) { report.is_down and is_from(minute, report.at) }
}

// ## Counting the votes

// Returns the time to read reports from, given that of the last uncanceled one before a period, or
// else the period's start. How the period begins depends on that report, and on any that still had
// a vote.
pub fn first_to_read(latest: Moment) -> Moment { latest - 1m * vote_minutes }

// Reading only from there to the period's end changes none of its minutes.
pub proof fn the_rest_is_not_needed(
  all: [Report],
  kept: [Report],
  latest: Moment,
  end: Moment,
  minute: Minute,
) {
  require (any report in uncanceled(all) { report.at == latest })
    or every report in uncanceled(all) { report.at > latest }
  require every report: Report {
    kept.has(report) == (all.has(report) and first_to_read(latest) <= report.at < end)
  }

  require is_from(minute, latest), not is_from(minute, end), latest >= Moment.epoch()
  claim is_down(kept, minute) == is_down(all, minute)

  same_votes_agree(uncanceled(kept), uncanceled(all), minute)
}

// The spans in which a device was down.
pub type Outages { pub readonly spans: List<Span> = [] }
  claim every j in 0..@spans.size {
    every i in 0..j { @spans[i].end < @spans[j].start }
  }

fn Outages.add(edit self, span: Span) {
  require if @spans.last() is some(last) { last.end <= span.start }
  claim @spans.last() is some(last) and last.end == span.end
  claim every minute: Minute {
    is_among(minute, @spans) == (is_among(minute, old @spans) or span.start <= minute < span.end)
  }

  if edit @spans.last() is some(last) and last.end == span.start {
    last.end = span.end
  } else {
    @spans.push(span)
  }
}

pub fn Outages.has(self, minute: Minute) -> Bool {
  claim result == is_among(minute, @spans)

  next = @spans.partition_point(span => span.end <= minute)
  @spans.get(next) is some(span) and span.has(minute)
}

// The part of `span` before the device next goes down or comes up.
pub fn Outages.until_change(self, span: Span) -> Span {
  claim result.start == span.start and result.end <= span.end and result.is_uncut_by(@spans)

  next = @spans.partition_point(outage => outage.end <= span.start)
  span.first_piece(@spans[next..].first_items(1))
}

// Follows one device through a period. It takes reports one by one, since a month can have more of
// them than a request should hold.
pub type Watch {
  pub readonly heard: ProofOnly<List<Report>> = proof_only([]),
  newest_at: Moment? = none,
  pending: Set<Report> = Set(),  // These are of the newest instant, so they may yet be canceled.
  tally: Tally,
}
  claim every report in @heard { @newest_at is some(at) and report.at <= at }
  claim every report: Report {
    @pending.has(report) == (@heard.has(report) and report.at == @newest_at)
  }
  claim every report: Report {
    @tally.heard.has(report) == (uncanceled(@heard).has(report) and report.at != @newest_at)
  }

pub spec fn Watch.period(self) -> Span { @tally.period }

pub fn Watch.new(period: Span) -> Watch {
  claim result.period() == period and result.heard.is_empty()

  Watch { tally: Tally { period } }
}

// Reports have to come in order of time. One that doesn't panics, since the answer would depend on
// it.
pub fn Watch.hear(edit self, report: Report) {
  claim @heard == old @heard + [report] and @period() == (old self).period()

  if @newest_at is some(at) and report.at != at {
    if report.at < at { panic("reports are read in order of time") }
    @tally.add_instant(@pending)
    @pending.clear()
  }

  @newest_at = report.at
  @pending.add(report)
  @heard = proof_only(@heard + [report])
}

pub fn Watch.finish(take self) -> Outages {
  spec period = (old self).period()
  claim every minute: Minute {
    is_among(minute, result.spans)
      == (period.start <= minute < period.end and is_down(old @heard, minute))
  }

  // A device only goes down or comes up when a report begins to count.
  claim every minute in period.start + 1..period.end {
    if is_among(minute, result.spans) != is_among(minute - 1, result.spans) {
      any report in uncanceled(old @heard) { report.minute() == minute }
    }
  }

  @tally.add_instant(@pending)
  prove every minute: Minute {
    is_voted_down(@tally.heard, minute) == is_down(@heard, minute)
  } by {
    same_reports_agree(@tally.heard, uncanceled(@heard), minute)
  }

  prove every minute: Minute {
    if every report in uncanceled(@heard) { report.minute() != minute } {
      is_down(@heard, minute) == is_down(@heard, minute - 1)
    }
  } by {
    silence_changes_nothing(@heard, minute)
  }

  (take @tally).finish()
}

data Vote { report: Report, minute: Minute }

// The votes of the reports that weren't canceled, and their verdicts so far.
type Tally {
  period: Span,
  heard: ProofOnly<List<Report>> = proof_only([]),
  votes: Map<Int, Vote> = Map(),  // by probe
  newest: Vote? = none,           // The minutes before this one's have been decided.
  outages: Outages = Outages {},
}
  claim if @newest is none {
    @heard.is_empty() and @votes.is_empty() and @outages.spans.is_empty()
  }
  claim if @newest is some(newest) {
    is_newest(newest, @heard)
      and has_votes(@votes, @heard, newest.minute)
      and is_decided(@outages, @heard, @period, newest.minute)
  }

// Takes all the reports of one instant, and adds those that don't cancel out.
fn Tally.add_instant(edit self, reports: Set<Report>) {
  proved require every report in reports {
    (every other in reports { other.at == report.at })
      and every other in @heard { other.at < report.at }
  }

  claim @period == old @period
  claim every report: Report {
    is_added = reports.has(report) and not reports.has(report.opposite())
    @heard.has(report) == ((old @heard).has(report) or is_added)
  }

  for report in reports {
    invariant every done: Report {
      is_added = reports.has(done) and not _rest.has(done) and not reports.has(done.opposite())
      @heard.has(done) == ((old @heard).has(done) or is_added)
    }

    if not reports.has(Report { ..report, is_down: not report.is_down }) { @add(report) }
  }
}

fn Tally.add(edit self, report: Report) {
  proved require every other in @heard { other.at <= report.at and other != report.opposite() }
  claim @heard == old @heard + [report] and @period == old @period

  vote = Vote { report, minute: minutes.first_from(report.at) }
  if @newest is some(newest) {
    decide(edit @outages, edit @votes, @period, newest.minute, vote.minute, @heard)
  }

  proof past_is_kept(@outages, @heard, report, @period)
  @votes[report.probe_id] = vote
  @newest = vote
  @heard = proof_only(@heard + [report])
}

fn Tally.finish(take self) -> Outages {
  claim every minute: Minute {
    is_among(minute, result.spans)
      == ((old @period).start <= minute < (old @period).end and is_voted_down(old @heard, minute))
  }

  if @newest is some(newest) {
    decide(edit @outages, edit @votes, @period, newest.minute, @period.end, @heard)
  }

  take @outages
}

// Counts the votes in `newest`, the last minute that has a report. The verdict stands up to `end`.
fn decide(
  edit outages: Outages,
  edit votes: Map<Int, Vote>,
  period: Span,
  newest: Minute,
  end: Minute,
  heard: ProofOnly<List<Report>>,
) {
  proved require every report in heard { report.minute() <= newest }
  proved require any report in heard { report.minute() == newest }
  proved require has_votes(votes, heard, newest), is_decided(outages, heard, period, newest)
  claim has_votes(votes, heard, newest)
  claim is_decided(outages, heard, period, max(newest, end))

  span = Span.of(newest, end) else return
  votes.retain((_, vote) => newest < vote.minute + vote_minutes)
  prove has_votes(votes, heard, newest)

  is_outage = 2 * votes.count((_, vote) => vote.report.is_down) >= votes.size
  prove every minute in newest..end { is_voted_down(heard, minute) == is_outage } by {
    votes_decide(votes, heard, newest, minute)
  }

  if is_outage and period.overlap(span) is some(outage) { outages.add(outage) }
}
