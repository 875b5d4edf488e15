// Why a tally that takes reports one by one finds what `is_voted_down` says of them all.
part of health

// ## What a tally keeps

spec fn is_newest(newest: Vote, heard: [Report]) -> Bool {
  newest.minute == newest.report.minute()
    and heard.has(newest.report)
    and every report in heard { report.at <= newest.report.at }
}

// Whether `votes` has only probes' latest reports, and lacks none that still counts in `newest`.
spec fn has_votes(votes: Map<Int, Vote>, heard: [Report], newest: Int) -> Bool {
  (every probe, vote in votes {
    vote.report.probe_id == probe
      and vote.minute == vote.report.minute()
      and heard.has(vote.report)
      and every other in heard {
        other.probe_id != probe or other.at < vote.report.at or other == vote.report
      }
  })
    and every report in heard {
      if newest < report.minute() + 10 { votes.has(report.probe_id) }
    }
}

spec fn is_decided(outages: Outages, heard: [Report], period: Span, end: Int) -> Bool {
  (if outages.spans.last() is some(last) { last.end <= end }) and every minute: Minute {
    is_among(minute, outages.spans)
      == (period.start <= minute < min(period.end, end) and is_voted_down(heard, minute))
  }
}

// ## Ballots

proof fn any_ballot_decides(reports: [Report], votes: [Report], minute: Int) {
  require is_ballot(reports, votes, minute)
  claim is_voted_down(reports, minute) == says_down(votes)

  prove every ballot: Ballot {
    if is_ballot(reports, ballot.votes, minute) { says_down(ballot.votes) == says_down(votes) }
  } by {
    same_votes(ballot.votes, votes)
  }
}

proof fn same_votes(a: [Report], b: [Report]) {
  require a.all_distinct(vote => vote), b.all_distinct(vote => vote)
  require every report: Report { a.has(report) == b.has(report) }
  claim says_down(a) == says_down(b)

  prove is_permutation(a, b)
}

proof fn votes_decide(votes: Map<Int, Vote>, heard: [Report], newest: Int, minute: Int) {
  require has_votes(votes, heard, newest), newest <= minute
  require every report in heard { report.minute() <= newest }
  require any report in heard { report.minute() == newest }
  require every _, vote in votes { newest < vote.minute + 10 }
  claim is_voted_down(heard, minute)
    == (2 * votes.count((_, vote) => vote.report.is_down) >= votes.size)

  ballot = votes.entry_list().map(entry => entry.value.report)
  any_ballot_decides(heard, ballot, minute)
}

// Only the votes matter.
proof fn same_votes_agree(a: [Report], b: [Report], minute: Int) {
  require every report: Report { is_vote(a, report, minute) == is_vote(b, report, minute) }
  claim is_voted_down(a, minute) == is_voted_down(b, minute)
}

proof fn same_reports_agree(a: [Report], b: [Report], minute: Int) {
  require every report: Report { a.has(report) == b.has(report) }
  claim is_voted_down(a, minute) == is_voted_down(b, minute)

  same_votes_agree(a, b, minute)
}

proof fn past_is_kept(outages: Outages, heard: [Report], report: Report, period: Span) {
  require is_decided(outages, heard, period, report.minute())
  claim is_decided(outages, heard + [report], period, report.minute())
}
