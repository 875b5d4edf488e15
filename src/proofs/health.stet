// Why a watch that takes reports one by one finds what `is_down` says of them all.
part of health

// ## What a watch keeps

spec fn is_newest(newest: Vote, heard: [Report]) -> Bool {
  newest.minute == newest.report.minute()
    and heard.has(newest.report)
    and every report in heard { not report.is_after(newest.report) }
}

// Whether `votes` has only probes' latest reports, and lacks none that still counts in `minute`.
spec fn has_votes(votes: Map<Int, Vote>, heard: [Report], newest: Int, minute: Int) -> Bool {
  (every probe, vote in votes {
    vote.report.probe_id == probe
      and vote.minute == vote.report.minute()
      and heard.has(vote.report)
      and every other in heard { other.probe_id != probe or not other.is_after(vote.report) }
  })
    and every report in heard {
      if report.minute() == newest or minute < report.minute() + 10 { votes.has(report.probe_id) }
    }
}

spec fn is_decided(outages: Outages, heard: [Report], period: Span, end: Int) -> Bool {
  (if outages.spans.last() is some(last) { last.end <= end }) and every minute: Minute {
    is_among(minute, outages.spans)
      == (period.start <= minute < min(period.end, end) and is_down(heard, minute))
  }
}

// ## Ballots

proof fn any_ballot_decides(reports: [Report], votes: [Report], minute: Int) {
  require is_ballot(reports, votes, minute)
  claim is_down(reports, minute) == says_down(votes)

  ours = Ballot { votes }
  prove is_ballot(reports, ours.votes, minute)
  prove every ballot: Ballot {
    if is_ballot(reports, ballot.votes, minute) { says_down(ballot.votes) == says_down(votes) }
  } by {
    same_votes(ballot.votes, votes)
  }
}

proof fn same_votes(a: [Report], b: [Report]) {
  require a.all_distinct(vote => vote), b.all_distinct(vote => vote)
  require every report: Report { a.has(report) == b.has(report) }
  claim says_down(a) == says_down(b)

  prove every vote in a + b { a.count_of(vote) == b.count_of(vote) } by {
    listed_once(a, vote)
    listed_once(b, vote)
  }

  prove is_permutation(a, b)
}

proof fn listed_once(votes: [Report], vote: Report) {
  require votes.all_distinct(each => each)
  claim votes.count_of(vote) == if votes.has(vote) { 1 } else { 0 }
}

proof fn votes_decide(votes: Map<Int, Vote>, heard: [Report], newest: Int, minute: Int) {
  require has_votes(votes, heard, newest, minute), newest <= minute
  require every report in heard { report.minute() <= newest }
  require any report in heard { report.minute() == newest }
  require every _, vote in votes { vote.minute == newest or minute < vote.minute + 10 }
  claim is_down(heard, minute) == (2 * votes.count((_, vote) => vote.report.is_down) >= votes.size)

  ballot = votes.entry_list().map(entry => entry.value.report)
  prove ballot.size > 0 and ballot.all_distinct(vote => vote)
  prove every vote in ballot { is_vote(heard, vote, minute) }
  prove every report in heard {
    if is_vote(heard, report, minute) {
      votes.get(report.probe_id) is some(vote) and vote.report == report
    }
  }

  prove every report in heard {
    if is_vote(heard, report, minute) { ballot.has(report) }
  }

  any_ballot_decides(heard, ballot, minute)
}

// Only the votes matter.
proof fn same_votes_agree(a: [Report], b: [Report], minute: Int) {
  require every report: Report { is_vote(a, report, minute) == is_vote(b, report, minute) }
  claim is_down(a, minute) == is_down(b, minute)

  prove every ballot: Ballot {
    is_ballot(a, ballot.votes, minute) == is_ballot(b, ballot.votes, minute)
  }
}

proof fn silence_is_up(heard: [Report], outages: Outages, period: Span, end: Int) {
  claim if heard.is_empty() and outages.spans.is_empty() { is_decided(outages, heard, period, end) }
}

proof fn past_is_kept(outages: Outages, heard: [Report], report: Report, period: Span) {
  require is_decided(outages, heard, period, report.minute())
  claim is_decided(outages, heard + [report], period, report.minute())

  prove every minute: Minute {
    if minute < report.minute() { is_down(heard + [report], minute) == is_down(heard, minute) }
  } by {
    same_votes_agree(heard + [report], heard, minute)
  }
}
