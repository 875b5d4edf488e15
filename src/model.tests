// A slow, plain version of the rules in README.md, which looks at each minute by itself. It calls
// nothing of the program's. Times are in seconds, so minute m begins at 60 * m.

pub data Said { device: Int, probe: Int, at: Int, is_down: Bool }

fn first_minute_of(report: Said) -> Int { (report.at + 59) / 60 }

// The reports may be in any order.
pub fn is_down(reports: [Said], device: Int, minute: Int) -> Bool {
  heard = reports.filter(report => report.device == device and report.at <= 60 * minute)
  latest = heard.filter(report => {
    not heard.any(other => {
      other.probe == report.probe and (other.at, other.is_down) > (report.at, report.is_down)
    })
  })

  newest = latest.map(first_minute_of).max() else return false
  recent = latest.filter(report => 60 * minute - report.at < 600)
  votes = if recent.is_empty() {
    latest.filter(report => first_minute_of(report) == newest)
  } else {
    recent
  }

  probes_down = Set.of(votes.filter(vote => vote.is_down).map(vote => vote.probe))
  probes_up = Set.of(votes.filter(vote => not vote.is_down).map(vote => vote.probe))
  probes_down.size >= probes_up.size
}
