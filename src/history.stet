// Replays a period of the network's history, to make its customers' statements.
import ./blame { Device, Link, Network }
import ./health { Outages }
import ./maintenance { Schedule }
import ./minutes { Minute, Span }
import ./statement { Statement }

pub data DatedLink { link: Link, span: Span }

// A link from a device to a customer.
pub data Line { device: Device, span: Span }

pub data History {
  period: Span,
  cores: List<Device>,
  links: List<DatedLink>,
  lines: List<List<Line>>,  // for each customer
  outages: Map<Device, Outages>,
  schedule: Schedule,
  cap: Size,
}

// Returns a statement for each customer, in the order of `lines`. They're made together, since most
// of the work is finding what the core can reach, which is the same for all of them.
pub fn History.statements(self) -> List<Statement> {
  var statements = @lines.map(_ => Statement(@period, @schedule, @cap))
  rewirings =
    @links.map(dated => dated.span) + @lines.flat_map(lines => lines.map(line => line.span))
  events = @outages.values().flat_map(outages => outages.spans)
    + @schedule.by_device.values().flat_map(spans => spans)

  for era in @period.cut_by(rewirings) {
    network = @network_at(era.start)
    served_by = @lines.map(lines => devices_at(lines, era.start))
    for span in era.cut_by(events) {
      down = @down_at(span.start)
      if down.is_empty() { continue }

      instant = network.with_down(down)
      for customer, devices in served_by {
        causes = instant.causes(devices)
        if not causes.is_empty() { statements[customer].add(span, causes) }
      }
    }
  }

  statements
}

fn History.network_at(self, minute: Minute) -> Network {
  Network(@cores, @links.filter(dated => dated.span.has(minute)).map(dated => dated.link))
}

fn History.down_at(self, minute: Minute) -> Set<Device> {
  var down = Set<Device>()
  for device, outages in @outages {
    if outages.has(minute) { down.add(device) }
  }

  down
}

fn devices_at(lines: [Line], minute: Minute) -> List<Device> {
  Set.of(lines.filter(line => line.span.has(minute)).map(line => line.device)).keys()
}
