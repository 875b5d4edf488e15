// Replays a period of the network's history, to make its customers' statements.
import ./blame { Device, Link, Network }
import ./health { Outages }
import ./maintenance { Schedule }
import ./minutes { Minute, Span }
import ./statement { Statement }

pub data DatedLink { link: Link, span: Span }

// A link from a device to a customer.
pub data Line { customer: Int, device: Device, span: Span }

pub data History {
  period: Span,
  cores: List<Device>,
  links: List<DatedLink>,
  lines: List<Line>,
  outages: Map<Device, Outages>,
  schedule: Schedule,
  cap: Size,
}

// Returns a statement for each of `customers`, in that order. They're made together, since much of
// the work is finding what the core can reach, which is the same for all of them.
pub fn History.statements(self, customers: [Int]) -> List<Statement> {
  var statements = customers.map(_ => Statement(@period, @schedule, @cap))
  rewirings = @links.map(dated => dated.span) + @lines.map(line => line.span)
  events = @outages.values().flat_map(outages => outages.spans)
    + @schedule.by_device.values().flat_map(spans => spans)

  for era in @period.cut_by(rewirings) {
    network = @network_at(era.start)
    served_by = customers.map(customer => @devices_serving(customer, era.start))
    for span in era.cut_by(events) {
      down = @down_at(span.start)
      if down.is_empty() { continue }

      instant = network.with_down(down)
      for index, devices in served_by {
        causes = instant.causes(devices)
        if not causes.is_empty() { statements[index].add(span, causes) }
      }
    }
  }

  statements
}

fn History.network_at(self, minute: Minute) -> Network {
  Network(@cores, @links.filter(dated => dated.span.has(minute)).map(dated => dated.link))
}

fn History.down_at(self, minute: Minute) -> Set<Device> {
  var down = Set<Device>()
  for device, outages in @outages {
    if outages.has(minute) { down.add(device) }
  }

  down
}

fn History.devices_serving(self, customer: Int, minute: Minute) -> List<Device> {
  in_use = @lines.filter(line => line.customer == customer and line.span.has(minute))
  Set.of(in_use.map(line => line.device)).keys()
}
