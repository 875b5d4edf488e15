// Replays a period of the network's history, to make its customers' statements.
import ./blame { Device, Link, Network, Snapshot }
import ./health { Outages }
import ./maintenance { Schedule }
import ./minutes { Minute, Span, is_among }
import ./statement { Statement }

part proofs/history

pub data DatedLink { link: Link, span: Span }

// A link from a device to a customer.
pub data Line { customer: Int, device: Device, span: Span }

pub data History {
  period: Span,
  cores: List<Device>,
  links: List<DatedLink>,
  lines: List<Line>,
  outages: Map<Device, Outages>,
  schedule: Schedule,
  cap: Size,
}

// ## The rules
// These look at one minute by itself, and are the terms in which the claims are stated.

pub spec fn History.snapshot(self, minute: Minute) -> Snapshot {
  in_use = @links.filter(dated => dated.span.start <= minute < dated.span.end)
  down = @outages.entry_list().filter(entry => is_among(minute, entry.value.spans))
  Snapshot {
    cores: @cores,
    links: in_use.map(dated => dated.link),
    down: down.map(entry => entry.key),
  }
}

pub spec fn History.served_by(self, customer: Int, minute: Minute) -> [Device] {
  @lines
    .filter(line => line.customer == customer and line.span.start <= minute < line.span.end)
    .map(line => line.device)
}

pub spec fn History.blames(self, customer: Int, minute: Minute, device: Device) -> Bool {
  opaque
  @snapshot(minute).blames(@served_by(customer, minute), device)
}

pub spec fn History.is_offline(self, customer: Int, minute: Minute) -> Bool {
  opaque
  @snapshot(minute).is_offline(@served_by(customer, minute))
}

pub spec fn History.minutes_offline(self, customer: Int, start: Minute, end: Minute) -> Int {
  range_list(start, end).count(minute => @is_offline(customer, minute))
}

// Whether `made` has every minute before `end` in which the customer was offline, with that
// minute's causes, and no other. Its type's claims then settle its totals, shares and exemptions.
pub spec fn History.is_statement_until(self, end: Minute, customer: Int, made: Statement) -> Bool {
  made.period == @period
    and made.cap == @cap
    and identical(made.schedule, @schedule)
    and made.ends_by(end)
    and made.downtime == @minutes_offline(customer, @period.start, end)
    and every minute: Minute {
      every device: Device {
        statement.blames(made.stretches, minute, device)
          == (@period.start <= minute < end and @blames(customer, minute, device))
      }
    }
}

pub spec fn History.is_statement_of(self, customer: Int, made: Statement) -> Bool {
  @is_statement_until(@period.end, customer, made)
}

// ## Replaying

// Returns a statement for each of `customers`, in that order. They're made together, since much of
// the work is finding what the core can reach, which is the same for all of them.
pub fn History.statements(self, customers: [Int]) -> List<Statement> {
  claim result.size == customers.size
  claim every i, customer in customers { @is_statement_of(customer, result[i]) }

  var statements = customers.map(_ => Statement(@period, @schedule, @cap))
  eras = @eras_for(customers)
  for e, era in eras {
    // Each statement is whole up to the end of the last era.
    invariant @are_made_until(
      if e == 0 { @period.start } else { eras[e - 1].end },
      customers,
      statements,
    )

    network = @network_at(era.start)
    served_by = customers.map(customer => @devices_serving(customer, era.start))
    var start = era.start
    while start < era.end {
      invariant era.start <= start <= era.end and @are_made_until(start, customers, statements)

      down = @down_at(start)
      instant = network.with_down(down)
      proof @same_links(era, start)
      prove identical(instant.snapshot(), @snapshot(start))  // So `survey` speaks of that.

      // This minute stands for the later ones, until something happens that could matter. Most of
      // what happens in a large network can't, and it's too slow to search it again for each.
      survey = instant.survey(served_by)
      span = @until_change(Span { start, end: era.end }, survey.deciding)
      for index, causes in survey.causes {
        invariant every i in 0..customers.size {
          @is_statement_until(
            if i < index { span.end } else { span.start },
            customers[i],
            statements[i],
          )
        }

        proof @nothing_changes(era, span, customers[index], survey.deciding)

        // So these are the causes in every minute of the span.
        prove every minute in span.start..span.end {
          every device: Device {
            causes.has(device) == @blames(customers[index], minute, device)
          }
        }

        prove every cause in causes { survey.deciding.has(cause) }
        prove @schedule.is_steady_in(span, causes)
        proof @count_span(customers[index], span, not causes.is_empty())
        if not causes.is_empty() { statements[index].add(span, causes) }
        prove @is_statement_until(span.end, customers[index], statements[index])
      }

      start = span.end
    }
  }

  statements
}

// Cuts the period wherever a link begins or ends, or a line to one of `customers` does.
fn History.eras_for(self, customers: [Int]) -> List<Span> {
  claim result.size > 0 and result[0].start == @period.start
  claim result[result.size - 1].end == @period.end
  claim every i in 1..result.size { result[i - 1].end == result[i].start }
  claim every era in result { @period.start <= era.start and era.end <= @period.end }
  claim every era in result { era.is_uncut_by(@links.map(dated => dated.span)) }
  claim every era in result {
    every customer in customers { @is_wired_alike_in(era, customer) }
  }

  own_lines = @lines.filter(line => customers.has(line.customer))
  @period.cut_by(@links.map(dated => dated.span) + own_lines.map(line => line.span))
}

// The part of `span` before any of `devices` goes down, comes up, or begins or ends maintenance.
fn History.until_change(self, span: Span, devices: Set<Device>) -> Span {
  claim result.start == span.start and result.end <= span.end and @is_steady_in(result, devices)

  var steady = span
  for device in devices {
    if @outages.get(device) is some(outages) { steady = outages.until_change(steady) }
    if @schedule.by_device.get(device) is some(windows) { steady = steady.first_piece(windows) }
  }

  steady
}

fn History.network_at(self, minute: Minute) -> Network {
  claim result.cores == @cores and result.links == @snapshot(minute).links

  Network(@cores, @links.filter(dated => dated.span.has(minute)).map(dated => dated.link))
}

fn History.down_at(self, minute: Minute) -> Set<Device> {
  claim result.keys() == @snapshot(minute).down

  var down = Set<Device>()
  for device, outages in @outages {
    if outages.has(minute) { down.add(device) }
  }

  down
}

fn History.devices_serving(self, customer: Int, minute: Minute) -> List<Device> {
  claim result == @served_by(customer, minute)

  @lines
    .filter(line => line.customer == customer and line.span.has(minute))
    .map(line => line.device)
}
