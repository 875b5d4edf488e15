// Why the first minute of each span can stand for all of it.
part of history

spec fn History.are_made_until(
  self,
  end: Minute,
  customers: [Int],
  statements: [Statement],
) -> Bool {
  statements.size == customers.size
    and every i, customer in customers { @is_statement_until(end, customer, statements[i]) }
}

// Other customers' lines may begin or end in `era`.
spec fn History.is_wired_alike_in(self, era: Span, customer: Int) -> Bool {
  era.is_uncut_by(@links.map(dated => dated.span)) and every line in @lines {
    if line.customer == customer {
      not (era.start < line.span.start < era.end) and not (era.start < line.span.end < era.end)
    }
  }
}

spec fn History.is_steady_in(self, span: Span, devices: Set<Device>) -> Bool {
  @schedule.is_steady_in(span, devices.keys()) and every device in devices {
    if @outages.get(device) is some(outages) { span.is_uncut_by(outages.spans) }
  }
}

proof fn History.same_links(self, era: Span, minute: Minute) {
  require era.is_uncut_by(@links.map(dated => dated.span)), era.start <= minute < era.end
  claim identical(@snapshot(minute).links, @snapshot(era.start).links)
}

proof fn History.same_wiring(self, era: Span, customer: Int, minute: Minute) {
  require @is_wired_alike_in(era, customer), era.start <= minute < era.end
  claim identical(@snapshot(minute).links, @snapshot(era.start).links)
  claim identical(@served_by(customer, minute), @served_by(customer, era.start))

  @same_links(era, minute)
}

proof fn History.same_down(self, span: Span, devices: Set<Device>, minute: Minute) {
  require @is_steady_in(span, devices), span.start <= minute < span.end
  claim every device in devices {
    @snapshot(minute).down.has(device) == @snapshot(span.start).down.has(device)
  }
}

proof fn History.nothing_changes(
  self,
  era: Span,
  span: Span,
  customer: Int,
  deciding: Set<Device>,
) {
  require @is_wired_alike_in(era, customer), era.start <= span.start, span.end <= era.end
  require @is_steady_in(span, deciding)
  require @snapshot(span.start).is_decided_by(deciding, @served_by(customer, era.start))
  claim every device: Device {
    if @snapshot(span.start).blames(@served_by(customer, era.start), device) {
      deciding.has(device)
    }
  }

  claim every minute in span.start..span.end {
    @is_offline(customer, minute)
        == @snapshot(span.start).is_offline(@served_by(customer, era.start))
      and every device: Device {
        @blames(customer, minute, device)
          == @snapshot(span.start).blames(@served_by(customer, era.start), device)
      }
  } by {
    @same_wiring(era, customer, minute)
    @same_down(span, deciding, minute)
  }
}

proof fn History.count_span(self, customer: Int, span: Span, is_offline: Bool) {
  require @period.start <= span.start
  require every minute in span.start..span.end { @is_offline(customer, minute) == is_offline }
  claim @minutes_offline(customer, @period.start, span.end)
    == @minutes_offline(customer, @period.start, span.start)
      + if is_offline { span.end - span.start } else { 0 }
}
