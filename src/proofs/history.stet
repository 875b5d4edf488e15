// Why the first minute of each span can stand for all of it.
part of history

spec fn History.are_made_until(
  self,
  end: Minute,
  customers: [Int],
  statements: [Statement],
) -> Bool {
  statements.size == customers.size
    and every i, customer in customers { @is_statement_until(end, customer, statements[i]) }
}

spec fn History.is_wired_alike_in(self, era: Span) -> Bool {
  era.is_uncut_by(@links.map(dated => dated.span))
    and era.is_uncut_by(@lines.map(line => line.span))
}

spec fn History.is_steady_in(self, span: Span) -> Bool {
  @schedule.is_steady_in(span) and every _, outages in @outages { span.is_uncut_by(outages.spans) }
}

proof fn History.same_wiring(self, era: Span, customer: Int, minute: Minute) {
  require @is_wired_alike_in(era), era.start <= minute < era.end
  claim identical(@snapshot(minute).links, @snapshot(era.start).links)
  claim identical(@served_by(customer, minute), @served_by(customer, era.start))
}

proof fn History.same_down(self, span: Span, minute: Minute) {
  require @is_steady_in(span), span.start <= minute < span.end
  claim identical(@snapshot(minute).down, @snapshot(span.start).down)
}

proof fn History.nothing_changes(self, era: Span, span: Span, customers: [Int]) {
  require @is_wired_alike_in(era), @is_steady_in(span), era.start <= span.start, span.end <= era.end
  claim identical(@snapshot(span.start).links, @snapshot(era.start).links)
  claim every customer in customers {
    every minute in span.start..span.end {
      @is_offline(customer, minute)
          == @snapshot(span.start).is_offline(@served_by(customer, era.start))
        and every device: Device {
          @blames(customer, minute, device)
            == @snapshot(span.start).blames(@served_by(customer, era.start), device)
        }
    }
  } by {
    @same_wiring(era, customer, minute)
    @same_down(span, minute)
  }

  @same_wiring(era, 0, span.start)
}

proof fn History.nothing_down(self, span: Span, customers: [Int], statements: [Statement]) {
  require @is_steady_in(span),
    @snapshot(span.start).down.is_empty(),
    @are_made_until(span.start, customers, statements)
  claim @are_made_until(span.end, customers, statements)

  prove every customer in customers {
    every minute in span.start..span.end {
      not @is_offline(customer, minute)
        and every device: Device { not @blames(customer, minute, device) }
    }
  } by {
    @same_down(span, minute)
  }
}

proof fn History.count_span(self, customer: Int, span: Span, is_offline: Bool) {
  require @period.start <= span.start
  require every minute in span.start..span.end { @is_offline(customer, minute) == is_offline }
  claim @minutes_offline(customer, @period.start, span.end)
    == @minutes_offline(customer, @period.start, span.start)
      + if is_offline { span.end - span.start } else { 0 }
}
