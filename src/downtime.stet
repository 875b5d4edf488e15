// Each customer's downtime in a month, as it was issued in some version, or else live. The live
// figures are worked out afresh from one snapshot of the database, so a late report counts in them.
import error
import format
import json { Json }
import time { YearMonth }
import server/db { Page, Tx }
import server/http
import server/verbs { Verbs }
import ./access { Reader }
import ./evidence { Evidence }
import ./figures { Totals, statements_at_once }
import ./history { History }
import ./inputs { Month, Paging }
import ./inventory { Customer }
import ./minutes
import ./names { Names }
import ./statement { Statement, Stretch, Treatment }
import ./versions { Record, Wanted, live_version }

pub fn add_routes(edit router: http.Router<Text>) {
  // A month of a large network has millions of reports.
  router.with(http.Options { time_limit: 2m }, group => {
    group.read("GET /customers/:id/downtime/:month", show_customer)
    group.read("GET /downtime/:month", list_customers)
  })
}

data Downtime is Json {
  customer_id: Int,
  name: Text,
  month: YearMonth,
  version: Int,
  totals: format.Flat<Totals>,
  stretches: List<StretchView>? = none,  // A list of customers leaves these out.
}

data StretchView is Json {
  start: Moment,
  end: Moment,
  minutes: Int,
  device_ids: List<Int>,
  treatment: Treatment,
}

// Where a reply's figures come from.
type Source = live(Evidence) | issued(Record)

fn source_of(
  reader: Reader,
  edit tx: Tx,
  customer_ids: [Int],
  month: Month,
  wanted: Wanted,
) -> Source {
  if versions.find(reader, edit tx, month, wanted) is some(version) {
    return :issued(version.record())
  }

  :live(evidence.gather(reader, edit tx, customer_ids, month))
}

fn show_customer(
  reader: Reader,
  request: http.Request,
  id: Int,
  month: Month,
  wanted: Wanted,
) -> Downtime {
  (customer, source) = db.snapshot(tx => {
    row = error.found(tx.find<Customer>(access.customers(reader), id))
    (row, source_of(reader, edit tx, [id], month, wanted))
  })

  match source {
    :live(found) => request.compute(() => detail(found, customer, month))
    :issued(record) => {
      issued = record.figures(reader, [id])[0]
      stretches = issued.stretches().map(view_of)
      names = record.names(reader, [id])[id]
      Downtime { ..issued_summary(id, record, issued.totals, names), stretches }
    }
  }
}

fn list_customers(
  reader: Reader,
  request: http.Request,
  month: Month,
  wanted: Wanted,
  paging: Paging,
) -> Page<Downtime> {
  (page, source) = db.snapshot(tx => {
    rows = tx.page<Customer>(access.customers(reader), "id", paging.page())
    ids = rows.items.map(customer => customer.id)
    (rows, source_of(reader, edit tx, ids, month, wanted))
  })

  items = match source {
    :live(found) => request.compute(() => summaries(found, page.items, month))
    :issued(record) => {
      ids = page.items.map(customer => customer.id)
      (totals, names) = (record.totals(reader, ids), record.names(reader, ids))
      ids.map(id => issued_summary(id, record, totals[id], names[id]))
    }
  }

  Page { items, next: page.next }
}

// ## The replies

spec fn StretchView.shows(self, stretch: Stretch) -> Bool {
  @start.micros() == stretch.span.start * 60_000_000
    and @end.micros() == stretch.span.end * 60_000_000
    and @minutes == stretch.span.end - stretch.span.start
    and @device_ids == stretch.causes
    and @treatment == stretch.treatment
}

spec fn Downtime.has_stretches_of(self, made: Statement) -> Bool {
  @stretches is some(views)
    and views.size == made.stretches.size
    and every i, view in views { view.shows(made.stretches[i]) }
}

spec fn Downtime.is_about(self, customer: Customer, history: History) -> Bool {
  @customer_id == customer.id and @name == customer.name and any made: Statement {
    history.is_statement_of(customer.id, made) and @totals.value.sums_up(made)
  }
}

fn detail(found: Evidence, customer: Customer, month: YearMonth) -> Downtime {
  claim result.customer_id == customer.id and result.name == customer.name
  claim any made: Statement {
    found.history.is_statement_of(customer.id, made)
      and result.totals.value.sums_up(made)
      and result.has_stretches_of(made)
  }

  statements = found.history.statements([customer.id])
  stretches = statements[0].stretches.map(view_of)
  Downtime {
    ..summary(customer, month, live_version, Totals.of(statements[0], found.upstream_names)),
    stretches,
  }
}

fn summaries(found: Evidence, customers: [Customer], month: YearMonth) -> List<Downtime> {
  // Whichever batch a customer is in, they get their own figures, in their own place.
  claim result.size == customers.size
  claim every i, customer in customers { result[i].is_about(customer, found.history) }

  var items = List<Downtime>()
  while items.size < customers.size {
    spec first = items.size
    batch = customers[items.size..].first_items(statements_at_once)
    statements = found.history.statements(batch.map(customer => customer.id))
    for at, customer in batch {
      invariant items.size == first + at

      totals = Totals.of(statements[at], found.upstream_names)
      items.push(summary(customer, month, live_version, totals))
    }
  }

  items
}

fn summary(customer: Customer, month: YearMonth, version: Int, take totals: Totals) -> Downtime {
  Downtime {
    customer_id: customer.id,
    name: customer.name,
    month,
    version,
    totals: format.Flat(totals),
  }
}

fn issued_summary(id: Int, record: Record, totals: Totals, names: Names) -> Downtime {
  summary(
    Customer { id, name: names.customer },
    record.month,
    record.last,
    names.applied_to(totals),
  )
}

fn view_of(stretch: Stretch) -> StretchView {
  claim result.shows(stretch)

  StretchView {
    start: minutes.start_of(stretch.span.start),
    end: minutes.start_of(stretch.span.end),
    minutes: stretch.span.size(),
    device_ids: stretch.causes,
    treatment: stretch.treatment,
  }
}
