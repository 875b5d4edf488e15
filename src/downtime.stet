// Each customer's downtime in a month. It's worked out afresh from one snapshot of the database, so
// a late report corrects a month that has already been asked about.
import error
import json { Json }
import sql { Row }
import time { YearMonth }
import server/db { Page }
import server/http
import server/verbs { Verbs }
import ./access { Reader }
import ./blame { Device }
import ./evidence
import ./inputs { Month, Paging }
import ./minutes
import ./statement { Statement, Stretch, Treatment }

pub fn add_routes(edit router: http.Router<Text>) {
  // A month of a large network has millions of reports.
  router.with(http.Options { time_limit: 2m }, group => {
    group.read("GET /customers/:id/downtime/:month", show_customer)
    group.read("GET /downtime/:month", list_customers)
  })
}

data Customer is Row { id: Int, name: Text }

data Downtime is Json {
  customer_id: Int,
  name: Text,
  month: YearMonth,
  downtime_minutes: Int,
  exempt_minutes: Int,
  unexcused_minutes: Int,
  cap_minutes: Int,
  devices: List<ShareView>,
  stretches: List<StretchView>? = none,  // A list of customers leaves these out.
}

data ShareView is Json { device_id: Int, name: Text, minutes: Int, exempt_minutes: Int }

data StretchView is Json {
  start: Moment,
  end: Moment,
  minutes: Int,
  device_ids: List<Int>,
  treatment: Treatment,
}

fn show_customer(reader: Reader, request: http.Request, id: Int, month: Month) -> Downtime {
  (customer, found) = db.snapshot(tx => {
    row = error.found(tx.find<Customer>(access.customers(reader), id))
    (row, evidence.gather(reader, edit tx, [id], month))
  })

  request.compute(() => {
    statements = found.history.statements([id])
    stretches = statements[0].stretches.map(view_of)
    Downtime { ..summary(customer, month, statements[0], found.device_names), stretches }
  })
}

// A statement can have a stretch for every minute, and a whole page of those is more than a
// request's memory.
const statements_at_once = 20

fn list_customers(
  reader: Reader,
  request: http.Request,
  month: Month,
  paging: Paging,
) -> Page<Downtime> {
  (page, found) = db.snapshot(tx => {
    rows = tx.page<Customer>(access.customers(reader), "id", paging.page())
    ids = rows.items.map(customer => customer.id)
    (rows, evidence.gather(reader, edit tx, ids, month))
  })

  items = request.compute(() => page.items.chunks(statements_at_once).list().flat_map(customers => {
    statements = found.history.statements(customers.map(customer => customer.id))
    List.filled_by(
      customers.size,
      i => summary(customers[i], month, statements[i], found.device_names),
    )
  }))

  Page { items, next: page.next }
}

fn summary(
  customer: Customer,
  month: YearMonth,
  statement: Statement,
  names: Map<Device, Text>,
) -> Downtime {
  var devices = List<ShareView>()
  for device_id, share in statement.shares {
    name = names.get(device_id) else panic("every device that's upstream was read")
    exempt_minutes = statement.exempt_shares.get(device_id) else 0
    devices.push(ShareView { device_id, name, minutes: share, exempt_minutes })
  }

  devices.sort_by(device => (-device.minutes, device.device_id))
  Downtime {
    customer_id: customer.id,
    name: customer.name,
    month,
    downtime_minutes: statement.downtime,
    exempt_minutes: statement.exempt,
    unexcused_minutes: statement.downtime - statement.exempt,
    cap_minutes: statement.cap,
    devices,
  }
}

fn view_of(stretch: Stretch) -> StretchView {
  StretchView {
    start: minutes.start_of(stretch.span.start),
    end: minutes.start_of(stretch.span.end),
    minutes: stretch.span.size(),
    device_ids: stretch.causes,
    treatment: stretch.treatment,
  }
}
