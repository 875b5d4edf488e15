// Whose statements differ between one version of a month and the next, or between the latest and
// the live figures, and by how much.
import error
import json { Json }
import sql { Row }
import server/db { Page, Tx }
import server/http
import server/verbs { Verbs }
import ./access { Reader }
import ./blame { Device }
import ./evidence { Evidence }
import ./figures { Figures, Share, Totals }
import ./inputs { Month, Paging }
import ./versions { Record, Version, Wanted }

pub fn add_routes(edit router: http.Router<Text>) {
  // This may work out a page of live figures, as the downtime routes do.
  router.with(http.Options { time_limit: 2m }, group => {
    group.read("GET /months/:month/changes", list_changes)
  })
}

data Customer is Row { id: Int, name: Text }

fn list_changes(
  reader: Reader,
  request: http.Request,
  month: Month,
  wanted: Wanted,
  paging: Paging,
) -> Page<Change> {
  if (wanted.version else 0) == 0 { return list_unissued(reader, request, month, paging) }

  version = db.snapshot(tx => {
    _ = versions.require_closed(reader, edit tx, month)
    error.found(versions.find(reader, edit tx, month, wanted))
  })

  page = db.page<Customer>(version.customers_changed(reader), "id", paging.page())
  ids = page.items.map(customer => customer.id)
  (before, after) =
    (version.record_before().totals(reader, ids), version.record().totals(reader, ids))
  items = List.filled_by(ids.size, at => Change.between(page.items[at], before[at], after[at]))
  Page { items, next: page.next }
}

// Each page looks at the next hundred customers, of whom few or none may have changed.
fn list_unissued(
  reader: Reader,
  request: http.Request,
  month: Month,
  paging: Paging,
) -> Page<Change> {
  (record, page, found) = db.snapshot(tx => {
    latest = versions.require_closed(reader, edit tx, month)
    rows = tx.page<Customer>(access.customers(reader), "id", paging.page())
    ids = rows.items.map(customer => customer.id)
    (latest.record(), rows, evidence.gather(reader, edit tx, ids, month))
  })

  var items = List<Change>()
  for batch in page.items.chunks(figures.statements_at_once) {
    ids = batch.map(customer => customer.id)
    before = record.figures(reader, ids)
    for at, revised in request.compute(() => figures.revised(found, ids, before)) {
      if revised is some(live) {
        items.push(Change.between(batch[at], before[at].totals, live.totals))
      }
    }
  }

  Page { items, next: page.next }
}

// ## One customer's change

// Each number of minutes is new less old.
data Change is Json {
  customer_id: Int,
  name: Text,
  downtime_minutes: Int,
  exempt_minutes: Int,
  unexcused_minutes: Int,
  devices: List<Share>,
}

fn Change.between(customer: Customer, before: Totals, after: Totals) -> Change {
  var by_device = Map<Device, Share>()
  add_shares(edit by_device, after.devices, 1)
  add_shares(edit by_device, before.devices, -1)
  differing = by_device.values().filter(share => share.minutes != 0 or share.exempt_minutes != 0)
  Change {
    customer_id: customer.id,
    name: customer.name,
    downtime_minutes: after.downtime_minutes - before.downtime_minutes,
    exempt_minutes: after.exempt_minutes - before.exempt_minutes,
    unexcused_minutes: after.unexcused_minutes - before.unexcused_minutes,
    devices: differing.sorted_by(share => share.device_id),
  }
}

fn add_shares(edit by_device: Map<Device, Share>, shares: [Share], sign: Int) {
  for share in shares {
    edit sum =
      by_device.get_or_insert(share.device_id, Share { ..share, minutes: 0, exempt_minutes: 0 })
    sum.minutes += sign * share.minutes
    sum.exempt_minutes += sign * share.exempt_minutes
  }
}
