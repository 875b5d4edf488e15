// Probes report devices as up or down. Reports are only stored here, and are put in order when a
// statement is made, so it doesn't matter when they arrive.
import error
import json { Json }
import sql { Row }
import server/db { Page, Tx }
import server/http
import server/verbs { Verbs }
import ./access { Probe, Reader }
import ./database
import ./inputs { NoQuery, Paging, Time }
import ./inventory

pub fn add_routes(edit router: http.Router<Text>) {
  router.with(http.Options { max_body: 256 << 10 }, group => {
    // A repeated report is stored once anyway.
    group.change("POST /reports", add_reports, key: :ignored)
  })

  router.query("GET /devices/:id/reports", list_reports)
}

// How far a probe's clock may be ahead of ours.
const max_clock_skew = 5m

type Status = up | down
Status is Json

data NewReport is Json { device_id: Int, status: Status, at: Time }
type NewReports = List<NewReport> where it.size <= 1000, "can have at most 1000 reports"
data Batch is Json { reports: NewReports }
data Receipt is Json { added: Int }

data Stored is Row { device_id: Int, at: Moment, is_down: Bool, probe_id: Int }

fn add_reports(probe: Probe, edit tx: Tx, _: NoQuery, batch: Batch) -> Receipt {
  now = database.now(edit tx)
  named = batch.reports.map(report => report.device_id)
  known =
    Set.of(tx.all<Int>("select id from {access.devices_to_report(probe)} where id = any({named})"))
  for index, report in batch.reports {
    if not known.has(report.device_id) {
      fail error.with_field(error.bad_request("isn't a device"), "reports[{index}].device_id")
    }

    if report.at > now + max_clock_skew {
      fail error.with_field(error.bad_request("is in the future"), "reports[{index}].at")
    }
  }

  var rows = batch.reports.map(report => {
    Stored {
      device_id: report.device_id,
      at: report.at,
      is_down: report.status == :down,
      probe_id: probe.id,
    }
  })

  // Batches that overlap can't deadlock if they're written in the same order.
  rows.sort_by(row => (row.device_id, row.at, row.is_down))
  reports = access.own_reports(probe)
  Receipt { added: tx.insert_all_new_and_count(reports, "device_id, at, is_down, probe_id", rows) }
}

data Listed is Row { at: Moment, is_down: Bool, probe_id: Int, received_at: Moment }
data ReportView is Json { at: Moment, status: Status, probe_id: Int, received_at: Moment }
data Filter is http.Query { since: Time? = none }

fn list_reports(
  reader: Reader,
  edit tx: Tx,
  id: Int,
  filter: Filter,
  paging: Paging,
) -> Page<ReportView> {
  _ = error.found(inventory.find_device(reader, edit tx, id))
  var rows = access.reports(reader).where("device_id = {id}")
  if filter.since is some(since) { rows = rows.where("at >= {since}") }

  page = tx.page<Listed>(rows, "at, is_down, probe_id", paging.page())
  items = page.items.map(row => {
    status: Status = if row.is_down { :down } else { :up }
    ReportView { at: row.at, status, probe_id: row.probe_id, received_at: row.received_at }
  })

  Page { items, next: page.next }
}
