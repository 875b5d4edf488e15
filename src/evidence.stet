// Reads from the database all that bears on some customers' downtime in a month.
import sql { Row }
import server/db { Tx }
import ./access { Reader }
import ./blame { Device, Link }
import ./caps
import ./database
import ./health { Outages, Report, Watch }
import ./history { DatedLink, History, Line }
import ./inputs { Month }
import ./minutes { Span }
import ./windows

// `upstream_names` has the name of each device in `history`, so of any that could be blamed.
pub data Evidence { history: History, upstream_names: Map<Device, Text> }

// `downstream_id` is a device's or a customer's.
data LinkRow is Row { upstream_id: Int, downstream_id: Int, since: Moment, until: Moment? }
data DeviceRow is Row { id: Int, name: Text, is_core: Bool }

pub fn gather(reader: Reader, edit tx: Tx, customer_ids: [Int], month: Month) -> Evidence {
  period = minutes.of_month(month)
  (start, end) = (minutes.start_of(period.start), minutes.start_of(period.end))
  in_use = access.links(reader).where("since < {end} and (until is null or until > {start})")
  lines = tx.all<LinkRow>("""
    select upstream_id, customer_id as downstream_id, since, until from {in_use}
    where customer_id = any({customer_ids})
    """)

  serving = lines.map(line => line.upstream_id)
  devices = tx.all<DeviceRow>("""
    with recursive upstream (id) as (
      select unnest({serving}::bigint[])
      union
      select link.upstream_id from {in_use} join upstream on link.device_id = upstream.id)
    select id, name, is_core from {access.devices(reader)} where id in (select id from upstream)
    """)

  device_ids = devices.map(device => device.id)
  links = tx.all<LinkRow>("""
    select upstream_id, device_id as downstream_id, since, until from {in_use}
    where device_id = any({device_ids})
    """)

  // A device that's down now isn't taken to stay down for the rest of the month.
  var outages = Map<Device, Outages>()
  if period.elapsed(database.now(edit tx)) is some(elapsed) {
    for id in device_ids { outages[id] = outages_of(reader, edit tx, id, elapsed) }
  }

  history = History {
    period,
    cores: devices.filter(device => device.is_core).map(device => device.id),
    links: links.filter_map(row => row.as_link(period)),
    lines: lines.filter_map(row => row.as_line(period)),
    outages,
    schedule: windows.schedule(reader, edit tx, device_ids, period),
    cap: caps.in_month(reader, edit tx, month),
  }

  Evidence { history, upstream_names: Map.of(devices, device => (device.id, device.name)) }
}

fn LinkRow.as_link(self, period: Span) -> DatedLink? {
  link = Link { upstream: @upstream_id, downstream: @downstream_id }
  DatedLink { link, span: try period.between(@since, @until) }
}

fn LinkRow.as_line(self, period: Span) -> Line? {
  Line { customer: @downstream_id, device: @upstream_id, span: try period.between(@since, @until) }
}

const reports_per_read = 10_000

fn outages_of(reader: Reader, edit tx: Tx, device: Device, period: Span) -> Outages {
  (start, end) = (minutes.start_of(period.start), minutes.start_of(period.end))
  reports = access.reports(reader).where("device_id = {device}")

  // A probe's two reports of one instant cancel out, so this looks for a probe that has only one.
  latest = tx.one<Moment>("""
    select at from {reports} where at <= {start}
    group by at having count(*) < 2 * count(distinct probe_id) order by at desc limit 1
    """)
  first_at = health.first_to_read(latest else start)

  var watch = Watch(period), last = Report { at: first_at, is_down: false, probe_id: 0 }
  loop {
    batch = tx.all<Report>("""
      select at, is_down, probe_id from {reports}
      where (at, is_down, probe_id) > ({last.at}, {last.is_down}, {last.probe_id}) and at < {end}
      order by at, is_down, probe_id limit {reports_per_read}
      """)

    for report in batch { watch.hear(report) }
    if batch.size < reports_per_read { return watch.finish() }
    last = batch[batch.size - 1]
  }
}
