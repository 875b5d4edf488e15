// Whose statements differ between one version of a month and the next, or between the latest and
// the live figures, and by how much.
import error
import json { Json }
import server/db { Page }
import server/http
import server/verbs { Verbs }
import ./access { Reader }
import ./blame { Device }
import ./comparison { Live }
import ./figures { Share, Totals, exempt_minutes_in, minutes_in }
import ./inputs { Month, Paging }
import ./inventory { Customer }
import ./names { Names }
import ./versions { Wanted }

pub fn add_routes(edit router: http.Router<Text>) {
  // This may work out a page of live figures, as the downtime routes do.
  router.with(http.Options { time_limit: 2m }, group => {
    group.read("GET /months/:month/changes", list_changes)
  })
}

fn list_changes(
  reader: Reader,
  request: http.Request,
  month: Month,
  wanted: Wanted,
  paging: Paging,
) -> Page<Change> {
  if wanted.version is none or wanted.version == versions.live_version {
    return list_unissued(reader, request, month, paging)
  }

  version = db.snapshot(tx => {
    _ = versions.require_closed(reader, edit tx, month)
    error.found(versions.find(reader, edit tx, month, wanted))
  })

  page = db.page<Customer>(version.customers_changed(reader), "id", paging.page())
  ids = page.items.map(customer => customer.id)
  (before, after) =
    (version.record_before().totals(reader, ids), version.record().totals(reader, ids))
  names = version.record().names(reader, ids)
  items = ids.map(id => Change.named(id, names[id], before[id], after[id]))
  Page { items, next: page.next }
}

// Each page looks at the next hundred customers, of whom few or none may have changed.
fn list_unissued(
  reader: Reader,
  request: http.Request,
  month: Month,
  paging: Paging,
) -> Page<Change> {
  (record, live, next) = db.snapshot(tx => {
    latest = versions.require_closed(reader, edit tx, month)
    page = tx.page<Customer>(access.customers(reader), "id", paging.page())
    (latest.record(), Live.read(reader, edit tx, page.items, month), page.next)
  })

  var items = List<Change>()
  live.compare(reader, request, record, figures.statements_at_once, batch => {
    for compared in batch {
      revised = compared.revised else continue
      items.push(
        Change.named(compared.customer_id, compared.names, compared.issued, revised.totals)
      )
    }
  })

  Page { items, next }
}

// ## One customer's change

// Each number of minutes is new less old.
pub data Change is Json {
  customer_id: Int,
  name: Text,
  downtime_minutes: Int,
  exempt_minutes: Int,
  unexcused_minutes: Int,
  devices: List<Share>,
}

// Whether this is what has to be added to `before` to get `after`, in all and for each device.
pub spec fn Change.leads(self, before: Totals, after: Totals) -> Bool {
  before.downtime_minutes + @downtime_minutes == after.downtime_minutes
    and before.exempt_minutes + @exempt_minutes == after.exempt_minutes
    and before.unexcused_minutes + @unexcused_minutes == after.unexcused_minutes
    and every device: Device {
      minutes_in(before.devices, device) + minutes_in(@devices, device)
          == minutes_in(after.devices, device)
        and exempt_minutes_in(before.devices, device) + exempt_minutes_in(@devices, device)
          == exempt_minutes_in(after.devices, device)
    }
}

// However many versions there are, the changes from each to the next add up to the last.
pub proof fn changes_add_up(totals: [Totals], changes: [Change], device: Device) {
  require totals.size == changes.size + 1
  require every i, change in changes { change.leads(totals[i], totals[i + 1]) }

  spec first = totals[0]
  spec last = totals[changes.size]
  claim first.downtime_minutes + changes.sum(change => change.downtime_minutes)
    == last.downtime_minutes
  claim first.exempt_minutes + changes.sum(change => change.exempt_minutes) == last.exempt_minutes
  claim first.unexcused_minutes + changes.sum(change => change.unexcused_minutes)
    == last.unexcused_minutes
  claim minutes_in(first.devices, device)
      + changes.sum(change => minutes_in(change.devices, device))
    == minutes_in(last.devices, device)
  claim exempt_minutes_in(first.devices, device)
      + changes.sum(change => exempt_minutes_in(change.devices, device))
    == exempt_minutes_in(last.devices, device)

  if changes.size > 0 {
    changes_add_up(totals[..changes.size], changes[..changes.size - 1], device)
  }
}

// `names` are those of the time of `after`. They're needed for a device that's only in `before`.
fn Change.named(id: Int, names: Names, before: Totals, after: Totals) -> Change {
  Change.between(Customer { id, name: names.customer }, names.applied_to(before), after)
}

fn Change.between(customer: Customer, before: Totals, after: Totals) -> Change {
  claim result.customer_id == customer.id and result.name == customer.name
  claim result.leads(before, after)

  // Just the devices that differ are listed, each once, in order of id.
  claim every share in result.devices { share.minutes != 0 or share.exempt_minutes != 0 }
  claim every i in 1..result.devices.size {
    result.devices[i - 1].device_id < result.devices[i].device_id
  }

  Change {
    customer_id: customer.id,
    name: customer.name,
    downtime_minutes: after.downtime_minutes - before.downtime_minutes,
    exempt_minutes: after.exempt_minutes - before.exempt_minutes,
    unexcused_minutes: after.unexcused_minutes - before.unexcused_minutes,
    devices: differences(before.devices, after.devices),
  }
}

fn differences(before: [Share], after: [Share]) -> List<Share> {
  claim every device: Device {
    minutes_in(result, device) == minutes_in(after, device) - minutes_in(before, device)
      and exempt_minutes_in(result, device)
        == exempt_minutes_in(after, device) - exempt_minutes_in(before, device)
  }

  claim every share in result { share.minutes != 0 or share.exempt_minutes != 0 }
  claim every i in 1..result.size { result[i - 1].device_id < result[i].device_id }

  var by_device = Map<Device, Share>()
  add_shares(edit by_device, after, is_added: true)
  add_shares(edit by_device, before, is_added: false)

  ids = by_device.keys().sorted()
  var differing = List<Share>()
  for at, id in ids {
    invariant every share in differing {
      ids[..at].has(share.device_id) and (share.minutes != 0 or share.exempt_minutes != 0)
    }

    invariant every i in 1..differing.size { differing[i - 1].device_id < differing[i].device_id }
    invariant every device: Device {
      is_done = ids[..at].has(device)
      minutes_in(differing, device)
          == (if is_done { by_device.get(device)?.minutes else 0 } else { 0 })
        and exempt_minutes_in(differing, device)
          == (if is_done { by_device.get(device)?.exempt_minutes else 0 } else { 0 })
    }

    share = by_device.get(id) else panic("it's one of the keys")
    if share.minutes != 0 or share.exempt_minutes != 0 {
      differing.push(Share { ..share, device_id: id })
    }
  }

  differing
}

fn add_shares(edit by_device: Map<Device, Share>, shares: [Share], is_added: Bool) {
  claim every device: Device {
    has_moved(old by_device, by_device, shares, is_added, device)
  }

  sign = if is_added { 1 } else { -1 }
  for at, share in shares {
    invariant every device: Device {
      has_moved(old by_device, by_device, shares[..at], is_added, device)
    }

    edit sum =
      by_device.get_or_insert(share.device_id, Share { ..share, minutes: 0, exempt_minutes: 0 })
    sum.minutes += sign * share.minutes
    sum.exempt_minutes += sign * share.exempt_minutes
  }
}

spec fn has_moved(
  before: Map<Device, Share>,
  after: Map<Device, Share>,
  shares: [Share],
  is_added: Bool,
  device: Device,
) -> Bool {
  minutes = (after.get(device)?.minutes else 0) - (before.get(device)?.minutes else 0)
  exempt = (after.get(device)?.exempt_minutes else 0) - (before.get(device)?.exempt_minutes else 0)
  (if is_added { minutes } else { -minutes }) == minutes_in(shares, device)
    and (if is_added { exempt } else { -exempt }) == exempt_minutes_in(shares, device)
}
