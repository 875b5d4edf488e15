// What a customer is told of a month, apart from the history that it was worked out from.
import bytes { Bytes }
import json { Json }
import ./blame { Device }
import ./evidence { Evidence }
import ./statement { Statement, Stretch, exempt_share_of, is_cause, share_of }

pub data Share { device_id: Int, name: Text, minutes: Int, exempt_minutes: Int }

pub data Totals {
  downtime_minutes: Int = 0,
  exempt_minutes: Int = 0,
  unexcused_minutes: Int = 0,
  cap_minutes: Int,
  devices: List<Share> = [],
}

pub Totals is Json { is_saved = true }

// Whether this has the totals of `made`, and the share of each of its causes once.
pub spec fn Totals.sums_up(self, made: Statement) -> Bool {
  @downtime_minutes == made.downtime
    and @exempt_minutes == made.exempt
    and @unexcused_minutes == made.downtime - made.exempt
    and @cap_minutes == made.cap
    and @devices.all_distinct(share => share.device_id)
    and (every share in @devices { share.is_in(made) })
    and every device: Device {
      is_cause(made.stretches, device) == any share in @devices { share.device_id == device }
    }
}

spec fn Share.is_in(self, made: Statement) -> Bool {
  share_of(made.stretches, @device_id) == @minutes
    and exempt_share_of(made.stretches, @device_id) == @exempt_minutes
}

pub fn Totals.of(statement: Statement, names: Map<Device, Text>) -> Totals {
  claim result.sums_up(statement)

  shares = statement.shares()
  var devices = List<Share>()
  for device_id, share in shares.downtime {
    name = names.get(device_id) else panic("every device that's upstream was read")
    exempt_minutes = shares.exempt.get(device_id) else 0
    devices.push(Share { device_id, name, minutes: share, exempt_minutes })
  }

  devices.sort_by(device => (-device.minutes, device.device_id))
  Totals {
    downtime_minutes: statement.downtime,
    exempt_minutes: statement.exempt,
    unexcused_minutes: statement.downtime - statement.exempt,
    cap_minutes: statement.cap,
    devices,
  }
}

// What `shares` charges a device, which is nothing if it isn't listed.
pub spec fn minutes_in(shares: [Share], device: Device) -> Int {
  shares.sum(share => if share.device_id == device { share.minutes } else { 0 })
}

pub spec fn exempt_minutes_in(shares: [Share], device: Device) -> Int {
  shares.sum(share => if share.device_id == device { share.exempt_minutes } else { 0 })
}

// ## Whole statements

type Stretches = distinct List<Stretch>
Stretches is Bytes { is_saved = true }

// A whole statement, as it's issued. The totals are kept too, so that a later change to the rule
// for shares can't alter them. The stretches are packed, since a version can have millions.
pub data Figures { totals: Totals, packed: List<u8> }

pub spec fn Figures.has_stretches(self, stretches: List<Stretch>) -> Bool {
  bytes.spells(@packed, Stretches(stretches))
}

pub fn Figures.without_downtime(cap_minutes: Int) -> Figures {
  claim result.has_stretches([]) and result.totals == Totals { cap_minutes }

  Figures { totals: Totals { cap_minutes }, packed: bytes.encode(Stretches([])) }
}

pub fn Figures.stretches(self) -> List<Stretch> {
  claim every packed: List<Stretch> {
    if @has_stretches(packed) { result == packed }
  }

  (bytes.try_decode<Stretches>(@packed) else panic("only this module packs stretches")).value
}

// A statement can have a stretch for every minute, and a whole page of those is more than a
// request's memory.
pub const statements_at_once = 20

// Whether `revision` is none just if `made` has the same stretches as `before`, and otherwise has
// all of `made`.
spec fn is_revision(revision: Figures?, before: Figures, made: Statement) -> Bool {
  (every stretches: List<Stretch> {
    if before.has_stretches(stretches) { (revision is none) == (made.stretches == stretches) }
  })
    and if revision is some(live) {
      live.totals.sums_up(made) and live.has_stretches(made.stretches)
    }
}

// Returns the live figures of each of `customers`, or none if they haven't changed from `before`.
pub fn revised(found: Evidence, customers: [Int], before: [Figures]) -> List<Figures?> {
  require before.size == customers.size
  claim result.size == customers.size
  claim every i, customer in customers {
    any made: Statement {
      found.history.is_statement_of(customer, made) and is_revision(result[i], before[i], made)
    }
  }

  statements = found.history.statements(customers)
  var revisions = List<Figures?>()
  for at, statement in statements {
    invariant revisions.size == at

    revisions.push(revision_of(before[at], statement, found.upstream_names))
  }

  revisions
}

fn revision_of(before: Figures, made: Statement, names: Map<Device, Text>) -> Figures? {
  claim is_revision(result, before, made)

  if made.stretches == before.stretches() { return none }
  Figures { totals: Totals.of(made, names), packed: bytes.encode(Stretches(made.stretches)) }
}

// No minute is hidden by leaving a customer out of the changes: the same stretches have the same
// totals and shares.
pub proof fn unchanged_hides_nothing(a: Totals, b: Totals, made_a: Statement, made_b: Statement) {
  require a.sums_up(made_a), b.sums_up(made_b), made_a.stretches == made_b.stretches

  claim a.downtime_minutes == b.downtime_minutes and a.exempt_minutes == b.exempt_minutes
  claim a.unexcused_minutes == b.unexcused_minutes
  claim every share in a.devices {
    any other in b.devices {
      other.device_id == share.device_id
        and other.minutes == share.minutes
        and other.exempt_minutes == share.exempt_minutes
    }
  }
}
