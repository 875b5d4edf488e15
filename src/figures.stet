// What a customer is told of a month, apart from the history that it was worked out from.
import bytes { Bytes }
import json { Json }
import ./blame { Device }
import ./evidence { Evidence }
import ./statement { Statement, Stretch, exempt_share_of, is_cause, share_of }

pub data Share { device_id: Int, name: Text, minutes: Int, exempt_minutes: Int }

pub data Totals {
  downtime_minutes: Int = 0,
  exempt_minutes: Int = 0,
  unexcused_minutes: Int = 0,
  cap_minutes: Int,
  devices: List<Share> = [],
}

pub Totals is Json { is_saved = true }

// Whether this has the totals of `made`, and the share of each of its causes once.
pub spec fn Totals.sums_up(self, made: Statement) -> Bool {
  @downtime_minutes == made.downtime
    and @exempt_minutes == made.exempt
    and @unexcused_minutes == made.downtime - made.exempt
    and @cap_minutes == made.cap
    and @devices.all_distinct(share => share.device_id)
    and (every share in @devices { share.is_in(made) })
    and every device: Device {
      is_cause(made.stretches, device) == any share in @devices { share.device_id == device }
    }
}

spec fn Share.is_in(self, made: Statement) -> Bool {
  share_of(made.stretches, @device_id) == @minutes
    and exempt_share_of(made.stretches, @device_id) == @exempt_minutes
}

pub fn Totals.of(statement: Statement, names: Map<Device, Text>) -> Totals {
  claim result.sums_up(statement)

  shares = statement.shares()
  var devices = List<Share>()
  for device_id, share in shares.downtime {
    name = names.get(device_id) else panic("every device that's upstream was read")
    exempt_minutes = shares.exempt.get(device_id) else 0
    devices.push(Share { device_id, name, minutes: share, exempt_minutes })
  }

  devices.sort_by(device => (-device.minutes, device.device_id))
  Totals {
    downtime_minutes: statement.downtime,
    exempt_minutes: statement.exempt,
    unexcused_minutes: statement.downtime - statement.exempt,
    cap_minutes: statement.cap,
    devices,
  }
}

// ## Whole statements

type Stretches = distinct List<Stretch>
Stretches is Bytes { is_saved = true }

// A whole statement, as it's issued. The totals are kept too, so that a later change to the rule
// for shares can't alter them. The stretches are packed, since a version can have millions.
pub data Figures { totals: Totals, packed: List<u8> }

pub fn Figures.without_downtime(cap_minutes: Int) -> Figures {
  Figures { totals: Totals { cap_minutes }, packed: bytes.encode(Stretches([])) }
}

pub fn Figures.stretches(self) -> List<Stretch> {
  (bytes.try_decode<Stretches>(@packed) else panic("only this module packs stretches")).value
}

// A statement can have a stretch for every minute, and a whole page of those is more than a
// request's memory.
pub const statements_at_once = 20

// Returns the live figures of each of `customers`, or none if they haven't changed from `before`.
pub fn revised(found: Evidence, customers: [Int], before: [Figures]) -> List<Figures?> {
  require before.size == customers.size

  var revisions = List<Figures?>()
  for at, statement in found.history.statements(customers) {
    if statement.stretches == before[at].stretches() {
      revisions.push(none)
    } else {
      totals = Totals.of(statement, found.device_names)
      revisions.push(Figures { totals, packed: bytes.encode(Stretches(statement.stretches)) })
    }
  }

  revisions
}
