// What a statement calls its customer and their devices. A rename moves no minute, so a version
// keeps its names apart from its figures, and can have new names for the same figures.
import json { Json }
import ./blame { Device }
import ./figures { Share, Totals }

// `devices` has just those that have been renamed since the figures were worked out.
pub data Names { customer: Text, devices: Map<Device, Text> = Map() }
pub Names is Json { is_saved = true }

// Returns the names that bring `totals` up to date, given those that its devices have now.
pub fn Names.now(customer: Str, totals: Totals, device_names: Map<Device, Text>) -> Names {
  claim result.customer == customer
  claim every share in totals.devices {
    device_names.get(share.device_id) == some(result.of(share))
  }

  var devices = Map<Device, Text>()
  for share in totals.devices {
    name = device_names.get(share.device_id) else panic("no device is ever deleted")
    if name != share.name { devices[share.device_id] = name }
  }

  Names { customer, devices }
}

fn Names.of(self, share: Share) -> Text { @devices.get(share.device_id) else share.name }

pub fn Names.applied_to(self, totals: Totals) -> Totals {
  // Nothing changes but the devices' names.
  claim result == Totals { ..totals, devices: result.devices }
  claim result.devices.size == totals.devices.size
  claim every i, share in totals.devices {
    result.devices[i] == Share { ..share, name: @of(share) }
  }

  Totals { ..totals, devices: totals.devices.map(share => Share { ..share, name: @of(share) }) }
}
