// Why the searches in blame.stet find what its claims say about paths.
part of blame

// ## The search down from the core

spec fn Snapshot.is_closed(self, fed: Set<Device>) -> Bool {
  (every core in @cores { fed.has(core) }) and every link in @links {
    if fed.has(link.upstream) and not @down.has(link.upstream) { fed.has(link.downstream) }
  }
}

spec fn Snapshot.is_feeding_order(self, order: [Device]) -> Bool {
  every at, device in order {
    @cores.has(device) or any earlier in 0..at {
      not @down.has(order[earlier]) and @feeds(order[earlier], device)
    }
  }
}

spec fn Snapshot.path_to(self, order: [Device], at: Int) -> [Device] {
  require @is_feeding_order(order), 0 <= at < order.size
  claim @survives(result, order[at])
  decreases at

  if @cores.has(order[at]) { return [order[at]] }
  earlier = order[..at].find_where(other => not @down.has(other) and @feeds(other, order[at]))
    else return []
  @path_to(order, earlier) + [order[at]]
}

proof fn Snapshot.found_is_fed(self, order: [Device], at: Int) {
  require @is_feeding_order(order), 0 <= at < order.size
  claim @is_fed(order[at])

  path = Path { devices: @path_to(order, at) }
  prove @survives(path.devices, order[at])
}

// What was found has a path, by `path_to`. What has a path was found, by induction along that path.
proof fn Snapshot.search_is_exact(self, fed: Set<Device>) {
  require @is_closed(fed), @is_feeding_order(fed.keys())
  claim every device: Device { fed.has(device) == @is_fed(device) }

  prove every at in 0..fed.size { @is_fed(fed.keys()[at]) } by { @found_is_fed(fed.keys(), at) }
}

// ## The search up from a customer

spec fn Instant.is_upward_order(self, starts: [Device], order: [Device]) -> Bool {
  every at, device in order {
    starts.has(device) or any earlier in 0..at {
      not @fed.has(order[earlier]) and @snapshot().feeds(device, order[earlier])
    }
  }
}

// A path to a device that the search found goes on to a start, through devices that aren't fed.
proof fn Instant.path_goes_on(
  self,
  starts: [Device],
  order: [Device],
  at: Int,
  path: [Device],
  last: Int,
) {
  require @is_upward_order(starts, order), 0 <= at < order.size
  require @snapshot().is_path(path, order[at]), @snapshot().is_last_failure(path, last)
  claim @snapshot().is_nearest_failure(starts, path[last])
  decreases at

  if starts.has(order[at]) { return }
  earlier = order[..at].find_where(
    next => not @fed.has(next) and @snapshot().feeds(order[at], next)
  ) else return
  @path_goes_on(starts, order, earlier, path + [order[earlier]], last)
}

proof fn Instant.found_is_nearest(self, starts: [Device], order: [Device], at: Int) {
  require @is_upward_order(starts, order),
    0 <= at < order.size,
    @snapshot().is_own_failure(order[at])
  claim @snapshot().is_nearest_failure(starts, order[at])

  prove every path: Path {
    if @snapshot().survives(path.devices, order[at]) {
      @snapshot().is_nearest_failure(starts, order[at])
    }
  } by {
    @path_goes_on(starts, order, at, path.devices, path.devices.size - 1)
  }
}

// Nothing after the last failure on a lost path is fed, or the customer would be online. So the
// search goes back along that path as far as the failure.
proof fn WalkUp.reaches(self, path: [Device], device: Device, last: Int, at: Int) {
  spec now = @instant.snapshot()

  require @reached.has(device), @instant.down.has(device) or not @instant.fed.has(device)
  require now.is_path(path, device), now.is_last_failure(path, last), last <= at < path.size

  claim @reached.has(path[at]) and (at == last or not @instant.fed.has(path[at]))

  decreases path.size - at

  if at + 1 < path.size { @reaches(path, device, last, at + 1) }
}

proof fn WalkUp.nearest_is_found(self, served_by: [Device], cause: Device) {
  spec now = @instant.snapshot()

  require @has_reached(served_by), not now.is_online(served_by)
  require now.is_nearest_failure(served_by, cause)

  claim @stops.has(cause)

  prove every device in served_by {
    every path: Path {
      every at in 0..path.devices.size {
        if now.is_path(path.devices, device) and now.is_last_failure(path.devices, at) {
          @stops.has(path.devices[at])
        }
      }
    }
  } by {
    @reaches(path.devices, device, at, at)
  }
}

// If a stop were up, then the device below it would be fed, or the customer would be online.
proof fn Instant.stop_is_down(self, served_by: [Device], order: [Device], at: Int) {
  require @is_upward_order(served_by, order), 0 <= at < order.size, @fed.has(order[at])
  require not @snapshot().is_online(served_by)
  claim @down.has(order[at])

  if served_by.has(order[at]) { return }
  below = order[..at].first_where(next => not @fed.has(next) and @snapshot().feeds(order[at], next))
    else return
  if not @down.has(order[at]) { @snapshot().feeding_goes_on(order[at], below) }
}

// This is for a walk that began at just one customer's devices.
proof fn WalkUp.stops_at_nearest_failures(self, served_by: [Device]) {
  spec now = @instant.snapshot()
  spec order = @reached.keys()

  require @has_reached(served_by), @instant.is_upward_order(served_by, order)
  require not now.is_online(served_by)

  claim every device: Device {
    @stops.has(device) == now.is_nearest_failure(served_by, device)
  }

  prove every at in 0..order.size {
    if @instant.fed.has(order[at]) { @instant.down.has(order[at]) }
  } by {
    @instant.stop_is_down(served_by, order, at)
  }

  prove every at in 0..order.size {
    if now.is_own_failure(order[at]) { now.is_nearest_failure(served_by, order[at]) }
  } by {
    @instant.found_is_nearest(served_by, order, at)
  }

  prove every device: Device {
    if now.is_nearest_failure(served_by, device) { @stops.has(device) }
  } by {
    @nearest_is_found(served_by, device)
  }
}

// ## What follows from the rules

// On a path to a customer who isn't online, the last device that's fed has to be down.
proof fn Instant.path_has_cause(self, served_by: [Device], path: [Device], device: Device) {
  require not @snapshot().is_online(served_by), served_by.has(device)
  require @snapshot().is_path(path, device)
  claim any cause in path { @snapshot().is_nearest_failure(served_by, cause) }

  last = path.find_last_where(step => @fed.has(step)) else return
  whole = Path { devices: path }
  prove @snapshot().is_last_failure(whole.devices, last)
}

proof fn Instant.outage_has_cause(self, served_by: [Device]) {
  require not @snapshot().is_online(served_by)
  claim if @snapshot().is_connected(served_by) {
    any cause: Device { @snapshot().is_nearest_failure(served_by, cause) }
  }

  prove every device in served_by {
    every path: Path {
      if @snapshot().is_path(path.devices, device) {
        any cause: Device { @snapshot().is_nearest_failure(served_by, cause) }
      }
    }
  } by {
    @path_has_cause(served_by, path.devices, device)
  }
}

proof fn Instant.causes_are_fair(self, served_by: [Device], causes: [Device]) {
  spec now = @snapshot()

  require now.has_causes(served_by, causes)

  claim now.is_fair(served_by, causes)

  if now.is_online(served_by) { return }
  prove every device in served_by {
    every path: Path {
      if now.is_path(path.devices, device) {
        any step in path.devices { causes.has(step) }
      }
    }
  } by {
    @path_has_cause(served_by, path.devices, device)
  }
}

// ## The search down from a failure

spec fn Instant.is_downward_order(self, failure: Device, order: [Device]) -> Bool {
  every at, device in order {
    device == failure
      or (not @fed.has(device)
        and any earlier in 0..at { @snapshot().feeds(order[earlier], device) })
  }
}

// Whether `walk` begins at a failure, and goes on to all that it can of what this one passed.
spec fn WalkUp.is_walked_back_by(self, walk: WalkDown) -> Bool {
  @instant.fed.has(walk.failure)
    and @instant.down.has(walk.failure)
    and walk.reached.has(walk.failure)
    and @instant.is_downward_order(walk.failure, walk.reached.keys())
    and every link in @instant.network.links {
      if walk.reached.has(link.upstream) and @passes(link.downstream) {
        walk.reached.has(link.downstream)
      }
    }
}

// Goes on from `lead`, which is a path to the failure, to a device that the search found.
spec fn Instant.path_down(
  self,
  failure: Device,
  lead: [Device],
  order: [Device],
  at: Int,
) -> [Device] {
  require @is_downward_order(failure, order), 0 <= at < order.size
  require @snapshot().is_path(lead, failure), @snapshot().is_own_failure(failure)
  claim @snapshot().is_path(result, order[at])
  claim @snapshot().is_last_failure(result, lead.size - 1) and result[lead.size - 1] == failure
  decreases at

  if order[at] == failure { return lead }
  earlier = order[..at].find_where(other => @snapshot().feeds(other, order[at])) else return []
  @path_down(failure, lead, order, earlier) + [order[at]]
}

proof fn Instant.found_is_below(
  self,
  failure: Device,
  lead: [Device],
  order: [Device],
  at: Int,
  served_by: [Device],
) {
  require @is_downward_order(failure, order), 0 <= at < order.size, served_by.has(order[at])
  require @snapshot().is_path(lead, failure), @snapshot().is_own_failure(failure)
  claim @snapshot().is_nearest_failure(served_by, failure)

  path = Path { devices: @path_down(failure, lead, order, at) }
  prove @snapshot().is_path(path.devices, order[at])
  prove @snapshot().is_last_failure(path.devices, lead.size - 1)
}

// The search up went along a lost path as far as its last failure, so the search down goes back.
proof fn WalkUp.walk_down_reaches(
  self,
  walk: WalkDown,
  path: [Device],
  device: Device,
  last: Int,
  at: Int,
) {
  spec now = @instant.snapshot()

  require @is_walked_back_by(walk)
  require @reached.has(device), @instant.down.has(device) or not @instant.fed.has(device)
  require now.is_path(path, device), now.is_last_failure(path, last)
  require path[last] == walk.failure, last <= at < path.size

  claim walk.reached.has(path[at])

  decreases at

  if at > last {
    @walk_down_reaches(walk, path, device, last, at - 1)
    @reaches(path, device, last, at)
  }
}

proof fn WalkUp.walk_down_is_exact(self, walk: WalkDown, served_by: [Device]) {
  spec now = @instant.snapshot()

  require @is_walked_back_by(walk), @has_reached(served_by), not now.is_online(served_by)

  claim now.is_nearest_failure(served_by, walk.failure)
    == any device in served_by { walk.reached.has(device) }

  order = walk.reached.keys()
  prove now.is_fed(walk.failure)
  prove every at in 0..order.size {
    every lead: Path {
      if served_by.has(order[at]) and now.survives(lead.devices, walk.failure) {
        now.is_nearest_failure(served_by, walk.failure)
      }
    }
  } by {
    @instant.found_is_below(walk.failure, lead.devices, order, at, served_by)
  }

  prove every device in served_by {
    every path: Path {
      every at in 0..path.devices.size {
        if now.is_path(path.devices, device)
            and now.is_last_failure(path.devices, at)
            and path.devices[at] == walk.failure {
          walk.reached.has(device)
        }
      }
    }
  } by {
    @walk_down_reaches(walk, path.devices, device, at, path.devices.size - 1)
  }
}

// ## What the causes depend on

spec fn Instant.is_feeder(self, feeder: Device, device: Device) -> Bool {
  @snapshot().feeds(feeder, device)
    and not @down.has(feeder)
    and @fed.position(feeder) is some(earlier)
    and @fed.position(device) is some(later)
    and earlier < later
}

spec fn Instant.earlier_feeder(self, device: Device) -> Device {
  require @fed.has(device), not @network.cores.has(device)
  claim @is_feeder(result, device) and @fed.has(result)

  at = @fed.position(device) else return device
  @fed.keys()[..at].first_where(other => not @down.has(other) and @snapshot().feeds(other, device))
    else device
}

spec fn Instant.has_feeders(self, paths: Set<Device>) -> Bool {
  every device in paths {
    @fed.has(device)
      and (@network.cores.has(device) or any feeder in paths { @is_feeder(feeder, device) })
  }
}

proof fn Snapshot.core_is_fed(self, core: Device) {
  require @cores.has(core)
  claim @is_fed(core)

  path = Path { devices: [core] }
  prove @survives(path.devices, core)
}

proof fn Snapshot.feeding_goes_on(self, feeder: Device, device: Device) {
  require @is_fed(feeder), not @down.has(feeder), @feeds(feeder, device)
  claim @is_fed(device)

  prove every path: Path {
    if @survives(path.devices, feeder) { @is_fed(device) }
  } by {
    longer = Path { devices: path.devices + [device] }
    prove @survives(longer.devices, device)
  }
}

// A device stays fed as long as its feeders, back to the core, stay up.
proof fn Instant.stays_fed(self, other: Snapshot, paths: Set<Device>, device: Device) {
  require @has_feeders(paths), @snapshot().agrees_on(other, paths), paths.has(device)
  claim other.is_fed(device)
  decreases @fed.position(device) else 0

  if paths.keys().first_where(upstream => @is_feeder(upstream, device)) is some(feeder) {
    @stays_fed(other, paths, feeder)
    other.feeding_goes_on(feeder, device)
  } else {
    other.core_is_fed(device)
  }
}

// A device stays cut off as long as the failures at which the walk stopped stay down.
proof fn WalkUp.stays_cut_off(self, other: Snapshot, path: [Device], device: Device, at: Int) {
  spec network = @instant.network

  require identical(other.cores, network.cores), identical(other.links, network.links)
  require every stop in @stops { other.down.has(stop) == @instant.down.has(stop) }
  require other.survives(path, device), 0 <= at < path.size, @reached.has(path[at])

  claim @instant.fed.has(path[at])

  decreases at

  if at > 0 and not @instant.fed.has(path[at]) {
    prove network.links.has(Link { upstream: path[at - 1], downstream: path[at] })
    @stays_cut_off(other, path, device, at - 1)
    prove @stops.has(path[at - 1]) and not other.down.has(path[at - 1])
    prove not @instant.down.has(path[at - 1])
  }
}

// Whether a walk up from the customer meets the same things here as in `other`.
spec fn Snapshot.looks_like(
  self,
  other: Snapshot,
  reached: Set<Device>,
  served_by: [Device],
) -> Bool {
  identical(other.cores, @cores)
    and identical(other.links, @links)
    and (every device in served_by {
      reached.has(device) and other.down.has(device) == @down.has(device)
    })
    and (every device in reached {
      other.is_fed(device) == @is_fed(device)
        and if @is_fed(device) { other.down.has(device) == @down.has(device) }
    })
    and every link in @links {
      if reached.has(link.downstream) and not @is_fed(link.downstream) {
        reached.has(link.upstream)
      }
    }
}

// Going back along a lost path, nothing is fed in either until the last failure.
proof fn Snapshot.failure_is_reached(
  self,
  other: Snapshot,
  reached: Set<Device>,
  served_by: [Device],
  path: [Device],
  device: Device,
  last: Int,
  at: Int,
) {
  require @looks_like(other, reached, served_by), not @is_online(served_by), served_by.has(device)
  require @is_path(path, device), @is_last_failure(path, last), last <= at < path.size
  claim reached.has(path[at]) and (at == last or not @is_fed(path[at]))
  claim every later in at + 1..path.size { not other.is_fed(path[later]) }
  decreases path.size - at

  if at + 1 < path.size {
    @failure_is_reached(other, reached, served_by, path, device, last, at + 1)
    if @is_fed(path[at]) and not @down.has(path[at]) { @feeding_goes_on(path[at], path[at + 1]) }
  }
}

proof fn Snapshot.blame_carries_over(
  self,
  other: Snapshot,
  reached: Set<Device>,
  served_by: [Device],
  cause: Device,
) {
  require @looks_like(other, reached, served_by), not @is_online(served_by)
  require @is_nearest_failure(served_by, cause)
  claim other.is_nearest_failure(served_by, cause) and reached.has(cause) and @is_fed(cause)

  prove every device in served_by {
    every path: Path {
      every at in 0..path.devices.size {
        if @is_path(path.devices, device) and @is_last_failure(path.devices, at) {
          reached.has(path.devices[at])
            and other.is_path(path.devices, device)
            and other.is_last_failure(path.devices, at)
        }
      }
    }
  } by {
    @failure_is_reached(other, reached, served_by, path.devices, device, at, at)
  }
}

proof fn Snapshot.same_blame(self, other: Snapshot, reached: Set<Device>, served_by: [Device]) {
  require @looks_like(other, reached, served_by)
  claim other.is_offline(served_by) == @is_offline(served_by)
  claim every device: Device {
    other.blames(served_by, device) == @blames(served_by, device)
  }

  claim every device: Device {
    if @blames(served_by, device) {
      served_by.has(device) or (reached.has(device) and @is_fed(device))
    }
  }

  prove other.is_online(served_by) == @is_online(served_by)
  prove other.is_connected(served_by) == @is_connected(served_by)

  if @is_online(served_by) { return }

  // Each looks like the other, so blame carries over both ways.
  prove every cause: Device {
    if @is_nearest_failure(served_by, cause) {
      other.is_nearest_failure(served_by, cause) and reached.has(cause) and @is_fed(cause)
    }
  } by {
    @blame_carries_over(other, reached, served_by, cause)  // This is from here to `other`.
  }

  prove every cause: Device {
    if other.is_nearest_failure(served_by, cause) { @is_nearest_failure(served_by, cause) }
  } by {
    other.blame_carries_over(self, reached, served_by, cause)
  }
}

proof fn WalkUp.is_the_same(self, other: Snapshot, paths: Set<Device>, served_by: [Device]) {
  spec now = @instant.snapshot()

  require @instant.has_feeders(paths), every stop in @stops { paths.has(stop) }
  require now.agrees_on(other, paths), @has_reached(served_by)
  require every device in served_by { other.down.has(device) == @instant.down.has(device) }

  claim now.looks_like(other, @reached, served_by)

  prove every device in @reached {
    if @instant.fed.has(device) { other.is_fed(device) }
  } by {
    @instant.stays_fed(other, paths, device)
  }

  prove every device in @reached {
    every path: Path {
      if other.survives(path.devices, device) { @instant.fed.has(device) }
    }
  } by {
    @stays_cut_off(other, path.devices, device, path.devices.size - 1)
  }
}

proof fn WalkUp.decides(self, paths: Set<Device>, deciding: Set<Device>, served_by: [Device]) {
  spec now = @instant.snapshot()

  require @instant.has_feeders(paths), every stop in @stops { paths.has(stop) }
  require every device in paths { deciding.has(device) }
  require @has_reached(served_by), every device in served_by { deciding.has(device) }

  claim now.is_decided_by(deciding, served_by)

  prove every device: Device {
    if now.blames(served_by, device) { deciding.has(device) }
  } by {
    now.same_blame(now, @reached, served_by)
    prove served_by.has(device) or @stops.has(device)
  }

  prove every other: Snapshot {
    if now.agrees_on(other, deciding) {
      other.is_offline(served_by) == now.is_offline(served_by) and every device: Device {
        other.blames(served_by, device) == now.blames(served_by, device)
      }
    }
  } by {
    prove now.agrees_on(other, paths)
    @is_the_same(other, paths, served_by)
    now.same_blame(other, @reached, served_by)
  }
}
