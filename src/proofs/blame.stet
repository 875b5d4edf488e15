// Why the two searches in blame.stet find what its claims say about paths.
part of blame

// ## The search down from the core

spec fn Snapshot.is_closed(self, fed: Set<Device>) -> Bool {
  (every core in @cores { fed.has(core) }) and every link in @links {
    if fed.has(link.upstream) and not @down.has(link.upstream) { fed.has(link.downstream) }
  }
}

spec fn Snapshot.is_feeding_order(self, order: [Device]) -> Bool {
  every at, device in order {
    @cores.has(device) or any earlier in 0..at {
      not @down.has(order[earlier]) and @feeds(order[earlier], device)
    }
  }
}

spec fn Snapshot.path_to(self, order: [Device], at: Int) -> [Device] {
  require @is_feeding_order(order), 0 <= at < order.size
  claim @survives(result, order[at])
  decreases at

  if @cores.has(order[at]) { return [order[at]] }
  earlier = order[..at].find_where(other => not @down.has(other) and @feeds(other, order[at]))
    else return []
  @path_to(order, earlier) + [order[at]]
}

proof fn Snapshot.found_is_fed(self, order: [Device], at: Int) {
  require @is_feeding_order(order), 0 <= at < order.size
  claim @is_fed(order[at])

  path = Path { devices: @path_to(order, at) }
  prove @survives(path.devices, order[at])
}

// What was found has a path, by `path_to`. What has a path was found, by induction along that path.
proof fn Snapshot.search_is_exact(self, fed: Set<Device>) {
  require @is_closed(fed), @is_feeding_order(fed.keys())
  claim every device: Device { fed.has(device) == @is_fed(device) }

  prove every at in 0..fed.size { @is_fed(fed.keys()[at]) } by { @found_is_fed(fed.keys(), at) }
}

// ## The search up from a customer

spec fn Instant.is_walk_up(self, starts: [Device], order: [Device]) -> Bool {
  every at, device in order {
    starts.has(device) or any earlier in 0..at {
      not @fed.has(order[earlier]) and @snapshot().feeds(device, order[earlier])
    }
  }
}

proof fn Instant.walk_stays(self, starts: [Device], order: [Device], at: Int) {
  require @is_walk_up(starts, order), 0 <= at < order.size
  claim if every start in starts { @fed.has(start) } { starts.has(order[at]) }
  decreases at

  prove every earlier in 0..at {
    if every start in starts { @fed.has(start) } { starts.has(order[earlier]) }
  } by {
    @walk_stays(starts, order, earlier)
  }
}

spec fn Instant.stops_only_at(self, behind: Set<Device>, stops: [Device]) -> Bool {
  (every device in behind {
    if @fed.has(device) { stops.has(device) }
  })
    and every link in @network.links {
      if behind.has(link.downstream) and not @fed.has(link.downstream) { behind.has(link.upstream) }
    }
}

// Going back along any path, the search carries on until it meets a fed device. The core is one.
proof fn Instant.stops_cut(self, behind: Set<Device>, stops: [Device], device: Device) {
  require @stops_only_at(behind, stops), behind.has(device)
  claim @snapshot().is_cut_by(stops, device)
}

// A path to a device that the search found goes on to a start, through devices that aren't fed.
proof fn Instant.path_goes_on(
  self,
  starts: [Device],
  order: [Device],
  at: Int,
  path: [Device],
  last: Int,
) {
  require @is_walk_up(starts, order), 0 <= at < order.size
  require @snapshot().is_path(path, order[at]), @snapshot().is_last_failure(path, last)
  claim @snapshot().is_nearest_failure(starts, path[last])
  decreases at

  if starts.has(order[at]) { return }
  earlier = order[..at].find_where(
    next => not @fed.has(next) and @snapshot().feeds(order[at], next)
  ) else return
  @path_goes_on(starts, order, earlier, path + [order[earlier]], last)
}

proof fn Instant.found_is_nearest(self, starts: [Device], order: [Device], at: Int) {
  require @is_walk_up(starts, order), 0 <= at < order.size, @snapshot().is_own_failure(order[at])
  claim @snapshot().is_nearest_failure(starts, order[at])

  prove every path: Path {
    if @snapshot().survives(path.devices, order[at]) {
      @snapshot().is_nearest_failure(starts, order[at])
    }
  } by {
    @path_goes_on(starts, order, at, path.devices, path.devices.size - 1)
  }
}

// Nothing after the last failure on a lost path is fed, or the customer would be online. So the
// search goes back along that path as far as the failure.
proof fn Instant.walk_reaches(
  self,
  behind: Set<Device>,
  stops: [Device],
  path: [Device],
  device: Device,
  last: Int,
  at: Int,
) {
  require @stops_only_at(behind, stops),
    behind.has(device),
    @down.has(device) or not @fed.has(device)
  require @snapshot().is_path(path, device),
    @snapshot().is_last_failure(path, last),
    last <= at < path.size
  claim behind.has(path[at]) and (at == last or not @fed.has(path[at]))
  decreases path.size - at

  if at + 1 < path.size { @walk_reaches(behind, stops, path, device, last, at + 1) }
}

proof fn Instant.nearest_is_found(
  self,
  starts: [Device],
  behind: Set<Device>,
  stops: [Device],
  cause: Device,
) {
  require @stops_only_at(behind, stops), every start in starts { behind.has(start) }
  require not @snapshot().is_online(starts), @snapshot().is_nearest_failure(starts, cause)
  claim stops.has(cause)

  prove every start in starts {
    every path: Path {
      every at in 0..path.devices.size {
        if @snapshot().is_path(path.devices, start)
            and @snapshot().is_last_failure(path.devices, at) {
          stops.has(path.devices[at])
        }
      }
    }
  } by {
    @walk_reaches(behind, stops, path.devices, start, at, at)
  }
}
