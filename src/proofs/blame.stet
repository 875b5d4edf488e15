// Why the two searches in blame.stet find what its claims say about paths.
part of blame

// ## The search down from the core

spec fn Network.is_closed(self, down: Set<Device>, fed: Set<Device>) -> Bool {
  (every core in @cores { fed.has(core) }) and every link in @links {
    if fed.has(link.upstream) and not down.has(link.upstream) { fed.has(link.downstream) }
  }
}

spec fn Network.is_feeding_order(self, down: Set<Device>, order: [Device]) -> Bool {
  every at, device in order {
    @cores.has(device) or any earlier in 0..at {
      not down.has(order[earlier]) and @feeds(order[earlier], device)
    }
  }
}

spec fn Network.path_to(self, down: Set<Device>, order: [Device], at: Int) -> [Device] {
  require @is_feeding_order(down, order), 0 <= at < order.size
  claim @survives(down, result, order[at])
  decreases at

  if @cores.has(order[at]) { return [order[at]] }
  earlier =
    order[..at].find_where(other => not down.has(other) and @feeds(other, order[at])) else return []
  @path_to(down, order, earlier) + [order[at]]
}

proof fn Network.found_is_fed(self, down: Set<Device>, order: [Device], at: Int) {
  require @is_feeding_order(down, order), 0 <= at < order.size
  claim @has_surviving_path(down, order[at])

  path = Path { devices: @path_to(down, order, at) }
  prove @survives(down, path.devices, order[at])
}

// What was found has a path, by `path_to`. What has a path was found, by induction along that path.
proof fn Network.search_is_exact(self, down: Set<Device>, fed: Set<Device>) {
  require @is_closed(down, fed), @is_feeding_order(down, fed.keys())
  claim every device: Device { fed.has(device) == @has_surviving_path(down, device) }

  prove every at in 0..fed.size { @has_surviving_path(down, fed.keys()[at]) } by {
    @found_is_fed(down, fed.keys(), at)
  }
}

// ## The search up from a customer

spec fn Instant.is_walk_up(self, starts: [Device], order: [Device]) -> Bool {
  every at, device in order {
    starts.has(device) or any earlier in 0..at {
      not @fed.has(order[earlier]) and @network.feeds(device, order[earlier])
    }
  }
}

proof fn Instant.walk_stays(self, starts: [Device], order: [Device], at: Int) {
  require @is_walk_up(starts, order), 0 <= at < order.size
  claim if every start in starts { @fed.has(start) } { starts.has(order[at]) }
  decreases at

  prove every earlier in 0..at {
    if every start in starts { @fed.has(start) } { starts.has(order[earlier]) }
  } by {
    @walk_stays(starts, order, earlier)
  }
}

spec fn Instant.stops_only_at(self, behind: Set<Device>, stops: [Device]) -> Bool {
  (every device in behind {
    if @fed.has(device) { stops.has(device) }
  })
    and every link in @network.links {
      if behind.has(link.downstream) and not @fed.has(link.downstream) { behind.has(link.upstream) }
    }
}

// Going back along any path, the search carries on until it meets a fed device. The core is one.
proof fn Instant.stops_cut(self, behind: Set<Device>, stops: [Device], device: Device) {
  require @stops_only_at(behind, stops), behind.has(device)
  claim @network.is_cut_by(stops, device)
}
