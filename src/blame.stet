// Which devices are to blame for an outage, at one instant.
import graph

part proofs/blame

pub type Device = Int
pub data Link { upstream: Device, downstream: Device }

// The links may form rings.
pub type Network {
  pub readonly cores: List<Device>,
  pub readonly links: List<Link>,
  upstreams: Map<Device, List<Device>>,
  downstreams: Map<Device, List<Device>>,
}
  claim every a: Device {
    every b: Device {
      lists(@upstreams, b, a) == @links.has(Link { upstream: a, downstream: b })
    }
  }
  claim every a: Device {
    every b: Device {
      lists(@downstreams, a, b) == @links.has(Link { upstream: a, downstream: b })
    }
  }

spec fn lists(neighbors: Map<Device, List<Device>>, device: Device, neighbor: Device) -> Bool {
  neighbors.get(device) is some(listed) and listed.has(neighbor)
}

fn neighbors_of(neighbors: Map<Device, List<Device>>, device: Device) -> List<Device> {
  neighbors.get(device) else []
}

pub fn Network.new(cores: [Device], links: [Link]) -> Network {
  claim result.cores == cores and result.links == links

  var upstreams = Map<Device, List<Device>>(), downstreams = Map<Device, List<Device>>()
  for at, link in links {
    invariant every a: Device {
      every b: Device {
        lists(upstreams, b, a) == links[..at].has(Link { upstream: a, downstream: b })
      }
    }

    invariant every a: Device {
      every b: Device {
        lists(downstreams, a, b) == links[..at].has(Link { upstream: a, downstream: b })
      }
    }

    upstreams.get_or_insert(link.downstream, []).push(link.upstream)
    downstreams.get_or_insert(link.upstream, []).push(link.downstream)
  }

  Network { cores, links, upstreams, downstreams }
}

// ## Paths
// These are the terms in which the claims are stated.

pub spec fn Network.feeds(self, upstream: Device, downstream: Device) -> Bool {
  any link in @links { link.upstream == upstream and link.downstream == downstream }
}

// Whether `path` begins in the core, ends at `device`, and each device on it feeds the next.
pub spec fn Network.is_path(self, path: [Device], device: Device) -> Bool {
  path.size > 0
    and @cores.has(path[0])
    and path[path.size - 1] == device
    and every i in 1..path.size { @feeds(path[i - 1], path[i]) }
}

// Whether that path has nothing down on it, apart from perhaps the device itself.
pub spec fn Network.survives(self, down: Set<Device>, path: [Device], device: Device) -> Bool {
  @is_path(path, device) and every i in 0..path.size - 1 { not down.has(path[i]) }
}

pub spec data Path { devices: List<Device> }

pub spec fn Network.has_surviving_path(self, down: Set<Device>, device: Device) -> Bool {
  any path: Path { @survives(down, path.devices, device) }
}

// The devices that still have a path from the core, whether or not they're down themselves.
fn Network.fed_devices(self, down: Set<Device>) -> Set<Device> {
  claim @is_closed(down, result)
  claim every device: Device { result.has(device) == @has_surviving_path(down, device) }

  fed = graph.reachable(@cores, device => {
    if down.has(device) { [] } else { neighbors_of(@downstreams, device) }
  })

  prove @is_closed(down, fed)
  prove @is_feeding_order(down, fed.keys())
  proof @search_is_exact(down, fed)
  fed
}

// ## Blame

// A network, and which of its devices are down.
pub type Instant {
  pub readonly network: read Network,
  pub readonly down: read Set<Device>,
  fed: Set<Device>,
}
  claim @network.is_closed(@down, @fed)
  claim every device: Device {
    @fed.has(device) == @network.has_surviving_path(@down, device)
  }

pub fn Network.with_down(self, down: Set<Device>) -> Instant {
  claim identical(result.network, self) and identical(result.down, down)

  Instant { network: self, down, fed: @fed_devices(down) }
}

pub spec fn Instant.is_fed(self, device: Device) -> Bool {
  @network.has_surviving_path(@down, device)
}

// Whether every path from the core to `device` has one of `causes` on it.
pub spec fn Network.is_cut_by(self, causes: [Device], device: Device) -> Bool {
  every path: Path {
    if @is_path(path.devices, device) {
      any step in path.devices { causes.has(step) }
    }
  }
}

// Goes upstream from `starts` along every path, and returns the first device on each that the core
// still feeds. Whatever has failed beyond such a device makes no difference to it.
fn Instant.nearest_fed(self, starts: [Device]) -> List<Device> {
  claim every device in result { @fed.has(device) }
  claim every device in result { starts.has(device) or @down.has(device) }
  claim if every start in starts { @fed.has(start) } {
    every device in result { starts.has(device) }
  }

  claim every start in starts { @network.is_cut_by(result, start) }

  behind = graph.reachable(starts, device => {
    if @fed.has(device) { [] } else { neighbors_of(@network.upstreams, device) }
  })

  nearest = behind.keys().filter(device => @fed.has(device))
  prove @is_walk_up(starts, behind.keys())
  prove every at in 0..behind.size {
    if every start in starts { @fed.has(start) } { starts.has(behind.keys()[at]) }
  } by {
    @walk_stays(starts, behind.keys(), at)
  }

  prove @stops_only_at(behind, nearest)
  prove every start in starts { @network.is_cut_by(nearest, start) } by {
    @stops_cut(behind, nearest, start)
  }

  nearest
}

// Returns the devices to blame, in order of id, for a customer who's served by any one of
// `served_by`. There are none if the customer is online.
pub fn Instant.causes(self, served_by: [Device]) -> List<Device> {
  spec is_online = any device in served_by { @is_fed(device) and not @down.has(device) }
  claim if is_online { result.is_empty() }

  // While a path to it survives, a device's downtime is its own.
  claim if every device in served_by { @is_fed(device) } {
    every cause in result { served_by.has(cause) }
  }

  // No working device is blamed, and nor is one upstream that was only cut off by another.
  claim every cause in result { @down.has(cause) }
  claim every cause in result { served_by.has(cause) or @is_fed(cause) }

  // No outage goes unexplained: the blamed devices account for every lost path.
  claim if not is_online {
    every device in served_by { @network.is_cut_by(result, device) }
  }

  if served_by.any(device => @fed.has(device) and not @down.has(device)) { return [] }

  nearest = @nearest_fed(served_by)

  // If no path from the core was ever recorded, there's no upstream failure to blame.
  is_own = nearest.is_empty() and served_by.all(device => @down.has(device))
  if is_own { served_by.sorted() } else { nearest.sorted() }
}
