// Which devices are to blame for an outage, at one instant.
import graph

part proofs/blame

pub type Device = Int
pub data Link { upstream: Device, downstream: Device }

// The links may form rings.
pub type Network {
  pub readonly cores: List<Device>,
  pub readonly links: List<Link>,
  upstreams: Map<Device, List<Device>>,
  downstreams: Map<Device, List<Device>>,
}
  claim every a: Device {
    every b: Device {
      lists(@upstreams, b, a) == @links.has(Link { upstream: a, downstream: b })
    }
  }
  claim every a: Device {
    every b: Device {
      lists(@downstreams, a, b) == @links.has(Link { upstream: a, downstream: b })
    }
  }

spec fn lists(neighbors: Map<Device, List<Device>>, device: Device, neighbor: Device) -> Bool {
  neighbors.get(device) is some(listed) and listed.has(neighbor)
}

fn neighbors_of(neighbors: Map<Device, List<Device>>, device: Device) -> List<Device> {
  neighbors.get(device) else []
}

pub fn Network.new(cores: [Device], links: [Link]) -> Network {
  claim result.cores == cores and result.links == links

  var upstreams = Map<Device, List<Device>>(), downstreams = Map<Device, List<Device>>()
  for at, link in links {
    invariant every a: Device {
      every b: Device {
        lists(upstreams, b, a) == links[..at].has(Link { upstream: a, downstream: b })
      }
    }

    invariant every a: Device {
      every b: Device {
        lists(downstreams, a, b) == links[..at].has(Link { upstream: a, downstream: b })
      }
    }

    upstreams.get_or_insert(link.downstream, []).push(link.upstream)
    downstreams.get_or_insert(link.upstream, []).push(link.downstream)
  }

  Network { cores, links, upstreams, downstreams }
}

// ## The rules
// These are the terms in which the claims are stated. A customer is served by any one of the
// devices in `served_by`.

// All that blame depends on.
pub spec data Snapshot { cores: List<Device>, links: List<Link>, down: List<Device> }

pub spec data Path { devices: List<Device> }

pub spec fn Snapshot.feeds(self, upstream: Device, downstream: Device) -> Bool {
  any link in @links { link.upstream == upstream and link.downstream == downstream }
}

// Whether `path` begins in the core, ends at `device`, and each device on it feeds the next.
pub spec fn Snapshot.is_path(self, path: [Device], device: Device) -> Bool {
  path.size > 0
    and @cores.has(path[0])
    and path[path.size - 1] == device
    and every i in 1..path.size { @feeds(path[i - 1], path[i]) }
}

// Whether that path has nothing down on it, apart from perhaps the device itself.
pub spec fn Snapshot.survives(self, path: [Device], device: Device) -> Bool {
  @is_path(path, device) and every i in 0..path.size - 1 { not @down.has(path[i]) }
}

pub spec fn Snapshot.is_fed(self, device: Device) -> Bool {
  any path: Path { @survives(path.devices, device) }
}

// Whether every path from the core to `device` has one of `causes` on it.
pub spec fn Snapshot.is_cut_by(self, causes: [Device], device: Device) -> Bool {
  every path: Path {
    if @is_path(path.devices, device) {
      any step in path.devices { causes.has(step) }
    }
  }
}

pub spec fn Snapshot.is_online(self, served_by: [Device]) -> Bool {
  any device in served_by { @is_fed(device) and not @down.has(device) }
}

// Whether any path to the customer is recorded, working or not.
pub spec fn Snapshot.is_connected(self, served_by: [Device]) -> Bool {
  any device in served_by {
    any path: Path { @is_path(path.devices, device) }
  }
}

pub spec fn Snapshot.is_offline(self, served_by: [Device]) -> Bool {
  if @is_connected(served_by) { return not @is_online(served_by) }
  served_by.size > 0 and every device in served_by { @down.has(device) }
}

pub spec fn Snapshot.is_own_failure(self, device: Device) -> Bool {
  @down.has(device) and @is_fed(device)
}

pub spec fn Snapshot.is_last_failure(self, path: [Device], at: Int) -> Bool {
  0 <= at < path.size
    and @is_own_failure(path[at])
    and every later in at + 1..path.size { not @is_own_failure(path[later]) }
}

// Whether, on some path to the customer, `cause` is the failure of its own that's nearest to them.
pub spec fn Snapshot.is_nearest_failure(self, served_by: [Device], cause: Device) -> Bool {
  any device in served_by {
    any path: Path {
      @is_path(path.devices, device) and any at in 0..path.devices.size {
        path.devices[at] == cause and @is_last_failure(path.devices, at)
      }
    }
  }
}

pub spec fn Snapshot.blames(self, served_by: [Device], device: Device) -> Bool {
  if not @is_offline(served_by) { return false }
  if @is_connected(served_by) {
    @is_nearest_failure(served_by, device)
  } else {
    served_by.has(device)
  }
}

// Whether `other` has the same network, in which each of `devices` is as it is here.
pub spec fn Snapshot.agrees_on(self, other: Snapshot, devices: Set<Device>) -> Bool {
  identical(other.cores, @cores) and identical(other.links, @links) and every device: Device {
    if devices.has(device) { other.down.has(device) == @down.has(device) }
  }
}

// Whether the customer's downtime and its causes depend on `devices` alone, and are among them.
pub spec fn Snapshot.is_decided_by(self, devices: Set<Device>, served_by: [Device]) -> Bool {
  opaque
  (every device: Device {
    if @blames(served_by, device) { devices.has(device) }
  })
    and every other: Snapshot {
      if @agrees_on(other, devices) {
        other.is_offline(served_by) == @is_offline(served_by) and every device: Device {
          other.blames(served_by, device) == @blames(served_by, device)
        }
      }
    }
}

// Whether `devices` are in order of id, with none listed twice.
pub spec fn is_ascending(devices: [Device]) -> Bool {
  every j in 0..devices.size {
    every i in 0..j { devices[i] < devices[j] }
  }
}

// Whether `causes` are just the devices to blame for a customer's downtime, in order of id.
pub spec fn Snapshot.has_causes(self, served_by: [Device], causes: [Device]) -> Bool {
  (every device: Device { causes.has(device) == @blames(served_by, device) })
    and causes.is_empty() == not @is_offline(served_by)
    and is_ascending(causes)
}

// What must never happen, whatever `blames` says.
pub spec fn Snapshot.is_fair(self, served_by: [Device], causes: [Device]) -> Bool {
  opaque

  // A customer with a working path has no downtime.
  spares_the_online = if @is_online(served_by) { causes.is_empty() }

  // While a path to it survives, a device's downtime is its own.
  spares_upstream = if every device in served_by { @is_fed(device) } {
    every cause in causes { served_by.has(cause) }
  }

  // No working device is blamed, and nor is one upstream that was only cut off by another.
  blames_only_failures = every cause in causes {
    @down.has(cause) and (served_by.has(cause) or @is_fed(cause))
  }

  // No outage goes unexplained: the blamed devices account for every lost path.
  explains_every_path = if not @is_online(served_by) {
    every device in served_by { @is_cut_by(causes, device) }
  }

  spares_the_online and spares_upstream and blames_only_failures and explains_every_path
}

// ## What the core still feeds

pub spec fn Network.snapshot(self, down: Set<Device>) -> Snapshot {
  Snapshot { cores: @cores, links: @links, down: down.keys() }
}

// The devices that still have a path from the core, whether or not they're down themselves.
fn Network.fed_devices(self, down: Set<Device>) -> Set<Device> {
  spec now = @snapshot(down)
  claim now.is_closed(result) and now.is_feeding_order(result.keys())
  claim every device: Device { result.has(device) == now.is_fed(device) }

  fed = graph.reachable(@cores, device => {
    if down.has(device) { [] } else { neighbors_of(@downstreams, device) }
  })

  prove now.is_closed(fed)
  prove now.is_feeding_order(fed.keys())
  proof now.search_is_exact(fed)
  fed
}

// A network, and which of its devices are down.
pub type Instant {
  pub readonly network: read Network,
  pub readonly down: read Set<Device>,
  fed: Set<Device>,  // nearest to the core first
}
  claim @network.snapshot(@down).is_closed(@fed)
  claim @network.snapshot(@down).is_feeding_order(@fed.keys())
  claim every device: Device { @fed.has(device) == @network.snapshot(@down).is_fed(device) }

pub fn Network.with_down(self, down: Set<Device>) -> Instant {
  claim identical(result.network, self) and identical(result.down, down)

  Instant { network: self, down, fed: @fed_devices(down) }
}

pub spec fn Instant.snapshot(self) -> Snapshot { @network.snapshot(@down) }

fn Instant.is_online(self, served_by: [Device]) -> Bool {
  claim result == @snapshot().is_online(served_by)

  served_by.any(device => @fed.has(device) and not @down.has(device))
}

// ## Finding the causes

// `deciding` has devices that settle the causes: as long as none of these goes down or comes up, it
// doesn't matter what the rest of the network does. They're the customers' own devices, the
// failures that cut those off, and one surviving path to each that has any.
pub data Survey { causes: List<List<Device>>, deciding: Set<Device> }

// Finds the causes of each of `customers`, in that order, and what those depend on. It's the only
// way to get causes from this module, so its claims hold whichever search finds them.
pub fn Instant.survey(self, customers: [List<Device>]) -> Survey {
  spec now = @snapshot()
  claim result.causes.size == customers.size
  claim every i, served_by in customers { now.has_causes(served_by, result.causes[i]) }
  claim every i, served_by in customers { now.is_fair(served_by, result.causes[i]) }
  claim every served_by in customers { now.is_decided_by(result.deciding, served_by) }

  starts = customers.flat_map(served_by => served_by)
  walk = @walk_up(starts)
  paths = @paths_to(walk.stops)
  deciding = Set.of(starts).union(paths)
  prove every served_by in customers {
    every device in served_by { starts.has(device) }
  }

  prove every served_by in customers { now.is_decided_by(deciding, served_by) } by {
    walk.decides(paths, deciding, served_by)
  }

  causes = walk.causes_of_each(customers)
  prove every i, served_by in customers { now.is_fair(served_by, causes[i]) } by {
    @causes_are_fair(served_by, causes[i])
  }

  Survey { causes, deciding }
}

// There are two searches, which find the same causes. One walks up from each customer who isn't
// online, and the other walks down from each failure. Any walk may cover most of the network, so
// this picks the search that takes fewer.
fn WalkUp.causes_of_each(self, customers: [List<Device>]) -> List<List<Device>> {
  spec now = @instant.snapshot()
  proved require every served_by in customers { @has_reached(served_by) }
  claim result.size == customers.size
  claim every i, served_by in customers { now.has_causes(served_by, result[i]) }

  failure_count = @stops.count(stop => @instant.down.has(stop))
  if customers.count(served_by => not @instant.is_online(served_by)) <= failure_count {
    return customers.map(served_by => @instant.causes(served_by))
  }

  walks = @walks_down()
  customers.map(served_by => walks.causes(served_by))
}

// The causes of a customer who isn't online, given the failures that are nearest to them.
fn Instant.causes_given(self, served_by: [Device], nearest: [Device]) -> List<Device> {
  spec now = @snapshot()
  proved require not now.is_online(served_by)
  proved require every device: Device {
    nearest.has(device) == now.is_nearest_failure(served_by, device)
  }

  claim now.has_causes(served_by, result)

  proof @outage_has_cause(served_by)
  prove nearest.is_empty() == not now.is_connected(served_by)

  // If no path from the core was ever recorded, there's no upstream failure to blame.
  is_own = nearest.is_empty() and served_by.all(device => @down.has(device))
  ascending(if is_own { served_by } else { nearest })
}

fn ascending(devices: [Device]) -> List<Device> {
  claim is_ascending(result)
  claim every device: Device { result.has(device) == devices.has(device) }

  var sorted = devices.sorted()
  sorted.dedup()
  sorted
}

// ## The search up from a customer

// A walk upstream along every path, as far as the first device on each that the core still feeds.
// Whatever has failed beyond such a stop makes no difference to the devices below it.
type WalkUp { instant: read Instant, reached: Set<Device>, stops: List<Device> }
  claim every stop in @stops { @reached.has(stop) and @instant.fed.has(stop) }
  claim every device in @reached {
    if @instant.fed.has(device) { @stops.has(device) }
  }
  claim every link in @instant.network.links {
    if @passes(link.downstream) { @reached.has(link.upstream) }
  }

// Whether the walk goes through `device`, and doesn't stop there.
fn WalkUp.passes(self, device: Device) -> Bool {
  @reached.has(device) and not @instant.fed.has(device)
}

spec fn WalkUp.has_reached(self, devices: [Device]) -> Bool {
  every device in devices { @reached.has(device) }
}

fn Instant.walk_up(self, starts: [Device]) -> WalkUp {
  claim identical(result.instant, self) and result.has_reached(starts)
  claim @is_upward_order(starts, result.reached.keys())

  reached = graph.reachable(starts, device => {
    if @fed.has(device) { [] } else { neighbors_of(@network.upstreams, device) }
  })

  WalkUp { instant: self, reached, stops: reached.keys().filter(device => @fed.has(device)) }
}

// Returns the devices to blame for a customer's downtime. There are none if they're not offline.
fn Instant.causes(self, served_by: [Device]) -> List<Device> {
  claim @snapshot().has_causes(served_by, result)

  if @is_online(served_by) { return [] }

  walk = @walk_up(served_by)
  proof walk.stops_at_nearest_failures(served_by)
  @causes_given(served_by, walk.stops)
}

// ## The search down from the failures

// A failure of a device's own, and the devices to which it's the nearest failure on some path.
data WalkDown { failure: Device, reached: Set<Device> }

// A walk down from each failure at which `up` stopped, back through the devices that it passed.
type WalksDown { up: read WalkUp, walks: List<WalkDown> }
  claim every walk in @walks { @up.is_walked_back_by(walk) }
  claim every stop in @up.stops {
    if @up.instant.down.has(stop) {
      any walk in @walks { walk.failure == stop }
    }
  }

fn WalkUp.walks_down(self) -> WalksDown {
  claim identical(result.up, self)

  failures = @stops.filter(stop => @instant.down.has(stop))
  WalksDown { up: self, walks: failures.map(failure => @walk_down(failure)) }
}

fn WalkUp.walk_down(self, failure: Device) -> WalkDown {
  spec network = @instant.network
  proved require @instant.fed.has(failure), @instant.down.has(failure)
  claim result.failure == failure and @is_walked_back_by(result)

  reached = graph.reachable([failure], device => {
    neighbors_of(@instant.network.downstreams, device).filter(next => @passes(next))
  })

  prove @instant.is_downward_order(failure, reached.keys())
  prove every link in network.links {
    if reached.has(link.upstream) and @passes(link.downstream) { reached.has(link.downstream) }
  } by {
    prove lists(network.downstreams, link.upstream, link.downstream)
    prove neighbors_of(network.downstreams, link.upstream)
      .filter(next => @passes(next))
      .has(link.downstream)
  }

  WalkDown { failure, reached }
}

// Returns what `Instant.causes` would, without another walk.
fn WalksDown.causes(self, served_by: [Device]) -> List<Device> {
  spec now = @up.instant.snapshot()
  proved require @up.has_reached(served_by)
  claim now.has_causes(served_by, result)

  if @up.instant.is_online(served_by) { return [] }

  var nearest = List<Device>()
  for at, walk in @walks {
    invariant every cause in nearest { now.is_nearest_failure(served_by, cause) }
    invariant every done in @walks[..at] {
      if now.is_nearest_failure(served_by, done.failure) { nearest.has(done.failure) }
    }

    proof @up.walk_down_is_exact(walk, served_by)
    if served_by.any(device => walk.reached.has(device)) { nearest.push(walk.failure) }
  }

  prove every cause: Device {
    if now.is_nearest_failure(served_by, cause) { nearest.has(cause) }
  } by {
    @up.nearest_is_found(served_by, cause)
  }

  @up.instant.causes_given(served_by, nearest)
}

// ## What the causes depend on

// The devices on one surviving path to each of `ends`.
fn Instant.paths_to(self, ends: [Device]) -> Set<Device> {
  proved require every end in ends { @fed.has(end) }
  claim (every end in ends { result.has(end) }) and @has_feeders(result)

  paths = graph.reachable(ends, device => {
    if @feeder_of(device) is some(feeder) { [feeder] } else { [] }
  })

  prove every at in 0..paths.size { @fed.has(paths.keys()[at]) }
  prove every device in paths {
    if @feeder_of(device) is some(feeder) { paths.has(feeder) }
  }

  paths
}

// The device before this one on a shortest surviving path, unless it's in the core or has none.
fn Instant.feeder_of(self, device: Device) -> Device? {
  claim if @fed.has(device) and not @network.cores.has(device) {
    result is some(feeder) and @is_feeder(feeder, device)
  }

  claim if result is some(feeder) { @fed.has(feeder) }

  if @network.cores.has(device) { return none }
  upstreams = neighbors_of(@network.upstreams, device)
  feeders = upstreams.filter(upstream => @fed.has(upstream) and not @down.has(upstream))
  prove if @fed.has(device) {
    any feeder in feeders { @is_feeder(feeder, device) }
  } by {
    spec feeder = @earlier_feeder(device)
    prove upstreams.has(feeder)
    prove feeders.has(feeder)
  }

  feeders.min_by(feeder => @fed.position(feeder) else panic("each of them is fed"))
}
