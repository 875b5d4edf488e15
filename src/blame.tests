// Device 1 is the core. It feeds 2 and 3, which both feed 4, which feeds 5.
const diamond = [(1, 2), (1, 3), (2, 4), (3, 4), (4, 5)]

fn network_of(links: [(Int, Int)]) -> Network {
  Network([1], links.map(((upstream, downstream)) => Link { upstream, downstream }))
}

fn causes_in(links: [(Int, Int)], down: [Int], served_by: [Int]) -> List<Device> {
  network_of(links).with_down(Set.of(down)).causes(served_by)
}

test causes_in {
  diamond, [], [5]              => []
  diamond, [2], [5]             => []      // One path survives.
  diamond, [2, 5], [5]          => [5]     // So the device's downtime is its own.
  diamond, [2, 3, 5], [5]       => [2, 3]  // Every path is lost.
  diamond, [2, 3], [5]          => [2, 3]  // The device needn't be reported too.
  diamond, [1, 2, 3, 4, 5], [5] => [1]
  diamond, [2, 4, 5], [5]       => [4]
  diamond, [2], [2, 3]          => []  // The customer has two lines.
  diamond, [2, 3], [3, 2]       => [2, 3]
  diamond, [1], []              => []
}

test "a ring can't feed itself" {
  ring = [(1, 2), (2, 3), (3, 4), (4, 3), (4, 2)]
  expect causes_in(ring, [2], [4]) == [2]
  expect causes_in(ring, [1], [4]) == [1]
}

test "a device with no recorded path has only its own downtime" {
  expect causes_in([(2, 3)], [2], [3]) == []
  expect causes_in([(2, 3)], [2, 3], [3]) == [3]
  expect causes_in([(2, 3)], [2, 3], [3, 2, 3]) == [2, 3]
}

fn deciding_in_diamond(down: [Int], served_by: List<Int>) -> List<Device> {
  network_of(diamond).with_down(Set.of(down)).survey([served_by]).deciding.keys().sorted()
}

test deciding_in_diamond {
  [], [5]     => [1, 2, 4, 5]  // One path is enough.
  [2], [5]    => [1, 3, 4, 5]  // It makes no difference when 2 comes back.
  [2, 3], [5] => [1, 2, 3, 5]  // Nor what 4 does, while it's cut off.
  [1], [5]    => [1, 5]
  [1], []     => []
}

type Few = Int where 1 <= it <= 6

test "customers have the same causes together as alone" (
  links: List<(Few, Few)>,
  down: List<Few>,
  lines: List<List<Few>>,
) {
  network = network_of(diamond + links.map(((a, b)) => (Int(a), Int(b))))
  failed = Set.of(down.map(device => Int(device)))
  customers = lines.map(devices => devices.map(device => Int(device)))
  instant = network.with_down(failed)
  expect instant.survey(customers).causes == customers.map(served_by => instant.causes(served_by))
}
