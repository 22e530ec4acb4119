import ./map_file
import ./samples

test "a bottleneck is found exactly where a plain search finds one" (seed: u32, has_loops: Bool) {
  network = samples.random_network(seed, has_loops)
  var expected = List<(SiteId, Case, Int)>()
  for receiver in network.receivers {
    is_always_short = samples.plain_capacity(network, receiver, network.cases[0]) < network.rate
    for case in network.cases.first_items(if is_always_short { 1 } else { network.cases.size }) {
      capacity = samples.plain_capacity(network, receiver, case)
      if capacity < network.rate { expected.push((receiver, case, capacity)) }
    }
  }

  expect bottlenecks(network).map(found => (found.receiver, found.case, found.capacity)) == expected
}

test "the named links cut the receiver off, and each is needed for that" (
  seed: u32,
  has_loops: Bool,
) {
  network = samples.random_network(seed, has_loops)
  for found in bottlenecks(network) {
    closed = found.case.failed + found.links
    expect not samples.is_reachable(network, found.receiver, closed)
    expect found.links.sum(link => Int(network.links[link].capacity)) == found.capacity
    for link in found.links {
      expect samples.is_reachable(network, found.receiver, closed.filter(other => other != link))
    }
  }
}

test "a split that isn't a bottleneck is rejected" {
  network = map_file.parse("source a\nrate 2\nreceiver c\nlink ab a -> b 2\nlink bc b -> c 1")
  case = network.cases[0]
  expect bottleneck_at(network, 2, case, [true, true, false])?.links == [1]
  expect bottleneck_at(network, 2, case, [true, false, false]) is none
  expect bottleneck_at(network, 2, case, [true, true, true]) is none
  expect bottleneck_at(network, 2, case, [false, true, false]) is none
}

test "the largest capacities add up without overflow" {
  links = "link one a -> b 4294967294\nlink two a -> b 4294967295\nfail two"
  network = map_file.parse("source a\nrate 4294967295\nreceiver b\n{links}")
  expect bottlenecks(network).map(found => found.capacity) == [4_294_967_294]
}
