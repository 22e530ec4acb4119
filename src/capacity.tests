import ./map_file
import ./samples

test "a bottleneck is found exactly where a plain search finds one" (seed: u32, has_loops: Bool) {
  network = samples.random_network_and_pilots(seed, has_loops)
  var expected = List<(SiteId, Case, Int)>()
  for receiver in network.receivers {
    is_always_short = samples.is_short(network, receiver, network.cases[0])
    for case in network.cases.first_items(if is_always_short { 1 } else { network.cases.size }) {
      capacity = samples.plain_capacity(network, receiver, case)
      if samples.is_short(network, receiver, case) { expected.push((receiver, case, capacity)) }
    }
  }

  expect bottlenecks(network).map(found => (found.receiver, found.case, found.total)) == expected
}

test "the named links cut the receiver off, and each is needed for that" (
  seed: u32,
  has_loops: Bool,
) {
  network = samples.random_network_and_pilots(seed, has_loops)
  for found in bottlenecks(network) {
    expect_cut_off(network, found.receiver, found.case, found.links)
    expect found.links.sum(link => Int(network.links[link].capacity)) == found.total
  }
}

// Checks that the links cut the receiver off, and that each is needed for that.
fn expect_cut_off(network: Network, receiver: SiteId, case: Case, links: [LinkId]) {
  closed = case.failed + links
  expect not samples.is_reachable(network, receiver, closed)
  for link in links {
    expect samples.is_reachable(network, receiver, closed.filter(other => other != link))
  }
}

test "a split that isn't a bottleneck is rejected, by capacity or by lanes" {
  network = map_file.parse("source a\nrate 2\nreceiver c\nlink ab a -> b 2\nlink bc b -> c 1")
  measure = each(by_capacity(network), by_lanes(network, 2))
  short = Shortfall { receiver: 2, case: network.cases[0], is_near: [true, true, false] }
  expect bottleneck_at(network, measure, short)?.links == [1]
  for is_near in [[true, false, false], [true, true, true], [false, true, false]] {
    expect bottleneck_at(network, measure, Shortfall { ..short, is_near }) is none
  }

  // Nobody asked to survive the loss of ab.
  unlisted = Shortfall { ..short, case: Case { failed: [0] }, is_near: [true, false, false] }
  expect bottleneck_at(network, measure, unlisted) is none
}

test "the largest capacities add up without overflow" {
  links = "link one a -> b 4294967294\nlink two a -> b 4294967295\nfail two"
  network = map_file.parse("source a\nrate 4294967295\nreceiver b\n{links}")
  expect bottlenecks(network).map(found => found.total) == [4_294_967_294]
}

test "pilots can take the demand beyond the largest capacity" {
  links = "link one a -> b 4294967295\nlink two a -> b 4294967295\nfail two"
  map = map_file.parse("source a\nrate 4294967295\nreceiver b\n{links}")
  network = Network { ..map, pilots: each(1, 1_000_000) }
  expect bottlenecks(network).map(found => found.case.failed) == [[1]]
}

test "a shortage of lanes is found exactly where a plain search finds one" (
  seed: u32,
  has_loops: Bool,
) {
  network = samples.random_network_and_pilots(seed, has_loops)
  parts = each(1, 2, 3, 7, 256)
  var expected = List<(SiteId, Case, Int)>()
  for receiver in network.receivers {
    is_always_short = samples.plain_lanes(network, receiver, network.cases[0], parts) < parts
    for case in network.cases.first_items(if is_always_short { 1 } else { network.cases.size }) {
      lanes = samples.plain_lanes(network, receiver, case, parts)
      if lanes < parts { expected.push((receiver, case, lanes)) }
    }
  }

  shortages = lane_bottlenecks(network, parts)
  expect shortages.map(found => (found.receiver, found.case, found.total)) == expected
  for found in shortages {
    expect_cut_off(network, found.receiver, found.case, found.links)
  }
}

test "a link that's too small for a lane isn't blamed if it's no way to the receiver" {
  network = map_file.parse("""
    source hub
    rate 10
    receiver skye
    link a hub -> skye 7
    link spur hub -> rock 1
    link b hub -> skye 4
    """)

  expect lane_bottlenecks(network, 2).map(found => (found.links, found.total)) == [([0, 2], 1)]
}

// For a source that's joined to its receiver by links of these capacities.
fn parts_for(rate: Int, capacities: List<Int>) -> Size? {
  var text = "source a\nrate {rate}\nreceiver b\n"
  for link, capacity in capacities { text.add("link l{link} a -> b {capacity}\n") }
  fewest_parts(map_file.parse(text), rate)
}

test parts_for {
  2, [1, 1, 1]                                  => 2
  20, [10, 155]                                 => 1
  1200, [622, 622]                              => 2
  1_000_001, [1_000_000, 500_000]               => 3
  20_000_000, [5_000_000, 15_000_000]           => 4
  4_294_967_295, [4_294_967_294, 4_294_967_294] => 2
  101, [50, 51]                                 => 101
}

// Three parts need lanes of at most 2.5. The demands are 7.5 and 7.54, and both round up to 8.
test "the parts are counted for the demand as it is, unrounded" {
  map = map_file.parse("source a\nrate 7\nreceiver b\nlink one a -> b 5\nlink two a -> b 3")
  expect fewest_parts(Network { ..map, pilots: 14 }, 256) == 3
  expect fewest_parts(Network { ..map, pilots: 13 }, 256) == 8
}

test "the fewest parts are those that a plain search finds" (seed: u32, has_loops: Bool) {
  network = samples.within_capacity(samples.random_network_and_pilots(seed, has_loops))
  parts =
    fewest_parts(network, network.demand_rounded_up()) else panic("a lane can be one unit or less")
  for tried in 1..=parts {
    fits = samples.has_lanes(network, tried)
    expect fits == (tried == parts)
    expect (fewest_parts(network, tried) is not none) == fits
  }
}

test "the offer within a limit on the parts is the highest that a plain search finds" (seed: u32) {
  network = samples.within_capacity(samples.random_network_and_pilots(seed, true))
  for max_parts in 1..=3 {
    if fits_in(network, max_parts) { continue }
    offered = offer_within_max_parts(network, max_parts) else 0
    for rate in max(offered, 1)..network.rate {
      expect fits_in(Network { ..network, rate }, max_parts) == (rate == offered)
    }

    expect offered < network.rate and (offered > 0 or network.pilots is not none)
  }
}

test "the highest rate that's carried is the one that a plain search finds" (seed: u32) {
  network = samples.random_network_and_pilots(seed, true)
  offered = offer_within_capacity(network) else 0
  for rate in 1..=network.rate {
    expect samples.has_capacity(Network { ..network, rate }) == (rate <= offered)
  }

  expect offered <= network.rate
}

test "the highest rate in fixed parts is the one that a plain search finds" (seed: u32) {
  network = samples.random_network_and_pilots(seed, true)
  parts = each(1, 2, 3, 7, 256)
  if samples.has_lanes(network, parts) { return }
  expect (offer_in_fixed_parts(network, parts) else 0)
    == samples.plain_offer_in_fixed_parts(network, parts)
}

test "the highest rate in fixed parts is found among the largest amounts" {
  map = map_file.parse("source a\nrate 4294967295\nreceiver b\nlink one a -> b 4294967295")
  expect offer_in_fixed_parts(Network { ..map, pilots: 1_000_000 }, 256) == 4_294_963_000
}

fn fits_in(network: Network, max_parts: Size) -> Bool {
  List
    .filled_by(max_parts, fewer => max_parts - fewer)
    .any(parts => samples.has_lanes(network, parts))
}
