import random
import ./map_file
import ./rings { Ring }
import ./samples

test "a map without loops is accepted exactly when it has the capacity" (seed: u32) {
  network = samples.random_network_and_pilots(seed, false)
  if not samples.has_capacity(network) { expect plan(network) fails :over_capacity(_) }
  expect plan(samples.within_capacity(network)) succeeds
}

// A two-way cable between two numbered sites, with this capacity in each direction.
data Cable { ends: (Int, Int), capacity: Int }

// The source is site 0, and any one cable may be cut.
fn cable_map(rate: Int, receivers: [Int], cables: [Cable]) -> Network {
  var text = "source s0\nrate {rate}\n"
  for site in receivers { text.add("receiver s{site}\n") }
  for id, cable in cables {
    if cable.capacity == 0 { continue }
    (a, b) = cable.ends
    text.add("link out{id} s{a} -> s{b} {cable.capacity}\n")
    text.add("link back{id} s{b} -> s{a} {cable.capacity}\n")
    text.add("fail out{id} back{id}\n")
  }

  map_file.parse(text)
}

// Starts from a ring that can carry the rate, and cables between nearby sites. Then it takes away
// all the capacity that can be spared, since it's on tight maps that routes are forced into loops.
fn random_cable_map(seed: u32) -> Network {
  var rng = random.new(seed), cables = List<Cable>()
  (sites, rate) = (rng.between(3, 30), rng.between(1, 5))
  for site in 0..sites {
    cables.push(Cable { ends: (site, (site + 1) % sites), capacity: rate })
  }

  for _ in 0..rng.below(2 * sites) {
    from = rng.below(sites)
    to = (from + rng.between(1, min(5, sites - 1))) % sites
    cables.push(Cable { ends: (from, to), capacity: rng.between(1, rate) })
  }

  rng.shuffle(edit cables)
  others = List.filled_by(sites - 1, site => site + 1)
  receivers = rng.sample(others, rng.between(sites / 2, sites - 1))
  for id in 0..cables.size {
    while cables[id].capacity > 0 {
      cables[id].capacity -= 1
      if capacity.bottlenecks(cable_map(rate, receivers, cables)).is_empty() { continue }
      cables[id].capacity += 1
      break
    }
  }

  cable_map(rate, receivers, cables)
}

test "a map of two-way cables, of which any one may be cut, is accepted" (seed: u32) {
  expect plan(random_cable_map(seed)) succeeds
}

// The source has `count` relays, and every two of them feed a receiver of their own.
fn all_pairs(count: Size) -> Network {
  var text = "source s\nrate 2\n"
  for a in 0..count {
    text.add("link s{a} s -> m{a} 1\n")
    for b in 0..a {
      text.add("link a{a}-{b} m{a} -> r{a}-{b} 1\nlink b{a}-{b} m{b} -> r{a}-{b} 1\n")
      text.add("receiver r{a}-{b}\n")
    }
  }

  map_file.parse(text)
}

test "six relays that are independent in pairs need multipliers above 1" {
  design = plan(all_pairs(6))
  expect design.rules.any(rule => rule.terms.any(term => term.factor > 1))
}

test "cases that are decoded alike share a table" {
  network = map_file.parse("{samples.butterfly_text}link spare hub -> far 1\nfail spare")
  expect plan(network).decoders.map(decoder => decoder.table_for_case) == [[0, 0], [0, 0]]
}

test "a ring that has no room for another whole stream is served in halves" {
  network = Ring { sites: 4, rate: 2, capacities: [3], way_in: 3 }.network()
  expect plan(network).parts == 2
  expect plan(network, max_parts: 1) fails :looped(_)
}

test "a ring that's four fifths full is served in quarters" {
  expect plan(Ring { sites: 8, rate: 8, capacities: [10] }.network()).parts == 4
}

// One spare lane is enough, since each mixture can then move over by a lane on every lap.
test "a ring with any room to spare is served" {
  (rate, capacity) = each((3, 4), (5, 6), (9, 10), (17, 20), (40, 41), (2400, 2488))
  expect plan(Ring { sites: each(4, 7), rate, capacities: [capacity] }.network()) succeeds
}

// The rate alone divides every capacity, but with its pilots it leaves a quarter of each unused.
test "a ring is split further when it's the pilots that leave part of a lane" {
  network = Ring { sites: 4, rate: 8, capacities: [16], way_in: 16 }.network()
  expect plan(Network { ..network, pilots: 2 }).parts == 4
  expect plan(Network { ..network, pilots: 1 }) fails :looped(_)
}

test "of several rings, the one that's named is refused on its own too" (seed: u32) {
  var rng = random.new(seed), by_name = Map<Text, Ring>()
  for ring in 0..rng.between(2, 3) {
    by_name["r{ring}"] = rings.random_bypassed("r{ring}", edit rng)
  }

  network = map_file.parse(rings.text_of(by_name.values()))
  _ = plan(network, max_parts: 16) catch refusal {
    :looped(found) = refusal else panic("only a loop is in the way")
    names = Set.of(found.links.map(link => "{network.links[link].name.cut('-').0}")).keys()
    [name] = names else panic("no loop spans two rings")
    expect plan(by_name[name].network(), max_parts: 16) fails :looped(_)
    return
  }
}

// A search of such a ring would take far longer than a test is allowed.
test "a full ring is refused promptly, whatever its size, parts and unused links" (seed: u32) {
  var rng = random.new(seed)
  (sites, rate) = (rng.between(4, 60), rng.between(2, 256))
  share = rng.between(1, rate - 1)
  capacities: List<Int> = if rng.chance(0.5) { [rate] } else { [share, rate - share] }
  network = rings.with_unused_links(Ring { sites, rate, capacities }.network(), edit rng)
  max_parts = each(256, 10_000, 4_294_967_295)
  fixed_parts: PartCount? = if rng.chance(0.3) { 256 / rate * rate } else { none }
  _ = plan(network, max_parts, fixed_parts: fixed_parts) catch refusal {
    :looped(found) = refusal else panic("only a loop is in the way")
    expect found.links.map(link => network.links[link].from) == network.receivers
    return
  }

  panic("a full ring has no design")
}

// The ring needs two parts, and in those the byte values run out on the link from the reef.
test "a loop that more parts got round isn't named when something else is in the way" {
  names = List.filled_by(9, link => "c{link}")
  var reef = "receiver skye\nlink last reef -> skye 1000\n"
  for name in names {
    reef.add("link {name} hub -> reef 1000\n")
    reef.add("fail {names.filter(other => other != name).join(" ")}\n")
  }

  ring = Ring { sites: 4, rate: 10, capacities: [15] }
  expect plan(map_file.parse("{ring.text()}{reef}")) fails :crowded(_)
}

test "the reason that's given is the last loop, unless the byte values ever ran out" {
  (early, late) = (Refusal.looped(Loop([0, 1])), Refusal.looped(Loop([2, 3])))
  crowded = Refusal.crowded(Crowded { link: 4, frontiers: 300 })
  crowded_again = Refusal.crowded(Crowded { link: 5, frontiers: 400 })
  expect reason_to_give([early, late]) == late
  expect reason_to_give([early, crowded]) == crowded
  expect reason_to_give([crowded, late]) == crowded
  expect reason_to_give([crowded, late, crowded_again]) == crowded
}

test "the parts double from the fewest up to the limit, unless they're fixed" {
  network = samples.triple()
  expect parts_to_try(network, 15, none) == [2, 4, 8]
  expect parts_to_try(network, 16, none) == [2, 4, 8, 16]
  expect parts_to_try(network, 16, 3) == [3]
}

// The stream needs two parts, and one failure has 11 links.
fn wide_failure() -> Network {
  names = List.filled_by(11, link => "s{link}")
  spares = names.map(name => "link {name} b -> c 1\n").join("")
  map_file.parse(
    "source a\nrate 2\nreceiver b\nlink one a -> b 1\nlink two a -> b 1\n{spares}fail {names.join(" ")}"
  )
}

test "a failure of too many links is refused before the parts are counted" {
  network = wide_failure()
  expect plan(network, max_parts: 1) fails :too_wide(_)
  expect plan(network, max_parts: 1, listed_only: true) fails :too_fine(_)
}

test "asking for the parts that would be chosen gives the same design" (
  seed: u32,
  has_loops: Bool,
) {
  network = samples.within_capacity(samples.random_network_and_pilots(seed, has_loops))
  design = plan(network)
  expect plan(network, fixed_parts: design.parts) == design
}

test "fixed parts are tried alone, though twice as many would get around the loop" {
  network = Ring { sites: 8, rate: 8, capacities: [10] }.network()
  expect plan(network, fixed_parts: each(1, 2, 3)) fails :looped(_)
  expect plan(network, fixed_parts: 5).parts == 5
}

test "too few lanes are refused before a failure of too many links" {
  expect plan(wide_failure(), fixed_parts: 1) fails :too_few_lanes(_)
  expect plan(wide_failure(), fixed_parts: 2) fails :too_wide(_)
  expect plan(wide_failure(), listed_only: true, fixed_parts: 2) succeeds
}
