import ./capacity
import ./map_file
import ./rings { Ring }
import ./samples

test "a loop is found only if the search finds no wiring, in those parts or fewer" (seed: u32) {
  network = rings.random_uneven(seed)
  found = find(network, 8) else return
  for parts in [1, 2, 4, 8] {
    if not capacity.lane_bottlenecks(network, parts).is_empty() { continue }
    expect routing.route_all(network, parts, max_retries: 50) fails Loop { .. }
  }

  links = found.links
  expect links.size > 1 and Set.of(links).size == links.size
  for at, link in links {
    expect network.links[link].to == network.links[links[(at + 1) % links.size]].from
  }
}

test "a link is needed just if the receiver would be short without one of its lanes" (seed: u32) {
  network = samples.within_capacity(samples.random_network(seed, true))
  parts = network.rate  // A lane is then one unit.
  lanes = Lanes(network, parts)
  for receiver in network.receivers {
    for case in network.cases.first_items(3) {
      working = lanes.working(case)
      needed = lanes.needed_links(working, lanes.flows.max_flow(network.source, receiver, working))
      for id, count in working {
        var fewer = copy working
        if count > 0 { fewer[id] -= 1 }
        expect needed.has(id)
          == (lanes.flows.max_flow(network.source, receiver, fewer).total < parts)
      }
    }
  }
}

test "a ring is a deadlock until its lanes are small enough to leave one spare" {
  network = Ring { sites: 4, rate: 10, capacities: [11] }.network()
  expect find(network, each(1, 9)) == Loop { links: [2, 3, 4, 5] }
  expect find(network, each(10, 256)) is none
}

test "the loop is the full ring, and not one that it feeds or a narrow shortcut" {
  fed = "link down s1 -> t0 10\nlink t-0 t0 -> t1 10\nlink t-1 t1 -> t0 10\nreceiver t0 t1\n"
  shortcut = "link short s0 -> s2 3\n"
  ring = Ring { sites: 8, rate: 10, capacities: [10] }
  network = map_file.parse("{fed}{shortcut}{ring.text()}")
  expect find(network, 256)?.links == List.filled_by(8, link => LinkId(6 + link))
}

test "the most lanes on the largest link are counted without overflow" {
  network = map_file.parse("source a\nrate 1\nreceiver b\nlink one a -> b 4294967295")
  expect find(network, 1 << 31) is none
}
