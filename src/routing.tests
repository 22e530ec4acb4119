import ./capacity
import ./deadlock
import ./map_file
import ./planner { thorough_retries }
import ./rings { Ring, one_lane_ring }
import ./samples
import ./wiring { LaneId }

// Follows each route through the wiring, and checks that no lane comes before one that feeds it.
fn expect_routed(network: Network, routing: Routing) {
  lanes = routing.wiring.lanes
  for receiver in network.receivers {
    for case in network.cases {
      route = routing.route_for(receiver, case) else panic("a case has no route")
      used = route.tracks.flat_map(track => track)
      expect route.tracks.size == routing.parts and Set.of(used).size == used.size
      for track in route.tracks {
        var site = network.source
        for step, lane in track {
          link = lanes[lane].link
          expect network.links[link].from == site and not case.failed.has(link)
          expect step == 0 or lanes[lane].inputs.has(track[step - 1])
          site = network.links[link].to
        }

        expect site == receiver
      }
    }
  }

  var done = Set<LaneId>()
  for lane in routing.wiring.order() {
    expect lanes[lane].inputs.all(input => done.has(input))
    done.add(lane)
  }

  expect done.size == lanes.size
}

test "a map with the capacity and no loops is always routed" (seed: u32) {
  network = samples.within_capacity(samples.random_network(seed, false))
  parts = capacity.fewest_parts(network, network.rate) else panic("it has the capacity")
  expect_routed(network, route_all(network, parts, thorough_retries))
}

test "the butterfly's receivers share the strait" {
  routing = route_all(map_file.parse(samples.butterfly_text), 2, thorough_retries)
  expect routing.wiring.lanes.size == 9
  expect routing.wiring.lanes.filter(lane => lane.inputs.size > 1).map(lane => lane.link) == [6]
}

test "a failure that misses a route adds no other" {
  network = map_file.parse("{samples.butterfly_text}link spare hub -> far 1\nfail spare")
  expect route_all(network, 2, thorough_retries).routes.size == 2
}

test "a ring that would feed into itself is refused, unless it has a spare lane" {
  var network = map_file.parse(samples.ring_text)
  expect route_all(network, 1, thorough_retries) fails Loop { links: [2, 3, 4, 5] }

  network.links[2].capacity = 2  // This is ab, as that map's comment suggests.
  expect_routed(network, route_all(network, 1, thorough_retries))
}

// Whether the rest of the links can follow `order` so that, when each sends once in its turn, every
// receiver hears in every case. With one lane on each link, that's when a wiring exists.
fn has_sending_order(network: Network, order: [LinkId]) -> Bool {
  if order.size < network.links.size {
    rest =
      List.filled_by(network.links.size, link => LinkId(link)).filter(link => not order.has(link))
    return rest.any(next => has_sending_order(network, order + [next]))
  }

  network.cases.all(case => {
    var has_heard = List.filled_by(network.sites.size, site => site == network.source)
    for id in order {
      link = network.links[id]
      if has_heard[link.from] and not case.failed.has(id) { has_heard[link.to] = true }
    }

    network.receivers.all(receiver => has_heard[receiver])
  })
}

test "a small ring is refused only if no wiring exists" (seed: u32) {
  network = rings.random_one_lane(seed)
  if has_sending_order(network, [0, 1]) {
    expect_routed(network, route_all(network, 1, max_retries: 100))
    expect deadlock.find(network, each(1, 2, 256)) is none
  } else {
    expect route_all(network, 1, max_retries: 100) fails Loop { .. }
  }
}

test "a turn that would close a loop is given up for a longer way" {
  network = Ring { ..one_lane_ring, bypass: [1, 1, 1] }.network()
  expect route_all(network, 1, max_retries: 0) fails Loop { .. }
  expect_routed(network, route_all(network, 1, thorough_retries))
}

test "separate parts of a map don't use up each other's retries" {
  ring = Ring { ..one_lane_ring, bypass: List.filled(9, 1) }
  one = ring.network()
  expect route_all(one, 1, max_retries: 9) fails Loop { .. }
  expect_routed(one, route_all(one, 1, max_retries: 10))

  five = map_file.parse(rings.text_of(List.filled_by(5, at => Ring { ..ring, name: "r{at}" })))
  expect_routed(five, route_all(five, 1, max_retries: 10))
}

test "the loop that's named is in the part of the map that has no wiring" {
  open = Ring { ..one_lane_ring, name: "open", bypass: List.filled(9, 1) }
  network = map_file.parse(rings.text_of([open, Ring { ..one_lane_ring, name: "shut" }]))
  _ = route_all(network, 1, max_retries: 10) catch found {
    expect found.links.map(link => network.links[link].name)
      == ["shut-0", "shut-1", "shut-2", "shut-3"]
    return
  }

  panic("a ring with no bypass has no wiring")
}

test "a loop elsewhere isn't named, even if it was met more often" {
  loops = Map.of_pairs([
    (Loop { links: [0, 1, 2] }, 9),
    (Loop { links: [3, 4, 5] }, 4),
    (Loop { links: [3, 6, 7] }, 7),
  ])

  expect most_frequent(loops, 3) == Loop { links: [3, 6, 7] }
}

fn loop_in(network: Network, parts: Size) -> List<LinkId> {
  _ = route_all(network, parts, max_retries: 20) catch found { return found.links }
  panic("a full ring has no wiring")
}

test "a loop that winds through many lanes doesn't repeat its links" {
  links = loop_in(Ring { sites: 4, rate: 21, capacities: [10, 11] }.network(), 21)
  expect Set.of(links).size == links.size
}

test "the links that are named make one closed loop, with each link once" {
  (sites, capacities) = (each(4..7), each([2, 3], [3, 4], [1, 5], [5, 6]))
  rate = capacities.sum()
  network = Ring { sites, rate, capacities }.network()
  links = loop_in(network, rate)
  expect links.size > 0 and Set.of(links).size == links.size
  for at, link in links {
    expect network.links[link].to == network.links[links[(at + 1) % links.size]].from
  }
}
