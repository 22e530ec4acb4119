import ./map_file
import ./samples
import ./wiring { LaneId, Loop }

// Follows each route through the wiring, and checks that no lane comes before one that feeds it.
fn expect_routed(network: Network, routing: Routing) {
  lanes = routing.wiring.lanes
  for receiver in network.receivers {
    for case in network.cases {
      route = routing.route_for(receiver, case) else panic("a case has no route")
      used = route.tracks.flat_map(track => track)
      expect route.tracks.size == network.parts() and Set.of(used).size == used.size
      for track in route.tracks {
        var site = network.source
        for step, lane in track {
          link = lanes[lane].link
          expect network.links[link].from == site and not case.failed.has(link)
          expect step == 0 or lanes[lane].inputs.has(track[step - 1])
          site = network.links[link].to
        }

        expect site == receiver
      }
    }
  }

  var done = Set<LaneId>()
  for lane in routing.wiring.order() {
    expect lanes[lane].inputs.all(input => done.has(input))
    done.add(lane)
  }

  expect done.size == lanes.size
}

test "a map with the capacity and no loops is always routed" (seed: u32) {
  network = samples.random_network(seed, false)
  if samples.has_capacity(network) { expect_routed(network, route_all(network)) }
}

test "the butterfly's receivers share the strait" {
  routing = route_all(map_file.parse(samples.butterfly_text))
  expect routing.wiring.lanes.size == 9
  expect routing.wiring.lanes.filter(lane => lane.inputs.size > 1).map(lane => lane.link) == [6]
}

test "a failure that misses a route adds no other" {
  network = map_file.parse("{samples.butterfly_text}link spare hub -> far 1\nfail spare")
  expect route_all(network).routes.size == 2
}

test "a ring that would feed into itself is refused" {
  expect route_all(map_file.parse(samples.ring_text)) fails Loop { links: [2, 3, 4, 5] }
}
