import ./map_file
import ./samples

test "paths are found exactly when the lanes are there" (seed: u32, has_loops: Bool) {
  parts = 1 + Int(seed % 4)
  network = samples.random_network(seed, has_loops)
  finder = Finder(network, parts)
  for receiver in network.receivers {
    for case in network.cases {
      has_room = samples.plain_lanes(network, receiver, case, parts) >= parts
      found = finder.find(receiver, case)
      expect (found is not none) == has_room
      if found is some(paths) {
        expect paths.size == parts
        expect_separate(network, receiver, case, paths)
      }
    }
  }
}

fn expect_separate(network: Network, receiver: SiteId, case: Case, paths: [Path]) {
  var loads = List.filled(network.links.size, 0)
  for path in paths {
    var site = network.source
    for link in path {
      loads[link] += network.rate
      expect network.links[link].from == site and not case.failed.has(link)
      expect loads[link] <= network.links[link].capacity * paths.size
      site = network.links[link].to
    }

    expect site == receiver
  }
}

test "of two equal paths, the one that's in use is chosen" {
  network = map_file.parse("""
    source a
    rate 1
    receiver c
    link ab    a -> b 1
    link upper b -> c 1
    link lower b -> c 1
    """)

  link = each(1, 2)
  var finder = Finder(network, 1)
  finder.prefer([0, link])
  expect finder.find(2, network.cases[0]) == [[0, link]]
}
