import ./network { Network, no_failure }
import ./samples
import ./sketch { Sketch }

fn added_to(listed: List<List<LinkId>>) -> List<List<LinkId>> {
  cases = add_to([no_failure] + listed.map(failed => Case { failed }))
  expect cases[1..=listed.size].map(case => case.failed) == listed
  cases[listed.size + 1..].map(case => case.failed)
}

test added_to {
  []                       => []
  [[0], [1]]               => []
  [[2, 0, 1]]              => [[2], [0], [1], [2, 0], [2, 1], [0, 1]]
  [[0, 1], [2, 3]]         => [[0], [1], [2], [3]]
  [[0, 1], [1, 0], [0, 1]] => [[0], [1]]
  [[2, 0, 1], [1, 0], [0]] => [[2], [1], [2, 0], [2, 1]]
  [[0, 1, 2], [3, 1, 0]]   => [[0], [1], [2], [0, 1], [0, 2], [1, 2], [3], [3, 1], [3, 0]]
}

test "the first link decides first" {
  expect added_to([[3, 2, 1, 0]])[4..10] == [[3, 2], [3, 1], [3, 0], [2, 1], [2, 0], [1, 0]]
}

test "the partial failures are those that a plain search finds, in its order" (seed: u32) {
  network = samples.random_network(seed, true)
  map = Sketch.of(network)
  expect Sketch.of(Network { ..network, cases: add_to(network.cases) }).failures
    == map.failures + map.partial_failures()
}
