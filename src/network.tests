import ./map_file

fn lanes_for(rate: Int, capacities: List<Int>) -> (Size, List<Size>) {
  var text = "source a\nrate {rate}\nreceiver b\n"
  for link, capacity in capacities { text.add("link l{link} a -> b {capacity}\n") }
  network = map_file.parse(text)
  (network.parts(), network.lane_limits())
}

test lanes_for {
  2, [1, 1, 1]                         => (2, [1, 1, 1])
  20_000_000, [10_000_000, 15_000_000] => (4, [2, 3])
  20, [10, 155]                        => (2, [1, 15])
  7, [7, 13]                           => (1, [1, 1])
}
