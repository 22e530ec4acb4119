import random
import ./installer
import ./map_file
import ./multipliers { Crowded }
import ./rings { Ring }
import ./samples { triple, triple_design }
import ./sketch { Sketch }

test ranges {
  [0]                => "0"
  [0, 1, 2, 5, 7, 8] => "0-2, 5, 7-8"
}

test "the tables of a design that was worked by hand" {
  expect tables(triple(), triple_design()) == """
    Rate 2 from a to 1 receiver, with 2 listed failures.
    The stream goes in equal parts x1 to x2. LINK.N is a lane of a link, the size of one part.
    Multipliers are hex bytes in GF(256) modulo 0x11d, + is XOR, and a failed link gives 0.
    A round takes at most 2 hops.

    Relay rules, the same in every case
      relay  load  lane    sends
      a       1/1  one.1   = x1
              1/1  two.1   = x2
              1/1  out.1   = x1 + 02*x2
      r       1/1  back.1  = out.1

    Decoding at b
      case 0
        x1 = one.1
        x2 = two.1
      case 1
        x1 = 02*two.1 + back.1
        x2 = two.1
      case 2
        x1 = one.1
        x2 = 8e*one.1 + 8e*back.1

    """
}

fn expect_printed_tables_work(network: Network, seed: u32) {
  var rng = random.new(seed)
  design = planner.plan(network)
  outcomes = drill.run(design, [])
  output = "{tables(network, design)}\n{drill_table(network, design, 0, outcomes)}"
  installer.expect_tables_work(Sketch.of(network), output, edit rng)
}

test "the printed tables restore the stream on the sample maps" (seed: u32) {
  for text in [samples.butterfly_text, samples.islands_text] {
    expect_printed_tables_work(map_file.parse(text), seed)
  }
}

test "the printed tables restore the stream on generated maps" (seed: u32, has_loops: Bool) {
  network = samples.within_capacity(samples.random_network(seed, has_loops))
  expect_printed_tables_work(network, seed)
}

test "a round that circles a ring counts the hops of every lap" {
  network = Ring { sites: 8, rate: 8, capacities: [10] }.network()
  expect tables(network, planner.plan(network)).contains("\nA round takes at most 36 hops.\n")
  expect_printed_tables_work(network, 0)
}

test "the last table counts a receiver that went wrong" {
  outcomes: List<drill.Outcome> = [
    drill.Outcome { dark_lanes: 0, wrong_receivers: [] },
    drill.Outcome { dark_lanes: 1, wrong_receivers: [0] },
    drill.Outcome { dark_lanes: 1, wrong_receivers: [] },
  ]

  expect drill_table(triple(), triple_design(), 1, outcomes) == """
    Sample of 1 byte, pushed through each case
      case  dark lanes  receivers exact  failure
         0           0              1/1  no failure
         1           1              0/1  fail one
         2           1              1/1  fail two

    """
}

test "running out of multipliers isn't blamed on capacity" {
  expect refusal(triple(), :crowded(Crowded { link: 2, frontiers: 300 })) == """
    no design found: the capacity is there, but no byte multipliers were found
      for out, where 300 pairs of a receiver and a case share a lane
      Fewer receivers or failures, or another link beside it, may help.
    """
}
