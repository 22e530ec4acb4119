import random
import ./map_file
import ./planner
import ./samples { triple_design }

test "mixing blocks agrees with a plain version" (seed: u8, drawn: List<(u8, Bool)>) {
  var rng = random.new(seed), blocks = List.filled(2, [u8(0); block_size])
  load(rng.bytes(2 * block_size), edit blocks)
  terms = (drawn.first_items(4) + [(1, true)]).map(((factor, which)) => Term {
    factor,
    signal: Int(which),
  })

  var expected = [u8(0); block_size], mixed = [u8(7); block_size]
  for at in 0..block_size {
    for term in terms {
      expected[at] ^= field.multiply(term.factor, blocks[term.signal][at])
    }
  }

  mix(terms, blocks, edit mixed)
  expect mixed == expected and adds_up_to(terms, blocks, expected)

  expected[rng.below(block_size)] ^= 1
  expect not adds_up_to(terms, blocks, expected)
}

fn wrong_receivers(design: Design, sample: [u8]) -> List<List<Size>> {
  run(design, sample).map(outcome => outcome.wrong_receivers)
}

test "a sound design restores a sample of any size" {
  var rng = random.new(0)
  sample = rng.bytes(each(0, 1, block_size, 2 * block_size, 2 * block_size + 1, 5000))
  expect wrong_receivers(triple_design(), sample) == [[], [], []]
  expect run(triple_design(), sample).map(outcome => outcome.dark_lanes) == [0, 1, 1]
}

test "a table that needs a failed link is caught, by a single byte anywhere in the sample" {
  var design = triple_design(), sample = List.filled(3 * block_size + 5, u8(0))
  design.decoders[0].table_for_case = [0, 0, 0]
  at = each(0, block_size - 1, block_size, 2 * block_size, sample.size - 1)
  sample[at] = 1

  is_first_part = at / block_size % 2 == 0
  expect wrong_receivers(design, sample)
    == if is_first_part { [[], [0], []] } else { [[], [], [0]] }
}

test "a wrong table is blamed on its own receiver, in its own cases" {
  network = map_file.parse(samples.islands_text)
  var design = planner.plan(network)
  (receiver, case, part) = (each(0..2), each(0..8), each(0..2))
  table_for_case = design.decoders[receiver].table_for_case
  design.decoders[receiver].tables[table_for_case[case]].rows[part].clear()

  outcomes = run(design, List.filled(2 * block_size, u8(1)))
  for index, outcome in outcomes {
    is_affected = table_for_case[index] == table_for_case[case]
    expect outcome.wrong_receivers == if is_affected { [receiver] } else { [] }
  }
}

test "with pilots, a receiver isn't told its case, and is wrong only if no table fits" {
  var design = triple_design(), rng = random.new(0)
  sample = rng.bytes(5000)
  design.decoders[0].table_for_case = [0, 0, 0]
  expect run(design, sample, has_pilots: true) == run(triple_design(), sample)

  design.decoders[0].tables.truncate(2)
  expect run(design, sample, has_pilots: true).map(outcome => outcome.wrong_receivers)
    == [[], [], [0]]
}
