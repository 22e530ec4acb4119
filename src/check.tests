import ./design { Rule }
import ./samples { terms, triple, triple_design }

expect is_sound(triple(), triple_design())

// The first few would still restore the stream, if the network could do what they ask.
type Flaw =
  | relay_reads_the_stream
  | relay_reads_a_lane_elsewhere
  | receiver_reads_a_lane_elsewhere
  | too_many_lanes
  | lane_reads_itself
  | unknown_link
  | unknown_signal
  | wrong_multiplier
  | table_for_another_case
  | unknown_table
  | missing_case
  | listed_case_left_out
  | listed_case_replaced
  | added_case_not_restored
  | missing_row
  | missing_receiver
  | no_parts

test "a design with a flaw isn't accepted" {
  var design = triple_design()
  match each(Flaw.all) {
    :relay_reads_the_stream => design.rules[3].terms = terms([(1, 0), (2, 1)])
    :relay_reads_a_lane_elsewhere => design.rules[3].terms.extend(terms([(0, 2)]))
    :receiver_reads_a_lane_elsewhere => design.decoders[0].tables[1].rows[0][1].signal = 4
    :too_many_lanes => design.rules.push(Rule { link: 0, terms: terms([(1, 1)]) })
    :lane_reads_itself => design.rules[3].terms = terms([(1, 5)])
    :unknown_link => design.rules[3].link = 4
    :unknown_signal => design.decoders[0].tables[0].rows[0].extend(terms([(1, 6)]))
    :wrong_multiplier => design.rules[2].terms[1].factor = 3
    :table_for_another_case => design.decoders[0].table_for_case[2] = 0
    :unknown_table => design.decoders[0].table_for_case[2] = 3
    :missing_case => design.decoders[0].table_for_case.truncate(2)
    :listed_case_left_out => {
      design.cases.truncate(2)
      design.decoders[0].table_for_case.truncate(2)
    }
    :listed_case_replaced => design.cases[2].failed.clear()
    :added_case_not_restored => {
      design.cases.push(Case { failed: [2] })
      design.decoders[0].table_for_case.push(1)
    }
    :missing_row => design.decoders[0].tables[2].rows.truncate(1)
    :missing_receiver => design.decoders.clear()
    :no_parts => {
      design.parts = 0
      design.rules.clear()
      for edit table in design.decoders[0].tables { table.rows.clear() }
    }
  }

  expect not is_sound(triple(), design)
}

test "a lane can't use one that comes after it, even at the right site" {
  var design = triple_design()
  design.rules.swap(2, 3)
  design.rules[2].terms = terms([(1, 5)])
  expect not relays_are_local(triple(), design)
}

test "capacity is counted in the map's own unit" {
  var network = triple()
  network.rate = 20
  for edit link in network.links { link.capacity = 10 }
  expect is_sound(network, triple_design())

  network.links[2].capacity = 9
  expect not is_sound(network, triple_design())
}

test "pilots count against capacity, exactly" {
  var network = Network { ..triple(), rate: 20, pilots: 10 }
  for edit link in network.links { link.capacity = 11 }
  expect is_sound(network, triple_design())

  network.pilots = 9
  expect not is_sound(network, triple_design())
}
