// How a receiver finds its own table, from what arrives in the pilot rounds.
import ./check
import ./design { Decoder, Design, Table }
import ./linearity { unit }
import ./network { Case, Network, no_failure }
import ./partial
import ./promises { always_decodes, are_same_links, carried, decodes }

// Rounds count from 1, pilots included.
pub type Round = Int where it >= 1

// The case's links deliver zeros from round `at` on.
pub data Cut { case: Case, at: Round }

// The value of every signal in each round of one set of pilots.
pub type Pilots = List<List<u8>>

// Sends a set of pilots through the relays, starting at round `first`.
pub fn send(design: Design, cut: Cut, first: Round) -> Pilots {
  claim are_sent(design, cut, first, result)

  List.filled_by(design.parts, part => {
    round = List.filled_by(design.parts, other => if other == part { u8(1) } else { 0 })
    check.carry(design, if first + part < cut.at { no_failure } else { cut.case }, round)
  })
}

// The table that a receiver uses for the frame between two sets of pilots, or none if it drops it.
pub fn choose(decoder: Decoder, before: Pilots, after: Pilots) -> Size? {
  claim if result is some(number) {
    number < decoder.tables.size and suits(decoder.tables[number], before, after)
  }

  claim every earlier in 0..(result else decoder.tables.size) {
    not suits(decoder.tables[earlier], before, after)
  }

  for number, table in decoder.tables {
    if gives_back(table, before) and gives_back(table, after) { return number }
  }

  none
}

// Each receiver's table for the feed between the pilots that start at these two rounds.
pub fn tables_between(design: Design, cut: Cut, first: Round, next: Round) -> List<Size?> {
  require 0 < design.parts < 1 << 32
  claim result.size == design.decoders.size

  // Whichever links are cut, and whenever, what a receiver keeps is exact.
  claim every receiver, table in result {
    if table is some(number) {
      number < design.decoders[receiver].tables.size
        and is_exact(
          design,
          design.decoders[receiver].tables[number],
          cut,
          first + design.parts,
          next,
        )
    }
  }

  // If it's a case, nothing is dropped unless the cut comes between the first pilot and the last.
  claim if is_survived(design, cut) and are_on_one_side(design, cut, first, next) {
    every table in result { table is not none }
  }

  before = send(design, cut, first)
  after = send(design, cut, next)
  var tables = List<Size?>()
  for decoder in design.decoders {
    table = choose(decoder, before, after)
    prove if is_survived(design, cut) and are_on_one_side(design, cut, first, next) {
      table is not none
    } by {
      some_table_suits(design, decoder, cut, first, next, before, after)
    }

    if table is some(number) {
      proof pilots_are_enough(design, decoder.tables[number], cut, first, next, before, after)
    }

    tables.push(table)
  }

  tables
}

fn gives_back(table: Table, pilots: Pilots) -> Bool {
  claim result == restores_pilots(table, pilots)

  if table.rows.size != pilots.size { return false }
  for pilot, signals in pilots {
    for part, row in table.rows {
      if check.mix(row, signals) != (if part == pilot { 1 } else { 0 }) { return false }
    }
  }

  true
}

// The rest of this file is for the claims. None of it runs.

spec fn down_in(cut: Cut, round: Int) -> Case {
  if round < cut.at { no_failure } else { cut.case }
}

// The table gives back whatever is sent, in each round from `from` up to `to`.
spec fn is_exact(design: Design, table: Table, cut: Cut, from: Int, to: Int) -> Bool {
  every round in from..to { always_decodes(design, table.rows, down_in(cut, round)) }
}

// Each receiver has a table for the time before the cut, and one for the time after it.
pub spec fn is_survived(design: Design, cut: Cut) -> Bool {
  every decoder in design.decoders {
    has_table(design, decoder, no_failure) and has_table(design, decoder, cut.case)
  }
}

// The pilots that start at these two rounds are all sent before the cut, or all after it.
pub spec fn are_on_one_side(design: Design, cut: Cut, first: Int, next: Int) -> Bool {
  first <= next and (next + design.parts <= cut.at or cut.at <= first)
}

spec fn has_table(design: Design, decoder: Decoder, case: Case) -> Bool {
  any table in decoder.tables { always_decodes(design, table.rows, case) }
}

spec fn are_sent(design: Design, cut: Cut, first: Int, pilots: [List<u8>]) -> Bool {
  pilots.size == design.parts and every part in 0..design.parts {
    pilots[part] == carried(design.rules, down_in(cut, first + part), unit(design.parts, part))
  }
}

spec fn suits(table: Table, before: [List<u8>], after: [List<u8>]) -> Bool {
  restores_pilots(table, before) and restores_pilots(table, after)
}

spec fn restores_pilots(table: Table, pilots: [List<u8>]) -> Bool {
  table.rows.size == pilots.size
    and every part in 0..pilots.size { decodes(table.rows, pilots[part], unit(pilots.size, part)) }
}

// A feed round before the cut has all the earlier pilots before the cut too, and one that isn't has
// all the later pilots after it. Either way, the table has been tried on every unit round.
proof fn pilots_are_enough(
  design: Design,
  table: Table,
  cut: Cut,
  first: Int,
  next: Int,
  before: [List<u8>],
  after: [List<u8>],
) {
  require design.parts > 0, suits(table, before, after)
  require are_sent(design, cut, first, before), are_sent(design, cut, next, after)
  claim is_exact(design, table, cut, first + design.parts, next)

  if first + design.parts < cut.at {
    linearity.units_are_enough_for(design, table.rows, no_failure)
  }

  if cut.at < next { linearity.units_are_enough_for(design, table.rows, cut.case) }
}

proof fn some_table_suits(
  design: Design,
  decoder: Decoder,
  cut: Cut,
  first: Int,
  next: Int,
  before: [List<u8>],
  after: [List<u8>],
) {
  require 0 < design.parts < 1 << 32, are_on_one_side(design, cut, first, next)
  require has_table(design, decoder, down_in(cut, first))
  require are_sent(design, cut, first, before), are_sent(design, cut, next, after)
  claim any table in decoder.tables { suits(table, before, after) }

  prove every table in decoder.tables {
    if always_decodes(design, table.rows, down_in(cut, first)) { suits(table, before, after) }
  }
}

// An accepted design survives a cut of just the links of any of its cases, in any order.
pub proof fn cases_are_survived(network: Network, design: Design, cut: Cut, index: Int) {
  require 0 < design.parts < 1 << 32, promises.restores_every_stream(network, design)
  require network.cases.size > 0, network.cases[0].failed.size == 0
  require 0 <= index < design.cases.size,
    are_same_links(design.cases[index].failed, cut.case.failed)
  claim is_survived(design, cut)

  partial.same_links_restore(design, index, design.cases[index], cut.case)
  prove every decoder in design.decoders {
    has_table(design, decoder, no_failure) and has_table(design, decoder, cut.case)
  } by {
    // Case 0 has the table for the time before the cut, and the cut's own case has the other.
    case_has_table(design, decoder, 0, no_failure)
    case_has_table(design, decoder, index, cut.case)
  }
}

proof fn case_has_table(design: Design, decoder: Decoder, index: Int, case: Case) {
  require 0 < design.parts < 1 << 32, design.decoders.has(decoder)
  require promises.restores_every_round(design, index, case)
  claim has_table(design, decoder, case)

  prove promises.restores(design, index, case, unit(design.parts, 0))
}
