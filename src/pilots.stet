// How a receiver finds its own table, from what arrives in the pilot rounds.
import ./check
import ./design { Decoder, Design, Table }
import ./network { Case }

// Rounds count from 1, pilots included.
pub type Round = Int where it >= 1

// The case's links deliver zeros from round `at` on.
pub data Cut { case: Case, at: Round }

// The value of every signal in each round of one set of pilots.
pub type Pilots = List<List<u8>>

// Sends a set of pilots through the relays, starting at round `first`.
pub fn send(design: Design, cut: Cut, first: Round) -> Pilots {
  intact = Case { failed: [] }
  List.filled_by(design.parts, part => {
    round = List.filled_by(design.parts, other => if other == part { u8(1) } else { 0 })
    check.carry(design, if first + part < cut.at { intact } else { cut.case }, round)
  })
}

// The table that a receiver uses for the frame between two sets of pilots, or none if it drops it.
pub fn choose(decoder: Decoder, before: Pilots, after: Pilots) -> Size? {
  for number, table in decoder.tables {
    if gives_back(table, before) and gives_back(table, after) { return number }
  }

  none
}

fn gives_back(table: Table, pilots: Pilots) -> Bool {
  if table.rows.size != pilots.size { return false }
  for pilot, signals in pilots {
    for part, row in table.rows {
      if check.mix(row, signals) != (if part == pilot { 1 } else { 0 }) { return false }
    }
  }

  true
}
