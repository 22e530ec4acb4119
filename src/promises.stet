// What an accepted design promises, in the terms that the claims use. None of this runs.
import ./design { Decoder, Design, Rule, Term }
import ./field
import ./network { Case, Network }

// In every case, every receiver decodes exactly the bytes that the source was given. Nothing is
// kept from one round to the next, so what holds for every round holds for every stream.
pub spec fn restores_every_stream(network: Network, design: Design) -> Bool {
  every index in 0..network.cases.size { restores_every_round(design, index, network.cases[index]) }
}

pub spec fn restores_every_round(design: Design, index: Int, case: Case) -> Bool {
  every round: [u8] {
    if round.size == design.parts { restores(design, index, case, round) }
  }
}

pub spec fn restores(design: Design, index: Int, case: Case, round: [u8]) -> Bool {
  every decoder in design.decoders {
    decodes(rows_for(decoder, index), carried(design.rules, case, round), round)
  }
}

pub spec fn decodes(rows: [List<Term>], signals: [u8], round: [u8]) -> Bool {
  rows.size == round.size
    and every part in 0..round.size { mixed(rows[part], signals) == round[part] }
}

pub spec fn rows_for(decoder: Decoder, index: Int) -> [List<Term>] {
  number = decoder.table_for_case.get(index) else return []
  table = decoder.tables.get(number) else return []
  table.rows
}

// The value of each signal in one round. The case decides only which links deliver zeros.
pub spec fn carried(rules: [Rule], case: Case, round: [u8]) -> [u8] {
  claim result.size == round.size + rules.size

  rule = rules.last() else return round
  before = carried(rules[..rules.size - 1], case, round)
  before + [if case.failed.has(rule.link) { 0 } else { mixed(rule.terms, before) }]
}

pub spec fn mixed(terms: [Term], signals: [u8]) -> u8 {
  term = terms.last() else return 0
  mixed(terms[..terms.size - 1], signals)
    ^ field.multiply(term.factor, signals.get(term.signal) else 0)
}
