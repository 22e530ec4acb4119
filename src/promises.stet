// What an accepted design promises, in the terms that the claims use. None of this runs.
import ./design { Decoder, Design, Rule, Table, Term }
import ./field
import ./network { Case, LinkId, Network }

// Each lane takes up the rate divided by the number of parts.
pub spec fn stays_within_capacity(network: Network, design: Design) -> Bool {
  design.parts > 0
    and (every rule in design.rules { rule.link < network.links.size })
    and every id in 0..network.links.size {
      fits(
        network,
        design.rules.count(rule => rule.link == id) * network.rate,
        network.links[id].capacity * design.parts,
      )
    }
}

// Whether this much feed fits in this much capacity. Pilots add one round to every N.
pub spec fn fits(network: Network, feed: Int, capacity: Int) -> Bool {
  n = network.pilots else return feed <= capacity
  feed * (n + 1) <= capacity * n
}

// A relay uses only what has reached it by the time that it sends.
pub spec fn relays_use_what_arrives(network: Network, design: Design) -> Bool {
  every lane in 0..design.rules.size { rule_uses_what_arrives(network, design, lane) }
}

pub spec fn rule_uses_what_arrives(network: Network, design: Design, lane: Int) -> Bool {
  rule = design.rules.get(lane) else return false
  link = network.links.get(rule.link) else return false
  every term in rule.terms {
    term.signal < design.parts + lane and arrives_at(network, design, term.signal, link.from)
  }
}

// Every receiver has a decoder, which uses only what has reached that receiver.
pub spec fn receivers_use_what_arrives(network: Network, design: Design) -> Bool {
  design.decoders.size == network.receivers.size and every index in 0..network.receivers.size {
    tables_use_what_arrives(
      network,
      design,
      design.decoders[index].tables,
      network.receivers[index],
    )
  }
}

pub spec fn tables_use_what_arrives(
  network: Network,
  design: Design,
  tables: [Table],
  site: Int,
) -> Bool {
  every table in tables {
    every row in table.rows {
      every term in row { arrives_at(network, design, term.signal, site) }
    }
  }
}

pub spec fn arrives_at(network: Network, design: Design, signal: Int, site: Int) -> Bool {
  if signal < design.parts { return site == network.source }
  rule = design.rules.get(signal - design.parts) else return false
  link = network.links.get(rule.link) else return false
  link.to == site
}

// In every case, every receiver decodes exactly the bytes that the source was given. Nothing is
// kept from one round to the next, so what holds for every round holds for every stream. The
// network's own cases are all there, and keep their numbers.
pub spec fn restores_every_stream(network: Network, design: Design) -> Bool {
  network.cases.size <= design.cases.size
    and (every index, case in network.cases { design.cases[index] == case })
    and every index, case in design.cases { restores_every_round(design, index, case) }
}

// Whichever links of one listed failure are down, there's a case for just those links, and its
// tables give every receiver the exact stream.
pub spec fn survives_partial_failures(network: Network, design: Design) -> Bool {
  every listed in network.cases {
    every down: Case {
      if is_within(down.failed, listed.failed) {
        any index, case in design.cases {
          are_same_links(case.failed, down.failed) and restores_every_round(design, index, down)
        }
      }
    }
  }
}

pub spec fn is_within(part: [LinkId], whole: [LinkId]) -> Bool {
  every link in part { whole.has(link) }
}

pub spec fn are_same_links(a: [LinkId], b: [LinkId]) -> Bool { is_within(a, b) and is_within(b, a) }

pub spec fn restores_every_round(design: Design, index: Int, case: Case) -> Bool {
  every round: [u8] {
    if round.size == design.parts { restores(design, index, case, round) }
  }
}

pub spec fn restores(design: Design, index: Int, case: Case, round: [u8]) -> Bool {
  every decoder in design.decoders {
    decodes(rows_for(decoder, index), carried(design.rules, case, round), round)
  }
}

// While this case lasts, these rows of a table give back whatever the source was given.
pub spec fn always_decodes(design: Design, rows: [List<Term>], case: Case) -> Bool {
  every round: [u8] {
    if round.size == design.parts { is_decoded(design, rows, case, round) }
  }
}

pub spec fn is_decoded(design: Design, rows: [List<Term>], case: Case, round: [u8]) -> Bool {
  decodes(rows, carried(design.rules, case, round), round)
}

pub spec fn decodes(rows: [List<Term>], signals: [u8], round: [u8]) -> Bool {
  rows.size == round.size
    and every part in 0..round.size { mixed(rows[part], signals) == round[part] }
}

pub spec fn rows_for(decoder: Decoder, index: Int) -> [List<Term>] {
  number = decoder.table_for_case.get(index) else return []
  table = decoder.tables.get(number) else return []
  table.rows
}

// The value of each signal in one round. The case decides only which links deliver zeros.
pub spec fn carried(rules: [Rule], case: Case, round: [u8]) -> [u8] {
  claim result.size == round.size + rules.size

  rule = rules.last() else return round
  before = carried(rules[..rules.size - 1], case, round)
  before + [if case.failed.has(rule.link) { 0 } else { mixed(rule.terms, before) }]
}

pub spec fn mixed(terms: [Term], signals: [u8]) -> u8 {
  term = terms.last() else return 0
  mixed(terms[..terms.size - 1], signals)
    ^ field.multiply(term.factor, signals.get(term.signal) else 0)
}
