// Decides whether a design may be accepted. It knows nothing of how the design was found.
import ./design { Decoder, Design, Signal, Table, Term }
import ./field
import ./linearity { unit, units_are_enough }
import ./network { Case, Network, SiteId }
import ./promises { carried, decodes, mixed, restores, restores_every_round, rows_for }

pub fn is_sound(network: Network, design: Design) -> Bool {
  claim if result { promises.stays_within_capacity(network, design) }
  claim if result { promises.relays_use_what_arrives(network, design) }
  claim if result { promises.receivers_use_what_arrives(network, design) }
  claim if result { promises.restores_every_stream(network, design) }

  fits_capacity(network, design)
    and relays_are_local(network, design)
    and decoders_are_local(network, design)
    and restores_stream(network, design)
}

fn fits_capacity(network: Network, design: Design) -> Bool {
  claim if result { promises.stays_within_capacity(network, design) }

  if design.parts == 0 { return false }
  if not design.rules.all(rule => rule.link < network.links.size) { return false }
  demand = network.demand()
  for id, link in network.links {
    room = i128(link.capacity) * design.parts * demand.denominator
    if i128(design.lanes_used_on(id)) * demand.numerator > room { return false }
  }

  true
}

// Each rule uses only signals that come before its own, and that are at the start of its link.
fn relays_are_local(network: Network, design: Design) -> Bool {
  claim if result { promises.relays_use_what_arrives(network, design) }

  for lane, rule in design.rules {
    site = network.links[rule.link].from
    if not rule.terms.all(term => term.signal < design.parts + lane) { return false }
    if not are_at(network, design, rule.terms, site) { return false }
  }

  true
}

// Each receiver has a table for each case, which uses only signals that are at that receiver.
fn decoders_are_local(network: Network, design: Design) -> Bool {
  claim if result { promises.receivers_use_what_arrives(network, design) }

  if design.decoders.size != network.receivers.size { return false }
  for index, decoder in design.decoders {
    site = network.receivers[index]
    if decoder.table_for_case.size != design.cases.size { return false }
    if not decoder.table_for_case.all(number => number < decoder.tables.size) { return false }
    if not decoder.tables.all(table => table.rows.all(row => are_at(network, design, row, site))) {
      return false
    }
  }

  true
}

fn are_at(network: Network, design: Design, terms: [Term], site: SiteId) -> Bool {
  claim if result {
    every term in terms { promises.arrives_at(network, design, term.signal, site) }
  }

  terms.all(term => site_of(network, design, term.signal) == site)
}

fn site_of(network: Network, design: Design, signal: Signal) -> SiteId? {
  if signal < design.parts { return network.source }
  rule = try design.rules.get(signal - design.parts)
  network.links.get(rule.link)?.to
}

fn restores_stream(network: Network, design: Design) -> Bool {
  require design.parts > 0
  claim if result { promises.restores_every_stream(network, design) }

  if design.cases.first_items(network.cases.size) != network.cases { return false }
  for index, case in design.cases {
    if not restores_case(design, index, case) { return false }
  }

  true
}

// The rules are linear, so it's enough to try the rounds in which one byte is 1 and the rest are 0.
fn restores_case(design: Design, index: Size, case: Case) -> Bool {
  require design.parts > 0
  claim if result { restores_every_round(design, index, case) }

  for part in 0..design.parts {
    round = List.filled_by(design.parts, other => if other == part { u8(1) } else { 0 })
    if not restores_round(design, index, case, round) { return false }
  }

  proof units_are_enough(design, index, case)
  true
}

fn restores_round(design: Design, index: Size, case: Case, round: [u8]) -> Bool {
  claim if result { restores(design, index, case, round) }

  signals = carry(design, case, round)
  for receiver, decoder in design.decoders {
    invariant every done in 0..receiver {
      decodes(rows_for(design.decoders[done], index), signals, round)
    }

    rows = decoder.table(index).rows
    if rows.size != round.size { return false }
    for part, row in rows {
      if mix(row, signals) != round[part] { return false }
    }
  }

  true
}

// Sends one round through the relays, and returns the value of each signal.
pub fn carry(design: Design, case: Case, round: [u8]) -> List<u8> {
  claim result == carried(design.rules, case, round)

  var signals = copy round
  for rule in design.rules {
    signals.push(if case.failed.has(rule.link) { 0 } else { mix(rule.terms, signals) })
  }

  signals
}

pub fn mix(terms: [Term], signals: [u8]) -> u8 {
  claim result == mixed(terms, signals)

  var sum: u8 = 0
  for term in terms { sum ^= field.times(term.factor, signals[term.signal]) }

  sum
}
