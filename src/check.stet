// Decides whether a design may be accepted. It knows nothing of how the design was found.
import ./design { Decoder, Design, Signal, Table, Term }
import ./field
import ./network { Case, Network, SiteId }

pub fn is_sound(network: Network, design: Design) -> Bool {
  relays_are_local(network, design)
    and decoders_are_local(network, design)
    and fits_capacity(network, design)
    and restores_stream(network, design)
}

// Each rule uses only signals that come before its own, and that are at the start of its link.
fn relays_are_local(network: Network, design: Design) -> Bool {
  if not design.rules.all(rule => rule.link < network.links.size) { return false }
  for lane, rule in design.rules {
    site = network.links[rule.link].from
    for term in rule.terms {
      if term.signal >= design.parts + lane { return false }
      if not is_at(network, design, term.signal, site) { return false }
    }
  }

  true
}

// Each receiver has a full table for each case, which uses only signals that are at that receiver.
fn decoders_are_local(network: Network, design: Design) -> Bool {
  if design.decoders.size != network.receivers.size { return false }
  for index, decoder in design.decoders {
    site = network.receivers[index]
    if decoder.table_for_case.size != network.cases.size { return false }
    if not decoder.table_for_case.all(number => number < decoder.tables.size) { return false }
    for table in decoder.tables {
      if table.rows.size != design.parts { return false }
      for row in table.rows {
        if not row.all(term => is_at(network, design, term.signal, site)) { return false }
      }
    }
  }

  true
}

fn is_at(network: Network, design: Design, signal: Signal, site: SiteId) -> Bool {
  if signal < design.parts { return site == network.source }
  rule = design.rules.get(signal - design.parts) else return false
  network.links[rule.link].to == site
}

// Each lane takes up the rate divided by the number of parts.
fn fits_capacity(network: Network, design: Design) -> Bool {
  if design.parts == 0 { return false }
  for id, link in network.links {
    if i128(design.lanes_on(id)) * network.rate > i128(link.capacity) * design.parts {
      return false
    }
  }

  true
}

// The rules are linear, so it's enough to try the rounds in which one byte is 1 and the rest are 0.
fn restores_stream(network: Network, design: Design) -> Bool {
  for index, case in network.cases {
    for part in 0..design.parts {
      round = List.filled_by(design.parts, other => u8(other == part))
      signals = carry(design, case, round)
      for decoder in design.decoders {
        if decoder.table(index).rows.map(row => mix(row, signals)) != round { return false }
      }
    }
  }

  true
}

// Sends one round through the relays, and returns the value of each signal.
fn carry(design: Design, case: Case, round: [u8]) -> List<u8> {
  var signals = copy round
  for rule in design.rules {
    signals.push(if case.failed.has(rule.link) { 0 } else { mix(rule.terms, signals) })
  }

  signals
}

fn mix(terms: [Term], signals: [u8]) -> u8 {
  var sum: u8 = 0
  for term in terms { sum ^= field.times(term.factor, signals[term.signal]) }
  sum
}
