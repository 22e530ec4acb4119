// Maps for the tests, and a plain model of what a map can carry.
import random
import ./design { Decoder, Design, Rule, Table, Term }
import ./map_file
import ./network { Case, LinkId, Network, PilotSpacing, SiteId }

pub const butterfly_text: Str = embed "../maps/butterfly.map"
pub const islands_text: Str = embed "../maps/islands.map"
pub const ring_text: Str = embed "../maps/one-way-ring.map"

// Either a or b is enough for skye, which passes the stream on to lewis.
pub const twin_text = """
  source hub
  rate 10
  receiver skye lewis
  link a hub -> skye 12
  link b hub -> skye 12
  link c skye -> lewis 11
  fail a
  fail b

  """

// The links have the capacity, but whole lanes fit it in only some numbers of parts.
pub const uneven_text =
  "source hub\nrate 10\nreceiver skye\nlink a hub -> skye 7\nlink b hub -> skye 4\n"

// A sample of 35 bytes.
pub const fox = "The quick brown fox jumps over it.\n"

// The stream's two parts go by two of three links to b, and a mixture of them goes by the third.
pub fn triple() -> Network {
  map_file.parse("""
    source a
    rate 2
    receiver b
    link one   a -> b 1
    link two   a -> b 1
    link out   a -> r 1
    link back  r -> b 1
    fail one
    fail two
    """)
}

// A design for `triple`, worked by hand. 0x8e is the inverse of 2.
pub fn triple_design() -> Design {
  rules: List<Rule> = [
    Rule { link: 0, terms: terms([(1, 0)]) },
    Rule { link: 1, terms: terms([(1, 1)]) },
    Rule { link: 2, terms: terms([(1, 0), (2, 1)]) },
    Rule { link: 3, terms: terms([(1, 4)]) },
  ]

  tables: List<Table> = [
    Table { rows: [terms([(1, 2)]), terms([(1, 3)])] },
    Table { rows: [terms([(2, 3), (1, 5)]), terms([(1, 3)])] },
    Table { rows: [terms([(1, 2)]), terms([(0x8e, 2), (0x8e, 5)])] },
  ]

  decoder = Decoder { tables, table_for_case: [0, 1, 2] }
  Design { parts: 2, cases: triple().cases, rules, decoders: [decoder] }
}

pub fn terms(pairs: [(u8, Size)]) -> List<Term> {
  pairs.map(((factor, signal)) => Term { factor, signal })
}

// Returns the text of a map of up to 7 sites. Without loops, every link leads to a later site.
// With them, a link may even lead back to the source.
pub fn random_map(seed: u32, has_loops: Bool) -> Text {
  var rng = random.new(seed), text = "source s0\n"
  sites = rng.between(2, 7)
  largest = rng.choice([3, 3, 20]) else 3
  text.add("rate {rng.between(1, largest)}\n")

  // The first link leaves the source, and the first few reach each site, so that every site exists.
  links = rng.between(sites, 5 * sites)
  first_end = if has_loops { 0 } else { 1 }
  var lines = List<Text>()
  for link in 0..links {
    to = if link < sites - 1 { link + 1 } else { rng.between(first_end, sites - 1) }
    from = if has_loops and link > 0 {
      (to + 1 + rng.below(sites - 1)) % sites
    } else {
      rng.below(to)
    }

    lines.push("link l{link} s{from} -> s{to} {rng.between(1, largest)}\n")
  }

  // Sites are numbered as they're met, so without this the source would always be site 0.
  rng.shuffle(edit lines)
  text.add(lines.join(""))

  for site in 1..sites {
    if site == sites - 1 or rng.chance(0.3) { text.add("receiver s{site}\n") }
  }

  names = List.filled_by(links, link => "l{link}")
  for _ in 0..rng.below(8) {
    most = if rng.chance(0.3) { min(links, 6) } else { 2 }
    text.add("fail {rng.sample(names, rng.between(1, most)).join(" ")}\n")
  }

  text
}

pub fn random_network(seed: u32, has_loops: Bool) -> Network {
  map_file.parse(random_map(seed, has_loops))
}

// A test that calls this is run on the same map without pilots, and with them. They're mostly
// close enough together to matter on such small links.
pub fn random_network_and_pilots(seed: u32, has_loops: Bool) -> Network {
  var rng = random.new(seed)
  network = random_network(seed, has_loops)
  if each(true, false) { return network }
  Network { ..network, pilots: random_spacing(edit rng) }
}

pub fn random_spacing(edit rng: random.Rng) -> PilotSpacing {
  spacings: List<PilotSpacing> = [1, 2, 3, 10, 1_000_000]
  spacings[rng.below(spacings.size)]
}

pub fn plain_capacity(network: Network, receiver: SiteId, case: Case) -> Int {
  plain_lanes(Network { ..network, pilots: none }, receiver, case, network.rate)
}

// The least that any receiver can be sent in any case.
pub fn least_capacity(network: Network) -> Int {
  capacities = network.receivers.flat_map(receiver => {
    network.cases.map(case => plain_capacity(network, receiver, case))
  })

  capacities.min() else panic("a map has a receiver")
}

pub fn is_short(network: Network, receiver: SiteId, case: Case) -> Bool {
  capacity = plain_capacity(network, receiver, case)
  n = network.pilots else return capacity < network.rate
  capacity * n < network.rate * (n + 1)
}

// The most lanes that can reach a receiver. It tries every way to split the sites in two.
pub fn plain_lanes(network: Network, receiver: SiteId, case: Case, parts: Int) -> Int {
  var least = Int.max_value()
  for near in 0..1 << network.sites.size {
    if not has_bit(near, network.source) or has_bit(near, receiver) { continue }
    var total = 0
    for id, link in network.links {
      if has_bit(near, link.from) and not has_bit(near, link.to) and not case.failed.has(id) {
        total += match network.pilots {
          some(n) => link.capacity * parts * n / (network.rate * (n + 1))
          none => link.capacity * parts / network.rate
        }
      }
    }

    least = min(least, total)
  }

  least
}

fn has_bit(set: Int, bit: Int) -> Bool { (set >> bit) & 1 == 1 }

pub fn has_capacity(network: Network) -> Bool {
  network.receivers.all(receiver => {
    network.cases.all(case => not is_short(network, receiver, case))
  })
}

pub fn has_lanes(network: Network, parts: Int) -> Bool {
  network.receivers.all(receiver => {
    network.cases.all(case => plain_lanes(network, receiver, case, parts) >= parts)
  })
}

// The highest rate up to the network's own that has the lanes, or else 0.
pub fn plain_offer_in_fixed_parts(network: Network, parts: Int) -> Int {
  for rate in reverse 1..network.rate + 1 {
    if has_lanes(Network { ..network, rate }, parts) { return rate }
  }

  0
}

// Most random maps are short somewhere, so this drops the receivers and cases that are.
pub fn within_capacity(network: Network) -> Network {
  receivers =
    network.receivers.filter(receiver => not is_short(network, receiver, network.cases[0]))

  cases = network.cases.filter(case => {
    receivers.all(receiver => not is_short(network, receiver, case))
  })

  Network { ..network, receivers, cases }
}

// Whether any path leads from the source to the site without using the closed links.
pub fn is_reachable(network: Network, site: SiteId, closed: [LinkId]) -> Bool {
  var reached = Set.of([network.source])
  for _ in network.sites {
    for id, link in network.links {
      if reached.has(link.from) and not closed.has(id) { reached.add(link.to) }
    }
  }

  reached.has(site)
}
