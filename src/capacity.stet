// Finds where a map can't carry its rate, however the relays mix.
import graph
import ./network { Amount, Case, LinkId, Network, SiteId }
import ./promises

// In this case, all that reaches the receiver has to pass through these links, which are too small.
// Their total is a capacity or a number of whole lanes, whichever was measured.
pub data Bottleneck { receiver: SiteId, case: Case, links: List<LinkId>, total: Int }

// The size of each link, and how much each receiver needs, in the same unit.
data Measure { sizes: List<u32>, needed: Int }

// A maximum flow that fell short, and the sites to which it could still have sent more.
data Shortfall { receiver: SiteId, case: Case, is_near: List<Bool> }

// Capacities are whole, so they fall short of the demand just when they do of it rounded up.
fn by_capacity(network: Network) -> Measure {
  Measure {
    sizes: network.links.map(link => u32(link.capacity)),
    needed: network.demand_rounded_up(),
  }
}

fn by_lanes(network: Network, parts: Size) -> Measure {
  Measure { sizes: network.useful_lanes(parts), needed: parts }
}

// Returns a bottleneck for each receiver and case that's short of capacity. If a receiver is short
// when nothing has failed, its other cases would add nothing, so they're left out.
pub fn bottlenecks(network: Network) -> List<Bottleneck> {
  claim every bottleneck in result { lacks_capacity(network, bottleneck) }

  measure = by_capacity(network)
  var found = List<Bottleneck>()
  for short in shortfalls(network, measure) {
    bottleneck = bottleneck_at(network, measure, short)
    found.push(bottleneck else panic("a maximum flow is as large as its minimum cut"))
  }

  found
}

// The same for each receiver and case that has too few whole lanes for this many parts. The links
// may have the capacity all the same.
pub fn lane_bottlenecks(network: Network, parts: Size) -> List<Bottleneck> {
  claim every bottleneck in result { lacks_lanes(network, parts, bottleneck) }

  var arriving = List.filled(network.sites.size, List<LinkId>())
  for id, link in network.links { arriving[link.to].push(id) }

  measure = by_lanes(network, parts)
  var found = List<Bottleneck>()
  for short in shortfalls(network, measure) {
    bottleneck = bottleneck_at(network, measure, without_dead_ends(network, arriving, short))
    found.push(bottleneck else panic("a maximum flow is as large as its minimum cut"))
  }

  found
}

// A link that's too small for one lane stops a flow even if it's no way to the receiver. So that it
// isn't blamed, this counts a site as near unless it leads to the receiver through far ones alone.
fn without_dead_ends(network: Network, arriving: [List<LinkId>], short: Shortfall) -> Shortfall {
  far = graph.reachable([short.receiver], site => {
    working = arriving[site].filter(id => not short.case.failed.has(id))
    working.map(id => network.links[id].from).filter(from => not short.is_near[from])
  })

  Shortfall { ..short, is_near: List.filled_by(network.sites.size, site => not far.has(site)) }
}

// The fewest parts into which the stream can be split, so that whole lanes are enough in every
// case, or none if that takes more than `max_parts`.
pub fn fewest_parts(network: Network, max_parts: Size) -> Size? {
  claim if result is some(parts) { parts <= max_parts }

  // Most numbers are ruled out by a cut that was too narrow for an earlier one, without any flows.
  var cuts = Set<List<LinkId>>()
  for parts in 1..=max_parts {
    lanes = by_lanes(network, parts)
    if cuts.any(cut => cut.sum(link => Int(lanes.sizes[link])) < parts) { continue }

    found = shortfalls(network, lanes)
    if found.is_empty() { return parts }
    for short in found { cuts.add(crossing_links(network, short.case, short.is_near)) }
  }

  none
}

// The highest rate, up to the network's own, that has no bottleneck. The first ones that are found
// needn't include the narrowest, since a receiver that's always short has only one case listed.
pub fn offer_within_capacity(network: Network) -> Amount? {
  var slower = copy network
  while bottlenecks(slower).map(found => found.total).min() is some(least) {
    demand = slower.demand()
    slower.rate =
      try Amount.of(Int(i128(slower.rate) * least * demand.denominator / demand.numerator))
  }

  slower.rate
}

// The highest rate that goes in at most `max_parts`. The network has to have the capacity for its
// own rate, and need more parts for it. A lower rate never needs more. With pilots, even rate 1 can
// need two parts, so there may be no such rate.
pub fn offer_within_max_parts(network: Network, max_parts: Size) -> Amount? {
  bisect_rates(network, slower => fewest_parts(slower, max_parts) is not none)
}

// The highest rate at which whole lanes are enough for exactly this many parts. They have to be too
// few at the network's own rate. Lanes that are enough never add up to more than the capacity.
pub fn offer_in_fixed_parts(network: Network, parts: Size) -> Amount? {
  bisect_rates(network, slower => shortfalls(slower, by_lanes(slower, parts)).is_empty())
}

// The highest rate below the network's own that passes the test, which every lower one has to pass.
fn bisect_rates(network: Network, passes: fn(Network) -> Bool) -> Amount? {
  var fits = 0, too_high = network.rate, slower = copy network
  while too_high - fits > 1 {
    slower.rate = (fits + too_high) / 2
    if passes(slower) { fits = slower.rate } else { too_high = slower.rate }
  }

  Amount.of(fits)
}

fn shortfalls(network: Network, measure: Measure) -> List<Shortfall> {
  flows = network.flows()
  var found = List<Shortfall>()
  for receiver in network.receivers {
    intact = flows.max_flow(network.source, receiver, measure.sizes)
    for case in network.cases {
      // A failure takes away no more than its links were carrying.
      lost = case.failed.sum(link => Int(intact.edge_flows[link]))
      if intact.total - lost >= measure.needed { continue }

      var working = copy measure.sizes
      for link in case.failed { working[link] = 0 }
      flow = flows.max_flow(network.source, receiver, working)
      if flow.total >= measure.needed { continue }

      found.push(Shortfall { receiver, case, is_near: flow.is_source_side })
      if case.failed.is_empty() { break }
    }
  }

  found
}

// Returns the working links that lead from the near sites to the others, if they're a bottleneck.
// This takes nothing on trust from the search that proposed the near sites.
fn bottleneck_at(network: Network, measure: Measure, short: Shortfall) -> Bottleneck? {
  claim if result is some(bottleneck) {
    cuts_off(network, bottleneck)
      and bottleneck.total == bottleneck.links.sum(id => Int(measure.sizes[id]))
      and bottleneck.total < measure.needed
  }

  Shortfall { receiver, case, is_near } = short
  if not network.receivers.has(receiver) or not network.cases.has(case) { return none }
  if not is_near[network.source] or is_near[receiver] { return none }
  links = crossing_links(network, case, is_near)
  total = links.sum(id => Int(measure.sizes[id]))
  if total >= measure.needed { return none }
  prove every path: [LinkId] {
    if leads_to(network, case, path, receiver) {
      any link in path { links.has(link) }
    }
  } by {
    path_crosses(network, case, is_near, path, receiver)
  }

  Bottleneck { receiver, case, links, total }
}

fn crossing_links(network: Network, case: Case, is_near: [Bool]) -> List<LinkId> {
  claim every id in 0..network.links.size {
    if crosses(network, case, is_near, id) { result.has(id) }
  }

  var links = List<LinkId>()
  for id, link in network.links {
    (starts_near, ends_near) = (is_near[link.from], is_near[link.to])
    if starts_near and not ends_near and not case.failed.has(id) { links.push(id) }
  }

  links
}

// The rest of this file is for the claims. None of it runs.

// The links' capacities add up to the total, which is less than the rate with any pilots.
pub spec fn lacks_capacity(network: Network, bottleneck: Bottleneck) -> Bool {
  cuts_off(network, bottleneck)
    and bottleneck.total == bottleneck.links.sum(id => Int(network.links.get(id)?.capacity else 0))
    and not promises.fits(network, network.rate, bottleneck.total)
}

// The links' whole lanes add up to the total, which is less than the parts.
pub spec fn lacks_lanes(network: Network, parts: Int, bottleneck: Bottleneck) -> Bool {
  cuts_off(network, bottleneck)
    and bottleneck.total == bottleneck.links.sum(id => whole_lanes(network, parts, id))
    and bottleneck.total < parts
}

// The map asks for this receiver and case, and there's no way around the links.
spec fn cuts_off(network: Network, bottleneck: Bottleneck) -> Bool {
  network.receivers.has(bottleneck.receiver)
    and network.cases.has(bottleneck.case)
    and every path: [LinkId] {
      if leads_to(network, bottleneck.case, path, bottleneck.receiver) {
        any link in path { bottleneck.links.has(link) }
      }
    }
}

// A lane is the size of one part, with its share of any pilots.
spec fn whole_lanes(network: Network, parts: Int, id: Int) -> Int {
  link = network.links.get(id) else return 0
  n = network.pilots else return link.capacity * parts / network.rate
  link.capacity * parts * n / (network.rate * (n + 1))
}

// Whether these links all work in this case, and lead from the source to the site.
spec fn leads_to(network: Network, case: Case, path: [LinkId], site: SiteId) -> Bool {
  id = path.last() else return site == network.source
  link = network.links.get(id) else return false
  link.to == site
    and not case.failed.has(id)
    and leads_to(network, case, path[..path.size - 1], link.from)
}

spec fn crosses(network: Network, case: Case, is_near: [Bool], id: Int) -> Bool {
  link = network.links.get(id) else return false
  is_near.get(link.from) == true and is_near.get(link.to) != true and not case.failed.has(id)
}

proof fn path_crosses(network: Network, case: Case, is_near: [Bool], path: [LinkId], site: SiteId) {
  require is_near.get(network.source) == true, is_near.get(site) != true
  require leads_to(network, case, path, site)
  claim any link in path { crosses(network, case, is_near, link) }

  if path.last() is some(id) and not crosses(network, case, is_near, id) {
    path_crosses(network, case, is_near, path[..path.size - 1], network.links[id].from)
  }
}
