// Finds where a map can't carry its rate, however the relays mix.
import graph
import ./network { Case, LinkId, Network, SiteId }

// In this case, all that reaches the receiver has to pass through these links, which are too small.
pub data Bottleneck { receiver: SiteId, case: Case, links: List<LinkId>, capacity: Int }

// Returns a bottleneck for each receiver and case that's short of capacity. If a receiver is short
// when nothing has failed, its other cases would add nothing, so they're left out.
pub fn bottlenecks(network: Network) -> List<Bottleneck> {
  ends = network.links.map(link => (Int(link.from), Int(link.to)))
  flows = graph.Network.from_edges(network.sites.size, ends) else panic("links join known sites")
  full = network.links.map(link => u32(link.capacity))

  var found = List<Bottleneck>()
  for receiver in network.receivers {
    intact = flows.max_flow(network.source, receiver, full)
    for case in network.cases {
      // A failure takes away no more than its links were carrying.
      lost = case.failed.sum(link => Int(intact.edge_flows[link]))
      if intact.total - lost >= network.rate { continue }

      var capacities = copy full
      for link in case.failed { capacities[link] = 0 }
      flow = flows.max_flow(network.source, receiver, capacities)
      if flow.total >= network.rate { continue }

      bottleneck = bottleneck_at(network, receiver, case, flow.is_source_side)
      found.push(bottleneck else panic("a maximum flow is as large as its minimum cut"))
      if case.failed.is_empty() { break }
    }
  }

  found
}

// Returns the working links that lead from the near sites to the others, if they are a bottleneck.
// This takes nothing on trust from the search that proposed the near sites.
fn bottleneck_at(network: Network, receiver: SiteId, case: Case, is_near: [Bool]) -> Bottleneck? {
  if not is_near[network.source] or is_near[receiver] { return none }

  var links = List<LinkId>()
  for id, link in network.links {
    if is_near[link.from] and not is_near[link.to] and not case.failed.has(id) { links.push(id) }
  }

  capacity = links.sum(id => Int(network.links[id].capacity))
  if capacity >= network.rate { return none }
  Bottleneck { receiver, case, links, capacity }
}
