// Finds separate paths from the source to a receiver, one for each part of the stream. They can
// share a link only as far as it has lanes for them.
//
// A turn is a step from one link to the next. Each turn that any path takes becomes a term in a
// relay's rule, so the search runs on a graph whose edges are turns, and prefers those in use.
import graph
import ./network { Case, LinkId, Network, SiteId }

const used_turn_cost: u32 = 2
const new_turn_cost: u32 = 3

pub type Path = List<LinkId>

// The graph has a node for each link's start, then one for each link's end, and then one for each
// site. Its first edges are the links themselves.
pub type Finder {
  parts: Size,
  link_count: Size,
  source: SiteId,
  flows: graph.Network,
  turn_edges: Map<(LinkId, LinkId), Size>,
  capacities: List<u32>,
  costs: List<u32>,
  penalties: Map<Size, u32> = Map(),  // by edge, on top of its cost
}

pub fn Finder.new(network: Network, parts: Size) -> Finder {
  link_count = network.links.size
  first_site = 2 * link_count
  var edges = List.filled_by(link_count, id => (id, link_count + id))
  var leaving = List.filled(network.sites.size, List<LinkId>())
  for id, link in network.links { leaving[link.from].push(id) }
  for id in leaving[network.source] { edges.push((first_site + network.source, id)) }

  var turn_edges = Map<(LinkId, LinkId), Size>()
  for id, link in network.links {
    if link.to == network.source { continue }  // The source has the whole stream already.
    edges.push((link_count + id, first_site + link.to))
    for next in leaving[link.to] {
      if network.links[next].to == link.from { continue }  // Turning back gains nothing.
      turn_edges[(id, next)] = edges.size
      edges.push((link_count + id, next))
    }
  }

  var capacities = network.useful_lanes(parts)
  capacities.grow_to(edges.size, u32(parts))

  var costs = List.filled(edges.size, u32(0))
  for _, edge in turn_edges { costs[edge] = new_turn_cost }

  flows = graph.Network.from_edges(first_site + network.sites.size, edges)
    else panic("the edges join known nodes")
  Finder { parts, link_count, source: network.source, flows, turn_edges, capacities, costs }
}

// Returns the cheapest such paths that avoid the failed links, or none if there aren't enough.
pub fn Finder.find(self, receiver: SiteId, case: Case) -> List<Path>? {
  var capacities = copy @capacities, costs = copy @costs
  for edge, penalty in @penalties { costs[edge] += penalty }
  for link in case.failed { capacities[link] = 0 }
  (start, end) = (2 * @link_count + @source, 2 * @link_count + receiver)
  var flow = @flows.min_cost_flow(start, end, capacities, costs, @parts)
  if flow.total < @parts { return none }

  var paths = List<Path>()
  for _ in 0..@parts { paths.push(@take_path(start, end, edit flow.edge_flows)) }
  paths
}

// Follows one unit of the flow to its end, and removes it.
fn Finder.take_path(self, start: Size, end: Size, edit edge_flows: [u32]) -> Path {
  var path = List<LinkId>(), node = start
  while node != end {
    edges = @flows.out_edges(node)
    way = edges.find_where(edge => edge_flows[edge] > 0) else panic("flow that enters also leaves")
    edge_flows[edges[way]] -= 1
    node = @flows.successors(node)[way]
    if node < @link_count { path.push(node) }
  }

  path
}

// Makes later searches prefer the turns that this path takes.
pub fn Finder.prefer(edit self, path: Path) {
  for step in 1..path.size {
    @costs[@turn_edge(path[step - 1], path[step])] = used_turn_cost
  }
}

// Makes later searches go as many as `detour` links out of their way to avoid this turn.
pub fn Finder.avoid(edit self, from: LinkId, to: LinkId, detour: u32) {
  @penalties[@turn_edge(from, to)] = detour * new_turn_cost
}

fn Finder.turn_edge(self, from: LinkId, to: LinkId) -> Size {
  @turn_edges.get((from, to)) else panic("paths only take the graph's turns")
}
