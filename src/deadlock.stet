// Finds a loop that no wiring can avoid, so that no time is spent on searching for one.
//
// Lanes send in some order, each after those that feed it. If a receiver needs every lane of a link
// in some case, then not even the first of them can send until the stream has reached the link's
// start in that case. Where links wait for each other in that way, there's no such order.
import graph
import ./network { Case, LinkId, Network }
import ./routing { Loop }

// A network's links, in a given number of parts. Their lanes are counted up to one more than a
// receiver can use, which is enough to tell whether any is spare.
type Lanes { network: read Network, parts: Size, flows: graph.Network, counts: List<u32> }

// For each link, the numbers of the cases in which the stream has to reach it before it can send.
type Waits = List<Set<Size>>

// The network has to have the lanes for this many parts. A loop also rules out any number that
// divides this one, since copies of a wiring for that would fit side by side. If no loop is found,
// there may still be no wiring.
pub fn find(network: Network, parts: Size) -> Loop? {
  lanes = Lanes(network, parts)
  waits = lanes.spread_stream(lanes.first_waits())

  // The way to a link that still waits has another that does, so going back has to close a loop.
  var chain: List<LinkId> = [try waits.find_where(cases => not cases.is_empty())]
  loop {
    link = chain[chain.size - 1]
    for previous in reverse lanes.way_to(link, network.cases[waits[link].keys()[0]]) {
      if chain.find(previous) is some(at) { return Loop(chain[at..].reversed()) }
      chain.push(previous)
      if not waits[previous].is_empty() { break }
    }
  }
}

fn Lanes.new(network: Network, parts: Size) -> Lanes {
  counts = network.links.map(link => u32(min(network.lane_limit(link, parts), parts + 1)))
  Lanes { network, parts, flows: network.flows(), counts }
}

fn Lanes.working(self, case: Case) -> List<u32> {
  var counts = copy @counts
  for link in case.failed { counts[link] = 0 }
  counts
}

// A link waits for a case in which some receiver needs all of its lanes.
fn Lanes.first_waits(self) -> Waits {
  var waits = List.filled(@counts.size, Set<Size>())
  for receiver in @network.receivers {
    var earlier = List<graph.Flow>()
    for index, case in @network.cases {
      // As with routes, a failure that misses an earlier flow is passed over, to save time. So is
      // one that leaves a lane to spare. A wait that's left out can only hide a loop.
      is_covered = earlier.any(flow => {
        lost = case.failed.sum(link => Int(flow.edge_flows[link]))
        lost == 0 or flow.total - lost > @parts
      })

      if is_covered { continue }
      working = @working(case)
      flow = @flows.max_flow(@network.source, receiver, working)
      for link in @needed_links(working, flow) { waits[link].add(index) }
      earlier.push(flow)
    }
  }

  waits
}

// The links whose every lane is needed, given a maximum flow to a receiver. A lane isn't needed if
// what it carries could be moved to another way between its ends.
fn Lanes.needed_links(self, working: [u32], flow: graph.Flow) -> List<LinkId> {
  if flow.total > @parts { return [] }

  var moves = List<(Int, Int)>()
  for id, link in @network.links {
    if flow.edge_flows[id] < working[id] { moves.push((link.from, link.to)) }
    if flow.edge_flows[id] > 0 { moves.push((link.to, link.from)) }
  }

  residual = graph.Graph.from_edges(@network.sites.size, moves) else panic("links join known sites")
  groups = residual.strongly_connected_components().labels
  var needed = List<LinkId>()
  for id, link in @network.links {
    if flow.edge_flows[id] > 0 and groups[link.from] != groups[link.to] { needed.push(id) }
  }

  needed
}

// Spreads the stream from the source in all the cases at once, and returns the waits that are left.
fn Lanes.spread_stream(self, take waits: Waits) -> Waits {
  cases = @network.cases
  var is_reached = List.filled(cases.size, List.filled(@network.sites.size, false))
  var arrivals = List.filled_by(cases.size, case => (Size(case), @network.source))
  while arrivals.pop() is some((case, site)) {
    if replace(edit is_reached[case][site], true) { continue }
    for link in @flows.out_edges(site) {
      was_waiting = waits[link].swap_remove(case)
      if @counts[link] == 0 or not waits[link].is_empty() { continue }

      // A link that has just stopped waiting also sends in the cases that arrived earlier.
      (first, end) = if was_waiting { (0, cases.size) } else { (case, case + 1) }
      for sent in first..end {
        if is_reached[sent][site] and not cases[sent].failed.has(link) {
          arrivals.push((sent, @network.links[link].to))
        }
      }
    }
  }

  waits
}

// A way from the source to the start of a link that's needed in this case. It takes as few links as
// it can that are too small for the whole stream, so that a narrow shortcut isn't blamed.
fn Lanes.way_to(self, link: LinkId, case: Case) -> List<u32> {
  costs = @working(case).map(count => {
    if count == 0 { u32.max_value() } else if count < @parts { 1 } else { 0 }
  })

  way = @flows.shortest_path(@network.source, @network.links[link].from, costs)
  way?.edges else panic("the stream reaches a link that's needed")
}
