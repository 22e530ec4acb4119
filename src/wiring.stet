// Lays paths on the lanes of their links, and records which lanes feed which. Paths for different
// receivers or cases share lanes, which is what mixing is for. No lane ever feeds into itself.
import graph
import ./network { LinkId, Network }
import ./paths { Path }

pub type LaneId = Size

// A lane that leaves the source has no inputs, since it draws on the stream itself.
pub data Lane { link: LinkId, inputs: List<LaneId> }

// The lanes that one part of the stream follows, from the source to a receiver.
pub type Track = List<LaneId>

// Each of these lanes would feed the next, and the last would feed the first.
pub data Cycle { lanes: List<LaneId> }

pub type Wiring {
  pub readonly lanes: List<Lane>,
  lanes_by_link: List<List<LaneId>>,
  lane_limits: List<Size>,
}

pub fn Wiring.new(network: Network, parts: Size) -> Wiring {
  lanes_by_link = List.filled(network.links.size, List<LaneId>())
  Wiring { lanes: [], lanes_by_link, lane_limits: network.lane_limits(parts) }
}

// Returns a track for each path, and no two of them share a lane. Together the paths have to fit
// their links. It fails with a Cycle if every lane that's left on a link would feed into itself,
// and what it had laid by then stays until `keep_only`.
pub fn Wiring.add(edit self, paths: [Path]) -> List<Track> {
  var tracks = List<Track>(), taken = Set<LaneId>()
  for path in paths {
    var track = List<LaneId>()
    for link in path {
      lane = @choose_lane(link, track.last(), taken)
      if track.last() is some(input) { @lanes[lane].inputs.push_unique(input) }
      taken.add(lane)
      track.push(lane)
    }

    tracks.push(track)
  }

  tracks
}

// The best lane is one that `input` feeds already, since that adds no term. A new lane is the last
// choice, since it takes up capacity.
fn Wiring.choose_lane(edit self, link: LinkId, input: LaneId?, taken: Set<LaneId>) -> LaneId {
  free = @lanes_by_link[link].filter(lane => not taken.has(lane))
  first = free.first() else return @add_lane(link)
  from = input else return first
  if free.first_where(lane => @lanes[lane].inputs.has(from)) is some(lane) { return lane }

  upstream = @upstream_of(from)
  if free.first_where(lane => not upstream.has(lane)) is some(lane) { return lane }
  if @has_spare_lane(link) { return @add_lane(link) }

  var lanes: List<LaneId> = [first], lane = first
  while lane != from {
    lane = upstream.get(lane) else panic("every lane that's upstream leads to the input")
    lanes.push(lane)
  }

  fail Cycle { lanes }
}

// Forgets which lanes feed which, apart from what these tracks need.
pub fn Wiring.keep_only(edit self, tracks: [Track]) {
  for edit lane in @lanes { lane.inputs.clear() }
  for track in tracks {
    for step in 1..track.size { @lanes[track[step]].inputs.push_unique(track[step - 1]) }
  }
}

pub fn Wiring.has_spare_lane(self, link: LinkId) -> Bool {
  @lanes_by_link[link].size < @lane_limits[link]
}

fn Wiring.add_lane(edit self, link: LinkId) -> LaneId {
  require @has_spare_lane(link)

  @lanes_by_link[link].push(@lanes.size)
  @lanes.push(Lane { link, inputs: [] })
  @lanes.size - 1
}

// Maps each lane that feeds into `end`, however indirectly, to the next lane on the shortest way.
fn Wiring.upstream_of(self, end: LaneId) -> Map<LaneId, LaneId> {
  var next = Map<LaneId, LaneId>(), waiting = Deque<LaneId>()
  waiting.push_back(end)
  while waiting.pop_front() is some(lane) {
    for input in @lanes[lane].inputs {
      if next.has(input) { continue }
      next[input] = lane
      waiting.push_back(input)
    }
  }

  next
}

// All the lanes, each after those that feed it.
pub fn Wiring.order(self) -> List<LaneId> {
  needs = graph.Graph.of(@lanes, (edges, lane) => for input in lane.inputs { edges.add(input) })
  order = needs.reverse_toposort() catch _ { panic("no lane is given an input that it feeds") }
  order.map(lane => LaneId(lane))
}
