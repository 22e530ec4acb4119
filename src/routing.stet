// Gives each receiver a route for each case, all on one wiring.
//
// If the map has loops, routes that are fine alone can together make a lane feed into itself. Then
// one turn of that cycle is made dearer, and the routes that take it are laid again. The search can
// miss a wiring that exists, and on some maps none does, so it gives up in the end.
import ./network { Case, LinkId, Network, SiteId }
import ./paths { Finder }
import ./wiring { Cycle, LaneId, Track, Wiring }

// Separate tracks to one receiver, one for each part of the stream.
pub data Route { receiver: SiteId, tracks: List<Track> }

pub data Routing { parts: Size, wiring: Wiring, routes: List<Route> }

// Each of these links would feed the next, and the last would feed the first, which is the one that
// comes earliest in the map.
pub data Loop { links: List<LinkId> }

// A step from one lane to the next.
data Turn { from: LaneId, to: LaneId }

// The network has to have the lanes for this many parts. It fails with the Loop that it met most
// often, if it can't keep every mixture from feeding into itself.
//
// `max_retries` is for the loops through any one link, so that a hard part of the map doesn't use
// up the tries that another part needs.
pub fn route_all(network: Network, parts: Size, max_retries: u16) -> Routing {
  var routing = Routing { parts, wiring: Wiring(network, parts), routes: [] }
  var finder = Finder(network, parts)
  var waiting = Deque<(SiteId, Size)>()
  for index in 0..network.cases.size {
    for receiver in network.receivers { waiting.push_back((receiver, index)) }
  }

  var blame = Map<(LinkId, LinkId), Int>(), loops = Map<Loop, Int>()
  var retries = List.filled(network.links.size, 0)
  while waiting.pop_front() is some((receiver, index)) {
    routing.add_route(receiver, network.cases[index], edit finder) catch cycle {
      met = routing.loop_of(cycle)
      loops.increment(met)
      for link in Set.of(met.links) {
        retries[link] += 1
        if retries[link] > max_retries { fail most_frequent(loops, link).one_lap() }
      }

      turn = routing.turn_to_give_up(cycle, blame)
      (from, to) = routing.links_of(turn)
      blame.increment((from, to))
      finder.avoid(from, to, u32((blame.get((from, to)) else 0).pow(2)))

      // The route that was blocked goes first, so the others now have to fit around it.
      waiting.push_front((receiver, index))
      for displaced in routing.remove_routes(turn) {
        for case in 0..network.cases.size { waiting.push_back((displaced, case)) }
      }
    }
  }

  routing
}

fn Routing.add_route(edit self, receiver: SiteId, case: Case, edit finder: Finder) {
  // A failure that misses an earlier route needs no route of its own.
  if @route_for(receiver, case) is not none { return }
  paths = finder.find(receiver, case) else panic("the network has the lanes")
  tracks = @wiring.add(paths)
  @routes.push(Route { receiver, tracks })
  for path in paths { finder.prefer(path) }
}

// The first route to the receiver that uses no failed link.
pub fn Routing.route_for(self, receiver: SiteId, case: Case) -> read Route? {
  @routes.first_where(route => {
    route.receiver == receiver
      and route.tracks.all(
        track => track.all(lane => not case.failed.has(@wiring.lanes[lane].link))
      )
  })
}

// Prefers a turn that few routes take, and that has seldom been given up before.
fn Routing.turn_to_give_up(self, cycle: Cycle, blame: Map<(LinkId, LinkId), Int>) -> Turn {
  lanes = cycle.lanes
  turns =
    List.filled_by(lanes.size, at => Turn { from: lanes[at], to: lanes[(at + 1) % lanes.size] })
  least = turns.min_by(turn => {
    (1 + @routes.count(route => route.takes(turn))) * (1 + (blame.get(@links_of(turn)) else 0))
  })

  least else panic("a cycle has lanes")
}

// Removes the routes that take the turn, and returns their receivers.
fn Routing.remove_routes(edit self, turn: Turn) -> Set<SiteId> {
  receivers = Set.of(@routes.filter(route => route.takes(turn)).map(route => route.receiver))
  @routes.retain(route => not route.takes(turn))
  @wiring.keep_only(@routes.flat_map(route => route.tracks))
  receivers
}

fn Route.takes(self, turn: Turn) -> Bool {
  @tracks.any(track => track.find(turn.from) is some(at) and track.get(at + 1) == turn.to)
}

fn Routing.links_of(self, turn: Turn) -> (LinkId, LinkId) {
  (@wiring.lanes[turn.from].link, @wiring.lanes[turn.to].link)
}

fn Routing.loop_of(self, cycle: Cycle) -> Loop {
  Loop(cycle.lanes.map(lane => @wiring.lanes[lane].link))
}

pub fn Loop.new(links: [LinkId]) -> Loop {
  start = links.find_min_by(link => link) else panic("a loop has links")
  Loop { links: links[start..] + links[..start] }
}

// A mixture may pass a link many times, on other lanes, before it feeds into itself.
fn Loop.one_lap(self) -> Loop {
  for end, link in @links {
    if @links[..end].find(link) is some(start) { return Loop(@links[start..end]) }
  }

  self
}

fn most_frequent(loops: Map<Loop, Int>, through: LinkId) -> Loop {
  candidates = loops.entry_list().filter(entry => entry.key.links.has(through))
  candidates.max_by(entry => entry.value)?.key else panic("a loop has been met there")
}
