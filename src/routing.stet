// Gives each receiver a route for each case, all on one wiring.
import ./network { Case, Network, SiteId }
import ./paths { Finder }
import ./wiring { Track, Wiring }

// Separate tracks to one receiver, one for each part of the stream.
pub data Route { receiver: SiteId, tracks: List<Track> }

pub data Routing { wiring: Wiring, routes: List<Route> }

// The network has to have the capacity. It fails with a Loop if a mixture would feed into itself.
pub fn route_all(network: Network) -> Routing {
  var routing = Routing { wiring: Wiring(network), routes: [] }, finder = Finder(network)
  for case in network.cases {
    for receiver in network.receivers {
      // A failure that misses an earlier route needs no route of its own.
      if routing.route_for(receiver, case) is not none { continue }
      paths = finder.find(receiver, case) else panic("the network has the capacity")
      routing.routes.push(Route { receiver, tracks: routing.wiring.add(paths) })
      for path in paths { finder.prefer(path) }
    }
  }

  routing
}

// The first route to the receiver that uses no failed link.
pub fn Routing.route_for(self, receiver: SiteId, case: Case) -> read Route? {
  @routes.first_where(route => {
    route.receiver == receiver
      and route.tracks.all(
        track => track.all(lane => not case.failed.has(@wiring.lanes[lane].link))
      )
  })
}
