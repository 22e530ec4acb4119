// The problem to solve: a map of one-way links, a stream to deliver, and the failures to survive.
import graph

// A rate or a capacity, in whichever unit the map uses.
pub type Amount = Int where 1 <= it < 1 << 32

// How many feed rounds there are for each pilot round.
pub type PilotSpacing = Int where 1 <= it <= 1_000_000

// These are positions in a Network's lists.
pub type SiteId = Size
pub type LinkId = Size

pub data Link { name: Text, from: SiteId, to: SiteId, capacity: Amount }

// The links that are down at the same time.
pub data Case { failed: List<LinkId> }

pub const no_failure = Case { failed: [] }

pub data Network {
  sites: List<Text>,
  links: List<Link>,
  source: SiteId,
  rate: Amount,
  receivers: List<SiteId>,
  cases: List<Case>,  // First no_failure, and then the listed failures.
  pilots: PilotSpacing? = none,
}

// What the links have to carry, as an exact fraction.
pub data Demand { numerator: Int, denominator: Int }

// The rate is the feed alone, and any pilots come on top of it.
pub fn Network.demand(self) -> Demand {
  spacing = @pilots else return Demand { numerator: @rate, denominator: 1 }
  Demand { numerator: @rate * (spacing + 1), denominator: spacing }
}

// The least whole capacity that carries the demand.
pub fn Network.demand_rounded_up(self) -> Int {
  demand = @demand()
  demand.numerator.ceil_div(demand.denominator)
}

// The least whole capacity that holds this many lanes, if the stream is split into this many parts.
pub fn Network.load(self, lanes: Size, parts: Size) -> Int {
  demand = @demand()
  divisor = i128(parts) * demand.denominator
  Int((i128(lanes) * demand.numerator + divisor - 1) / divisor)
}

pub fn Network.case_name(self, case: Case) -> Text {
  if case.failed.is_empty() { return "no failure" }
  "fail {case.failed.map(link => @links[link].name).join(" ")}"
}

// The sites and links as a graph, with the same numbers.
pub fn Network.flows(self) -> graph.Network {
  ends = @links.map(link => (Int(link.from), Int(link.to)))
  graph.Network.from_edges(@sites.size, ends) else panic("links join known sites")
}

// How many lanes fit on a link, if the stream is split into this many parts.
pub fn Network.lane_limit(self, link: Link, parts: Size) -> i128 {
  demand = @demand()
  i128(link.capacity) * parts * demand.denominator / demand.numerator
}

pub fn Network.lane_limits(self, parts: Size) -> List<Size> {
  @links.map(link => Size(@lane_limit(link, parts)))
}

// Whether whole lanes leave some of the link's capacity unused.
pub fn Network.is_rounded(self, link: Link, parts: Size) -> Bool {
  demand = @demand()
  i128(link.capacity) * parts * demand.denominator % demand.numerator > 0
}

// How many of each link's lanes one receiver could use.
pub fn Network.useful_lanes(self, parts: Size) -> List<u32> {
  @lane_limits(parts).map(limit => u32(min(limit, parts)))
}
