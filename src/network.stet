// The problem to solve: a map of one-way links, a stream to deliver, and the failures to survive.

// A rate or a capacity, in whichever unit the map uses.
pub type Amount = Int where 1 <= it < 1 << 32

// These are positions in a Network's lists.
pub type SiteId = Size
pub type LinkId = Size

pub data Link { name: Text, from: SiteId, to: SiteId, capacity: Amount }

// The links that are down at the same time.
pub data Case { failed: List<LinkId> }

pub data Network {
  sites: List<Text>,
  links: List<Link>,
  source: SiteId,
  rate: Amount,
  receivers: List<SiteId>,
  cases: List<Case>,  // The one in which nothing has failed, and then the listed failures.
}

pub fn Network.case_name(self, case: Case) -> Text {
  if case.failed.is_empty() { return "no failure" }
  "fail {case.failed.map(link => @links[link].name).join(" ")}"
}

// How many lanes fit on each link, if the stream is split into this many parts.
pub fn Network.lane_limits(self, parts: Size) -> List<Size> {
  @links.map(link => Size(i128(link.capacity) * parts / @rate))
}

// How many of each link's lanes one receiver could use.
pub fn Network.useful_lanes(self, parts: Size) -> List<u32> {
  @lane_limits(parts).map(limit => u32(min(limit, parts)))
}
