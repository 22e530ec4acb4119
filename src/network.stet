// The problem to solve: a map of one-way links, a stream to deliver, and the failures to survive.

// A rate or a capacity, in whichever unit the map uses.
pub type Amount = Int where 1 <= it < 1 << 32

// These are positions in a Network's lists.
pub type SiteId = Size
pub type LinkId = Size

pub data Link { name: Text, from: SiteId, to: SiteId, capacity: Amount }

// The links that are down at the same time.
pub data Case { failed: List<LinkId> }

pub data Network {
  sites: List<Text>,
  links: List<Link>,
  source: SiteId,
  rate: Amount,
  receivers: List<SiteId>,
  cases: List<Case>,  // The first is the case in which nothing has failed.
}

pub fn Network.case_name(self, case: Case) -> Text {
  if case.failed.is_empty() { return "no failure" }
  "fail {case.failed.map(link => @links[link].name).join(" ")}"
}

// The share of the rate that one lane carries. It's the largest that wastes nothing that one
// receiver could use, so a map gets the same tables whether it counts in bits or in gigabits.
pub fn Network.lane_size(self) -> Amount {
  var size = @rate
  for link in @links {
    if link.capacity < @rate { size = size.gcd(link.capacity) }
  }

  size
}

// How many parts the stream is split into.
pub fn Network.parts(self) -> Size { @rate / @lane_size() }

// How many lanes fit on each link.
pub fn Network.lane_limits(self) -> List<Size> {
  size = @lane_size()
  @links.map(link => link.capacity / size)
}
