// The problem to solve: a map of one-way links, a stream to deliver, and the failures to survive.

// A rate or a capacity, in whichever unit the map uses.
pub type Amount = Int where 1 <= it < 1 << 32

// These are positions in a Network's lists.
pub type SiteId = Size
pub type LinkId = Size

pub data Link { name: Text, from: SiteId, to: SiteId, capacity: Amount }

// The links that are down at the same time.
pub data Case { failed: List<LinkId> }

pub data Network {
  sites: List<Text>,
  links: List<Link>,
  source: SiteId,
  rate: Amount,
  receivers: List<SiteId>,
  cases: List<Case>,  // The first is the case in which nothing has failed.
}

pub fn Network.case_name(self, case: Case) -> Text {
  if case.failed.is_empty() { return "no failure" }
  "fail {case.failed.map(link => @links[link].name).join(" ")}"
}
