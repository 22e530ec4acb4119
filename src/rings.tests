// One-way rings for the tests. They're the plainest maps on which a mixture can feed into itself.
import random
import ./map_file
import ./network { Amount, Case, Link, LinkId, Network, SiteId }

// A ring of receivers with two ways in from the hub, and either of those may fail. It's full if the
// capacities add up to just the rate.
//
// The ring s has the sites s0, s1 and so on. Its first two links are the ways in, s-near to s0 and
// s-far. Then come s-0 from s0, s-1 from s1 and so on.
pub data Ring {
  name: Text = "s",
  sites: Int,
  rate: Int,
  // Each site is joined to the next by one link of each of these.
  capacities: List<Int>,
  // The capacities of a chain of links that also leads from s0 to s1.
  bypass: List<Int> = [],
  // The capacity of each way in, if it isn't just the rate.
  way_in: Int? = none,
  // The site that s-far leads to, if it isn't the one across from s0.
  far_site: Int? = none,
}

// The ring of maps/one-way-ring.map. It's full, and each link is one lane.
pub const one_lane_ring = Ring { sites: 4, rate: 1, capacities: [1] }

pub fn Ring.network(self) -> Network { map_file.parse(@text()) }

// A map with only this ring. A test may add lines of its own, before it or after it.
pub fn Ring.text(self) -> Text { text_of([self]) }

// A map of rings that share only the hub.
pub fn text_of(rings: [Ring]) -> Text {
  rate = rings[0].rate
  expect rings.all(ring => ring.rate == rate)
  "source hub\nrate {rate}\n{rings.map(ring => ring.lines()).join("")}"
}

fn Ring.lines(self) -> Text {
  (way_in, far_site) = (@way_in else @rate, @far_site else @sites / 2)
  var text = """
    link {@name}-near hub -> {@name}0 {way_in}
    link {@name}-far hub -> {@name}{far_site} {way_in}
    fail {@name}-near
    fail {@name}-far

    """

  for site in 0..@sites {
    text.add("receiver {@name}{site}\n")
    for index, capacity in @capacities {
      link = if index == 0 { "{@name}-{site}" } else { "{@name}-{site}-{index}" }
      text.add("link {link} {@name}{site} -> {@name}{(site + 1) % @sites} {capacity}\n")
    }
  }

  for step, capacity in @bypass {
    from = if step == 0 { "{@name}0" } else { "{@name}-rock{step}" }
    to = if step == @bypass.size - 1 { "{@name}1" } else { "{@name}-rock{step + 1}" }
    text.add("link {@name}-bypass{step} {from} -> {to} {capacity}\n")
  }

  text
}

// Small enough to try every order in which its links could send, since each is one lane and there
// are at most two chords. A chord may fail together with a way in.
pub fn random_one_lane(seed: u32) -> Network {
  var rng = random.new(seed)
  var network = Ring { ..one_lane_ring, far_site: rng.between(1, 3) }.network()
  sites = copy network.receivers
  network.receivers.retain(site => site == sites[3] or rng.chance(0.9))
  for _ in 0..rng.between(0, 2) {
    from = rng.below(4)
    chord = add_link(edit network, sites[from], sites[(from + rng.between(1, 3)) % 4], 1)
    if rng.chance(0.5) { network.cases.push(Case { failed: [chord, rng.below(2)] }) }
  }

  network
}

// Full or nearly so, on links of uneven sizes, so that the number of parts matters. It has a few
// more links, some of which may fail.
pub fn random_uneven(seed: u32) -> Network {
  var rng = random.new(seed)
  sites = rng.between(4, 6)
  capacities: List<Int> = if rng.chance(0.7) { [4] } else { [1, 3] }
  var network = Ring { sites, rate: 4, capacities }.network()
  for edit link in network.links {
    if rng.chance(0.2) { link.capacity += rng.between(1, 4) }
  }

  for _ in 0..rng.below(4) {
    [from, to] = rng.sample(network.receivers + [network.source], 2) else panic("there are two")
    extra = add_link(edit network, from, to, rng.between(1, 4))
    if rng.chance(0.3) { network.cases[rng.between(1, 2)].failed.push(extra) }
    if rng.chance(0.3) { network.cases.push(Case { failed: [extra, rng.below(2)] }) }
  }

  network.receivers.retain(_ => rng.chance(0.9))
  network
}

// Full or with room, and perhaps with a narrow bypass. Several of these can share a hub.
pub fn random_bypassed(name: Str, edit rng: random.Rng) -> Ring {
  sites = rng.between(4, 5)
  capacity = rng.choice([10, 10, 11, 13, 15]) else 10
  bypass: List<Int> = if rng.chance(0.5) { [10, rng.between(1, 4)] } else { [] }
  Ring { name, sites, rate: 10, capacities: [capacity], bypass }
}

// Links that are no help to a ring. Some lead nowhere, come from nowhere, or only lead back.
pub fn with_unused_links(take network: Network, edit rng: random.Rng) -> Network {
  (rock, reef) = (network.sites.size, network.sites.size + 1)
  network.sites.append(["rock", "reef"])
  site = rng.choice(network.receivers) else panic("a ring has receivers")
  ends = [(site, rock), (rock, site), (rock, reef), (reef, rock), (site, network.source)]
  for (from, to) in rng.sample(ends, rng.between(0, ends.size)) {
    _ = add_link(edit network, from, to, rng.between(1, 2 * network.rate))
  }

  network
}

fn add_link(edit network: Network, from: SiteId, to: SiteId, capacity: Amount) -> LinkId {
  id = network.links.size
  network.links.push(Link { name: "extra{id}", from, to, capacity })
  id
}
