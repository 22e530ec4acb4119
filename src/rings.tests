// One-way rings for the tests. They're the plainest maps on which a mixture can feed into itself.
import ./map_file
import ./network { Network }

// A ring of receivers with two ways in from the hub, and either of those may fail. It's full if the
// capacities add up to just the rate.
//
// The ring s has the sites s0, s1 and so on. Its first two links are the ways in, s-near to s0 and
// s-far. Then come s-0 from s0, s-1 from s1 and so on.
pub data Ring {
  name: Text = "s",
  sites: Int,
  rate: Int,
  // Each site is joined to the next by one link of each of these.
  capacities: List<Int>,
  // The capacities of a chain of links that also leads from s0 to s1.
  bypass: List<Int> = [],
  // The capacity of each way in, if it isn't just the rate.
  way_in: Int? = none,
}

// The ring of maps/one-way-ring.map. It's full, and each link is one lane.
pub const one_lane_ring = Ring { sites: 4, rate: 1, capacities: [1] }

pub fn Ring.network(self) -> Network { map_file.parse(@text()) }

// A map with only this ring. A test may add lines of its own, before it or after it.
pub fn Ring.text(self) -> Text { text_of([self]) }

// A map of rings that share only the hub.
pub fn text_of(rings: [Ring]) -> Text {
  rate = rings[0].rate
  expect rings.all(ring => ring.rate == rate)
  "source hub\nrate {rate}\n{rings.map(ring => ring.lines()).join("")}"
}

fn Ring.lines(self) -> Text {
  way_in = @way_in else @rate
  var text = """
    link {@name}-near hub -> {@name}0 {way_in}
    link {@name}-far hub -> {@name}{@sites / 2} {way_in}
    fail {@name}-near
    fail {@name}-far

    """

  for site in 0..@sites {
    text.add("receiver {@name}{site}\n")
    for index, capacity in @capacities {
      link = if index == 0 { "{@name}-{site}" } else { "{@name}-{site}-{index}" }
      text.add("link {link} {@name}{site} -> {@name}{(site + 1) % @sites} {capacity}\n")
    }
  }

  for step, capacity in @bypass {
    from = if step == 0 { "{@name}0" } else { "{@name}-rock{step}" }
    to = if step == @bypass.size - 1 { "{@name}1" } else { "{@name}-rock{step + 1}" }
    text.add("link {@name}-bypass{step} {from} -> {to} {capacity}\n")
  }

  text
}
