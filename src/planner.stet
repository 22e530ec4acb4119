// Takes a network to an accepted design, or to the reason why there's none.
import ./capacity { Bottleneck, LaneShortage }
import ./check
import ./compaction
import ./deadlock
import ./design { Design }
import ./multipliers { Crowded }
import ./network { Amount, Case, Network }
import ./partial
import ./promises
import ./routing { Loop }

// A rate is offered only with pilots, since it can otherwise be read off a bottleneck. If the
// parts are fixed, it's the highest that fits in those.
pub data OverCapacity { bottlenecks: List<Bottleneck>, highest_rate: Amount?, parts: PartCount? }

// The links are so uneven, and so full, that the stream would have to go in too many parts.
pub data TooFine { max_parts: PartLimit, highest_rate: Amount? }

// The capacity is there, but not in whole lanes for the number of parts that was asked for.
pub data TooFewLanes { parts: PartCount, shortages: List<LaneShortage> }

// Only the first shows that no design exists. The others say where the search for one gave up.
pub type Refusal =
  | over_capacity(OverCapacity)
  | too_few_lanes(TooFewLanes)
  | too_wide(Case)  // This failure has too many links to try every part of it.
  | too_fine(TooFine)
  | looped(Loop)
  | crowded(Crowded)

// Tables and memory grow with the square of the number of parts, and time with its cube.
pub type PartLimit = Int where 1 <= it < 1 << 32
pub const default_max_parts: PartLimit = 256

// A number of parts that may be asked for.
pub type PartCount = Int where 1 <= it <= 256

// Each retry lays a path for every part. This is the most that loops through one link may cost.
const max_retried_paths = 100_000

// Where a spare lane is what a loop needs, it's found almost at once.
const spare_lane_retries: u16 = 30

// A partial failure leaves all the capacity and the routes that its listed one does. So those are
// worked out for the listed cases, and only the multipliers have to suit the partial ones too.
pub fn plan(
  network: Network,
  max_parts: PartLimit = default_max_parts,
  listed_only: Bool = false,
  fixed_parts: PartCount? = none,
) -> Design {
  require fixed_parts is not some(count) or count <= max_parts
  claim before search(_, _, parts, _) { parts <= max_parts }
  claim before routing.route_all(_, parts, retries) { parts * retries <= max_retried_paths }
  claim if succeeds { promises.restores_every_stream(network, result) }
  claim if succeeds and not listed_only { promises.survives_partial_failures(network, result) }
  claim if succeeds and listed_only { result.cases == network.cases }
  claim if fails Refusal.over_capacity(found) {
    found.bottlenecks.size > 0
      and every bottleneck in found.bottlenecks { capacity.is_real(network, bottleneck) }
  }

  claim (fails Refusal.over_capacity(_))
    == (any capacity.bottlenecks(given) returned found { given == network and found.size > 0 })

  // Parts that are fixed are the only ones tried, and whole lanes are blamed only for those.
  claim if succeeds and fixed_parts is some(count) { result.parts == count }
  claim before search(_, _, parts, _) { fixed_parts is none or fixed_parts == parts }
  claim if fails Refusal.too_few_lanes(found) {
    fixed_parts == found.parts and found.shortages.size > 0 and every shortage in found.shortages {
      capacity.is_real_shortage(network, found.parts, shortage)
    }
  }

  claim if succeeds { promises.stays_within_capacity(network, result) }
  claim if succeeds { promises.relays_use_what_arrives(network, result) }
  claim if succeeds { promises.receivers_use_what_arrives(network, result) }

  bottlenecks = capacity.bottlenecks(network)
  if not bottlenecks.is_empty() {
    highest_rate = if network.pilots is none {
      none
    } else if fixed_parts is some(parts) {
      capacity.highest_rate_in(network, parts)
    } else {
      capacity.highest_carried_rate(network)
    }

    fail Refusal.over_capacity(OverCapacity { bottlenecks, highest_rate, parts: fixed_parts })
  }

  if fixed_parts is some(parts) {
    shortages = capacity.lane_shortages(network, parts)
    if not shortages.is_empty() { fail Refusal.too_few_lanes(TooFewLanes { parts, shortages }) }
  }

  cases = if listed_only { copy network.cases } else { with_partial_failures(network.cases) }
  design = if fixed_parts is some(parts) {
    refuse_deadlock(network, parts)
    search(network, cases, parts, routing.usual_retries)
  } else {
    parts = capacity.fewest_parts(network, max_parts) else {
      highest_rate = capacity.highest_rate(network, max_parts)
      fail Refusal.too_fine(TooFine { max_parts, highest_rate })
    }

    refuse_deadlock(network, most_parts(parts, max_parts))
    search_from(network, cases, parts, max_parts)
  }

  if not check.is_sound(network, design) { panic("the design that was found fails its check") }
  prove if not listed_only { promises.survives_partial_failures(network, design) } by {
    partial.cases_are_enough(network, design)
  }

  design
}

fn with_partial_failures(listed: [Case]) -> List<Case> {
  if listed.first_where(case => case.failed.size > partial.max_links) is some(case) {
    fail Refusal.too_wide(case)
  }

  partial.add_to(listed)
}

// A search would meet such a loop again and again, until its retries ran out.
fn refuse_deadlock(network: Network, parts: Size) {
  if deadlock.find(network, parts) is some(found) { fail Refusal.looped(found) }
}

// As far as `search_from` could double the parts. A deadlock there rules out all of its tries.
fn most_parts(fewest_parts: Size, max_parts: PartLimit) -> Size {
  var parts = fewest_parts
  while 2 * parts <= max_parts { parts *= 2 }
  parts
}

// Lanes of half the size waste less of each link, and give the search more to choose from. If
// they all fail, a loop gives way to the next reason, since smaller lanes may have got round it.
fn search_from(
  network: Network,
  cases: [Case],
  fewest_parts: Size,
  max_parts: PartLimit,
) -> Design {
  claim never fails Refusal.over_capacity(_)
  claim never fails Refusal.too_few_lanes(_)
  claim if succeeds { result.cases == cases }

  search(network, cases, fewest_parts, routing.usual_retries) catch first {
    var reason = first, parts = 2 * fewest_parts, retries = routing.usual_retries
    while parts <= max_parts {
      return search(network, cases, parts, retries) catch refusal {
        if reason is :looped(_) { reason = refusal }
        if refusal is not :looped(found) or not is_rounded_near(network, found, parts) { break }
        parts *= 2
        retries = spare_lane_retries
        continue
      }
    }

    fail reason
  }
}

// Whether a site on the loop has a link with capacity left over that's too small for a lane. With
// smaller lanes it would have a spare one, which is often all that a loop needs.
fn is_rounded_near(network: Network, found: Loop, parts: Size) -> Bool {
  sites = Set.of(found.links.map(link => network.links[link].from))
  network.links.any(link => sites.has(link.from) and network.is_rounded(link, parts))
}

fn search(network: Network, cases: [Case], parts: Size, max_retries: u16) -> Design {
  claim never fails Refusal.over_capacity(_)
  claim never fails Refusal.too_few_lanes(_)
  claim if succeeds { result.cases == cases and result.parts == parts }

  retries = u16(min(max_retries, max_retried_paths / parts))
  routed = routing.route_all(network, parts, retries) catch found { fail Refusal.looped(found) }
  solution = multipliers.choose(network, cases, routed) catch found { fail Refusal.crowded(found) }
  compaction.compact(parts, cases, routed.wiring.order(), solution)
}
