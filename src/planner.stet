// Takes a network to an accepted design, or to the reason why there's none.
import ./capacity { Bottleneck }
import ./check
import ./compaction
import ./deadlock
import ./design { Design }
import ./multipliers { Crowded }
import ./network { Amount, Case, Network }
import ./partial
import ./promises
import ./routing { Loop }

// A rate is offered only with pilots, since it can otherwise be read off a bottleneck. If the
// parts are fixed, it's the highest that fits in those.
pub data OverCapacity { bottlenecks: List<Bottleneck>, offer: Amount?, parts: PartCount? }

// The links are so uneven, and so full, that the stream would have to go in too many parts.
pub data TooFine { max_parts: PartLimit, offer: Amount? }

// The capacity is there, but not in whole lanes for the number of parts that was asked for.
pub data TooFewLanes { parts: PartCount, bottlenecks: List<Bottleneck> }

// These are in the order in which they're looked for. Only the first shows that no design exists in
// any number of parts.
pub type Refusal =
  // These need no search.
  | over_capacity(OverCapacity)
  | too_few_lanes(TooFewLanes)
  | too_wide(Case)  // This failure has too many links to try every part of it.
  | too_fine(TooFine)
  // A loop is either seen to be a deadlock, with no search, or is where a search gave up.
  | looped(Loop)
  // This is always where a search gave up.
  | crowded(Crowded)

// Tables and memory grow with the square of the number of parts, and time with its cube.
pub type PartLimit = Int where 1 <= it < 1 << 32
pub const default_max_parts: PartLimit = 256

// A number of parts that may be asked for.
pub type PartCount = Int where 1 <= it <= 256

// The first tries, in the fewest parts and in twice as many, are thorough. Any later one is only
// there to find a spare lane for a loop.
const thorough_tries = 2

// How often a thorough try may lay routes again, for the loops through any one link.
pub const thorough_retries: u16 = 10_000

// The same for a later try. Where a spare lane is what a loop needs, it's found almost at once.
const spare_lane_retries: u16 = 30

// Each retry lays a path for every part. This is the most that loops through one link may cost.
const max_retried_paths = 100_000

// A partial failure leaves all the capacity and the routes that its listed one does. So those are
// worked out for the listed cases, and only the multipliers have to suit the partial ones too.
pub fn plan(
  network: Network,
  max_parts: PartLimit = default_max_parts,
  listed_only: Bool = false,
  fixed_parts: PartCount? = none,
) -> Design {
  require fixed_parts is not some(count) or count <= max_parts
  claim before search(_, _, parts, _) { parts <= max_parts }
  claim before routing.route_all(_, parts, retries) { parts * retries <= max_retried_paths }
  claim if succeeds { promises.restores_every_stream(network, result) }
  claim if succeeds and not listed_only { promises.survives_partial_failures(network, result) }
  claim if succeeds and listed_only { result.cases == network.cases }
  claim if fails Refusal.over_capacity(found) {
    found.bottlenecks.size > 0
      and every bottleneck in found.bottlenecks { capacity.lacks_capacity(network, bottleneck) }
  }

  claim (fails Refusal.over_capacity(_))
    == (any capacity.bottlenecks(given) returned found { given == network and found.size > 0 })

  // Parts that are fixed are the only ones tried, and whole lanes are blamed only for those.
  claim if succeeds and fixed_parts is some(count) { result.parts == count }
  claim before search(_, _, parts, _) { fixed_parts is none or fixed_parts == parts }
  claim if fails Refusal.too_few_lanes(found) {
    fixed_parts == found.parts
      and found.bottlenecks.size > 0
      and every bottleneck in found.bottlenecks {
        capacity.lacks_lanes(network, found.parts, bottleneck)
      }
  }

  claim if succeeds { promises.stays_within_capacity(network, result) }
  claim if succeeds { promises.relays_use_what_arrives(network, result) }
  claim if succeeds { promises.receivers_use_what_arrives(network, result) }

  // Each of these steps may refuse, and their order decides which refusal is given.
  refuse_over_capacity(network, fixed_parts)
  if fixed_parts is some(parts) { refuse_too_few_lanes(network, parts) }
  cases = cases_to_survive(network, listed_only)
  tries = parts_to_try(network, max_parts, fixed_parts)
  refuse_deadlock(network, tries)
  design = first_design(network, cases, tries)

  if not check.is_sound(network, design) { panic("the design that was found fails its check") }
  prove if not listed_only { promises.survives_partial_failures(network, design) } by {
    partial.cases_are_enough(network, design)
  }

  design
}

fn refuse_over_capacity(network: Network, fixed_parts: PartCount?) {
  bottlenecks = capacity.bottlenecks(network)
  if bottlenecks.is_empty() { return }
  offer = if network.pilots is none {
    none
  } else if fixed_parts is some(parts) {
    capacity.offer_in_fixed_parts(network, parts)
  } else {
    capacity.offer_within_capacity(network)
  }

  fail Refusal.over_capacity(OverCapacity { bottlenecks, offer, parts: fixed_parts })
}

fn refuse_too_few_lanes(network: Network, parts: PartCount) {
  bottlenecks = capacity.lane_bottlenecks(network, parts)
  if not bottlenecks.is_empty() {
    fail Refusal.too_few_lanes(TooFewLanes { parts, bottlenecks })
  }
}

fn cases_to_survive(network: Network, listed_only: Bool) -> List<Case> {
  if listed_only { return network.cases }
  if network.cases.first_where(case => case.failed.size > partial.max_links) is some(case) {
    fail Refusal.too_wide(case)
  }

  partial.add_to(network.cases)
}

// The number of parts for each try that the search may make. Lanes of half the size waste less of
// each link, and give the search more to choose from, so each try has twice the parts of the last.
fn parts_to_try(network: Network, max_parts: PartLimit, fixed_parts: PartCount?) -> List<Size> {
  if fixed_parts is some(parts) { return [parts] }
  var parts = capacity.fewest_parts(network, max_parts) else {
    offer = capacity.offer_within_max_parts(network, max_parts)
    fail Refusal.too_fine(TooFine { max_parts, offer })
  }

  var tries = List<Size>()
  while parts <= max_parts {
    tries.push(parts)
    parts *= 2
  }

  tries
}

// A search would meet such a loop again and again, until its retries ran out. The parts of every
// try divide those of the last, so a deadlock there rules them all out.
fn refuse_deadlock(network: Network, tries: [Size]) {
  most_parts = tries.last() else panic("there's always a try")
  if deadlock.find(network, most_parts) is some(found) { fail Refusal.looped(found) }
}

// Searches in each number of parts in turn, for as long as that's worthwhile.
fn first_design(network: Network, cases: [Case], tries: [Size]) -> Design {
  claim never fails Refusal.over_capacity(_)
  claim never fails Refusal.too_few_lanes(_)
  claim if succeeds { result.cases == cases }

  var refusals = List<Refusal>()
  for done, parts in tries {
    is_thorough = done < thorough_tries
    if not is_thorough and not wants_spare_lane(network, refusals[done - 1], tries[done - 1]) {
      break
    }

    retries = if is_thorough { thorough_retries } else { spare_lane_retries }
    return search(network, cases, parts, retries) catch refusal {
      refusals.push(refusal)
      continue
    }
  }

  fail reason_to_give(refusals)
}

// Whether a loop was in the way, and one of its sites has a link with capacity left over that's too
// small for a lane. With smaller lanes it would have a spare one, which is often all that it needs.
fn wants_spare_lane(network: Network, refusal: Refusal, parts: Size) -> Bool {
  :looped(found) = refusal else return false
  sites = Set.of(found.links.map(link => network.links[link].from))
  network.links.any(link => sites.has(link.from) and network.is_rounded(link, parts))
}

// A loop is given only if it stopped the last try, since smaller lanes may have got round an
// earlier one. If the byte values ever ran out, the first time that they did is given instead.
fn reason_to_give(refusals: [Refusal]) -> Refusal {
  if refusals.first_where(refusal => refusal is :crowded(_)) is some(first) { return first }
  refusals.last() else panic("there's always a try")
}

fn search(network: Network, cases: [Case], parts: Size, max_retries: u16) -> Design {
  claim never fails Refusal.over_capacity(_)
  claim never fails Refusal.too_few_lanes(_)
  claim if succeeds { result.cases == cases and result.parts == parts }

  retries = u16(min(max_retries, max_retried_paths / parts))
  routed = routing.route_all(network, parts, retries) catch found { fail Refusal.looped(found) }
  solution = multipliers.choose(network, cases, routed) catch found { fail Refusal.crowded(found) }
  compaction.compact(parts, cases, routed.wiring.order(), solution)
}
