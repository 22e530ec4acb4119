// Chooses the byte multipliers, one lane at a time, from the source toward the receivers. This is
// the method of Jaggi, Sanders and others (2005), with one frontier for each receiver in each case.
//
// A signal's mixture is its multiple of each part of the stream. A frontier is the last signal so
// far on each track of a route, and their mixtures are kept independent. When a lane takes its
// place in a frontier, that puts one linear condition on the lane's multipliers.
import random
import ./design { Rule, Signal, Table, Term }
import ./field
import ./network { Case, LinkId, Network }
import ./routing { Routing }

// No multipliers were found for a lane of this link that suit all the frontiers that it joins.
pub data Crowded { link: LinkId, frontiers: Size }

// The rules are in the wiring's numbering, and `tables[r][c]` is for receiver r in case c.
pub data Solution { rules: List<Rule>, tables: List<List<Table>> }

const tries_per_lane = 2000

// The mixture that each signal delivers in one case, as a row of `parts` bytes.
type Mixtures { parts: Size, bytes: List<u8> }

// Row p of `inverse` holds the multiples of the signals that add up to part p of the stream.
type Frontier { case: Size, signals: List<Signal>, inverse: List<u8> }

// The place that a lane is to take in a frontier.
data Place { frontier: Size, track: Size }

// Each case has to leave every receiver one of its routes.
pub fn choose(network: Network, cases: [Case], routing: Routing) -> Solution {
  parts = routing.parts
  lanes = routing.wiring.lanes
  var frontiers = List<Frontier>(), places = List.filled(lanes.size, List<Place>())
  for receiver in network.receivers {
    for index, case in cases {
      route = routing.route_for(receiver, case) else panic("every case has been routed")
      for track, on_track in route.tracks {
        for lane in on_track { places[lane].push(Place { frontier: frontiers.size, track }) }
      }

      frontiers.push(Frontier(index, parts))
    }
  }

  var mixtures = List.filled(cases.size, Mixtures(parts, parts + lanes.size))
  var rules = lanes.map(lane => Rule { link: lane.link, terms: [] }), rng = random.new(0)
  for lane in routing.wiring.order() {
    link = lanes[lane].link
    inputs = if network.links[link].from == network.source {
      List.filled_by(parts, part => Signal(part))
    } else {
      lanes[lane].inputs.map(input => Signal(parts + input))
    }

    conditions = Set.of(places[lane].map(place => {
      frontier = frontiers[place.frontier]
      frontier.weights(place.track, inputs, mixtures[frontier.case])
    }))

    factors = solve(conditions.keys(), inputs.size, edit rng)
      else fail Crowded { link, frontiers: places[lane].size }
    rules[lane].terms = terms_of(factors, inputs)
    for index, case in cases {
      if not case.failed.has(link) { mixtures[index].set(parts + lane, rules[lane].terms) }
    }

    for place in places[lane] {
      edit frontier = frontiers[place.frontier]
      frontier.advance(place.track, parts + lane, mixtures[frontier.case])
    }
  }

  tables = frontiers.chunks(cases.size).map(row => row.map(frontier => frontier.table()))
  Solution { rules, tables }
}

fn terms_of(factors: [u8], signals: [Signal]) -> List<Term> {
  var terms = List<Term>()
  for index, factor in factors {
    if factor != 0 { terms.push(Term { factor, signal: signals[index] }) }
  }

  terms.sort_by(term => term.signal)
  terms
}

// Returns factors whose weighted sum isn't zero under any of the conditions' weights.
//
// A condition is settled by the last factor to which it gives any weight, and it rules out just one
// value of that factor. So with fewer than 256 conditions the first try can't fail. It takes the
// smallest values, since a 0 drops a term and a 1 needs no multiplying. Later tries are random.
fn solve(conditions: [List<u8>], count: Size, edit rng: random.Rng) -> List<u8>? {
  require conditions.all(weights => weights.size == count)

  var order = List.filled_by(count, index => index), starts = List.filled(count, u8(0))
  for _ in 0..tries_per_lane {
    if solve_in_order(conditions, order, starts) is some(factors) { return factors }
    rng.shuffle(edit order)
    starts = rng.bytes(count)
  }

  none
}

// Gives each factor in turn the first value, counting from its start, that isn't ruled out.
fn solve_in_order(conditions: [List<u8>], order: [Int], starts: [u8]) -> List<u8>? {
  require starts.size == order.size
  proved require conditions.all(weights => weights.size == order.size)

  settled_by = conditions.map(weights => order.last_where(index => weights[index] != 0))
  var factors = List.filled(order.size, u8(0)), sums = List.filled(conditions.size, u8(0))
  for index in order {
    var is_allowed = [true; 256]
    for which, weights in conditions {
      if settled_by[which] == index {
        is_allowed[field.divide(sums[which], weights[index])] = false
      }
    }

    start = Int(starts[index])
    value = is_allowed[start..].find(true).map(at => start + at) else is_allowed.find(true)
    factors[index] = u8(try value)
    for which, weights in conditions { sums[which] ^= field.times(factors[index], weights[index]) }
  }

  factors
}

// The first rows are the stream's own parts, and the lanes' rows are zero until they're set.
fn Mixtures.new(parts: Size, signals: Size) -> Mixtures {
  var bytes = List.filled(signals * parts, u8(0))
  for part in 0..parts { bytes[part * parts + part] = 1 }
  Mixtures { parts, bytes }
}

fn Mixtures.of(self, signal: Signal) -> [u8] { @bytes[signal * @parts..(signal + 1) * @parts] }

fn Mixtures.set(edit self, signal: Signal, terms: [Term]) {
  var sum = List.filled(@parts, u8(0))
  for term in terms { field.add_scaled(edit sum, term.factor, @of(term.signal)) }
  @bytes[signal * @parts..(signal + 1) * @parts].copy_from(sum)
}

// Every frontier starts at the parts of the stream.
fn Frontier.new(case: Size, parts: Size) -> Frontier {
  signals = List.filled_by(parts, part => Signal(part))
  Frontier { case, signals, inverse: Mixtures(parts, parts).bytes }
}

// How much each input has of the track's present signal, beyond what the other tracks can supply.
// The frontier stays independent exactly if the new lane has some of that too.
fn Frontier.weights(self, track: Size, inputs: [Signal], mixtures: Mixtures) -> List<u8> {
  parts = @signals.size
  column = List.filled_by(parts, part => @inverse[part * parts + track])

  // A part of the stream has itself as its whole mixture.
  inputs.map(input => if input < parts {
    column[input]
  } else {
    field.dot(mixtures.of(input), column)
  })
}

// Replaces the track's signal, and updates the inverse by one step of elimination.
fn Frontier.advance(edit self, track: Size, signal: Signal, mixtures: Mixtures) {
  parts = @signals.size
  previous = replace(edit @signals[track], signal)
  if mixtures.of(signal) == mixtures.of(previous) { return }

  // The new mixture, as multiples of the signals that were in the frontier.
  var multiples = List.filled(parts, u8(0))
  for part, factor in mixtures.of(signal) {
    field.add_scaled(edit multiples, factor, @inverse[part * parts..(part + 1) * parts])
  }

  for part in 0..parts {
    edit row = @inverse[part * parts..(part + 1) * parts]
    share = field.divide(row[track], multiples[track])
    field.add_scaled(edit row, share, multiples)
    row[track] = share
  }
}

// Once a frontier has reached its receiver, its inverse is the decoding table.
fn Frontier.table(self) -> Table {
  Table { rows: @inverse.chunks(@signals.size).map(row => terms_of(row, @signals)) }
}
