// Does what the engineers would: installs the printed tables on the map, cuts links, and sends
// bytes. It reads only the printed text, and shares no arithmetic or checking with the program.
import ./network { Case, Network }

// Such as `deep.1 = point-r.1 + 02*cape-r.1`, at the site `rock`.
data Equation { site: Text, name: Text, terms: List<(Int, Text)> }

data Printed {
  parts: Int = 0,
  relays: List<Equation> = [],
  decoding: Map<(Text, Int), List<Equation>> = Map(),  // by receiver and case
}

// `bytes` has to have at least one byte for each part.
pub fn expect_tables_work(network: Network, output: Str, bytes: [u8]) {
  printed = read_tables(output)
  for link in network.links {
    lanes = printed.relays.count(rule => link_of(rule.name) == link.name)
    expect lanes * network.rate <= link.capacity * printed.parts
  }

  round = List.filled_by(printed.parts, part => ("x{part + 1}", Int(bytes[part])))
  for number, case in network.cases {
    known = deliver(network, printed.relays, case, round)
    for receiver in network.receivers {
      rows = printed.decoding.get((network.sites[receiver], number)) else panic("no table")
      expect rows.map(row => (row.name, evaluate(row, known) else -1)) == round
    }
  }
}

fn read_tables(output: Str) -> Printed {
  var printed = Printed {}, site = "", cases = List<Int>()
  for line in output.lines() {
    (left, right) = line.cut('=')
    match (left.words().list()[..], right) {
      (["The", "stream", "goes", "in", "one", ..], _) => printed.parts = 1
      (["The", "stream", _, _, _, _, "x1", "to", last, ..], _) => printed.parts = number(last[1..])
      (["Decoding", "at", receiver], _) => site = receiver
      (["Sample", "of", ..], none) => break
      (["case" | "cases", ..], none) => cases = left.words().list()[1..].flat_map(run => range(run))
      ([part], some(sum)) if not part.contains(".") => for case in cases {
        printed.decoding.get_or_insert((site, case), []).push(equation(site, part, sum))
      }
      (words, some(sum)) => {
        if words.size == 3 { site = words[0] }
        printed.relays.push(equation(site, words[words.size - 1], sum))
      }
      else => {}
    }
  }

  printed
}

fn number(word: Str) -> Int {
  word.trim_suffix(".").trim_suffix(",").to_int() else panic("{word}")
}

fn range(run: Str) -> List<Int> {
  (first, last) = run.cut('-')
  List.filled_by(number(last else first) - number(first) + 1, step => number(first) + step)
}

fn equation(site: Str, name: Str, sum: Str) -> Equation {
  var terms = List<(Int, Text)>()
  for term in sum.split('+') {
    match term.trim().cut('*') {
      (hex, some(signal)) => terms.push((hex.parse_digits(16) else panic("{hex}"), signal))
      (signal, none) => terms.push((1, signal))
    }
  }

  Equation { site, name, terms }
}

fn link_of(lane: Str) -> Str { lane.cut('.').0 }

// Each relay sends a lane once its inputs have arrived. This returns the bytes that each site has.
fn deliver(
  network: Network,
  relays: [Equation],
  case: Case,
  round: [(Text, Int)],
) -> Map<(Text, Text), Int> {
  source = network.sites[network.source]
  var known = Map.of(round, ((part, byte)) => ((source, part), byte))
  while known.size < round.size + relays.size {
    size_before = known.size
    for rule in relays {
      id = network.links.find_where(link => link.name == link_of(rule.name)) else panic("no link")
      expect network.sites[network.links[id].from] == rule.site
      byte = evaluate(rule, known) else continue
      known[(network.sites[network.links[id].to], rule.name)] = if case.failed.has(id) {
        0
      } else {
        byte
      }
    }

    expect known.size > size_before
  }

  known
}

// Returns none if an input hasn't reached the equation's site.
fn evaluate(equation: Equation, known: Map<(Text, Text), Int>) -> Int? {
  var sum = 0
  for (factor, signal) in equation.terms {
    sum ^= product(factor, try known.get((equation.site, signal)))
  }

  sum
}

fn product(a: Int, b: Int) -> Int {
  if b == 0 { return 0 }
  doubled = 2 * product(a, b / 2)
  (if doubled > 255 { doubled ^ 0x11d } else { doubled }) ^ (a * (b % 2))
}
