// Does what the engineers would: installs the printed tables on the map, cuts links, and sends
// bytes. It reads every line that's printed, knows the map only by its names, and shares no
// arithmetic or checking with the program.
import random
import ./sketch { Sketch }

// Such as `deep.1 = point-r.1 + 02*cape-r.1`, at the site `rock`.
data Equation { site: Text, name: Text, terms: List<(Int, Text)> }

// A row of the last table, which alone says what failure a case's number stands for.
data CaseRow { number: Int, dark_lanes: Int, exact: Text, failed: List<Text> }

data Printed {
  summary: Text = "",
  parts: Int = 0,
  delay: Text = "",
  frames: List<Text> = [],
  relays: List<Equation> = [],
  loads: Map<Text, Text> = Map(),                      // by link, such as "7/10"
  decoding: Map<(Text, Int), List<Equation>> = Map(),  // by receiver and case
  cases: List<CaseRow> = [],
}

pub fn expect_tables_work(
  map: Sketch,
  output: Str,
  edit rng: random.Rng,
  listed_only: Bool = false,
  pilots: Int? = none,
) {
  printed = read_tables(output)
  partial = if listed_only { List<List<Text>>() } else { map.partial_failures() }
  expect_summary(map, partial.size, printed.summary)
  expect_loads(map, printed, pilots)
  expect_delay(printed)
  expect_frames(printed, pilots)

  failures = [List<Text>()] + map.failures + partial
  expect printed.cases.map(case => case.failed) == failures
  expect printed.cases.map(case => case.number) == List.filled_by(failures.size, number => number)
  expect printed.decoding.size == map.receivers.size * failures.size

  round = List.filled_by(printed.parts, part => ("x{part + 1}", rng.below(256)))
  for case in printed.cases {
    expect case.dark_lanes == printed.relays.count(rule => case.failed.has(link_of(rule.name)))
    expect case.exact == "{map.receivers.size}/{map.receivers.size}"

    known = deliver(map, printed.relays, case.failed, round)
    for receiver in map.receivers {
      rows = printed.decoding[(receiver, case.number)]
      expect rows.map(row => (row.name, evaluate(row, known) else -1)) == round
    }
  }
}

pub fn parts_of(output: Str) -> Int { read_tables(output).parts }

// A cut as it's asked for on the command line.
pub data Rehearsal { pilots: Int, sample: List<u8>, links: List<Text>, at: Int }

// The bytes that the source took in one round, and those that each site then had.
data Round { sent: List<(Text, Int)>, known: Map<(Text, Text), Int> }

// `feed[f]` is between `pilots[f]` and `pilots[f + 1]`.
data Stream { pilots: List<List<Round>> = [], feed: List<List<Round>> = [], rounds: Int = 0 }

pub fn last_round(map: Sketch, output: Str, cut: Rehearsal) -> Int {
  send_stream(map, read_tables(output), cut).rounds
}

// Plays each receiver, frame by frame, and returns the lines that should end the output.
pub fn rehearse(map: Sketch, output: Str, cut: Rehearsal) -> Text {
  printed = read_tables(output)
  stream = send_stream(map, printed, cut)
  is_case = printed.cases.any(case => case.failed.sorted() == cut.links.sorted())
  var text = "Cut of {cut.links.join(" ")} from round {cut.at}\n"
  for receiver in map.receivers {
    var kept = 0, ending = ""
    for frame, feed in stream.feed {
      ending = "with no table"

      // A table is printed under its lowest case, before any table whose lowest is higher.
      for case in printed.cases {
        rows = printed.decoding[(receiver, case.number)]
        if not decodes(rows, stream.pilots[frame] + stream.pilots[frame + 1]) { continue }
        expect decodes(rows, feed)
        kept += 1
        ending = "on the table of case {case.number}"
        break
      }
    }

    if is_case { expect kept >= stream.feed.size - 2 }
    text.add("  {receiver}: {kept}/{stream.feed.size} frames, ends {ending}\n")
  }

  text
}

fn decodes(rows: [Equation], rounds: [Round]) -> Bool {
  rounds.all(round => rows.map(row => (row.name, evaluate(row, round.known) else -1)) == round.sent)
}

fn send_stream(map: Sketch, printed: Printed, cut: Rehearsal) -> Stream {
  parts = printed.parts
  pilots = List.filled_by(parts, k => List.filled_by(parts, part => u8(Int(part == k)))).join([])
  var stream = Stream {}
  for bytes in cut.sample.chunks(parts * parts * cut.pilots) {
    stream.pilots.push(send(map, printed, cut, pilots, edit stream.rounds))
    stream.feed.push(send(map, printed, cut, bytes, edit stream.rounds))
  }

  stream.pilots.push(send(map, printed, cut, pilots, edit stream.rounds))
  stream
}

// Sends a byte of each part in each round, and counts the rounds.
fn send(
  map: Sketch,
  printed: Printed,
  cut: Rehearsal,
  bytes: [u8],
  edit count: Int,
) -> List<Round> {
  var rounds = List<Round>()
  for taken in bytes.chunks(printed.parts) {
    count += 1
    sent = List.filled_by(printed.parts, part => ("x{part + 1}", Int(taken.get(part) else 0)))
    failed = if count < cut.at { List<Text>() } else { copy cut.links }
    rounds.push(Round { sent, known: deliver(map, printed.relays, failed, sent) })
  }

  rounds
}

fn expect_summary(map: Sketch, partial_count: Int, summary: Str) {
  receivers = map.receivers.size.with_noun("receiver")
  var failures = map.failures.size.with_noun("listed failure")
  if partial_count > 0 {
    failures.add(" and {partial_count.with_noun("partial failure")}")
  }

  expect summary == "Rate {map.rate} from {map.source} to {receivers}, with {failures}."
}

// A load is the least whole amount that holds the link's lanes. A link with none isn't listed.
fn expect_loads(map: Sketch, printed: Printed, pilots: Int?) {
  (feed_rounds, all_rounds) = if pilots is some(n) { (n, n + 1) } else { (1, 1) }
  unit = printed.parts * feed_rounds
  for link in map.links {
    lanes = printed.relays.count(rule => link_of(rule.name) == link.name)
    expect printed.loads.has(link.name) == (lanes > 0)
    shown = printed.loads.get(link.name) else continue
    [load, capacity] = shown.split('/').map(word => number(word))[..] else panic("{shown}")
    expect load <= capacity and capacity == link.capacity
    expect (load - 1) * unit < lanes * map.rate * all_rounds <= load * unit
  }
}

fn expect_frames(printed: Printed, pilots: Int?) {
  n = pilots else {
    expect printed.frames.is_empty()
    return
  }

  rounds =
    "{printed.parts.with_noun("pilot round")} and {(printed.parts * n).with_noun("feed round")}"
  expect printed.frames == [
    "A frame is {rounds}. Pilot K has 01 as xK, and 00 elsewhere.",
    "A receiver uses its first table that gives back the pilots on both sides of a frame.",
  ]
}

// In each hop, every lane is sent that isn't waiting for another.
fn expect_delay(printed: Printed) {
  var waiting = copy printed.relays, hops = 0
  while not waiting.is_empty() {
    unsent = Set.of(waiting.map(rule => rule.name))
    waiting.retain(rule => rule.terms.any(((_, signal)) => unsent.has(signal)))
    expect waiting.size < unsent.size
    hops += 1
  }

  noun = if hops == 1 { "hop" } else { "hops" }
  expect printed.delay == "A round takes at most {hops.with_commas()} {noun}."
}

// A blank line separates the sections: the summary, the relays, each receiver, and the cases.
fn read_tables(output: Str) -> Printed {
  sections = output.split_text("\n\n").map(section => section.lines())
  var printed = Printed {}
  printed.read_summary(sections[0])
  printed.read_relays(sections[1])
  for lines in sections[2..sections.size - 1] { printed.read_decoding(lines) }
  printed.read_cases(sections[sections.size - 1])
  printed
}

fn Printed.read_summary(edit self, lines: [Str]) {
  expect lines[2].contains("GF(256) modulo 0x11d")
  @summary = lines[0]
  @delay = lines[3]
  @frames = lines[4..].map(line => "{line}")
  @parts = match lines[1].cut('.').0.words().list()[..] {
    ["The", "stream", "goes", "in", "one", "part,", "x1"] => 1
    ["The", "stream", "goes", "in", "equal", "parts", "x1", "to", last] => number(last[1..])
    else => panic("{lines[1]}")
  }
}

// A relay is named on its first row, and a load is on the first row of its link.
fn Printed.read_relays(edit self, lines: [Str]) {
  expect lines[0] == "Relay rules, the same in every case"
  expect lines[1].words().list() == ["relay", "load", "lane", "sends"]

  var site = ""
  for line in lines[2..] {
    (left, some(sum)) = line.cut('=') else panic("{line}")
    var words = left.words().list()
    lane = words.pop() else panic("{line}")
    if words.pop() is some(load) {
      expect not @loads.has(link_of(lane))
      @loads[link_of(lane)] = load
    }

    if words.pop() is some(relay) { site = relay }
    expect words.is_empty() and not @relays.any(rule => rule.name == lane)
    @relays.push(equation(site, lane, sum))
  }
}

fn Printed.read_decoding(edit self, lines: [Str]) {
  site = lines[0].strip_prefix("Decoding at ") else panic("{lines[0]}")
  var cases = List<Int>()
  for line in lines[1..] {
    (left, right) = line.cut('=')
    words = left.words().list()
    match (words[..], right) {
      (["case" | "cases", _, ..], none) => {
        earlier = cases.first() else -1
        cases = words[1..].flat_map(run => range(run))
        expect cases.is_sorted() and cases[0] > earlier
      }
      ([part], some(sum)) => for case in cases {
        @decoding.get_or_insert((site, case), []).push(equation(site, part, sum))
      }
      else => panic("{line}")
    }
  }
}

fn Printed.read_cases(edit self, lines: [Str]) {
  expect lines[0].starts_with("Sample of ")
  expect lines[1].words().list().join(" ") == "case dark lanes receivers exact failure"
  for line in lines[2..] {
    words = line.words().list()
    @cases.push(CaseRow {
      number: number(words[0]),
      dark_lanes: number(words[1]),
      exact: words[2],
      failed: failed_links(words[3..]),
    })
  }
}

pub fn failed_links(words: [Str]) -> List<Text> {
  match words {
    ["no", "failure"] => []
    ["fail", _, ..] => words[1..].map(link => "{link}")
    else => panic("{words.join(" ")}")
  }
}

fn number(word: Str) -> Int {
  word.trim_suffix(".").trim_suffix(",").to_int() else panic("{word}")
}

fn range(run: Str) -> List<Int> {
  (first, last) = run.cut('-')
  List.filled_by(number(last else first) - number(first) + 1, step => number(first) + step)
}

fn equation(site: Str, name: Str, sum: Str) -> Equation {
  var terms = List<(Int, Text)>()
  for term in sum.split('+') {
    match term.trim().cut('*') {
      (hex, some(signal)) => terms.push((hex.parse_digits(16) else panic("{hex}"), signal))
      (signal, none) => terms.push((1, signal))
    }
  }

  Equation { site, name, terms }
}

fn link_of(lane: Str) -> Str { lane.cut('.').0 }

// Each relay sends a lane once its inputs have arrived. This returns the bytes that each site has.
fn deliver(
  map: Sketch,
  relays: [Equation],
  failed: [Text],
  round: [(Text, Int)],
) -> Map<(Text, Text), Int> {
  var known = Map.of(round, ((part, byte)) => ((map.source, part), byte))
  while known.size < round.size + relays.size {
    size_before = known.size
    for rule in relays {
      link = map.links.first_where(link => link.name == link_of(rule.name)) else panic("no link")
      expect link.from == rule.site
      byte = evaluate(rule, known) else continue
      known[(link.to, rule.name)] = if failed.has(link.name) { 0 } else { byte }
    }

    expect known.size > size_before
  }

  known
}

// Returns none if an input hasn't reached the equation's site.
fn evaluate(equation: Equation, known: Map<(Text, Text), Int>) -> Int? {
  var sum = 0
  for (factor, signal) in equation.terms {
    sum ^= product(factor, try known.get((equation.site, signal)))
  }

  sum
}

fn product(a: Int, b: Int) -> Int {
  if b == 0 { return 0 }
  doubled = 2 * product(a, b / 2)
  (if doubled > 255 { doubled ^ 0x11d } else { doubled }) ^ (a * (b % 2))
}
