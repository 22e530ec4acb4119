import random
import ./sketch { Sketch }

const start = "source a\nrate 1\nreceiver b\nlink ab a -> b 1\n"

fn mistake_in(input: [u8]) -> Text {
  _ = parse(input) catch e {
    return if e.line is some(line) { "{line}: {e.message}" } else { e.message }
  }

  "none"
}

test "statements can come in any order, with comments, tabs, CR LF and a byte-order mark" {
  text = "\u{feff}fail two one\r\n\n# A note\nreceiver Tórshavn\tb\nrate 4294967295 # Mbit/s\n"
    + "link one a -> b 7\nlink two b -> Tórshavn 1\nsource a"
  expect parse(text) == Network {
    sites: ["a", "b", "Tórshavn"],
    links: [
      Link { name: "one", from: 0, to: 1, capacity: 7 },
      Link { name: "two", from: 1, to: 2, capacity: 1 },
    ],
    source: 0,
    rate: 4_294_967_295,
    receivers: [2, 1],
    cases: [no_failure, Case { failed: [1, 0] }],
  }
}

// An amount of any number of bits.
fn random_amount(edit rng: random.Rng) -> Int { rng.between(1, (1 << rng.between(1, 32)) - 1) }

// Any map that's allowed, whether or not it has the capacity. Links and failures may be alike.
fn random_sketch(edit rng: random.Rng) -> Sketch {
  all_sites = List.filled_by(rng.between(2, 12), site => "s{site}")
  var links = List<sketch.Link>(), sites = Set<Text>()
  for link in 0..rng.between(1, 40) {
    ends = rng.sample(all_sites, 2)
    capacity = random_amount(edit rng)
    links.push(sketch.Link { name: "l{link}", from: ends[0], to: ends[1], capacity })
    sites.extend(ends)
  }

  var failures = List<List<Text>>()
  for _ in 0..rng.below(20) {
    failures.push(rng.sample(links.map(link => link.name), rng.between(1, min(links.size, 9))))
  }

  chosen = rng.sample(sites.keys(), rng.between(2, sites.size))
  Sketch {
    source: chosen[0],
    rate: random_amount(edit rng),
    receivers: chosen[1..],
    links,
    failures,
  }
}

test "every link, capacity, receiver and failure is read as it was written" (seed: u32) {
  var rng = random.new(seed)
  written = random_sketch(edit rng).renamed(edit rng)
  network = parse(written.write(edit rng))
  expect Sketch.of(network) == written
  expect network.cases[0].failed == []

  // Otherwise links that meet on the map might not meet in the network.
  expect Set.of(network.sites).size == network.sites.size
}

// All that Unicode counts as the end of a line, and so an editor may show as one.
const line_ends: List<Text> = ["\r\n", "\r", "\u{b}", "\u{c}", "\u{85}", "\u{2028}", "\u{2029}"]

test "however a line ends, the map is read as it was written or else refused" (seed: u32) {
  var rng = random.new(seed)
  written = random_sketch(edit rng).renamed(edit rng)
  lines = written.write(edit rng).split('\n').list()
  at = rng.between(1, lines.size - 1)
  for line_end in line_ends {
    network = parse("{lines[..at].join("\n")}{line_end}{lines[at..].join("\n")}") catch _ {
      expect line_end != "\r\n"
      continue
    }

    expect Sketch.of(network) == written
  }
}

fn mistake_after_start(line: Str) -> Text { mistake_in("{start}{line}") }

test mistake_after_start {
  "link again a -> b 1"    => "none"
  "source b"               => "5: there's already a source"
  "rate 2"                 => "5: there's already a rate"
  "receiver a"             => "5: a is the source, so it can't be a receiver"
  "receiver b"             => "5: b is already a receiver"
  "receiver c"             => "5: c isn't at either end of any link"
  "link ab b -> a 1"       => "5: there's already a link named ab"
  "link aa a -> a 1"       => "5: aa ends where it starts"
  "link a.1 a -> b 1"      => "5: a name can have only letters, digits, - and _"
  "link x a -> \u{202e} 1" => "5: a name can have only letters, digits, - and _"
  "link ba b a 1"          => "5: expected link NAME SITE -> SITE AMOUNT"
  "link ba b -> a 1 2"     => "5: expected link NAME SITE -> SITE AMOUNT"
  "link ba b <- a 1"       => "5: expected link NAME SITE -> SITE AMOUNT"
  "source a b"             => "5: expected source SITE"
  "rate 1 000"             => "5: expected rate AMOUNT"
  "receiver"               => "5: expected receiver SITE..."
  "receiver B"             => "5: B isn't at either end of any link"
  "fail ab ba"             => "5: ba isn't the name of a link"
  "fail"                   => "5: expected fail LINK..."
  "fail ba"                => "5: ba isn't the name of a link"
  "fail ab ab"             => "5: ab is listed twice"
  "cut ab"                 => "5: expected source, rate, receiver, link or fail"
}

test "an amount is a whole number in range" {
  word = each("0", "-1", "1.5", "4294967296", "99999999999999999999", "ten")
  expect mistake_after_start("link x a -> b {word}")
    == "5: an amount has to be a whole number from 1 to 4294967295"
}

test "a map needs a source, a rate and a receiver" {
  expect mistake_in("") == "the map has no source"
  expect mistake_in(start.replace("rate 1", "")) == "the map has no rate"
  expect mistake_in(start.replace("receiver b", "")) == "the map has no receiver"
}

test "only a comment can have bytes that aren't UTF-8" {
  expect mistake_in(concat([start, [0xff]])) == "5: this line isn't UTF-8"
  expect mistake_in(concat([start, ['#', 0xff]])) == "none"
}

test "a failure that follows a comment and a bare CR isn't skipped" {
  expect mistake_after_start("# a note\rfail ab") == "5: a line has to end with LF or CR LF"
}

test "a no-break space doesn't split a relay into two sites" {
  expect mistake_after_start("link out a -> reef 1\nlink back reef\u{a0} -> b 1")
    == "6: reef\u{a0} looks like a name on line 5, but its characters differ"
}

// The ways to write one name that nobody can tell apart on a screen.
const spellings: List<Text> = [
  "Tórshavn",
  "To\u{301}rshavn",
  "Tórshavn\u{a0}",
  "\u{3000}Tórshavn",
  "Tórs\u{ad}havn",
  "Tórs\u{200b}havn",
  "To\u{2060}\u{301}rshavn",
  "\u{feff}Tórshavn",
  "Tórshavn\u{fe0f}",
]

test "names that look the same never stand for two sites or two links" {
  lines = each(
    "link one a -> FIRST 1\nlink two SECOND -> b 1",
    "link one FIRST -> a 1\nlink two b -> SECOND 1",
    "link one FIRST -> SECOND 1",
    "link FIRST a -> b 1\nlink SECOND a -> b 1",
  )

  text = lines.replace("FIRST", each(spellings)).replace("SECOND", each(spellings))
  network = parse("{start}{text}") catch _ { return }
  expect network.sites.count(site => spellings.has(site)) <= 1
  expect network.links.count(link => spellings.has(link.name)) <= 1
}

// Some scripts need invisible characters, as Sinhala does for the name of Sri Lanka.
test "any spelling will do if the map keeps to it" {
  name = each(spellings + ["ශ්\u{200d}රී"])
  expect parse("{start}link {name} a -> {name} 1\nlink back {name} -> b 1\nfail {name}").sites
    == ["a", "b", name]
}
