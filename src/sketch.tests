// A map as its author thinks of it: all by name, with none of the program's numbering. A test that
// starts from a sketch doesn't have to trust the way that the program read the map.
import graph
import random
import ./network { Network }

pub data Link { name: Text, from: Text, to: Text, capacity: Int }

pub data Sketch {
  source: Text,
  rate: Int,
  receivers: List<Text>,
  links: List<Link>,
  failures: List<List<Text>>,
}

pub fn Sketch.of(network: Network) -> Sketch {
  sites = network.sites
  Sketch {
    source: sites[network.source],
    rate: network.rate,
    receivers: network.receivers.map(site => sites[site]),
    links: network.links.map(link => Link {
      name: link.name,
      from: sites[link.from],
      to: sites[link.to],
      capacity: link.capacity,
    }),
    failures: network.cases[1..].map(case => case.failed.map(id => network.links[id].name)),
  }
}

// Some but not all of the links of a failure: by failure, then by size, then by the links' places
// in it. A set of links that's already a case is skipped.
pub fn Sketch.partial_failures(self) -> List<List<Text>> {
  var found = List<List<Text>>()
  for failure in @failures {
    places = List.filled_by(failure.size, place => place)
    choices = List.filled_by(1 << failure.size, bits => places.filter(at => (bits >> at) & 1 == 1))
    for size in 1..failure.size {
      for chosen in choices.filter(choice => choice.size == size).sorted() {
        links = chosen.map(place => failure[place])
        if @failures.any(case => are_same(case, links)) { continue }
        if not found.any(case => are_same(case, links)) { found.push(links) }
      }
    }
  }

  found
}

fn are_same(a: [Text], b: [Text]) -> Bool { a.size == b.size and a.all(link => b.has(link)) }

// Whether any path leads from the source to the site without using the closed links.
pub fn Sketch.reaches(self, site: Str, closed: [Text]) -> Bool {
  reached = graph.reachable([@source], from => {
    @links.filter(link => link.from == from and not closed.has(link.name)).map(link => link.to)
  })

  reached.has(site)
}

// Names that are easy to mix up with each other, with a keyword, or with a word of the tables.
const awkward_names: List<Text> = """
  a A aa ab a-b a_b - _ 0 1 01 10 x1 x2 02 Tórshavn Torshavn 与那国 🌊 source rate receiver link fail
  no failure relay load lane sends case cases Decoding at Sample of
  """.words()
  .map(word => "{word}")

// Gives the sites and the links other names. A site and a link may get the same one.
pub fn Sketch.renamed(self, edit rng: random.Rng) -> Sketch {
  sites = new_names(@links.flat_map(link => copy [link.from, link.to][..]), edit rng)
  links = new_names(@links.map(link => link.name), edit rng)
  Sketch {
    source: sites[@source],
    rate: @rate,
    receivers: @receivers.map(site => sites[site]),
    links: @links.map(link => {
      Link { ..link, name: links[link.name], from: sites[link.from], to: sites[link.to] }
    }),
    failures: @failures.map(failure => failure.map(link => links[link])),
  }
}

fn new_names(names: [Text], edit rng: random.Rng) -> Map<Text, Text> {
  var unused = copy awkward_names, renamed = Map<Text, Text>()
  rng.shuffle(edit unused)
  for name in Set.of(names) { renamed[name] = unused.pop() else "n{renamed.size}" }
  renamed
}

// Writes the map in one of the many ways that mean the same. The kinds of statement are
// interleaved, and those of one kind keep their order.
pub fn Sketch.write(self, edit rng: random.Rng) -> Text {
  var receiver_lines = List<Text>()
  for site in @receivers {
    if rng.chance(0.5) and edit receiver_lines.last() is some(line) {
      line.add(" {site}")
    } else {
      receiver_lines.push("receiver {site}")
    }
  }

  var kinds: List<List<Text>> = [
    ["source {@source}"],
    ["rate {@rate}"],
    receiver_lines,
    @links.map(link => "link {link.name} {link.from} -> {link.to} {link.capacity}"),
    @failures.map(failure => "fail {failure.join(" ")}"),
    ["", "", "# fail a", "#link a a -> A 1"],
  ]

  var text = one_of(["", "\u{feff}"], edit rng)
  while rng.weighted(kinds.map(lines => F64(lines.size))) is some(kind) {
    text.add(spaced(kinds[kind].remove(0), edit rng))
    text.add(one_of(["\n", "\r\n", "# a # 1\n", " # rate 1\r\n"], edit rng))
  }

  if rng.chance(0.5) { text.trim_end() } else { text }
}

fn spaced(line: Str, edit rng: random.Rng) -> Text {
  var text = one_of(["", "", "  "], edit rng)
  for word in line.words() {
    text.add("{word}{one_of([" ", " ", "\t", "   "], edit rng)}")
  }

  if rng.chance(0.5) { text.trim_end() } else { text }
}

fn one_of(choices: [Str], edit rng: random.Rng) -> Text { choices[rng.below(choices.size)] }
