// What the text of a map says, in the terms that the claims use. None of this runs.
import ./network { Amount, Case, Link, Network }

pub type Word = List<u8>
pub type Line = List<Word>

// The words on each line, without its comment.
pub spec fn lines_of(input: [u8]) -> [Line] {
  (input.strip_prefix("\u{feff}") else input).parts('\n').map(line => line.cut('#').0.word_list())
}

// The network has all that the lines say, in their order, and nothing else.
pub spec fn says(lines: [Line], network: Network) -> Bool {
  has_only_statements(lines)
    and has_distinct_names(network)
    and says_source(statements(lines, "source"), network)
    and says_rate(statements(lines, "rate"), network.rate)
    and says_links(statements(lines, "link"), network.sites, network.links)
    and says_receivers(statements(lines, "receiver").flat_map(words => words), network)
    and says_failures(statements(lines, "fail"), network)
}

// The words that follow the keyword, on each line that starts with it.
pub spec fn statements(lines: [Line], keyword: [u8]) -> [Line] {
  line = lines.last() else return []
  earlier = statements(lines[..lines.size - 1], keyword)
  if starts_with(line, keyword) { earlier + [line[1..]] } else { earlier }
}

pub spec fn starts_with(line: Line, keyword: [u8]) -> Bool { line.size > 0 and line[0] == keyword }

pub spec fn has_only_statements(lines: [Line]) -> Bool {
  every line in lines {
    line.size == 0
      or starts_with(line, "source")
      or starts_with(line, "rate")
      or starts_with(line, "link")
      or starts_with(line, "receiver")
      or starts_with(line, "fail")
  }
}

// So a name means the same site, or the same link, wherever it's used.
pub spec fn has_distinct_names(network: Network) -> Bool {
  (every a in 0..network.sites.size {
    every b in 0..a { network.sites[a] != network.sites[b] }
  })
    and every a in 0..network.links.size {
      every b in 0..a { network.links[a].name != network.links[b].name }
    }
}

pub spec fn says_source(found: [Line], network: Network) -> Bool {
  found.size == 1 and found[0].size == 1 and names_site(found[0][0], network.sites, network.source)
}

pub spec fn says_rate(found: [Line], rate: Amount) -> Bool {
  found.size == 1 and found[0].size == 1 and found[0][0].parse_digits(10) == rate
}

pub spec fn says_links(found: [Line], sites: [Text], links: [Link]) -> Bool {
  links.size == found.size and every id in 0..links.size { says_link(found[id], sites, links[id]) }
}

pub spec fn says_link(words: Line, sites: [Text], link: Link) -> Bool {
  words.size == 5
    and words[0] == link.name.bytes
    and names_site(words[1], sites, link.from)
    and words[2] == "->"
    and names_site(words[3], sites, link.to)
    and words[4].parse_digits(10) == link.capacity
}

pub spec fn says_receivers(names: [Word], network: Network) -> Bool {
  network.receivers.size == names.size
    and every at in 0..names.size { names_site(names[at], network.sites, network.receivers[at]) }
}

// Case 0 has no failure, and the others follow the `fail` lines.
pub spec fn says_failures(found: [Line], network: Network) -> Bool {
  network.cases.size == found.size + 1
    and network.cases[0].failed.size == 0
    and every at in 0..found.size { says_case(found[at], network.links, network.cases[at + 1]) }
}

pub spec fn says_case(names: Line, links: [Link], case: Case) -> Bool {
  case.failed.size == names.size and every at in 0..names.size {
    case.failed[at] < links.size and links[case.failed[at]].name.bytes == names[at]
  }
}

pub spec fn names_site(name: [u8], sites: [Text], site: Int) -> Bool {
  0 <= site < sites.size and sites[site].bytes == name
}
