// The text that the command prints.
import unicode
import ./capacity { Bottleneck }
import ./design { Decoder, Design, Term }
import ./drill
import ./network { Network, PilotSpacing }
import ./partial
import ./pilots { Cut }
import ./planner { Refusal }
import ./rehearsal { Reception }

pub fn tables(network: Network, design: Design) -> Text {
  names = signal_names(network, design)
  var sections: List<Text> = [summary(network, design), relay_table(network, design, names)]
  for index, decoder in design.decoders {
    sections.push(decoding_table(network.sites[network.receivers[index]], decoder, names))
  }

  sections.join("\n")
}

fn summary(network: Network, design: Design) -> Text {
  receivers = network.receivers.size.with_noun("receiver", "receivers")
  var failures = (network.cases.size - 1).with_noun("listed failure", "listed failures")
  partial_count = design.cases.size - network.cases.size
  if partial_count > 0 {
    failures.add(" and {partial_count.with_noun("partial failure", "partial failures")}")
  }

  parts = if design.parts == 1 { "one part, x1" } else { "equal parts x1 to x{design.parts}" }
  frames = if network.pilots is some(spacing) { frame_lines(design.parts, spacing) } else { "" }
  """
    Rate {network.rate} from {network.sites[network.source]} to {receivers}, with {failures}.
    The stream goes in {parts}. LINK.N is a lane of a link, the size of one part.
    Multipliers are hex bytes in GF(256) modulo 0x11d, + is XOR, and a failed link gives 0.
    A round takes at most {design.hops().with_noun("hop", "hops")}.
    {frames}
    """
}

fn frame_lines(parts: Size, spacing: PilotSpacing) -> Text {
  pilots = parts.with_noun("pilot round", "pilot rounds")
  feed = (parts * spacing).with_noun("feed round", "feed rounds")
  """
    A frame is {pilots} and {feed}. Pilot K has 01 as xK, and 00 elsewhere.
    A receiver uses its first table that gives back the pilots on both sides of a frame.

    """
}

// The stream's parts are x1, x2 and so on, and a link's lanes are NAME.1, NAME.2 and so on.
fn signal_names(network: Network, design: Design) -> List<Text> {
  var names = List.filled_by(design.parts, part => "x{part + 1}")
  var counts = List.filled(network.links.size, 0)
  for rule in design.rules {
    counts[rule.link] += 1
    names.push("{network.links[rule.link].name}.{counts[rule.link]}")
  }

  names
}

// The source comes first, and the other relays in the order in which the stream reaches them.
fn relay_table(network: Network, design: Design, names: [Text]) -> Text {
  var lanes_by_site = Map<Int, List<Int>>()
  for lane, rule in design.rules {
    lanes_by_site.get_or_insert(network.links[rule.link].from, []).push(lane)
  }

  var rows: List<List<Text>> = [["relay", "load", "lane", "sends"]]
  for site, lanes in lanes_by_site {
    var previous_link: Int? = none
    for lane in lanes.sorted_by(lane => design.rules[lane].link) {
      rule = design.rules[lane]
      relay = if previous_link is none { network.sites[site] } else { "" }
      load = if previous_link == rule.link { "" } else { load_of(network, design, rule.link) }
      rows.push([relay, load, names[design.parts + lane], "= {sum_of(rule.terms, names)}"])
      previous_link = rule.link
    }
  }

  "Relay rules, the same in every case\n{indented(rows, [:left, :right])}"
}

// The load is rounded up to a whole unit.
fn load_of(network: Network, design: Design, link: Size) -> Text {
  load = network.load(design.lanes_used_on(link), design.parts)
  "{load}/{network.links[link].capacity}"
}

fn decoding_table(receiver: Str, decoder: Decoder, names: [Text]) -> Text {
  var cases = List.filled(decoder.tables.size, List<Int>())
  for case, table in decoder.table_for_case { cases[table].push(case) }

  var text = "Decoding at {receiver}\n"
  for number, table in decoder.tables {
    text.add("  {if cases[number].size == 1 { "case" } else { "cases" }} {ranges(cases[number])}\n")
    for part, row in table.rows { text.add("    {names[part]} = {sum_of(row, names)}\n") }
  }

  text
}

fn sum_of(terms: [Term], names: [Text]) -> Text {
  words = terms.map(term => {
    name = names[term.signal]
    if term.factor == 1 { name } else { "{term.factor.hex(2)}*{name}" }
  })

  words.join(" + ")
}

// Writes rising numbers as in "0-2, 5".
fn ranges(numbers: [Int]) -> Text {
  var runs = List<(Int, Int)>()
  for number in numbers {
    if edit runs.last() is some(run) and run.1 == number - 1 {
      run.1 = number
    } else {
      runs.push((number, number))
    }
  }

  runs.map(((first, last)) => if first == last { "{first}" } else { "{first}-{last}" }).join(", ")
}

// This table also says which case has which number.
pub fn drill_table(
  network: Network,
  design: Design,
  sample_size: Size,
  outcomes: [drill.Outcome],
) -> Text {
  var rows: List<List<Text>> = [["case", "dark lanes", "receivers exact", "failure"]]
  for index, outcome in outcomes {
    exact = "{network.receivers.size - outcome.wrong_receivers.size}/{network.receivers.size}"
    rows.push(["{index}", "{outcome.dark_lanes}", exact, network.case_name(design.cases[index])])
  }

  size = sample_size.with_noun("byte", "bytes")
  "Sample of {size}, pushed through each case\n{indented(rows, [:right, :right, :right])}"
}

// A table is named by its lowest case.
pub fn cut_lines(
  network: Network,
  design: Design,
  cut: Cut,
  frame_count: Size,
  receptions: [Reception],
) -> Text {
  links = cut.case.failed.map(link => network.links[link].name).join(" ")
  var text = "Cut of {links} from round {cut.at}\n"
  for index, reception in receptions {
    ending = if reception.last_table is some(table) {
      case = design.decoders[index].table_for_case.find(table) else panic("each table has a case")
      "on the table of case {case}"
    } else {
      "with no table"
    }

    receiver = network.sites[network.receivers[index]]
    text.add("  {receiver}: {reception.kept}/{frame_count} frames, ends {ending}\n")
  }

  text
}

fn indented(rows: [List<Text>], alignments: [unicode.Align]) -> Text {
  unicode.format_table(rows, alignments).lines().map(line => "  {line}\n").join("")
}

pub fn refusal(network: Network, reason: Refusal) -> Text {
  match reason {
    :over_capacity(found) => {
      pilots = if network.pilots is none { "" } else { " with its pilots" }
      var lines = found.bottlenecks.map(bottleneck => {
        bottleneck_line(network, bottleneck, "at most {bottleneck.total}")
      })

      if found.offer is some(rate) {
        parts = found.parts.map(count => " in {count.with_noun("part", "parts")}")
        lines.push("Rate {rate} is the highest that fits{parts else ""}.")
      }

      "refused: the links can't carry rate {network.rate}{pilots}\n  {lines.join("\n  ")}"
    }
    :too_few_lanes(found) => {
      parts = found.parts.with_noun("part", "parts")
      lines = found.bottlenecks.map(bottleneck => {
        bottleneck_line(network, bottleneck, bottleneck.total.with_noun("lane", "lanes"))
      })

      "no design found: the capacity is there, but too few whole lanes fit for {parts}\n"
        + "  {lines.join("\n  ")}\n"
        + "  Another number of parts, or a lower rate, may help."
    }
    :too_wide(case) => {
      "no design found: the capacity is there, but a failure has more than {partial.max_links} links\n"
        + "  {network.case_name(case)}\n"
        + "  --listed-only lifts the limit, but only whole failures are then sure to be survived."
    }
    :too_fine(found) => {
      limit = found.max_parts.with_noun("part", "parts")
      offer_line = found.offer.map(rate => "  Rate {rate} is the highest that doesn't.\n")
      "no design found: the capacity is there, but the stream would need more than {limit}\n"
        + (offer_line else "")
        + "  --max-parts raises the limit, but the tables, the memory and the time grow steeply."
    }
    :looped(found) => {
      links = found.links.map(link => network.links[link].name).join(" -> ")
      "no design found: the capacity is there, but a mixture would feed into itself\n"
        + "  around the loop {links}\n"
        + "  More capacity on those links, or fewer failures, may remove the loop."
    }
    :crowded(found) => {
      "no design found: the capacity is there, but no byte multipliers were found\n"
        + "  for {network.links[found.link].name}, where {found.frontiers} pairs of a receiver "
        + "and a case share a lane\n"
        + "  Fewer receivers or failures, or another link beside it, may help."
    }
  }
}

// `total` is the bottleneck's total in words, with its unit.
fn bottleneck_line(network: Network, bottleneck: Bottleneck, total: Str) -> Text {
  links = bottleneck.links.map(id => "{network.links[id].name} ({network.links[id].capacity})")
  reason = if links.is_empty() {
    "no path leads to it"
  } else {
    "{total}, through {links.join(", ")}"
  }

  "{network.sites[bottleneck.receiver]}, {network.case_name(bottleneck.case)}: {reason}"
}
