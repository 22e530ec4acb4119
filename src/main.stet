// cablecut MAP [--sample FILE] [--parts N] [--max-parts N] [--listed-only]
//   [--pilots N [--cut LINKS [--at R]]]
import cli
import io
import random
import ./design { Design }
import ./drill
import ./frames { Frames }
import ./map_file
import ./network { Case, LinkId, Network, PilotSpacing }
import ./pilots { Cut, Round }
import ./planner
import ./rehearsal
import ./report
import ./wording

// Designs fixed mixing rules with which every receiver survives the link failures that MAP lists.
data Options {
  map: cli.FileOrDash,
  sample: cli.File?,          // the data to push through each failure, in place of random bytes
  parts: planner.PartCount?,  // split the stream into exactly N parts
  // split the stream into at most N parts
  max_parts: planner.PartLimit = planner.default_max_parts,
  listed_only: Bool,  // leave out the cases in which only some of a failure's links are down
  // send a pilot round for every N of feed, so receivers find their own tables
  pilots: PilotSpacing?,
  cut: cli.AnyText?,  // rehearse a cut of these links, which are separated by commas
  at: Round?,         // the first round in which they deliver zeros, 1 by default
}
  where cut is none or pilots is not none, "--cut needs --pilots",
    at is none or cut is not none, "--at needs --cut",
    parts is not some(count) or count <= max_parts, "--parts is more than --max-parts"

Options is cli.Cli {
  map as "MAP",
  sample as "--sample FILE",
  parts as "--parts N",
  max_parts as "--max-parts N",
  listed_only as "--listed-only",
  pilots as "--pilots N",
  cut as "--cut LINKS",
  at as "--at R"
}

const default_sample_size = 64 * 1024

table Outcome   | exit_code: u8 {
  over_capacity | 1
  bad_input     | 2
  not_found     | 3
  lost_output   | 4
}

// Why the command stopped early. The message may have several lines.
data Stop { outcome: Outcome, message: Text }

// Only `print` writes to standard output, apart from the help text.
claim never uses Stdout except [print, cli.read, cli.report]

fn read_map(file: cli.FileOrDash) -> Network {
  claim if succeeds {
    any io.Reader.read_all returned input { wording.says(wording.lines_of(input), result) }
  }

  input = io.reader_or_stdin(file.path()).read_all() catch e {
    fail Stop { outcome: :bad_input, message: "{e}" }
  }

  map_file.parse(input) catch mistake {
    place = if mistake.line is some(line) { "{file.text()}:{line}" } else { "{file.text()}" }
    fail Stop { outcome: :bad_input, message: "{place}: {mistake.message}" }
  }
}

fn read_cut(network: Network, names: Str, at: Round) -> Cut {
  var failed = List<LinkId>()
  for name in names.split(',') {
    if name.is_empty() { fail bad_cut("a link's name is empty") }
    id = network.links.find_where(link => link.name == name)
      else fail bad_cut("{name} isn't the name of a link")
    if failed.has(id) { fail bad_cut("{name} is listed twice") }
    failed.push(id)
  }

  Cut { case: Case { failed }, at }
}

fn bad_cut(problem: Str) -> Stop { Stop { outcome: :bad_input, message: "--cut: {problem}" } }

fn read_sample(file: cli.File?) -> List<u8> {
  if file is some(named) {
    sample = io.reader(named.path()).read_all() catch e {
      fail Stop { outcome: :bad_input, message: "{e}" }
    }

    if sample.is_empty() {
      fail Stop { outcome: :bad_input, message: "{named.text()}: the sample is empty" }
    }

    return sample
  }

  var rng = random.new(0)
  rng.bytes(default_sample_size)
}

fn rehearse(network: Network, design: Design, cut: Cut, sample: [u8]) -> Text {
  spacing = network.pilots else panic("a cut is only taken with pilots")
  frames = Frames { parts: design.parts, spacing, size: sample.size }
  if cut.at > frames.last_round() {
    message = "--at: round {cut.at} is after the last round, which is {frames.last_round()}"
    fail Stop { outcome: :bad_input, message }
  }

  receptions = rehearsal.run(design, frames, cut, sample)
  report.cut_lines(network, design, cut, frames.count(), receptions)
}

fn print(text: Str) {
  claim if succeeds { io.printed() == text.bytes }

  io.with_stdout(add => add(text)) catch e {
    fail Stop { outcome: :lost_output, message: "the output is incomplete: {e}" }
  }
}

fn run(options: Options) {
  // The plan is for the map that was read, and the tables are for that map and that plan's design.
  claim before planner.plan(planned, max_parts, listed_only, parts) {
    max_parts == options.max_parts
      and listed_only == options.listed_only
      and parts == options.parts
      and any read_map returned map { planned == Network { ..map, pilots: options.pilots } }
  }

  claim before report.tables(network, design) { planner.plan(network, _, _, _) returned design }
  claim before report.drill_table(network, design, _, _) {
    planner.plan(network, _, _, _) returned design
  }

  claim before print(text) {
    any report.tables returned tables {
      any report.drill_table returned cases {
        if options.cut is none {
          text == "{tables}\n{cases}"
        } else {
          any rehearse returned lines { text == "{tables}\n{cases}\n{lines}" }
        }
      }
    }
  }

  claim if succeeds { print returned _ }

  // With --parts, the tables are for exactly that many.
  claim before report.tables(_, design) { options.parts is none or options.parts == design.parts }

  // The last table reports on the sample that was read, pushed through that same design.
  claim before drill.run(design, sample, has_pilots) {
    planner.plan returned design
      and read_sample returned sample
      and has_pilots == (options.pilots is not none)
  }

  claim before report.drill_table(_, design, size, outcomes) {
    any read_sample returned sample {
      size == sample.size and drill.run(design, sample, _) returned outcomes
    }
  }

  // A cut is rehearsed on that same design and sample.
  claim before rehearse(network, design, cut, sample) {
    planner.plan(network, _, _, _) returned design
      and read_sample returned sample
      and read_cut(network, _, _) returned cut
  }

  // No receiver is shown as exact unless something was pushed through to it.
  claim before report.drill_table(_, _, size, _) { size > 0 }

  // Capacity is blamed exactly when the plan found bottlenecks.
  claim (fails Stop { outcome: :over_capacity, .. }) == (planner.plan failed :over_capacity(_))

  network = Network { ..read_map(options.map), pilots: options.pilots }
  cut: Cut? = if options.cut is some(names) {
    read_cut(network, names.text(), options.at else 1)
  } else {
    none
  }

  sample = read_sample(options.sample)
  design = planner.plan(
    network, options.max_parts, options.listed_only, options.parts,
  ) catch refusal {
    outcome: Outcome = match refusal {
      :over_capacity(_) => :over_capacity
      :too_few_lanes(_) | :too_wide(_) | :too_fine(_) | :looped(_) | :crowded(_) => :not_found
    }

    fail Stop { outcome, message: report.refusal(network, refusal) }
  }

  ending = if cut is some(given) { "\n{rehearse(network, design, given, sample)}" } else { "" }
  outcomes = drill.run(design, sample, has_pilots: network.pilots is not none)
  if outcomes.any(outcome => not outcome.wrong_receivers.is_empty()) {
    panic("a design that passed its check didn't restore the sample")
  }

  tables = report.tables(network, design)
  print("{tables}\n{report.drill_table(network, design, sample.size, outcomes)}{ending}")
}

fn read_options() -> Options {
  options = cli.read<Options>("cablecut", reject_repeats: true)

  // The library refuses a second use of an option that takes a value, but not of one that takes
  // none. It could collect those uses in a List, but --help would then say that they can be
  // repeated.
  if flag_uses("--listed-only") > 1 {
    fail cli.invalid("cablecut", "--listed-only was given twice")
  }

  options
}

// How often the command line has this option, which takes no value. A word that's only spelled like
// it isn't counted: the word after --cut names links, and every word after -- names a file.
fn flag_uses(flag: Str) -> Int {
  var count = 0, is_links = false
  for word in Env.args() {
    if word == "--" and not is_links { break }
    if word == flag and not is_links { count += 1 }
    is_links = word == "--cut" and not is_links
  }

  count
}

fn main() -> u8 {
  options = read_options() catch e { return cli.report(e) }
  run(options) catch stop {
    io.print_error("cablecut: {stop.message}")
    return stop.outcome.exit_code
  }

  0
}
