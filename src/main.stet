// cablecut MAP [--sample FILE]
import cli
import io
import random
import ./drill
import ./map_file
import ./network { Network }
import ./planner
import ./report

// Designs fixed mixing rules with which every receiver survives the link failures that MAP lists.
data Options {
  map: cli.FileOrDash,
  sample: cli.File?,  // the data to push through each failure, in place of random bytes
}

Options is cli.Cli { map as "MAP", sample as "--sample FILE" }

const default_sample_size = 64 * 1024

table Outcome   | exit_code: u8 {
  over_capacity | 1
  bad_input     | 2
  not_found     | 3
  lost_output   | 4
}

// Why the command stopped early. The message may have several lines.
data Stop { outcome: Outcome, message: Text }

fn read_map(file: cli.FileOrDash) -> Network {
  input = io.reader_or_stdin(file.path()).read_all() catch e {
    fail Stop { outcome: :bad_input, message: "{e}" }
  }

  map_file.parse(input) catch mistake {
    place = if mistake.line is some(line) { "{file.text()}:{line}" } else { "{file.text()}" }
    fail Stop { outcome: :bad_input, message: "{place}: {mistake.message}" }
  }
}

fn read_sample(file: cli.File?) -> List<u8> {
  if file is some(named) {
    return io.reader(named.path()).read_all() catch e {
      fail Stop { outcome: :bad_input, message: "{e}" }
    }
  }

  var rng = random.new(0)
  rng.bytes(default_sample_size)
}

fn print(text: Str) {
  io.with_stdout(add => add(text)) catch e {
    fail Stop { outcome: :lost_output, message: "the output is incomplete: {e}" }
  }
}

fn run(options: Options) {
  network = read_map(options.map)
  sample = read_sample(options.sample)
  design = planner.plan(network) catch refusal {
    outcome: Outcome = match refusal {
      :over_capacity(_) => :over_capacity
      :looped(_) | :crowded(_) => :not_found
    }

    fail Stop { outcome, message: report.refusal(network, refusal) }
  }

  outcomes = drill.run(network, design, sample)
  if outcomes.any(outcome => not outcome.wrong_receivers.is_empty()) {
    panic("a design that passed its check didn't restore the sample")
  }

  print("{report.tables(network, design)}\n{report.drill_table(network, sample.size, outcomes)}")
}

fn main() -> u8 {
  options = cli.read<Options>("cablecut") catch e { return cli.report(e) }
  run(options) catch stop {
    io.print_error("cablecut: {stop.message}")
    return stop.outcome.exit_code
  }

  0
}
