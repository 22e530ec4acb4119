// A rate that's too high for the links, and the one that's offered in its place.
import random
import server/scenarios { CommandResult, run_command }
import ../installer
import ../main { with_tool }
import ../samples { butterfly_text, islands_text }
import ../sketch { Sketch }

const trunk_text =
  "source hub\nrate 800\nreceiver skye\nlink a hub -> skye 155\nlink b hub -> skye 622\n"

// Checks a line such as "skye, fail north: at most 10, through middle (4), south (6)".
fn expect_bottleneck(map: Sketch, line: Str) {
  (who, some(reason)) = line.trim().cut_text(": ") else panic("{line}")
  (receiver, some(case)) = who.cut_text(", ") else panic("{line}")
  failed = installer.failed_links(case.words().list())
  expect map.receivers.has(receiver) and (failed.is_empty() or map.failures.has(failed))

  var named = List<sketch.Link>()
  if reason != "no path leads to it" {
    (limit, some(links)) = reason.cut_text(", through ") else panic("{line}")
    for shown in links.split_text(", ") {
      link = map.links.first_where(link => shown == "{link.name} ({link.capacity})")
      named.push(link else panic("{line}"))
    }

    total = named.sum(link => link.capacity)
    expect limit == "at most {total}" and total < map.rate
  }

  expect not map.reaches(receiver, failed + named.map(link => link.name))
}

// The rate that a refusal offers, whatever its reason.
fn offered_rate(refusal: Str) -> Int? {
  line = try refusal.lines().first_where(line => line.starts_with("  Rate "))
  (try line.words().get(1)).to_int()
}

test "a demand beyond capacity exits with 1, and names the bottleneck links" with scenarios {
  with_tool(() => {
    expect run_command("-", input: "{islands_text}fail north south\nfail sound reef-s deep")
      == CommandResult {
        exit_code: 1,
        stderr: """
          cablecut: refused: the links can't carry rate 20
            skye, fail north south: at most 10, through middle (10)
            skye, fail sound reef-s deep: no path leads to it
            lewis, fail north south: at most 10, through middle (10)

          """,
      }

    expect run_command("-", input: butterfly_text.replace("rate 2", "rate 3")).stderr
      .contains("west, no failure: at most 2, through hub-north (1), hub-south (1)\n")
  })
}

test "a demand beyond capacity is refused as usual, whatever the parts" with scenarios {
  map = """
    source hub
    rate 20
    receiver skye
    link north hub -> skye 10
    link south hub -> skye 10
    link west hub -> skye 5
    fail north
    """

  with_tool(() => {
    expect run_command("- --parts {each(1, 4, 256)}", input: map) == CommandResult {
      exit_code: 1,
      stderr: """
        cablecut: refused: the links can't carry rate 20
          skye, fail north: at most 15, through south (10), west (5)

        """,
    }
  })
}

test "a generated map is served at its highest rate, and refused at one more" (seed: u32)
    with scenarios {
  var rng = random.new(seed)
  network = samples.random_network(seed, false)
  map = Sketch.of(network).renamed(edit rng)
  rate = samples.least_capacity(network)
  with_tool(() => {
    if rate > 0 {
      full = Sketch { ..map, rate }
      accepted = run_command("-", input: full.write(edit rng))
      expect accepted.exit_code == 0 and accepted.stderr == ""
      installer.expect_tables_work(full, accepted.stdout, edit rng)

      listed = run_command("- --listed-only", input: full.write(edit rng))
      expect listed.exit_code == 0 and listed.stderr == ""
      installer.expect_tables_work(full, listed.stdout, edit rng, listed_only: true)
    }

    over = Sketch { ..map, rate: rate + 1 }
    refused = run_command("-", input: over.write(edit rng))
    expect refused.exit_code == 1 and refused.stdout == ""
    lines = refused.stderr.lines()
    expect lines.size > 1 and lines[0] == "cablecut: refused: the links can't carry rate {rate + 1}"
    for line in lines[1..] { expect_bottleneck(over, line) }
  })
}

test "a refusal with pilots offers a rate that also fits the cases it doesn't list" with scenarios {
  map = """
    source mainland
    rate 25
    receiver skye
    link north mainland -> skye 10
    link south mainland -> skye 10
    link west mainland -> skye 5
    fail north
    """

  with_tool(() => {
    expect run_command("- --pilots 100", input: map) == CommandResult {
      exit_code: 1,
      stderr: """
        cablecut: refused: the links can't carry rate 25 with its pilots
          skye, no failure: at most 25, through north (10), south (10), west (5)
          Rate 14 is the highest that fits.

        """,
    }
  })
}

test "no rate is offered if the pilots leave none" with scenarios {
  map = "source a\nrate 1\nreceiver b\nlink one a -> b 1\n"
  with_tool(() => {
    expect run_command("- --pilots 5", input: map) == CommandResult {
      exit_code: 1,
      stderr: """
        cablecut: refused: the links can't carry rate 1 with its pilots
          b, no failure: at most 1, through one (1)

        """,
    }

    expect run_command("- --pilots 5 --max-parts 1", input: "{map}link two a -> b 1")
      == CommandResult {
        exit_code: 3,
        stderr: """
          cablecut: no design found: the capacity is there, but the stream would need more than 1 part
            --max-parts raises the limit, but the tables, the memory and the time grow steeply.

          """,
      }
  })
}

test "with pilots, a generated map is served at the rate that's offered, and no higher" (seed: u32)
    with scenarios {
  var rng = random.new(seed)
  network = samples.random_network(seed, false)
  map = Sketch.of(network).renamed(edit rng)
  n = samples.random_spacing(edit rng)
  rate = samples.least_capacity(network) * n / (n + 1)
  with_tool(() => {
    if rate > 0 {
      full = Sketch { ..map, rate }
      listed_only = rng.chance(0.3)
      command = if listed_only { "- --pilots {n} --listed-only" } else { "- --pilots {n}" }
      accepted = run_command(command, input: full.write(edit rng))
      expect accepted.exit_code == 0 and accepted.stderr == ""
      installer.expect_tables_work(full, accepted.stdout, edit rng, listed_only, pilots: n)
    }

    over = Sketch { ..map, rate: rate + each(1, 50) }
    refused = run_command("- --pilots {n}", input: over.write(edit rng))
    expect refused.exit_code == 1 and refused.stdout == ""

    var lines = refused.stderr.lines()
    expect lines[0] == "cablecut: refused: the links can't carry rate {over.rate} with its pilots"
    if rate > 0 {
      expect lines.pop() == "  Rate {rate} is the highest that fits."
    }

    expect lines.size > 1
    with_pilots = Sketch { ..over, rate: (over.rate * (n + 1)).ceil_div(n) }
    for line in lines[1..] { expect_bottleneck(with_pilots, line) }
  })
}

test "the rate that's offered fits in the parts that are asked for" with scenarios {
  with_tool(() => {
    command = "- --pilots 120 --parts 4"
    expect run_command(command, input: trunk_text) == CommandResult {
      exit_code: 1,
      stderr: """
        cablecut: refused: the links can't carry rate 800 with its pilots
          skye, no failure: at most 777, through a (155), b (622)
          Rate 616 is the highest that fits in 4 parts.

        """,
    }

    expect run_command(command, input: trunk_text.replace("800", "616")).exit_code == 0
    expect run_command(command, input: trunk_text.replace("800", "617")).exit_code == 3
  })
}

test "the rate that's offered for one part fits every case" with scenarios {
  map = """
    source hub
    rate 30
    receiver skye lewis
    link a hub -> skye 12
    link b hub -> skye 9
    link c hub -> skye 9
    link d skye -> lewis 40
    fail a
    fail b
    """

  with_tool(() => {
    refused = run_command("- --pilots 10 --parts 1", input: map)
    expect refused.exit_code == 1
    expect refused.stderr.ends_with("\n  Rate 8 is the highest that fits in 1 part.\n")
  })
}

test "no rate is offered if none fits in the parts that are asked for" with scenarios {
  map = trunk_text.replace("155", "1").replace("622", "1")
  with_tool(() => {
    expect run_command("- --pilots 5", input: map).stderr.contains("Rate 1 is the highest")
    expect run_command("- --pilots 5 --parts 1", input: map) == CommandResult {
      exit_code: 1,
      stderr: """
        cablecut: refused: the links can't carry rate 800 with its pilots
          skye, no failure: at most 2, through a (1), b (1)

        """,
    }
  })
}

test "a stream that needs too many parts exits with 3, and a rate is offered" with scenarios {
  with_tool(() => {
    map = "source a\nrate 21\nreceiver b\nlink one a -> b 10\nlink two a -> b 11"
    expect run_command("- --max-parts 20", input: map) == CommandResult {
      exit_code: 3,
      stderr: """
        cablecut: no design found: the capacity is there, but the stream would need more than 20 parts
          Rate 20 is the highest that doesn't.
          --max-parts raises the limit, but the tables, the memory and the time grow steeply.

        """,
    }

    expect run_command("- --max-parts 21", input: map).stdout.contains("parts x1 to x21.")
    expect run_command("- --max-parts 0", input: map).exit_code == 2
  })
}

test "the limit is 256 parts by default" with scenarios {
  with_tool(() => {
    expect run_command("-", input: trunk_text.replace("800", "777")) == CommandResult {
      exit_code: 3,
      stderr: """
        cablecut: no design found: the capacity is there, but the stream would need more than 256 parts
          Rate 776 is the highest that doesn't.
          --max-parts raises the limit, but the tables, the memory and the time grow steeply.

        """,
    }
  })
}

test "a rate that's offered isn't refused for capacity or lanes, with the same options" (seed: u32)
    with scenarios {
  var rng = random.new(seed)
  network = samples.random_network(seed, false)
  map = Sketch {
    ..Sketch.of(network),
    rate: max(samples.least_capacity(network), 1) + rng.below(3),
  }

  pilots = each("", " --pilots {samples.random_spacing(edit rng)}")
  parts = each("", " --parts {rng.between(1, 6)}", " --max-parts {rng.between(1, 3)}")
  with_tool(() => {
    command = "-{pilots}{parts}"
    rate = offered_rate(run_command(command, input: map.write(edit rng)).stderr) else return
    again = run_command(command, input: Sketch { ..map, rate }.write(edit rng))
    expect again.exit_code == 0 or again.stderr.contains("the stream would need more than")
  })
}
