// Mistakes on the command line, which exit with 2.
import server/scenarios { CommandResult, run_command, write_file }
import ../main { with_tool }
import ../samples { twin_text, uneven_text }

test "no option can be given twice, even with the same value, whatever the map" with scenarios {
  with_tool(() => {
    var repeats: List<(Text, Text)> = [
      ("--cut", "- --pilots 10 --cut a --cut b"),
      ("--cut", "- --pilots 10 --cut=a --at 2 --cut a"),
      ("--at", "- --pilots 10 --cut a --at 1 --at 2"),
      ("--pilots", "- --pilots 10 --pilots 20"),
      ("--max-parts", "- --max-parts 256 --max-parts=256"),
      ("--sample", "- --sample islands.map --sample butterfly.map"),
    ]

    // The rest come from --help, so that a new option is tried too.
    lines = run_command("--help").stdout.lines().map(line => "{line.trim()}")
    usages = lines.filter(line => line.starts_with("--")).map(line => "{line.cut_text("  ").0}")
    expect usages.has("--cut LINKS") and usages.has("--parts N") and usages.has("--listed-only")
    for usage in usages {
      (name, value) = usage.cut(' ')
      once = if value is none { "{name}" } else { "{name} 1" }
      repeats.push(("{name}", "- {once} {once}"))
      repeats.push(("{name}", "{once} - {once}"))
    }

    for (name, command) in repeats {
      stderr = "cablecut: {name} was given twice (see --help)\n"
      for map in [twin_text, "not a map"] {
        expect run_command(command, input: map) == CommandResult { exit_code: 2, stderr }
      }
    }
  })
}

test "a link or a file that's spelled like an option isn't a second use of it" with scenarios {
  name = each("--listed-only", "--cut", "--")
  with_tool(() => {
    write_file("--listed-only", twin_text.replace("link c", "link {name}"))
    command = "--pilots 10 --cut {name} --listed-only"
    expect run_command("{command} -- --listed-only").stdout.contains("Cut of {name} from")
    expect run_command("{command} --listed-only -- --listed-only").exit_code == 2
  })
}

test "a number of parts that's out of range, or over the limit, exits with 2" with scenarios {
  (options, message) = each(
    ("--parts 0", "--parts must be 1 to 256"),
    ("--parts 257", "--parts must be 1 to 256"),
    ("--parts 257 --max-parts 300", "--parts must be 1 to 256"),
    ("--parts 8 --max-parts 4", "--parts is more than --max-parts"),
    ("--max-parts 7 --parts 8", "--parts is more than --max-parts"),
  )

  with_tool(() => {
    for map in [uneven_text, "not a map"] {
      expect run_command("- {options}", input: map)
        == CommandResult { exit_code: 2, stderr: "cablecut: {message} (see --help)\n" }
    }

    expect run_command("- --parts 8 --max-parts 8", input: uneven_text).exit_code == 0
  })
}

test "a mistake in a cut exits with 2, before any refusal" with scenarios {
  (options, message) = each(
    ("--cut a", "--cut needs --pilots"),
    ("--pilots 10 --at 1", "--at needs --cut"),
    ("--pilots 10 --cut a --at 0", "--at"),
    ("--pilots 10 --cut a,deep", "--cut: deep isn't the name of a link"),
    ("--pilots 10 --cut a,b,a", "--cut: a is listed twice"),
    ("--pilots 10 --cut a,", "--cut: a link's name is empty"),
    ("--pilots 10 --cut=", "--cut: a link's name is empty"),
  )

  with_tool(() => {
    for map in [twin_text, twin_text.replace("rate 10", "rate 99")] {
      refused = run_command("- {options}", input: map)
      expect refused.exit_code == 2 and refused.stdout == "" and refused.stderr.contains(message)
    }
  })
}

test "a round after the closing pilots exits with 2, once there's a design" with scenarios {
  with_tool(() => {
    write_file("feed", samples.fox)
    command = "- --pilots 10 --sample feed --cut a --at"
    expect run_command("{command} 40", input: twin_text).exit_code == 0

    round = each(41, Int.max_value())
    expect run_command("{command} {round}", input: twin_text) == CommandResult {
      exit_code: 2,
      stderr: "cablecut: --at: round {round} is after the last round, which is 40\n",
    }

    expect run_command("{command} {round}", input: "{twin_text}fail c").exit_code == 1
  })
}
