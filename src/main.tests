// These tests run the real main on a simulated machine. Those here are of its input and output, and
// the rest are in command/, by topic.
import server/scenarios { CommandResult, run_command, start_command, write_file }
import ./command/expected { heading }
import ./samples { butterfly_text, islands_text }

// The links x and y lead on from the receiver, so no design needs them.
const spur_text = """
  source hub
  rate 10
  receiver skye
  link a hub -> skye 10
  link x skye -> cape 10
  link y cape -> rock 10

  """

pub fn with_tool(scene: fn()) {
  scenarios.run(main, autostart: false, () => {
    write_file("butterfly.map", butterfly_text)
    write_file("islands.map", islands_text)
    scene()
  })
}

test "a map comes from a file or from standard input" with scenarios {
  with_tool(() => {
    from_file = run_command("islands.map")
    expect from_file.stdout.starts_with("Rate 20 from mainland to 2 receivers, with 5 listed")
    expect run_command("-", input: islands_text) == from_file
  })
}

test "a map may come in any order, with comments, tabs, CR LF and accents" with scenarios {
  map = "# Either cable may be cut.\r\nfail east\r\nfail west  # the older one\r\n\r\n"
    + "link east\thub -> Tórshavn 10\r\nlink west\thub -> Tórshavn 15\r\n"
    + "receiver Tórshavn\r\nrate 10\r\nsource hub"

  with_tool(() => {
    write_file("faroes.map", map)
    expect run_command("faroes.map") == CommandResult {
      exit_code: 0,
      stdout: heading(
        "Rate 10 from hub to 1 receiver, with 2 listed failures.",
        parts: 1,
        hops: "1 hop",
      ) + """
        Relay rules, the same in every case
          relay   load  lane    sends
          hub    10/10  east.1  = x1
                 10/15  west.1  = x1

        Decoding at Tórshavn
          cases 0, 2
            x1 = east.1
          case 1
            x1 = west.1

        Sample of 65,536 bytes, pushed through each case
          case  dark lanes  receivers exact  failure
             0           0              1/1  no failure
             1           1              1/1  fail east
             2           1              1/1  fail west

        """,
    }
  })
}

test "a map that's missing or has a mistake exits with 2" with scenarios {
  with_tool(() => {
    expect run_command("x")
      == CommandResult { exit_code: 2, stderr: "cablecut: \"x\": no such file or folder\n" }

    write_file("bad.map", "rate 1\nrate 2\n")
    expect run_command("bad.map")
      == CommandResult { exit_code: 2, stderr: "cablecut: bad.map:2: there's already a rate\n" }
    expect run_command("-")
      == CommandResult { exit_code: 2, stderr: "cablecut: -: the map has no source\n" }
  })
}

test "a name that's unknown, or only looks like another, is shown with its line" with scenarios {
  start = "source hub\nrate 10\nreceiver skye\n"
  with_tool(() => {
    write_file("bad.map", "{start}\nfail a deep\nlink a hub -> skye 10\n")
    expect run_command("bad.map") == CommandResult {
      exit_code: 2,
      stderr: "cablecut: bad.map:5: deep isn't the name of a link\n",
    }

    links = "link out hub -> reef 10\nlink back reef\u{a0} -> skye 10\n"
    expect run_command("-", input: start + links) == CommandResult {
      exit_code: 2,
      stderr: "cablecut: -:5: reef\u{a0} looks like a name on line 4, but its characters differ\n",
    }
  })
}

test "a sample is pushed through each case" with scenarios {
  with_tool(() => {
    write_file("feed", "live from the harbour")
    expect run_command("islands.map --sample feed").stdout.ends_with("""
      Sample of 21 bytes, pushed through each case
        case  dark lanes  receivers exact  failure
           0           0              2/2  no failure
           1           1              2/2  fail north
           2           1              2/2  fail middle
           3           1              2/2  fail south
           4           1              2/2  fail deep
           5           2              2/2  fail sound minch
           6           1              2/2  fail sound
           7           1              2/2  fail minch

      """)

    expect run_command("butterfly.map").stdout.contains("Sample of 65,536 bytes")
    expect run_command("butterfly.map --sample x")
      == CommandResult { exit_code: 2, stderr: "cablecut: \"x\": no such file or folder\n" }
  })
}

test "an empty sample exits with 2" with scenarios {
  with_tool(() => {
    write_file("none.bin", "")
    expect run_command("- --sample none.bin", input: spur_text)
      == CommandResult { exit_code: 2, stderr: "cablecut: none.bin: the sample is empty\n" }
  })
}

test "one partial failure, one hop and one byte are each in the singular" with scenarios {
  with_tool(() => {
    write_file("one.bin", "k")
    expect run_command("- --sample one.bin", input: "{spur_text}fail x y\nfail y")
      == CommandResult {
        exit_code: 0,
        stdout: heading(
          "Rate 10 from hub to 1 receiver, with 2 listed failures and 1 partial failure.",
          parts: 1,
          hops: "1 hop",
        ) + """
          Relay rules, the same in every case
            relay   load  lane  sends
            hub    10/10  a.1   = x1

          Decoding at skye
            cases 0-3
              x1 = a.1

          Sample of 1 byte, pushed through each case
            case  dark lanes  receivers exact  failure
               0           0              1/1  no failure
               1           0              1/1  fail x y
               2           0              1/1  fail y
               3           0              1/1  fail x

          """,
      }
  })
}

test "a reader that goes away ends the tool with 141" with scenarios {
  with_tool(() => {
    process = start_command("butterfly.map")
    process.close_output()
    expect process.wait_for_exit(1m) == 141
  })
}
