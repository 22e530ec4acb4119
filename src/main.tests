// These tests run the real main on a simulated machine.
import server/scenarios { CommandResult, run_command, start_command, write_file }

const butterfly: Str = embed "../maps/butterfly.map"
const islands: Str = embed "../maps/islands.map"

fn with_tool(scene: fn()) {
  files = [("butterfly.map", butterfly), ("islands.map", islands)]
  scenarios.run(main, autostart: false, files: files.map(x => (x.0, x.1.bytes)), scene)
}

test "a map comes from a file or from standard input" with scenarios {
  with_tool(() => {
    from_file = run_command("islands.map")
    expect from_file.stdout.starts_with("Rate 20 from mainland to 2 receivers, with 5 listed")
    expect run_command("-", input: islands) == from_file
  })
}

test "a map that's missing or has a mistake exits with 2" with scenarios {
  with_tool(() => {
    expect run_command("x")
      == CommandResult { exit_code: 2, stderr: "cablecut: \"x\": no such file or folder\n" }

    write_file("bad.map", "rate 1\nrate 2\n")
    expect run_command("bad.map")
      == CommandResult { exit_code: 2, stderr: "cablecut: bad.map:2: there's already a rate\n" }
    expect run_command("-")
      == CommandResult { exit_code: 2, stderr: "cablecut: -: the map has no source\n" }
  })
}

test "a reader that goes away ends the tool with 141" with scenarios {
  with_tool(() => {
    process = start_command("butterfly.map")
    process.close_output()
    expect process.wait_for_exit(1m) == 141
  })
}
