// A number of parts that's fixed by --parts.
import random
import server/scenarios { CommandResult, run_command }
import ../installer
import ../main { with_tool }
import ../network { Network }
import ../samples { uneven_text }
import ../sketch { Sketch }
import ./expected { heading }

test "the stream goes in the parts that are asked for, though fewer would do" with scenarios {
  map = "source hub\nrate 10\nreceiver skye\nlink a hub -> cape 10\nlink b cape -> skye 25\n"
  with_tool(() => {
    expect run_command("- --parts 4", input: map) == CommandResult {
      exit_code: 0,
      stdout: heading(
        "Rate 10 from hub to 1 receiver, with 0 listed failures.",
        parts: 4,
        hops: "2 hops",
      ) + """
        Relay rules, the same in every case
          relay   load  lane  sends
          hub    10/10  a.1   = x1
                        a.2   = x2
                        a.3   = x3
                        a.4   = x4
          cape   10/25  b.1   = a.1
                        b.2   = a.2
                        b.3   = a.3
                        b.4   = a.4

        Decoding at skye
          case 0
            x1 = b.1
            x2 = b.2
            x3 = b.3
            x4 = b.4

        Sample of 65,536 bytes, pushed through each case
          case  dark lanes  receivers exact  failure
             0           0              1/1  no failure

        """,
    }
  })
}

test "each link has as many whole lanes as fit on it" with scenarios {
  with_tool(() => {
    expect run_command("- --parts 8", input: uneven_text) == CommandResult {
      exit_code: 0,
      stdout: heading(
        "Rate 10 from hub to 1 receiver, with 0 listed failures.",
        parts: 8,
        hops: "1 hop",
      ) + """
        Relay rules, the same in every case
          relay  load  lane  sends
          hub     7/7  a.1   = x1
                       a.2   = x2
                       a.3   = x3
                       a.4   = x4
                       a.5   = x5
                  4/4  b.1   = x6
                       b.2   = x7
                       b.3   = x8

        Decoding at skye
          case 0
            x1 = a.1
            x2 = a.2
            x3 = a.3
            x4 = a.4
            x5 = a.5
            x6 = b.1
            x7 = b.2
            x8 = b.3

        Sample of 65,536 bytes, pushed through each case
          case  dark lanes  receivers exact  failure
             0           0              1/1  no failure

        """,
    }
  })
}

test "asking for the fewest parts gives the usual tables" with scenarios {
  map = """
    source mainland
    rate 20
    receiver skye
    link north mainland -> skye 10
    link south mainland -> skye 10
    link out mainland -> reef 10
    link back reef -> skye 10
    fail north
    fail south
    fail out back
    """

  with_tool(() => {
    expect run_command("- --parts 2", input: map) == CommandResult {
      exit_code: 0,
      stdout: heading(
        "Rate 20 from mainland to 1 receiver, with 3 listed failures and 2 partial failures.",
        parts: 2,
        hops: "2 hops",
      ) + """
        Relay rules, the same in every case
          relay      load  lane     sends
          mainland  10/10  north.1  = x1
                    10/10  south.1  = x1 + x2
                    10/10  out.1    = x2
          reef      10/10  back.1   = out.1

        Decoding at skye
          cases 0, 3-5
            x1 = north.1
            x2 = north.1 + south.1
          case 1
            x1 = south.1 + back.1
            x2 = back.1
          case 2
            x1 = north.1
            x2 = back.1

        Sample of 65,536 bytes, pushed through each case
          case  dark lanes  receivers exact  failure
             0           0              1/1  no failure
             1           1              1/1  fail north
             2           1              1/1  fail south
             3           2              1/1  fail out back
             4           1              1/1  fail out
             5           1              1/1  fail back

        """,
    }
  })
}

test "too few whole lanes exits with 3, and names the links without blaming capacity"
    with scenarios {
  with_tool(() => {
    expect run_command("- --parts 2", input: uneven_text) == CommandResult {
      exit_code: 3,
      stderr: """
        cablecut: no design found: the capacity is there, but too few whole lanes fit for 2 parts
          skye, no failure: 1 lane, through a (7), b (4)
          Another number of parts, or a lower rate, may help.

        """,
    }

    expect run_command("- --parts 1", input: "{uneven_text}link c hub -> skye 10\nfail c").stderr
      .contains(" for 1 part\n  skye, fail c: 0 lanes, through a (7), b (4)\n")
  })
}

test "a generated map goes in just the parts that are asked for, if it has the lanes" (seed: u32)
    with scenarios {
  var rng = random.new(seed)
  drawn = samples.random_network_and_pilots(seed, false)
  most = max(samples.least_capacity(drawn), 1)
  network = Network { ..drawn, rate: rng.between(most.ceil_div(2), most) }
  map = Sketch.of(network).renamed(edit rng)
  (parts, listed_only) = (rng.between(1, 6), rng.chance(0.3))
  var others = if listed_only { " --listed-only" } else { "" }
  if network.pilots is some(n) { others.add(" --pilots {n}") }

  with_tool(() => {
    text = map.write(edit rng)
    answer = run_command("- --parts {parts}{others}", input: text)
    if not samples.has_capacity(network) {
      usual = run_command("-{others}", input: text)
      var lines = usual.stderr.lines().filter(line => not line.starts_with("  Rate ")).join("\n")
      rate = samples.plain_offer_in_fixed_parts(network, parts)
      if network.pilots is not none and rate > 0 {
        lines.add("\n  Rate {rate} is the highest that fits in {parts.with_noun("part", "parts")}.")
      }

      expect answer == CommandResult { exit_code: 1, stderr: "{lines}\n" }
    } else if not samples.has_lanes(network, parts) {
      expect answer.exit_code == 3 and answer.stdout == ""
      expect answer.stderr.contains("the capacity is there, but too few whole lanes fit")
    } else {
      expect answer.exit_code == 0 and installer.parts_of(answer.stdout) == parts
      installer.expect_tables_work(map, answer.stdout, edit rng, listed_only, network.pilots)
    }
  })
}
