// Pilots, and the cuts that --cut rehearses with them.
import random
import server/scenarios { CommandResult, run_command, write_file }
import ../installer
import ../main { with_tool }
import ../map_file
import ../samples { islands_text, twin_text }
import ../sketch { Sketch }
import ./expected { heading }

// Tries the cut at every round of the stream, and compares each answer with the model's.
fn expect_cut_whenever(text: Str, links: Str, pilots: Int, sample_size: Size, options: Str = "") {
  var rng = random.new(0)
  map = Sketch.of(map_file.parse(text))
  names = links.split(',').map(link => "{link}")
  var cut = installer.Rehearsal { pilots, sample: rng.bytes(sample_size), links: names, at: 1 }
  write_file("feed", cut.sample)
  command = "- --pilots {pilots} --sample feed {options}"
  output = run_command(command, input: text).stdout
  for at in 1..=installer.last_round(map, output, cut) {
    cut.at = at
    expect run_command("{command} --cut {links} --at {at}", input: text).stdout
      == "{output}\n{installer.rehearse(map, output, cut)}"
  }
}

test "pilots add two lines, and their share of each load" with scenarios {
  map = "source hub\nrate 1000\nreceiver skye\nlink a hub -> cape 1001\nlink b cape -> skye 2000\n"
  with_tool(() => {
    expect run_command("- --pilots 1000", input: map) == CommandResult {
      exit_code: 0,
      stdout: heading(
        "Rate 1000 from hub to 1 receiver, with 0 listed failures.",
        parts: 1,
        hops: "2 hops",
        frame: "1 pilot round and 1,000 feed rounds",
      ) + """
        Relay rules, the same in every case
          relay       load  lane  sends
          hub    1001/1001  a.1   = x1
          cape   1001/2000  b.1   = a.1

        Decoding at skye
          case 0
            x1 = b.1

        Sample of 65,536 bytes, pushed through each case
          case  dark lanes  receivers exact  failure
             0           0              1/1  no failure

        """,
    }

    expect run_command("- --pilots 1000000", input: map).stdout.contains(" 1001/2000 ")
    expect run_command("- --pilots 999", input: map).exit_code == 1
    expect run_command("- --pilots {each(0, 1_000_001)}", input: map).exit_code == 2
  })
}

test "a rehearsed cut ends the output, and changes nothing before it" with scenarios {
  tables = heading(
    "Rate 10 from hub to 2 receivers, with 2 listed failures.",
    parts: 1,
    hops: "2 hops",
    frame: "1 pilot round and 10 feed rounds",
  ) + """
    Relay rules, the same in every case
      relay   load  lane  sends
      hub    11/12  a.1   = x1
             11/12  b.1   = x1
      skye   11/11  c.1   = a.1 + 02*b.1

    Decoding at skye
      cases 0, 2
        x1 = a.1
      case 1
        x1 = b.1

    Decoding at lewis
      case 0
        x1 = f4*c.1
      case 1
        x1 = 8e*c.1
      case 2
        x1 = c.1

    Sample of 35 bytes, pushed through each case
      case  dark lanes  receivers exact  failure
         0           0              2/2  no failure
         1           1              2/2  fail a
         2           1              2/2  fail b

    """

  with_tool(() => {
    write_file("feed", samples.fox)
    command = "- --pilots 10 --sample feed"
    expect run_command(command, input: twin_text) == CommandResult { exit_code: 0, stdout: tables }
    expect run_command("{command} --cut a --at 15", input: twin_text) == CommandResult {
      exit_code: 0,
      stdout: tables + """

        Cut of a from round 15
          skye: 4/4 frames, ends on the table of case 1
          lewis: 3/4 frames, ends on the table of case 1

        """,
    }

    expect run_command("{command} --cut c,a --at 23", input: twin_text) == CommandResult {
      exit_code: 0,
      stdout: tables + """

        Cut of c a from round 23
          skye: 4/4 frames, ends on the table of case 1
          lewis: 1/4 frames, ends with no table

        """,
    }
  })
}

test "a cut that isn't a case may leave a receiver with no frames" with scenarios {
  map = "source hub\nrate 10\nreceiver skye lewis\nlink a hub -> skye 11\nlink b skye -> lewis 11\n"
  with_tool(() => {
    expect run_command("- --pilots 10 --cut b", input: map) == CommandResult {
      exit_code: 0,
      stdout: heading(
        "Rate 10 from hub to 2 receivers, with 0 listed failures.",
        parts: 1,
        hops: "2 hops",
        frame: "1 pilot round and 10 feed rounds",
      ) + """
        Relay rules, the same in every case
          relay   load  lane  sends
          hub    11/11  a.1   = x1
          skye   11/11  b.1   = a.1

        Decoding at skye
          case 0
            x1 = a.1

        Decoding at lewis
          case 0
            x1 = b.1

        Sample of 65,536 bytes, pushed through each case
          case  dark lanes  receivers exact  failure
             0           0              2/2  no failure

        Cut of b from round 1
          skye: 6554/6554 frames, ends on the table of case 0
          lewis: 0/6554 frames, ends with no table

        """,
    }
  })
}

test "a cut may fall between two pilots" with scenarios {
  map = "source hub\nrate 18\nreceiver skye\nlink a hub -> skye 10\nlink b hub -> skye 10\n"
  with_tool(() => {
    write_file("feed", samples.fox.repeat(3))
    expect run_command("- --pilots 9 --sample feed --cut a --at 22", input: map) == CommandResult {
      exit_code: 0,
      stdout: heading(
        "Rate 18 from hub to 1 receiver, with 0 listed failures.",
        parts: 2,
        hops: "1 hop",
        frame: "2 pilot rounds and 18 feed rounds",
      ) + """
        Relay rules, the same in every case
          relay   load  lane  sends
          hub    10/10  a.1   = x1
                 10/10  b.1   = x2

        Decoding at skye
          case 0
            x1 = a.1
            x2 = b.1

        Sample of 105 bytes, pushed through each case
          case  dark lanes  receivers exact  failure
             0           0              1/1  no failure

        Cut of a from round 22
          skye: 1/3 frames, ends with no table

        """,
    }
  })
}

test "a cut starts at round 1 by default, and its numbers have no commas" with scenarios {
  map = twin_text.replace("link c", "link -c")
  with_tool(() => {
    expect run_command("- --pilots 10 --cut -c", input: map).stdout.ends_with("""

      Cut of -c from round 1
        skye: 6554/6554 frames, ends on the table of case 0
        lewis: 0/6554 frames, ends with no table

      """)

    expect run_command("- --pilots 10 --cut b --at 72091", input: map).stdout.ends_with("""

      Cut of b from round 72091
        skye: 6554/6554 frames, ends on the table of case 0
        lewis: 6553/6554 frames, ends with no table

      """)
  })
}

test "frames and a rehearsed cut follow from the parts that are asked for" with scenarios {
  with_tool(() => {
    write_file("feed", samples.fox.repeat(4))
    command = "- --parts 2 --pilots 10 --sample feed --cut a --at 30"
    expect run_command(command, input: twin_text) == CommandResult {
      exit_code: 0,
      stdout: heading(
        "Rate 10 from hub to 2 receivers, with 2 listed failures.",
        parts: 2,
        hops: "2 hops",
        frame: "2 pilot rounds and 20 feed rounds",
      ) + """
        Relay rules, the same in every case
          relay   load  lane  sends
          hub    11/12  a.1   = x1
                        a.2   = x2
                 11/12  b.1   = x1
                        b.2   = x2
          skye   11/11  c.1   = a.1 + 02*b.1
                        c.2   = a.2 + 02*b.2

        Decoding at skye
          cases 0, 2
            x1 = a.1
            x2 = a.2
          case 1
            x1 = b.1
            x2 = b.2

        Decoding at lewis
          case 0
            x1 = f4*c.1
            x2 = f4*c.2
          case 1
            x1 = 8e*c.1
            x2 = 8e*c.2
          case 2
            x1 = c.1
            x2 = c.2

        Sample of 140 bytes, pushed through each case
          case  dark lanes  receivers exact  failure
             0           0              2/2  no failure
             1           2              2/2  fail a
             2           2              2/2  fail b

        Cut of a from round 30
          skye: 4/4 frames, ends on the table of case 1
          lewis: 3/4 frames, ends on the table of case 1

        """,
    }
  })
}

// The model also checks that each frame that's kept is exact, and that a case loses at most two.
test "a cut on a generated map goes as it does round by round" (seed: u32) with scenarios {
  var rng = random.new(seed)
  network = samples.random_network(seed, false)
  pilots = rng.between(1, 3)
  most = samples.least_capacity(network) * pilots / (pilots + 1)
  if most == 0 { return }
  map = Sketch { ..Sketch.of(network).renamed(edit rng), rate: rng.between(most.ceil_div(2), most) }
  with_tool(() => {
    text = map.write(edit rng)
    command =
      "- --pilots {pilots} --sample feed{if rng.chance(0.3) { " --listed-only" } else { "" }}"
    sample = rng.bytes(rng.between(1, 60))
    write_file("feed", sample)
    output = run_command(command, input: text).stdout

    names = map.links.map(link => link.name)
    any_links = rng.sample(names, rng.between(1, min(names.size, 4)))
    for links in [any_links, rng.choice(map.failures) else any_links] {
      var cut = installer.Rehearsal { pilots, sample, links, at: 1 }
      last = installer.last_round(map, output, cut)
      cut_command = "{command} --cut {links.join(",")} --at"
      expect run_command("{cut_command} {last + 1}", input: text).stderr.ends_with(" {last}\n")
      for at in [rng.between(1, last), rng.between(1, last), last] {
        cut.at = at
        expect run_command("{cut_command} {at}", input: text) == CommandResult {
          exit_code: 0,
          stdout: "{output}\n{installer.rehearse(map, output, cut)}",
        }
      }
    }
  })
}

test "a cut goes as it does round by round, whenever it comes" with scenarios {
  islands = islands_text.replace("rate 20", "rate 10")
  with_tool(() => {
    for links in ["north", "deep", "sound,minch", "north,middle"] {
      expect_cut_whenever(islands, links, pilots: 1, sample_size: 21)
    }

    expect_cut_whenever(twin_text, "a", pilots: 10, sample_size: 100, options: "--parts 3")
  })
}
