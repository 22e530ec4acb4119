// One-way rings, on which a mixture could feed into itself.
import server/scenarios { CommandResult, run_command }
import ../main { with_tool }
import ../rings { Ring }
import ../samples { ring_text }
import ./expected { heading }

const dead_end = "link spur s0 -> rock 7\n"
const chord_and_spur_tables: Str = embed "golden/chord-and-spur.txt"

fn loop_refusal(lap: Str) -> CommandResult {
  CommandResult {
    exit_code: 3,
    stderr: """
      cablecut: no design found: the capacity is there, but a mixture would feed into itself
        around the loop {lap}
        More capacity on those links, or fewer failures, may remove the loop.

      """,
  }
}

// The refusal that names the whole of this ring.
fn ring_refusal(ring: Ring) -> CommandResult {
  loop_refusal(List.filled_by(ring.sites, site => "{ring.name}-{site}").join(" -> "))
}

test "a loop that can't be avoided exits with 3, and names its links" with scenarios {
  with_tool(() => {
    expect run_command("-", input: ring_text) == loop_refusal("ab -> bc -> cd -> da")
  })
}

test "of two rings, the full one is named, whichever is written first" with scenarios {
  roomy = Ring { name: "n", sites: 4, rate: 10, capacities: [15] }
  full = Ring { name: "s", sites: 4, rate: 10, capacities: [10] }
  upgraded = Ring { ..full, capacities: [11] }
  with_tool(() => {
    expect run_command("-", input: rings.text_of([roomy, full])) == ring_refusal(full)
    expect run_command("-", input: rings.text_of([full, roomy])) == ring_refusal(full)
    expect run_command("-", input: rings.text_of([roomy, upgraded])).exit_code == 0
  })
}

test "a full ring is named, with a link that leads nowhere or in many parts" with scenarios {
  long = Ring { sites: 60, rate: 10, capacities: [10] }
  shorter = Ring { ..long, sites: 30 }
  with_tool(() => {
    expect run_command(each("-", "- --max-parts 10000"), input: long.text() + dead_end)
      == ring_refusal(long)
    expect run_command("- --parts 256", input: shorter.text()) == ring_refusal(shorter)
  })
}

test "a ring with room is served in halves, with a link that leads nowhere" with scenarios {
  ring = Ring { sites: 4, rate: 10, capacities: [15] }
  with_tool(() => {
    expect run_command("-", input: ring.text() + dead_end) == CommandResult {
      exit_code: 0,
      stdout: heading(
        "Rate 10 from hub to 4 receivers, with 2 listed failures.",
        parts: 2,
        hops: "10 hops",
      ) + """
        Relay rules, the same in every case
          relay   load  lane      sends
          hub    10/10  s-near.1  = x1
                        s-near.2  = x2
                 10/10  s-far.1   = x1
                        s-far.2   = x2
          s2     15/15  s-2.1     = s-far.1
                        s-2.2     = s-far.2 + s-1.1
                        s-2.3     = s-1.2
          s3     10/15  s-3.1     = s-2.1
                        s-3.2     = s-2.2
          s0     10/15  s-0.1     = s-near.1 + 02*s-3.1
                        s-0.2     = s-near.2 + 02*s-3.2
          s1     10/15  s-1.1     = s-0.1
                        s-1.2     = s-0.2

        Decoding at s0
          cases 0, 2
            x1 = s-near.1
            x2 = s-near.2
          case 1
            x1 = s-3.1
            x2 = 02*s-3.1 + s-3.2

        Decoding at s1
          case 0
            x1 = f4*s-0.1
            x2 = f5*s-0.1 + f4*s-0.2
          case 1
            x1 = 8e*s-0.1
            x2 = s-0.1 + 8e*s-0.2
          case 2
            x1 = s-0.1
            x2 = 02*s-0.1 + s-0.2

        Decoding at s2
          cases 0-1
            x1 = s-far.1
            x2 = s-far.2
          case 2
            x1 = s-1.1
            x2 = 02*s-1.1 + s-1.2

        Decoding at s3
          case 0
            x1 = s-2.1
            x2 = 03*s-2.1 + s-2.2
          case 1
            x1 = s-2.1
            x2 = 02*s-2.1 + s-2.2
          case 2
            x1 = s-2.2
            x2 = 02*s-2.2 + s-2.3

        Sample of 65,536 bytes, pushed through each case
          case  dark lanes  receivers exact  failure
             0           0              4/4  no failure
             1           2              4/4  fail s-near
             2           2              4/4  fail s-far

        """,
    }
  })
}

// Only the spur has capacity that whole lanes leave unused, and that's what gets four parts tried.
// It has three uneven ways in, so it isn't a Ring.
test "a link that leads nowhere can be why a design is found" with scenarios {
  map = """
    source hub
    rate 20
    receiver s1 s3 s6 s0 s7 s2 s5
    link in6 hub -> s6 10
    link in3 hub -> s3 20
    link in1 hub -> s1 20
    link l0 s0 -> s1 20
    link l1 s1 -> s2 20
    link l2 s2 -> s3 20
    link l3 s3 -> s4 20
    link l4 s4 -> s5 20
    link l5 s5 -> s6 20
    link l6 s6 -> s7 20
    link l7 s7 -> s0 20
    link chord s1 -> s6 10
    link spur s0 -> rock 7
    fail in6
    fail in3 chord
    fail in1
    """

  with_tool(() => {
    expect run_command("-", input: map)
      == CommandResult { exit_code: 0, stdout: chord_and_spur_tables }
  })
}

// Left to itself, the program serves this ring in halves.
test "a stream isn't split further for a loop, if its parts are fixed" with scenarios {
  ring = Ring { sites: 4, rate: 2, capacities: [3] }
  with_tool(() => {
    expect run_command("- --parts 1", input: ring.text()) == ring_refusal(ring)
    expect run_command("- --parts 2", input: ring.text()) == run_command("-", input: ring.text())
  })
}
