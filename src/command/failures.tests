// Partial failures, --listed-only, and the limit on the links of one failure.
import random
import server/scenarios { CommandResult, run_command }
import ../installer
import ../main { with_tool }
import ../map_file
import ../sketch { Sketch }
import ./expected { heading }

const ten_links = "s1 s2 s3 s4 s5 s6 s7 s8 s9 s10"

// Only the link a is needed, and s1 to s11 lead on from the receiver.
fn wide_map(failures: Str) -> Text {
  var text = "source hub\nrate 10\nreceiver skye\nlink a hub -> skye 10\n"
  for link in 1..=11 { text.add("link s{link} skye -> cape 10\n") }
  text + failures
}

// If b and c carry the same bytes, a plain sum of them on d is always zero.
test "the stream survives when just one cable of a trench is cut" (seed: u32) with scenarios {
  map = """
    source hub
    rate 10
    receiver skye
    link a hub -> skye 10
    link b hub -> cape 10
    link c hub -> cape 10
    link d cape -> skye 10
    fail a b
    fail a c
    """

  with_tool(() => {
    var rng = random.new(seed)
    output = run_command("-", input: map).stdout
    expect output.ends_with("""
           0           0              1/1  no failure
           1           2              1/1  fail a b
           2           2              1/1  fail a c
           3           1              1/1  fail a
           4           1              1/1  fail b
           5           1              1/1  fail c

      """)

    expect output.lines()[0].ends_with("with 2 listed failures and 3 partial failures.")
    expect output.lines()[3] == "A round takes at most 2 hops."
    installer.expect_tables_work(Sketch.of(map_file.parse(map)), output, edit rng)
  })
}

test "partial failures follow the listed ones, unless they're left out" with scenarios {
  map = """
    source hub
    rate 10
    receiver skye
    link out hub -> reef 10
    link back reef -> skye 10
    link x skye -> cape 10
    link y cape -> rock 10
    link z rock -> buoy 10
    fail z x y
    fail y x
    fail x
    """

  listed = heading(
    "Rate 10 from hub to 1 receiver, with 3 listed failures.",
    parts: 1,
    hops: "2 hops",
  ) + """
    Relay rules, the same in every case
      relay   load  lane    sends
      hub    10/10  out.1   = x1
      reef   10/10  back.1  = out.1

    Decoding at skye
      cases 0-3
        x1 = back.1

    Sample of 65,536 bytes, pushed through each case
      case  dark lanes  receivers exact  failure
         0           0              1/1  no failure
         1           0              1/1  fail z x y
         2           0              1/1  fail y x
         3           0              1/1  fail x

    """

  all = listed.replace("failures.", "failures and 4 partial failures.").replace("0-3", "0-7") + """
         4           0              1/1  fail z
         5           0              1/1  fail y
         6           0              1/1  fail z x
         7           0              1/1  fail z y

    """

  with_tool(() => {
    expect run_command("-", input: map) == CommandResult { exit_code: 0, stdout: all }
    expect run_command("- --listed-only", input: map)
      == CommandResult { exit_code: 0, stdout: listed }
  })
}

test "a failure of more than 10 links exits with 3, and the first one is shown" with scenarios {
  with_tool(() => {
    map = wide_map("fail {ten_links}\nfail {ten_links} s11\nfail s11 {ten_links}")
    expect run_command("-", input: map) == CommandResult {
      exit_code: 3,
      stderr: """
        cablecut: no design found: the capacity is there, but a failure has more than 10 links
          fail s1 s2 s3 s4 s5 s6 s7 s8 s9 s10 s11
          --listed-only lifts the limit, but only whole failures are then sure to be survived.

        """,
    }

    expect run_command("-", input: wide_map("fail {ten_links}")).stdout
      .contains("with 1 listed failure and 1,022 partial failures.\n")
  })
}

test "the limit on a failure's links is lifted with the partial failures" with scenarios {
  with_tool(() => {
    expect run_command("- --listed-only", input: wide_map("fail {ten_links} s11"))
      == CommandResult {
        exit_code: 0,
        stdout: heading(
          "Rate 10 from hub to 1 receiver, with 1 listed failure.",
          parts: 1,
          hops: "1 hop",
        ) + """
          Relay rules, the same in every case
            relay   load  lane  sends
            hub    10/10  a.1   = x1

          Decoding at skye
            cases 0-1
              x1 = a.1

          Sample of 65,536 bytes, pushed through each case
            case  dark lanes  receivers exact  failure
               0           0              1/1  no failure
               1           0              1/1  fail s1 s2 s3 s4 s5 s6 s7 s8 s9 s10 s11

          """,
      }
  })
}

test "a refusal for capacity comes before that limit, and lists no partial failure" with scenarios {
  with_tool(() => {
    links = each("a s1", "a {ten_links} s11")
    expect run_command("-", input: wide_map("fail {links}")) == CommandResult {
      exit_code: 1,
      stderr: """
        cablecut: refused: the links can't carry rate 10
          skye, fail {links}: no path leads to it

        """,
    }
  })
}
