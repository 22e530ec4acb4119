// Text that the command prints in many tests. It's written out here, and not taken from
// src/report.stet, so that a slip there is noticed.

// All that comes before the relay rules. With pilots, `frame` says what a frame is made of.
pub fn heading(first_line: Str, parts: Int, hops: Str, frame: Str? = none) -> Text {
  split = if parts == 1 { "one part, x1" } else { "equal parts x1 to x{parts}" }
  var text = """
    {first_line}
    The stream goes in {split}. LINK.N is a lane of a link, the size of one part.
    Multipliers are hex bytes in GF(256) modulo 0x11d, + is XOR, and a failed link gives 0.
    A round takes at most {hops}.

    """

  if frame is some(rounds) {
    text.add("""
      A frame is {rounds}. Pilot K has 01 as xK, and 00 elsewhere.
      A receiver uses its first table that gives back the pilots on both sides of a frame.

      """)
  }

  text + "\n"
}
