import random
import ./samples { triple_design }

// Five frames of 2 pilot rounds and 4 feed rounds start at 1, 7, 13, 19 and 25. The last has just
// one feed round, so the closing pilots are rounds 28 and 29.
fn received(failed: List<Size>, at: Int) -> (Size, Size?) {
  var rng = random.new(0)
  frames = Frames { parts: 2, spacing: 2, size: 33 }
  [reception] = run(
    triple_design(),
    frames,
    Cut { case: network.Case { failed }, at },
    rng.bytes(33),
  )[..] else panic("there's one receiver")
  (reception.kept, reception.last_table)
}

test received {
  [0], 1     => (5, 1)
  [0], 16    => (5, 1)
  [1], 29    => (5, 2)
  [0], 29    => (5, 0)
  [2], 16    => (5, 0)
  [0, 1], 1  => (0, none)
  [0, 1], 13 => (1, none)
  [0, 1], 15 => (2, none)
  [0, 1], 27 => (4, none)
  [1, 2], 14 => (1, none)
  [1, 2], 29 => (4, none)
}

// Link 0 carries just x1, which is 00 in the second pilot whether it's cut or not.
expect received([0, 1], 14) == (2, none) and received([0, 1], 29) == (5, 2)
