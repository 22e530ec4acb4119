import ./samples { triple_design }

// The pilots of rounds 11 and 12, for a design whose tables use the links 0 and 1, then 1 and 3,
// and then 0 and 3.
fn sent(failed: List<Size>, at: Round) -> Pilots {
  send(triple_design(), Cut { case: Case { failed }, at }, 11)
}

test "a pilot has 01 as its own part, and a cut link delivers zeros from its round on" {
  expect sent([2], 13) == [[1, 0, 1, 0, 1, 1], [0, 1, 0, 1, 2, 2]]
  expect sent([2], 12) == [[1, 0, 1, 0, 1, 1], [0, 1, 0, 1, 0, 0]]
  expect sent([2], 11) == [[1, 0, 1, 0, 0, 0], [0, 1, 0, 1, 0, 0]]
}

fn chosen(before: List<Size>, after: List<Size>) -> Size? {
  choose(triple_design().decoders[0], sent(before, 1), sent(after, 1))
}

test chosen {
  [], []     => 0
  [], [0]    => 1
  [1], []    => 2
  [3], [3]   => 0
  [0], [1]   => none
  [], [0, 1] => none
}
