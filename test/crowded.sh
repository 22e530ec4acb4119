#!/bin/sh
# Takes the built program, $PROGRAM, from a map to the refusal for running out of byte values.
# That needs thousands of cases, which is too slow for the unoptimized tests.
set -e
. "$(dirname "$0")/helpers.sh"

# Prints a map of $1 parallel links of capacity 1, for rate $2. Any $2 of them may be all that's left.
parallel_links() {
  awk -v links="$1" -v rate="$2" '
    function failures(line, first, count,    link) {
      if (count == 0) { print line; return }
      for (link = first; link < links; link++) failures(line " l" link, link + 1, count - 1)
    }
    BEGIN {
      print "source a"
      print "receiver b"
      print "rate", rate
      for (link = 0; link < links; link++) print "link l" link, "a -> b 1"
      failures("fail", 0, links - rate)
    }'
}

echo "any 7 of 14 links are enough, though 1,716 failures share each lane"
parallel_links 14 7 > roomy.map
expect_exit 0 roomy.map --listed-only
expect_exact 3433 1

echo "so are any 8 or more of them, which are the 6,475 partial failures"
expect_exit 0 roomy.map
expect_exact 9908 1

# A link works in 6,435 of the 12,870 failures. A Reed-Solomon code would serve this map, so if the
# search ever finds a design for it, give this test more links.
echo "any 8 of 16 links are refused, and capacity isn't blamed"
parallel_links 16 8 > crowded.map

# Checks that the map is refused with $1 pairs on a lane. Any other arguments are options.
expect_crowded() {
  pairs=$1
  shift
  expect_exit 3 crowded.map "$@"
  [ ! -s out ]
  diff - err <<END
cablecut: no design found: the capacity is there, but no byte multipliers were found
  for l14, where $pairs pairs of a receiver and a case share a lane
  Fewer receivers or failures, or another link beside it, may help.
END
}

expect_crowded 6435 --listed-only
expect_crowded 22691
expect_crowded 6435 --listed-only --parts 8
