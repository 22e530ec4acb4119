#!/bin/sh
# Runs the built program, $PROGRAM, on links of uneven sizes that have little or nothing to spare.
# The stream then has to go in many parts, and an answer still has to come promptly.
set -e
. "$(dirname "$0")/helpers.sh"
time_limit=60

# Prints a map for rate $1, of three parallel links of which any one may be cut.
three_links() {
  printf 'source a\nrate %s\nreceiver b\nfail one\nfail two\nfail three\n' "$1"
  printf 'link one a -> b %s\nlink two a -> b %s\nlink three a -> b %s\n' "$2" "$3" "$4"
}

echo "asking for the rate that a refusal names gets an answer"
three_links 13000 2488 9953 9953 > over.map
expect_exit 1 over.map
grep -q 'at most 12441' err
three_links 12441 2488 9953 9953 > full.map
expect_exit 3 full.map

echo "the rate that's offered in its place is accepted"
offered=$(sed -n 's/^  Rate \([0-9]*\) is the highest.*/\1/p' err)
three_links "$offered" 2488 9953 9953 > offered.map
expect_exit 0 offered.map

echo "the largest rate gets an answer"
three_links 4294967295 2147483647 2147483648 2147483648 > largest.map
expect_exit 3 largest.map

echo "256 parts are allowed, and more if they're asked for"
three_links 256 127 129 129 > limit.map
expect_exit 0 limit.map
grep -q 'parts x1 to x256\.' out
three_links 257 128 129 129 > beyond.map
expect_exit 3 beyond.map
three_links 777 155 622 622 > asked.map
expect_exit 0 asked.map --max-parts 777
grep -q 'parts x1 to x777\.' out

echo "links of 155 and 622 take any of three rates in the 256 parts that are asked for"
for rate in 600 768 770; do
  printf 'source a\nrate %s\nreceiver b\nlink one a -> b 155\nlink two a -> b 622\n' $rate > fixed.map
  expect_exit 0 fixed.map --pilots 120 --parts 256
  grep -q 'parts x1 to x256\.' out
done

echo "the last of those needs 181 parts, and with 180 the links are named"
expect_exit 3 fixed.map --pilots 120 --parts 180
grep -qxF '  b, no failure: 179 lanes, through one (155), two (622)' err
