#!/bin/sh
# Runs the built program, $PROGRAM, on maps and a sample that are well beyond a small network's.
set -e
. "$(dirname "$0")/helpers.sh"

# Prints a grid of $1 by $1 sites that wraps around, with two-way cables of capacity $3, for rate $2.
# Every third site is a receiver, and any one cable may be cut. That's three cases for each cable,
# since either direction may fail alone.
grid() {
  awk -v n="$1" -v rate="$2" -v capacity="$3" '
    function cable(a, b) {
      print "link l" a "-" b, "s" a, "->", "s" b, capacity
      print "link l" b "-" a, "s" b, "->", "s" a, capacity
      print "fail l" a "-" b, "l" b "-" a
    }
    BEGIN {
      print "source s0"
      print "rate", rate
      for (site = 0; site < n * n; site++) {
        cable(site, site - site % n + (site + 1) % n)
        cable(site, (site + n) % (n * n))
        if (site % 3 == 1) print "receiver s" site
      }
    }'
}

echo "100 sites, 400 links, 33 receivers and 200 failures, with no capacity to spare"
grid 10 30 10 > grid.map
expect_exit 0 grid.map
expect_exact 601 33

echo "the same map gives the same design"
"$PROGRAM" grid.map | cmp - out

echo "it can also go in ten times as many parts"
expect_exit 0 grid.map --parts 30
grep -q 'parts x1 to x30\.' out
expect_exact 601 33

echo "one unit more is refused"
grid 10 31 10 > over.map
expect_exit 1 over.map
[ ! -s out ]
grep -qxF '  s1, fail l0-1 l1-0: at most 30, through l0-10 (10), l0-9 (10), l0-90 (10)' err

echo "a stream that has to go in 201 parts"
{
  printf 'source a\nrate 201\nreceiver b\nfail one\nfail two\nfail three\n'
  printf 'link one a -> b 100\nlink two a -> b 101\nlink three a -> b 101\n'
} > fine.map
expect_exit 0 fine.map
grep -q 'parts x1 to x201' out
expect_exact 4 1

echo "eight trenches of 10 links, the most that a failure may have, which all meet at one relay"
{
  printf 'source a\nrate 10\nreceiver b\nlink last reef -> b 10\n'
  for trench in $(seq 8); do
    for cable in $(seq 10); do echo "link t$trench-$cable a -> reef 1"; done
  done
  for trench in $(seq 8); do echo fail $(seq -f "t$trench-%g" 10); done
} > trenches.map
expect_exit 0 trenches.map
grep -q 'with 8 listed failures and 8,176 partial failures' out
expect_exact 8185 1

echo "a sample of 100 MB, from a pipe"
grid 3 30 10 > small.map
head -c 100000001 /dev/urandom | "$PROGRAM" small.map --sample /dev/stdin > out
grep -q 'Sample of 100,000,001 bytes' out
expect_exact 55 3
