#!/bin/sh
# Runs the built program, $PROGRAM, with pilots on many cases, many parts and many frames.
set -e
. "$(dirname "$0")/helpers.sh"
time_limit=60

# Prints a ring of 20 sites and 45 two-way cables, of which any two may be cut.
mesh() {
  awk '
    function cable(a, b) {
      print "link out" cables, "s" a, "->", "s" b, 11
      print "link back" cables, "s" b, "->", "s" a, 11
      for (other = 0; other < cables; other++) {
        print "fail out" other, "back" other, "out" cables, "back" cables
      }
      cables++
    }
    BEGIN {
      cables = 0
      print "source s0"
      print "rate 20"
      for (site = 0; site < 20; site++) {
        if (site > 0) print "receiver s" site
        cable(site, (site + 1) % 20)
        cable(site, (site + 2) % 20)
        if (site % 4 == 0) cable(site, (site + 9) % 20)
      }
    }'
}

echo "19 receivers find their tables in 9,046 cases, and a cut costs each at most two frames"
mesh > mesh.map
expect_exit 0 mesh.map --pilots 10 --cut out0,back0,out1 --at 2202
expect_exact 9046 19
[ "$(grep -cE ': 163[789]/1639 frames, ends on the table of case' out)" = 19 ]

echo "a stream in 256 parts, cut among its pilots"
{
  printf 'source a\nrate 128\nreceiver b\nfail one\nfail two\nfail three\n'
  printf 'link one a -> b 127\nlink two a -> b 129\nlink three a -> b 129\n'
} > fine.map
head -c 1000000 /dev/urandom > feed
expect_exit 0 fine.map --pilots 1 --sample feed --cut one --at 2600
grep -q '^A frame is 256 pilot rounds and 256 feed rounds\.' out
grep -qE '^  b: 1[456]/16 frames, ends on the table of case 1$' out

echo "a sample of 100 MB, in the shortest frames and in the longest"
printf 'source a\nrate 1\nreceiver b\nlink one a -> b 2\n' > single.map
head -c 100000001 /dev/urandom > feed
expect_exit 0 single.map --pilots 1 --sample feed --cut one --at 100000002
[ "$(tail -n 1 out)" = '  b: 50000000/100000001 frames, ends with no table' ]
expect_exit 0 single.map --pilots 1000000 --sample feed --cut one --at 100000103
[ "$(tail -n 1 out)" = '  b: 100/101 frames, ends with no table' ]
