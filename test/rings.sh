#!/bin/sh
# Runs the built program, $PROGRAM, on one-way rings. A full one has to be refused within seconds.
set -e
. "$(dirname "$0")/helpers.sh"
time_limit=10

# Prints a map for rate $2, of a ring of $1 receivers with two ways in, which can each fail. Each
# site is joined to the next by a link of each capacity that follows.
ring() {
  sites=$1 rate=$2
  shift 2
  printf 'source hub\nrate %s\nfail near\nfail far\n' "$rate"
  printf 'link near hub -> s0 %s\nlink far hub -> s%s %s\n' "$rate" $((sites / 2)) "$rate"
  for site in $(seq 0 $((sites - 1))); do
    echo "receiver s$site"
    for capacity in "$@"; do
      echo "link l$site-$capacity s$site -> s$(((site + 1) % sites)) $capacity"
    done
  done
}

# Checks that ring.map is refused for the lap of $1 links of capacity $2. The rest are options.
expect_lap() {
  lap=$(seq -s ' -> ' -f "l%g-$2" 0 $(($1 - 1)))
  shift 2
  expect_exit 3 ring.map "$@"
  grep -q 'would feed into itself' err
  grep -qxF "  around the loop $lap" err
}

echo "60 sites and a link that leads nowhere, whatever the limit on the parts"
{ ring 60 10 10; echo 'link spur s0 -> rock 7'; } > ring.map
expect_lap 60 10
expect_lap 60 10 --max-parts 10000
expect_lap 60 10 --max-parts 4294967295

echo "30 sites in 256 parts"
ring 30 10 10 > ring.map
expect_lap 30 10 --parts 256

echo "30 sites on links that need 255 parts"
ring 30 255 127 128 > ring.map
expect_lap 30 127

echo "a nearly full ring is accepted, and its delay is shown"
time_limit=60
ring 8 9953 10000 > ring.map
expect_exit 0 ring.map
[ "$(sed -n 4p out)" = 'A round takes at most 2,052 hops.' ]
