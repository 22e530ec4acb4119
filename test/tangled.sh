#!/bin/sh
# Runs the built program, $PROGRAM, on two-way cables whose routes are hard to keep out of loops.
set -e
. "$(dirname "$0")/helpers.sh"

# A search for the worst case found this region, whose routes are laid again about 1,600 times. Each
# cable is two sites and a capacity, and site 0 is the source. The order of both lists matters.
receivers="3 12 8 16 20 6 14 18 1 22 4 7 10 24 19 23 25 5 2 15 9"
cables="
  12-7-1 18-25-1 20-22-1 21-10-1 10-21-2 17-2-2 16-25-1 21-22-1 1-0-2 21-10-1 2-1-2 9-21-1 10-19-1
  9-10-1 3-2-1 8-7-1 19-3-1 14-9-1 25-24-1 21-4-1 21-22-1 22-10-2 19-11-1 11-14-2 23-22-1 0-15-1
  4-6-2 8-9-1 6-24-1 16-1-1 4-18-1 22-11-1 10-23-1 21-22-1 24-12-1 5-14-1 2-3-2 15-7-2 9-6-1
  18-25-1 0-15-2 20-3-2 22-23-1 8-5-2 23-19-2 20-11-1 23-4-2 12-7-1 5-8-1 17-16-1"

# Prints a map of $1 such regions, which share only the source. Any one cable may be cut.
regions() {
  echo $cables | awk -v regions="$1" -v receivers="$receivers" '
    function site(number) { return number == 0 ? "hub" : "s" region "-" number }
    {
      print "source hub"
      print "rate 2"
      count = split(receivers, receiver)
      for (region = 0; region < regions; region++) {
        for (at = 1; at <= count; at++) print "receiver", site(receiver[at])
        for (at = 1; at <= NF; at++) {
          split($at, cable, "-")
          name = region "-" at
          print "link out" name, site(cable[1]), "->", site(cable[2]), cable[3]
          print "link back" name, site(cable[2]), "->", site(cable[1]), cable[3]
          print "fail out" name, "back" name
        }
      }
    }'
}

echo "seven regions that can each be served are served together, in the fewest parts"
regions 7 > regions.map
expect_exit 0 regions.map
grep -q 'parts x1 to x2\.' out
expect_exact 1051 147
