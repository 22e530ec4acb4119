# cablecut

cablecut keeps a live feed running when a cable is cut. You give it a map of one-way links, the sites that receive the feed, and the failures to survive. It prints fixed rules by which each relay mixes its inputs, and tables by which each receiver decodes them. Nothing is rerouted or resent when a link fails, since a receiver only switches to another table. If the links are too small, it names the bottleneck instead.

## Running it
In this map, a feed reaches an island by three cables of half its rate, and any one may be cut. Run these commands from the project's folder:

```sh
stet build -o tmp/cablecut
tmp/cablecut - <<END
source mainland
rate 20
receiver skye                      # as many as you like
link north mainland -> skye 10     # name, start, end and capacity
link south mainland -> skye 10
link out   mainland -> reef 10
link back  reef     -> skye 10
fail north
fail south
fail out back                      # these are down together
END
```

The program prints:

```text
Rate 20 from mainland to 1 receiver, with 3 listed failures and 2 partial failures.
The stream goes in equal parts x1 to x2. LINK.N is a lane of a link, the size of one part.
Multipliers are hex bytes in GF(256) modulo 0x11d, + is XOR, and a failed link gives 0.
A round takes at most 2 hops.

Relay rules, the same in every case
  relay      load  lane     sends
  mainland  10/10  north.1  = x1
            10/10  south.1  = x1 + x2
            10/10  out.1    = x2
  reef      10/10  back.1   = out.1

Decoding at skye
  cases 0, 3-5
    x1 = north.1
    x2 = north.1 + south.1
  case 1
    x1 = south.1 + back.1
    x2 = back.1
  case 2
    x1 = north.1
    x2 = back.1

Sample of 65,536 bytes, pushed through each case
  case  dark lanes  receivers exact  failure
     0           0              1/1  no failure
     1           1              1/1  fail north
     2           1              1/1  fail south
     3           2              1/1  fail out back
     4           1              1/1  fail out
     5           1              1/1  fail back
```

The stream is split into equal *parts*, and each link into *lanes* of that size. In each *round*, the source takes one byte of each part, and each lane carries one byte. A *case* is a set of links that are down. If `north` is cut, that's case 1, and skye works out `x1` from `south` and `back`. The cases include every *partial failure*, which is some but not all of one `fail` line. Links from different lines aren't combined.

A map has one statement on each line, in any order, and `#` starts a comment. The rate and the capacities are whole numbers, in any one unit. A two-way cable is two links, which you'd list in the same `fail`. The `-` above reads the map from standard input, but you can name a file instead, such as maps/islands.map. Add `--sample FILE` to push your own data through.

A receiver learns its case from the cable alarms, and decodes wrongly until the alarm comes. With `--pilots`, it finds its own table from known bytes, called *pilots*, which divide the feed into *frames*.

## What's proved, and what's only tested
The search for a design isn't proved, so no proof says that a map will be accepted, or how soon. Its answer is **checked on every run**, and the program panics if a check fails. The proofs assume that a failed link delivers zeros, never noise, and that links fail between rounds.

These things are **proved**:
- A design that passes the check gives every receiver any stream exactly, with no failure and in each listed one. Without `--listed-only`, it does so in each partial failure too.
- Its relays have one set of rules for all cases, and a relay or a receiver uses only what has reached it in that round. No link carries more than its capacity, pilots included.
- You're refused for capacity just when a bottleneck was found. A bottleneck that passes its check is real: it's for a receiver and a case of your map, every working path to that receiver goes through the named links, and they add up to less than the rate, pilots included. Links that are named for too few lanes likewise hold fewer than `--parts` asks for.
- With pilots, a receiver chooses its first table that gives back the pilots on both sides of a frame, and drops the frame only if none does. Whichever links are cut at one moment, that table decodes the frame exactly. If the cut is one of the cases, a rehearsal of it drops at most two frames for each receiver.
- A map that's read has just what its text says. Tables are printed only from the design that was accepted for it, and the sample, which is never empty, is pushed through that same design.
- With `--parts N`, the design has exactly N parts, and no other number is tried. No search uses more than `--max-parts`.
- The number of hops is the length of the design's longest chain of lanes, where each is in the rule of the next.

These things are **only tested**, mostly on generated maps:
- Every bottleneck is found, so "the capacity is there" is true when it's said, and no link is named needlessly. The parts that the program picks are the fewest, and a rate that it offers is the highest. These are compared with brute force on small maps.
- A small map without loops is accepted just when it has the capacity, or with `--parts` the whole lanes. Without `--parts`, so are tight maps of up to 30 sites whose cables are the same size both ways, and of which any one may be cut. That isn't guaranteed.
- A small one-way ring is refused only if it has to be, and a full ring of up to 60 sites is refused promptly. Of several separate rings, the one that's named is also refused on its own.
- The printed text matches the design. A separate reader follows the tables, checks the loads and the hops, sends bytes through each case, and plays each rehearsed cut round by round.
- A well-formed map is read, and mistakes in a map or in the options are refused. The text of refusals, the exit codes, the order of the partial failures, and the code that reads and pushes the sample are only tested too.
- The multiplication that the proofs use is that of GF(256) modulo 0x11d. Every pair of bytes is tried.

## Exit codes
| Exit code | Meaning |
|-|-|
| 0 | The design was accepted. |
| 1 | The demand is beyond capacity. Each receiver and failure that's short is listed, with the bottleneck links. |
| 2 | The command line or the map has a mistake, a file can't be read, or the sample is empty. Giving an option twice is a mistake, even with the same value. |
| 3 | The capacity is there, but [no design was found](#when-no-design-is-found). |
| 4 | The output couldn't be written. But `--help` on a full disk exits with 101. |

A refusal goes to standard error, and nothing goes to standard output.

## Options
`--listed-only` leaves out the partial failures. **A case's table can then give wrong bytes when only some of its links are down,** so if a link might also fail alone, list that too.

`--max-parts N` limits the parts that the program may pick, and is 256 by default. The tables and the memory grow with the square of the number of parts, and the time with its cube.

`--parts N` sends the stream in exactly N parts, even if fewer would do, or more would get round a loop. N is from 1 to 256, and can't be more than `--max-parts`. Each link has as many whole lanes as fit on it, so more parts don't always fit. On links of 155 and 622 with `--pilots 120`, rate 768 goes in 5 parts, but not in 6.

`--pilots N`, where N is from 1 to 1,000,000, sends the stream in frames:
- With P parts, a frame is P pilot rounds and then P × N feed rounds. The last frame may be short, and P more pilots close it. In pilot K the source sends 01 as xK, and 00 as the other parts. Relays treat every round alike.
- A receiver holds a frame until the next pilots have arrived, and then chooses its table. The receivers in the table of cases choose in this way too. A larger N takes less capacity, but frames are held for longer, and more is lost with each one that's dropped.
- **Two changes within one frame can go unnoticed,** such as a link that drops and returns. The pilots on both sides may then look right, and the frame is kept with wrong bytes.
- The links have to carry exactly rate × (N + 1) / N. A refusal for capacity offers the highest rate that fits, if there is one. With `--parts`, that's the highest that fits in those parts.

`--cut a,b` needs `--pilots`, and rehearses a cut of any links, each named once. They deliver zeros from round 1, or from round R if you add `--at R`, which needs `--cut`. Rounds count from 1, pilots included, and R can't be after the closing pilots. The design doesn't change, and the sample is pushed through once more, with no receiver told. On the map above at rate 18, `--pilots 10 --cut north --at 2000` ends the output with:

```text
Cut of north from round 2000
  skye: 1639/1639 frames, ends on the table of case 1
```

Each line gives the frames that were kept, out of all, and the last frame's table, which is named by its lowest case. If that frame was dropped, it says `ends with no table`. Dropped frames are still exit 0.

## When no design is found
There are five reasons for exit 3:
- **Too few whole lanes fit for `--parts`.** Each receiver and failure that's short is listed, with its links. Links of 7 and 4 take rate 10 in 8 parts, but not in 2.
- **A `fail` line has more than 10 links.** Ten already make 1,022 partial failures. The first such line is shown, and `--listed-only` lifts the limit.
- **The stream would need more parts than `--max-parts`.** That happens when the rate nearly fills links of uneven sizes. The highest rate within the limit is offered, if there is one.
- **A mixture would feed into itself.** Maps may have loops, and the program looks for a way round them, in more parts if that helps. Sometimes there's none, as in the full ring of maps/one-way-ring.map. Room to spare only helps if it holds a whole lane, so `--parts` or `--max-parts` can rule it out. One loop is named, and there may be others. The search can also miss a way that exists, and may find it if the `receiver` or `fail` lines are in another order.
- **The 256 byte values ran out.** That takes more than 255 pairs of a receiver and a case on one lane, partial failures included. It can happen at 511, as when any eight of nine links to one relay may fail.

## Limits
- **The delay can be long.** The hops show it, and they can be far more than the sites, since a stream may circle a ring once for each part. A one-way ring of 8, with a rate of 9,953 on links of 10,000, takes 2,052.
- **`--parts` can multiply the hops on a ring with room.** Eight sites at half rate take 12 in one part, and 132 in 16. A large `--parts` can also blame a loop that fewer parts avoid.
- **The loop that's named may only be waiting on another.** With full rings s and then n, of four sites each, and a half-rate link from n1 to s2, s is named, though upgrading n alone is enough.
- **A refusal for a loop can be slow.** A full ring is refused at once, but a less plain loop can take minutes on a long ring in many parts.
- **An offered rate can need far more parts and time than the one just below it.** On one grid of 36 sites, the offer of 931 takes 235 parts and over a minute, while 930 takes 6 parts and under a second.
- **Many cases or many parts are costly.** On four cores, a map of 100 sites, 33 receivers and 200 failures of two links takes under a second. With 10 links in each failure it takes 30 s and 3 GB, or in 255 parts over a minute and 5 GB. On a nearly full map, pilots can call for more parts.
- **The sample is held in memory,** so an endless one, such as /dev/urandom, is read without limit.

## How it works
src/planner.stet runs the search, and the other modules in src/ are named here in brackets. Maximum flows find any bottleneck, and the fewest parts (capacity). A loop whose links would all wait for each other is refused at once (deadlock). Each receiver gets separate paths for each listed case (paths), which are laid on shared lanes (wiring, routing) and also serve the partial failures (partial). Multipliers keep each receiver's mixtures independent (multipliers), and unused lanes are dropped (compaction). A separate check accepts the design (check, promises), and the sample is pushed through it (drill). Receivers choose their tables by the pilots (pilots), and a cut is followed through the frames (frames, rehearsal).

To check a change, run `stet prove --thorough` and `stet test --thorough --scripts`. The tests of the whole command are in src/main.tests and src/command/, and the scripts in test/ try the built program on large maps. NOTES.md has the rules that a change has to keep.
