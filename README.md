# cablecut

Designs fixed mixing rules for a small network of one-way links, so that every receiver survives the link failures that you list, or any part of one, without rerouting or resending. Relays follow the same rules whatever has failed. A receiver only switches to another decoding table. It goes by the cable alarms, or with `--pilots` by what arrives.

    stet build -o tmp/cablecut
    tmp/cablecut maps/islands.map
    tmp/cablecut maps/islands.map --sample README.md    # pushes your own data through

## The map
There's one statement on each line, in any order, and `#` starts a comment. Give `-` to read the map from standard input. Here a feed reaches an island by three cables of half its rate, and any one may be cut:

    tmp/cablecut - <<END
    source mainland
    rate 20
    receiver skye                      # as many as you like
    link north mainland -> skye 10     # name, start, end and capacity
    link south mainland -> skye 10
    link out   mainland -> reef 10
    link back  reef     -> skye 10
    fail north
    fail south
    fail out back                      # these are down together
    END

The rate and the capacities are whole numbers, in any one unit. A two-way cable is two links, which you'd list in the same `fail`. That map prints:

    Rate 20 from mainland to 1 receiver, with 3 listed failures and 2 partial failures.
    The stream goes in equal parts x1 to x2. LINK.N is a lane of a link, the size of one part.
    Multipliers are hex bytes in GF(256) modulo 0x11d, + is XOR, and a failed link gives 0.
    A round takes at most 2 hops.

    Relay rules, the same in every case
      relay      load  lane     sends
      mainland  10/10  north.1  = x1
                10/10  south.1  = x1 + x2
                10/10  out.1    = x2
      reef      10/10  back.1   = out.1

    Decoding at skye
      cases 0, 3-5
        x1 = north.1
        x2 = north.1 + south.1
      case 1
        x1 = south.1 + back.1
        x2 = back.1
      case 2
        x1 = north.1
        x2 = back.1

    Sample of 65,536 bytes, pushed through each case
      case  dark lanes  receivers exact  failure
         0           0              1/1  no failure
         1           1              1/1  fail north
         2           1              1/1  fail south
         3           2              1/1  fail out back
         4           1              1/1  fail out
         5           1              1/1  fail back

The stream is split into equal parts, and each link into lanes of that size. In each round the source takes one byte of each part, and each lane carries one byte. Here, if `north` is cut, skye works out `x1` from `south` and `back`.

A partial failure is some, but not all, of the links of one `fail` line, such as one cable of a trench. Each is a case like any other, and they follow the listed ones. Links from different lines aren't combined.

`--listed-only` leaves out the partial failures. **A case's table can then give wrong bytes when only some of its links are down,** so if a link might also fail alone, list that too.

The hops show the delay. A lane whose rule names no lane has one hop, and any other has one more than the most among the lanes in its rule. The number that's printed is the most among all the lanes. It can be far more than the number of sites: a one-way ring of 8, with a rate of 9,953 on links of 10,000, takes 2,052.

## A fixed number of parts
The program picks the number of parts itself, up to `--max-parts`. With `--parts N`, where N is from 1 to 256, the stream goes in exactly N, even if fewer would do. Each link has as many whole lanes as fit on it, and the loads, the hops, the frames and a rehearsed cut all follow from those. It works with all the other options, but can't be more than `--max-parts`.

The stream is then never split further, even if a loop is in the way or the byte values run out. A demand beyond capacity is refused as usual, with exit 1. But links can also have the capacity, and still hold too few whole lanes. That's exit 3, and the links are named. Links of 7 and 4 take rate 10 in 8 parts, but in 2 they give:

    cablecut: no design found: the capacity is there, but too few whole lanes fit for 2 parts
      skye, no failure: 1 lane, through a (7), b (4)
      Another number of parts, or a lower rate, may help.

More parts don't always fit. On links of 155 and 622 with `--pilots 120`, rate 768 goes in 5 parts, but not in 6.

## Pilots
Without pilots, a receiver has to be told its case, and it decodes wrongly until the alarm comes. With `--pilots N`, where N is from 1 to 1,000,000, it finds its own table.

The stream then goes in frames. With P parts, a frame is P pilot rounds and then P × N feed rounds. The last frame may be short, and P more pilots close it. In pilot K the source sends 01 as xK, and 00 as the other parts. Relays treat every round alike.

A receiver holds a frame until the next pilots have arrived. It uses its first printed table that gives back the pilots on both sides of the frame, and drops the frame if none does. The receivers in the table of cases choose in this way too. So a larger N takes less capacity, but frames are held for longer, and more is lost with each one that's dropped.

Whichever links are cut at one moment, listed or not, every frame that a receiver keeps is exact. If the cut is one of the cases, no receiver drops more than two frames. **Two changes within one frame can go unnoticed,** such as a link that drops and returns. The pilots on both sides may then look right, and the frame is kept with wrong bytes.

`rate` is the feed alone, so the links have to carry exactly rate × (N + 1) / N. That decides the parts, the lanes and the loads. A refusal for capacity ends with the highest rate that fits, if there is one. The map above is full, so with `--pilots 10` it's offered rate 18. With `--parts`, the offer is the highest rate at which whole lanes are enough for that many, as in "Rate 616 is the highest that fits in 4 parts."

`--cut a,b` rehearses a cut of any links. They deliver zeros from round `--at R` on, which is 1 by default. Rounds count from 1, pilots included. The design doesn't change, and the sample is pushed through once more, with no receiver told. At rate 18, `--pilots 10 --cut north --at 2000` ends the output with:

    Cut of north from round 2000
      skye: 1639/1639 frames, ends on the table of case 1

Each line gives the frames that were kept, out of all, and the last frame's table, which is named by its lowest case. If that frame was dropped, it says `ends with no table`. Dropped frames are still exit 0.

## Exit codes and limits
| Exit code | Meaning |
|-|-|
| 0 | The design was accepted. |
| 1 | The demand is beyond capacity. Each receiver and failure that's short is listed, with the bottleneck links. |
| 2 | The command line or the map has a mistake, a file can't be read, or the sample is empty. That includes any option that's given twice, even with the same value, a `--parts` that's out of range or more than `--max-parts`, `--cut` without `--pilots`, `--at` without `--cut`, a link of `--cut` that's unknown, repeated or empty, and a round after the closing pilots. |
| 3 | The capacity is there, but no design was found. |
| 4 | The output couldn't be written. |

There are five reasons for a 3:
- **Too few whole lanes fit for `--parts`.** Each receiver and failure that's short is listed, with the links that hold it back.
- **A `fail` line has more than 10 links.** Ten make 1,022 partial failures, and each further link doubles that. The message shows the first such line. `--listed-only` lifts the limit.
- **The stream would need more than 256 parts.** That happens when the rate uses nearly all of unevenly sized links. Links of 155 and 622 need 777 parts for a rate of 777, and 5 for a rate of 775. The message gives the highest rate that's within the limit, if there is one. `--max-parts N` sets another limit, but the tables and the memory grow with the square of the number of parts, and the time with its cube.
- **A mixture would feed into itself.** Maps may have loops. Routes are laid again to avoid this, and without `--parts` the stream goes in more parts if that frees a lane. But sometimes it can't be avoided, as in maps/one-way-ring.map, which is completely full. A ring like that is refused at once, in any number of parts. Where a loop is less plain, the search has to run out of tries, which can take minutes on a long ring in many parts. The message names the loop where the search gave up, and there may be others. It never names one that more parts got round. A stream that's split further for this may circle the loop once for each part within a round, which adds delay. The search can also miss a way that exists, and may find it if the `receiver` or `fail` lines are in another order.
- **The 256 byte values ran out.** That takes more than 255 pairs of a receiver and a case on one lane, and in practice it has taken thousands. Partial failures count as cases here. Sixteen parallel links of which any eight may fail are enough. So was a mesh of 50 sites and 200 two-way cables, with 49 receivers and no capacity to spare.

On four cores, a map of 100 sites, 33 receivers and 200 failures of two links takes about 0.1 s. Time and memory grow with the number of cases, so with 10 links in each failure it takes 30 s and 3 GB. Pushing 1 GB through the eight cases of maps/islands.map takes about 0.5 s. The sample is held in memory. Any two of 45 two-way cables (9,046 cases, 19 receivers) take about 0.5 s in two parts, with or without pilots. But on a nearly full map, pilots can call for more parts, and that one takes 5 s in eleven. A large `--parts` is costly on a large map: the one of 100 sites takes 1.3 s in 30 parts, 33 s and 1.4 GB in 120, and over a minute and 5 GB in 255. maps/islands.map takes 0.03 s in 256.

## How it works
Maximum flows find any bottleneck, and the fewest parts (src/capacity.stet). Each receiver gets separate paths for each listed case (paths), which are laid on shared lanes (wiring, routing). The same paths serve the partial failures (partial). A loop whose full links would all wait for each other is refused before any are laid (deadlock). Multipliers are chosen lane by lane, so that each receiver's mixtures stay independent in each case (multipliers). A separate check then accepts the design (check), and vector code pushes the sample through it (drill). Receivers choose their tables by the pilots (pilots), and a cut is followed through the stream's frames (frames, rehearsal).

## What's proved, and what's tested
The search for a design isn't proved, and no proof says that a map will be accepted, or how soon. The search's answer is **checked on every run**, and the program panics if a check fails.

It's **proved** that a design which passes has these properties (src/promises.stet, src/partial.stet):
- With its table for the case, every receiver decodes any stream exactly, with no failure and in each listed one. Without `--listed-only`, it does so in each partial failure too.
- The relays have one set of rules for all cases. A relay or a receiver uses only what has reached it in that round.
- No link carries more than its capacity, pilots included.

It's **proved** that a refusal which passes has these (src/capacity.stet):
- A refusal for capacity names at least one receiver and case of your map. For each, every working path to the receiver goes through one of the links that are named, and those add up to less than the rate, pilots included.
- A refusal for too few lanes does the same, with links that hold fewer whole lanes than `--parts` asks for.

It's **proved** that, with pilots (src/pilots.stet, src/rehearsal.stet):
- A receiver chooses its first table that gives back the pilots on both sides of a frame. It drops the frame only if there's no such table.
- Whichever links are cut at one moment, the chosen table decodes that frame exactly.
- If the cut is one of the cases, a frame is kept whenever it and its pilots are all before the cut, or all after it. A rehearsal then counts at most two dropped frames for each receiver.

It's also **proved** that (src/wording.stet, src/main.stet, src/planner.stet, src/design.stet):
- A map that's read has just what its text says: the source, the rate, and every link, capacity, receiver and failure, in order.
- Tables are printed only from the design that was accepted for your map, so a refusal prints none. The sample is pushed through that same design, and is never empty.
- You're refused for capacity just when a bottleneck was found.
- With `--parts N`, the design has exactly N parts, and no other number is tried. No search uses more than `--max-parts`.
- The number of hops is the length of the design's longest chain of lanes, where each is in the rule of the next.

All of this assumes that a failed link delivers zeros, never noise, and that links fail between rounds. The proofs don't cover reading the options, or turning a design or a refusal into text.

These are **only tested**:
- That "the capacity is there" is true when an exit 3 says so, since finding every bottleneck isn't proved. Nor is finding every shortage of lanes, or naming no link needlessly. These are compared with brute force on small generated maps.
- That the parts which the program picks are the fewest, and that a rate which is offered is the highest. These are compared with brute force too. An offered rate is also asked for again with the same options, and mustn't be refused for capacity or lanes.
- That a small map without loops is accepted just when it has the capacity, or with `--parts` the whole lanes. Asking for the parts that would be picked has to give the same design.
- That a map of two-way cables is accepted if it has the capacity, when each cable has the same capacity both ways and any one may be cut. This is tried without `--parts`, on generated maps of up to 30 sites with nothing to spare, and on a few larger ones. It isn't guaranteed, since any reason for a 3 could still apply.
- That a small one-way ring is only refused if it has to be, by brute force. A few plain rings with room to spare are accepted too, but that room has to hold a whole lane, so `--parts` or `--max-parts` can rule it out.
- That a loop which is refused at once really can't be avoided. That's compared with the search on generated rings, and with brute force on small ones. Generated full rings of up to 60 sites have to be refused promptly, and of several rings, the one that's named has to be refused on its own too.
- That a well-formed map is read at all, and which mistakes are refused. Generated maps are written with awkward names, spacing and comments, and read back. Odd line breaks, and names that look the same, are tried too.
- The text of the tables. A separate reader follows the printed tables on generated maps, checks the loads, counts the hops, cuts each case's links, and sends bytes through.
- Where the frames fall, and the lines that report a cut. The separate reader plays each receiver round by round, and has to print the same lines. That the kept frames give back the sample is also checked on every run.
- The order of the partial failures, that none is repeated or spans two lines, and the limit of 10 links.
- Reading the options, the text of a refusal, and the exit codes. Bottlenecks are read back from the message on generated maps, and each reason for a 3 is reached from one map.
- That the multiplication which the proofs use is that of GF(256) modulo 0x11d. Every pair of bytes is tried.
- Reading the sample, and pushing it through each case for the last table. The vector code is compared with a plain version.
