# Reviews

## 2027-01-09, after `--parts`

### What I tried
- 12,000 generated maps, with and without loops, `--parts`, `--pilots`, `--cut` and `--listed-only`, and with capacities up to the largest. A separate program followed the printed tables, and checked the loads, hops, cases, rehearsed frames, bottlenecks, shortages of lanes and the rates offered with pilots. It found no wrong answer and no panic.
- About 4,000 full or nearly full rings and meshes of up to 30 sites, each in several numbers of parts from 1 to 256, comparing the answers and the times.
- The edges of `--parts` and `--at`, odd names, CR LF, a repeated `fail` line, a map given twice or cut short, the output piped back in, and a full disk.

### Bug: a full ring takes two minutes to refuse in 256 parts
    {
      printf 'source hub\nrate 10\nlink near hub -> s0 10\nlink far hub -> s15 10\n'
      printf 'fail near\nfail far\n'
      for i in $(seq 0 29); do
        echo "receiver s$i"
        echo "link l$i s$i -> s$(((i + 1) % 30)) 10"
      done
    } > ring.map
    tmp/main ring.map --parts 256

**The right answer** is exit 3, naming the loop, within seconds. The map has only 32 links and 2 failures. Without `--parts` it's refused in 0.4 s, and at rate 5 it's accepted in 256 parts in 0.7 s, so neither the map's size nor the number of parts calls for minutes. README.md only warns of a large `--parts` on a large map.

**The program** gives that refusal after 115 s, and prints nothing until then. Rings of 8, 12 and 20 sites take 8 s, 18 s and 46 s. The ring needn't be quite full: rate 9,990 on links of 10,000 takes 103 s. It can happen without `--parts` too: at rate 255, with ways in of 255 and each ring link replaced by two of 127 and 128, it takes 55 s.

### For the owner to decide
README.md or NOTES.md allows each of these, or an owner could want it.

1. **Two changes within a frame give wrong bytes, with no warning.** If a link drops and returns between two sets of pilots, the table that reads it passes both, and its zeros are kept as feed. That follows from the printed tables, since `--cut` can't rehearse it. I also tried a trench whose cables go one after the other, in about 26,000 designs, and no receiver was fooled.
2. **With `--listed-only`, a smaller cut than the listed one can lose the feed.** Take links `a hub -> skye`, `b` and `c hub -> cape` and `d cape -> skye`, all of 10, with rate 9, `fail a b` and `fail a c`. If only `a` is cut, both of skye's tables give zeros. The output doesn't say that the option was used.
3. **A large `--parts` can blame a loop that can be avoided.** One region of test/tangled.sh (`regions 1`) is accepted in 2, 4, 8, 16, 32 and 64 parts. In 128 and 256 it's exit 3, "a mixture would feed into itself", after 35 s and 59 s. Yet copies of the design in 2 parts, side by side, would serve both. The message suggests more capacity, which isn't needed. That map was built to be hard, and no generated one did this.
4. **`--parts` can multiply the delay on a ring that has plenty of room.** Make the ring above 8 sites, with `far` at s4, and the rate 5. It takes 12 hops in one part, 132 in 16 and 2,052 in 256. Copies of the design in one part would fit and take 12, at the price of fuller links. README.md warns of this only for rings that are nearly full.
5. **The rate that's offered may be refused next.** On links of 155 and 622, rate 800 with `--pilots 120 --parts 8` says "Rate 770 is the highest that fits". With the same options, 770 is exit 3.
6. **A repeated `--cut` drops the earlier one.** `--cut north --cut south` rehearses only `south`. On maps/islands.map at rate 18 with `--pilots 10`, it shows every frame kept, where `--cut north,south` keeps none. The heading does name just `south`.

## 2027-01-09, a second look
No code has changed since the review above, so its bug is still open.

### What I tried
- 600 generated maps of two-way cables with uneven capacities, where a cable, a trench or a whole site fails, mostly at or near the highest rate. Also 3,000 one-way maps, many with capacity to spare, and with failures of up to 10 links. I looked at the exit codes, reasons and times, and didn't follow the tables again. None panicked.
- Two rings in one map, links that lead nowhere, a raised `--max-parts`, and following a refusal's own advice.
- Large shapes: a chain of 20,000 links, a two-way ring and a double star of 300 sites, and 25 sites that are all joined. Each was accepted within about 10 s.
- A sample of 4.4 GB with a cut after round 2^31, one core against four, a map through a symbolic link or a slow pipe, a folder, UTF-16, trailing zero bytes, closed streams, odd spellings of the options, and names in Persian, Hebrew, Thai and emoji. All were read rightly or refused.

Both bugs use these shell functions:

    top() { echo 'source hub'; echo 'rate 10'; }
    ring() {  # name, sites, capacity
      echo "link $1-near hub -> ${1}0 10"; echo "link $1-far hub -> $1$(($2 / 2)) 10"
      echo "fail $1-near"; echo "fail $1-far"
      for i in $(seq 0 $(($2 - 1))); do
        echo "receiver $1$i"; echo "link $1-$i $1$i -> $1$(((i + 1) % $2)) $3"
      done
    }

### Bug 1: a refusal blames the wrong ring
    { top; ring n 4 15; ring s 4 10; } | tmp/main -

**The right answer** is exit 3, naming `s-0 -> s-1 -> s-2 -> s-3`. Ring s is full, and its loop can't be avoided. Ring n shares no link with it and has room: alone, it's accepted in 2 parts. Raising just ring s to 11 gets the whole map accepted.

**The program** names `n-0 -> n-1 -> n-2 -> n-3`, says "More capacity on those links, or fewer failures, may remove the loop", and never mentions ring s. So an engineer is sent to upgrade the wrong cables. With ring n at 19 the message is the same, and at 20 the map is still refused, now for ring s. With the two rings in the other order, or with `--parts 2`, it names ring s.

### Bug 2: one unused link turns a refusal of seconds into minutes
    { top; ring s 60 10; echo 'link spur s0 -> rock 7'; } | tmp/main -

**The right answer** is exit 3, naming the ring, within seconds. `rock` isn't a receiver and no link leaves it, so the spur can't help any design. Without the spur, or with a spur of 10, the refusal takes under 3 s.

**The program** gives the same refusal after 145 s, and prints nothing until then. A ring of 30 takes 26 s, against under 1 s without the spur. Unlike the earlier review's bug, this needs no option and no uneven links on the ring. Raising the limit makes it worse: with a ring of just 4 and the spur, `--max-parts 1000` takes 3 s, and I stopped `--max-parts 10000` after 4 minutes.

### For the owner to decide
1. **The byte values can run out on a map of three sites with links that are 99% empty.** Take rate 10, nine links `c1` to `c9` from hub to reef, and `last` from reef to skye, all of 1,000. Any eight of the nine may fail. That's exit 3, "511 pairs of a receiver and a case share a lane", and so are 2, 3, 4 and 8 parts. Yet a design exists: one lane of `last` mixes `c1` to `c8` with 01, 02, 04 up to 80, and a second passes on `c9`. The message suggests "another link beside it", and adding one changes nothing. README.md allows a refusal beyond 255 pairs, but its "in practice it has taken thousands" doesn't hold here.
2. **The rate that's offered can cost a thousand times more than the one below it.** Take the grid of test/large.sh with 36 sites, its cables across at 155 and those down at 622. Rate 932 is refused with "Rate 931 is the highest that doesn't" need more than 256 parts. That rate takes 235 parts, 85 s and 1.9 GB, and prints 364 MB of tables. Rate 930 takes 6 parts and 0.1 s. With 100 sites, 931 takes 50 s and 5.7 GB and then runs out of byte values, while 930 is accepted in 0.5 s. Nothing points to 930.
3. **An endless sample is read with no limit.** `--sample /dev/urandom` is a natural thing to type. It had taken 0.8 GB, with no message, when I stopped it after 3 s. README.md does say that the sample is held in memory.
4. **`--help` on a full disk exits with 101,** where README.md gives 4 for output that couldn't be written.
