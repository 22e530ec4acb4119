# Reviews

## 2027-01-09, after `--parts`

### What I tried
- 12,000 generated maps, with and without loops, `--parts`, `--pilots`, `--cut` and `--listed-only`, and with capacities up to the largest. A separate program followed the printed tables, and checked the loads, hops, cases, rehearsed frames, bottlenecks, shortages of lanes and the rates offered with pilots. It found no wrong answer and no panic.
- About 4,000 full or nearly full rings and meshes of up to 30 sites, each in several numbers of parts from 1 to 256, comparing the answers and the times.
- The edges of `--parts` and `--at`, odd names, CR LF, a repeated `fail` line, a map given twice or cut short, the output piped back in, and a full disk.

### Bug: a full ring takes two minutes to refuse in 256 parts
    {
      printf 'source hub\nrate 10\nlink near hub -> s0 10\nlink far hub -> s15 10\n'
      printf 'fail near\nfail far\n'
      for i in $(seq 0 29); do
        echo "receiver s$i"
        echo "link l$i s$i -> s$(((i + 1) % 30)) 10"
      done
    } > ring.map
    tmp/main ring.map --parts 256

**The right answer** is exit 3, naming the loop, within seconds. The map has only 32 links and 2 failures. Without `--parts` it's refused in 0.4 s, and at rate 5 it's accepted in 256 parts in 0.7 s, so neither the map's size nor the number of parts calls for minutes. README.md only warns of a large `--parts` on a large map.

**The program** gives that refusal after 115 s, and prints nothing until then. Rings of 8, 12 and 20 sites take 8 s, 18 s and 46 s. The ring needn't be quite full: rate 9,990 on links of 10,000 takes 103 s. It can happen without `--parts` too: at rate 255, with ways in of 255 and each ring link replaced by two of 127 and 128, it takes 55 s.

### For the owner to decide
README.md or NOTES.md allows each of these, or an owner could want it.

1. **Two changes within a frame give wrong bytes, with no warning.** If a link drops and returns between two sets of pilots, the table that reads it passes both, and its zeros are kept as feed. That follows from the printed tables, since `--cut` can't rehearse it. I also tried a trench whose cables go one after the other, in about 26,000 designs, and no receiver was fooled.
2. **With `--listed-only`, a smaller cut than the listed one can lose the feed.** Take links `a hub -> skye`, `b` and `c hub -> cape` and `d cape -> skye`, all of 10, with rate 9, `fail a b` and `fail a c`. If only `a` is cut, both of skye's tables give zeros. The output doesn't say that the option was used.
3. **A large `--parts` can blame a loop that can be avoided.** One region of test/tangled.sh (`regions 1`) is accepted in 2, 4, 8, 16, 32 and 64 parts. In 128 and 256 it's exit 3, "a mixture would feed into itself", after 35 s and 59 s. Yet copies of the design in 2 parts, side by side, would serve both. The message suggests more capacity, which isn't needed. That map was built to be hard, and no generated one did this.
4. **`--parts` can multiply the delay on a ring that has plenty of room.** Make the ring above 8 sites, with `far` at s4, and the rate 5. It takes 12 hops in one part, 132 in 16 and 2,052 in 256. Copies of the design in one part would fit and take 12, at the price of fuller links. README.md warns of this only for rings that are nearly full.
5. **The rate that's offered may be refused next.** On links of 155 and 622, rate 800 with `--pilots 120 --parts 8` says "Rate 770 is the highest that fits". With the same options, 770 is exit 3.
6. **A repeated `--cut` drops the earlier one.** `--cut north --cut south` rehearses only `south`. On maps/islands.map at rate 18 with `--pilots 10`, it shows every frame kept, where `--cut north,south` keeps none. The heading does name just `south`.
