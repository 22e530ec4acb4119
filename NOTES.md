# Notes

## Rules that must always hold
1. If my design is accepted, every receiver gets the exact stream back, with no failure and in every failure that I listed. Unless I give `--listed-only`, it does so whichever links of one listed failure are down.
2. A relay has one set of rules for all cases. They use only what has reached that relay in the same round, so no mixture feeds into itself.
3. No link carries more than its capacity, pilots included.
4. I'm told that capacity is short when, and only when, I ask for more than the links can carry. The links that I'm shown really are the bottleneck.
5. The tables that are printed are the design that was checked, and the number of hops is that of those tables.
6. My map is read as I wrote it, or else I'm told of a mistake. No option that I give is silently dropped.
7. With pilots, whichever links are cut at one moment, listed or not, every frame that a receiver keeps is exact. If that cut is one of the cases, no receiver drops more than two frames.
8. With `--parts N`, an accepted design has exactly N parts.
9. I'm never shown a loop that the program got round by using more parts.
10. If I ask again at the rate that I was offered, with the same options, I'm not refused for capacity or for too few whole lanes.
11. A map that's accepted today stays accepted, even if some refusals are slow for it.

## Other rules
### The map
- A name has letters, digits, `-` and `_`, or any printable character outside ASCII. Case matters. It's a mistake for two names to differ only by invisible characters, by spaces such as the no-break space, or by how an accent was typed. Letters of different alphabets that look alike aren't caught.
- A line ends with LF or CR LF. Any other line break within it is a mistake, even in a comment.
- A rate or a capacity is from 1 to 4,294,967,295.
- A site exists by being at one end of a link, so a mistyped relay name is a new site. Two sites may be joined by several links, but a link can't end where it starts. A receiver may also relay, but it can't be the source.

### An accepted design
- Case 0 is the one with no failure, and the listed ones are numbered in the order of their `fail` lines. Partial failures follow: by `fail` line, then fewest links first, then by their links' places in that line, the first link deciding first. Their links are shown in that line's order, and a set of links that's already a case, in any order, is skipped. The first line counts those that were added, if there are any.
- A link's load is rounded up to a whole unit. A link that the design doesn't need isn't in the tables.
- No capacity is reserved for telling a receiver its case, for a short last frame, or for the pilots that close it.
- The same map always gives the same design.
- Without `--sample`, the sample is always the same 64 KiB of random bytes. If a sample doesn't fill its last round, that round is padded with zeros.

### Refusals
- A mistake in the options themselves comes first, then one in the map, then a link of `--cut` that's empty, unknown or repeated, then a sample that's empty or can't be read, then a refusal for capacity, then too few whole lanes for `--parts`, then a failure of more than 10 links, then the other reasons for exit 3, and last a round of `--at` that's after the closing pilots.
- If a receiver is short of capacity or of whole lanes with nothing failed, only that case is listed for it. A partial failure is never listed, and a refusal for capacity leaves out a receiver that's only short of whole lanes.
- A `fail` line of more than 10 links is refused even if every part of it has a line of its own.
- A design is never refused for its number of hops.

### The search
- Without `--parts`, the stream goes in the fewest parts for which whole lanes are enough. If no design is found for those, twice as many are tried, within the limit. The doubling then goes on, with only 30 retries each time, as long as a loop is in the way and whole lanes leave some capacity unused on a link out of its sites, even one that leads nowhere. A refusal gives the reason for the last try, unless the byte values ran out in the first.
- A loop is refused with no search if its links are seen to wait for each other, because a receiver needs every lane of each. That's judged in the parts of `--parts`, or else in the most that doubling could reach within the limit. Of parallel links, one is named.
- Otherwise the search around loops gives up once it has met more than 10,000 through any one link, or 100,000 divided by the number of parts if that's less. The loop that's named is one lap of the one that it met most often there.
