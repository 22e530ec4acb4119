# Notes

## Open questions
- **May a few maps that are accepted today be refused, so that every refusal for a loop is quick?** A full ring is refused at once. But with a chord, or ways in of uneven sizes, a design may exist, so the search still runs. In 240 parts it takes 3 to 7 s to give up on a ring of about 7 sites, and longer on a larger one. Fewer retries would cut that, and so would ignoring links that lead nowhere, but some maps are only accepted because of them. So both stay.

## Rules that must always hold
1. If my design is accepted, every receiver gets the exact stream back, with no failure and in every failure that I listed. Unless I give `--listed-only`, it does so whichever links of one listed failure are down.
2. A relay has one set of rules for all cases, and they use only what has reached that relay in the same round.
3. No link carries more than its capacity, pilots included.
4. If I ask for more than the links can carry, I'm refused, and the links that I'm shown really are the bottleneck.
5. I'm never told that capacity is short when it isn't.
6. The tables that are printed are the design that was checked.
7. My map is read as I wrote it, or else I'm told of a mistake.
8. The number of hops that I'm shown is that of the printed tables.
9. With pilots, whichever links are cut at one moment, listed or not, every frame that a receiver keeps is exact.
10. If that cut is one of the cases, no receiver drops more than two frames.
11. With `--parts N`, an accepted design has exactly N parts.
12. Without `--parts`, that option changes no answer.
13. I'm never shown a loop that the program got round by using more parts.
14. No option that I give is silently dropped.
15. If I ask again at the rate that I was offered, with the same options, I'm not refused for capacity or for too few whole lanes.

## Other rules
- Without `--pilots`, a receiver learns its case from the cable alarms, so no capacity is reserved for telling it.
- Pilots take exactly one round for every N of feed. No more capacity is reserved for a short last frame, or for the pilots that close it.
- If the sample doesn't fill its last round, that round is padded with zeros.
- A relay holds nothing between rounds, so no mixture may feed into itself.
- A design is never refused for its number of hops.
- A name has letters, digits, `-` and `_`, or any printable character outside ASCII. Case matters. A site exists by being at one end of a link, so a mistyped relay name is a new site.
- It's a mistake for two names to differ only by invisible characters, by spaces such as the no-break space, or by how an accent was typed. Letters of different alphabets that look alike aren't caught.
- A line ends with LF or CR LF. Any other line break within it is a mistake, even in a comment.
- A rate or a capacity is from 1 to 4,294,967,295.
- Two sites may be joined by several links. A link can't end where it starts, and the source can't be a receiver. A receiver may also relay.
- Case 0 is the one with no failure, and the listed ones are numbered in the order of their `fail` lines. Partial failures follow: by `fail` line, then fewest links first, then by their links' places in that line, the first link deciding first. Their links are shown in that line's order, and a set of links that's already a case, in any order, is skipped.
- The first line counts the partial failures that were added, if there are any.
- A `fail` line of more than 10 links is refused even if every part of it has a line of its own.
- A mistake in the options themselves comes first, then one in the map, then a link of `--cut` that's empty, unknown or repeated, then a sample that's empty or can't be read, then a refusal for capacity, then too few whole lanes for `--parts`, then a failure of more than 10 links, then the other reasons for exit 3, and last a round of `--at` that's after the closing pilots.
- With pilots, even rate 1 can need two parts. If `--max-parts 1` then leaves no rate to offer, that line is left out.
- If a receiver is short of capacity with nothing failed, only that case is listed for it. A partial failure is never listed. The same goes for one that's short of whole lanes.
- A refusal for capacity is the same with `--parts` as without, apart from the rate that it offers. It leaves out a receiver that's only short of whole lanes.
- Without `--parts`, the stream goes in the fewest parts for which whole lanes are enough. If no design is found for those, twice as many are tried, within the limit. The doubling then goes on, with only 30 retries each time, as long as a loop is in the way and whole lanes leave some capacity unused on a link out of its sites, even one that leads nowhere. A refusal gives the reason for the last try, unless the byte values ran out in the first.
- A loop is refused with no search if its links are seen to wait for each other, because a receiver needs every lane of each. That's judged in the parts of `--parts`, or else in the most that doubling could reach within the limit. Of parallel links, one is named.
- Otherwise the search around loops gives up once it has met more than 10,000 through any one link, or 100,000 divided by the number of parts if that's less. The loop that's named is one lap of the one that it met most often there.
- A link's load is rounded up to a whole unit. A link that the design doesn't need isn't in the tables.
- The same map always gives the same design. Without `--sample`, the sample is the same 64 KiB of random bytes.
- A refusal goes to standard error, and nothing goes to standard output.
