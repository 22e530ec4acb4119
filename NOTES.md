# Notes

## Open questions
- **How does a receiver learn which failure it's in?** SPEC.md doesn't say. Relays never need to know, but a receiver has to pick the decoding table for the case. We assume that the cable alarms tell it, and reserve no capacity for that.
- **May a relay hold bytes back from an earlier round?** We assume not, since old bytes that circle in a loop would spoil the rounds after a cut. So no mixture may feed into itself. A map may have loops, but a few that have the capacity are refused for this reason.
- **Does listing `fail a b` also ask to survive `a` alone?** We assume not. Only the listed cases, and the case with no failure, are promised. If just `a` fails, the table for `a b` can give wrong bytes with no warning, as it did on about half of the two-way maps that were tried. The alternative is to add a case for every part of each failure, which needs no more capacity but many more tables.
- **Must every map of two-way cables that has the capacity be accepted?** SPEC.md only says what an accepted design does, and that a demand beyond capacity is refused. We assume that the search may give up with exit 3, which some large, tight meshes get when the byte values run out.
- **How much delay can the feed take?** SPEC.md doesn't say, so we don't limit it or report it. On a nearly full one-way ring, a round may circle once for each part. With 8 sites that's 36 hops for a rate of 8 on links of 10, and 2,052 for 9,953 on 10,000. The alternative is to refuse such rings, as a low `--max-parts` does.
- **How many parts are too many?** SPEC.md asks for compact tables, but gives no limit. We assume 256, where the tables already run to megabytes, and `--max-parts` changes it. The alternative is no limit, but then a map of three links can run for many minutes or use up the memory.

## Rules that must always hold
1. If my design is accepted, every receiver gets the exact stream back, with no failure and in every failure that I listed.
2. A relay has one set of rules for all cases, and they use only what has reached that relay in the same round.
3. No link carries more than its capacity.
4. If I ask for more than the links can carry, I'm refused, and the links that I'm shown really are the bottleneck.
5. I'm never told that capacity is short when it isn't.
6. The tables that are printed are the design that was checked.
7. My map is read as I wrote it, or else I'm told of a mistake.

## Other rules
- A name has letters, digits, `-` and `_`, or any printable character outside ASCII. Case matters. A site exists by being at one end of a link.
- It's a mistake for two names to differ only by invisible characters, by spaces such as the no-break space, or by how an accent was typed. Letters of different alphabets that look alike aren't caught.
- A line ends with LF or CR LF. Any other line break within it is a mistake, even in a comment.
- A rate or a capacity is from 1 to 4,294,967,295.
- Two sites may be joined by several links. A link can't end where it starts, and the source can't be a receiver. A receiver may also relay.
- Case 0 is the one with no failure, and the others are numbered in the order of their `fail` lines.
- If a receiver is short of capacity with nothing failed, only that case is listed for it.
- The stream goes in the fewest parts for which whole lanes are enough. If no design is found for those, twice as many are tried, within the limit. The doubling then goes on, with only 30 retries each time, as long as a loop is in the way and whole lanes leave some capacity unused on a link out of its sites.
- The search around loops gives up once it has met more than 10,000 through any one link, or 100,000 divided by the number of parts if that's less. The loop that's named is one lap of the one that it met most often there.
- A link's load is rounded up to a whole unit. A link that the design doesn't need isn't in the tables.
- The same map always gives the same design. Without `--sample`, the sample is the same 64 KiB of random bytes.
- A refusal goes to standard error, and nothing goes to standard output.
