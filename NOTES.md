# Notes

## Open questions
- **How does a receiver learn which failure it's in?** SPEC.md doesn't say. Relays never need to know, but a receiver has to pick the decoding table for the case. We assume that the cable alarms tell it, and reserve no capacity for that.
- **May a relay hold bytes back from an earlier round?** We assume not, since old bytes that circle in a loop would spoil the rounds after a cut. So no mixture may feed into itself. A map may have loops, but a few that have the capacity are refused for this reason.
- **Does listing `fail a b` also ask to survive `a` alone?** We assume not. Only the listed cases, and the case with no failure, are promised.

## Rules that must always hold
1. If my design is accepted, every receiver gets the exact stream back, with no failure and in every failure that I listed.
2. A relay has one set of rules for all cases, and they use only what has reached that relay in the same round.
3. No link carries more than its capacity.
4. If I ask for more than the links can carry, I'm refused, and the links that I'm shown really are the bottleneck.
5. I'm never told that capacity is short when it isn't.
6. The tables that are printed are the design that was checked.
