# Notes

## Open questions
SPEC.md leaves these open. Each has the answer that the package gives today.

- **What is "cheapest"?** The least overhead, which is repair pieces per data piece. Ties go to the shorter delay, then the lower failure chance, then the shallower depth.
- **What is the target?** The greatest chance that one block may have of failing, whatever its size. A block survives if no more of its pieces are lost than it has repair pieces, as with a Reed-Solomon code.
- **What is a plan's delay?** The time to send one whole group of interleaved blocks: depth × (data + repair) × the interval between pieces. The time in transit isn't included.
- **What if two reports of a piece disagree?** It arrived, whichever report came first. A piece can be given up on and then turn up, but can't stop having arrived.
- **How long does a report matter?** Channels change, so only the highest-numbered reports are kept, 10,000 of them unless the caller says otherwise.

## Rules that must always hold
1. No plan exceeds my overhead or delay limit, or has a block size, repair count or depth that I didn't permit.
2. A plan that's called adequate meets my target on the fitted channel, and no permitted plan that meets it is cheaper.
3. I'm told that my target is unreachable exactly when no permitted plan meets it.
4. A block keeps the plan it started with.
5. Repeating a report changes nothing, however much later it comes.
6. A piece that I haven't reported is never counted as lost.

## Other rules
- The fit adds one imagined arrival and one imagined loss to the reports, so a clean record of n pieces gives a loss rate of 1 / (n + 2) and never 0. The tally doesn't include them.
- In the model, a good spell loses nothing and a burst loses everything. Losses that are spread more evenly than by chance are treated as independent.
- With no reports, the plan offered is the safest one for a channel that loses 5% in bursts of about four.
- If plans are equally close to an unreachable target, the cheaper is offered.
- A target of 0 is unreachable on a channel that loses anything, as every fitted one does, since failure chances are overstated by up to 1e-250 to keep them from rounding to 0.
- Once the memory is full, a report for a piece below all those that are kept is answered `:too_old`, and isn't counted.
- The tuner doesn't know which pieces were sent, so it believes a report for any number. One from far ahead keeps its place in the memory until the real numbers pass it.
- A span that runs backward, or lists an arrival outside itself, is refused and changes nothing.
- Blocks are numbered from 0, and a number is never used twice.
- Block sizes, repair counts and depths go up to 65,535 each.
