# Notes

## Open questions
None.

## Rules that must always hold
1. No plan exceeds my overhead or delay limit, or has a block size, repair count or depth that I didn't permit.
2. A plan that's called adequate meets my target on the fitted channel, and no permitted plan that meets it is cheaper.
3. Once the channel is measured, I'm told that my target is unreachable exactly when no permitted plan meets it.
4. A block keeps the plan it started with.
5. Repeating a report that was accepted changes nothing, however much later it comes.
6. A piece that I haven't reported is never counted as lost.
7. With marks, a report or span that reaches a piece I haven't sent changes nothing.
8. With marks, my tally, fit and advice are those of a tuner without marks that was given just my accepted reports below the settled mark, in any order.
9. Moving a mark never counts an unreported piece as lost, and never lets a repeated report count again.

## Other rules
- In the model, a burst loses everything and a good spell loses nothing. So bursts that lose only some of their pieces seem short, and a plan can miss the target by far.
- The cheapest plan has the least overhead, which is repair pieces per data piece. Ties go to the shorter delay, then the lower failure chance, then the shallower depth.
- The target is the greatest chance that one block may have of failing, whatever its size. A block survives if no more of its pieces are lost than it has repair pieces.
- A plan's delay is the time to send one whole group: depth × (data + repair) × the interval between pieces. The time in transit isn't included.
- If two reports of a piece disagree, it arrived, whichever report came first.
- The tuner learns from only the highest-numbered settled reports, 10,000 of them unless the caller says otherwise. Without marks, every report is settled.
- A Tuner may be copied, like any value. The copies give out the same block numbers, so putting back an earlier one can give a block another plan.
- The fit adds one imagined arrival and one imagined loss to the reports, so a clean record of n pieces gives a loss rate of 1 / (n + 2) and never 0. The tally doesn't include them. For the correlation, it imagines one piece that keeps the state of the one before, and one that doesn't.
- Losses that are spread more evenly than by chance are treated as independent.
- The advice is `:unmeasured` unless some two of the reports that the tuner learns from are at most 8 pieces apart. The tally and the fitted channel are still shown.
- While the channel is unmeasured, the plan offered is the safest one for a channel that loses 5% in bursts of about four.
- If plans are equally close to an unreachable target, the cheaper is offered.
- Failure chances are compared as floats, so rounding can decide between two that differ only in their last digits, or between a chance and a target that do.
- A number that's listed twice in the limits counts once.
- A target of 0 is unreachable on a channel that loses anything, as every fitted one does, since failure chances are overstated by up to 1e-250 to keep them from rounding to 0.
- Once the memory is full, a report for a piece below all those that are kept is answered `:too_old`, and isn't counted.
- A span that runs backward, or lists an arrival outside itself, is refused and changes nothing.
- Marks are refused, and change nothing, if the settled mark that's given is above the sent mark that's given, or if the tuner has reports and has never had marks. If both apply, the first is the reason.
- Neither mark goes back: a number lower than before leaves that mark where it was.
- A report at or above the sent mark is answered `:not_sent`. A span that ends there is refused whole as `:not_sent`, unless it also runs backward or lists an arrival outside itself. Both count as never made, so they can be made again once the mark has passed.
- Any other report at or above the settled mark waits. It gets the usual receipt, shows as the piece's fate, and can be corrected. It takes up none of `memory`, is never too old, and has no part in the tally, the fit or the advice until the settled mark passes it.
- A report below the settled mark counts as it would without marks, even if it comes after the mark has passed. A span may lie on both sides of the mark.
- Blocks are numbered from 0, and a number is never used twice.
- Block sizes, repair counts and depths go up to 65,535 each.
