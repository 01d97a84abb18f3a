# Notes

## Open questions
None.

## Rules that must always hold
1. No plan exceeds my overhead or delay limit, or has a block size, repair count or depth that I didn't permit.
2. A plan that's called adequate meets my target on the fitted channel, and no permitted plan that meets it is cheaper.
3. Once the channel is measured, `advise` tells me that my target is unreachable exactly when no permitted plan meets it on the fitted channel.
4. A block keeps the plan it started with.
5. Repeating a report that was accepted changes nothing, however much later it comes, even after a change of memory.
6. A piece that I haven't reported is never counted as lost.
7. With marks, a report or span that reaches a piece I haven't sent changes nothing.
8. With marks, my tally, fit, replays and advice, checked or not, are those of a tuner without marks that was given just my accepted reports below the settled mark, in any order. If the memory changes, that tuner has the same changes, and gets each report between the same two changes as it settled.
9. Moving a mark never counts an unreported piece as lost, and never lets a repeated report count again.
10. However the pieces missing from the record turn out, a trial counted as failed did fail, and one counted as survived did survive.
11. A confirmed or provisional plan is within my limits, meets my target both on the fitted channel and in replay, and no permitted plan that does so is cheaper. On a measured channel, checked advice is unreachable exactly when none does.
12. A plan is called confirmed exactly when the record bears it out, holes included.
13. Neither a replay nor checked advice changes the tuner.
14. The tuner never learns from more reports than the memory that I last set.
15. A change of memory forgets only the lowest-numbered settled reports, and no more of them than it has to. Every other report, both marks and every block's plan stay as they were.

## Other rules
- In the model, a burst loses everything and a good spell loses nothing. So bursts that lose only some of their pieces seem short, and a plan can miss the target by far.
- The cheapest plan has the least overhead, which is repair pieces per data piece. Ties go to the shorter delay, then the lower failure chance, then the shallower depth.
- The target is the greatest chance that one block may have of failing, whatever its size. A block survives if no more of its pieces are lost than it has repair pieces.
- A plan's delay is the time to send one whole group: depth × (data + repair) × the interval between pieces. The time in transit isn't included.
- If two reports of a piece disagree, it arrived, whichever report came first.
- The tuner learns from only the highest-numbered settled reports, 10,000 of them unless the caller says otherwise. Without marks, every report is settled.
- The memory can be set at any time, to any size that a new tuner accepts. Lowering it forgets at once, raising it brings nothing back, and setting the same size changes nothing.
- A Tuner may be copied, like any value. The copies give out the same block numbers, so putting back an earlier one can give a block another plan.
- The fit adds one imagined arrival and one imagined loss to the reports, so a clean record of n pieces gives a loss rate of 1 / (n + 2) and never 0. The tally doesn't include them. For the correlation, it imagines one piece that keeps the state of the one before, and one that doesn't.
- Losses that are spread more evenly than by chance are treated as independent.
- The advice is `:unmeasured` unless some two of the reports that the tuner learns from are at most 8 pieces apart. The tally and the fitted channel are still shown.
- While the channel is unmeasured, the plan offered is the safest one for a channel that loses 5% in bursts of about four.
- If plans are equally close to an unreachable target, the cheaper is offered.
- Failure chances are compared as floats, so rounding can decide between two that differ only in their last digits, or between a chance and a target that do.
- A number that's listed twice in the limits counts once.
- A target of 0 is unreachable on a channel that loses anything, as every fitted one does, since failure chances are overstated by up to 1e-250 to keep them from rounding to 0.
- Once the memory is full, a report for a piece below all those that are kept is answered `:too_old`, and isn't counted.
- So is a report at or below the highest piece that was forgotten or too old, even if the memory has since been raised, and even if it's the first report of its piece. Any other settled report is kept while there's room, in any order.
- A report that's too old still counts as accepted. So it's too old for good, as it would be if it had come sooner and been forgotten.
- A span that runs backward, or lists an arrival outside itself, is refused and changes nothing.
- Marks are refused, and change nothing, if the settled mark that's given is above the sent mark that's given, or if the tuner has reports and has never had marks. If both apply, the first is the reason.
- Neither mark goes back: a number lower than before leaves that mark where it was.
- A report at or above the sent mark is answered `:not_sent`. A span that ends there is refused whole as `:not_sent`, unless it also runs backward or lists an arrival outside itself. Both count as never made, so they can be made again once the mark has passed.
- Any other report at or above the settled mark waits. It gets the usual receipt, shows as the piece's fate, and can be corrected. It takes up none of `memory`, is never too old, and has no part in the tally, the fit or the advice until the settled mark passes it. It then comes under whatever memory there is.
- A report below the settled mark counts as it would without marks, even if it comes after the mark has passed. A span may lie on both sides of the mark.
- The record is the reports that the tuner learns from, so waiting and forgotten reports have no part in it.
- A trial is one block laid on the record: data + repair pieces, `depth` apart. One starts at each piece of the record, unless it would end above the record's highest piece.
- A trial survived if the record has at least as many of its pieces arrived as the plan has data pieces, and failed if it has more of them lost than the plan has repair pieces. Otherwise it's undecided.
- Any plan can be replayed, even outside the limits or on an unmeasured channel.
- A plan's risk is the greater of its fitted failure chance and the share of all its trials that failed, or the chance alone if it has no trials. So a plan with no trials isn't ruled out by replay, and can be provisional.
- Checked advice chooses as `advise` does, with risk in place of failure chance, in ties too. It's unmeasured when `advise` is, with the same plan. A dearer plan is never preferred for being confirmed.
- A hole is a run of 8 or more unreported pieces between two reports of the record. Its pieces aren't counted as lost, and have no part in a replay's counts, a risk or the choice of plan.
- The record bears a plan out if it has some trials, and two shares are at most the target: (failed trials + undecided trials + pieces in holes) / (all trials + pieces in holes), and (pieces in one of its groups) / (all trials).
- A share of trials is a float, rounded once, so 160 of 160,000 meets a target of 0.001.
- Blocks are numbered from 0, and a number is never used twice.
- Block sizes, repair counts and depths go up to 65,535 each.
