# Notes

## Open questions
None.

## Rules that must always hold
1. No plan exceeds my overhead or delay limit, or has a block size, repair count or depth that I didn't permit.
2. A plan that's called adequate meets my target on the fitted channel, and no permitted plan that meets it is cheaper.
3. Once the channel is measured, `advise` tells me that my target is unreachable exactly when no permitted plan meets it on the fitted channel.
4. A block keeps the plan it started with.
5. Repeating a report that was accepted changes nothing, however much later it comes, even after a change of memory or a move of a mark.
6. A piece that I haven't reported is never counted as lost, even once the settled mark has passed it.
7. With marks, a report or span that reaches a piece I haven't sent changes nothing.
8. With marks, my tally, fit, replays and advice, checked or not, are those of a tuner without marks that was given just my accepted reports below the settled mark, in any order. If the memory changes, that tuner has the same changes, and gets each report between the same two changes as it settled.
9. However the pieces missing from the record turn out, a trial counted as failed did fail, and one counted as survived did survive.
10. A confirmed or provisional plan is within my limits, meets my target both on the fitted channel and in replay, and no permitted plan that does so is cheaper. On a measured channel, checked advice is unreachable exactly when none does.
11. A plan is called confirmed exactly when the record bears it out, holes included.
12. Neither a replay nor checked advice changes the tuner.
13. The tuner never learns from more reports than the memory that I last set.
14. A change of memory forgets only the lowest-numbered settled reports, and no more of them than it has to. Every other report, both marks and every block's plan stay as they were.

## Other rules
README.md and SPEC.md give the rest.

- Of plans with the same overhead, the cheaper has the shorter delay, then the lower failure chance, then the shallower depth. Of plans that are equally close to an unreachable target, the cheaper is offered.
- A number that's listed twice in the limits counts once.
- Block sizes, repair counts and depths go up to 65,535 each, and the memory can be any size from 1 up.
- The fit adds one imagined arrival and one imagined loss to the reports, so a clean record of n pieces gives a loss rate of 1 / (n + 2) and never 0. The tally doesn't include them. For the correlation, it imagines one piece that keeps the state of the one before, and one that doesn't.
- Losses that are spread more evenly than by chance are treated as independent.
- While the channel is unmeasured, the plan offered is the safest one for a channel that loses 5% in bursts of about four. The tally and the fitted channel are still shown.
- A target of 0 is unreachable on a channel that loses anything, as every fitted one does, since failure chances are overstated by up to 1e-250 to keep them from rounding to 0.
- A chance or a share meets the target if it's no greater as a float. A share of trials is rounded once, so 160 of 160,000 meets a target of 0.001.
- A call that's wrong in itself is refused for that first. So a span that runs backward, or lists an arrival outside itself, isn't answered `:not_sent`, and a settled mark above the sent mark that's given isn't answered `:after_reports`.
- A report that waits gets the usual receipt. One below the settled mark counts as it would without marks, even if it comes after the mark has passed. A span may lie on both sides of the mark.
- Blocks are numbered from 0, and a number is never used twice.
