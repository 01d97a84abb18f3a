# Notes

## Open questions
SPEC.md leaves these open. Each has the answer that the package gives today.

- **What is "cheapest"?** The least overhead, which is repair pieces per data piece. Ties go to the shorter delay, then the lower failure chance, then the shallower depth.
- **What is the target?** The greatest chance that one block may have of failing, whatever its size. A block survives if no more of its pieces are lost than it has repair pieces, as with a Reed-Solomon code.
- **What is a plan's delay?** The time to send one whole group of interleaved blocks: depth × (data + repair) × the interval between pieces. The time in transit isn't included.
- **What if two reports of a piece disagree?** It arrived, whichever report came first. A piece can be given up on and then turn up, but can't stop having arrived.
- **How long does a report matter?** Channels change, so only the highest-numbered reports are kept, 10,000 of them unless the caller says otherwise.

## Rules that must always hold
1. No plan exceeds my overhead or delay limit, or has a block size, repair count or depth that I didn't permit.
2. A plan that's called adequate meets my target on the fitted channel, and no permitted plan that meets it is cheaper.
3. I'm told that my target is unreachable exactly when no permitted plan meets it.
4. A block keeps the plan it started with.
5. Repeating a report changes nothing, however much later it comes.
6. A piece that I haven't reported is never counted as lost.
