# Reviews

## 2027-01-07, of 6eafbdc
I found no wrong answer, lost report or panic, and two calls that take minutes where seconds would do. The target is 0.001 throughout, and the limits are the README's unless others are given.

### What I tried
All of it ran in a separate project that added this package and was built with `stet build`.
- 4,000 random runs of reports, spans, marks and changes of memory, with piece numbers near 0, 2^32 and the largest Int, against a model written for this review. Receipts, fates, tallies, replays, the fit and both kinds of advice agreed. The only differences were two runs in which a chance was exactly the target and rounding decided, as NOTES.md allows.
- Simulated links with whole bursts, partial bursts, stray losses, outages and total loss, and channels with a loss rate of 0, 1 or nearly 0.
- Times with 300,000 reports and up to two million plans, and with vast spans.
- The README's example, its way to follow a change of route, the demo, and the gaps that README.md and NOTES.md name.

### Bugs
1. **Checked advice takes over seven minutes with many plans and a memory that's long enough to confirm one.**
   - *Input:* block sizes 1 to 255, repair counts 0 to 255, depths 1 to 64, 100% overhead, a delay of 1h and an interval of 1ms, which are `wide` in test/largest.stet. With a memory of 300,000, report pieces 0 to 299,999, of which the last of each 100 was lost, and so were 5,000 to 5,399. Call `advise_checked()`.
   - *Right:* provisional, 255+10 at depth 57, with (284,952, 0, 0), in seconds. A caller gets that plan and those counts in 4.4 s from `planner.ratings` and `replay`, by trying the plans that meet the target from the cheapest up.
   - *Seen:* that answer, after 441 s. The README warns that every plan may be replayed, but the longest time that it gives is 7 s, and it recommends this memory.
   - It doesn't take an outage. A random link with 1% stray losses, and 2% more in bursts of about 50, took 193 s, where `advise` took 0.06 s.
2. **A vast span with scattered arrivals takes minutes to settle if it waited.** Few real links would give this input.
   - *Input:* with the default memory and marks of 4,000,000,000 sent and 0 settled, report the span from 0 to 3,999,999,999, in which each multiple of 10,000 arrived. Then set both marks to 4,000,000,000.
   - *Right:* a tally of 1 arrived and 9,999 lost, in about the 0.08 s that the same span takes without marks. The README says that a vast span is quick "whether or not it waits".
   - *Seen:* that tally, after 199 s. A span a tenth as long took 11 s.

### For the owner to decide
Each of these follows the rules as they're written, and could hurt a user.
1. **Should a plan be confirmed on a record with large holes?** With a memory of 300,000 and both marks at 400,000, report that pieces 0 to 399,999 arrived, but say nothing of 150,000 to 249,999, as when an outage takes the feedback down too. 8+0 at depth 1 is *confirmed*, with (299,986, 0, 7), though a quarter of what was sent is unaccounted for. No trial starts in a hole, so one of any length leaves only a few undecided. Twenty holes of 5,000 are confirmed too.
2. **Should one close pair of reports make the channel measured?** Report each 100th piece below 1,000,000, as lost if it's a multiple of 3,300. The advice is unmeasured. After one more report, that 999,901 arrived, 32+8 at depth 2 is adequate. On a random link with 3% lost in bursts of 20, the same sampling gave the same plan, rated 0.07%, and 5.4% of its trials on the whole link failed. Checked advice gives that plan too, as provisional.
3. **Should a raised memory refuse the first report of an old piece?** This is the open question in NOTES.md. With a memory of 300,000, report just the arrivals among the first 30,000 pieces of the README's link. Set the memory to 10,000, and back to 300,000. The first report that 19,599 was lost is too old, with room for 290,000 more.
4. **Should the README's way to follow a change of route say to report first, and then move the settled mark?** Its first example moves the mark and then reports. With that order and batches of 1,000, the memory is raised while 1,000 of the old route's reports are left. After 100,000 on the new route, 32+2 at depth 2 is confirmed, at twice the overhead of the 32+1 at depth 1 that the other order gives.
5. **Should `advise` still say "adequate" where the model doesn't fit?** The demo's link with partial bursts fails 2.34% of the blocks of a plan that's rated 0.03%. If only the arrivals of the README's link are reported, 8+0 is adequate, and it fails about 8% of blocks. Checked advice catches the first, and calls the second provisional.
