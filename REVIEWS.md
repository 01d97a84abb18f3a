# Reviews

## 2027-01-07, of 6eafbdc
I found no wrong answer, lost report or panic, and two calls that take minutes where seconds would do. The target is 0.001 throughout, and the limits are the README's unless others are given.

### What I tried
All of it ran in a separate project that added this package and was built with `stet build`.
- 4,000 random runs of reports, spans, marks and changes of memory, with piece numbers near 0, 2^32 and the largest Int, against a model written for this review. Receipts, fates, tallies, replays, the fit and both kinds of advice agreed. The only differences were two runs in which a chance was exactly the target and rounding decided, as NOTES.md allows.
- Simulated links with whole bursts, partial bursts, stray losses, outages and total loss, and channels with a loss rate of 0, 1 or nearly 0.
- Times with 300,000 reports and up to two million plans, and with vast spans.
- The README's example, its way to follow a change of route, the demo, and the gaps that README.md and NOTES.md name.

### Bugs
1. **Checked advice takes over seven minutes with many plans and a memory that's long enough to confirm one.**
   - *Input:* block sizes 1 to 255, repair counts 0 to 255, depths 1 to 64, 100% overhead, a delay of 1h and an interval of 1ms, which are `wide` in test/largest.stet. With a memory of 300,000, report pieces 0 to 299,999, of which the last of each 100 was lost, and so were 5,000 to 5,399. Call `advise_checked()`.
   - *Right:* provisional, 255+10 at depth 57, with (284,952, 0, 0), in seconds. A caller gets that plan and those counts in 4.4 s from `planner.ratings` and `replay`, by trying the plans that meet the target from the cheapest up.
   - *Seen:* that answer, after 441 s. The README warns that every plan may be replayed, but the longest time that it gives is 7 s, and it recommends this memory.
   - It doesn't take an outage. A random link with 1% stray losses, and 2% more in bursts of about 50, took 193 s, where `advise` took 0.06 s.
2. **A vast span with scattered arrivals takes minutes to settle if it waited.** Few real links would give this input.
   - *Input:* with the default memory and marks of 4,000,000,000 sent and 0 settled, report the span from 0 to 3,999,999,999, in which each multiple of 10,000 arrived. Then set both marks to 4,000,000,000.
   - *Right:* a tally of 1 arrived and 9,999 lost, in about the 0.08 s that the same span takes without marks. The README says that a vast span is quick "whether or not it waits".
   - *Seen:* that tally, after 199 s. A span a tenth as long took 11 s.

### For the owner to decide
Each of these follows the rules as they're written, and could hurt a user.
1. **Should a plan be confirmed on a record with large holes?** With a memory of 300,000 and both marks at 400,000, report that pieces 0 to 399,999 arrived, but say nothing of 150,000 to 249,999, as when an outage takes the feedback down too. 8+0 at depth 1 is *confirmed*, with (299,986, 0, 7), though a quarter of what was sent is unaccounted for. No trial starts in a hole, so one of any length leaves only a few undecided. Twenty holes of 5,000 are confirmed too.
2. **Should one close pair of reports make the channel measured?** Report each 100th piece below 1,000,000, as lost if it's a multiple of 3,300. The advice is unmeasured. After one more report, that 999,901 arrived, 32+8 at depth 2 is adequate. On a random link with 3% lost in bursts of 20, the same sampling gave the same plan, rated 0.07%, and 5.4% of its trials on the whole link failed. Checked advice gives that plan too, as provisional.
3. **Should a raised memory refuse the first report of an old piece?** This is the open question in NOTES.md. With a memory of 300,000, report just the arrivals among the first 30,000 pieces of the README's link. Set the memory to 10,000, and back to 300,000. The first report that 19,599 was lost is too old, with room for 290,000 more.
4. **Should the README's way to follow a change of route say to report first, and then move the settled mark?** Its first example moves the mark and then reports. With that order and batches of 1,000, the memory is raised while 1,000 of the old route's reports are left. After 100,000 on the new route, 32+2 at depth 2 is confirmed, at twice the overhead of the 32+1 at depth 1 that the other order gives.
5. **Should `advise` still say "adequate" where the model doesn't fit?** The demo's link with partial bursts fails 2.34% of the blocks of a plan that's rated 0.03%. If only the arrivals of the README's link are reported, 8+0 is adequate, and it fails about 8% of blocks. Checked advice catches the first, and calls the second provisional.

## 2027-01-07, of 3f66ac5
I looked where the review above didn't, and found no new bug. The code hasn't changed since, so its two bugs and five questions are still open. The target is 0.001, and the limits are the README's unless others are given.

### What I tried
All of it ran in a separate project that added this package and was built with `stet build`.
- 3,003 failure chances against 60-digit arithmetic, with loss rates and correlations at or near 0 and 1, and depths and block sizes up to 65,535. They agreed to 11 digits, apart from the 1e-250 that NOTES.md allows.
- Two million random steps that start, look up and finish blocks, among reports and changes of memory, against a model. Every plan, refusal and sending order agreed.
- Limits with empty, unsorted and repeated lists, a delay that's negative or just fits, and the largest overhead, delay and interval. Targets of 0 and 1, and the text of the refusals.
- A long life: 160 million shuffled reports and 16 million blocks, with marks. It stayed under 1 MB and kept its speed. Lowering the memory from ten million reports gave the space back.
- The true failure chance of what's advised on random links, and the gaps that the first review didn't list: late arrivals, rough fits, a corrupt span, plans with no trials and putting back an earlier copy. The last two did only what the README says.
- The first review's bug 1 also shows with far fewer plans. Its record took 29 s with 16,270 of them: block sizes 1 to 64, repair counts 0 to 32, depths 1 to 16 and a delay of 1s.

### For the owner to decide
Each of these follows the rules as they're written, and could hurt a user. The worst is first.
1. **Should a piece that arrives too late to be used count as arrived?** With a memory of 300,000 and both marks at 300,000, report that many pieces of the README's link. 32+8 at depth 4 is confirmed. Now say that the lost pieces were held up past their deadline, and report that those below 299,000 arrived. 8+0 at depth 1 is *confirmed*, with (299,900, 93, 0), though 10% of its blocks would miss the deadline. The spec asks for delivery in time, but an arrival overrules a loss even below the settled mark, and the README's example says to pass on each arrival.
2. **Should the README's way to follow a change of route drop all of the old route's reports?** It keeps 10,000, and shows only a link that gets better. Report 300,000 arrivals, change to a random link that loses 3% in bursts of 3, and lower the memory to 10,000. 8+0 is still confirmed at first. Over the next 10,000 pieces, with checked advice every 100, the advised plans' true failure chance averaged 1.4% in 50 runs. Setting the memory to 1 and then to 10,000 made it 0.10%.
3. **Should advice allow for having seen few bursts?** The README says that such a fit is rough, but that's so at the default memory on ordinary links that match the model exactly. On a random link that loses 1% in bursts of 20, no plan meets the target. Yet 265 of 600 separate records gave a provisional or confirmed plan, which truly failed 1% of blocks on average and 7.4% at worst. With a memory of 300,000, all of 100 records gave unreachable. It errs the other way too: after two to four reports, all arrivals, the target is *unreachable*.
4. **Should a tuner without marks be able to recover from a corrupt span?** Report 10,000 pieces of the README's link, and then the span from 10^12 to 10^12 + 9,999 with no arrivals. The README says that this pushes out every real report, but not that it lasts. A million pieces later, real reports are still too old and the target is unreachable. Marks are refused, and lowering the memory and raising it again doesn't help. A new tuner loses the blocks under way.
5. **Should there be a limit or a warning on what wide limits cost?** The spec has every plan rated, but the README gives 0.2 ms for "a few hundred plans", and no figure for a plan's memory.
   - With a block size of 50,000, repair counts of 0, 500, 1,000, 2,500, 5,000, 10,000 and 25,000, depths 1 to 64, a delay of 5s and an interval of 1us, there are 448 plans. On 10,000 pieces of the README's link, `advise` took 93 s to give 50000+2500 at depth 1. Rating that plan and all the cheaper ones takes 3.4 s.
   - The README says that "the lists can be long". With every block size, repair count and depth, and an interval of 20us, there are 62 million plans, and making a tuner and advising took 4.2 GB. At 10us there are four times as many, which I didn't run.
6. **Should a caller be able to send or save the package's types?** A receiver needs each block's plan, but `is json.Json` is refused for a caller's record that holds a `Plan` or `Limits`. The caller has to copy the fields into a type of its own.
