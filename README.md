# redundancy

This Stet package is for senders that can't wait for a retry. Such a sender splits its data into **blocks** of pieces, and adds **repair pieces** to each, so that a block survives if it loses no more pieces than it has repair pieces. It can also **interleave** a **group** of blocks, which take turns to send a piece and so share a burst of losses. A **plan** says how to do both: "32+8 at depth 4" has 32 data pieces and 8 repair pieces in a block, and 4 blocks in a group.

You report which pieces got through. The tuner learns how losses cluster on your channel, and gives you the cheapest plan that meets your **target**, which is the greatest chance that one block, of any size, may have of failing. The encoding is up to you, and the package does no input or output.

## Getting a plan
In your project, run `stet add PATH_TO_THIS_FOLDER tuning/redundancy`. Save this as src/main.stet, and run it with `stet run src/main.stet`.

```stet
import tuning/redundancy { Limits, Tuner }

const limits = Limits {
  block_sizes: [8, 16, 32],            // Data pieces in a block.
  repair_counts: [0, 1, 2, 4, 8, 16],  // Repair pieces in a block.
  depths: [1, 2, 4, 8],                // Blocks in a group.
  max_overhead_percent: 50,            // Repair pieces for each 100 data pieces.
  max_delay: 300ms,                    // The longest that a group may take to send.
  piece_interval: 1ms,                 // The time from one piece to the next.
}

fn main() {
  // At most one block in a thousand may fail.
  var tuner = Tuner(limits, 0.001)

  // This link loses the last 3 pieces of each 100.
  for piece in 0..10_000 {
    tuner.report(piece, if piece % 100 < 97 { :arrived } else { :lost })
  }

  match tuner.advise() {
    :adequate(cheapest) => Console.print("use {cheapest.plan}")
    :unreachable(closest) => Console.print("the target is out of reach, even by {closest.plan}")
    :unmeasured(cautious) => Console.print("too little is known, so start with {cautious}")
  }
}
```

It prints `use 32+8 at depth 4`. Read the next three sections before you use this on a real link.

The tuner fits a model to your reports, in which good spells lose nothing and bursts lose everything. `channel()` shows that **fit**. `advise` then gives each plan that your limits allow a **rating**, which is the chance that its block fails on the fitted channel, and calls a plan **adequate** if that meets the target. If you know your channel already, `Planner(limits, target)` has `advise(channel)` and `ratings(channel)`, and `failure_chance(channel, plan)` rates one plan.

A plan is **permitted** if it takes one number from each list and keeps to both limits, and `Tuner` fails if none does. The **cheapest** plan has the least overhead, which is repair pieces per data piece. A plan's **delay** is depth × (data + repair) × `piece_interval`, so take the time in transit off your deadline to get `max_delay`. A Duration is whole microseconds, so round the interval up.

demo/main.stet is a whole sender on a simulated link. Build it with `stet build demo/main.stet -o tmp/demo`, and run `tmp/demo`.

## Reporting
Number your pieces in the order that they're sent, data and repair alike, from 0 or any higher number. The numbers mustn't wrap around or start again.

`report(piece, fate)` gives one piece's **fate**, which is `:arrived` or `:lost`, and `fate_of(piece)` reads it back. `report_span(first, last, arrived)` reports a **span** of pieces, of which the listed ones arrived and the rest were lost. Reports can come in any order, and repeats count once.

The tuner learns from the **record**, which is its highest-numbered reports, apart from any that you hold back (see "Marks"). `tally()` counts their fates. The **memory** is how many reports it keeps: 10,000, unless you pass another size, as in `Tuner(limits, target, memory: 300_000)`. When the record is full, a new report makes it forget the lowest, and one below them all is **too old**, so it's answered `:too_old` and isn't counted.

- **Report losses too.** A piece with no report is unknown, so a channel looks perfectly clean if only its arrivals are reported.
- **Report runs of neighboring pieces.** The channel is **unmeasured** unless some two reports in the record are at most 8 pieces apart. Even one close pair passes that test. If the rest are further apart than a burst is long, a plan that's called adequate may still be far too weak.

### Late pieces
**A piece has arrived only if it came in time to be used.** Report a later one as lost, and leave it out of a span's arrivals. What matters is when the piece came, and not when you heard of it. The tuner can't tell a late piece from late news, so an arrival always overrules a loss, and passing on late pieces as arrivals would make a slow link look clean.

```stet
import tuning/redundancy { PieceNumber, Tuner }

// Of a deadline of 500 ms, this is what's left once a group has had 300 ms to be sent.
const max_transit = 200ms

fn pass_on(edit tuner: Tuner, piece: PieceNumber, transit: Duration) {
  tuner.report(piece, if transit <= max_transit { :arrived } else { :lost })
}
```

### Marks
Two **marks** tell the tuner how far you've got. `set_marks(sent, settled)` says that all you've sent is below `sent`, and that you expect no more news of the pieces below `settled`. **Give marks before your first report, and keep both moving.** Neither mark goes back. The call fails if `settled` is above `sent`, or if the tuner has reports and has never had marks.

A report at or above the sent mark is answered `:not_sent`, and a span that ends there is refused whole. Both count as never made. Any other report at or above the settled mark **waits**: it shows in `fate_of` and can be corrected, but it joins the record only when that mark passes it. So if you find losses by a timeout, keep the settled mark that far behind. Waiting reports pile up if it stops. An unreported piece stays unknown, even below it.

**Without marks, every report is believed, and is settled at once.** Losses that are reported late then make the channel look cleaner than it is. One corrupt span from far ahead pushes out every real report, and its false losses stay for good. Only a new tuner is rid of them, and it won't know the blocks under way.

## Sending blocks
`start_group(plan)` starts a group's blocks, and fails if the plan isn't permitted. Each block keeps that plan whatever the tuner learns later, and `plan_of(block)` looks it up. Finish each block, or its entry takes up space for good.

```stet
group = tuner.start_group(plan)
for at, slot in group.sending_order() {
  // Encode and send the piece here, under the channel's next piece number.
  Console.print("number {sent + at} is piece {slot.index} of block {slot.block}")
  tuner.set_marks(sent + at + 1, settled)
}

for block in group.blocks() { tuner.finish_block(block) }
```

A Tuner can be copied, like any value. The copies give out the same block numbers, so putting back an earlier one can give a block another plan.

## How far to trust a rating
- **A rating is only as good as the fit, and has no safety margin.** A fit that has seen few bursts is rough, so raise the memory or tighten the target.
- **The fit is rough at the default memory even on an ordinary link.** With 1% lost in bursts of 20, no plan in the example's limits meets its target, yet nearly half of such records gave one. With a memory of 300,000, none of 100 did.
- **Your channel may not be like the model.** If its bursts lose only some of their pieces, they seem short, and blocks can fail a hundred times as often as their rating says. The next section's checks catch that, if the reports show it.
- **Ratings assume a code like Reed-Solomon.** One that needs a few spare pieces will fail more often than its rating says.

## Replay and checked advice
A **replay** counts how a plan's blocks would have fared on the record. A **trial** is one block laid on it: data + repair pieces, `depth` apart. One starts at each piece of the record, unless it would end above the highest. A trial *survived* if at least as many of its pieces are known to have arrived as the plan has data pieces, and *failed* if more are known to be lost than it has repair pieces. Otherwise it's *undecided*. `replay(plan)` gives these counts for any plan, even one outside the limits or on an unmeasured channel.

A plan's **risk** is the greater of its rating and the share of its trials that failed, or the rating alone if it has no trials. `advise_checked()` gives **checked advice**, which chooses as `advise` does, but by risk. Neither it nor a replay changes the tuner.

A **hole** is a run of 8 or more unreported pieces between two reports of the record, as when an outage takes your feedback down too. The record **bears a plan out** if the plan has some trials, and both of these shares are at most the target:
- (failed trials + undecided trials + pieces in holes) / (all trials + pieces in holes)
- (pieces in one group) / (all trials)

| Checked advice | What it means |
|-|-|
| `:confirmed` | This is the cheapest plan whose risk meets the target, and the record bears it out. |
| `:provisional` | This is that same plan, but the record doesn't bear it out. A dearer plan is never preferred for being confirmed. |
| `:unreachable` | No permitted plan's risk meets the target, and this plan has the least. |
| `:unmeasured` | The channel is unmeasured, and this is the cautious plan that `advise` gives. |

The first three have the `plan`, its `failure_chance`, its `risk` and its `replay`.

- **"Confirmed" speaks only of the record, and the channel may do worse.** It may change, or have bursts too rare for the record to hold. Trials overlap too, so they're less evidence than their number suggests. In the demo, with a target of 0.1%, the adequate plan goes on to fail 2.34% of its blocks, and the confirmed one 0.14%.
- **Nothing above the record's highest piece is seen,** even if the marks have passed it. So while your feedback is down, a confirmed plan stays confirmed. The silence becomes a hole only once a later report is settled.
- **A hole can only keep a plan provisional.** Its pieces aren't counted as lost, and have no say in a replay's counts, a risk or the choice of plan. It counts until you report its pieces, or the reports below it are forgotten.
- **A provisional plan may not have been tried at all.** One that's longer than the record has no trials, and on a sparse record nearly all are undecided. Its risk then rests on the fit.
- **The default memory is seldom enough to confirm a plan.** A record with no gaps needs (pieces in a group) / target + (data + repair − 1) × depth reports. At a target of 0.001, the default can't confirm a group of more than 10 pieces. 32+8 at depth 4 needs 160,156 reports, and 300,000 is enough for any plan in the example. Holes and other gaps can keep a plan provisional at any length.

## Changing the memory
A longer memory gives a steadier fit, but follows a change more slowly. `set_memory(memory)` changes it at any time, and `memory()` reads it.

- **Lowering it forgets the lowest reports of the record at once,** until the rest fit. The channel may become unmeasured.
- **Raising it keeps every report,** and nothing more is forgotten until the new memory is full.
- **What's forgotten stays forgotten.** The new room is for reports, in any order, above the highest piece that was forgotten or too old. A report at or below that piece is too old for good, even if it's the first for its piece, since the tuner can't tell it from a repeat.
- **Waiting reports, the marks and the blocks under way aren't touched.** A waiting report comes under whatever memory there is when it's settled, so it can matter whether that's before a change or after it.

### Following a change of route
Set the memory to 1 when the route changes. Raise it again once the tuner has forgotten a piece of the new route that you reported, since every piece of the old route is then too old for good. If you raise it too soon, the old route's last reports stay for a long time.

```stet
// The route has changed, and the next piece is the first on the new one.
changed_at = sent
var watched: PieceNumber? = none
tuner.set_memory(1)

// Later, after each report. For a span that's accepted, take its first piece on the new route.
if watched is none and changed_at <= piece < sent { watched = piece }
if watched is some(first) and tuner.fate_of(first) is none { tuner.set_memory(300_000) }
```

Until the memory is raised, the advice is `:unmeasured`. From then on it goes by the new route alone, whether that's better or worse. You can report a batch before or after the settled mark passes it, and go on reporting the old route's last pieces. The cost is the new route's first reports: those that settle before the memory is raised are forgotten, all but one.

Say that the example's link now loses one piece in 1,000, and you report in batches of 1,000. After 10,000 reports the advice has gone from 32+8 to 32+1. By 70,000 it's at depth 1, and confirmed. Going from a clean link to the example's, 8+0 is dropped at once, and after 10,000 reports the advice is 32+8 at depth 4.

## Times and sizes
These are for the example's limits and the default memory, unless they say otherwise.

| Call | Time |
|-|-|
| `report` | It takes under 0.1 µs. One that waits takes about 0.3 µs in all, or 2 µs if ten million are waiting in no order. |
| `set_marks` | It takes time for each arrival and each run of losses that it passes, and at worst to fill the memory three times, however many pieces they cover. |
| `set_memory` | Lowering from 300,000 reports takes about 3 ms, and from 30 million about 2 s. |
| `advise` | It takes about 0.2 ms with a few hundred plans, or 20 ms if the gaps between reports are all different. With two million plans it takes about 0.1 s. |
| `replay` | It takes 10 to 25 ns for each report in the record, or about 4 ms for 300,000, whatever the gaps or the block's length. |
| `advise_checked` | It takes 0.2 to 1.5 ms, or 6 to 70 ms with 300,000 reports, and about 0.6 s if their gaps are all different. With two million plans it takes 0.07 to 0.5 s on most records, and took 5 s on 300,000 reports with a run of 400 losses. |

- **Many long blocks make `advise` slow.** It took about 90 s for 448 plans of 50,000 data pieces. The longest block, 65,535 + 65,535, takes about 7 s to rate.
- **Each permitted plan takes up space.** 62 million took 4.2 GB. Plans that don't fit the limits cost nothing, however long the lists are.
- **Don't ask for checked advice before every group.** It costs an `advise`, and a replay of each plan whose rating alone would beat the answer.
- **Checked advice can be very slow if no plan meets the target, or only a dear one.** With 16,270 plans and 300,000 reports, it took 36 s to find a dear plan, and 45 s to find that none would do. With two million plans and a run of 2,000 losses in those reports, it took 5.5 minutes. At worst every plan is replayed, which would take about an hour and a half.
- **A report in the record takes about 11 bytes** if they come in order, so 300,000 take about 3 MB. While a replay or checked advice runs, it takes 16 more for each report, and 16 for each level of the plan's depth. `sending_order` takes 16 bytes for each piece in the group.
- **Waiting reports take space on top of the memory,** with no limit but the gap between your marks. Each takes about 30 bytes, and up to about twice that. In a span, each arrival costs that much, and so does each unbroken run of losses, however long.

## What's proved
The proofs about advice go by the fitted channel and the ratings. **That the fit finds the right burst length, and that a rating is a block's true chance on that channel, are only tested.** Nothing proves that your link behaves like the model.

proved.stet has the headings below, and under each it gives the laws or says where they are.

**Plans**
- Every plan that's advised, or that a block starts with, is permitted. A tuner is refused only if no plan is, and a group only if its plan isn't.
- Every permitted plan is rated once, as `failure_chance` would rate it alone. A block of one piece with no repair gets the same rating at every depth.
- An adequate plan's rating meets the target, and no permitted plan that meets it is cheaper. On a measured channel, the target is called unreachable exactly when none meets it, and then the closest is given. Ties are broken as NOTES.md says.
- A Tuner's advice is unmeasured exactly when no two reports in the record are at most 8 pieces apart.

**Replay and checked advice**
- The record has just the settled reports that are kept, and a replay's counts are those that looking up each piece of each trial would give.
- However the pieces missing from the record turn out, a trial counted as failed did fail, and one counted as survived did survive.
- Checked advice is what its table says, with risk in place of rating in ties too, and a plan comes with its own chance, risk and counts. Risk counts only the trials that are known to have failed, so a provisional plan may have survived none. Holes leave out any silence above or below the record, and a gap of 7 pieces or fewer counts only through the trials that it leaves undecided.
- No plan's risk is worked out if its rating alone would lose to the answer.

**Blocks**
- A block keeps the plan it started with until it's finished, and then never gets another. `finish_block` forgets just that block, and says whether it was under way.
- A group's sending order has each piece of its blocks once, and puts each block's pieces `depth` apart.

**Reports**
- Repeating a report or a span that was accepted changes nothing, whatever was called in between. A report that was too old counts as accepted.
- A piece is only recorded as lost if a report said so.
- An accepted report or span gives each of its pieces the fate that it says, unless the piece is known to have arrived or is too old. Any other piece stays as it was, unless it's now too old.
- Only a settled piece can be too old. Either the record is full of later pieces, or it's at or below a reported piece that was let go when the memory was full or lowered.
- The answer to a report says what became of it. A span is refused only if it runs backward, lists an arrival outside itself or reaches the sent mark, and then nothing changes.
- The tally and the fitted loss rate come from just the record. That the fitted burst length does too is only tested, apart from the step that pairs each report with the one before.

**Memory**
- The record never has more reports than the memory that you last set.
- A change of memory forgets just the lowest reports that no longer fit, and leaves every other report, both marks and every block's plan as they were. Setting the same size changes nothing.
- No other call changes the size. Nor does one forget a report, or make a piece too old, unless it leaves the record full.
- A tuner with a memory of 1 is unmeasured. Once a piece that you reported is forgotten, no piece at or below it ever has a fate again. The way to change route rests on these two facts.

**Marks**
- `set_marks` fails exactly when the section on marks says, and then nothing changes. Otherwise each mark moves up to the number given, and never back. No other call moves them.
- A report or span that reaches the sent mark changes nothing.
- Moving a mark gives no piece a fate and changes none, except that a piece may become too old.
- Two new tuners with the same memory have the same record and tally if they've accepted the same news of settled pieces, in any order, in spans or not, and with any marks or none. That still holds if both have the same changes of memory, so long as they've accepted the same news of settled pieces by each change.

No index or integer arithmetic can fail.

### Where the proofs stop
- They say what a call does if it returns, and nothing of its time or memory. Some about advice assume that fitting the channel and rating the plans return too. Those could only fail by running out of memory, or by one of the two panics about chances below.
- Chances and shares are floats, so rounding can decide between two that differ only in their last digits.
- They follow one Tuner through any sequence of the calls that `Call` in proved.stet lists. They don't cover replacing it with another, such as an earlier copy.
- If you change this package, a new public `edit self` method of Tuner has to prove the claims below that type, so it can't change a block's plan or what's recorded. Nothing holds other new code in redundancy.stet to them, such as a plain function that edits a Tuner's fields, or a method that edits a second Tuner or returns a changed one. There's no such code today.

## What's checked at run time
- Three panics remain: two that a calculated chance is from 0 to 1, and one that fewer than 2^56 blocks have been started.
- A number that you pass, such as a depth or a target, is checked against its type's range as it comes in.

## What's only tested
- Ratings agree with a sum over every pattern of losses, and with blocks sent over a simulated channel. A chance is 0 only on a channel that loses nothing.
- `Channel.step`, which gives the chances for two pieces some distance apart, agrees with single steps joined together, to seven digits at any depth. The ratings and their claims both use it.
- The fit's numerical search finds the best burst length, by a score that shares no code with it, with gaps of up to billions of pieces between reports. Its shortcut across long gaps changes no digit.
- The fit finds a simulated channel with all, half or a third of its pieces reported, and measures bursts of up to 300 million pieces.
- A Tuner offers the right plan while the channel is unmeasured, and gives the right reason for a refused span or refused marks.
- A tuner with marks has the fit and the advice of one without, which was given just the settled reports, in another order between changes of memory.
- `pass_on` counts a piece as arrived just if it came in time. The tuner itself never sees a time.
- The way to change route gives no advice on the old route's reports, in any order of reports and marks. The tests run this README's own lines of code.
- Listing the plans is quick when few of them fit. So are replay and checked advice with 300,000 reports, the longest blocks or two million plans, and a change of memory with 300,000 reports. Those plans and reports together take under 15 s on a record with one short outage.
- A vast span is quick and small, whether or not it waits, and settling many long runs of losses is quick.
