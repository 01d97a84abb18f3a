# redundancy

A Stet package for senders that can't wait for a retry, and so add repair pieces to each block. You tell it which numbered pieces got through. It fits a two-state model of good spells and loss bursts, calculates the failure chance of every permitted block size, repair count and interleaving depth, and returns the cheapest plan that meets your target. It can also replay plans on your reports, and say when those confirm its advice. The encoding is up to you, and the package does no input or output.

Add it to your project with `stet add PATH_TO_THIS_FOLDER tuning/redundancy`.

```stet
import tuning/redundancy { Limits, PieceNumber, Tuner }

// Of a deadline of 500 ms, this is what's left once a group has had 300 ms to be sent.
const max_transit = 200ms

// A piece has arrived only if it came in time to be used. A later one is reported as lost.
fn pass_on(edit tuner: Tuner, piece: PieceNumber, transit: Duration) {
  tuner.report(piece, if transit <= max_transit { :arrived } else { :lost })
}

fn main() {
  limits = Limits {
    block_sizes: [8, 16, 32],            // Data pieces in a block.
    repair_counts: [0, 1, 2, 4, 8, 16],  // Repair pieces in a block.
    depths: [1, 2, 4, 8],                // Blocks that are interleaved.
    max_overhead_percent: 50,
    max_delay: 300ms,
    piece_interval: 1ms,
  }

  // At most one block in a thousand may fail. Confirming that takes a long memory.
  var tuner = Tuner(limits, 0.001, memory: 300_000)

  // 201,000 pieces have been sent, and those below 200,000 have arrived or timed out.
  (sent, settled) = (201_000, 200_000)
  tuner.set_marks(sent, settled)

  // Pass on what the receiver says of each piece, and report a loss when one times out. Here the
  // last 3 pieces of each 100 time out, and then turn up too late, so they stay lost.
  for piece in 0..sent {
    if piece % 100 < 97 {
      pass_on(edit tuner, piece, 40ms)
    } else if piece < settled {
      tuner.report(piece, :lost)
      pass_on(edit tuner, piece, 900ms)
    }
  }

  plan = match tuner.advise_checked() {
    :confirmed(cheapest) => cheapest.plan
    :provisional(cheapest) => {
      Log.line("the reports don't bear this plan out yet")
      cheapest.plan
    }
    :unmeasured(cautious) => cautious
    :unreachable(closest) => {
      Log.line("can't meet the target: at best {closest.risk} of blocks fail")
      closest.plan
    }
  }

  Console.print("{plan}")  // 32+8 at depth 4

  group = tuner.start_group(plan)
  for at, slot in group.sending_order() {
    // Encode and send the piece here, under the channel's next piece number.
    Console.print("number {sent + at} is piece {slot.index} of block {slot.block}")
    tuner.set_marks(sent + at + 1, settled)
  }

  for block in group.blocks() { tuner.finish_block(block) }
}
```

demo/main.stet is a whole sender on a simulated link whose losses change. It then tries both kinds of advice on a link whose bursts lose only some pieces. Build it with `stet build demo/main.stet -o tmp/demo`, and run `tmp/demo`.

## The calls

| Call | What it does |
|-|-|
| `Tuner(limits, target, memory: 10_000)` | Makes a tuner that learns from the `memory` highest-numbered settled reports. It fails if no plan fits the limits. |
| `set_memory(memory)`, `memory()` | Changes the memory at any time, and reads it. See "Following a change of route". |
| `set_marks(sent, settled)` | Says that all you've sent is below `sent`, and that you expect no more news of the pieces below `settled`. Neither mark goes back. It fails if `settled` is above `sent`, or if the tuner has reports and has never had marks. |
| `report(piece, fate)` | Reports one piece as `:arrived` or `:lost`, in any order and any number of times. |
| `report_span(first, last, arrived)` | Reports that of these pieces, the listed ones arrived in time and the rest were lost. |
| `advise()` | Goes by the fit alone. Returns the cheapest adequate plan, or the closest if the target is unreachable, or a cautious one if the channel is unmeasured. |
| `advise_checked()` | Goes by the fit and by replay, and says whether the plan is confirmed. See below. |
| `replay(plan)` | Counts the trials of any plan, even one outside the limits, that `survived`, `failed` or are `undecided`. |
| `start_group(plan)` | Starts `plan.depth` interleaved blocks. It fails if the plan is outside the limits. |
| `plan_of(block)`, `finish_block(block)` | Looks up a block's plan, and forgets it. Finish each block, or its entry stays in memory. |
| `channel()`, `tally()`, `fate_of(piece)` | Shows the fitted model, and the reports behind it. |
| `Planner(limits, target)` | Has `advise(channel)` and `ratings(channel)`, for a channel that you know already. |
| `failure_chance(channel, plan)` | Rates one plan. |

- **Cost** is overhead, or repair pieces per data piece. Ties go to the shorter delay.
- **Delay** is the time to send one group: depth × (data + repair) × `piece_interval`. Take the time in transit off your deadline to get `max_delay`. A Duration is whole microseconds, so round the interval up.
- **A block survives** if it loses no more pieces than it has repair pieces, as with Reed-Solomon. A code that needs a few spare pieces will fail more often than its rating says.
- **Number pieces in the order they're sent,** data and repair alike, from 0 or any higher number. The numbers mustn't wrap around or start again.
- **Give marks before your first report, and keep both moving.** A report at or above the sent mark is answered `:not_sent`, a span that ends there is refused whole, and both count as never made. Any other report at or above the settled mark *waits*: it shows in `fate_of` and can be corrected, but has no part in the tally, the fit or the advice until that mark passes it. So if you find losses by a timeout, keep the settled mark that far behind.
- **Without marks,** every report is believed and counts at once. Losses that are reported late then make the channel look cleaner than it is, and one corrupt span from far ahead pushes out every real report.
- **A piece has arrived only if it came in time to be used.** Report a later one as lost, and leave it out of a span's arrivals. What matters is when the piece came, and not when you heard of it. The tuner can't tell a late piece from late news, so an arrival always overrules a loss, and passing on late pieces as arrivals would make a slow link look clean.
- **Report losses too.** A piece with no report is unknown, even below the settled mark, so a channel looks perfectly clean if only its arrivals are reported.
- **Report runs of neighboring pieces.** The advice is `:unmeasured` unless some two of the reports that the tuner learns from are at most 8 pieces apart. That rule has a limit: a few close reports, even one pair, are enough to pass it. If the rest are further apart than a burst is long, they can't show it, and a plan that's called adequate may still be far too weak.
- **A failure chance is only as good as the fit,** and has no safety margin. A fit that has seen few bursts is rough, so for a channel that seldom loses anything, raise `memory` or tighten the target. On a channel whose bursts lose only some of their pieces, blocks can fail a hundred times as often as their rating says. Checked advice catches that, if the reports show it.

With the default memory and a few hundred plans, a report takes under 0.1 µs and `advise` about 0.2 ms, or 20 ms if the gaps between reports are all different. With two million plans, `advise` takes about 0.1 s, and the longest block (65,535 + 65,535) takes about 7 s to rate. Only the plans that fit the limits cost time, so the lists can be long. `sending_order` takes 16 bytes for each piece in the group.

**Waiting reports cost memory** on top of `memory`, with no limit but the gap between your marks, so they pile up if the settled mark stops. Each takes about 30 bytes, and up to about twice that. In a span, each arrival costs that much, and so does each unbroken run of losses, however long. A report that waits takes about 0.3 µs in all, or 2 µs if ten million are waiting and they come in no order. Moving the settled mark takes time for each arrival and each run of losses that it passes, and at worst to fill the memory three times, however many pieces they cover.

## Replay and checked advice
The **record** is the reports that the tuner learns from, so it has none that are waiting or forgotten. A **trial** is one block laid on it: data + repair pieces, `depth` apart. One starts at each piece of the record, unless it would end above the highest. A trial *survived* if at least as many of its pieces are known to have arrived as the plan has data pieces, and *failed* if more are known to be lost than it has repair pieces. Otherwise it's *undecided*. A **hole** is a run of 8 or more unreported pieces between two reports of the record, as when an outage takes your feedback down too.

A plan's **risk** is the greater of its fitted failure chance and the share of its trials that failed, or the chance alone if it has no trials. `advise_checked` chooses as `advise` does, but by risk. Neither it nor `replay` changes the tuner.

| Checked advice | What it gives |
|-|-|
| `:confirmed` | The cheapest plan whose risk meets the target, and the record bears it out. It has some trials, and two shares are at most the target: (failed trials + undecided trials + pieces in holes) / (all trials + pieces in holes), and (pieces in one group) / (all trials). |
| `:provisional` | That same plan, if the record doesn't bear it out. A dearer plan is never preferred for being confirmed. |
| `:unreachable` | The plan with the least risk, if no permitted plan's risk meets the target. |
| `:unmeasured` | The same cautious plan as `advise`. |

The first three have the `plan`, its `failure_chance`, its `risk` and its `replay`.

- **"Confirmed" speaks only of the record, and the channel may do worse.** It may change, or have bursts too rare for the record to hold. Trials overlap too, so they're less evidence than their number suggests. In the demo, with a target of 0.1%, the adequate plan goes on to fail 2.34% of its blocks, and the confirmed one 0.14%.
- **Nothing above the record's highest piece is seen,** even if the marks have passed it. So while your feedback is down, a plan that was confirmed stays confirmed. The silence becomes a hole only once a later report is settled.
- **A hole can only keep a plan provisional.** Its pieces aren't counted as lost, and it has no say in a replay's counts, a risk or which plan is chosen. It counts until you report its pieces, or the reports below it are forgotten.
- **A provisional plan may not have been tried at all.** One that's longer than the record has no trials, and on a sparse record nearly all are undecided. Its risk then rests on the fit.
- **The default memory is seldom enough to confirm a plan.** A record with no gaps needs (pieces in a group) / target + (data + repair − 1) × depth reports. At a target of 0.001, that's 160,156 for 32+8 at depth 4, and 300,000 is enough for any plan in the example. The default of 10,000 can't confirm a group of more than 10 pieces at that target. Holes, and gaps that leave trials undecided, can keep a plan provisional at any length. A longer memory also follows a change more slowly, unless you lower it for a while.
- **Memory:** a kept report takes about 11 bytes if they come in order, so 300,000 take about 3 MB. While either call runs, it takes 16 more for each report, and 16 for each level of the plan's depth.
- **Time:** a replay takes 10 to 25 ns for each report in the record, or about 4 ms for 300,000, whatever the gaps or the block's length. Checked advice costs an `advise`, and a replay of each plan whose rating alone would beat the answer. With the example's limits that's 0.2 to 1.5 ms for 10,000 reports, and 6 to 70 ms for 300,000, so don't ask before every group. If the gaps between 300,000 reports are all different, the fit takes it to about 0.6 s. With two million plans it takes 0.07 to 0.5 s on most records, and took 5 s on 300,000 reports with a run of 400 losses.
- **It can be slow if no plan meets the target, or only a dear one,** since nearly every plan that the fit favors is then replayed. With 16,270 plans and 300,000 reports, it took 36 s to find a dear plan, and 45 s to find that none would do. With two million plans and a run of 2,000 losses in those reports, it took 5.5 minutes. At worst every plan is replayed, which at nearly 3 ms each would take about an hour and a half.

## Following a change of route
Set the memory to 1 when the route changes. Raise it again once the tuner has forgotten a piece of the new route that you reported, since every piece of the old route is then too old for good.

```stet
// The route has changed, and the next piece is the first on the new one.
changed_at = sent
var watched: PieceNumber? = none
tuner.set_memory(1)

// Later, after each report. For a span that's accepted, take its first piece on the new route.
if watched is none and changed_at <= piece < sent { watched = piece }
if watched is some(first) and tuner.fate_of(first) is none { tuner.set_memory(300_000) }
```

Until the memory is raised, the advice is `:unmeasured`, with its cautious plan. From then on it goes by the new route alone, whether that's better or worse. You can report a batch before or after the settled mark passes it, and go on reporting the old route's last pieces. The cost is the new route's first reports: those that settle before the memory is raised are forgotten, all but one.

Say that the example's link now loses one piece in 1,000, and you report in batches of 1,000. After 10,000 reports the advice has gone from 32+8 to 32+1. By 70,000 it's at depth 1, and confirmed. Going from a clean link to the example's, 8+0 is dropped at once, and after 10,000 reports the advice is 32+8 at depth 4.

- **Lowering** forgets the lowest-numbered settled reports at once, until the rest fit. The tally, the fit, replays and advice go by what's left, so the channel may become unmeasured. Lowering from 300,000 reports takes about 3 ms, and from 30 million about 2 s.
- **Raising** keeps every report, and nothing more is forgotten until the new memory is full. So if you raise it too soon, the old route's last reports stay for a long time.
- **What's forgotten stays forgotten.** The new room is for settled reports, in any order, above the highest piece that was forgotten or answered `:too_old`. A report at or below that piece is still too old, even if it's the first for its piece, since the tuner can't tell it from a repeat.
- **Waiting reports, the marks and the blocks under way aren't touched.** A waiting report comes under whatever memory there is when the settled mark passes it. Setting the same size changes nothing.

## What's proved
The proofs about advice go by the fitted channel and the calculated failure chances. **That the fit finds the right burst length, and that the calculation gives a block's true chance on that channel, are only tested.** Nothing proves that your link behaves like the model.

**Plans**
- Every plan that's advised, or that a block starts with, is within the overhead and delay limits and uses only the numbers that you listed. A tuner is refused only if no plan fits, and a group only if its plan doesn't.
- Every permitted plan is rated once, and its rating is what `failure_chance` gives for that plan and channel, whichever other plans are rated with it.
- A block of one piece with no repair gets the same rating at every depth.
- An adequate plan's rating meets the target, and no permitted plan that meets it is cheaper. On a measured channel, the target is called unreachable exactly when no permitted plan meets it, and then the closest is given. Ties are broken as NOTES.md says.
- A Tuner's advice is unmeasured exactly when no two reports in the record are at most 8 pieces apart.

**Replay and checked advice**
- The record has just the settled reports that are kept, and a replay's three counts are those that looking up each piece of each trial would give.
- However the pieces missing from the record turn out, a trial counted as failed did fail, and one counted as survived did survive.
- A confirmed or provisional plan's risk meets the target, and no permitted plan whose risk meets it is cheaper. Risk counts only the trials that are known to have failed, so a provisional plan may have survived none.
- On a measured channel, checked advice is unreachable exactly when no permitted plan's risk meets the target, and then gives the plan with the least risk.
- Ties are broken as in `advise`, with risk in place of failure chance. The chance, risk and counts that come with a plan are its own.
- The chosen plan is called confirmed exactly when the record bears it out, holes included, as the table of checked advice says. That leaves out any silence above the record's highest piece or below its lowest. A gap of 7 pieces or fewer counts only through the trials that it leaves undecided.
- Checked advice works out the risk of no plan whose rating alone would lose to the plan that it gives. How long the others take is only tested.
- Checked advice is unmeasured exactly when `advise` is, and then gives the same plan.

**Blocks**
- A block keeps the plan it started with until it's finished, whatever else is called. A finished block never gets another plan.
- `finish_block` forgets just that block, and says whether it was under way.
- A group's sending order has each piece of its blocks once, and puts each block's pieces `depth` apart.

**Reports**
- Repeating a report or a span that was accepted changes nothing, whatever was called in between, `set_marks` and `set_memory` included. A report that was too old counts as accepted.
- A piece is only recorded as lost if a report said so.
- An accepted report or span gives each of its pieces the fate that it says, unless the piece is known to have arrived or is too old. Any other piece stays as it was, unless it's now too old.
- Only a settled piece can be too old. Either the memory is full of later pieces, or it's at or below a reported piece that was let go when the memory was full or lowered.
- A report's receipt says what became of it. A span is refused only if it runs backward, lists an arrival outside itself or reaches the sent mark, and then nothing changes.
- The tally and the fitted loss rate come from just the record. That the fitted burst length does too is only tested, apart from the step that pairs each report with the one before.

**Memory**
- The record never has more reports than the memory that you last set, and no other call changes that size.
- A change of memory forgets just the lowest-numbered settled reports that no longer fit. Every other report, both marks and every block's plan stay as they were. Setting the same size changes nothing at all.
- No other call forgets a report, or makes a piece too old, unless it leaves the memory full.
- A tuner with a memory of 1 is unmeasured. Once a piece that you reported is forgotten, no piece at or below it ever has a fate again. The way to change route rests on these two, and its own lines are only tested.

**Marks**
- Marks are refused exactly when the table of calls says, and then nothing changes. Otherwise each moves up to the number given, and never back. No other call moves them.
- A report or span that reaches a piece at or above the sent mark changes nothing.
- Moving a mark gives no piece a fate and changes none, except that a piece may become too old.
- Two new tuners with the same memory have the same record and tally if they've accepted the same news of settled pieces. The order doesn't matter, nor which reports came in spans, nor when the marks moved, nor whether one tuner has no marks. That their fits and advice are then equal is only tested.
- That still holds if both have the same changes of memory, so long as they've accepted the same news of settled pieces by each change. It can matter whether a report settles before a change or after it.

No index or integer arithmetic can fail.

### Where the proofs stop
- They say what a call does if it returns, and nothing of its time or memory. Some about advice assume that fitting the channel and rating the plans return too. Those could only fail by running out of memory, or by one of the two panics about chances below.
- Chances and shares are floats, so rounding can decide between two that differ only in their last digits.
- They follow one Tuner through any sequence of today's calls, which `Call` in proved.stet lists. They don't cover replacing it with another, such as an earlier copy, which can give a block another plan.
- If you change this package, a new public `edit self` method of Tuner has to prove the claims below that type, so it can't change a block's plan or what's recorded. Nothing holds other new code in redundancy.stet to them, such as a plain function that edits a Tuner's fields, or a method that edits a second Tuner or returns a changed one. There's no such code today.

## What's checked at run time
- Three panics remain: two that a calculated chance is from 0 to 1, and one that fewer than 2^56 blocks have been started.
- A number that you pass, such as a depth or a target, is checked against its type's range as it comes in.

## What's only tested
- Failure chances, against a sum over every pattern of losses, and against blocks sent over a simulated channel. A chance is 0 only on a channel that loses nothing.
- `Channel.step`, which gives the chances for two pieces some distance apart, against single steps joined together, to seven digits at any depth. The ratings and their claims both use it.
- That listing the plans is quick when few of them fit.
- That the fitted correlation is the best one, against a score that shares no code with the fit, with gaps of up to billions of pieces between reports. It's found by a numerical search.
- That the fit finds a simulated channel with all, half or a third of its pieces reported, and measures bursts of up to 300 million pieces.
- Which plan a Tuner offers while the channel is unmeasured, and which reason is given for a refused span or refused marks.
- That a tuner with marks has the fit and the advice of one without, which was given just the settled reports, in another order between changes of memory.
- That the example's way of reporting counts a piece as arrived just if it came in time. The tuner itself never sees a time.
- That the way to change route gives no advice on the old route's reports, in any order of reports and marks. The tests run this README's own lines of code.
- That the fit's shortcut across long gaps changes no digit.
- That replay and checked advice are quick, with 300,000 reports, the longest blocks or two million plans, and that those plans and reports together take under 15 s on a record with one short outage.
- That a change of memory is quick with 300,000 reports.
- That a vast span is quick and small, whether or not it waits, and that settling many long runs of losses is quick.
