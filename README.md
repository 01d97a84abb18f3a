# redundancy

A Stet package for senders that can't wait for a retry, and so add repair pieces to each block. You tell it which numbered pieces got through. It fits a two-state model of good spells and loss bursts, calculates the failure chance of every permitted block size, repair count and interleaving depth, and returns the cheapest plan that meets your target. The encoding is up to you, and the package does no input or output.

Add it to your project with `stet add PATH_TO_THIS_FOLDER tuning/redundancy`.

```stet
import tuning/redundancy { Limits, Tuner }

fn main() {
  limits = Limits {
    block_sizes: [8, 16, 32],            // Data pieces in a block.
    repair_counts: [0, 1, 2, 4, 8, 16],  // Repair pieces in a block.
    depths: [1, 2, 4, 8],                // Blocks that are interleaved.
    max_overhead_percent: 50,
    max_delay: 300ms,
    piece_interval: 1ms,
  }

  // At most one block in a thousand may fail.
  var tuner = Tuner(limits, 0.001)

  // Pass on what the receiver says. Here the last 3 pieces of each 100 were lost.
  for piece in 0..5_000 { tuner.report(piece, if piece % 100 < 97 { :arrived } else { :lost }) }

  plan = match tuner.advise() {
    :adequate(cheapest) => cheapest.plan
    :unmeasured(cautious) => cautious
    :unreachable(closest) => {
      Log.line("can't meet the target: at best {closest.failure_chance} of blocks fail")
      closest.plan
    }
  }

  Console.print("{plan}")  // 32+8 at depth 4

  group = tuner.start_group(plan)
  for slot in group.sending_order() {
    // Encode and send the piece here, under the channel's next piece number.
    Console.print("piece {slot.index} of block {slot.block}")
  }

  for block in group.blocks() { tuner.finish_block(block) }
}
```

demo/main.stet is a whole sender on a simulated link whose losses change. Build it with `stet build demo/main.stet -o tmp/demo`, and run `tmp/demo`.

## The calls

| Call | What it does |
|-|-|
| `Tuner(limits, target, memory: 10_000)` | Makes a tuner that learns from the `memory` highest-numbered reports. It fails if no plan fits the limits. |
| `report(piece, fate)` | Reports one piece as `:arrived` or `:lost`, in any order and any number of times. |
| `report_span(first, last, arrived)` | Reports that of these pieces, the listed ones arrived and the rest were lost. |
| `advise()` | Returns the cheapest adequate plan, or the closest if the target is unreachable, or a cautious one if there are no reports. |
| `start_group(plan)` | Starts `plan.depth` interleaved blocks. It fails if the plan is outside the limits. |
| `plan_of(block)`, `finish_block(block)` | Looks up a block's plan, and forgets it. Finish each block, or its entry stays in memory. |
| `channel()`, `tally()`, `fate_of(piece)` | Shows the fitted model, and the reports behind it. |
| `Planner(limits, target)` | Has `advise(channel)` and `ratings(channel)`, for a channel that you know already. |
| `failure_chance(channel, plan)` | Rates one plan. |

- **Cost** is overhead, or repair pieces per data piece. Ties go to the shorter delay.
- **Delay** is the time to send one group: depth × (data + repair) × `piece_interval`. Take the time in transit off your deadline to get `max_delay`.
- **A block survives** if it loses no more pieces than it has repair pieces, as with Reed-Solomon. A code that needs a few spare pieces will fail more often than its rating says.
- **Number pieces in the order they're sent,** data and repair alike, from 0 or any higher number. The numbers mustn't wrap around or start again.
- **Report losses as well as arrivals.** A piece with no report is unknown, so a channel whose losses are never reported looks clean.
- **A failure chance is only as good as the fit,** and has no safety margin. A fit that has seen few bursts is rough, so for a channel that seldom loses anything, raise `memory` or tighten the target.

With the default memory and a few hundred plans, a report takes under 0.1 µs and `advise` about 0.2 ms. With two million plans, `advise` takes about 0.1 s, and the longest block (65,535 + 65,535) takes about 7 s to rate.

## What's proved
- Every plan that's advised, or that a block starts with, is within the overhead and delay limits and uses only the numbers that you listed.
- Every permitted plan is rated. Going by those ratings, an adequate plan meets the target and no plan that meets it has less overhead. The target is called unreachable only if no plan meets it, and then the closest plan is given. Calculating the ratings is only tested.
- A block keeps the plan it started with until it's finished, whatever else is called, and never has one again.
- A group's sending order puts each block's pieces `depth` apart.
- Repeating a report or a span changes nothing, whatever was called in between.
- A piece is only recorded as lost if a report said so. The tally, and the list of reports that the fit reads, come from just those records. The fit's arithmetic is only tested.
- No index or integer arithmetic can fail. Three panics remain, which are checked at run time: two that a calculated chance is from 0 to 1, and one that fewer than 2^56 blocks have been started. A number that you pass, such as a depth or a target, is checked against its type's range as it comes in.

## What's only tested
- Failure chances, against a sum over every pattern of losses, and against blocks sent over a simulated channel.
- The fit, on simulated channels with all or only some of their pieces reported.
- How ties between plans are broken, against a plain sort of all the plans.
- That the order of the reports doesn't matter, and that a span equals a report for each of its pieces.
