// Limits with room for many plans, and short ways to write plans, counts and checked advice.

import redundancy { BlockSize, Depth, Limits, Plan, RepairCount, Replay, Tuner }

pub const roomy = Limits {
  block_sizes: [4, 8, 16],
  repair_counts: [0, 1, 2, 3, 4, 6, 8],
  depths: [1, 2, 4, 8, 16],
  max_overhead_percent: 50,
  max_delay: 400ms,
  piece_interval: 1ms,
}

pub fn plan(block_size: BlockSize, repair_count: RepairCount, depth: Depth) -> Plan {
  Plan { block_size, repair_count, depth }
}

pub fn counts(survived: Size, failed: Size, undecided: Size) -> Replay {
  Replay { survived, failed, undecided }
}

pub fn summary(tuner: Tuner) -> Text {
  (verdict, rating) = match tuner.advise_checked() {
    :confirmed(cheapest) => ("confirmed", cheapest)
    :provisional(cheapest) => ("provisional", cheapest)
    :unreachable(closest) => ("unreachable", closest)
    :unmeasured(cautious) => return "unmeasured: {cautious}"
  }

  replay = rating.replay
  "{verdict}: {rating.plan}, {(replay.survived, replay.failed, replay.undecided)}"
}
