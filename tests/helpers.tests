// Two sets of limits, and short ways to write plans, counts and checked advice.

import redundancy { BlockSize, Depth, Limits, Plan, RepairCount, Replay, Tally, Tuner }

pub const roomy = Limits {
  block_sizes: [4, 8, 16],
  repair_counts: [0, 1, 2, 3, 4, 6, 8],
  depths: [1, 2, 4, 8, 16],
  max_overhead_percent: 50,
  max_delay: 400ms,
  piece_interval: 1ms,
}

// Several of these plans have the same overhead and delay, so that ties come up.
pub const small_limits = Limits {
  block_sizes: [1, 2, 4],
  repair_counts: [0, 1, 2],
  depths: [1, 2, 4],
  max_overhead_percent: 100,
  max_delay: 12ms,
  piece_interval: 1ms,
}

pub fn plan(block_size: BlockSize, repair_count: RepairCount, depth: Depth) -> Plan {
  Plan { block_size, repair_count, depth }
}

pub fn tally_of(arrived: Int, lost: Int) -> Tally { Tally { arrived, lost } }

pub fn counts(survived: Size, failed: Size, undecided: Size) -> Replay {
  Replay { survived, failed, undecided }
}

pub fn summary(tuner: Tuner) -> Text {
  (verdict, rating) = match tuner.advise_checked() {
    :confirmed(cheapest) => ("confirmed", cheapest)
    :provisional(cheapest) => ("provisional", cheapest)
    :unreachable(closest) => ("unreachable", closest)
    :unmeasured(cautious) => return "unmeasured: {cautious}"
  }

  replay = rating.replay
  "{verdict}: {rating.plan}, {(replay.survived, replay.failed, replay.undecided)}"
}
