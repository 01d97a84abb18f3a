// The README's limits and link, and short ways to write plans, counts and checked advice.

import redundancy { BlockSize, Depth, Fate, Limits, PieceNumber, Plan, RepairCount, Replay, Tuner }

pub const readme_limits = Limits {
  block_sizes: [8, 16, 32],
  repair_counts: [0, 1, 2, 4, 8, 16],
  depths: [1, 2, 4, 8],
  max_overhead_percent: 50,
  max_delay: 300ms,
  piece_interval: 1ms,
}

// The README's link loses the last 3 pieces of each 100.
pub fn readme_fate(piece: PieceNumber) -> Fate { lost_if(piece % 100 >= 97) }

pub fn lost_if(is_lost: Bool) -> Fate {
  if is_lost { :lost } else { :arrived }
}

pub fn plan_of(block_size: BlockSize, repair_count: RepairCount, depth: Depth) -> Plan {
  Plan { block_size, repair_count, depth }
}

pub fn counts(survived: Size, failed: Size, undecided: Size) -> Replay {
  Replay { survived, failed, undecided }
}

pub fn summary(tuner: Tuner) -> Text {
  (verdict, rating) = match tuner.advise_checked() {
    :confirmed(cheapest) => ("confirmed", cheapest)
    :provisional(cheapest) => ("provisional", cheapest)
    :unreachable(closest) => ("unreachable", closest)
    :unmeasured(cautious) => return "unmeasured: {cautious}"
  }

  replay = rating.replay
  "{verdict}: {rating.plan}, {(replay.survived, replay.failed, replay.undecided)}"
}
