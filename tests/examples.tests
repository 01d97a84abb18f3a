// The README's limits and link, and short ways to write plans and counts.

import redundancy { BlockSize, Depth, Fate, Limits, PieceNumber, Plan, RepairCount, Replay }

pub const readme_limits = Limits {
  block_sizes: [8, 16, 32],
  repair_counts: [0, 1, 2, 4, 8, 16],
  depths: [1, 2, 4, 8],
  max_overhead_percent: 50,
  max_delay: 300ms,
  piece_interval: 1ms,
}

// The README's link loses the last 3 pieces of each 100.
pub fn readme_fate(piece: PieceNumber) -> Fate { lost_if(piece % 100 >= 97) }

pub fn lost_if(is_lost: Bool) -> Fate {
  if is_lost { :lost } else { :arrived }
}

pub fn plan_of(block_size: BlockSize, repair_count: RepairCount, depth: Depth) -> Plan {
  Plan { block_size, repair_count, depth }
}

pub fn counts(survived: Size, failed: Size, undecided: Size) -> Replay {
  Replay { survived, failed, undecided }
}
