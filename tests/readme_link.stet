// The README's limits and link, which many tests use. This isn't a .tests file,
// so that test/largest.stet can import it too.

import redundancy { Fate, Limits, PieceNumber, Tuner }

pub const readme_limits = Limits {
  block_sizes: [8, 16, 32],
  repair_counts: [0, 1, 2, 4, 8, 16],
  depths: [1, 2, 4, 8],
  max_overhead_percent: 50,
  max_delay: 300ms,
  piece_interval: 1ms,
}

// The README's link loses the last 3 pieces of each 100.
pub fn readme_fate(piece: PieceNumber) -> Fate { lost_if(piece % 100 >= 97) }

// Its better route loses one piece in 1,000.
pub fn better_fate(piece: PieceNumber) -> Fate { lost_if(piece % 1_000 == 999) }

pub fn lost_if(is_lost: Bool) -> Fate {
  if is_lost { :lost } else { :arrived }
}

// Reports the pieces of the README's link from `first` up to but not including `end`.
pub fn report_readme_link(edit tuner: Tuner, first: PieceNumber, end: PieceNumber) {
  for piece in first..end { tuner.report(piece, readme_fate(piece)) }
}
