// Scores a channel against reports the plain way, for tests. It shares no code with the fit.

import ./channel { Fate }

// The chances that a piece is lost if an earlier one arrived, and that it arrives if that was lost.
data Switch { to_lost: F64, to_arrived: F64 }

fn Switch.then(self, next: Switch) -> Switch {
  Switch {
    to_lost: @to_lost * (1.0 - next.to_arrived) + (1.0 - @to_lost) * next.to_lost,
    to_arrived: @to_arrived * (1.0 - next.to_lost) + (1.0 - @to_arrived) * next.to_arrived,
  }
}

// Doubles its way to `count`, which may be in the billions.
fn Switch.repeated(self, count: Int) -> Switch {
  var total = Switch { to_lost: 0.0, to_arrived: 0.0 }, doubled = self, left = count
  while left > 0 {
    if left % 2 == 1 { total = total.then(doubled) }
    doubled = doubled.then(doubled)
    left /= 2
  }

  total
}

// Returns the log of the chance of each report's fate given the one before, along with the two
// imagined pieces that NOTES.md describes. The reports are in order of piece number.
pub fn plain_score(loss_rate: F64, correlation: F64, reports: [(Int, Fate)]) -> F64 {
  one = Switch {
    to_lost: loss_rate * (1.0 - correlation),
    to_arrived: (1.0 - loss_rate) * (1.0 - correlation),
  }

  var total = (correlation * (1.0 - correlation)).ln(), before: (Int, Fate)? = none
  for (piece, fate) in reports {
    if before is some((earlier_piece, earlier_fate)) {
      across = one.repeated(piece - earlier_piece)
      switches = if earlier_fate is :lost { across.to_arrived } else { across.to_lost }
      total += if fate == earlier_fate { (1.0 - switches).ln() } else { switches.ln() }
    }

    before = (piece, fate)
  }

  total
}
