// What a caller says of its pieces, and the answers that it gets.

import ./channel { Fate }

// Pieces are numbered in the order that they're sent on the channel.
pub type PieceNumber = Int where it >= 0

pub data Report { piece: PieceNumber, fate: Fate }

pub data Tally { arrived: Int, lost: Int }

// What became of a report.
pub type Receipt =
  | recorded
  // The piece had been reported lost, and now counts as having arrived.
  | corrected
  // It was known already, or it says that a piece was lost which is known to have arrived.
  | repeated
  // The record is full of later pieces, or once was. This one may have been counted and
  // forgotten, so it's left out.
  | too_old
  // The piece is at or above the sent mark, so the report counts as never made.
  | not_sent

pub type BadSpan = backward | arrival_outside(Int) | not_sent

BadSpan is Shown {
  fn text(self) -> Text {
    match self {
      :backward => "the span's last piece comes before its first"
      :arrival_outside(piece) => "piece {piece} isn't in the span"
      :not_sent => "the span's last piece hasn't been sent"
    }
  }
}

// Returns the receipt for a report that's taken, given what was known of its piece. An arrival
// overrules a loss.
pub fn receipt_given(known: Fate?, fate: Fate) -> Receipt {
  if known is none { return :recorded }
  if known == Fate.lost and fate is :arrived { :corrected } else { :repeated }
}

// The claims are written in terms of this definition.

// The fate that a span should leave a piece with, given what was known of it.
pub spec fn fate_after_span(
  known: Fate?,
  piece: Int,
  first: Int,
  last: Int,
  arrived: [Int],
) -> Fate? {
  if piece < first or piece > last { return known }
  if arrived.has(piece) or known == Fate.arrived { Fate.arrived } else { Fate.lost }
}
