// What a caller says of its pieces, and the answers that it gets.

import ./channel { Fate }

// Pieces are numbered in the order that they're sent on the channel.
pub type PieceNumber = Int where it >= 0

pub data Report { piece: PieceNumber, fate: Fate }

pub data Tally { arrived: Int, lost: Int }

// What became of a report.
pub type Receipt =
  | recorded
  // The piece had been reported lost, and now counts as having arrived.
  | corrected
  // It was known already, or it says that a piece was lost which is known to have arrived.
  | repeated
  // The history is full of later pieces, or once was. This one may have been counted and
  // forgotten, so it's left out.
  | too_old
  // The piece is at or above the sent mark, so the report counts as never made.
  | not_sent

pub type BadSpan = backward | arrival_outside(Int) | not_sent

BadSpan is Shown {
  fn text(self) -> Text {
    match self {
      :backward => "the span's last piece comes before its first"
      :arrival_outside(piece) => "piece {piece} isn't in the span"
      :not_sent => "the span's last piece hasn't been sent"
    }
  }
}
