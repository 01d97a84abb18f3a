// How far a sender has got, which decides whether a report is refused, waits or counts at once.

import ./reports { PieceNumber }

// All that's been sent is below `sent`, and no more news is expected of the pieces below `settled`.
pub data Marks { sent: PieceNumber, settled: PieceNumber } where settled <= sent

pub type BadMarks =
  | settled_above_sent
  // The reports that came before the first marks may be of pieces that were never sent.
  | after_reports

BadMarks is Shown {
  fn text(self) -> Text {
    match self {
      :settled_above_sent => "the settled mark is above the sent mark"
      :after_reports => "the first marks have to come before the first report"
    }
  }
}
