// Follows the README's directions, as a sender would.

import redundancy { PieceNumber, Tally, Tuner }
import ./examples { lost_if, readme_fate, readme_limits, summary }

// Of a deadline of 500 ms, this is what's left once a group has had 300 ms to be sent.
const max_transit = 200ms

// A piece has arrived only if it came in time to be used. A later one is reported as lost.
fn pass_on(edit tuner: Tuner, piece: PieceNumber, transit: Duration) {
  tuner.report(piece, if transit <= max_transit { :arrived } else { :lost })
}

fn tuner_on_readme_link() -> Tuner {
  var tuner = Tuner(readme_limits, 0.001, memory: 300_000)
  tuner.set_marks(300_000, 300_000)
  for piece in 0..300_000 { tuner.report(piece, readme_fate(piece)) }
  tuner
}

test "pieces that turn up too late to be used don't weaken the plan" {
  var tuner = tuner_on_readme_link()
  for piece in 0..300_000 {
    if readme_fate(piece) is :lost { pass_on(edit tuner, piece, max_transit + 1us) }
  }

  expect summary(tuner) == "confirmed: 32+8 at depth 4, (299844, 0, 0)"
}

test "late news of a piece that came in time still overrules its loss" {
  var tuner = tuner_on_readme_link()
  expect summary(tuner) == "confirmed: 32+8 at depth 4, (299844, 0, 0)"
  expect tuner.report(97, :arrived) == :corrected
  expect tuner.tally() == Tally { arrived: 291_001, lost: 8_999 }
}

type Millis = Int where 0 <= it <= 400
type Piece = Int where 0 <= it < 4
type News = timed_out(Piece) | came(Piece)

test "a piece counts as arrived just if it came in time, whenever the sender hears of it" (
  transits: [Millis; 4],
  news: List<News>,
) {
  var tuner = Tuner(readme_limits, 0.001)
  tuner.set_marks(4, each(0, 4))
  for item in news {
    match item {
      :timed_out(piece) => tuner.report(piece, :lost)
      :came(piece) => pass_on(edit tuner, piece, Duration.from_ms(transits[piece]))
    }
  }

  for piece in 0..4 {
    if news.has(:came(piece)) {
      expect tuner.fate_of(piece) == lost_if(transits[piece] > 200)
    }
  }
}
