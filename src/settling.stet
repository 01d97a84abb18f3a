// Moves the waiting reports that the settled mark has passed into the record.

import ./record { Record, no_more_are_kept_than_fit }
import ./reports { PieceNumber }
import ./waiting { Waiting }

// The settled mark is moving up from `from` to `mark`.
pub fn settle(edit record: Record, edit waiting: Waiting, from: PieceNumber, mark: PieceNumber) {
  proved require are_apart(record, waiting)

  claim has_settled(record, waiting, old record, old waiting, mark)

  // On a move of up to twice the memory, finding a surplus would cost more than it saves.
  if (mark - from) / 2 > record.memory {
    settle_without_surplus(edit record, edit waiting, mark)
  } else {
    settle_each_run(edit record, edit waiting, mark)
  }
}

// A run is added a piece at a time, so this first drops the surplus, which is the runs that later
// ones would only push out. More than the memory is left, so the floor still ends where adding them
// all would leave it.
fn settle_without_surplus(edit record: Record, edit waiting: Waiting, mark: PieceNumber) {
  proved require are_apart(record, waiting)

  claim has_settled(record, waiting, old record, old waiting, mark)

  start = waiting.start_of_highest(record.memory, mark)
    else return settle_each_run(edit record, edit waiting, mark)
  waiting.drop_below(start)
  settle_each_run(edit record, edit waiting, mark)

  // So each piece that was dropped is too old, as if it had been added and pushed out.
  prove start <= record.floor by {
    if start > record.floor {
      no_more_are_kept_than_fit(record, (old waiting).pieces_between(start, mark))
    }
  }
}

fn settle_each_run(edit record: Record, edit waiting: Waiting, mark: PieceNumber) {
  proved require are_apart(record, waiting)

  claim has_settled(record, waiting, old record, old waiting, mark)

  spec var done = 0
  while waiting.pop_below(mark) is some(run) {
    invariant 0 <= done <= mark and has_settled(record, waiting, old record, old waiting, done)
    decreases mark - done

    // Each arrival is a run of its own, so a longer run is a span in which nothing arrived. A
    // single loss would do as a span too, but is quicker as a report.
    if run.first == run.last {
      record.add(run.last, run.fate)
    } else {
      record.add_span(run.first, run.last, [])
    }

    spec done = run.last + 1
  }
}

// The claims are written in terms of these definitions.

// Whether no piece is both in the record and waiting.
spec fn are_apart(record: Record, waiting: Waiting) -> Bool {
  every piece: PieceNumber { not record.has(piece) or waiting.fate_of(piece) is none }
}

// Whether just the reports below the mark have stopped waiting, and count like any others.
spec fn has_settled(
  record: Record,
  waiting: Waiting,
  old_record: Record,
  old_waiting: Waiting,
  mark: Int,
) -> Bool {
  has_only_made_room(record, old_record, old_waiting) and every piece: PieceNumber {
    waited = old_waiting.fate_of(piece)
    if piece < mark and waited is not none {
      waiting.fate_of(piece) is none and (piece < record.floor or record.fate_of(piece) == waited)
    } else {
      waiting.fate_of(piece) == waited
        and (piece < record.floor or record.fate_of(piece) == old_record.fate_of(piece))
    }
  }
}

// Whether the record has let pieces go only because it's full, and only up to one that was
// reported.
spec fn has_only_made_room(record: Record, old_record: Record, old_waiting: Waiting) -> Bool {
  if not record.only_forgets_when_full(old_record) { return false }
  gone = record.highest_let_go_since(old_record) else return true
  old_record.has(gone) or old_waiting.fate_of(gone) is not none
}
