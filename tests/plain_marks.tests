// Compares a tuner that has marks with a plain list of the reports that it accepted.

import random
import redundancy { Fate, Limits, PieceNumber, Receipt, Tuner }

const limits = Limits {
  block_sizes: [4],
  repair_counts: [0, 2, 4],
  depths: [1, 4],
  max_overhead_percent: 100,
  max_delay: 100ms,
  piece_interval: 1ms,
}

const piece_count = 16

type Piece = Int where 0 <= it < piece_count
type Memory = Int where 1 <= it <= piece_count

type Step =
  | marks(Piece, Piece)
  | report(Piece, Fate)
  | span(Piece, Piece, List<Piece>)
  | memory(Memory)

// `start` has no marks, and was given the reports that settled before the last change of memory.
// `accepted` has all the others.
type Model { start: Tuner, sent: Int, settled: Int, accepted: List<(PieceNumber, Fate)> = [] }

// Returns a tuner without marks that's given just the settled reports, in an order of its own.
fn Model.unmarked(self) -> Tuner {
  var reports = @accepted.filter(((piece, _)) => piece < @settled)
  var rng = random.new(reports.size), tuner = copy @start
  rng.shuffle(edit reports)
  for (piece, fate) in reports { tuner.report(piece, fate) }
  tuner
}

// What the accepted reports say of a piece, with nothing forgotten.
fn Model.reported_fate(self, piece: PieceNumber) -> Fate? {
  [Fate.arrived, :lost].first_where(fate => @accepted.has((piece, fate)))
}

fn Model.receipt_for(self, piece: PieceNumber, fate: Fate) -> Receipt {
  if piece >= @sent { return :not_sent }
  if piece < @settled {
    var unmarked = @unmarked()
    return unmarked.report(piece, fate)
  }

  known = @reported_fate(piece) else return :recorded
  if known is :lost and fate is :arrived { :corrected } else { :repeated }
}

fn take_step(edit tuner: Tuner, edit model: Model, step: Step) {
  match step {
    :marks(sent, settled) => if settled > sent {
      expect tuner.set_marks(sent, settled) fails :settled_above_sent
    } else {
      tuner.set_marks(sent, settled)
      model.sent = max(model.sent, sent)
      model.settled = max(model.settled, settled)
    }
    :report(piece, fate) => {
      expect tuner.report(piece, fate) == model.receipt_for(piece, fate)
      if piece < model.sent { model.accepted.push((piece, fate)) }
    }
    :span(one_end, other_end, arrivals) => {
      (first, last) = (min(one_end, other_end), max(one_end, other_end))
      arrived = arrivals.filter(piece => first <= piece <= last).map(piece => Int(piece))
      if last >= model.sent {
        expect tuner.report_span(first, last, arrived) fails :not_sent
        return
      }

      tuner.report_span(first, last, arrived)
      for piece in first..=last {
        model.accepted.push((piece, if arrived.has(piece) { :arrived } else { :lost }))
      }
    }
    :memory(memory) => {
      tuner.set_memory(memory)
      model.start = model.unmarked()
      model.start.set_memory(memory)
      settled = model.settled
      model.accepted.retain(((piece, _)) => piece >= settled)
    }
  }
}

fn expect_agreement(tuner: Tuner, model: Model) {
  unmarked = model.unmarked()
  expect tuner.tally() == unmarked.tally()
  expect tuner.channel() == unmarked.channel() and tuner.advise() == unmarked.advise()
  expect tuner.advise_checked() == unmarked.advise_checked()
  for piece in 0..piece_count {
    expect tuner.fate_of(piece)
      == if piece < model.settled { unmarked.fate_of(piece) } else { model.reported_fate(piece) }
  }
}

test "a tuner with marks learns what one without would from the settled reports" (
  memory: Memory,
  first_sent: Piece,
  steps: List<Step>,
) {
  // Half of the runs start with everything sent, so that more of their reports wait.
  sent = each(first_sent, piece_count)
  var tuner = Tuner(limits, 0.1, memory: memory), model = Model { start: tuner, sent, settled: 0 }
  tuner.set_marks(sent, 0)
  for step in steps {
    take_step(edit tuner, edit model, step)
    expect_agreement(tuner, model)
  }

  // Whatever still waits is settled one piece at a time.
  for settled in 0..piece_count {
    take_step(edit tuner, edit model, :marks(settled, settled))
    expect_agreement(tuner, model)
  }
}
