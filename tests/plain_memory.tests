// Compares a tuner whose memory changes with a plain model, which lists every piece that it forgot.

import redundancy { Fate, Receipt, Tally, Tuner }
import ./readme_link { lost_if, readme_limits }

const piece_count = 12

type Piece = Int where 0 <= it < piece_count
type Memory = Int where 1 <= it <= 8
type Step = memory(Memory) | settle(Piece) | report(Piece, Fate) | span(Piece, Piece, List<Piece>)

type Model {
  memory: Memory,
  settled: Int,
  fates: Map<Int, Fate> = Map(),
  forgotten: List<Int> = [],
}

fn Model.record(self) -> List<Int> { @fates.keys().filter(piece => piece < @settled).sorted() }

fn Model.forget_surplus(edit self) {
  while @record().size > @memory {
    lowest = @record()[0]
    _ = @fates.swap_remove(lowest)
    @forgotten.push(lowest)
  }
}

fn Model.report(edit self, piece: Piece, fate: Fate) -> ignorable Receipt {
  if @forgotten.any(gone => piece <= gone) { return :too_old }
  was_known = @fates.has(piece)
  if was_known and (fate is :lost or @fates.get(piece) == Fate.arrived) { return :repeated }
  @fates[piece] = fate
  @forget_surplus()
  if was_known { :corrected } else if @fates.has(piece) { :recorded } else { :too_old }
}

fn take_step(edit tuner: Tuner, edit model: Model, step: Step) {
  match step {
    :memory(memory) => {
      tuner.set_memory(memory)
      model.memory = memory
    }
    :settle(mark) => if mark > model.settled {
      tuner.set_marks(piece_count, mark)
      model.settled = mark
    }
    :report(piece, fate) => expect tuner.report(piece, fate) == model.report(piece, fate)
    :span(one_end, other_end, arrivals) => {
      (first, last) = (min(one_end, other_end), max(one_end, other_end))
      arrived = arrivals.filter(piece => first <= piece <= last).map(piece => Int(piece))
      tuner.report_span(first, last, arrived)
      for piece in first..=last { model.report(piece, lost_if(not arrived.has(piece))) }
    }
  }

  model.forget_surplus()
}

fn expect_agreement(tuner: Tuner, model: Model) {
  lost = model.record().count(piece => model.fates.get(piece) == Fate.lost)
  expect tuner.memory() == model.memory
  expect tuner.tally() == Tally { arrived: model.record().size - lost, lost }
  for piece in 0..piece_count { expect tuner.fate_of(piece) == model.fates.get(piece) }
}

test "a tuner keeps what the model does, and no repeat counts after a change of memory" (
  memory: Memory,
  steps: List<Step>,
) {
  has_marks = each(false, true)
  var tuner = Tuner(readme_limits, 0.001, memory: memory)
  var model = Model { memory, settled: if has_marks { 0 } else { piece_count } }
  if has_marks { tuner.set_marks(piece_count, 0) }
  for step in steps {
    take_step(edit tuner, edit model, step)
    expect_agreement(tuner, model)
  }

  // With room for every piece, all the reports are made again.
  tuner.set_memory(piece_count)
  fates = List.filled_by(piece_count, piece => tuner.fate_of(piece))
  for step in steps {
    if step is :report(_, _) | :span(_, _, _) { take_step(edit tuner, edit model, step) }
  }

  expect List.filled_by(piece_count, piece => tuner.fate_of(piece)) == fates
}
