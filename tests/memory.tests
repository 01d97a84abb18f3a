import redundancy { PieceNumber, Tuner }
import ./helpers { counts, plan, summary, tally_of }
import ./readme_link { better_fate, lost_if, readme_limits, report_readme_link }

fn report_better_link(edit tuner: Tuner, first: PieceNumber, end: PieceNumber) {
  for piece in first..end { tuner.report(piece, better_fate(piece)) }
}

test "lowering the memory forgets the lowest reports at once" {
  var tuner = Tuner(readme_limits, 0.001, memory: 10)
  for piece in 0..10 { tuner.report(piece, lost_if(piece is 3 | 4)) }
  tuner.set_memory(6)
  expect tuner.memory() == 6 and tuner.tally() == tally_of(5, 1) and tuner.fate_of(3) is none
  expect tuner.replay(plan(2, 1, 1)) == counts(4, 0, 0)
  expect tuner.report(3, :arrived) == :too_old
  expect tuner.report(4, :arrived) == :corrected
  expect tuner.tally() == tally_of(6, 0)
}

test "after raising the memory, nothing is forgotten until it's full" {
  var tuner = Tuner(readme_limits, 0.001, memory: 4)
  for piece in 0..4 { tuner.report(piece, lost_if(piece == 1)) }
  tuner.set_memory(6)
  expect tuner.tally() == tally_of(3, 1)
  for piece in [4, 5] { tuner.report(piece, :arrived) }
  expect tuner.tally() == tally_of(5, 1)
  for piece in [6, 7] { tuner.report(piece, :arrived) }
  expect tuner.tally() == tally_of(6, 0)
}

test "a change that forgets nothing makes no piece too old, even if it fills the memory" {
  var tuner = Tuner(readme_limits, 0.001, memory: 10)
  for piece in [5, 6] { tuner.report(piece, :arrived) }
  tuner.set_memory(each(3, 2))
  tuner.set_memory(10)
  expect tuner.report(0, :lost) == :recorded
  expect tuner.tally() == tally_of(2, 1)
}

test "waiting reports come under the memory that there is when they settle" {
  var tuner = Tuner(readme_limits, 0.001, memory: 6)
  tuner.set_marks(10, 5)
  for piece in 0..10 { tuner.report(piece, lost_if(piece is 3 | 4)) }
  tuner.set_memory(2)
  expect tuner.tally() == tally_of(0, 2) and tuner.fate_of(2) is none
  expect tuner.fate_of(5) == :arrived and tuner.fate_of(9) == :arrived
  tuner.set_memory(6)
  tuner.set_marks(10, 10)
  expect tuner.tally() == tally_of(5, 1)
}

test "raising the memory lets a plan be confirmed" {
  var tuner = Tuner(readme_limits, 0.001)
  expect tuner.memory() == 10_000
  report_readme_link(edit tuner, 0, 200_000)
  tuner.set_memory(200_000)
  expect tuner.tally() == tally_of(9_700, 300)
  expect summary(tuner) == "provisional: 32+8 at depth 4, (9844, 0, 0)"
  report_readme_link(edit tuner, 200_000, 350_155)
  expect summary(tuner) == "provisional: 32+8 at depth 4, (159999, 0, 0)"
  tuner.report(350_155, :arrived)
  expect summary(tuner) == "confirmed: 32+8 at depth 4, (160000, 0, 0)"
}

test "lowering the memory changes the advice at once, and leaves the blocks under way alone" {
  var tuner = Tuner(readme_limits, 0.001, memory: 300_000)
  report_readme_link(edit tuner, 0, 290_000)
  report_better_link(edit tuner, 290_000, 300_000)
  :confirmed(before) = tuner.advise_checked() else panic("{summary(tuner)}")
  expect before.plan == plan(32, 8, 4)

  _ = tuner.start_group(before.plan)
  tuner.set_memory(10_000)
  expect tuner.tally() == tally_of(9_990, 10)
  expect summary(tuner) == "provisional: 32+1 at depth 2, (9936, 0, 0)"
  for block in 0..4 { expect tuner.plan_of(block) == plan(32, 8, 4) }
  expect tuner.start_group(plan(32, 1, 2)).first_block == 4
}

test "reports that were pushed out of a lowered memory have no say once it's raised" {
  var tuner = Tuner(readme_limits, 0.001, memory: 300_000)
  tuner.set_marks(370_000, 370_000)
  report_readme_link(edit tuner, 0, 300_000)
  tuner.set_memory(10_000)
  report_better_link(edit tuner, 300_000, 310_000)

  tuner.set_memory(300_000)
  expect summary(tuner) == "provisional: 32+1 at depth 2, (9936, 0, 0)"

  // Setting the same size again changes nothing.
  report_better_link(edit tuner, 310_000, 370_000)
  tuner.set_memory(300_000)
  expect summary(tuner) == "confirmed: 32+1 at depth 1, (69968, 0, 0)"
}

test "lowering the memory can leave the channel unmeasured" {
  var tuner = Tuner(readme_limits, 0.001)
  for piece in [0, 1, 20, 40] { tuner.report(piece, :arrived) }
  for memory in [3, 10_000] {
    tuner.set_memory(memory)
    expect tuner.advise() == :unmeasured(plan(32, 16, 4))
    expect tuner.advise_checked() == :unmeasured(plan(32, 16, 4))
  }

  tuner.report(41, :arrived)
  expect tuner.advise() is not :unmeasured(_) and tuner.tally() == tally_of(4, 0)
}

test "raising the memory doesn't let a report count again, however it was let go" {
  // Piece 3 is forgotten by lowering, pushed out, or too old from the start.
  (memory, order) = each((3, [3, 8, 9]), (2, [3, 8, 9]), (2, [8, 9, 3]))
  var tuner = Tuner(readme_limits, 0.001, memory: memory)
  for piece in order { tuner.report(piece, :arrived) }
  tuner.set_memory(2)
  tuner.set_memory(10)
  expect tuner.report(3, each(:arrived, :lost)) == :too_old
  expect tuner.tally() == tally_of(2, 0)

  // The room is for the pieces above it. One below it can't be told from a repeat.
  expect tuner.report(2, :lost) == :too_old
  for piece in [6, 4] { expect tuner.report(piece, :lost) == :recorded }
  expect tuner.tally() == tally_of(2, 2)
}

test "a vast span doesn't count again in a vast memory, whether or not it waited" {
  top = Int.max_value()
  var tuner = Tuner(readme_limits, 0.001, memory: 100)
  has_marks = each(false, true)
  if has_marks { tuner.set_marks(top, 0) }
  tuner.report_span(0, top - 1, [])
  if has_marks { tuner.set_marks(top, top) }
  tuner.set_memory(top)
  tuner.report_span(0, top - 1, [])
  expect tuner.tally() == tally_of(0, 100)
}

test "setting the memory doesn't stand in the way of the first marks, or clear the way for them" {
  var fresh = Tuner(readme_limits, 0.001), used = Tuner(readme_limits, 0.001)
  fresh.set_memory(1)
  expect fresh.set_marks(10, 5) succeeds
  used.report_span(0, 4, [])
  used.set_memory(1)
  expect used.set_marks(10, 5) fails :after_reports
}
