import redundancy { Tuner }
import ./helpers { plan, roomy, tally_of }
import ./readme_link { readme_fate, readme_limits, report_readme_link }

test "a tuner that has reports can't start to take marks" {
  var tuner = Tuner(roomy, 0.001)
  tuner.report(0, :arrived)
  expect tuner.set_marks(10, 5) fails :after_reports
  expect tuner.set_marks(5, 10) fails :settled_above_sent
  expect tuner.report(1_000_000, :arrived) == :recorded
}

test "a refused span doesn't stand in the way of the first marks" {
  var tuner = Tuner(roomy, 0.001)
  expect tuner.report_span(5, 4, []) fails :backward
  expect tuner.set_marks(0, 0) succeeds
}

test "a corrupt span doesn't push out the real reports" {
  var tuner = Tuner(readme_limits, 0.001)
  tuner.set_marks(5_000, 5_000)
  report_readme_link(edit tuner, 0, 5_000)

  expect tuner.report_span(5_000, 4_000_000_000, []) fails :not_sent
  expect tuner.report_span(4_990, 5_000, List.filled_by(11, at => 4_990 + at)) fails :not_sent
  expect tuner.report(5_000, :arrived) == :not_sent
  expect tuner.tally() == tally_of(4_850, 150)

  tuner.set_marks(5_001, 5_000)
  expect tuner.report(5_000, :arrived) == :recorded
  expect tuner.tally() == tally_of(4_850, 150)
  tuner.set_marks(5_001, 5_001)
  expect tuner.tally() == tally_of(4_851, 150)
}

test "without marks, the false losses of a corrupt span stay, even in a raised memory" {
  var tuner = Tuner(readme_limits, 0.001)
  report_readme_link(edit tuner, 0, 10_000)
  tuner.report_span(1_000_000_000_000, 1_000_000_009_999, [])
  expect tuner.tally() == tally_of(0, 10_000)
  expect tuner.report(10_000, :arrived) == :too_old
  expect tuner.set_marks(10_001, 10_001) fails :after_reports

  tuner.set_memory(20_000)
  expect tuner.report(10_001, :arrived) == :recorded
  expect tuner.tally() == tally_of(1, 10_000)
}

test "a span that makes no sense is refused for that, even if it wasn't sent" {
  var tuner = Tuner(roomy, 0.001)
  tuner.set_marks(3, 3)
  expect tuner.report_span(5, 4, []) fails :backward
  expect tuner.report_span(0, 4, [5]) fails :arrival_outside(5)
  expect tuner.report_span(0, 2, [3]) fails :arrival_outside(3)
}

test "losses that are reported long after the arrivals still count" {
  var tuner = Tuner(readme_limits, 0.001)
  tuner.set_marks(30_000, 19_000)
  for piece in 0..30_000 {
    if readme_fate(piece) is :arrived { tuner.report(piece, :arrived) }
  }

  for piece in 0..19_000 {
    if readme_fate(piece) is :lost { tuner.report(piece, :lost) }
  }

  expect tuner.tally() == tally_of(9_700, 300)
  expect tuner.advise() is :adequate(cheapest) and cheapest.plan == plan(32, 8, 4)
  expect tuner.fate_of(29_996) == :arrived and tuner.fate_of(29_999) is none
}

test "a span may lie on both sides of the settled mark" {
  var tuner = Tuner(readme_limits, 0.001, memory: 3)
  tuner.set_marks(10, 4)
  tuner.report_span(0, 7, [0, 2, 3, 4, 6, 7])
  expect tuner.tally() == tally_of(2, 1)
  expect tuner.fate_of(0) is none and tuner.fate_of(5) == :lost
  expect tuner.report(5, :arrived) == :corrected
  expect tuner.report(5, :arrived) == :repeated

  tuner.set_marks(10, 10)
  expect tuner.tally() == tally_of(3, 0)
  expect tuner.fate_of(8) is none and tuner.fate_of(9) is none
  expect tuner.report(4, :arrived) == :too_old
  expect tuner.report(8, :lost) == :recorded
  expect tuner.tally() == tally_of(2, 1)
}

test "reports go by the highest marks that were accepted" {
  var tuner = Tuner(readme_limits, 0.001)
  tuner.set_marks(100, 50)
  tuner.set_marks(80, 60)
  expect tuner.report(99, :arrived) == :recorded
  expect tuner.set_marks(200, 201) fails :settled_above_sent
  expect tuner.report(100, :arrived) == :not_sent

  tuner.set_marks(120, 10)
  for piece in [59, 60, 119] { expect tuner.report(piece, :lost) == :recorded }
  expect tuner.tally() == tally_of(0, 1)
}

test "a vast span can wait, and be settled a part at a time" {
  top = Int.max_value()
  var tuner = Tuner(readme_limits, 0.001, memory: 100)
  tuner.set_marks(top, 0)
  tuner.report_span(0, top - 1, [top - 1, 5])
  expect tuner.channel() is none and tuner.fate_of(4_000_000_000) == :lost
  tuner.set_marks(top, 10)
  expect tuner.tally() == tally_of(1, 9)
  tuner.set_marks(top, top)
  expect tuner.tally() == tally_of(1, 99)
  expect tuner.report(top, :lost) == :not_sent
}

test "a report that's waiting doesn't measure the channel" {
  var tuner = Tuner(readme_limits, 0.001)
  tuner.set_marks(10, 8)
  for piece in [0, 8] { tuner.report(piece, :arrived) }
  expect tuner.advise() is :unmeasured(_)
  tuner.set_marks(10, 9)
  expect tuner.advise() is :unreachable(_)
}

test "a long move of the settled mark makes just the pieces that didn't fit too old" {
  var tuner = Tuner(readme_limits, 0.001, memory: 4)
  tuner.set_marks(100, 0)
  tuner.report_span(0, 99, [10, 48])
  tuner.set_marks(100, 50)
  expect tuner.tally() == tally_of(1, 3)
  expect tuner.fate_of(45) is none and tuner.fate_of(50) == :lost

  tuner.set_memory(10)
  expect tuner.report(45, :arrived) == :too_old
  expect tuner.report(46, :arrived) == :corrected
  tuner.set_marks(100, 56)
  expect tuner.tally() == tally_of(2, 8)
}
