test "a repeated report counts once" {
  var history = History(10)
  fate = each(Fate.all)
  expect history.report(7, fate) == :recorded
  before = copy history.tally()
  expect history.report(7, fate) == :repeated
  expect history.tally() == before and before.arrived + before.lost == 1
}

test "pieces that are skipped aren't lost, and can be reported later" {
  var history = History(10)
  history.report(0, :arrived)
  history.report(1_000, :arrived)
  expect history.tally() == Tally { arrived: 2, lost: 0 }
  expect history.fate_of(500) is none
  expect history.report(500, :lost) == :recorded
  expect history.tally() == Tally { arrived: 2, lost: 1 }
}

test "a piece that turns up after all has arrived for good" {
  var history = History(10)
  history.report(3, :lost)
  expect history.report(3, :arrived) == :corrected
  expect history.report(3, :lost) == :repeated
  expect history.tally() == Tally { arrived: 1, lost: 0 }
}

test "a report that's been forgotten doesn't count again" {
  var history = History(2)
  history.report(0, :lost)
  for piece in 1..=2 { history.report(piece, :arrived) }
  expect history.report(0, :lost) == :too_old
  expect history.tally() == Tally { arrived: 2, lost: 0 }
}

test "a stray report from far ahead takes just one place" {
  var history = History(3)
  history.report(Int.max_value(), :arrived)
  for piece in 0..5 { expect history.report(piece, :lost) == :recorded }
  expect history.tally() == Tally { arrived: 1, lost: 2 }
}

type FewPieces = Int where 0 <= it < 8
type SmallMemory = Int where 1 <= it <= 9

test "what's kept depends on the reports, and not on their order or repeats" (
  memory: SmallMemory,
  reports: List<(FewPieces, Fate)>,
) {
  var history = History(memory)
  for (piece, fate) in reports { history.report(piece, fate) }

  var kept = List<Fate>()
  for piece in reverse 0..8 {
    if kept.size == memory or not reports.any(report => report.0 == piece) {
      expect history.fate_of(piece) is none
      continue
    }

    fate: Fate = if reports.has((piece, :arrived)) { :arrived } else { :lost }
    expect history.fate_of(piece) == fate
    kept.push(fate)
  }

  lost = kept.count(fate => fate is :lost)
  expect history.tally() == Tally { arrived: kept.size - lost, lost }
}

test "a span is the same as a report for each of its pieces" (
  memory: SmallMemory,
  earlier: List<(FewPieces, Fate)>,
  ends: (FewPieces, FewPieces),
  arrivals: List<FewPieces>,
) {
  var history = History(memory)
  for (piece, fate) in earlier { history.report(piece, fate) }

  (first, last) = (min(ends.0, ends.1), max(ends.0, ends.1))
  arrived = arrivals.filter(piece => first <= piece <= last).map(piece => Int(piece))
  var one_by_one = copy history
  for piece in first..=last {
    one_by_one.report(piece, if arrived.has(piece) { :arrived } else { :lost })
  }

  history.report_span(first, last, arrived)
  expect history.reports() == one_by_one.reports()
}

test "a vast span only costs as much as the history holds" {
  var history = History(100)
  history.report_span(0, Int.max_value(), [5, Int.max_value()])
  expect history.tally() == Tally { arrived: 1, lost: 99 }
}

test "neither mark goes back, and refused marks move neither" {
  var history = History(10)
  history.set_marks(100, 50)
  history.set_marks(80, 60)
  expect history.marks == Marks { sent: 100, settled: 60 }
  expect history.set_marks(200, 201) fails :settled_above_sent
  expect history.set_marks(70, 71) fails :settled_above_sent
  expect history.marks == Marks { sent: 100, settled: 60 }
  history.set_marks(120, 10)
  expect history.marks == Marks { sent: 120, settled: 60 }
}
