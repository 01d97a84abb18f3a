test "a repeated report counts once" {
  var record = Record(10)
  fate = each(Fate.all)
  expect record.add(7, fate) == :recorded
  before = copy record.tally()
  expect record.add(7, fate) == :repeated
  expect record.tally() == before and before.arrived + before.lost == 1
}

test "pieces that are skipped aren't lost, and can be reported later" {
  var record = Record(10)
  record.add(0, :arrived)
  record.add(1_000, :arrived)
  expect record.tally() == Tally { arrived: 2, lost: 0 }
  expect record.fate_of(500) is none
  expect record.add(500, :lost) == :recorded
  expect record.tally() == Tally { arrived: 2, lost: 1 }
}

test "a piece that turns up after all has arrived for good" {
  var record = Record(10)
  record.add(3, :lost)
  expect record.add(3, :arrived) == :corrected
  expect record.add(3, :lost) == :repeated
  expect record.tally() == Tally { arrived: 1, lost: 0 }
}

test "a report that's been forgotten doesn't count again" {
  var record = Record(2)
  record.add(0, :lost)
  for piece in 1..=2 { record.add(piece, :arrived) }
  expect record.add(0, :lost) == :too_old
  expect record.tally() == Tally { arrived: 2, lost: 0 }
}

test "a stray report from far ahead takes just one place" {
  var record = Record(3)
  record.add(Int.max_value(), :arrived)
  for piece in 0..5 { expect record.add(piece, :lost) == :recorded }
  expect record.tally() == Tally { arrived: 1, lost: 2 }
}

type FewPieces = Int where 0 <= it < 8
type SmallMemory = Int where 1 <= it <= 9

test "what's kept depends on the reports, and not on their order or repeats" (
  memory: SmallMemory,
  reports: List<(FewPieces, Fate)>,
) {
  var record = Record(memory)
  for (piece, fate) in reports { record.add(piece, fate) }

  var kept = List<Fate>()
  for piece in reverse 0..8 {
    if kept.size == memory or not reports.any(report => report.0 == piece) {
      expect record.fate_of(piece) is none
      continue
    }

    fate: Fate = if reports.has((piece, :arrived)) { :arrived } else { :lost }
    expect record.fate_of(piece) == fate
    kept.push(fate)
  }

  lost = kept.count(fate => fate is :lost)
  expect record.tally() == Tally { arrived: kept.size - lost, lost }
}

test "a span is the same as a report for each of its pieces" (
  memory: SmallMemory,
  earlier: List<(FewPieces, Fate)>,
  ends: (FewPieces, FewPieces),
  arrivals: List<FewPieces>,
) {
  var record = Record(memory)
  for (piece, fate) in earlier { record.add(piece, fate) }

  (first, last) = (min(ends.0, ends.1), max(ends.0, ends.1))
  arrived = arrivals.filter(piece => first <= piece <= last).map(piece => Int(piece))
  var one_by_one = copy record
  for piece in first..=last {
    one_by_one.add(piece, if arrived.has(piece) { :arrived } else { :lost })
  }

  record.add_span(first, last, arrived)
  expect record.list() == one_by_one.list()
}

test "a vast span only costs as much as the record holds" {
  var record = Record(100)
  record.add_span(0, Int.max_value(), [5, Int.max_value()])
  expect record.tally() == Tally { arrived: 1, lost: 99 }
}
