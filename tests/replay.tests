import redundancy { Fate, Tuner }
import ./helpers { counts, plan }
import ./plain_replay { plain_replay }
import ./readme_link { lost_if, readme_limits, report_readme_link }

test "interleaving would have saved the blocks that a burst ruined" {
  var tuner = Tuner(readme_limits, 0.001)
  for piece in 0..10 { tuner.report(piece, lost_if(piece is 3 | 4)) }
  expect tuner.replay(plan(2, 1, 1)) == counts(6, 2, 0)
  expect tuner.replay(plan(2, 1, 2)) == counts(6, 0, 0)
  expect tuner.replay(plan(8, 4, 1)) == counts(0, 0, 0)
}

test "an empty record has no trials" {
  expect Tuner(readme_limits, 0.001).replay(plan(1, 0, 1)) == counts(0, 0, 0)
}

test "a trial that turns on an unreported piece is undecided" {
  var tuner = Tuner(readme_limits, 0.001)
  for piece in 0..10 {
    if piece != 4 { tuner.report(piece, lost_if(piece == 3)) }
  }

  expect tuner.replay(plan(2, 1, 1)) == counts(5, 0, 2)
  tuner.report(4, :arrived)
  expect tuner.replay(plan(2, 1, 1)) == counts(8, 0, 0)
  tuner.report(4_000_000_000, :arrived)
  expect tuner.replay(plan(2, 1, 1)) == counts(9, 0, 1)
}

test "waiting and forgotten reports have no part in a replay" {
  var tuner = Tuner(readme_limits, 0.001, memory: 6)
  tuner.set_marks(10, 5)
  for piece in 0..10 { tuner.report(piece, lost_if(piece is 3 | 4)) }
  expect tuner.replay(plan(2, 1, 1)) == counts(2, 1, 0)
  tuner.set_marks(10, 10)
  expect tuner.replay(plan(2, 1, 1)) == counts(4, 0, 0)
}

test "a plan can be replayed on an unmeasured channel" {
  var tuner = Tuner(readme_limits, 0.001)
  tuner.report(0, :arrived)
  tuner.report(9, :lost)
  expect tuner.advise() is :unmeasured(_)
  expect tuner.replay(plan(1, 0, 1)) == counts(1, 1, 0)
}

test "a trial may end at the highest number that a piece can have" {
  var tuner = Tuner(readme_limits, 0.001)
  tuner.report(0, :arrived)
  tuner.report_span(Int.max_value() - 4, Int.max_value(), [])
  expect tuner.replay(plan(2, 1, 2)) == counts(0, 1, 1)
  expect tuner.replay(plan(65_535, 65_535, 65_535)) == counts(0, 0, 1)
}

test "the longest blocks are quick to replay" {
  var tuner = Tuner(readme_limits, 0.001, memory: 300_000)
  report_readme_link(edit tuner, 0, 300_000)
  expect tuner.replay(plan(65_535, 65_535, 1)) == counts(168_931, 0, 0)
  expect tuner.replay(plan(65_535, 65_535, 65_535)) == counts(0, 0, 0)
}

type Few = Int where 1 <= it <= 4
type Memory = Int where 1 <= it <= 40

test "a replay counts what looking up each piece of each trial would" (
  fates: List<Fate?>,
  memory: Memory,
  settled: Memory?,
  sizes: (Few, Few, Few),
) {
  var tuner = Tuner(readme_limits, 0.001, memory: memory), learned = List<(Int, Fate)>()
  if settled is some(mark) { tuner.set_marks(max(fates.size, mark), mark) }
  for piece, reported in fates {
    fate = reported else continue
    tuner.report(piece, fate)
    if piece < (settled else fates.size) { learned.push((piece, fate)) }
  }

  tried = plan(sizes.0, sizes.1 - 1, sizes.2)
  expect tuner.replay(tried) == plain_replay(Map.of_pairs(learned.last_items(memory)), tried)
}
