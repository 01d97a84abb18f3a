import ./src/simulated { Link }
import ./tests/helpers { plan, roomy, tally_of }
import ./tests/readme_link { readme_limits }

fn Tuner.watch(edit self, take link: Link, first: PieceNumber, count: Int) {
  for piece in first..first + count {
    @report(piece, if link.send() { :arrived } else { :lost })
  }
}

fn Tuner.adequate_plan(self) -> Plan {
  :adequate(rating) = @advise() else panic("the target should be in reach")
  rating.plan
}

test "a new tuner promises nothing" {
  tuner = Tuner(roomy, 0.01)
  expect tuner.channel() is none and tuner.advise() is :unmeasured(_)
}

test "a new tuner offers the safest plan for a loss of 5% in bursts of about four" {
  tight = Limits { ..roomy, max_delay: each(6ms, 12ms, 24ms, 50ms, 100ms, 400ms) }
  ratings = Planner(tight, 0.01).ratings(Channel { loss_rate: 0.05, correlation: 0.75 })
  safest = ratings.min_by(rating => rating.failure_chance) else panic("some plan fits")
  expect Tuner(tight, 0.01).advise() == :unmeasured(safest.plan)
}

test "limits that leave no plan are refused" {
  expect Tuner(Limits { ..roomy, max_delay: 3ms }, 0.01) fails NoPlanFits {}
}

test "a few lucky pieces don't turn repair off, but a long clean record does" {
  var tuner = Tuner(roomy, 0.001)
  for piece in 0..100 { tuner.report(piece, :arrived) }
  expect tuner.adequate_plan().repair_count > 0
  for piece in 100..10_000 { tuner.report(piece, :arrived) }
  expect tuner.adequate_plan().repair_count == 0
}

test "the advice follows the channel as it gets worse, and as it recovers" {
  var tuner = Tuner(roomy, 0.001, memory: 5_000)
  tuner.watch(Link(1, 0.005, 2.0), 0, 5_000)
  calm = tuner.adequate_plan()

  tuner.watch(Link(2, 0.06, 4.0), 5_000, 5_000)
  expect tuner.adequate_plan().overhead() > calm.overhead()

  tuner.watch(Link(3, 0.4, 30.0), 10_000, 5_000)
  expect tuner.advise() is :unreachable(closest) and closest.failure_chance > 0.001

  tuner.watch(Link(1, 0.005, 2.0), 15_000, 5_000)
  expect tuner.adequate_plan() == calm
}

test "each report is answered with what became of it" {
  var tuner = Tuner(roomy, 0.001, memory: 2)
  expect tuner.report(5, :lost) == :recorded
  expect tuner.report(5, :lost) == :repeated
  expect tuner.report(5, :arrived) == :corrected
  expect tuner.report(5, :lost) == :repeated
  expect tuner.report(6, :lost) == :recorded
  expect tuner.report(4, :lost) == :too_old
}

test "hearing every report again leaves the advice as it was" {
  var tuner = Tuner(roomy, 0.001, memory: each(500, 5_000))
  tuner.watch(Link(1, 0.03, 3.0), 0, 2_000)
  (tally, advice) = (tuner.tally(), tuner.advise())
  tuner.watch(Link(1, 0.03, 3.0), 0, 2_000)
  expect tuner.tally() == tally and tuner.advise() == advice
}

test "a tuner remembers 10,000 reports unless it's told otherwise" {
  var tuner = Tuner(roomy, 0.001)
  tuner.report_span(0, 10_000, [])
  expect tuner.tally() == tally_of(0, 10_000) and tuner.fate_of(0) is none
}

test "the fitted channel comes from all that's remembered" {
  // There are 18 bursts of 1,000 pieces, and then 4 of 500.
  var tuner = Tuner(roomy, 0.001, memory: 200_000)
  for piece in 0..200_000 {
    burst = if piece < 180_000 { 1_000 } else { 500 }
    tuner.report(piece, if (piece / burst) % 10 == 5 { :lost } else { :arrived })
  }

  expect tuner.channel() is some(fitted) and fitted.mean_burst().is_near(20_000.0 / 22.0, 30.0)
}

test "a long silence isn't a burst of losses" {
  var tuner = Tuner(roomy, 0.001)
  for piece in 0..5_000 { tuner.report(piece, :arrived) }
  before = tuner.adequate_plan()
  tuner.report(1_000_000, :arrived)
  expect tuner.tally() == tally_of(5_001, 0) and tuner.adequate_plan() == before
}

test "a span reports the pieces that it doesn't list as lost, and no others" {
  var tuner = Tuner(roomy, 0.001)
  tuner.report_span(10, 14, [14, 10, 11, 10])
  expect tuner.tally() == tally_of(3, 2)
  expect tuner.fate_of(12) == :lost and tuner.fate_of(each(9, 15)) is none
}

test "a span corrects a loss, but doesn't undo an arrival" {
  var tuner = Tuner(roomy, 0.001)
  tuner.report_span(0, 2, [0])
  tuner.report_span(0, 3, [1])
  expect [0, 1, 2, 3].map(piece => tuner.fate_of(piece)) == [:arrived, :arrived, :lost, :lost]
}

test "a span that makes no sense is refused whole" {
  var tuner = Tuner(roomy, 0.001)
  expect tuner.report_span(5, 4, []) fails :backward
  expect tuner.report_span(0, 4, [0, 1, 5]) fails :arrival_outside(5)
  expect tuner.report_span(0, 4, [0, 7, 1]) fails :arrival_outside(7)
  expect tuner.report_span(0, 4, [-1]) fails :arrival_outside(-1)
  expect tuner.channel() is none
}

test "blocks keep their plan when the advice changes" {
  var tuner = Tuner(roomy, 0.001, memory: 5_000)
  tuner.watch(Link(1, 0.005, 2.0), 0, 5_000)
  early = tuner.start_group(tuner.adequate_plan())

  tuner.watch(Link(2, 0.06, 4.0), 5_000, 5_000)
  late = tuner.start_group(tuner.adequate_plan())
  expect late.plan != early.plan
  expect early.blocks().all(block => tuner.plan_of(block) == early.plan)
  expect late.blocks().all(block => tuner.plan_of(block) == late.plan)

  for block in early.blocks() { tuner.finish_block(block) }
  expect early.blocks().all(block => tuner.plan_of(block) is none)
}

test "finishing a block says whether it was under way" {
  var tuner = Tuner(roomy, 0.001)
  _ = tuner.start_group(plan(4, 1, 2))
  expect not tuner.finish_block(each(-1, 2))
  expect tuner.finish_block(1)
  expect not tuner.finish_block(1)
}

test "a copy of a tuner gives out the same block numbers, and keeps its own plans" {
  var tuner = Tuner(readme_limits, 0.001)
  _ = tuner.start_group(plan(8, 1, 2))
  var other = copy tuner
  bare = plan(8, 0, 1)
  repaired = plan(16, 2, 1)
  expect tuner.start_group(bare).blocks() == [2]
  expect other.start_group(repaired).blocks() == [2]
  expect tuner.plan_of(2) == bare and other.plan_of(2) == repaired
}

test "no block starts with a plan that's outside the limits" {
  var tuner = Tuner(Limits { ..roomy, max_delay: 100ms }, 0.001)
  outside = each(plan(4, 3, 1), plan(16, 0, 8), plan(5, 0, 1))
  expect tuner.start_group(outside) fails NotPermitted { plan: refused } and refused == outside
  expect tuner.plan_of(0) is none
}

test "each refusal says what was wrong" {
  expect Tuner(Limits { ..readme_limits, max_delay: 7ms }, 0.001) fails refusal
    and "{refusal}" == "no permitted plan fits within the overhead and delay limits"

  var tuner = Tuner(readme_limits, 0.001), unmarked = copy tuner
  expect tuner.start_group(plan(32, 8, 8)) fails refusal
    and "{refusal}" == "the limits don't permit the plan 32+8 at depth 8"
  expect tuner.set_marks(5, 10) fails refusal
    and "{refusal}" == "the settled mark is above the sent mark"

  unmarked.report(0, :arrived)
  expect unmarked.set_marks(10, 5) fails refusal
    and "{refusal}" == "the first marks have to come before the first report"

  tuner.set_marks(10, 0)
  expect tuner.report_span(5, 4, []) fails refusal
    and "{refusal}" == "the span's last piece comes before its first"
  expect tuner.report_span(0, 4, [7]) fails refusal and "{refusal}" == "piece 7 isn't in the span"
  expect tuner.report_span(0, 10, []) fails refusal
    and "{refusal}" == "the span's last piece hasn't been sent"
}

test "a failure chance allows for the plan's depth" {
  // Both copies of one piece have to be lost, and the second is sent `depth` pieces after the
  // first.
  (depth, expected) = each((1, 0.15625), (2, 0.109375), (3, 0.0859375), (65_535, 0.0625))
  channel = Channel { loss_rate: 0.25, correlation: 0.5 }
  chance = failure_chance(channel, plan(1, 1, depth))
  expect chance.is_near(expected, 1e-15)
}

test "blocks that are really sent fail about as often as the tuner said" {
  (loss_rate, mean_burst) = each((0.05, 6.0), (0.1, 1.5))
  var tuner = Tuner(roomy, 0.02, memory: 100_000)
  tuner.watch(Link(1, loss_rate, mean_burst), 0, 100_000)
  :adequate(rating) = tuner.advise() else panic("the target should be in reach")

  var link = Link(2, loss_rate, mean_burst), losses = Map<Int, Int>(), sent = 0
  while sent < 50_000 {
    group = tuner.start_group(rating.plan)
    for slot in group.sending_order() {
      if not link.send() { losses.increment(slot.block) }
    }

    sent += group.plan.depth
  }

  failed = losses.count((_, lost) => lost > rating.plan.repair_count)
  expect (F64(failed) / F64(sent)).is_near(rating.failure_chance, 0.25 * rating.failure_chance)
}

test "reports that are too far apart to show a burst leave the channel unmeasured" {
  var tuner = Tuner(readme_limits, 0.001)
  for piece in 0..1_000_000 by 100 {
    tuner.report(piece, if piece % 3_300 == 0 { :lost } else { :arrived })
  }

  expect tuner.tally() == tally_of(9_696, 304) and tuner.channel() is not none
  expect tuner.advise() == :unmeasured(plan(32, 16, 4))
}

type NearbyPiece = Int where 0 <= it < 60
type SmallMemory = Int where 1 <= it <= 5

test "the advice is a new tuner's unless two reports that it learns from are close" (
  memory: SmallMemory,
  settled: NearbyPiece?,
  reports: List<(NearbyPiece, Fate)>,
) {
  var tuner = Tuner(readme_limits, 0.001, memory: memory)
  cautious = tuner.advise()
  if settled is some(mark) { tuner.set_marks(60, mark) }
  for (piece, fate) in reports { tuner.report(piece, fate) }

  pieces = Set.of(reports.map(report => report.0)).keys().sorted()
  learned = pieces.filter(piece => piece < (settled else 60))
  kept = learned.last_items(memory)
  if kept.any(a => kept.any(b => a != b and (a - b).abs() <= 8)) {
    expect tuner.advise() == Planner(readme_limits, 0.001).advise(tuner.channel())
    expect tuner.advise() is not :unmeasured(_)
  } else {
    expect tuner.advise() == cautious
  }

  expect (tuner.channel() is none) == kept.is_empty()
}

test "two reports measure the channel if they're at most 8 pieces apart" {
  var tuner = Tuner(readme_limits, 0.001)
  tuner.report(0, :arrived)
  expect tuner.advise() is :unmeasured(_)
  var closer = copy tuner
  tuner.report(9, :arrived)
  expect tuner.advise() is :unmeasured(_)
  closer.report(8, :arrived)
  expect closer.advise() is :unreachable(_)
}
