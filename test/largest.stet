// Runs the built package on its largest inputs: two million plans, millions of reports and vast
// spans. Each check has an exact answer, and those that call `timed` also have a time limit.
import random
import redundancy { Channel, Limits, Plan, Planner, Replay, Tally, Tuner }
import ../tests/readme_link { lost_if, readme_limits, report_readme_link }

// These permit two million plans.
const wide = Limits {
  block_sizes: List.filled_by(255, at => at + 1),
  repair_counts: List.filled_by(256, count => count),
  depths: List.filled_by(64, at => at + 1),
  max_overhead_percent: 100,
  max_delay: 1h,
  piece_interval: 1ms,
}

fn main() {
  learn_from_a_million_reports()
  change_the_memory_of_300_000_reports()

  settle_two_million_reports()
  settle_a_vast_span(100_000, 2_000_000_000, Tally { arrived: 0, lost: 10_000 })
  settle_a_vast_span(10_000, 4_000_000_000, Tally { arrived: 1, lost: 9_999 })
  for seed in 0..32 { settle_drawn_spans(seed) }

  choose_among_two_million_plans()
  check_advice_on_300_000_reports()
  check_two_million_plans()
  check_two_million_plans_on_300_000_reports()
}

// Returns the answer that the work gives, and panics if it reaches the time limit.
fn timed<T, E>(name: Str, limit: Duration, work: fn() -> T fails E) -> T fails E {
  start = Clock.monotonic()
  answer = work()
  time = Clock.monotonic() - start
  if time >= limit { panic("{name} took {time}") }
  answer
}

// --- Reports and the memory ---

// The reports come newest first, and then all over again. The last 5 pieces of each 100 are lost.
fn learn_from_a_million_reports() {
  var tuner = Tuner(Limits { ..wide, depths: [8] }, 0.001, memory: 1_000_000)
  for _ in 0..2 {
    for piece in reverse 0..2_000_000 { tuner.report(piece, lost_if(piece % 100 >= 95)) }
  }

  if tuner.tally().lost != 50_000 { panic("the tally is {tuner.tally()}") }
  fitted = tuner.channel() else panic("there's no fit")
  if not fitted.mean_burst().is_near(5.0, 0.01) { panic("the fit is {fitted}") }
}

// Another 300,000 reports are waiting, and settle into the room that's made for them.
fn change_the_memory_of_300_000_reports() {
  var tuner = Tuner(readme_limits, 0.001, memory: 300_000)
  tuner.set_marks(600_000, 300_000)
  report_readme_link(edit tuner, 0, 600_000)

  timed("two changes of memory", 250ms, () => {
    tuner.set_memory(1)
    tuner.set_memory(Int.max_value())
  })

  tuner.set_marks(600_000, 600_000)
  if tuner.tally().lost != 9_001 { panic("the tally is {tuner.tally()}") }
}

// --- Settling ---

// Two million arrivals wait, newest first, and then one span says that all the rest were lost.
fn settle_two_million_reports() {
  var tuner = Tuner(Limits { ..wide, depths: [8] }, 0.001, memory: 1_000_000)
  tuner.set_marks(Int.max_value(), 0)
  for piece in reverse 0..2_000_000 {
    if piece % 100 < 95 { tuner.report(piece, :arrived) }
  }

  tuner.report_span(0, Int.max_value() - 1, [])
  if tuner.advise() is not :unmeasured(_) { panic("the advice is {tuner.advise()}") }

  tuner.set_marks(Int.max_value(), 2_000_000)
  if tuner.tally().lost != 50_000 { panic("the tally is {tuner.tally()}") }
  tuner.set_marks(Int.max_value(), Int.max_value())
  if tuner.tally().lost != 1_000_000 { panic("the last tally is {tuner.tally()}") }
}

// The span's arrivals are the multiples of `spacing` below `end`.
fn settle_a_vast_span(spacing: Int, end: Int, expected: Tally) {
  var tuner = Tuner(readme_limits, 0.001)
  arrived = List.filled_by(end / spacing, at => at * spacing)
  timed("reporting and settling a vast span", 1s, () => {
    tuner.set_marks(4_000_000_000, 0)
    tuner.report_span(0, 3_999_999_999, arrived)
    tuner.set_marks(4_000_000_000, 4_000_000_000)
  })

  if tuner.tally() != expected { panic("the tally is {tuner.tally()}") }
}

// However many pieces are waiting, settling them should cost no more than a look at each report and
// filling the memory. A tuner without marks gets the spans newest first, which is quick too.
fn settle_drawn_spans(seed: Int) {
  var rng = random.new(seed), spans = List<(Int, Int, List<Int>)>(), sent = 0
  memory = [1, 1_000, 10_000, 100_000][seed % 4]
  longest = [1, memory / 3 + 1, memory, 1_000_000_000][seed / 4 % 4]
  for _ in 0..20_000 {
    (first, size) = (sent + rng.below(2) * rng.below(longest), 1 + rng.below(longest))
    sent = first + size
    spans.push((first, sent - 1, List.filled_by(rng.below(3), _ => first + rng.below(size))))
  }

  var tuner = Tuner(readme_limits, 0.001, memory: memory), unmarked = copy tuner
  tuner.set_marks(sent, 0)
  for (first, last, arrived) in spans { tuner.report_span(first, last, arrived) }
  for (first, last, arrived) in reverse spans { unmarked.report_span(first, last, arrived) }

  timed("with seed {seed}, settling", 1s, () => {
    for settled in [rng.below(sent), sent] { tuner.set_marks(sent, settled) }
  })

  if tuner.tally() != unmarked.tally() or tuner.channel() != unmarked.channel() {
    panic("with seed {seed}, the tally is {tuner.tally()}")
  }
}

// --- Advice ---

fn choose_among_two_million_plans() {
  advice = Planner(wide, 0.001).advise(Channel { loss_rate: 0.03, correlation: 0.8 })
  :adequate(cheapest) = advice else panic("the advice is {advice}")
  if cheapest.plan != (Plan { block_size: 243, repair_count: 17, depth: 35 }) {
    panic("the plan is {cheapest.plan}")
  }
}

fn check_advice_on_300_000_reports() {
  tuner = tuner_with_an_outage(readme_limits)
  longest = Plan { block_size: 65_535, repair_count: 65_535, depth: 1 }
  (advice, flat, deep) = timed("checked advice and two replays", 1s, () => {
    (tuner.advise_checked(), tuner.replay(longest), tuner.replay(Plan { ..longest, depth: 65_535 }))
  })

  if advice is not :unreachable(_) { panic("the checked advice is {advice}") }
  if flat.survived != 168_931 or deep.trials() != 0 { panic("the replays are {flat} and {deep}") }
}

// Replaying every one of these plans would take minutes.
fn check_two_million_plans() {
  var tuner = Tuner(wide, 0.001)
  report_readme_link(edit tuner, 0, 10_000)

  advice = timed("checked advice", 10s, () => tuner.advise_checked())
  :provisional(cheapest) = advice else panic("the checked advice is {advice}")
  if cheapest.plan != (Plan { block_size: 242, repair_count: 17, depth: 17 }) {
    panic("the checked plan is {cheapest.plan}")
  }
}

fn check_two_million_plans_on_300_000_reports() {
  tuner = tuner_with_an_outage(wide)
  advice = timed("checked advice on 300,000 reports", 15s, () => tuner.advise_checked())
  :provisional(cheapest) = advice else panic("the checked advice is {advice}")
  if cheapest.plan != (Plan { block_size: 255, repair_count: 10, depth: 57 })
      or cheapest.replay != (Replay { survived: 284_952, failed: 0, undecided: 0 }) {
    panic("the checked advice is {advice}")
  }
}

// The outage ruins plans that the fit calls adequate, so many of them have to be replayed.
fn tuner_with_an_outage(limits: Limits) -> Tuner {
  var tuner = Tuner(limits, 0.001, memory: 300_000)
  for piece in 0..300_000 {
    tuner.report(piece, lost_if(piece % 100 == 99 or 5_000 <= piece < 5_400))
  }

  tuner
}
