// Compares checked advice with a slow model, which replays every plan and sorts them all.

import redundancy { CheckedAdvice, CheckedRating, Fate, Rating, Tuner }
import ./helpers { small_limits }
import ./plain_replay { plain_replay }

fn plain_advice(tuner: Tuner, record: Map<Int, Fate>) -> CheckedAdvice {
  if tuner.advise() is :unmeasured(cautious) { return :unmeasured(cautious) }
  (target, fitted) = (tuner.planner.target, tuner.channel() else panic("it's measured"))
  var all = tuner.planner.ratings(fitted).map(rating => plain_check(rating, record))
  all.sort_by(it => (it.plan.overhead(), it.plan.delay(1ms), it.risk, it.plan.depth))
  cheapest = all.first_where(it => it.risk <= target)
    else return :unreachable(all.sorted_by(it => it.risk)[0])

  replay = cheapest.replay
  trials = replay.survived + replay.failed + replay.undecided
  in_holes = pieces_in_holes(record).size
  is_confirmed = trials > 0
    and F64(replay.failed + replay.undecided + in_holes) / F64(trials + in_holes) <= target
    and F64(cheapest.plan.pieces_per_group()) / F64(trials) <= target
  if is_confirmed { :confirmed(cheapest) } else { :provisional(cheapest) }
}

// Tries each 8 pieces in a row, from the lowest report to the highest.
fn pieces_in_holes(record: Map<Int, Fate>) -> Set<Int> {
  var pieces = Set<Int>()
  reported = record.keys().sorted()
  for start in reported[0]..=reported[reported.size - 1] - 8 {
    row = List.filled_by(8, at => start + at)
    if not row.any(piece => record.has(piece)) { pieces.extend(row) }
  }

  pieces
}

fn plain_check(rating: Rating, record: Map<Int, Fate>) -> CheckedRating {
  replay = plain_replay(record, rating.plan)
  trials = replay.survived + replay.failed + replay.undecided
  failed = if trials == 0 { 0.0 } else { F64(replay.failed) / F64(trials) }
  risk = max(rating.failure_chance, failed)
  CheckedRating { plan: rating.plan, failure_chance: rating.failure_chance, risk, replay }
}

type RunLength = Int where 1 <= it <= 8

test "checked advice is the first of all the permitted plans, replayed and sorted" (
  runs: List<(Fate?, RunLength)>,
) {
  var tuner = Tuner(small_limits, each(0.0, 0.1, 0.25, 0.5, 1.0))
  var record = Map<Int, Fate>()
  for piece, reported in runs.flat_map(((fate, length)) => List.filled(length, fate)) {
    fate = reported else continue
    tuner.report(piece, fate)
    record[piece] = fate
  }

  expect tuner.advise_checked() == plain_advice(tuner, record)
}
