// Chooses among the permitted plans by their risk, which goes by the record as well as the fit.

import ./channel { Chance, Channel }
import ./choosing {
  Candidate, at_chance, best_rated, by_chance, is_better, is_cheapest_adequate, is_no_worse,
  is_rated_better, is_safest,
}
import ./planner { Planner }
import ./plans { Plan, is_permitted }
import ./ratings { Rating }
import ./replay {
  Replay, count_failed, count_survived, count_trials, is_in_order, is_replay_of, replay,
}
import ./reports { Report }

// A hole is a run of at least this many unreported pieces between two reports of the record. No
// trial starts in one, so the trials alone would hide an outage of any length.
const shortest_hole = 8

pub data CheckedRating {
  plan: Plan,
  // The chance that a block fails on the fitted channel.
  failure_chance: Chance,
  // That chance, or the share of the trials that failed if it's greater.
  risk: Chance,
  replay: Replay,
}

pub type CheckedAdvice =
  // The cheapest plan whose risk meets the target, and the record bears it out.
  | confirmed(CheckedRating)
  // The same plan, but the record is too short or has too many gaps to bear it out.
  | provisional(CheckedRating)
  // No permitted plan's risk meets the target, and this one has the least.
  | unreachable(CheckedRating)
  // Too little is known of the channel, so this is a cautious plan to start with, and no promise.
  | unmeasured(Plan)

// Pass none if the channel is unmeasured.
pub fn advise_checked(planner: Planner, channel: Channel?, record: [Report]) -> CheckedAdvice {
  proved require is_in_order(record)

  claim is_permitted(checked_plan(result), planner.limits)
  claim if channel is some(known) {
    is_right_by_risk(result, planner.ratings(known), record, planner.target)
  } else {
    result is :unmeasured(cautious) and cautious == planner.cautious_plan()
  }

  known = channel else return :unmeasured(planner.cautious_plan())
  best = choose(planner.ratings(known), record, planner.target)
  if best.risk > planner.target { return :unreachable(best) }
  if is_borne_out(best, record, planner.target) { :confirmed(best) } else { :provisional(best) }
}

fn choose(ratings: [Rating], record: [Report], target: Chance) -> CheckedRating {
  proved require ratings.size > 0 and is_in_order(record)

  claim is_checked(result, ratings, record)
  claim every other in ratings { is_no_worse(by_risk(result), at_risk(other, record), target) }

  // A replay is slow, so no plan gets one if its rating alone would lose to the answer.
  claim every check(rating, _) returned _ {
    is_no_worse(at_chance(rating), by_risk(result), target)
  }

  // A replay can only add to a plan's risk, so the plans are tried from the best rating down, until
  // one loses without it. That's usually soon, and a heap saves sorting the millions that follow.
  var best = check(best_rated(ratings, target), record)
  rivals = ratings.filter(rating => may_beat(rating, best, target))
  best_first = is_rated_better(_, _, target)
  prove is_strict_weak_order(rivals, best_first)
  var untried = Heap.of(rivals, best_first)
  while untried.pop(best_first) is some(rating) {
    invariant is_checked(best, ratings, record)
    invariant is_heap(untried.items(), best_first)
    invariant is_strict_weak_order(untried.items(), best_first)
    invariant every other in untried.items() { ratings.has(other) }
    invariant every other in ratings {
      untried.items().has(other) or is_no_worse(by_risk(best), at_risk(other, record), target)
    }

    invariant every check(tried, _) returned _ {
      is_no_worse(at_chance(tried), by_risk(best), target) and every other in untried.items() {
        is_no_worse(at_chance(tried), at_chance(other), target)
      }
    }

    if not may_beat(rating, best, target) { break }
    checked = check(rating, record)
    if is_better(by_risk(checked), by_risk(best), target) { best = checked }
  }

  best
}

// Whether this plan would win if its replay added nothing to its risk.
fn may_beat(rating: Rating, best: CheckedRating, target: Chance) -> Bool {
  is_better(by_chance(rating), by_risk(best), target)
}

fn check(rating: Rating, record: [Report]) -> CheckedRating {
  proved require is_in_order(record)

  claim result.plan == rating.plan and result.failure_chance == rating.failure_chance
  claim result.risk == risk_of(rating, record) and is_replay_of(result.replay, record, rating.plan)

  counts = replay(record, rating.plan)
  var risk = rating.failure_chance
  if counts.trials() > 0 { risk = max(risk, share(counts.failed, counts)) }

  CheckedRating { plan: rating.plan, failure_chance: rating.failure_chance, risk, replay: counts }
}

fn by_risk(checked: CheckedRating) -> Candidate {
  Candidate { plan: checked.plan, score: checked.risk }
}

// The target has to hold even if every undecided trial failed, and so did a trial for each piece in
// a hole. The record also has to be so long that one ruined group would be within it.
fn is_borne_out(checked: CheckedRating, record: [Report], target: Chance) -> Bool {
  proved require is_in_order(record)

  // A record can reach from 0 to the largest Int, which is one piece more than an Int can count.
  (counts, in_holes) = (checked.replay, i128(pieces_in_holes(record)))
  counts.trials() > 0
    and F64(in_holes + counts.failed + counts.undecided) / F64(in_holes + counts.trials()) <= target
    and share(checked.plan.pieces_per_group(), counts) <= target
}

fn pieces_in_holes(record: [Report]) -> Int {
  proved require is_in_order(record)

  claim result == count_in_holes(record) and result >= 0

  var pieces = 0
  for at, later in record {
    invariant pieces == count_in_holes(record[..at])
    invariant pieces == 0 or (at > 0 and pieces <= record[at - 1].piece)

    earlier = record.get(at - 1) else continue
    unreported = later.piece - earlier.piece - 1
    if unreported >= shortest_hole { pieces += unreported }
  }

  pieces
}

fn share(count: Int, counts: Replay) -> F64 { F64(count) / F64(counts.trials()) }

// The claims are written in terms of these definitions.

pub spec fn checked_plan(advice: CheckedAdvice) -> Plan {
  match advice {
    :confirmed(checked) | :provisional(checked) | :unreachable(checked) => checked.plan
    :unmeasured(plan) => plan
  }
}

// Whether this is the plan to choose when each is scored by its risk, with the right verdict.
pub spec fn is_right_by_risk(
  advice: CheckedAdvice,
  ratings: [Rating],
  record: [Report],
  target: F64,
) -> Bool {
  candidates = ratings.map(rating => at_risk(rating, record))
  match advice {
    :confirmed(cheapest) | :provisional(cheapest) => is_checked(cheapest, ratings, record)
      and is_cheapest_adequate(
        Candidate { plan: cheapest.plan, score: cheapest.risk },
        candidates,
        target,
      )
      and (advice is :confirmed(_)) == bears_out(record, cheapest.plan, target)
    :unreachable(closest) => is_checked(closest, ratings, record)
      and target < closest.risk
      and is_safest(Candidate { plan: closest.plan, score: closest.risk }, candidates)
    :unmeasured(_) => false
  }
}

// Whether this is one of the rated plans, with its true counts and risk.
spec fn is_checked(checked: CheckedRating, ratings: [Rating], record: [Report]) -> Bool {
  is_replay_of(checked.replay, record, checked.plan) and any rating in ratings {
    rating.plan == checked.plan
      and rating.failure_chance == checked.failure_chance
      and risk_of(rating, record) == checked.risk
  }
}

spec fn risk_of(rating: Rating, record: [Report]) -> Chance {
  (failed, trials) = (count_failed(record, rating.plan), count_trials(record, rating.plan))
  if trials == 0 { return rating.failure_chance }

  // A proof's lists can be too long for a float to count. No real record comes to the `else`.
  Chance.of(max(rating.failure_chance, F64(failed) / F64(trials))) else 1.0
}

spec fn at_risk(rating: Rating, record: [Report]) -> Candidate {
  Candidate { plan: rating.plan, score: risk_of(rating, record) }
}

pub spec fn bears_out(record: [Report], plan: Plan, target: F64) -> Bool {
  (trials, in_holes) = (count_trials(record, plan), count_in_holes(record))
  trials > 0
    and F64(i128(trials - count_survived(record, plan) + in_holes)) / F64(i128(trials + in_holes))
      <= target
    and F64(plan.depth * (plan.block_size + plan.repair_count)) / F64(trials) <= target
}

// A hole is a run of 8 or more unreported pieces between two reports of the record.
pub spec fn count_in_holes(record: [Report]) -> Int {
  claim 0 <= result <= record.size * Int.max_value()

  if record.size < 2 { return 0 }
  unreported = record[record.size - 1].piece - record[record.size - 2].piece - 1
  count_in_holes(record[..record.size - 1]) + if unreported >= 8 { unreported } else { 0 }
}

pub proof fn how_a_plan_bears_on_the_advice(
  advice: CheckedAdvice,
  ratings: [Rating],
  record: [Report],
  target: Chance,
  rating: Rating,
) {
  require is_right_by_risk(advice, ratings, record, target) and record.size <= 1 << 56
  require ratings.has(rating) and every other in ratings {
    if other.plan == rating.plan { other.failure_chance == rating.failure_chance }
  }

  spec (plan, chosen) = (rating.plan, checked_plan(advice))
  spec (failed, trials) = (count_failed(record, plan), count_trials(record, plan))

  claim if rating.failure_chance <= target
      and (trials == 0 or F64(failed) / F64(trials) <= target) {
    advice is :confirmed(_) | :provisional(_)
      and chosen.repair_count * plan.block_size <= plan.repair_count * chosen.block_size
  } else {
    advice is :unreachable(_) or chosen != plan
  }

  prove 0 <= failed <= trials <= record.size
  prove if trials > 0 { 0.0 <= F64(failed) / F64(trials) <= 1.0 }
  prove every at, other in ratings {
    ratings.map(it => at_risk(it, record))[at] == at_risk(other, record)
  }
}
