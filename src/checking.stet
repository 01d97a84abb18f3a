// Chooses among the permitted plans by their risk, which goes by the record as well as the fit.

import ./channel { Chance, Channel }
import ./history { Report }
import ./planner { Planner, is_cheaper, is_safer }
import ./plans { Plan }
import ./ratings { Rating }
import ./replay { Replay, is_in_order, replay }

pub data CheckedRating {
  plan: Plan,
  // The chance that a block fails on the fitted channel.
  failure_chance: Chance,
  // That chance, or the share of the trials that failed if it's greater.
  risk: Chance,
  replay: Replay,
}

pub type CheckedAdvice =
  // The cheapest plan whose risk meets the target, and the record bears it out.
  | confirmed(CheckedRating)
  // The same plan, but the record is too short or has too many gaps to bear it out.
  | provisional(CheckedRating)
  // No permitted plan's risk meets the target, and this one has the least.
  | unreachable(CheckedRating)
  // Too little is known of the channel, so this is a cautious plan to start with, and no promise.
  | unmeasured(Plan)

// Pass none if the channel is unmeasured.
pub fn advise_checked(planner: Planner, channel: Channel?, record: [Report]) -> CheckedAdvice {
  proved require is_in_order(record)

  known = channel else return :unmeasured(planner.cautious_plan())
  best = choose(planner.ratings(known), record, planner.target)
  if best.risk > planner.target { return :unreachable(best) }
  if is_borne_out(best, planner.target) { :confirmed(best) } else { :provisional(best) }
}

fn choose(ratings: [Rating], record: [Report], target: Chance) -> CheckedRating {
  proved require ratings.size > 0 and is_in_order(record)

  var best = check(ratings[0], record)
  for rating in ratings {
    // A replay can only add to a plan's risk, so one that loses without it needn't be replayed.
    if not is_better(rating, by_risk(best), target) { continue }
    checked = check(rating, record)
    if is_better(by_risk(checked), by_risk(best), target) { best = checked }
  }

  best
}

fn check(rating: Rating, record: [Report]) -> CheckedRating {
  proved require is_in_order(record)

  counts = replay(record, rating.plan)
  var risk = rating.failure_chance
  if counts.trials() > 0 {
    risk = max(risk, Chance.of(share(counts.failed, counts)) else panic("a share is from 0 to 1"))
  }

  CheckedRating { plan: rating.plan, failure_chance: rating.failure_chance, risk, replay: counts }
}

// Puts the risk in place of the failure chance, so that plans compare as they do in plain advice.
fn by_risk(checked: CheckedRating) -> Rating {
  Rating { plan: checked.plan, failure_chance: checked.risk }
}

// The cheaper wins if both meet the target, and otherwise the safer.
fn is_better(a: Rating, b: Rating, target: Chance) -> Bool {
  if a.failure_chance <= target and b.failure_chance <= target { return is_cheaper(a, b) }
  is_safer(a, b)
}

// The target has to hold even if every undecided trial failed, and the record has to be so long
// that one ruined group would be within it.
fn is_borne_out(checked: CheckedRating, target: Chance) -> Bool {
  counts = checked.replay
  counts.trials() > 0
    and share(counts.failed + counts.undecided, counts) <= target
    and share(checked.plan.pieces_per_group(), counts) <= target
}

fn share(count: Int, counts: Replay) -> F64 { F64(count) / F64(counts.trials()) }
