// Rates the permitted plans on a channel, and advises by their failure chances.

import ./channel { Chance, Channel }
import ./choosing { at_chance, best_rated, is_cheapest_adequate, is_safest }
import ./plans { Limits, Plan, is_permitted }
import ./ratings { Rating, chance_by_recurrence, in_rating_order, is_in_rating_order, rate }

pub type Advice =
  // The cheapest plan that meets the target.
  | adequate(Rating)
  // No permitted plan meets the target, and this is the one that comes closest.
  | unreachable(Rating)
  // Too little is known of the channel, so this is a cautious plan to start with, and no promise.
  | unmeasured(Plan)

pub data NoPlanFits {}

NoPlanFits is Shown {
  fn text(self) -> Text {
    "no permitted plan fits within the overhead and delay limits"
  }
}

// The plan to start with is the safest one for this channel, whose bursts last about four pieces.
const assumed_channel = Channel { loss_rate: 0.05, correlation: 0.75 }

// `target` is the greatest chance that a block may have of failing.
pub type Planner { pub readonly limits: Limits, pub readonly target: Chance, plans: List<Plan> }
  claim @plans.size > 0 and is_in_rating_order(@plans)
  claim every plan: Plan { @plans.has(plan) == is_permitted(plan, @limits) }
  claim @plans.all_distinct(plan => plan)

pub fn Planner.new(limits: Limits, target: Chance) -> Planner fails NoPlanFits {
  claim fails == every plan: Plan { not is_permitted(plan, limits) }
  claim if succeeds { result.limits == limits and result.target == target }

  plans = limits.plans()
  if plans.is_empty() { fail NoPlanFits {} }
  Planner { limits, target, plans: in_rating_order(plans) }
}

// Returns the failure chance of each permitted plan.
pub fn Planner.ratings(self, channel: Channel) -> List<Rating> {
  claim result.size > 0 and result.all_distinct(rating => rating.plan)
  claim every rating in result { is_permitted(rating.plan, @limits) }
  claim every rating in result {
    rating.failure_chance == chance_by_recurrence(channel, rating.plan)
  }

  claim every plan: Plan {
    if is_permitted(plan, @limits) { result.any(rating => rating.plan == plan) }
  }

  rate(channel, @plans)
}

// Pass none if nothing is known of the channel.
pub fn Planner.advise(self, channel: Channel?) -> Advice {
  claim is_permitted(advised_plan(result), @limits)
  claim if channel is some(known) {
    is_right(result, @ratings(known), @target)
  } else {
    result is :unmeasured(cautious) and any rating in @ratings(assumed_channel) {
      rating.plan == cautious
        and is_safest(at_chance(rating), @ratings(assumed_channel).map(at_chance))
    }
  }

  known = channel else return :unmeasured(@cautious_plan())
  best = best_rated(@ratings(known), @target)
  if best.failure_chance <= @target { :adequate(best) } else { :unreachable(best) }
}

// Only the safest plans could meet a target of 0, so the best for that target is the safest.
internal fn Planner.cautious_plan(self) -> Plan { best_rated(@ratings(assumed_channel), 0.0).plan }

// The claims are written in terms of these definitions.

pub spec fn advised_plan(advice: Advice) -> Plan {
  match advice {
    :adequate(rating) | :unreachable(rating) => rating.plan
    :unmeasured(plan) => plan
  }
}

pub spec fn is_right(advice: Advice, ratings: [Rating], target: F64) -> Bool {
  candidates = ratings.map(at_chance)
  match advice {
    :adequate(cheapest) => is_cheapest_adequate(at_chance(cheapest), candidates, target)
    :unreachable(closest) =>
      target < closest.failure_chance and is_safest(at_chance(closest), candidates)
    :unmeasured(_) => false
  }
}
