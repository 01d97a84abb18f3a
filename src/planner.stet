// Chooses among the permitted plans.

import ./channel { Chance, Channel }
import ./plans { Limits, Plan, is_permitted }
import ./ratings { Rating, chance_by_recurrence, in_rating_order, is_in_rating_order, rate }

pub type Advice =
  // The cheapest plan that meets the target.
  | adequate(Rating)
  // No permitted plan meets the target, and this is the one that comes closest.
  | unreachable(Rating)
  // Too little is known of the channel, so this is a cautious plan to start with, and no promise.
  | unmeasured(Plan)

pub data NoPlanFits {}

NoPlanFits is Shown {
  fn text(self) -> Text {
    "no permitted plan fits within the overhead and delay limits"
  }
}

// The plan to start with is the safest one for this channel, whose bursts last about four pieces.
const assumed_channel = Channel { loss_rate: 0.05, correlation: 0.75 }

// `target` is the greatest chance that a block may have of failing.
pub type Planner { pub readonly limits: Limits, pub readonly target: Chance, plans: List<Plan> }
  claim @plans.size > 0 and is_in_rating_order(@plans)
  claim every plan: Plan { @plans.has(plan) == is_permitted(plan, @limits) }
  claim @plans.all_distinct(plan => plan)

pub fn Planner.new(limits: Limits, target: Chance) -> Planner fails NoPlanFits {
  claim fails == every plan: Plan { not is_permitted(plan, limits) }
  claim if succeeds { result.limits == limits and result.target == target }

  plans = limits.plans()
  if plans.is_empty() { fail NoPlanFits {} }
  Planner { limits, target, plans: in_rating_order(plans) }
}

// Returns the failure chance of each permitted plan.
pub fn Planner.ratings(self, channel: Channel) -> List<Rating> {
  claim result.size > 0 and result.all_distinct(rating => rating.plan)
  claim every rating in result { is_permitted(rating.plan, @limits) }
  claim every rating in result {
    rating.failure_chance == chance_by_recurrence(channel, rating.plan)
  }

  claim every plan: Plan {
    if is_permitted(plan, @limits) { result.any(rating => rating.plan == plan) }
  }

  rate(channel, @plans)
}

// Pass none if nothing is known of the channel.
pub fn Planner.advise(self, channel: Channel?) -> Advice {
  claim is_permitted(advised_plan(result), @limits)
  claim if channel is some(known) {
    is_right(result, @ratings(known), @target)
  } else {
    result is :unmeasured(cautious) and any rating in @ratings(assumed_channel) {
      rating.plan == cautious and is_safest(rating, @ratings(assumed_channel))
    }
  }

  known = channel else return :unmeasured(@cautious_plan())
  ratings = @ratings(known)
  if cheapest_adequate(ratings, @target) is some(cheapest) { return :adequate(cheapest) }
  :unreachable(safest(ratings))
}

internal fn Planner.cautious_plan(self) -> Plan { safest(@ratings(assumed_channel)).plan }

fn cheapest_adequate(ratings: [Rating], target: Chance) -> Rating? {
  claim if result is some(cheapest) {
    is_cheapest_adequate(cheapest, ratings, target)
  } else {
    every rating in ratings { rating.failure_chance > target }
  }

  var best: Rating? = none
  for rating in ratings {
    if rating.failure_chance > target { continue }
    if best is some(cheapest) and not is_cheaper(rating, cheapest) { continue }
    best = rating
  }

  best
}

fn safest(ratings: [Rating]) -> Rating {
  require ratings.size > 0

  claim is_safest(result, ratings)

  var best = ratings[0]
  for rating in ratings {
    if is_safer(rating, best) { best = rating }
  }

  best
}

internal fn is_safer(a: Rating, b: Rating) -> Bool {
  a.failure_chance < b.failure_chance or (a.failure_chance == b.failure_chance and is_cheaper(a, b))
}

// Less overhead wins, and then a shorter delay, a lower failure chance and a shallower depth.
internal fn is_cheaper(a: Rating, b: Rating) -> Bool {
  // Cross-multiplying compares the two overheads exactly.
  a_cost = (a.plan.repair_count * b.plan.block_size, a.plan.pieces_per_group())
  b_cost = (b.plan.repair_count * a.plan.block_size, b.plan.pieces_per_group())
  if a_cost != b_cost { return a_cost < b_cost }
  if a.failure_chance != b.failure_chance { return a.failure_chance < b.failure_chance }
  a.plan.depth < b.plan.depth
}

// The claims are written in terms of these definitions.

pub spec fn advised_plan(advice: Advice) -> Plan {
  match advice {
    :adequate(rating) | :unreachable(rating) => rating.plan
    :unmeasured(plan) => plan
  }
}

pub spec fn is_right(advice: Advice, ratings: [Rating], target: F64) -> Bool {
  match advice {
    :adequate(cheapest) => is_cheapest_adequate(cheapest, ratings, target)
    :unreachable(closest) => target < closest.failure_chance and is_safest(closest, ratings)
    :unmeasured(_) => false
  }
}

spec fn is_cheapest_adequate(chosen: Rating, ratings: [Rating], target: F64) -> Bool {
  ratings.has(chosen) and chosen.failure_chance <= target and every other in ratings {
    if other.failure_chance <= target { costs_no_more(chosen, other) }
  }
}

spec fn is_safest(chosen: Rating, ratings: [Rating]) -> Bool {
  ratings.has(chosen) and every other in ratings {
    chosen.failure_chance < other.failure_chance
      or (chosen.failure_chance == other.failure_chance and costs_no_more(chosen, other))
  }
}

// The order of cost that NOTES.md gives. A delay is in proportion to the pieces in a group.
internal spec fn costs_no_more(a: Rating, b: Rating) -> Bool {
  extra_overhead = a.plan.repair_count * b.plan.block_size - b.plan.repair_count * a.plan.block_size
  extra_pieces = a.plan.depth * (a.plan.block_size + a.plan.repair_count)
    - b.plan.depth * (b.plan.block_size + b.plan.repair_count)

  if extra_overhead != 0 { return extra_overhead < 0 }
  if extra_pieces != 0 { return extra_pieces < 0 }
  a.failure_chance < b.failure_chance
    or (a.failure_chance == b.failure_chance and a.plan.depth <= b.plan.depth)
}
