// The order in which both kinds of advice prefer plans: the cheapest that meets the target, or else
// the safest.

import ./channel { Chance }
import ./plans { Plan }
import ./ratings { Rating }

// A plan and the score that's held to the target, which is its failure chance in plain advice and
// its risk in checked advice. A lower score is safer.
pub data Candidate { plan: Plan, score: Chance }

pub fn by_chance(rating: Rating) -> Candidate {
  Candidate { plan: rating.plan, score: rating.failure_chance }
}

pub fn best_rated(ratings: [Rating], target: Chance) -> Rating {
  proved require ratings.size > 0

  claim ratings.has(result)
    and every other in ratings { is_no_worse(at_chance(result), at_chance(other), target) }

  var best = ratings[0]
  for rating in ratings {
    if is_rated_better(rating, best, target) { best = rating }
  }

  best
}

pub fn is_rated_better(a: Rating, b: Rating, target: Chance) -> Bool {
  is_better(by_chance(a), by_chance(b), target)
}

// The cheaper wins if both meet the target, or if they're equally safe. Otherwise the safer does.
pub fn is_better(a: Candidate, b: Candidate, target: Chance) -> Bool {
  if a.score <= target and b.score <= target { return is_cheaper(a, b) }
  a.score < b.score or (a.score == b.score and is_cheaper(a, b))
}

// Less overhead wins, and then a shorter delay, a lower score and a shallower depth.
fn is_cheaper(a: Candidate, b: Candidate) -> Bool {
  // Cross-multiplying compares the two overheads exactly.
  a_cost = (a.plan.repair_count * b.plan.block_size, a.plan.pieces_per_group())
  b_cost = (b.plan.repair_count * a.plan.block_size, b.plan.pieces_per_group())
  if a_cost != b_cost { return a_cost < b_cost }
  if a.score != b.score { return a.score < b.score }
  a.plan.depth < b.plan.depth
}

// The claims are written in terms of these definitions.

pub spec fn at_chance(rating: Rating) -> Candidate {
  Candidate { plan: rating.plan, score: rating.failure_chance }
}

pub spec fn is_cheapest_adequate(chosen: Candidate, candidates: [Candidate], target: F64) -> Bool {
  candidates.has(chosen) and chosen.score <= target and every other in candidates {
    if other.score <= target { costs_no_more(chosen, other) }
  }
}

pub spec fn is_safest(chosen: Candidate, candidates: [Candidate]) -> Bool {
  candidates.has(chosen) and every other in candidates {
    chosen.score < other.score or (chosen.score == other.score and costs_no_more(chosen, other))
  }
}

pub spec fn is_no_worse(a: Candidate, b: Candidate, target: F64) -> Bool {
  if a.score <= target { return b.score > target or costs_no_more(a, b) }
  a.score < b.score or (a.score == b.score and costs_no_more(a, b))
}

// The order of cost that NOTES.md gives. A delay is in proportion to the pieces in a group.
spec fn costs_no_more(a: Candidate, b: Candidate) -> Bool {
  extra_overhead = a.plan.repair_count * b.plan.block_size - b.plan.repair_count * a.plan.block_size
  extra_pieces = a.plan.depth * (a.plan.block_size + a.plan.repair_count)
    - b.plan.depth * (b.plan.block_size + b.plan.repair_count)

  if extra_overhead != 0 { return extra_overhead < 0 }
  if extra_pieces != 0 { return extra_pieces < 0 }
  a.score < b.score or (a.score == b.score and a.plan.depth <= b.plan.depth)
}
