// Calculates the chance that a block fails, which it does if it loses more pieces than it has
// repair pieces.

import ./channel { Chance, Channel, Fate, Step }
import ./plans { Depth, Plan, RepairCount }

// No chance on a lossy channel is allowed to dwindle to nothing, which overstates each by up to
// this. One that rounded to 0 would pass for a guarantee, and on the way there it would be a
// subnormal float, which makes the arithmetic over ten times as slow.
const negligible = 1e-250

pub data Rating { plan: Plan, failure_chance: Chance }

// Returns the chance that a block which is sent by this plan can't be rebuilt.
pub fn failure_chance(channel: Channel, plan: Plan) -> Chance {
  claim result == chance_by_recurrence(channel, plan)

  rate(channel, [plan])[0].failure_chance
}

// Rates each plan. The order doesn't change any rating, but `in_rating_order` is the quickest.
pub fn rate(channel: Channel, plans: [Plan]) -> List<Rating> {
  claim result.size == plans.size
  claim every at, plan in plans { result[at].plan == plan }
  claim every rating in result {
    rating.failure_chance == chance_by_recurrence(channel, rating.plan)
  }

  most_repair = plans.map(plan => plan.repair_count).max() else return []
  var ratings = List<Rating>(), losses = Losses(channel, plans[0].depth, most_repair)
  for at, plan in plans {
    invariant ratings.size == at and losses.at_least.size == most_repair + 2
    invariant losses.follows_recurrence(channel)
    invariant every rating in ratings {
      rating.failure_chance == chance_by_recurrence(channel, rating.plan)
    }

    if plan.depth != losses.depth or plan.pieces_per_block() < losses.pieces {
      losses = Losses(channel, plan.depth, most_repair)
    }

    losses.lengthen_to(plan.pieces_per_block(), proof_only(channel))
    ratings.push(Rating { plan, failure_chance: losses.chance_of_more_than(plan.repair_count) })
  }

  ratings
}

// In this order, each plan carries on from the work that was done for the one before.
pub fn in_rating_order(plans: [Plan]) -> List<Plan> {
  claim is_permutation(result, plans) and is_in_rating_order(result)

  plans.sorted_by(plan => (plan.depth, plan.pieces_per_block()))
}

// The losses among the first `pieces` pieces of a block, which are `depth` apart on the channel.
// `at_least[n]` has the chances that n or more of them are lost. Working with these tails only adds
// and multiplies chances, so a tiny one is as accurate as a large one, where subtracting the chance
// of survival from 1 would leave only rounding error.
type Losses { depth: Depth, step: Step, pieces: Int, at_least: List<Tail> }

// A chance, split by the fate of the latest piece.
data Tail { arrived: F64, lost: F64 }

// Starts with a block's first piece. A block may start at any moment, so that piece is lost at the
// long-run rate.
fn Losses.new(channel: Channel, depth: Depth, most_repair: RepairCount) -> Losses {
  claim result.follows_recurrence(channel)

  certain = Tail { arrived: 1.0 - channel.loss_rate, lost: channel.loss_rate }
  least = if channel.loss_rate > 0.0 { negligible } else { 0.0 }
  impossible = Tail { arrived: least * certain.arrived, lost: least * certain.lost }
  var at_least = List.filled(most_repair + 2, impossible)
  at_least[0] = certain
  at_least[1].lost = channel.loss_rate
  Losses { depth, step: channel.step(depth), pieces: 1, at_least }
}

fn Losses.lengthen_to(edit self, pieces: Int, channel: ProofOnly<Channel>) {
  proved require @follows_recurrence(channel) and @pieces <= pieces

  claim @follows_recurrence(channel) and @pieces == pieces and @depth == old @depth
  claim @at_least.size == (old @at_least).size

  for done in @pieces..pieces {
    // Going down leaves the entry below as it was before this piece. Entry 0 never changes.
    for n in reverse 1..@at_least.size {
      // The entries from `n` up have taken in this piece, and those below haven't yet.
      invariant every m, tail in @at_least {
        identical(tail, tail_after(channel, @depth, if m < n { done } else { done + 1 }, m))
      }

      @at_least[n] = Tail {
        arrived: @at_least[n].followed_by(:arrived, @step),
        lost: @at_least[n - 1].followed_by(:lost, @step),
      }
    }
  }

  @pieces = pieces
}

fn Losses.chance_of_more_than(self, count: RepairCount) -> Chance {
  require count + 1 < @at_least.size

  tail = @at_least[count + 1]

  // Rounding can take a certain failure just past 1.
  Chance.of(min(tail.arrived + tail.lost, 1.0)) else panic("a sum of chances isn't negative or NaN")
}

fn Tail.followed_by(self, fate: Fate, step: Step) -> F64 {
  @arrived * step.chance(:arrived, fate) + @lost * step.chance(:lost, fate)
}

// The claims are written in terms of these definitions. They rate one plan from the start, and
// carry nothing over from another. That the recurrence gives the true chance is left to the tests.

pub spec fn chance_by_recurrence(channel: Channel, plan: Plan) -> F64 {
  tail = tail_after(channel, plan.depth, plan.block_size + plan.repair_count, plan.repair_count + 1)
  min(tail.arrived + tail.lost, 1.0)
}

// The chance that `losses` or more of a block's first `pieces` pieces are lost.
spec fn tail_after(channel: Channel, depth: Depth, pieces: Int, losses: Int) -> Tail {
  if losses <= 0 {
    return Tail { arrived: 1.0 - channel.loss_rate, lost: channel.loss_rate }
  }

  if pieces <= 1 {
    least = if channel.loss_rate > 0.0 { negligible } else { 0.0 }
    lost = if losses == 1 { channel.loss_rate } else { least * channel.loss_rate }
    return Tail { arrived: least * (1.0 - channel.loss_rate), lost }
  }

  step = channel.step(depth)
  enough = tail_after(channel, depth, pieces - 1, losses)
  one_short = tail_after(channel, depth, pieces - 1, losses - 1)
  Tail {
    arrived: enough.arrived * step.chance(:arrived, :arrived)
      + enough.lost * step.chance(:lost, :arrived),
    lost: one_short.arrived * step.chance(:arrived, :lost)
      + one_short.lost * step.chance(:lost, :lost),
  }
}

spec fn Losses.follows_recurrence(self, channel: Channel) -> Bool {
  @pieces >= 1
    and identical(@step, channel.step(@depth))
    and every n, tail in @at_least { identical(tail, tail_after(channel, @depth, @pieces, n)) }
}

pub spec fn is_in_rating_order(plans: [Plan]) -> Bool {
  every at in 1..plans.size {
    (plans[at - 1].depth, plans[at - 1].pieces_per_block())
      <= (plans[at].depth, plans[at].pieces_per_block())
  }
}
