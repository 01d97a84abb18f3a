import ../tests/helpers { roomy }
import ./ratings { failure_chance }

const bursty = Channel { loss_rate: 0.02, correlation: 0.7 }

expect assumed_channel.loss_rate == 0.05 and assumed_channel.mean_burst().is_near(4.0, 0.25)

fn summary(limits: Limits, target: Chance, channel: Channel?) -> Text {
  match Planner(limits, target).advise(channel) {
    :adequate(rating) => "adequate: {rating.plan}"
    :unreachable(rating) => "unreachable: {rating.plan}"
    :unmeasured(plan) => "unmeasured: {plan}"
  }
}

test "a perfect channel gets no repair and the shortest delay" {
  perfect = Channel { loss_rate: 0.0, correlation: 0.5 }
  expect summary(roomy, 1e-9, perfect) == "adequate: 4+0 at depth 1"
}

test "a dead channel is unreachable, and nothing is spent on it" {
  dead = Channel { loss_rate: 1.0, correlation: 0.5 }
  expect summary(roomy, 0.5, dead) == "unreachable: 4+0 at depth 1"
}

test "bursts call for interleaving, and independent losses don't" {
  expect summary(roomy, 1e-3, bursty) == "adequate: 16+3 at depth 16"
  expect summary(roomy, 1e-3, Channel { ..bursty, correlation: 0.0 }) == "adequate: 16+3 at depth 1"
}

test "less time costs more repair, until the target is out of reach" {
  expect summary(Limits { ..roomy, max_delay: 100ms }, 1e-3, bursty) == "adequate: 16+6 at depth 4"
  expect summary(Limits { ..roomy, max_delay: 24ms }, 1e-3, bursty) == "unreachable: 4+2 at depth 4"
}

test "a failure chance that equals the target meets it" {
  limits = Limits { ..roomy, block_sizes: [1], repair_counts: [0], depths: [1] }
  channel = Channel { loss_rate: 0.25, correlation: 0.0 }
  expect summary(limits, 0.25, channel) == "adequate: 1+0 at depth 1"
  expect summary(limits, 0.2499, channel) == "unreachable: 1+0 at depth 1"
}

test "a target of no failures is unreachable on a lossy channel, however much repair there is" {
  limits = Limits { ..roomy, repair_counts: [200], max_overhead_percent: 5_000 }
  channel = Channel { loss_rate: 1e-6, correlation: 0.0 }
  expect Planner(limits, 0.0).advise(channel) is :unreachable(_)
}

test "an unknown channel gets a cautious plan and no promise, even for an easy target" {
  expect summary(roomy, 1.0, none) == "unmeasured: 16+8 at depth 16"
}

test "limits that leave no plan are refused" {
  expect Planner(Limits { ..roomy, max_delay: 3ms }, 0.1) fails NoPlanFits {}
  expect Planner(Limits { ..roomy, depths: [] }, 0.1) fails NoPlanFits {}
}

test "the advice is the first of all the permitted plans, sorted by cost" {
  channel = Channel { loss_rate: each(0.001, 0.05, 0.4), correlation: each(0.0, 0.6, 0.99) }
  (percent, delay_ms, target) = (each(25, 100), each(12, 60), each(0.1, 1e-4))

  // The lists are unsorted, and have repeats.
  limits = Limits {
    block_sizes: [8, 2, 4, 8],
    repair_counts: [4, 0, 2, 1, 8, 2],
    depths: [3, 1, 6, 2],
    max_overhead_percent: percent,
    max_delay: delay_ms * 1ms,
    piece_interval: 1ms,
  }

  var all = List<Rating>()
  for block_size in limits.block_sizes {
    for repair_count in limits.repair_counts {
      for depth in limits.depths {
        if repair_count * 100 > percent * block_size { continue }
        if depth * (block_size + repair_count) > delay_ms { continue }
        plan = Plan { block_size, repair_count, depth }
        all.push(Rating { plan, failure_chance: failure_chance(channel, plan) })
      }
    }
  }

  all.sort_by(it => (it.plan.overhead(), it.plan.delay(1ms), it.failure_chance, it.plan.depth))
  expected: Advice = if all.first_where(it => it.failure_chance <= target) is some(cheapest) {
    :adequate(cheapest)
  } else {
    :unreachable(all.sorted_by(it => it.failure_chance)[0])
  }

  expect Planner(limits, target).advise(channel) == expected
}

test "a number that's listed twice doesn't get its plans rated twice" {
  limits = Limits { ..roomy, block_sizes: [8, 8], repair_counts: [1, 1], depths: [2, 1, 2] }
  expect Planner(limits, 0.1).ratings(bursty).map(rating => "{rating.plan}")
    == ["8+1 at depth 1", "8+1 at depth 2"]
}

test "rounding doesn't decide the advice for pieces that are sent alone" {
  // With no repair, one piece fails at the loss rate, and interleaving can't change that.
  alone = Limits { ..roomy, block_sizes: [1], repair_counts: [0] }
  channel = Channel { loss_rate: 0.1, correlation: 0.8 }
  expect summary(Limits { ..alone, depths: [1] }, 0.1, channel) == "adequate: 1+0 at depth 1"
  expect summary(alone, 0.1, channel) == "adequate: 1+0 at depth 1"
  expect summary(alone, 0.001, channel) == "unreachable: 1+0 at depth 1"
}
