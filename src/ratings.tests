import ../tests/helpers { plan }

fn is_close(a: F64, b: F64) -> Bool { (a - b).abs() <= 1e-11 * b }

// The plain version adds up every pattern of losses on the channel, from a block's first piece to
// its last, including the pieces of the other blocks in between.
fn plain_failure_chance(loss_rate: F64, correlation: F64, plan: Plan) -> F64 {
  starts_burst = loss_rate * (1.0 - correlation)
  ends_burst = (1.0 - loss_rate) * (1.0 - correlation)
  span = (plan.block_size + plan.repair_count - 1) * plan.depth + 1
  var total = 0.0
  for pattern in 0..1 << span {
    var chance = 1.0, lost_from_block = 0, was_lost = false
    for at in 0..span {
      is_lost = ((pattern >> at) & 1) == 1
      chance *= if at == 0 {
        if is_lost { loss_rate } else { 1.0 - loss_rate }
      } else if was_lost {
        if is_lost { 1.0 - ends_burst } else { ends_burst }
      } else {
        if is_lost { starts_burst } else { 1.0 - starts_burst }
      }

      if is_lost and at % plan.depth == 0 { lost_from_block += 1 }
      was_lost = is_lost
    }

    if lost_from_block > plan.repair_count { total += chance }
  }

  total
}

test "a failure chance is the sum over every pattern of losses" {
  (loss_rate, correlation) = (each(0.0, 0.03, 0.6, 1.0), each(0.0, 0.8, 1.0))
  tried = each(plan(1, 0, 1), plan(5, 0, 2), plan(1, 3, 3), plan(6, 3, 1), plan(3, 2, 2))
  chance = failure_chance(Channel { loss_rate, correlation }, tried)
  expect is_close(chance, plain_failure_chance(loss_rate, correlation, tried))
}

test "a tiny chance keeps its digits" {
  // All 20 copies of one piece have to be lost.
  channel = Channel { loss_rate: 0.001, correlation: 0.0 }
  expect is_close(failure_chance(channel, plan(1, 19, 1)), 1e-60)
}

test "interleaving helps only if losses cluster" {
  bursty = Channel { loss_rate: 0.02, correlation: 0.8 }
  even = Channel { loss_rate: 0.02, correlation: 0.0 }
  expect failure_chance(bursty, plan(10, 4, 16)) < failure_chance(bursty, plan(10, 4, 1)) / 100.0
  expect failure_chance(even, plan(10, 4, 16)) == failure_chance(even, plan(10, 4, 1))
}

type Small = Int where 1 <= it <= 6

test "a plan gets the same rating in any company" (
  channel: Channel,
  shapes: List<(Small, Small, Small)>,
) {
  plans = shapes.map(((size, repair, depth)) => plan(size, repair - 1, depth))
  for rating in rate(channel, plans) + rate(channel, in_rating_order(plans)) {
    expect rating.failure_chance == failure_chance(channel, rating.plan)
  }
}

test "a channel that loses anything never gets a guarantee" (channel: Channel, depth: Depth) {
  expect (failure_chance(channel, plan(1, 20, depth)) == 0.0) == (channel.loss_rate == 0.0)
}

test "the least of loss rates doesn't round to a guarantee" {
  channel = Channel { loss_rate: each(1e-80, 5e-324), correlation: 0.0 }
  expect 0.0 < failure_chance(channel, plan(1, 20, 1)) <= 1e-250
}

// Adding 1e-250, which NOTES.md allows for, changes no loss rate above about 1e-234.
test "one piece alone fails at exactly the loss rate" (channel: Channel, depth: Depth) {
  chance = failure_chance(channel, plan(1, 0, depth))
  expect channel.loss_rate <= chance <= channel.loss_rate + 1e-250
}

// A rating panics if it comes to a negative number or NaN, and no proof rules that out.
test "a channel at the edge of what floats hold can be rated" {
  edges = [-0.0, 0.0, 5e-324, 1e-300, 1e-17, 0.5, 1.0 - F64.epsilon() / 2.0, 1.0]
  channel = Channel { loss_rate: each(edges), correlation: each(edges) }
  for depth in [1, 2, 65_535] {
    chances = [0, 1, 200].map(repair => failure_chance(channel, plan(3, repair, depth)))
    expect chances.all(chance => (chance == 0.0) == (channel.loss_rate == 0.0))
  }
}
