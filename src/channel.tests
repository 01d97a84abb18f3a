const bursty = Channel { loss_rate: 0.2, correlation: 0.75 }

expect bursty.mean_burst().is_near(5.0, 1e-12)
expect bursty.mean_good_spell().is_near(20.0, 1e-12)

test "a longer step is a shorter one and then one more" {
  (earlier, later, distance) = (each(Fate.all), each(Fate.all), each(1, 2, 7))
  shorter = bursty.step(distance)
  one = bursty.step(1)
  expected = shorter.chance(earlier, :arrived) * one.chance(:arrived, later)
    + shorter.chance(earlier, :lost) * one.chance(:lost, later)

  expect bursty.step(distance + 1).chance(earlier, later).is_near(expected, 1e-15)
}

test "pieces that are far apart are independent" {
  expect bursty.step(Int.max_value()).chance(each(Fate.all), :lost) == 0.2
}

test "bursts and good spells share the time as the loss rate says" {
  channel = Channel { loss_rate: each(0.001, 0.3, 0.9), correlation: each(0.0, 0.4, 0.999) }
  share = channel.mean_burst() / (channel.mean_burst() + channel.mean_good_spell())
  expect share.is_near(channel.loss_rate, 1e-12)
}

// The plain version joins steps of one piece, and doubles its way to the distance. It never
// subtracts from them, so even a tiny chance keeps its digits.
fn plain_step(channel: Channel, distance: Int) -> [[F64; 2]; 2] {
  (good, burst, afresh) = (1.0 - channel.loss_rate, channel.loss_rate, 1.0 - channel.correlation)
  var total = [[1.0, 0.0], [0.0, 1.0]], left = distance
  var doubled = [
    [good + burst * channel.correlation, burst * afresh],
    [good * afresh, burst + good * channel.correlation],
  ]

  while left > 0 {
    if left % 2 == 1 { total = joined(total, doubled) }
    doubled = joined(doubled, doubled)
    left /= 2
  }

  total
}

fn joined(first: [[F64; 2]; 2], second: [[F64; 2]; 2]) -> [[F64; 2]; 2] {
  [row_joined(first[0], second), row_joined(first[1], second)]
}

fn row_joined(row: [F64; 2], second: [[F64; 2]; 2]) -> [F64; 2] {
  [row[0] * second[0][0] + row[1] * second[1][0], row[0] * second[0][1] + row[1] * second[1][1]]
}

// Where the correlation is near 1, a step takes its power from 1, which leaves about eight digits.
fn expect_plain_step(channel: Channel, distance: Int) {
  (step, plain) = (channel.step(distance), plain_step(channel, distance))
  for earlier in Fate.all {
    for later in Fate.all {
      expected = plain[Int(earlier)][Int(later)]
      expect step.chance(earlier, later).is_near(expected, 1e-7 * expected + 1e-300)
    }
  }
}

test "a step of any depth is that many steps of one" (channel: Channel, depth: u16) {
  expect_plain_step(channel, Int(depth) + 1)
}

test "a step keeps the digits of its tiny chances" {
  loss_rate = each(0.0, 1e-12, 0.01, 1.0 - 1e-12, 1.0)
  correlation = each(0.0, 1e-9, 0.5, 0.999, 1.0 - 1e-8, 1.0 - 1e-12, 1.0)
  for distance in [1, 2, 3, 25, 40, 1_000, 20_000, 65_535] {
    expect_plain_step(Channel { loss_rate, correlation }, distance)
  }
}
