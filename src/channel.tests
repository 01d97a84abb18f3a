const bursty = Channel { loss_rate: 0.2, correlation: 0.75 }

expect bursty.mean_burst().is_near(5.0, 1e-12)
expect bursty.mean_good_spell().is_near(20.0, 1e-12)

test "a longer step is a shorter one and then one more" {
  (earlier, later, distance) = (each(Fate.all), each(Fate.all), each(1, 2, 7))
  shorter = bursty.step(distance)
  one = bursty.step(1)
  expected = shorter.chance(earlier, :arrived) * one.chance(:arrived, later)
    + shorter.chance(earlier, :lost) * one.chance(:lost, later)

  expect bursty.step(distance + 1).chance(earlier, later).is_near(expected, 1e-15)
}

test "pieces that are far apart are independent" {
  expect bursty.step(Int.max_value()).chance(each(Fate.all), :lost) == 0.2
}
