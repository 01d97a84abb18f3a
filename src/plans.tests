import ../tests/helpers { plan }

fn limits(max_overhead_percent: Percent, max_delay: Duration) -> Limits {
  Limits {
    block_sizes: [4, 10],
    repair_counts: [0, 1, 3],
    depths: [1, 2],
    max_overhead_percent,
    max_delay,
    piece_interval: 1ms,
  }
}

expect plan(10, 3, 2).overhead() == 0.3
expect plan(10, 3, 2).delay(2ms) == 52ms

test "a plan may reach a limit, but not pass it" {
  expect limits(30, 26ms).permits(plan(10, 3, 2))
  expect not limits(29, 26ms).permits(plan(10, 3, 2))
  expect not limits(30, 26ms - 1us).permits(plan(10, 3, 2))
}

test "a plan has to use the numbers that are listed" {
  expect not limits(100, 1s).permits(each(plan(5, 1, 1), plan(4, 2, 1), plan(4, 1, 3)))
}

test "the plans are all the combinations that fit" {
  expect limits(25, 10ms).plans().map(plan => "{plan}")
    == ["4+0 at depth 1", "4+1 at depth 1", "10+0 at depth 1", "4+0 at depth 2", "4+1 at depth 2"]

  expect limits(100, each(3ms, 0s, -1s)).plans() == []
}

test "a delay that's too long for a Duration doesn't fit" {
  longest = Duration.from_seconds(Int.max_value())
  expect Limits { ..limits(Int.max_value(), longest), piece_interval: longest }.plans() == []
}

// For an encoder that can do anything, so that only the overhead and the delay limit the plans.
fn any_numbers(max_overhead_percent: Percent, max_delay: Duration) -> Limits {
  Limits {
    ..limits(max_overhead_percent, max_delay),
    block_sizes: List.filled_by(65_535, at => at + 1),
    repair_counts: List.filled_by(65_536, count => count),
    depths: List.filled_by(65_535, at => at + 1),
  }
}

test "a short delay leaves few plans to list, however many numbers there are" {
  expect any_numbers(50, 3ms).plans()
    == [plan(1, 0, 1), plan(2, 0, 1), plan(2, 1, 1), plan(3, 0, 1), plan(1, 0, 2), plan(1, 0, 3)]
}

// Which plans are listed is proved. This is about the time: trying every pair from two of these
// lists would take billions of steps.
test "listing takes time for the plans that fit, whatever rules out the rest" {
  patient = any_numbers(100, 1_000_000h)
  (wide, count) = each(
    (any_numbers(100, 0s), 0),
    (any_numbers(0, 10ms), 27),
    (Limits { ..any_numbers(100, 65_535ms), depths: [65_535] }, 1),
    (Limits { ..any_numbers(100, 65_535ms), block_sizes: [65_535] }, 1),
    (Limits { ..any_numbers(Int.max_value(), 65_536ms), repair_counts: [65_535] }, 1),
    (Limits { ..patient, repair_counts: [65_535] }, 65_535),
    (Limits { ..patient, max_overhead_percent: 0, depths: [1] }, 65_535),
    (Limits { ..patient, max_overhead_percent: 0, block_sizes: [1] }, 65_535),
    (Limits { ..patient, depths: [] }, 0),
  )

  expect wide.plans().size == count
}
