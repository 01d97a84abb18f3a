import system { FakeLog, FakeStdout }

test "the demo adapts to each kind of weather, and compares the two kinds of advice" {
  set_time_limit(120s)
  var stdout = FakeStdout.new()
  code = with Console = edit stdout, Log = FakeLog.new() { main() }
  expect code == 0
  expect stdout.out.utf8_lossy().lines() == [
    "start: 32+16 at depth 4, until there are reports",
    "calm: 2 of 2914 blocks failed",
    "  fitted: 0.65% lost, in bursts of 1.8",
    "  advice: 32+3 at depth 4, which fails 0.03% of blocks",
    "bursty: 4 of 2396 blocks failed",
    "  fitted: 4.31% lost, in bursts of 5.3",
    "  advice: 32+12 at depth 4, which fails 0.08% of blocks",
    "stormy: 2696 of 8279 blocks failed",
    "  fitted: 30.12% lost, in bursts of 19.8",
    "  advice: target unreachable; at best 31.98% fail",
    "calm: 2 of 3426 blocks failed",
    "  fitted: 0.55% lost, in bursts of 1.6",
    "  advice: 32+2 at depth 8, which fails 0.09% of blocks",
    "patchy: bursts lose only 40.00% of their pieces",
    "  advice: 32+3 at depth 4, which fails 0.03% of blocks",
    "    669 of 28572 blocks really failed, or 2.34%",
    "  checked advice: 32+9 at depth 4, confirmed, with a risk of 0.05%",
    "    33 of 24392 blocks really failed, or 0.14%",
    "  the target is 0.10%, and \"confirmed\" speaks only of the record",
  ]
}
