import redundancy { Limits, Tuner }
import ./helpers { counts, plan, small_limits, summary, tally_of }
import ./readme_link { lost_if, readme_fate, readme_limits, report_readme_link }

test "an unmeasured channel gets the same cautious plan" {
  var tuner = Tuner(readme_limits, 0.001)
  expect summary(tuner) == "unmeasured: 32+16 at depth 4"
  tuner.report(0, :arrived)
  tuner.report(9, :lost)
  expect summary(tuner) == "unmeasured: 32+16 at depth 4"
}

test "a plan is confirmed once one ruined group would be within the target" {
  var tuner = Tuner(readme_limits, 0.001, memory: 200_000)
  report_readme_link(edit tuner, 0, 160_155)
  expect summary(tuner) == "provisional: 32+8 at depth 4, (159999, 0, 0)"
  tuner.report(160_155, :arrived)
  expect summary(tuner) == "confirmed: 32+8 at depth 4, (160000, 0, 0)"
}

test "the default memory is too short to confirm it" {
  var tuner = Tuner(readme_limits, 0.001)
  report_readme_link(edit tuner, 0, 160_155)
  tuner.report(160_155, :arrived)
  expect summary(tuner) == "provisional: 32+8 at depth 4, (9844, 0, 0)"
}

test "bursts that lose only some pieces get a stronger plan than the fit asks for" {
  var tuner = Tuner(readme_limits, 0.001, memory: 200_000)
  for piece in 0..200_000 {
    tuner.report(piece, lost_if(piece % 1_000 >= 970 and (piece % 1_000 - 970) % 3 == 0))
  }

  expect tuner.advise() is :adequate(weak) and weak.plan == plan(16, 2, 1)
  expect tuner.replay(plan(16, 2, 1)) == counts(193_392, 6_591, 0)
  :confirmed(strong) = tuner.advise_checked() else panic("{summary(tuner)}")
  expect strong.plan == plan(32, 4, 4) and strong.replay == counts(199_860, 0, 0)
  expect strong.risk == strong.failure_chance and strong.risk.is_near(0.000029, 0.0000005)
}

test "an outage that the fit smooths over makes the target unreachable" {
  var tuner = Tuner(readme_limits, 0.001)
  for piece in 0..10_000 {
    tuner.report(piece, lost_if(piece % 100 == 99 or 5_000 <= piece < 5_400))
  }

  expect tuner.advise() is :adequate(hopeful) and hopeful.plan == plan(32, 16, 4)
  expect tuner.replay(plan(32, 16, 4)) == counts(9_349, 463, 0)
  :unreachable(closest) = tuner.advise_checked() else panic("{summary(tuner)}")
  expect closest.plan == plan(8, 4, 2) and closest.replay == counts(9_571, 407, 0)
  expect closest.failure_chance.is_near(0.0347, 0.00005) and closest.risk == 407.0 / 9_978.0
}

test "gaps in the record keep a plan provisional until they're filled" {
  var tuner = Tuner(readme_limits, 0.001, memory: 200_000)
  for piece in 0..200_000 {
    if piece % 10_000 >= 100 { tuner.report(piece, readme_fate(piece)) }
  }

  expect summary(tuner) == "provisional: 32+8 at depth 4, (195374, 0, 2470)"
  for piece in 0..200_000 {
    if piece % 10_000 < 100 { tuner.report(piece, readme_fate(piece)) }
  }

  expect summary(tuner) == "confirmed: 32+8 at depth 4, (199844, 0, 0)"
}

test "a plan isn't confirmed across an outage that was never reported" {
  var tuner = Tuner(readme_limits, 0.001, memory: 300_000)
  if each(false, true) { tuner.set_marks(400_000, 400_000) }
  for piece in 0..400_000 {
    if piece < 150_000 or piece >= 250_000 { tuner.report(piece, :arrived) }
  }

  expect tuner.tally() == tally_of(300_000, 0)
  expect summary(tuner) == "provisional: 8+0 at depth 1, (299986, 0, 7)"
  tuner.set_memory(150_000)
  expect summary(tuner) == "confirmed: 8+0 at depth 1, (149993, 0, 0)"
}

test "a share of undecided trials and pieces in holes that equals the target meets it" {
  var tuner = Tuner(readme_limits, 0.001, memory: 300_000)
  for piece in 0..=100_006 {
    if piece < 50_000 or piece > 50_093 { tuner.report(piece, :arrived) }
  }

  expect summary(tuner) == "provisional: 8+0 at depth 1, (99899, 0, 7)"
  tuner.report(50_093, :arrived)
  expect summary(tuner) == "confirmed: 8+0 at depth 1, (99900, 0, 7)"
}

test "8 unreported pieces in a row are a hole, and 7 aren't" {
  (unreported, expected) = each(
    (8, "provisional: 32+8 at depth 4, (198244, 0, 0)"),
    (7, "confirmed: 32+8 at depth 4, (198444, 0, 0)"),
  )
  var tuner = Tuner(readme_limits, 0.001, memory: 300_000)
  for piece in 0..200_000 {
    if piece % 1_000 >= unreported { tuner.report(piece, readme_fate(piece)) }
  }

  expect summary(tuner) == expected
}

test "a hole may reach the highest number that a piece can have" {
  (target, verdict) = each((0.999, "provisional"), (1.0, "confirmed"))
  var tuner = Tuner(Limits { ..readme_limits, block_sizes: [1] }, target)
  for piece in [0, 1, Int.max_value()] { tuner.report(piece, :arrived) }
  expect summary(tuner) == "{verdict}: 1+0 at depth 1, (3, 0, 0)"
}

test "nothing outside the record is a hole" {
  var tuner = Tuner(readme_limits, 0.001)
  tuner.set_marks(3_000_000, 2_000_000)
  for piece in 1_000_000..1_010_000 { tuner.report(piece, :arrived) }
  tuner.report(2_500_000, :arrived)
  expect summary(tuner) == "confirmed: 8+0 at depth 1, (9993, 0, 0)"
}

test "a silence becomes a hole only once a later report is settled" {
  var tuner = Tuner(readme_limits, 0.001)
  tuner.set_marks(30_000, 10_000)
  for piece in 0..10_000 { tuner.report(piece, :arrived) }
  tuner.report(20_000, :arrived)
  expect summary(tuner) == "confirmed: 8+0 at depth 1, (9993, 0, 0)"
  tuner.set_marks(30_000, 20_000)
  expect summary(tuner) == "confirmed: 8+0 at depth 1, (9993, 0, 0)"
  tuner.set_marks(30_000, 20_001)
  expect summary(tuner) == "provisional: 8+0 at depth 1, (9992, 0, 7)"
}

test "a plan with no trials is never confirmed, even for the easiest target" {
  var tuner = Tuner(readme_limits, 1.0)
  tuner.report_span(0, 6, [])
  expect summary(tuner) == "provisional: 8+0 at depth 1, (0, 0, 0)"
}

test "a share of failed trials that equals the target meets it" {
  limits = Limits { ..readme_limits, block_sizes: [2], repair_counts: [1], depths: [1] }
  (target, verdict) = each((0.01, "confirmed"), (0.0099, "unreachable"))
  var tuner = Tuner(limits, target)
  for piece in 0..1_002 { tuner.report(piece, lost_if(piece % 100 is 50 | 52)) }
  expect tuner.advise() is :adequate(_)
  expect summary(tuner) == "{verdict}: 2+1 at depth 1, (990, 10, 0)"
}

test "a target of 0 is unreachable even on a clean record, in both kinds of advice" {
  var tuner = Tuner(readme_limits, 0.0)
  for piece in 0..10_000 { tuner.report(piece, :arrived) }
  expect tuner.advise() is :unreachable(closest) and closest.plan == plan(16, 8, 8)
  expect summary(tuner) == "unreachable: 16+8 at depth 8, (9816, 0, 0)"
}

test "of two plans with the same overhead and delay, the one that fails in replay is passed over" {
  limits = Limits {
    ..readme_limits,
    block_sizes: [4, 8],
    repair_counts: [1, 2],
    depths: [1, 2],
    max_overhead_percent: 25,
    max_delay: 10ms,
  }

  var tuner = Tuner(limits, 0.01)
  for piece in 0..10_000 { tuner.report(piece, lost_if(piece % 200 is 196 | 198)) }
  expect tuner.advise() is :adequate(weak) and weak.plan == plan(8, 1, 1)
  expect summary(tuner) == "confirmed: 8+2 at depth 1, (9991, 0, 0)"
  expect tuner.replay(plan(4, 1, 2)) == counts(9_795, 197, 0)
}

type Reported = Int where 1 <= it <= 100
type Outage = Int where 8 <= it <= 1_000_000_000_000

test "a plan is never confirmed if outages hide more than the target's share of the pieces" (
  stretches: List<(Outage, Reported)>,
) {
  target = each(0.05, 0.25, 0.5)
  var tuner = Tuner(small_limits, target), sent = 100
  for piece in 0..sent { tuner.report(piece, :arrived) }

  var hidden = 0
  for (outage, reported) in stretches {
    hidden += outage
    sent += outage + reported
    for piece in sent - reported..sent { tuner.report(piece, :arrived) }
  }

  expect tuner.advise_checked() is not :confirmed(_) or F64(hidden) / F64(sent) <= target
}
