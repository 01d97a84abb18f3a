import random
import ./plain_fit { plain_score }
import ./simulated { Link }

// Each character is one piece: "." arrived, "x" was lost, and "?" hasn't been reported.
fn fit_trace(trace: Str) -> Channel {
  var record = Record(Int.max_value())
  for piece, mark in trace.bytes {
    if mark != '?' {
      record.add(piece, if mark == 'x' { :lost } else { :arrived })
    }
  }

  fit(record) else panic("the trace has a report")
}

expect fit(Record(10)) is none

test "the same losses mean long bursts if they're together, and short ones if they're apart" {
  together = fit_trace((".".repeat(90) + "x".repeat(10)).repeat(50))
  apart = fit_trace(".........x".repeat(500))
  expect together.loss_rate == 501.0 / 5002.0 and apart.loss_rate == together.loss_rate
  expect together.mean_burst().is_near(10.0, 0.3)
  expect apart.correlation < 0.01
}

test "unreported pieces are neither losses nor arrivals" {
  expect fit_trace("....????????????????....????").loss_rate == 0.1
  expect fit_trace("xxxx????????????????xxxx????").loss_rate == 0.9
}

test "losses on both sides of a long silence aren't one burst" {
  joined = fit_trace("........xxxx........".repeat(50))
  parted = fit_trace(("........xx" + "?".repeat(100) + "xx........").repeat(50))
  expect parted.mean_burst() < 0.9 * joined.mean_burst()
}

test "a clean record never shows that the channel is perfect" {
  expect fit_trace(".").loss_rate == 1.0 / 3.0
  clean = fit_trace(".".repeat(9_998))
  expect clean.loss_rate == 0.0001 and 1.0 < clean.mean_burst() < 3.0
}

type Coverage = every_piece | every_third_piece | random_half | whole_batches

test "the fit finds a simulated channel, whichever pieces are reported" {
  (loss_rate, mean_burst) = each((0.05, 6.0), (0.3, 20.0), (0.1, 1.6))
  coverage = each(Coverage.all)
  var link = Link(1, loss_rate, mean_burst), rng = random.new(2), record = Record(Int.max_value())
  for piece in 0..120_000 {
    fate: Fate = if link.send() { :arrived } else { :lost }
    is_reported = match coverage {
      :every_piece => true
      :every_third_piece => piece % 3 == 0
      :random_half => rng.chance(0.5)
      :whole_batches => (piece / 50) % 2 == 0
    }

    if is_reported { record.add(piece, fate) }
  }

  fitted = fit(record) else panic("there are reports")
  expect fitted.loss_rate.is_near(loss_rate, 0.1 * loss_rate)
  expect fitted.mean_burst().is_near(mean_burst, 0.1 * mean_burst)
}

test "no correlation explains the reports better than the fitted one" (reports: List<(u8, Fate)>) {
  expect_best_fit(reports)
}

test "the higher of two nearly level peaks is found" {
  arrivals: List<u8> = [0, 1, 2, 3, 4, 5, 6, 7, 8, 9, 10, 12]
  losses: List<u8> = [167, 231, 253]
  expect_best_fit(arrivals.map(it => (it, Fate.arrived)) + losses.map(it => (it, Fate.lost)))
}

fn expect_best_fit(reports: [(u8, Fate)]) {
  var record = Record(1_000)
  record.add(Int.max_value(), :lost)
  for (piece, fate) in reports { record.add(piece, fate) }

  var kept = List<(Int, Fate)>()
  for piece in 0..256 {
    if record.fate_of(piece) is some(fate) { kept.push((piece, fate)) }
  }

  kept.push((Int.max_value(), :lost))
  fitted = fit(record) else panic("there are reports")
  best = plain_score(fitted.loss_rate, fitted.correlation, kept)
  for percent in 1..100 {
    expect plain_score(fitted.loss_rate, F64(percent) / 100.0, kept) <= best + 1e-9
  }
}

test "skipping the step across a long gap changes no digit of a score" {
  loss_rate = each(1e-15, 0.03, 0.5, 1.0 - 1e-15)
  channel = channel_at(loss_rate, each(-20.25, -3.0, 0.0, 7.5, 20.25))
  (earlier, later) = (each(Fate.all), each(Fate.all))
  imagined = log_likelihood(channel, Map())
  var distance = 1
  while distance < 1 << 50 {
    score = log_likelihood(channel, Map.of_pairs([(Pair { distance, earlier, later }, 3)]))
    expect score == imagined + 3.0 * channel.step(distance).chance(earlier, later).ln()
    distance += 1 + distance / 10
  }
}

// Reports of one fate, each of which comes 2^gap_bits pieces after the report before it.
data Run { fate: Fate, size: RunSize, gap_bits: GapBits }

type RunSize = Int where 1 <= it <= 12
type GapBits = Int where 0 <= it <= 32
type Runs = List<Run> where 1 <= it.size <= 8

test "the fit is the best for gaps of any length" (runs: Runs) { expect_best_fit_of_runs(runs) }

fn expect_best_fit_of_runs(runs: [Run]) {
  var record = Record(1_000), reports = List<(Int, Fate)>(), piece = 0
  for run in runs {
    for _ in 0..run.size {
      piece += 1 << run.gap_bits
      record.add(piece, run.fate)
      reports.push((piece, run.fate))
    }
  }

  fitted = fit(record) else panic("there are reports")
  best = plain_score(fitted.loss_rate, fitted.correlation, reports)

  // These odds go from about 2e-9 to 5e8. At the top, a float holds 1 - correlation to only seven
  // digits, so a score has no more than that.
  for power in -110..=110 {
    odds = 1.2.powi(power)
    expect plain_score(fitted.loss_rate, odds / (1.0 + odds), reports) <= best + 1e-6
  }
}

test "long bursts are measured, up to hundreds of millions of pieces" {
  // Each tenth of a burst has one report, and a good spell is as long as nine bursts.
  burst = each(300, 5_000, 1_000_000, 300_000_000)
  var record = Record(Int.max_value())
  for at in 0..10_000 {
    record.add(at * burst / 10, if at % 100 < 90 { :arrived } else { :lost })
  }

  fitted = fit(record) else panic("there are reports")
  expect fitted.mean_burst().is_near(F64(burst), 0.1 * F64(burst))
}

test "losses with long silences between them don't lengthen even a long burst" {
  bursts = (".".repeat(900) + "x".repeat(100)).repeat(20)
  close = fit_trace(bursts + ("?".repeat(20) + "x").repeat(30))
  far = fit_trace(bursts + ("?".repeat(10_000) + "x").repeat(30))
  expect close.mean_burst() > 110.0 and far.mean_burst().is_near(100.0, 3.0)
}

test "pieces that never keep their state leave only the imagined one that does" {
  // Of 9,999 real steps and two imagined ones, one keeps the state.
  expect fit_trace(".x".repeat(5_000)).correlation.is_near(1.0 / 10_001.0, 1e-9)
}
