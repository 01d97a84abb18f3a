// Fits the two-state model to what's been reported.
//
// Both estimates follow Laplace's rule of succession: they add one imagined observation of each
// kind to the real ones. Otherwise ten lucky pieces would show that the channel never loses any,
// and a plan with no repair would meet every target.

import ./channel { Chance, Channel, Fate }
import ./record { Record }
import ./reports { Report }

// The correlation is sought by its log-odds, to be as precise for long bursts as for short ones.
// The scan goes from -20 to 20, which covers bursts of up to hundreds of millions of pieces.
const scan_start = -20.0
const scan_size = 161

// Peaks that are about 2 apart do occur, and a scan in whole steps can pass over one.
const scan_step = 0.25

// Each refinement halves the step.
const refinements = 18

// A chance below e to this power is lost in rounding when it's added to any fitted loss rate, or to
// any share that arrives.
const log_of_unnoticed = -80.0

// Two reports with no other between them. Any pieces between them are unreported.
data Pair { distance: Int, earlier: Fate, later: Fate }

data Guess { log_odds: F64, score: F64 }

// Returns none if nothing has been reported.
pub fn fit(record: Record) -> Channel? {
  claim has_loss_rate_of(result, record)

  tally = record.tally()
  if tally.arrived == 0 and tally.lost == 0 { return none }

  loss_rate = as_chance((F64(tally.lost) + 1.0) / (F64(tally.lost) + F64(tally.arrived) + 2.0))
  pairs = count_pairs(record.list())
  log_odds = best_log_odds(guess => log_likelihood(channel_at(loss_rate, guess), pairs))
  channel_at(loss_rate, log_odds)
}

fn count_pairs(reports: [Report]) -> Map<Pair, Int> {
  // Each report but the first is paired once, with the one before it and at their true distance.
  claim every pair: Pair {
    (result.get(pair) else 0) == range_list(1, reports.size).count(at => ends_at(pair, reports, at))
  }

  var counts = Map<Pair, Int>()
  for at in 1..reports.size {
    invariant every pair: Pair {
      (counts.get(pair) else 0) == range_list(1, at).count(done => ends_at(pair, reports, done))
    }

    (earlier, later) = (reports[at - 1], reports[at])
    distance = later.piece - earlier.piece
    counts.increment(Pair { distance, earlier: earlier.fate, later: later.fate })
  }

  counts
}

// A step across unreported pieces allows for every fate that they could have had, so they count
// neither as lost nor as arrived.
fn log_likelihood(channel: Channel, pairs: Map<Pair, Int>) -> F64 {
  // One imagined piece keeps the state of the one before, and another doesn't.
  var total = channel.correlation.ln() + (1.0 - channel.correlation).ln()

  // Across a long enough gap the state is drawn afresh. Skipping those steps changes no digit, and
  // saves most of the time if the gaps are all different.
  log_kept = channel.correlation.ln()
  afresh = [(1.0 - channel.loss_rate).ln(), channel.loss_rate.ln()]
  for pair, count in pairs {
    log_chance = if F64(pair.distance) * log_kept < log_of_unnoticed {
      afresh[Int(pair.later)]
    } else {
      channel.step(pair.distance).chance(pair.earlier, pair.later).ln()
    }

    total += F64(count) * log_chance
  }

  total
}

// Sparse reports can give the score more than one peak, so this scans the whole range, and then
// climbs each peak that it saw.
fn best_log_odds(score: fn(F64) -> F64) -> F64 {
  scan = List.filled_by(scan_size, at => try_guess(scan_start + F64(at) * scan_step, score))
  var best = scan[0]
  for at, guess in scan {
    if scan.get(at - 1) is some(below) and below.score > guess.score { continue }
    if scan.get(at + 1) is some(above) and above.score > guess.score { continue }
    best = better(best, climb(guess, score))
  }

  best.log_odds
}

fn climb(start: Guess, score: fn(F64) -> F64) -> Guess {
  var best = start, step = scan_step
  for _ in 0..refinements {
    step /= 2.0
    (below, above) = (best.log_odds - step, best.log_odds + step)
    best = better(best, better(try_guess(below, score), try_guess(above, score)))
  }

  best
}

fn try_guess(log_odds: F64, score: fn(F64) -> F64) -> Guess {
  Guess { log_odds, score: score(log_odds) }
}

fn better(a: Guess, b: Guess) -> Guess {
  if b.score > a.score { b } else { a }
}

fn channel_at(loss_rate: Chance, log_odds: F64) -> Channel {
  Channel { loss_rate, correlation: as_chance(1.0 / (1.0 + (-log_odds).exp())) }
}

fn as_chance(share: F64) -> Chance { Chance.of(share) else panic("a share is from 0 to 1") }

// The claims are written in terms of these definitions.

// Whether the loss rate comes from the reports alone. The correlation is left to the tests.
pub spec fn has_loss_rate_of(fitted: Channel?, record: Record) -> Bool {
  (arrived, lost) = (record.count_of(:arrived), record.count_of(:lost))
  channel = fitted else return arrived + lost == 0
  arrived + lost > 0 and channel.loss_rate == (F64(lost) + 1.0) / (F64(lost) + F64(arrived) + 2.0)
}

spec fn ends_at(pair: Pair, reports: [Report], at: Int) -> Bool {
  1 <= at < reports.size
    and pair.distance == reports[at].piece - reports[at - 1].piece
    and pair.earlier == reports[at - 1].fate
    and pair.later == reports[at].fate
}
