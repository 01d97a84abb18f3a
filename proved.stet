// The laws that the README's "What's proved" lists, under the same headings. A rule about just one
// call is a claim on that call, so each heading also says where to find those. This file is only
// here for its proofs, and users can't import it.

import ./redundancy {
  Capacity, Channel, Depth, Fate, PieceNumber, Plan, Planner, Rating, Replay, Tally, Tuner,
  failure_chance,
}
import ./src/checking { checked_plan, count_in_holes, how_a_plan_bears_on_the_advice }
import ./src/history { History }
import ./src/planner { advised_plan }
import ./src/record { the_same_reports_are_kept }
import ./src/replay { has_failed, has_survived }

// --- Plans ---
// Tuner.new, Tuner.advise and Tuner.start_group claim that plans keep to the limits, and
// Tuner.advise says when the channel is unmeasured. In src/planner.stet, Planner.ratings claims
// that each plan is rated once, and Planner.advise says which is chosen.

// This law and the next are the harms that advice must never do, in terms of the calls that a user
// would check it with.
pub proof fn advice_is_never_late(tuner: Tuner) {
  spec limits = tuner.planner.limits

  claim if tuner.advise() returns advice {
    advised_plan(advice).delay(limits.piece_interval) <= limits.max_delay
  }
}

pub proof fn advice_is_never_wrong_about_the_target(tuner: Tuner, plan: Plan) {
  require tuner.planner.limits.permits(plan)

  claim if tuner.channel() returns some(fitted)
      and tuner.advise() returns advice
      and failure_chance(fitted, plan) returns chance {
    if not tuner.is_measured() {
      advice is :unmeasured(_)
    } else if chance <= tuner.planner.target {
      advice is :adequate(_)
    } else {
      advice is :unreachable(_) or advised_plan(advice) != plan
    }
  }
}

// A caller who checks a rating gets the same answer.
pub proof fn a_rating_is_its_plans_failure_chance(chooser: Planner, channel: Channel) {
  claim if chooser.ratings(channel) returns ratings {
    every rating in ratings {
      if failure_chance(channel, rating.plan) returns chance { rating.failure_chance == chance }
    }
  }
}

// Interleaving can't help a block of one piece, so not even rounding may make it seem to.
pub proof fn depth_is_nothing_to_one_piece(channel: Channel, depth: Depth) {
  spec flat = Plan { block_size: 1, repair_count: 0, depth: 1 }

  claim if failure_chance(channel, flat) returns chance
      and failure_chance(channel, Plan { ..flat, depth }) returns interleaved {
    chance == interleaved
  }
}

// --- Replay and checked advice ---
// Tuner.replay claims its counts, and Tuner.advise_checked says which plan is chosen and when the
// channel is unmeasured. In src/checking.stet, `choose` claims which plans are never replayed.

// The record has no waiting or forgotten report, and misses no other.
pub proof fn the_record_is_what_is_learned(tuner: Tuner, piece: PieceNumber, fate: Fate) {
  spec record = tuner.history.record.as_list()

  claim record.any(report => report.piece == piece and report.fate == fate)
    == (tuner.history.is_settled(piece) and tuner.fate_of(piece) == fate)
}

// `lost` is what really happened: any pieces at all, so long as the record doesn't contradict it.
pub proof fn a_decided_trial_is_never_wrong(tuner: Tuner, plan: Plan, start: Int, lost: [Int]) {
  require every piece: PieceNumber {
    if tuner.history.is_settled(piece) and tuner.fate_of(piece) is not none {
      lost.has(piece) == (tuner.fate_of(piece) == Fate.lost)
    }
  }

  spec record = tuner.history.record.as_list()
  spec block = range_list(0, plan.block_size + plan.repair_count)
  spec losses = block.count(index => lost.has(start + index * plan.depth))

  claim if has_failed(record, plan, start) { losses > plan.repair_count }
  claim if has_survived(record, plan, start) { losses <= plan.repair_count }

  prove every report in record { lost.has(report.piece) == (report.fate is :lost) }
}

// This law and the next are the harms that checked advice must never do.
pub proof fn checked_advice_is_never_wrong_about_the_target(tuner: Tuner, plan: Plan) {
  require tuner.planner.limits.permits(plan) and tuner.is_measured()

  spec target = tuner.planner.target

  claim if tuner.channel() returns some(fitted)
      and tuner.advise_checked() returns advice
      and failure_chance(fitted, plan) returns chance
      and tuner.replay(plan) returns counts {
    if chance <= target and (counts.trials() == 0 or share_of(counts.failed, counts) <= target) {
      advice is :confirmed(_) | :provisional(_) and has_no_more_overhead(checked_plan(advice), plan)
    } else {
      advice is :unreachable(_) or checked_plan(advice) != plan
    }
  }

  if tuner.channel() returns some(fitted)
      and tuner.advise_checked() returns advice
      and failure_chance(fitted, plan) returns chance {
    (ratings, record) = (tuner.planner.ratings(fitted), tuner.history.record.as_list())
    rating = Rating { plan, failure_chance: chance }
    how_a_plan_bears_on_the_advice(advice, ratings, record, target, rating)
  }
}

pub proof fn a_plan_is_confirmed_just_if_its_replay_bears_it_out(tuner: Tuner) {
  spec target = tuner.planner.target
  spec in_holes = count_in_holes(tuner.history.record.as_list())

  claim if tuner.advise_checked() returns advice
      and advice is :confirmed(chosen) | :provisional(chosen)
      and tuner.replay(chosen.plan) returns counts {
    chosen.replay == counts
      and (advice is :confirmed(_))
        == (counts.trials() > 0
          and F64(i128(counts.failed + counts.undecided + in_holes))
              / F64(i128(counts.trials() + in_holes))
            <= target
          and share_of(chosen.plan.pieces_per_group(), counts) <= target)
  }
}

spec fn share_of(count: Int, counts: Replay) -> F64 {
  F64(count) / F64(counts.survived + counts.failed + counts.undecided)
}

spec fn has_no_more_overhead(a: Plan, b: Plan) -> Bool {
  a.repair_count * b.block_size <= b.repair_count * a.block_size
}

// --- Blocks ---
// The claims below the type Tuner say that a finished block stays so, and Tuner.finish_block says
// what it forgets. Group.sending_order, in src/blocks.stet, claims the order of a group's pieces.

pub fn a_block_keeps_its_plan(edit tuner: Tuner, block: Int, calls: [Call]) {
  require tuner.plan_of(block) is not none

  claim tuner.plan_of(block)
    == if calls.has(:finish_block(block)) { none } else { (old tuner).plan_of(block) }

  for at, call in calls {
    invariant tuner.has_started(block)

    // The law holds of the calls that have been made so far.
    invariant tuner.plan_of(block)
      == if calls[..at].has(:finish_block(block)) { none } else { (old tuner).plan_of(block) }

    make(edit tuner, call)
  }
}

// --- Reports ---
// Tuner.report and Tuner.report_span claim each piece's fate, what's too old, and their receipts
// and refusals. Tuner.tally and Tuner.channel claim that they go by the record, and `count_pairs`,
// in src/fitting.stet, that each report is paired with the one before.

pub fn a_repeated_report_changes_nothing(
  edit tuner: Tuner,
  piece: PieceNumber,
  fate: Fate,
  between: [Call],
) -> ProofOnly<Bool> {
  claim result

  // A report that's turned away as not sent counts as never made.
  if tuner.report(piece, fate) is :not_sent { return proof_only(true) }
  for call in between {
    invariant tuner.has_heard(piece, fate)

    make(edit tuner, call)
  }

  spec before = tuner
  tuner.report(piece, fate)
  proof_only(identical(tuner, before))
}

pub fn a_repeated_span_changes_nothing(
  edit tuner: Tuner,
  first: PieceNumber,
  last: PieceNumber,
  arrived: [Int],
  between: [Call],
) -> ProofOnly<Bool> {
  claim if succeeds { result }

  tuner.report_span(first, last, arrived)
  for call in between {
    invariant tuner.has_heard_span(first, last, arrived)

    make(edit tuner, call)
  }

  spec before = tuner
  tuner.report_span(first, last, arrived)
  proof_only(identical(tuner, before))
}

pub fn only_a_reported_loss_counts(edit tuner: Tuner, piece: PieceNumber, calls: [Call]) {
  require tuner.fate_of(piece) != Fate.lost

  claim if tuner.fate_of(piece) == Fate.lost {
    any call in calls { says_lost(call, piece) }
  }

  for call in calls { make(edit tuner, call) }
}

// --- Memory ---
// Tuner.set_memory claims what it forgets, and the other calls that can forget a report each claim
// `only_forgets_when_full`. The claims below the type Tuner say that they leave the size alone.

pub fn no_more_is_learned_from_than_the_memory_last_set(
  edit tuner: Tuner,
  memory: Capacity,
  later: [Call],
) -> Tally {
  proved require leaves_the_memory(later)

  claim result.arrived + result.lost <= memory and tuner.history.record.as_list().size <= memory

  tuner.set_memory(memory)
  for call in later {
    invariant tuner.memory() == memory

    make(edit tuner, call)
  }

  tuner.tally()
}

// The README's way to follow a change of route rests on this law and the next.
pub proof fn a_memory_of_one_is_unmeasured(tuner: Tuner) {
  require tuner.memory() == 1

  claim not tuner.is_measured()
}

pub fn nothing_comes_back_from_before_a_forgotten_report(
  edit tuner: Tuner,
  watched: PieceNumber,
  report: Call,
  between: [Call],
  later: [Call],
) -> Bool {
  proved require reaches(report, watched)

  // The result says whether the report was accepted, and was gone after the calls between.
  claim if result {
    every piece: PieceNumber {
      if piece <= watched { tuner.fate_of(piece) is none }
    }
  }

  if not make(edit tuner, report) { return false }
  for call in between {
    invariant tuner.history.counts_as_reported(watched)

    make(edit tuner, call)
  }

  if tuner.fate_of(watched) is not none { return false }
  for call in later {
    invariant watched < tuner.history.record.floor

    make(edit tuner, call)
  }

  true
}

// --- Marks ---
// Tuner.set_marks claims when marks are refused, how they move and what becomes of each fate. The
// claims below the type Tuner say that no other call moves them.

pub fn news_of_an_unsent_piece_changes_nothing(edit tuner: Tuner, piece: PieceNumber, call: Call) {
  claim if reaches(call, piece) and not (old tuner).has_sent(piece) { identical(tuner, old tuner) }

  make(edit tuner, call)
}

// Between changes of memory, two tuners learn the same if their accepted, settled reports say the
// same. So the order doesn't matter, nor which reports came in spans, nor when the marks moved or
// whether there are any. They may be new, since a new tuner's floor is 0, or as the next law leaves
// them.
pub fn only_the_settled_reports_matter(
  edit a: Tuner,
  a_calls: [Call],
  edit b: Tuner,
  b_calls: [Call],
) -> ProofOnly<Bool> {
  proved require a.memory() == b.memory() and a.history.record.floor == b.history.record.floor
  proved require leaves_the_memory(a_calls) and leaves_the_memory(b_calls)

  claim result

  spec a_start = a.history
  spec b_start = b.history
  a_accepted = make_all(edit a, a_calls)
  b_accepted = make_all(edit b, b_calls)
  spec say_the_same = every piece: PieceNumber {
    settled_fate(a, a_start, a_accepted, piece) == settled_fate(b, b_start, b_accepted, piece)
  }

  prove if say_the_same { a.history.record.is_same_as(b.history.record) } by {
    the_same_reports_are_kept(a.history.record, b.history.record)
  }

  has_same_tally = a.tally() == b.tally()
  proof_only(not say_the_same or (has_same_tally and a.history.record.is_same_as(b.history.record)))
}

// So the law above carries on across a change of memory that both tuners have.
pub fn tuners_that_learn_alike_forget_alike(edit a: Tuner, edit b: Tuner, memory: Capacity) {
  proved require a.history.record.is_same_as(b.history.record)

  claim a.history.record.is_same_as(b.history.record) and a.memory() == b.memory()

  a.set_memory(memory)
  b.set_memory(memory)
}

// Returns the calls that were accepted.
fn make_all(edit tuner: Tuner, calls: [Call]) -> List<Call> {
  proved require leaves_the_memory(calls)

  claim agrees(tuner.history, (old tuner).history, result)

  var accepted = List<Call>()
  for call in calls {
    invariant agrees(tuner.history, (old tuner).history, accepted)

    if make(edit tuner, call) { accepted.push(call) }
  }

  accepted
}

// Whether each piece from the floor up has the fate that these calls left it with. If the floor has
// risen, the memory is full, and the piece just below it was reported.
spec fn agrees(now: History, start: History, accepted: [Call]) -> Bool {
  now.record.memory == start.record.memory
    and now.record.floor >= start.record.floor
    and (now.record.floor == start.record.floor
      or (now.record.is_full()
        and reported_fate(start, accepted, now.record.floor - 1) is not none))
    and every piece: PieceNumber {
      piece < now.record.floor or now.fate_of(piece) == reported_fate(start, accepted, piece)
    }
}

spec fn reported_fate(start: History, calls: [Call], piece: PieceNumber) -> Fate? {
  if start.fate_of(piece) == Fate.arrived { return Fate.arrived }
  if calls.any(call => reaches(call, piece) and not says_lost(call, piece)) { return Fate.arrived }
  if calls.any(call => says_lost(call, piece)) { Fate.lost } else { start.fate_of(piece) }
}

spec fn settled_fate(tuner: Tuner, start: History, accepted: [Call], piece: PieceNumber) -> Fate? {
  if tuner.history.is_settled(piece) { reported_fate(start, accepted, piece) } else { none }
}

// --- Sequences of calls, which the laws above share ---

// The calls that can change a Tuner today. An `edit self` method that's missing here still has to
// keep the claims below the type Tuner, which are what these laws need of each call.
pub type Call =
  | set_memory(Capacity)
  | set_marks(PieceNumber, PieceNumber)
  | report(PieceNumber, Fate)
  | report_span(PieceNumber, PieceNumber, List<Int>)
  | start_group(Plan)
  | finish_block(Int)

// Returns false if the call was refused, or its piece wasn't sent.
fn make(edit tuner: Tuner, call: Call) -> ignorable Bool {
  match call {
    :set_memory(memory) => tuner.set_memory(memory)
    :set_marks(sent, settled) => tuner.set_marks(sent, settled) catch _ { return false }
    :report(piece, fate) => if tuner.report(piece, fate) is :not_sent { return false }
    :report_span(first, last, arrived) => tuner.report_span(first, last, arrived) catch _ {
      return false
    }
    :start_group(plan) => _ = tuner.start_group(plan) catch _ { return false }
    :finish_block(block) => tuner.finish_block(block)
  }

  true
}

spec fn reaches(call: Call, piece: PieceNumber) -> Bool {
  match call {
    :report(reported, _) => reported == piece
    :report_span(first, last, _) => first <= piece <= last
    :set_memory(_) | :set_marks(_, _) | :start_group(_) | :finish_block(_) => false
  }
}

spec fn says_lost(call: Call, piece: PieceNumber) -> Bool {
  match call {
    :report(reported, fate) => reported == piece and fate is :lost
    :report_span(first, last, arrived) => first <= piece <= last and not arrived.has(piece)
    :set_memory(_) | :set_marks(_, _) | :start_group(_) | :finish_block(_) => false
  }
}

pub spec fn leaves_the_memory(calls: [Call]) -> Bool {
  every call in calls { call is not :set_memory(_) }
}
