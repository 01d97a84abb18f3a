// Counts how a plan's blocks would have fared on the record, which is the reports that a tuner
// learns from.

import ./channel { Fate }
import ./plans { Depth, Plan }
import ./reports { Report, Tally }

// A trial is one block laid on the record. One starts at each piece of the record, unless it would
// end above the highest.
pub data Replay {
  // The trials in which enough pieces are known to have arrived.
  survived: Size,
  // Those in which too many are known to be lost.
  failed: Size,
  // Those that turn on pieces which aren't in the record.
  undecided: Size,
}

pub fn Replay.trials(self) -> Int { @survived + @failed + @undecided }

// Slides a window of one block's reach along the record, so each report is added once and removed
// once, however long the block or the gaps are. Pieces that are a multiple of the depth apart share
// a lane, and a trial's reports are those of the window that are in its lane.
pub fn replay(record: [Report], plan: Plan) -> Replay {
  proved require is_in_order(record)

  claim is_replay_of(result, record, plan)

  var counts = Replay { survived: 0, failed: 0, undecided: 0 }
  highest = record.last() else return counts
  reach = (plan.pieces_per_block() - 1) * plan.depth
  var lanes = List.filled(plan.depth, Tally { arrived: 0, lost: 0 }), end = 0
  for at, start in record {
    invariant at <= end <= record.size and lanes.size == plan.depth
    invariant are_tallies_of(lanes, record[at..end], plan.depth)
    invariant every report in record[at..end] { report.piece - record[at].piece <= reach }
    invariant counts_trials_at(counts, record[..at], record, plan) and counts.trials() == at

    if highest.piece - start.piece < reach {
      prove every later in record[at..] { not is_trial(record, plan, later.piece) }
      prove record == record[..at] + record[at..]
      prove counts_trials_at(
        Replay { survived: 0, failed: 0, undecided: 0 },
        record[at..],
        record,
        plan,
      )
      break
    }

    while end < record.size and record[end].piece - start.piece <= reach {
      invariant at <= end <= record.size and lanes.size == plan.depth
      invariant are_tallies_of(lanes, record[at..end], plan.depth)
      invariant every report in record[at..end] { report.piece - start.piece <= reach }

      add(edit lanes[record[end].piece % plan.depth], record[end].fate, 1)
      end += 1
    }

    proof a_lane_holds_a_trial(record, plan, at, end, :arrived)
    proof a_lane_holds_a_trial(record, plan, at, end, :lost)
    prove is_trial(record, plan, start.piece)

    edit lane = lanes[start.piece % plan.depth]
    if lane.arrived >= plan.block_size {
      counts.survived += 1
    } else if lane.lost > plan.repair_count {
      counts.failed += 1
    } else {
      counts.undecided += 1
    }

    add(edit lane, start.fate, -1)
  }

  counts
}

inline fn add(edit lane: Tally, fate: Fate, count: Int) {
  match fate {
    :arrived => lane.arrived += count
    :lost => lane.lost += count
  }
}

// The claims are written in terms of these definitions, which look up each piece of each trial.

pub spec fn is_in_order(record: [Report]) -> Bool {
  record.strictly_sorted((a, b) => a.piece < b.piece)
}

pub spec fn is_replay_of(counts: Replay, record: [Report], plan: Plan) -> Bool {
  counts_trials_at(counts, record, record, plan)
}

pub spec fn count_trials(record: [Report], plan: Plan) -> Int {
  record.count(start => is_trial(record, plan, start.piece))
}

pub spec fn count_survived(record: [Report], plan: Plan) -> Int {
  record.count(start => has_survived(record, plan, start.piece))
}

pub spec fn count_failed(record: [Report], plan: Plan) -> Int {
  record.count(start => has_failed(record, plan, start.piece))
}

spec fn counts_trials_at(counts: Replay, starts: [Report], record: [Report], plan: Plan) -> Bool {
  counts.survived == starts.count(start => has_survived(record, plan, start.piece))
    and counts.failed == starts.count(start => has_failed(record, plan, start.piece))
    and counts.survived + counts.failed + counts.undecided
      == starts.count(start => is_trial(record, plan, start.piece))
}

// Whether the block that starts here ends at or below some piece of the record.
pub spec fn is_trial(record: [Report], plan: Plan, start: Int) -> Bool {
  last = start + (plan.block_size + plan.repair_count - 1) * plan.depth
  record.any(report => report.piece >= last)
}

pub spec fn has_survived(record: [Report], plan: Plan, start: Int) -> Bool {
  is_trial(record, plan, start) and count_known(record, plan, start, :arrived) >= plan.block_size
}

pub spec fn has_failed(record: [Report], plan: Plan, start: Int) -> Bool {
  is_trial(record, plan, start) and count_known(record, plan, start, :lost) > plan.repair_count
}

// The number of this block's pieces that have this fate in the record.
spec fn count_known(record: [Report], plan: Plan, start: Int, fate: Fate) -> Int {
  range_list(0, plan.block_size + plan.repair_count)
    .count(index => has_report(record, start + index * plan.depth, fate))
}

pub spec fn has_report(record: [Report], piece: Int, fate: Fate) -> Bool {
  record.any(report => report.piece == piece and report.fate == fate)
}

spec fn are_tallies_of(lanes: [Tally], window: [Report], depth: Depth) -> Bool {
  every lane, tally in lanes {
    tally.arrived == count_in_lane(window, depth, lane, :arrived)
      and tally.lost == count_in_lane(window, depth, lane, :lost)
  }
}

spec fn count_in_lane(window: [Report], depth: Depth, lane: Int, fate: Fate) -> Int {
  window.count(report => report.piece % depth == lane and report.fate == fate)
}

proof fn a_lane_holds_a_trial(record: [Report], plan: Plan, at: Int, end: Int, fate: Fate) {
  require is_in_order(record) and 0 <= at < end <= record.size

  spec start = record[at].piece
  spec size = plan.block_size + plan.repair_count

  require record[end - 1].piece - start <= (size - 1) * plan.depth
  require end == record.size or record[end].piece - start > (size - 1) * plan.depth

  claim count_in_lane(record[at..end], plan.depth, start % plan.depth, fate)
    == count_known(record, plan, start, fate)

  last = start + (size - 1) * plan.depth
  a_stretch_of_a_lane(record, start, plan.depth, size - 1, fate)

  // The record is counted in three parts.
  prove record == record[..at] + record[at..end] + record[end..]

  // None of the trial's pieces comes before the window, or after it.
  prove count_between(record[..at], start, last, plan.depth, fate) == 0
    and count_between(record[end..], start, last, plan.depth, fate) == 0
  prove count_between(record[at..end], start, last, plan.depth, fate)
    == count_in_lane(record[at..end], plan.depth, start % plan.depth, fate)
}

spec fn count_between(reports: [Report], first: Int, last: Int, depth: Depth, fate: Fate) -> Int {
  reports.count(report => is_between(report.piece, first, last, depth) and report.fate == fate)
}

spec fn is_between(piece: Int, first: Int, last: Int, depth: Depth) -> Bool {
  first <= piece <= last and piece % depth == first % depth
}

proof fn a_stretch_of_a_lane(record: [Report], start: Int, depth: Depth, steps: Int, fate: Fate) {
  require is_in_order(record) and start >= 0 and steps >= 0
  decreases steps

  claim count_between(record, start, start + steps * depth, depth, fate)
    == range_list(0, steps + 1).count(index => has_report(record, start + index * depth, fate))

  last = start + steps * depth
  if steps > 0 {
    a_stretch_of_a_lane(record, start, depth, steps - 1, fate)
    prove every report in record {
      is_between(report.piece, start, last, depth)
        == (is_between(report.piece, start, last - depth, depth) or report.piece == last)
    }

    // So one more step along the lane adds just the report of its last piece.
    prove count_between(record, start, last, depth, fate)
      == count_between(record, start, last - depth, depth, fate)
        + record.count(report => report.piece == last and report.fate == fate)
  }
}
