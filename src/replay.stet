// Counts how a plan's blocks would have fared on the record, which is the reports that a tuner
// learns from.

import ./channel { Fate }
import ./history { Report, Tally }
import ./plans { Plan }

// A trial is one block laid on the record. One starts at each piece of the record, unless it would
// end above the highest.
pub data Replay {
  // The trials in which enough pieces are known to have arrived.
  survived: Size,
  // Those in which too many are known to be lost.
  failed: Size,
  // Those that turn on pieces which aren't in the record.
  undecided: Size,
}

pub fn Replay.trials(self) -> Int { @survived + @failed + @undecided }

// Slides a window of one block's reach along the record, so each report is added once and removed
// once, however long the block or the gaps are. Pieces that are a multiple of the depth apart share
// a lane, and a trial's reports are those of the window that are in its lane.
pub fn replay(record: [Report], plan: Plan) -> Replay {
  var counts = Replay { survived: 0, failed: 0, undecided: 0 }
  highest = record.last() else return counts
  reach = (plan.pieces_per_block() - 1) * plan.depth
  var lanes = List.filled(plan.depth, Tally { arrived: 0, lost: 0 }), end = 0
  for start in record {
    if highest.piece - start.piece < reach { break }
    while end < record.size and record[end].piece - start.piece <= reach {
      add(edit lanes[record[end].piece % plan.depth], record[end].fate, 1)
      end += 1
    }

    edit lane = lanes[start.piece % plan.depth]
    if lane.arrived >= plan.block_size {
      counts.survived += 1
    } else if lane.lost > plan.repair_count {
      counts.failed += 1
    } else {
      counts.undecided += 1
    }

    add(edit lane, start.fate, -1)
  }

  counts
}

fn add(edit lane: Tally, fate: Fate, count: Int) {
  match fate {
    :arrived => lane.arrived += count
    :lost => lane.lost += count
  }
}
