// A slow replay that looks up each piece of each trial.

import redundancy { Fate, Plan, Replay }

fn block_at(start: Int, plan: Plan) -> List<Int> {
  List.filled_by(plan.block_size + plan.repair_count, index => start + index * plan.depth)
}

fn trials_on(record: Map<Int, Fate>, plan: Plan) -> List<List<Int>> {
  highest = record.keys().max() else return []
  blocks = record.keys().map(start => block_at(start, plan))
  blocks.filter(block => block.all(piece => piece <= highest))
}

pub fn plain_replay(record: Map<Int, Fate>, plan: Plan) -> Replay {
  trials = trials_on(record, plan)
  survived = trials.count(block => count_of(record, block, :arrived) >= plan.block_size)
  failed = trials.count(block => count_of(record, block, :lost) > plan.repair_count)
  Replay { survived, failed, undecided: trials.size - survived - failed }
}

fn count_of(record: Map<Int, Fate>, block: [Int], fate: Fate) -> Int {
  block.count(piece => record.get(piece) == fate)
}
