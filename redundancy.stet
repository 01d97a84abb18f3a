// Learns how losses cluster on a channel, and chooses the cheapest mix of repair pieces and
// interleaving that meets a delivery target in time. The encoding itself is left to the caller.

pub module

import ./src/blocks { Blocks }
import ./src/channel
import ./src/checking { checked_plan, is_right_by_risk }
import ./src/fitting { fit, has_loss_rate_of }
import ./src/history { History }
import ./src/marks
import ./src/planner { advised_plan, is_right }
import ./src/plans { is_permitted }
import ./src/ratings
import ./src/record
import ./src/replay { is_replay_of }
import ./src/reports

must only panic explicitly

// What may be sent.
pub type BlockSize = plans.BlockSize
pub type RepairCount = plans.RepairCount
pub type Depth = plans.Depth
pub type Percent = plans.Percent
pub type Interval = plans.Interval
pub type Plan = plans.Plan
pub type Limits = plans.Limits

// What got through.
pub type PieceNumber = reports.PieceNumber
pub type Capacity = record.Memory  // The size of a tuner's memory.
pub type Fate = channel.Fate
pub type Receipt = reports.Receipt
pub type BadSpan = reports.BadSpan
pub type BadMarks = marks.BadMarks
pub type Tally = reports.Tally
pub type Replay = replay.Replay

// What to send next.
pub type Chance = channel.Chance
pub type Channel = channel.Channel
pub type Rating = ratings.Rating
pub type Advice = planner.Advice
pub type CheckedRating = checking.CheckedRating
pub type CheckedAdvice = checking.CheckedAdvice
pub type NoPlanFits = planner.NoPlanFits
pub type Planner = planner.Planner

// What's being sent.
pub type Group = blocks.Group
pub type Slot = blocks.Slot

pub data NotPermitted { plan: Plan }

NotPermitted is Shown {
  fn text(self) -> Text { "the limits don't permit the plan {@plan}" }
}

pub type Tuner {
  pub readonly planner: Planner,
  internal readonly history: History,
  under_way: Blocks,
}
  claim every block: Int {
    if @under_way.plan_of(block) is some(plan) { is_permitted(plan, @planner.limits) }
  }

  claim every pub method { identical(@planner, old @planner) }

  // The laws in proved.stet rest on these rules, which an added `edit self` method must keep too.
  // A block keeps its plan until it's finished, and a finished block stays so.
  claim every pub method { @under_way.started >= old @under_way.started }
  claim every pub method except [finish_block] {
    every block: Int {
      if (old self).has_started(block) { @plan_of(block) == (old self).plan_of(block) }
    }
  }

  // Only `set_marks` moves the marks.
  claim every pub method except [set_marks] { @history.marks == old @history.marks }

  // Only `set_memory` changes the memory, and the record always fits in it.
  claim every pub method except [set_memory] { @memory() == (old self).memory() }
  claim every pub method { @history.record.as_list().size <= @memory() }

  // A report that's been heard is never news again, and only these calls change the history.
  claim every pub method { @history.has_heard_all_of(old @history) }
  claim every pub method except [report, report_span, set_marks, set_memory] {
    identical(@history, old @history)
  }

// `target` is the greatest chance that a block may have of failing. The tuner learns from the
// `memory` highest-numbered settled reports. More of them give a steadier fit, and fewer follow a
// change sooner.
pub fn Tuner.new(limits: Limits, target: Chance, memory: Capacity = 10_000) -> Tuner
    fails NoPlanFits {
  claim fails == every plan: Plan { not is_permitted(plan, limits) }
  claim if succeeds {
    result.planner.limits == limits
      and result.planner.target == target
      and result.history.record.memory == memory
      and result.history.record.floor == 0
  }

  claim if succeeds {
    every piece: PieceNumber { result.fate_of(piece) is none }
  }

  Tuner { planner: Planner(limits, target), history: History(memory), under_way: Blocks() }
}

// Returns the most settled reports that the tuner will learn from.
pub fn Tuner.memory(self) -> Capacity { @history.record.memory }

// Lowering the memory forgets the lowest-numbered settled reports at once, until the rest fit.
// Raising it makes room for more, though not at or below a piece that was forgotten or too old.
pub fn Tuner.set_memory(edit self, memory: Capacity) {
  claim @memory() == memory and identical(@under_way, old @under_way)
  claim if memory == (old self).memory() { identical(self, old self) }
  claim @history.record.has_forgotten_lowest(
    old @history.record,
    max(0, (old @history.record).as_list().size - memory),
  )

  // Every other report stays as it was, whether it's settled or waiting.
  claim every piece: PieceNumber {
    @fate_of(piece) == if piece < @history.record.floor { none } else { (old self).fate_of(piece) }
  }

  @history.set_memory(memory)
}

// Says that all you've sent is below `sent`, and that you expect no more news of the pieces below
// `settled`. Reports between the two wait, and aren't learned from until `settled` passes them.
// Neither mark goes back. The first marks have to come before the first report.
pub fn Tuner.set_marks(edit self, sent: PieceNumber, settled: PieceNumber) fails BadMarks {
  claim fails == (old @history).refuses_marks(sent, settled)
  claim if fails {
    identical(self, old self)
  } else {
    @history.has_moved_marks(old @history, sent, settled)
  }

  // No piece gains a fate or changes it, and only one that's too old loses it.
  claim every piece: PieceNumber {
    @fate_of(piece) == (old self).fate_of(piece)
      or (@fate_of(piece) is none and piece < @history.record.floor)
  }

  claim @history.record.only_forgets_when_full(old @history.record)
  claim if @history.record.highest_let_go_since(old @history.record) is some(gone) {
    (old self).fate_of(gone) is not none
  }

  @history.set_marks(sent, settled)
}

// Tells the tuner what became of one piece. Reports can come in any order, and be repeated. A piece
// only counts as lost if it's reported lost. An arrival overrules a loss, so report one only for a
// piece that came in time to be used, and report a later piece as lost.
pub fn Tuner.report(edit self, piece: PieceNumber, fate: Fate) -> ignorable Receipt {
  claim result == (old @history).receipt_for(piece, fate)
  claim if (old self).has_heard(piece, fate) or not (old self).has_sent(piece) {
    identical(self, old self)
  } else if (old @history).is_too_old(piece) {
    @history.has_turned_away(old @history, piece) and identical(@under_way, old @under_way)
  } else {
    @fate_of(piece) == fate
  }

  claim @history.record.only_forgets_when_full(old @history.record)
  claim if @history.record.highest_let_go_since(old @history.record) is some(gone) {
    gone == piece or (old self).fate_of(gone) is not none
  }

  claim every other: PieceNumber {
    if @fate_of(other) == Fate.lost {
      (old self).fate_of(other) == Fate.lost or (other == piece and fate is :lost)
    }
  }

  claim every other: PieceNumber {
    other == piece or other < @history.record.floor or @fate_of(other) == (old self).fate_of(other)
  }

  @history.report(piece, fate)
}

// Reports that of the pieces from `first` to `last` inclusive, those in `arrived` came in time to
// be used and the others were lost. So leave out of the span any piece that may still come in time.
pub fn Tuner.report_span(edit self, first: PieceNumber, last: PieceNumber, arrived: [Int])
    fails BadSpan {
  claim succeeds
    == (first <= last
      and (old self).has_sent(last)
      and every piece in arrived { first <= piece <= last })
  claim if fails { identical(self, old self) } else { @has_heard_span(first, last, arrived) }
  claim if succeeds {
    @history.has_counted_span(old @history, first, last, arrived)
  }

  claim @history.record.only_forgets_when_full(old @history.record)
  claim if @history.record.highest_let_go_since(old @history.record) is some(gone) {
    first <= gone <= last or (old self).fate_of(gone) is not none
  }

  @history.report_span(first, last, arrived)
}

// Returns none for a piece that hasn't been reported, or has been forgotten.
pub fn Tuner.fate_of(self, piece: PieceNumber) -> Fate? { @history.fate_of(piece) }

// Counts the reports that the tuner learns from, which leaves out those that are waiting.
pub fn Tuner.tally(self) -> Tally {
  claim result.arrived == @history.record.count_of(:arrived)
    and result.lost == @history.record.count_of(:lost)

  @history.record.tally()
}

// Returns the model that fits those reports, or none if there aren't any.
pub fn Tuner.channel(self) -> Channel? {
  claim has_loss_rate_of(result, @history.record)

  fit(@history.record)
}

// Counts how this plan's blocks would have fared on the record, which is the reports that the tuner
// learns from. The plan needn't be within the limits, and the channel needn't be measured.
pub fn Tuner.replay(self, plan: Plan) -> Replay {
  claim is_replay_of(result, @history.record.as_list(), plan)

  replay.replay(@history.record.list(), plan)
}

// Fits the channel, rates every permitted plan on it, and says which to use. The channel is
// unmeasured unless some two of the reports that it's fitted to are at most 8 pieces apart.
pub fn Tuner.advise(self) -> Advice {
  claim is_permitted(advised_plan(result), @planner.limits)
  claim (result is :unmeasured(_)) == not @is_measured()
  claim if @channel() is some(fitted) and @is_measured() {
    is_right(result, @planner.ratings(fitted), @planner.target)
  }

  @planner.advise(@measured_channel())
}

// Advises as `advise` does, but holds each plan to its replay as well as to the fitted channel, and
// says whether the record bears the chosen one out. The channel may still do worse than the record.
pub fn Tuner.advise_checked(self) -> CheckedAdvice {
  claim is_permitted(checked_plan(result), @planner.limits)
  claim (result is :unmeasured(_)) == not @is_measured()
  claim if result is :unmeasured(cautious) { @advise() == :unmeasured(cautious) }
  claim if @channel() is some(fitted) and @is_measured() {
    is_right_by_risk(result, @planner.ratings(fitted), @history.record.as_list(), @planner.target)
  }

  checking.advise_checked(@planner, @measured_channel(), @history.record.list())
}

fn Tuner.measured_channel(self) -> Channel? {
  if @history.record.has_close_reports() { @channel() } else { none }
}

// Starts `plan.depth` new blocks, which keep this plan whatever the tuner learns later. It needn't
// be the latest advice, but it has to be within the limits.
pub fn Tuner.start_group(edit self, plan: Plan) -> Group fails NotPermitted {
  claim succeeds == is_permitted(plan, @planner.limits)
  claim if fails { identical(self, old self) }
  claim if succeeds {
    result.plan == plan and every block in result.first_block..result.first_block + plan.depth {
      (old self).plan_of(block) is none and @plan_of(block) == plan
    }
  }

  if not @planner.limits.permits(plan) { fail NotPermitted { plan } }
  @under_way.start_group(plan)
}

// Returns the plan that a block started with, or none if it's finished or hasn't started.
pub fn Tuner.plan_of(self, block: Int) -> Plan? { @under_way.plan_of(block) }

// Forgets a block that the caller has done with. Returns false if it wasn't under way.
pub fn Tuner.finish_block(edit self, block: Int) -> ignorable Bool {
  claim result == ((old self).plan_of(block) is not none)
  claim every other: Int {
    @plan_of(other) == if other == block { none } else { (old self).plan_of(other) }
  }

  @under_way.finish(block)
}

// Returns the chance that a block which is sent by this plan can't be rebuilt.
pub fn failure_chance(model: Channel, plan: Plan) -> Chance {
  claim result == ratings.chance_by_recurrence(model, plan)

  ratings.failure_chance(model, plan)
}

// The claims are written in terms of these definitions.

pub spec fn Tuner.has_started(self, block: Int) -> Bool { block < @under_way.started }

pub spec fn Tuner.has_sent(self, piece: PieceNumber) -> Bool { @history.has_sent(piece) }

pub spec fn Tuner.is_measured(self) -> Bool { @history.record.is_measured() }

// Whether this report is known already, is overruled by an arrival, or has been let go for good.
pub spec fn Tuner.has_heard(self, piece: PieceNumber, fate: Fate) -> Bool {
  @history.has_heard(piece, fate)
}

pub spec fn Tuner.has_heard_span(self, first: Int, last: Int, arrived: [Int]) -> Bool {
  @history.has_heard_span(first, last, arrived)
}
