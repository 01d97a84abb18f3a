// Plans, and the limits that decide which of them may be used.

// The upper bounds are those of the 16-bit counts that erasure codes put in their headers.
pub type BlockSize = Int where 1 <= it <= 65_535
pub type RepairCount = Int where 0 <= it <= 65_535
pub type Depth = Int where 1 <= it <= 65_535

pub type Percent = Int where it >= 0
pub type Interval = Duration where it > 0s

// Each block has `block_size` data pieces and `repair_count` repair pieces. A group of `depth`
// blocks take turns to send a piece, so that a burst of losses is shared among them.
pub data Plan { block_size: BlockSize, repair_count: RepairCount, depth: Depth }

Plan is Shown {
  fn text(self) -> Text { "{@block_size}+{@repair_count} at depth {@depth}" }
}

pub fn Plan.pieces_per_block(self) -> Int { @block_size + @repair_count }

pub fn Plan.pieces_per_group(self) -> Int { @depth * @pieces_per_block() }

// Repair pieces per data piece.
pub fn Plan.overhead(self) -> F64 { F64(@repair_count) / F64(@block_size) }

// The time that it takes to send one group.
pub fn Plan.delay(self, piece_interval: Interval) -> Duration {
  // It's exact whenever a Duration can hold it.
  claim every exact: Duration {
    if exact.micros() == piece_interval.micros() * @depth * (@block_size + @repair_count) {
      result == exact
    }
  }

  piece_interval * @pieces_per_group()
}

pub data Limits {
  // What the caller's encoder can do. A plan takes one number from each list.
  block_sizes: List<BlockSize>,
  repair_counts: List<RepairCount>,
  depths: List<Depth>,
  // The most repair pieces for each 100 data pieces.
  max_overhead_percent: Percent,
  // The longest that a group may take to send.
  max_delay: Duration,
  // The time from one piece to the next on the channel, whether they're data or repair.
  piece_interval: Interval,
}

pub fn Limits.permits(self, plan: Plan) -> Bool {
  claim result == is_permitted(plan, self)

  @block_sizes.has(plan.block_size)
    and @repair_counts.has(plan.repair_count)
    and @depths.has(plan.depth)
    and @can_afford(plan)
}

// Returns every plan that these limits permit, once each. Long lists have trillions of
// combinations, so this stops at the limits instead of trying them all.
pub fn Limits.plans(self) -> List<Plan> {
  claim every plan: Plan { result.has(plan) == is_permitted(plan, self) }
  claim result.all_distinct(plan => plan)

  depths = ascending(@depths)
  shallowest = depths.first() else return []
  var plans = List<Plan>(), fitting = @plans_at(shallowest)
  for at, depth in depths {
    invariant are_all_at(fitting, depths[max(at - 1, 0)], self)
    invariant plans.all_distinct(plan => plan)
    invariant every plan: Plan {
      plans.has(plan) == (depths[..at].has(plan.depth) and is_permitted_at_its_depth(plan, self))
    }

    fitting = @deepen(fitting, proof_only(depths[max(at - 1, 0)]), depth)
    plans.extend(fitting)
  }

  plans
}

// Returns the plans that fit at `to`, given those that fit at `from`. Going deeper only adds delay,
// so there can't be any others.
fn Limits.deepen(self, plans: [Plan], from: ProofOnly<Depth>, to: Depth) -> List<Plan> {
  proved require from <= to and are_all_at(plans, from, self)

  claim are_all_at(result, to, self)

  var deeper = List<Plan>()
  for at, shallow in plans {
    invariant deeper.all_distinct(plan => plan)
    invariant every plan: Plan {
      deeper.has(plan)
        == (plan.depth == to
          and plans[..at].has(Plan { ..plan, depth: from })
          and is_within_limits(plan, self))
    }

    plan = Plan { ..shallow, depth: to }
    if @can_afford(plan) { deeper.push(plan) }
  }

  deeper
}

fn Limits.plans_at(self, depth: Depth) -> List<Plan> {
  claim are_all_at(result, depth, self)

  (block_sizes, repair_counts) = (ascending(@block_sizes), ascending(@repair_counts))
  var plans = List<Plan>()
  for at, block_size in block_sizes {
    invariant plans.all_distinct(plan => plan)
    invariant every plan: Plan {
      plans.has(plan)
        == (plan.depth == depth
          and block_sizes[..at].has(plan.block_size)
          and repair_counts.has(plan.repair_count)
          and is_within_limits(plan, self))
    }

    plans.append(@plans_of(block_size, repair_counts, depth))
  }

  plans
}

fn Limits.plans_of(
  self,
  block_size: BlockSize,
  repair_counts: [RepairCount],
  depth: Depth,
) -> List<Plan> {
  proved require repair_counts.strictly_sorted((a, b) => a < b)

  claim result.all_distinct(plan => plan)
  claim every plan: Plan {
    result.has(plan)
      == (plan.block_size == block_size
        and plan.depth == depth
        and repair_counts.has(plan.repair_count)
        and is_within_limits(plan, self))
  }

  var plans = List<Plan>()
  for repair_count in repair_counts {
    plan = Plan { block_size, repair_count, depth }

    // More repair would only add overhead and delay.
    if not @can_afford(plan) { break }
    plans.push(plan)
  }

  plans
}

// Returns each of the numbers once, from the least up.
fn ascending<T: Copy + Ordered>(numbers: [T]) -> List<T> {
  claim every number: T { result.has(number) == numbers.has(number) }
  claim result.strictly_sorted((a, b) => a < b)

  var sorted = numbers.sorted()
  sorted.dedup()
  sorted
}

// This multiplies in 128 bits, since a Duration would stop at its largest value and seem to fit.
fn Limits.can_afford(self, plan: Plan) -> Bool {
  claim result == is_within_limits(plan, self)

  100 * i128(plan.repair_count) <= i128(@max_overhead_percent) * plan.block_size
    and i128(@piece_interval.micros()) * plan.pieces_per_group() <= @max_delay.micros()
}

// The claims are written in terms of these definitions, whose arithmetic is exact.

pub spec fn is_permitted(plan: Plan, limits: Limits) -> Bool {
  limits.depths.has(plan.depth) and is_permitted_at_its_depth(plan, limits)
}

// Whether these are all the plans that fit at this depth, once each.
spec fn are_all_at(plans: [Plan], depth: Depth, limits: Limits) -> Bool {
  plans.all_distinct(plan => plan) and every plan: Plan {
    plans.has(plan) == (plan.depth == depth and is_permitted_at_its_depth(plan, limits))
  }
}

spec fn is_permitted_at_its_depth(plan: Plan, limits: Limits) -> Bool {
  limits.block_sizes.has(plan.block_size)
    and limits.repair_counts.has(plan.repair_count)
    and is_within_limits(plan, limits)
}

spec fn is_within_limits(plan: Plan, limits: Limits) -> Bool {
  pieces = plan.depth * (plan.block_size + plan.repair_count)
  100 * plan.repair_count <= limits.max_overhead_percent * plan.block_size
    and pieces * limits.piece_interval.micros() <= limits.max_delay.micros()
}
