// The blocks that are under way, each with the plan that it started with.

import ./plans { Plan }

// Blocks that are interleaved with each other. They start together and share a plan, since a change
// of plan partway through would upset the spacing that their failure chance depends on.
pub type Group { pub readonly first_block: Size, pub readonly plan: Plan }

// A piece of a block. The indexes below the plan's block size are data, and the rest are repair.
pub data Slot { block: Int, index: Int }

// Returns the numbers of the group's blocks.
pub fn Group.blocks(self) -> List<Int> {
  claim result.size == @plan.depth
  claim every at, block in result { block == @first_block + at }

  List.filled_by(@plan.depth, at => @first_block + at)
}

// Returns the group's pieces in the order that they have to be sent.
pub fn Group.sending_order(self) -> List<Slot> {
  // Each block's pieces are `depth` apart, as its failure chance assumes.
  claim result.size == @plan.depth * (@plan.block_size + @plan.repair_count)
  claim every at, slot in result {
    0 <= slot.block - @first_block < @plan.depth
      and at == slot.index * @plan.depth + slot.block - @first_block
  }

  List.filled_by(@plan.pieces_per_group(), at => {
    Slot { block: @first_block + at % @plan.depth, index: at / @plan.depth }
  })
}

// A number is never used twice, so a finished block can't come back with another plan.
pub type Blocks { pub readonly started: Size, open: Map<Int, Plan> }
  claim every block, _ in @open { block < @started }

pub fn Blocks.new() -> Blocks { Blocks { started: 0, open: Map() } }

pub fn Blocks.plan_of(self, block: Int) -> Plan? { try @open.get(block) }

pub fn Blocks.start_group(edit self, plan: Plan) -> Group {
  claim result.plan == plan and result.first_block == old @started
  claim @started == old @started + plan.depth
  claim every block: Int {
    @plan_of(block)
      == if old @started <= block < @started { some(plan) } else { (old self).plan_of(block) }
  }

  first_block = @started
  @started = Size.of(@started + plan.depth) else panic("no sender lasts for 2^56 blocks")
  for block in first_block..@started { @open[block] = plan }

  Group { first_block, plan }
}

pub fn Blocks.finish(edit self, block: Int) -> Bool {
  claim result == ((old self).plan_of(block) is not none)
  claim @plan_of(block) is none and @started == old @started
  claim every other: Int {
    other == block or @plan_of(other) == (old self).plan_of(other)
  }

  @open.swap_remove(block) is not none
}
