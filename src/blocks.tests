const deep = Plan { block_size: 2, repair_count: 1, depth: 2 }
const flat = Plan { block_size: 4, repair_count: 0, depth: 1 }

test "a group's blocks take turns" {
  var blocks = Blocks()
  _ = blocks.start_group(flat)
  group = blocks.start_group(deep)
  expect group.blocks() == [1, 2]
  expect group.sending_order().map(slot => (slot.block, slot.index))
    == [(1, 0), (2, 0), (1, 1), (2, 1), (1, 2), (2, 2)]
}

test "a finished block is forgotten, and its number isn't used again" {
  var blocks = Blocks()
  _ = blocks.start_group(deep)
  expect blocks.finish(1)
  expect not blocks.finish(1)
  expect blocks.start_group(flat).blocks() == [2]
  expect blocks.plan_of(0) == deep and blocks.plan_of(1) is none and blocks.plan_of(2) == flat
}
