// Why the tree's nodes give the range of the slots under them.

part of extremes

// The first slot of a block, or the ring's end for a block that's past it.
spec fn block_start(block: Int, slot_count: Int) -> Int { min(block * block_size, slot_count) }

// The range of the slots in the blocks from `from` up to `to`.
spec fn blocks(slots: [PriceRange], from: Int, to: Int) -> PriceRange {
  opaque
  if not 0 <= from <= to { return no_prices }
  joined(slots[block_start(from, slots.size)..block_start(to, slots.size)])
}

// These undo `node_of`. A node at a level is 2^level blocks wide.
spec fn level_of(node: Int) -> Int {
  opaque

  claim 0 <= result <= 64

  if 0 <= node < 1 << 60 { (node + 1).trailing_zeros() } else { 0 }
}

spec fn end_of(node: Int) -> Int {
  opaque
  (node + 1 + (1 << level_of(node))) / 2
}

spec fn first_of(node: Int) -> Int { node + 1 - end_of(node) }

// Every node is right, unless it's over both the open block and the one before.
spec fn is_tree(nodes: [PriceRange], slots: [PriceRange], open: Int) -> Bool {
  opaque
  every node in 0..nodes.size {
    first_of(node) < open < end_of(node)
      or 2 * end_of(node) > nodes.size
      or nodes[node] == blocks(slots, first_of(node), end_of(node))
  }
}

// Only the nodes that end at `end` have changed, and up to `level` they're right.
spec fn is_renewed(
  nodes: [PriceRange],
  before: [PriceRange],
  slots: [PriceRange],
  end: Int,
  level: Int,
) -> Bool {
  nodes.size == before.size and every node in 0..nodes.size {
    if end_of(node) == end and level_of(node) <= level {
      nodes[node] == blocks(slots, first_of(node), end)
    } else {
      nodes[node] == before[node]
    }
  }
}

spec fn differ_only_in(block: Int, before: [PriceRange], after: [PriceRange]) -> Bool {
  before.size == after.size and every slot in 0..after.size {
    block * block_size <= slot < (block + 1) * block_size or after[slot] == before[slot]
  }
}

proof fn node_is_there(end: Int, level: Int) {
  require 1 <= end <= 1 << 56, 0 <= level <= end.trailing_zeros()

  spec node = 2 * end - (1 << level) - 1
  claim 1 << level <= end and level <= 56
  claim level_of(node) == level and end_of(node) == end
  claim every other in 0..1 << 60 {
    if end_of(other) == end and level_of(other) == level { other == node }
  } by {
    node_is_whole(other)
  }

  lowest_bit_is_at(2 * end - (1 << level), level)
}

proof fn lowest_bit_is_at(number: Int, level: Int) {
  require 1 <= number <= 1 << 60, 0 <= level <= 56, number & ((2 << level) - 1) == 1 << level
  claim number.trailing_zeros() == level by bits
}

proof fn node_is_whole(node: Int) {
  require 0 <= node < 1 << 60
  claim node == 2 * end_of(node) - (1 << level_of(node)) - 1
  claim 0 <= first_of(node) < end_of(node) <= 1 << 60
  claim level_of(node) <= end_of(node).trailing_zeros()

  spec level = (node + 1).trailing_zeros()
  prove 1 << level <= node + 1 and (node + 1 + (1 << level)) % 2 == 0 by bits
  prove level <= ((node + 1 + (1 << level)) / 2).trailing_zeros() by bits
}

proof fn blocks_split(slots: [PriceRange], from: Int, middle: Int, to: Int) {
  require 0 <= from <= middle <= to
  claim blocks(slots, from, to) == blocks(slots, from, middle).join(blocks(slots, middle, to))
}

proof fn node_is_current(
  nodes: [PriceRange],
  slots: [PriceRange],
  open: Int,
  end: Int,
  level: Int,
) {
  require is_tree(nodes, slots, open), 2 <= 2 * end <= nodes.size <= 1 << 56
  require 0 <= level <= end.trailing_zeros(), not end - (1 << level) < open < end
  claim 1 << level <= end
  claim nodes[2 * end - (1 << level) - 1] == blocks(slots, end - (1 << level), end)

  node_is_there(end, level)
}

// A node that ends at `end` is made from the one below it and that one's sibling on the left.
proof fn sibling_is_current(
  nodes: [PriceRange],
  before: [PriceRange],
  after: [PriceRange],
  end: Int,
  level: Int,
) {
  require is_tree(nodes, before, end - 1), differ_only_in(end - 1, before, after)
  require 2 <= 2 * end <= nodes.size <= 1 << 56, 0 <= level < end.trailing_zeros()

  spec width = 1 << level
  spec sibling = 2 * (end - width) - width - 1
  spec parent = 2 * end - 2 * width - 1
  claim 2 * width == 1 << (level + 1) and 2 * width <= end and end_of(sibling) < end
  claim blocks(after, end - 2 * width, end) == blocks(after, end - width, end).join(nodes[sibling])
  claim end_of(parent) == end and level_of(parent) == level + 1
  claim every other in 0..1 << 60 {
    if end_of(other) == end and level_of(other) == level + 1 { other == parent }
  }

  node_is_there(end, level + 1)
  node_is_there(end - width, level)
  blocks_split(after, end - 2 * width, end - width, end)
}

proof fn renewed_is_tree(
  nodes: [PriceRange],
  old_nodes: [PriceRange],
  before: [PriceRange],
  after: [PriceRange],
  end: Int,
) {
  require is_tree(old_nodes, before, end - 1), differ_only_in(end - 1, before, after)
  require 2 <= 2 * end <= nodes.size <= 1 << 56
  require is_renewed(nodes, old_nodes, after, end, end.trailing_zeros())
  claim is_tree(nodes, after, end)
  claim if 2 * end == nodes.size { is_tree(nodes, after, 0) }

  prove every node in 0..nodes.size {
    first_of(node) < end < end_of(node)
      or 2 * end_of(node) > nodes.size
      or nodes[node] == blocks(after, first_of(node), end_of(node))
  } by {
    node_is_whole(node)
  }
}

proof fn blank_is_tree(nodes: [PriceRange], slots: [PriceRange]) {
  require every node in nodes { node == no_prices }
  require every slot in slots { slot == no_prices }
  claim is_tree(nodes, slots, 0)
}

// A run that leaves its first block is the rest of that block, some whole ones, and the open one.
proof fn run_is_in_pieces(extremes: Extremes, first: Int) {
  spec size = extremes.slot_count
  spec oldest = first / block_size
  spec oldest_end = block_start(oldest + 1, size)

  require extremes.is_ready(), 0 <= first < size, not first <= extremes.next < oldest_end

  spec start = joined(extremes.held[first..oldest_end])
  spec finished = extremes.finished
  spec open = extremes.block
  claim extremes.since(first) == start
    .join(extremes.open)
    .join(
      if first <= extremes.next {
        blocks(finished, oldest + 1, open)
      } else {
        blocks(finished, oldest + 1, size.ceil_div(block_size)).join(blocks(finished, 0, open))
      }
    )
  claim is_part_of(start, extremes.nodes[2 * oldest])

  held = extremes.held
  next = extremes.next
  if first <= next {
    joined_splits(held, first, oldest_end, next)
    joined_splits(held, oldest_end, open * block_size, next)
  } else {
    joined_splits(held, first, oldest_end, size)
    joined_splits(held, 0, open * block_size, next)
  }

  node_is_current(extremes.nodes, finished, open, oldest + 1, 0)
  joined_splits(finished, oldest * block_size, first, oldest_end)
}
