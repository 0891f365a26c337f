// The lowest and the highest price in any run of a ring's slots. Trades are added far more often
// than this is asked, so adding one only widens the range of its block of slots, and evicting one
// does nothing.

import ./trade { PriceRange }

const block_size = 64

// Joining this to a range leaves that as it was.
const no_prices = PriceRange { lowest: Int.max_value(), highest: Int.min_value() }

// `open` covers the slots that have been written in the block that's being filled. `nodes` is a
// binary tree over the blocks, and each node is written when its last block is finished.
pub type Extremes { open: PriceRange = no_prices, slot_count: Size, nodes: List<PriceRange> }

pub fn Extremes.new(slot_count: Size) -> Extremes {
  Extremes { slot_count, nodes: List.filled(2 * slot_count.ceil_div(block_size), no_prices) }
}

// Call this for each slot in turn, as it's written.
pub inline fn Extremes.add(edit self, slot: Size, price: Int) {
  @add_within_block(price)
  if slot == @last_in_block(slot) { @finish(slot / block_size) }
}

// This will do for any slot but the last of its block.
pub inline fn Extremes.add_within_block(edit self, price: Int) { @open = @open.with_price(price) }

pub inline fn Extremes.last_in_block(self, slot: Size) -> Int {
  min(slot | (block_size - 1), @slot_count - 1)
}

fn Extremes.finish(edit self, block: Size) {
  end = block + 1
  var range = replace(edit @open, no_prices), width = 1
  @nodes[node_of(end, width)] = range
  for _ in 0..end.trailing_zeros() {
    range = range.join(@nodes[node_of(end - width, width)])
    width *= 2
    @nodes[node_of(end, width)] = range
  }

  @nodes.prefetch(node_of(end + 2, 1))
}

// The node for the `width` blocks before the block `end`. The width is a power of two that divides
// `end`. Nodes are in the tree's own order, so those that are written together are close together.
fn node_of(end: Int, width: Int) -> Int { 2 * end - width - 1 }

// Widens `known` by the prices from the slot `first` around to `end`, which is the next to be
// written, and stops early if the range `is_enough`. Only part of the oldest block may be among
// them, so `range_of_first(n)` has to read the prices of their first n.
pub inline fn Extremes.widen(
  self,
  known: PriceRange,
  first: Size,
  end: Size,
  is_enough: fn(PriceRange) -> Bool,
  range_of_first: fn(Int) -> PriceRange,
) -> PriceRange {
  oldest = first / block_size
  oldest_end = @last_in_block(first) + 1
  if first <= end < oldest_end { return known.join(range_of_first(end - first)) }

  var range = known.join(@open), last = end / block_size
  if end < first {
    range = @widen_by_blocks(range, 0, last, is_enough)
    last = @slot_count.ceil_div(block_size)
  }

  range = @widen_by_blocks(range, oldest + 1, last, is_enough)
  if is_enough(range) or range.join(@nodes[node_of(oldest + 1, 1)]) == range { return range }
  range.join(range_of_first(oldest_end - first))
}

inline fn Extremes.widen_by_blocks(
  self,
  known: PriceRange,
  from: Int,
  to: Int,
  is_enough: fn(PriceRange) -> Bool,
) -> PriceRange {
  var range = known, end = to
  while end > from and not is_enough(range) {
    width = 1 << min(end.trailing_zeros(), (end - from).bit_width() - 1)
    range = range.join(@nodes[node_of(end, width)])
    end -= width
  }

  range
}
