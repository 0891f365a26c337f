// The lowest and the highest price in any run of a ring's slots. Trades are added far more often
// than this is asked, so adding one only widens the range of its block of slots, and evicting one
// does nothing.

part proofs/extremes

import ./ranges { is_part_of, joined, joined_splits }
import ./trade { PriceRange, no_prices }

const block_size = 64

// `open` covers the slots that have been written in the block that's being filled. `nodes` is a
// binary tree over the blocks, and each node is written when its last block is finished.
pub type Extremes {
  open: PriceRange = no_prices,
  pub readonly slot_count: Size,
  nodes: List<PriceRange>,

  // Only proofs keep these. `held` has each slot's price, and `finished` has the one that it had
  // when its block was last finished. `next` is the next slot to be written, in the open `block`.
  pub readonly held: ProofOnly<List<PriceRange>>,
  finished: ProofOnly<List<PriceRange>>,
  pub readonly next: ProofOnly<Size> = proof_only(0),
  block: ProofOnly<Size> = proof_only(0),
}
  claim @held.size == @slot_count and @finished.size == @slot_count
  claim @nodes.size == 2 * @slot_count.ceil_div(block_size)
  claim @block * block_size < @slot_count
  claim @block * block_size <= @next <= block_start(@block + 1, @slot_count)
  claim @open == joined(@held[@block * block_size..@next])
  claim every slot in 0..@slot_count {
    @block * block_size <= slot < @next or @held[slot] == @finished[slot]
  }
  claim is_tree(@nodes, @finished, @block)

// The open block has room for the slot `next`.
pub spec fn Extremes.is_ready(self) -> Bool { @next < block_start(@block + 1, @slot_count) }

pub fn Extremes.new(slot_count: Size) -> Extremes {
  require slot_count >= 1
  claim result.slot_count == slot_count and result.next == 0 and result.is_ready()

  nodes = List.filled(2 * slot_count.ceil_div(block_size), no_prices)
  held: ProofOnly<List<PriceRange>> = proof_only(range_list(0, slot_count).map(_ => no_prices))
  proof blank_is_tree(nodes, held)
  Extremes { slot_count, nodes, held, finished: held }
}

// Call this for each slot in turn, as it's written.
pub inline fn Extremes.add(edit self, slot: Size, price: Int) {
  proved require @is_ready(), slot == @next
  claim @slot_count == old @slot_count
  claim @held == (old @held).with_item_at(slot, PriceRange.of(price))
  claim @is_ready() and @next == if slot + 1 < @slot_count { slot + 1 } else { 0 }

  @add_within_block(price)
  if slot == @last_in_block(slot) { @finish(slot / block_size) }
}

// This will do for any slot but the last of its block.
pub inline fn Extremes.add_within_block(edit self, price: Int) {
  proved require @is_ready()
  claim @slot_count == old @slot_count and @block == old @block and @next == old @next + 1
  claim @held == (old @held).with_item_at(old @next, PriceRange.of(price))
  claim @is_ready() == (old @next < @last_in_block(old @next))

  @open = @open.with_price(price)
  @held = proof_only(@held.with_item_at(@next, PriceRange.of(price)))
  @next = proof_only(@next + 1)
}

pub inline fn Extremes.last_in_block(self, slot: Size) -> Int {
  claim result == min(slot / block_size * block_size + block_size, @slot_count) - 1

  min(slot | (block_size - 1), @slot_count - 1)
}

fn Extremes.finish(edit self, block: Size) {
  proved require block == @block, not @is_ready()
  claim @slot_count == old @slot_count and @held == old @held
  claim @is_ready() and @next == if old @next < @slot_count { old @next } else { 0 }

  end = block + 1
  spec before = @nodes
  spec held = @held
  var range = replace(edit @open, no_prices), width = 1
  @nodes[node_of(end, width)] = range
  for level in 0..end.trailing_zeros() {
    invariant width == 1 << level and width <= end and range == blocks(held, end - width, end)
    invariant is_renewed(@nodes, before, held, end, level)

    proof sibling_is_current(before, @finished, held, end, level)
    range = range.join(@nodes[node_of(end - width, width)])
    width *= 2
    @nodes[node_of(end, width)] = range
  }

  proof renewed_is_tree(@nodes, before, @finished, held, end)
  @nodes.prefetch(node_of(end + 2, 1))
  @finished = @held
  @block = proof_only(if @next < @slot_count { end } else { 0 })
  @next = proof_only(@block * block_size)
}

// The node for the `width` blocks before the block `end`. The width is a power of two that divides
// `end`. Nodes are in the tree's own order, so those that are written together are close together.
inline fn node_of(end: Int, width: Int) -> Int { 2 * end - width - 1 }

// The range of the prices from the slot `first` around to the next to be written.
pub spec fn Extremes.since(self, first: Int) -> PriceRange {
  require 0 <= first < @slot_count

  if first <= @next { return joined(@held[first..@next]) }
  joined(@held[first..@slot_count]).join(joined(@held[0..@next]))
}

// `range` leaves out `unread` slots at the start of a run, since a node can't speak for part of a
// block. The caller has to read their prices.
pub data Widened { range: PriceRange, unread: Int }

// Widens `known` by the prices from the slot `first` around to `end`, which is the next to be
// written, and stops early if the range `is_enough`.
pub inline fn Extremes.widen(
  self,
  known: PriceRange,
  first: Size,
  end: Size,
  is_enough: fn(PriceRange) -> Bool,
) -> Widened {
  proved require @is_ready(), end == @next, first < @slot_count
  spec whole = known.join(@since(first))
  claim first <= first + result.unread <= if first <= end { end } else { @slot_count }
  claim is_part_of(known, result.range) and is_part_of(result.range, whole)
  claim result.range.join(joined(@held[first..first + result.unread])) == whole
    or (result.unread == 0 and is_enough(result.range))

  oldest = first / block_size
  oldest_end = @last_in_block(first) + 1
  if first <= end < oldest_end { return Widened { range: known, unread: end - first } }

  proof run_is_in_pieces(self, first)
  var range = known.join(@open), last = end / block_size
  if end < first {
    range = @widen_by_blocks(range, 0, last, is_enough)
    last = @slot_count.ceil_div(block_size)
  }

  range = @widen_by_blocks(range, oldest + 1, last, is_enough)
  is_done = is_enough(range) or range.join(@nodes[node_of(oldest + 1, 1)]) == range
  Widened { range, unread: if is_done { 0 } else { oldest_end - first } }
}

inline fn Extremes.widen_by_blocks(
  self,
  known: PriceRange,
  from: Int,
  to: Int,
  is_enough: fn(PriceRange) -> Bool,
) -> PriceRange {
  proved require 0 <= from <= to <= @nodes.size / 2, to <= @block or @block < from
  spec whole = known.join(blocks(@finished, from, to))
  claim is_part_of(known, result) and is_part_of(result, whole)
  claim result == whole or is_enough(result)
  claim if is_enough(known) { result == known }

  var range = known, end = to
  while end > from and not is_enough(range) {
    invariant from <= end <= to and range == known.join(blocks(@finished, end, to))
    decreases end

    level = min(end.trailing_zeros(), (end - from).bit_width() - 1)
    width = 1 << level
    proof node_is_current(@nodes, @finished, @block, end, level)
    proof blocks_split(@finished, end - width, end, to)
    range = range.join(@nodes[node_of(end, width)])
    end -= width
  }

  proof blocks_split(@finished, from, end, to)
  range
}
