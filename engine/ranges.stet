// What it means to join a list of price ranges. Only proofs use this.

import ./trade { PriceRange, no_prices }

pub spec fn joined(ranges: [PriceRange]) -> PriceRange {
  last = ranges.last() else return no_prices
  joined(ranges[..ranges.size - 1]).join(last)
}

// `range` has no price that `whole` lacks.
pub spec fn is_part_of(range: PriceRange, whole: PriceRange) -> Bool {
  whole.lowest <= range.lowest and range.highest <= whole.highest
}

pub proof fn joined_splits(ranges: [PriceRange], from: Int, middle: Int, to: Int) {
  require 0 <= from <= middle <= to <= ranges.size
  decreases to - middle
  claim joined(ranges[from..to]) == joined(ranges[from..middle]).join(joined(ranges[middle..to]))

  if middle < to { joined_splits(ranges, from, middle, to - 1) }
}
