// What it means to join a list of price ranges. Only proofs use this.

import ./trade { PriceRange, no_prices }

pub spec fn joined(ranges: [PriceRange]) -> PriceRange {
  last = ranges.last() else return no_prices
  joined(ranges[..ranges.size - 1]).join(last)
}

// `range` has no price that `whole` lacks.
pub spec fn is_part_of(range: PriceRange, whole: PriceRange) -> Bool {
  whole.lowest <= range.lowest and range.highest <= whole.highest
}

pub proof fn joined_splits(ranges: [PriceRange], from: Int, middle: Int, to: Int) {
  require 0 <= from <= middle <= to <= ranges.size
  decreases to - middle
  claim joined(ranges[from..to]) == joined(ranges[from..middle]).join(joined(ranges[middle..to]))

  if middle < to { joined_splits(ranges, from, middle, to - 1) }
}

pub proof fn joined_grows(ranges: [PriceRange], from: Int, at: Int) {
  require 0 <= from <= at < ranges.size
  claim joined(ranges[from..at + 1]) == joined(ranges[from..at]).join(ranges[at])
}

pub proof fn joined_is_tight(ranges: [PriceRange]) {
  claim every range in ranges { is_part_of(range, joined(ranges)) }
  claim joined(ranges).lowest == no_prices.lowest
    or any range in ranges { range.lowest == joined(ranges).lowest }
  claim joined(ranges).highest == no_prices.highest
    or any range in ranges { range.highest == joined(ranges).highest }

  if ranges.size > 0 { joined_is_tight(ranges[..ranges.size - 1]) }
}
