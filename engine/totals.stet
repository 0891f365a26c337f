// The two ways that trades are summed. Most are small enough that a window's sums of them fit in 64
// bits, and the others are summed apart, in 128.

// A price below this, times a weight below `weight_limit`, fits in a u64.
const price_limit = 60_000_000
const weight_limit = 300_000_000_000  // That's also the nanoseconds of five minutes.
claim price_limit * weight_limit < 1 << 64

// Which trades are small. The size limit keeps a full ring of them below `weight_limit`.
pub type Small { size_limit: u16 }

pub fn Small.new(capacity: Int) -> Small {
  require capacity >= 1
  claim result.size_limit * capacity <= weight_limit

  Small { size_limit: u16(min(weight_limit / capacity, u16.max_value())) }
}

pub inline fn Small.has(self, price: Int, size: Int) -> Bool {
  0 <= price < price_limit and 1 <= size <= @size_limit
}

// Running totals of every trade so far. They're meant to wrap, as an odometer does: only the
// difference across a window is used, and that always fits. `price_time` sums each price times how
// long it stood. It and `notional` count only the small trades.
pub data Totals { volume: u64 = 0, notional: u64 = 0, price_time: u64 = 0 }

pub inline fn Totals.add_size(edit self, size: Int) { @volume +%= u64.wrap(size) }

pub inline fn Totals.add_notional(edit self, price: Int, size: Int) {
  @notional +%= u64.wrap(price) *% u64.wrap(size)
}

pub inline fn Totals.add_price_time(edit self, price: Int, gap: Int) {
  @price_time +%= u64.wrap(price) *% u64.wrap(gap)
}

pub inline fn Totals.since(self, earlier: Totals) -> Totals {
  Totals {
    volume: @volume -% earlier.volume,
    notional: @notional -% earlier.notional,
    price_time: @price_time -% earlier.price_time,
  }
}

// The sums of a window's trades that aren't small. Its volume has to fit in an Int, and then no
// prices can take the notional past 2^126.
pub data LargeSums { count: Int = 0, notional: i128 = 0, price_time: i128 = 0 }
