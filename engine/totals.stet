// The two ways that trades are summed. Most are small enough that a window's sums of them fit in 64
// bits, and the others are summed apart, in 128.

import ./trade { Trade }

// A price below this, times a weight below `weight_limit`, fits in a u64.
pub const price_limit = 60_000_000
pub const weight_limit = 300_000_000_000  // That's also the nanoseconds of five minutes.
claim price_limit * weight_limit < 1 << 64

// Which trades are small. The size limit keeps a full ring of them below `weight_limit`.
pub type Small { pub readonly size_limit: u16 }

pub fn Small.new(capacity: Int) -> Small {
  require capacity >= 1
  claim result.size_limit * capacity <= weight_limit

  Small { size_limit: u16(min(weight_limit / capacity, u16.max_value())) }
}

pub inline fn Small.has(self, price: Int, size: Int) -> Bool {
  0 <= price < price_limit and 1 <= size <= @size_limit
}

// Running totals of every trade so far. They're meant to wrap, as an odometer does: only the
// difference across a window is used, and that always fits. `price_time` sums each price times how
// long it stood. It and `notional` count only the small trades.
pub data Totals { volume: u64 = 0, notional: u64 = 0, price_time: u64 = 0 }

pub inline fn Totals.add_size(edit self, size: Int) {
  claim self == Totals { ..old self, volume: wrapped(old @volume + size) }

  @volume +%= u64.wrap(size)
}

pub inline fn Totals.add_notional(edit self, price: Int, size: Int) {
  proved require price >= 0, size >= 0
  claim self == Totals { ..old self, notional: wrapped(old @notional + price * size) }

  @notional +%= u64.wrap(price) *% u64.wrap(size)
}

pub inline fn Totals.add_price_time(edit self, price: Int, gap: Int) {
  proved require price >= 0, gap >= 0
  claim self == Totals { ..old self, price_time: wrapped(old @price_time + price * gap) }

  @price_time +%= u64.wrap(price) *% u64.wrap(gap)
}

pub inline fn Totals.since(self, earlier: Totals) -> Totals {
  Totals {
    volume: @volume -% earlier.volume,
    notional: @notional -% earlier.notional,
    price_time: @price_time -% earlier.price_time,
  }
}

// The sums of a window's trades that aren't small. Its volume has to fit in an Int, and then no
// prices can take the notional past 2^126.
pub data LargeSums { count: Int = 0, notional: i128 = 0, price_time: i128 = 0 }

pub inline fn LargeSums.add_trade(edit self, price: Int, size: Int) {
  @count += 1
  @notional += i128(price) * size
}

// A trade's price stood for `gap` nanoseconds.
pub inline fn LargeSums.add_standing(edit self, price: Int, gap: Int) {
  @price_time += i128(price) * gap
}

// Undoes both of those.
pub inline fn LargeSums.remove_trade(edit self, price: Int, size: Int, gap: Int) {
  @count -= 1
  @notional -= i128(price) * size
  @price_time -= i128(price) * gap
}

// The same sums as both `Totals` and `LargeSums`, with no limit on their size. Only proofs keep
// these.
pub spec data Tally {
  volume: Int = 0,
  notional: Int = 0,
  price_time: Int = 0,
  large_count: Int = 0,
  large_notional: Int = 0,
  large_price_time: Int = 0,
}

pub spec fn Tally.with_trade(self, trade: Trade, small: Small) -> Tally {
  volume = @volume + trade.size
  notional = trade.price * trade.size
  if small.has(trade.price, trade.size) {
    Tally { ..self, volume, notional: @notional + notional }
  } else {
    Tally {
      ..self,
      volume,
      large_count: @large_count + 1,
      large_notional: @large_notional + notional,
    }
  }
}

// The trade's price stood for `gap` nanoseconds.
pub spec fn Tally.with_standing(self, trade: Trade, gap: Int, small: Small) -> Tally {
  if small.has(trade.price, trade.size) {
    Tally { ..self, price_time: @price_time + trade.price * gap }
  } else {
    Tally { ..self, large_price_time: @large_price_time + trade.price * gap }
  }
}

pub spec fn Tally.since(self, earlier: Tally) -> Tally {
  Tally {
    volume: @volume - earlier.volume,
    notional: @notional - earlier.notional,
    price_time: @price_time - earlier.price_time,
    large_count: @large_count - earlier.large_count,
    large_notional: @large_notional - earlier.large_notional,
    large_price_time: @large_price_time - earlier.large_price_time,
  }
}

// What an odometer shows after this distance.
pub spec fn wrapped(exact: Int) -> u64 {
  opaque
  u64(exact.floor_mod(1 << 64))
}

pub spec fn Tally.totals(self) -> Totals {
  Totals {
    volume: wrapped(@volume),
    notional: wrapped(@notional),
    price_time: wrapped(@price_time),
  }
}

pub spec fn LargeSums.are_those_of(self, tally: Tally) -> Bool {
  @count == tally.large_count
    and @notional == tally.large_notional
    and @price_time == tally.large_price_time
}

// The totals keep up with the tally as a trade is added, and then as its price stands.
pub spec fn follow(tally: Tally, trade: Trade, gap: Int) -> Bool {
  Totals { volume, notional, price_time } = tally.totals()
  wrapped(volume + trade.size) == wrapped(tally.volume + trade.size)
    and wrapped(notional + trade.price * trade.size)
      == wrapped(tally.notional + trade.price * trade.size)
    and wrapped(price_time + trade.price * gap) == wrapped(tally.price_time + trade.price * gap)
}

// However often the totals have wrapped, a difference that fits in 64 bits is exact.
pub proof fn difference_is_exact(later: Int, earlier: Int) {
  require 0 <= later - earlier < 1 << 64
  claim wrapped(later) -% wrapped(earlier) == later - earlier
}
