// The running sums of one window. They cover the newest `count` trades of a ring that the windows
// share.

import ./recount { Fraction, inside, is_in_order, is_inside, notional_of, price_time_of, volume_of }
import ./ring { Ring }
import ./trade { Trade, Window }

// The volume has to fit in an Int, and then no prices can take the notional past 2^126.
// `price_time` sums each price times how long it stood, up to the newest trade.
pub type Tally {
  pub readonly count: Size = 0,
  pub readonly volume: Int = 0,
  pub readonly notional: i128 = 0,
  price_time: i128 = 0,
  pub readonly trades: ProofOnly<List<Trade>> = proof_only([]),
}
  claim fit_one_window(@trades)
  claim @count == @trades.size
  claim @volume == volume_of(@trades)
  claim @notional == notional_of(@trades)
  claim @price_time == price_time_to_newest(@trades)

spec fn fit_one_window(trades: [Trade]) -> Bool {
  is_in_order(trades)
    and (every trade in trades { trade.size >= 1 })
    and (trades.size == 0 or is_inside(trades[0].time, :five_minutes, trades[trades.size - 1].time))
}

spec fn price_time_to_newest(trades: [Trade]) -> Int {
  if trades.size == 0 { 0 } else { price_time_of(trades, trades[trades.size - 1].time) }
}

pub spec fn Tally.is_end_of(self, ring: Ring<Trade>) -> Bool {
  @count <= ring.size and @trades == ring.items()[ring.size - @count..]
}

// No trade is after `now`, or five minutes before it.
pub spec fn Tally.is_recent(self, now: Int) -> Bool {
  every trade in @trades {
    trade.time <= now and is_inside(trade.time, :five_minutes, now)
  }
}

pub fn Tally.empty() -> Tally {
  claim result.trades == []

  Tally {}
}

// Call this just before the trade goes into the ring.
pub fn Tally.add(edit self, ring: Ring<Trade>, trade: Trade) {
  proved require @is_end_of(ring), @is_recent(trade.time), ring.size < ring.capacity()
  proved require 1 <= trade.size <= Int.max_value() - @volume
  claim @trades == old @trades + [trade]

  proof sums_fit(@trades)
  proof sums_fit(@trades + [trade])
  if @count > 0 { @price_time += standing(ring.at(ring.size - 1), trade.time) }
  @count += 1
  @volume += trade.size
  @notional += i128(trade.price) * trade.size
  @trades = proof_only(@trades + [trade])
}

// Subtracts the trades that have left the window. The ring is left as it is.
pub inline fn Tally.evict(edit self, ring: Ring<Trade>, window: Window, now: Int) {
  proved require @is_end_of(ring)
  claim @trades == inside(old @trades, window, now)
  claim @is_end_of(ring) and @volume <= old @volume

  spec before = @trades
  while @count > 0 and not window.covers(ring.at(ring.size - @count).time, now) {
    // The trades that are gone are the oldest ones, and each of them had aged out.
    invariant @count <= before.size and @trades == before[before.size - @count..]
    invariant every i in 0..before.size - @count { not is_inside(before[i].time, window, now) }
    decreases @count

    @drop_oldest(ring)
  }

  proof recount.inside_starts_at(before, before.size - @count, window, now)
}

inline fn Tally.drop_oldest(edit self, ring: Ring<Trade>) {
  proved require @is_end_of(ring), @count > 0
  claim @trades == (old @trades)[1..] and @volume <= old @volume

  proof sums_fit(@trades)
  proof sums_fit(@trades[1..])
  proof if @count > 1 {
    recount.price_time_without_oldest(@trades, @trades[@count - 1].time)
  }

  oldest = ring.at(ring.size - @count)
  @count -= 1
  @volume -= oldest.size
  @notional -= i128(oldest.price) * oldest.size
  if @count > 0 {
    @price_time -= standing(oldest, ring.at(ring.size - @count).time)
  }

  @trades = proof_only(@trades[1..])
}

// An average that hasn't been divided yet.
pub data Ratio { total: i128, weight: Int }

pub spec fn Ratio.fraction(self) -> Fraction { Fraction { total: @total, weight: @weight } }

pub fn Tally.by_volume(self) -> Ratio {
  proved require @count > 0
  claim result.fraction() == recount.volume_weighted(@trades)
  claim result.fraction().is_average_of(@trades) and result.total > i128.min_value()

  proof sums_fit(@trades)
  Ratio { total: @notional, weight: @volume }
}

pub fn Tally.by_time(self, ring: Ring<Trade>, now: Int) -> Ratio {
  proved require @count > 0, @is_end_of(ring), @is_recent(now)
  claim result.fraction() == recount.time_weighted(@trades, now)
  claim result.fraction().is_average_of(@trades) and result.total > i128.min_value()

  proof recount.price_time_is_within(@trades, now, Int.min_value(), Int.max_value())
  oldest = ring.at(ring.size - @count)
  newest = ring.at(ring.size - 1)

  // If no time has passed, the newest price is what the average will be a moment later.
  if oldest.time == now { return Ratio { total: newest.price, weight: 1 } }
  Ratio { total: @price_time + standing(newest, now), weight: now - oldest.time }
}

fn standing(trade: Trade, until: Int) -> i128 { i128(trade.price) * (until - trade.time) }

proof fn sums_fit(trades: [Trade]) {
  require fit_one_window(trades), volume_of(trades) <= Int.max_value()
  claim volume_of(trades) >= trades.size
  claim -(1 << 126) <= notional_of(trades) <= 1 << 126
  claim -(1 << 126) <= price_time_to_newest(trades) <= 1 << 126

  recount.notional_is_within(trades, Int.min_value(), Int.max_value())
}
