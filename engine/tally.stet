// The running sums of one window. They cover the newest `count` trades of a ring that the windows
// share.

import ./ring { Ring }
import ./trade { Trade, Window }

// The volume has to fit in an Int, and then no prices can take the notional past 2^126.
// `price_time` sums each price times how long it stood, up to the newest trade.
pub type Tally {
  pub readonly count: Size = 0,
  pub readonly volume: Int = 0,
  pub readonly notional: i128 = 0,
  price_time: i128 = 0,
}

pub fn Tally.empty() -> Tally { Tally {} }

// Call this just before the trade goes into the ring.
pub fn Tally.add(edit self, ring: Ring<Trade>, trade: Trade) {
  if @count > 0 { @price_time += standing(ring.at(ring.size - 1), trade.time) }
  @count += 1
  @volume += trade.size
  @notional += i128(trade.price) * trade.size
}

// Subtracts the trades that have left the window. The ring is left as it is.
pub inline fn Tally.evict(edit self, ring: Ring<Trade>, window: Window, now: Int) {
  while @count > 0 {
    oldest = ring.at(ring.size - @count)
    if window.covers(oldest.time, now) { return }
    @count -= 1
    @volume -= oldest.size
    @notional -= i128(oldest.price) * oldest.size
    if @count > 0 {
      @price_time -= standing(oldest, ring.at(ring.size - @count).time)
    }
  }
}

// An average that hasn't been divided yet.
pub data Ratio { total: i128, weight: Int }

pub fn Tally.by_volume(self) -> Ratio { Ratio { total: @notional, weight: @volume } }

pub fn Tally.by_time(self, ring: Ring<Trade>, now: Int) -> Ratio {
  require 1 <= @count <= ring.size

  oldest = ring.at(ring.size - @count)
  newest = ring.at(ring.size - 1)

  // If no time has passed, the newest price is what the average will be a moment later.
  if oldest.time == now { return Ratio { total: newest.price, weight: 1 } }
  Ratio { total: @price_time + standing(newest, now), weight: now - oldest.time }
}

fn standing(trade: Trade, until: Int) -> i128 { i128(trade.price) * (until - trade.time) }
