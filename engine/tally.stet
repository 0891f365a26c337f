// The running sums of one window. They cover the newest `count` trades of a ring that the windows
// share.

import ./ring { Ring }
import ./trade { Trade, is_expired }

// The volume has to fit in an Int, and then no prices can take the notional past 2^126.
pub type Tally {
  pub readonly count: Size = 0,
  pub readonly volume: Int = 0,
  pub readonly notional: i128 = 0,
}

pub fn Tally.empty() -> Tally { Tally {} }

pub fn Tally.add(edit self, trade: Trade) {
  @count += 1
  @volume += trade.size
  @notional += i128(trade.price) * trade.size
}

// Subtracts the trades that are at least `span` old. The ring is left as it is.
pub fn Tally.evict(edit self, ring: Ring<Trade>, span: Int, now: Int) {
  while @count > 0 {
    oldest = ring.at(ring.size - @count)
    if not is_expired(oldest.time, span, now) { return }
    @count -= 1
    @volume -= oldest.size
    @notional -= i128(oldest.price) * oldest.size
  }
}
