// The running sums of one window, which cover a tape's trades from `oldest` to its newest.

import ./tape { Cursor, Tape }
import ./trade { Trade }

// The volume has to fit in an Int, and then no prices can take the notional past 2^126.
// `price_time` sums each price times how long it stood, up to the newest trade. An empty tally's
// oldest time is the latest possible, so that it never has anything to evict.
pub type Tally {
  pub readonly count: Size = 0,
  pub readonly volume: Int = 0,
  pub readonly notional: i128 = 0,
  pub readonly price_time: i128 = 0,
  pub readonly oldest: Cursor = Cursor { slot: 0, time: Int.max_value(), price: 0 },
}

pub fn Tally.empty() -> Tally { Tally {} }

pub fn Tally.of_newest(tape: Tape) -> Tally {
  Trade { price, size, .. } = tape.newest
  Tally { count: 1, volume: size, notional: i128(price) * size, oldest: tape.newest_cursor() }
}

// `standing` is the last trade's price times how long it stood. The tally mustn't be empty.
pub inline fn Tally.add(edit self, trade: Trade, standing: i128) {
  @count += 1
  @volume += trade.size
  @notional += i128(trade.price) * trade.size
  @price_time += standing
}

// Subtracts the trades that are stamped before `horizon`. The tape is left as it is.
pub inline fn Tally.evict(edit self, tape: Tape, horizon: Int) {
  if @oldest.time >= horizon { return }
  if tape.newest.time < horizon {
    self = Tally.empty()
    return
  }

  while @oldest.time < horizon {
    price = @oldest.price
    step = tape.read(edit @oldest)
    @count -= 1
    @volume -= step.size
    @notional -= i128(price) * step.size
    @price_time -= i128(price) * step.gap
  }
}

// The sums of a few small trades.
pub data Lost { volume: Int = 0, notional: Int = 0, price_time: Int = 0 }

// Evicts the `count` oldest trades, whose sums are known. `next` is the one that follows them.
pub inline fn Tally.skip(edit self, count: Size, lost: Lost, next: Cursor) {
  @count -= count
  @volume -= lost.volume
  @notional -= lost.notional
  @price_time -= lost.price_time
  @oldest = next
}
