// Exact average prices of one instrument, over the last minute and the last five minutes.

import ./engine/extreme { Extreme }
import ./engine/ring { Ring }
import ./engine/tally { Tally }
import ./engine/trade as trades { is_expired }

pub type Trade = trades.Trade

// A window holds the trades that are less than its span old. Spans are in nanoseconds.
pub table Window | span: Int {
  one_minute     | 60_000_000_000
  five_minutes   | 300_000_000_000
}

// A window's exact sums. `notional` is the sum of price times size.
pub data Sums { count: Int, volume: Int, notional: i128 }

pub data PriceRange { lowest: Int, highest: Int }

pub type BadSetup = bad_capacity

// Why a trade was refused:
// - `bad_size`: its size is zero or negative.
// - `out_of_order`: it's stamped earlier than the last trade that was accepted.
// - `ring_full`: every slot holds a trade that's less than five minutes old.
// - `volume_overflow`: it would take the volume of five minutes past 2^63 - 1.
pub type Refusal = bad_size | out_of_order | ring_full | volume_overflow

// The recent trades of one instrument. Its clock is the latest time that `add` has accepted or
// `advance` has been given, and both windows end there.
pub type Engine {
  now: Int = Int.min_value(),
  last_trade_time: Int = Int.min_value(),
  ring: Ring<Trade>,  // These are the trades of the long window.
  short: Tally = Tally.empty(),
  long: Tally = Tally.empty(),
  lowest: Extreme,
  highest: Extreme,
}

// Makes an engine with room for `capacity` trades in any five minutes. This is the only call that
// allocates.
export fn Engine.new(capacity: Int) -> Engine fails BadSetup {
  if capacity < 1 { fail :bad_capacity }
  Engine {
    ring: Ring.new(capacity, Trade { time: -1, price: -1, size: -1 }),
    lowest: Extreme.new(:lowest, capacity),
    highest: Extreme.new(:highest, capacity),
  }
}

// Moves the clock up to the trade's time, and adds the trade to each window that it's inside. A
// trade that's refused changes nothing, not even the clock.
export fn Engine.add(edit self, trade: Trade) fails Refusal {
  if trade.size <= 0 { fail :bad_size }
  if trade.time < @last_trade_time { fail :out_of_order }

  // The trades that this one ages out make room for it. They leave a copy, until it's accepted.
  now = max(@now, trade.time)
  var long = @long
  long.evict(@ring, Window.five_minutes.span, now)
  if long.count == @ring.capacity() { fail :ring_full }
  if trade.size > Int.max_value() - long.volume { fail :volume_overflow }

  @long = long
  @advance(now)
  @last_trade_time = trade.time

  // After an `advance`, a trade can be in order and yet arrive too late for a window.
  if is_expired(trade.time, Window.five_minutes.span, now) { return }
  if not is_expired(trade.time, Window.one_minute.span, now) { @short.add(trade) }
  @long.add(trade)
  @lowest.add(trade)
  @highest.add(trade)
  @ring.push(trade)
}

// Moves the clock up to `now`, and evicts the trades that have aged out. The clock never goes back,
// so an earlier time does nothing.
export fn Engine.advance(edit self, now: Int) {
  @now = max(@now, now)
  @short.evict(@ring, Window.one_minute.span, @now)
  @long.evict(@ring, Window.five_minutes.span, @now)
  @lowest.evict(Window.five_minutes.span, @now)
  @highest.evict(Window.five_minutes.span, @now)
  @ring.drop_oldest(@ring.size - @long.count)
}

export fn Engine.sums(self, window: Window) -> Sums {
  tally = @tally(window)
  Sums { count: tally.count, volume: tally.volume, notional: tally.notional }
}

// The lowest and the highest price in a window, or none if it's empty.
export fn Engine.price_range(self, window: Window) -> PriceRange? {
  PriceRange {
    lowest: try @lowest.price(window.span, @now),
    highest: try @highest.price(window.span, @now),
  }
}

fn Engine.tally(self, window: Window) -> read Tally {
  match window {
    :one_minute => @short
    :five_minutes => @long
  }
}
