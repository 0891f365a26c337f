// Exact average prices of one instrument, over the last minute and the last five minutes.

import ./engine/decimal { Scale }
import ./engine/extremes { Extremes }
import ./engine/recount { Fraction, are_priced_within, inside, is_in_order, notional_of, volume_of }
import ./engine/ring { Ring }
import ./engine/tally { Ratio, Tally }
import ./engine/trade as trades

pub type Trade = trades.Trade
pub type Window = trades.Window
pub type PriceRange = trades.PriceRange

// A window's exact sums. `notional` is the sum of price times size.
pub data Sums { count: Int, volume: Int, notional: i128 }

// `capacity` is the most trades that any five minutes may have, from 1 up. `price_scale` is how
// many decimal places a price has, from 0 to 18. The scale of sizes cancels out of an average.
pub data Setup { capacity: Int, price_scale: Int }

pub type BadSetup = bad_capacity | bad_scale

// Why a trade was refused:
// - `bad_size`: its size is zero or negative.
// - `out_of_order`: it's stamped earlier than the last trade that was accepted.
// - `ring_full`: every slot holds a trade that's less than five minutes old.
// - `volume_overflow`: it would take the volume of five minutes past 2^63 - 1.
pub type Refusal = bad_size | out_of_order | ring_full | volume_overflow

// Why there's no average:
// - `bad_scale`: the scale isn't from 0 to 18.
// - `empty_window`: the window has no trades.
// - `too_large`: the average doesn't fit in 64 bits at this scale.
// - `outside_prices`: at this scale, the average rounds to below the window's lowest price or above
//   its highest.
// At the prices' own scale, only `empty_window` can happen.
pub type NoAverage = bad_scale | empty_window | too_large | outside_prices

// The recent trades of one instrument. Its clock is the latest time that `add` has accepted or
// `advance` has been given, and both windows end there.
pub type Engine {
  price_scale: Scale,
  now: Int = Int.min_value(),
  last_trade_time: Int = Int.min_value(),
  ring: Ring<Trade>,  // These are the trades of the long window.
  short: Tally = Tally.empty(),
  long: Tally = Tally.empty(),
  extremes: Extremes,
  accepted: ProofOnly<List<Trade>> = proof_only([]),  // Only proofs keep this history.
}
  tested claim every trade in @accepted { trade.size >= 1 }
  tested claim is_in_order(@accepted) and @last_trade_time <= @now
  tested claim @last_trade_time == (@accepted.last()?.time else Int.min_value())
  // Each window has exactly the accepted trades that are still inside it.
  tested claim @short.trades == inside(@accepted, :one_minute, @now) and @short.is_end_of(@ring)
  tested claim @long.trades == inside(@accepted, :five_minutes, @now)
    and @long.trades == @ring.items()
  // The ring never grows.
  claim every method {
    @price_scale == old @price_scale and @ring.capacity() == (old @ring).capacity()
  }

spec fn Engine.trades_in(self, window: Window) -> [Trade] { inside(@accepted, window, @now) }

spec fn Engine.rounds_to(self, exact: Fraction, average: Int, scale: Int) -> Bool {
  decimal.is_half_even(average, exact.total * pow10(scale), exact.weight * pow10(@price_scale))
}

// The window has a price that's no higher than `average`, and one that's no lower.
spec fn Engine.is_among_prices(self, window: Window, average: Int, scale: Int) -> Bool {
  recent = @trades_in(window)
  (any trade in recent { trade.price * pow10(scale) <= average * pow10(@price_scale) })
    and (any trade in recent { trade.price * pow10(scale) >= average * pow10(@price_scale) })
}

// A trade is refused for the first of these reasons that applies, and for no other.
spec fn Engine.refusal_of(self, trade: Trade) -> Refusal? {
  staying = inside(@accepted, :five_minutes, max(@now, trade.time))
  if trade.size <= 0 { return :bad_size }
  if @accepted.last() is some(last) and trade.time < last.time { return :out_of_order }
  if staying.size + 1 > @ring.capacity() { return :ring_full }
  if volume_of(staying) + trade.size > Int.max_value() { return :volume_overflow }
  none
}

// This is the only call that allocates.
export fn Engine.new(setup: Setup) -> Engine fails BadSetup {
  tested claim succeeds == (setup.capacity >= 1 and 0 <= setup.price_scale <= 18)
  tested claim if succeeds {
    result.accepted == []
      and result.now == Int.min_value()
      and result.ring.capacity() == setup.capacity
      and result.price_scale == setup.price_scale
  }

  capacity = setup.capacity
  if capacity < 1 { fail :bad_capacity }

  // The filler isn't zero, so that the slots' pages are touched now and not on the hot thread.
  Engine {
    price_scale: Scale.of(setup.price_scale) else fail :bad_scale,
    ring: Ring.new(capacity, Trade { time: -1, price: -1, size: -1 }),
    extremes: Extremes.new(capacity),
  }
}

// Moves the clock up to the trade's time, and adds the trade to each window that it's inside. A
// trade that's refused changes nothing, not even the clock.
export fn Engine.add(edit self, trade: Trade) fails Refusal {
  spec refusal = (old self).refusal_of(trade)
  tested claim if refusal is some(reason) { fails reason and identical(self, old self) }
  tested claim if refusal is none {
    succeeds and @accepted == old @accepted + [trade] and @now == max(old @now, trade.time)
  }

  tested claim never panics
  claim never allocates
  claim never frees
  claim terminates

  if trade.size <= 0 { fail :bad_size }
  if trade.time < @last_trade_time { fail :out_of_order }

  // The trades that this one ages out make room for it. They only leave if it's accepted.
  now = max(@now, trade.time)
  long = @long_window_at(now)
  if long.count == @ring.capacity() { fail :ring_full }
  if trade.size > Int.max_value() - long.volume { fail :volume_overflow }

  @move_clock(now, long)
  @last_trade_time = trade.time
  proof recount.short_window_is_smaller(@accepted, now)
  proof recount.inside_one_more(@accepted, trade, :one_minute, now)
  proof recount.inside_one_more(@accepted, trade, :five_minutes, now)
  @accepted = proof_only(@accepted + [trade])

  // After an `advance`, a trade can be in order and yet arrive too late for a window.
  if not Window.five_minutes.covers(trade.time, now) { return }
  if Window.one_minute.covers(trade.time, now) { @short.add(@ring, trade) }
  @long.add(@ring, trade)
  @extremes.add(@ring.slot_of(@ring.size), trade.price)
  @ring.push(trade)
}

// Moves the clock up to `now`, and evicts the trades that have aged out. The clock never goes back,
// so an earlier time does nothing.
export fn Engine.advance(edit self, now: Int) {
  tested claim @now == max(old @now, now) and @accepted == old @accepted
  tested claim never panics
  claim never allocates
  claim never frees
  claim terminates

  if now > @now { @move_clock(now, @long_window_at(now)) }
}

// What the long window would hold once the clock had moved up to `now`.
inline fn Engine.long_window_at(self, now: Int) -> Tally {
  proved require now >= @now
  tested claim result.trades == inside(@accepted, :five_minutes, now) and result.is_end_of(@ring)

  var long = @long
  long.evict(@ring, :five_minutes, now)
  proof recount.inside_twice(@accepted, :five_minutes, @now, now)
  long
}

inline fn Engine.move_clock(edit self, now: Int, long: Tally) {
  proved require now >= @now
  proved require long.trades == inside(@accepted, :five_minutes, now), long.is_end_of(@ring)
  tested claim @now == now and @accepted == old @accepted

  proof recount.inside_twice(@accepted, :one_minute, @now, now)
  proof recount.inside_twice(@accepted, :five_minutes, @now, now)
  proof recount.short_window_is_smaller(@accepted, now)
  @now = now
  @long = long
  @short.evict(@ring, :one_minute, now)
  @ring.drop_oldest(@ring.size - long.count)
}

// The volume-weighted average price, rounded half to even at `scale` decimal places.
export fn Engine.vwap(self, window: Window, scale: Int) -> Int fails NoAverage {
  spec recent = @trades_in(window)
  tested claim if not 0 <= scale <= 18 {
    fails :bad_scale
  } else if recent.size == 0 {
    fails :empty_window
  } else {
    every average: Int {
      (succeeds and result == average)
        == (@rounds_to(recount.volume_weighted(recent), average, scale)
          and @is_among_prices(window, average, scale))
    }
  }

  // Nobody is quoted a price beyond the window's, or left without one at the prices' own scale.
  tested claim if succeeds { @is_among_prices(window, result, scale) }
  tested claim if recent.size > 0 and scale == @price_scale { succeeds }
  tested claim if fails :outside_prices { scale < @price_scale }

  tested claim never panics
  claim never allocates
  claim never frees
  claim terminates

  places = Scale.of(scale) else fail :bad_scale
  tally = @tally(window)
  if tally.count == 0 { fail :empty_window }
  @average(window, tally.by_volume(), places)
}

// The time-weighted average price, rounded half to even at `scale` decimal places. Each price in
// the window counts from its trade until the next one, and the newest until the engine's clock.
export fn Engine.twap(self, window: Window, scale: Int) -> Int fails NoAverage {
  spec recent = @trades_in(window)
  tested claim if not 0 <= scale <= 18 {
    fails :bad_scale
  } else if recent.size == 0 {
    fails :empty_window
  } else {
    every average: Int {
      (succeeds and result == average)
        == (@rounds_to(recount.time_weighted(recent, @now), average, scale)
          and @is_among_prices(window, average, scale))
    }
  }

  // Nobody is quoted a price beyond the window's, or left without one at the prices' own scale.
  tested claim if succeeds { @is_among_prices(window, result, scale) }
  tested claim if recent.size > 0 and scale == @price_scale { succeeds }
  tested claim if fails :outside_prices { scale < @price_scale }

  tested claim never panics
  claim never allocates
  claim never frees
  claim terminates

  places = Scale.of(scale) else fail :bad_scale
  tally = @tally(window)
  if tally.count == 0 { fail :empty_window }
  @average(window, tally.by_time(@ring, @now), places)
}

// The running sums of a window, which always equal a recount of its trades.
export fn Engine.sums(self, window: Window) -> Sums {
  spec recent = @trades_in(window)
  tested claim result.count == recent.size
  tested claim result.volume == volume_of(recent) and result.notional == notional_of(recent)
  tested claim never panics
  claim never allocates
  claim never frees
  claim terminates

  tally = @tally(window)
  Sums { count: tally.count, volume: tally.volume, notional: tally.notional }
}

// The lowest and the highest price in a window, or none if it's empty.
export fn Engine.price_range(self, window: Window) -> PriceRange? {
  spec recent = @trades_in(window)
  tested claim (result is none) == (recent.size == 0)
  tested claim if result is some(range) {
    are_priced_within(recent, range.lowest, range.highest)
      and (any trade in recent { trade.price == range.lowest })
      and (any trade in recent { trade.price == range.highest })
  }

  tested claim never panics
  claim never allocates
  claim never frees
  claim terminates

  if @tally(window).count == 0 { return none }
  @range_until(window, _ => false)
}

// The range of the window's prices, or of some of them if that `is_enough`. It has to have a trade.
inline fn Engine.range_until(
  self,
  window: Window,
  is_enough: fn(PriceRange) -> Bool,
) -> PriceRange {
  count = @tally(window).count
  start = @ring.size - count
  oldest = PriceRange.of(@ring.at(start).price)
  @extremes.widen(oldest, @ring.slot_of(start), count, is_enough, in_block => {
    var range = oldest
    for at in start..start + in_block { range = range.with_price(@ring.at(at).price) }
    range
  })
}

// Rounds a weighted average of the window's prices.
inline fn Engine.average(self, window: Window, exact: Ratio, scale: Scale) -> Int fails NoAverage {
  proved require @trades_in(window).size > 0, exact.total > i128.min_value()
  proved require exact.fraction().is_average_of(@trades_in(window))
  tested claim every average: Int {
    (succeeds and result == average)
      == (@rounds_to(exact.fraction(), average, scale) and @is_among_prices(window, average, scale))
  }

  tested claim if scale == @price_scale { succeeds }
  tested claim succeeds or fails :too_large or (fails :outside_prices and scale < @price_scale)

  spec bounds = @price_range(window) else PriceRange { lowest: 0, highest: 0 }
  prove bounds.lowest * exact.weight <= exact.total <= bounds.highest * exact.weight
  proof if scale >= @price_scale {
    decimal.finer_scale_keeps_bounds(
      exact.total, exact.weight, bounds.lowest, bounds.highest, @price_scale, scale,
    )
  }

  if u64.of(exact.total) is some(total)
      and decimal.quick_quotient(total, exact.weight, @price_scale, scale) is some(quick) {
    return quick
  }

  average = decimal.quotient(exact.total, exact.weight, @price_scale, scale) else fail :too_large

  // Rounding can't pass a price that the scale can express, so only a coarser one needs a test.
  if scale >= @price_scale { return average }
  if not @has_prices_around(window, average, scale) { fail :outside_prices }
  average
}

fn Engine.has_prices_around(self, window: Window, average: Int, scale: Scale) -> Bool {
  price = decimal.rescale(average, scale, @price_scale)
  @range_until(window, range => range.has(price)).has(price)
}

fn Engine.tally(self, window: Window) -> read Tally {
  match window {
    :one_minute => @short
    :five_minutes => @long
  }
}
