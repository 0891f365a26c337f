// Exact average prices of one instrument, over the last minute and the last five minutes.

import hint
import ./engine/decimal { Scale }
import ./engine/recount { Fraction, are_priced_within, inside, is_in_order, notional_of, volume_of }
import ./engine/slider { Ratio, Slider, lookahead }
import ./engine/tally { Tally }
import ./engine/tape { Gap, Tape }
import ./engine/trade as trades

pub type Trade = trades.Trade
pub type Window = trades.Window
pub type PriceRange = trades.PriceRange

// A window's exact sums. `notional` is the sum of price times size.
pub data Sums { count: Int, volume: Int, notional: i128 }

// `capacity` is the most trades that any five minutes may have, from 1 up. `price_scale` is how
// many decimal places a price has, from 0 to 18. The scale of sizes cancels out of an average.
pub data Setup { capacity: Int, price_scale: Int }

pub type BadSetup = bad_capacity | bad_scale

// Why a trade was refused:
// - `bad_size`: its size is zero or negative.
// - `out_of_order`: it's stamped earlier than the last trade that was accepted.
// - `ring_full`: every slot holds a trade that's less than five minutes old.
// - `volume_overflow`: it would take the volume of five minutes past 2^63 - 1.
pub type Refusal = bad_size | out_of_order | ring_full | volume_overflow

// Why there's no average:
// - `bad_scale`: the scale isn't from 0 to 18.
// - `empty_window`: the window has no trades.
// - `too_large`: the average doesn't fit in 64 bits at this scale.
// - `outside_prices`: at this scale, the average rounds to below the window's lowest price or above
//   its highest.
// At the prices' own scale, only `empty_window` can happen.
pub type NoAverage = bad_scale | empty_window | too_large | outside_prices

// The recent trades of one instrument. Its clock is the latest time that `add` has accepted or
// `advance` has been given, and both windows end there.
pub type Engine {
  price_scale: Scale,
  capacity: Int,
  now: Int = Int.min_value(),
  tape: Tape,
  short: Slider = Slider.empty(),
  long: Slider = Slider.empty(),
  accepted: ProofOnly<List<Trade>> = proof_only([]),  // Only proofs keep this history.
}
  tested claim every trade in @accepted { trade.size >= 1 }
  tested claim is_in_order(@accepted) and @tape.newest.time <= @now
  tested claim @tape.newest.time == (@accepted.last()?.time else Int.min_value())
  // The ring never grows.
  claim every method {
    @price_scale == old @price_scale and @capacity == old @capacity
  }

spec fn Engine.trades_in(self, window: Window) -> [Trade] { inside(@accepted, window, @now) }

spec fn Engine.rounds_to(self, exact: Fraction, average: Int, scale: Int) -> Bool {
  decimal.is_half_even(average, exact.total * pow10(scale), exact.weight * pow10(@price_scale))
}

// The window has a price that's no higher than `average`, and one that's no lower.
spec fn Engine.is_among_prices(self, window: Window, average: Int, scale: Int) -> Bool {
  recent = @trades_in(window)
  (any trade in recent { trade.price * pow10(scale) <= average * pow10(@price_scale) })
    and (any trade in recent { trade.price * pow10(scale) >= average * pow10(@price_scale) })
}

// A trade is refused for the first of these reasons that applies, and for no other.
spec fn Engine.refusal_of(self, trade: Trade) -> Refusal? {
  staying = inside(@accepted, :five_minutes, max(@now, trade.time))
  if trade.size <= 0 { return :bad_size }
  if @accepted.last() is some(last) and trade.time < last.time { return :out_of_order }
  if staying.size + 1 > @capacity { return :ring_full }
  if volume_of(staying) + trade.size > Int.max_value() { return :volume_overflow }
  none
}

// This is the only call that allocates.
export fn Engine.new(setup: Setup) -> Engine fails BadSetup {
  tested claim succeeds == (setup.capacity >= 1 and 0 <= setup.price_scale <= 18)
  tested claim if succeeds {
    result.accepted == []
      and result.now == Int.min_value()
      and result.capacity == setup.capacity
      and result.price_scale == setup.price_scale
  }

  capacity = setup.capacity
  if capacity < 1 { fail :bad_capacity }

  price_scale = Scale.of(setup.price_scale) else fail :bad_scale

  // A slider still reads the slots of the trades that it has passed. A capacity that saturates here
  // runs out of memory all the same.
  Engine { price_scale, capacity, tape: Tape.new(capacity.saturating_add(lookahead)) }
}

// Moves the clock up to the trade's time, and adds the trade to each window that it's inside. A
// trade that's refused changes nothing, not even the clock.
export simd fn Engine.add(edit self, trade: Trade) fails Refusal {
  spec refusal = (old self).refusal_of(trade)
  tested claim if refusal is some(reason) { fails reason and identical(self, old self) }
  tested claim if refusal is none {
    succeeds and @accepted == old @accepted + [trade] and @now == max(old @now, trade.time)
  }

  tested claim never panics
  claim never allocates
  claim never frees
  claim terminates

  if trade.size <= 0 { fail :bad_size }
  if trade.time < @tape.newest.time { fail :out_of_order }

  if @lack_of_room(trade, @long.tally) is not none {
    hint.cold_path()
    @check_room_after_evicting(trade)
  }

  @move_clock(trade.time)
  if not @short.is_empty() {
    standing = @push(trade)
    @short.add(trade, standing)
    @long.add(trade, standing)
  } else {
    hint.cold_path()
    @add_after_a_lull(trade)
  }

  @accepted = proof_only(@accepted + [trade])
}

inline fn Engine.lack_of_room(self, trade: Trade, long: Tally) -> Refusal? {
  if long.count >= @capacity { return :ring_full }
  if trade.size > Int.max_value() - long.volume { return :volume_overflow }
  none
}

// The trades that this one ages out make room for it. They only leave if it's accepted.
fn Engine.check_room_after_evicting(self, trade: Trade) fails Refusal {
  hint.no_inline()
  var long = @long.tally
  long.evict(@tape, Window.five_minutes.horizon(max(@now, trade.time)))
  if @lack_of_room(trade, long) is some(refusal) { fail refusal }
}

// Returns the last trade's price times how long it stood. That trade has to be in a window.
inline fn Engine.push(edit self, trade: Trade) -> i128 {
  last = @tape.newest
  gap: Gap = trade.time - last.time
  @tape.push(trade, gap)
  i128(last.price) * gap
}

// The short window is empty. After an `advance`, a trade can be in order and yet arrive too late
// for that window, or for both.
fn Engine.add_after_a_lull(edit self, trade: Trade) {
  hint.no_inline()
  if not @long.is_empty() {
    standing = @push(trade)
    @long.add(trade, standing)
  } else {
    @tape.restart(trade)
    if trade.time >= Window.five_minutes.horizon(@now) { @long.start_at_newest(@tape) }
  }

  if trade.time >= Window.one_minute.horizon(@now) { @short.start_at_newest(@tape) }
}

// Moves the clock up to `now`, and evicts the trades that have aged out. The clock never goes back,
// so an earlier time does nothing.
export simd fn Engine.advance(edit self, now: Int) {
  tested claim @now == max(old @now, now) and @accepted == old @accepted
  tested claim never panics
  claim never allocates
  claim never frees
  claim terminates

  @move_clock(now)
}

inline fn Engine.move_clock(edit self, now: Int) {
  if now <= @now { return }
  @now = now
  @short.slide(@tape, Window.one_minute.horizon(now))
  @long.slide(@tape, Window.five_minutes.horizon(now))
}

// The volume-weighted average price, rounded half to even at `scale` decimal places.
export fn Engine.vwap(self, window: Window, scale: Int) -> Int fails NoAverage {
  spec recent = @trades_in(window)
  tested claim if not 0 <= scale <= 18 {
    fails :bad_scale
  } else if recent.size == 0 {
    fails :empty_window
  } else {
    every average: Int {
      (succeeds and result == average)
        == (@rounds_to(recount.volume_weighted(recent), average, scale)
          and @is_among_prices(window, average, scale))
    }
  }

  // Nobody is quoted a price beyond the window's, or left without one at the prices' own scale.
  tested claim if succeeds { @is_among_prices(window, result, scale) }
  tested claim if recent.size > 0 and scale == @price_scale { succeeds }
  tested claim if fails :outside_prices { scale < @price_scale }

  tested claim never panics
  claim never allocates
  claim never frees
  claim terminates

  places = Scale.of(scale) else fail :bad_scale
  slider = @slider(window)
  if slider.is_empty() { fail :empty_window }
  @average(window, slider.by_volume(), places)
}

// The time-weighted average price, rounded half to even at `scale` decimal places. Each price in
// the window counts from its trade until the next one, and the newest until the engine's clock.
export fn Engine.twap(self, window: Window, scale: Int) -> Int fails NoAverage {
  spec recent = @trades_in(window)
  tested claim if not 0 <= scale <= 18 {
    fails :bad_scale
  } else if recent.size == 0 {
    fails :empty_window
  } else {
    every average: Int {
      (succeeds and result == average)
        == (@rounds_to(recount.time_weighted(recent, @now), average, scale)
          and @is_among_prices(window, average, scale))
    }
  }

  // Nobody is quoted a price beyond the window's, or left without one at the prices' own scale.
  tested claim if succeeds { @is_among_prices(window, result, scale) }
  tested claim if recent.size > 0 and scale == @price_scale { succeeds }
  tested claim if fails :outside_prices { scale < @price_scale }

  tested claim never panics
  claim never allocates
  claim never frees
  claim terminates

  places = Scale.of(scale) else fail :bad_scale
  slider = @slider(window)
  if slider.is_empty() { fail :empty_window }
  @average(window, slider.by_time(@tape.newest, @now), places)
}

// The running sums of a window, which always equal a recount of its trades.
export fn Engine.sums(self, window: Window) -> Sums {
  spec recent = @trades_in(window)
  tested claim result.count == recent.size
  tested claim result.volume == volume_of(recent) and result.notional == notional_of(recent)
  tested claim never panics
  claim never allocates
  claim never frees
  claim terminates

  slider = @slider(window)
  Ratio { total: notional, weight: volume } = slider.by_volume()
  Sums { count: slider.count(), volume, notional }
}

// The lowest and the highest price in a window, or none if it's empty.
export fn Engine.price_range(self, window: Window) -> PriceRange? {
  spec recent = @trades_in(window)
  tested claim (result is none) == (recent.size == 0)
  tested claim if result is some(range) {
    are_priced_within(recent, range.lowest, range.highest)
      and (any trade in recent { trade.price == range.lowest })
      and (any trade in recent { trade.price == range.highest })
  }

  tested claim never panics
  claim never allocates
  claim never frees
  claim terminates

  if @slider(window).is_empty() { return none }
  @tape.price_range(@slider(window).oldest(@tape), _ => false)
}

// Rounds a weighted average of the window's prices.
inline fn Engine.average(self, window: Window, exact: Ratio, scale: Scale) -> Int fails NoAverage {
  if u64.of(exact.total) is some(total)
      and decimal.quick_quotient(total, exact.weight, @price_scale, scale) is some(quick) {
    return quick
  }

  average = decimal.quotient(exact.total, exact.weight, @price_scale, scale) else fail :too_large

  // Rounding can't pass a price that the scale can express, so only a coarser one needs a test.
  if scale >= @price_scale { return average }
  if not @has_prices_around(window, average, scale) { fail :outside_prices }
  average
}

fn Engine.has_prices_around(self, window: Window, average: Int, scale: Scale) -> Bool {
  price = decimal.rescale(average, scale, @price_scale)
  @tape.price_range(@slider(window).oldest(@tape), range => range.has(price)).has(price)
}

fn Engine.slider(self, window: Window) -> read Slider {
  match window {
    :one_minute => @short
    :five_minutes => @long
  }
}
