// Exact average prices of one instrument, over the last minute and the last five minutes.
//
// This file has the engine and its calls, each with its claims, apart from those that make one,
// which are in engine/startup.stet. The words of the claims are defined in engine/terms.stet, and
// the calls' inner steps are in engine/steps/.

part engine/startup
part engine/steps/adding, engine/steps/revising, engine/steps/averaging, engine/steps/windows
part engine/terms, engine/laws, engine/proofs/vwap

// A panic would end the market-data handler.
must not panic

import cpu/simd512
import ./engine/decimal { Scale }
import ./engine/extremes { Extremes }
import ./engine/history { Position, passed }
import ./engine/recount {
  Fraction, are_priced_within, can_revise, inside, is_in_order, notional_of, revised, volume_of,
}
import ./engine/slider as sliders { Ready, Slider }
import ./engine/tape { Cursor, Spill, Tape, is_small_step }
import ./engine/trade as trades

pub type Trade = trades.Trade
pub type Window = trades.Window
pub type PriceRange = trades.PriceRange

// A window's exact sums. `notional` is the sum of price times size.
pub data Sums { count: Int, volume: Int, notional: i128 }

// Why a trade, a cancel or a correction was refused:
// - `bad_size`: its size, or a correction's new one, is zero or negative.
// - `out_of_order`: it's stamped earlier than the last trade that was accepted.
// - `ring_full`: every slot holds a trade that's less than five minutes old.
// - `volume_overflow`: it would take the volume of five minutes past 2^63 - 1.
// - `too_late`: it's five minutes or more behind the clock, so it's in no window.
// - `not_found`: no trade in the five minutes has the time, price and size that were named.
// A trade or a correction that's refused with `ring_full` or `volume_overflow` is *dropped*. C sees
// each case as its position here, so a new one goes at the end.
pub type Refusal = bad_size | out_of_order | ring_full | volume_overflow | too_late | not_found

// Why there's no average:
// - `bad_scale`: the scale isn't from 0 to 18.
// - `empty_window`: the window has no trades.
// - `too_large`: the average doesn't fit in 64 bits at this scale, or on this tick.
// - `outside_prices`: at this scale or on this tick, the average rounds to below the window's
//   lowest price or above its highest.
// - `incomplete`: the clock isn't yet the window's whole length past the time of a dropped trade.
// - `bad_tick`: the tick is zero or negative.
// At the prices' own scale, or on a tick of 1, only `incomplete` and `empty_window` can happen. C
// sees each case as its position here, so a new one goes at the end.
pub type NoAverage = bad_scale | empty_window | too_large | outside_prices | incomplete | bad_tick

const nothing_ready = [Ready {}; 2]

// The recent trades of one instrument. Its clock is the latest time that `add` has accepted or
// `advance` has been given since any `reset`, and both windows end there.
pub type Engine {
  ready: [Ready; 2] = nothing_ready,  // There's one for each window.
  short: Slider = Slider.empty(),
  long: Slider = Slider.empty(),
  price_scale: Scale,
  now: Int = Int.min_value(),
  latest_drop: Int? = none,  // The highest time of any dropped trade.
  tape: Tape,
  capacity: Int,
  latest_cancel: Int = Int.min_value(),  // The highest time of any cancelled trade.

  // Only proofs keep these histories. Order is judged by the trades that `add` has `accepted`, and
  // the windows are made of those that are `standing`. Those may leave out trades that have aged
  // out of both.
  accepted: ProofOnly<List<Trade>> = proof_only([]),
  standing: ProofOnly<List<Trade>> = proof_only([]),
  dropped: ProofOnly<List<Trade>> = proof_only([]),
}
  claim every trade in @standing { trade.size >= 1 }
  claim is_in_order(@standing) and is_in_order(@accepted)
  // The last trade that was accepted is either the tape's newest, or has been cancelled.
  claim max(@tape.newest.time, @latest_cancel) == (@accepted.last()?.time else Int.min_value())
  claim @tape.newest.time <= @now and @latest_cancel <= @now
  claim @tape.history.trades == @standing and @tape.slot_count() == @capacity
  // Each window starts just after the trades that have left it.
  claim @short.has_slid(@tape, edge(:one_minute, @now))
  claim @long.has_slid(@tape, edge(:five_minutes, @now))
  // The averages that are kept ready are never stale.
  claim @ready[0].is_for(@trades_in(:one_minute), @now)
  claim @ready[1].is_for(@trades_in(:five_minutes), @now)
  // One time stands for all the drops.
  claim if @latest_drop is some(latest) {
    (every trade in @dropped { trade.time <= latest })
      and (any trade in @dropped { trade.time == latest })
  } else {
    @dropped == []
  }
  // Nothing is ready for a window that lacks a trade, so the quick averages needn't ask.
  claim if @lacks_a_trade(:one_minute) { @ready[0] == Ready {} }
  claim if @lacks_a_trade(:five_minutes) { @ready[1] == Ready {} }
  // The ring never grows.
  claim every method {
    @price_scale == old @price_scale and @capacity == old @capacity
  }

// Forgets the trades, the drops and the clock, so that the engine answers as a new one would.
export fn Engine.reset(edit self) {
  claim @is_new() and @capacity == old @capacity and @price_scale == old @price_scale
  claim never panics
  claim never allocates
  claim never frees
  claim terminates

  @ready = nothing_ready
  @short = Slider.empty()
  @long = Slider.empty()
  @now = Int.min_value()
  @latest_drop = none
  @latest_cancel = Int.min_value()
  @tape.clear()
  @accepted = proof_only([])
  @standing = proof_only([])
  @dropped = proof_only([])
}

// Moves the clock up to the trade's time, and adds the trade to each window that it's inside. A
// trade that's dropped makes the averages `incomplete` for a while. Apart from that, a refusal
// changes nothing, not even the clock.
export simd fn Engine.add(edit self, trade: Trade) fails Refusal {
  claim @has_answered(trade, if fails reason { some(reason) } else { none }, old self)

  // Whatever that rule says, no trade is lost, let in out of order, or partly added.
  claim if succeeds { @has_added(trade, old self) }
  claim if trade.size <= 0 or (any earlier in old @accepted { earlier.time > trade.time }) { fails }
  claim if fails { @has_trades_of(old self) and @now == old @now }

  // No window passes for whole without a trade that was turned away for lack of room.
  claim if fails :ring_full or fails :volume_overflow {
    every window: Window {
      if recount.is_inside(trade.time, window, @now) { @lacks_a_trade(window) }
    }
  }

  // An accepted trade always counts in the five minutes.
  claim if succeeds { @trades_in(:five_minutes).last() == trade }

  claim never panics
  claim never allocates
  claim never frees
  claim terminates

  simd512.enable()

  // This is the quick path. A small step is shorter than a minute, so neither window is empty.
  if trade.time >= @now and @tape.push_quickly(trade) {
    proof quick_trade_is_good(old self, @tape)
    @now = trade.time
    @accepted = proof_only(@accepted + [trade])
    @standing = proof_only(@standing + [trade])
    slide_and_refill(edit @ready, edit @short, edit @long, @tape, @latest_drop, @now)
    proof windows_are_the_ends(@tape, @now)
  } else {
    @general_add(trade)
  }
}

// Takes a trade out of each window that holds it. Of those in the five minutes with this time,
// price and size, it's the one that was accepted last. This takes time in proportion to the trades
// in the five minutes.
export fn Engine.cancel(edit self, trade: Trade) fails Refusal {
  spec recent = (old self).trades_in(:five_minutes)
  claim if not recount.is_inside(trade.time, :five_minutes, old @now) {
    fails :too_late
  } else if recent.find_last_where(each => each == trade) is some(at) {
    succeeds and @standing == recent.without(at)
  } else {
    fails :not_found
  }

  claim @now == old @now and @accepted == old @accepted and @dropped == old @dropped
  claim if fails { identical(self, old self) }

  // Whatever that rule says, each window loses just the trade that was named, if it held it.
  claim if succeeds { @has_only_swapped([trade], [], old self) }

  claim never panics
  claim never allocates
  claim never frees
  claim terminates

  found = @find(trade)
  @latest_cancel = max(@latest_cancel, trade.time)
  @revise(found, none)
}

// Gives a new price and size to the trade that `cancel` would take out, and takes about as long.
// The trade keeps its time and its place. If the volume would overflow, it stays as it was, and the
// corrected trade counts as dropped.
export fn Engine.correct(edit self, trade: Trade, new_price: Int, new_size: Int) fails Refusal {
  spec recent = (old self).trades_in(:five_minutes)
  spec wanted = Trade { time: trade.time, price: new_price, size: new_size }
  claim if new_size <= 0 {
    fails :bad_size
  } else if not recount.is_inside(trade.time, :five_minutes, old @now) {
    fails :too_late
  } else if recent.find_last_where(each => each == trade) is some(at) {
    if volume_of(recent.with_item_at(at, wanted)) > Int.max_value() {
      fails :volume_overflow
    } else {
      succeeds and @standing == recent.with_item_at(at, wanted)
    }
  } else {
    fails :not_found
  }

  claim @now == old @now and @accepted == old @accepted
  claim if fails :volume_overflow {
    @has_only_dropped(wanted, old self)
  } else {
    @dropped == old @dropped and (succeeds or identical(self, old self))
  }

  // Whatever that rule says, each window that held the named trade has the corrected one instead,
  // and no other trade changes.
  claim if succeeds {
    @has_only_swapped([trade], [wanted], old self)
  } else {
    @has_trades_of(old self)
  }

  // No window passes for whole with a trade that's known to be wrong.
  claim if fails :volume_overflow {
    every window: Window {
      if recount.is_inside(trade.time, window, @now) { @lacks_a_trade(window) }
    }
  }

  claim never panics
  claim never allocates
  claim never frees
  claim terminates

  if new_size <= 0 { fail :bad_size }
  found = @find(trade)
  corrected = Trade { time: trade.time, price: new_price, size: new_size }
  other_volume = @sums(:five_minutes).volume - trade.size
  if new_size > Int.max_value() - other_volume {
    @drop(corrected)
    fail :volume_overflow
  }

  @revise(found, corrected)
}

// Moves the clock up to `now`, and evicts the trades that have aged out. An earlier time does
// nothing, since only `reset` takes the clock back.
export fn Engine.advance(edit self, now: Int) {
  claim @now == max(old @now, now) and @has_trades_of(old self) and @dropped == old @dropped
  claim never panics
  claim never allocates
  claim never frees
  claim terminates

  @move_clock(now)
}

// The volume-weighted average price, rounded half to even at `scale` decimal places.
export fn Engine.vwap(self, window: Window, scale: Int) -> Int fails NoAverage {
  spec exact = recount.volume_weighted(@trades_in(window))
  claim if succeeds { @answers_at_scale(:average(result), exact, window, scale) }
  claim if fails reason { @answers_at_scale(:withheld(reason), exact, window, scale) }

  claim never panics
  claim never allocates
  claim never frees
  claim terminates

  proof window_has_averages(self, window, scale)
  ready = @ready[Int(window)]
  if @quick_average(ready.notional, ready.volume, scale) is some(average) { return average }
  @general_vwap(window, scale)
}

// The time-weighted average price, rounded half to even at `scale` decimal places. Each price in
// the window counts from its trade until the next one, and the newest until the engine's clock.
export fn Engine.twap(self, window: Window, scale: Int) -> Int fails NoAverage {
  spec exact = recount.time_weighted(@trades_in(window), @now)
  claim if succeeds { @answers_at_scale(:average(result), exact, window, scale) }
  claim if fails reason { @answers_at_scale(:withheld(reason), exact, window, scale) }

  claim never panics
  claim never allocates
  claim never frees
  claim terminates

  proof window_has_averages(self, window, scale)
  ready = @ready[Int(window)]
  if @quick_average(ready.price_time, ready.elapsed, scale) is some(average) { return average }
  @general_twap(window, scale)
}

// The multiple of `tick` that's nearest to the exact volume-weighted average, or the even number of
// ticks in a tie. The tick and the answer are in the prices' own units.
export fn Engine.vwap_on_tick(self, window: Window, tick: Int) -> Int fails NoAverage {
  spec exact = recount.volume_weighted(@trades_in(window))
  claim if succeeds { @answers_on_tick(:average(result), exact, window, tick) }
  claim if fails reason { @answers_on_tick(:withheld(reason), exact, window, tick) }
  claim never panics
  claim never allocates
  claim never frees
  claim terminates

  proof window_has_averages(self, window, @price_scale)
  if tick <= 0 { fail :bad_tick }
  @rounded_vwap(window, (total, weight) => @average_on_tick(window, total, weight, tick))
}

// The time-weighted average price, rounded to a multiple of `tick` as in `vwap_on_tick`.
export fn Engine.twap_on_tick(self, window: Window, tick: Int) -> Int fails NoAverage {
  spec exact = recount.time_weighted(@trades_in(window), @now)
  claim if succeeds { @answers_on_tick(:average(result), exact, window, tick) }
  claim if fails reason { @answers_on_tick(:withheld(reason), exact, window, tick) }
  claim never panics
  claim never allocates
  claim never frees
  claim terminates

  proof window_has_averages(self, window, @price_scale)
  if tick <= 0 { fail :bad_tick }
  @rounded_twap(window, (total, weight) => @average_on_tick(window, total, weight, tick))
}

// The running sums of a window, which always equal a recount of its trades.
export fn Engine.sums(self, window: Window) -> Sums {
  spec recent = @trades_in(window)
  claim result.count == recent.size
  claim result.volume == volume_of(recent) and result.notional == notional_of(recent)
  claim never panics
  claim never allocates
  claim never frees
  claim terminates

  @sums_at(@slider(window), window, @now)
}

// The lowest and the highest price in a window, or none if it's empty.
export fn Engine.price_range(self, window: Window) -> PriceRange? {
  spec recent = @trades_in(window)
  claim (result is none) == (recent.size == 0)
  claim if result is some(range) {
    are_priced_within(recent, range.lowest, range.highest)
      and (any trade in recent { trade.price == range.lowest })
      and (any trade in recent { trade.price == range.highest })
  }

  claim never panics
  claim never allocates
  claim never frees
  claim terminates

  proof range_is_of_window(self, window)
  if @slider(window).is_empty { return none }
  @slider(window).price_range(@tape, window.cutoff(@now), _ => false)
}
