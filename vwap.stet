// Exact average prices of one instrument, over the last minute and the last five minutes.

part engine/terms, engine/laws, engine/proofs/vwap

// A panic would end the market-data handler.
must not panic

import cpu/simd512
import ./engine/decimal { Scale }
import ./engine/history { Position, passed }
import ./engine/recount {
  Fraction, are_priced_within, can_revise, inside, is_in_order, notional_of, revised, volume_of,
}
import ./engine/slider as sliders { Ready, Slider }
import ./engine/tape {
  BlankExtremes, BlankSpills, BlankWords, Cursor, Tape, are_blanks_for, is_small_step,
}
import ./engine/trade as trades

pub type Trade = trades.Trade
pub type Window = trades.Window
pub type PriceRange = trades.PriceRange

// A window's exact sums. `notional` is the sum of price times size.
pub data Sums { count: Int, volume: Int, notional: i128 }

// `capacity` is the most trades that any five minutes may have, from 1 up. `price_scale` is how
// many decimal places a price has, from 0 to 18. The scale of sizes cancels out of an average.
pub data Setup { capacity: Int, price_scale: Int }

pub type BadSetup = bad_capacity | bad_scale

// Why a trade, a cancel or a correction was refused:
// - `bad_size`: its size, or a correction's new one, is zero or negative.
// - `out_of_order`: it's stamped earlier than the last trade that was accepted.
// - `ring_full`: every slot holds a trade that's less than five minutes old.
// - `volume_overflow`: it would take the volume of five minutes past 2^63 - 1.
// - `too_late`: it's five minutes or more behind the clock, so it's in no window.
// - `not_found`: no trade in the five minutes has the time, price and size that were named.
// A trade or a correction that's refused with `ring_full` or `volume_overflow` is *dropped*. C sees
// each case as its position here, so a new one goes at the end.
pub type Refusal = bad_size | out_of_order | ring_full | volume_overflow | too_late | not_found

// Why there's no average:
// - `bad_scale`: the scale isn't from 0 to 18.
// - `empty_window`: the window has no trades.
// - `too_large`: the average doesn't fit in 64 bits at this scale, or on this tick.
// - `outside_prices`: at this scale or on this tick, the average rounds to below the window's
//   lowest price or above its highest.
// - `incomplete`: the clock isn't yet the window's whole length past the time of a dropped trade.
// - `bad_tick`: the tick is zero or negative.
// At the prices' own scale, or on a tick of 1, only `incomplete` and `empty_window` can happen. C
// sees each case as its position here, so a new one goes at the end.
pub type NoAverage = bad_scale | empty_window | too_large | outside_prices | incomplete | bad_tick

const nothing_ready = [Ready {}; 2]

// The recent trades of one instrument. Its clock is the latest time that `add` has accepted or
// `advance` has been given since any `reset`, and both windows end there.
pub type Engine {
  ready: [Ready; 2] = nothing_ready,  // There's one for each window.
  short: Slider = Slider.empty(),
  long: Slider = Slider.empty(),
  price_scale: Scale,
  now: Int = Int.min_value(),
  latest_drop: Int? = none,  // The highest time of any dropped trade.
  tape: Tape,
  capacity: Int,
  latest_cancel: Int = Int.min_value(),  // The highest time of any cancelled trade.

  // Only proofs keep these histories. Order is judged by the trades that `add` has `accepted`, and
  // the windows are made of those that are `standing`. Those may leave out trades that have aged
  // out of both.
  accepted: ProofOnly<List<Trade>> = proof_only([]),
  standing: ProofOnly<List<Trade>> = proof_only([]),
  dropped: ProofOnly<List<Trade>> = proof_only([]),
}
  claim every trade in @standing { trade.size >= 1 }
  claim is_in_order(@standing) and is_in_order(@accepted)
  // The last trade that was accepted is either the tape's newest, or has been cancelled.
  claim max(@tape.newest.time, @latest_cancel) == (@accepted.last()?.time else Int.min_value())
  claim @tape.newest.time <= @now and @latest_cancel <= @now
  claim @tape.history.trades == @standing and @tape.slot_count() == @capacity
  // Each window starts just after the trades that have left it.
  claim @short.has_slid(@tape, edge(:one_minute, @now))
  claim @long.has_slid(@tape, edge(:five_minutes, @now))
  // The averages that are kept ready are never stale.
  claim @ready[0].is_for(@trades_in(:one_minute), @now)
  claim @ready[1].is_for(@trades_in(:five_minutes), @now)
  // One time stands for all the drops.
  claim if @latest_drop is some(latest) {
    (every trade in @dropped { trade.time <= latest })
      and (any trade in @dropped { trade.time == latest })
  } else {
    @dropped == []
  }
  // Nothing is ready for a window that lacks a trade, so the quick averages needn't ask.
  claim if @lacks_a_trade(:one_minute) { @ready[0] == Ready {} }
  claim if @lacks_a_trade(:five_minutes) { @ready[1] == Ready {} }
  // The ring never grows.
  claim every method {
    @price_scale == old @price_scale and @capacity == old @capacity
  }

// Says whether `Engine.new` would refuse the setup, without allocating.
export fn Setup.check(self) fails BadSetup {
  claim succeeds == (@capacity >= 1 and 0 <= @price_scale <= 18)
  claim if fails :bad_capacity { @capacity < 1 }
  claim if fails :bad_scale { not 0 <= @price_scale <= 18 }

  if @capacity < 1 { fail :bad_capacity }
  if Scale.of(@price_scale) is none { fail :bad_scale }
}

// A call that runs out of memory leaks what it had got, and this one allocates three times. A host
// that has to survive that makes each blank by itself, and calls `of_blanks`.
export fn Engine.new(setup: Setup) -> Engine fails BadSetup {
  claim succeeds == (setup.capacity >= 1 and 0 <= setup.price_scale <= 18)
  claim if fails :bad_capacity { setup.capacity < 1 }
  claim if fails :bad_scale { not 0 <= setup.price_scale <= 18 }
  claim if succeeds {
    result.is_new()
      and result.capacity == setup.capacity
      and result.price_scale == setup.price_scale
  }

  setup.check()
  words = BlankWords.new(setup.capacity)
  spills = BlankSpills.new(setup.capacity)
  Engine.of_blanks(setup, words, spills, BlankExtremes.new(setup.capacity))
}

// Makes a new engine from a good setup, and blanks that have a slot for each trade of its capacity.
export fn Engine.of_blanks(
  setup: Setup,
  take words: BlankWords,
  take spills: BlankSpills,
  take extremes: BlankExtremes,
) -> Engine {
  require setup.capacity >= 1, 0 <= setup.price_scale <= 18
  require are_blanks_for(setup.capacity, words, spills, extremes)
  claim result.is_new()
  claim result.capacity == setup.capacity and result.price_scale == setup.price_scale
  claim never allocates

  Engine {
    price_scale: setup.price_scale,
    capacity: setup.capacity,
    tape: Tape.of_blanks(words, spills, extremes),
  }
}

// Forgets the trades, the drops and the clock, so that the engine answers as a new one would.
export fn Engine.reset(edit self) {
  claim @is_new() and @capacity == old @capacity and @price_scale == old @price_scale
  claim never panics
  claim never allocates
  claim never frees
  claim terminates

  @ready = nothing_ready
  @short = Slider.empty()
  @long = Slider.empty()
  @now = Int.min_value()
  @latest_drop = none
  @latest_cancel = Int.min_value()
  @tape.clear()
  @accepted = proof_only([])
  @standing = proof_only([])
  @dropped = proof_only([])
}

// Moves the clock up to the trade's time, and adds the trade to each window that it's inside. A
// trade that's dropped makes the averages `incomplete` for a while. Apart from that, a refusal
// changes nothing, not even the clock.
export simd fn Engine.add(edit self, trade: Trade) fails Refusal {
  claim @has_answered(trade, if fails reason { some(reason) } else { none }, old self)

  // Whatever that rule says, no trade is lost, let in out of order, or partly added.
  claim if succeeds { @has_added(trade, old self) }
  claim if trade.size <= 0 or (any earlier in old @accepted { earlier.time > trade.time }) { fails }
  claim if fails { @has_trades_of(old self) and @now == old @now }

  // No window passes for whole without a trade that was turned away for lack of room.
  claim if fails :ring_full or fails :volume_overflow {
    every window: Window {
      if recount.is_inside(trade.time, window, @now) { @lacks_a_trade(window) }
    }
  }

  // An accepted trade always counts in the five minutes.
  claim if succeeds { @trades_in(:five_minutes).last() == trade }

  claim never panics
  claim never allocates
  claim never frees
  claim terminates

  simd512.enable()

  // A small step is shorter than a minute, so neither window is empty.
  if trade.time >= @now and @tape.push_quickly(trade) {
    proof quick_trade_is_good(old self, @tape)
    @now = trade.time
    @accepted = proof_only(@accepted + [trade])
    @standing = proof_only(@standing + [trade])
    @ready[Int(Window.one_minute)] = @short.slide_to_newest(@tape, :one_minute)
    @ready[Int(Window.five_minutes)] = @long.slide_to_newest(@tape, :five_minutes)
    withhold_incomplete(edit @ready, @latest_drop, @now)
    proof windows_are_the_ends(@tape, @now)
  } else {
    @add_any(trade)
  }
}

fn Engine.add_any(edit self, trade: Trade) fails Refusal {
  claim @has_answered(trade, if fails reason { some(reason) } else { none }, old self)

  if trade.size <= 0 { fail :bad_size }
  if trade.time < max(@tape.newest.time, @latest_cancel) { fail :out_of_order }
  if not Window.five_minutes.covers(trade.time, @now) { fail :too_late }
  now = max(@now, trade.time)
  held = @check_room(trade, now) catch reason {
    @drop(trade)
    fail reason
  }

  @move_clock(now)
  spec before = self
  proof long_window_is_held(self)
  @tape.release(proof_only(@oldest_needed()))
  spec released = @tape
  previous = @tape.newest
  mark = @tape.push(trade, follows: not @long.is_empty)
  proof sliders_follow_push(before, released, @tape)

  // After an `advance`, a trade can be in order and yet arrive too late for the minute.
  @short.take_in(@tape, previous, mark, :one_minute, now)
  @long.take_in(@tape, previous, mark, :five_minutes, now)
  @tape.allow_quick(@capacity - held.count - 1, Int.max_value() - held.volume - trade.size)
  @accepted = proof_only(@accepted + [trade])
  @standing = proof_only(@standing + [trade])
  if trade.time == now {
    @ready[Int(Window.one_minute)] = @short.slide_to_newest(@tape, :one_minute)
    @ready[Int(Window.five_minutes)] = @long.slide_to_newest(@tape, :five_minutes)
    withhold_incomplete(edit @ready, @latest_drop, @now)
    proof windows_are_the_ends(@tape, @now)
  } else {
    @ready = nothing_ready
  }
}

// Returns a count and a volume that leave room for the trade, and that the long window won't exceed
// at `now`.
inline fn Engine.check_room(self, trade: Trade, now: Int) -> Sums fails Refusal {
  proved require now >= @now, trade.size >= 1
  spec recent = inside(@standing, :five_minutes, now)
  claim if recent.size >= @capacity {
    fails :ring_full
  } else if volume_of(recent) + trade.size > Int.max_value() {
    fails :volume_overflow
  } else {
    succeeds
      and recent.size <= result.count < @capacity
      and volume_of(recent) <= result.volume <= Int.max_value() - trade.size
  }

  held = @sums_at(@long, :five_minutes, @now)
  proof recount.windows_only_shrink(@standing, :five_minutes, @now, now)
  if @lack_of_room(trade, held) is none { return held }

  // The trades that this one ages out make room for it. They only leave if it's accepted.
  var long = copy @long
  proof sliders.follows_later(long, @tape, edge(:five_minutes, @now), edge(:five_minutes, now))
  long.slide(@tape, Window.five_minutes.cutoff(now))
  staying = @sums_at(long, :five_minutes, now)
  if @lack_of_room(trade, staying) is some(refusal) { fail refusal }
  staying
}

inline fn Engine.lack_of_room(self, trade: Trade, held: Sums) -> Refusal? {
  if held.count >= @capacity { return :ring_full }
  if trade.size > Int.max_value() - held.volume { return :volume_overflow }
  none
}

inline fn Engine.drop(edit self, trade: Trade) {
  @latest_drop = max(@latest_drop else trade.time, trade.time)
  @dropped = proof_only(@dropped + [trade])
  @ready = nothing_ready
}

inline fn is_incomplete(window: Window, latest_drop: Int?, now: Int) -> Bool {
  latest_drop is some(time) and window.covers(time, now)
}

inline fn withhold_incomplete(edit ready: [Ready; 2], latest_drop: Int?, now: Int) {
  if not is_incomplete(:five_minutes, latest_drop, now) { return }
  ready[Int(Window.five_minutes)] = Ready {}
  if is_incomplete(:one_minute, latest_drop, now) { ready[Int(Window.one_minute)] = Ready {} }
}

// Takes a trade out of each window that holds it. Of those in the five minutes with this time,
// price and size, it's the one that was accepted last. This takes time in proportion to the trades
// in the five minutes.
export fn Engine.cancel(edit self, trade: Trade) fails Refusal {
  spec recent = (old self).trades_in(:five_minutes)
  claim if not recount.is_inside(trade.time, :five_minutes, old @now) {
    fails :too_late
  } else if recent.find_last_where(each => each == trade) is some(at) {
    succeeds and @standing == recent.without(at)
  } else {
    fails :not_found
  }

  claim @now == old @now and @accepted == old @accepted and @dropped == old @dropped
  claim if fails { identical(self, old self) }

  // Whatever that rule says, each window loses just the trade that was named, if it held it.
  claim if succeeds { @has_only_swapped([trade], [], old self) }

  claim never panics
  claim never allocates
  claim never frees
  claim terminates

  found = @find(trade)
  @latest_cancel = max(@latest_cancel, trade.time)
  @revise(found, none)
}

// Gives a new price and size to the trade that `cancel` would take out, and takes about as long.
// The trade keeps its time and its place. If the volume would overflow, it stays as it was, and the
// corrected trade counts as dropped.
export fn Engine.correct(edit self, trade: Trade, new_price: Int, new_size: Int) fails Refusal {
  spec recent = (old self).trades_in(:five_minutes)
  spec wanted = Trade { time: trade.time, price: new_price, size: new_size }
  claim if new_size <= 0 {
    fails :bad_size
  } else if not recount.is_inside(trade.time, :five_minutes, old @now) {
    fails :too_late
  } else if recent.find_last_where(each => each == trade) is some(at) {
    if volume_of(recent.with_item_at(at, wanted)) > Int.max_value() {
      fails :volume_overflow
    } else {
      succeeds and @standing == recent.with_item_at(at, wanted)
    }
  } else {
    fails :not_found
  }

  claim @now == old @now and @accepted == old @accepted
  claim if fails :volume_overflow {
    @has_only_dropped(wanted, old self)
  } else {
    @dropped == old @dropped and (succeeds or identical(self, old self))
  }

  // Whatever that rule says, each window that held the named trade has the corrected one instead,
  // and no other trade changes.
  claim if succeeds {
    @has_only_swapped([trade], [wanted], old self)
  } else {
    @has_trades_of(old self)
  }

  // No window passes for whole with a trade that's known to be wrong.
  claim if fails :volume_overflow {
    every window: Window {
      if recount.is_inside(trade.time, window, @now) { @lacks_a_trade(window) }
    }
  }

  claim never panics
  claim never allocates
  claim never frees
  claim terminates

  if new_size <= 0 { fail :bad_size }
  found = @find(trade)
  corrected = Trade { time: trade.time, price: new_price, size: new_size }
  other_volume = @sums(:five_minutes).volume - trade.size
  if new_size > Int.max_value() - other_volume {
    @drop(corrected)
    fail :volume_overflow
  }

  @revise(found, corrected)
}

// A trade that's `at` after the five minutes' oldest.
data Found { oldest: Cursor, at: Size }

fn Engine.find(self, trade: Trade) -> Found fails Refusal {
  spec recent = @trades_in(:five_minutes)
  claim if not recount.is_inside(trade.time, :five_minutes, @now) {
    fails :too_late
  } else if recent.find_last_where(each => each == trade) is some(at) {
    succeeds and result.at == at and @is_oldest(result.oldest)
  } else {
    fails :not_found
  }

  proof windows_are_the_ends(@tape, @now)
  if not Window.five_minutes.covers(trade.time, @now) { fail :too_late }
  if @long.is_empty { fail :not_found }
  oldest = @long.oldest(@tape, Window.five_minutes.cutoff(@now))
  at = @tape.find_last(oldest, trade) else fail :not_found
  Found { oldest, at }
}

// Puts `replacement` or nothing in a trade's place, and counts both windows afresh.
fn Engine.revise(edit self, found: Found, replacement: Trade?) {
  spec recent = (old self).trades_in(:five_minutes)
  proved require @is_oldest(found.oldest), can_revise(recent, found.at, replacement)
  proved require replacement is not none or recent[found.at].time <= @latest_cancel
  claim @standing == revised(recent, found.at, replacement)
  claim @now == old @now and @accepted == old @accepted and @dropped == old @dropped

  proof windows_are_the_ends(@tape, @now)
  first = @tape.rewrite(found.oldest, found.at, replacement)
  @long = if first is some(cursor) { Slider.over(@tape, cursor) } else { Slider.empty() }
  proof sliders.stays_slid(@long, @tape, sliders.edge_of(none), edge(:five_minutes, @now))
  proof sliders.follows_later(@long, @tape, edge(:five_minutes, @now), edge(:one_minute, @now))
  @short = @long
  @short.slide(@tape, Window.one_minute.cutoff(@now))
  @ready = nothing_ready
  @standing = proof_only(@tape.history.trades)
}

// Moves the clock up to `now`, and evicts the trades that have aged out. An earlier time does
// nothing, since only `reset` takes the clock back.
export fn Engine.advance(edit self, now: Int) {
  claim @now == max(old @now, now) and @has_trades_of(old self) and @dropped == old @dropped
  claim never panics
  claim never allocates
  claim never frees
  claim terminates

  @move_clock(now)
}

inline fn Engine.move_clock(edit self, now: Int) {
  claim @now == max(old @now, now) and @has_trades_of(old self) and @dropped == old @dropped

  if now <= @now { return }

  // Each slider's marks are still right at a later time.
  proof {
    sliders.follows_later(@short, @tape, edge(:one_minute, @now), edge(:one_minute, now))
    sliders.follows_later(@long, @tape, edge(:five_minutes, @now), edge(:five_minutes, now))
  }

  @now = now
  @ready = nothing_ready
  @short.slide(@tape, Window.one_minute.cutoff(now))
  @long.slide(@tape, Window.five_minutes.cutoff(now))
}

// The volume-weighted average price, rounded half to even at `scale` decimal places.
export fn Engine.vwap(self, window: Window, scale: Int) -> Int fails NoAverage {
  spec exact = recount.volume_weighted(@trades_in(window))
  claim if succeeds { @answers_at_scale(:average(result), exact, window, scale) }
  claim if fails reason { @answers_at_scale(:withheld(reason), exact, window, scale) }

  claim never panics
  claim never allocates
  claim never frees
  claim terminates

  proof window_has_averages(self, window, scale)
  ready = @ready[Int(window)]
  if @quick_average(ready.notional, ready.volume, scale) is some(average) { return average }
  @any_vwap(window, scale)
}

fn Engine.any_vwap(self, window: Window, scale: Int) -> Int fails NoAverage {
  proof window_has_averages(self, window, scale)
  places = Scale.of(scale) else fail :bad_scale
  @rounded_vwap(window, (total, weight) => @average(window, total, weight, places))
}

// Gives the window's exact total and weight to `round`. Returning them instead is slower, since
// each branch's rounding is compiled for what that branch knows.
inline fn Engine.rounded_vwap(
  self,
  window: Window,
  round: fn(i128, Int) -> Int fails NoAverage,
) -> Int fails NoAverage {
  if is_incomplete(window, @latest_drop, @now) { fail :incomplete }
  ready = @ready[Int(window)]
  if ready.volume > 0 { return round(ready.notional, Int(ready.volume)) }

  sums = @sums_at(@slider(window), window, @now)
  if sums.count == 0 { fail :empty_window }
  round(sums.notional, sums.volume)
}

// The time-weighted average price, rounded half to even at `scale` decimal places. Each price in
// the window counts from its trade until the next one, and the newest until the engine's clock.
export fn Engine.twap(self, window: Window, scale: Int) -> Int fails NoAverage {
  spec exact = recount.time_weighted(@trades_in(window), @now)
  claim if succeeds { @answers_at_scale(:average(result), exact, window, scale) }
  claim if fails reason { @answers_at_scale(:withheld(reason), exact, window, scale) }

  claim never panics
  claim never allocates
  claim never frees
  claim terminates

  proof window_has_averages(self, window, scale)
  ready = @ready[Int(window)]
  if @quick_average(ready.price_time, ready.elapsed, scale) is some(average) { return average }
  @any_twap(window, scale)
}

fn Engine.any_twap(self, window: Window, scale: Int) -> Int fails NoAverage {
  proof window_has_averages(self, window, scale)
  places = Scale.of(scale) else fail :bad_scale
  @rounded_twap(window, (total, weight) => @average(window, total, weight, places))
}

// This is `rounded_vwap` for the time-weighted average.
inline fn Engine.rounded_twap(
  self,
  window: Window,
  round: fn(i128, Int) -> Int fails NoAverage,
) -> Int fails NoAverage {
  if is_incomplete(window, @latest_drop, @now) { fail :incomplete }
  ready = @ready[Int(window)]
  if ready.elapsed > 0 { return round(ready.price_time, Int(ready.elapsed)) }

  slider = @slider(window)
  if slider.is_empty { fail :empty_window }
  (until_newest, elapsed) = @time_sums(slider, window)
  newest = @tape.newest

  // If no time has passed, the newest price is what the average will be a moment later.
  if elapsed == 0 { return round(newest.price, 1) }
  round(until_newest + i128(newest.price) * (@now - newest.time), elapsed)
}

// The sum of price times time up to the newest trade, and the time from the oldest to the clock.
inline fn Engine.time_sums(self, slider: Slider, window: Window) -> (i128, Int) {
  proved require slider.has_slid(@tape, edge(window, @now)), not slider.is_empty
  spec recent = @trades_in(window)
  spec newest = @tape.newest
  claim recent.last() == newest and 0 <= @now - newest.time < Window.five_minutes.span
  claim result.0 == recount.price_time_of(recent, newest.time) and result.1 == @now - recent[0].time
  claim -(1 << 103) <= result.0 <= 1 << 103
  claim -(1 << 102) <= newest.price * (@now - newest.time) <= 1 << 102

  start = slider.start(window.cutoff(@now))
  proof windows_are_the_ends(@tape, @now)
  proof sliders.sums_are_exact(slider, @tape, edge(window, @now), start)
  until_newest = slider.large.price_time + slider.sums(@tape, start).price_time
  (until_newest, @now - slider.oldest_time(start))
}

// The multiple of `tick` that's nearest to the exact volume-weighted average, or the even number of
// ticks in a tie. The tick and the answer are in the prices' own units.
export fn Engine.vwap_on_tick(self, window: Window, tick: Int) -> Int fails NoAverage {
  spec exact = recount.volume_weighted(@trades_in(window))
  claim if succeeds { @answers_on_tick(:average(result), exact, window, tick) }
  claim if fails reason { @answers_on_tick(:withheld(reason), exact, window, tick) }
  claim never panics
  claim never allocates
  claim never frees
  claim terminates

  proof window_has_averages(self, window, @price_scale)
  if tick <= 0 { fail :bad_tick }
  @rounded_vwap(window, (total, weight) => @average_on_tick(window, total, weight, tick))
}

// The time-weighted average price, rounded to a multiple of `tick` as in `vwap_on_tick`.
export fn Engine.twap_on_tick(self, window: Window, tick: Int) -> Int fails NoAverage {
  spec exact = recount.time_weighted(@trades_in(window), @now)
  claim if succeeds { @answers_on_tick(:average(result), exact, window, tick) }
  claim if fails reason { @answers_on_tick(:withheld(reason), exact, window, tick) }
  claim never panics
  claim never allocates
  claim never frees
  claim terminates

  proof window_has_averages(self, window, @price_scale)
  if tick <= 0 { fail :bad_tick }
  @rounded_twap(window, (total, weight) => @average_on_tick(window, total, weight, tick))
}

// The running sums of a window, which always equal a recount of its trades.
export fn Engine.sums(self, window: Window) -> Sums {
  spec recent = @trades_in(window)
  claim result.count == recent.size
  claim result.volume == volume_of(recent) and result.notional == notional_of(recent)
  claim never panics
  claim never allocates
  claim never frees
  claim terminates

  @sums_at(@slider(window), window, @now)
}

inline fn Engine.sums_at(self, slider: Slider, window: Window, now: Int) -> Sums {
  proved require slider.has_slid(@tape, edge(window, now)), now >= @now
  spec recent = inside(@standing, window, now)
  claim result.count == recent.size <= result.volume
  claim result.volume == volume_of(recent) and result.notional == notional_of(recent)

  proof windows_are_the_ends(@tape, now)
  if slider.is_empty { return Sums { count: 0, volume: 0, notional: 0 } }
  start = slider.start(window.cutoff(now))
  proof sliders.sums_are_exact(slider, @tape, edge(window, now), start)
  small = slider.sums(@tape, start)
  Sums {
    count: slider.count(@tape, start),
    volume: Int(small.volume),
    notional: slider.large.notional + small.notional,
  }
}

// The lowest and the highest price in a window, or none if it's empty.
export fn Engine.price_range(self, window: Window) -> PriceRange? {
  spec recent = @trades_in(window)
  claim (result is none) == (recent.size == 0)
  claim if result is some(range) {
    are_priced_within(recent, range.lowest, range.highest)
      and (any trade in recent { trade.price == range.lowest })
      and (any trade in recent { trade.price == range.highest })
  }

  claim never panics
  claim never allocates
  claim never frees
  claim terminates

  proof range_is_of_window(self, window)
  if @slider(window).is_empty { return none }
  @slider(window).price_range(@tape, window.cutoff(@now), _ => false)
}

inline fn Engine.quick_average(self, total: u64, weight: u64, scale: Int) -> Int? {
  claim if result is some(average) {
    weight > 0 and @price_scale <= scale <= 18 and every other: Int {
      @rounds_to(Fraction { total, weight }, other, scale) == (other == average)
    }
  }

  average = try decimal.quick_quotient(total, weight, @price_scale, try Scale.of(scale))

  // No other number rounds from the same quotient.
  proof decimal.rounding_is_unique(average, total * pow10(scale), weight * pow10(@price_scale))
  average
}

// Rounds a weighted average of the window's prices.
inline fn Engine.average(self, window: Window, total: i128, weight: Int, scale: Scale) -> Int
    fails NoAverage {
  spec exact = Fraction { total, weight }
  proved require @trades_in(window).size > 0, exact.is_average_of(@trades_in(window))
  claim every average: Int {
    (succeeds and result == average)
      == (@rounds_to(exact, average, scale) and @is_among_prices(window, average, scale))
  }

  claim if fails {
    if @fits(exact, scale) {
      fails :outside_prices and scale < @price_scale
    } else {
      fails :too_large
    }
  }

  claim if scale == @price_scale { succeeds }

  prove Int.min_value() * weight <= total <= Int.max_value() * weight by {
    prove are_priced_within(@trades_in(window), Int.min_value(), Int.max_value())
  }

  average = decimal.quotient(total, weight, @price_scale, scale) else fail :too_large

  // Rounding can't pass a price that the scale can express, so only a coarser one needs a test.
  proof if scale >= @price_scale { finer_average_is_among_prices(self, window, exact, scale) }
  if scale >= @price_scale { return average }
  if not @has_prices_around(window, average, scale) { fail :outside_prices }
  average
}

// Rounds a weighted average of the window's prices to a multiple of `tick`.
fn Engine.average_on_tick(self, window: Window, total: i128, weight: Int, tick: Int) -> Int
    fails NoAverage {
  spec exact = Fraction { total, weight }
  proved require @trades_in(window).size > 0, exact.is_average_of(@trades_in(window)), tick >= 1
  claim every average: Int {
    (succeeds and result == average)
      == (rounds_to_tick(exact, average, tick) and @is_among_prices(window, average, @price_scale))
  }

  claim if fails {
    if fits_on_tick(exact, tick) { fails :outside_prices } else { fails :too_large }
  }

  prove are_priced_within(@trades_in(window), Int.min_value(), Int.max_value())
  average = decimal.quotient_on_tick(total, weight, tick) else fail :too_large
  prove rounds_to_tick(exact, average, tick)
  if not @has_prices_around(window, average, @price_scale) { fail :outside_prices }
  average
}

fn Engine.has_prices_around(self, window: Window, average: Int, scale: Scale) -> Bool {
  proved require @trades_in(window).size > 0, scale <= @price_scale
  claim result == @is_among_prices(window, average, scale)

  proof range_is_of_window(self, window)
  proof range_decides(self, window, average, scale)
  price = decimal.rescale(average, scale, @price_scale)
  @slider(window).price_range(@tape, window.cutoff(@now), range => range.has(price)).has(price)
}

fn Engine.slider(self, window: Window) -> read Slider {
  match window {
    :one_minute => @short
    :five_minutes => @long
  }
}
