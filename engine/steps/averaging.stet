// The steps of the four averages: finding a window's exact total and weight, and rounding their
// quotient.

part of vwap

// The quick path of `vwap` and `twap`, for a total and a weight that `add` left ready. Returns none
// if the general path has to answer.
inline fn Engine.quick_average(self, total: u64, weight: u64, scale: Int) -> Int? {
  claim if result is some(average) {
    weight > 0 and @price_scale <= scale <= 18 and every other: Int {
      @rounds_to(Fraction { total, weight }, other, scale) == (other == average)
    }
  }

  average = try decimal.quick_quotient(total, weight, @price_scale, try Scale.of(scale))

  // No other number rounds from the same quotient.
  proof decimal.rounding_is_unique(average, total * pow10(scale), weight * pow10(@price_scale))
  average
}

// The general path of `vwap`, which is right for any window and scale.
fn Engine.general_vwap(self, window: Window, scale: Int) -> Int fails NoAverage {
  proof window_has_averages(self, window, scale)
  places = Scale.of(scale) else fail :bad_scale
  @rounded_vwap(window, (total, weight) => @average(window, total, weight, places))
}

// Gives the window's exact total and weight to `round`. Returning them instead is slower, since
// each branch's rounding is compiled for what that branch knows.
inline fn Engine.rounded_vwap(
  self,
  window: Window,
  round: fn(i128, Int) -> Int fails NoAverage,
) -> Int fails NoAverage {
  if is_incomplete(window, @latest_drop, @now) { fail :incomplete }
  ready = @ready[Int(window)]
  if ready.volume > 0 { return round(ready.notional, Int(ready.volume)) }

  sums = @sums_at(@slider(window), window, @now)
  if sums.count == 0 { fail :empty_window }
  round(sums.notional, sums.volume)
}

// The general path of `twap`.
fn Engine.general_twap(self, window: Window, scale: Int) -> Int fails NoAverage {
  proof window_has_averages(self, window, scale)
  places = Scale.of(scale) else fail :bad_scale
  @rounded_twap(window, (total, weight) => @average(window, total, weight, places))
}

// This is `rounded_vwap` for the time-weighted average.
inline fn Engine.rounded_twap(
  self,
  window: Window,
  round: fn(i128, Int) -> Int fails NoAverage,
) -> Int fails NoAverage {
  if is_incomplete(window, @latest_drop, @now) { fail :incomplete }
  ready = @ready[Int(window)]
  if ready.elapsed > 0 { return round(ready.price_time, Int(ready.elapsed)) }

  slider = @slider(window)
  if slider.is_empty { fail :empty_window }
  (until_newest, elapsed) = @time_sums(slider, window)
  newest = @tape.newest

  // If no time has passed, the newest price is what the average will be a moment later.
  if elapsed == 0 { return round(newest.price, 1) }
  round(until_newest + i128(newest.price) * (@now - newest.time), elapsed)
}

// The sum of price times time up to the newest trade, and the time from the oldest to the clock.
inline fn Engine.time_sums(self, slider: Slider, window: Window) -> (i128, Int) {
  proved require slider.has_slid(@tape, edge(window, @now)), not slider.is_empty
  spec recent = @trades_in(window)
  spec newest = @tape.newest
  claim recent.last() == newest and 0 <= @now - newest.time < Window.five_minutes.span
  claim result.0 == recount.price_time_of(recent, newest.time) and result.1 == @now - recent[0].time
  claim -(1 << 103) <= result.0 <= 1 << 103
  claim -(1 << 102) <= newest.price * (@now - newest.time) <= 1 << 102

  start = slider.start(window.cutoff(@now))
  proof windows_are_the_ends(@tape, @now)
  proof sliders.sums_are_exact(slider, @tape, edge(window, @now), start)
  until_newest = slider.large.price_time + slider.sums(@tape, start).price_time
  (until_newest, @now - slider.oldest_time(start))
}

// Rounds a weighted average of the window's prices.
inline fn Engine.average(self, window: Window, total: i128, weight: Int, scale: Scale) -> Int
    fails NoAverage {
  spec exact = Fraction { total, weight }
  proved require @trades_in(window).size > 0, exact.is_average_of(@trades_in(window))
  claim every average: Int {
    (succeeds and result == average)
      == (@rounds_to(exact, average, scale) and @is_among_prices(window, average, scale))
  }

  claim if fails {
    if @fits(exact, scale) {
      fails :outside_prices and scale < @price_scale
    } else {
      fails :too_large
    }
  }

  claim if scale == @price_scale { succeeds }

  prove Int.min_value() * weight <= total <= Int.max_value() * weight by {
    prove are_priced_within(@trades_in(window), Int.min_value(), Int.max_value())
  }

  average = decimal.quotient(total, weight, @price_scale, scale) else fail :too_large

  // Rounding can't pass a price that the scale can express, so only a coarser one needs a test.
  proof if scale >= @price_scale { finer_average_is_among_prices(self, window, exact, scale) }
  if scale >= @price_scale { return average }
  if not @has_prices_around(window, average, scale) { fail :outside_prices }
  average
}

// Rounds a weighted average of the window's prices to a multiple of `tick`.
fn Engine.average_on_tick(self, window: Window, total: i128, weight: Int, tick: Int) -> Int
    fails NoAverage {
  spec exact = Fraction { total, weight }
  proved require @trades_in(window).size > 0, exact.is_average_of(@trades_in(window)), tick >= 1
  claim every average: Int {
    (succeeds and result == average)
      == (rounds_to_tick(exact, average, tick) and @is_among_prices(window, average, @price_scale))
  }

  claim if fails {
    if fits_on_tick(exact, tick) { fails :outside_prices } else { fails :too_large }
  }

  prove are_priced_within(@trades_in(window), Int.min_value(), Int.max_value())
  average = decimal.quotient_on_tick(total, weight, tick) else fail :too_large
  prove rounds_to_tick(exact, average, tick)
  if not @has_prices_around(window, average, @price_scale) { fail :outside_prices }
  average
}

fn Engine.has_prices_around(self, window: Window, average: Int, scale: Scale) -> Bool {
  proved require @trades_in(window).size > 0, scale <= @price_scale
  claim result == @is_among_prices(window, average, scale)

  proof range_decides(self, window, average, scale)
  price = decimal.rescale(average, scale, @price_scale)
  @slider(window).price_range(@tape, window.cutoff(@now), range => range.has(price)).has(price)
}
