// The words that the calls' claims are written in. Only claims use these, and they call none of the
// engine's code.

part of vwap

spec fn Engine.trades_in(self, window: Window) -> [Trade] { inside(@standing, window, @now) }

// A dropped trade belongs in the window, or is stamped later than the clock.
spec fn Engine.lacks_a_trade(self, window: Window) -> Bool {
  any trade in @dropped { recount.is_inside(trade.time, window, @now) }
}

// Each call's claims fix its answer by the setup and these four, and by nothing else. So two new
// engines with the same setup answer alike from then on.
spec fn Engine.is_new(self) -> Bool {
  @accepted == [] and @standing == [] and @dropped == [] and @now == Int.min_value()
}

spec fn Engine.is_new_for(self, setup: Setup) -> Bool {
  @is_new() and @capacity == setup.capacity and @price_scale == setup.price_scale
}

spec fn Engine.has_trades_of(self, before: Engine) -> Bool {
  @accepted == before.accepted and @standing == before.standing
}

spec fn Engine.has_added(self, trade: Trade, before: Engine) -> Bool {
  @accepted == before.accepted + [trade]
    and @standing == before.standing + [trade]
    and @now == max(before.now, trade.time)
}

// This is `before`, except that it has dropped the trade.
spec fn Engine.has_only_dropped(self, trade: Trade, before: Engine) -> Bool {
  @dropped == before.dropped + [trade] and identical(self, Engine {
    ..before,
    dropped: @dropped,
    latest_drop: @latest_drop,
    ready: @ready,
  })
}

// Each window has the trades that it had `before`, less any of `lost` and plus any of `gained` that
// are inside it. Equal trades are counted, so one can't stand in for two.
spec fn Engine.has_only_swapped(self, lost: [Trade], gained: [Trade], before: Engine) -> Bool {
  every window: Window {
    every trade: Trade {
      @trades_in(window).count_of(trade) + inside(lost, window, @now).count_of(trade)
        == before.trades_in(window).count_of(trade) + inside(gained, window, @now).count_of(trade)
    }
  }
}

// A trade is refused for the first of these reasons that applies, and for no other.
spec fn Engine.refusal_of(self, trade: Trade) -> Refusal? {
  staying = inside(@standing, :five_minutes, max(@now, trade.time))
  if trade.size <= 0 { return :bad_size }
  if @accepted.last() is some(last) and trade.time < last.time { return :out_of_order }
  if not recount.is_inside(trade.time, :five_minutes, @now) { return :too_late }
  if staying.size + 1 > @capacity { return :ring_full }
  if volume_of(staying) + trade.size > Int.max_value() { return :volume_overflow }
  none
}

// This is `before` once it has been offered the trade, and has given `refusal` or accepted it.
spec fn Engine.has_answered(self, trade: Trade, refusal: Refusal?, before: Engine) -> Bool {
  refusal == before.refusal_of(trade) and match refusal {
    none => @has_added(trade, before) and @dropped == before.dropped
    some(:ring_full | :volume_overflow) => @has_only_dropped(trade, before)
    some(_) => identical(self, before)
  }
}

spec fn Engine.rounds_to(self, exact: Fraction, average: Int, scale: Int) -> Bool {
  decimal.is_half_even(average, exact.total * pow10(scale), exact.weight * pow10(@price_scale))
}

// The rounded average fits in an Int.
spec fn Engine.fits(self, exact: Fraction, scale: Int) -> Bool {
  any average: Int { @rounds_to(exact, average, scale) }
}

// The window has a price that's no higher than `average`, and one that's no lower.
spec fn Engine.is_among_prices(self, window: Window, average: Int, scale: Int) -> Bool {
  recent = @trades_in(window)
  (any trade in recent { trade.price * pow10(scale) <= average * pow10(@price_scale) })
    and (any trade in recent { trade.price * pow10(scale) >= average * pow10(@price_scale) })
}

spec fn rounds_to_tick(exact: Fraction, average: Int, tick: Int) -> Bool {
  decimal.is_nearest_tick(average, exact.total, exact.weight, tick)
}

// The nearest multiple of the tick fits in an Int.
spec fn fits_on_tick(exact: Fraction, tick: Int) -> Bool {
  any average: Int { rounds_to_tick(exact, average, tick) }
}

// How a call for an average ended.
type Outcome = average(Int) | withheld(NoAverage)

// What `vwap` and `twap` both claim. They differ only in their `exact` average.
spec fn Engine.answers_at_scale(
  self,
  outcome: Outcome,
  exact: Fraction,
  window: Window,
  scale: Int,
) -> Bool {
  @is_right_at_scale(outcome, exact, window, scale) and @is_safe_at_scale(outcome, window, scale)
}

// The first reason that applies, or else the one number that the exact average rounds to.
spec fn Engine.is_right_at_scale(
  self,
  outcome: Outcome,
  exact: Fraction,
  window: Window,
  scale: Int,
) -> Bool {
  if not 0 <= scale <= 18 { return outcome is :withheld(:bad_scale) }
  if @lacks_a_trade(window) { return outcome is :withheld(:incomplete) }
  if @trades_in(window).size == 0 { return outcome is :withheld(:empty_window) }

  reason: NoAverage = if @fits(exact, scale) { :outside_prices } else { :too_large }
  (outcome is :average(_) or outcome == :withheld(reason)) and every average: Int {
    (outcome == :average(average))
      == (@rounds_to(exact, average, scale) and @is_among_prices(window, average, scale))
  }
}

// Whatever that rule says, nobody is quoted a price that's beyond the window's or that leaves out a
// dropped trade. None is withheld for a drop that has aged out, or for rounding at the prices' own
// scale.
spec fn Engine.is_safe_at_scale(self, outcome: Outcome, window: Window, scale: Int) -> Bool {
  missing = inside(@dropped, window, @now)
  match outcome {
    :average(average) => @is_among_prices(window, average, scale) and missing == []
    :withheld(:incomplete) => missing != []
    :withheld(:outside_prices) => scale < @price_scale
    :withheld(_) => @trades_in(window).size == 0 or scale != @price_scale
  }
}

// What `vwap_on_tick` and `twap_on_tick` both claim. They differ only in their `exact` average.
spec fn Engine.answers_on_tick(
  self,
  outcome: Outcome,
  exact: Fraction,
  window: Window,
  tick: Int,
) -> Bool {
  @is_right_on_tick(outcome, exact, window, tick) and @is_safe_on_tick(outcome, window, tick)
}

// The first reason that applies, or else the one number that the exact average rounds to.
spec fn Engine.is_right_on_tick(
  self,
  outcome: Outcome,
  exact: Fraction,
  window: Window,
  tick: Int,
) -> Bool {
  if tick <= 0 { return outcome is :withheld(:bad_tick) }
  if @lacks_a_trade(window) { return outcome is :withheld(:incomplete) }
  if @trades_in(window).size == 0 { return outcome is :withheld(:empty_window) }

  reason: NoAverage = if fits_on_tick(exact, tick) { :outside_prices } else { :too_large }
  (outcome is :average(_) or outcome == :withheld(reason)) and every average: Int {
    (outcome == :average(average))
      == (rounds_to_tick(exact, average, tick) and @is_among_prices(window, average, @price_scale))
  }
}

// Whatever that rule says, no order is priced off the tick, beyond the window's prices, or without
// a dropped trade.
spec fn Engine.is_safe_on_tick(self, outcome: Outcome, window: Window, tick: Int) -> Bool {
  :average(average) = outcome else return true
  recent = @trades_in(window)
  tick >= 1
    and average % tick == 0
    and (any trade in recent { trade.price <= average })
    and (any trade in recent { trade.price >= average })
    and inside(@dropped, window, @now) == []
}
