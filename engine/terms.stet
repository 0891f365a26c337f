// The words that the calls' claims are written in. Only claims use these, and they call none of the
// engine's code.

part of vwap

spec fn Engine.trades_in(self, window: Window) -> [Trade] { inside(@standing, window, @now) }

// A dropped trade belongs in the window, or is stamped later than the clock.
spec fn Engine.lacks_a_trade(self, window: Window) -> Bool {
  any trade in @dropped { recount.is_inside(trade.time, window, @now) }
}

spec fn Engine.has_trades_of(self, before: Engine) -> Bool {
  @accepted == before.accepted and @standing == before.standing
}

spec fn Engine.has_added(self, trade: Trade, before: Engine) -> Bool {
  @accepted == before.accepted + [trade]
    and @standing == before.standing + [trade]
    and @now == max(before.now, trade.time)
}

// This is `before`, except that it has dropped the trade.
spec fn Engine.has_only_dropped(self, trade: Trade, before: Engine) -> Bool {
  @dropped == before.dropped + [trade] and identical(self, Engine {
    ..before,
    dropped: @dropped,
    latest_drop: @latest_drop,
    ready: @ready,
  })
}

// Each window has the trades that it had `before`, less any of `lost` and plus any of `gained` that
// are inside it. Equal trades are counted, so one can't stand in for two.
spec fn Engine.has_only_swapped(self, lost: [Trade], gained: [Trade], before: Engine) -> Bool {
  every window: Window {
    every trade: Trade {
      @trades_in(window).count_of(trade) + inside(lost, window, @now).count_of(trade)
        == before.trades_in(window).count_of(trade) + inside(gained, window, @now).count_of(trade)
    }
  }
}

spec fn Engine.rounds_to(self, exact: Fraction, average: Int, scale: Int) -> Bool {
  decimal.is_half_even(average, exact.total * pow10(scale), exact.weight * pow10(@price_scale))
}

// The rounded average fits in an Int.
spec fn Engine.fits(self, exact: Fraction, scale: Int) -> Bool {
  any average: Int { @rounds_to(exact, average, scale) }
}

// The window has a price that's no higher than `average`, and one that's no lower.
spec fn Engine.is_among_prices(self, window: Window, average: Int, scale: Int) -> Bool {
  recent = @trades_in(window)
  (any trade in recent { trade.price * pow10(scale) <= average * pow10(@price_scale) })
    and (any trade in recent { trade.price * pow10(scale) >= average * pow10(@price_scale) })
}

spec fn rounds_to_tick(exact: Fraction, average: Int, tick: Int) -> Bool {
  decimal.is_nearest_tick(average, exact.total, exact.weight, tick)
}

// The nearest multiple of the tick fits in an Int.
spec fn fits_on_tick(exact: Fraction, tick: Int) -> Bool {
  any average: Int { rounds_to_tick(exact, average, tick) }
}

// A trade is refused for the first of these reasons that applies, and for no other.
spec fn Engine.refusal_of(self, trade: Trade) -> Refusal? {
  staying = inside(@standing, :five_minutes, max(@now, trade.time))
  if trade.size <= 0 { return :bad_size }
  if @accepted.last() is some(last) and trade.time < last.time { return :out_of_order }
  if not recount.is_inside(trade.time, :five_minutes, @now) { return :too_late }
  if staying.size + 1 > @capacity { return :ring_full }
  if volume_of(staying) + trade.size > Int.max_value() { return :volume_overflow }
  none
}

// Each call's claims fix its answer by the setup and these four, and by nothing else. So two new
// engines with the same setup answer alike from then on.
spec fn Engine.is_new(self) -> Bool {
  @accepted == [] and @standing == [] and @dropped == [] and @now == Int.min_value()
}
