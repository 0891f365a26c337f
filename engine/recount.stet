// What the engine's answers mean, as plain recounts of a list of trades. Only claims use these.

import ./trade { Trade, Window }

// This doesn't call `Window.cutoff`, so that a slip there can't change both the code and its
// claims.
pub spec fn is_inside(time: Int, window: Window, now: Int) -> Bool {
  seconds = if window == :one_minute { 60 } else { 300 }
  time > now - seconds * 1_000_000_000
}

pub spec fn inside(trades: [Trade], window: Window, now: Int) -> [Trade] {
  trades.filter(trade => is_inside(trade.time, window, now))
}

pub spec fn is_in_order(trades: [Trade]) -> Bool {
  every j in 0..trades.size {
    every i in 0..j { trades[i].time <= trades[j].time }
  }
}

pub spec fn volume_of(trades: [Trade]) -> Int { trades.sum(trade => trade.size) }

pub spec fn notional_of(trades: [Trade]) -> Int { trades.sum(trade => trade.price * trade.size) }

// The sum of each price times how long it stood. The last one stands until `until`.
pub spec fn price_time_of(trades: [Trade], until: Int) -> Int {
  last = trades.last() else return 0
  price_time_of(trades[..trades.size - 1], last.time) + last.price * (until - last.time)
}

// The trades, with `replacement` or nothing in place of the one at `at`.
pub spec fn revised(trades: [Trade], at: Int, replacement: Trade?) -> [Trade] {
  if not 0 <= at < trades.size { return trades }
  if replacement is some(trade) { trades.with_item_at(at, trade) } else { trades.without(at) }
}

// A replacement has the time of the trade that it replaces, and leaves the volume within its limit.
pub spec fn can_revise(trades: [Trade], at: Int, replacement: Trade?) -> Bool {
  0 <= at < trades.size
    and if replacement is some(trade) {
      trade.time == trades[at].time
        and trade.size >= 1
        and volume_of(trades) - trades[at].size + trade.size <= Int.max_value()
    }
}

// An average before it's divided, in units of the prices' scale.
pub spec data Fraction { total: Int, weight: Int }

pub spec fn volume_weighted(trades: [Trade]) -> Fraction {
  Fraction { total: notional_of(trades), weight: volume_of(trades) }
}

pub spec fn time_weighted(trades: [Trade], now: Int) -> Fraction {
  last = trades.last() else return Fraction { total: 0, weight: 0 }
  if trades[0].time == now { return Fraction { total: last.price, weight: 1 } }
  Fraction { total: price_time_of(trades, now), weight: now - trades[0].time }
}

pub spec fn Fraction.is_average_of(self, trades: [Trade]) -> Bool {
  @weight >= 1 and every lowest: Int {
    every highest: Int {
      if are_priced_within(trades, lowest, highest) {
        lowest * @weight <= @total <= highest * @weight
      }
    }
  }
}

pub spec fn are_priced_within(trades: [Trade], lowest: Int, highest: Int) -> Bool {
  every trade in trades { lowest <= trade.price <= highest }
}

proof fn notional_is_within(trades: [Trade], lowest: Int, highest: Int) {
  require are_priced_within(trades, lowest, highest), every trade in trades { trade.size >= 1 }

  about are_priced_within(trades, lowest, highest), notional_of(trades)
  claim lowest * volume_of(trades) <= notional_of(trades) <= highest * volume_of(trades)
  claim volume_of(trades) >= trades.size

  if trades.size > 0 {
    notional_is_within(trades[..trades.size - 1], lowest, highest)
  }
}

proof fn price_time_is_within(trades: [Trade], until: Int, lowest: Int, highest: Int) {
  require trades.size > 0, is_in_order(trades), trades[trades.size - 1].time <= until
  require are_priced_within(trades, lowest, highest)

  about are_priced_within(trades, lowest, highest), price_time_of(trades, until)
  spec elapsed = until - trades[0].time
  claim lowest * elapsed <= price_time_of(trades, until) <= highest * elapsed

  if trades.size > 1 {
    price_time_is_within(trades[..trades.size - 1], trades[trades.size - 1].time, lowest, highest)
  }
}

// Neither average can be beyond the trades' prices, before it's rounded.
pub proof fn are_averages(trades: [Trade], now: Int) {
  require trades.size > 0, is_in_order(trades), trades[trades.size - 1].time <= now
  require every trade in trades { trade.size >= 1 }
  claim volume_weighted(trades).is_average_of(trades)
  claim time_weighted(trades, now).is_average_of(trades)
}

// A window holds the trades from its oldest one on.
pub proof fn inside_starts_at(trades: [Trade], start: Int, window: Window, now: Int) {
  require 0 <= start <= trades.size
  require every i in 0..trades.size { is_inside(trades[i].time, window, now) == (i >= start) }
  claim inside(trades, window, now) == trades[start..]
}

// A trade that has left a window doesn't come back.
pub proof fn windows_only_shrink(trades: [Trade], window: Window, earlier: Int, later: Int) {
  require earlier <= later, every trade in trades { trade.size >= 1 }
  claim inside(trades, window, later).size <= inside(trades, window, earlier).size
  claim 0 <= volume_of(inside(trades, window, later)) <= volume_of(inside(trades, window, earlier))

  if trades.size > 0 {
    windows_only_shrink(trades[..trades.size - 1], window, earlier, later)
  }
}
