// Every trade that a tape has been given, with the exact sums before each. Only proofs keep this.
// The tape and the sliders are proved to agree with it one step at a time, and the lemmas here show
// that those steps add up to a recount.

import ./ranges { joined }
import ./recount { are_priced_within, is_in_order, notional_of, price_time_of, volume_of }
import ./totals { Small, Tally, price_limit }
import ./trade { PriceRange, Trade }

// A trade's index in a history, which may pass any Int.
pub spec data Position { index: Int }

// `tallies[i]` has the sums just before `trades[i]`. The tape has let go of the trades before
// `first`, though never of the newest.
pub spec data History {
  small: Small,
  trades: List<Trade> = [],
  tallies: List<Tally> = [],
  first: Int = 0,
}

pub spec fn History.is_sound(self) -> Bool {
  @tallies.size == @trades.size
    and 0 <= @first <= max(@trades.size - 1, 0)
    and (every trade in @trades { trade.size >= 1 })
    and is_in_order(@trades)
    and @adds_up()
}

pub spec fn History.adds_up(self) -> Bool {
  opaque
  @tallies.size == @trades.size and @first >= 0 and every i in @first + 1..@trades.size {
    @tallies[i]
      == @through(i).with_standing(@trades[i - 1], @trades[i].time - @trades[i - 1].time, @small)
  }
}

// The sums of the first `count` trades, up to the time of the last of them.
pub spec fn History.through(self, count: Int) -> Tally {
  if not 1 <= count <= min(@trades.size, @tallies.size) { return Tally {} }
  @tallies[count - 1].with_trade(@trades[count - 1], @small)
}

pub spec fn History.total(self) -> Tally { @through(@trades.size) }

// The sums from the trade at `from` to the newest.
pub spec fn History.since(self, from: Int) -> Tally {
  if not 0 <= from < @tallies.size { return Tally {} }
  @total().since(@tallies[from])
}

pub spec fn History.held_count(self) -> Int { @trades.size - @first }

pub spec fn History.held_volume(self) -> Int { @since(@first).volume }

// A trade that doesn't follow the newest one in any window lets go of all the others.
pub spec fn History.with_trade(self, trade: Trade, follows: Bool) -> History {
  trades = @trades + [trade]
  if follows and @trades.last() is some(last) {
    tally = @total().with_standing(last, trade.time - last.time, @small)
    History { ..self, trades, tallies: @tallies + [tally] }
  } else {
    History { ..self, trades, tallies: @tallies + [@total()], first: @trades.size }
  }
}

pub proof fn trade_is_added(history: History, trade: Trade, follows: Bool) {
  require history.is_sound(), trade.size >= 1
  require if history.trades.last() is some(last) { last.time <= trade.time } else { not follows }

  spec after = history.with_trade(trade, follows)
  spec total = history.total()
  claim after.is_sound()
  claim after.held_volume() == trade.size + if follows { history.held_volume() } else { 0 }

  // The running totals keep up, though they wrap.
  spec mark = after.tallies[history.trades.size]
  claim mark.volume == total.volume and mark.notional == total.notional
  claim after.total() == mark.with_trade(trade, history.small)
  claim totals.follow(total, trade, 0)
  claim if history.trades.last() is some(last) {
    totals.follow(total, last, trade.time - last.time)
  }
}

pub proof fn trades_are_released(history: History, first: Int) {
  require history.is_sound(), history.first <= first <= max(history.trades.size - 1, 0)

  spec after = History { ..history, first }
  claim after.is_sound() and after.held_volume() <= history.held_volume()

  if history.trades.size > 0 { since_is_bounded(history, first) }
}

pub proof fn step_adds_up(history: History, at: Int) {
  spec trades = history.trades

  require history.is_sound(), history.first <= at < trades.size - 1

  claim trades[at].size >= 1 and trades[at].time <= trades[at + 1].time
  claim history.tallies[at + 1]
    == history.tallies[at].with_trade(trades[at], history.small)
      .with_standing(trades[at], trades[at + 1].time - trades[at].time, history.small)
}

pub proof fn totals_take_a_step(history: History, at: Int) {
  spec trades = history.trades

  require history.is_sound(), history.first <= at < trades.size - 1

  spec gap = trades[at + 1].time - trades[at].time
  spec tally = history.tallies[at]
  claim history.tallies[at + 1]
    == tally.with_trade(trades[at], history.small).with_standing(trades[at], gap, history.small)
  claim totals.follow(tally, trades[at], gap)
}

// `tally` sums these trades, and how long each one's price stood before `until`.
pub spec fn is_recount(tally: Tally, trades: [Trade], until: Int) -> Bool {
  tally.volume == volume_of(trades)
    and tally.notional + tally.large_notional == notional_of(trades)
    and tally.price_time + tally.large_price_time == price_time_of(trades, until)
}

// What `count` trades can add up to over this time, if the small ones' sizes come to at most
// `small_volume`.
pub spec fn is_bounded(tally: Tally, count: Int, small_volume: Int, elapsed: Int) -> Bool {
  count <= tally.volume
    and 0 <= tally.notional <= price_limit * small_volume
    and 0 <= tally.price_time <= price_limit * elapsed
    and 0 <= tally.large_count <= count
    and tally.large_notional.abs() <= (1 << 63) * tally.volume
    and tally.large_price_time.abs() <= (1 << 63) * elapsed
    and (tally.large_count > 0 or (tally.large_notional == 0 and tally.large_price_time == 0))
}

proof fn product_is_bounded(price: Int, weight: Int) {
  require Int.min_value() <= price <= Int.max_value(), weight >= 0
  claim -(1 << 63) * weight <= price * weight <= (1 << 63) * weight
  claim if 0 <= price < price_limit { 0 <= price * weight <= price_limit * weight }
}

proof fn steps_are_a_recount(history: History, from: Int, to: Int) {
  spec trades = history.trades

  require history.is_sound(), history.first <= from <= to < trades.size
  decreases to - from

  claim is_recount(
    history.tallies[to].since(history.tallies[from]),
    trades[from..to],
    trades[to].time,
  )

  if from < to {
    steps_are_a_recount(history, from, to - 1)

    // The last step adds the same to the tallies as to the recount.
    step_adds_up(history, to - 1)
  }
}

pub proof fn steps_are_bounded(history: History, from: Int, to: Int) {
  spec trades = history.trades

  require history.is_sound(), history.first <= from <= to < trades.size
  decreases to - from

  claim is_bounded(
    history.tallies[to].since(history.tallies[from]),
    to - from,
    history.small.size_limit * (to - from),
    trades[to].time - trades[from].time,
  )

  if from < to {
    steps_are_bounded(history, from, to - 1)
    step_adds_up(history, to - 1)
    product_is_bounded(trades[to - 1].price, trades[to - 1].size)
    product_is_bounded(trades[to - 1].price, trades[to].time - trades[to - 1].time)
  }
}

pub proof fn since_is_a_recount(history: History, from: Int) {
  spec trades = history.trades

  require history.is_sound(), history.first <= from < trades.size

  claim is_recount(history.since(from), trades[from..], trades[trades.size - 1].time)

  steps_are_a_recount(history, from, trades.size - 1)
}

pub proof fn since_is_bounded(history: History, from: Int) {
  spec trades = history.trades
  spec count = trades.size - from

  require history.is_sound(), history.first <= from < trades.size

  claim is_bounded(
    history.since(from),
    count,
    history.small.size_limit * count,
    trades[trades.size - 1].time - trades[from].time,
  )

  claim history.since(from).volume <= history.held_volume()

  steps_are_bounded(history, from, trades.size - 1)
  steps_are_bounded(history, history.first, from)
  product_is_bounded(trades[trades.size - 1].price, trades[trades.size - 1].size)
}

// The trades from `from` on are still fit for a tape once one of them is revised.
pub proof fn revision_fits(history: History, from: Int, at: Int, replacement: Trade?) {
  require history.is_sound(), history.first <= from < history.trades.size

  spec trades = history.trades[from..]

  require history.held_volume() <= Int.max_value(), recount.can_revise(trades, at, replacement)

  spec kept = recount.revised(trades, at, replacement)
  claim is_in_order(kept) and volume_of(kept) <= Int.max_value()
  claim every trade in kept {
    trade.size >= 1 and trades[0].time <= trade.time <= trades[trades.size - 1].time
  }

  since_is_a_recount(history, from)
  since_is_bounded(history, from)
}

// How many of the trades are stamped at `edge` or before.
pub spec fn passed(trades: [Trade], edge: Int) -> Int {
  opaque

  claim 0 <= result <= trades.size

  trades.find_where(trade => trade.time > edge) else trades.size
}

pub proof fn passed_come_first(trades: [Trade], edge: Int) {
  require is_in_order(trades)
  claim every i in 0..trades.size { (trades[i].time <= edge) == (i < passed(trades, edge)) }
}

// The range of the prices from the trade at `from` up to the one at `to`.
pub spec fn range_of(trades: [Trade], from: Int, to: Int) -> PriceRange {
  opaque
  if not 0 <= from <= to <= trades.size { return trade.no_prices }
  joined(prices_of(trades)[from..to])
}

spec fn prices_of(trades: [Trade]) -> [PriceRange] { trades.map(each => PriceRange.of(each.price)) }

pub proof fn range_splits(trades: [Trade], from: Int, middle: Int, to: Int) {
  require 0 <= from <= middle <= to <= trades.size
  claim range_of(trades, from, to)
    == range_of(trades, from, middle).join(range_of(trades, middle, to))
}

pub proof fn range_of_one(trades: [Trade], at: Int) {
  require 0 <= at < trades.size
  claim range_of(trades, at, at + 1) == PriceRange.of(trades[at].price)
}

pub proof fn range_grows(trades: [Trade], from: Int, at: Int) {
  require 0 <= from <= at < trades.size
  claim range_of(trades, from, at + 1) == range_of(trades, from, at).with_price(trades[at].price)
}

pub spec fn is_range_of(range: PriceRange, trades: [Trade]) -> Bool {
  are_priced_within(trades, range.lowest, range.highest)
    and (any each in trades { each.price == range.lowest })
    and (any each in trades { each.price == range.highest })
}

pub proof fn range_is_exact(trades: [Trade], from: Int) {
  require 0 <= from < trades.size
  claim is_range_of(range_of(trades, from, trades.size), trades[from..])
}
