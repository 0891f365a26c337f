// Where a window starts on the tape. Its sums are the tape's totals less the totals at that start.
//
// How many trades a call evicts is random, so a loop over them would often be mispredicted. Instead
// a slider reads eight trades ahead of time, and marks the totals at each. Sliding then only counts
// how many of their times have passed, until all eight have.

part proofs/slider

import ./history { History, passed, range_of }
import ./ranges { is_part_of }
import ./recount { notional_of, price_time_of, volume_of }
import ./tape { Cursor, SmallStep, Tape, batch_size, is_small_step, is_word_of }
import ./totals { LargeSums, Totals, weight_limit }
import ./trade { PriceRange, Trade, Window, no_prices }

const last = batch_size - 1

// The first of the marks whose trade is inside the window.
pub type Start = Int where 0 <= it <= last

// `marks[n]` has the totals just before the trade at `times[n]`. The last of these trades is the
// one at `slot`, and `large` sums from it on. The others either lead up to it by small steps, or
// have times that have passed for good. An empty slider's last time never passes.
pub type Slider {
  times: [Int; batch_size] = no_times(),
  marks: [Totals; batch_size] = [Totals {}; batch_size],
  slot: Size = 0,
  price: Int = 0,
  pub readonly large: LargeSums = LargeSums {},
  pub readonly is_empty: Bool = true,
}

// The latest time that has passed, which is before any Int if there's no cutoff.
pub spec fn edge_of(cutoff: Int?) -> Int { cutoff else (Int.min_value() - 1) }

// The slider is right for a window of the trades after `edge`, once it has slid that far. It has
// taken in the first `seen` of the tape's trades.
pub spec fn Slider.follows(self, tape: Tape, edge: Int, seen: Int) -> Bool {
  past = tape.history
  at = tape.index_at(@slot)
  0 <= seen <= past.trades.size
    and if @is_empty {
      @times[last] == Int.max_value()
        and @large == LargeSums {}
        and (seen == 0 or past.trades[seen - 1].time <= edge)
        and are_spent(@times, edge)
    } else {
      tape.has_cursor(Cursor { slot: @slot, time: @times[last], price: @price })
        and at < seen
        and (past.first == 0 or past.trades[past.first - 1].time <= edge)
        and @marks[last] == past.tallies[at].totals()
        and @large.are_those_of(past.through(seen).since(past.tallies[at]))
        and lead_up(@times, @marks, @slot, past, at, edge)
    }
}

// It has taken in every trade, and evicted those at `edge` or before.
pub spec fn Slider.has_slid(self, tape: Tape, edge: Int) -> Bool {
  @follows(tape, edge, tape.history.trades.size) and @times[last] > edge
}

// The trades after `edge`.
pub spec fn after(tape: Tape, edge: Int) -> [Trade] {
  tape.history.trades[passed(tape.history.trades, edge)..]
}

fn no_times() -> [Int; batch_size] {
  var times = [Int.min_value(); batch_size]
  times[last] = Int.max_value()
  times
}

pub fn Slider.empty() -> Slider {
  claim every tape: Tape {
    if tape.history.trades.size == 0 { result.has_slid(tape, edge_of(none)) }
  }

  Slider {}
}

// A slider for a window that has all of the tape's trades, of which `first` is the oldest.
pub fn Slider.over(tape: Tape, first: Cursor) -> Slider {
  proved require tape.starts_at(first), tape.newest.time - first.time <= weight_limit
  claim result.has_slid(tape, edge_of(none))

  spec past = tape.history
  var large = LargeSums {}, cursor = first
  for count in 1..tape.trades_from(first.slot) {
    invariant tape.has_cursor(cursor) and tape.index_at(cursor.slot) == count - 1
    invariant large.are_those_of(past.tallies[count - 1])

    price = cursor.price
    step = tape.read(edit cursor)
    proof history.step_adds_up(past, count - 1)
    proof history.steps_are_bounded(past, 0, count)
    proof history.since_is_bounded(past, count)
    if tape.small.has(price, step.size) { continue }
    large.add_trade(price, step.size)
    large.add_standing(price, step.gap)
  }

  proof history.since_is_bounded(past, 0)
  newest = tape.newest
  if not tape.small.has(newest.price, newest.size) { large.add_trade(newest.price, newest.size) }

  var slider = Slider { large, is_empty: false }
  slider.move_to(first, Totals {})
  proof spent_marks_lead_up(slider.times, slider.marks, slider.slot, past, 0, edge_of(none))
  slider
}

// Adds the tape's newest trade, if it's inside the window. Call this just after `Tape.push`, with
// the `mark` that it returned. `previous` was the newest trade until then.
pub inline fn Slider.take_in(
  edit self,
  tape: Tape,
  previous: Trade,
  mark: Totals,
  window: Window,
  now: Int,
) {
  spec edge = edge_of(window.cutoff(now))
  spec newest = tape.history.trades.size - 1
  proved require @follows(tape, edge, newest), @times[last] > edge
  proved require mark == tape.history.tallies[newest].totals()
  proved require @is_empty or previous == tape.history.trades[newest - 1]
  claim @has_slid(tape, edge)

  trade = tape.newest
  if not window.covers(trade.time, now) { return }
  proof if not @is_empty {
    history.step_adds_up(tape.history, newest - 1)
    history.since_is_bounded(tape.history, tape.index_at(@slot))
  }

  if replace(edit @is_empty, false) {
    @move_to(tape.newest_cursor(), mark)
    proof spent_marks_lead_up(@times, @marks, @slot, tape.history, newest, edge)
  } else if not tape.small.has(previous.price, previous.size) {
    @large.add_standing(previous.price, trade.time - previous.time)
  }

  if not tape.small.has(trade.price, trade.size) { @large.add_trade(trade.price, trade.size) }
}

// Evicts the trades that are stamped at `cutoff` or before. The tape is left as it is.
pub inline fn Slider.slide(edit self, tape: Tape, cutoff: Int?) {
  spec edge = edge_of(cutoff)
  proved require @follows(tape, edge, tape.history.trades.size), edge < Int.max_value()
  claim @has_slid(tape, edge)

  time = cutoff else return
  while @times[last] <= time {
    decreases tape.slot_count() - @slot

    if not @read_ahead(tape, proof_only(time)) { return @evict_singly(tape, time) }
  }
}

// A window's two averages as of the last `add`, before they're divided. The weights are zero if
// they have to be worked out another way.
pub data Ready { notional: u64 = 0, volume: u64 = 0, price_time: u64 = 0, elapsed: u64 = 0 }

// Each average that's ready is that of these trades, at the time `now`.
pub spec fn Ready.is_for(self, trades: [Trade], now: Int) -> Bool {
  (@volume == 0
      or (trades.size > 0
        and @volume <= Int.max_value()
        and @volume == volume_of(trades)
        and @notional == notional_of(trades)))
    and (@elapsed == 0
      or (trades.size > 0
        and @elapsed <= Int.max_value()
        and @elapsed == now - trades[0].time
        and @price_time == price_time_of(trades, now)))
}

// The window has to have the newest trade, and the clock has to be at that trade's time.
pub inline fn Slider.slide_to_newest(edit self, tape: Tape, window: Window) -> Ready {
  spec edge = edge_of(window.cutoff(tape.newest.time))
  proved require @follows(tape, edge, tape.history.trades.size), not @is_empty
  claim @has_slid(tape, edge) and result.is_for(after(tape, edge), tape.newest.time)

  now = tape.newest.time
  cutoff = window.cutoff(now) else return Ready {}
  @slide(tape, cutoff)
  if @large.count > 0 { return Ready {} }
  start = @start_after(cutoff)
  proof sums_are_exact(self, tape, edge, start)
  sums = @sums(tape, start)
  elapsed = u64(now - @oldest_time(start))
  Ready { notional: sums.notional, volume: sums.volume, price_time: sums.price_time, elapsed }
}

// Marks the next eight trades, if small steps lead to them. `simd` also keeps this from being
// inlined, so that the calls which don't need it stay short.
simd fn Slider.read_ahead(edit self, tape: Tape, cutoff: ProofOnly<Int>) -> Bool {
  proved require @follows(tape, cutoff, tape.history.trades.size), not @is_empty
  proved require @times[last] <= cutoff
  claim @follows(tape, cutoff, tape.history.trades.size)
  claim if result { old @slot < @slot < tape.slot_count() } else { identical(self, old self) }

  words = tape.small_steps(@slot) else return false
  spec past = tape.history
  spec at = tape.index_at(@slot)

  // A small step starts from a small price, and saying so spares the loop its guards.
  var price: Int = u32(@price)
  var time = @times[last], mark = @marks[last]
  for n in 0..batch_size {
    invariant time == past.trades[at + n].time and price == past.trades[at + n].price
    invariant mark == past.tallies[at + n].totals()

    // Small steps leave the large sums as they were.
    invariant every k in 0..n + 1 { has_same_large_sums(past, at, at + k) }

    // Each mark so far is that of the next trade along.
    invariant every k in 0..n {
      @times[k] == past.trades[at + k + 1].time and @marks[k] == past.tallies[at + k + 1].totals()
    }

    step = SmallStep { word: words[n] }
    proof history.totals_take_a_step(past, at + n)
    mark.add_size(step.size())
    mark.add_notional(price, step.size())
    mark.add_price_time(price, step.gap())
    time += step.gap()
    price += step.move()
    @times[n] = time
    @marks[n] = mark
  }

  @slot += batch_size
  @price = price
  proof batch_leads_up(@times, @marks, words, @slot, past, at, cutoff)
  true
}

fn Slider.evict_singly(edit self, tape: Tape, cutoff: Int) {
  proved require @follows(tape, cutoff, tape.history.trades.size)
  proved require @times[last] <= cutoff < Int.max_value()
  claim @has_slid(tape, cutoff)

  spec past = tape.history
  spec from = tape.index_at(@slot)
  proof marks_are_spent(@times, @marks, @slot, past, from, cutoff)
  if tape.newest.time <= cutoff {
    @times[last] = Int.max_value()
    @large = LargeSums {}
    @is_empty = true
    return
  }

  var cursor = Cursor { slot: @slot, time: @times[last], price: @price }
  var mark = copy @marks[last]
  for count in 1..tape.trades_from(@slot) {
    spec at = from + count - 1

    invariant tape.has_cursor(cursor) and tape.index_at(cursor.slot) == at
    invariant mark == past.tallies[at].totals() and @large.are_those_of(past.since(at))

    // Only trades that have aged out are evicted.
    invariant count == 1 or past.trades[at - 1].time <= cutoff

    if cursor.time > cutoff { break }
    price = cursor.price
    step = tape.read(edit cursor)
    proof history.totals_take_a_step(past, at)
    proof history.since_is_bounded(past, at + 1)
    mark.add_size(step.size)
    if tape.small.has(price, step.size) {
      mark.add_notional(price, step.size)
      mark.add_price_time(price, step.gap)
    } else {
      @large.remove_trade(price, step.size, step.gap)
    }
  }

  @move_to(cursor, mark)
  proof spent_marks_lead_up(@times, @marks, @slot, past, tape.index_at(@slot), cutoff)
}

inline fn Slider.move_to(edit self, cursor: Cursor, mark: Totals) {
  @slot = cursor.slot
  @times[last] = cursor.time
  @price = cursor.price
  @marks[last] = mark
}

// The mark at `start` is the first whose time is after `edge`.
pub spec fn Slider.starts_at(self, start: Start, edge: Int) -> Bool {
  if edge < Int.min_value() { return start == last }
  @times[start] > edge and (start == 0 or @times[start - 1] <= edge)
}

inline fn Slider.start_after(self, cutoff: Int) -> Start {
  proved require @times[last] > cutoff
  claim @starts_at(result, cutoff)

  var inside: u32 = 0
  for n in 0..batch_size {
    inside |= if @times[n] > cutoff { u32(1) << n } else { 0 }
  }

  inside.trailing_zeros()
}

// Before any time can have passed, nothing has been read ahead.
pub inline fn Slider.start(self, cutoff: Int?) -> Start {
  proved require @times[last] > edge_of(cutoff)
  claim @starts_at(result, edge_of(cutoff))

  if cutoff is some(time) and @times[last - 1] > time { @start_after(time) } else { last }
}

// The rest are for a window that isn't empty. The lemma `sums_are_exact` says what they give.

pub inline fn Slider.oldest_time(self, start: Start) -> Int { @times[start] }

pub inline fn Slider.sums(self, tape: Tape, start: Start) -> Totals {
  tape.totals.since(@marks[start])
}

pub inline fn Slider.count(self, tape: Tape, start: Start) -> Int {
  last - start + tape.trades_from(@slot)
}

// Where the window's oldest trade is.
pub fn Slider.oldest(self, tape: Tape, cutoff: Int?) -> Cursor {
  spec edge = edge_of(cutoff)
  proved require @has_slid(tape, edge), not @is_empty
  claim tape.has_cursor(result) and tape.index_at(result.slot) == passed(tape.history.trades, edge)

  @walk_back(tape, cutoff, no_prices).oldest
}

// The range of the window's prices, or of some of them if that `is_enough`.
pub inline fn Slider.price_range(
  self,
  tape: Tape,
  cutoff: Int?,
  is_enough: fn(PriceRange) -> Bool,
) -> PriceRange {
  spec trades = tape.history.trades
  spec edge = edge_of(cutoff)
  spec whole = range_of(trades, passed(trades, edge), trades.size)
  proved require @has_slid(tape, edge), not @is_empty
  claim is_part_of(result, whole) and (result == whole or is_enough(result))

  spec at = tape.index_at(@slot)
  proof history.passed_come_first(trades, edge)
  proof history.range_splits(trades, passed(trades, edge), at, trades.size)
  range = tape.price_range(@slot, @price, is_enough)
  if is_enough(range) { range } else { @walk_back(tape, cutoff, range).range }
}

data Walk { oldest: Cursor, range: PriceRange }

// The marks don't keep their trades' prices. So this undoes the small steps from the last mark back
// to the window's oldest trade, and widens `known` by each price that it finds on the way.
inline fn Slider.walk_back(self, tape: Tape, cutoff: Int?, known: PriceRange) -> Walk {
  spec trades = tape.history.trades
  spec edge = edge_of(cutoff)
  spec at = tape.index_at(@slot)
  proved require @has_slid(tape, edge), not @is_empty
  claim tape.has_cursor(result.oldest) and tape.index_at(result.oldest.slot) == passed(trades, edge)
  claim result.range == known.join(range_of(trades, passed(trades, edge), at))

  start = @start(cutoff)
  proof start_is_oldest(self, tape, edge, start)
  var price = @price, range = known
  for back in 1..batch_size - start {
    invariant price == trades[at - back + 1].price and @slot >= back - 1
    invariant range == known.join(range_of(trades, at - back + 1, at))

    proof mark_is_there(@times, @marks, @slot, tape.history, at, edge, last - back)
    proof history.range_of_one(trades, at - back)
    proof history.range_splits(trades, at - back, at - back + 1, at)
    price -= tape.small_step(@slot - back).move()
    range = range.with_price(price)
  }

  Walk { oldest: Cursor { slot: @slot - (last - start), time: @oldest_time(start), price }, range }
}
