// Where a window starts on the tape. Its sums are the tape's totals less the totals at that start.
//
// How many trades a call evicts is random, so a loop over them would often be mispredicted. Instead
// a slider reads eight trades ahead of time, and marks the totals at each. Sliding then only counts
// how many of their times have passed, until all eight have.

import ./tape { Cursor, SmallStep, Tape, batch_size }
import ./totals { LargeSums, Totals }
import ./trade { PriceRange, Trade, Window }

const last = batch_size - 1

// The first of the marks whose trade is inside the window.
pub type Start = Int where 0 <= it <= last

// `marks[n]` has the totals just before the trade at `times[n]`. The last of these trades is the
// one at `slot`, and `large` sums from it on. The others either lead up to it by small steps, or
// have times that have passed for good. An empty slider's last time never passes.
pub type Slider {
  times: [Int; batch_size] = no_times(),
  marks: [Totals; batch_size] = [Totals {}; batch_size],
  slot: Size = 0,
  price: Int = 0,
  pub readonly large: LargeSums = LargeSums {},
  pub readonly is_empty: Bool = true,
}

fn no_times() -> [Int; batch_size] {
  var times = [Int.min_value(); batch_size]
  times[last] = Int.max_value()
  times
}

pub fn Slider.empty() -> Slider { Slider {} }

// Call this just after the tape's `push`, with the `mark` that it returned. `previous` was the
// newest trade until then.
pub inline fn Slider.take_in(edit self, tape: Tape, previous: Trade, mark: Totals) {
  trade = tape.newest
  if replace(edit @is_empty, false) {
    @move_to(tape.newest_cursor(), mark)
  } else if not tape.small.has(previous.price, previous.size) {
    @large.price_time += i128(previous.price) * (trade.time - previous.time)
  }

  if tape.small.has(trade.price, trade.size) { return }
  @large.count += 1
  @large.notional += i128(trade.price) * trade.size
}

// Evicts the trades that are stamped at `cutoff` or before. The tape is left as it is.
pub inline fn Slider.slide(edit self, tape: Tape, cutoff: Int?) {
  time = cutoff else return
  while @times[last] <= time {
    decreases tape.slot_count() - @slot

    if not @read_ahead(tape) { return @evict_singly(tape, time) }
  }
}

// A window's two averages as of the last `add`, before they're divided. The weights are zero if
// they have to be worked out another way.
pub data Ready { notional: u64 = 0, volume: u64 = 0, price_time: u64 = 0, elapsed: u64 = 0 }

// The window has to have the newest trade, and the clock has to be at that trade's time.
pub inline fn Slider.slide_to_newest(edit self, tape: Tape, window: Window) -> Ready {
  now = tape.newest.time
  cutoff = window.cutoff(now) else return Ready {}
  @slide(tape, cutoff)
  if @large.count > 0 { return Ready {} }
  start = @start_after(cutoff)
  sums = @sums(tape, start)
  elapsed = u64(now - @oldest_time(start))
  Ready { notional: sums.notional, volume: sums.volume, price_time: sums.price_time, elapsed }
}

// Marks the next eight trades, if small steps lead to them. `simd` also keeps this from being
// inlined, so that the calls which don't need it stay short.
simd fn Slider.read_ahead(edit self, tape: Tape) -> Bool {
  claim if result { old @slot < @slot < tape.slot_count() }

  words = tape.small_steps(@slot) else return false

  // A small step starts from a small price, and saying so spares the loop its guards.
  var price: Int = u32(@price)
  var time = @times[last], mark = @marks[last]
  for n in 0..batch_size {
    step = SmallStep { word: words[n] }
    mark.add_size(step.size())
    mark.add_notional(price, step.size())
    mark.add_price_time(price, step.gap())
    time += step.gap()
    price += step.move()
    @times[n] = time
    @marks[n] = mark
  }

  @slot += batch_size
  @price = price
  true
}

fn Slider.evict_singly(edit self, tape: Tape, cutoff: Int) {
  if tape.newest.time <= cutoff {
    @times[last] = Int.max_value()
    @large = LargeSums {}
    @is_empty = true
    return
  }

  var cursor = Cursor { slot: @slot, time: @times[last], price: @price }
  var mark = copy @marks[last]
  for _ in 1..tape.trades_from(@slot) {
    if cursor.time > cutoff { break }
    price = cursor.price
    step = tape.read(edit cursor)
    mark.add_size(step.size)
    if tape.small.has(price, step.size) {
      mark.add_notional(price, step.size)
      mark.add_price_time(price, step.gap)
    } else {
      @large.count -= 1
      @large.notional -= i128(price) * step.size
      @large.price_time -= i128(price) * step.gap
    }
  }

  @move_to(cursor, mark)
}

inline fn Slider.move_to(edit self, cursor: Cursor, mark: Totals) {
  @slot = cursor.slot
  @times[last] = cursor.time
  @price = cursor.price
  @marks[last] = mark
}

// The slider has to have slid to `cutoff`.
inline fn Slider.start_after(self, cutoff: Int) -> Start {
  var inside: u32 = 0
  for n in 0..batch_size {
    inside |= if @times[n] > cutoff { u32(1) << n } else { 0 }
  }

  inside.trailing_zeros()
}

// Before any time can have passed, nothing has been read ahead.
pub inline fn Slider.start(self, cutoff: Int?) -> Start {
  if cutoff is some(time) and @times[last - 1] > time { @start_after(time) } else { last }
}

// The rest are for a window that isn't empty.

pub inline fn Slider.oldest_time(self, start: Start) -> Int { @times[start] }

pub inline fn Slider.sums(self, tape: Tape, start: Start) -> Totals {
  tape.totals.since(@marks[start])
}

pub inline fn Slider.count(self, tape: Tape, start: Start) -> Int {
  last - start + tape.trades_from(@slot)
}

// The range of the window's prices, or of some of them if that `is_enough`.
pub inline fn Slider.price_range(
  self,
  tape: Tape,
  cutoff: Int?,
  is_enough: fn(PriceRange) -> Bool,
) -> PriceRange {
  var range = tape.price_range(@slot, @price, is_enough)
  if is_enough(range) { return range }

  var price = @price
  for back in 1..=last - @start(cutoff) {
    price -= tape.small_step(@slot - back).move()
    range = range.with_price(price)
  }

  range
}
