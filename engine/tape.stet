// The ring of trades that both windows read. A slot holds the step from one trade to the next,
// which is usually one word, so that the trades of many instruments pass through little cache. The
// newest trade has no step yet, and is kept beside the slots.

import ./extremes { Extremes }
import ./totals { Small, Totals }
import ./trade { PriceRange, Trade }

// Two trades in one window are less than five minutes apart, and 2^39 nanoseconds is over nine.
pub type Gap = Int where 0 <= it < 1 << 39

// A trade's size, the time until the next trade, and that one's price.
pub data Step { size: Int, gap: Gap, next_price: Int }

// A step from a small trade that fits in a word. From the top down, it has a clear sign bit, 34
// bits of gap (17 seconds), 16 of size, and 13 for how far the price moves.
pub data SmallStep { word: Int } where word >= 0

const move_bias = 1 << 12

// How many small steps are read at once.
pub const batch_size = 8

inline fn SmallStep.of(from: Trade, to: Trade) -> SmallStep? {
  claim if result is some(step) {
    step.size() == from.size
      and step.gap() == to.time - from.time
      and step.move() == to.price - from.price
  }

  gap = try to.time.checked_sub(from.time)
  move = try to.price.checked_sub(from.price)
  if not (0 <= gap < 1 << 34 and 0 <= from.size < 1 << 16 and -move_bias <= move < move_bias) {
    return none
  }

  SmallStep { word: (gap << 29) + (from.size << 13) + move + move_bias }
}

pub inline fn SmallStep.gap(self) -> Gap { @word >> 29 }
pub inline fn SmallStep.size(self) -> Int { (@word >> 13) & 0xffff }
pub inline fn SmallStep.move(self) -> Int { (@word & 0x1fff) - move_bias }

// Any other step has the sign bit set, and then 39 bits of gap and the size's low 24. The slot's
// spill has the rest of the size in five bytes, and the next price in eight.
type Spill = [u8; 13]

// Where a trade is in the ring, with the time and the price that its step starts from.
pub data Cursor { slot: Size, time: Int, price: Int }

// `end` is the slot that the newest trade's step will go in, and `totals` go up to that trade's
// time. Until `quick_end`, a small trade is known to have room and to follow another.
pub type Tape {
  pub readonly newest: Trade = Trade { time: Int.min_value(), price: 0, size: 0 },
  pub readonly totals: Totals = Totals {},
  end: Size = 0,
  quick_end: Size = 0,
  pub readonly small: Small,
  words: List<Int>,
  extremes: Extremes,
  spills: List<Spill>,
}

// The fillers aren't zero, so that the slots' pages are touched now and not on the hot thread.
pub fn Tape.new(slot_count: Int) -> Tape {
  require slot_count >= 1

  words = List.filled(slot_count, -1)
  spills = List.filled(slot_count, [u8(0xff); 13])
  Tape { small: Small.new(slot_count), words, spills, extremes: Extremes.new(spills.size) }
}

pub fn Tape.slot_count(self) -> Size { @words.size }

// Adds a trade if it's small, it's a small step from the newest, and `allow_quick` has left room.
pub inline fn Tape.push_quickly(edit self, trade: Trade) -> Bool {
  slot = @end
  if slot >= @quick_end or not @small.has(trade.price, trade.size) { return false }
  last = @newest
  step = SmallStep.of(last, trade) else return false
  @words[slot] = step.word
  @words.prefetch(slot + 2 * batch_size)
  @end = slot + 1
  @extremes.add_within_block(last.price)
  @totals.add_price_time(last.price, trade.time - last.time)
  @totals.add_size(trade.size)
  @totals.add_notional(trade.price, trade.size)
  @newest = trade
  true
}

// Lets `push_quickly` add as many trades as are sure to fit in this room, though not the one that
// would finish a block.
pub inline fn Tape.allow_quick(edit self, slots: Size, volume: Int) {
  room = min(slots, volume / u16.max_value())
  is_after_small = @small.has(@newest.price, @newest.size)
  @quick_end = if is_after_small { min(@end + room, @extremes.last_in_block(@end)) } else { 0 }
}

// Writes the step from the newest trade to `next`, which is in the same window. The caller sees to
// it that a slot is free, and calls `set_newest` afterward.
pub inline fn Tape.step_to(edit self, next: Trade) -> Gap {
  slot = @end
  last = @newest
  gap: Gap = next.time - last.time
  is_small = @small.has(last.price, last.size)
  if is_small { @totals.add_price_time(last.price, gap) }
  if is_small and SmallStep.of(last, next) is some(step) {
    @words[slot] = step.word
  } else {
    @write_large(slot, Step { size: last.size, gap, next_price: next.price })
  }

  @words.prefetch(slot + 2 * batch_size)
  @end = @slot_after(slot)
  @extremes.add(slot, last.price)
  gap
}

// Where `next` will be once it's the newest trade.
pub inline fn Tape.cursor_at(self, next: Trade) -> Cursor {
  Cursor { slot: @end, time: next.time, price: next.price }
}

pub inline fn Tape.set_newest(edit self, trade: Trade) {
  @newest = trade
  @totals.add_size(trade.size)
  if @small.has(trade.price, trade.size) { @totals.add_notional(trade.price, trade.size) }
}

inline fn Tape.write_large(edit self, slot: Size, step: Step) {
  @words[slot] = Int.min_value() | (step.gap << 24) | (step.size & 0xff_ffff)
  @spills[slot].store_le64(0, u64(step.size >> 24))
  @spills[slot].store_le64(5, u64.wrap(step.next_price))
  @spills.prefetch(slot + 2 * batch_size)
}

// Moves the cursor on to the next trade, which has to exist, and returns the step that it took.
pub inline fn Tape.read(self, edit cursor: Cursor) -> Step {
  slot = cursor.slot
  word = @words[slot]
  step = if word >= 0 {
    small = SmallStep { word }
    Step { size: small.size(), gap: small.gap(), next_price: cursor.price + small.move() }
  } else {
    @read_large(slot, word)
  }

  @words.prefetch(slot + 2 * batch_size)
  cursor = Cursor { slot: @slot_after(slot), time: cursor.time + step.gap, price: step.next_price }
  step
}

inline fn Tape.read_large(self, slot: Size, word: Int) -> Step {
  @spills.prefetch(slot + 2 * batch_size)
  Step {
    size: (Int(@spills[slot].load_le64(0) & 0x7f_ffff_ffff) << 24) | (word & 0xff_ffff),
    gap: (word >> 24) & 0x7f_ffff_ffff,
    next_price: @spilled_price(slot),
  }
}

inline fn Tape.spilled_price(self, slot: Size) -> Int { Int.wrap(@spills[slot].load_le64(5)) }

// The words of a batch of steps from `slot` on, if there are that many before the ring's end, and
// they're all small.
pub inline fn Tape.small_steps(self, slot: Size) -> [Int]? {
  after = slot + batch_size
  if @words[slot] < 0 or after >= @words.size or (slot <= @end) & (@end < after) { return none }
  @words.prefetch(after + batch_size)
  words = @words[slot..after]
  var signs = 0
  for at in 0..batch_size { signs |= words[at] }
  if signs < 0 { none } else { words }
}

// The slot has to hold a small step.
pub inline fn Tape.small_step(self, slot: Size) -> SmallStep { SmallStep { word: @words[slot] } }

// How many trades there are from the one at `slot` to the newest.
pub inline fn Tape.trades_from(self, slot: Size) -> Int {
  @end - slot + 1 + if slot > @end { @words.size } else { 0 }
}

// The range of the prices from `slot`'s trade to the newest, or of some of them if that
// `is_enough`.
pub inline fn Tape.price_range(
  self,
  slot: Size,
  first_price: Int,
  is_enough: fn(PriceRange) -> Bool,
) -> PriceRange {
  ends = PriceRange.of(first_price).with_price(@newest.price)
  widened = @extremes.widen(ends, slot, @end, is_enough)
  var range = widened.range, price = first_price
  for at, word in @words[slot..slot + widened.unread] {
    price = if word >= 0 { price + SmallStep { word }.move() } else { @spilled_price(slot + at) }
    range = range.with_price(price)
  }

  range
}

inline fn Tape.slot_after(self, slot: Size) -> Size {
  if slot + 1 < @words.size { slot + 1 } else { 0 }
}
