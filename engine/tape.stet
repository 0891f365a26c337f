// The ring of trades that both windows read. A slot holds the step from one trade to the next,
// which is usually one word, so that the trades of many instruments pass through little cache. The
// newest trade has no step yet, and is kept beside the slots.

import hint
import ./extremes { Extremes }
import ./trade { PriceRange, Trade }

// Two trades in one window are less than five minutes apart, and 2^39 nanoseconds is over nine.
pub type Gap = Int where 0 <= it < 1 << 39

// A trade's size, the time until the next trade, and that one's price.
pub data Step { size: Int, gap: Gap, next_price: Int }

// A step that fits in a word, from the top down: a clear sign bit, 34 bits of gap (17 seconds), 16
// of size, and 13 for how far the price moves.
pub data SmallStep { word: Int } where word >= 0

const move_bias = 1 << 12

fn SmallStep.of(from: Trade, gap: Gap, next_price: Int) -> SmallStep? {
  tested claim if result is some(step) {
    step.size() == from.size and step.gap() == gap and step.move() == next_price - from.price
  }

  move = try next_price.checked_sub(from.price)
  if not (gap < 1 << 34 and 0 <= from.size < 1 << 16 and -move_bias <= move < move_bias) {
    return none
  }

  SmallStep { word: (gap << 29) + (from.size << 13) + move + move_bias }
}

pub inline fn SmallStep.gap(self) -> Gap { @word >> 29 }
pub inline fn SmallStep.size(self) -> Int { (@word >> 13) & 0xffff }
pub inline fn SmallStep.move(self) -> Int { (@word & 0x1fff) - move_bias }

// Any other step has the sign bit set, and then 39 bits of gap and the size's low 24. The slot's
// spill has the rest of the size in five bytes, and the next price in eight.
type Spill = [u8; 13]

// Where a trade is in the ring, with the time and the price that its step starts from.
pub data Cursor { slot: Size, time: Int, price: Int }

// `end` is the slot that the newest trade's step will go in.
pub type Tape {
  pub readonly newest: Trade = Trade { time: Int.min_value(), price: 0, size: 0 },
  end: Size = 0,
  words: List<Int>,
  extremes: Extremes,
  spills: List<Spill>,
}

// The fillers aren't zero, so that the slots' pages are touched now and not on the hot thread.
pub fn Tape.new(slot_count: Int) -> Tape {
  require slot_count >= 1

  words = List.filled(slot_count, -1)
  spills = List.filled(slot_count, [u8(0xff); 13])
  Tape { words, spills, extremes: Extremes.new(spills.size) }
}

pub inline fn Tape.newest_cursor(self) -> Cursor {
  Cursor { slot: @end, time: @newest.time, price: @newest.price }
}

// Makes this the newest trade, when no earlier one will be read again.
pub fn Tape.restart(edit self, trade: Trade) { @newest = trade }

// Adds a trade that comes `gap` after the newest. The caller sees to it that a slot is free.
pub inline fn Tape.push(edit self, trade: Trade, gap: Gap) {
  slot = @end
  last = @newest
  if SmallStep.of(last, gap, trade.price) is some(step) {
    @words[slot] = step.word
  } else {
    hint.cold_path()
    @write_large(slot, Step { size: last.size, gap, next_price: trade.price })
  }

  @words.prefetch(slot + 16)
  @newest = trade
  @end = @slot_after(slot)
  @extremes.add(slot, last.price)
}

inline fn Tape.write_large(edit self, slot: Size, step: Step) {
  @words[slot] = Int.min_value() | (step.gap << 24) | (step.size & 0xff_ffff)
  @spills[slot].store_le64(0, u64(step.size >> 24))
  @spills[slot].store_le64(5, u64.wrap(step.next_price))
  @spills.prefetch(slot + 16)
}

// Moves the cursor on to the next trade, which has to exist, and returns the step that it took.
pub inline fn Tape.read(self, edit cursor: Cursor) -> Step {
  slot = cursor.slot
  word = @words[slot]
  step = if word >= 0 {
    small = SmallStep { word }
    Step { size: small.size(), gap: small.gap(), next_price: cursor.price + small.move() }
  } else {
    @read_large(slot, word)
  }

  @words.prefetch(slot + 16)
  cursor = Cursor { slot: @slot_after(slot), time: cursor.time + step.gap, price: step.next_price }
  step
}

inline fn Tape.read_large(self, slot: Size, word: Int) -> Step {
  @spills.prefetch(slot + 16)
  spill = @spills[slot]
  Step {
    size: (Int(spill.load_le64(0) & 0x7f_ffff_ffff) << 24) | (word & 0xff_ffff),
    gap: (word >> 24) & 0x7f_ffff_ffff,
    next_price: Int.wrap(spill.load_le64(5)),
  }
}

// The words of the `n` steps from `slot` on, if they're all small and the ring doesn't end there.
pub inline fn Tape.small_steps<n>(self, slot: Size) -> [Int]? {
  if slot + n >= @words.size { return none }
  @words.prefetch(slot + 2 * n)
  words = @words[slot..slot + n]
  var signs = 0
  for at in 0..n { signs |= words[at] }
  if signs < 0 { none } else { words }
}

// The range of the prices from `oldest` to the newest, or of some of them if that `is_enough`.
pub inline fn Tape.price_range(
  self,
  oldest: Cursor,
  is_enough: fn(PriceRange) -> Bool,
) -> PriceRange {
  ends = PriceRange.of(oldest.price).with_price(@newest.price)
  @extremes.widen(ends, oldest.slot, @end, is_enough, count => {
    var range = ends, cursor = oldest
    for _ in 1..count { range = range.with_price(@read(edit cursor).next_price) }
    range
  })
}

inline fn Tape.slot_after(self, slot: Size) -> Size {
  if slot + 1 < @words.size { slot + 1 } else { 0 }
}
