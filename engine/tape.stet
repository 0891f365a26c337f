// The ring of trades that both windows read. A slot holds the step from one trade to the next,
// which is usually one word, so that the trades of many instruments pass through little cache. The
// newest trade has no step yet, and is kept beside the slots.

part proofs/tape

import ./extremes { Extremes }
import ./history { History, Position, range_of }
import ./ranges { is_part_of, joined }
import ./recount { can_revise, revised, volume_of }
import ./totals { Small, Tally, Totals, weight_limit }
import ./trade { PriceRange, Trade }

// Two trades in one window are less than five minutes apart, and 2^39 nanoseconds is over nine.
pub type Gap = Int where 0 <= it < 1 << 39

// A trade's size, the time until the next trade, and that one's price.
pub data Step { size: Int, gap: Gap, next_price: Int }

pub spec fn Step.leads(self, from: Trade, to: Trade) -> Bool {
  @size == from.size and @gap == to.time - from.time and @next_price == to.price
}

// A step from a small trade that fits in a word. From the top down, it has a clear sign bit, 34
// bits of gap (17 seconds), 16 of size, and 13 for how far the price moves.
pub data SmallStep { word: Int } where word >= 0

const move_bias = 1 << 12

// How many small steps are read at once.
pub const batch_size = 8

spec fn fits_a_word(from: Trade, to: Trade) -> Bool {
  0 <= to.time - from.time < 1 << 34
    and 0 <= from.size < 1 << 16
    and -move_bias <= to.price - from.price < move_bias
}

pub spec fn SmallStep.leads(self, from: Trade, to: Trade) -> Bool {
  @size() == from.size and @gap() == to.time - from.time and @move() == to.price - from.price
}

inline fn SmallStep.of(from: Trade, to: Trade) -> SmallStep? {
  claim (result is not none) == fits_a_word(from, to)
  claim if result is some(step) { step.leads(from, to) }

  gap = try to.time.checked_sub(from.time)
  move = try to.price.checked_sub(from.price)
  if not (0 <= gap < 1 << 34 and 0 <= from.size < 1 << 16 and -move_bias <= move < move_bias) {
    return none
  }

  SmallStep { word: (gap << 29) + (from.size << 13) + move + move_bias }
}

pub inline fn SmallStep.gap(self) -> Gap { @word >> 29 }
pub inline fn SmallStep.size(self) -> Int { (@word >> 13) & 0xffff }
pub inline fn SmallStep.move(self) -> Int { (@word & 0x1fff) - move_bias }

// Any other step has the sign bit set, and then 39 bits of gap and the size's low 24. The slot's
// spill has the rest of the size in five bytes, and the next price in eight.
pub type Spill = [u8; 13]

// Fills the spill, and returns the word.
inline fn Step.pack(self, edit spill: Spill) -> Int {
  proved require @size >= 0
  claim result < 0 and Step.unpack(result, spill) == self

  spill.store_le64(0, u64(@size >> 24))
  spill.store_le64(5, u64.wrap(@next_price))
  Int.min_value() | (@gap << 24) | (@size & 0xff_ffff)
}

inline fn Step.unpack(word: Int, spill: Spill) -> Step {
  Step {
    size: (Int(spill.load_le64(0) & 0x7f_ffff_ffff) << 24) | (word & 0xff_ffff),
    gap: (word >> 24) & 0x7f_ffff_ffff,
    next_price: spilled_price(spill),
  }
}

inline fn spilled_price(spill: Spill) -> Int { Int.wrap(spill.load_le64(5)) }

// Where a trade is in the ring, with the time and the price that its step starts from.
pub data Cursor { slot: Size, time: Int, price: Int }

const no_trade = Trade { time: Int.min_value(), price: 0, size: 0 }

// `end` is the slot that the newest trade's step will go in, and `totals` go up to that trade's
// time. Until `quick_end`, a small trade is known to have room and to follow another.
pub type Tape {
  pub readonly newest: Trade = no_trade,
  pub readonly totals: Totals = Totals {},
  end: Size = 0,
  quick_end: Size = 0,
  pub readonly small: Small,
  words: List<Int>,
  extremes: Extremes,
  spills: List<Spill>,
  pub readonly history: ProofOnly<History>,
}
  claim @end < @words.size and @spills.size == @words.size
  claim @extremes.slot_count == @words.size and @extremes.next == @end and @extremes.is_ready()
  claim @history.is_sound() and @history.small == @small
  claim @newest == (@history.trades.last() else no_trade) and @totals == @history.total().totals()
  // No trade that's still held has been overwritten.
  claim @history.held_count() <= @words.size
  claim has_steps(@words, @spills, @extremes.held, @end, @history)
  // Those trades are few enough for their sums to fit.
  claim @history.held_volume() <= Int.max_value()
  claim @small.size_limit * @words.size <= weight_limit
  // Both will still be true after the trades that `push_quickly` may add.
  claim if @end < @quick_end {
    @small.has(@newest.price, @newest.size)
      and @quick_end <= @extremes.last_in_block(@end)
      and @history.held_count() + (@quick_end - @end) <= @words.size
      and @history.held_volume() + (@quick_end - @end) * u16.max_value() <= Int.max_value()
  }

// Which of the history's trades is at a slot.
pub spec fn Tape.index_at(self, slot: Int) -> Int { index_of(slot, @end, @words.size, @history) }

pub spec fn Tape.holds(self, slot: Int) -> Bool {
  0 <= slot < @words.size and @history.first <= @index_at(slot) < @history.trades.size
}

pub spec fn Tape.has_cursor(self, cursor: Cursor) -> Bool {
  @holds(cursor.slot)
    and cursor.time == @history.trades[@index_at(cursor.slot)].time
    and cursor.price == @history.trades[@index_at(cursor.slot)].price
}

// The cursor is at the first trade since the tape was cleared, and the totals count from there.
pub spec fn Tape.starts_at(self, cursor: Cursor) -> Bool {
  @has_cursor(cursor) and @index_at(cursor.slot) == 0 and @history.tallies[0] == Tally {}
}

// The trades from the cursor's to the newest.
pub spec fn Tape.trades_since(self, cursor: Cursor) -> [Trade] {
  if not @holds(cursor.slot) { return [] }
  @history.trades[@index_at(cursor.slot)..]
}

// The step from the trade at this index is kept in one word.
pub spec fn is_small_step(history: History, at: Int) -> Bool {
  0 <= at < history.trades.size - 1
    and history.small.has(history.trades[at].price, history.trades[at].size)
    and fits_a_word(history.trades[at], history.trades[at + 1])
}

// This is `before` with one more trade, and each trade that's still held is where it was.
pub spec fn Tape.extends(self, before: Tape, trade: Trade, follows: Bool) -> Bool {
  @history == before.history.with_trade(trade, follows)
    and @newest == trade
    and @words.size == before.words.size
    and (not follows
      or (before.history.trades.size > 0 and @end == slot_after(before.end, @words.size)))
}

// This is `before`, though it may have let go of some trades.
pub spec fn Tape.continues(self, before: Tape) -> Bool {
  @history == History { ..before.history, first: @history.first }
    and @words.size == before.words.size
    and @end == before.end
}

// The slots are as they were `before`, except that a trade which `follows` takes the free one.
pub spec fn Tape.keeps_slots_of(self, before: Tape, follows: Bool) -> Bool {
  @words.size == before.words.size
    and (follows or @end == before.end)
    and every slot in 0..@words.size {
      (follows and slot == before.end) or has_same_slot(self, before, slot)
    }
}

// The lists' contents don't matter, since no slot is read until it has been written.
pub fn Tape.new(take words: List<Int>, take spills: List<Spill>, take extremes: Extremes) -> Tape {
  require words.size >= 1, spills.size == words.size, extremes.slot_count == words.size
  proved require extremes.next == 0, extremes.is_ready()
  claim result.slot_count() == words.size and result.history.trades == []

  small = Small.new(words.size)
  Tape { small, words, spills, extremes, history: proof_only(History { small }) }
}

// Forgets every trade. No slot is read until it has been written again, so the slots stay as they
// are, and the next trade goes wherever `end` is.
pub fn Tape.clear(edit self) {
  claim @slot_count() == (old self).slot_count() and @history.trades == []
  claim @keeps_slots_of(old self, false)

  @newest = no_trade
  @totals = Totals {}
  @quick_end = 0
  @history = proof_only(History { small: @small })
}

pub fn Tape.slot_count(self) -> Size { @words.size }

// Adds a trade if it's small, it's a small step from the newest, and `allow_quick` has left room.
pub inline fn Tape.push_quickly(edit self, trade: Trade) -> Bool {
  claim if result {
    @extends(old self, trade, true)
      and @small.has(trade.price, trade.size)
      and is_small_step(@history, @history.trades.size - 2)
  } else {
    identical(self, old self)
  }

  slot = @end
  if slot >= @quick_end or not @small.has(trade.price, trade.size) { return false }
  last = @newest
  step = SmallStep.of(last, trade) else return false
  @words[slot] = step.word
  @words.prefetch(slot + 2 * batch_size)
  @end = slot + 1
  @extremes.add_within_block(last.price)
  @totals.add_price_time(last.price, trade.time - last.time)
  @totals.add_size(trade.size)
  @totals.add_notional(trade.price, trade.size)
  @newest = trade
  proof history.trade_is_added(@history, trade, true)
  proof step_is_added(old self, @words, @spills, @extremes.held, trade)
  @history = proof_only(@history.with_trade(trade, true))
  true
}

// Lets `push_quickly` add as many trades as are sure to fit in this room, though not the one that
// would finish a block.
pub inline fn Tape.allow_quick(edit self, slots: Size, volume: Int) {
  proved require @history.held_count() + slots <= @slot_count()
  proved require 0 <= volume <= Int.max_value() - @history.held_volume()
  claim @continues(old self) and @history == old @history

  room = min(slots, volume / u16.max_value())
  is_after_small = @small.has(@newest.price, @newest.size)
  @quick_end = if is_after_small { min(@end + room, @extremes.last_in_block(@end)) } else { 0 }
}

// Adds any trade, and returns the totals just before it. If it `follows` the newest in a window,
// the caller sees to it that a slot is free. Otherwise it takes the newest one's place.
pub inline fn Tape.push(edit self, trade: Trade, follows: Bool) -> Totals {
  proved require trade.size >= 1, trade.time >= @newest.time
  proved require if follows {
    0 < @history.held_count() < @slot_count()
      and @history.held_volume() + trade.size <= Int.max_value()
      and trade.time - @newest.time < 1 << 39
  }

  claim @extends(old self, trade, follows) and @keeps_slots_of(old self, follows)
  claim result == @history.tallies[@history.trades.size - 1].totals()

  if follows {
    slot = @end
    last = @newest
    gap: Gap = trade.time - last.time
    is_small = @small.has(last.price, last.size)
    if is_small { @totals.add_price_time(last.price, gap) }
    if is_small and SmallStep.of(last, trade) is some(step) {
      @words[slot] = step.word
    } else {
      @words[slot] = Step { size: last.size, gap, next_price: trade.price }.pack(edit @spills[slot])
      @spills.prefetch(slot + 2 * batch_size)
    }

    @words.prefetch(slot + 2 * batch_size)
    @end = slot_after(slot, @words.size)
    @extremes.add(slot, last.price)
    proof step_is_added(old self, @words, @spills, @extremes.held, trade)
  }

  mark = @totals
  @totals.add_size(trade.size)
  if @small.has(trade.price, trade.size) { @totals.add_notional(trade.price, trade.size) }
  @newest = trade
  @quick_end = 0
  proof history.trade_is_added(@history, trade, follows)
  @history = proof_only(@history.with_trade(trade, follows))
  mark
}

// Tells the proof that the slots of the trades before `first` are free. It compiles to nothing.
pub inline fn Tape.release(edit self, first: ProofOnly<Position>) {
  proved require @history.first <= first.index <= max(@history.trades.size - 1, 0)
  claim @continues(old self) and @history.first == first.index

  proof history.trades_are_released(@history, first.index)
  @history = proof_only(History { ..@history, first: first.index })
}

pub inline fn Tape.newest_cursor(self) -> Cursor {
  proved require @history.trades.size > 0
  claim @has_cursor(result) and @index_at(result.slot) == @history.trades.size - 1

  Cursor { slot: @end, time: @newest.time, price: @newest.price }
}

// Moves the cursor on to the next trade, and returns the step that it took.
pub inline fn Tape.read(self, edit cursor: Cursor) -> Step {
  spec at = @index_at(old cursor.slot)
  proved require @has_cursor(cursor), at < @history.trades.size - 1
  claim @has_cursor(cursor) and @index_at(cursor.slot) == at + 1
  claim result.leads(@history.trades[at], @history.trades[at + 1])

  @read_slot(edit cursor, proof_only(self))
}

// Reads a step that the tape held `earlier`. It may have been cleared since, so long as nothing has
// overwritten the slot.
inline fn Tape.read_slot(self, edit cursor: Cursor, earlier: ProofOnly<Tape>) -> Step {
  spec at = earlier.index_at(old cursor.slot)
  proved require earlier.has_cursor(cursor), at < earlier.history.trades.size - 1
  proved require has_same_slot(self, earlier, cursor.slot)
  claim earlier.has_cursor(cursor) and earlier.index_at(cursor.slot) == at + 1
  claim result.leads(earlier.history.trades[at], earlier.history.trades[at + 1])

  slot = cursor.slot
  proof step_is_there(earlier, slot)
  word = @words[slot]
  step = if word >= 0 {
    small = SmallStep { word }
    Step { size: small.size(), gap: small.gap(), next_price: cursor.price + small.move() }
  } else {
    @spills.prefetch(slot + 2 * batch_size)
    Step.unpack(word, @spills[slot])
  }

  @words.prefetch(slot + 2 * batch_size)
  next = slot_after(slot, @words.size)
  cursor = Cursor { slot: next, time: cursor.time + step.gap, price: step.next_price }
  step
}

// How many trades after `oldest` the last one that equals `wanted` is.
pub fn Tape.find_last(self, oldest: Cursor, wanted: Trade) -> Size? {
  spec trades = @trades_since(oldest)
  proved require @has_cursor(oldest)
  claim result == trades.find_last_where(each => each == wanted)

  count = @trades_from(oldest.slot)
  if @newest == wanted { return count - 1 }
  var cursor = oldest, found: Size? = none
  for n in 0..count - 1 {
    invariant @has_cursor(cursor) and @index_at(cursor.slot) == @index_at(oldest.slot) + n
    invariant if found is some(at) { at < n and trades[at] == wanted }
    invariant every i in (found else -1) + 1..n { trades[i] != wanted }

    Cursor { time, price, .. } = cursor
    if time > wanted.time { break }
    step = @read(edit cursor)
    if wanted == (Trade { time, price, size: step.size }) { found = n }
  }

  found
}

// Keeps just the trades from `oldest` on, with `replacement` or nothing in place of the one that's
// `at` after it. Returns where the first of them is now, if any are left.
//
// The tape is cleared, and each trade is read from the front of the ring and pushed at the back. A
// push only takes a slot that's free or has been read, so this works in a full ring. It also leaves
// the tape just as ordinary pushes would, so no other call has to know of it.
pub fn Tape.rewrite(edit self, oldest: Cursor, at: Size, replacement: Trade?) -> Cursor? {
  spec before = old self
  spec trades = before.trades_since(oldest)
  spec kept = revised(trades, at, replacement)
  proved require @has_cursor(oldest), can_revise(trades, at, replacement)
  proved require @newest.time - oldest.time < 1 << 39
  claim @history.trades == kept and @history.first == 0 and @slot_count() == before.slot_count()
  claim if result is some(first) { @starts_at(first) } else { kept == [] }

  proof history.revision_fits(@history, @index_at(oldest.slot), at, replacement)
  count = @trades_from(oldest.slot)
  last = @newest
  @clear()
  var cursor = oldest, first: Cursor? = none
  for n in 0..count {
    spec pushed = if n > at and replacement is none { n - 1 } else { n }

    invariant @history.trades == kept[..pushed] and @history.first == 0
    invariant @history.held_volume() == volume_of(kept[..pushed])
    invariant if first is some(start) {
      @starts_at(start) and start.slot == before.end
    } else {
      pushed == 0 and @end == before.end
    }

    invariant n == count
      or (before.has_cursor(cursor)
        and before.index_at(cursor.slot) == before.index_at(oldest.slot) + n)
    invariant has_unread_slots(self, before, before.index_at(oldest.slot) + n)

    var trade = last
    if n < count - 1 {
      Cursor { time, price, .. } = cursor
      trade = Trade { time, price, size: @read_slot(edit cursor, proof_only(before)).size }
    }

    if n == at { trade = replacement else continue }
    prove trade == kept[pushed]
    prove volume_of(kept[..pushed + 1]) == volume_of(kept[..pushed]) + trade.size
    prove volume_of(kept[..pushed + 1]) <= volume_of(kept)
    proof history.trade_is_added(@history, trade, first is not none)
    _ = @push(trade, follows: first is not none)
    if first is none { first = @newest_cursor() }
  }

  first
}

// The words of a batch of steps from `slot` on, if there are that many before the ring's end, and
// they're all small.
pub inline fn Tape.small_steps(self, slot: Size) -> [Int]? {
  proved require @holds(slot)
  spec at = @index_at(slot)
  claim if result is some(words) {
    words.size == batch_size
      and @holds(slot + batch_size)
      and @index_at(slot + batch_size) == at + batch_size
      and every n in 0..batch_size { is_word_of(words[n], @history, at + n) }
  }

  after = slot + batch_size
  if @words[slot] < 0 or after >= @words.size or (slot <= @end) & (@end < after) { return none }
  @words.prefetch(after + batch_size)
  words = @words[slot..after]
  var signs = 0
  for n in 0..batch_size {
    invariant if signs >= 0 {
      every i in 0..n { is_word_of(words[i], @history, at + i) }
    }

    proof step_is_there(self, slot + n)
    signs |= words[n]
  }

  if signs < 0 { none } else { words }
}

// `word` is the small step from the trade at this index.
pub spec fn is_word_of(word: Int, history: History, at: Int) -> Bool {
  is_small_step(history, at)
    and 0 <= word <= Int.max_value()
    and SmallStep { word }.leads(history.trades[at], history.trades[at + 1])
}

pub inline fn Tape.small_step(self, slot: Size) -> SmallStep {
  proved require @holds(slot), is_small_step(@history, @index_at(slot))
  claim is_word_of(result.word, @history, @index_at(slot))

  SmallStep { word: @words[slot] }
}

// How many trades there are from the one at `slot` to the newest.
pub inline fn Tape.trades_from(self, slot: Size) -> Int {
  claim result == @history.trades.size - @index_at(slot)

  @end - slot + 1 + if slot > @end { @words.size } else { 0 }
}

// The range of the prices from `slot`'s trade to the newest, or of some of them if that
// `is_enough`.
pub inline fn Tape.price_range(
  self,
  slot: Size,
  first_price: Int,
  is_enough: fn(PriceRange) -> Bool,
) -> PriceRange {
  spec trades = @history.trades
  spec from = @index_at(slot)
  spec whole = range_of(trades, from, trades.size)
  proved require @holds(slot), first_price == trades[from].price
  claim is_part_of(result, whole) and (result == whole or is_enough(result))

  ends = PriceRange.of(first_price).with_price(@newest.price)
  widened = @extremes.widen(ends, slot, @end, is_enough)
  proof extremes_are_of_trades(self, slot, widened.unread)
  var range = widened.range, price = first_price
  for at, word in @words[slot..slot + widened.unread] {
    invariant price == trades[from + at].price
    invariant range == widened.range.join(range_of(trades, from, from + at + 1))

    proof step_is_there(self, slot + at)
    proof history.range_grows(trades, from, from + at + 1)
    price = if word >= 0 {
      price + SmallStep { word }.move()
    } else {
      spilled_price(@spills[slot + at])
    }

    range = range.with_price(price)
  }

  range
}

inline fn slot_after(slot: Size, slot_count: Size) -> Size {
  if slot + 1 < slot_count { slot + 1 } else { 0 }
}
