// A window's sums as it slides along the tape.
//
// How many trades a call evicts is random, so a loop over them would often be mispredicted. Instead
// a slider reads its eight oldest trades ahead of time, and notes what the tally would lose with
// each. Sliding then only counts how many of their times have passed, until all eight have.

import hint
import ./tally { Lost, Tally }
import ./tape { Cursor, SmallStep, Tape }
import ./trade { Trade }

pub const lookahead = 8

type Passed = Int where 0 <= it < lookahead

// From such a price, the sums of eight small steps fit in 64 bits.
type SmallPrice = Int where -(1 << 25) <= it <= 1 << 25

// The window has the tally's trades, apart from the first `passed`. `times[n]` is the time of the
// tally's nth trade, and `lost[n]` sums those before it. `after` is where the tally will start once
// the trade at `due` has aged out. If nothing could be read ahead, there's no `after`, `due` is the
// oldest trade's time, and the other `times` never pass.
pub type Slider {
  due: Int = Int.max_value(),
  passed: Passed = 0,
  pub readonly tally: Tally = Tally.empty(),
  times: [Int; lookahead] = [Int.max_value(); lookahead],
  lost: [Lost; lookahead + 1] = [Lost {}; lookahead + 1],
  after: Cursor? = none,
}

pub fn Slider.empty() -> Slider { Slider {} }

// The slider has to be empty.
pub fn Slider.start_at_newest(edit self, tape: Tape) {
  @tally = Tally.of_newest(tape)
  @wait_for_oldest()
}

pub inline fn Slider.add(edit self, trade: Trade, standing: i128) { @tally.add(trade, standing) }

// Evicts the trades that are stamped before `horizon`.
pub inline fn Slider.slide(edit self, tape: Tape, horizon: Int) {
  if @due < horizon { @catch_up(tape, horizon) }

  var gone: u32 = 0
  for n in 0..lookahead {
    gone |= if @times[n] < horizon { u32(1) << n } else { 0 }
  }

  @passed = gone.count_ones()
}

fn Slider.catch_up(edit self, tape: Tape, horizon: Int) {
  hint.no_inline()
  while @due < horizon {
    if @after is some(cursor) { @tally.skip(lookahead, @lost[lookahead], cursor) }
    if not @read_ahead(tape) {
      @tally.evict(tape, horizon)
      @wait_for_oldest()
    }
  }
}

inline fn Slider.read_ahead(edit self, tape: Tape) -> Bool {
  Cursor { slot, time: start, price: first_price } = @tally.oldest
  var price: Int = SmallPrice.of(first_price) else return false
  if @tally.count <= lookahead { return false }
  words = tape.small_steps<lookahead>(slot) else return false

  var time = start, lost = Lost {}
  for n in 0..lookahead {
    step = SmallStep { word: words[n] }
    @times[n] = time
    lost.volume += step.size()
    lost.notional += price * step.size()
    lost.price_time += price * step.gap()
    @lost[n + 1] = lost
    time += step.gap()
    price += step.move()
  }

  @due = @times[lookahead - 1]
  @after = Cursor { slot: slot + lookahead, time, price }
  true
}

inline fn Slider.wait_for_oldest(edit self) {
  if @after.take() is not none { @times = [Int.max_value(); lookahead] }
  @due = @tally.oldest.time
  @times[0] = @due
}

pub inline fn Slider.is_empty(self) -> Bool { @tally.count == 0 }

pub fn Slider.count(self) -> Int { @tally.count - @passed }

// An average that hasn't been divided yet.
pub data Ratio { total: i128, weight: Int }

// The window's notional and its volume.
pub inline fn Slider.by_volume(self) -> Ratio {
  lost = @lost[@passed]
  Ratio { total: @tally.notional - lost.notional, weight: @tally.volume - lost.volume }
}

// The window mustn't be empty.
pub inline fn Slider.by_time(self, newest: Trade, now: Int) -> Ratio {
  weight = now - @times[@passed]

  // If no time has passed, the newest price is what the average will be a moment later.
  if weight == 0 { return Ratio { total: newest.price, weight: 1 } }
  var total = @tally.price_time - @lost[@passed].price_time
  if now > newest.time { total += i128(newest.price) * (now - newest.time) }
  Ratio { total, weight }
}

// The window mustn't be empty.
pub fn Slider.oldest(self, tape: Tape) -> Cursor {
  var cursor = @tally.oldest
  for _ in 0..@passed { _ = tape.read(edit cursor) }
  cursor
}
