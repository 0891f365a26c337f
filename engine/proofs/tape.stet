// What the tape's slots hold, in terms of its history.

part of tape

// The newest trade is at the slot `end`, and each one before it is a slot further back.
spec fn index_of(slot: Int, end: Int, slot_count: Int, history: History) -> Int {
  history.trades.size - 1 - (end - slot) - if slot > end { slot_count } else { 0 }
}

// A slot has the step between these two trades, and the first one's price.
spec fn is_slot(
  word: Int,
  spill: Spill,
  price: PriceRange,
  from: Trade,
  to: Trade,
  small: Small,
) -> Bool {
  opaque
  Int.min_value() <= word <= Int.max_value()
    and price == PriceRange.of(from.price)
    and (word >= 0) == (small.has(from.price, from.size) and fits_a_word(from, to))
    and if word >= 0 {
      SmallStep { word }.leads(from, to)
    } else {
      Step.unpack(word, spill).leads(from, to)
    }
}

spec fn has_steps(
  words: [Int],
  spills: [Spill],
  prices: [PriceRange],
  end: Int,
  history: History,
) -> Bool {
  opaque
  trades = history.trades
  spills.size == words.size and prices.size == words.size and every slot in 0..words.size {
    at = index_of(slot, end, words.size, history)
    if 0 <= history.first <= at < trades.size - 1 {
      is_slot(words[slot], spills[slot], prices[slot], trades[at], trades[at + 1], history.small)
    }
  }
}

spec fn has_same_slot(tape: Tape, earlier: Tape, slot: Int) -> Bool {
  tape.words.size == earlier.words.size
    and 0 <= slot < tape.words.size
    and tape.words[slot] == earlier.words[slot]
    and identical(tape.spills[slot], earlier.spills[slot])
}

// The steps that the `earlier` tape held, from the trade at `from` on, are still in their slots.
spec fn has_unread_slots(tape: Tape, earlier: Tape, from: Int) -> Bool {
  tape.words.size == earlier.words.size and every slot in 0..tape.words.size {
    if from <= earlier.index_at(slot) < earlier.history.trades.size - 1 {
      has_same_slot(tape, earlier, slot)
    }
  }
}

proof fn step_is_there(tape: Tape, slot: Int) {
  spec at = tape.index_at(slot)
  spec trades = tape.history.trades

  require tape.holds(slot), at < trades.size - 1

  spec word = tape.words[slot]
  claim tape.extremes.held[slot] == PriceRange.of(trades[at].price)
  claim if word >= 0 {
    is_word_of(word, tape.history, at)
  } else {
    not is_small_step(tape.history, at)
      and Step.unpack(word, tape.spills[slot]).leads(trades[at], trades[at + 1])
  }
}

// Writing a step in the free slot at the end overwrites no other.
proof fn step_is_added(
  before: Tape,
  words: [Int],
  spills: [Spill],
  prices: [PriceRange],
  trade: Trade,
) {
  spec end = before.end

  require 0 < before.history.held_count() < before.words.size
  require words.size == before.words.size, spills.size == words.size, prices.size == words.size
  require every slot in 0..words.size {
    slot == end
      or (words[slot] == before.words[slot]
        and identical(spills[slot], before.spills[slot])
        and prices[slot] == before.extremes.held[slot])
  }

  require is_slot(words[end], spills[end], prices[end], before.newest, trade, before.small)

  claim has_steps(
    words,
    spills,
    prices,
    slot_after(end, words.size),
    before.history.with_trade(trade, true),
  )
}

proof fn run_is_of_trades(tape: Tape, slot: Int, count: Int) {
  spec from = tape.index_at(slot)
  spec trades = tape.history.trades

  require tape.holds(slot), 0 <= count <= tape.words.size - slot, from + count < trades.size

  claim joined(tape.extremes.held[slot..slot + count]) == range_of(trades, from, from + count)
}

// The extremes have each price from `slot`'s up to the newest. Reading `count` steps from there
// finds the prices of their slots, and one more.
proof fn extremes_are_of_trades(tape: Tape, slot: Int, count: Int) {
  spec from = tape.index_at(slot)
  spec trades = tape.history.trades
  spec whole = range_of(trades, from, trades.size)
  spec read = range_of(trades, from, from + count + 1)

  require tape.holds(slot), 0 <= count <= tape.words.size - slot, from + count < trades.size

  claim whole == tape.extremes.since(slot).with_price(tape.newest.price)
  claim range_of(trades, from, from + 1) == PriceRange.of(trades[from].price)
  claim is_part_of(range_of(trades, from, from + 1), whole)
  claim is_part_of(joined(tape.extremes.held[slot..slot + count]), read) and is_part_of(read, whole)

  newest = trades.size - 1
  if slot <= tape.end {
    // The ring hasn't wrapped since this slot, so one run holds all of its trades.
    run_is_of_trades(tape, slot, tape.end - slot)
  } else {
    run_is_of_trades(tape, 0, tape.end)
    history.range_splits(trades, from, tape.index_at(0), newest)
  }

  history.range_splits(trades, from, from + 1, trades.size)
  run_is_of_trades(tape, slot, count)
  history.range_splits(trades, from, from + count + 1, trades.size)
}
