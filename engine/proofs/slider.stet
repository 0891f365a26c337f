// What a slider's marks stand for, and why they give a window's sums.

part of slider

// Only the last mark may be inside the window.
spec fn are_spent(times: [Int; batch_size], edge: Int) -> Bool {
  every k in 0..last { times[k] <= max(edge, Int.min_value()) }
}

spec fn has_same_large_sums(past: History, from: Int, to: Int) -> Bool {
  0 <= from <= to < past.tallies.size
    and LargeSums {}.are_those_of(past.tallies[to].since(past.tallies[from]))
}

// The mark is of the trade that's `back` before the one at `at`, or else both have passed.
spec fn is_mark(
  time: Int,
  mark: Totals,
  slot: Int,
  past: History,
  at: Int,
  back: Int,
  edge: Int,
) -> Bool {
  index = at - back
  if 0 <= index < past.trades.size and past.trades[index].time > edge {
    edge >= Int.min_value()
      and slot >= back
      and is_small_step(past, index)
      and has_same_large_sums(past, index, at)
      and time == past.trades[index].time
      and mark == past.tallies[index].totals()
  } else {
    time <= max(edge, Int.min_value())
  }
}

// The marks lead up to the trade at `at`, which is in `slot`, and all the trades before theirs have
// passed.
spec fn lead_up(
  times: [Int; batch_size],
  marks: [Totals; batch_size],
  slot: Int,
  past: History,
  at: Int,
  edge: Int,
) -> Bool {
  opaque
  0 <= at < past.trades.size
    and (at < batch_size or past.trades[at - batch_size].time <= edge)
    and every k in 0..last { is_mark(times[k], marks[k], slot, past, at, last - k, edge) }
}

proof fn mark_is_there(
  times: [Int; batch_size],
  marks: [Totals; batch_size],
  slot: Int,
  past: History,
  at: Int,
  edge: Int,
  k: Int,
) {
  require lead_up(times, marks, slot, past, at, edge), 0 <= k < last
  claim is_mark(times[k], marks[k], slot, past, at, last - k, edge)
}

proof fn marks_are_spent(
  times: [Int; batch_size],
  marks: [Totals; batch_size],
  slot: Int,
  past: History,
  at: Int,
  edge: Int,
) {
  require past.is_sound(), lead_up(times, marks, slot, past, at, edge), 0 <= at < past.trades.size
  require past.trades[at].time <= edge
  claim are_spent(times, edge)
}

proof fn spent_marks_lead_up(
  times: [Int; batch_size],
  marks: [Totals; batch_size],
  slot: Int,
  past: History,
  at: Int,
  edge: Int,
) {
  require past.is_sound(), are_spent(times, edge), 0 <= at < past.trades.size
  require at == 0 or past.trades[at - 1].time <= edge
  claim lead_up(times, marks, slot, past, at, edge)
}

proof fn batch_leads_up(
  times: [Int; batch_size],
  marks: [Totals; batch_size],
  words: [Int],
  slot: Int,
  past: History,
  from: Int,
  edge: Int,
) {
  require past.is_sound(), 0 <= from < past.trades.size - batch_size, past.trades[from].time <= edge
  require slot >= batch_size, words.size == batch_size
  require every k in 0..batch_size { is_word_of(words[k], past, from + k) }
  require every k in 0..batch_size + 1 { has_same_large_sums(past, from, from + k) }
  require every k in 0..batch_size {
    times[k] == past.trades[from + k + 1].time and marks[k] == past.tallies[from + k + 1].totals()
  }

  claim lead_up(times, marks, slot, past, from + batch_size, edge)
}

// Marks stay right as the clock moves up and the history grows.
proof fn marks_stay(
  times: [Int; batch_size],
  marks: [Totals; batch_size],
  slot: Int,
  at: Int,
  past: History,
  edge: Int,
  longer: History,
  later: Int,
) {
  require lead_up(times, marks, slot, past, at, edge), edge <= later, past.small == longer.small
  require past.trades.is_prefix_of(longer.trades), past.tallies.is_prefix_of(longer.tallies)
  claim lead_up(times, marks, slot, longer, at, later)
}

pub proof fn follows_later(slider: Slider, tape: Tape, edge: Int, later: Int) {
  spec seen = tape.history.trades.size

  require slider.follows(tape, edge, seen), edge <= later

  claim slider.follows(tape, later, seen)
}

// The tape may let go of the trades that have left the window.
pub proof fn follows_release(slider: Slider, before: Tape, tape: Tape, edge: Int) {
  spec past = tape.history

  require slider.has_slid(before, edge), tape.continues(before)
  require past.first == before.history.first
    or (past.first > 0 and past.trades[past.first - 1].time <= edge)

  claim slider.has_slid(tape, edge)

  if not slider.is_empty {
    at = tape.index_at(slider.slot)
    marks_stay(slider.times, slider.marks, slider.slot, at, before.history, edge, past, edge)
  }
}

pub proof fn follows_push(slider: Slider, before: Tape, tape: Tape, follows: Bool, edge: Int) {
  spec seen = before.history.trades.size

  require slider.follows(before, edge, seen), tape.extends(before, tape.newest, follows)
  require follows or slider.is_empty

  claim slider.follows(tape, edge, seen)
}

// A small trade that's a small step on is all in the tape's totals, so there's nothing to take in.
pub proof fn follows_quick_push(slider: Slider, before: Tape, tape: Tape, edge: Int, later: Int) {
  spec seen = before.history.trades.size

  require slider.has_slid(before, edge), tape.extends(before, tape.newest, true), edge <= later
  require is_small_step(tape.history, seen - 1), tape.small.has(tape.newest.price, tape.newest.size)
  require before.newest.time > edge

  claim slider.follows(tape, later, seen + 1) and not slider.is_empty

  follows_push(slider, before, tape, true, edge)
}

pub proof fn is_empty_if_all_passed(slider: Slider, tape: Tape, edge: Int) {
  spec trades = tape.history.trades

  require slider.has_slid(tape, edge)

  claim slider.is_empty == (passed(trades, edge) == trades.size)
  claim slider.is_empty == (trades.size == 0 or tape.newest.time <= edge)
  claim passed(trades, edge) >= tape.history.first
}

proof fn start_is_oldest(slider: Slider, tape: Tape, edge: Int, start: Start) {
  require slider.has_slid(tape, edge), not slider.is_empty, slider.starts_at(start, edge)

  spec past = tape.history
  spec at = tape.index_at(slider.slot)
  spec oldest = at - (last - start)
  claim oldest == passed(past.trades, edge) and oldest >= past.first
  claim slider.times[start] == past.trades[oldest].time
  claim slider.marks[start] == past.tallies[oldest].totals()
  claim slider.large.are_those_of(past.since(oldest))

  history.passed_come_first(past.trades, edge)
  unfold lead_up(slider.times, slider.marks, slider.slot, past, at, edge)
}

// This is where the wrapping totals are shown to be enough: a window's small trades are too few,
// and stood too briefly, for their sums to reach 2^64.
pub proof fn sums_are_exact(slider: Slider, tape: Tape, edge: Int, start: Start) {
  require slider.has_slid(tape, edge), not slider.is_empty, slider.starts_at(start, edge)
  require tape.newest.time - edge <= weight_limit

  spec recent = after(tape, edge)
  spec small = slider.sums(tape, start)
  spec large = slider.large
  claim recent.size > 0 and recent[recent.size - 1] == tape.newest
  claim slider.count(tape, start) == recent.size <= tape.slot_count()
  claim slider.oldest_time(start) == recent[0].time and edge < recent[0].time <= tape.newest.time
  claim small.volume == volume_of(recent) and recent.size <= small.volume <= Int.max_value()
  claim large.notional + small.notional == notional_of(recent)
  claim large.price_time + small.price_time == price_time_of(recent, tape.newest.time)
  claim large.count > 0 or (large.notional == 0 and large.price_time == 0)
  claim -(1 << 126) <= large.notional <= 1 << 126 and -(1 << 102) <= large.price_time <= 1 << 102

  past = tape.history
  oldest = passed(past.trades, edge)
  start_is_oldest(slider, tape, edge, start)
  history.since_is_a_recount(past, oldest)
  history.since_is_bounded(past, oldest)
  prove tape.small.size_limit * (past.trades.size - oldest) <= weight_limit
  totals.difference_is_exact(past.total().volume, past.tallies[oldest].volume)
  totals.difference_is_exact(past.total().notional, past.tallies[oldest].notional)
  totals.difference_is_exact(past.total().price_time, past.tallies[oldest].price_time)
}

// There's nothing to evict while all of the tape's trades are after the edge.
pub proof fn stays_slid(slider: Slider, tape: Tape, edge: Int, later: Int) {
  require slider.has_slid(tape, edge), edge <= later < Int.max_value()
  require every trade in tape.history.trades { trade.time > later }
  claim slider.has_slid(tape, later)
}
