type Positive = Int where it >= 1

fn tape_of(slot_count: Size) -> Tape {
  Tape(List.filled(slot_count, -1), List.filled(slot_count, [u8(0xff); 13]), Extremes(slot_count))
}

fn expect_read_back(first: Trade, gap: Gap, next_price: Int) {
  var tape = tape_of(2)
  _ = tape.push(first, follows: false)
  var cursor = tape.newest_cursor()
  _ = tape.push(Trade { time: first.time + gap, price: next_price, size: 1 }, follows: true)
  expect tape.read(edit cursor) == Step { size: first.size, gap, next_price }
  expect cursor == tape.newest_cursor()
}

test "any step is read back as it was written" (price: Int, size: Positive, gap: Gap, next: Int) {
  expect_read_back(Trade { time: -7, price, size }, gap, next)
}

test "a step at the edge of what fits in a word is read back as it was written" {
  size = each(1, (1 << 16) - 1, 1 << 16, 1 << 24, Int.max_value())
  gap = each(0, (1 << 34) - 1, 1 << 34, (1 << 39) - 1)
  move = each(-4097, -4096, 0, 4095, 4096)
  expect_read_back(Trade { time: 0, price: 100, size }, gap, 100 + move)
}

test "a tape goes around its slots" {
  var tape = tape_of(3)
  _ = tape.push(Trade { time: 0, price: 0, size: 1 }, follows: false)
  var cursor = tape.newest_cursor()
  for time in 1..10 {
    _ = tape.push(Trade { time, price: time << (2 * time), size: time + 1 }, follows: true)
    if time < 2 { continue }
    expect tape.read(edit cursor).size == time - 1
    expect cursor.price == (time - 1) << (2 * time - 2)
  }
}

// The steps between these are small, and too large for a word in each of the three ways.
const mixed = [
  Trade { time: 0, price: 100, size: 1 },
  Trade { time: 0, price: 101, size: 1 << 40 },
  Trade { time: 0, price: 100, size: 1 },
  Trade { time: 5, price: Int.min_value(), size: 2 },
  Trade { time: 6, price: 100, size: 3 },
  Trade { time: 1 << 35, price: 99, size: 4 },
]

// Pushes the trades, and returns where the first is.
fn Tape.start_with(edit self, trades: [Trade]) -> Cursor {
  @clear()
  _ = @push(trades[0], follows: false)
  oldest = @newest_cursor()
  for trade in trades[1..] { _ = @push(trade, follows: true) }
  oldest
}

fn Tape.list_from(self, oldest: Cursor?) -> List<Trade> {
  var cursor = oldest else return []
  var trades = List<Trade>()
  while cursor.slot != @end {
    Cursor { time, price, .. } = cursor
    trades.push(Trade { time, price, size: @read(edit cursor).size })
  }

  trades + [@newest]
}

test "the last trade that matches in time, price and size is found" {
  var tape = tape_of(mixed.size)
  oldest = tape.start_with(mixed)
  wanted = each(mixed)
  expect tape.find_last(oldest, wanted) == mixed.find_last_where(trade => trade == wanted)
  expect tape.find_last(oldest, Trade { ..wanted, time: 1 }) is none
  expect tape.find_last(oldest, Trade { ..wanted, price: 1 }) is none
  expect tape.find_last(oldest, Trade { ..wanted, size: 9 }) is none
}

test "any trade can be taken out or replaced, wherever a full ring starts" {
  trades = mixed[..each(1..=mixed.size)]
  var tape = tape_of(trades.size)
  _ = tape.start_with(trades[..each(1..=trades.size)])
  oldest = tape.start_with(trades)

  at = each(0..trades.size)
  time = trades[at].time
  replacement: Trade? =
    each(none, Trade { time, price: 98, size: 7 }, Trade { time, price: -1, size: 7 })
  var expected = copy trades
  if replacement is some(trade) { expected[at] = trade } else { _ = expected.remove(at) }
  first = tape.rewrite(oldest, at, replacement)
  expect tape.list_from(first) == expected
}
