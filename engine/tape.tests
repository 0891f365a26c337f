type Positive = Int where it >= 1

fn expect_read_back(first: Trade, gap: Gap, next_price: Int) {
  var tape = Tape.new(2)
  _ = tape.push(first, follows: false)
  var cursor = tape.newest_cursor()
  _ = tape.push(Trade { time: first.time + gap, price: next_price, size: 1 }, follows: true)
  expect tape.read(edit cursor) == Step { size: first.size, gap, next_price }
  expect cursor == tape.newest_cursor()
}

test "any step is read back as it was written" (price: Int, size: Positive, gap: Gap, next: Int) {
  expect_read_back(Trade { time: -7, price, size }, gap, next)
}

test "so is a step at the edge of what fits in a word" {
  size = each(1, (1 << 16) - 1, 1 << 16, 1 << 24, Int.max_value())
  gap = each(0, (1 << 34) - 1, 1 << 34, (1 << 39) - 1)
  move = each(-4097, -4096, 0, 4095, 4096)
  expect_read_back(Trade { time: 0, price: 100, size }, gap, 100 + move)
}

test "a tape goes around its slots" {
  var tape = Tape.new(3)
  _ = tape.push(Trade { time: 0, price: 0, size: 1 }, follows: false)
  var cursor = tape.newest_cursor()
  for time in 1..10 {
    _ = tape.push(Trade { time, price: time << (2 * time), size: time + 1 }, follows: true)
    if time < 2 { continue }
    expect tape.read(edit cursor).size == time - 1
    expect cursor.price == (time - 1) << (2 * time - 2)
  }
}
