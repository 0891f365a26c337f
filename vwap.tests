import ./answers { Answer, answer }

const second = 1_000_000_000
const int_max = Int.max_value()
const int_min = Int.min_value()

fn trade_at(seconds: Int, price: Int, size: Int = 1) -> Trade {
  Trade { time: seconds * second, price, size }
}

// Its prices are in cents.
fn engine_with(accepted: [Trade], capacity: Int = 8) -> Engine {
  var engine = Engine.new(Setup { capacity, price_scale: 2 })
  for trade in accepted { engine.add(trade) }
  engine
}

// Both of a window's averages are this, in cents.
fn expect_averages(engine: Engine, window: Window, expected: Answer) {
  expect answer(() => engine.vwap(window, 2)) == expected
  expect answer(() => engine.twap(window, 2)) == expected
}

fn expect_all_averages(engine: Engine, expected: Answer) {
  for window in Window.all { expect_averages(engine, window, expected) }
}

test "each window sums its own trades" {
  engine = engine_with([trade_at(0, 100, 2), trade_at(250, 110, 3), trade_at(280, -5, 4)])
  expect engine.sums(:one_minute) == Sums { count: 2, volume: 7, notional: 310 }
  expect engine.sums(:five_minutes) == Sums { count: 3, volume: 9, notional: 510 }
}

test "a trade leaves a window when it's exactly as old as the window is long" {
  (window, seconds) = each((Window.one_minute, 60), (Window.five_minutes, 300))
  var engine = engine_with([trade_at(0, 100)])
  engine.advance(seconds * second - 1)
  expect engine.sums(window).count == 1
  engine.advance(seconds * second)
  expect engine.sums(window) == Sums { count: 0, volume: 0, notional: 0 }
}

test "a trade may share the last one's time, but not come before it" {
  var engine = engine_with([trade_at(5, 100), trade_at(5, 101)])
  expect engine.add(Trade { time: 5 * second - 1, price: 100, size: 1 }) fails :out_of_order

  // The last trade still counts once it has been evicted.
  engine.advance(1000 * second)
  expect engine.add(trade_at(4, 100)) fails :out_of_order
}

test "a trade that's behind the clock joins the windows that it's still inside" {
  var engine = engine_with([])
  engine.advance(400 * second)
  expect engine.add(trade_at(100, 100)) fails :too_late
  for seconds in [340, 341] { engine.add(trade_at(seconds, seconds)) }
  expect engine.sums(:one_minute).notional == 341
  expect engine.sums(:five_minutes).notional == 340 + 341
}

test "a trade that's five minutes behind the clock is too late" {
  var engine = engine_with([trade_at(10, 100_00, 100)], capacity: 2)
  engine.advance(400 * second)
  expect engine.add(trade_at(5, 101_00)) fails :out_of_order
  expect engine.add(trade_at(100, 101_00, 0)) fails :bad_size
  expect engine.add(trade_at(100, 101_00)) fails :too_late
  engine.add(Trade { time: 100 * second + 1, price: 101_00, size: 1 })
  expect_averages(engine, :five_minutes, :average(101_00))
  expect_averages(engine, :one_minute, :withheld(:empty_window))
}

test "the lowest time is too late at the highest, but not for a new engine" {
  trade = Trade { time: int_min, price: 100_00, size: 1 }
  var engine = engine_with([trade], capacity: 2)
  expect_all_averages(engine, :average(100_00))
  engine.advance(int_max)
  expect engine.add(trade) fails :too_late
  expect_all_averages(engine, :withheld(:empty_window))
}

test "a full ring refuses a trade until one ages out" {
  var engine = engine_with([trade_at(0, 100), trade_at(1, 200)], capacity: 2)
  expect engine.add(trade_at(299, 400)) fails :ring_full
  expect engine.sums(:one_minute).notional == 300
  engine.add(trade_at(300, 400))
  expect engine.sums(:five_minutes).notional == 600
}

test "a size has to be positive" {
  var engine = engine_with([])
  expect engine.add(trade_at(0, 100, each(0, -1, int_min))) fails :bad_size
}

test "the largest volume is summed exactly, and one unit more is refused" {
  price = each(int_min, int_max)
  var engine = engine_with([trade_at(0, price, int_max - 1), trade_at(1, price)])
  expect engine.sums(:one_minute).notional == i128(price) * int_max
  expect engine.add(trade_at(299, price)) fails :volume_overflow
  expect engine.add(trade_at(300, price, int_max)) fails :volume_overflow
  expect engine.sums(:five_minutes).count == 2
  engine.add(trade_at(300, price, int_max - 1))
}

test "small trades after a huge one are refused just when the volume would overflow" {
  var engine = engine_with([trade_at(0, 100, int_max - 3 * 65_535 - 1)], capacity: 20)
  for _ in 0..3 { engine.add(trade_at(1, 100, 65_535)) }
  expect engine.add(trade_at(1, 100, 2)) fails :volume_overflow
  engine.add(trade_at(1, 100, 1))
  expect engine.sums(:one_minute).volume == int_max
}

test "any two times can follow each other" {
  engine = engine_with([int_min, int_max].map(time => Trade { time, price: 7, size: 1 }))
  expect engine.sums(:five_minutes).count == 1
}

test "a window's price range follows the trades that leave it" {
  var engine = engine_with([trade_at(0, 90), trade_at(10, 120), trade_at(20, 95), trade_at(70, 99)])
  expect engine.price_range(:one_minute) == PriceRange { lowest: 95, highest: 99 }
  expect engine.price_range(:five_minutes) == PriceRange { lowest: 90, highest: 120 }
  engine.advance(300 * second)
  expect engine.price_range(:one_minute) is none
  expect engine.price_range(:five_minutes) == PriceRange { lowest: 95, highest: 120 }
}

test "the volume-weighted average is given at the scale that's asked for" {
  engine = engine_with([trade_at(0, 100_00, 1), trade_at(90, 101_00, 2)])
  expect engine.vwap(:five_minutes, 0) == 101
  expect engine.vwap(:five_minutes, 2) == 100_67
  expect engine.vwap(:five_minutes, 6) == 100_666667
  expect engine.vwap(:one_minute, 2) == 101_00
}

test "a price counts for as long as it stood, whatever the trade's size" {
  var engine = engine_with([trade_at(0, 100_00, 500), trade_at(30, 104_00)])
  expect engine.twap(:one_minute, 2) == 100_00
  engine.advance(40 * second)
  expect engine.twap(:one_minute, 2) == 101_00

  // Once the first trade has left a window, its price has no weight there.
  engine.advance(60 * second)
  expect engine.twap(:one_minute, 2) == 104_00
  expect engine.twap(:five_minutes, 2) == 102_00
}

test "until any time has passed, the time-weighted average is the newest price" {
  expect engine_with([trade_at(7, 100_00), trade_at(7, 103_00)]).twap(:one_minute, 2) == 103_00
}

test "the most extreme prices are weighted by time exactly" {
  var engine = engine_with([trade_at(0, int_min), trade_at(100, int_max)])
  engine.advance(200 * second)
  expect engine.twap(:five_minutes, 3) == -5
}

test "an average that's halfway goes to the even neighbor" {
  (price, even) = each((100, 100), (101, 102), (-101, -100), (-102, -102))
  expect engine_with([trade_at(0, price), trade_at(0, price + 1)]).vwap(:one_minute, 2) == even
}

test "an average is withheld if rounding would take it outside the window's prices" {
  expect engine_with([trade_at(0, each(100_25, 100_35))]).vwap(:one_minute, 1) fails :outside_prices
  expect engine_with([trade_at(0, 100_20)]).vwap(:one_minute, 1) == 100_2

  // Only the long window has a price as low as 100.2.
  engine = engine_with([trade_at(0, 100_20), trade_at(60, 100_24)])
  expect engine.vwap(:five_minutes, 1) == 100_2
  expect engine.vwap(:one_minute, 1) fails :outside_prices
}

test "an average that can't be given says why" {
  expect engine_with([]).vwap(:one_minute, 2) fails :empty_window
  engine = engine_with([trade_at(0, int_max, int_max)])
  expect engine.vwap(:one_minute, each(-1, 19)) fails :bad_scale
  expect engine.vwap(:one_minute, 3) fails :too_large
  expect engine.vwap(:one_minute, 2) == int_max
}

fn full_engine() -> Engine {
  engine_with([trade_at(0, 100_00, 100), trade_at(1, 100_00, 100)], capacity: 2)
}

fn engine_with_a_drop() -> Engine {
  var engine = full_engine()
  expect engine.add(trade_at(2, 90_00, 800)) fails :ring_full
  engine
}

test "a dropped trade withholds the averages, but not the sums or the range" {
  engine = engine_with_a_drop()
  window = each(Window.all)
  expect_averages(engine, window, :withheld(:incomplete))
  expect engine.vwap(window, 19) fails :bad_scale
  expect engine.twap(window, 19) fails :bad_scale
  expect engine.sums(window) == Sums { count: 2, volume: 200, notional: 200 * 100_00 }
  expect engine.price_range(window) == PriceRange { lowest: 100_00, highest: 100_00 }
}

test "each window's averages come back when the dropped trade would have left it" {
  var engine = engine_with_a_drop()
  engine.advance(62 * second - 1)
  expect_averages(engine, :one_minute, :withheld(:incomplete))
  engine.advance(62 * second)
  expect_averages(engine, :one_minute, :withheld(:empty_window))
  engine.add(trade_at(301, 95_00, 10))
  expect_averages(engine, :one_minute, :average(95_00))
  expect_averages(engine, :five_minutes, :withheld(:incomplete))
  engine.advance(302 * second)
  expect_all_averages(engine, :average(95_00))
}

test "the drop with the latest time counts, even if it's ahead of the clock" {
  var engine = full_engine()
  expect engine.add(trade_at(200, 90_00, 800)) fails :ring_full
  expect_all_averages(engine, :withheld(:incomplete))
  expect engine.add(trade_at(100, 90_00)) fails :ring_full
  engine.advance(259 * second)
  expect_averages(engine, :one_minute, :withheld(:incomplete))
  engine.advance(260 * second)
  expect_averages(engine, :one_minute, :withheld(:empty_window))
}

test "only a refusal for lack of room drops a trade" {
  var engine = engine_with([trade_at(10, 100_00, int_max)], capacity: 2)
  expect engine.add(trade_at(9, 90_00)) fails :out_of_order
  expect engine.add(trade_at(11, 90_00, 0)) fails :bad_size
  expect_all_averages(engine, :average(100_00))
  expect engine.add(trade_at(11, 90_00)) fails :volume_overflow
  expect_all_averages(engine, :withheld(:incomplete))
}

test "a dropped trade still counts once it's offered again and accepted" {
  var engine = full_engine()
  trade = trade_at(299, 90_00)
  expect engine.add(trade) fails :ring_full
  engine.advance(300 * second)
  engine.add(trade)
  expect_all_averages(engine, :withheld(:incomplete))
}

test "small trades after a drop get no average until it has aged out" {
  var engine = engine_with([trade_at(0, 100_00)], capacity: 400)
  expect engine.add(trade_at(1, 90_00, int_max)) fails :volume_overflow
  for seconds in 2..=302 {
    engine.add(trade_at(seconds, 100_00))
    for (window, back_at) in [(Window.one_minute, 61), (Window.five_minutes, 301)] {
      expected: Answer = if seconds < back_at { :withheld(:incomplete) } else { :average(100_00) }
      expect_averages(engine, window, expected)
    }
  }
}

test "a drop counts at either end of time, and comes before an average that can't be rounded" {
  trade = Trade { time: each(int_min, int_max), price: 100_25, size: 1 }
  var engine = engine_with([trade], capacity: 1)
  expect engine.add(trade) fails :ring_full
  (window, scale) = (each(Window.all), each(1, 2, 18))
  expect engine.vwap(window, scale) fails :incomplete
  expect engine.twap(window, scale) fails :incomplete
}

test "a reset recovers from a wild time" {
  var engine = engine_with([trade_at(86_400, 100_00)], capacity: 2)
  expect engine.add(trade_at(11, 101_00, 100)) fails :out_of_order
  engine.reset()
  window = each(Window.all)
  expect engine.sums(window) == Sums { count: 0, volume: 0, notional: 0 }
  expect engine.price_range(window) is none
  expect_averages(engine, window, :withheld(:empty_window))

  engine.add(trade_at(11, 101_00, 100))
  engine.add(trade_at(41, 103_00, 300))
  expect engine.vwap(window, 2) == 102_50 and engine.twap(window, 2) == 101_00
  expect engine.price_range(window) == PriceRange { lowest: 101_00, highest: 103_00 }
}

test "a reset forgets the drops, and keeps the capacity" {
  var engine = engine_with_a_drop()
  engine.reset()
  for price in [50_00, 52_00] { engine.add(trade_at(0, price)) }
  window = each(Window.all)
  expect engine.vwap(window, 2) == 51_00 and engine.twap(window, 2) == 52_00
  expect engine.add(trade_at(0, 51_00)) fails :ring_full
}

test "a reset takes the clock all the way back" {
  var engine = full_engine()
  engine.advance(int_max)
  engine.reset()
  engine.add(Trade { time: int_min, price: 7, size: 1 })
  expect_all_averages(engine, :average(7))
}

// What a window that has trades says, with its prices in cents.
data Reading { count: Int, volume: Int, lowest: Int, highest: Int, vwap: Int, twap: Int }

fn expect_both_windows(engine: Engine, expected: Reading) {
  for window in Window.all {
    Sums { count, volume, .. } = engine.sums(window)
    PriceRange { lowest, highest } = engine.price_range(window) else panic("the window is empty")
    (vwap, twap) = (engine.vwap(window, 2), engine.twap(window, 2))
    expect Reading { count, volume, lowest, highest, vwap, twap } == expected
  }
}

const bad_print = trade_at(10, 10_00, 1000)

fn engine_with_a_bad_print() -> Engine {
  prints = [trade_at(0, 100_00, 100), bad_print, trade_at(20, 102_00, 100)]
  var engine = engine_with(prints, capacity: 3)
  engine.advance(40 * second)
  engine
}

const without_the_bad_print = Reading {
  count: 2,
  volume: 200,
  lowest: 100_00,
  highest: 102_00,
  vwap: 101_00,
  twap: 101_00,
}

test "a cancel takes a bad print out of the sums, the range and the averages" {
  var engine = engine_with_a_bad_print()
  for window in Window.all { expect engine.vwap(window, 2) == 25_17 }
  engine.cancel(bad_print)
  expect_both_windows(engine, without_the_bad_print)
  expect engine.cancel(bad_print) fails :not_found
}

test "a correction needs no free slot, and the trade is then known by its new price and size" {
  var engine = engine_with_a_bad_print()
  engine.correct(bad_print, 101_00, 200)
  expect_both_windows(engine, Reading {
    count: 3,
    volume: 400,
    lowest: 100_00,
    highest: 102_00,
    vwap: 101_00,
    twap: 101_25,
  })

  expect engine.cancel(bad_print) fails :not_found
  expect engine.cancel(trade_at(10, 101_00, 199)) fails :not_found
  engine.cancel(trade_at(10, 101_00, 200))
  expect_both_windows(engine, without_the_bad_print)
}

test "a trade can be cancelled or corrected until it leaves the five minutes" {
  prints = [trade_at(0, 90_00, 100), trade_at(200, 100_00, 100), trade_at(250, 104_00, 100)]
  var engine = engine_with(prints, capacity: 3)
  engine.advance(270 * second)
  engine.cancel(trade_at(0, 90_00, 100))
  expect_averages(engine, :one_minute, :average(104_00))
  expect engine.vwap(:five_minutes, 2) == 102_00 and engine.twap(:five_minutes, 2) == 101_14

  engine.advance(500 * second)
  expect engine.cancel(trade_at(200, 100_00, 100)) fails :too_late
  expect engine.correct(trade_at(200, 100_00, 100), 101_00, 100) fails :too_late
  expect engine.correct(trade_at(200, 100_00, 100), 101_00, 0) fails :bad_size
  expect engine.correct(trade_at(201, 100_00, 100), 101_00, int_max) fails :not_found
  expect engine.cancel(trade_at(each(201, 600), 100_00, 100)) fails :not_found
  expect engine.cancel(trade_at(250, 104_00, 0)) fails :not_found
  expect_averages(engine, :five_minutes, :average(104_00))
}

test "a cancelled trade still keeps out the earlier ones, until a reset" {
  var engine = engine_with([trade_at(10, 100_00), trade_at(20, 105_00)], capacity: 3)
  engine.cancel(trade_at(20, 105_00))
  expect_all_averages(engine, :average(100_00))
  expect engine.add(trade_at(15, 101_00)) fails :out_of_order

  engine.cancel(trade_at(10, 100_00))
  expect_all_averages(engine, :withheld(:empty_window))
  for window in Window.all { expect engine.price_range(window) is none }
  expect engine.add(trade_at(15, 101_00)) fails :out_of_order
  engine.add(trade_at(20, 101_00))
  expect_all_averages(engine, :average(101_00))

  engine.reset()
  expect engine.add(trade_at(15, 101_00)) succeeds
}

test "of the trades that match, the one that was accepted last is changed" {
  var engine = engine_with([100_00, 101_00, 100_00].map(price => trade_at(0, price)), capacity: 3)
  window = each(Window.all)
  engine.correct(trade_at(0, 100_00), 99_00, 1)
  expect engine.vwap(window, 2) == 100_00 and engine.twap(window, 2) == 99_00

  engine.correct(trade_at(0, 99_00), 100_00, 1)
  engine.cancel(trade_at(0, 100_00))
  expect engine.sums(window).count == 2
  expect engine.vwap(window, 2) == 100_50 and engine.twap(window, 2) == 101_00
}

test "a repeated cancel takes out an identical trade, since trades have no id" {
  twin = trade_at(0, 100_00, 100)
  var engine = engine_with([twin, twin, trade_at(0, 110_00, 100)])
  window = each(Window.all)
  engine.cancel(twin)
  expect engine.vwap(window, 2) == 105_00

  engine.cancel(twin)
  expect engine.vwap(window, 2) == 110_00
  expect engine.cancel(twin) fails :not_found
}

test "a corrected trade keeps its place among those of the same time" {
  var engine = engine_with([100_00, 101_00, 102_00].map(price => trade_at(0, price)))
  engine.correct(trade_at(0, 100_00), 102_00, 1)
  engine.cancel(trade_at(0, 102_00))
  expect engine.twap(:one_minute, 2) == 101_00
}

test "a correction that would overflow the volume counts as a drop at the trade's time" {
  var engine = engine_with([trade_at(0, 100_00), trade_at(100, 100_00, int_max - 1)], capacity: 3)
  engine.correct(trade_at(0, 100_00), 101_00, 1)
  expect engine.correct(trade_at(0, 101_00), 102_00, 2) fails :volume_overflow
  expect engine.price_range(:five_minutes) == PriceRange { lowest: 100_00, highest: 101_00 }
  expect_averages(engine, :five_minutes, :withheld(:incomplete))
  expect_averages(engine, :one_minute, :average(100_00))
  engine.advance(300 * second)
  expect_averages(engine, :five_minutes, :average(100_00))
}

test "a correction that succeeds doesn't make up for one that was dropped" {
  var engine = engine_with([trade_at(0, 100_00), trade_at(1, 100_00)])
  expect engine.correct(trade_at(0, 100_00), 100_00, int_max) fails :volume_overflow
  engine.correct(trade_at(0, 100_00), 100_00, int_max - 1)
  expect engine.sums(:one_minute).volume == int_max
  expect_all_averages(engine, :withheld(:incomplete))
}

test "a cancel frees its slot at once, but doesn't make up for a drop" {
  var engine = engine_with([trade_at(0, 100_00, 100), trade_at(1, 102_00, 100)], capacity: 2)
  engine.cancel(trade_at(0, 100_00, 100))
  engine.add(trade_at(2, 104_00, 100))
  for window in Window.all { expect engine.vwap(window, 2) == 103_00 }

  expect engine.add(trade_at(3, 90_00, 800)) fails :ring_full
  expect engine.cancel(trade_at(3, 90_00, 800)) fails :not_found
  engine.cancel(trade_at(1, 102_00, 100))
  for window in Window.all { expect engine.sums(window).count == 1 }
  expect_all_averages(engine, :withheld(:incomplete))
}

test "a cancel frees its volume at once, at either end of time" {
  trade = Trade { time: each(int_min, int_max), price: each(int_min, int_max), size: int_max }
  var engine = engine_with([trade])
  engine.cancel(trade)
  engine.add(Trade { ..trade, price: 7 })
  expect_all_averages(engine, :average(7))
}

test "a correction to size 0 leaves its trade in, and a cancel that comes early leaves no mark" {
  var engine = engine_with([trade_at(0, 100_00, 100), trade_at(0, 10_00, 1000)])
  expect engine.correct(trade_at(0, 10_00, 1000), 10_00, 0) fails :bad_size
  expect engine.cancel(trade_at(0, 100_00, 50)) fails :not_found
  expect engine.add(trade_at(0, 100_00, 50)) succeeds
  window = each(Window.all)
  expect engine.sums(window).count == 3 and engine.sums(window).volume == 1150
  expect engine.vwap(window, 2) == 21_74
}

test "small and large trades are summed together through a correction and an eviction" {
  var engine = Engine.new(Setup { capacity: 4, price_scale: 0 })
  engine.add(trade_at(0, 59_999_999, 1))
  engine.add(trade_at(10, 60_000_000, 2))
  engine.add(trade_at(20, 500, 3))
  engine.add(trade_at(30, 100, 65_536))
  engine.correct(trade_at(20, 500, 3), -4, 3)
  engine.advance(70 * second)

  expect engine.sums(:one_minute) == Sums { count: 2, volume: 65_539, notional: 6_553_588 }
  expect engine.price_range(:one_minute) == PriceRange { lowest: -4, highest: 100 }
  expect engine.vwap(:one_minute, 0) == 100 and engine.twap(:one_minute, 0) == 79

  expect engine.sums(:five_minutes) == Sums { count: 4, volume: 65_542, notional: 186_553_587 }
  expect engine.price_range(:five_minutes) == PriceRange { lowest: -4, highest: 60_000_000 }
  expect engine.vwap(:five_minutes, 0) == 2_846 and engine.twap(:five_minutes, 0) == 17_142_914
}

fn expect_on_tick(engine: Engine, window: Window, tick: Int, expected: Answer) {
  expect answer(() => engine.vwap_on_tick(window, tick)) == expected
  expect answer(() => engine.twap_on_tick(window, tick)) == expected
}

fn expect_all_on_tick(engine: Engine, tick: Int, expected: Answer) {
  for window in Window.all { expect_on_tick(engine, window, tick, expected) }
}

test "an average is given on the tick that's asked for" {
  var engine = engine_with([trade_at(0, 100_00, 100), trade_at(30, 101_00, 200)], capacity: 3)
  engine.advance(40 * second)
  window = each(Window.all)
  (tick, vwap, twap) =
    each((25, 100_75, 100_25), (5, 100_65, 100_25), (1, 100_67, 100_25), (1_00, 101_00, 100_00))

  expect engine.vwap_on_tick(window, tick) == vwap and engine.twap_on_tick(window, tick) == twap
}

test "an average that's halfway between two ticks goes to the even number of them" {
  (first, last, even) = each((100_00, 100_25, 100_00), (100_25, 100_50, 100_50), (-25, -50, -50))
  var engine = engine_with([trade_at(0, first), trade_at(10, last)], capacity: 3)
  engine.advance(20 * second)
  expect_all_on_tick(engine, 25, :average(even))
}

test "an average on a tick is rounded only once" {
  var engine = engine_with([trade_at(0, 100_00, 46), trade_at(46, 100_10, 54)], capacity: 3)
  engine.advance(100 * second)
  expect_on_tick(engine, :five_minutes, 1, :average(100_05))
  expect_on_tick(engine, :five_minutes, 10, :average(100_10))
  expect_on_tick(engine, :one_minute, each(1, 10), :average(100_10))
}

test "a bad tick comes before any other reason for having no average" {
  bad_tick = each(0, -5, int_min)
  var engine = engine_with([], capacity: 1)
  expect_all_on_tick(engine, 5, :withheld(:empty_window))
  expect_all_on_tick(engine, bad_tick, :withheld(:bad_tick))

  engine.add(trade_at(0, 100_00))
  expect engine.add(trade_at(1, 100_00)) fails :ring_full
  expect_all_on_tick(engine, each(5, 7), :withheld(:incomplete))
  expect_all_on_tick(engine, bad_tick, :withheld(:bad_tick))
}

test "an average on a tick follows a correction" {
  var engine = engine_with_a_bad_print()
  window = each(Window.all)
  expect engine.vwap_on_tick(window, 50) == 25_00 and engine.twap_on_tick(window, 50) == 78_50
  engine.correct(bad_print, 101_00, 200)
  expect_on_tick(engine, window, 50, :average(101_00))
  expect engine.twap_on_tick(window, 25) == 101_25
}

test "a huge tick works with a huge volume" {
  tick = 4_500_000_000_000_000_000
  var engine = Engine.new(Setup { capacity: 3, price_scale: 0 })
  engine.add(trade_at(0, 0, 1 << 61))
  engine.add(trade_at(0, 2 * tick, 1 << 62))
  window = each(Window.all)
  expect engine.vwap_on_tick(window, tick) == tick and engine.twap_on_tick(window, tick) == 2 * tick
}

test "an average is withheld if the nearest tick is outside the window's prices" {
  expect_all_on_tick(
    engine_with([trade_at(0, each(100_02, 100_03))]),
    5,
    :withheld(:outside_prices),
  )
  expect_all_on_tick(engine_with([trade_at(0, 100_00)]), int_max, :withheld(:outside_prices))

  // 100.25 is among these prices, but isn't the nearest tick.
  lopsided = engine_with([trade_at(0, 100_25), trade_at(0, 100_01, 100)])
  expect_all_on_tick(lopsided, 25, :withheld(:outside_prices))

  // Only the long window has a price as low as 100.00.
  engine = engine_with([trade_at(0, 100_00), trade_at(60, 100_02)])
  expect_on_tick(engine, :five_minutes, 5, :average(100_00))
  expect_on_tick(engine, :one_minute, 5, :withheld(:outside_prices))
}

test "the nearest tick may be at either end of 64 bits, but not beyond" {
  highest = engine_with([trade_at(0, int_max, int_max)])
  expect_all_on_tick(highest, each(1, 7, int_max), :average(int_max))
  expect_all_on_tick(highest, 2, :withheld(:too_large))

  lowest = engine_with([trade_at(0, int_min, int_max)])
  expect_all_on_tick(lowest, each(1, 1 << 62), :average(int_min))
  expect_all_on_tick(lowest, 3, :withheld(:too_large))
}

test "a bad setup is refused" {
  expect Engine.new(Setup { capacity: each(0, -1), price_scale: 2 }) fails :bad_capacity
  expect Engine.new(Setup { capacity: 1, price_scale: each(-1, 19) }) fails :bad_scale
}
