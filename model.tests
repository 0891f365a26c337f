// Runs the engine beside a plain model, which keeps every trade and recounts for each answer. It
// takes only types from the engine's code.

import ./vwap { Engine, PriceRange, Refusal, Sums, Trade, Window }

const second = 1_000_000_000

type Model { capacity: Int, now: Int, accepted: List<Trade> = [] }

fn Model.inside(self, window: Window) -> List<Trade> {
  seconds = if window == :one_minute { 60 } else { 300 }
  @accepted.filter(trade => trade.time > i128(@now) - seconds * second)
}

fn Model.sums(self, window: Window) -> Sums {
  inside = @inside(window)
  var notional: i128 = 0
  for trade in inside { notional += i128(trade.price) * trade.size }
  Sums { count: inside.size, volume: inside.sum(trade => trade.size), notional }
}

fn Model.price_range(self, window: Window) -> PriceRange? {
  prices = @inside(window).map(trade => trade.price)
  PriceRange { lowest: try prices.min(), highest: try prices.max() }
}

fn Model.add(edit self, trade: Trade) fails Refusal {
  if trade.size < 1 { fail :bad_size }
  if @accepted.any(earlier => earlier.time > trade.time) { fail :out_of_order }
  next = Model { ..self, now: max(@now, trade.time), accepted: @accepted + [trade] }
  inside = next.inside(:five_minutes)
  if inside.size > @capacity { fail :ring_full }

  var volume: i128 = 0
  for each in inside { volume += each.size }
  if volume > Int.max_value() { fail :volume_overflow }
  self = next
}

// The gaps are chosen so that trades often tie, and often land on a window's very edge.
table Gap      | nanoseconds: Int {
  tie          | 0
  tick         | 1
  tick_back    | -1
  some_seconds | 20 * second
  seconds_back | -20 * second
  minute       | 60 * second
  minute_back  | -60 * second
  four_minutes | 240 * second
  far_back     | -300 * second
}

type Small = Int where 1 <= it <= 30
type Step = usual(Gap, Small, Small) | unusual(Gap, Int, Int) | advance(Gap)
type Capacity = Int where 1 <= it <= 12

fn add_to_both(edit engine: Engine, edit model: Model, trade: Trade) {
  before = copy engine
  model.add(trade) catch refusal {
    expect engine.add(trade) fails refusal
    expect engine == before
    return
  }

  expect engine.add(trade) succeeds
}

test "the engine agrees with the model" (capacity: Capacity, start: Int, steps: List<Step>) {
  var engine = Engine.new(capacity), model = Model { capacity, now: Int.min_value() }, time = start
  for step in steps {
    (:usual(gap, _, _) | :unusual(gap, _, _) | :advance(gap)) = step
    time = time.saturating_add(gap.nanoseconds)
    match step {
      :usual(_, price, size) => add_to_both(edit engine, edit model, Trade { time, price, size })
      :unusual(_, price, size) => add_to_both(edit engine, edit model, Trade { time, price, size })
      :advance(_) => {
        engine.advance(time)
        model.now = max(model.now, time)
      }
    }

    for window in Window.all {
      expect engine.sums(window) == model.sums(window)
      expect engine.price_range(window) == model.price_range(window)
    }
  }
}
