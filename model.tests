// Runs the engine beside a plain model, which keeps every trade and recounts for each answer. It
// takes only types from the engine's code.

import big { Integer }
import sim
import ./answers { answer }
import ./vwap { Engine, NoAverage, PriceRange, Refusal, Setup, Sums, Trade, Window }

const second = 1_000_000_000

type Model {
  capacity: Int,
  price_scale: Size,
  now: Int = Int.min_value(),
  accepted: List<Trade> = [],
  standing: List<Trade> = [],
  dropped: List<Trade> = [],
}

fn length_of(window: Window) -> Int {
  if window == :one_minute { 60 * second } else { 300 * second }
}

fn Model.inside(self, window: Window) -> List<Trade> {
  @standing.filter(trade => trade.time > i128(@now) - length_of(window))
}

fn Model.sums(self, window: Window) -> Sums {
  inside = @inside(window)
  var notional: i128 = 0
  for trade in inside { notional += i128(trade.price) * trade.size }
  Sums { count: inside.size, volume: inside.sum(trade => trade.size), notional }
}

fn Model.price_range(self, window: Window) -> PriceRange? {
  prices = @inside(window).map(trade => trade.price)
  PriceRange { lowest: try prices.min(), highest: try prices.max() }
}

data Weighted { price: Int, weight: Int }

fn Model.by_volume(self, window: Window) -> List<Weighted> {
  @inside(window).map(trade => Weighted { price: trade.price, weight: trade.size })
}

fn Model.by_time(self, window: Window) -> List<Weighted> {
  inside = @inside(window)
  var prices = List<Weighted>()
  for at, trade in inside {
    until = inside.get(at + 1)?.time else @now
    prices.push(Weighted { price: trade.price, weight: until - trade.time })
  }

  if not prices.is_empty() and prices.all(each => each.weight == 0) {
    prices[prices.size - 1].weight = 1
  }

  prices
}

fn shifted(number: Int, places: Size) -> Integer {
  Integer.from_int(number).mul(Integer.from_int(10).pow(places))
}

fn Model.is_incomplete(self, window: Window) -> Bool {
  not @dropped.all(trade => @now >= i128(trade.time) + length_of(window))
}

// The average at `scale`, as a multiple of `tick`. A call names one of those, and the other is the
// prices' own scale or a tick of 1.
fn Model.average(self, window: Window, prices: [Weighted], scale: Int, tick: Int) -> Int
    fails NoAverage {
  if not 0 <= scale <= 18 { fail :bad_scale }
  if tick < 1 { fail :bad_tick }
  if @is_incomplete(window) { fail :incomplete }
  if prices.is_empty() { fail :empty_window }

  var total = Integer.from_int(0), weight = Integer.from_int(0)
  for each in prices {
    total = total.add(shifted(each.price, scale).mul_int(each.weight))
    weight = weight.add(shifted(each.weight, @price_scale))
  }

  ticks = total.div_rounded(weight.mul_int(tick), :half_even) else panic("there's no weight")
  average = ticks.mul_int(tick).to_int() else fail :too_large
  orders = prices.map(each => shifted(average, @price_scale).compare(shifted(each.price, scale)))
  if orders.all(order => order < 0) or orders.all(order => order > 0) { fail :outside_prices }
  average
}

fn Model.add(edit self, trade: Trade) fails Refusal {
  if trade.size < 1 { fail :bad_size }
  if @accepted.any(earlier => earlier.time > trade.time) { fail :out_of_order }
  if i128(@now) - trade.time >= 300 * second { fail :too_late }
  next = Model {
    ..self,
    now: max(@now, trade.time),
    accepted: @accepted + [trade],
    standing: @standing + [trade],
  }

  inside = next.inside(:five_minutes)
  var volume: i128 = 0
  for each in inside { volume += each.size }
  if inside.size > @capacity or volume > Int.max_value() { @dropped.push(trade) }
  if inside.size > @capacity { fail :ring_full }
  if volume > Int.max_value() { fail :volume_overflow }
  self = next
}

fn Model.find(self, trade: Trade) -> Int fails Refusal {
  if i128(@now) - trade.time >= 300 * second { fail :too_late }
  @standing.find_last_where(each => each == trade) else fail :not_found
}

fn Model.cancel(edit self, trade: Trade) fails Refusal { _ = @standing.remove(@find(trade)) }

fn Model.correct(edit self, trade: Trade, price: Int, size: Int) fails Refusal {
  if size < 1 { fail :bad_size }
  at = @find(trade)
  var next = copy self
  next.standing[at] = Trade { ..trade, price, size }
  var volume: i128 = 0
  for each in next.inside(:five_minutes) { volume += each.size }
  if volume > Int.max_value() {
    @dropped.push(trade)
    fail :volume_overflow
  }

  self = next
}

// Which trade a cancel or a correction names. One that was accepted may have been changed since.
type Source = standing | accepted | dropped | other_time | other_price | other_size

// The trade that's `back` from the latest of its kind, or a made-up one if there are none.
fn Model.pick(self, source: Source, back: Size) -> Trade {
  trades = if source == :accepted {
    @accepted
  } else if source == :dropped {
    @dropped
  } else {
    @standing
  }

  if trades.is_empty() { return Trade { time: @now, price: 1, size: 1 } }
  trade = trades[trades.size - 1 - back % trades.size]
  match source {
    :standing | :accepted | :dropped => trade
    :other_time => Trade { ..trade, time: trade.time ^ 1 }
    :other_price => Trade { ..trade, price: trade.price ^ 1 }
    :other_size => Trade { ..trade, size: trade.size ^ 1 }
  }
}

// How far a call's time is from the last one's. These are chosen so that trades often tie, and
// often land on a window's very edge.
table TimeShift   | nanoseconds: Int {
  tie             | 0
  nanosecond      | 1
  nanosecond_back | -1
  some_seconds    | 20 * second
  seconds_back    | -20 * second
  minute          | 60 * second
  minute_back     | -60 * second
  four_minutes    | 240 * second
  far_back        | -300 * second
}

// A price or a size. There are few, so that trades often match.
type Usual = Int where 1 <= it <= 30

type Call =
  | usual_trade(TimeShift, Usual, Usual)
  | unusual_trade(TimeShift, Int, Int)
  | advance(TimeShift)
  | cancel(Source, u8)
  | usual_correction(Source, u8, Usual, Usual)
  | unusual_correction(Source, u8, Int, Int)

type Places = Int where 0 <= it <= 18
type Capacity = Int where 1 <= it <= 12

// A small ring's averages are often `incomplete`, which could hide a wrong one. So `spared` gets
// the same calls as `engine`, except for the trades and corrections that are dropped.
type Trial { model: Model, engine: Engine, spared: Engine }

fn Trial.new(capacity: Int, price_scale: Places) -> Trial {
  setup = Setup { capacity, price_scale }
  Trial { model: Model { capacity, price_scale }, engine: Engine(setup), spared: Engine(setup) }
}

// A call that may be refused. A correction has the new price and size.
type Message = add(Trade) | cancel(Trade) | correct(Trade, Int, Int)

fn Message.give_to_model(self, edit model: Model) fails Refusal {
  match self {
    :add(trade) => model.add(trade)
    :cancel(trade) => model.cancel(trade)
    :correct(trade, price, size) => model.correct(trade, price, size)
  }
}

fn Message.give_to(self, edit engine: Engine) fails Refusal {
  match self {
    :add(trade) => engine.add(trade)
    :cancel(trade) => engine.cancel(trade)
    :correct(trade, price, size) => engine.correct(trade, price, size)
  }
}

// Both engines have to accept the message if the model does, or else give the model's refusal.
fn Trial.send(edit self, message: Message) {
  message.give_to_model(edit @model) catch refusal {
    expect message.give_to(edit @engine) fails refusal
    is_dropped = refusal is (:ring_full | :volume_overflow)
    if not is_dropped { expect message.give_to(edit @spared) fails refusal }
    return
  }

  expect message.give_to(edit @engine) succeeds
  expect message.give_to(edit @spared) succeeds
}

fn Trial.advance(edit self, now: Int) {
  @model.now = max(@model.now, now)
  @engine.advance(now)
  @spared.advance(now)
}

// The model starts over, as it would for a new engine.
fn Trial.reset(edit self) {
  @model = Model { capacity: @model.capacity, price_scale: @model.price_scale }
  @engine.reset()
  @spared.reset()
}

fn Trial.check(self, window: Window, scale: Int, tick: Int) {
  expect_same_answers(@engine, @model, window, scale, tick)
  if @model.dropped.is_empty() { return }
  expect_same_answers(@spared, Model { ..@model, dropped: [] }, window, scale, tick)
}

fn expect_same_answers(engine: Engine, model: Model, window: Window, scale: Int, tick: Int) {
  expect engine.sums(window) == model.sums(window)
  expect engine.price_range(window) == model.price_range(window)

  (by_volume, by_time) = (model.by_volume(window), model.by_time(window))
  expect answer(() => engine.vwap(window, scale))
    == answer(() => model.average(window, by_volume, scale, tick: 1))
  expect answer(() => engine.twap(window, scale))
    == answer(() => model.average(window, by_time, scale, tick: 1))
  expect answer(() => engine.vwap_on_tick(window, tick))
    == answer(() => model.average(window, by_volume, model.price_scale, tick))
  expect answer(() => engine.twap_on_tick(window, tick))
    == answer(() => model.average(window, by_time, model.price_scale, tick))
}

// Each call is checked at the scales around the prices' own and on some small ticks, and also at
// `scale` and on `tick`.
fn Trial.follow(edit self, start: Int, calls: [Call], scale: Places, tick: Int) {
  price_scale = @model.price_scale
  roundings = [(price_scale - 1, 2), (price_scale, 1), (price_scale + 1, 5), (scale, tick)]
  var time = start
  for call in calls {
    if call is (:usual_trade(shift, _, _) | :unusual_trade(shift, _, _) | :advance(shift)) {
      time = time.saturating_add(shift.nanoseconds)
    }

    match call {
      :usual_trade(_, price, size) => @send(:add(Trade { time, price, size }))
      :unusual_trade(_, price, size) => @send(:add(Trade { time, price, size }))
      :advance(_) => @advance(time)
      :cancel(source, back) => @send(:cancel(@model.pick(source, back)))
      :usual_correction(source, back, price, size) =>
        @send(:correct(@model.pick(source, back), price, size))
      :unusual_correction(source, back, price, size) =>
        @send(:correct(@model.pick(source, back), price, size))
    }

    for window in Window.all {
      for (asked_scale, asked_tick) in roundings { @check(window, asked_scale, asked_tick) }
    }
  }
}

type Case {
  capacity: Capacity,
  price_scale: Places,
  scale: Places,
  tick: Int,
  start: Int,
  calls: List<Call>,
}

test "the engine agrees with the model, before a reset and after" (case: Case, later: List<Call>) {
  var trial = Trial(case.capacity, case.price_scale)
  trial.follow(case.start, case.calls, case.scale, case.tick)
  trial.reset()
  for window in Window.all { trial.check(window, case.scale, case.tick) }
  trial.follow(case.start, later, case.scale, case.tick)
}

// A stretch of trading in one manner. The engine may store and evict trades differently by how far
// apart they are, how far the price moves and how large they are, so each has many magnitudes.
data Manner { gap_bits: Int, move_bits: Int, size_bits: Int, odds_of_a_surprise: Int }

fn any_manner() -> Manner {
  Manner {
    gap_bits: sim.one_of([0, 20, 26, 28, 30, 31, 33, 34, 36]),
    move_bits: sim.one_of([0, 2, 7, 7, 11, 12, 13, 40]),
    size_bits: sim.one_of([0, 5, 12, 12, 15, 16, 17, 24, 56]),
    odds_of_a_surprise: sim.one_of([5, 50, 1000]),
  }
}

// This favors the numbers beside 2^bits.
fn any_up_to(bits: Int) -> Int {
  if Sim.below(8) == 0 { (1 << bits) - 1 + Sim.below(3) } else { Sim.below(1 << bits) }
}

fn any_sign() -> Int { sim.one_of([-1, 1]) }

fn any_tick() -> Int { any_up_to(sim.one_of([2, 5, 8, 13, 40, 62])) }

const capacities = [1, 9, 20, 56, 57, 120, 130, 200, 333]

const first_times = [
  Int.min_value(),
  -100 * second,
  1_799_332_200 * second,
  Int.max_value() - 900 * second,
]

const first_prices = [
  0,
  100_0000,
  -37_6300,
  59_990_000,
  60_000_000,
  1 << 25,
  -(1 << 25),
  1 << 26,
  1 << 43,
  Int.max_value(),
]

// This favors the newest trade, and those at each window's edge.
fn Model.any_trade(self) -> Trade {
  count = @inside(sim.one_of(Window.all)).size
  back = sim.one_of([0, max(count - 1, 0), count, Sim.below(count + 1)])
  @pick(if Sim.below(4) == 0 { sim.one_of(Source.all) } else { :standing }, back)
}

fn Trial.revise_at_random(edit self) {
  trade = @model.any_trade()
  if Sim.below(2) == 0 { return @send(:cancel(trade)) }
  manner = any_manner()
  price = trade.price.saturating_add(any_sign() * any_up_to(manner.move_bits))

  // Some sizes just fill the five minutes' volume, or pass it by one.
  room = (Int.max_value() - @model.sums(:five_minutes).volume).saturating_add(trade.size)
  size = if Sim.below(20) == 0 {
    room.saturating_add(Sim.below(2))
  } else {
    any_up_to(manner.size_bits)
  }

  @send(:correct(trade, price, size))
}

// About one step in `odds_of_a_revision` also cancels or corrects a trade.
fn Trial.trade_at_random(edit self, steps: Int, odds_of_a_revision: Int? = none) {
  var time = sim.one_of(first_times), price = sim.one_of(first_prices), usual = any_manner()
  for _ in 0..steps {
    if Sim.below(100) == 0 { usual = any_manner() }
    manner = if Sim.below(usual.odds_of_a_surprise) == 0 { any_manner() } else { usual }
    time = time.saturating_add(any_up_to(manner.gap_bits))
    if Sim.below(20) == 0 {
      @advance(time.saturating_add(any_up_to(sim.one_of([0, 0, 0, 30, 36, 38]))))
    } else {
      price = price.saturating_add(any_sign() * any_up_to(manner.move_bits))
      size = any_up_to(manner.size_bits) + 1
      @send(:add(Trade { time, price, size }))
    }

    if odds_of_a_revision is some(odds) {
      while Sim.below(odds) == 0 { @revise_at_random() }
    }

    for window in Window.all {
      expect @engine.sums(window) == @model.sums(window)
      expect @engine.price_range(window) == @model.price_range(window)
      if Sim.below(40) == 0 {
        @check(window, @model.price_scale + Sim.below(7) - 3, any_tick())
      }
    }
  }
}

test "the engine agrees with the model over hundreds of trades" (price_scale: Places) {
  set_time_limit(120s)
  var trial = Trial(sim.one_of(capacities), price_scale)
  trial.trade_at_random(500)
}

test "the engine agrees with the model through cancels and corrections" (price_scale: Places) {
  set_time_limit(120s)
  var trial = Trial(sim.one_of(capacities), price_scale)
  trial.trade_at_random(500, odds_of_a_revision: sim.one_of([2, 5, 50]))
}

// A reset leaves the old trades in the slots, at other times and prices than the new ones.
test "the engine agrees with the model after a reset anywhere in its ring" (price_scale: Places) {
  set_time_limit(120s)
  var trial = Trial(sim.one_of(capacities), price_scale)
  for _ in 0..3 {
    trial.trade_at_random(Sim.below(300))
    trial.reset()
  }
}
