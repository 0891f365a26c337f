// A claim that compares several calls, on a function that makes them. No host calls this.

part of vwap

// On a tick of 1, each call gives the average that's given at the prices' own scale, or the same
// reason for having none.
pub fn tick_of_one_is_the_prices_scale(engine: Engine, window: Window) -> Bool {
  claim result

  scale = engine.price_scale
  outcome(() => engine.vwap_on_tick(window, 1)) == outcome(() => engine.vwap(window, scale))
    and outcome(() => engine.twap_on_tick(window, 1)) == outcome(() => engine.twap(window, scale))
}

inline fn outcome(average: fn() -> Int fails NoAverage) -> Outcome {
  :average(average() catch reason { return :withheld(reason) })
}
