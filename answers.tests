// An average or the reason for having none, as one value that a test can compare.

import ./vwap { NoAverage }

pub type Answer = average(Int) | withheld(NoAverage)

pub fn answer(average: fn() -> Int fails NoAverage) -> Answer {
  :average(average() catch reason { return :withheld(reason) })
}
