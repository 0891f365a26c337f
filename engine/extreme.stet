// The lowest or the highest price of both windows, kept in one monotonic queue.

import ./ring { Ring }
import ./trade { Trade, Window }

pub type Side = lowest | highest

// A trade that beats every later one, so it's the extreme once those before it have aged out.
data Candidate { time: Int, price: Int }

// The candidates are oldest first, so each beats the next. They're all in the long window, and the
// short window has those from `short_start` on.
pub type Extreme { side: Side, candidates: Ring<Candidate>, short_start: Size = 0 }

pub fn Extreme.new(side: Side, capacity: Int) -> Extreme {
  require capacity >= 1

  Extreme { side, candidates: Ring.new(capacity, Candidate { time: -1, price: -1 }) }
}

// The trade has to be in the long window.
pub inline fn Extreme.add(edit self, trade: Trade, now: Int) {
  var kept = @candidates.size
  while kept > 0 and not @side.beats(@candidates.at(kept - 1).price, trade.price) { kept -= 1 }
  @candidates.drop_newest(@candidates.size - kept)
  @candidates.push(Candidate { time: trade.time, price: trade.price })
  @short_start = if Window.one_minute.covers(trade.time, now) {
    min(@short_start, kept)
  } else {
    kept + 1
  }
}

pub inline fn Extreme.evict(edit self, now: Int) {
  short_start = @first_inside(:one_minute, @short_start, now)
  long_start = @first_inside(:five_minutes, 0, now)
  @candidates.drop_oldest(long_start)
  @short_start = short_start - long_start
}

// Returns none if the window is empty.
pub fn Extreme.price(self, window: Window) -> Int? {
  start = match window {
    :one_minute => @short_start
    :five_minutes => 0
  }

  if start < @candidates.size { @candidates.at(start).price } else { none }
}

inline fn Extreme.first_inside(self, window: Window, from: Size, now: Int) -> Size {
  var at = from
  while at < @candidates.size and not window.covers(@candidates.at(at).time, now) { at += 1 }
  at
}

fn Side.beats(self, price: Int, other: Int) -> Bool {
  match self {
    :lowest => price < other
    :highest => price > other
  }
}
