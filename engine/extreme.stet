// The lowest or the highest price of a sliding window, kept in a monotonic queue.

import ./ring { Ring }
import ./trade { Trade, is_expired }

pub type Side = lowest | highest

// A trade that beats every later one, so it's the extreme once those before it have aged out.
data Candidate { time: Int, price: Int }

// The candidates are oldest first, so each beats the next.
pub type Extreme { side: Side, candidates: Ring<Candidate> }

pub fn Extreme.new(side: Side, capacity: Int) -> Extreme {
  require capacity >= 1

  Extreme { side, candidates: Ring.new(capacity, Candidate { time: -1, price: -1 }) }
}

pub fn Extreme.add(edit self, trade: Trade) {
  var kept = @candidates.size
  while kept > 0 and not @side.beats(@candidates.at(kept - 1).price, trade.price) { kept -= 1 }
  @candidates.drop_newest(@candidates.size - kept)
  @candidates.push(Candidate { time: trade.time, price: trade.price })
}

// Forgets the trades that are at least `span` old.
pub fn Extreme.evict(edit self, span: Int, now: Int) {
  while @candidates.size > 0 and is_expired(@candidates.at(0).time, span, now) {
    @candidates.drop_oldest(1)
  }
}

// The extreme price of the trades that are less than `span` old, or none if there aren't any. One
// queue serves windows of any span, up to the one that it's evicted by.
pub fn Extreme.price(self, span: Int, now: Int) -> Int? {
  var low: Size = 0, high = @candidates.size
  while low < high {
    middle = (low + high) / 2
    if is_expired(@candidates.at(middle).time, span, now) {
      low = middle + 1
    } else {
      high = middle
    }
  }

  if low < @candidates.size { @candidates.at(low).price } else { none }
}

fn Side.beats(self, price: Int, other: Int) -> Bool {
  match self {
    :lowest => price < other
    :highest => price > other
  }
}
