// The lowest or the highest price of both windows, kept in one monotonic queue.

import ./recount { inside, is_in_order, is_inside }
import ./ring { Ring }
import ./trade { Trade, Window }

pub type Side = lowest | highest

// A trade that beats every later one, so it's the extreme once those before it have aged out.
data Candidate { time: Int, price: Int }

// The candidates are oldest first, so each beats the next. They're all in the long window, and the
// short window has those from `short_start` on.
pub type Extreme {
  pub readonly side: Side,
  candidates: Ring<Candidate>,
  short_start: Size = 0,
  pub readonly trades: ProofOnly<List<Trade>> = proof_only([]),
  pub readonly now: ProofOnly<Int> = proof_only(Int.min_value()),
}
  claim are_ranked(@side, @candidates.items())
  claim come_from(@candidates.items(), @trades)
  claim stand_for(@side, @candidates.items(), @trades)
  claim @short_start <= @candidates.size
  claim every at, candidate in @candidates.items() {
    is_inside(candidate.time, :one_minute, @now) == (at >= @short_start)
  }
  claim every method { @side == old @side and @capacity() == (old self).capacity() }

pub spec fn Extreme.capacity(self) -> Int { @candidates.capacity() }

pub spec fn is_better(side: Side, price: Int, other: Int) -> Bool {
  if side == :lowest { price < other } else { price > other }
}

spec fn are_ranked(side: Side, candidates: [Candidate]) -> Bool {
  every j in 0..candidates.size {
    every i in 0..j {
      candidates[i].time <= candidates[j].time
        and is_better(side, candidates[i].price, candidates[j].price)
    }
  }
}

spec fn come_from(candidates: [Candidate], trades: [Trade]) -> Bool {
  every candidate in candidates {
    any trade in trades {
      trade.time == candidate.time and trade.price == candidate.price
    }
  }
}

// Each trade has a candidate that's as good, and that stays in a window as long.
spec fn stand_for(side: Side, candidates: [Candidate], trades: [Trade]) -> Bool {
  every trade in trades {
    any candidate in candidates {
      candidate.time >= trade.time and not is_better(side, trade.price, candidate.price)
    }
  }
}

pub fn Extreme.new(side: Side, capacity: Int) -> Extreme {
  require capacity >= 1
  claim result.side == side and result.capacity() == capacity
  claim result.trades == [] and result.now == Int.min_value()

  Extreme { side, candidates: Ring.new(capacity, Candidate { time: -1, price: -1 }) }
}

// The trade has to be in the long window.
pub inline fn Extreme.add(edit self, trade: Trade, now: Int) {
  proved require now == @now, @trades.size < @capacity()
  proved require every earlier in @trades { earlier.time <= trade.time }
  claim @trades == old @trades + [trade] and @now == now

  // No two candidates share a price, so there are no more of them than trades, and a slot is free.
  spec before = @candidates.items()
  proof pigeonhole(before, candidate => candidate.price, @trades.map(earlier => earlier.price))
  var kept = @candidates.size
  while kept > 0 and not @side.beats(@candidates.at(kept - 1).price, trade.price) {
    invariant kept <= before.size
    invariant every i in kept..before.size { not is_better(@side, before[i].price, trade.price) }

    kept -= 1
  }

  @candidates.drop_newest(@candidates.size - kept)
  @candidates.push(Candidate { time: trade.time, price: trade.price })
  @short_start = if Window.one_minute.covers(trade.time, now) {
    min(@short_start, kept)
  } else {
    kept + 1
  }

  @trades = proof_only(@trades + [trade])
}

pub inline fn Extreme.evict(edit self, now: Int) {
  proved require now >= @now
  claim @trades == inside(old @trades, :five_minutes, now) and @now == now

  short_start = @first_inside(:one_minute, @short_start, now)
  long_start = @first_inside(:five_minutes, 0, now)
  @candidates.drop_oldest(long_start)
  @short_start = short_start - long_start
  @trades = proof_only(inside(@trades, :five_minutes, now))
  @now = proof_only(now)
}

// Returns none if the window is empty.
pub fn Extreme.price(self, window: Window) -> Int? {
  proved require every trade in @trades { is_inside(trade.time, :five_minutes, @now) }
  spec recent = inside(@trades, window, @now)
  claim (result is none) == (recent.size == 0)
  claim if result is some(price) {
    (any trade in recent { trade.price == price })
      and every trade in recent { not is_better(@side, trade.price, price) }
  }

  start = match window {
    :one_minute => @short_start
    :five_minutes => 0
  }

  if start < @candidates.size { @candidates.at(start).price } else { none }
}

inline fn Extreme.first_inside(self, window: Window, from: Size, now: Int) -> Size {
  proved require from <= @candidates.size
  proved require every i in 0..from { not is_inside(@candidates.items()[i].time, window, now) }
  claim result <= @candidates.size
  claim every i, candidate in @candidates.items() {
    is_inside(candidate.time, window, now) == (i >= result)
  }

  var at = from
  while at < @candidates.size and not window.covers(@candidates.at(at).time, now) { at += 1 }
  at
}

fn Side.beats(self, price: Int, other: Int) -> Bool {
  match self {
    :lowest => price < other
    :highest => price > other
  }
}
