// A trade, the rule for which windows it's inside, and a range of prices.

// `time` is in nanoseconds since any moment that the caller chooses. `price` and `size` count units
// of their last decimal place, so at a scale of 4 a price of 101.25 is 1012500.
pub data Trade { time: Int, price: Int, size: Int }

// A window holds the trades that are less than its span old. Spans are in nanoseconds.
pub table Window | span: Int {
  one_minute     | 60_000_000_000
  five_minutes   | 300_000_000_000
}

// The latest time that has left the window at `now`, or none if that would be before any Int.
pub inline fn Window.cutoff(self, now: Int) -> Int? { now.checked_sub(@span) }

pub inline fn Window.covers(self, time: Int, now: Int) -> Bool {
  cutoff = @cutoff(now) else return true
  time > cutoff
}

pub data PriceRange { lowest: Int, highest: Int }

// Joining this to a range leaves that as it was.
pub const no_prices = PriceRange { lowest: Int.max_value(), highest: Int.min_value() }

pub fn PriceRange.of(price: Int) -> PriceRange { PriceRange { lowest: price, highest: price } }

pub fn PriceRange.with_price(self, price: Int) -> PriceRange { @join(PriceRange.of(price)) }

pub fn PriceRange.join(self, other: PriceRange) -> PriceRange {
  PriceRange { lowest: min(@lowest, other.lowest), highest: max(@highest, other.highest) }
}

pub fn PriceRange.has(self, price: i128) -> Bool { @lowest <= price <= @highest }
