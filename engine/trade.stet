// A trade, and the rule for when it leaves a window.

// `time` is in nanoseconds since any moment that the caller chooses. `price` and `size` count units
// of their last decimal place, so at a scale of 4 a price of 101.25 is 1012500.
pub data Trade { time: Int, price: Int, size: Int }

// A trade leaves a window at the moment that it's `span` old. Only an i128 holds every age.
pub fn is_expired(time: Int, span: Int, now: Int) -> Bool { i128(now) - time >= span }
