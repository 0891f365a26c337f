// Turns an exact quotient into a fixed-point decimal.

import arrays
import u128

// A number of decimal places. 10^18 is the largest power of ten that fits in an Int.
pub type Scale = Int where 0 <= it <= 18

const powers_of_ten: [Int; 19] = arrays.filled_by(exponent => 10.pow(exponent))

// Takes `total / weight` from the scale `from` to the scale `to`, and rounds it once, half to even.
// Returns none if the answer doesn't fit in an Int.
pub fn quotient(total: i128, weight: Int, from: Scale, to: Scale) -> Int? {
  require total > i128.min_value(), weight >= 1

  if to >= from {
    divide(total, powers_of_ten[to - from], weight)
  } else {
    divide(total, 1, i128(weight) * powers_of_ten[from - to])
  }
}

// Compares two decimals exactly, whatever their scales.
pub fn is_at_most(a: Int, a_scale: Scale, b: Int, b_scale: Scale) -> Bool {
  i128(a) * powers_of_ten[b_scale] <= i128(b) * powers_of_ten[a_scale]
}

// Rounds `total * factor / divisor`. Half to even treats both signs alike, so this divides the
// magnitude, which is quicker than a signed division once it's past 64 bits.
fn divide(total: i128, factor: Int, divisor: i128) -> Int? {
  require total > i128.min_value(), factor >= 1, 1 <= divisor < 1 << 126

  dividend = try u128.wrap(total.abs()).checked_mul(u128.wrap(factor))
  (whole, rest) = dividend.divmod(u128.wrap(divisor)) else never
  if whole.high != 0 { return none }

  // The low bit breaks a tie, upward only from an odd number.
  rounds_up = 2 * rest.wrap_to_i128() + whole.low % 2 > divisor
  magnitude = i128(whole.low) + Int(rounds_up)
  Int.of(if total < 0 { -magnitude } else { magnitude })
}
