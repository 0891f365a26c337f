// Turns an exact quotient into a fixed-point decimal, or into a whole number of ticks.

import u128

// A number of decimal places. 10^18 is the largest power of ten that fits in an Int.
pub type Scale = Int where 0 <= it <= 18

const powers_of_ten: List<Int> = List.filled_by(19, exponent => 10.pow(exponent))

// `rounded` is the whole number nearest to `numerator / denominator`, or the even one in a tie.
pub spec fn is_half_even(rounded: Int, numerator: Int, denominator: Int) -> Bool {
  twice_the_error = 2 * (rounded * denominator - numerator)
  if rounded % 2 == 0 {
    -denominator <= twice_the_error <= denominator
  } else {
    -denominator < twice_the_error < denominator
  }
}

// `rounded` is the multiple of `tick` that's nearest to `numerator / denominator`, or the even
// number of ticks in a tie.
pub spec fn is_nearest_tick(rounded: Int, numerator: Int, denominator: Int, tick: Int) -> Bool {
  tick >= 1 and rounded % tick == 0 and is_half_even(rounded / tick, numerator, denominator * tick)
}

// Takes `total / weight` from the scale `from` to the scale `to`, and rounds it once, half to even.
// Returns none if the answer doesn't fit in an Int.
pub inline fn quotient(total: i128, weight: Int, from: Scale, to: Scale) -> Int? {
  require total > i128.min_value(), weight >= 1
  claim every rounded: Int {
    (result == rounded) == is_half_even(rounded, total * pow10(to), weight * pow10(from))
  }

  claim if to == from and Int.min_value() * weight <= total <= Int.max_value() * weight {
    result is not none
  }

  if to >= from {
    proof pow10_of_sum(to - from, from)
    divide(total, power_of_ten(to - from), weight)
  } else {
    proof pow10_of_sum(from - to, to)
    prove every rounded: Int {
      is_half_even(rounded, total, weight * pow10(from - to))
        == is_half_even(rounded, total * pow10(to), weight * pow10(from))
    }

    divide(total, 1, i128(weight) * power_of_ten(from - to))
  }
}

// Gives `quotient`'s answer in one machine division. Returns none if the scale gets coarser, the
// weight is zero or the answer is past 2^62.
pub inline fn quick_quotient(total: u64, weight: u64, from: Scale, to: Scale) -> Int? {
  claim if result is some(rounded) {
    to >= from and weight >= 1 and is_half_even(rounded, total * pow10(to), weight * pow10(from))
  }

  if to < from { return none }
  dividend = u128.mul_wide(total, u64(power_of_ten(to - from)))
  if dividend.high >= weight { return none }
  (whole, rest) = dividend.high.div_wide(dividend.low, weight)
  if whole >= 1 << 62 { return none }
  Int(whole + u64(rest + (whole & 1) > weight - rest))
}

// Rounds `total / weight` once, to a multiple of `tick`. Returns none if that's beyond an Int.
pub inline fn quotient_on_tick(total: i128, weight: Int, tick: Int) -> Int? {
  require total > i128.min_value(), weight >= 1, tick >= 1
  claim every rounded: Int {
    (result == rounded) == is_nearest_tick(rounded, total, weight, tick)
  }

  ticks = try divide(total, 1, i128(weight) * tick)
  ticks.checked_mul(tick)
}

// The same number, written with more decimal places.
pub fn rescale(number: Int, from: Scale, to: Scale) -> i128 {
  require from <= to
  claim result == number * pow10(to - from)

  i128(number) * power_of_ten(to - from)
}

fn power_of_ten(exponent: Scale) -> Int {
  claim result == pow10(exponent) and 1 <= result <= 1_000_000_000_000_000_000

  powers_of_ten[exponent]
}

// Rounds `total * factor / divisor`. Half to even treats both signs alike, so this divides the
// magnitude, which is quicker than a signed division once it's past 64 bits.
inline fn divide(total: i128, factor: Int, divisor: i128) -> Int? {
  require total > i128.min_value(), factor >= 1, 1 <= divisor < 1 << 126

  // So a dividend that passes 128 bits means an answer that passes 64.
  require factor == 1 or divisor <= Int.max_value()
  claim every rounded: Int {
    (result == rounded) == is_half_even(rounded, total * factor, divisor)
  }

  claim if Int.min_value() * divisor <= total * factor <= Int.max_value() * divisor {
    result is not none
  }

  magnitude = u128.wrap(total.abs())
  dividend = if factor == 1 { magnitude } else { try magnitude.checked_mul(u128.wrap(factor)) }
  (whole, rest) = try divide_wide(dividend, divisor)

  // The low bit breaks a tie, upward only from an odd number.
  rounds_up = 2 * rest + (whole & 1) > divisor
  rounded = i128(whole) + Int(rounds_up)
  answer = if total < 0 { -rounded } else { rounded }
  prove is_half_even(answer, total * factor, divisor)
  Int.of(answer)
}

// Returns the quotient and the remainder, or none if the quotient passes 64 bits.
inline fn divide_wide(dividend: u128.U128, divisor: i128) -> (u64, i128)? {
  require divisor >= 1
  spec exact = dividend.high * (1 << 64) + dividend.low
  claim (result is none) == (exact >= divisor * (1 << 64))
  claim if result is some((whole, rest)) { whole * divisor + rest == exact and 0 <= rest < divisor }

  if u64.of(divisor) is some(narrow) {
    if dividend.high >= narrow { return none }
    (whole, rest) = dividend.high.div_wide(dividend.low, narrow)
    return (whole, i128(rest))
  }

  (whole, rest) = dividend.divmod(u128.wrap(divisor)) else never
  (whole.low, rest.wrap_to_i128())
}

// Rounding can't pass a number that the scale can express.
pub proof fn finer_scale_keeps_bounds(
  total: Int,
  weight: Int,
  low: Int,
  high: Int,
  from: Int,
  to: Int,
) {
  require weight >= 1, low * weight <= total <= high * weight, 0 <= from <= to
  claim every rounded: Int {
    if is_half_even(rounded, total * pow10(to), weight * pow10(from)) {
      low * pow10(to) <= rounded * pow10(from) <= high * pow10(to)
    }
  } by {
    pow10_of_sum(to - from, from)
    rounding_keeps_bounds(
      rounded,
      total * pow10(to - from),
      weight,
      low * pow10(to - from),
      high * pow10(to - from),
    )
  }
}

proof fn rounding_keeps_bounds(
  rounded: Int,
  numerator: Int,
  denominator: Int,
  low: Int,
  high: Int,
) {
  require denominator >= 1, low * denominator <= numerator <= high * denominator
  claim if is_half_even(rounded, numerator, denominator) { low <= rounded <= high }
}

pub proof fn rounding_is_unique(rounded: Int, numerator: Int, denominator: Int) {
  require is_half_even(rounded, numerator, denominator), denominator >= 1
  claim every other: Int {
    is_half_even(other, numerator, denominator) == (other == rounded)
  }
}
