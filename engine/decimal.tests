import big { Integer }

const int_max = Int.max_value()
const int_min = Int.min_value()

test quotient {
  // Ties go to the even neighbor, on both sides of zero.
  5, 2, 0, 0     => some(2)
  7, 2, 0, 0     => some(4)
  -5, 2, 0, 0    => some(-2)
  -7, 2, 0, 0    => some(-4)
  -1, 2, 0, 0    => some(0)
  10025, 1, 2, 1 => some(1002)
  10035, 1, 2, 1 => some(1004)

  // 1.49 would become 2 if it were rounded to 1.5 first.
  149, 10, 1, 0  => some(1)
  2, 3, 0, 18    => some(666_666_666_666_666_667)
  10, 1, 0, 18   => none
}

test "an answer may be the very largest or smallest Int" {
  expect quotient(i128(int_max) * int_max, int_max, 4, 4) == int_max
  expect quotient(i128(int_min) * int_max, int_max, 4, 4) == int_min
  expect quotient(i128(int_min) * int_max, int_max, 18, 0) == -9
  expect quotient(i128(int_max) * int_max, int_max, 0, 18) is none

  // Half a unit beyond each of them, the even neighbor fits on only one side.
  expect quotient(i128(int_max) * 2 + 1, 2, 0, 0) is none
  expect quotient(i128(int_min) * 2 - 1, 2, 0, 0) == int_min
}

type Weight = Int where it >= 1

test "a quotient agrees with big integers" (
  a: Int,
  b: Int,
  weight: Weight,
  from: Scale,
  to: Scale,
) {
  ten = Integer.from_int(10)
  numerator = Integer.from_int(a).mul_int(b).mul(ten.pow(to))
  exact = numerator.div_rounded(ten.pow(from).mul_int(weight), :half_even)
  expect quotient(i128(a) * b, weight, from, to) == exact?.to_int()
}

test quick_quotient {
  5, 2, 0, 0                          => some(2)
  7, 2, 0, 0                          => some(4)
  2, 3, 0, 18                         => some(666_666_666_666_666_667)
  u64.max_value(), u64(int_max), 0, 2 => some(200)

  // These are left to `quotient`.
  10025, 1, 2, 1                      => none
  1, 0, 0, 0                          => none
  1 << 62, 1, 0, 0                    => none
  u64.max_value(), 1, 0, 18           => none
}

test "a quick quotient agrees with the general one" (
  total: u64,
  weight: Weight,
  from: Scale,
  to: Scale,
) {
  exact = quotient(total, weight, from, to)
  is_quick = to >= from and exact is some(answer) and answer < 1 << 62
  quick = quick_quotient(total, u64(weight), from, to)
  expect quick == exact or (quick is none and not is_quick)
}

test quotient_on_tick {
  // Ties go to the even number of ticks, on both sides of zero.
  20025, 2, 25   => some(10000)
  20075, 2, 25   => some(10050)
  -75, 2, 25     => some(-50)
  -25, 2, 25     => some(0)
  15, 1, 10      => some(20)
  25, 1, 10      => some(20)

  // 10005.4 would become 10000 if it were rounded to 10005 first.
  100054, 10, 10 => some(10010)
  int_max, 1, 2  => none
  int_min, 1, 2  => some(int_min)
  int_min, 1, 3  => none
}

test "the largest tick works with the largest weight" {
  half = i128(int_max) * int_max / 2
  expect quotient_on_tick(half, int_max, int_max) == 0
  expect quotient_on_tick(half + 1, int_max, int_max) == int_max
  expect quotient_on_tick(i128(int_min) * int_max, int_max, int_max) == -int_max
}

test "a quotient on a tick agrees with big integers" (
  a: Int,
  b: Int,
  weight: Weight,
  tick: Weight,
) {
  divisor = Integer.from_int(weight).mul_int(tick)
  ticks = Integer.from_int(a).mul_int(b).div_rounded(divisor, :half_even)
  expect quotient_on_tick(i128(a) * b, weight, tick) == ticks?.mul_int(tick).to_int()
}

test rescale {
  1002, 1, 2      => 10020
  -1002, 1, 1     => -1002
  int_max, 0, 18  => 9_223_372_036_854_775_807_000_000_000_000_000_000
  int_min, 17, 18 => -92_233_720_368_547_758_080
}
