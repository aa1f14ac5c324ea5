type Small = Int where 1 <= it <= 60

test "ratios multiply and compare as fractions do" (a: Small, b: Small, c: Small, d: Small) {
  expect Ratio(a, b).mul(Ratio(c, d)) == Ratio(a * c, b * d)
  expect Ratio(a, b).exceeds(Ratio(c, d)) == (a * d > c * b)
}

test "a count times a ratio is rounded up" (count: u8, a: Small, b: Small) {
  expect Ratio(a, b).times_rounded_up(nat(count)) == nat((Int(count) * a).ceil_div(b))
}

test "division rounds up" (dividend: u8, divisor: Small) {
  expect ceil_div(nat(dividend), nat(divisor)) == nat(Int(dividend).ceil_div(divisor))
}
