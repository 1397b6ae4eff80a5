fn over(numerator: i128, denominator: i128) -> Fraction { Fraction { numerator, denominator } }

test "a third and a sixth make a half, which goes away from zero" {
  sign = each(1, -1)
  expect round_sum(over(sign, 3), over(sign, 6)) == sign
  expect round_sum(over(2 * sign, 3), over(-sign, 6)) == sign
}

test "a sum that misses a half by under 1e-50 rounds the right way" {
  sign = each(1, -1)
  huge = i128(10_000_000_000_000) * 1_000_000_000_000
  over_half = over(sign * (huge + 1), 2 * huge)
  expect round_sum(over_half, over(-sign, 2 * huge - 1)) == 0
  expect round_sum(over_half, over(-sign, 2 * huge + 1)) == sign
}
