expect parse("2.50") == fraction(5, 2)
expect parse(".75") == fraction(3, 4)
expect parse(each("", ".", "1.2.3", "-1", "1e3")) is none

test "thirds and tenths add up exactly" {
  expect fraction(1, 10).plus(fraction(2, 10)) == fraction(3, 10)
  expect whole(1).over(whole(3)).times(whole(3)) == whole(1)
  expect whole(6).over(whole(-4)) == fraction(3, 2).negated()
}

test "a number is printed to the nearest, with ties away from zero" {
  expect fraction(1_005, 1_000).to_fixed(2) == "1.01"
  expect fraction(-1_005, 1_000).to_fixed(2) == "-1.01"
  expect fraction(1_004_999, 1_000_000).to_fixed(2) == "1.00"
  expect fraction(-1, 1_000).to_fixed(2) == "0.00"
  expect fraction(1, 20).to_fixed(3) == "0.050"
  expect fraction(1_999_999, 2).to_fixed(0) == "1,000,000"
}

type Step = Int where 1 <= it <= 1_000

test "rounding up gives the first multiple that's enough" (amount: i32, step: Step) {
  expected = Int(amount).ceil_div(step) * step
  expect fraction(amount, 7).round_up(fraction(step, 7)) == fraction(expected, 7)
}
