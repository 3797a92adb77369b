expect parse("2.50") == fraction(5, 2)
expect parse(".75") == fraction(3, 4)
expect parse(each("", ".", "1.2.3", "-1", "1e3")) is none

test "thirds and tenths add up exactly" {
  expect fraction(1, 10).plus(fraction(2, 10)) == fraction(3, 10)
  expect whole(1).over(whole(3)).times(whole(3)) == whole(1)
  expect whole(6).over(whole(-4)) == fraction(3, 2).negated()
}

test "a number is printed to the nearest, with ties away from zero" {
  expect fraction(1_005, 1_000).to_fixed(2) == "1.01"
  expect fraction(-1_005, 1_000).to_fixed(2) == "-1.01"
  expect fraction(1_004_999, 1_000_000).to_fixed(2) == "1.00"
  expect fraction(-1, 1_000).to_fixed(2) == "0.00"
  expect fraction(1, 20).to_fixed(3) == "0.050"
  expect fraction(1_999_999, 2).to_fixed(0) == "1,000,000"
}

type Step = Int where 1 <= it <= 1_000

test "rounding up gives the first multiple that's enough" (amount: i32, step: Step) {
  expected = Int(amount).ceil_div(step) * step
  expect fraction(amount, 7).round_up(fraction(step, 7)) == fraction(expected, 7)
}

type Places = Int where 0 <= it <= 12

test "a printed number reads back as the nearest one with that many decimals" (
  top: i32,
  bottom: Step,
  places: Places,
) {
  printed = fraction(top, bottom).to_fixed(places)
  scale = Int(10).pow(places)
  nearest = (2 * i128(Int(top).abs()) * scale + bottom) / (2 * bottom)
  size = parse(printed.trim_prefix("-").replace(",", "")) else panic("it prints a number")
  expect size.times(whole(scale)) == parse("{nearest}")
  expect printed.starts_with("-") == (top < 0 and nearest > 0)
  expect printed.cut('.').1?.size == if places == 0 { none } else { some(places) }
}

test "a number keeps all of its digits" {
  expect parse("1234567890123456789012.000000000000000000005")?.to_fixed(21)
    == "1,234,567,890,123,456,789,012.000000000000000000005"
}
