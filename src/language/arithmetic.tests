// Arithmetic on quantities, and rounding.
import ../helpers { expect_all, outcome, printed, route }

test "quantities are exact, and print in the road's units unless asked" {
  expect_all(route, [
    ("1 m", "3.28 ft"),
    ("100 ft * 12 ft", "133.33 yd2"),
    ("100 ft * 12 ft * 2 in", "7.41 yd3"),
    ("100 ft * 12 ft * 2 in * 145 lb/ft3", "14.50 ton"),
    ("900 ft2 * 2 in * 110 lb/yd2/in as lb places 0", "22,000 lb"),
    ("900 ft2 * 0.05 gal/yd2 as gal", "5.00 gal"),
    ("10 ton * (1 + 5%)", "10.50 ton"),
    ("-1 / 8", "-0.13"),
    ("1 ft / 1 yd as %", "33.33 %"),
    ("round_up(1 ton / 3 * 3, 1 ton)", "1.00 ton"),
    ("round_up(20.001 ton, 5 ton)", "25.00 ton"),
    ("round_up(-7 ton, 5 ton)", "-5.00 ton"),
    ("round_up(1 tonne, 1 ton)", "2.00 ton"),
  ])
  expect outcome("road 0+000 to 1+000 in m\nprint 100 m2 * 50 mm * 2.4 t/m3")
    == "100 m2 * 50 mm * 2.4 t/m3 12.00 t"
}

test "nothing is rounded on the way to a printed number" {
  expect outcome("{route}\nlet third = 1 ft / 3\nprint \"\" third * 3000000000000000 places 12")
    == "1,000,000,000,000,000.000000000000 ft"
  expect printed(route, "(10+00 to 10+00.000001 width 1 mm / 7) * 7000000000 as m2 places 12")
    == "0.304800000000 m2"
}

test "values of the wrong kind are refused" {
  expect_all(route, [
    ("1 ft + 1 ft2", "4: a length and an area can't be added or subtracted"),
    ("1 ft / (1 - 1)", "4: this divides by zero"),
    ("10+00 + 50", "4: expected a length, but this is a plain number"),
    ("10+00 + 11+00", "4: expected a length, but this is a station"),
    ("2 * 10+00", "4: expected a quantity, but this is a station"),
    ("1 yd3 as ton", "4: ton measures a weight, but the value is a volume"),
    (
      "1 yd2 * 145 lb/ft3",
      "4: this is a weight per length. If that's intended, give its unit with `as`",
    ),
    (
      "1 / (2 kg)",
      "4: this is a quantity of weight^-1. If that's intended, give its unit with `as`",
    ),
    ("10+00 as m", "4: a station is printed exactly, with no `as` or `places`"),
    ("round_up(1 ton, 1)", "4: expected a weight, but this is a plain number"),
    ("round_up(1 ton, 0 ton)", "4: a step has to be more than zero"),
    ("round_up(1 ton, -1 ton)", "4: a step has to be more than zero"),
    ("10+00 places 0", "4: a station is printed exactly, with no `as` or `places`"),
    ("area(10+00 to 11+00)", "4: expected a strip, but this is a range"),
    ("length(10+00 to 11+00 width 1 ft)", "4: expected a range, but this is a strip"),
    ("2 * (0 ft to 1 ft)", "4: expected a quantity, but this is a pair of widths"),
    ("5 yd2 within 10+00 to 11+00", "4: expected a range or a strip, but this is an area"),
    ("5 yd2 except 10+00 to 11+00", "4: expected a range or a strip, but this is an area"),
    ("1 lb/yd2 + 1 lb/ft3", "4: a weight per area and a density can't be added or subtracted"),
    ("1 ft - 1", "4: a length and a plain number can't be added or subtracted"),
  ])
  expect outcome("road 0+000 to 1+000 in m\nprint 2.4 ton/m3")
    == "2: on a metric road, write `t` for 1,000 kg or `uston` for 2,000 lb"
}
