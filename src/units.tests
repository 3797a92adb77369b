import ./quantity { QuantityError }

fn count_of(small: Str, large: Str) -> Ratio { compound(large).measured_in(compound(small)) }

test "units agree with their published definitions" {
  for (large, count, small) in [
    ("in", "25.4", "mm"),
    ("ft", "12", "in"),
    ("yd", "3", "ft"),
    ("mi", "5280", "ft"),
    ("m", "100", "cm"),
    ("km", "1000", "m"),
    ("yd2", "9", "ft2"),
    ("yd3", "27", "ft3"),
    ("m3", "1000", "L"),
    ("gal", "231", "in3"),
    ("usgal", "231", "in3"),
    ("lb", "0.45359237", "kg"),
    ("ton", "2000", "lb"),
    ("uston", "2000", "lb"),
    ("t", "1000", "kg"),
    ("tonne", "1000", "kg"),
    ("lb/ft3", "0.75", "lb/yd2/in"),
    ("lb/ft/ft/in", "12", "lb/ft3"),
  ] {
    expect ratio.parse(count) == count_of(small, large)
  }
}

expect named(each("", "2", "ft4", "lb2", "FT")) is none

test "each usual unit has the dimension that it's used for" (system: System) {
  dimension =
    each(quantity.length, quantity.area, quantity.volume, quantity.weight, quantity.density)
  unit = system.usual_unit(dimension) else panic("these all have one")
  expect compound(unit).dimension == dimension
}

test "dimensions are kept apart" {
  expect compound("ft").plus(compound("ft2")) fails QuantityError.mismatch(_, _)
  expect count_of("ton", "yd3") fails QuantityError.mismatch(_, _)
  expect compound("yd2").times(compound("in")).times(compound("t/m3")).dimension == quantity.weight
}

test "a power that doesn't fit is refused" {
  var power = compound("m")
  for _ in 0..30 { power = power.times(power) }
  expect power.times(power) fails :power_too_large
}
