// Strips, whose widths are constant or taper.
import ../helpers { expect_all, outcome, route }

test "a strip has an area, and a taper follows real distance" {
  taper = "10+00 to 19+00 width 0 ft to 12 ft"  // 600 ft long, with the break a third of the way.
  expect_all(route, [
    ("10+00 to 20+00 width 10 ft + 2 ft as ft2", "8,400.00 ft2"),
    ("{taper} as ft2", "3,600.00 ft2"),
    ("{taper} within 10+00 to 12+00 as ft2", "400.00 ft2"),
    ("{taper} except 10+00 to 15+00 as ft2", "3,200.00 ft2"),
    ("(({taper}) + (10+00 to 11+00 width 4 ft)) within 10+00 to 12+00 as ft2", "800.00 ft2"),
    ("({taper}) - 100 yd2", "300.00 yd2"),
    ("area({taper}) / length(10+00 to 19+00)", "6.00 ft"),
    ("({taper}) * 2 in * 145 lb/ft3", "43.50 ton"),
    ("10+00 to 20+00 except 11+00 to 16+00 width 9 ft", "500.00 yd2"),
    ("12+00 to 15+00 width 0 ft to 12 ft", "0.00 yd2"),
    ("(10+00 to 19+00 except 10+00 to 15+00) width 0 ft to 12 ft as ft2", "2,400.00 ft2"),
  ])
  expect outcome("{route}\nlet width = 9 ft\nprint \"\" 10+00 to 11+00 width width") == "100.00 yd2"
}

test "widths that make no sense are refused" {
  expect_all(route, [
    ("10+00 to 11+00 width -1 ft", "4: a width can't be negative"),
    ("10+00 to 11+00 width 1 ft to -1 ft", "4: a width can't be negative"),
    ("10+00 to 11+00 width 0 to 12 ft", "4: expected a length, but this is a plain number"),
    ("10+00 width 12 ft", "4: expected a range, but this is a station"),
    ("0 ft to 12 ft", "4: these widths need a range, as in `1+00 to 2+00 width 0 ft to 12 ft`"),
    (
      "10+00 to 20+00 except 11+00 to 16+00 width 0 ft to 9 ft",
      "4: a taper needs an unbroken range. Taper the whole of it, and then use `except`",
    ),
    (
      "40+00 to 50+00 except 44+00 to 46+00 width 0 ft to 12 ft",
      "4: a taper needs an unbroken range. Taper the whole of it, and then use `except`",
    ),
  ])
}
