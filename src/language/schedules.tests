// Schedules, which print a value a length of road at a time.
import ../helpers { expect_all, job, outcome, report_of, route }

test "a schedule counts real distance from the value's first point, over breaks and holes" {
  file = """
    {route}
    let route = 11+00 to 33+00 except 19+00 to 25+00
    let flare = 27+00 to 29+00 after mill width 0 ft to 12 ft
    print "Route" route every 500 ft places 0
    print flare every 50 yd as ft2
    print "Thirds" 40+00 to 41+00 every 100 ft / 3
    """
  expect report_of(file) == [
    "Route        500  ft   11+00 to 19+00",
    "Route        400  ft   25+00 to 29+00 before mill",
    "Route        500  ft   29+00 before mill to 32+00",
    "Route        100  ft   32+00 to 33+00",
    "flare     337.50  ft2  27+00 to 28+50 before mill",
    "flare   1,012.50  ft2  28+50 before mill to 30+00 before mill",
    "flare   1,050.00  ft2  28+00 after mill to 29+00 after mill",
    "Thirds     33.33  ft   40+00 to 40+33.333333",
    "Thirds     33.33  ft   40+33.333333 to 40+66.666667",
    "Thirds     33.33  ft   40+66.666667 to 41+00",
  ]
}

test "a schedule of layers goes by material, and cuts them all at the same places" {
  file = """
    road 0+000 to 2+000 in m
    break river: 0+400 back = 0+500 ahead
    material base: 2.4 t/m3
    material wearing: 2400 kg/m3
    let top = wearing
    let job = (0+000 to 1+200 except 0+600 to 0+650 width 7 m depth 40 mm of top) + (0+300 to 0+580 width 2 m depth 100 mm of base) + (1+150 to 1+300 width 3 m depth 40 mm of wearing)
    print job every 0.5 km
    print "Whole" job as m3
    """
  expect report_of(file) == [
    "job: base        86.40  t   0+300 to 0+580",
    "job: wearing    336.00  t   0+000 to 0+600",
    "job: wearing    302.40  t   0+650 to 1+100",
    "job: wearing    110.40  t   1+100 to 1+300",
    "Whole: base      36.00  m3  0+300 to 0+580",
    "Whole: wearing  312.00  m3  0+000 to 0+600, 0+650 to 1+300",
  ]
}

test "a schedule skips the pieces that its value doesn't cover, and has a zero if that's all" {
  expect_all(job, [
    (
      "lane except 41+00 to 49+50 every 300 ft",
      "133.33 yd2 40+00 to 41+00\n66.67 yd2 49+50 to 50+00",
    ),
    ("lane except 41+00 to 49+00 every 9 mi", "266.67 yd2 40+00 to 41+00, 49+00 to 50+00"),
    ("10+00 to 11+00 width 0 ft * 2 every 100 ft", "0.00 yd2 10+00 to 11+00"),
    ("10+00 to 10+00.000001 every 0.0000001 ft places 6", "0.000001 ft 10+00 to 10+00.000001"),
    ("12+00 to 15+00 every 1 ft", "0.00 ft"),
    ("lane within 10+00 to 11+00 every 1 ft as m2 places 1", "0.0 m2"),
    ("lane depth 1 in of surface of binder every 1 ft", "0.00 ton"),
  ])
}

test "a schedule takes a range, a strip or layers, and a length above zero" {
  wrong_value = "7: a schedule takes a range, a strip or layers, but this is"
  expect_all(job, [
    ("5 ft every 1 ft", "{wrong_value} a length"),
    ("10+00 every 1 ft", "{wrong_value} a station"),
    ("surface every 1 ft", "{wrong_value} a material"),
    ("lane every 0 ft", "7: a schedule's length has to be more than zero"),
    ("12+00 to 15+00 every -1 ft", "7: a schedule's length has to be more than zero"),
    ("lane every 100", "7: expected a length, but this is a plain number"),
    ("lane every 10+00 to 11+00", "7: expected a length, but this is a range"),
    (
      "lane every 1 ft * (1 t / 1 lb)",
      "7: on a road in feet, write `ton` for 2,000 lb or `tonne` for 1,000 kg",
    ),
    (
      "lane every 13+50 - 10+00",
      "7: station 13+50 doesn't exist: it falls in the gap of break creek",
    ),
    ("12+00 to 15+00 every 1 ft as ton", "7: ton measures a weight, but the value is a length"),
    ("lane as ft2 every 100 ft", "7: expected the end of the line, but found `every`"),
  ])
}

test "a schedule's ends are at most 10,000 lengths apart, however little lies between them" {
  ends = "road 0+00 to 200+00 in ft\nlet ends = (0+00 to 0+01) + (100+00 to 100+01)"
  expect outcome("{ends}\nprint ends every 1.0001 ft").lines().size == 2
  expect outcome("{ends}\nprint ends every 2 ft\nprint ends every {each("1", "1.00009999999")} ft")
    == "4: a schedule is at most 10,000 lengths long, and 0+00 to 100+01 is more"
}
