// The road's line, and arithmetic on its stations.
import ../helpers { expect_all, outcome, report_of, route }

test "a file has one road, whose breaks apply to the lines above them too" {
  expect outcome("") == "1: the file has to declare its road, as in `road 0+00 to 50+00 in ft`"
  expect outcome("{route}\nroad 0+00 to 1+00 in m")
    == "4: a file has one road, and line 1 declares it"
  expect outcome("print 20+00 - 10+00\n{route}") == "20+00 - 10+00 700.00 ft"
}

test "arithmetic on stations follows real distance" {
  expect_all(route, [
    ("20+00 - 10+00", "700.00 ft"),
    ("10+00 - 20+00", "-700.00 ft"),
    ("29+00 after mill - 29+00 before mill", "200.00 ft"),
    ("11+00 + 150 ft", "15+50"),
    ("1 m + 11+00", "11+03.28084"),
    ("31+00 - 350 ft", "29+50 before mill"),
    ("11+00 + 100 ft", "15+00"),
    ("49+00 + 100 ft", "50+00"),
    ("49+00 + 101 ft", "4: this moves a station off the road"),
    ("10+00 - 1 in", "4: this moves a station off the road"),
    ("10+00 + 99999999999999999999 mi", "4: this moves a station off the road"),
  ])
}

test "a moved station lands on the nearest millionth, and a tie goes the longer way" {
  expect_all(route, [
    ("20+00 + 0.00000049 ft", "20+00"),
    ("20+00 + 0.0000005 ft", "20+00.000001"),
    ("20+00 - 0.0000005 ft", "19+99.999999"),
    ("20+00 + -0.0000005 ft", "19+99.999999"),
    ("50+00 + 0.0000005 ft", "4: this moves a station off the road"),
    ("11+00 - 100 ft", "10+00"),
  ])
  expect outcome("road 0+000 to 1+000 in m\nprint \"\" 0+100 + 1 ft") == "0+100.3048"
}

test "negative stations and amounts are printed in columns, with a station's qualifiers last" {
  file = """
    road -5+00 to 5+00 in ft
    break yard: -1+00 back = -3+00 ahead
    print "Moved" -4+00 + 350 ft
    print "At the break" end(-5+00 to -1+00 before yard)
    print "Distance" 5+00 - -5+00
    print "Tie" 1 ft / 8
    print "Credit" -1 ft / 8
    print round_up(-7 ton, 5 ton) places 0
    """
  expect report_of(file) == [
    "Moved                       -2+50       after yard",
    "At the break                -3+00       after yard",
    "Distance                 1,200.00  ft",
    "Tie                          0.13  ft",
    "Credit                      -0.13  ft",
    "round_up(-7 ton, 5 ton)        -5  ton",
  ]
}
