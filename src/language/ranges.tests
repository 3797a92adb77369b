// Ranges: their lengths, joining and cutting them, and reading an end onward from its start.
import ../helpers { expect_all, outcome, printed, report_of, route }

test "a range is measured along the road, and shown with its stations" {
  expect_all(route, [
    ("10+00 to 20+00", "700.00 ft 10+00 to 20+00"),
    ("12+00 to 15+00", "0.00 ft"),
    ("10+00 to 15+00", "200.00 ft 10+00 to 12+00"),
    ("29+00 before mill to 28+50 after mill", "150.00 ft 29+00 before mill to 28+50 after mill"),
    ("11+00 to 11+00 + 150 ft as m", "45.72 m 11+00 to 15+50"),
    ("(10+00 to 20+00) * 9 ft", "700.00 yd2"),
    ("length(10+00 to 20+00) - 1 ft", "699.00 ft"),
    ("end(10+00 to 20+00) - 1 ft", "19+99"),
    ("end(10+00 to 12+00)", "15+00"),
    ("start(10+00 to 20+00 except 10+00 to 11+00)", "11+00"),
    ("start(12+00 to 15+00)", "4: this range is empty, so it has no ends"),
    (
      "28+50 after mill to 29+00 before mill",
      "4: this range runs backward: its end comes first along the road",
    ),
  ])
}

test "ranges are joined, cut and limited" {
  expect_all(route, [
    ("(15+00 to 20+00) + (10+00 to 12+00)", "700.00 ft 10+00 to 20+00"),
    ("10+00 to 20+00 except 11+00 to 16+00", "500.00 ft 10+00 to 11+00, 16+00 to 20+00"),
    ("10+00 to 20+00 within 19+00 to 25+00", "100.00 ft 19+00 to 20+00"),
    (
      "(10+00 to 20+00) + (19+00 to 25+00)",
      "4: both ranges include 19+00 to 20+00, which would be counted twice",
    ),
    (
      "(10+00 to 20+00) - (19+00 to 25+00)",
      "4: a range can only be added to a range. Use `except`, length() or parentheses",
    ),
    (
      "(10+00 to 20+00 except 11+00 to 16+00) + 5 ft",
      "4: a range can only be added to a range. Use `except`, length() or parentheses",
    ),
    ("10+00 to 20+00 except 5 ft", "4: expected a range, but this is a length"),
  ])
}

// A line that's added to this is line 4.
const loops = """
  road 0+000 to 3+000 in m
  break east: 1+200 back = 1+000 ahead
  break west: 1+300 back = 1+100 ahead
  """

fn occurs_twice(station: Str) -> Text {
  "4: station {station} occurs twice: write `{station} before mill` or `{station} after mill`"
}

test "a range's end is the place that's come to by driving on from its start" {
  file = """
    {route}
    print "Patch" 28+50 after mill to 29+50
    print "Across" 29+50 before mill to 29+00
    print "Nothing" 29+00 after mill to 29+00
    print "In full" 28+50 after mill to 29+50 after mill
    """
  expect report_of(file) == [
    "Patch    100.00  ft  28+50 after mill to 29+50 after mill",
    "Across   150.00  ft  29+50 before mill to 29+00 after mill",
    "Nothing    0.00  ft",
    "In full  100.00  ft  28+50 after mill to 29+50 after mill",
  ]
}

test "the shorter form works under a width or a depth, after a cut and in a schedule" {
  file = """
    {route}
    material surface: 145 lb/ft3
    let flare = 29+50 before mill to 29+00 width 0 ft to 12 ft
    let lane = 27+00 to 31+00 width 12 ft depth 2 in of surface
    print "Flare" flare as ft2
    print "Flare's end" flare within 28+50 after mill to 29+00 as ft2
    print "Lane" lane except 28+50 after mill to 29+50
    print "Pulls" 29+50 before mill to 29+25 every 100 ft
    """
  expect report_of(file) == [
    "Flare          900.00  ft2",
    "Flare's end    500.00  ft2",
    "Lane: surface   72.50  ton  27+00 to 28+50 after mill, 29+50 after mill to 31+00",
    "Pulls          100.00  ft   29+50 before mill to 28+50 after mill",
    "Pulls           75.00  ft   28+50 after mill to 29+25 after mill",
  ]
}

test "the start may be a name, a moved station or a function's result" {
  file = """
    {route}
    let joint = 28+25 after mill
    let first = 20+00 to 29+75 before mill
    print "Named" joint to 29+00
    print "Moved" 27+00 + 350 ft to 29+00
    print "Next" end(first) to 28+40
    print "Length" length(joint to 29+99.5)
    """
  expect report_of(file) == [
    "Named    75.00  ft  28+25 after mill to 29+00 after mill",
    "Moved    50.00  ft  28+50 after mill to 29+00 after mill",
    "Next     65.00  ft  29+75 before mill to 28+40 after mill",
    "Length  174.50  ft",
  ]
}

test "only the places that the end's qualifiers allow count" {
  file = """
    {loops}
    print "Last" 1+250 before west to 1+150
    print "Middle" 1+050 after east to 1+150 before west
    print "Over" 1+180 before east to 1+020
    """
  expect report_of(file) == [
    "Last    100.00  m  1+250 before west to 1+150 after west",
    "Middle  100.00  m  1+050 after east to 1+150 after east before west",
    "Over     40.00  m  1+180 before east to 1+020 after east",
  ]
}

test "a range runs backward if all of its end's places are behind its start" {
  expression = each(
    "31+00 to 29+00",
    "29+00.000001 after mill to 29+00",
    "28+50 after mill to 29+50 before mill",
    "31+00 to 20+00",
  )
  backward = "this range runs backward: its end comes first along the road"
  expect printed(route, expression) == "4: {backward}"
  expect outcome("{route}\nlet stop = 20+00\nprint 31+00 to stop") == "5: {backward}"
}

test "an end isn't guessed at if two of its places are still to come" {
  start = each("27+00", "28+50 before mill", "29+00 before mill")
  expect printed(route, "{start} to {each("29+00", "29+00 after creek")}") == occurs_twice("29+00")
  expect printed(route, "29+00.000001 before mill to 29+00 places 6")
    == "199.999999 ft 29+00.000001 before mill to 29+00 after mill"
  expect printed(loops, "1+050 after east to 1+150")
    == "4: station 1+150 occurs 3 times: write `1+150 before east` or `1+150 after east before west` or `1+150 after west`"
}

test "a start at a break is at both of the break's stations" {
  start = each("30+00 before mill", "28+00 after mill")
  expect printed(route, "{start} to 28+00") == "0.00 ft"
  expect printed(route, "{start} to 29+00") == "100.00 ft 28+00 after mill to 29+00 after mill"
  expect printed(route, "{start} to 30+00") == occurs_twice("30+00")
  expect printed(route, "15+00 to 12+00") == "0.00 ft"
}

test "no other station is read onward" {
  expression = each(
    "28+50 after mill to (29+00)",
    "28+50 after mill to 29+00 + 50 ft",
    "28+50 after mill to 29+00 - 0 ft",
    "28+50 after mill to 50 ft + 29+00",
    "28+50 after mill to 31+00 to 29+00",
    "29+00 to 31+00",
    "29+00 - 28+50 after mill",
    "28+50 after mill - 29+00",
    "5 ft to 29+00",
  )
  expect printed(route, expression) == occurs_twice("29+00")
  expect outcome("{route}\nlet stop = 29+00\nprint 28+50 after mill to stop")
    == occurs_twice("29+00")
}

test "a negative end stands alone too, and parentheses may go around the start or the whole" {
  road = "road -5+00 to 5+00 in ft\nbreak b: -1+00 back = -3+00 ahead"
  expression =
    each("-1+50 before b to -2+00", "(-1+50 before b) to -2+00", "(-1+50 before b to -2+00)")
  expect printed(road, expression) == "150.00 ft -1+50 before b to -2+00 after b"
}

test "an end that names no place is refused for that, wherever the range starts" {
  for (end, message) in [
    ("13+50", "station 13+50 doesn't exist: it falls in the gap of break creek"),
    ("9+00", "station 9+00 is off the road"),
    ("20+00 after mill", "station 20+00 isn't where its qualifier says. It occurs only as `20+00`"),
    ("29+00 after pond", "there's no break named pond"),
    ("2+900", "this road's stations have 2 digits after the +"),
  ] {
    for start in ["10+00", "31+00"] { expect printed(route, "{start} to {end}") == "4: {message}" }
  }
}
