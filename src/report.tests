import ./helpers { expect_all, outcome, printed, report_of, route }

test "quantities are exact, and print in the road's units unless asked" {
  expect_all(route, [
    ("1 m", "3.28 ft"),
    ("100 ft * 12 ft", "133.33 yd2"),
    ("100 ft * 12 ft * 2 in", "7.41 yd3"),
    ("100 ft * 12 ft * 2 in * 145 lb/ft3", "14.50 ton"),
    ("900 ft2 * 2 in * 110 lb/yd2/in as lb places 0", "22,000 lb"),
    ("900 ft2 * 0.05 gal/yd2 as gal", "5.00 gal"),
    ("10 ton * (1 + 5%)", "10.50 ton"),
    ("-1 / 8", "-0.13"),
    ("1 ft / 1 yd as %", "33.33 %"),
    ("round_up(1 ton / 3 * 3, 1 ton)", "1.00 ton"),
    ("round_up(20.001 ton, 5 ton)", "25.00 ton"),
    ("round_up(-7 ton, 5 ton)", "-5.00 ton"),
    ("round_up(1 tonne, 1 ton)", "2.00 ton"),
  ])
  expect outcome("road 0+000 to 1+000 in m\nprint 100 m2 * 50 mm * 2.4 t/m3")
    == "100 m2 * 50 mm * 2.4 t/m3 12.00 t"
}

test "each kind of quantity has its usual unit, on either kind of road" {
  for (expression, on_feet, on_meters) in [
    ("3048 mm", "10.00 ft", "3.05 m"),
    ("900 ft2", "100.00 yd2", "83.61 m2"),
    ("2700 ft3", "100.00 yd3", "76.46 m3"),
    ("100 uston", "100.00 ton", "90.72 t"),
    ("145 lb/ft3", "145.00 lb/ft3", "2.32 t/m3"),
  ] {
    expect printed(route, expression) == on_feet
    expect outcome("road 0+00 to 1+00 in m\nprint \"\" {expression}") == on_meters
  }
}

const lane_in_feet = "road 0+00 to 50+00 in ft\nlet lane = 10+00 to 20+00 width 12 ft"
const lane_in_meters = "road 0+000 to 5+000 in m\nlet lane = 1+000 to 2+000 width 3.5 m"

test "either kind of road takes the units that have one size there" {
  in_feet = """
    {lane_in_feet}
    print "Short tons" lane * 2 in * 2 ton/yd3
    print "Tonnes" lane * 2 in * 2 tonne/yd3 as tonne
    print "Tack" lane * 0.06 gal/yd2 as usgal
    print "Tack again" lane * 0.06 usgal/yd2 as gal
    """
  expect report_of(in_feet) == [
    "Short tons  148.15  ton",
    "Tonnes      148.15  tonne",
    "Tack         80.00  usgal",
    "Tack again   80.00  gal",
  ]

  in_meters = """
    {lane_in_meters}
    print "Asphalt" lane * 50 mm * 2.4 t/m3
    print "Tack" lane * 0.3 L/m2 as usgal
    print "Drum" 55 usgal as L places 6
    """
  expect report_of(in_meters)
    == ["Asphalt      420.00  t", "Tack         277.38  usgal", "Drum     208.197648  L"]
}

test "a road in meters refuses `ton` wherever it stands" {
  expression = each("1 ton", "1 t as ton", "1 m3/ton * 1 t", "1 t/m3 as ton/m3")
  expect outcome("road 0+00 to 1+00 in m\nprint {expression}")
    == "2: on a metric road, write `t` for 1,000 kg or `uston` for 2,000 lb"
}

test "a road in feet refuses `t` wherever it stands" {
  line = each(
    "print \"Asphalt\" lane * 2 in * 2 t/yd3",
    "print \"Asphalt\" lane * 2 in * 145 lb/ft3 as t",
    "let unused = 1 t",
    "print round_up(1 ton, 5 t)",
    "print 1 yd3 / t * 1 ton",
    "print 1 lb/t/ft * 1 ft",
    "print 145 lb/ft3 as t/yd3",
  )
  expect outcome("{lane_in_feet}\nprint \"Area\" lane\n{line}")
    == "4: on a road in feet, write `ton` for 2,000 lb or `tonne` for 1,000 kg"
}

test "a road in meters refuses `gal` wherever it stands" {
  line = each(
    "print \"Tack\" lane * 0.05 gal/yd2 as L",
    "print lane * 0.3 L/m2 as gal",
    "let unused = 1 gal",
    "print round_up(1 L, 55 gal)",
    "print 4 kg / gal",
    "print 1 L/gal/m * 1 m",
    "print 1 t/m3 as kg/gal",
  )
  expect outcome("{lane_in_meters}\n{line}")
    == "3: on a metric road, write `L`, or `usgal` for the US gallon"
}

test "of two refused words in a unit, the first is reported" {
  expect outcome("{lane_in_meters}\nprint 1 gal/ton\nprint 1 ton/gal").lines() == [
    "3: on a metric road, write `L`, or `usgal` for the US gallon",
    "4: on a metric road, write `t` for 1,000 kg or `uston` for 2,000 lb",
  ]
}

test "no other unit is refused, alone or divided" {
  (road_unit, refused) = each(("ft", "t"), ("m", "ton gal"))
  words = "in ft yd mi mm cm m km ft2 m3 gal usgal L lb ton uston kg t tonne %".words().list()
  for top in words {
    for unit in ["{top}", "{top}/ft", "kg/{top}", "L/{top}/m"] {
      shown = outcome("road 0+00 to 1+00 in {road_unit}\nprint \"\" 7 {unit} as {unit}")
      if refused.words().has(top) {
        expect shown.starts_with("2: on a ")
      } else {
        expect shown == "7.00 {unit}"
      }
    }
  }
}

test "nothing is rounded on the way to a printed number" {
  expect outcome("{route}\nlet third = 1 ft / 3\nprint \"\" third * 3000000000000000 places 12")
    == "1,000,000,000,000,000.000000000000 ft"
  expect printed(route, "(10+00 to 10+00.000001 width 1 mm / 7) * 7000000000 as m2 places 12")
    == "0.304800000000 m2"
}

test "arithmetic on stations follows real distance" {
  expect_all(route, [
    ("20+00 - 10+00", "700.00 ft"),
    ("10+00 - 20+00", "-700.00 ft"),
    ("29+00 after mill - 29+00 before mill", "200.00 ft"),
    ("11+00 + 150 ft", "15+50"),
    ("1 m + 11+00", "11+03.28084"),
    ("31+00 - 350 ft", "29+50 before mill"),
    ("11+00 + 100 ft", "15+00"),
    ("49+00 + 100 ft", "50+00"),
    ("49+00 + 101 ft", "4: this moves a station off the road"),
    ("10+00 - 1 in", "4: this moves a station off the road"),
    ("10+00 + 99999999999999999999 mi", "4: this moves a station off the road"),
  ])
}

test "a moved station lands on the nearest millionth, and a tie goes the longer way" {
  expect_all(route, [
    ("20+00 + 0.00000049 ft", "20+00"),
    ("20+00 + 0.0000005 ft", "20+00.000001"),
    ("20+00 - 0.0000005 ft", "19+99.999999"),
    ("20+00 + -0.0000005 ft", "19+99.999999"),
    ("50+00 + 0.0000005 ft", "4: this moves a station off the road"),
    ("11+00 - 100 ft", "10+00"),
  ])
  expect outcome("road 0+000 to 1+000 in m\nprint \"\" 0+100 + 1 ft") == "0+100.3048"
}

test "a range is measured along the road, and shown with its stations" {
  expect_all(route, [
    ("10+00 to 20+00", "700.00 ft 10+00 to 20+00"),
    ("12+00 to 15+00", "0.00 ft"),
    ("10+00 to 15+00", "200.00 ft 10+00 to 12+00"),
    ("29+00 before mill to 28+50 after mill", "150.00 ft 29+00 before mill to 28+50 after mill"),
    ("11+00 to 11+00 + 150 ft as m", "45.72 m 11+00 to 15+50"),
    ("(10+00 to 20+00) * 9 ft", "700.00 yd2"),
    ("length(10+00 to 20+00) - 1 ft", "699.00 ft"),
    ("end(10+00 to 20+00) - 1 ft", "19+99"),
    ("end(10+00 to 12+00)", "15+00"),
    ("start(10+00 to 20+00 except 10+00 to 11+00)", "11+00"),
    ("start(12+00 to 15+00)", "4: this range is empty, so it has no ends"),
    (
      "28+50 after mill to 29+00 before mill",
      "4: this range runs backward: its end comes first along the road",
    ),
  ])
}

test "ranges are joined, cut and limited" {
  expect_all(route, [
    ("(15+00 to 20+00) + (10+00 to 12+00)", "700.00 ft 10+00 to 20+00"),
    ("10+00 to 20+00 except 11+00 to 16+00", "500.00 ft 10+00 to 11+00, 16+00 to 20+00"),
    ("10+00 to 20+00 within 19+00 to 25+00", "100.00 ft 19+00 to 20+00"),
    (
      "(10+00 to 20+00) + (19+00 to 25+00)",
      "4: both ranges include 19+00 to 20+00, which would be counted twice",
    ),
    (
      "(10+00 to 20+00) - (19+00 to 25+00)",
      "4: a range can only be added to a range. Use `except`, length() or parentheses",
    ),
    (
      "(10+00 to 20+00 except 11+00 to 16+00) + 5 ft",
      "4: a range can only be added to a range. Use `except`, length() or parentheses",
    ),
    ("10+00 to 20+00 except 5 ft", "4: expected a range, but this is a length"),
  ])
}

test "a strip has an area, and a taper follows real distance" {
  taper = "10+00 to 19+00 width 0 ft to 12 ft"  // 600 ft long, with the break a third of the way.
  expect_all(route, [
    ("10+00 to 20+00 width 10 ft + 2 ft as ft2", "8,400.00 ft2"),
    ("{taper} as ft2", "3,600.00 ft2"),
    ("{taper} within 10+00 to 12+00 as ft2", "400.00 ft2"),
    ("{taper} except 10+00 to 15+00 as ft2", "3,200.00 ft2"),
    ("(({taper}) + (10+00 to 11+00 width 4 ft)) within 10+00 to 12+00 as ft2", "800.00 ft2"),
    ("({taper}) - 100 yd2", "300.00 yd2"),
    ("area({taper}) / length(10+00 to 19+00)", "6.00 ft"),
    ("({taper}) * 2 in * 145 lb/ft3", "43.50 ton"),
    ("10+00 to 20+00 except 11+00 to 16+00 width 9 ft", "500.00 yd2"),
    ("12+00 to 15+00 width 0 ft to 12 ft", "0.00 yd2"),
    ("(10+00 to 19+00 except 10+00 to 15+00) width 0 ft to 12 ft as ft2", "2,400.00 ft2"),
  ])
  expect outcome("{route}\nlet width = 9 ft\nprint \"\" 10+00 to 11+00 width width") == "100.00 yd2"
}

test "widths that make no sense are refused" {
  expect_all(route, [
    ("10+00 to 11+00 width -1 ft", "4: a width can't be negative"),
    ("10+00 to 11+00 width 1 ft to -1 ft", "4: a width can't be negative"),
    ("10+00 to 11+00 width 0 to 12 ft", "4: expected a length, but this is a plain number"),
    ("10+00 width 12 ft", "4: expected a range, but this is a station"),
    ("0 ft to 12 ft", "4: these widths need a range, as in `1+00 to 2+00 width 0 ft to 12 ft`"),
    (
      "10+00 to 20+00 except 11+00 to 16+00 width 0 ft to 9 ft",
      "4: a taper needs an unbroken range. Taper the whole of it, and then use `except`",
    ),
  ])
}

test "values of the wrong kind are refused" {
  expect_all(route, [
    ("1 ft + 1 ft2", "4: a length and an area can't be added or subtracted"),
    ("1 ft / (1 - 1)", "4: this divides by zero"),
    ("10+00 + 50", "4: expected a length, but this is a plain number"),
    ("10+00 + 11+00", "4: expected a length, but this is a station"),
    ("2 * 10+00", "4: expected a quantity, but this is a station"),
    ("1 yd3 as ton", "4: ton measures a weight, but the value is a volume"),
    (
      "1 yd2 * 145 lb/ft3",
      "4: this is a weight per length. If that's intended, give its unit with `as`",
    ),
    (
      "1 / (2 kg)",
      "4: this is a quantity of weight^-1. If that's intended, give its unit with `as`",
    ),
    ("10+00 as m", "4: a station is printed exactly, with no `as` or `places`"),
    ("round_up(1 ton, 1)", "4: expected a weight, but this is a plain number"),
    ("round_up(1 ton, 0 ton)", "4: a step has to be more than zero"),
    ("round_up(1 ton, -1 ton)", "4: a step has to be more than zero"),
    ("10+00 places 0", "4: a station is printed exactly, with no `as` or `places`"),
    ("area(10+00 to 11+00)", "4: expected a strip, but this is a range"),
    ("length(10+00 to 11+00 width 1 ft)", "4: expected a range, but this is a strip"),
    ("2 * (0 ft to 1 ft)", "4: expected a quantity, but this is a pair of widths"),
    ("5 yd2 within 10+00 to 11+00", "4: expected a range or a strip, but this is an area"),
    ("5 yd2 except 10+00 to 11+00", "4: expected a range or a strip, but this is an area"),
    ("1 lb/yd2 + 1 lb/ft3", "4: a weight per area and a density can't be added or subtracted"),
    ("1 ft - 1", "4: a length and a plain number can't be added or subtracted"),
  ])
  expect outcome("road 0+000 to 1+000 in m\nprint 2.4 ton/m3")
    == "2: on a metric road, write `t` for 1,000 kg or `uston` for 2,000 lb"
}

test "a name is defined once, before it's used" {
  expect outcome("{route}\nlet lane = 12 ft\nprint lane * 2") == "lane * 2 24.00 ft"
  expect outcome("{route}\nlet a = 1\nlet A = 2\nprint a\nprint A") == "a 1.00\nA 2.00"
  expect outcome("{route}\nprint a\nlet a = 1\nlet a = 2")
    == "4: no `let` above this line defines a\n6: line 5 already defines a"
}

test "a mistake is reported once, and not again wherever its name is used" {
  expect outcome("{route}\nlet a = 9+00\nlet b = a\nprint b\nprint 1\nprint 51+00")
    == "4: station 9+00 is off the road\n8: station 51+00 is off the road"
  expect outcome("{route}\nlet a = 9+00\nprint a to 51+00\nprint 52+00 to a")
    == "4: station 9+00 is off the road\n6: station 52+00 is off the road"
}

type Slot = Int where 0 <= it <= 3
type Term = good | in_a_gap | name(Slot)
type Line = define(Slot, Term) | print(Term)

fn Term.written(self) -> Text {
  match self {
    :good => "1"
    :in_a_gap => "(13+50 - 10+00) / 1 ft"
    :name(slot) => "2 * v{slot}"
  }
}

test "just the lines with a mistake of their own are reported, and then no row is" (
  lines: List<Line>,
) {
  var file = source.split_lines(route), defined = Set<Int>(), faulty_lines = List<Int>()
  for line in lines {
    term = match line {
      :define(_, term) | :print(term) => term
    }

    is_defined_again = line is :define(slot, _) and defined.has(slot)
    is_unknown = term is :name(slot) and not defined.has(slot)
    if term is :in_a_gap or is_unknown or is_defined_again { faulty_lines.push(file.size) }
    if line is :define(slot, _) {
      defined.add(slot)
      file.push("let v{slot} = {term.written()}")
    } else {
      file.push("print {term.written()}")
    }
  }

  report = run(file) catch e {
    expect not faulty_lines.is_empty()
    expect e.found.map(mistake => Int(mistake.mark.line)) == faulty_lines
    return
  }

  expect faulty_lines.is_empty()
  expect report.lines().size == lines.count(line => line is :print(_))
}

test "a round of mistakes runs only if those before it found none" {
  value = "print 13+50"
  breaks = "break a: 40+00 back = 40+00 ahead\nbreak b: 41+00 back = 41+00 ahead"
  expect outcome("{route}\n{value}\n{breaks}\nprint")
    == "7: expected a value, but the line ends here"
  expect outcome("{route}\n{value}\n{breaks}")
    == "5: the numbering doesn't jump here, since both stations are the same"
}

test "a file has one road, whose breaks apply to the lines above them too" {
  expect outcome("") == "1: the file has to declare its road, as in `road 0+00 to 50+00 in ft`"
  expect outcome("{route}\nroad 0+00 to 1+00 in m")
    == "4: a file has one road, and line 1 declares it"
  expect outcome("print 20+00 - 10+00\n{route}") == "20+00 - 10+00 700.00 ft"
}

test "a break isn't lost in the comment above it" {
  pond = "# The pond\u{2028}break pond: 40+00 back = 45+00 ahead"
  expect outcome("{route}\n{pond}\nprint 10+00 to 50+00")
    == "4: some programs end a line at this character, so the comment could hide a line: delete it, or start a new line"
}

// Unicode's mandatory line breaks, from UAX #14.
const line_ends: List<Text> = [
  "\n",
  "\r\n",
  "\r",
  "\u{b}",
  "\u{c}",
  "\u{85}",
  "\u{2028}",
  "\u{2029}",
]

test "a comment changes nothing, and no line after it is passed over, however it ends" (
  remark: Text,
  at: Slot,
) {
  var lines = source.split_lines("{route}\nprint 10+00 to 50+00") + ["print 1 ft"]
  expected = outcome(lines.join("\n"))
  var words = copy remark
  for line_end in line_ends { words = words.replace(line_end, "") }
  lines[at].add(" #{words}")

  for line_end in line_ends {
    file = lines[..at + 1].join("\n") + line_end + lines[at + 1..].join("\n")
    if line_end is "\n" | "\r\n" | "\r" {
      expect outcome(file) == expected
    } else {
      expect outcome(file).starts_with("{at + 1}: some programs end a line at this character")
    }
  }
}

test "a tab in a label is shown as a space" {
  expect outcome("{route}\nprint 1\t+\t2\nprint \"Top\tcourse\" 4") == "1 + 2 3.00\nTop course 4.00"
}
