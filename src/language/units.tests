// The units that a file may write, and those that its rows are printed in.
import ../helpers { outcome, printed, report_of, route }

test "each kind of quantity has its usual unit, on either kind of road" {
  for (expression, on_feet, on_meters) in [
    ("3048 mm", "10.00 ft", "3.05 m"),
    ("900 ft2", "100.00 yd2", "83.61 m2"),
    ("2700 ft3", "100.00 yd3", "76.46 m3"),
    ("100 uston", "100.00 ton", "90.72 t"),
    ("145 lb/ft3", "145.00 lb/ft3", "2.32 t/m3"),
  ] {
    expect printed(route, expression) == on_feet
    expect outcome("road 0+00 to 1+00 in m\nprint \"\" {expression}") == on_meters
  }
}

const lane_in_feet = "road 0+00 to 50+00 in ft\nlet lane = 10+00 to 20+00 width 12 ft"
const lane_in_meters = "road 0+000 to 5+000 in m\nlet lane = 1+000 to 2+000 width 3.5 m"

test "either kind of road takes the units that have one size there" {
  in_feet = """
    {lane_in_feet}
    print "Short tons" lane * 2 in * 2 ton/yd3
    print "Tonnes" lane * 2 in * 2 tonne/yd3 as tonne
    print "Tack" lane * 0.06 gal/yd2 as usgal
    print "Tack again" lane * 0.06 usgal/yd2 as gal
    """
  expect report_of(in_feet) == [
    "Short tons  148.15  ton",
    "Tonnes      148.15  tonne",
    "Tack         80.00  usgal",
    "Tack again   80.00  gal",
  ]

  in_meters = """
    {lane_in_meters}
    print "Asphalt" lane * 50 mm * 2.4 t/m3
    print "Tack" lane * 0.3 L/m2 as usgal
    print "Drum" 55 usgal as L places 6
    """
  expect report_of(in_meters)
    == ["Asphalt      420.00  t", "Tack         277.38  usgal", "Drum     208.197648  L"]
}

test "a road in meters refuses `ton` wherever it stands" {
  expression = each("1 ton", "1 t as ton", "1 m3/ton * 1 t", "1 t/m3 as ton/m3")
  expect outcome("road 0+00 to 1+00 in m\nprint {expression}")
    == "2: on a metric road, write `t` for 1,000 kg or `uston` for 2,000 lb"
}

test "a road in feet refuses `t` wherever it stands" {
  line = each(
    "print \"Asphalt\" lane * 2 in * 2 t/yd3",
    "print \"Asphalt\" lane * 2 in * 145 lb/ft3 as t",
    "let unused = 1 t",
    "print round_up(1 ton, 5 t)",
    "print 1 yd3 / t * 1 ton",
    "print 1 lb/t/ft * 1 ft",
    "print 145 lb/ft3 as t/yd3",
  )
  expect outcome("{lane_in_feet}\nprint \"Area\" lane\n{line}")
    == "4: on a road in feet, write `ton` for 2,000 lb or `tonne` for 1,000 kg"
}

test "a road in meters refuses `gal` wherever it stands" {
  line = each(
    "print \"Tack\" lane * 0.05 gal/yd2 as L",
    "print lane * 0.3 L/m2 as gal",
    "let unused = 1 gal",
    "print round_up(1 L, 55 gal)",
    "print 4 kg / gal",
    "print 1 L/gal/m * 1 m",
    "print 1 t/m3 as kg/gal",
  )
  expect outcome("{lane_in_meters}\n{line}")
    == "3: on a metric road, write `L`, or `usgal` for the US gallon"
}

test "of two refused words in a unit, the first is reported" {
  expect outcome("{lane_in_meters}\nprint 1 gal/ton\nprint 1 ton/gal").lines() == [
    "3: on a metric road, write `L`, or `usgal` for the US gallon",
    "4: on a metric road, write `t` for 1,000 kg or `uston` for 2,000 lb",
  ]
}

test "no other unit is refused, alone or divided" {
  (road_unit, refused) = each(("ft", "t"), ("m", "ton gal"))
  words = "in ft yd mi mm cm m km ft2 m3 gal usgal L lb ton uston kg t tonne %".words().list()
  for top in words {
    for unit in ["{top}", "{top}/ft", "kg/{top}", "L/{top}/m"] {
      shown = outcome("road 0+00 to 1+00 in {road_unit}\nprint \"\" 7 {unit} as {unit}")
      if refused.words().has(top) {
        expect shown.starts_with("2: on a ")
      } else {
        expect shown == "7.00 {unit}"
      }
    }
  }
}
