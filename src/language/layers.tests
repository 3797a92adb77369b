// Materials, and layers, whose depths are constant or taper.
import ../helpers { expect_all, job, outcome, printed, report_of, route }

test "a material stands for its density, in arithmetic or a print" {
  expect outcome("{job}\nprint surface") == "surface 145.00 lb/ft3"
  expect_all(job, [
    ("binder as lb/yd2/in", "110.00 lb/yd2/in"),
    ("100 ft2 * 2 in * surface as lb", "2,416.67 lb"),
    ("surface + surface - 1 lb/ft3", "289.00 lb/ft3"),
    ("-surface", "-145.00 lb/ft3"),
    ("round_up(surface, 10 lb/ft3)", "150.00 lb/ft3"),
    ("10+00 + surface", "7: expected a length, but this is a material"),
  ])
}

test "a material's value is any expression for a density above zero" {
  for (value, expected) in [
    ("surface", "mix 145.00 lb/ft3"),
    ("(1 ton + 700 lb) / 1 yd3", "mix 100.00 lb/ft3"),
    ("0 lb/ft3", "7: a material's density has to be more than zero"),
    ("-surface", "7: a material's density has to be more than zero"),
    ("145 lb/ft2", "7: expected a density, but this is a weight per area"),
    ("lane", "7: expected a density, but this is a strip"),
    ("2 t/yd3", "7: on a road in feet, write `ton` for 2,000 lb or `tonne` for 1,000 kg"),
  ] {
    expect outcome("{job}\nmaterial mix: {value}\nprint mix") == expected
  }
}

test "layers print a row for each material, in the order of the `material` lines" {
  file = """
    {route}
    material surface: 145 lb/ft3
    material binder: 110 lb/yd2/in
    let lanes = 10+00 to 50+00 except 20+00 to 21+50 width 24 ft
    let shoulder = 35+00 to 45+00 width 6 ft
    let job = (lanes depth 3 in of binder) + (lanes depth 2 in of surface) + (shoulder depth 2 in of surface)
    print "Job" job
    print "Job" job as yd3 places 1
    print "Monday" job of binder within 10+00 to 29+00 after mill
    print "All mixes" weight(job)
    print "Surface order" round_up(weight(job of surface) * 105%, 5 ton) places 0
    print "Patch" 100 ft2 * 2 in * surface as lb
    """
  expect report_of(file) == [
    "Job: surface    1,160.00  ton  10+00 to 20+00, 21+50 to 50+00",
    "Job: binder     1,650.00  ton  10+00 to 20+00, 21+50 to 50+00",
    "Job: surface       592.6  yd3  10+00 to 20+00, 21+50 to 50+00",
    "Job: binder        833.3  yd3  10+00 to 20+00, 21+50 to 50+00",
    "Monday: binder    726.00  ton  10+00 to 20+00, 21+50 to 29+00 after mill",
    "All mixes       2,810.00  ton",
    "Surface order      1,220  ton",
    "Patch           2,416.67  lb",
  ]
}

test "`let` names the same material, and `material` makes another" {
  lines = """
    let top = (surface)
    material twin: surface
    let all = (lane depth 1 in of twin) + (lane depth 2 in of top) + (lane depth 3 in of surface)
    print all as ft3
    print "Top" volume(all of top) as ft3
    """
  expect outcome("{job}\n{lines}").lines() == [
    "all: surface 5,000.00 ft3 40+00 to 50+00",
    "all: twin 1,000.00 ft3 40+00 to 50+00",
    "Top 5,000.00 ft3",
  ]
}

test "layers of no width or depth cover road, and those that cover none print a plain zero" {
  expect_all(job, [
    ("lane depth 0 in of surface", ": surface 0.00 ton 40+00 to 50+00"),
    ("11+00 to 16+00 width 0 ft depth 1 in of binder", ": binder 0.00 ton 11+00 to 16+00"),
    ("lane depth 1 in of surface of binder", "0.00 ton"),
    ("lane depth 1 in of surface except 40+00 to 50+00 as m3 places 0", "0 m3"),
    ("12+00 to 15+00 width 1 ft depth 1 in of surface", "0.00 ton"),
    ("volume(lane depth 1 in of surface of binder)", "0.00 yd3"),
  ])
}

test "a depth is a length that isn't negative, on a strip, and is followed by `of` and a material" {
  no_of = "7: expected `of` and a material after the depth, but"
  expect_all(job, [
    ("lane depth -1 in of surface", "7: a depth can't be negative"),
    ("lane depth 2 of surface", "7: expected a length, but this is a plain number"),
    ("lane depth (10+00 to 11+00) of surface", "7: expected a length, but this is a range"),
    ("10+00 to 11+00 depth 2 in of surface", "7: expected a strip, but this is a range"),
    ("lane depth 2 in", "{no_of} the line ends here"),
    ("(lane depth 2 in) of surface", "{no_of} found `)`"),
    ("lane depth 2 in within 40+00 to 41+00 of surface", "{no_of} found `within`"),
    ("lane depth 2 in of 145 lb/ft3", "7: expected a material, but this is a density"),
    ("lane depth 2 in of surface * 1", "7: expected a material, but this is a density"),
    ("lane of surface", "7: expected layers, or a strip with a depth, but this is a strip"),
  ])
}

test "any other use of layers is refused" {
  no_quantity = "layers aren't a quantity: use volume() or weight()"
  for (expression, message) in [
    ("top * 105%", no_quantity),
    ("1 ton / top", no_quantity),
    ("top - top", no_quantity),
    ("-top", no_quantity),
    ("round_up(top, 5 ton)", no_quantity),
    ("top + 1 ton", "expected layers, but this is a weight"),
    ("lane + top", "expected layers, but this is a strip"),
    ("top + 10+00", "expected a length, but this is a set of layers"),
    ("area(top)", "expected a strip, but this is a set of layers"),
    ("length(top)", "expected a range, but this is a set of layers"),
    ("start(top)", "expected a range, but this is a set of layers"),
    ("top width 1 ft", "expected a range, but this is a set of layers"),
    ("top depth 1 in of binder", "expected a strip, but this is a set of layers"),
    ("lane within top", "expected a range, but this is a set of layers"),
    ("volume(lane)", "expected layers, but this is a strip"),
    ("weight(surface)", "expected layers, but this is a material"),
    ("top as yd2", "yd2 measures an area, but layers are printed as a weight or a volume"),
    ("top of binder as ft", "ft measures a length, but layers are printed as a weight or a volume"),
    ("top as t", "on a road in feet, write `ton` for 2,000 lb or `tonne` for 1,000 kg"),
  ] {
    expect outcome("{job}\nlet top = lane depth 2 in of surface\nprint top\nprint {expression}")
      == "9: {message}"
  }
}

test "a depth tapers along real distance, even across joined strips, and keeps its shape when cut" {
  file = """
    {route}
    material level: 150 lb/ft3
    let wedge = 10+00 to 19+00 width 0 ft to 12 ft depth 0 in to 4 in of level
    let bay = (40+00 to 41+00 width 0 ft to 12 ft) + (41+00 to 43+00 width 12 ft)
    print "Wedge" wedge as ft3
    print "To the creek" wedge within 10+00 to 12+00 as ft3
    print "Past the creek" volume(wedge except 10+00 to 15+00) as ft3
    print "Bay" bay depth 0 in to 3 in of level as ft3
    print "Cut first" (40+00 to 50+00 except 48+00 to 50+00) width 12 ft depth 0 in to 3 in of level as ft3
    print "Cut after" 40+00 to 50+00 width 12 ft depth 0 in to 3 in of level except 48+00 to 50+00 as ft3
    """
  expect report_of(file) == [
    "Wedge: level           800.00  ft3  10+00 to 19+00",
    "To the creek: level     29.63  ft3  10+00 to 12+00",
    "Past the creek         770.37  ft3",
    "Bay: level             433.33  ft3  40+00 to 43+00",
    "Cut first: level     1,200.00  ft3  40+00 to 48+00",
    "Cut after: level       960.00  ft3  40+00 to 48+00",
  ]
}

test "a depth tapers between the ends of the road that its strip covers" {
  for (surface, volume) in [
    ("(lane except 40+00 to 45+00)", "3,000.00 ft3"),
    ("(40+00 to 50+00 except 40+00 to 45+00 width 12 ft)", "3,000.00 ft3"),
    ("lane + (30+50 to 40+50 width 0 ft)", "8,923.08 ft3"),
    ("(lane except 44+00 to 46+00) + (44+00 to 46+00 width 0 ft)", "4,800.00 ft3"),
    ("(lane within 10+00 to 11+00)", "0.00 ft3"),
  ] {
    expect printed(job, "volume({surface} depth 0 in to 12 in of surface) as ft3") == volume
  }
}

test "neither end of a depth's taper is negative" {
  expect_all(job, [
    ("lane depth 0 in to -1 in of surface", "7: a depth can't be negative"),
    ("lane depth (-1 in to 0 in) of surface", "7: a depth can't be negative"),
    ("lane depth 0 to 1 in of surface", "7: expected a length, but this is a plain number"),
    ("10+00 to 11+00 width 1 ft to -1 ft depth 1 in of surface", "7: a width can't be negative"),
  ])
}

test "one named taper serves as a width and as a depth, along ranges that join at a break" {
  file = """
    {route}
    material base: 135 lb/ft3
    let grow = 0 ft to 1 ft
    let run = (15+00 to 19+00) + (10+00 to 12+00)
    print "Run" run
    print "Sliver" run width grow as ft2
    print "Ramp" run width 10 ft depth grow of base as ft3
    print "Both" run width grow depth grow of base as ft3
    print "Tip" run width grow depth grow of base within 10+00 to 16+00 as ft3
    """
  expect report_of(file) == [
    "Run           600.00  ft   10+00 to 19+00",
    "Sliver        300.00  ft2",
    "Ramp: base  3,000.00  ft3  10+00 to 19+00",
    "Both: base    200.00  ft3  10+00 to 19+00",
    "Tip: base      25.00  ft3  10+00 to 16+00",
  ]
}

test "a taper's negative end is called a depth only if that taper is what follows `depth`" {
  for (depths, word) in [
    ("(0 in to -1 in)", "depth"),
    ("((0 in to -1 in))", "depth"),
    ("0 in to -1 in to 1 in", "depth"),
    ("(0 in to -1 in) * 2", "width"),
    ("(0 in to -1 in) to 1 in", "width"),
    ("1 in to (0 in to -1 in)", "width"),
    ("area(10+00 to 11+00 width 0 ft to -1 ft) / 1 mi", "width"),
  ] {
    expect printed(job, "lane depth {depths} of surface") == "7: a {word} can't be negative"
  }

  expect outcome("{job}\nlet grow = 0 in to -1 in\nprint lane depth grow of surface")
    == "7: a width can't be negative"
}
