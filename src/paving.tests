// Runs whole files that have materials, layers and schedules.
import ./report
import ./source

const route = """
  road 10+00 to 50+00 in ft
  break creek: 12+00 back = 15+00 ahead
  break mill: 30+00 back = 28+00 ahead
  """

// A line that's added to this is line 7.
const job = """
  {route}
  material surface: 145 lb/ft3
  material binder: 110 lb/yd2/in
  let lane = 40+00 to 50+00 width 12 ft
  """

// Returns the report's rows with single spaces, or else each mistake after its line's number.
fn outcome(file: Str) -> List<Text> {
  rows = report.run(source.split_lines(file)) catch e {
    return e.found.map(one => "{one.mark.line_number()}: {one.message}")
  }

  rows.lines().map(row => row.words().list().join(" "))
}

fn with_job(lines: Str) -> Text { outcome("{job}\n{lines}").join("\n") }

fn expect_all(cases: [(Str, Str)]) {
  for (expression, expected) in cases { expect with_job("print \"\" {expression}") == expected }
}

test "a material stands for its density, in arithmetic or a print" {
  expect with_job("print surface") == "surface 145.00 lb/ft3"
  expect_all([
    ("binder as lb/yd2/in", "110.00 lb/yd2/in"),
    ("100 ft2 * 2 in * surface as lb", "2,416.67 lb"),
    ("surface + surface - 1 lb/ft3", "289.00 lb/ft3"),
    ("-surface", "-145.00 lb/ft3"),
    ("round_up(surface, 10 lb/ft3)", "150.00 lb/ft3"),
    ("10+00 + surface", "7: expected a length, but this is a material"),
  ])
}

test "a material's value is any expression for a density above zero" {
  for (value, expected) in [
    ("surface", "mix 145.00 lb/ft3"),
    ("(1 ton + 700 lb) / 1 yd3", "mix 100.00 lb/ft3"),
    ("0 lb/ft3", "7: a material's density has to be more than zero"),
    ("-surface", "7: a material's density has to be more than zero"),
    ("145 lb/ft2", "7: expected a density, but this is a weight per area"),
    ("lane", "7: expected a density, but this is a strip"),
    ("2 t/yd3", "7: on a road in feet, write `ton` for 2,000 lb or `tonne` for 1,000 kg"),
  ] {
    expect with_job("material mix: {value}\nprint mix") == expected
  }
}

test "a material is named by the rules of `let`" {
  for (lines, expected) in [
    ("material lane: surface", "7: line 6 already defines lane"),
    ("material surface: binder", "7: line 4 already defines surface"),
    ("let surface = 1", "7: line 4 already defines surface"),
    ("material ton: surface", "7: `ton` is a unit, so it can't be a value's name"),
    ("material to: surface", "7: expected a name for the material, but found `to`"),
    ("material mix = surface", "7: expected `:`, but found `=`"),
    ("print mix\nmaterial mix: surface", "7: no `let` above this line defines mix"),
    ("material material: surface\nprint material", "material 145.00 lb/ft3"),
  ] {
    expect with_job(lines) == expected
  }
}
