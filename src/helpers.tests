// What the tests share.
import ./report
import ./source

// A line that's added to this is line 4.
pub const route = """
  road 10+00 to 50+00 in ft
  break creek: 12+00 back = 15+00 ahead
  break mill: 30+00 back = 28+00 ahead
  """

// A line that's added to this is line 7.
pub const job = """
  {route}
  material surface: 145 lb/ft3
  material binder: 110 lb/yd2/in
  let lane = 40+00 to 50+00 width 12 ft
  """

// Returns the rows of a file's report, just as they're printed.
pub fn report_of(file: Str) -> List<Text> {
  report.run(source.split_lines(file)).lines().map(row => "{row}")
}

// Returns the rows with single spaces, or else each mistake after its line's number, one to a line.
pub fn outcome(file: Str) -> Text {
  rows = report_of(file) catch e {
    return e.found.map(one => "{one.mark.line_number()}: {one.message}").join("\n")
  }

  rows.map(row => row.words().list().join(" ")).join("\n")
}

// Returns the outcome of printing an expression, with no label, below some other lines.
pub fn printed(above: Str, expression: Str) -> Text { outcome("{above}\nprint \"\" {expression}") }

pub fn expect_all(above: Str, cases: [(Str, Str)]) {
  for (expression, expected) in cases { expect printed(above, expression) == expected }
}
