// Runs whole files with a line that can't settle what its writer meant.
import ./report
import ./source

// A line that's added to this is line 9.
const job = """
  road 10+00 to 50+00 in ft
  material surface: 145 lb/ft3
  material binder: 150 lb/ft3
  let lane = 10+00 to 20+00 width 12 ft
  let ramp = 15+00 to 16+00 width 12 ft
  let bridge = 15+00 to 16+00
  let a = 10+00 to 12+00
  let b = 14+00 to 18+00
  """

// Returns the report with single spaces, or else each mistake after its line's number.
fn with_job(lines: Str) -> Text {
  rows = report.run(source.split_lines("{job}\n{lines}")) catch e {
    return e.found.map(one => "{one.mark.line_number()}: {one.message}").join("\n")
  }

  rows.words().list().join(" ")
}

fn printed(expression: Str) -> Text { with_job("print \"\" {expression}") }

fn dash_refusal(feet: Str, inches: Str) -> Text {
  "9: a dash between feet and inches could be read two ways: write `({feet} ft + {inches} in)` to add them, or `{feet} ft - {inches} in` to subtract"
}

test "feet and inches with a dash aren't subtracted" {
  expect printed("10+00 to 20+00 width 12 ft-6 in as ft2") == dash_refusal("12", "6")
  expect printed("10+00 to 20+00 width (12 ft + 6 in) as ft2") == "12,500.00 ft2"
  expect printed("10+00 to 20+00 width 12 ft - 6 in as ft2") == "11,500.00 ft2"
  expect printed("12 ft-2 ft") == "10.00 ft"
}
