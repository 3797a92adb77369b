import ./helpers { expect_all, outcome, printed, report_of, route }

test "a range is measured along the road, and shown with its stations" {
  expect_all(route, [
    ("10+00 to 20+00", "700.00 ft 10+00 to 20+00"),
    ("12+00 to 15+00", "0.00 ft"),
    ("10+00 to 15+00", "200.00 ft 10+00 to 12+00"),
    ("29+00 before mill to 28+50 after mill", "150.00 ft 29+00 before mill to 28+50 after mill"),
    ("11+00 to 11+00 + 150 ft as m", "45.72 m 11+00 to 15+50"),
    ("(10+00 to 20+00) * 9 ft", "700.00 yd2"),
    ("length(10+00 to 20+00) - 1 ft", "699.00 ft"),
    ("end(10+00 to 20+00) - 1 ft", "19+99"),
    ("end(10+00 to 12+00)", "15+00"),
    ("start(10+00 to 20+00 except 10+00 to 11+00)", "11+00"),
    ("start(12+00 to 15+00)", "4: this range is empty, so it has no ends"),
    (
      "28+50 after mill to 29+00 before mill",
      "4: this range runs backward: its end comes first along the road",
    ),
  ])
}

test "ranges are joined, cut and limited" {
  expect_all(route, [
    ("(15+00 to 20+00) + (10+00 to 12+00)", "700.00 ft 10+00 to 20+00"),
    ("10+00 to 20+00 except 11+00 to 16+00", "500.00 ft 10+00 to 11+00, 16+00 to 20+00"),
    ("10+00 to 20+00 within 19+00 to 25+00", "100.00 ft 19+00 to 20+00"),
    (
      "(10+00 to 20+00) + (19+00 to 25+00)",
      "4: both ranges include 19+00 to 20+00, which would be counted twice",
    ),
    (
      "(10+00 to 20+00) - (19+00 to 25+00)",
      "4: a range can only be added to a range. Use `except`, length() or parentheses",
    ),
    (
      "(10+00 to 20+00 except 11+00 to 16+00) + 5 ft",
      "4: a range can only be added to a range. Use `except`, length() or parentheses",
    ),
    ("10+00 to 20+00 except 5 ft", "4: expected a range, but this is a length"),
  ])
}

test "a strip has an area, and a taper follows real distance" {
  taper = "10+00 to 19+00 width 0 ft to 12 ft"  // 600 ft long, with the break a third of the way.
  expect_all(route, [
    ("10+00 to 20+00 width 10 ft + 2 ft as ft2", "8,400.00 ft2"),
    ("{taper} as ft2", "3,600.00 ft2"),
    ("{taper} within 10+00 to 12+00 as ft2", "400.00 ft2"),
    ("{taper} except 10+00 to 15+00 as ft2", "3,200.00 ft2"),
    ("(({taper}) + (10+00 to 11+00 width 4 ft)) within 10+00 to 12+00 as ft2", "800.00 ft2"),
    ("({taper}) - 100 yd2", "300.00 yd2"),
    ("area({taper}) / length(10+00 to 19+00)", "6.00 ft"),
    ("({taper}) * 2 in * 145 lb/ft3", "43.50 ton"),
    ("10+00 to 20+00 except 11+00 to 16+00 width 9 ft", "500.00 yd2"),
    ("12+00 to 15+00 width 0 ft to 12 ft", "0.00 yd2"),
    ("(10+00 to 19+00 except 10+00 to 15+00) width 0 ft to 12 ft as ft2", "2,400.00 ft2"),
  ])
  expect outcome("{route}\nlet width = 9 ft\nprint \"\" 10+00 to 11+00 width width") == "100.00 yd2"
}

test "widths that make no sense are refused" {
  expect_all(route, [
    ("10+00 to 11+00 width -1 ft", "4: a width can't be negative"),
    ("10+00 to 11+00 width 1 ft to -1 ft", "4: a width can't be negative"),
    ("10+00 to 11+00 width 0 to 12 ft", "4: expected a length, but this is a plain number"),
    ("10+00 width 12 ft", "4: expected a range, but this is a station"),
    ("0 ft to 12 ft", "4: these widths need a range, as in `1+00 to 2+00 width 0 ft to 12 ft`"),
    (
      "10+00 to 20+00 except 11+00 to 16+00 width 0 ft to 9 ft",
      "4: a taper needs an unbroken range. Taper the whole of it, and then use `except`",
    ),
  ])
}

test "a name is defined once, before it's used" {
  expect outcome("{route}\nlet lane = 12 ft\nprint lane * 2") == "lane * 2 24.00 ft"
  expect outcome("{route}\nlet a = 1\nlet A = 2\nprint a\nprint A") == "a 1.00\nA 2.00"
  expect outcome("{route}\nprint a\nlet a = 1\nlet a = 2")
    == "4: no `let` above this line defines a\n6: line 5 already defines a"
}

test "a mistake is reported once, and not again wherever its name is used" {
  expect outcome("{route}\nlet a = 9+00\nlet b = a\nprint b\nprint 1\nprint 51+00")
    == "4: station 9+00 is off the road\n8: station 51+00 is off the road"
  expect outcome("{route}\nlet a = 9+00\nprint a to 51+00\nprint 52+00 to a")
    == "4: station 9+00 is off the road\n6: station 52+00 is off the road"
}

type Slot = Int where 0 <= it <= 3
type Term = good | in_a_gap | name(Slot)
type Line = define(Slot, Term) | print(Term)

fn Term.written(self) -> Text {
  match self {
    :good => "1"
    :in_a_gap => "(13+50 - 10+00) / 1 ft"
    :name(slot) => "2 * v{slot}"
  }
}

test "just the lines with a mistake of their own are reported, and then no row is" (
  lines: List<Line>,
) {
  var file = source.split_lines(route), defined = Set<Int>(), faulty_lines = List<Int>()
  for line in lines {
    term = match line {
      :define(_, term) | :print(term) => term
    }

    is_defined_again = line is :define(slot, _) and defined.has(slot)
    is_unknown = term is :name(slot) and not defined.has(slot)
    if term is :in_a_gap or is_unknown or is_defined_again { faulty_lines.push(file.size) }
    if line is :define(slot, _) {
      defined.add(slot)
      file.push("let v{slot} = {term.written()}")
    } else {
      file.push("print {term.written()}")
    }
  }

  report = run(file) catch e {
    expect not faulty_lines.is_empty()
    expect e.found.map(mistake => Int(mistake.mark.line)) == faulty_lines
    return
  }

  expect faulty_lines.is_empty()
  expect report.lines().size == lines.count(line => line is :print(_))
}

test "a round of mistakes runs only if those before it found none" {
  value = "print 13+50"
  breaks = "break a: 40+00 back = 40+00 ahead\nbreak b: 41+00 back = 41+00 ahead"
  expect outcome("{route}\n{value}\n{breaks}\nprint")
    == "7: expected a value, but the line ends here"
  expect outcome("{route}\n{value}\n{breaks}")
    == "5: the numbering doesn't jump here, since both stations are the same"
}

test "a break isn't lost in the comment above it" {
  pond = "# The pond\u{2028}break pond: 40+00 back = 45+00 ahead"
  expect outcome("{route}\n{pond}\nprint 10+00 to 50+00")
    == "4: some programs end a line at this character, so the comment could hide a line: delete it, or start a new line"
}

// Unicode's mandatory line breaks, from UAX #14.
const line_ends: List<Text> = [
  "\n",
  "\r\n",
  "\r",
  "\u{b}",
  "\u{c}",
  "\u{85}",
  "\u{2028}",
  "\u{2029}",
]

test "a comment changes nothing, and no line after it is passed over, however it ends" (
  remark: Text,
  at: Slot,
) {
  var lines = source.split_lines("{route}\nprint 10+00 to 50+00") + ["print 1 ft"]
  expected = outcome(lines.join("\n"))
  var words = copy remark
  for line_end in line_ends { words = words.replace(line_end, "") }
  lines[at].add(" #{words}")

  for line_end in line_ends {
    file = lines[..at + 1].join("\n") + line_end + lines[at + 1..].join("\n")
    if line_end is "\n" | "\r\n" | "\r" {
      expect outcome(file) == expected
    } else {
      expect outcome(file).starts_with("{at + 1}: some programs end a line at this character")
    }
  }
}

test "a tab in a label is shown as a space" {
  expect outcome("{route}\nprint 1\t+\t2\nprint \"Top\tcourse\" 4") == "1 + 2 3.00\nTop course 4.00"
}
