// Writes an expression with all of its grouping made plain.
fn Expression.grouped(self) -> Text {
  match @form {
    :number(amount, unit) => "{amount.to_fixed(0)}{unit?.text else ""}"
    :station(place) => "{place.literal.notation.write(place.literal.station)}<{place.after?.text else ""}|{place.before?.text else ""}>"
    :name(text) => text
    :negated(inner) => "-{inner.grouped()}"
    :call(function, arguments) =>
      "{function.name}[{arguments.map(one => one.grouped()).join(", ")}]"
    :material(name, density) => "{name.text}: {density.grouped()}"
    :chain(first, steps) => "({first.grouped()}{steps.map(step => " {step.operator.text} {step.operand.grouped()}").join("")})"
  }
}

// Returns how a `let` line's value is grouped, or else the line's mistake.
fn reading(line: Str) -> Text {
  program = parse([line]) catch e { return e.found[0].message }
  :define(_, value) = program.statements[0] else return "print"
  value.grouped()
}

test "operators group as in arithmetic" {
  expect reading("let x = a - b * -c / d + e") == "(a - (b * -c / d) + e)"
  expect reading("let x = (a + b) * round_up(c, 5 ton)") == "((a + b) * round_up[c, 5ton])"
}

test "width and cuts bind most loosely, and a sum beside a cut needs parentheses" {
  expect reading("let x = (a + b) except c to d + e width f to g")
    == "((a + b) except (c to (d + e)) width (f to g))"
  expect reading("let x = a + b except c to d + e width f to g")
    == "a sum before `except` could be read two ways: add parentheses"
  expect reading("let x = a except (b + c)") == "(a except (b + c))"
  expect reading("let x = a except b + c")
    == "a sum after `except` could be read two ways: add parentheses"
  expect reading("let x = a within (b) + c")
    == "a sum after `within` could be read two ways: add parentheses"
}

test "`depth` and `of` bind as `width` does, and are still names" {
  expect reading("let x = a width b * 2 depth c + d * 2 of e except f of g")
    == "(a width (b * 2) depth (c + (d * 2)) of e except f of g)"
  expect reading("let of = depth depth of of of") == "(depth depth of of of)"
  expect reading("let x = weight(weight) / volume") == "(weight[weight] / volume)"
}

test "a unit belongs to the number before it" {
  expect reading("let x = 110 lb/yd2/in / depth / 2 ft") == "(110lb/yd2/in / depth / 2ft)"
  expect reading("let x = 5%") == "5%"
}

test "a station takes its sign and its qualifiers" {
  expect reading("let x = 1+00 before b after a - -0+50") == "(1+00<a|b> - -0+50<|>)"
  expect reading("let x = 2+00 -1+00") == "(2+00<|> - 1+00<|>)"
}

test "the road and its breaks may stand anywhere" {
  program = parse(["break creek: 1+200 back = 1+500 ahead", "print 1", "road 0+000 to 2+000 in m"])
  expect program.road?.system == :metric
  expect program.breaks.map(one => (one.back.station, one.ahead.station))
    == [(1_200_000_000, 1_500_000_000)]
}

test "each mistake in a line is explained" {
  for (line, message) in [
    ("let x = 2 feet", "expected a unit such as ft, in, yd2, m3, ton or lb/ft3, but found `feet`"),
    ("let x = (1", "expected `)`, but the line ends here"),
    ("let x = 1, 200 ft", "expected the end of the line, but found `,`"),
    (
      "let x = 1,200 ft",
      "a comma between digits could be read two ways: write a number as 1200 or 2.5, or put a space after the comma",
    ),
    ("let x = 1.2.3", "`1.2.3` isn't a number"),
    ("let x = ft", "`ft` is a unit, so it needs a number before it"),
    ("let t = 2 in", "`t` is a unit, so it can't be a value's name"),
    ("let usgal = 1", "`usgal` is a unit, so it can't be a value's name"),
    ("let as = 1", "expected a name for the value, but found `as`"),
    ("let x = round_up(1)", "this is written round_up(QUANTITY, STEP)"),
    (
      "let x = a * 1/2 in",
      "a fraction with a unit could be read two ways: write a decimal, as in 0.5 in",
    ),
    ("print 12+50 ft", "this is a station, so it takes no unit. To add, put spaces around the +"),
    ("print 12+50 after", "expected a break's name, but the line ends here"),
    ("print 1+50.1234567", "a station has at most 6 decimals"),
    ("road 0 to 9+00 in ft", "expected a station such as 12+50, but found `0`"),
    ("road 0+00 to 9+00", "expected `in ft` or `in m`, but the line ends here"),
    ("road 0+00 to 9+00 in yd", "expected `ft` or `m`, but found `yd`"),
    ("break b: 15+00 ahead = 12+00 back", "expected `back`, but found `ahead`"),
    ("break b: 12+00 back = 15+00", "expected `ahead`, but the line ends here"),
    ("print 1 places 13", "expected a number of decimal places from 0 to 12, but found `13`"),
  ] {
    expect reading(line) == message
  }

  expect reading("print {each("(", "-").repeat(300)}") == "this nests too deeply"
}

test "a slip is marked where it's written, and the first mistake in a line is the one reported" {
  for (value, marked) in [
    ("a * 1/2 in + b", "1/2 in"),
    ("1.2.3/2 in", "1.2.3/2 in"),
    ("a * 1,200 ft", "1,200"),
    ("round_up(1,2+00)", "1,2+00"),
    ("a * 12 ft -6 in / 2", "12 ft -6 in"),
    ("1.2.3 ft-6 in", "1.2.3"),
    ("12 ft-1.2.3 in", "1.2.3"),
    ("a + b except 1,200", "a + b"),
    ("a except b + c", "b + c"),
    ("a except b + 1,200", "1,200"),
  ] {
    line = "print {value}"
    _ = parse([copy line]) catch e {
      mark = e.found[0].mark
      expect line[mark.start..mark.end] == marked
      continue
    }

    panic("{line} was accepted")
  }
}

test "nothing on a line is ignored" {
  line = each(
    "road 0+00 to 9+00 in ft",
    "break b: 1+00 back = 2+00 ahead",
    "let x = 1 ft",
    "print 1 ft places 0",
  )
  extra = each("6", "in", "1+00", ")", "\"label\"")
  expect reading("{line} {extra}") == "expected the end of the line, but found `{extra}`"
}

test "a second qualifier of one kind doesn't replace the first" {
  word = each("after", "before")
  expect reading("let x = 1+00 {word} a {word} b")
    == "expected the end of the line, but found `{word}`"
}

test "no reserved word can be a name" {
  word = each("after", "as", "before", "except", "places", "to", "within")
  expect reading("let {word} = 1") == "expected a name for the value, but found `{word}`"
}

test "an expression nests 200 deep, and no deeper" {
  expect reading("print {"(".repeat(199)}1{")".repeat(199)}") == "print"
  expect reading("print {"(".repeat(200)}1{")".repeat(200)}") == "this nests too deeply"
}

test "every faulty line is reported, and comments and blank lines are skipped" {
  expect parse(["", "  # note", "print 1 # one"]).statements.size == 1
  _ = parse(["let", "print 1", "oops"]) catch e {
    expect e.found.map(mistake => mistake.mark.line) == [0, 2]
    return
  }

  expect false
}
