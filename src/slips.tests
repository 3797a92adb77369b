// Runs whole files with a line that can't settle what its writer meant.
import ./helpers { outcome, printed }

// A line that's added to this is line 9.
const site = """
  road 10+00 to 50+00 in ft
  material surface: 145 lb/ft3
  material binder: 150 lb/ft3
  let lane = 10+00 to 20+00 width 12 ft
  let ramp = 15+00 to 16+00 width 12 ft
  let bridge = 15+00 to 16+00
  let a = 10+00 to 12+00
  let b = 14+00 to 18+00
  """

fn dash_refusal(feet: Str, inches: Str) -> Text {
  "9: a dash between feet and inches could be read two ways: write `({feet} ft + {inches} in)` to add them, or `{feet} ft - {inches} in` to subtract"
}

test "feet and inches with a dash aren't subtracted" {
  expect printed(site, "10+00 to 20+00 width 12 ft-6 in as ft2") == dash_refusal("12", "6")
  expect printed(site, "10+00 to 20+00 width (12 ft + 6 in) as ft2") == "12,500.00 ft2"
  expect printed(site, "10+00 to 20+00 width 12 ft - 6 in as ft2") == "11,500.00 ft2"
  expect printed(site, "12 ft-2 ft") == "10.00 ft"
}

type Amount = Int where 0 <= it <= 99

table Blank | text: Str {
  nothing   | ""
  space     | " "
  spaces    | "  "
  tab       | "\t"
}

// Lines that take a length, which goes in place of the `?`.
const uses_of_a_length: List<Text> = [
  "print \"\" ? as in",
  "print \"\" -? as in",
  "print \"\" 1 yd - 2 * ? / 3 + 1 in",
  "print \"\" 20+00 + ?",
  "print \"\" round_up(1 mi, (100 yd + ?))",
  "print \"\" a width 0 ft to 100 yd + ? except bridge",
  "print \"\" lane depth 100 yd + ? of surface",
  "print \"\" lane every 100 yd + ?",
  "material mix: 9 lb/ft2 / (100 yd + ?)",
  "let unused = ?",
]

test "a minus subtracts, unless it could be the dash of feet and inches, wherever it stands" (
  feet: Amount,
  tenths: Amount,
  before: Blank,
  after: Blank,
  before_unit: Blank,
) {
  inches = "{tenths / 10}.{tenths % 10}".trim_suffix(".0")
  (left, right) = ("{feet}{before_unit.text}ft", "{inches}{before_unit.text}in")
  minus = "{before.text}-{after.text}"
  for line in uses_of_a_length {
    subtracted = outcome("{site}\n{line.replace("?", "({left}) - ({right})")}")
    expect not subtracted.starts_with("9: ")
    expect outcome("{site}\n{line.replace("?", "{left}{minus}{right}")}")
      == if before is :nothing or after is :nothing {
        dash_refusal("{feet}", inches)
      } else {
        subtracted
      }
  }

  // The two ways that the message offers give the two meanings.
  for (way, sign) in [("({feet} ft + {inches} in)", 1), ("{feet} ft - {inches} in", -1)] {
    expect printed(site, "{way} as in")
      == printed(site, "{120 * feet + sign * tenths} in / 10 as in")
  }
}

test "no other minus is taken for that dash" (before: Blank, after: Blank) {
  for (left, right) in [
    ("12 ft", "2 ft"),
    ("12 in", "6 in"),
    ("18 in", "1 ft"),
    ("4 yd", "6 in"),
    ("12 ft", "6 cm"),
    ("12 ft2", "6 in2"),
    ("12 ft2/ft", "6 in"),
    ("12 ft", "6 in/ft * 2 ft"),
    ("(12 ft)", "6 in"),
    ("12 ft", "(6 in)"),
    ("12 ft", "-6 in"),
    ("12 ft * 2", "6 in"),
    ("12 ft", "2 * 3 in"),
    ("20+00", "6 in"),
  ] {
    subtracted = printed(site, "({left}) - ({right})")
    expect not subtracted.starts_with("9: ")
    expect printed(site, "{left}{before.text}-{after.text}{right}") == subtracted
  }
}

const strip_refusal = "9: a strip can't be subtracted: use `except` to take stations out, or area(...) to deduct an area"

test "a strip isn't subtracted, but an area is" {
  for expression in [
    "lane - (15+00 to 25+00 width 12 ft)",
    "lane - ramp",
    "lane - 100 ft2 - ramp",
    "2 * (lane -ramp)",
    "lane - (ramp + ramp)",
    "lane - (ramp except bridge)",
    "5000 ft2 - ramp",
    "1 ton - ramp",
    "20+00 - ramp",
    "bridge - ramp",
    "(lane depth 2 in of surface) - ramp",
  ] {
    expect printed(site, expression) == strip_refusal
  }

  for (expression, area) in [
    ("lane except 15+00 to 25+00", "6,000.00"),
    ("lane - area(ramp) - 100 ft2", "10,700.00"),
    ("-ramp", "-1,200.00"),
    ("lane + -ramp", "10,800.00"),
    ("lane - ramp / 2", "11,400.00"),
  ] {
    expect printed(site, "{expression} as ft2") == "{area} ft2"
  }
}

fn sum_refusal(operator: Str) -> Text {
  "9: a sum before `{operator}` could be read two ways: add parentheses"
}

test "a cut after a sum doesn't cut all of it" {
  expect printed(site, "lane + ramp except bridge") == sum_refusal("except")
  expect printed(site, "a + b within bridge") == sum_refusal("within")

  (under, over) = ("(lane depth 3 in of binder)", "(lane depth 2 in of surface)")
  expect printed(site, "weight({under} + {over} of surface)") == sum_refusal("of")

  for (expression, area) in [
    ("lane + (ramp except bridge)", "12,000.00"),
    ("(lane + ramp) except bridge", "10,800.00"),
    ("10+00 to 20+00 width 12 ft + 2 ft except bridge", "12,600.00"),
    ("a + b width 12 ft except bridge", "6,000.00"),
    ("10+00 to 19+00 + 100 ft except bridge width 12 ft", "10,800.00"),
  ] {
    expect printed(site, "{expression} as ft2") == "{area} ft2"
  }

  expect outcome("{site}\nlet both = lane + ramp\nprint both except bridge as ft2")
    .ends_with("10,800.00 ft2")
  expect printed(site, "lane depth 1 in + 1 in of surface") == ": surface 145.00 ton 10+00 to 20+00"
}

// What can be both added and cut, and a step that leads on from each to the next.
table Kind | measure: Str | onward: Str                   | next: Kind {
  ranges   | "length"     | "width 10 ft + 2 ft"          | :strips
  strips   | "area"       | "depth 1 in + 1 in of binder" | :layers
  layers   | "weight"     | "of binder"                   | :layers
}

fn Kind.terms(self) -> List<Text> {
  match self {
    :ranges => ["a", "(19+00 to 21+00)", "b"]
    :strips => ["(b width 4 ft)", "lane", "ramp"]
    :layers => ["lane", "ramp", "a width 4 ft"].map(strip => "({strip} depth 2 in of binder)")
  }
}

type Move = within | except | onward
type Moves = List<Move> where 1 <= it.size <= 4
type TermCount = Int where 1 <= it <= 3

test "a line gives what its steps do when each is named, unless it cuts a bare sum" (
  first_kind: Kind,
  count: TermCount,
  enclosed: TermCount,
  moves: Moves,
) {
  // Parentheses go around the first few terms, which may be all of them.
  terms = first_kind.terms()
  inside = min(enclosed, count)
  var value = if inside == 1 { "{terms[0]}" } else { "({terms[..inside].join(" + ")})" }
  for term in terms[inside..count] { value.add(" + {term}") }

  var named = "let v0 = {value}", kind = first_kind, refusal: Text? = none
  for at, move in moves {
    step = match move {
      :within => "within 11+00 to 19+00 + 50 ft"
      :except => "except bridge"
      :onward => kind.onward
    }

    (operator, _) = step.cut(' ')
    if at == 0 and inside < count and operator is "within" | "except" | "of" {
      refusal = sum_refusal(operator)
    }

    value.add(" {step}")
    named.add("\nlet v{at + 1} = v{at} {step}")
    if move is :onward { kind = kind.next }
  }

  for line in [
    "print \"\" ?",
    "print \"\" 2 * {kind.measure}(?)",
    "print \"\" (?) except 11+00 to 11+50 every 300 ft",
    "let unused = ?",
  ] {
    stepwise = outcome("{site}\n{named}\n{line.replace("?", "v{moves.size}")}")
    expect outcome("{site}\n{line.replace("?", value)}") == (refusal else stepwise)
  }
}

test "a break that's entered twice doesn't add its length twice" {
  mill = "30+00 back = 28+00 ahead"
  whole = "print \"\" length(10+00 to 50+00)"
  expect outcome("{site}\nbreak mill: {mill}\n{whole}") == "4,200.00 ft"
  expect outcome("{site}\nbreak mill: {mill}\nbreak mill2: 30+00.00 back = 28+00 ahead\n{whole}")
    == "10: break mill2 has the same stations as break mill: enter each break once"

  sharing = "break yard: 30+00 back = 29+00 ahead\nbreak farm: 31+00 back = 29+00 ahead"
  expect outcome("{site}\nbreak mill: {mill}\n{sharing}\n{whole}") == "4,500.00 ft"
}

const pounds_refusal = "9: this `#` could be read two ways: write `lb` for pounds, or put a space on each side of the `#` to begin a comment"

test "a `#` for pounds doesn't hide the rest of its line" {
  for rate in ["110#", "110#/yd2", "110 #/yd2"] {
    expect printed(site, "lane * {rate}") == pounds_refusal
  }

  expect printed(site, "lane * 110 lb/yd2") == "73.33 ton"
  expect printed(site, "110 # a note") == "110.00"
  expect outcome("{site}\nprint \"At 110#/yd2\" lane * 110 lb/yd2 # was 110#/yd2")
    == "At 110#/yd2 73.33 ton"
}

// Each way that a line can end, and whether that's with a number.
const endings: List<(Text, Bool)> = [
  ("print lane * 110", true),
  ("print lane * 0.5", true),
  ("print round_up(7, 2) - -1", true),
  ("print lane places 0", true),
  ("let unused = 110", true),
  ("material mix: binder * 1", true),
  ("print 10+00 to 20+00", false),
  ("print 10+00.5", false),
  ("print 12 ft", false),
  ("print lane as yd2", false),
  ("print 5%", false),
  ("print (110)", false),
  ("let v2 = 1\nprint v2", false),
  ("print \"110#/yd2\" lane", false),
  ("break mill: 30+00 back = 28+00 ahead", false),
  ("print 110 # not 110", false),
  ("", false),
]

test "a `#` begins a comment that changes nothing, unless it could mean pounds" (
  before: Blank,
  after: Blank,
  picks: List<u8>,
) {
  words = ["/", "yd2", " ", "#", "110", "\"", "* 2"]
  remark = "{after.text}{picks.map(pick => words[Int(pick) % words.size]).join("")}"
  could_be_pounds = before is :nothing or remark.starts_with("/")
  for (line, ends_with_number) in endings {
    plain = outcome("{site}\n{line}")
    expect not plain.starts_with("9: ")
    expect outcome("{site}\n{line}{before.text}#{remark}")
      == if ends_with_number and could_be_pounds { pounds_refusal } else { plain }

    // The way that the message gives to begin a comment always works.
    expect outcome("{site}\n{line} # {remark}") == plain
  }
}
