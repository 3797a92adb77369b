// Lines that could be read two ways, and those that come close but can't.
import ../helpers { job, outcome, printed, report_of, route }

// A line that's added to this is line 9.
const site = """
  road 10+00 to 50+00 in ft
  material surface: 145 lb/ft3
  material binder: 150 lb/ft3
  let lane = 10+00 to 20+00 width 12 ft
  let ramp = 15+00 to 16+00 width 12 ft
  let bridge = 15+00 to 16+00
  let a = 10+00 to 12+00
  let b = 14+00 to 18+00
  """

fn dash_refusal(feet: Str, inches: Str) -> Text {
  "9: a dash between feet and inches could be read two ways: write `({feet} ft + {inches} in)` to add them, or `{feet} ft - {inches} in` to subtract"
}

test "feet and inches with a dash aren't subtracted" {
  expect printed(site, "10+00 to 20+00 width 12 ft-6 in as ft2") == dash_refusal("12", "6")
  expect printed(site, "10+00 to 20+00 width (12 ft + 6 in) as ft2") == "12,500.00 ft2"
  expect printed(site, "10+00 to 20+00 width 12 ft - 6 in as ft2") == "11,500.00 ft2"
  expect printed(site, "12 ft-2 ft") == "10.00 ft"
}

type Amount = Int where 0 <= it <= 99

table Blank | text: Str {
  nothing   | ""
  space     | " "
  spaces    | "  "
  tab       | "\t"
}

// Lines that take a length, which goes in place of the `?`.
const uses_of_a_length: List<Text> = [
  "print \"\" ? as in",
  "print \"\" -? as in",
  "print \"\" 1 yd - 2 * ? / 3 + 1 in",
  "print \"\" 20+00 + ?",
  "print \"\" round_up(1 mi, (100 yd + ?))",
  "print \"\" a width 0 ft to 100 yd + ? except bridge",
  "print \"\" lane depth 100 yd + ? of surface",
  "print \"\" lane every 100 yd + ?",
  "material mix: 9 lb/ft2 / (100 yd + ?)",
  "let unused = ?",
]

test "a minus subtracts, unless it could be the dash of feet and inches, wherever it stands" (
  feet: Amount,
  tenths: Amount,
  before: Blank,
  after: Blank,
  before_unit: Blank,
) {
  inches = "{tenths / 10}.{tenths % 10}".trim_suffix(".0")
  (left, right) = ("{feet}{before_unit.text}ft", "{inches}{before_unit.text}in")
  minus = "{before.text}-{after.text}"
  for line in uses_of_a_length {
    subtracted = outcome("{site}\n{line.replace("?", "({left}) - ({right})")}")
    expect not subtracted.starts_with("9: ")
    expect outcome("{site}\n{line.replace("?", "{left}{minus}{right}")}")
      == if before is :nothing or after is :nothing {
        dash_refusal("{feet}", inches)
      } else {
        subtracted
      }
  }

  // The two ways that the message offers give the two meanings.
  for (way, sign) in [("({feet} ft + {inches} in)", 1), ("{feet} ft - {inches} in", -1)] {
    expect printed(site, "{way} as in")
      == printed(site, "{120 * feet + sign * tenths} in / 10 as in")
  }
}

test "no other minus is taken for that dash" (before: Blank, after: Blank) {
  for (left, right) in [
    ("12 ft", "2 ft"),
    ("12 in", "6 in"),
    ("18 in", "1 ft"),
    ("4 yd", "6 in"),
    ("12 ft", "6 cm"),
    ("12 ft2", "6 in2"),
    ("12 ft2/ft", "6 in"),
    ("12 ft", "6 in/ft * 2 ft"),
    ("(12 ft)", "6 in"),
    ("12 ft", "(6 in)"),
    ("12 ft", "-6 in"),
    ("12 ft * 2", "6 in"),
    ("12 ft", "2 * 3 in"),
    ("20+00", "6 in"),
  ] {
    subtracted = printed(site, "({left}) - ({right})")
    expect not subtracted.starts_with("9: ")
    expect printed(site, "{left}{before.text}-{after.text}{right}") == subtracted
  }
}

const strip_refusal = "9: a strip can't be subtracted: use `except` to take stations out, or area(...) to deduct an area"

test "a strip isn't subtracted, but an area is" {
  for expression in [
    "lane - (15+00 to 25+00 width 12 ft)",
    "lane - ramp",
    "lane - 100 ft2 - ramp",
    "2 * (lane -ramp)",
    "lane - (ramp + ramp)",
    "lane - (ramp except bridge)",
    "5000 ft2 - ramp",
    "1 ton - ramp",
    "20+00 - ramp",
    "bridge - ramp",
    "(lane depth 2 in of surface) - ramp",
  ] {
    expect printed(site, expression) == strip_refusal
  }

  for (expression, area) in [
    ("lane except 15+00 to 25+00", "6,000.00"),
    ("lane - area(ramp) - 100 ft2", "10,700.00"),
    ("-ramp", "-1,200.00"),
    ("lane + -ramp", "10,800.00"),
    ("lane - ramp / 2", "11,400.00"),
  ] {
    expect printed(site, "{expression} as ft2") == "{area} ft2"
  }
}

fn sum_refusal(operator: Str) -> Text {
  "9: a sum before `{operator}` could be read two ways: add parentheses"
}

test "a cut after a sum doesn't cut all of it" {
  expect printed(site, "lane + ramp except bridge") == sum_refusal("except")
  expect printed(site, "a + b within bridge") == sum_refusal("within")

  (under, over) = ("(lane depth 3 in of binder)", "(lane depth 2 in of surface)")
  expect printed(site, "weight({under} + {over} of surface)") == sum_refusal("of")

  for (expression, area) in [
    ("lane + (ramp except bridge)", "12,000.00"),
    ("(lane + ramp) except bridge", "10,800.00"),
    ("10+00 to 20+00 width 12 ft + 2 ft except bridge", "12,600.00"),
    ("a + b width 12 ft except bridge", "6,000.00"),
    ("10+00 to 19+00 + 100 ft except bridge width 12 ft", "10,800.00"),
  ] {
    expect printed(site, "{expression} as ft2") == "{area} ft2"
  }

  expect outcome("{site}\nlet both = lane + ramp\nprint both except bridge as ft2")
    .ends_with("10,800.00 ft2")
  expect printed(site, "lane depth 1 in + 1 in of surface") == ": surface 145.00 ton 10+00 to 20+00"
}

// What can be both added and cut, and a step that leads on from each to the next.
table Kind | measure: Str | onward: Str                   | next: Kind {
  ranges   | "length"     | "width 10 ft + 2 ft"          | :strips
  strips   | "area"       | "depth 1 in + 1 in of binder" | :layers
  layers   | "weight"     | "of binder"                   | :layers
}

fn Kind.terms(self) -> List<Text> {
  match self {
    :ranges => ["a", "(19+00 to 21+00)", "b"]
    :strips => ["(b width 4 ft)", "lane", "ramp"]
    :layers => ["lane", "ramp", "a width 4 ft"].map(strip => "({strip} depth 2 in of binder)")
  }
}

type Move = within | except | onward
type Moves = List<Move> where 1 <= it.size <= 4
type TermCount = Int where 1 <= it <= 3

test "a line gives what its steps do when each is named, unless it cuts a bare sum" (
  first_kind: Kind,
  count: TermCount,
  enclosed: TermCount,
  moves: Moves,
) {
  // Parentheses go around the first few terms, which may be all of them.
  terms = first_kind.terms()
  inside = min(enclosed, count)
  var value = if inside == 1 { "{terms[0]}" } else { "({terms[..inside].join(" + ")})" }
  for term in terms[inside..count] { value.add(" + {term}") }

  var named = "let v0 = {value}", kind = first_kind, refusal: Text? = none
  for at, move in moves {
    step = match move {
      :within => "within 11+00 to 19+00 + 50 ft"
      :except => "except bridge"
      :onward => kind.onward
    }

    (operator, _) = step.cut(' ')
    if at == 0 and inside < count and operator is "within" | "except" | "of" {
      refusal = sum_refusal(operator)
    }

    value.add(" {step}")
    named.add("\nlet v{at + 1} = v{at} {step}")
    if move is :onward { kind = kind.next }
  }

  for line in [
    "print \"\" ?",
    "print \"\" 2 * {kind.measure}(?)",
    "print \"\" (?) except 11+00 to 11+50 every 300 ft",
    "let unused = ?",
  ] {
    stepwise = outcome("{site}\n{named}\n{line.replace("?", "v{moves.size}")}")
    expect outcome("{site}\n{line.replace("?", value)}") == (refusal else stepwise)
  }
}

test "a break that's entered twice doesn't add its length twice" {
  mill = "30+00 back = 28+00 ahead"
  whole = "print \"\" length(10+00 to 50+00)"
  expect outcome("{site}\nbreak mill: {mill}\n{whole}") == "4,200.00 ft"
  expect outcome("{site}\nbreak mill: {mill}\nbreak mill2: 30+00.00 back = 28+00 ahead\n{whole}")
    == "10: break mill2 has the same stations as break mill: enter each break once"

  sharing = "break yard: 30+00 back = 29+00 ahead\nbreak farm: 31+00 back = 29+00 ahead"
  expect outcome("{site}\nbreak mill: {mill}\n{sharing}\n{whole}") == "4,500.00 ft"
}

const pounds_refusal = "9: this `#` could be read two ways: write `lb` for pounds, or put a space on each side of the `#` to begin a comment"

test "a `#` for pounds doesn't hide the rest of its line" {
  for rate in ["110#", "110#/yd2", "110 #/yd2"] {
    expect printed(site, "lane * {rate}") == pounds_refusal
  }

  expect printed(site, "lane * 110 lb/yd2") == "73.33 ton"
  expect printed(site, "110 # a note") == "110.00"
  expect outcome("{site}\nprint \"At 110#/yd2\" lane * 110 lb/yd2 # was 110#/yd2")
    == "At 110#/yd2 73.33 ton"
}

// Each way that a line can end, and whether that's with a number.
const endings: List<(Text, Bool)> = [
  ("print lane * 110", true),
  ("print lane * 0.5", true),
  ("print round_up(7, 2) - -1", true),
  ("print lane places 0", true),
  ("let unused = 110", true),
  ("material mix: binder * 1", true),
  ("print 10+00 to 20+00", false),
  ("print 10+00.5", false),
  ("print 12 ft", false),
  ("print lane as yd2", false),
  ("print 5%", false),
  ("print (110)", false),
  ("let v2 = 1\nprint v2", false),
  ("print \"110#/yd2\" lane", false),
  ("break mill: 30+00 back = 28+00 ahead", false),
  ("print 110 # not 110", false),
  ("", false),
]

test "a `#` begins a comment that changes nothing, unless it could mean pounds" (
  before: Blank,
  after: Blank,
  picks: List<u8>,
) {
  words = ["/", "yd2", " ", "#", "110", "\"", "* 2"]
  remark = "{after.text}{picks.map(pick => words[Int(pick) % words.size]).join("")}"
  could_be_pounds = before is :nothing or remark.starts_with("/")
  for (line, ends_with_number) in endings {
    plain = outcome("{site}\n{line}")
    expect not plain.starts_with("9: ")
    expect outcome("{site}\n{line}{before.text}#{remark}")
      == if ends_with_number and could_be_pounds { pounds_refusal } else { plain }

    // The way that the message gives to begin a comment always works.
    expect outcome("{site}\n{line} # {remark}") == plain
  }
}

const comma_in_number = "4: a comma between digits could be read two ways: write a number as 1200 or 2.5, or put a space after the comma"

test "a comma in a number doesn't give round_up its step" {
  expect printed(route, "round_up(10000 yd2 / 1,200 yd2)") == comma_in_number
  expect printed(route, "round_up(1,116.50 / 20)") == comma_in_number
}

type Digits = Int where 0 <= it <= 999_999

test "a number that's written with a comma is never read as two, wherever it stands" (
  before: Digits,
  after: Digits,
) {
  for number in ["{before},{after}", (1_000 + before).with_commas(), "{before},{after}.50"] {
    for expression in [
      "round_up({number})",
      "round_up({number} / 20)",
      "round_up(7 yd2 * {number} yd2)",
      "round_up({number} ton, 5 ton)",
      "length(10+00 to 10+00 + {number} ft)",
      "2 * {number}",
    ] {
      expect printed(route, expression) == comma_in_number
    }
  }

  // A comma that can't be part of a number still comes between two.
  for pair in ["{before}.0,1", "{before} ,1", "{before}, 1", "({before}),1", "{before},.5"] {
    expect printed(route, "round_up({pair}) places 0") == before.with_commas()
  }
}

test "a name over a number with a unit divides by that unit" {
  expect outcome("{route}\nlet n = 3\nprint \"\" 1200 ft2 * n/4 in") == "10,800.00 ft"
}

const flare = """
  road 0+00 to 50+00 in ft
  break creek: 12+00 back = 15+00 ahead
  let flare = 10+00 to 23+00
  let bridge = 21+00 to 25+00
  """

const taper_after_cut = "a taper after a cut could be read two ways: taper first and cut afterward, or put the cut range in parentheses to taper what's left"

test "a taper straight after a cut is refused, whatever the cut removes" {
  cut = each(
    "flare except bridge",
    "flare within 0+00 to 50+00",
    "flare except 40+00 to 41+00",
    "flare except flare",
    "flare except (bridge)",
    "(flare) except bridge",
    "(flare except bridge) within flare",
    "flare except 16+00 to 17+00 within 17+00 to 20+00",
  )
  widths = each("0 ft to 12 ft", "12 ft to 12 ft", "(0 ft to 12 ft)", "grow")
  line = each(
    "print \"Flare\" {cut} width {widths} as ft2",
    "let unused = 2 * ({cut} width {widths} except bridge)",
  )
  expect outcome("{flare}\nlet grow = 0 ft to 12 ft\n{line}") == "6: {taper_after_cut}"
}

test "a taper may come before a cut, or after one that's in parentheses or named" {
  file = """
    {flare}
    let left = flare except bridge
    print "Taper, then cut" flare width 0 ft to 12 ft except bridge as ft2
    print "Cut, then taper" (flare except bridge) width 0 ft to 12 ft as ft2
    print "Named" left width 0 ft to 12 ft as ft2
    print "Constant" flare except bridge width 12 ft as ft2
    """
  expect report_of(file) == [
    "Taper, then cut  3,840.00  ft2",
    "Cut, then taper  4,800.00  ft2",
    "Named            4,800.00  ft2",
    "Constant         9,600.00  ft2",
  ]
}

test "the README's tapers and cuts" {
  for (expression, expected) in [
    ("10+00 to 20+00 width 0 ft to 12 ft except 18+00 to 22+00", "3,840.00 ft2"),
    ("(10+00 to 20+00 except 18+00 to 22+00) width 0 ft to 12 ft", "4,800.00 ft2"),
    ("10+00 to 20+00 except 18+00 to 22+00 width 0 ft to 12 ft", "2: {taper_after_cut}"),
  ] {
    expect outcome("road 0+00 to 50+00 in ft\nprint \"\" {expression} as ft2") == expected
  }
}

test "a depth's taper is refused on broken road, and after a cut that isn't in parentheses or named" {
  broken =
    "a depth that tapers needs an unbroken strip. Taper the whole of it, and then use `except`"
  after_cut = "a taper after a cut could be read two ways: taper first and cut afterward, or put the cut strip in parentheses to taper what's left"
  for (surface, message) in [
    ("lane except 44+00 to 46+00", broken),
    ("(lane except 44+00 to 46+00)", broken),
    ("lane + (10+00 to 11+00 width 1 ft)", broken),
    ("lane except 48+00 to 50+00", after_cut),
    ("lane within 10+00 to 50+00", after_cut),
    ("lane within 10+00 to 11+00", after_cut),
    ("10+00 to 20+00 except 18+00 to 22+00 width 12 ft", after_cut),
    ("(10+00 to 20+00) within (10+00 to 20+00) width 12 ft", after_cut),
  ] {
    for depths in ["0 in to 3 in", "2 in to 2 in", "(0 in to 3 in)", "grow"] {
      constant = "print {surface} depth 2 in of surface"
      expect outcome(
        "{job}\nlet grow = 0 in to 3 in\n{constant}\nprint {surface} depth {depths} of surface"
      ) == "9: {message}"
    }
  }
}
