import ./helpers { route }
import ./road { ticks_per_unit }

// Returns the station's distance from the start, or else the mistake and the lines that it cites.
fn located(header: Str, station: Str) -> Text {
  program = syntax.parse(source.split_lines("{header}\nlet x = {station}"))
  declared = program.road else panic("each header has a road")
  :define(_, value) = program.statements[0] else panic("that's a definition")
  :station(place) = value.form else panic("that's a station")
  position = Alignment.new(declared, program.breaks).resolve(place, value.mark) catch e {
    return "{e.mark.line_number()}: {e.message} {e.notes.map(note => note.mark.line_number())}"
  }

  "{position / ticks_per_unit}"
}

test "a station is measured along the road" {
  expect located(route, each("12+00", "15+00", "12+00 before mill")) == "200"
  expect located(route, "29+00 before mill") == "1600"
  expect located(route, "29+00 after mill") == "1800"
  expect located(route, "50+00") == "3900"
}

test "a station in a gap is refused with its break, whatever its qualifier" {
  expect located(route, each("13+50", "13+50 after creek", "13+50 before creek"))
    == "4: station 13+50 doesn't exist: it falls in the gap of break creek [2]"
}

test "a gap is blamed on each break that skips it, and on no other" {
  twice = "{route}\nbreak pond: 31+00 back = 35+00 ahead"
  expect located(twice, "33+00")
    == "5: station 33+00 doesn't exist: it falls in the gap of break pond [4]"
  expect located(
    "{twice}\nbreak loop: 36+00 back = 30+50 ahead\nbreak dam: 32+00 back = 34+00 ahead",
    "33+00",
  ) == "7: station 33+00 doesn't exist: it falls in the gap of break pond and of break dam [4, 6]"
}

test "a repeated station is refused until its qualifiers leave one stretch" {
  expect located(route, each("29+00", "29+00 after creek"))
    == "4: station 29+00 occurs twice: write `29+00 before mill` or `29+00 after mill` [3]"

  loops =
    "road 0+00 to 9+00 in ft\nbreak a: 5+00 back = 1+00 ahead\nbreak b: 4+00 back = 2+00 ahead"
  expect located(loops, "3+00")
    == "4: station 3+00 occurs 3 times: write `3+00 before a` or `3+00 after a before b` or `3+00 after b` [2, 3]"
  expect located(loops, "3+00 after a")
    == "4: station 3+00 occurs twice: write `3+00 after a before b` or `3+00 after b` [3]"
  expect located(loops, "3+00 after a before b") == "700"
}

test "both stations of a backward break need a qualifier" {
  station = each("30+00", "28+00")
  expect located(route, station)
    == "4: station {station} occurs twice: write `{station} before mill` or `{station} after mill` [3]"
  expect located(route, each("30+00 before mill", "28+00 after mill")) == "1700"
}

test "a station that one break skips and a later one restores names one place" {
  restored =
    "road 0+00 to 9+00 in ft\nbreak a: 2+00 back = 5+00 ahead\nbreak b: 6+00 back = 3+00 ahead"
  expect located(restored, "4+00") == "400"
  expect located(restored, "4+00 before b")
    == "4: station 4+00 isn't where its qualifier says. It occurs only as `4+00` [2]"
}

test "a station that's driven past, and skipped later, names one place" {
  skipped = "{route}\nbreak pond: 29+00 back = 35+00 ahead"
  expect located(skipped, "29+50") == "1650"
  expect located(skipped, "29+50 after mill")
    == "5: station 29+50 isn't where its qualifier says. It occurs only as `29+50` [4]"
}

test "other stations that name no place are refused" {
  expect located(route, "9+99.99") == "4: station 9+99.99 is off the road [1]"
  expect located(route, "20+00 after mill")
    == "4: station 20+00 isn't where its qualifier says. It occurs only as `20+00` []"
  expect located(route, "20+00 after pond") == "4: there's no break named pond []"
  expect located(route, "2+000") == "4: this road's stations have 2 digits after the + []"
}

test "a road that makes no sense is refused" {
  for (line, start) in [
    ("break mill: 40+00 back = 41+00 ahead", "4: line 3 already has a break named mill"),
    ("break b: 40+00 back = 40+00 ahead", "4: the numbering doesn't jump here"),
    ("break b: 20+00 back = 21+00 ahead", "4: this stretch would end at 20+00"),
    ("break b: 40+00 back = 50+00 ahead", "1: this stretch would end at 50+00"),
    ("break b: 4+000 back = 41+00 ahead", "4: this road's stations have 2 digits"),
    ("break b: 40+00 back = -9999999+00 ahead", "1: a road is at most a billion"),
  ] {
    expect located("{route}\n{line}", "11+00").starts_with(start)
  }
}

type Choice = Int where 0 <= it <= 2

test "the first break to repeat both stations of any earlier one is refused with that one's line" (
  jumps: List<(Choice, Choice)>,
) {
  var header = "road 10+00 to 50+00 in ft", length = 4_000, refusal: Text? = none
  for at, (back, ahead) in jumps {
    header.add("\nbreak b{at}: {30 + back}+00 back = {27 + ahead}+00 ahead")
    length += 100 * (3 + back - ahead)
    if refusal is none and jumps[..at].find((back, ahead)) is some(earlier) {
      refusal = "{at + 2}: break b{at} has the same stations as break b{earlier}: enter each break once [{earlier + 2}]"
    }
  }

  expect located(header, "50+00") == (refusal else "{length}")
}

test "both lines of a repeated break are shown, even if it jumps forward or repeats its name too" {
  expect located("{route}\nbreak again: 12+00 back = 15+00 ahead", "11+00")
    == "4: break again has the same stations as break creek: enter each break once [2]"
  expect located("{route}\nbreak mill: 30+00 back = 28+00 ahead", "11+00")
    == "4: break mill has the same stations as break mill: enter each break once [3]"
}
