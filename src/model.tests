// Compares whole runs with a surveyor who walks a short road a foot at a time, and writes down the
// station on every stake. The surveyor uses none of the program's code.
import ./report

type Small = Int where 0 <= it <= 11

// Walk `feet` + 1 feet, and then renumber.
data Leg { feet: Small, ahead: Small }

data Stake { station: Int, feet_walked: Int, breaks_passed: Int }

data Survey { file: List<Text>, stakes: List<Stake>, jumps: List<(Int, Int)> }

fn written(station: Int) -> Text { "0+{station.zero_pad(2)}" }

fn survey(legs: [Leg]) -> Survey {
  var stakes: List<Stake> = [Stake { station: 2, feet_walked: 0, breaks_passed: 0 }]
  var jumps = List<(Int, Int)>(), file = List<Text>()
  for leg in legs.first_items(4) {
    walk(edit stakes, leg.feet + 1)
    here = stakes[stakes.size - 1]
    if leg.ahead == here.station { continue }
    line = "break b{jumps.size}: {written(here.station)} back = {written(leg.ahead)} ahead"

    // A break can't have both stations of an earlier one, so the numbering carries on instead.
    if jumps.has((here.station, leg.ahead)) {
      expect report.run(file + [line, "road 0+02 to 0+99 in ft"]) fails _
      continue
    }

    file.push(line)
    jumps.push((here.station, leg.ahead))
    stakes.push(Stake { ..here, station: leg.ahead, breaks_passed: jumps.size })
  }

  walk(edit stakes, 3)
  file.push("road 0+02 to {written(stakes[stakes.size - 1].station)} in ft")
  Survey { file, stakes, jumps }
}

fn walk(edit stakes: List<Stake>, feet: Int) {
  for _ in 0..feet {
    here = stakes[stakes.size - 1]
    stakes.push(Stake { ..here, station: here.station + 1, feet_walked: here.feet_walked + 1 })
  }
}

fn Survey.qualifiers(self, stake: Stake) -> Text {
  after = if stake.breaks_passed > 0 { " after b{stake.breaks_passed - 1}" } else { "" }
  before = if stake.breaks_passed < @jumps.size { " before b{stake.breaks_passed}" } else { "" }
  after + before
}

fn Survey.spelled(self, stake: Stake) -> Text { written(stake.station) + @qualifiers(stake) }

// Returns the words of the report's one row.
fn Survey.print(self, expression: Str) -> List<Text> {
  report.run(@file + ["print \"\" {expression}"]).words().map(word => "{word}")
}

test "a station is accepted only if exactly one stake has it" (legs: List<Leg>) {
  road = survey(legs)
  start = road.spelled(road.stakes[0])
  for station in 0..25 {
    matches = road.stakes.filter(stake => stake.station == station)
    words = road.print("{written(station)} - {start} places 0") catch e {
      expect matches.size != 1
      [mistake] = e.found else panic("the line has one mistake")
      expect mistake.mark.line == road.file.size
      expect mistake.message.contains("occurs") == (matches.size > 1)
      if matches.is_empty() {
        for line, (back, ahead) in road.jumps {
          expect mistake.notes.any(note => note.mark.line == line) == (back < station < ahead)
        }
      }

      continue
    }

    expect matches.map(stake => "{stake.feet_walked}") == [words[0]]
  }
}

test "a printed station names the place that it was printed for" (legs: List<Leg>, pick: u8) {
  road = survey(legs)
  stake = road.stakes[Int(pick) % road.stakes.size]
  printed = road.print(road.spelled(stake)).join(" ")
  expect road.print("{printed} - {road.spelled(road.stakes[0])} places 0")[0]
    == "{stake.feet_walked}"
}

test "lengths and tapers match a walk along the road, however they're split" (
  legs: List<Leg>,
  picks: [u8; 3],
  first_width: Small,
  last_width: Small,
) {
  road = survey(legs)
  [from, cut, to] = picks
      .map(pick => Int(pick) % road.stakes.size)
      .sorted()
      .map(at => road.stakes[at])
    else panic("there are three picks")
  length = to.feet_walked - from.feet_walked
  whole = "{road.spelled(from)} to {road.spelled(to)}"
  left = "{road.spelled(from)} to {road.spelled(cut)}"
  right = "{road.spelled(cut)} to {road.spelled(to)}"
  expect road.print("{whole} places 0")[0] == "{length}"
  expect road.print("length({left}) + length({right}) places 0")[0] == "{length}"
  expect road.print("({left}) + ({right})") == road.print(whole)

  // Each foot is as wide as the taper at its middle. Times 2 * length, that's a whole number.
  var scaled_area = 0
  for foot in 0..cut.feet_walked - from.feet_walked {
    scaled_area += 2 * length * first_width + (last_width - first_width) * (2 * foot + 1)
  }

  taper = "{whole} width {first_width} ft to {last_width} ft"
  expect road.print("({taper} within {left}) * {2 * length} as ft2 places 12")[0]
    == "{scaled_area.with_commas()}.000000000000"
  expect road.print("area({taper} within {left}) + area({taper} within {right}) as ft2 places 12")
    == road.print("{taper} as ft2 places 12")
}

// Returns the stakes that a station with these qualifiers could be, in the order that they're
// passed.
fn Survey.stakes_named(self, station: Int, after: Int?, before: Int?) -> List<Stake> {
  @stakes.filter(
    stake => stake.station == station
      and (if after is some(jump) { stake.breaks_passed > jump } else { true })
      and (if before is some(jump) { stake.breaks_passed <= jump } else { true })
  )
}

test "a range's end is accepted only if exactly one stake from its start on has it" (
  legs: List<Leg>,
  picks: [u8; 3],
) {
  road = survey(legs)
  start = road.stakes[Int(picks[0]) % road.stakes.size]

  // About half of the ends have each kind of qualifier.
  some_break = picks.map(pick => Int(pick) % (2 * road.jumps.size + 1))
  after: Int? = if some_break[1] < road.jumps.size { some_break[1] } else { none }
  before: Int? = if some_break[2] < road.jumps.size { some_break[2] } else { none }
  qualifiers =
    (after.map(jump => " after b{jump}") else "") + (before.map(jump => " before b{jump}") else "")

  for station in 0..25 {
    named = road.stakes_named(station, after, before)
    to_come = named.filter(stake => stake.feet_walked >= start.feet_walked)
    words = road.print("{road.spelled(start)} to {written(station)}{qualifiers} places 0") catch e {
      expect to_come.size != 1
      [mistake] = e.found else panic("the line has one mistake")
      expect mistake.message.contains("runs backward")
        == (to_come.is_empty() and not named.is_empty())
      expect mistake.message.contains(": write `") == (to_come.size > 1)
      continue
    }

    expect to_come.map(stake => "{stake.feet_walked - start.feet_walked}") == [words[0]]
    expect words == road.print("{road.spelled(start)} to ({road.spelled(to_come[0])}) places 0")
  }
}

const vocabulary: List<Text> = [
  "0+02", "0+04", "0+07", "0+02 to 0+04", "after", "before", "b0", "to", "width", "within",
  "except", "+", "-", "*", "/", "(", ")", ",", "0", "2 ft", "3 ton", "%", "as", "ft", "places",
  "length(", "area(", "start(", "end(", "round_up(", "lane", "\"é\"", "#", "é",
]

test "any words give a report, or mistakes that can be shown" (picks: List<u8>) {
  lines: List<Text> = [
    "road 0+00 to 0+20 in ft",
    "break b0: 0+08 back = 0+06 ahead",
    "let lane = 0+00 to 0+20 width 0 ft to 9 ft",
    "print {picks.map(pick => vocabulary[Int(pick) % vocabulary.size]).join(" ")}",
  ]
  _ = report.run(lines) catch e {
    expect e.found.size == 1 and e.found[0].show("job", lines).starts_with("job:4:")
  }
}
