// The road as the file declares it. This module turns written stations into places and back, and
// explains each station that it refuses.
import ./range { Range, Span }
import ./road { Allowed, Marker, Position, Road, Side, Station, Stretch, max_ticks }
import ./source { Mark, Mistake, Note }
import ./syntax { BreakLine, Name, QualifiedStation, RoadLine, StationLiteral }

part proofs/alignment

pub type Alignment {
  pub readonly road: Road,
  pub readonly declared: RoadLine,
  breaks: List<BreakLine>,
  break_indexes: Map<Text, Size>,
}
  // The road's stretches are the ones that the road and break lines declare.
  claim @road.stretches.size == @breaks.size + 1
  claim every i, stretch in @road.stretches {
    stretch.first == first_station(@declared, @breaks, i)
      and stretch.last == last_station(@declared, @breaks, i)
  }
  claim indexes_names(@break_indexes, @breaks)
  // No break is counted twice.
  claim every j, later in @breaks {
    every i in 0..j {
      @breaks[i].back.station != later.back.station
        or @breaks[i].ahead.station != later.ahead.station
    }
  }

// Once this many breaks have been passed, the numbering runs from first_station to last_station.
spec fn first_station(declared: RoadLine, breaks: [BreakLine], passed: Int) -> Int {
  if breaks.get(passed - 1) is some(jump) { jump.ahead.station } else { declared.first.station }
}

spec fn last_station(declared: RoadLine, breaks: [BreakLine], passed: Int) -> Int {
  if breaks.get(passed) is some(jump) { jump.back.station } else { declared.last.station }
}

// The real distance to a station, as a surveyor works it out: the difference in the numbering, less
// all that the breaks on the way have jumped.
spec fn distance(declared: RoadLine, passed: [BreakLine], station: Int) -> Int {
  station - declared.first.station - passed.sum(jump => jump.ahead.station - jump.back.station)
}

spec fn indexes_names(indexes: Map<Text, Size>, breaks: [BreakLine]) -> Bool {
  (every i, jump in breaks { indexes.get(jump.name.text) == i })
    and every name, i in indexes { i < breaks.size and breaks[i].name.text == name }
}

spec fn indexes_stations(indexes: Map<(Station, Station), Size>, breaks: [BreakLine]) -> Bool {
  (every i, jump in breaks { indexes.get((jump.back.station, jump.ahead.station)) == i })
    and every stations, i in indexes {
      i < breaks.size and (breaks[i].back.station, breaks[i].ahead.station) == stations
    }
}

// Whether a road line and its break lines keep all the rules for them.
spec fn is_a_road(declared: RoadLine, breaks: [BreakLine]) -> Bool {
  digits = declared.first.notation.digits
  declared.last.notation.digits == digits
    and (every i, jump in breaks {
      jump.back.notation.digits == digits
        and jump.ahead.notation.digits == digits
        and jump.back.station != jump.ahead.station
        and every earlier in breaks[..i] {
          earlier.name.text != jump.name.text
            and (earlier.back.station != jump.back.station
              or earlier.ahead.station != jump.ahead.station)
        }
    })
    and (every i in 0..=breaks.size {
      first_station(declared, breaks, i) < last_station(declared, breaks, i)
    })
    and distance(declared, breaks, declared.last.station) <= max_ticks
}

fn check_notation(literal: StationLiteral, declared: RoadLine) {
  digits = declared.first.notation.digits
  if literal.notation.digits != digits {
    fail literal.mark.mistake("this road's stations have {digits} digits after the +")
  }
}

// Adds the stretch that runs from one declared station to the next.
fn extend(edit built: Road, first: StationLiteral, last: StationLiteral) {
  if last.station <= first.station {
    fail Mistake {
      mark: last.mark,
      message: "this stretch would end at {last.text()}, which isn't past its start. Breaks are listed in the order that they're driven",
      notes: [Note { mark: first.mark, message: "the stretch starts here, at {first.text()}" }],
    }
  }

  built.extend(Stretch { first: first.station, last: last.station }) catch _ {
    fail last.mark.mistake("a road is at most a billion feet or meters long")
  }
}

pub fn Alignment.new(declared: RoadLine, breaks: [BreakLine]) -> Alignment {
  claim succeeds == is_a_road(declared, breaks)
  claim if succeeds { result.declared == declared and result.breaks == breaks }
  claim if succeeds {
    result.road.length == distance(declared, breaks, declared.last.station)
  }

  check_notation(declared.last, declared)
  var built = Road.new(), break_indexes = Map<Text, Size>(), first = declared.first
  var indexes_by_stations = Map<(Station, Station), Size>()
  for index, jump in breaks {
    invariant built.stretches.size == index, first.station == first_station(declared, breaks, index)
    invariant every i, stretch in built.stretches {
      stretch.first == first_station(declared, breaks, i)
        and stretch.last == last_station(declared, breaks, i)
    }

    invariant built.length == distance(declared, breaks[..index], first.station)
    invariant indexes_names(break_indexes, breaks[..index])
    invariant indexes_stations(indexes_by_stations, breaks[..index])
    invariant every passed in breaks[..index] {
      passed.back.notation.digits == declared.first.notation.digits
        and passed.ahead.notation.digits == declared.first.notation.digits
        and passed.back.station != passed.ahead.station
    }

    proof if is_a_road(declared, breaks) { the_end_is_furthest(declared, breaks, index) }
    check_notation(jump.back, declared)
    check_notation(jump.ahead, declared)
    stations = (jump.back.station, jump.ahead.station)
    if indexes_by_stations.get(stations) is some(earlier) {
      fail Mistake {
        mark: jump.mark,
        message: "break {jump.name.text} has the same stations as break {breaks[earlier].name.text}: enter each break once",
        notes: [break_note(breaks[earlier])],
      }
    }

    if break_indexes.get(jump.name.text) is some(earlier) {
      line_number = breaks[earlier].mark.line_number()
      fail jump.name.mark.mistake("line {line_number} already has a break named {jump.name.text}")
    }

    if jump.back.station == jump.ahead.station {
      fail jump.mark.mistake("the numbering doesn't jump here, since both stations are the same")
    }

    extend(edit built, first, jump.back)
    break_indexes[jump.name.text] = index
    indexes_by_stations[stations] = index
    first = jump.ahead
  }

  extend(edit built, first, declared.last)
  Alignment { road: built, declared, breaks, break_indexes }
}

fn Alignment.break_index(self, name: Name) -> Size {
  @break_indexes.get(name.text) else fail name.mark.mistake("there's no break named {name.text}")
}

// Whether a break with this name is among those with an index in from..to.
spec fn Alignment.has_break(self, name: Name, from: Int, to: Int) -> Bool {
  any i, jump in @breaks { from <= i < to and jump.name.text == name.text }
}

// Whether a station has this road's notation, and its qualifiers name breaks that exist.
spec fn Alignment.understands(self, place: QualifiedStation) -> Bool {
  place.literal.notation.digits == @declared.first.notation.digits
    and (if place.after is some(name) { @has_break(name, 0, @breaks.size) } else { true })
    and (if place.before is some(name) { @has_break(name, 0, @breaks.size) } else { true })
}

// Whether someone who has passed this many breaks is after and before those that a station names.
spec fn Alignment.fits_qualifiers(self, place: QualifiedStation, passed: Int) -> Bool {
  (if place.after is some(name) { @has_break(name, 0, passed) } else { true })
    and (if place.before is some(name) { @has_break(name, passed, @breaks.size) } else { true })
}

// Whether the numbering reaches a station once this many breaks have been passed.
spec fn Alignment.numbers(self, station: Int, passed: Int) -> Bool {
  first_station(@declared, @breaks, passed) <= station <= last_station(@declared, @breaks, passed)
}

spec fn Alignment.could_mean(self, place: QualifiedStation, passed: Int) -> Bool {
  @numbers(place.literal.station, passed) and @fits_qualifiers(place, passed)
}

// Whether it could mean that stretch, at a place that's no nearer the road's start than `from`.
spec fn Alignment.could_mean_onward(self, place: QualifiedStation, from: Int, passed: Int) -> Bool {
  0 <= passed <= @breaks.size
    and @could_mean(place, passed)
    and distance(@declared, @breaks[..passed], place.literal.station) >= from
}

fn Alignment.allowed_by(self, place: QualifiedStation) -> Allowed {
  claim if succeeds {
    every passed in 0..=@breaks.size {
      (result.first <= passed < result.end) == @fits_qualifiers(place, passed)
    }
  }

  Allowed {
    first: if place.after is some(name) { @break_index(name) + 1 } else { 0 },
    end: if place.before is some(name) { @break_index(name) + 1 } else { @road.stretches.size },
  }
}

// A station as it's written: its number, and the qualifiers that tell it from the other places that
// share that number.
pub data Spelling { number: Text, qualifiers: List<Text> }

fn Spelling.text(take self) -> Text {
  var text = take @number
  for qualifier in @qualifiers { text.add(" {qualifier}") }
  text
}

fn Alignment.spell(self, marker: Marker) -> Spelling {
  sharing = @road.stretches_with(marker.station, @road.anywhere())
  var qualifiers = List<Text>()
  if sharing.any(other => other < marker.stretch) {
    qualifiers.push("after {@breaks[marker.stretch - 1].name.text}")
  }

  if sharing.any(other => other > marker.stretch) {
    qualifiers.push("before {@breaks[marker.stretch].name.text}")
  }

  Spelling { number: @declared.first.notation.write(marker.station), qualifiers }
}

pub fn Alignment.station_at(self, position: Position, side: Side) -> Spelling {
  @spell(@road.marker_at(position, side))
}

pub fn Alignment.write_span(self, span: Span) -> Text {
  "{@station_at(span.from, :ahead).text()} to {@station_at(span.to, :back).text()}"
}

pub fn Alignment.write_range(self, part: Range) -> Text {
  part.spans.map(span => @write_span(span)).join(", ")
}

fn Alignment.spellings(self, station: Station, stretches: [Size]) -> Text {
  stretches.map(stretch => "`{@spell(Marker { stretch, station }).text()}`").join(" or ")
}

fn break_note(jump: BreakLine) -> Note {
  direction = if jump.ahead.station > jump.back.station { "forward" } else { "back" }
  Note {
    mark: jump.mark,
    message: "break {jump.name.text} jumps {direction} from {jump.back.text()} to {jump.ahead.text()}",
  }
}

pub fn Alignment.extent_note(self) -> Note {
  Note {
    mark: @declared.mark,
    message: "the road runs from {@declared.first.text()} to {@declared.last.text()}",
  }
}

// Whether a mistake's notes point to the lines of just the breaks that jump over a station.
spec fn Alignment.blames(self, mistake: Mistake, station: Int) -> Bool {
  (every jump in @breaks {
    if jump.back.station < station < jump.ahead.station {
      any note in mistake.notes { note.mark == jump.mark }
    }
  })
    and every note in mistake.notes {
      any jump in @breaks {
        jump.back.station < station < jump.ahead.station and note.mark == jump.mark
      }
    }
}

fn Alignment.explain_missing(self, literal: StationLiteral, mark: Mark) -> Mistake {
  claim result.mark == mark
  claim if any jump in @breaks { jump.back.station < literal.station < jump.ahead.station } {
    @blames(result, literal.station)
  }

  skipping = @road.breaks_skipping(literal.station)
  elsewhere = @road.stretches_with(literal.station, @road.anywhere())
  if skipping.is_empty() and elsewhere.is_empty() {
    return Mistake {
      mark,
      message: "station {literal.text()} is off the road",
      notes: [@extent_note()],
    }
  }

  names = skipping.map(index => "break {@breaks[index].name.text}").join(" and of ")
  message = if elsewhere.is_empty() {
    "station {literal.text()} doesn't exist: it falls in the gap of {names}"
  } else {
    "station {literal.text()} isn't where its qualifier says. It occurs only as {@spellings(literal.station, elsewhere)}"
  }

  Mistake { mark, message, notes: skipping.map(index => break_note(@breaks[index])) }
}

fn Alignment.explain_repeated(
  self,
  literal: StationLiteral,
  allowed: Allowed,
  mark: Mark,
) -> Mistake {
  stretches = @road.stretches_with(literal.station, allowed)
  times = if stretches.size == 2 { "twice" } else { "{stretches.size} times" }
  responsible = @breaks[stretches[0]..stretches[stretches.size - 1]].filter(
    jump => jump.ahead.station <= literal.station <= jump.back.station
  )
  Mistake {
    mark,
    message: "station {literal.text()} occurs {times}: write {@spellings(literal.station, stretches)}",
    notes: responsible.map(jump => break_note(jump)),
  }
}

// Returns the one place at or past `from` that a written station names. If two are still to come,
// the nearer would be a guess, so it's refused. If all of them are behind `from`, so is the result.
// `mark` covers the station and its qualifiers.
pub fn Alignment.resolve(
  self,
  place: QualifiedStation,
  mark: Mark,
  from: Position = 0,
) -> Position {
  spec station = place.literal.station

  // A station gets a place just when one, and no other, is still to come.
  claim (succeeds and result >= from)
    == (@understands(place) and any passed in 0..=@breaks.size {
      @could_mean_onward(place, from, passed) and every other in 0..=@breaks.size {
        other == passed or not @could_mean_onward(place, from, other)
      }
    })

  // It's never a guess: whichever place the writer meant, that's the one that's returned.
  claim if succeeds {
    every passed in 0..=@breaks.size {
      if @could_mean_onward(place, from, passed) {
        result == distance(@declared, @breaks[..passed], station)
      }
    }
  }

  // It's said to be behind just when it has places, and none of them is still to come.
  claim (succeeds and result < from)
    == (@understands(place)
      and (any passed in 0..=@breaks.size { @could_mean(place, passed) })
      and every passed in 0..=@breaks.size { not @could_mean_onward(place, from, passed) })

  // One that's in a gap is refused where it's written, and the notes point to just the breaks that
  // skip it. Between the road's ends, there's always such a break.
  spec is_nowhere = every passed in 0..=@breaks.size { not @numbers(station, passed) }
  spec is_skipped = any jump in @breaks { jump.back.station < station < jump.ahead.station }
  spec is_between_ends = @declared.first.station <= station <= @declared.last.station
  claim if @understands(place) and is_nowhere and (is_skipped or is_between_ends) {
    is_skipped and fails mistake and mistake.mark == mark and @blames(mistake, station)
  }

  // `locate` adds up stretches, and the claims above subtract jumps.
  prove every passed in 0..=@breaks.size {
    @road.distance_to(passed, station) == distance(@declared, @breaks[..passed], station)
  }

  check_notation(place.literal, @declared)
  allowed = @allowed_by(place)
  match @road.locate(place.literal.station, allowed, from) {
    :at(position) | :behind(position) => position
    :missing => fail @explain_missing(place.literal, mark)
    :repeated => fail @explain_repeated(place.literal, allowed, mark)
  }
}

// By itself, a station is accepted just when it can mean one stretch and no other, and it's then
// put at its real distance.
pub proof fn a_station_names_one_place(along: Alignment, place: QualifiedStation, mark: Mark) {
  spec breaks = along.breaks
  claim (along.resolve(place, mark) returns _)
    == (along.understands(place) and any passed in 0..=breaks.size {
      along.could_mean(place, passed)
        and every other in 0..=breaks.size { other == passed or not along.could_mean(place, other) }
    })

  claim if along.resolve(place, mark) returns position {
    every passed in 0..=breaks.size {
      if along.could_mean(place, passed) {
        position == distance(along.declared, breaks[..passed], place.literal.station)
      }
    }
  }

  // No place is behind the road's start.
  prove every passed in 0..=breaks.size {
    along.road.distance_to(passed, place.literal.station)
      == distance(along.declared, breaks[..passed], place.literal.station)
  }

  prove every passed in 0..=breaks.size {
    along.could_mean(place, passed) == along.could_mean_onward(place, 0, passed)
  }
}

// A station that names one place by itself names the same one when it's read onward.
pub proof fn reading_onward_moves_nothing(
  along: Alignment,
  place: QualifiedStation,
  mark: Mark,
  from: Position,
) {
  claim if along.resolve(place, mark) returns position and position >= from {
    along.resolve(place, mark, from) returns onward and onward == position
  }
}

// Leaving out qualifiers never gives a range's end another place than it has when written in full.
pub proof fn qualifiers_change_nothing(
  along: Alignment,
  short: QualifiedStation,
  full: QualifiedStation,
  mark: Mark,
  from: Position,
) {
  require short.literal.station == full.literal.station
  require short.after is none or short.after?.text == full.after?.text
  require short.before is none or short.before?.text == full.before?.text

  claim if along.resolve(short, mark, from) returns onward
      and along.resolve(full, mark) returns position
      and position >= from {
    onward == position
  }
}
