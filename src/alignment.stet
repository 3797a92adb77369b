// The road as the file declares it. This module turns written stations into places and back, and
// explains each station that it refuses.
import ./road { Allowed, Marker, Position, Road, Side, Station, Stretch, max_ticks }
import ./source { Mark, Mistake, Note }
import ./syntax { BreakLine, Name, QualifiedStation, RoadLine, StationLiteral }

pub type Alignment {
  pub readonly road: Road,
  pub readonly declared: RoadLine,
  breaks: List<BreakLine>,
  break_indexes: Map<Text, Size>,
}
  // The road's stretches are the ones that the road and break lines declare.
  claim @road.stretches.size == @breaks.size + 1
  claim every i, stretch in @road.stretches {
    stretch.first == first_station(@declared, @breaks, i)
      and stretch.last == last_station(@declared, @breaks, i)
  }
  claim indexes_names(@break_indexes, @breaks)

// Once this many breaks have been passed, the numbering runs from first_station to last_station.
spec fn first_station(declared: RoadLine, breaks: [BreakLine], passed: Int) -> Int {
  if breaks.get(passed - 1) is some(jump) { jump.ahead.station } else { declared.first.station }
}

spec fn last_station(declared: RoadLine, breaks: [BreakLine], passed: Int) -> Int {
  if breaks.get(passed) is some(jump) { jump.back.station } else { declared.last.station }
}

// The real distance to a station, as a surveyor works it out: the difference in the numbering, less
// all that the breaks on the way have jumped.
spec fn distance(declared: RoadLine, passed: [BreakLine], station: Int) -> Int {
  station - declared.first.station - passed.sum(jump => jump.ahead.station - jump.back.station)
}

spec fn indexes_names(indexes: Map<Text, Size>, breaks: [BreakLine]) -> Bool {
  (every i, jump in breaks { indexes.get(jump.name.text) == i })
    and every name, i in indexes { i < breaks.size and breaks[i].name.text == name }
}

// Whether a road line and its break lines keep all the rules for them.
spec fn is_a_road(declared: RoadLine, breaks: [BreakLine]) -> Bool {
  digits = declared.first.notation.digits
  declared.last.notation.digits == digits
    and (every i, jump in breaks {
      jump.back.notation.digits == digits
        and jump.ahead.notation.digits == digits
        and jump.back.station != jump.ahead.station
        and every earlier in 0..i { breaks[earlier].name.text != jump.name.text }
    })
    and (every i in 0..=breaks.size {
      first_station(declared, breaks, i) < last_station(declared, breaks, i)
    })
    and distance(declared, breaks, declared.last.station) <= max_ticks
}

fn check_notation(literal: StationLiteral, declared: RoadLine) {
  digits = declared.first.notation.digits
  if literal.notation.digits != digits {
    fail literal.mark.mistake("this road's stations have {digits} digits after the +")
  }
}

// Adds the stretch that runs from one declared station to the next.
fn extend(edit built: Road, first: StationLiteral, last: StationLiteral) {
  if last.station <= first.station {
    fail Mistake {
      mark: last.mark,
      message: "this stretch would end at {last.text()}, which isn't past its start. Breaks are listed in the order that they're driven",
      notes: [Note { mark: first.mark, message: "the stretch starts here, at {first.text()}" }],
    }
  }

  built.extend(Stretch { first: first.station, last: last.station }) catch _ {
    fail last.mark.mistake("a road is at most a billion feet or meters long")
  }
}

pub fn Alignment.new(declared: RoadLine, breaks: [BreakLine]) -> Alignment {
  claim succeeds == is_a_road(declared, breaks)
  claim if succeeds { result.declared == declared and result.breaks == breaks }
  claim if succeeds {
    result.road.length == distance(declared, breaks, declared.last.station)
  }

  check_notation(declared.last, declared)
  var built = Road.new(), break_indexes = Map<Text, Size>(), first = declared.first
  for index, jump in breaks {
    invariant built.stretches.size == index, first.station == first_station(declared, breaks, index)
    invariant every i, stretch in built.stretches {
      stretch.first == first_station(declared, breaks, i)
        and stretch.last == last_station(declared, breaks, i)
    }

    invariant built.length == distance(declared, breaks[..index], first.station)
    invariant indexes_names(break_indexes, breaks[..index])

    proof if is_a_road(declared, breaks) { the_end_is_furthest(declared, breaks, index) }
    check_notation(jump.back, declared)
    check_notation(jump.ahead, declared)
    if break_indexes.get(jump.name.text) is some(earlier) {
      line_number = breaks[earlier].mark.line_number()
      fail jump.name.mark.mistake("line {line_number} already has a break named {jump.name.text}")
    }

    if jump.back.station == jump.ahead.station {
      fail jump.mark.mistake("the numbering doesn't jump here, since both stations are the same")
    }

    extend(edit built, first, jump.back)
    break_indexes[jump.name.text] = index
    first = jump.ahead
  }

  extend(edit built, first, declared.last)
  Alignment { road: built, declared, breaks, break_indexes }
}

fn Alignment.break_index(self, name: Name) -> Size {
  @break_indexes.get(name.text) else fail name.mark.mistake("there's no break named {name.text}")
}

fn Alignment.allowed_by(self, place: QualifiedStation) -> Allowed {
  Allowed {
    first: if place.after is some(name) { @break_index(name) + 1 } else { 0 },
    end: if place.before is some(name) { @break_index(name) + 1 } else { @road.stretches.size },
  }
}

// Writes a station with the qualifiers that tell it from the other places that share its number.
pub fn Alignment.write(self, marker: Marker) -> Text {
  sharing = @road.stretches_with(marker.station, @road.anywhere())
  var text = @declared.first.notation.write(marker.station)
  if sharing.any(other => other < marker.stretch) {
    text.add(" after {@breaks[marker.stretch - 1].name.text}")
  }

  if sharing.any(other => other > marker.stretch) {
    text.add(" before {@breaks[marker.stretch].name.text}")
  }

  text
}

pub fn Alignment.station_at(self, position: Position, side: Side) -> Text {
  @write(@road.marker_at(position, side))
}

fn Alignment.spellings(self, station: Station, stretches: [Size]) -> Text {
  stretches.map(stretch => "`{@write(Marker { stretch, station })}`").join(" or ")
}

fn break_note(jump: BreakLine) -> Note {
  direction = if jump.ahead.station > jump.back.station { "forward" } else { "back" }
  Note {
    mark: jump.mark,
    message: "break {jump.name.text} jumps {direction} from {jump.back.text()} to {jump.ahead.text()}",
  }
}

pub fn Alignment.extent_note(self) -> Note {
  Note {
    mark: @declared.mark,
    message: "the road runs from {@declared.first.text()} to {@declared.last.text()}",
  }
}

fn Alignment.explain_missing(self, literal: StationLiteral, mark: Mark) -> Mistake {
  skipping = @road.breaks_skipping(literal.station)
  elsewhere = @road.stretches_with(literal.station, @road.anywhere())
  if skipping.is_empty() and elsewhere.is_empty() {
    return Mistake {
      mark,
      message: "station {literal.text()} is off the road",
      notes: [@extent_note()],
    }
  }

  names = skipping.map(index => "break {@breaks[index].name.text}").join(" and of ")
  message = if elsewhere.is_empty() {
    "station {literal.text()} doesn't exist: it falls in the gap of {names}"
  } else {
    "station {literal.text()} isn't where its qualifier says. It occurs only as {@spellings(literal.station, elsewhere)}"
  }

  Mistake { mark, message, notes: skipping.map(index => break_note(@breaks[index])) }
}

fn Alignment.explain_repeated(
  self,
  literal: StationLiteral,
  allowed: Allowed,
  mark: Mark,
) -> Mistake {
  stretches = @road.stretches_with(literal.station, allowed)
  times = if stretches.size == 2 { "twice" } else { "{stretches.size} times" }
  responsible = @breaks[stretches[0]..stretches[stretches.size - 1]].filter(
    jump => jump.ahead.station <= literal.station <= jump.back.station
  )
  Mistake {
    mark,
    message: "station {literal.text()} occurs {times}: write {@spellings(literal.station, stretches)}",
    notes: responsible.map(jump => break_note(jump)),
  }
}

// Returns the one place that a written station names. `mark` covers it and its qualifiers.
pub fn Alignment.resolve(self, place: QualifiedStation, mark: Mark) -> Position {
  check_notation(place.literal, @declared)
  allowed = @allowed_by(place)
  match @road.locate(place.literal.station, allowed) {
    :at(position) => position
    :missing => fail @explain_missing(place.literal, mark)
    :repeated => fail @explain_repeated(place.literal, allowed, mark)
  }
}

// If every stretch runs forward, none ends further along than the road does.
proof fn the_end_is_furthest(declared: RoadLine, breaks: [BreakLine], passed: Int) {
  require 0 <= passed <= breaks.size
  require every i in 0..=breaks.size {
    first_station(declared, breaks, i) < last_station(declared, breaks, i)
  }

  decreases breaks.size - passed

  claim distance(declared, breaks[..passed], last_station(declared, breaks, passed))
    <= distance(declared, breaks, declared.last.station)

  if passed < breaks.size { the_end_is_furthest(declared, breaks, passed + 1) }
}
