// The road's numbering, and how a station maps to real distance along the centerline.
//
// Stations and distances are whole numbers of ticks. A tick is a millionth of the road's unit.

pub const tick_digits = 6
pub const ticks_per_unit = 1_000_000

// A billion feet or meters. Under this limit, no arithmetic on places can overflow.
pub const max_ticks = 1_000_000_000 * ticks_per_unit

// A number that's marked on the road. It may name one place, several or none.
pub type Station = Int where -max_ticks <= it <= max_ticks

// A place on the road, as its real distance from the start.
pub type Position = Int where 0 <= it <= max_ticks

// A part of the road with no break in it. It includes both of its ends.
pub data Stretch { first: Station, last: Station } where first < last

pub fn Stretch.length(self) -> Int { @last - @first }

pub fn Stretch.has(self, station: Station) -> Bool { @first <= station <= @last }

// The stretches in the order that they're driven. Break n lies between stretches n and n + 1.
pub type Road { pub readonly stretches: List<Stretch> = [], pub readonly length: Position = 0 }
  claim @length == @stretches.sum(stretch => stretch.last - stretch.first)

pub type TooLong {}

pub fn Road.new() -> Road { Road {} }

pub fn Road.extend(edit self, stretch: Stretch) {
  claim succeeds == (old @length + stretch.last - stretch.first <= max_ticks)
  claim if succeeds { @stretches == old @stretches + [stretch] }

  @length = Position.of(@length + stretch.length()) else fail TooLong {}
  @stretches.push(stretch)
}

// How far one drives from the road's start to a station in the stretch with this index.
pub spec fn Road.distance_to(self, index: Int, station: Int) -> Int {
  require 0 <= index < @stretches.size

  @stretches[..index].sum(stretch => stretch.last - stretch.first)
    + station
    - @stretches[index].first
}

// The stretches that a station's qualifiers allow: from index `first` up to, but not including,
// `end`.
pub data Allowed { first: Size, end: Size }

pub fn Road.anywhere(self) -> Allowed { Allowed { first: 0, end: @stretches.size } }

pub spec fn Road.occurs(self, station: Int, allowed: Allowed, index: Int) -> Bool {
  0 <= index < @stretches.size
    and allowed.first <= index < allowed.end
    and @stretches[index].first <= station <= @stretches[index].last
}

// Whether it occurs there for someone who drives on from a place, counting that place itself.
pub spec fn Road.occurs_onward(
  self,
  station: Int,
  allowed: Allowed,
  from: Int,
  index: Int,
) -> Bool {
  @occurs(station, allowed, index) and @distance_to(index, station) >= from
}

// A station whose places have all been passed is `behind`, with the last of them.
pub type Location = missing | behind(Position) | at(Position) | repeated

// Finds the one place that a station names among the allowed stretches, at or past `from`.
pub fn Road.locate(self, station: Station, allowed: Allowed, from: Position = 0) -> Location {
  claim (result is :missing) == every i in 0..@stretches.size { not @occurs(station, allowed, i) }
  claim (result is :missing | :behind(_))
    == every i in 0..@stretches.size { not @occurs_onward(station, allowed, from, i) }
  claim (result is :repeated) == any j in 0..@stretches.size {
    any i in 0..j {
      @occurs_onward(station, allowed, from, i) and @occurs_onward(station, allowed, from, j)
    }
  }

  // An accepted station has no other reading that puts it somewhere else.
  claim if result is :at(position) {
    every i in 0..@stretches.size {
      if @occurs_onward(station, allowed, from, i) { position == @distance_to(i, station) }
    }
  }

  claim if result is :behind(position) { position < from }

  var found: Position? = none, passed: Position? = none, driven = 0
  spec var found_in = -1
  for index, stretch in @stretches {
    invariant driven == @stretches[..index].sum(part => part.last - part.first)
    invariant every i in 0..index { @occurs_onward(station, allowed, from, i) == (i == found_in) }
    invariant if found is some(position) {
      0 <= found_in < index
        and @occurs_onward(station, allowed, from, found_in)
        and position == @distance_to(found_in, station)
    } else {
      found_in == -1
    }

    if allowed.first <= index < allowed.end and stretch.has(station) {
      position = driven + station - stretch.first
      if position < from {
        passed = position
      } else {
        if found is not none { return :repeated }
        found = position
        spec found_in = index
      }
    }

    driven += stretch.length()
  }

  if found is some(position) { return :at(position) }
  if passed is some(position) { :behind(position) } else { :missing }
}

// Returns the indexes of the allowed stretches that have the station.
pub fn Road.stretches_with(self, station: Station, allowed: Allowed) -> List<Size> {
  var indexes = List<Size>()
  for index, stretch in @stretches {
    if allowed.first <= index < allowed.end and stretch.has(station) { indexes.push(index) }
  }

  indexes
}

// Returns the indexes of the breaks that jump forward over the station.
pub fn Road.breaks_skipping(self, station: Station) -> List<Size> {
  claim every i in result {
    i + 1 < @stretches.size and @stretches[i].last < station < @stretches[i + 1].first
  }

  claim every i in 0..@stretches.size - 1 {
    if @stretches[i].last < station < @stretches[i + 1].first { result.has(i) }
  }

  // There's always a break to blame for a station that's missing between the road's two ends.
  claim if result.is_empty() and not @stretches.is_empty() {
    if @stretches[0].first <= station <= @stretches[@stretches.size - 1].last {
      any stretch in @stretches { stretch.first <= station <= stretch.last }
    }
  }

  var indexes = List<Size>()
  for index in 0..@stretches.size - 1 {
    if @stretches[index].last < station < @stretches[index + 1].first { indexes.push(index) }
  }

  indexes
}

// Which of a break's two stations to use for the place where it lies.
pub type Side = back | ahead

pub data Marker { stretch: Size, station: Station }

// Returns the station that's marked at a place.
pub fn Road.marker_at(self, position: Position, side: Side) -> Marker {
  require position <= @length, not @stretches.is_empty()

  claim @occurs(result.station, @anywhere(), result.stretch)
  claim @distance_to(result.stretch, result.station) == position

  var left: Int = position
  for index, stretch in @stretches {
    owns_its_end = side is :back or index == @stretches.size - 1
    if left < stretch.length() or (left == stretch.length() and owns_its_end) {
      return Marker { stretch: index, station: stretch.first + left }
    }

    left -= stretch.length()
  }

  panic("the stretches add up to the road's length")
}
