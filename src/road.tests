fn road_of(ends: [(Station, Station)]) -> Road {
  var road = Road.new()
  for (first, last) in ends { road.extend(Stretch { first, last }) }
  road
}

test "a forward jump skips stations, and both of its own name one place" {
  road = road_of([(0, 12), (15, 30)])
  expect road.length == 27
  expect road.locate(each(12, 15), road.anywhere()) == :at(12)
  expect road.locate(20, road.anywhere()) == :at(17)
  expect road.locate(each(-1, 13, 14, 31), road.anywhere()) == :missing
  expect road.breaks_skipping(13) == [0]
  expect road.breaks_skipping(15).is_empty()
  expect road.marker_at(12, :back) == Marker { stretch: 0, station: 12 }
  expect road.marker_at(12, :ahead) == Marker { stretch: 1, station: 15 }
}

test "a backward jump repeats stations, including its own" {
  road = road_of([(0, 12), (10, 30)])
  expect road.locate(each(10, 11, 12), road.anywhere()) == :repeated
  expect road.stretches_with(11, road.anywhere()) == [0, 1]
  expect road.locate(11, Allowed { first: 0, end: 1 }) == :at(11)
  expect road.locate(11, Allowed { first: 1, end: 2 }) == :at(13)
  expect road.locate(5, Allowed { first: 1, end: 2 }) == :missing
}

test "only the places at or past a given one count" {
  road = road_of([(0, 12), (10, 30)])  // Station 11 is at 11 and at 13.
  expect road.locate(11, road.anywhere(), from: each(0, 11)) == :repeated
  expect road.locate(11, road.anywhere(), from: each(12, 13)) == :at(13)
  expect road.locate(11, road.anywhere(), from: 14) == :behind(13)
  expect road.locate(11, Allowed { first: 0, end: 1 }, from: 12) == :behind(11)
  expect road.locate(31, road.anywhere(), from: 14) == :missing
}

test "a road can't outgrow its positions" {
  expect road_of([(0, max_ticks)]).length == max_ticks
  expect road_of([(0, max_ticks), (0, 1)]) fails TooLong {}
}

type Small = Int where 0 <= it <= 12

test "every place's marker leads back to that place" (parts: List<(Small, Small)>, side: Side) {
  var road = road_of([(3, 6)])
  for (first, extra) in parts { road.extend(Stretch { first, last: first + extra + 1 }) }

  for position in 0..=road.length {
    marker = road.marker_at(position, side)
    only_there = Allowed { first: marker.stretch, end: marker.stretch + 1 }
    expect road.locate(marker.station, only_there) == :at(position)
  }
}
