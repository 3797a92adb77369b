// Lemmas about the declared road.
part of alignment

// If every stretch runs forward, none ends further along than the road does.
proof fn the_end_is_furthest(declared: RoadLine, breaks: [BreakLine], passed: Int) {
  require 0 <= passed <= breaks.size
  require every i in 0..=breaks.size {
    first_station(declared, breaks, i) < last_station(declared, breaks, i)
  }

  decreases breaks.size - passed

  claim distance(declared, breaks[..passed], last_station(declared, breaks, passed))
    <= distance(declared, breaks, declared.last.station)

  if passed < breaks.size { the_end_is_furthest(declared, breaks, passed + 1) }
}
