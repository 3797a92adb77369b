import ./ratio { fraction }
import ./road { Position, max_ticks }

test "the parts of a cut strip add up to exactly the whole" (
  taper_span: Span,
  cut: Span,
  first: u16,
  last: u16,
) {
  whole =
    Strip.new(range.between(taper_span.from, taper_span.to), fraction(first, 7), fraction(last, 3))
  part = range.between(cut.from, cut.to)
  expect whole.within(part).area().plus(whole.except(part).area()) == whole.area()
}

test "a taper over the longest road is a triangle" {
  taper = Strip.new(range.between(0, max_ticks), ratio.whole(0), ratio.whole(8))
  expect taper.area() == ratio.whole(4 * max_ticks)
  expect taper.within(range.between(0, max_ticks / 2)).area() == ratio.whole(max_ticks)
}
