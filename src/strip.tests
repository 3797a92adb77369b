import ./ratio { fraction }
import ./road { Position, max_ticks }

test "the parts of a cut strip add up to exactly the whole" (
  taper_span: Span,
  cut: Span,
  first: u16,
  last: u16,
) {
  whole =
    Strip.new(range.between(taper_span.from, taper_span.to), fraction(first, 7), fraction(last, 3))
  part = range.between(cut.from, cut.to)
  expect whole.within(part).area().plus(whole.within(part.outside()).area()) == whole.area()
}

test "a taper over the longest road is a triangle" {
  taper = Strip.new(range.between(0, max_ticks), ratio.whole(0), ratio.whole(8))
  expect taper.area() == ratio.whole(4 * max_ticks)
  expect taper.within(range.between(0, max_ticks / 2)).area() == ratio.whole(max_ticks)
}

test "a strip covers the road that's left of its pieces, whatever their widths" {
  lane = Strip.new(range.between(5, 9), ratio.whole(0), ratio.whole(0))
  shoulder = Strip.new(range.between(0, 6), ratio.whole(1), ratio.whole(2))
  expect lane.plus(shoulder).covered() == range.between(0, 9)
  expect lane.plus(shoulder.within(range.between(3, 9).outside())).covered().spans
    == [Span { from: 0, to: 3 }, Span { from: 5, to: 9 }]
}
