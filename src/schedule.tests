import ./ratio { fraction, whole }
import ./road { max_ticks }

test "each multiple lands on its own nearest tick, and a tie goes the longer way" {
  expect cuts(Span { from: 100, to: 110 }, fraction(10, 3)) == [100, 103, 107, 110]
  expect cuts(Span { from: 100, to: 109 }, fraction(5, 2)) == [100, 103, 105, 108, 109]
  expect cuts(Span { from: 0, to: 2 }, fraction(2, 5)) == [0, 0, 1, 1, 2, 2]
}

test "a span may be 10,000 steps long, and no longer" {
  road = Span { from: 0, to: max_ticks }
  expect pieces(road, whole(max_ticks / 10_000)).size == 10_000
  expect pieces(road, fraction(max_ticks - 1, 10_000)) fails TooManySteps {}
  expect pieces(road, fraction(1, max_ticks)) fails TooManySteps {}
  expect pieces(road, whole(max_ticks).times(whole(max_ticks))) == [range.between(0, max_ticks)]
}

type Count = Int where 1 <= it <= 40

test "the pieces join into the whole, and none is a tick longer than the step" (
  from: u32,
  length: Count,
  top: Count,
  bottom: Count,
) {
  span = Span { from, to: Int(from) + length }
  var joined = range.between(0, 0)
  for piece in pieces(span, fraction(top, bottom)) {
    expect (piece.length() - 1) * bottom < top
    joined = joined.plus(piece)
  }

  expect joined.spans == [span]
}
