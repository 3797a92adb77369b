// Lemmas about strips.
part of strip

// The area of one trapezoid, times the scale.
spec fn Taper.paved_in(self, span: Span, scale: Scale) -> Int { @factor(scale) * @area_top(span) }

spec fn Taper.paved_along(self, spans: [Span], scale: Scale) -> Int {
  spans.sum(span => @paved_in(span, scale))
}

// The area as `Strip.area` adds it up: a trapezoid at a time.
spec fn paved_by(pieces: [Frozen<Piece>], scale: Scale) -> Int {
  pieces.sum(piece => piece.taper.paved_along(piece.kept.spans, scale))
}

// One turn of the loop in `Strip.area`.
proof fn one_more_span(
  taper: Taper,
  spans: [Span],
  at: Int,
  scale: Scale,
  earlier: Int,
  total: Ratio,
  area: Ratio,
  next: Ratio,
) {
  require 0 <= at < spans.size, taper.suits(scale)
  require total.equals(earlier + taper.paved_along(spans[..at], scale), scale.bottom)
  require area.equals(taper.area_top(spans[at]), 2 * taper.width_bottom())
  require next.is_sum_of(total, area)

  claim next.equals(earlier + taper.paved_along(spans[..at + 1], scale), scale.bottom)

  ratio.equal_through(
    area,
    taper.area_top(spans[at]),
    2 * taper.width_bottom(),
    taper.paved_in(spans[at], scale),
    scale.bottom,
  )
  ratio.tops_add(
    total,
    area,
    next,
    earlier + taper.paved_along(spans[..at], scale),
    taper.paved_in(spans[at], scale),
    scale.bottom,
  )
  prove taper.paved_along(spans[..at + 1], scale)
    == taper.paved_along(spans[..at], scale) + taper.paved_in(spans[at], scale)
}

// A trapezoid is the sum of its ticks.
proof fn ticks_make_a_trapezoid(taper: Taper, from: Int, to: Int, scale: Scale) {
  require from <= to

  decreases to - from

  claim range_list(from, to).sum(tick => taper.paved(tick, scale))
    == taper.factor(scale) * ((to - from) * (taper.width_top(from) + taper.width_top(to)))

  if from < to { ticks_make_a_trapezoid(taper, from, to - 1, scale) }
}

proof fn by_spans_or_ticks(piece: Piece, scale: Scale) {
  claim piece.taper.paved_along(piece.kept.spans, scale)
    == range_list(0, max_ticks).sum(tick => piece.paved(tick, scale))

  prove every span in piece.kept.spans {
    piece.taper.paved_in(span, scale)
      == range_list(span.from, span.to).sum(tick => piece.taper.paved(tick, scale))
  } by {
    ticks_make_a_trapezoid(piece.taper, span.from, span.to, scale)
  }

  range.sum_by_spans(
    piece.kept.spans,
    max_ticks,
    tick => piece.taper.paved(tick, scale),
    span => piece.taper.paved_in(span, scale),
  )
}

proof fn by_pieces_or_ticks(pieces: [Frozen<Piece>], scale: Scale) {
  decreases pieces.size

  claim paved_by(pieces, scale)
    == range_list(0, max_ticks).sum(tick => pieces.sum(piece => piece.paved(tick, scale)))

  if pieces.last() is some(last) {
    by_pieces_or_ticks(pieces[..pieces.size - 1], scale)
    by_spans_or_ticks(last, scale)
  }
}
