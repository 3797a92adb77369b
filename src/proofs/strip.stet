// Lemmas about strips.
part of strip

// The area of one trapezoid, times the scale.
spec fn Taper.paved_in(self, span: Span, scale: Scale) -> Int { @factor(scale) * @area_top(span) }

spec fn Taper.paved_along(self, spans: [Span], scale: Scale) -> Int {
  spans.sum(span => @paved_in(span, scale))
}

// The area as `Strip.area` adds it up: a trapezoid at a time.
spec fn paved_by(pieces: [Frozen<Piece>], scale: Scale) -> Int {
  pieces.sum(piece => piece.taper.paved_along(piece.kept.spans, scale))
}

// One turn of the loop in `Strip.area`.
proof fn one_more_span(
  taper: Taper,
  spans: [Span],
  at: Int,
  scale: Scale,
  earlier: Int,
  total: Ratio,
  area: Ratio,
  next: Ratio,
) {
  require 0 <= at < spans.size, taper.suits(scale)
  require total.equals(earlier + taper.paved_along(spans[..at], scale), scale.bottom)
  require area.equals(taper.area_top(spans[at]), 2 * taper.size_bottom())
  require next.is_sum_of(total, area)

  claim next.equals(earlier + taper.paved_along(spans[..at + 1], scale), scale.bottom)

  ratio.tops_add(
    total,
    area,
    next,
    earlier + taper.paved_along(spans[..at], scale),
    taper.paved_in(spans[at], scale),
    scale.bottom,
  )
}

// A trapezoid is the sum of its ticks.
proof fn ticks_make_a_trapezoid(taper: Taper, from: Int, to: Int, scale: Scale) {
  require from <= to

  decreases to - from

  claim range_list(from, to).sum(tick => taper.paved(tick, scale))
    == taper.factor(scale) * ((to - from) * (taper.size_top(from) + taper.size_top(to)))

  if from < to { ticks_make_a_trapezoid(taper, from, to - 1, scale) }
}

proof fn by_spans_or_ticks(piece: Piece, scale: Scale) {
  claim piece.taper.paved_along(piece.kept.spans, scale)
    == range_list(0, max_ticks).sum(tick => piece.paved(tick, scale))

  prove every span in piece.kept.spans {
    piece.taper.paved_in(span, scale)
      == range_list(span.from, span.to).sum(tick => piece.taper.paved(tick, scale))
  } by {
    ticks_make_a_trapezoid(piece.taper, span.from, span.to, scale)
  }

  range.sum_by_spans(
    piece.kept.spans,
    max_ticks,
    tick => piece.taper.paved(tick, scale),
    span => piece.taper.paved_in(span, scale),
  )
}

proof fn by_pieces_or_ticks(pieces: [Frozen<Piece>], scale: Scale) {
  decreases pieces.size

  claim paved_by(pieces, scale)
    == range_list(0, max_ticks).sum(tick => pieces.sum(piece => piece.paved(tick, scale)))

  if pieces.last() is some(last) {
    by_pieces_or_ticks(pieces[..pieces.size - 1], scale)
    by_spans_or_ticks(last, scale)
  }
}

// Every strip has a scale that suits it: the product of its tapers' denominators.
spec fn common_scale(pieces: [Frozen<Piece>]) -> Scale {
  last = pieces.last() else return Scale { bottom: 1 }
  Scale { bottom: common_scale(pieces[..pieces.size - 1]).bottom * (2 * last.taper.size_bottom()) }
}

proof fn common_scale_suits(pieces: [Frozen<Piece>]) {
  decreases pieces.size

  claim common_scale(pieces).bottom > 0
  claim every piece in pieces { piece.taper.suits(common_scale(pieces)) }

  if pieces.last() is some(last) {
    spec earlier = pieces[..pieces.size - 1]
    spec bottom = 2 * last.taper.size_bottom()
    common_scale_suits(earlier)
    a_multiple_suits(last.taper, common_scale(earlier).bottom, common_scale(pieces))
    prove every piece in earlier { piece.taper.suits(common_scale(pieces)) } by {
      a_multiple_suits(
        piece.taper,
        piece.taper.factor(common_scale(earlier)) * bottom,
        common_scale(pieces),
      )
    }
  }
}

proof fn a_multiple_suits(taper: Taper, factor: Int, scale: Scale) {
  require scale.bottom > 0, scale.bottom == factor * (2 * taper.size_bottom())

  claim taper.suits(scale)
}

// If two strips make up a third beside every tick, their areas make up its area.
proof fn areas_add(
  whole: Strip,
  one: Strip,
  other: Strip,
  scale: Scale,
  total: Ratio,
  first: Ratio,
  second: Ratio,
) {
  require scale.bottom > 0
  require every tick in 0..max_ticks {
    whole.paved(tick, scale) == one.paved(tick, scale) + other.paved(tick, scale)
  }

  require total.equals(whole.all_paved(scale), scale.bottom)
  require first.equals(one.all_paved(scale), scale.bottom),
    second.equals(other.all_paved(scale), scale.bottom)

  claim total.is_sum_of(first, second)

  prove whole.all_paved(scale) == one.all_paved(scale) + other.all_paved(scale)
}

// The area of pieces that haven't been cut, in terms of their lengths.
proof fn whole_tapers(
  pieces: [Frozen<Piece>],
  spans: [Span],
  first: Ratio,
  last: Ratio,
  scale: Scale,
) {
  require pieces.size == spans.size
  require every i, piece in pieces {
    piece.taper.suits(scale)
      and identical(piece.taper.first, first)
      and identical(piece.taper.last, last)
      and piece.taper.span == spans[i]
      and piece.kept.spans == [spans[i]]
  }

  decreases pieces.size

  claim paved_by(pieces, scale) * (2 * first.bottom() * last.bottom())
    == spans.sum(span => span.to - span.from)
      * (first.top() * last.bottom() + last.top() * first.bottom()) * scale.bottom

  if pieces.last() is some(piece) {
    whole_tapers(pieces[..pieces.size - 1], spans[..spans.size - 1], first, last, scale)
    whole_taper(piece.taper, scale)
    prove paved_by(pieces, scale)
      == paved_by(pieces[..pieces.size - 1], scale) + piece.taper.paved_in(piece.taper.span, scale)
    prove spans.sum(span => span.to - span.from)
      == spans[..spans.size - 1].sum(span => span.to - span.from)
        + piece.taper.span.to
        - piece.taper.span.from
  }
}

proof fn whole_taper(taper: Taper, scale: Scale) {
  require taper.suits(scale)

  spec first = taper.first
  spec last = taper.last
  claim taper.paved_in(taper.span, scale) * (2 * first.bottom() * last.bottom())
    == (taper.span.to - taper.span.from)
      * (first.top() * last.bottom() + last.top() * first.bottom()) * scale.bottom
}
