// Lemmas about layers.
part of layers

spec fn Slab.along(self, spans: [Span], scale: Scale) -> Int {
  spans.sum(span => @scaled(span.from, span.to, scale))
}

// The total as `Layers.total` adds it up: a span at a time.
spec fn filled_by(slabs: [Frozen<Slab>], scale: Scale) -> Int {
  slabs.sum(slab => slab.along(slab.kept.spans, scale))
}

// One turn of the loop in `Layers.total`.
proof fn one_more_span(
  slab: Slab,
  at: Int,
  scale: Scale,
  earlier: Int,
  total: Ratio,
  amount: Ratio,
  next: Ratio,
) {
  spec spans = slab.kept.spans

  require 0 <= at < spans.size, slab.suits(scale)
  require total.equals(earlier + slab.along(spans[..at], scale), scale.bottom)
  require amount.equals(
    slab.top(spans[at].from, spans[at].to, scale.measure),
    slab.bottom(scale.measure),
  )
  require next.is_sum_of(total, amount)

  claim next.equals(earlier + slab.along(spans[..at + 1], scale), scale.bottom)

  ratio.tops_add(
    total,
    amount,
    next,
    earlier + slab.along(spans[..at], scale),
    slab.scaled(spans[at].from, spans[at].to, scale),
    scale.bottom,
  )
}

// The formula loses nothing at a cut, even where the width and the depth both taper.
proof fn splitting_keeps_the_volume(slab: Slab, from: Int, cut: Int, to: Int) {
  claim slab.volume_top(from, cut) + slab.volume_top(cut, to) == slab.volume_top(from, to)
}

proof fn ticks_make_a_span(slab: Slab, from: Int, to: Int, scale: Scale) {
  require from <= to

  decreases to - from

  claim range_list(from, to).sum(tick => slab.scaled(tick, tick + 1, scale))
    == slab.scaled(from, to, scale)

  if from < to {
    ticks_make_a_span(slab, from, to - 1, scale)
    splitting_keeps_the_volume(slab, from, to - 1, to)
  }
}

proof fn by_spans_or_ticks(slab: Slab, scale: Scale) {
  require scale.only is none

  claim slab.along(slab.kept.spans, scale)
    == range_list(0, max_ticks).sum(tick => slab.filled(tick, scale))

  prove every span in slab.kept.spans {
    slab.scaled(span.from, span.to, scale)
      == range_list(span.from, span.to).sum(tick => slab.scaled(tick, tick + 1, scale))
  } by {
    ticks_make_a_span(slab, span.from, span.to, scale)
  }

  range.sum_by_spans(
    slab.kept.spans,
    max_ticks,
    tick => slab.scaled(tick, tick + 1, scale),
    span => slab.scaled(span.from, span.to, scale),
  )
}

proof fn by_slabs_or_ticks(slabs: [Frozen<Slab>], scale: Scale) {
  require scale.only is none

  decreases slabs.size

  claim filled_by(slabs, scale)
    == range_list(0, max_ticks).sum(tick => slabs.sum(slab => slab.filled(tick, scale)))

  if slabs.last() is some(last) {
    by_slabs_or_ticks(slabs[..slabs.size - 1], scale)
    by_spans_or_ticks(last, scale)
  }
}

// All layers have a scale that suits them, whose bottom is the product of their slabs' own.
spec fn common_scale(slabs: [Frozen<Slab>], measure: Measure) -> Scale {
  claim result.measure == measure, result.only is none

  last = slabs.last() else return Scale { measure, only: none, bottom: 1 }
  earlier = common_scale(slabs[..slabs.size - 1], measure)
  Scale { ..earlier, bottom: earlier.bottom * last.bottom(measure) }
}

proof fn common_scale_suits(slabs: [Frozen<Slab>], measure: Measure) {
  decreases slabs.size

  spec scale = common_scale(slabs, measure)
  claim scale.bottom > 0
  claim every slab in slabs { slab.suits(scale) }

  if slabs.last() is some(last) {
    spec earlier = slabs[..slabs.size - 1]
    common_scale_suits(earlier, measure)
    prove every slab in earlier { slab.suits(scale) } by {
      a_multiple_suits(
        slab,
        slab.factor(common_scale(earlier, measure)) * last.bottom(measure),
        scale,
      )
    }
  }
}

proof fn a_multiple_suits(slab: Slab, factor: Int, scale: Scale) {
  require scale.bottom > 0, scale.bottom == factor * slab.bottom(scale.measure)

  claim slab.suits(scale)
}

// If two sets of layers make up a third beside every tick, so do their totals of any material.
proof fn materials_add(
  whole: Layers,
  one: Layers,
  other: Layers,
  material: Material,
  measure: Measure,
) {
  require every scale: Scale {
    if whole.suits(scale) { one.suits(scale) and other.suits(scale) }
  }

  require every scale: Scale {
    every tick: Int {
      whole.filled(tick, scale) == one.filled(tick, scale) + other.filled(tick, scale)
    }
  }

  claim if whole.of(material).total(measure) returns total
      and one.of(material).total(measure) returns first
      and other.of(material).total(measure) returns second {
    total.is_sum_of(first, second)
  }

  if whole.of(material) returns c
      and c.total(measure) returns total
      and one.of(material) returns a
      and a.total(measure) returns first
      and other.of(material) returns b
      and b.total(measure) returns second {
    spec scale = common_scale(whole.slabs, measure)
    common_scale_suits(whole.slabs, measure)
    prove whole.suits(scale)

    prove c.all_filled(scale) == a.all_filled(scale) + b.all_filled(scale)
    ratio.sum_by_tops(first, second, total, a.all_filled(scale), b.all_filled(scale), scale.bottom)
  }
}

proof fn one_material(slabs: [Frozen<Slab>], material: Material, tick: Int, scale: Scale) {
  spec narrowed = Scale { ..scale, only: material.line }
  claim slabs
      .filter(slab => slab.material.line == material.line)
      .sum(slab => slab.filled(tick, scale))
    == if scale.counts(material.line) { slabs.sum(slab => slab.filled(tick, narrowed)) } else { 0 }

  if scale.counts(material.line) {
    sum_same(
      slabs,
      slab => if slab.material.line == material.line { slab.filled(tick, scale) } else { 0 },
      slab => slab.filled(tick, narrowed),
    )
  }
}

// What the layers have beside one tick, once for each piece that has that tick.
spec fn Layers.filled_in(self, pieces: [Range], tick: Int, scale: Scale) -> Int {
  pieces.sum(piece => if covers(piece.spans, tick) { @filled(tick, scale) } else { 0 })
}

proof fn by_pieces_or_ticks(whole: Layers, pieces: [Range], amounts: [Ratio], scale: Scale) {
  require whole.totals(scale.measure, scale), whole.has_totals(pieces, scale.measure, amounts)

  decreases pieces.size

  claim ratio.total_top(amounts) * scale.bottom
    == range_list(0, max_ticks).sum(tick => whole.filled_in(pieces, tick, scale))
      * ratio.total_bottom(amounts)

  if pieces.last() is some(last) {
    spec earlier = pieces[..pieces.size - 1]
    by_pieces_or_ticks(whole, earlier, amounts[..amounts.size - 1], scale)
    if whole.within(last) returns part {
      spec earlier_top = range_list(0, max_ticks).sum(tick => whole.filled_in(earlier, tick, scale))
      prove every tick: Int {
        whole.filled_in(pieces, tick, scale)
          == whole.filled_in(earlier, tick, scale) + part.filled(tick, scale)
      }

      prove range_list(0, max_ticks).sum(tick => whole.filled_in(pieces, tick, scale))
        == earlier_top + part.all_filled(scale)

      // Every piece's amount has the scale's bottom, so it's enough that their tops add up.
      ratio.one_more_part(amounts, earlier_top, part.all_filled(scale), scale.bottom)
    }
  }
}

proof fn once_for_each_piece(whole: Layers, pieces: [Range], tick: Int, scale: Scale) {
  decreases pieces.size

  claim whole.filled_in(pieces, tick, scale)
    == pieces.count(piece => covers(piece.spans, tick)) * whole.filled(tick, scale)

  if pieces.size > 0 {
    once_for_each_piece(whole, pieces[..pieces.size - 1], tick, scale)
  }
}

// If each tick that the layers cover is in just one piece, the pieces' totals make up theirs.
proof fn pieces_add(
  whole: Layers,
  pieces: [Range],
  ends: Span,
  measure: Measure,
  amounts: [Ratio],
  total: Ratio,
) {
  require every slab in whole.slabs {
    every tick: Int {
      if covers(slab.kept.spans, tick) { ends.from <= tick < ends.to }
    }
  }

  require every tick in ends.from..ends.to { pieces.count(piece => covers(piece.spans, tick)) == 1 }
  require whole.has_totals(pieces, measure, amounts)
  require every scale: Scale {
    if whole.totals(measure, scale) { total.equals(whole.all_filled(scale), scale.bottom) }
  }

  claim total.is_total_of(amounts)

  spec scale = common_scale(whole.slabs, measure)
  common_scale_suits(whole.slabs, measure)
  by_pieces_or_ticks(whole, pieces, amounts, scale)
  prove every tick: Int {
    whole.filled_in(pieces, tick, scale) == whole.filled(tick, scale)
  } by {
    once_for_each_piece(whole, pieces, tick, scale)
    if tick < ends.from or tick >= ends.to {
      sum_same(whole.slabs, slab => slab.filled(tick, scale), _ => 0)
    }
  }
}
