// Paved surfaces: ranges with a width that's constant or tapers evenly along real distance.
import big { Integer }
import ./range { Range, Span, covers }
import ./ratio { Ratio }
import ./road { Position, max_ticks }

part proofs/strip

// A size, which is a width or a depth, that changes evenly from one end of a span to the other. It
// may stay the same.
pub data Taper { span: Span, first: Ratio, last: Ratio }

// The size at a place is size_top / size_bottom: each end's size, weighted by how near it is.
pub spec fn Taper.size_top(self, at: Int) -> Int {
  @first.top() * @last.bottom() * (@span.to - at)
    + @last.top() * @first.bottom() * (at - @span.from)
}

pub spec fn Taper.size_bottom(self) -> Int {
  @first.bottom() * @last.bottom() * (@span.to - @span.from)
}

// Returns the two sizes' weighted sum, times both of their denominators.
inline fn Taper.weighted(self, first_weight: Int, last_weight: Int) -> Integer {
  first = @first.numerator.mul(@last.denominator)
  last = @last.numerator.mul(@first.denominator)
  first.mul_int(first_weight).add(last.mul_int(last_weight))
}

pub fn Taper.numerator_at(self, at: Position) -> Integer {
  claim result.value() == @size_top(at)

  @weighted(@span.to - at, at - @span.from)
}

pub fn Taper.denominator(self, times: u8 = 1) -> Integer {
  claim result.value() == times * @size_bottom()

  @first.denominator.mul(@last.denominator).mul_int(times * (@span.to - @span.from))
}

// A trapezoid's area is its length times the sum of the widths at its ends, over 2.
pub spec fn Taper.area_top(self, part: Span) -> Int {
  (part.to - part.from) * (@size_top(part.from) + @size_top(part.to))
}

// Returns the area of a part of the taper, as its width times its length in ticks.
pub fn Taper.area(self, part: Span) -> Ratio {
  claim result.equals(@area_top(part), 2 * @size_bottom())

  // Adding the weights, and not two `numerator_at`s, saves about a quarter of an area's work.
  ends = part.from + part.to
  both_widths = @weighted(2 * @span.to - ends, ends - 2 * @span.from)
  Ratio.new(both_widths.mul_int(part.to - part.from), @denominator(times: 2))
}

// What's left of a taper after any cuts. The taper itself is never changed, so a cut can't bend it.
pub data Piece { taper: Frozen<Taper>, kept: Range }

// Pieces may lie along the same road, as a lane and its shoulder do. They're shared, since a
// running total holds every earlier total's pieces.
pub type Strip { pub readonly pieces: List<Frozen<Piece>> }

// A denominator for adding areas. It suits a strip if every taper's own denominator divides it.
pub spec data Scale { bottom: Int }

pub spec fn Taper.suits(self, scale: Scale) -> Bool {
  scale.bottom > 0 and scale.bottom == @factor(scale) * 2 * @size_bottom()
}

spec fn Taper.factor(self, scale: Scale) -> Int { scale.bottom / (2 * @size_bottom()) }

// The area of the one tick of a taper that begins at `tick`, times the scale.
pub spec fn Taper.paved(self, tick: Int, scale: Scale) -> Int {
  @factor(scale) * (@size_top(tick) + @size_top(tick + 1))
}

spec fn Piece.paved(self, tick: Int, scale: Scale) -> Int {
  if covers(@kept.spans, tick) { @taper.paved(tick, scale) } else { 0 }
}

pub spec fn Strip.suits(self, scale: Scale) -> Bool {
  scale.bottom > 0 and every piece in @pieces { piece.taper.suits(scale) }
}

// The area that a strip has beside one tick of road, times the scale.
pub spec fn Strip.paved(self, tick: Int, scale: Scale) -> Int {
  @pieces.sum(piece => piece.paved(tick, scale))
}

// The area that it has beside all of the longest road's ticks, added one by one.
pub spec fn Strip.all_paved(self, scale: Scale) -> Int {
  range_list(0, max_ticks).sum(tick => @paved(tick, scale))
}

// Lays a taper along each unbroken part of a range.
pub fn Strip.new(along: Range, first_width: Ratio, last_width: Ratio) -> Strip {
  claim every scale: Scale {
    every tick: Int {
      result.paved(tick, scale) == along.spans.sum(span => if span.from <= tick < span.to {
        Taper { span, first: first_width, last: last_width }.paved(tick, scale)
      } else {
        0
      })
    }
  }

  pieces = along.spans.map(span => Frozen.of(Piece {
    taper: Frozen.of(Taper { span, first: first_width, last: last_width }),
    kept: range.between(span.from, span.to),
  }))

  Strip { pieces }
}

pub fn Strip.plus(self, other: Strip) -> Strip {
  claim every scale: Scale {
    result.suits(scale) == (@suits(scale) and other.suits(scale))
  }

  claim every scale: Scale {
    every tick: Int {
      result.paved(tick, scale) == @paved(tick, scale) + other.paved(tick, scale)
    }
  }

  Strip { pieces: @pieces + other.pieces }
}

pub fn Strip.within(self, part: Range) -> Strip {
  claim every scale: Scale {
    if @suits(scale) { result.suits(scale) }
  }

  claim every scale: Scale {
    every tick: Int {
      result.paved(tick, scale) == if covers(part.spans, tick) { @paved(tick, scale) } else { 0 }
    }
  }

  var pieces = List<Frozen<Piece>>()
  for done, piece in @pieces {
    invariant every scale: Scale {
      every tick: Int {
        pieces.sum(one => one.paved(tick, scale))
          == if covers(part.spans, tick) {
            @pieces[..done].sum(one => one.paved(tick, scale))
          } else {
            0
          }
      }
    }

    kept = piece.kept.within(part)
    if not kept.spans.is_empty() { pieces.push(Frozen.of(Piece { taper: piece.taper, kept })) }
  }

  Strip { pieces }
}

// Returns the road that the strip lies along, even where it has no width.
pub fn Strip.covered(self) -> Range {
  claim every tick: Int {
    covers(result.spans, tick) == any piece in @pieces { covers(piece.kept.spans, tick) }
  }

  range.covering(@pieces.flat_map(piece => piece.kept.spans))
}

// Returns the area, as width times length in ticks.
pub fn Strip.area(self) -> Ratio {
  claim every scale: Scale {
    if @suits(scale) { result.equals(@all_paved(scale), scale.bottom) }
  }

  var total = ratio.whole(0)
  for done, piece in @pieces {
    invariant every scale: Scale {
      if @suits(scale) { total.equals(paved_by(@pieces[..done], scale), scale.bottom) }
    }

    for at, span in piece.kept.spans {
      invariant every scale: Scale {
        if @suits(scale) {
          total.equals(
            paved_by(@pieces[..done], scale)
              + piece.taper.paved_along(piece.kept.spans[..at], scale),
            scale.bottom,
          )
        }
      }

      area = piece.taper.area(span)
      next = total.plus(area)
      prove every scale: Scale {
        if @suits(scale) {
          next.equals(
            paved_by(@pieces[..done], scale)
              + piece.taper.paved_along(piece.kept.spans[..at + 1], scale),
            scale.bottom,
          )
        }
      } by {
        one_more_span(
          piece.taper,
          piece.kept.spans,
          at,
          scale,
          paved_by(@pieces[..done], scale),
          total,
          area,
          next,
        )
      }

      total = next
    }
  }

  prove every scale: Scale { paved_by(@pieces, scale) == @all_paved(scale) } by {
    by_pieces_or_ticks(@pieces, scale)
  }

  total
}

// A strip's parts inside and outside any range have exactly the area of the whole.
pub proof fn cutting_keeps_the_area(whole: Strip, cut: Range) {
  claim if whole.within(cut) returns inside
      and whole.within(cut.outside()) returns outside
      and whole.area() returns total
      and inside.area() returns first
      and outside.area() returns second {
    total.is_sum_of(first, second)
  }

  if whole.within(cut) returns inside
      and whole.within(cut.outside()) returns outside
      and whole.area() returns total
      and inside.area() returns first
      and outside.area() returns second {
    spec scale = common_scale(whole.pieces)
    common_scale_suits(whole.pieces)
    areas_add(whole, inside, outside, scale, total, first, second)
  }
}

// Two strips that are joined have exactly the sum of their areas.
pub proof fn joining_keeps_the_area(one: Strip, other: Strip) {
  claim if one.plus(other) returns both
      and both.area() returns total
      and one.area() returns first
      and other.area() returns second {
    total.is_sum_of(first, second)
  }

  if one.plus(other) returns both
      and both.area() returns total
      and one.area() returns first
      and other.area() returns second {
    spec scale = common_scale(both.pieces)
    common_scale_suits(both.pieces)
    areas_add(both, one, other, scale, total, first, second)
  }
}

// Before any cut, a strip's area is its length times the mean of its two widths.
pub proof fn area_is_length_times_mean_width(along: Range, first: Ratio, last: Ratio) {
  spec widths = first.top() * last.bottom() + last.top() * first.bottom()
  spec bottom = 2 * first.bottom() * last.bottom()
  claim if Strip.new(along, first, last) returns laid
      and laid.area() returns total
      and along.length() returns length {
    total.equals(length * widths, bottom)
  }

  if Strip.new(along, first, last) returns laid
      and laid.area() returns total
      and along.length() returns length {
    spec scale = common_scale(laid.pieces)
    common_scale_suits(laid.pieces)
    by_pieces_or_ticks(laid.pieces, scale)
    whole_tapers(laid.pieces, along.spans, first, last, scale)
    ratio.equal_through(total, paved_by(laid.pieces, scale), scale.bottom, length * widths, bottom)
  }
}
