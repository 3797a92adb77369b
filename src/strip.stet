// Paved surfaces: ranges with a width that's constant or tapers evenly along real distance.
import ./range { Range, Span }
import ./ratio { Ratio }

// A width that changes evenly from one end of a span to the other. It may stay the same.
pub data Taper { span: Span, first_width: Ratio, last_width: Ratio }

// The width at a place is width_top / width_bottom: each end's width, weighted by how near it is.
pub spec fn Taper.width_top(self, at: Int) -> Int {
  @first_width.top() * @last_width.bottom() * (@span.to - at)
    + @last_width.top() * @first_width.bottom() * (at - @span.from)
}

pub spec fn Taper.width_bottom(self) -> Int {
  @first_width.bottom() * @last_width.bottom() * (@span.to - @span.from)
}

// A trapezoid's area is its length times the sum of the widths at its ends, over 2.
pub spec fn Taper.area_top(self, part: Span) -> Int {
  (part.to - part.from) * (@width_top(part.from) + @width_top(part.to))
}

// Returns the area of a part of the taper, as its width times its length in ticks.
pub fn Taper.area(self, part: Span) -> Ratio {
  claim result.equals(@area_top(part), 2 * @width_bottom())

  first = @first_width.numerator.mul(@last_width.denominator)
  last = @last_width.numerator.mul(@first_width.denominator)
  twice_middle = part.from + part.to
  twice_middle_width =
    first.mul_int(2 * @span.to - twice_middle).add(last.mul_int(twice_middle - 2 * @span.from))
  Ratio.new(
    twice_middle_width.mul_int(part.to - part.from),
    @first_width.denominator.mul(@last_width.denominator).mul_int(2 * (@span.to - @span.from)),
  )
}

// The areas on the two sides of any cut add up to exactly the area of the whole.
pub proof fn splitting_keeps_the_area(taper: Taper, left: Span, right: Span, whole: Span) {
  require left.from == whole.from, left.to == right.from, right.to == whole.to

  claim if taper.area(left) returns first
      and taper.area(right) returns second
      and taper.area(whole) returns total
      and first.plus(second) returns sum {
    sum.equals(total.top(), total.bottom())
  }

  if taper.area(left) returns first
      and taper.area(right) returns second
      and taper.area(whole) returns total
      and first.plus(second) returns sum {
    spec bottom = 2 * taper.width_bottom()

    // All three areas have that bottom, so it's enough that their tops add up.
    prove taper.area_top(left) + taper.area_top(right) == taper.area_top(whole)
    ratio.tops_add(first, second, sum, taper.area_top(left), taper.area_top(right), bottom)
    ratio.equal_through(sum, taper.area_top(whole), bottom, total.top(), total.bottom())
  }
}

// What's left of a taper after any cuts. The taper itself is never changed, so a cut can't bend it.
data Piece { taper: Frozen<Taper>, kept: Range }

// Pieces may lie along the same road, as a lane and its shoulder do. They're shared, since a
// running total holds every earlier total's pieces.
pub type Strip { pieces: List<Frozen<Piece>> }

// Lays a taper along each unbroken part of a range.
pub fn Strip.new(along: Range, first_width: Ratio, last_width: Ratio) -> Strip {
  pieces = along.spans.map(span => Frozen.of(Piece {
    taper: Frozen.of(Taper { span, first_width, last_width }),
    kept: range.between(span.from, span.to),
  }))

  Strip { pieces }
}

pub fn Strip.plus(self, other: Strip) -> Strip { Strip { pieces: @pieces + other.pieces } }

fn Strip.keeping(self, keep: fn(Range) -> Range) -> Strip {
  var pieces = List<Frozen<Piece>>()
  for piece in @pieces {
    kept = keep(piece.kept)
    if not kept.spans.is_empty() { pieces.push(Frozen.of(Piece { taper: piece.taper, kept })) }
  }

  Strip { pieces }
}

pub fn Strip.within(self, part: Range) -> Strip { @keeping(kept => kept.within(part)) }

pub fn Strip.except(self, part: Range) -> Strip { @keeping(kept => kept.except(part)) }

// Returns the area, as width times length in ticks.
pub fn Strip.area(self) -> Ratio {
  var total = ratio.whole(0)
  for piece in @pieces {
    for span in piece.kept.spans { total = total.plus(piece.taper.area(span)) }
  }

  total
}
