// Materials, and the layers that are paved with them.
import ./quantity { Dimension, Quantity }
import ./range { Range, Span, covers }
import ./ratio { Ratio }
import ./road { max_ticks }
import ./schedule
import ./strip { Strip, Taper }

part proofs/layers

// A material is known by the line that declares it, so two of equal density are different. The
// density is in kilograms per cubic meter.
pub data Material { line: Size, name: Text, density: Ratio }

pub fn Material.as_quantity(self) -> Quantity {
  Quantity { amount: @density, dimension: quantity.density }
}

pub type Measure = volume | weight

pub fn Measure.dimension(self) -> Dimension {
  match self {
    :volume => quantity.volume
    :weight => quantity.weight
  }
}

// What's left of one layer on one taper after any cuts, which change neither its width nor its
// depth.
data Slab { width: Frozen<Taper>, depth: Frozen<Taper>, material: Frozen<Material>, kept: Range }

// The prismoidal formula: a volume is its length times the two end sections and four times the
// middle one, over 6.
spec fn Slab.volume_top(self, from: Int, to: Int) -> Int {
  near = @width.size_top(from) * @depth.size_top(from)
  far = @width.size_top(to) * @depth.size_top(to)
  four_middles =
    (@width.size_top(from) + @width.size_top(to)) * (@depth.size_top(from) + @depth.size_top(to))
  (to - from) * (near + four_middles + far)
}

spec fn Slab.volume_bottom(self) -> Int { 6 * @width.size_bottom() * @depth.size_bottom() }

// The volume or the weight between two places is top / bottom.
spec fn Slab.top(self, from: Int, to: Int, measure: Measure) -> Int {
  opaque

  @volume_top(from, to) * if measure is :weight { @material.density.top() } else { 1 }
}

spec fn Slab.bottom(self, measure: Measure) -> Int {
  opaque

  claim result > 0

  @volume_bottom() * if measure is :weight { @material.density.bottom() } else { 1 }
}

// Returns the volume of a part of the slab, as width times depth times length in ticks. With widths
// of w and W at its ends, and depths of d and D, its mean section is (2wd + wD + Wd + 2WD) / 6.
fn Slab.volume(self, part: Span) -> Ratio {
  claim result.equals(@volume_top(part.from, part.to), @volume_bottom())

  first_depth = @depth.numerator_at(part.from)
  last_depth = @depth.numerator_at(part.to)
  near = @width.numerator_at(part.from).mul(first_depth.mul_int(2).add(last_depth))
  far = @width.numerator_at(part.to).mul(last_depth.mul_int(2).add(first_depth))
  Ratio.new(
    near.add(far).mul_int(part.to - part.from),
    @width.denominator(times: 6).mul(@depth.denominator()),
  )
}

fn Slab.amount(self, part: Span, measure: Measure) -> Ratio {
  claim result.equals(@top(part.from, part.to, measure), @bottom(measure))

  match measure {
    :volume => @volume(part)
    :weight => @volume(part).times(@material.density)
  }
}

// Slabs may be stacked or side by side. They're shared, as a strip's pieces are.
pub type Layers { slabs: List<Frozen<Slab>> }

// What's being added up, of which material's line or of all, and a denominator to add it with. It
// suits layers if every slab's own denominator divides that one.
pub spec data Scale { measure: Measure, only: Int?, bottom: Int }

spec fn Scale.counts(self, line: Int) -> Bool { @only is none or @only == line }

spec fn Slab.factor(self, scale: Scale) -> Int { scale.bottom / @bottom(scale.measure) }

spec fn Slab.suits(self, scale: Scale) -> Bool {
  scale.bottom > 0 and scale.bottom == @factor(scale) * @bottom(scale.measure)
}

pub spec fn Layers.suits(self, scale: Scale) -> Bool {
  scale.bottom > 0 and every slab in @slabs { slab.suits(scale) }
}

spec fn Slab.scaled(self, from: Int, to: Int, scale: Scale) -> Int {
  opaque

  @factor(scale) * @top(from, to, scale.measure)
}

spec fn Slab.filled(self, tick: Int, scale: Scale) -> Int {
  if scale.counts(@material.line) and covers(@kept.spans, tick) {
    @scaled(tick, tick + 1, scale)
  } else {
    0
  }
}

// The volume or the weight that the layers have beside one tick of road, times the scale.
pub spec fn Layers.filled(self, tick: Int, scale: Scale) -> Int {
  @slabs.sum(slab => slab.filled(tick, scale))
}

// What they have beside all of the longest road's ticks, added one by one.
pub spec fn Layers.all_filled(self, scale: Scale) -> Int {
  range_list(0, max_ticks).sum(tick => @filled(tick, scale))
}

// Lays one layer on a strip. Its depth changes evenly from the strip's first point to its last.
pub fn Layers.new(on: Strip, first_depth: Ratio, last_depth: Ratio, of: Material) -> Layers {
  claim if on.covered().bounds() is some(ends) {
    result.slabs.size == on.pieces.size and every i, slab in result.slabs {
      identical((slab.width, slab.kept), (on.pieces[i].taper, on.pieces[i].kept))
        and slab.depth.span == ends
        and identical((slab.depth.first, slab.depth.last), (first_depth, last_depth))
        and slab.material.line == of.line
        and identical(slab.material.density, of.density)
    }
  } else {
    result.slabs.is_empty()
  }

  span = on.covered().bounds() else return Layers { slabs: [] }
  depth = Frozen.of(Taper { span, first: first_depth, last: last_depth })
  material = Frozen.of(of)
  slabs = on.pieces.map(piece => Frozen.of(Slab {
    width: piece.taper,
    depth,
    material,
    kept: piece.kept,
  }))

  Layers { slabs }
}

pub fn Layers.plus(self, other: Layers) -> Layers {
  claim every scale: Scale {
    result.suits(scale) == (@suits(scale) and other.suits(scale))
  }

  claim every scale: Scale {
    every tick: Int {
      result.filled(tick, scale) == @filled(tick, scale) + other.filled(tick, scale)
    }
  }

  Layers { slabs: @slabs + other.slabs }
}

pub fn Layers.within(self, part: Range) -> Layers {
  claim every scale: Scale {
    if @suits(scale) { result.suits(scale) }
  }

  claim every scale: Scale {
    every tick: Int {
      result.filled(tick, scale) == if covers(part.spans, tick) { @filled(tick, scale) } else { 0 }
    }
  }

  var slabs = List<Frozen<Slab>>()
  for done, slab in @slabs {
    invariant every scale: Scale {
      if @suits(scale) {
        every one in slabs { one.suits(scale) }
      }
    }

    invariant every scale: Scale {
      every tick: Int {
        slabs.sum(one => one.filled(tick, scale))
          == if covers(part.spans, tick) {
            @slabs[..done].sum(one => one.filled(tick, scale))
          } else {
            0
          }
      }
    }

    kept = slab.kept.within(part)
    if not kept.spans.is_empty() {
      slabs.push(Frozen.of(Slab {
        width: slab.width,
        depth: slab.depth,
        material: slab.material,
        kept,
      }))
    }
  }

  Layers { slabs }
}

pub fn Layers.of(self, material: Material) -> Layers {
  claim every scale: Scale {
    if @suits(scale) { result.suits(scale) }
  }

  // All of that material is kept, and nothing of any other.
  claim every scale: Scale {
    every tick: Int {
      result.filled(tick, scale)
        == if scale.counts(material.line) {
          @filled(tick, Scale { ..scale, only: material.line })
        } else {
          0
        }
    }
  }

  prove every scale: Scale {
    every tick: Int {
      @slabs
          .filter(slab => slab.material.line == material.line)
          .sum(slab => slab.filled(tick, scale))
        == if scale.counts(material.line) {
          @filled(tick, Scale { ..scale, only: material.line })
        } else {
          0
        }
    }
  } by {
    one_material(@slabs, material, tick, scale)
  }

  Layers { slabs: @slabs.filter(slab => slab.material.line == material.line) }
}

// Returns each material that's in the layers, in the order of the lines that declare them.
pub fn Layers.materials(self) -> List<Frozen<Material>> {
  var materials = @slabs.map(slab => slab.material)
  materials.sort_by(material => material.line)
  materials.dedup_by(material => material.line)
  materials
}

// Returns the road that the layers lie along, even where they have no width or depth.
pub fn Layers.covered(self) -> Range {
  claim every tick: Int {
    covers(result.spans, tick) == any slab in @slabs { covers(slab.kept.spans, tick) }
  }

  range.covering(@slabs.flat_map(slab => slab.kept.spans))
}

// Whether a scale is one to add up all of these layers' materials with.
pub spec fn Layers.totals(self, measure: Measure, scale: Scale) -> Bool {
  scale.measure == measure and scale.only is none and @suits(scale)
}

// Returns the volume or the weight of all the materials, with length along the road in ticks.
pub fn Layers.total(self, measure: Measure) -> Ratio {
  claim every scale: Scale {
    if @totals(measure, scale) { result.equals(@all_filled(scale), scale.bottom) }
  }

  var total = ratio.whole(0)
  for done, slab in @slabs {
    invariant every scale: Scale {
      if @totals(measure, scale) { total.equals(filled_by(@slabs[..done], scale), scale.bottom) }
    }

    for at, span in slab.kept.spans {
      invariant every scale: Scale {
        if @totals(measure, scale) {
          total.equals(
            filled_by(@slabs[..done], scale) + slab.along(slab.kept.spans[..at], scale),
            scale.bottom,
          )
        }
      }

      amount = slab.amount(span, measure)
      next = total.plus(amount)
      prove every scale: Scale {
        if @totals(measure, scale) {
          next.equals(
            filled_by(@slabs[..done], scale) + slab.along(slab.kept.spans[..at + 1], scale),
            scale.bottom,
          )
        }
      } by {
        one_more_span(slab, at, scale, filled_by(@slabs[..done], scale), total, amount, next)
      }

      total = next
    }
  }

  prove every scale: Scale {
    if scale.only is none { filled_by(@slabs, scale) == @all_filled(scale) }
  } by {
    if scale.only is none { by_slabs_or_ticks(@slabs, scale) }
  }

  total
}

// A material's parts inside and outside any range add up to exactly its whole.
pub proof fn cutting_keeps_each_material(
  whole: Layers,
  cut: Range,
  material: Material,
  measure: Measure,
) {
  claim if whole.of(material).total(measure) returns total
      and whole.within(cut).of(material).total(measure) returns first
      and whole.within(cut.outside()).of(material).total(measure) returns second {
    total.is_sum_of(first, second)
  }

  if whole.within(cut) returns inside and whole.within(cut.outside()) returns outside {
    materials_add(whole, inside, outside, material, measure)
  }
}

// Layers that are joined have exactly the sum of what each has of a material.
pub proof fn joining_keeps_each_material(
  one: Layers,
  other: Layers,
  material: Material,
  measure: Measure,
) {
  claim if one.plus(other).of(material).total(measure) returns total
      and one.of(material).total(measure) returns first
      and other.of(material).total(measure) returns second {
    total.is_sum_of(first, second)
  }

  if one.plus(other) returns both { materials_add(both, one, other, material, measure) }
}

// Whether these are the totals that the layers have in each piece of road.
pub spec fn Layers.has_totals(self, pieces: [Range], measure: Measure, amounts: [Ratio]) -> Bool {
  amounts.size == pieces.size and every at, piece in pieces {
    @within(piece) returns _
      and @within(piece).total(measure) returns _
      and identical(@within(piece).total(measure), amounts[at])
  }
}

// A material's amounts in the pieces of any schedule add up to exactly its whole.
pub proof fn scheduling_keeps_each_material(
  laid: Layers,
  step: Ratio,
  material: Material,
  measure: Measure,
  amounts: [Ratio],
) {
  require step.top() > 0

  claim if laid.covered().bounds() returns some(ends)
      and schedule.pieces(ends, step) returns pieces
      and laid.of(material) returns whole
      and whole.has_totals(pieces, measure, amounts)
      and whole.total(measure) returns total {
    total.is_total_of(amounts)
  }

  if laid.covered() returns along
      and along.bounds() returns some(ends)
      and schedule.pieces(ends, step) returns pieces
      and laid.of(material) returns whole
      and whole.has_totals(pieces, measure, amounts)
      and whole.total(measure) returns total {
    prove every slab in whole.slabs {
      every tick: Int {
        if covers(slab.kept.spans, tick) { covers(along.spans, tick) }
      }
    }

    pieces_add(whole, pieces, ends, measure, amounts, total)
  }
}
