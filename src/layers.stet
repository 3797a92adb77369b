// Materials, and the layers that are paved with them.
import ./quantity { Dimension, Quantity }
import ./range { Range, Span }
import ./ratio { Ratio }
import ./strip { Strip, Taper }

// A material is known by the line that declares it, so two of equal density are different. The
// density is in kilograms per cubic meter.
pub data Material { line: Size, name: Text, density: Ratio }

pub fn Material.as_quantity(self) -> Quantity {
  Quantity { amount: @density, dimension: quantity.density }
}

pub type Measure = volume | weight

pub fn Measure.dimension(self) -> Dimension {
  match self {
    :volume => quantity.volume
    :weight => quantity.weight
  }
}

// What's left of one layer on one taper after any cuts, which change neither its width nor its
// depth. A depth changes along the road just as a width does, so it's a Taper too.
data Slab { width: Frozen<Taper>, depth: Frozen<Taper>, material: Frozen<Material>, kept: Range }

// Returns the volume of a part of the slab, as width times depth times length in ticks. With widths
// of w and W at its ends, and depths of d and D, its mean section is (2wd + wD + Wd + 2WD) / 6.
fn Slab.volume(self, part: Span) -> Ratio {
  first_depth = @depth.numerator_at(part.from)
  last_depth = @depth.numerator_at(part.to)
  near = @width.numerator_at(part.from).mul(first_depth.mul_int(2).add(last_depth))
  far = @width.numerator_at(part.to).mul(last_depth.mul_int(2).add(first_depth))
  Ratio.new(
    near.add(far).mul_int(part.to - part.from),
    @width.denominator().mul(@depth.denominator()).mul_int(6),
  )
}

fn Slab.amount(self, part: Span, measure: Measure) -> Ratio {
  match measure {
    :volume => @volume(part)
    :weight => @volume(part).times(@material.density)
  }
}

// Slabs may be stacked or side by side. They're shared, as a strip's pieces are.
pub type Layers { slabs: List<Frozen<Slab>> }

// Lays one layer on a strip. Its depth changes evenly from the strip's first point to its last.
pub fn Layers.new(on: Strip, first_depth: Ratio, last_depth: Ratio, of: Material) -> Layers {
  span = on.covered().bounds() else return Layers { slabs: [] }
  depth = Frozen.of(Taper { span, first_width: first_depth, last_width: last_depth })
  material = Frozen.of(of)
  slabs = on.pieces.map(piece => Frozen.of(Slab {
    width: piece.taper,
    depth,
    material,
    kept: piece.kept,
  }))

  Layers { slabs }
}

pub fn Layers.plus(self, other: Layers) -> Layers { Layers { slabs: @slabs + other.slabs } }

pub fn Layers.within(self, part: Range) -> Layers {
  var slabs = List<Frozen<Slab>>()
  for slab in @slabs {
    kept = slab.kept.within(part)
    if not kept.spans.is_empty() {
      slabs.push(Frozen.of(Slab {
        width: slab.width,
        depth: slab.depth,
        material: slab.material,
        kept,
      }))
    }
  }

  Layers { slabs }
}

pub fn Layers.except(self, part: Range) -> Layers { @within(part.outside()) }

pub fn Layers.of(self, material: Material) -> Layers {
  Layers { slabs: @slabs.filter(slab => slab.material.line == material.line) }
}

// Returns each material that's in the layers, in the order of the lines that declare them.
pub fn Layers.materials(self) -> List<Frozen<Material>> {
  var materials = @slabs.map(slab => slab.material)
  materials.sort_by(material => material.line)
  materials.dedup_by(material => material.line)
  materials
}

// Returns the road that the layers lie along, even where they have no width or depth.
pub fn Layers.covered(self) -> Range { range.covering(@slabs.flat_map(slab => slab.kept.spans)) }

// Returns the volume or the weight of all the materials, with length along the road in ticks.
pub fn Layers.total(self, measure: Measure) -> Ratio {
  var total = ratio.whole(0)
  for slab in @slabs {
    for span in slab.kept.spans { total = total.plus(slab.amount(span, measure)) }
  }

  total
}
