// The kinds of value that an expression can have.
import ./layers { Layers, Material }
import ./quantity { Quantity }
import ./range { Range }
import ./ratio { Ratio }
import ./road { Position }
import ./source { Mark, Mistake }
import ./strip { Strip }

pub type Value =
  | quantity(Quantity)
  | place(Position)
  | range(Range)
  | taper(first: Ratio, last: Ratio)  // Two widths or depths, such as `0 ft to 12 ft`, in meters.
  | strip(Strip)
  | material(Material)
  // A strip and its depths, in meters. The parser sees to it that an `of` makes this a layer next.
  | course(Strip, first_depth: Ratio, last_depth: Ratio)
  | layers(Layers)

pub fn Value.describe(self) -> Text {
  match self {
    :quantity(amount) => amount.dimension.describe()
    :place(_) => "a station"
    :range(_) => "a range"
    :taper(_, _) => "a pair of widths"
    :strip(_) => "a strip"
    :material(_) => "a material"
    :course(_, _, _) => "a strip with a depth"
    :layers(_) => "a set of layers"
  }
}

// Whether this is a range, a strip or layers, which can be cut and scheduled.
pub fn Value.lies_along_road(self) -> Bool { self is :range(_) | :strip(_) | :layers(_) }

// Returns the road that the value lies along.
pub fn Value.covered(self) -> Range {
  require @lies_along_road()

  match self {
    :range(whole) => whole
    :strip(whole) => whole.covered()
    :layers(whole) => whole.covered()
    else => panic("it lies along the road")
  }
}

pub fn Value.within(self, part: Range) -> Value {
  require @lies_along_road()

  match self {
    :range(whole) => :range(whole.within(part))
    :strip(whole) => :strip(whole.within(part))
    :layers(whole) => :layers(whole.within(part))
    else => panic("it lies along the road")
  }
}

// A value, and the part of the line that it came from.
pub data Operand { value: Value, mark: Mark }

pub fn Operand.is_not(self, wanted: Str) -> Mistake {
  @mark.mistake("expected {wanted}, but this is {@value.describe()}")
}

pub fn length_of(operand: Operand) -> Quantity {
  if operand.value is :quantity(amount) and amount.dimension == quantity.length { return amount }
  fail operand.is_not("a length")
}

pub fn place_of(operand: Operand) -> Position {
  :place(position) = operand.value else fail operand.is_not("a station")
  position
}

pub fn strip_of(operand: Operand) -> Strip {
  :strip(surface) = operand.value else fail operand.is_not("a strip")
  surface
}

pub fn range_of(operand: Operand) -> Range {
  :range(part) = operand.value else fail operand.is_not("a range")
  part
}

pub fn material_of(operand: Operand) -> Material {
  :material(mix) = operand.value else fail operand.is_not("a material")
  mix
}

pub fn layers_of(operand: Operand) -> Layers {
  :layers(laid) = operand.value else fail operand.is_not("layers")
  laid
}
