// The operators that lay strips and layers: `width`, `depth`, `of`, and the `to` of a taper.
import ./layers { Layers }
import ./quantity { Quantity }
import ./ratio { Ratio }
import ./strip { Strip }
import ./syntax { Step }
import ./value { Operand, Value, length_of, material_of, range_of, strip_of }

// Whether a quantity can be a size, which is a width or a depth.
pub spec fn is_size(size: Quantity) -> Bool {
  size.dimension == quantity.length and size.amount.top() >= 0
}

// The rules are the same for both, and only the words of their messages differ.
table Axis | base: Str | taper: Str {
  width    | "range"   | "a taper"
  depth    | "strip"   | "a depth that tapers"
}

fn size_of(operand: Operand, axis: Axis) -> Ratio {
  claim succeeds == (operand.value is :quantity(given) and is_size(given))

  size = length_of(operand).amount
  if size.sign() < 0 { fail operand.mark.mistake("a {axis.name} can't be negative") }
  size
}

pub fn taper_between(step: Step, left: Operand, right: Operand) -> Value {
  axis: Axis = if step.pairs_depths { :depth } else { :width }
  :taper(size_of(left, axis), size_of(right, axis))
}

// Returns the first and the last size that a `width` gives its range, or a `depth` its strip.
fn sizes_along(axis: Axis, step: Step, base: Operand, given: Operand) -> (Ratio, Ratio) {
  :taper(first, last) = given.value else {
    size = size_of(given, axis)
    return (size, size)
  }

  // The taper could carry on through a hole or wait for it, and the two have different areas.
  if base.value.covered().spans.size > 1 {
    fail base.mark.mistake(
      "{axis.taper} needs an unbroken {axis.base}. Taper the whole of it, and then use `except`"
    )
  }

  // The taper could be meant for the whole, or for what the cut leaves of it.
  if step.follows_cut {
    fail base.mark.mistake(
      "a taper after a cut could be read two ways: taper first and cut afterward, or put the cut {axis.base} in parentheses to taper what's left"
    )
  }

  (first, last)
}

pub fn strip_along(step: Step, left: Operand, right: Operand) -> Strip {
  along = range_of(left)
  (first, last) = sizes_along(:width, step, left, right)
  Strip.new(along, first, last)
}

pub fn course_on(step: Step, left: Operand, right: Operand) -> Value {
  surface = strip_of(left)
  (first, last) = sizes_along(:depth, step, left, right)
  :course(surface, first, last)
}

// `of` gives a new layer its material, or picks one material out of layers.
pub fn of(left: Operand, right: Operand) -> Layers {
  match left.value {
    :course(surface, first, last) => Layers.new(surface, first, last, material_of(right))
    :layers(all) => all.of(material_of(right))
    else => fail left.is_not("layers, or a strip with a depth")
  }
}
