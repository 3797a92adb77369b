// Measures what lies along one road. Places, ranges, strips and layers are kept in ticks, and this
// turns them into quantities and back. It also knows which units that kind of road takes.
import big
import ./alignment { Alignment }
import ./layers { Layers, Measure }
import ./quantity { Quantity, QuantityError }
import ./ratio
import ./road { Position, ticks_per_unit }
import ./source { Mark, Mistake }
import ./strip { Strip }
import ./syntax { Name }
import ./units { System }
import ./value { Operand, Value }

pub type Ruler { pub readonly alignment: Alignment, pub readonly tick: Quantity }
  claim @tick.dimension == quantity.length
  claim @tick.amount.equals(tick_top(@alignment.declared.system), tick_bottom())

// A tick is tick_top / tick_bottom meters: a millionth of 0.3048 m, or of 1 m.
pub spec fn tick_top(system: System) -> Int {
  match system {
    :us => 3_048
    :metric => 10_000
  }
}

pub spec fn tick_bottom() -> Int { 10_000_000_000 }

// Whether a quantity is exactly this many of the road's ticks.
pub spec fn Ruler.is_length(self, amount: Quantity, ticks: Int) -> Bool {
  amount.dimension == quantity.length
    and amount.amount.equals(ticks * tick_top(@alignment.declared.system), tick_bottom())
}

// Whether this is the whole number of ticks that's nearest to a length, with ties away from zero.
pub spec fn Ruler.is_nearest(self, ticks: Int, length: Quantity) -> Bool {
  length.dimension == quantity.length
    and big.is_rounded_quotient(
      ticks,
      length.amount.top() * tick_bottom(),
      length.amount.bottom() * tick_top(@alignment.declared.system),
      :half_up,
    )
}

pub fn Ruler.new(take alignment: Alignment) -> Ruler {
  claim identical(result.alignment, alignment)

  unit = units.named(alignment.declared.system.length) else panic("a road is in ft or m")
  share = ratio.fraction(1, ticks_per_unit)
  tick = Quantity { ..unit, amount: unit.amount.times(share) }
  proof ratio.tops_multiply(
    unit.amount,
    share,
    tick.amount,
    tick_top(alignment.declared.system),
    10_000,
    1,
    ticks_per_unit,
  )
  Ruler { alignment, tick }
}

pub fn explain(error: QuantityError, mark: Mark) -> Mistake {
  mark.mistake(match error {
    :mismatch(left, right) =>
      "{left.describe()} and {right.describe()} can't be added or subtracted"
    :division_by_zero => "this divides by zero"
    :power_too_large => "this raises a unit to too high a power"
  })
}

// Whether any word of a unit could mean two sizes on this kind of road.
pub spec fn has_two_sizes(system: System, unit: Str) -> Bool {
  words = unit.split('/').remaining()
  match system {
    :us => words.has("t")
    :metric => words.has("ton") or words.has("gal")
  }
}

pub fn Ruler.unit(self, written: Name) -> Quantity {
  claim if succeeds { Mark.mistake never called }
  claim if has_two_sizes(@alignment.declared.system, written.text) {
    fails
  } else {
    succeeds or units.compound failed _
  }

  for word in written.text.split('/') {
    if units.advice_against(@alignment.declared.system, word) is some(advice) {
      fail written.mark.mistake(advice)
    }
  }

  units.compound(written.text) catch e { fail explain(e, written.mark) }
}

pub fn Ruler.distance(self, ticks: Int) -> Quantity {
  claim @is_length(result, ticks)

  Quantity { ..@tick, amount: @tick.amount.times(ratio.whole(ticks)) }
}

pub fn Ruler.area(self, surface: Strip) -> Quantity {
  claim result.dimension == quantity.area
  claim if surface.area() returns in_ticks { result.amount.is_product_of(in_ticks, @tick.amount) }

  Quantity { amount: surface.area().times(@tick.amount), dimension: quantity.area }
}

pub fn Ruler.total(self, laid: Layers, measure: Measure) -> Quantity {
  claim result.dimension == if measure is :weight { quantity.weight } else { quantity.volume }
  claim if laid.total(measure) returns in_ticks {
    result.amount.is_product_of(in_ticks, @tick.amount)
  }

  Quantity { amount: laid.total(measure).times(@tick.amount), dimension: measure.dimension() }
}

// Whether a quantity is the value itself, a range's length, a strip's area or a material's density.
pub spec fn Ruler.measures(self, amount: Quantity, value: Value) -> Bool {
  match value {
    :quantity(same) => identical(amount, same)
    :range(part) => @is_length(amount, part.tick_count())
    :strip(surface) => amount.dimension == quantity.area
      and if surface.area() returns in_ticks { amount.amount.is_product_of(in_ticks, @tick.amount) }
    :material(mix) => amount.dimension == quantity.density and identical(amount.amount, mix.density)
    :place(_) | :taper(_, _) | :course(_, _, _) | :layers(_) => false
  }
}

// Returns the quantity that a value stands for in arithmetic.
pub fn Ruler.quantity_of(self, operand: Operand) -> Quantity {
  claim if succeeds { @measures(result, operand.value) }

  match operand.value {
    :quantity(amount) => amount
    :range(part) => @distance(part.length())
    :strip(surface) => @area(surface)
    :material(mix) => mix.as_quantity()
    :layers(_) => fail operand.mark.mistake("layers aren't a quantity: use volume() or weight()")
    :place(_) | :taper(_, _) | :course(_, _, _) => fail operand.is_not("a quantity")
  }
}

// Moves along the road, to the nearest tick.
pub fn Ruler.moved(self, from: Position, by: Quantity, mark: Mark) -> Position {
  claim if succeeds {
    result <= @alignment.road.length and @is_nearest(result - from, by)
  }

  claim if fails {
    every place in 0..=@alignment.road.length { not @is_nearest(place - from, by) }
  }

  exact = by.measured_in(@tick)
  nearest = exact.rounded(:half_up)
  proof ratio.rounds_one_way(
    exact,
    nearest.value(),
    by.amount.top() * tick_bottom(),
    by.amount.bottom() * tick_top(@alignment.declared.system),
  )
  ticks = nearest.add_int(from)
  if ticks.to_int() is some(position) and 0 <= position <= @alignment.road.length {
    return position
  }

  fail Mistake {
    mark,
    message: "this moves a station off the road",
    notes: [@alignment.extent_note()],
  }
}
