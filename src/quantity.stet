// Amounts with a dimension, and arithmetic that keeps dimensions apart.
import ./ratio { Ratio }

// The powers of length and weight in a quantity. A density has -3 and 1.
pub data Dimension { length: i32 = 0, weight: i32 = 0 }

pub const number = Dimension {}
pub const length = Dimension { length: 1 }
pub const area = Dimension { length: 2 }
pub const volume = Dimension { length: 3 }
pub const weight = Dimension { weight: 1 }
pub const density = Dimension { length: -3, weight: 1 }

// Names the dimension for a message, as in "an area".
pub fn Dimension.describe(self) -> Text {
  match (@weight, @length) {
    (0, 0) => "a plain number"
    (0, 1) => "a length"
    (0, 2) => "an area"
    (0, 3) => "a volume"
    (1, 0) => "a weight"
    (1, -1) => "a weight per length"
    (1, -2) => "a weight per area"
    (1, -3) => "a density"
    (0, _) => "a quantity of length^{@length}"
    (_, 0) => "a quantity of weight^{@weight}"
    else => "a quantity of weight^{@weight} * length^{@length}"
  }
}

// The amount is in meters and kilograms, whichever units it was written in.
pub data Quantity { amount: Ratio, dimension: Dimension }

pub spec fn Quantity.is_sum_of(self, a: Quantity, b: Quantity) -> Bool {
  @dimension == a.dimension and @dimension == b.dimension and @amount.is_sum_of(a.amount, b.amount)
}

pub spec fn Quantity.is_product_of(self, a: Quantity, b: Quantity) -> Bool {
  @dimension.length == a.dimension.length + b.dimension.length
    and @dimension.weight == a.dimension.weight + b.dimension.weight
    and @amount.is_product_of(a.amount, b.amount)
}

pub type QuantityError = mismatch(Dimension, Dimension) | division_by_zero | power_too_large

pub fn Quantity.negated(self) -> Quantity {
  claim result.dimension == @dimension, result.amount.equals(-@amount.top(), @amount.bottom())

  Quantity { ..self, amount: @amount.negated() }
}

pub fn Quantity.plus(self, other: Quantity) -> Quantity {
  claim fails == (@dimension != other.dimension)
  claim if succeeds { result.dimension == @dimension }
  claim if succeeds { result.amount.is_sum_of(@amount, other.amount) }

  if @dimension != other.dimension { fail QuantityError.mismatch(@dimension, other.dimension) }
  Quantity { amount: @amount.plus(other.amount), dimension: @dimension }
}

spec fn is_power(power: Int) -> Bool { -(1 << 31) <= power < 1 << 31 }

fn checked_dimension(length_power: Int, weight_power: Int) -> Dimension {
  Dimension {
    length: i32.of(length_power) else fail QuantityError.power_too_large,
    weight: i32.of(weight_power) else fail QuantityError.power_too_large,
  }
}

pub fn Quantity.times(self, other: Quantity) -> Quantity {
  spec lengths = @dimension.length + other.dimension.length
  spec weights = @dimension.weight + other.dimension.weight
  claim succeeds == (is_power(lengths) and is_power(weights))
  claim if succeeds {
    result.dimension.length == lengths and result.dimension.weight == weights
  }

  claim if succeeds { result.amount.is_product_of(@amount, other.amount) }

  dimension = checked_dimension(
    @dimension.length + other.dimension.length,
    @dimension.weight + other.dimension.weight,
  )
  Quantity { amount: @amount.times(other.amount), dimension }
}

pub fn Quantity.over(self, other: Quantity) -> Quantity {
  spec lengths = @dimension.length - other.dimension.length
  spec weights = @dimension.weight - other.dimension.weight
  claim succeeds == (other.amount.top() != 0 and is_power(lengths) and is_power(weights))
  claim if succeeds {
    result.dimension.length == lengths and result.dimension.weight == weights
  }

  // Multiplying by the divisor gives back what was divided.
  claim if succeeds { @amount.is_product_of(result.amount, other.amount) }

  if other.amount.sign() == 0 { fail QuantityError.division_by_zero }
  dimension = checked_dimension(
    @dimension.length - other.dimension.length,
    @dimension.weight - other.dimension.weight,
  )
  Quantity { amount: @amount.over(other.amount), dimension }
}

// Returns how many of `unit` make this quantity.
pub fn Quantity.measured_in(self, unit: Quantity) -> Ratio {
  require unit.amount.sign() > 0

  claim fails == (@dimension != unit.dimension)
  claim if succeeds {
    result.equals(@amount.top() * unit.amount.bottom(), @amount.bottom() * unit.amount.top())
  }

  if @dimension != unit.dimension { fail QuantityError.mismatch(@dimension, unit.dimension) }
  @amount.over(unit.amount)
}
