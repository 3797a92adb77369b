// Exact fractions of any size, so that no quantity is rounded before it's printed.
import big { Integer }

pub type Ratio { pub readonly numerator: Integer, pub readonly denominator: Integer }
  claim @denominator.value() > 0

pub spec fn Ratio.top(self) -> Int { @numerator.value() }
pub spec fn Ratio.bottom(self) -> Int { @denominator.value() }

// Whether this is the same number as top / bottom.
pub spec fn Ratio.equals(self, top: Int, bottom: Int) -> Bool { @top() * bottom == top * @bottom() }

pub spec fn Ratio.is_sum_of(self, a: Ratio, b: Ratio) -> Bool {
  @equals(a.top() * b.bottom() + b.top() * a.bottom(), a.bottom() * b.bottom())
}

pub spec fn Ratio.is_product_of(self, a: Ratio, b: Ratio) -> Bool {
  @equals(a.top() * b.top(), a.bottom() * b.bottom())
}

fn divide_exactly(dividend: Integer, divisor: Integer) -> Integer {
  claim result.value() * divisor.value() == dividend.value()

  division = dividend.div_rem_floor(divisor) else panic("a common divisor isn't 0")
  if not division.remainder.is_zero() { panic("a common divisor leaves no remainder") }
  division.quotient
}

// Returns the fraction in its lowest terms.
pub fn Ratio.new(numerator: Integer, denominator: Integer) -> Ratio {
  require denominator.sign() > 0

  claim result.equals(numerator.value(), denominator.value())

  common = numerator.magnitude.gcd(denominator.magnitude).to_integer()
  Ratio {
    numerator: divide_exactly(numerator, common),
    denominator: divide_exactly(denominator, common),
  }
}

pub fn fraction(numerator: Int, denominator: Int) -> Ratio {
  require denominator > 0

  claim result.equals(numerator, denominator)

  Ratio.new(Integer.from_int(numerator), Integer.from_int(denominator))
}

pub fn whole(number: Int) -> Ratio { fraction(number, 1) }

// Reads digits with an optional decimal point, such as 12, 2.5 or .75.
pub fn parse(text: Str) -> Ratio? {
  (units, after_point) = text.cut('.')
  decimals = after_point else ""
  digits = "{units}{decimals}"
  numerator = try big.Nat.parse_decimal(digits, digits.size)
  Ratio.new(numerator.to_integer(), Integer.from_int(10).pow(decimals.size))
}

pub fn Ratio.sign(self) -> Int { @numerator.sign() }

pub fn Ratio.negated(self) -> Ratio {
  claim result.equals(-@top(), @bottom())

  Ratio { numerator: @numerator.neg(), denominator: @denominator }
}

pub fn Ratio.plus(self, other: Ratio) -> Ratio {
  claim result.equals(@top() * other.bottom() + other.top() * @bottom(), @bottom() * other.bottom())

  Ratio.new(
    @numerator.mul(other.denominator).add(other.numerator.mul(@denominator)),
    @denominator.mul(other.denominator),
  )
}

pub fn Ratio.times(self, other: Ratio) -> Ratio {
  claim result.equals(@top() * other.top(), @bottom() * other.bottom())

  Ratio.new(@numerator.mul(other.numerator), @denominator.mul(other.denominator))
}

pub fn Ratio.over(self, other: Ratio) -> Ratio {
  require other.sign() != 0

  claim result.equals(@top() * other.bottom(), @bottom() * other.top())

  numerator = @numerator.mul(other.denominator)
  denominator = @denominator.mul(other.numerator)
  if other.sign() > 0 { return Ratio.new(numerator, denominator) }
  Ratio.new(numerator.neg(), denominator.neg())
}

pub fn Ratio.rounded(self, rounding: Round) -> Integer {
  claim big.is_rounded_quotient(result.value(), @top(), @bottom(), rounding)

  @numerator.div_rounded(@denominator, rounding) else panic("a denominator isn't 0")
}

// A count of steps, which may be too large for an Int.
pub spec data Steps { count: Int }

// Whether this is the least multiple of `step` that isn't below `amount`.
pub spec fn Ratio.is_rounded_up(self, amount: Ratio, step: Ratio) -> Bool {
  is_multiple = any steps: Steps { @equals(steps.count * step.top(), step.bottom()) }

  // What's spare is spare_top / (@bottom() * amount.bottom()).
  spare_top = @top() * amount.bottom() - amount.top() * @bottom()
  is_multiple
    and 0 <= spare_top
    and spare_top * step.bottom() < step.top() * @bottom() * amount.bottom()
}

// Returns the least multiple of `step` that isn't below this number.
pub fn Ratio.round_up(self, step: Ratio) -> Ratio {
  require step.sign() > 0

  claim result.is_rounded_up(self, step)

  exact = @over(step)
  count = exact.rounded(:ceiling)
  steps = Ratio.new(count, Integer.from_int(1))
  total = steps.times(step)
  proof ceiling_is_enough(self, step, exact, count.value(), steps, total)
  total
}

// Writes the number with commas and this many decimals. A tie is rounded away from zero.
pub fn Ratio.to_fixed(self, places: Size) -> Text {
  scaled =
    Ratio.new(@numerator.mul(Integer.from_int(10).pow(places)), @denominator).rounded(:half_up)
  digits = scaled.magnitude.decimal().pad_start(places + 1, '0')
  point = digits.size - places
  sign = if scaled.negative { "-" } else { "" }
  units = "{sign}{digits[..point].with_commas()}"
  if places == 0 { units } else { "{units}.{digits[point..]}" }
}

// Two numbers that equal the same fraction equal each other.
pub proof fn equal_through(a: Ratio, top: Int, bottom: Int, other_top: Int, other_bottom: Int) {
  require bottom > 0, a.equals(top, bottom), top * other_bottom == other_top * bottom

  claim a.equals(other_top, other_bottom)
}

// Fractions with the same bottom are added by adding their tops.
pub proof fn tops_add(a: Ratio, b: Ratio, sum: Ratio, a_top: Int, b_top: Int, bottom: Int) {
  require a.equals(a_top, bottom), b.equals(b_top, bottom)
  require sum.equals(a.top() * b.bottom() + b.top() * a.bottom(), a.bottom() * b.bottom())

  claim sum.equals(a_top + b_top, bottom)

  equal_through(
    sum,
    a.top() * b.bottom() + b.top() * a.bottom(),
    a.bottom() * b.bottom(),
    a_top + b_top,
    bottom,
  )
}

// The steps of `round_up` give what it claims.
proof fn ceiling_is_enough(
  amount: Ratio,
  step: Ratio,
  exact: Ratio,
  count: Int,
  steps: Ratio,
  total: Ratio,
) {
  require step.top() > 0, exact.equals(amount.top() * step.bottom(), amount.bottom() * step.top())
  require big.is_rounded_quotient(count, exact.top(), exact.bottom(), :ceiling)
  require steps.equals(count, 1), total.is_product_of(steps, step)

  claim total.is_rounded_up(amount, step)

  equal_through(
    total,
    steps.top() * step.top(),
    steps.bottom() * step.bottom(),
    count * step.top(),
    step.bottom(),
  )
  is_multiple(total, step, Steps { count })

  // What's spare is the same share of a step, whether it's counted in steps or as an amount.
  spec spare = total.top() * amount.bottom() - amount.top() * total.bottom()
  same_share(
    count * exact.bottom() - exact.top(),
    exact.bottom(),
    spare * step.bottom(),
    step.top() * total.bottom() * amount.bottom(),
  )
}

proof fn is_multiple(total: Ratio, step: Ratio, witness: Steps) {
  require total.equals(witness.count * step.top(), step.bottom())

  claim any steps: Steps { total.equals(steps.count * step.top(), step.bottom()) }
}

// A fraction that's from 0 to just under 1 stays so, however it's written.
proof fn same_share(top: Int, bottom: Int, other_top: Int, other_bottom: Int) {
  require 0 <= top < bottom, other_bottom > 0, top * other_bottom == other_top * bottom

  claim 0 <= other_top < other_bottom
}

// A number has just one nearest whole number, however it's written.
pub proof fn rounds_one_way(number: Ratio, nearest: Int, top: Int, bottom: Int) {
  require bottom > 0, number.equals(top, bottom)
  require big.is_rounded_quotient(nearest, number.top(), number.bottom(), :half_up)

  claim big.is_rounded_quotient(nearest, top, bottom, :half_up)
  claim every other: Int {
    other == nearest or not big.is_rounded_quotient(other, top, bottom, :half_up)
  }
}

// Fractions are multiplied by multiplying their tops and their bottoms, however they're written.
pub proof fn tops_multiply(
  a: Ratio,
  b: Ratio,
  product: Ratio,
  a_top: Int,
  a_bottom: Int,
  b_top: Int,
  b_bottom: Int,
) {
  require a.equals(a_top, a_bottom), b.equals(b_top, b_bottom), product.is_product_of(a, b)

  claim product.equals(a_top * b_top, a_bottom * b_bottom)

  equal_through(
    product,
    a.top() * b.top(),
    a.bottom() * b.bottom(),
    a_top * b_top,
    a_bottom * b_bottom,
  )
}
