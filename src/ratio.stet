// Exact fractions of any size, so that no quantity is rounded before it's printed.
import big { Integer }

part proofs/ratio

pub type Ratio { pub readonly numerator: Integer, pub readonly denominator: Integer }
  claim @denominator.value() > 0

pub spec fn Ratio.top(self) -> Int { @numerator.value() }
pub spec fn Ratio.bottom(self) -> Int { @denominator.value() }

// Whether this is the same number as top / bottom.
pub spec fn Ratio.equals(self, top: Int, bottom: Int) -> Bool { @top() * bottom == top * @bottom() }

pub spec fn Ratio.is_sum_of(self, a: Ratio, b: Ratio) -> Bool {
  @equals(a.top() * b.bottom() + b.top() * a.bottom(), a.bottom() * b.bottom())
}

pub spec fn Ratio.is_product_of(self, a: Ratio, b: Ratio) -> Bool {
  @equals(a.top() * b.top(), a.bottom() * b.bottom())
}

// Any number of fractions add up to total_top / total_bottom.
pub spec fn total_top(parts: [Ratio]) -> Int {
  last = parts.last() else return 0
  earlier = parts[..parts.size - 1]
  total_top(earlier) * last.bottom() + last.top() * total_bottom(earlier)
}

pub spec fn total_bottom(parts: [Ratio]) -> Int {
  claim result > 0

  last = parts.last() else return 1
  total_bottom(parts[..parts.size - 1]) * last.bottom()
}

pub spec fn Ratio.is_total_of(self, parts: [Ratio]) -> Bool {
  @equals(total_top(parts), total_bottom(parts))
}

fn divide_exactly(dividend: Integer, divisor: Integer) -> Integer {
  claim result.value() * divisor.value() == dividend.value()

  division = dividend.div_rem_floor(divisor) else panic("a common divisor isn't 0")
  if not division.remainder.is_zero() { panic("a common divisor leaves no remainder") }
  division.quotient
}

// Returns the fraction in its lowest terms.
pub fn Ratio.new(numerator: Integer, denominator: Integer) -> Ratio {
  require denominator.sign() > 0

  claim result.equals(numerator.value(), denominator.value())

  common = numerator.magnitude.gcd(denominator.magnitude).to_integer()
  Ratio {
    numerator: divide_exactly(numerator, common),
    denominator: divide_exactly(denominator, common),
  }
}

pub fn fraction(numerator: Int, denominator: Int) -> Ratio {
  require denominator > 0

  claim result.equals(numerator, denominator)

  Ratio.new(Integer.from_int(numerator), Integer.from_int(denominator))
}

pub fn whole(number: Int) -> Ratio { fraction(number, 1) }

// Reads digits with an optional decimal point, such as 12, 2.5 or .75.
pub fn parse(text: Str) -> Ratio? {
  (units, after_point) = text.cut('.')
  decimals = after_point else ""
  digits = "{units}{decimals}"
  numerator = try big.Nat.parse_decimal(digits, digits.size)
  Ratio.new(numerator.to_integer(), Integer.from_int(10).pow(decimals.size))
}

pub fn Ratio.sign(self) -> Int { @numerator.sign() }

pub fn Ratio.negated(self) -> Ratio {
  claim result.equals(-@top(), @bottom())

  Ratio { numerator: @numerator.neg(), denominator: @denominator }
}

pub fn Ratio.plus(self, other: Ratio) -> Ratio {
  claim result.equals(@top() * other.bottom() + other.top() * @bottom(), @bottom() * other.bottom())

  Ratio.new(
    @numerator.mul(other.denominator).add(other.numerator.mul(@denominator)),
    @denominator.mul(other.denominator),
  )
}

pub fn Ratio.times(self, other: Ratio) -> Ratio {
  claim result.equals(@top() * other.top(), @bottom() * other.bottom())

  Ratio.new(@numerator.mul(other.numerator), @denominator.mul(other.denominator))
}

pub fn Ratio.over(self, other: Ratio) -> Ratio {
  require other.sign() != 0

  claim result.equals(@top() * other.bottom(), @bottom() * other.top())

  numerator = @numerator.mul(other.denominator)
  denominator = @denominator.mul(other.numerator)
  if other.sign() > 0 { return Ratio.new(numerator, denominator) }
  Ratio.new(numerator.neg(), denominator.neg())
}

pub fn Ratio.rounded(self, rounding: Round) -> Integer {
  claim big.is_rounded_quotient(result.value(), @top(), @bottom(), rounding)

  @numerator.div_rounded(@denominator, rounding) else panic("a denominator isn't 0")
}

// A count of steps, which may be too large for an Int.
pub spec data Steps { count: Int }

// Whether this is the least multiple of `step` that isn't below `amount`.
pub spec fn Ratio.is_rounded_up(self, amount: Ratio, step: Ratio) -> Bool {
  is_multiple = any steps: Steps { @equals(steps.count * step.top(), step.bottom()) }

  // What's spare is spare_top / (@bottom() * amount.bottom()).
  spare_top = @top() * amount.bottom() - amount.top() * @bottom()
  is_multiple
    and 0 <= spare_top
    and spare_top * step.bottom() < step.top() * @bottom() * amount.bottom()
}

// Returns the least multiple of `step` that isn't below this number.
pub fn Ratio.round_up(self, step: Ratio) -> Ratio {
  require step.sign() > 0

  claim result.is_rounded_up(self, step)

  exact = @over(step)
  count = exact.rounded(:ceiling)
  steps = Ratio.new(count, Integer.from_int(1))
  total = steps.times(step)
  proof ceiling_is_enough(self, step, exact, count.value(), steps, total)
  total
}

// Writes the number with commas and this many decimals. A tie is rounded away from zero.
pub fn Ratio.to_fixed(self, places: Size) -> Text {
  scaled =
    Ratio.new(@numerator.mul(Integer.from_int(10).pow(places)), @denominator).rounded(:half_up)
  digits = scaled.magnitude.decimal().pad_start(places + 1, '0')
  point = digits.size - places
  sign = if scaled.negative { "-" } else { "" }
  units = "{sign}{digits[..point].with_commas()}"
  if places == 0 { units } else { "{units}.{digits[point..]}" }
}
