// Lemmas about fractions.
part of ratio

// Two numbers that equal the same fraction equal each other.
pub proof fn equal_through(a: Ratio, top: Int, bottom: Int, other_top: Int, other_bottom: Int) {
  require bottom > 0, a.equals(top, bottom), top * other_bottom == other_top * bottom

  claim a.equals(other_top, other_bottom)
}

// Fractions with the same bottom are added by adding their tops.
pub proof fn tops_add(a: Ratio, b: Ratio, sum: Ratio, a_top: Int, b_top: Int, bottom: Int) {
  require a.equals(a_top, bottom), b.equals(b_top, bottom)
  require sum.equals(a.top() * b.bottom() + b.top() * a.bottom(), a.bottom() * b.bottom())

  claim sum.equals(a_top + b_top, bottom)

  equal_through(
    sum,
    a.top() * b.bottom() + b.top() * a.bottom(),
    a.bottom() * b.bottom(),
    a_top + b_top,
    bottom,
  )
}

// The steps of `round_up` give what it claims.
proof fn ceiling_is_enough(
  amount: Ratio,
  step: Ratio,
  exact: Ratio,
  count: Int,
  steps: Ratio,
  total: Ratio,
) {
  require step.top() > 0, exact.equals(amount.top() * step.bottom(), amount.bottom() * step.top())
  require big.is_rounded_quotient(count, exact.top(), exact.bottom(), :ceiling)
  require steps.equals(count, 1), total.is_product_of(steps, step)

  claim total.is_rounded_up(amount, step)

  equal_through(
    total,
    steps.top() * step.top(),
    steps.bottom() * step.bottom(),
    count * step.top(),
    step.bottom(),
  )

  // What's spare is the same share of a step, whether it's counted in steps or as an amount.
  spec spare = total.top() * amount.bottom() - amount.top() * total.bottom()
  same_share(
    count * exact.bottom() - exact.top(),
    exact.bottom(),
    spare * step.bottom(),
    step.top() * total.bottom() * amount.bottom(),
  )
}

// A fraction that's from 0 to just under 1 stays so, however it's written.
proof fn same_share(top: Int, bottom: Int, other_top: Int, other_bottom: Int) {
  require 0 <= top < bottom, other_bottom > 0, top * other_bottom == other_top * bottom

  claim 0 <= other_top < other_bottom
}

// A number has just one nearest whole number, however it's written.
pub proof fn rounds_one_way(number: Ratio, nearest: Int, top: Int, bottom: Int) {
  require bottom > 0, number.equals(top, bottom)
  require big.is_rounded_quotient(nearest, number.top(), number.bottom(), :half_up)

  claim big.is_rounded_quotient(nearest, top, bottom, :half_up)
  claim every other: Int {
    other == nearest or not big.is_rounded_quotient(other, top, bottom, :half_up)
  }
}

// Fractions are multiplied by multiplying their tops and their bottoms, however they're written.
pub proof fn tops_multiply(
  a: Ratio,
  b: Ratio,
  product: Ratio,
  a_top: Int,
  a_bottom: Int,
  b_top: Int,
  b_bottom: Int,
) {
  require a.equals(a_top, a_bottom), b.equals(b_top, b_bottom), product.is_product_of(a, b)

  claim product.equals(a_top * b_top, a_bottom * b_bottom)

  equal_through(
    product,
    a.top() * b.top(),
    a.bottom() * b.bottom(),
    a_top * b_top,
    a_bottom * b_bottom,
  )
}

// The converse of `tops_add`.
pub proof fn sum_by_tops(a: Ratio, b: Ratio, sum: Ratio, a_top: Int, b_top: Int, bottom: Int) {
  require bottom > 0,
    a.equals(a_top, bottom),
    b.equals(b_top, bottom),
    sum.equals(a_top + b_top, bottom)

  claim sum.is_sum_of(a, b)
}

// A sum is still a sum when all three of its numbers are multiplied by a fourth.
pub proof fn times_distributes(
  a: Ratio,
  b: Ratio,
  sum: Ratio,
  by: Ratio,
  a_by: Ratio,
  b_by: Ratio,
  sum_by: Ratio,
) {
  require sum.is_sum_of(a, b)
  require a_by.is_product_of(a, by), b_by.is_product_of(b, by), sum_by.is_product_of(sum, by)

  claim sum_by.is_sum_of(a_by, b_by)

  spec bottom = a.bottom() * b.bottom()
  spec a_top = a.top() * b.bottom()
  spec b_top = b.top() * a.bottom()
  tops_multiply(a, by, a_by, a_top, bottom, by.top(), by.bottom())
  tops_multiply(b, by, b_by, b_top, bottom, by.top(), by.bottom())
  tops_multiply(sum, by, sum_by, a_top + b_top, bottom, by.top(), by.bottom())
  sum_by_tops(a_by, b_by, sum_by, a_top * by.top(), b_top * by.top(), bottom * by.bottom())
}

// One more fraction with the same bottom adds its top to the total's.
pub proof fn one_more_part(parts: [Ratio], earlier_top: Int, last_top: Int, bottom: Int) {
  require parts.size > 0

  spec earlier = parts[..parts.size - 1]

  require total_top(earlier) * bottom == earlier_top * total_bottom(earlier)
  require parts[parts.size - 1].equals(last_top, bottom)

  claim total_top(parts) * bottom == (earlier_top + last_top) * total_bottom(parts)
}
