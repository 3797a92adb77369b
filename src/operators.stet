// What each operator does with its two operands. The rules for `apply` are in operator_rules.stet.
import ./layers { Layers }
import ./laying { is_size }
import ./quantity { Quantity, QuantityError }
import ./range { Range, covers }
import ./ratio
import ./ruler { Ruler, explain, tick_bottom, tick_top }
import ./source { Mark }
import ./strip { Strip }
import ./syntax { Operator, Step }
import ./value { Operand, Value, layers_of, length_of, place_of, range_of }

part operator_rules, proofs/operators

pub fn apply(ruler: Ruler, step: Step, left: Operand, right: Operand) -> Operand {
  mark = left.mark.through(right.mark)
  value: Value = match step.operator {
    :width => :strip(laying.strip_along(step, left, right))
    :depth => laying.course_on(step, left, right)
    :of => :layers(laying.of(left, right))
    :within | :except => kept_by(step.operator, left, right)
    :to if left.value is :quantity(_) and right.value is :quantity(_) =>
      laying.taper_between(step, left, right)
    :to => :range(range_between(left, right, mark))
    :plus => sum(ruler, left, right, mark)
    :minus => difference(ruler, left, right, mark)
    :times => :quantity(ruler.quantity_of(left).times(ruler.quantity_of(right)))
    :over => :quantity(ruler.quantity_of(left).over(ruler.quantity_of(right)))
  } catch QuantityError(e) {
    fail explain(e, mark)
  }

  Operand { value, mark }
}

fn range_between(left: Operand, right: Operand, mark: Mark) -> Range {
  from = place_of(left)
  to = place_of(right)
  if to < from {
    fail mark.mistake("this range runs backward: its end comes first along the road")
  }

  range.between(from, to)
}

// To leave a range out is to keep what's within the rest of the road.
fn kept_by(operator: Operator, left: Operand, right: Operand) -> Value {
  if not left.value.lies_along_road() { fail left.is_not("a range or a strip") }
  part = range_of(right)
  left.value.within(if operator is :except { part.outside() } else { part })
}

fn sum(ruler: Ruler, left: Operand, right: Operand, mark: Mark) -> Value {
  claim if succeeds
      and (left.value, right.value) is (:place(from), :quantity(by))
        | (:quantity(by), :place(from)) {
    result is :place(to) and ruler.is_nearest(to - from, by)
  }

  claim if (left.value, right.value) is (:quantity(a), :quantity(b)) {
    succeeds == (a.dimension == b.dimension)
      and if succeeds { result is :quantity(total) and total.is_sum_of(a, b) }
  }

  match (left.value, right.value) {
    (:place(from), _) => :place(ruler.moved(from, length_of(right), mark))
    (_, :place(from)) => :place(ruler.moved(from, length_of(left), mark))
    (:strip(first), :strip(second)) => :strip(first.plus(second))
    (:layers(_), _) | (_, :layers(_)) => :layers(layers_of(left).plus(layers_of(right)))
    (:range(first), :range(second)) => :range(joined(ruler, first, second, mark))
    else => :quantity(term_of(ruler, left).plus(term_of(ruler, right)))
  }
}

fn joined(ruler: Ruler, first: Range, second: Range, mark: Mark) -> Range {
  first.plus(second) catch overlap {
    fail mark.mistake(
      "both ranges include {ruler.alignment.write_span(overlap.span)}, which would be counted twice"
    )
  }
}

// `a - b` could mean a shorter range, a shifted one or a length, so the file has to say which.
fn term_of(ruler: Ruler, operand: Operand) -> Quantity {
  if operand.value is :range(_) {
    fail operand.mark.mistake(
      "a range can only be added to a range. Use `except`, length() or parentheses"
    )
  }

  ruler.quantity_of(operand)
}

fn difference(ruler: Ruler, left: Operand, right: Operand, mark: Mark) -> Value {
  claim if (left.value, right.value) is (:place(to), :place(from)) {
    succeeds and result is :quantity(gap) and ruler.is_length(gap, to - from)
  }

  claim if succeeds and (left.value, right.value) is (:place(from), :quantity(by)) {
    result is :place(to) and ruler.is_nearest(from - to, by)
  }

  claim if (left.value, right.value) is (:quantity(a), :quantity(b)) {
    succeeds == (a.dimension == b.dimension)
      and if succeeds { result is :quantity(rest) and a.is_sum_of(rest, b) }
  }

  claim if (left.value, right.value) is (:strip(_), :quantity(b))
      and ruler.quantity_of(left) returns a {
    succeeds == (b.dimension == quantity.area)
      and if succeeds { result is :quantity(rest) and a.is_sum_of(rest, b) }
  }

  match (left.value, right.value) {
    // This could be meant to take out the strip's stations, or to deduct all of its area.
    (_, :strip(_)) => fail right.mark.mistake(
      "a strip can't be subtracted: use `except` to take stations out, or area(...) to deduct an area"
    )
    (:place(to), :place(from)) => :quantity(ruler.distance(to - from))
    (:place(from), _) => :place(ruler.moved(from, length_of(right).negated(), mark))
    else => :quantity(term_of(ruler, left).plus(term_of(ruler, right).negated()))
  }
}
