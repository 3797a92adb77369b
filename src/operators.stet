// What each operator does with its two operands.
import ./layers { Layers }
import ./laying { is_size }
import ./quantity { Quantity, QuantityError }
import ./range { Range, covers }
import ./ratio
import ./ruler { Ruler, explain, tick_bottom, tick_top }
import ./source { Mark }
import ./strip { Strip }
import ./syntax { Step }
import ./value { Operand, Value, layers_of, length_of, place_of, range_of }

part proofs/operators

pub fn apply(ruler: Ruler, step: Step, left: Operand, right: Operand) -> Operand {
  spec operator = step.operator
  claim if operator is :to and (left.value, right.value) is (:place(from), :place(to)) {
    succeeds == (from <= to)
      and if succeeds {
        result.value is :range(part)
          and part.tick_count() == to - from
          and every tick: Int { covers(part.spans, tick) == (from <= tick < to) }
      }
  }

  claim if operator is :within | :except
      and (left.value, right.value) is (:range(whole), :range(cut)) {
    succeeds and result.value is :range(part) and every tick: Int {
      covers(part.spans, tick)
        == (covers(whole.spans, tick) and covers(cut.spans, tick) == (operator is :within))
    }
  }

  claim if operator is :within | :except
      and (left.value, right.value) is (:strip(whole), :range(cut)) {
    succeeds and result.value is :strip(part) and every scale: strip.Scale {
      every tick: Int {
        part.paved(tick, scale)
          == if covers(cut.spans, tick) == (operator is :within) {
            whole.paved(tick, scale)
          } else {
            0
          }
      }
    }
  }

  claim if operator is :plus and (left.value, right.value) is (:range(one), :range(other)) {
    fails == any tick: Int { covers(one.spans, tick) and covers(other.spans, tick) }
  }

  // Nothing that lies along the road is deducted, since the left side may never have had that road.
  claim if succeeds and operator is :minus {
    right.value is :quantity(_) | :material(_) | :place(_)
  }

  claim if succeeds
      and operator is :times | :over
      and ruler.quantity_of(left) returns a
      and ruler.quantity_of(right) returns b {
    result.value is :quantity(c)
      and if operator is :times { c.is_product_of(a, b) } else { a.is_product_of(c, b) }
  }

  claim if succeeds
      and operator is :to
      and (left.value, right.value) is (:quantity(a), :quantity(b)) {
    is_size(a)
      and is_size(b)
      and result.value is :taper(first, last)
      and identical((first, last), (a.amount, b.amount))
  }

  claim if succeeds and operator is :width {
    left.value is :range(along) and result.value is :strip(laid) and match right.value {
      :quantity(width) =>
        is_size(width) and identical(laid, Strip.new(along, width.amount, width.amount))
      :taper(first, last) => identical(laid, Strip.new(along, first, last))
      else => false
    }
  }

  // A taper is refused just on a broken range, or straight after a cut. A constant width isn't.
  claim if operator is :width and left.value is :range(along) {
    match right.value {
      :taper(_, _) => succeeds == (along.spans.size <= 1 and not step.follows_cut)
      :quantity(width) => succeeds == is_size(width)
      else => fails
    }
  }

  // So too for a depth, where it's the road that the strip covers that has to be unbroken.
  claim if operator is :depth
      and left.value is :strip(surface)
      and surface.covered() returns along {
    match right.value {
      :taper(_, _) => succeeds == (along.spans.size <= 1 and not step.follows_cut)
      :quantity(depth) => succeeds == is_size(depth)
      else => fails
    }
  }

  claim if succeeds and operator is :depth {
    left.value is :strip(surface)
      and result.value is :course(on, first, last)
      and identical(on, surface)
      and match right.value {
        :quantity(depth) => identical((first, last), (depth.amount, depth.amount))
        :taper(near, far) => identical((first, last), (near, far))
        else => false
      }
  }

  claim if succeeds and operator is :of {
    right.value is :material(mix) and result.value is :layers(laid) and match left.value {
      :course(on, first, last) => identical(laid, Layers.new(on, first, last, mix))
      :layers(all) => identical(laid, all.of(mix))
      else => false
    }
  }

  // Layers are joined, cut or narrowed to a material, and no other operator takes them.
  claim if left.value is :layers(whole) {
    match (operator, right.value) {
      (:plus, :layers(more)) =>
        succeeds and result.value is :layers(both) and identical(both, whole.plus(more))
      (:within, :range(cut)) =>
        succeeds and result.value is :layers(part) and identical(part, whole.within(cut))
      (:except, :range(cut)) =>
        succeeds and result.value is :layers(part) and identical(part, whole.except(cut))
      (:of, :material(_)) => succeeds
      else => fails
    }
  } else if right.value is :layers(_) {
    fails
  }

  mark = left.mark.through(right.mark)
  value: Value = match step.operator {
    :width => :strip(laying.strip_along(step, left, right))
    :depth => laying.course_on(step, left, right)
    :of => :layers(laying.of(left, right))
    :within => within(left, right)
    :except => except(left, right)
    :to if left.value is :quantity(_) and right.value is :quantity(_) =>
      laying.taper_between(step, left, right)
    :to => :range(range_between(left, right, mark))
    :plus => sum(ruler, left, right, mark)
    :minus => difference(ruler, left, right, mark)
    :times => :quantity(ruler.quantity_of(left).times(ruler.quantity_of(right)))
    :over => :quantity(ruler.quantity_of(left).over(ruler.quantity_of(right)))
  } catch QuantityError(e) {
    fail explain(e, mark)
  }

  Operand { value, mark }
}

fn range_between(left: Operand, right: Operand, mark: Mark) -> Range {
  from = place_of(left)
  to = place_of(right)
  if to < from {
    fail mark.mistake("this range runs backward: its end comes first along the road")
  }

  range.between(from, to)
}

fn within(left: Operand, right: Operand) -> Value {
  match left.value {
    :range(whole) => :range(whole.within(range_of(right)))
    :strip(whole) => :strip(whole.within(range_of(right)))
    :layers(whole) => :layers(whole.within(range_of(right)))
    else => fail left.is_not("a range or a strip")
  }
}

fn except(left: Operand, right: Operand) -> Value {
  match left.value {
    :range(whole) => :range(whole.except(range_of(right)))
    :strip(whole) => :strip(whole.except(range_of(right)))
    :layers(whole) => :layers(whole.except(range_of(right)))
    else => fail left.is_not("a range or a strip")
  }
}

// `X within R` and `X except R` add up to X, whether that's a range or a strip.
pub proof fn a_cut_keeps_the_total(
  ruler: Ruler,
  keep: Step,
  drop: Step,
  whole: Operand,
  cut: Operand,
) {
  require keep.operator is :within, drop.operator is :except

  claim if apply(ruler, keep, whole, cut) returns inside
      and apply(ruler, drop, whole, cut) returns outside
      and ruler.quantity_of(whole) returns total
      and ruler.quantity_of(inside) returns first
      and ruler.quantity_of(outside) returns second {
    total.is_sum_of(first, second)
  }

  if cut.value is :range(part) {
    if whole.value is :range(road) { range.cutting_keeps_the_length(road, part) }
    if whole.value is :strip(surface) { strip.cutting_keeps_the_area(surface, part) }
  }

  if apply(ruler, keep, whole, cut) returns inside
      and apply(ruler, drop, whole, cut) returns outside {
    lengths_add(ruler, whole, inside, outside)
    areas_add(ruler, whole, inside, outside)
  }
}

fn sum(ruler: Ruler, left: Operand, right: Operand, mark: Mark) -> Value {
  claim if succeeds
      and (left.value, right.value) is (:place(from), :quantity(by))
        | (:quantity(by), :place(from)) {
    result is :place(to) and ruler.is_nearest(to - from, by)
  }

  claim if (left.value, right.value) is (:quantity(a), :quantity(b)) {
    succeeds == (a.dimension == b.dimension)
      and if succeeds { result is :quantity(total) and total.is_sum_of(a, b) }
  }

  match (left.value, right.value) {
    (:place(from), _) => :place(ruler.moved(from, length_of(right), mark))
    (_, :place(from)) => :place(ruler.moved(from, length_of(left), mark))
    (:strip(first), :strip(second)) => :strip(first.plus(second))
    (:layers(_), _) | (_, :layers(_)) => :layers(layers_of(left).plus(layers_of(right)))
    (:range(first), :range(second)) => :range(joined(ruler, first, second, mark))
    else => :quantity(term_of(ruler, left).plus(term_of(ruler, right)))
  }
}

fn joined(ruler: Ruler, first: Range, second: Range, mark: Mark) -> Range {
  first.plus(second) catch overlap {
    fail mark.mistake(
      "both ranges include {ruler.alignment.write_span(overlap.span)}, which would be counted twice"
    )
  }
}

// `a - b` could mean a shorter range, a shifted one or a length, so the file has to say which.
fn term_of(ruler: Ruler, operand: Operand) -> Quantity {
  if operand.value is :range(_) {
    fail operand.mark.mistake(
      "a range can only be added to a range. Use `except`, length() or parentheses"
    )
  }

  ruler.quantity_of(operand)
}

// `A + B` is the sum of A and B, whether they're ranges, strips or quantities.
pub proof fn a_join_keeps_the_total(ruler: Ruler, plus: Step, one: Operand, other: Operand) {
  require plus.operator is :plus

  claim if apply(ruler, plus, one, other) returns both
      and ruler.quantity_of(both) returns total
      and ruler.quantity_of(one) returns first
      and ruler.quantity_of(other) returns second {
    total.is_sum_of(first, second)
  }

  if (one.value, other.value) is (:strip(a), :strip(b)) { strip.joining_keeps_the_area(a, b) }
  if apply(ruler, plus, one, other) returns both {
    lengths_add(ruler, both, one, other)
    areas_add(ruler, both, one, other)
  }
}

fn difference(ruler: Ruler, left: Operand, right: Operand, mark: Mark) -> Value {
  claim if (left.value, right.value) is (:place(to), :place(from)) {
    succeeds and result is :quantity(gap) and ruler.is_length(gap, to - from)
  }

  claim if succeeds and (left.value, right.value) is (:place(from), :quantity(by)) {
    result is :place(to) and ruler.is_nearest(from - to, by)
  }

  claim if (left.value, right.value) is (:quantity(a), :quantity(b)) {
    succeeds == (a.dimension == b.dimension)
      and if succeeds { result is :quantity(rest) and a.is_sum_of(rest, b) }
  }

  claim if (left.value, right.value) is (:strip(_), :quantity(b))
      and ruler.quantity_of(left) returns a {
    succeeds == (b.dimension == quantity.area)
      and if succeeds { result is :quantity(rest) and a.is_sum_of(rest, b) }
  }

  match (left.value, right.value) {
    // This could be meant to take out the strip's stations, or to deduct all of its area.
    (_, :strip(_)) => fail right.mark.mistake(
      "a strip can't be subtracted: use `except` to take stations out, or area(...) to deduct an area"
    )
    (:place(to), :place(from)) => :quantity(ruler.distance(to - from))
    (:place(from), _) => :place(ruler.moved(from, length_of(right).negated(), mark))
    else => :quantity(term_of(ruler, left).plus(term_of(ruler, right).negated()))
  }
}
