// What's proved of each operator. The rules are stated of `apply`, so they also show that an
// operator reaches the right code.
part of operators

// `A to B` is just the road from A to B, and is refused just if it runs backward.
pub proof fn a_range_is_the_road_between(ruler: Ruler, step: Step, left: Operand, right: Operand) {
  require step.operator is :to

  claim if (left.value, right.value) is (:place(from), :place(to)) {
    if apply(ruler, step, left, right) returns made {
      from <= to
        and made.value is :range(part)
        and part.tick_count() == to - from
        and every tick: Int { covers(part.spans, tick) == (from <= tick < to) }
    } else {
      to < from
    }
  }
}

// `within` keeps just what's inside a range, and `except` just what's outside it.
pub proof fn a_cut_keeps_its_side(ruler: Ruler, step: Step, left: Operand, right: Operand) {
  require step.operator is :within | :except

  spec is_within = step.operator is :within
  claim if apply(ruler, step, left, right) fails {
    (left.value, right.value) is not (:range(_) | :strip(_) | :layers(_), :range(_))
  }

  claim if (left.value, right.value) is (:range(whole), :range(cut))
      and apply(ruler, step, left, right) returns made {
    made.value is :range(part) and every tick: Int {
      covers(part.spans, tick)
        == (covers(whole.spans, tick) and covers(cut.spans, tick) == is_within)
    }
  }

  claim if (left.value, right.value) is (:strip(whole), :range(cut))
      and apply(ruler, step, left, right) returns made {
    made.value is :strip(part) and every scale: strip.Scale {
      every tick: Int {
        part.paved(tick, scale)
          == if covers(cut.spans, tick) == is_within { whole.paved(tick, scale) } else { 0 }
      }
    }
  }

  claim if (left.value, right.value) is (:layers(whole), :range(cut))
      and apply(ruler, step, left, right) returns made {
    made.value is :layers(part) and every scale: layers.Scale {
      every tick: Int {
        part.filled(tick, scale)
          == if covers(cut.spans, tick) == is_within { whole.filled(tick, scale) } else { 0 }
      }
    }
  }
}

// `X within R` and `X except R` add up to X, whether that's a range or a strip.
pub proof fn a_cut_keeps_the_total(
  ruler: Ruler,
  keep: Step,
  drop: Step,
  whole: Operand,
  cut: Operand,
) {
  require keep.operator is :within, drop.operator is :except

  claim if apply(ruler, keep, whole, cut) returns inside
      and apply(ruler, drop, whole, cut) returns outside
      and ruler.quantity_of(whole) returns total
      and ruler.quantity_of(inside) returns first
      and ruler.quantity_of(outside) returns second {
    total.is_sum_of(first, second)
  }

  if cut.value is :range(part) {
    if whole.value is :range(road) { range.cutting_keeps_the_length(road, part) }
    if whole.value is :strip(surface) { strip.cutting_keeps_the_area(surface, part) }
  }

  if apply(ruler, keep, whole, cut) returns inside
      and apply(ruler, drop, whole, cut) returns outside {
    lengths_add(ruler, whole, inside, outside)
    areas_add(ruler, whole, inside, outside)
  }
}

// `A + B` is the sum of A and B, whether they're ranges, strips or quantities.
pub proof fn a_join_keeps_the_total(ruler: Ruler, plus: Step, one: Operand, other: Operand) {
  require plus.operator is :plus

  claim if apply(ruler, plus, one, other) returns both
      and ruler.quantity_of(both) returns total
      and ruler.quantity_of(one) returns first
      and ruler.quantity_of(other) returns second {
    total.is_sum_of(first, second)
  }

  if (one.value, other.value) is (:strip(a), :strip(b)) { strip.joining_keeps_the_area(a, b) }
  if apply(ruler, plus, one, other) returns both {
    lengths_add(ruler, both, one, other)
    areas_add(ruler, both, one, other)
  }
}

// `+` refuses just the ranges that overlap.
pub proof fn a_join_counts_no_road_twice(ruler: Ruler, step: Step, left: Operand, right: Operand) {
  require step.operator is :plus

  spec overlaps = (left.value, right.value) is (:range(one), :range(other))
    and any tick: Int { covers(one.spans, tick) and covers(other.spans, tick) }
  claim if overlaps { not (apply(ruler, step, left, right) succeeds) }
  claim if (left.value, right.value) is (:range(_), :range(_))
      and apply(ruler, step, left, right) fails {
    overlaps
  }
}

// Nothing that lies along the road is deducted, since the left side may never have had that road.
pub proof fn a_minus_deducts_no_road(ruler: Ruler, step: Step, left: Operand, right: Operand) {
  require step.operator is :minus

  claim if apply(ruler, step, left, right) returns _ {
    right.value is :quantity(_) | :material(_) | :place(_)
  }
}

// `*` and `/` are exact.
pub proof fn a_product_is_exact(ruler: Ruler, step: Step, left: Operand, right: Operand) {
  require step.operator is :times | :over

  claim if apply(ruler, step, left, right) returns made
      and ruler.quantity_of(left) returns a
      and ruler.quantity_of(right) returns b {
    made.value is :quantity(c)
      and if step.operator is :times { c.is_product_of(a, b) } else { a.is_product_of(c, b) }
  }
}

// `to` between two quantities takes only sizes, and keeps them as they are.
pub proof fn a_taper_has_its_two_sizes(ruler: Ruler, step: Step, left: Operand, right: Operand) {
  require step.operator is :to

  claim if (left.value, right.value) is (:quantity(a), :quantity(b))
      and apply(ruler, step, left, right) returns made {
    is_size(a)
      and is_size(b)
      and made.value is :taper(first, last)
      and identical((first, last), (a.amount, b.amount))
  }
}

// `width` lays a strip along its range, with the widths that it was given.
pub proof fn a_width_lays_a_strip(ruler: Ruler, step: Step, left: Operand, right: Operand) {
  require step.operator is :width

  claim if apply(ruler, step, left, right) returns made {
    left.value is :range(along) and made.value is :strip(laid) and match right.value {
      :quantity(width) =>
        is_size(width) and identical(laid, Strip.new(along, width.amount, width.amount))
      :taper(first, last) => identical(laid, Strip.new(along, first, last))
      else => false
    }
  }
}

// `depth` keeps its strip, and the depths that it was given.
pub proof fn a_depth_keeps_its_strip(ruler: Ruler, step: Step, left: Operand, right: Operand) {
  require step.operator is :depth

  claim if apply(ruler, step, left, right) returns made {
    left.value is :strip(surface)
      and made.value is :course(on, first, last)
      and identical(on, surface)
      and match right.value {
        :quantity(depth) => identical((first, last), (depth.amount, depth.amount))
        :taper(near, far) => identical((first, last), (near, far))
        else => false
      }
  }
}

// A taper is refused just on broken road, or straight after a cut. A constant size isn't.
spec fn can_lay(size: Value, along: Range, step: Step) -> Bool {
  match size {
    :taper(_, _) => along.spans.size <= 1 and not step.follows_cut
    :quantity(constant) => is_size(constant)
    else => false
  }
}

// That holds for a width on its range, and for a depth on the road that its strip covers.
pub proof fn a_taper_needs_one_reading(ruler: Ruler, step: Step, left: Operand, right: Operand) {
  claim if step.operator is :width and left.value is :range(along) {
    (apply(ruler, step, left, right) returns _) == can_lay(right.value, along, step)
  }

  claim if step.operator is :depth
      and left.value is :strip(surface)
      and surface.covered() returns along {
    (apply(ruler, step, left, right) returns _) == can_lay(right.value, along, step)
  }
}

// `of` gives a new layer its material, or picks that material out of layers.
pub proof fn an_of_takes_its_material(ruler: Ruler, step: Step, left: Operand, right: Operand) {
  require step.operator is :of

  claim if apply(ruler, step, left, right) returns made {
    right.value is :material(mix) and made.value is :layers(laid) and match left.value {
      :course(on, first, last) => identical(laid, Layers.new(on, first, last, mix))
      :layers(all) => identical(laid, all.of(mix))
      else => false
    }
  }
}

// Layers are joined, cut or narrowed to a material, and no other operator takes them.
pub proof fn layers_stay_layers(ruler: Ruler, step: Step, left: Operand, right: Operand) {
  spec is_allowed = (left.value, step.operator, right.value) is (:layers(_), :plus, :layers(_))
    | (:layers(_), :within | :except, :range(_))
    | (:layers(_), :of, :material(_))
  claim if apply(ruler, step, left, right) fails { not is_allowed }
  claim if apply(ruler, step, left, right) succeeds
      and (left.value is :layers(_) or right.value is :layers(_)) {
    is_allowed
  }

  claim if left.value is :layers(whole) and apply(ruler, step, left, right) returns made {
    made.value is :layers(laid) and match (step.operator, right.value) {
      (:plus, :layers(more)) => identical(laid, whole.plus(more))
      (:within, :range(cut)) => identical(laid, whole.within(cut))
      (:except, :range(cut)) => identical(laid, whole.within(cut.outside()))
      else => step.operator is :of
    }
  }
}
