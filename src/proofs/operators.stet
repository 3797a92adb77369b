// Lemmas about values.
part of operators

// Lengths that add up in ticks add up in meters.
proof fn lengths_add(ruler: Ruler, whole: Operand, one: Operand, other: Operand) {
  claim if (whole.value, one.value, other.value) is (:range(c), :range(a), :range(b))
      and c.tick_count() == a.tick_count() + b.tick_count()
      and ruler.quantity_of(whole) returns total
      and ruler.quantity_of(one) returns first
      and ruler.quantity_of(other) returns second {
    total.is_sum_of(first, second)
  }

  if (whole.value, one.value, other.value) is (:range(c), :range(a), :range(b))
      and c.tick_count() == a.tick_count() + b.tick_count()
      and ruler.quantity_of(whole) returns total
      and ruler.quantity_of(one) returns first
      and ruler.quantity_of(other) returns second {
    spec tick = tick_top(ruler.alignment.declared.system)
    ratio.sum_by_tops(
      first.amount,
      second.amount,
      total.amount,
      a.tick_count() * tick,
      b.tick_count() * tick,
      tick_bottom(),
    )
  }
}

// So do areas.
proof fn areas_add(ruler: Ruler, whole: Operand, one: Operand, other: Operand) {
  claim if (whole.value, one.value, other.value) is (:strip(c), :strip(a), :strip(b))
      and c.area() returns c_area
      and a.area() returns a_area
      and b.area() returns b_area
      and c_area.is_sum_of(a_area, b_area)
      and ruler.quantity_of(whole) returns total
      and ruler.quantity_of(one) returns first
      and ruler.quantity_of(other) returns second {
    total.is_sum_of(first, second)
  }

  if (whole.value, one.value, other.value) is (:strip(c), :strip(a), :strip(b))
      and c.area() returns c_area
      and a.area() returns a_area
      and b.area() returns b_area
      and c_area.is_sum_of(a_area, b_area)
      and ruler.quantity_of(whole) returns total
      and ruler.quantity_of(one) returns first
      and ruler.quantity_of(other) returns second {
    ratio.times_distributes(
      a_area, b_area, c_area, ruler.tick.amount, first.amount, second.amount, total.amount,
    )
  }
}
