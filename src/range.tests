// A range of an 8-tick road, with one bit for each tick.
fn of_bits(bits: u8) -> Range {
  var joined = between(0, 0)
  for tick in 0..8 {
    if ((bits >> tick) & 1) == 1 { joined = joined.plus(between(tick, tick + 1)) }
  }

  joined
}

test "ranges combine as sets of ticks do" (a: u8, b: u8) {
  expect of_bits(a).length() == a.count_ones()
  expect of_bits(a).within(of_bits(b)) == of_bits(a & b)
  expect of_bits(a).except(of_bits(b)) == of_bits(a & ~b)
  if (a & b) == 0 {
    expect of_bits(a).plus(of_bits(b)) == of_bits(a | b)
  } else {
    expect of_bits(a).plus(of_bits(b)) fails Overlap { .. }
  }
}

test "the parts of a split range join into the whole, even at the limits" {
  middle = each(0, 1, 500, max_ticks)
  expect between(middle, max_ticks).plus(between(0, middle)) == between(0, max_ticks)
}

test "spans in any order cover the ticks that any of them has" (bit_sets: List<u8>) {
  var all: u8 = 0
  for bits in bit_sets { all |= bits }
  expect covering(bit_sets.flat_map(bits => of_bits(bits).spans)) == of_bits(all)
}

expect of_bits(0b0110_0110).bounds() == Span { from: 1, to: 7 }
expect of_bits(0).bounds() is none
