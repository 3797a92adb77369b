// Lemmas about ranges.
part of range

// Adding something up a span at a time counts each tick that the spans cover just once.
pub proof fn sum_by_spans(
  spans: [Span],
  end: Int,
  of_tick: fn(Int) -> Int,
  of_span: fn(Span) -> Int,
) {
  require in_order(spans), end >= 0
  require every span in spans {
    span.to <= end and of_span(span) == range_list(span.from, span.to).sum(of_tick)
  }

  decreases spans.size

  claim spans.sum(of_span)
    == range_list(0, end).sum(tick => if covers(spans, tick) { of_tick(tick) } else { 0 })

  if spans.last() is some(last) {
    spec earlier = spans[..spans.size - 1]
    sum_by_spans(earlier, last.from, of_tick, of_span)
    range_list_join(0, last.from, last.to)
    range_list_join(0, last.to, end)
    sum_same(
      range_list(0, last.from),
      tick => if covers(spans, tick) { of_tick(tick) } else { 0 },
      tick => if covers(earlier, tick) { of_tick(tick) } else { 0 },
    )
    sum_same(
      range_list(last.from, last.to),
      tick => if covers(spans, tick) { of_tick(tick) } else { 0 },
      of_tick,
    )
    sum_same(
      range_list(last.to, end),
      tick => if covers(spans, tick) { of_tick(tick) } else { 0 },
      _ => 0,
    )
  }
}
