// Parts of the road, by real distance. Nothing here knows about breaks, so no break can affect it.
import ./road { Position, max_ticks }

part proofs/range

// An unbroken piece of road.
pub data Span { from: Position, to: Position } where from < to

pub fn Span.overlap(self, other: Span) -> Span? {
  from = max(@from, other.from)
  to = min(@to, other.to)
  if from < to { Span { from, to } } else { none }
}

// Spans that touch are kept as one, so a range doesn't remember where it was once split.
pub type Range { pub readonly spans: List<Span> }
  claim in_order(@spans)

spec fn in_order(spans: [Span]) -> Bool {
  every j in 0..spans.size {
    every i in 0..j { spans[i].to < spans[j].from }
  }
}

// Whether the tick of road that begins at `tick` is in one of the spans.
pub spec fn covers(spans: [Span], tick: Int) -> Bool {
  any span in spans { span.from <= tick < span.to }
}

pub fn between(from: Position, to: Position) -> Range {
  require from <= to

  claim result.length() == to - from
  claim every tick: Int { covers(result.spans, tick) == (from <= tick < to) }

  Range { spans: if from < to { [Span { from, to }] } else { [] } }
}

// Returns the road that any of the spans is on. They may overlap, and be in any order.
pub fn covering(spans: [Span]) -> Range {
  claim every tick: Int { covers(result.spans, tick) == covers(spans, tick) }

  sorted = spans.sorted_by(one => one.from)
  var merged = List<Span>()
  for done, span in sorted {
    invariant in_order(merged),
      every one in merged { done > 0 and one.from <= sorted[done - 1].from }
    invariant every tick: Int { covers(merged, tick) == covers(sorted[..done], tick) }

    if merged.last() is some(last) and span.from <= last.to {
      merged[merged.size - 1] = Span { from: last.from, to: max(last.to, span.to) }
    } else {
      merged.push(span)
    }
  }

  Range { spans: merged }
}

// Returns the span from the range's first point to its last, or none if it's empty.
pub fn Range.bounds(self) -> Span? {
  claim (result is none) == @spans.is_empty()
  claim if result is some(whole) {
    covers(@spans, whole.from) and covers(@spans, whole.to - 1) and every tick: Int {
      if covers(@spans, tick) { whole.from <= tick < whole.to }
    }
  }

  first = try @spans.first()
  Span { from: first.from, to: @spans[@spans.size - 1].to }
}

// How many of the longest road's ticks are in the range, counted one by one.
pub spec fn Range.tick_count(self) -> Int {
  range_list(0, max_ticks).sum(tick => if covers(@spans, tick) { 1 } else { 0 })
}

pub fn Range.length(self) -> Int {
  claim result == @tick_count()

  proof sum_by_spans(@spans, max_ticks, _ => 1, span => span.to - span.from)
  @spans.sum(span => span.to - span.from)
}

// A range's parts inside and outside any other range are together as long as the whole.
pub proof fn cutting_keeps_the_length(whole: Range, cut: Range) {
  claim if whole.within(cut) returns inside and whole.except(cut) returns outside {
    inside.tick_count() + outside.tick_count() == whole.tick_count()
  }
}

pub fn Range.within(self, other: Range) -> Range {
  claim every tick: Int {
    covers(result.spans, tick) == (covers(@spans, tick) and covers(other.spans, tick))
  }

  var spans = List<Span>()
  for i, mine in @spans {
    invariant in_order(spans), every span in spans { i > 0 and span.to <= @spans[i - 1].to }

    for j, theirs in other.spans {
      invariant in_order(spans),
        every span in spans {
          span.to < mine.from or (j > 0 and span.to <= min(mine.to, other.spans[j - 1].to))
        }

      if mine.overlap(theirs) is some(shared) { spans.push(shared) }
    }
  }

  Range { spans }
}

// Returns every place that isn't in this range, on the longest possible road.
pub fn Range.outside(self) -> Range {
  claim every tick: Int {
    covers(result.spans, tick) == (0 <= tick < max_ticks and not covers(@spans, tick))
  }

  var spans = List<Span>(), from: Position = 0
  for span in @spans {
    if from < span.from { spans.push(Span { from, to: span.from }) }
    from = span.to
  }

  if from < max_ticks { spans.push(Span { from, to: max_ticks }) }
  Range { spans }
}

pub fn Range.except(self, other: Range) -> Range {
  claim every tick: Int {
    covers(result.spans, tick) == (covers(@spans, tick) and not covers(other.spans, tick))
  }

  @within(other.outside())
}

// The first piece of road that two ranges share.
pub data Overlap { span: Span }

// Joins two ranges. It's refused if they share any road, which their lengths would count twice.
pub fn Range.plus(self, other: Range) -> Range {
  claim fails == any tick: Int { covers(@spans, tick) and covers(other.spans, tick) }
  claim if succeeds {
    every tick: Int {
      covers(result.spans, tick) == (covers(@spans, tick) or covers(other.spans, tick))
    }
  }

  claim if succeeds { result.tick_count() == @tick_count() + other.tick_count() }

  shared = @within(other)
  if shared.spans.first() is some(span) {
    prove covers(shared.spans, span.from)
    fail Overlap { span }
  }

  @outside().except(other).outside()
}
