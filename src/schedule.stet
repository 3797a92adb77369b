// Cuts the road into a schedule's pieces.
import big { Integer }
import ./range { Range, Span, covers }
import ./ratio { Ratio }
import ./road { Position }

pub const max_steps = 10_000

pub type TooManySteps {}

// Whether this is the whole number of ticks that's nearest to a multiple of the step.
spec fn is_nearest(ticks: Int, steps: Int, step: Ratio) -> Bool {
  big.is_rounded_quotient(ticks, steps * step.top(), step.bottom(), :half_up)
}

// Returns where each multiple of a step lands, from one end of a span, and then its other end. The
// step is in ticks. Each multiple is rounded by itself, so that no error builds up.
fn cuts(whole: Span, step: Ratio) -> List<Position> {
  require step.sign() > 0

  spec length = whole.to - whole.from
  claim fails == (length * step.bottom() > max_steps * step.top())

  // There's a place for each multiple that's short of the end, and then the end.
  claim if succeeds {
    result.size >= 2
      and (result.size - 2) * step.top() < length * step.bottom() <= (result.size - 1) * step.top()
      and result[result.size - 1] == whole.to
      and every steps in 0..result.size - 1 { is_nearest(result[steps] - whole.from, steps, step) }
  }

  // The length and the multiples are kept as numerators over the step's denominator.
  end = step.denominator.mul_int(whole.to - whole.from)
  if end.compare(step.numerator.mul_int(max_steps)) > 0 { fail TooManySteps {} }

  var places = List<Position>(), multiple = Integer.from_int(0)
  while multiple.compare(end) < 0 {
    invariant multiple.value() == places.size * step.top(),
      multiple.value() - step.top() < end.value()

    offset =
      multiple.div_rounded(step.denominator, :half_up)?.to_int() else panic("it's in the span")
    places.push(whole.from + offset)
    multiple = multiple.add(step.numerator)
  }

  places.push(whole.to)
  places
}

// Returns the pieces in order. One is empty if both of its ends land on the same tick.
pub fn pieces(whole: Span, step: Ratio) -> List<Range> {
  require step.sign() > 0

  claim fails == ((whole.to - whole.from) * step.bottom() > max_steps * step.top())
  claim if succeeds and cuts(whole, step) returns ends {
    result.size == ends.size - 1 and every at, piece in result {
      every tick: Int {
        covers(piece.spans, tick) == (ends[at] <= tick < ends[at + 1])
      }
    }
  }

  // No road is lost or counted twice.
  claim if succeeds {
    every tick: Int {
      result.count(piece => covers(piece.spans, tick))
        == if whole.from <= tick < whole.to { 1 } else { 0 }
    }
  }

  places = cuts(whole, step)
  var parts = List<Range>()
  for at in 0..places.size - 1 {
    invariant whole.from <= places[at], parts.size == at

    invariant every tick: Int {
      parts.count(piece => covers(piece.spans, tick))
        == if whole.from <= tick < places[at] { 1 } else { 0 }
    }

    parts.push(range.between(places[at], places[at + 1]))
  }

  parts
}
