// Cuts the road into a schedule's pieces.
import ./range { Range, Span }
import ./ratio { Ratio }
import ./road { Position }

pub const max_steps = 10_000

pub type TooManySteps {}

// Returns where each multiple of a step lands, from one end of a span, and then its other end. The
// step is in ticks. Each multiple is rounded by itself, so that no error builds up.
fn cuts(whole: Span, step: Ratio) -> List<Position> {
  require step.sign() > 0

  count = ratio.whole(whole.to - whole.from).over(step).rounded(:ceiling).to_int()
    else fail TooManySteps {}
  if count > max_steps { fail TooManySteps {} }

  var places = List<Position>()
  for steps in 0..count {
    offset =
      step.times(ratio.whole(steps)).rounded(:half_up).to_int() else panic("it's in the span")
    places.push(whole.from + offset)
  }

  places.push(whole.to)
  places
}

// Returns the pieces in order. One is empty if both of its ends land on the same tick.
pub fn pieces(whole: Span, step: Ratio) -> List<Range> {
  require step.sign() > 0

  places = cuts(whole, step)
  List.filled_by(places.size - 1, at => range.between(places[at], places[at + 1]))
}
