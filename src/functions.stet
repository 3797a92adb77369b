// What each function does with its arguments.
import ./quantity { Quantity }
import ./range { Span }
import ./ruler { Ruler }
import ./syntax { Function }
import ./value { Operand, Value, layers_of, range_of, strip_of }

pub fn call(ruler: Ruler, function: Function, arguments: [Operand]) -> Value {
  match function {
    :length => :quantity(ruler.distance(range_of(arguments[0]).length()))
    :area => :quantity(ruler.area(strip_of(arguments[0])))
    :volume => :quantity(ruler.total(layers_of(arguments[0]), :volume))
    :weight => :quantity(ruler.total(layers_of(arguments[0]), :weight))
    :start => :place(bounds_of(arguments[0]).from)
    :end => :place(bounds_of(arguments[0]).to)
    :round_up => :quantity(round_up(ruler, arguments[0], arguments[1]))
  }
}

fn bounds_of(operand: Operand) -> Span {
  range_of(operand).bounds()
    else fail operand.mark.mistake("this range is empty, so it has no ends")
}

fn round_up(ruler: Ruler, subject: Operand, step: Operand) -> Quantity {
  claim if ruler.quantity_of(subject) returns needed and ruler.quantity_of(step) returns load {
    succeeds == (needed.dimension == load.dimension and load.amount.top() > 0)
      and if succeeds {
        result.dimension == needed.dimension
          and result.amount.is_rounded_up(needed.amount, load.amount)
      }
  }

  amount = ruler.quantity_of(subject)
  multiple = ruler.quantity_of(step)
  if multiple.dimension != amount.dimension { fail step.is_not(amount.dimension.describe()) }
  if multiple.amount.sign() <= 0 { fail step.mark.mistake("a step has to be more than zero") }
  Quantity { ..amount, amount: amount.amount.round_up(multiple.amount) }
}
