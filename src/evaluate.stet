// Works out the value of an expression, and keeps the names that a file defines.
import ./alignment { Alignment }
import ./functions
import ./layers { Material }
import ./operators
import ./quantity { Quantity }
import ./ruler { Ruler, has_two_sizes }
import ./source { Mark, Mistake }
import ./syntax { Expression, Name, Step }
import ./units
import ./value { Operand, Value }

// The value is none if the definition had a mistake.
data Definition { value: Value?, mark: Mark }

// An expression used a name whose own mistake has already been reported.
pub type AlreadyReported {}

pub type Scope { pub readonly ruler: Ruler, names: Map<Text, Definition> }

pub fn Scope.new(take alignment: Alignment) -> Scope {
  claim identical(result.ruler.alignment, alignment), not result.has_faulty_name()

  Scope { ruler: Ruler.new(alignment), names: Map() }
}

fn new_material(name: Name, value: Operand) -> Material {
  density = match value.value {
    :quantity(given) if given.dimension == quantity.density => given.amount
    :material(other) => other.density
    else => fail value.is_not("a density")
  }

  if density.sign() <= 0 {
    fail value.mark.mistake("a material's density has to be more than zero")
  }

  Material { line: name.mark.line, name: name.text, density }
}

// Whether any name was defined by a line with a mistake.
pub spec fn Scope.has_faulty_name(self) -> Bool {
  any _, definition in @names { definition.value is none }
}

// Whether every station and name so far had a meaning, and nothing else was found to be wrong.
pub spec fn nothing_was_wrong() -> Bool {
  Alignment.resolve never failed and Scope.look_up never failed and Mark.mistake never called
}

fn Scope.look_up(self, name: Str, mark: Mark) -> Value {
  definition = @names.get(name) else fail mark.mistake("no `let` above this line defines {name}")
  definition.value else fail AlreadyReported {}
}

pub fn Scope.operand(self, expression: Expression) -> Operand {
  claim if succeeds { nothing_was_wrong() }
  claim if fails AlreadyReported(_) { @has_faulty_name() }
  claim before units.compound(unit) { not has_two_sizes(@ruler.alignment.declared.system, unit) }

  Operand { value: @evaluate(expression), mark: expression.mark }
}

// A station that stands alone after a `to` is read onward from the range's start. Returns none for
// any other step, whose operand doesn't depend on what's to its left.
fn Scope.range_end(self, start: Operand, step: Step) -> Operand? {
  claim if succeeds { nothing_was_wrong() }
  claim if step.operator is :to
      and start.value is :place(from)
      and step.operand.bare_station() is some(place) {
    if @ruler.alignment.resolve(place, step.operand.mark, from) returns to {
      succeeds and result is some(end) and end.value is :place(found) and found == to
    } else {
      fails
    }
  } else {
    succeeds and result is none
  }

  (:to, :place(from)) = (step.operator, start.value) else return none
  place = try step.operand.bare_station()
  mark = step.operand.mark
  Operand { value: :place(@ruler.alignment.resolve(place, mark, from)), mark }
}

pub fn Scope.evaluate(self, expression: Expression) -> Value {
  claim if succeeds { nothing_was_wrong() }
  claim if fails AlreadyReported(_) { @has_faulty_name() }
  claim before units.compound(unit) { not has_two_sizes(@ruler.alignment.declared.system, unit) }
  claim if succeeds
      and expression.form is :station(place)
      and @ruler.alignment.resolve(place, expression.mark) returns position {
    result is :place(found) and found == position
  }

  match expression.form {
    :number(amount, none) => :quantity(Quantity { amount, dimension: quantity.number })
    :number(amount, some(written)) => {
      unit = @ruler.unit(written)
      :quantity(Quantity { ..unit, amount: unit.amount.times(amount) })
    }
    :station(place) => :place(@ruler.alignment.resolve(place, expression.mark))
    :name(name) => @look_up(name, expression.mark)
    :negated(inner) => :quantity(@ruler.quantity_of(@operand(inner)).negated())
    :call(function, arguments) =>
      functions.call(@ruler, function, arguments.map(argument => @operand(argument)))
    :material(name, density) => :material(new_material(name, @operand(density)))
    :chain(first, steps) => {
      var so_far = @operand(first)
      for step in steps {
        end = @range_end(so_far, step)
        so_far = operators.apply(@ruler, step, so_far, end else @operand(step.operand))
      }

      so_far.value
    }
  }
}

pub fn Scope.define(edit self, name: Name, expression: Expression) {
  claim identical(@ruler, old @ruler)
  claim if succeeds { nothing_was_wrong() }

  // A name gets its expression's value, and no later line changes it.
  claim if succeeds and (old self).evaluate(expression) returns value {
    @names.get(name.text) is some(definition) and identical(definition.value, some(value))
  }

  claim every defined, definition in old @names { identical(@names.get(defined), some(definition)) }

  // A name only becomes faulty on a line that fails, and the first such line has a mistake to show.
  claim if not (old self).has_faulty_name() {
    if succeeds { not @has_faulty_name() } else { fails Mistake(_) }
  }

  if @names.get(name.text) is some(earlier) {
    fail name.mark.mistake("line {earlier.mark.line_number()} already defines {name.text}")
  }

  value = @evaluate(expression) catch e {
    @names[name.text] = Definition { value: none, mark: name.mark }
    fail e
  }

  @names[name.text] = Definition { value, mark: name.mark }
}
