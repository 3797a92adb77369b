// Works out the value of an expression.
import ./alignment { Alignment }
import ./functions
import ./layers { Layers, Material, Measure }
import ./laying { is_size }
import ./quantity { Quantity, QuantityError }
import ./range { Range, Span, covers }
import ./ratio
import ./ruler { Ruler, explain, has_two_sizes, tick_bottom, tick_top }
import ./schedule
import ./source { Mark, Mistake }
import ./strip { Strip }
import ./syntax { Expression, Function, Name, Operator, Step }
import ./units { System }
import ./value { Operand, Value, layers_of, length_of, material_of, place_of, range_of, strip_of }

part proofs/evaluate

// The value is none if the definition had a mistake.
data Definition { value: Value?, mark: Mark }

// An expression used a name whose own mistake has already been reported.
pub type AlreadyReported {}

pub type Scope { pub readonly ruler: Ruler, names: Map<Text, Definition> }

pub fn Scope.new(take alignment: Alignment) -> Scope {
  claim identical(result.ruler.alignment, alignment), not result.has_faulty_name()

  Scope { ruler: Ruler.new(alignment), names: Map() }
}

// `a - b` could mean a shorter range, a shifted one or a length, so the file has to say which.
fn Scope.term_of(self, operand: Operand) -> Quantity {
  if operand.value is :range(_) {
    fail operand.mark.mistake(
      "a range can only be added to a range. Use `except`, length() or parentheses"
    )
  }

  @ruler.quantity_of(operand)
}

fn Scope.joined(self, first: Range, second: Range, mark: Mark) -> Range {
  first.plus(second) catch overlap {
    fail mark.mistake(
      "both ranges include {@ruler.alignment.write_span(overlap.span)}, which would be counted twice"
    )
  }
}

fn range_between(left: Operand, right: Operand, mark: Mark) -> Range {
  from = place_of(left)
  to = place_of(right)
  if to < from {
    fail mark.mistake("this range runs backward: its end comes first along the road")
  }

  range.between(from, to)
}

fn within(left: Operand, right: Operand) -> Value {
  match left.value {
    :range(whole) => :range(whole.within(range_of(right)))
    :strip(whole) => :strip(whole.within(range_of(right)))
    :layers(whole) => :layers(whole.within(range_of(right)))
    else => fail left.is_not("a range or a strip")
  }
}

fn except(left: Operand, right: Operand) -> Value {
  match left.value {
    :range(whole) => :range(whole.except(range_of(right)))
    :strip(whole) => :strip(whole.except(range_of(right)))
    :layers(whole) => :layers(whole.except(range_of(right)))
    else => fail left.is_not("a range or a strip")
  }
}

fn Scope.sum(self, left: Operand, right: Operand, mark: Mark) -> Value {
  claim if succeeds
      and (left.value, right.value) is (:place(from), :quantity(by))
        | (:quantity(by), :place(from)) {
    result is :place(to) and @ruler.is_nearest(to - from, by)
  }

  claim if (left.value, right.value) is (:quantity(a), :quantity(b)) {
    succeeds == (a.dimension == b.dimension)
      and if succeeds { result is :quantity(total) and total.is_sum_of(a, b) }
  }

  match (left.value, right.value) {
    (:place(from), _) => :place(@ruler.moved(from, length_of(right), mark))
    (_, :place(from)) => :place(@ruler.moved(from, length_of(left), mark))
    (:strip(first), :strip(second)) => :strip(first.plus(second))
    (:layers(_), _) | (_, :layers(_)) => :layers(layers_of(left).plus(layers_of(right)))
    (:range(first), :range(second)) => :range(@joined(first, second, mark))
    else => :quantity(@term_of(left).plus(@term_of(right)))
  }
}

fn Scope.difference(self, left: Operand, right: Operand, mark: Mark) -> Value {
  claim if (left.value, right.value) is (:place(to), :place(from)) {
    succeeds and result is :quantity(gap) and @ruler.is_length(gap, to - from)
  }

  claim if succeeds and (left.value, right.value) is (:place(from), :quantity(by)) {
    result is :place(to) and @ruler.is_nearest(from - to, by)
  }

  claim if (left.value, right.value) is (:quantity(a), :quantity(b)) {
    succeeds == (a.dimension == b.dimension)
      and if succeeds { result is :quantity(rest) and a.is_sum_of(rest, b) }
  }

  claim if (left.value, right.value) is (:strip(_), :quantity(b))
      and @ruler.quantity_of(left) returns a {
    succeeds == (b.dimension == quantity.area)
      and if succeeds { result is :quantity(rest) and a.is_sum_of(rest, b) }
  }

  match (left.value, right.value) {
    // This could be meant to take out the strip's stations, or to deduct all of its area.
    (_, :strip(_)) => fail right.mark.mistake(
      "a strip can't be subtracted: use `except` to take stations out, or area(...) to deduct an area"
    )
    (:place(to), :place(from)) => :quantity(@ruler.distance(to - from))
    (:place(from), _) => :place(@ruler.moved(from, length_of(right).negated(), mark))
    else => :quantity(@term_of(left).plus(@term_of(right).negated()))
  }
}

fn Scope.apply(self, step: Step, left: Operand, right: Operand) -> Operand {
  spec operator = step.operator
  claim if operator is :to and (left.value, right.value) is (:place(from), :place(to)) {
    succeeds == (from <= to)
      and if succeeds {
        result.value is :range(part)
          and part.tick_count() == to - from
          and every tick: Int { covers(part.spans, tick) == (from <= tick < to) }
      }
  }

  claim if operator is :within | :except
      and (left.value, right.value) is (:range(whole), :range(cut)) {
    succeeds and result.value is :range(part) and every tick: Int {
      covers(part.spans, tick)
        == (covers(whole.spans, tick) and covers(cut.spans, tick) == (operator is :within))
    }
  }

  claim if operator is :within | :except
      and (left.value, right.value) is (:strip(whole), :range(cut)) {
    succeeds and result.value is :strip(part) and every scale: strip.Scale {
      every tick: Int {
        part.paved(tick, scale)
          == if covers(cut.spans, tick) == (operator is :within) {
            whole.paved(tick, scale)
          } else {
            0
          }
      }
    }
  }

  claim if operator is :plus and (left.value, right.value) is (:range(one), :range(other)) {
    fails == any tick: Int { covers(one.spans, tick) and covers(other.spans, tick) }
  }

  // Nothing that lies along the road is deducted, since the left side may never have had that road.
  claim if succeeds and operator is :minus {
    right.value is :quantity(_) | :material(_) | :place(_)
  }

  claim if succeeds
      and operator is :times | :over
      and @ruler.quantity_of(left) returns a
      and @ruler.quantity_of(right) returns b {
    result.value is :quantity(c)
      and if operator is :times { c.is_product_of(a, b) } else { a.is_product_of(c, b) }
  }

  claim if succeeds
      and operator is :to
      and (left.value, right.value) is (:quantity(a), :quantity(b)) {
    is_size(a)
      and is_size(b)
      and result.value is :taper(first, last)
      and identical((first, last), (a.amount, b.amount))
  }

  claim if succeeds and operator is :width {
    left.value is :range(along) and result.value is :strip(laid) and match right.value {
      :quantity(width) =>
        is_size(width) and identical(laid, Strip.new(along, width.amount, width.amount))
      :taper(first, last) => identical(laid, Strip.new(along, first, last))
      else => false
    }
  }

  // A taper is refused just on a broken range, or straight after a cut. A constant width isn't.
  claim if operator is :width and left.value is :range(along) {
    match right.value {
      :taper(_, _) => succeeds == (along.spans.size <= 1 and not step.follows_cut)
      :quantity(width) => succeeds == is_size(width)
      else => fails
    }
  }

  // So too for a depth, where it's the road that the strip covers that has to be unbroken.
  claim if operator is :depth
      and left.value is :strip(surface)
      and surface.covered() returns along {
    match right.value {
      :taper(_, _) => succeeds == (along.spans.size <= 1 and not step.follows_cut)
      :quantity(depth) => succeeds == is_size(depth)
      else => fails
    }
  }

  claim if succeeds and operator is :depth {
    left.value is :strip(surface)
      and result.value is :course(on, first, last)
      and identical(on, surface)
      and match right.value {
        :quantity(depth) => identical((first, last), (depth.amount, depth.amount))
        :taper(near, far) => identical((first, last), (near, far))
        else => false
      }
  }

  claim if succeeds and operator is :of {
    right.value is :material(mix) and result.value is :layers(laid) and match left.value {
      :course(on, first, last) => identical(laid, Layers.new(on, first, last, mix))
      :layers(all) => identical(laid, all.of(mix))
      else => false
    }
  }

  // Layers are joined, cut or narrowed to a material, and no other operator takes them.
  claim if left.value is :layers(whole) {
    match (operator, right.value) {
      (:plus, :layers(more)) =>
        succeeds and result.value is :layers(both) and identical(both, whole.plus(more))
      (:within, :range(cut)) =>
        succeeds and result.value is :layers(part) and identical(part, whole.within(cut))
      (:except, :range(cut)) =>
        succeeds and result.value is :layers(part) and identical(part, whole.except(cut))
      (:of, :material(_)) => succeeds
      else => fails
    }
  } else if right.value is :layers(_) {
    fails
  }

  mark = left.mark.through(right.mark)
  value: Value = match step.operator {
    :width => :strip(laying.strip_along(step, left, right))
    :depth => laying.course_on(step, left, right)
    :of => :layers(laying.of(left, right))
    :within => within(left, right)
    :except => except(left, right)
    :to if left.value is :quantity(_) and right.value is :quantity(_) =>
      laying.taper_between(step, left, right)
    :to => :range(range_between(left, right, mark))
    :plus => @sum(left, right, mark)
    :minus => @difference(left, right, mark)
    :times => :quantity(@ruler.quantity_of(left).times(@ruler.quantity_of(right)))
    :over => :quantity(@ruler.quantity_of(left).over(@ruler.quantity_of(right)))
  } catch QuantityError(e) {
    fail explain(e, mark)
  }

  Operand { value, mark }
}

// `X within R` and `X except R` add up to X, whether that's a range or a strip.
pub proof fn a_cut_keeps_the_total(
  scope: Scope,
  keep: Step,
  drop: Step,
  whole: Operand,
  cut: Operand,
) {
  require keep.operator is :within, drop.operator is :except

  claim if scope.apply(keep, whole, cut) returns inside
      and scope.apply(drop, whole, cut) returns outside
      and scope.ruler.quantity_of(whole) returns total
      and scope.ruler.quantity_of(inside) returns first
      and scope.ruler.quantity_of(outside) returns second {
    total.is_sum_of(first, second)
  }

  if cut.value is :range(part) {
    if whole.value is :range(road) { range.cutting_keeps_the_length(road, part) }
    if whole.value is :strip(surface) { strip.cutting_keeps_the_area(surface, part) }
  }

  if scope.apply(keep, whole, cut) returns inside
      and scope.apply(drop, whole, cut) returns outside {
    lengths_add(scope, whole, inside, outside)
    areas_add(scope, whole, inside, outside)
  }
}

// `A + B` is the sum of A and B, whether they're ranges, strips or quantities.
pub proof fn a_join_keeps_the_total(scope: Scope, plus: Step, one: Operand, other: Operand) {
  require plus.operator is :plus

  claim if scope.apply(plus, one, other) returns both
      and scope.ruler.quantity_of(both) returns total
      and scope.ruler.quantity_of(one) returns first
      and scope.ruler.quantity_of(other) returns second {
    total.is_sum_of(first, second)
  }

  if (one.value, other.value) is (:strip(a), :strip(b)) { strip.joining_keeps_the_area(a, b) }
  if scope.apply(plus, one, other) returns both {
    lengths_add(scope, both, one, other)
    areas_add(scope, both, one, other)
  }
}

fn new_material(name: Name, value: Operand) -> Material {
  density = match value.value {
    :quantity(given) if given.dimension == quantity.density => given.amount
    :material(other) => other.density
    else => fail value.is_not("a density")
  }

  if density.sign() <= 0 {
    fail value.mark.mistake("a material's density has to be more than zero")
  }

  Material { line: name.mark.line, name: name.text, density }
}

// Whether any name was defined by a line with a mistake.
pub spec fn Scope.has_faulty_name(self) -> Bool {
  any _, definition in @names { definition.value is none }
}

// Whether every station and name so far had a meaning, and nothing else was found to be wrong.
pub spec fn nothing_was_wrong() -> Bool {
  Alignment.resolve never failed and Scope.look_up never failed and Mark.mistake never called
}

fn Scope.look_up(self, name: Str, mark: Mark) -> Value {
  definition = @names.get(name) else fail mark.mistake("no `let` above this line defines {name}")
  definition.value else fail AlreadyReported {}
}

fn Scope.operand(self, expression: Expression) -> Operand {
  claim if succeeds { nothing_was_wrong() }
  claim if fails AlreadyReported(_) { @has_faulty_name() }
  claim before units.compound(unit) { not has_two_sizes(@ruler.alignment.declared.system, unit) }

  Operand { value: @evaluate(expression), mark: expression.mark }
}

// A station that stands alone after a `to` is read onward from the range's start. Returns none for
// any other step, whose operand doesn't depend on what's to its left.
fn Scope.range_end(self, start: Operand, step: Step) -> Operand? {
  claim if succeeds { nothing_was_wrong() }
  claim if step.operator is :to
      and start.value is :place(from)
      and step.operand.bare_station() is some(place) {
    if @ruler.alignment.resolve(place, step.operand.mark, from) returns to {
      succeeds and result is some(end) and end.value is :place(found) and found == to
    } else {
      fails
    }
  } else {
    succeeds and result is none
  }

  (:to, :place(from)) = (step.operator, start.value) else return none
  place = try step.operand.bare_station()
  mark = step.operand.mark
  Operand { value: :place(@ruler.alignment.resolve(place, mark, from)), mark }
}

pub fn Scope.evaluate(self, expression: Expression) -> Value {
  claim if succeeds { nothing_was_wrong() }
  claim if fails AlreadyReported(_) { @has_faulty_name() }
  claim before units.compound(unit) { not has_two_sizes(@ruler.alignment.declared.system, unit) }
  claim if succeeds
      and expression.form is :station(place)
      and @ruler.alignment.resolve(place, expression.mark) returns position {
    result is :place(found) and found == position
  }

  match expression.form {
    :number(amount, none) => :quantity(Quantity { amount, dimension: quantity.number })
    :number(amount, some(written)) => {
      unit = @ruler.unit(written)
      :quantity(Quantity { ..unit, amount: unit.amount.times(amount) })
    }
    :station(place) => :place(@ruler.alignment.resolve(place, expression.mark))
    :name(name) => @look_up(name, expression.mark)
    :negated(inner) => :quantity(@ruler.quantity_of(@operand(inner)).negated())
    :call(function, arguments) =>
      functions.call(@ruler, function, arguments.map(argument => @operand(argument)))
    :material(name, density) => :material(new_material(name, @operand(density)))
    :chain(first, steps) => {
      var so_far = @operand(first)
      for step in steps {
        end = @range_end(so_far, step)
        so_far = @apply(step, so_far, end else @operand(step.operand))
      }

      so_far.value
    }
  }
}

// Returns the pieces that `every STEP` cuts from the first point of a range to its last.
pub fn Scope.pieces(self, covered: Range, step: Expression) -> List<Range> {
  claim if succeeds { nothing_was_wrong() }

  length = length_of(@operand(step))
  if length.amount.sign() <= 0 {
    fail step.mark.mistake("a schedule's length has to be more than zero")
  }

  whole = covered.bounds() else return []
  schedule.pieces(whole, length.amount.over(@ruler.tick.amount)) catch _ {
    fail step.mark.mistake(
      "a schedule is at most {schedule.max_steps.with_commas()} lengths long, and {@ruler.alignment.write_span(whole)} is more"
    )
  }
}

pub fn Scope.define(edit self, name: Name, expression: Expression) {
  claim identical(@ruler, old @ruler)
  claim if succeeds { nothing_was_wrong() }

  // A name gets its expression's value, and no later line changes it.
  claim if succeeds and (old self).evaluate(expression) returns value {
    @names.get(name.text) is some(definition) and identical(definition.value, some(value))
  }

  claim every defined, definition in old @names { identical(@names.get(defined), some(definition)) }

  // A name only becomes faulty on a line that fails, and the first such line has a mistake to show.
  claim if not (old self).has_faulty_name() {
    if succeeds { not @has_faulty_name() } else { fails Mistake(_) }
  }

  if @names.get(name.text) is some(earlier) {
    fail name.mark.mistake("line {earlier.mark.line_number()} already defines {name.text}")
  }

  value = @evaluate(expression) catch e {
    @names[name.text] = Definition { value: none, mark: name.mark }
    fail e
  }

  @names[name.text] = Definition { value, mark: name.mark }
}
