// Runs a whole file, and lays out what it prints.
import unicode
import ./alignment { Alignment }
import ./evaluate { AlreadyReported, Scope, nothing_was_wrong }
import ./layers { Layers, Measure }
import ./quantity { Quantity }
import ./range { Range }
import ./ratio { Ratio }
import ./road { Position, max_ticks }
import ./ruler { has_two_sizes }
import ./source { Mark, Mistake, Mistakes }
import ./syntax { Expression, Name, Print, Program }
import ./units
import ./value { Value }

const usual_places = 2

data Row { label: Text, amount: Text, unit: Text = "", stations: Text = "" }

fn quantity_row(scope: Scope, print: Print, amount: Quantity) -> Row {
  claim if succeeds { Mark.mistake never called }

  // Before it's rounded, the number times the unit that's printed beside it is exactly the
  // quantity.
  claim if succeeds and print.unit is some(asked) { result.unit == asked.text }
  claim if succeeds {
    any Ratio.to_fixed(count, _) returned digits {
      is_plain = result.unit == ""
        and amount.dimension == quantity.number
        and identical(count, amount.amount)
      is_converted = any units.compound(name) returned unit {
        result.unit == name
          and amount.dimension == unit.dimension
          and amount.amount.is_product_of(count, unit.amount)
      }

      result.amount == digits and (is_plain or is_converted)
    }
  }

  places = print.places else usual_places
  if print.unit is none and amount.dimension == quantity.number {
    return Row { label: print.label, amount: amount.amount.to_fixed(places) }
  }

  kind = amount.dimension.describe()
  written = print.unit else {
    usual = scope.ruler.alignment.declared.system.usual_unit(amount.dimension)
      else fail print.value.mark.mistake(
        "this is {kind}. If that's intended, give its unit with `as`"
      )
    Name { text: usual, mark: print.value.mark }
  }

  unit = scope.ruler.unit(written)
  count = amount.measured_in(unit) catch _ {
    fail written.mark.mistake(
      "{written.text} measures {unit.dimension.describe()}, but the value is {kind}"
    )
  }

  Row { label: print.label, amount: count.to_fixed(places), unit: written.text }
}

fn station_row(scope: Scope, print: Print, position: Position) -> Row {
  if print.unit is not none or print.places is not none {
    fail print.value.mark.mistake("a station is printed exactly, with no `as` or `places`")
  }

  station = scope.ruler.alignment.station_at(position, :ahead)
  Row { label: print.label, amount: station.number, stations: station.qualifiers.join(" ") }
}

// Layers are printed by weight, unless `as` gives a unit of volume.
fn measure_for(scope: Scope, print: Print) -> Measure {
  written = print.unit else return :weight
  asked = scope.ruler.unit(written).dimension
  Measure.all.first_where(measure => measure.dimension() == asked) else fail written.mark.mistake(
    "{written.text} measures {asked.describe()}, but layers are printed as a weight or a volume"
  )
}

// Returns no row for a part that covers no road.
fn part_row(scope: Scope, print: Print, amount: Quantity, covered: Range) -> Row? {
  if covered.spans.is_empty() { return none }
  Row { ..quantity_row(scope, print, amount), stations: scope.ruler.alignment.write_range(covered) }
}

// Returns a row for each material in each piece of road, or else one row of zero.
fn material_rows(scope: Scope, print: Print, laid: Layers, pieces: [Range]) -> List<Row> {
  claim if succeeds { nothing_was_wrong() }

  measure = measure_for(scope, print)
  var rows = List<Row>()
  for material in laid.materials() {
    invariant nothing_was_wrong()

    whole = laid.of(material)
    for piece in pieces {
      invariant nothing_was_wrong()

      part = whole.within(piece)
      if part_row(scope, print, scope.ruler.total(part, measure), part.covered()) is some(row) {
        rows.push(Row { ..row, label: "{print.label}: {material.name}" })
      }
    }
  }

  if rows.is_empty() {
    rows.push(quantity_row(scope, print, scope.ruler.total(laid, measure)))
  }

  rows
}

fn schedule_rows(scope: Scope, print: Print, value: Value, step: Expression) -> List<Row> {
  claim if succeeds { nothing_was_wrong() }

  match value {
    :range(whole) => scope.pieces(whole, step).filter_map(piece => {
      part = whole.within(piece)
      part_row(scope, print, scope.ruler.distance(part.length()), part)
    })
    :strip(whole) => scope.pieces(whole.covered(), step).filter_map(piece => {
      part = whole.within(piece)
      part_row(scope, print, scope.ruler.area(part), part.covered())
    })
    :layers(whole) => material_rows(scope, print, whole, scope.pieces(whole.covered(), step))
    else => fail print.value.mark.mistake(
      "a schedule takes a range, a strip or layers, but this is {value.describe()}"
    )
  }
}

fn rows_for(scope: Scope, print: Print) -> List<Row> {
  claim if succeeds { nothing_was_wrong() }
  claim before quantity_row(_, _, amount) {
    if print.step is none
        and scope.evaluate(print.value) returns whole
        and whole is not :layers(_) {
      scope.ruler.measures(amount, whole)
    }
  }

  value = scope.evaluate(print.value)
  if print.step is some(step) {
    rows = schedule_rows(scope, print, value, step)

    // A value that covers no road has no pieces, and prints as it would with no schedule.
    if not rows.is_empty() { return rows }
  }

  row = match value {
    :quantity(amount) => quantity_row(scope, print, amount)
    :range(part) => Row {
      ..quantity_row(scope, print, scope.ruler.distance(part.length())),
      stations: scope.ruler.alignment.write_range(part),
    }
    :strip(surface) => quantity_row(scope, print, scope.ruler.area(surface))
    :material(mix) => quantity_row(scope, print, mix.as_quantity())
    :layers(laid) => return material_rows(scope, print, laid, [range.between(0, max_ticks)])
    :course(_, _, _) => panic("a depth is followed by `of`")
    :taper(_, _) => fail print.value.mark.mistake(
      "these widths need a range, as in `1+00 to 2+00 width 0 ft to 12 ft`"
    )
    :place(position) => station_row(scope, print, position)
  }

  [row]
}

fn alignment_of(program: Program) -> Alignment {
  declared = program.road else fail Mark { line: 0, start: 0, end: 0 }.mistake(
    "the file has to declare its road, as in `road 0+00 to 50+00 in ft`"
  )
  Alignment.new(declared, program.breaks)
}

// Returns the whole report, or fails with the file's mistakes. There's never a part of a report.
pub fn run(lines: [Text]) -> Text {
  // No mistake is passed over: not in a line's syntax, in the road or in a value.
  claim if succeeds { syntax.Program.add_line never failed }
  claim if succeeds { Alignment.new never failed }
  claim if succeeds { Scope.define never failed }
  claim if succeeds { rows_for never failed }
  claim if succeeds { nothing_was_wrong() }

  // Nor is any line.
  claim if succeeds { syntax.Program.add_line.calls.size == lines.size }
  claim if succeeds {
    any syntax.parse(_) returned program {
      Scope.define.calls.size + rows_for.calls.size == program.statements.size
    }
  }

  // A unit that could mean two sizes on this road is never given a size.
  claim before units.compound(unit) {
    any Scope.new(road) returned _ { not has_two_sizes(road.declared.system, unit) }
  }

  // A file is never refused without a reason.
  claim if fails mistakes { not mistakes.found.is_empty() }

  program = syntax.parse(lines)
  var scope = Scope.new(alignment_of(program) catch mistake { fail Mistakes { found: [mistake] } })
  var rows = List<Row>(), found = List<Mistake>()
  for done, statement in program.statements {
    invariant if found.is_empty() { not scope.has_faulty_name() and nothing_was_wrong() }
    invariant if found.is_empty() { Scope.define never failed and rows_for never failed }
    invariant Scope.define.calls.size + rows_for.calls.size == done

    match statement {
      :define(name, expression) => scope.define(name, expression)
      :print(print) => rows.append(rows_for(scope, print))
    } catch e {
      match e {
        Mistake(mistake) => found.push(mistake)
        AlreadyReported(_) => {}
      }
    }
  }

  if not found.is_empty() { fail Mistakes { found } }
  unicode.format_table(rows.map(one => [one.label, one.amount, one.unit, one.stations]), [
    :left,
    :right,
  ])
}
