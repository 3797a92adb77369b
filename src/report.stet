// Runs a whole file, and lays out what it prints.
import unicode
import ./alignment { Alignment }
import ./evaluate { AlreadyReported, Scope, nothing_was_wrong }
import ./layers { Layers, Measure }
import ./quantity { Quantity }
import ./range { Range }
import ./ratio { Ratio }
import ./road { Position }
import ./ruler { Ruler, has_two_sizes }
import ./schedule
import ./source { Mark, Mistake, Mistakes }
import ./syntax { Name, Print, Program }
import ./units
import ./value { Operand, Value, length_of }

const usual_places = 2

data Row { label: Text, amount: Text, unit: Text = "", stations: Text = "" }

fn quantity_row(ruler: Ruler, print: Print, amount: Quantity) -> Row {
  claim if succeeds { Mark.mistake never called }

  // Before it's rounded, the number times the unit that's printed beside it is exactly the
  // quantity.
  claim if succeeds and print.unit is some(asked) { result.unit == asked.text }
  claim if succeeds {
    any Ratio.to_fixed(count, _) returned digits {
      is_plain = result.unit == ""
        and amount.dimension == quantity.number
        and identical(count, amount.amount)
      is_converted = any units.compound(name) returned unit {
        result.unit == name
          and amount.dimension == unit.dimension
          and amount.amount.is_product_of(count, unit.amount)
      }

      result.amount == digits and (is_plain or is_converted)
    }
  }

  places = print.places else usual_places
  if print.unit is none and amount.dimension == quantity.number {
    return Row { label: print.label, amount: amount.amount.to_fixed(places) }
  }

  written = print.unit else {
    usual = ruler.alignment.declared.system.usual_unit(amount.dimension)
      else fail print.value.mark.mistake(
        "this is {amount.dimension.describe()}. If that's intended, give its unit with `as`"
      )
    Name { text: usual, mark: print.value.mark }
  }

  unit = ruler.unit(written)
  count = amount.measured_in(unit) catch _ {
    fail written.mark.mistake(
      "{written.text} measures {unit.dimension.describe()}, but the value is {amount.dimension.describe()}"
    )
  }

  Row { label: print.label, amount: count.to_fixed(places), unit: written.text }
}

fn station_row(ruler: Ruler, print: Print, position: Position) -> Row {
  if print.unit is not none or print.places is not none {
    fail print.value.mark.mistake("a station is printed exactly, with no `as` or `places`")
  }

  station = ruler.alignment.station_at(position, :ahead)
  Row { label: print.label, amount: station.number, stations: station.qualifiers.join(" ") }
}

// Layers are printed by weight, unless `as` gives a unit of volume. No other value has a choice, so
// its measure is never used.
fn measure_for(ruler: Ruler, print: Print, whole: Value) -> Measure {
  (:layers(_), some(written)) = (whole, print.unit) else return :weight
  asked = ruler.unit(written).dimension
  Measure.all.first_where(measure => measure.dimension() == asked) else fail written.mark.mistake(
    "{written.text} measures {asked.describe()}, but layers are printed as a weight or a volume"
  )
}

// Returns the pieces of road that `every` cuts a value into. There are none if there's no schedule,
// or if the value covers no road, and it's then printed whole.
fn pieces_for(scope: Scope, print: Print, whole: Value) -> List<Range> {
  claim if succeeds { nothing_was_wrong() }

  step = print.step else return []
  if not whole.lies_along_road() {
    fail print.value.mark.mistake(
      "a schedule takes a range, a strip or layers, but this is {whole.describe()}"
    )
  }

  length = length_of(scope.operand(step))
  if length.amount.sign() <= 0 {
    fail step.mark.mistake("a schedule's length has to be more than zero")
  }

  ends = whole.covered().bounds() else return []
  schedule.pieces(ends, length.amount.over(scope.ruler.tick.amount)) catch _ {
    fail step.mark.mistake(
      "a schedule is at most {schedule.max_steps.with_commas()} lengths long, and {scope.ruler.alignment.write_span(ends)} is more"
    )
  }
}

fn amount_row(ruler: Ruler, print: Print, printed: Operand, measure: Measure) -> Row {
  amount = if printed.value is :layers(laid) {
    ruler.total(laid, measure)
  } else {
    ruler.quantity_of(printed)
  }

  quantity_row(ruler, print, amount)
}

// Returns a row that shows its stations, or none for a part that covers no road.
fn part_row(ruler: Ruler, print: Print, part: Operand, measure: Measure) -> Row? {
  covered = part.value.covered()
  if covered.spans.is_empty() { return none }
  Row { ..amount_row(ruler, print, part, measure), stations: ruler.alignment.write_range(covered) }
}

// Returns the rows of a value's part in each piece, or with no pieces, of the whole value.
fn part_rows(
  ruler: Ruler,
  print: Print,
  whole: Operand,
  pieces: [Range],
  measure: Measure,
) -> List<Row> {
  claim if succeeds { nothing_was_wrong() }

  if pieces.is_empty() {
    row = part_row(ruler, print, whole, measure) else return []
    return [row]
  }

  pieces.filter_map(piece => {
    part_row(ruler, print, Operand { value: whole.value.within(piece), mark: whole.mark }, measure)
  })
}

fn material_rows(
  ruler: Ruler,
  print: Print,
  laid: Layers,
  pieces: [Range],
  measure: Measure,
) -> List<Row> {
  claim if succeeds { nothing_was_wrong() }

  var rows = List<Row>()
  for material in laid.materials() {
    invariant nothing_was_wrong()

    whole = Operand { value: :layers(laid.of(material)), mark: print.value.mark }
    for row in part_rows(ruler, print, whole, pieces, measure) {
      rows.push(Row { ..row, label: "{print.label}: {material.name}" })
    }
  }

  rows
}

fn rows_for(scope: Scope, print: Print) -> List<Row> {
  claim if succeeds { nothing_was_wrong() }
  claim before units.compound(unit) {
    not has_two_sizes(scope.ruler.alignment.declared.system, unit)
  }

  claim before quantity_row(_, _, amount) {
    if print.step is none
        and scope.evaluate(print.value) returns whole
        and whole is not :layers(_) {
      scope.ruler.measures(amount, whole)
    }
  }

  ruler = scope.ruler
  whole = Operand { value: scope.evaluate(print.value), mark: print.value.mark }
  pieces = pieces_for(scope, print, whole.value)
  measure = measure_for(ruler, print, whole.value)
  rows: List<Row> = match whole.value {
    :place(position) => [station_row(ruler, print, position)]
    :range(_) => part_rows(ruler, print, whole, pieces, measure)
    :strip(_) if not pieces.is_empty() => part_rows(ruler, print, whole, pieces, measure)
    :layers(laid) => material_rows(ruler, print, laid, pieces, measure)
    :quantity(_) | :material(_) | :strip(_) => []
    :course(_, _, _) => panic("a depth is followed by `of`")
    :taper(_, _) =>
      fail whole.mark.mistake("these widths need a range, as in `1+00 to 2+00 width 0 ft to 12 ft`")
  }

  // What has no stations to show, even for want of any road, has one row for its amount.
  if rows.is_empty() { [amount_row(ruler, print, whole, measure)] } else { rows }
}

fn laid_out(take rows: List<Row>) -> Text {
  var cells = List<List<Text>>()
  for row in take rows { cells.push([row.label, row.amount, row.unit, row.stations]) }
  unicode.format_table(cells, [:left, :right])
}

fn alignment_of(program: Program) -> Alignment {
  declared = program.road else fail Mark { line: 0, start: 0, end: 0 }.mistake(
    "the file has to declare its road, as in `road 0+00 to 50+00 in ft`"
  )
  Alignment.new(declared, program.breaks)
}

// Returns the whole report, or fails with the file's mistakes. There's never a part of a report.
pub fn run(lines: [Text]) -> Text {
  // No mistake is passed over: not in a line's syntax, in the road or in a value.
  claim if succeeds { syntax.Program.add_line never failed }
  claim if succeeds { Alignment.new never failed }
  claim if succeeds { Scope.define never failed }
  claim if succeeds { rows_for never failed }
  claim if succeeds { nothing_was_wrong() }

  // Nor is any line.
  claim if succeeds { syntax.Program.add_line.calls.size == lines.size }
  claim if succeeds {
    any syntax.parse(_) returned program {
      Scope.define.calls.size + rows_for.calls.size == program.statements.size
    }
  }

  // A unit that could mean two sizes on this road is never given a size.
  claim before units.compound(unit) {
    any Scope.new(road) returned _ { not has_two_sizes(road.declared.system, unit) }
  }

  // A file is never refused without a reason.
  claim if fails mistakes { not mistakes.found.is_empty() }

  program = syntax.parse(lines)
  var scope = Scope.new(alignment_of(program) catch mistake { fail Mistakes { found: [mistake] } })
  var rows = List<Row>(), found = List<Mistake>()
  for done, statement in program.statements {
    invariant if found.is_empty() { not scope.has_faulty_name() and nothing_was_wrong() }
    invariant if found.is_empty() { Scope.define never failed and rows_for never failed }
    invariant Scope.define.calls.size + rows_for.calls.size == done

    match statement {
      :define(name, expression) => scope.define(name, expression)
      :print(print) => rows.append(rows_for(scope, print))
    } catch e {
      match e {
        Mistake(mistake) => found.push(mistake)
        AlreadyReported(_) => {}
      }
    }
  }

  if not found.is_empty() { fail Mistakes { found } }
  laid_out(rows)
}
