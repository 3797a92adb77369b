// The statements of the language, and their parser. Each statement is one line.
import ./notation { Notation }
import ./ratio { Ratio }
import ./road { Station }
import ./slips
import ./source { Mark, Mistake, Mistakes }
import ./tokens { Token }
import ./units { System }

pub data Name { text: Text, mark: Mark }

pub data StationLiteral { station: Station, notation: Notation, mark: Mark }

pub fn StationLiteral.text(self) -> Text { @notation.write(@station) }

// A station, and the breaks that it's said to lie after and before.
pub data QualifiedStation { literal: StationLiteral, after: Name?, before: Name? }

// Parentheses leave the form as it is, but they settle what could otherwise be read two ways.
pub data Expression { form: Form, mark: Mark, is_in_parentheses: Bool = false }

pub type Form =
  | number(Ratio, unit: Name?)
  | station(QualifiedStation)
  | name(Text)
  | negated(Expression)
  | call(Function, List<Expression>)
  // The value that a `material` line gives its name. The name is then defined as `let` would do it.
  | material(Name, density: Expression)
  // A list and not a tree, so that a long sum doesn't nest deeply.
  | chain(Expression, List<Step>)

pub data Step {
  operator: Operator,
  operand: Expression,
  // The steps before it end with a cut, or with a cut and then `width`. A cut that's in parentheses
  // or named belongs to another chain, so it doesn't count.
  follows_cut: Bool,
  // It's the `to` of `depth A to B`. Any other pair of lengths is spoken of as widths.
  pairs_depths: Bool = false,
}

spec fn ends_with_cut(steps: [Step]) -> Bool {
  last = steps.last() else return false
  if last.operator is :width { return ends_with_cut(steps[..steps.size - 1]) }
  last.operator is :within | :except
}

// Whether each step of a chain is right about what it follows.
spec fn tracks_cuts(steps: [Step]) -> Bool {
  every i, step in steps { step.follows_cut == ends_with_cut(steps[..i]) }
}

// Operators of a higher level bind more tightly, and those of one level go from left to right.
pub table Operator | text: Str | level: Int {
  width            | "width"   | 0
  depth            | "depth"   | 0
  of               | "of"      | 0
  within           | "within"  | 0
  except           | "except"  | 0
  to               | "to"      | 1
  plus             | "+"       | 2
  minus            | "-"       | 2
  times            | "*"       | 3
  over             | "/"       | 3
}

const highest_level = 3

pub table Function | argument_count: Size | usage: Str {
  length           | 1                    | "length(RANGE)"
  area             | 1                    | "area(STRIP)"
  volume           | 1                    | "volume(LAYERS)"
  weight           | 1                    | "weight(LAYERS)"
  start            | 1                    | "start(RANGE)"
  end              | 1                    | "end(RANGE)"
  round_up         | 2                    | "round_up(QUANTITY, STEP)"
}

pub type Places = Int where 0 <= it <= 12

pub data Print { label: Text, value: Expression, step: Expression?, unit: Name?, places: Places? }

pub type Statement = define(Name, Expression) | print(Print)

pub data RoadLine { first: StationLiteral, last: StationLiteral, system: System, mark: Mark }

pub data BreakLine { name: Name, back: StationLiteral, ahead: StationLiteral, mark: Mark }

// The road and its breaks are kept apart from the statements, since they apply to the whole file.
pub data Program {
  road: RoadLine? = none,
  breaks: List<BreakLine> = [],
  statements: List<Statement> = [],
}

// `width`, `depth`, `of` and `every` aren't here. They only come after a value, so they can't be
// mistaken for one, and files use them as names.
const reserved_words: List<Text> = ["after", "as", "before", "except", "places", "to", "within"]

type Parser { text: Str, tokens: List<Token>, at: Size = 0 }

// Looks ahead without consuming anything. Past the line's end there are only `end` tokens.
fn Parser.peek(self, ahead: Size = 0) -> read Token { @tokens[min(@at + ahead, @tokens.size - 1)] }

fn Parser.rest(self) -> [Token] { @tokens[@at..] }

fn Parser.advance(edit self) -> Token {
  @at += 1
  @tokens[@at - 1]
}

fn Parser.eat(edit self, text: Str) -> Bool {
  if @peek().text != text { return false }
  @at += 1
  true
}

// Extends a mark over all that has been consumed since.
fn Parser.since(self, first: Mark) -> Mark { first.through(@tokens[@at - 1].mark) }

fn Parser.expected(self, what: Str) -> Mistake {
  token = @peek()
  found = if token.kind is :end { "the line ends here" } else { "found `{token.text}`" }
  token.mark.mistake("expected {what}, but {found}")
}

fn Parser.insist_on(edit self, text: Str) {
  if not @eat(text) { fail @expected("`{text}`") }
}

fn is_reserved(word: Str) -> Bool { reserved_words.any(reserved => reserved == word) }

fn Parser.name(edit self, what: Str) -> Name {
  if @peek().kind is not :word or is_reserved(@peek().text) { fail @expected(what) }
  token = @advance()
  Name { text: token.text, mark: token.mark }
}

// No value may have a unit's name, so a `/` that's followed by a unit is always part of the unit.
pub fn continues_unit(rest: [Token]) -> Bool {
  rest is [slash, word, ..] and slash.text == "/" and units.is_unit(word.text)
}

fn Parser.unit(edit self) -> Name {
  if not units.is_unit(@peek().text) {
    fail @expected("a unit such as ft, in, yd2, m3, ton or lb/ft3")
  }

  first = @advance()
  var text = copy first.text
  while continues_unit(@rest()) {
    @insist_on("/")
    text.add("/{@advance().text}")
  }

  Name { text, mark: @since(first.mark) }
}

fn Parser.number(edit self) -> Form {
  slips.check_number(@rest())
  token = @advance()
  amount = ratio.parse(token.text) else fail token.mark.mistake("`{token.text}` isn't a number")
  next = @peek()
  continues = is_reserved(next.text)
    or next.text == "every"
    or Operator.all.any(operator => operator.text == next.text)
  has_unit = next.text == "%" or (next.kind is :word and not continues)
  unit: Name? = if has_unit { @unit() } else { none }
  :number(amount, unit)
}

fn Parser.is_at_station(self) -> Bool {
  @peek().kind is :station or (@peek().text == "-" and @peek(1).kind is :station)
}

fn Parser.station(edit self) -> StationLiteral {
  if not @is_at_station() { fail @expected("a station such as 12+50") }

  first = @peek().mark
  is_negative = @eat("-")
  token = @advance()
  written = notation.parse(token.text) catch e { fail token.mark.mistake(e.message) }
  station = if is_negative { -written.station } else { written.station }
  StationLiteral { station, notation: written.notation, mark: @since(first) }
}

fn Parser.qualified_station(edit self) -> QualifiedStation {
  var place = QualifiedStation { literal: @station(), after: none, before: none }
  if units.is_unit(@peek().text) {
    fail place.literal.mark.mistake(
      "this is a station, so it takes no unit. To add, put spaces around the +"
    )
  }

  loop {
    if place.after is none and @eat("after") {
      place.after = @name("a break's name")
    } else if place.before is none and @eat("before") {
      place.before = @name("a break's name")
    } else {
      return place
    }
  }
}

fn Parser.call(edit self, name: Name) -> Form {
  claim if succeeds { Mark.mistake never called }

  function = Function.from_name(name.text) else {
    known = Function.all.map(function => function.name).join(", ")
    fail name.mark.mistake("there's no function `{name.text}`. The functions are {known}")
  }

  var arguments: List<Expression> = [@expression()]
  while @eat(",") { arguments.push(@expression()) }
  @insist_on(")")
  if arguments.size != function.argument_count {
    fail @since(name.mark).mistake("this is written {function.usage}")
  }

  :call(function, arguments)
}

fn Parser.operand(edit self) -> Expression {
  max_depth 200

  claim if succeeds { Mark.mistake never called }
  claim if succeeds and result.form is :chain(_, steps) { tracks_cuts(steps) }

  first = @peek().mark
  form: Form = if @is_at_station() {
    :station(@qualified_station())
  } else if @eat("-") {
    :negated(@operand())
  } else if @eat("(") {
    inner = @expression()
    @insist_on(")")
    return Expression { form: inner.form, mark: @since(first), is_in_parentheses: true }
  } else if @peek().kind is :number {
    @number()
  } else {
    name = @name("a value")
    if units.is_unit(name.text) {
      fail name.mark.mistake("`{name.text}` is a unit, so it needs a number before it")
    }

    if @eat("(") { @call(name) } else { :name(name.text) }
  }

  Expression { form, mark: @since(first) }
}

// Returns the station if that's all there is, with no parentheses around it.
pub fn Expression.bare_station(self) -> QualifiedStation? {
  if not @is_in_parentheses and @form is :station(place) { place } else { none }
}

fn Parser.peek_operator(self, level: Int) -> Operator? {
  Operator.all.first_where(one => one.level == level and one.text == @peek().text)
}

// Reads what comes between `depth` and `of`.
fn Parser.depth(edit self) -> Expression {
  claim if succeeds { Mark.mistake never called }

  var depth = @expression(Operator.depth.level + 1)
  if @peek().text != "of" { fail @expected("`of` and a material after the depth") }
  if edit depth.form is :chain(_, steps) and steps[0].operator is :to {
    steps[0].pairs_depths = true
  }

  depth
}

// Reads an operator and what's on its right.
fn Parser.step(edit self, operator: Operator, follows_cut: Bool) -> Step {
  claim if succeeds { Mark.mistake never called }
  claim if succeeds {
    result.operator == operator and result.follows_cut == follows_cut
  }

  @insist_on(operator.text)
  operand = if operator is :depth { @depth() } else { @expression(operator.level + 1) }
  slips.check_right_side(operator, operand)
  Step { operator, operand, follows_cut }
}

fn Parser.expression(edit self, level: Int = 0) -> Expression {
  claim if succeeds { Mark.mistake never called }
  claim if succeeds and result.form is :chain(_, steps) { tracks_cuts(steps) }

  if level > highest_level { return @operand() }

  first = @expression(level + 1)
  first_operator = @peek_operator(level) else return first
  slips.check_left_side(first, first_operator)

  var steps = List<Step>(), follows_cut = false
  while @peek_operator(level) is some(operator) {
    invariant tracks_cuts(steps), follows_cut == ends_with_cut(steps)

    steps.push(@step(operator, follows_cut))
    follows_cut = operator is :within | :except or (operator is :width and follows_cut)
  }

  Expression { mark: @since(first.mark), form: :chain(first, steps) }
}

fn Parser.new_name(edit self, what: Str) -> Name {
  name = @name(what)
  if units.is_unit(name.text) {
    fail name.mark.mistake("`{name.text}` is a unit, so it can't be a value's name")
  }

  name
}

fn Parser.definition(edit self) -> Statement {
  name = @new_name("a name for the value")
  @insist_on("=")
  :define(name, @expression())
}

fn Parser.material(edit self) -> Statement {
  name = @new_name("a name for the material")
  @insist_on(":")
  density = @expression()
  :define(name, Expression { mark: density.mark, form: :material(name, density) })
}

fn Parser.places(edit self) -> Places {
  if @peek().text.to_int() is some(count) and Places.of(count) is some(places) {
    _ = @advance()
    return places
  }

  fail @expected("a number of decimal places from 0 to 12")
}

fn Parser.print(edit self) -> Print {
  quoted: Text? = if @peek().kind is :label { @advance().text } else { none }
  value = @expression()
  step: Expression? = if @eat("every") { @expression() } else { none }
  unit: Name? = if @eat("as") { @unit() } else { none }
  places: Places? = if @eat("places") { @places() } else { none }
  label = if quoted is some(text) {
    text.trim_chars("\"")
  } else {
    @text[value.mark.start..value.mark.end]
  }

  Print { label: label.replace("\t", " "), value, step, unit, places }
}

fn Parser.road_line(edit self) -> RoadLine {
  first = @station()
  @insist_on("to")
  last = @station()
  if not @eat("in") { fail @expected("`in ft` or `in m`") }
  system =
    System.all.first_where(one => one.length == @peek().text) else fail @expected("`ft` or `m`")
  @insist_on(system.length)
  RoadLine { first, last, system, mark: @since(@tokens[0].mark) }
}

// Plans list a break's stations in either order, so the file has to say which is which.
fn Parser.break_line(edit self) -> BreakLine {
  name = @name("a name for the break")
  @insist_on(":")
  back = @station()
  @insist_on("back")
  @insist_on("=")
  ahead = @station()
  @insist_on("ahead")
  BreakLine { name, back, ahead, mark: @since(@tokens[0].mark) }
}

fn Program.add_line(edit self, text: Str, line: Size) {
  claim if succeeds { Mark.mistake never called }

  var parser = Parser { text, tokens: tokens.split(text, line) }
  if parser.eat("road") {
    road_line = parser.road_line()
    if @road is some(earlier) {
      fail road_line.mark.mistake(
        "a file has one road, and line {earlier.mark.line_number()} declares it"
      )
    }

    @road = road_line
  } else if parser.eat("break") {
    @breaks.push(parser.break_line())
  } else if parser.eat("let") {
    @statements.push(parser.definition())
  } else if parser.eat("material") {
    @statements.push(parser.material())
  } else if parser.eat("print") {
    @statements.push(:print(parser.print()))
  } else if parser.peek().kind is not :end {
    fail parser.expected("`road`, `break`, `let`, `material` or `print`")
  }

  if parser.peek().kind is not :end { fail parser.expected("the end of the line") }
}

// Fails with the first mistake of each line that has one.
pub fn parse(lines: [Text]) -> Program {
  claim if succeeds { Program.add_line never failed and Mark.mistake never called }

  var program = Program {}, found = List<Mistake>()
  for line, text in lines {
    invariant if found.is_empty() { Program.add_line never failed and Mark.mistake never called }

    program.add_line(text, line) catch e {
      found.push(match e {
        Mistake(mistake) => mistake
        TooDeep(_) => Mark { line, start: 0, end: text.size }.mistake("this nests too deeply")
      })
    }
  }

  if not found.is_empty() { fail Mistakes { found } }
  program
}
