// Refuses what the grammar could read, but the writer may have meant another way. These are the
// slips that show in how a line is written, whatever its values turn out to be.
import ./ratio
import ./source { Mark }
import ./syntax { Expression, Operator }
import ./tokens { Token }
import ./units

// Takes the rest of a line's tokens, from a number on.
pub fn check_number(rest: [Token]) {
  check_for_fraction(rest)
  check_for_comma(rest)
  check_for_feet_and_inches(rest)
}

// `area * 1/2 in` would divide by two inches, which is never what the writer meant.
fn check_for_fraction(rest: [Token]) {
  [top, slash, bottom, unit, ..] = rest else return
  if slash.text == "/" and bottom.kind is :number and units.is_unit(unit.text) {
    fail top.mark.through(unit.mark)
      .mistake("a fraction with a unit could be read two ways: write a decimal, as in 0.5 in")
  }
}

// `round_up(area / 1,200 yd2)` would divide by 1, and take 200 yd2 for the step.
fn check_for_comma(rest: [Token]) {
  [before, comma, after, ..] = rest else return
  if comma.text != "," or before.text.has('.') { return }

  is_unspaced = before.mark.touches(comma.mark) and comma.mark.touches(after.mark)
  if is_unspaced and after.text.get(0) is some(byte) and byte.is_digit() {
    fail before.mark.through(after.mark).mistake(
      "a comma between digits could be read two ways: write a number as 1200 or 2.5, or put a space after the comma"
    )
  }
}

// Plans write twelve and a half feet as `12 ft-6 in`.
fn check_for_feet_and_inches(rest: [Token]) {
  [feet, ft, dash, inches, inch, ..] = rest else return
  if ft.text != "ft" or dash.text != "-" or inch.text != "in" { return }

  is_unspaced = ft.mark.touches(dash.mark) or dash.mark.touches(inches.mark)
  if is_unspaced
      and is_number(feet)
      and is_number(inches)
      and not syntax.continues_unit(rest[5..]) {
    fail feet.mark.through(inch.mark).mistake(
      "a dash between feet and inches could be read two ways: write `({feet.text} ft + {inches.text} in)` to add them, or `{feet.text} ft - {inches.text} in` to subtract"
    )
  }
}

// Something like 1.2.3 is left for the parser to refuse.
fn is_number(token: Token) -> Bool {
  token.kind is :number and ratio.parse(token.text) is not none
}

// In `110#` or `110 #/yd2`, the `#` could mean pounds. The comment, if any, is from `start` on.
pub fn check_for_pounds(last: Token, text: Str, start: Size) {
  comment = text[start..]
  if last.kind is not :number or not comment.starts_with("#") { return }

  sign = Mark { ..last.mark, start, end: start + 1 }
  if last.mark.touches(sign) or comment.starts_with("#/") {
    fail sign.mistake(
      "this `#` could be read two ways: write `lb` for pounds, or put a space on each side of the `#` to begin a comment"
    )
  }
}

// In `lane + ramp except bridge`, the cut could be meant for both or for the ramp alone.
pub fn check_left_side(left: Expression, operator: Operator) {
  if operator is :within | :except | :of and is_bare_sum(left) {
    fail left.mark.mistake("a sum before `{operator.text}` could be read two ways: add parentheses")
  }
}

// In `main except bridge + ramp`, the ramp could be meant to be added or to be left out.
pub fn check_right_side(operator: Operator, right: Expression) {
  if operator is :within | :except and is_bare_sum(right) {
    fail right.mark.mistake("a sum after `{operator.text}` could be read two ways: add parentheses")
  }
}

fn is_bare_sum(expression: Expression) -> Bool {
  not expression.is_in_parentheses
    and expression.form is :chain(_, steps)
    and steps[0].operator is :plus
}
