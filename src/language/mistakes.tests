// Which of a file's mistakes are reported.
import ../helpers { outcome, route }
import ../report
import ../source

test "a mistake is reported once, and not again wherever its name is used" {
  expect outcome("{route}\nlet a = 9+00\nlet b = a\nprint b\nprint 1\nprint 51+00")
    == "4: station 9+00 is off the road\n8: station 51+00 is off the road"
  expect outcome("{route}\nlet a = 9+00\nprint a to 51+00\nprint 52+00 to a")
    == "4: station 9+00 is off the road\n6: station 52+00 is off the road"
}

type Slot = Int where 0 <= it <= 3
type Term = good | in_a_gap | name(Slot)
type Line = define(Slot, Term) | print(Term)

fn Term.written(self) -> Text {
  match self {
    :good => "1"
    :in_a_gap => "(13+50 - 10+00) / 1 ft"
    :name(slot) => "2 * v{slot}"
  }
}

test "just the lines with a mistake of their own are reported, and then no row is" (
  lines: List<Line>,
) {
  var file = source.split_lines(route), defined = Set<Int>(), faulty_lines = List<Int>()
  for line in lines {
    term = match line {
      :define(_, term) | :print(term) => term
    }

    is_defined_again = line is :define(slot, _) and defined.has(slot)
    is_unknown = term is :name(slot) and not defined.has(slot)
    if term is :in_a_gap or is_unknown or is_defined_again { faulty_lines.push(file.size) }
    if line is :define(slot, _) {
      defined.add(slot)
      file.push("let v{slot} = {term.written()}")
    } else {
      file.push("print {term.written()}")
    }
  }

  report = report.run(file) catch e {
    expect not faulty_lines.is_empty()
    expect e.found.map(mistake => Int(mistake.mark.line)) == faulty_lines
    return
  }

  expect faulty_lines.is_empty()
  expect report.lines().size == lines.count(line => line is :print(_))
}

test "a round of mistakes runs only if those before it found none" {
  value = "print 13+50"
  breaks = "break a: 40+00 back = 40+00 ahead\nbreak b: 41+00 back = 41+00 ahead"
  expect outcome("{route}\n{value}\n{breaks}\nprint")
    == "7: expected a value, but the line ends here"
  expect outcome("{route}\n{value}\n{breaks}")
    == "5: the numbering doesn't jump here, since both stations are the same"
}
