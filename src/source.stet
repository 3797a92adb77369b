// Places in the user's file, and the mistakes that are reported at them.
import printf
import unicode

// A part of one line. `line` counts from 0, and the others are byte offsets in that line.
pub data Mark { line: Size, start: Size, end: Size }

pub fn Mark.through(self, last: Mark) -> Mark { Mark { ..self, end: last.end } }

// Whether there's no blank between this and a later part of its line.
pub fn Mark.touches(self, next: Mark) -> Bool { @end == next.start }

pub fn Mark.line_number(self) -> Int { @line + 1 }

// Another line that helps to explain a mistake.
pub data Note { mark: Mark, message: Text }

pub data Mistake { mark: Mark, message: Text, notes: List<Note> = [] }

// All that one pass over the file found.
pub data Mistakes { found: List<Mistake> }

pub fn Mark.mistake(self, message: Str) -> Mistake { Mistake { mark: self, message } }

// Accepts LF, CR LF and CR as line endings, so that a comment can't hide the line after it.
pub fn split_lines(text: Str) -> List<Text> {
  plain = text.trim_prefix("\u{feff}").replace("\r\n", "\n").replace("\r", "\n")
  plain.split('\n').map(line => "{line}")
}

fn printable(text: Str) -> Text { printf.replace_control_chars(text.replace("\t", " ")) }

fn Mark.show(self, file_name: Str, lines: [Text], message: Str) -> Text {
  line = lines[@line]
  before = line[..@start]
  number = "{@line_number()}".pad_start(5)
  indent = " ".repeat(unicode.display_width(printable(before)))
  carets = "^".repeat(max(unicode.display_width(printable(line[@start..@end])), 1))
  [
    printable("{file_name}:{@line_number()}:{before.char_count() + 1}: {message}"),
    "{number} | {printable(line)}",
    "{" ".repeat(number.size)} | {indent}{carets}",
  ].join("\n")
}

pub fn Mistake.show(self, file_name: Str, lines: [Text]) -> Text {
  var text = @mark.show(file_name, lines, "error: {@message}")
  for note in @notes {
    text.add("\n{note.mark.show(file_name, lines, "note: {note.message}")}")
  }

  text
}
