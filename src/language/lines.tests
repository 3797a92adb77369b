// A file's lines: where they end, and their comments and labels.
import ../helpers { outcome, route }
import ../source

test "a break isn't lost in the comment above it" {
  pond = "# The pond\u{2028}break pond: 40+00 back = 45+00 ahead"
  expect outcome("{route}\n{pond}\nprint 10+00 to 50+00")
    == "4: some programs end a line at this character, so the comment could hide a line: delete it, or start a new line"
}

// Unicode's mandatory line breaks, from UAX #14.
const line_ends: List<Text> = [
  "\n",
  "\r\n",
  "\r",
  "\u{b}",
  "\u{c}",
  "\u{85}",
  "\u{2028}",
  "\u{2029}",
]

type LineIndex = Int where 0 <= it <= 3

test "a comment changes nothing, and no line after it is passed over, however it ends" (
  remark: Text,
  at: LineIndex,
) {
  var lines = source.split_lines("{route}\nprint 10+00 to 50+00") + ["print 1 ft"]
  expected = outcome(lines.join("\n"))
  var words = copy remark
  for line_end in line_ends { words = words.replace(line_end, "") }
  lines[at].add(" #{words}")

  for line_end in line_ends {
    file = lines[..at + 1].join("\n") + line_end + lines[at + 1..].join("\n")
    if line_end is "\n" | "\r\n" | "\r" {
      expect outcome(file) == expected
    } else {
      expect outcome(file).starts_with("{at + 1}: some programs end a line at this character")
    }
  }
}

test "a tab in a label is shown as a space" {
  expect outcome("{route}\nprint 1\t+\t2\nprint \"Top\tcourse\" 4") == "1 + 2 3.00\nTop course 4.00"
}
