import ./source { Mistake }

fn kinds(text: Str) -> Text { split(text, 0).map(token => token.kind.name).join(" ") }

expect kinds("print \"a # b\" 2.5in # c") == "word label number word end"
expect kinds("12+50.25") == "station end"
expect kinds(each("12 + 50", "12+ 50", "12 +50", "1.5+20")) == "number symbol number end"
expect kinds("12+50+10 ft") == "station symbol number word end"
expect split("x ²", 3) fails Mistake { mark: Mark { line: 3, start: 2, end: 4 }, .. }
expect split("1 # é\u{2028}x", 3) fails Mistake { mark: Mark { line: 3, start: 6, end: 9 }, .. }
expect split("\"open", 0) fails Mistake { message: "this label has no closing quote", .. }

test "any line is split or refused" (text: Text) {
  tokens = split(text, 0) catch _ { return }
  for token in tokens { expect text[token.mark.start..token.mark.end] == token.text }
}
