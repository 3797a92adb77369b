expect split_lines("\u{feff}a\r\nb\rc\nd") == ["a", "b", "c", "d"]

test "a mistake underlines its part of the line, and can't control the terminal" {
  lines: List<Text> = ["first", "\té\u{1b} wrong"]
  mistake = Mistake {
    mark: Mark { line: 1, start: 5, end: 10 },
    message: "no",
    notes: [Note { mark: Mark { line: 0, start: 5, end: 5 }, message: "see here" }],
  }

  expect mistake.show("job", lines) == """
    job:2:5: error: no
        2 |  é\u{fffd} wrong
          |     ^^^^^
    job:1:6: note: see here
        1 | first
          |      ^
    """
}
