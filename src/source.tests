table Ending | text: Str {
  lf         | "\n"
  cr_lf      | "\r\n"
  cr         | "\r"
}

type Written { has_word: Bool, has_comment: Bool, ending: Ending }

// A line's word is its own number. Each line starts with a space, so two endings never touch.
fn file_of(lines: [Written]) -> Text {
  var file = ""
  for index, line in lines {
    file.add(" ")
    if line.has_word { file.add("{index + 1}") }
    if line.has_comment { file.add("# a note") }
    file.add(line.ending.text)
  }

  file
}

test "every line is read, with its own number, however the lines end" (lines: List<Written>) {
  var expected = List<(Int, Text)>(), found = List<(Int, Text)>()
  for index, line in lines {
    if line.has_word { expected.push((index + 1, "{index + 1}")) }
  }

  each_line(text_of(file_of(lines)), line => found.push((line.number, line.words.join(" "))))
  expect found == expected
}

test "a byte that isn't UTF-8 gets its line, however the lines end" (above: List<Written>) {
  expect text_of(concat([file_of(above), [0xe9], "\n"])) fails Mistake {
    line: above.size + 1,
    message: "this line isn't UTF-8",
  }
}
