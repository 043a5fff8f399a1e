fn cues(file: [u8]) -> List<Cue> { entries(file).map(entry => entry.parse()) }

fn starting_lines(file: [u8]) -> List<Int> { entries(file).map(entry => entry.line) }

test "a cue has a paragraph number, a quotation and a correction" {
  expect cues("# Chapter 1\r\n\r\n12 | “down the lane” | not \"line\"\r\n3|a|b") == [
    Cue { line: 3, paragraph: 12, quotation: "“down the lane”", correction: "not \"line\"" },
    Cue { line: 4, paragraph: 3, quotation: "a", correction: "b" },
  ]
}

test "a cue may wrap onto indented lines" {
  expect cues("1 | back in\n  1984 | say\n\tnineteen")
    == [Cue { line: 1, paragraph: 1, quotation: "back in\n  1984", correction: "say\n\tnineteen" }]
}

test "a backslash makes a bar part of the text" {
  expect cues(`1 | a \| b | c\d \|`)
    == [Cue { line: 1, paragraph: 1, quotation: "a | b", correction: `c\d |` }]
}

test "a cue isn't swallowed by the line above, or mistaken for a comment" {
  expect starting_lines(each("1 | a | b\n", "1 | a\n", "oops\n", "# note\n") + "  2 | c | d").has(2)
  expect starting_lines("1 | a | b\n  2 | c") == [1, 2]
  expect starting_lines("1 | a | b\n\n  stray\nunindented\n#4 | a | b") == [1, 3, 4, 5]
}

test "a malformed cue isn't swallowed when the sheet is indented, or its numbers are lined up" {
  expect starting_lines("  9 | at dusk | not dust\n 10 Nobody slept, too fast") == [1, 2]
  expect starting_lines("  9 | at dusk\n  10 | Nobody slept") == [1, 2]
}

test "an indented cue is continued by its own margin and then more" {
  expect starting_lines("  1 | a | b\n  " + each(" c", "\tc")) == [1]
  expect starting_lines("\t1 | a | b\n    c") == [1, 2]
}

test "a comment doesn't hide a cue that follows a line separator" {
  expect starting_lines("# Chapter 1\u{2028}1 | at dusk | not dust") == [1]
}

test "a malformed cue is refused with the fault that it has" {
  expect cues(each("oops", "1 | a")) fails :too_few_fields
  expect cues("1 | a | b | c") fails :too_many_fields
  expect cues(each("", "x", "-1", "#1", "99999999999999999999") + "| a | b") fails :bad_number
  expect cues(each("1 | | b", "1 | “ ” | b")) fails :no_quotation
  expect cues("1 | a | \u{a0}") fails :no_correction
  expect cues(concat([each("1 | a | ", "1 | a | b\n  "), [0xff]])) fails :not_utf8
}

table Line | text: Str     | is_skipped: Bool {
  cue      | "1 | a | b"   | false
  half     | "1 | a"       | false
  words    | "a"           | false
  more     | "  a"         | false
  rest     | "  a | b"     | false
  indented | "  1 | a | b" | false
  blank    | " "           | true
  comment  | "# a | b | c" | true
}

test "the entries hold every line that isn't blank or a comment, under its own number" (
  sheet: List<Line>,
) {
  var wanted = List<(Int, Str)>(), held = List<(Int, Str)>()
  for index, line in sheet {
    if not line.is_skipped { wanted.push((index + 1, line.text)) }
  }

  found = entries(sheet.map(line => line.text).join(each("\n", "\r\n", "\r")))
  for entry in found {
    for offset, text in entry.lines { held.push((entry.line + offset, text)) }
  }

  expect held == wanted
}
