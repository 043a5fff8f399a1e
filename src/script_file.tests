// Each paragraph's number, followed by its sentences.
fn outline(file: Str) -> List<Text> {
  parse(file).paragraphs.map(paragraph => {
    "{paragraph.number}:" + paragraph.sentences.map(sentence => sentence.text).join("|")
  })
}

test "a paragraph runs from its number to a blank line" {
  expect outline("# Chapter 1\n[1] One.\nTwo.\n\n[2] Three.\n \n# Cut\n[5]\n\n[9]\nFour.\n")
    == ["1: One.|\nTwo.", "2: Three.", "5:", "9:\nFour."]
  expect outline("").is_empty()
}

test "a wrapped line that looks like something else is still text" {
  expect outline("[1] Press\n# and\n[sic] see\n [2] too")
    == ["1: Press\n# and\n[sic] see\n [2] too"]
}

test "if every line is numbered, blank or a comment, each numbered one is a paragraph" {
  expect outline("# One\n# Two\n[1] roses\n[2] violets\n\n# Three\n[7]\n")
    == ["1: roses", "2: violets", "7:"]
  expect outline("[1] See note\n[7] for more.") == ["1: See note", "7: for more."]
  expect parse("[3] Go\n[1] Now\n\n[5] Stop") fails Error { line: 2, problem: :out_of_order(1, 3) }
}

test "a wrapped number that no paragraph could have there is text" {
  number = each(0, 3, 5, 1984)
  expect outline("[3] Go\n[{number}] Now\n\n[5] Stop\nit")
    == ["3: Go\n[{number}] Now", "5: Stop\nit"]
}

test "a number that could be a paragraph's or part of the text is refused, not guessed at" {
  expect parse("[1] One.\n[2] Two.\n" + each("Three.", "# Three", " [3]")) fails Error {
    line: 2,
    problem: :doubtful_number(2),
  }

  expect parse("[1] roses\n[2] violets\ntoo") fails Error { line: 2, problem: :doubtful_number(2) }
  expect parse(
    "[1] One.\n\n[3] Part\ntwo\n[7]"
      + each("", " Rain.", " for more.", ", too", "\n“oh”", " Go.\n\n[8] No.")
  ) fails Error { line: 5, problem: :doubtful_number(7) }
}

test "a byte order mark or a page break doesn't hide a paragraph's number" {
  unseen = each("\u{feff}", "\u{c}")
  expect parse("[1] One.\n{unseen}[2] Two.\nThree.") fails Error {
    line: 2,
    problem: :doubtful_number(2),
  }

  expect outline("[1] One.{each("\n", "\n\n")}{unseen}[2] Two.") == ["1: One.", "2: Two."]
}

test "a faulty script is refused, with the line" {
  expect parse("[1] One.\n\nTwo.") fails Error { line: 3, problem: :unnumbered }
  expect parse("# Title\u{2029}[1] One.") fails Error { line: 1, problem: :unnumbered }
  expect parse("[1a] One.") fails Error { line: 1, problem: :unnumbered }
  expect parse("[2] One.\n\n[2] Two.") fails Error { line: 3, problem: :out_of_order(2, 2) }
  expect parse("[2] One.\n\n[1] Two.") fails Error { line: 3, problem: :out_of_order(1, 2) }
  expect parse(concat(["[1] One.\n", [0xff]])) fails Error { line: 2, problem: :not_utf8 }
}

// Each number is a step from the one before, so that they mostly rise.
type Step = Int where -1 <= it <= 4
type Line = numbered(Step, Opening) | indented_number | plain | comment | blank
type Lines = List<Line> where it.size <= 7

table Opening | text: Str {
  capital     | " We ran."
  lowercase   | " and we ran."
  ellipsis    | " ...or so."
  comma       | ", too"
  nothing     | ""
}

// A drawn line as it's written. `number` is the one that it starts with, if it isn't indented.
data Row { line: Int, kind: Line, number: Int?, text: Text }

// The first row is always paragraph 10's.
fn written_rows(drawn: Lines) -> List<Row> {
  var number = 10
  var rows: List<Row> = [
    Row { line: 1, kind: :numbered(0, :capital), number, text: "[10] It rained." },
  ]
  for kind in drawn {
    if kind is :numbered(step, _) { number += step }
    text = match kind {
      :numbered(_, opening) => "[{number}]{opening.text}"
      :indented_number => " [{number + 1}] Below."
      :plain => "All night."
      :comment => "# Chapter"
      :blank => " "
    }

    own_number: Int? = if kind is :numbered(_, _) { number } else { none }
    rows.push(Row { line: rows.size + 1, kind, number: own_number, text })
  }

  rows
}

// Groups the rows of each paragraph, and leaves out blank lines and comments.
fn grouped(rows: [Row]) -> List<List<Row>> {
  var groups = List<List<Row>>(), is_after_blank = true
  for row in rows {
    if row.kind is :blank {
      is_after_blank = true
    } else if row.kind is not :comment or not is_after_blank {
      if is_after_blank { groups.push([]) }
      groups[groups.size - 1].push(row)
      is_after_blank = false
    }
  }

  kept = groups.flat_map(group => group)
  if kept.all(row => row.number is not none) { kept.map(row => [row].list()) } else { groups }
}

data ParagraphText { number: Int, text: Text }

// The paragraphs that README.md says are read from these rows, or the fault.
fn modeled_paragraphs(rows: [Row]) -> List<ParagraphText> {
  groups = grouped(rows)
  var paragraphs = List<ParagraphText>()
  for group in groups {
    first = group[0]
    number = first.number else fail Error { line: first.line, problem: :unnumbered }
    if paragraphs.last() is some(previous) and number <= previous.number {
      fail Error { line: first.line, problem: :out_of_order(number, previous.number) }
    }

    text = group.map(row => row.text).join("\n")
    paragraphs.push(ParagraphText { number, text: text.trim_prefix("[{number}]") })
  }

  for index, group in groups {
    for row in group[1..] {
      number = row.number else continue
      could_begin = paragraphs[..index + 1].all(above => above.number < number)
        and paragraphs[index + 1..].all(below => number < below.number)
      if could_begin {
        fail Error { line: row.line, problem: :doubtful_number(number) }
      }
    }
  }

  paragraphs
}

test "any mix of lines is divided into paragraphs, or refused, as the model says" (drawn: Lines) {
  rows = written_rows(drawn)
  file = rows.map(row => row.text).join("\n")
  expected = modeled_paragraphs(rows) catch fault {
    expect parse(file) fails found and found == fault
    return
  }

  expect expected == parse(file).paragraphs.map(paragraph => {
    ParagraphText { number: paragraph.number, text: paragraph.text() }
  })
}
