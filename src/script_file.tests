// Each paragraph's number, followed by its sentences.
fn outline(file: Str) -> List<Text> {
  parse(file).paragraphs.map(paragraph => {
    "{paragraph.number}:" + paragraph.sentences.map(sentence => sentence.text).join("|")
  })
}

test "a paragraph runs from its number to a blank line" {
  expect outline("# Chapter 1\n[1] One.\nTwo.\n\n[2] Three.\n \n# Cut\n[5]\n\n[9]\nFour.\n")
    == ["1: One.|\nTwo.", "2: Three.", "5:", "9:\nFour."]
  expect outline("").is_empty()
}

test "a wrapped line that looks like something else is still text" {
  expect outline("[1] Press\n# and\n[sic] see\n [2] too")
    == ["1: Press\n# and\n[sic] see\n [2] too"]
}

test "if every line is numbered, blank or a comment, each numbered one is a paragraph" {
  expect outline("# One\n# Two\n[1] roses\n[2] violets\n\n# Three\n[7]\n")
    == ["1: roses", "2: violets", "7:"]
  expect outline("[1] See note\n[7] for more.") == ["1: See note", "7: for more."]
  expect parse("[3] Go\n[1] Now\n\n[5] Stop") fails Error { line: 2, problem: :out_of_order(1, 3) }
}

test "a wrapped number that no paragraph could have there is text" {
  number = each(0, 3, 5, 1984)
  expect outline("[3] Go\n[{number}] Now\n\n[5] Stop\nit")
    == ["3: Go\n[{number}] Now", "5: Stop\nit"]
}

test "a number that could be a paragraph's or part of the text is refused, not guessed at" {
  expect parse("[1] One.\n[2] Two.\n" + each("Three.", "# Three", " [3]")) fails Error {
    line: 2,
    problem: :doubtful_number(2),
  }

  expect parse("[1] roses\n[2] violets\ntoo") fails Error { line: 2, problem: :doubtful_number(2) }
  expect parse(
    "[1] One.\n\n[3] Part\ntwo\n[7]"
      + each("", " Rain.", " for more.", ", too", "\n“oh”", " Go.\n\n[8] No.")
  ) fails Error { line: 5, problem: :doubtful_number(7) }
}

test "a byte order mark or a page break doesn't hide a paragraph's number" {
  unseen = each("\u{feff}", "\u{c}")
  expect parse("[1] One.\n{unseen}[2] Two.\nThree.") fails Error {
    line: 2,
    problem: :doubtful_number(2),
  }

  expect outline("[1] One.{each("\n", "\n\n")}{unseen}[2] Two.") == ["1: One.", "2: Two."]
}

test "a faulty script is refused, with the line" {
  expect parse("[1] One.\n\nTwo.") fails Error { line: 3, problem: :unnumbered }
  expect parse("# Title\u{2029}[1] One.") fails Error { line: 1, problem: :unnumbered }
  expect parse("[1a] One.") fails Error { line: 1, problem: :unnumbered }
  expect parse("[2] One.\n\n[2] Two.") fails Error { line: 3, problem: :out_of_order(2, 2) }
  expect parse("[2] One.\n\n[1] Two.") fails Error { line: 3, problem: :out_of_order(1, 2) }
  expect parse(concat(["[1] One.\n", [0xff]])) fails Error { line: 2, problem: :not_utf8 }
}

// Each number is a step from the one before, so that they mostly rise.
type Step = Int where -1 <= it <= 4
type Line = numbered(Step, Opening) | indented_number | plain | comment | blank
type Lines = List<Line> where it.size <= 7

table Opening | text: Str {
  capital     | " We ran."
  lowercase   | " and we ran."
  ellipsis    | " ...or so."
  comma       | ", too"
  nothing     | ""
}

// What README.md says is read from these lines: each paragraph's number and text, or the fault.
fn modeled(rows: [(Line, Int, Text)]) -> List<(Int, Text)> {
  var runs = List<List<(Int, Line, Int, Text)>>(), is_after_blank = true
  for index, (line, number, text) in rows {
    if line is :blank {
      is_after_blank = true
    } else if line is not :comment or not is_after_blank {
      if is_after_blank { runs.push([]) }
      runs[runs.size - 1].push((index + 1, line, number, text))
      is_after_blank = false
    }
  }

  all = runs.flat_map(run => run)
  if all.all(row => row.1 is :numbered(_, _)) { runs = all.map(row => [row].list()) }

  for index, run in runs {
    (line, kind, number, _) = run[0]
    if kind is not :numbered(_, _) { fail Error { line, problem: :unnumbered } }
    if index > 0 and number <= runs[index - 1][0].2 {
      fail Error { line, problem: :out_of_order(number, runs[index - 1][0].2) }
    }
  }

  for index, run in runs {
    for (line, kind, number, _) in run[1..] {
      could_begin = runs[..index + 1].all(above => above[0].2 < number)
        and runs[index + 1..].all(below => number < below[0].2)
      if kind is :numbered(_, _) and could_begin {
        fail Error { line, problem: :doubtful_number(number) }
      }
    }
  }

  runs.map(run => (run[0].2, Text(run.map(row => row.3).join("\n").trim_prefix("[{run[0].2}]"))))
}

test "any mix of lines is divided into paragraphs, or refused, as the model says" (drawn: Lines) {
  var rows: List<(Line, Int, Text)> = [(:numbered(0, :capital), 10, "[10] It rained.")], number = 10
  for line in drawn {
    if line is :numbered(step, _) { number += step }
    text = match line {
      :numbered(_, opening) => "[{number}]{opening.text}"
      :indented_number => " [{number + 1}] Below."
      :plain => "All night."
      :comment => "# Chapter"
      :blank => " "
    }

    rows.push((line, number, text))
  }

  file = rows.map(row => row.2).join("\n")
  expected = modeled(rows) catch fault {
    expect parse(file) fails found and found == fault
    return
  }

  expect expected == parse(file).paragraphs.map(paragraph => {
    (paragraph.number, paragraph.sentences.map(sentence => sentence.text).join(""))
  })
}
