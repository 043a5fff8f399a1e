// Each paragraph's number, followed by its sentences.
fn outline(file: Str) -> List<Text> {
  parse(file).paragraphs.map(paragraph => {
    "{paragraph.number}:" + paragraph.sentences.map(sentence => sentence.text).join("|")
  })
}

fn sentences_matching(file: Str, quotation: Str) -> List<Text> {
  script = parse(file)
  script.passages(Wording.of(quotation)).map(passage => Text(script.text_of(passage.span).trim()))
}

test "a paragraph runs from its number to a blank line" {
  expect outline("# Chapter 1\n[1] One.\nTwo.\n\n[2] Three.\n \n# Cut\n[5]\n\n[9]\nFour.\n")
    == ["1: One.|\nTwo.", "2: Three.", "5:", "9:\nFour."]
  expect outline("").is_empty()
}

test "a wrapped line that looks like something else is still text" {
  expect outline("[1] Press\n# and\n[sic] see\n [2] too")
    == ["1: Press\n# and\n[sic] see\n [2] too"]
}

test "wrapping before a number in brackets doesn't hide a match" {
  file = "[1] See note" + each(" [7] ", "\n[7] ", "\n[7]\n", " [7]\n") + "for more."
  expect parse(file).paragraphs.size == 1
  expect sentences_matching(file, "note [7] for").size == 1
}

test "a wrapped number that no paragraph could have there is text" {
  number = each(0, 3, 5, 1984)
  expect outline("[3] Go\n[{number}] Now\n\n[5] Stop") == ["3: Go\n[{number}] Now", "5: Stop"]
}

test "a number that could be a paragraph's or part of the text is refused, not guessed at" {
  expect parse("[1] One.\n[2] Two.") fails Error { line: 2, problem: :doubtful_number(2) }
  expect parse("[1] roses\n[2] violets") fails Error { line: 2, problem: :doubtful_number(2) }
  expect parse(
    "[1] One.\n\n[3] Part\ntwo\n[7]" + each("", " Rain.", "\n“oh”", " Go.\n\n[8] No.")
  ) fails Error { line: 5, problem: :doubtful_number(7) }
}

test "a byte order mark or a page break doesn't hide a paragraph's number" {
  unseen = each("\u{feff}", "\u{c}")
  expect parse("[1] One.\n{unseen}[2] Two.") fails Error { line: 2, problem: :doubtful_number(2) }
  expect outline("[1] One.\n\n{unseen}[2] Two.") == ["1: One.", "2: Two."]
}

test "a faulty script is refused, with the line" {
  expect parse("[1] One.\n\nTwo.") fails Error { line: 3, problem: :unnumbered }
  expect parse("# Title\u{2029}[1] One.") fails Error { line: 1, problem: :unnumbered }
  expect parse("[1a] One.") fails Error { line: 1, problem: :unnumbered }
  expect parse("[2] One.\n\n[2] Two.") fails Error { line: 3, problem: :out_of_order(2, 2) }
  expect parse("[2] One.\n\n[1] Two.") fails Error { line: 3, problem: :out_of_order(1, 2) }
  expect parse(concat(["[1] One.\n", [0xff]])) fails Error { line: 2, problem: :not_utf8 }
}

test "a passage has each sentence that the quotation touches, and no other" {
  file = "[1] “It rained.” We ran home. Nobody followed.\n\n[2] It rained again."
  expect sentences_matching(file, "it rained") == ["“It rained.”", "It rained again."]
  expect sentences_matching(file, each("We", "home.”", "“we ran home.")) == ["We ran home."]
  expect sentences_matching(file, "home. Nobody") == ["We ran home. Nobody followed."]
  expect sentences_matching(file, "followed. It").is_empty()
}

table Fragment | text: Str {
  word         | "ran"
  digit        | "7"
  opening      | " The"
  stop         | "."
  wide_stop    | "。"
  question     | "?"
  mark         | "”"
  apostrophe   | "’"
  hyphen       | "-"
  wrap         | "\n"
  accent       | "\u{301}"
  chinese      | "他"
}

// The proof in wrapping.stet is about a text that's read in one piece.
test "reading a paragraph by sentences doesn't change its wording" (fragments: List<Fragment>) {
  text = fragments.map(fragment => fragment.text).join("")
  paragraph = Paragraph(1, text)
  expect paragraph.wording == Wording.of(text)

  var read_so_far = ""
  for sentence in paragraph.sentences {
    read_so_far.add(sentence.text)
    expect sentence.end == Wording.of(read_so_far).bytes.size
  }
}
