// Each paragraph's number, followed by its sentences.
fn outline(file: Str) -> List<Text> {
  parse(file).paragraphs.map(paragraph => {
    "{paragraph.number}:" + paragraph.sentences.map(sentence => sentence.text).join("|")
  })
}

fn sentences_matching(file: Str, quotation: Str) -> List<Text> {
  script = parse(file)
  script.passages(Wording.of(quotation)).map(passage => Text(script.text_of(passage.span).trim()))
}

test "a paragraph runs from its number to a blank line or the next number" {
  expect outline("# Chapter 1\n[1] One.\nTwo.\n[2] Three.\n \n# Cut\n[5]\n\n[9]\nFour.\n")
    == ["1: One.|\nTwo.", "2: Three.", "5:", "9:\nFour."]
  expect outline("").is_empty()
}

test "a wrapped line that looks like something else is still text" {
  expect outline("[1] Press\n# and\n[sic] see\n [2] too")
    == ["1: Press\n# and\n[sic] see\n [2] too"]
}

test "a faulty script is refused, with the line" {
  expect parse("[1] One.\n\nTwo.") fails Error { line: 3, problem: :unnumbered }
  expect parse("[1a] One.") fails Error { line: 1, problem: :unnumbered }
  expect parse("[2] One.\n[2] Two.") fails Error { line: 2, problem: :out_of_order(2, 2) }
  expect parse("[2] One.\n[1] Two.") fails Error { line: 2, problem: :out_of_order(1, 2) }
  expect parse(concat(["[1] One.\n", [0xff]])) fails Error { line: 2, problem: :not_utf8 }
}

test "a passage has each sentence that the quotation touches, and no other" {
  file = "[1] “It rained.” We ran home. Nobody followed.\n[2] It rained again."
  expect sentences_matching(file, "it rained") == ["“It rained.”", "It rained again."]
  expect sentences_matching(file, each("We", "home.”", "“we ran home.")) == ["We ran home."]
  expect sentences_matching(file, "home. Nobody") == ["We ran home. Nobody followed."]
  expect sentences_matching(file, "followed. It").is_empty()
}
