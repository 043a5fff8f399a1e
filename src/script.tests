import ./script_file

fn sentences_matching(file: Str, quotation: Str) -> List<Text> {
  script = script_file.parse(file)
  script.passages(Wording.of(quotation)).map(passage => Text(script.text_of(passage.span).trim()))
}

test "a passage has each sentence that the quotation touches, and no other" {
  file = "[1] “It rained.” We ran home. Nobody followed.\n\n[2] It rained again."
  expect sentences_matching(file, "it rained") == ["“It rained.”", "It rained again."]
  expect sentences_matching(file, each("We", "home.”", "“we ran home.")) == ["We ran home."]
  expect sentences_matching(file, "home. Nobody") == ["We ran home. Nobody followed."]
  expect sentences_matching(file, "followed. It").is_empty()
}

test "wrapping before a number in brackets doesn't hide a match" {
  file = "[1] See\nnote" + each(" [7] ", "\n[7] ", "\n[7]\n", " [7]\n") + "for more.\n\n[2] End."
  expect script_file.parse(file).paragraphs.size == 2
  expect sentences_matching(file, "note [7] for").size == 1
}

table Fragment | text: Str {
  word         | "ran"
  digit        | "7"
  opening      | " The"
  stop         | "."
  wide_stop    | "。"
  question     | "?"
  mark         | "”"
  apostrophe   | "’"
  hyphen       | "-"
  wrap         | "\n"
  accent       | "\u{301}"
  chinese      | "他"
}

// The proof in wrapping.stet is about a text that's read all at once.
test "reading a paragraph by sentences doesn't change its wording" (fragments: List<Fragment>) {
  text = fragments.map(fragment => fragment.text).join("")
  paragraph = Paragraph(1, text)
  expect paragraph.wording == Wording.of(text)

  var read_so_far = ""
  for sentence in paragraph.sentences {
    read_so_far.add(sentence.text)
    expect sentence.end == Wording.of(read_so_far).bytes.size
  }
}
