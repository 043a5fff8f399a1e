import ./script_file

fn sentences_matching(file: Str, quotation: Str) -> List<Text> {
  script = script_file.parse(file)
  script.passages(Wording.of(quotation)).map(passage => Text(script.text_of(passage.span).trim()))
}

test "a passage has each sentence that the quotation touches, and no other" {
  file = "[1] “It rained.” We ran home. Nobody followed.\n\n[2] It rained again."
  expect sentences_matching(file, "it rained") == ["“It rained.”", "It rained again."]
  expect sentences_matching(file, each("We", "home.”", "“we ran home.")) == ["We ran home."]
  expect sentences_matching(file, "home. Nobody") == ["We ran home. Nobody followed."]
  expect sentences_matching(file, "followed. It").is_empty()
}

test "wrapping before a number in brackets doesn't hide a match" {
  file = "[1] See\nnote" + each(" [7] ", "\n[7] ", "\n[7]\n", " [7]\n") + "for more.\n\n[2] End."
  expect script_file.parse(file).paragraphs.size == 2
  expect sentences_matching(file, "note [7] for").size == 1
}

// The sentence before the quotation's first match.
fn text_before(file: Str, quotation: Str) -> Text? {
  script = script_file.parse(file)
  before = try script.sentence_before(script.passages(Wording.of(quotation))[0].span)
  Text(script.text_of(before).trim())
}

test "the sentence before a passage is the one before its first" {
  file = "[1] It rained. We ran home. Nobody followed."
  expect text_before(file, each("we ran", "home. Nobody")) == "It rained."
  expect text_before(file, "followed") == "We ran home."
  expect text_before(file, each("rained", "rained. We")) is none
}

test "before a paragraph comes the last sentence of the nearest one that has a word" {
  empty = each(
    "",
    " ",
    " \t\u{a0}",
    " \u{ad}",
    "\u{200b} \u{200e}",
    " * * *",
    " “?”",
    " ʼ…ʼ",
    " \u{3164}",
  )
  expect text_before("[1] Oh. It rained. \n[2]{empty}\n[3]\n[4] We ran.", "ran") == "It rained."
  expect text_before("[2]{empty}\n[3]\n[4] We ran.", "ran") is none

  word = each("* 7 *", "٣", "他")
  expect text_before("[1] It rained.\n[2] {word}\n[3] We ran.", "ran") == word
}

table Fragment | text: Str {
  word         | "ran"
  digit        | "7"
  opening      | " The"
  stop         | "."
  wide_stop    | "。"
  question     | "?"
  mark         | "”"
  apostrophe   | "’"
  hyphen       | "-"
  wrap         | "\n"
  accent       | "\u{301}"
  chinese      | "他"
}

// The proof in wrapping.stet is about a text that's read in one piece.
test "reading a paragraph by sentences doesn't change its wording" (fragments: List<Fragment>) {
  text = fragments.map(fragment => fragment.text).join("")
  paragraph = Paragraph(1, text)
  expect paragraph.wording == Wording.of(text)

  var read_so_far = ""
  for sentence in paragraph.sentences {
    read_so_far.add(sentence.text)
    expect sentence.end == Wording.of(read_so_far).bytes.size
  }
}
