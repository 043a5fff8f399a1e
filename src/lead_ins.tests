import ./wording { Wording }

// The sentence before the quotation's first match.
fn text_before(file: Str, quotation: Str) -> Text? {
  script = script_file.parse(file)
  before = try sentence_before(script, script.passages(Wording.of(quotation))[0].span)
  Text(script.text_of(before).trim())
}

test "the sentence before a passage is the one before its first" {
  file = "[1] It rained. We ran home. Nobody followed."
  expect text_before(file, each("we ran", "home. Nobody")) == "It rained."
  expect text_before(file, "followed") == "We ran home."
  expect text_before(file, each("rained", "rained. We")) is none
}

test "before a paragraph comes the last sentence of the nearest one that has a word" {
  empty = each(
    "",
    " ",
    " \t\u{a0}",
    " \u{ad}",
    "\u{200b} \u{200e}",
    " * * *",
    " “?”",
    " ʼ…ʼ",
    " \u{3164}",
  )
  expect text_before("[1] Oh. It rained. \n[2]{empty}\n[3]\n[4] We ran.", "ran") == "It rained."
  expect text_before("[2]{empty}\n[3]\n[4] We ran.", "ran") is none

  word = each("* 7 *", "٣", "他")
  expect text_before("[1] It rained.\n[2] {word}\n[3] We ran.", "ran") == word
}
