// The example has a bar at each boundary. It's tried on one line, and wrapped at every space.
fn splits_at_bars(example: Str) -> Bool {
  [example.replace("\n", " "), example.replace(" ", "\n")].all(marked => {
    split(marked.replace("|", "")).join("|") == marked
  })
}

test "a stop, a question mark or an exclamation mark ends a sentence" {
  expect splits_at_bars(
    each(
      "It rained.| Did it?| Yes!| No stop here",
      "He didn't.| Anna did (twice).| Ben, too.",
      "_Never._| Anna meant it.",
    )
  )
}

test "abbreviations, initials and numbers don't" {
  expect splits_at_bars(
    each(
      "Mr. Hale met Dr. Okafor in St. Ives.| Both left.",
      "J. A. Smith joined the U.S. Navy at 9 a.m. on Monday.",
      "It cost 3.50 at No. 5, says example.Com.",
      "John F. \"Jack\" Kennedy spoke.",
      "They lived on Baker St.| The house is gone.",
    )
  )
}

test "speech stays with the words that say who spoke" {
  expect splits_at_bars(
    each(
      "\"Stop!\" she said.| \"Why?\" I asked.",
      "“Stop!” Anna cried.| “Go home.”| Ben went.",
      "“So did I.”| Anna nodded.",
      "‘Who?’| ‘Nobody!’| She shut the door.",
      "« Halte ! » cria-t-il.| « Non. »| Anne partit.",
      "„Halt!“, rief er.| »Nein.«| Anna ging.",
    )
  )
}

test "an ellipsis ends a sentence only before a word that clearly starts one" {
  expect splits_at_bars(
    each("Well... I suppose… Anna knows . . . Ben too.", "He trailed off…| She waited.")
  )
}

test "a word that's broken, or has its accents typed apart, doesn't end a sentence early" {
  sentence = each(
    "They sailed to St. He-\nlena in May.",
    "They sailed to St. He\u{ad}lena in May.",
    "“Stop!” Her-\nbert cried.",
    "Ask Mes-\nsrs. Hale and Dunn.",
    "“Stop!” He\u{301}le\u{300}ne cried.",
    "We read E\u{301}. Zola twice.",
  )

  expect split(sentence) == [sentence]
}

test "Chinese and Japanese need no space" {
  expect splits_at_bars(each("下雨了。|“走吧。”|他走了。", "「行こう！」と言った。|雨だ。"))
}

test "no text is lost or repeated" (pieces: List<Text>) {
  paragraph = pieces.join(each(". ", "!” A", "。"))
  expect split(paragraph).join("") == paragraph
}
