fn count(text: Str, quotation: Str) -> Int { Wording.of(text).find_all(Wording.of(quotation)).size }

// Each of the two is found in the other.
fn are_alike(a: Str, b: Str) -> Bool { count(a, b) == 1 and count(b, a) == 1 }

test "line wrapping doesn't hide a match" {
  expect are_alike("down the lane", each("down\nthe lane", "down \r\n\t the\u{a0}lane"))
  expect are_alike("well-known", each("well-\nknown", "well-\n  known", "well\u{2011}known"))
  expect are_alike("extraordinary", each("extra-\nordinary", "extra\u{ad}\nordinary"))
  expect are_alike("wait—no", each("wait—\nno", "wait\n—no", "wait --\nno"))
  expect are_alike("and/or", "and/\nor")
  expect are_alike("他走进了房间", "他走进\n了房间")
  expect are_alike("コーヒー", "コー\nヒー")
}

test "quotation marks don't hide a match" {
  expect are_alike(
    "\"Don't,\" she said",
    each("“Don’t,” she said", "‘Donʼt’, she said", "« Don´t, » she said", "Don`t, she said"),
  )
  expect are_alike("他说「你好」", "他说“你好”")
}

test "nor do capitals, ligatures, invisible characters or the way an accent was typed" {
  expect are_alike("The Café", "the cafe\u{301}")
  expect are_alike("ﬁne… Straße", "fine . . . STRASSE")
  expect are_alike("harbour", "har\u{ad}bo\u{200b}ur")
}

test "only whole words match" {
  expect count("They scatter the cats.", "cat") == 0
  expect count("s\u{ad}cat\u{ad}ter", "cat") == 0
  expect count("a part", "apart") == 0
  expect count("nowhere", "now here") == 0
  expect count("we’ll go", "well go") == 0
  expect count("Niamh’s well-known boat", each("Niamh", "known boat", "well known")) == 1
}

test "accents and other punctuation have to match" {
  expect count("résumé", "resume") == 0
  expect count("Let's eat, Grandma", "eat Grandma") == 0
}

test "matches that overlap are all found" { expect count("no no no", "no no") == 2 }

test "a quotation with no words matches nothing" { expect count("“a” — b", each("", "“ ” —")) == 0 }

table Filler | text: Str {
  space      | " "
  wrap       | "\n"
  indent     | " \r\n\t"
  straight   | " \""
  curly      | "” ‘"
  guillemet  | "\u{202f}»\n"
}

test "any run of words is found, whatever spaces and quotation marks are between them" (
  before: Text,
  words: List<(Text, Filler, Filler)>,
  after: Text,
) {
  var text = "{before}. start ", quotation = "start "
  for (word, in_text, in_quotation) in words {
    text.add("a{word}z{in_text.text}")
    quotation.add("a{word}z{in_quotation.text}")
  }

  expect count("{text}end. {after}", "{quotation}end") >= 1
}
