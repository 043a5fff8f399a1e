import ./display

fn count(text: Str, quotation: Str) -> Int { Wording.of(text).find_all(Wording.of(quotation)).size }

// Each of the two is found in the other.
fn are_alike(a: Str, b: Str) -> Bool { count(a, b) == 1 and count(b, a) == 1 }

test "line wrapping doesn't hide a match" {
  expect are_alike("down the lane", each("down\nthe lane", "down \r\n\t the\u{a0}lane"))
  expect are_alike("well-known", each("well-\nknown", "well-\n  known", "well\u{2011}known"))
  expect are_alike("extraordinary", each("extra-\nordinary", "extra\u{ad}\nordinary"))
  expect are_alike("wait—no", each("wait—\nno", "wait\n—no", "wait --\nno"))
  expect are_alike("and/or", "and/\nor")
  expect are_alike("他走进了房间", "他走进\n了房间")
  expect are_alike("コーヒー", "コー\nヒー")
}

test "wrapping among wide digits, wide letters or narrow kana doesn't hide a match" {
  expect are_alike("２０２４年", "２０\n２４年")
  expect are_alike("ＮＨＫの", "Ｎ\nＨＫの")
  expect are_alike("ﾃﾞｰﾀ", "ﾃﾞ\nｰﾀ")
}

test "quotation marks don't hide a match" {
  expect are_alike(
    "\"Don't,\" she said",
    each("“Don’t,” she said", "‘Donʼt’, she said", "« Don´t, » she said", "Don`t, she said"),
  )
  expect are_alike("他说「你好」", "他说“你好”")
}

test "a quotation mark next to a hyphen, or inside a word, doesn't hide a match" {
  expect are_alike(
    each("antiwar", "anti-war", "anti war"),
    each("anti-“war”", "“anti”-war", "anti-\n'war'", "‘anti’-\n‘war’", "anti“war”", "«anti»war"),
  )
}

test "a line that breaks at an unseen place inside a word doesn't hide a match" {
  expect are_alike(
    "antiwar",
    "anti" + each("\u{200b}\n", "\u{ad}-\n", "\u{ad}\u{ad}\n", "\u{ad}\n“", "”\u{ad}\n") + "war",
  )
}

test "capitals, ligatures, invisible characters and the way an accent was typed hide no match" {
  expect are_alike("The Café", "the cafe\u{301}")
  expect are_alike("ﬁne… Straße", "fine . . . STRASSE")
  expect are_alike("harbour", "har\u{ad}bo\u{200b}ur")
}

test "only whole words match" {
  expect count("They scatter the cats.", "cat") == 0
  expect count("s\u{ad}cat\u{ad}ter", "cat") == 0
  expect count("a part", "apart") == 0
  expect count("nowhere", "now here") == 0
  expect count("we’ll go", "well go") == 0
  expect count(each("now--here", "now—here", "now” “here", "now -here"), "nowhere") == 0
  expect count("Niamh’s well-known boat", each("Niamh", "known boat", "well known")) == 1
}

test "accents and commas count in an exact match" {
  expect count("résumé", "resume") == 0
  expect count("Let's eat, Grandma", "eat Grandma") == 0
}

test "matches that overlap are all found" { expect count("no no no", "no no") == 2 }

test "a quotation with no words matches nothing" { expect count("“a” — b", each("", "“ ” —")) == 0 }

table Filler | text: Str {
  space      | " "
  wrap       | "\n"
  indent     | " \r\n\t"
  straight   | " \""
  curly      | "” ‘"
  guillemet  | "\u{202f}»\n"
}

test "any run of words is found, whatever spaces and quotation marks are between them" (
  before: Text,
  words: List<(Text, Filler, Filler)>,
  after: Text,
) {
  var text = "{before}. start ", quotation = "start "
  for (word, in_text, in_quotation) in words {
    text.add("a{word}z{in_text.text}")
    quotation.add("a{word}z{in_quotation.text}")
  }

  expect count("{text}end. {after}", "{quotation}end") >= 1
}

table Mark  | text: Str {
  straight  | "\""
  opening   | "“"
  closing   | "”"
  guillemet | "»"
  single    | "'"
  curly     | "’"
}

table Token   | text: Str {
  word        | "tide"
  accented    | "Cafe\u{301}"
  number      | "7"
  comma       | ","
  stop        | "."
  ellipsis    | "…"
  bracket     | "["
  hyphen      | "-"
  dash        | "—"
  space       | " "
  contraction | "n't"
  chinese     | "他"
}

fn Token.is_word(self) -> Bool { self is :word | :accented | :number | :contraction }

// What one writer puts before a token: quotation marks on either side of a line break.
data Dressing { closing: List<Mark>, is_wrapped: Bool, opening: List<Mark> }

fn written(marks: [Mark], can_be_single: Bool) -> Text {
  marks
    .filter(mark => can_be_single or mark is not :single | :curly)
    .map(mark => mark.text)
    .join("")
}

// A word is only broken with a hyphen, and a single mark in an unbroken one would be an apostrophe.
fn Dressing.text(self, is_in_word: Bool) -> Text {
  can_be_single = @is_wrapped or not is_in_word
  line_break = if not @is_wrapped { "" } else if is_in_word { "-\n" } else { "\n  " }
  written(@closing, can_be_single) + line_break + written(@opening, can_be_single)
}

test "any run of words and punctuation is found, however each side is wrapped and quoted" (
  tokens: List<(Token, Dressing, Dressing)>,
) {
  var text = "start", quotation = "start", previous = Token.word
  for (token, in_text, in_quotation) in tokens {
    is_in_word = previous.is_word() and token.is_word()
    text.add(in_text.text(is_in_word) + token.text)
    quotation.add(in_quotation.text(is_in_word) + token.text)
    previous = token
  }

  expect count("Before “{text}” after", quotation) == 1
}

// The proof in wrapping.stet starts after folding.
test "folding leaves each space, quotation mark, hyphen and dash as one of its kind" {
  for code in 0..0x20000 {
    c = Char.of(u32(code)) else continue
    kind = characters.kind(c)
    if kind is :letter | :accent | :symbol | :invisible { continue }

    expect folded("E{c}E").char_list() is ['e', between, 'e'] and characters.kind(between) == kind
  }
}

test "a line break that the report closes up doesn't hide a match" {
  for code in 0..0x20000 {
    c = Char.of(u32(code)) else continue
    is_written = unicode.is_letter(c) or unicode.is_digit(c)
    if is_written
        and not unicode.is_default_ignorable(c)
        and display.one_line("{c}\n{c}") == "{c}{c}" {
      expect are_alike("{c}\n{c}", "{c}{c}")
    }
  }
}

test "pieces are found as whole words, in order and without overlap" {
  text = Wording.of("ab a b c a b")
  expect text.find_pieces(["a", "b", "a b"].map(Wording.of), 0, 7) == 2
  expect text.find_pieces(["a", "b"].map(Wording.of), 3, 7) == 5
  expect text.find_pieces(["a", "a b"].map(Wording.of), 0, 6) is none
  expect text.find_pieces(["b c", "c a"].map(Wording.of), 0, 7) is none
  expect text.find_pieces(["c", "ab"].map(Wording.of), 0, 7) is none
}
