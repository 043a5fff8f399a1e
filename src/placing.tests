import ./script_file

const story = """
  [1] The tide turned. A gull cried, and a gull answered.

  [2] The tide
  turned again. “Row,” said Ann. “Row,” said Ben.

  [4] The lamp went out.
  """

// Says how the cue was placed, with each passage as (paragraph index, first sentence index).
fn described(placement: Placement) -> Text {
  (name, passages) = match placement {
    :in_place(passage) => ("in place", [passage].list())
    :moved(passage) => ("moved", [passage].list())
    :refused(:repeated(candidates)) => ("repeated", candidates)
    :refused(:ambiguous(candidates)) => ("ambiguous", candidates)
    :refused(:partial(candidate)) => ("partial", [candidate].list())
    :refused(:not_found) => ("not found", List<Passage>())
  }

  "{name} {passages.map(passage => (passage.span.paragraph, passage.span.first))}"
}

fn placed(number: Int, quotation: Str) -> Text {
  described(place(script_file.parse(story), number, Wording.of(quotation)))
}

test "a cue stays in its paragraph, even if others match too" {
  expect placed(2, "the tide turned") == "in place [(1, 0)]"
}

test "a stale cue moves to its only match" {
  expect placed(each(1, 3, 99), "the lamp") == "moved [(2, 0)]"
}

test "a stale cue with several matches is refused, however near or alike they are" {
  expect placed(each(3, 4), "the tide turned") == "ambiguous [(0, 0), (1, 0)]"
  expect placed(4, "'Row,' said") == "ambiguous [(1, 1), (1, 2)]"
  expect placed(4, "a gull") == "ambiguous [(0, 1), (0, 1)]"
}

test "a stale cue with no match is refused" { expect placed(1, "the moon") == "not found []" }

test "a quotation that its own paragraph repeats is accepted only if the retake is the same" {
  expect placed(1, "a gull") == "in place [(0, 1)]"
  expect placed(2, "Row") == "repeated [(1, 1), (1, 2)]"
}

test "a match that stops at a hyphen, wrapped or not, isn't partial" {
  hyphen = each("-", "-\n")
  parsed = script_file.parse("[1] Poor un{hyphen}happy O’{hyphen}Brien.")
  expect place(parsed, 2, Wording.of(each("Poor un", "happy", "Brien"))) is :moved(_)
}

type Class = letter | digit | other

table Side   | text: Str  | class: Class {
  latin      | "n"        | :letter
  accented   | "q\u{301}" | :letter
  cyrillic   | "Д"        | :letter
  digit      | "7"        | :digit
  arabic     | "٣"        | :digit
  wide_digit | "７"       | :digit
  chinese    | "他"       | :other  // a word by itself
  bracket    | ")"        | :other
}

// What may come between two sides, and the class of those that it makes one word or number of.
table Link     | text: Str         | ties: Class? {
  straight     | "'"               | :letter
  curly        | "’"               | :letter
  modifier     | "ʼ"               | :letter
  with_unseen  | "\u{ad}’\u{2060}" | :letter
  comma        | ","               | :digit
  stop         | "."               | :digit
  wide_comma   | "，"              | :digit
  wide_stop    | "．"              | :digit
  colon        | ":"               | :digit
  slash        | "/"               | :digit
  wide_colon   | "："              | :digit
  wide_slash   | "\u{ff0f}"        | :digit
  fraction     | "\u{2044}"        | :digit
  space        | " "               | none
  closing_mark | "’ "              | none
  opening_mark | "\n‘"             | none
  double_mark  | "”"               | none
  list_comma   | ", "              | none
  quoted_comma | ",”"              | none
  spaced_stop  | " ."              | none
  ellipsis     | "…"               | none
  list_colon   | ": "              | none
  spaced_slash | " / "             | none
  hyphen       | "-"               | none
}

test "a stale cue moves to its only match, unless that cuts a word or a number in two" {
  (left, link, right) = (each(Side.all), each(Link.all), each(Side.all))
  (a, mark, b) = (left.text, link.text, right.text)
  parsed = script_file.parse("[1] It rained. We saw {a}{mark}{b} go by.")
  is_one = link.ties == left.class and link.ties == right.class
  for half in ["saw {a}", "saw {a}{mark}", "{mark}{b} go", "{b} go"] {
    expect (place(parsed, 2, Wording.of(half)) is :moved(_)) == not is_one
  }

  expect place(parsed, 2, Wording.of("{a}{mark}{b}")) is :moved(_)
}

const dialogue = """
  [1] Yes, sir. No, sir, no, sir. No sir could. Come in, Tom. Come, in Tom goes.

  [2] A yes sir man. Stop, thief! The café was shut. Anna, dear, won’t go?

  [3] They played stop thief.
  """

fn placed_by_ear(number: Int, quotation: Str) -> Text {
  written = script_file.parse(dialogue)
  finding = place_by_ear(written, Heard.of(written), number, Quotation.of(quotation))
  described(finding.placement) + if finding.is_by_ear { " by ear" } else { "" }
}

test "by ear, an exact match in the named paragraph comes first" {
  expect placed_by_ear(1, "no sir") == "in place [(0, 2)]"
  expect placed_by_ear(1, ", sir.") == "repeated [(0, 0), (0, 1)]"
}

test "a match by ear in the named paragraph comes before an exact one elsewhere" {
  expect placed_by_ear(1, "yes sir") == "in place [(0, 0)] by ear"
  expect placed_by_ear(1, "come in tom") == "repeated [(0, 3), (0, 4)] by ear"
  expect placed_by_ear(2, "dear won") == "in place [(1, 3)] by ear"
}

test "a stale cue moves to its only match by ear, unless that's partial" {
  expect placed_by_ear(each(1, 9), "the cafe") == "moved [(1, 2)] by ear"
  expect placed_by_ear(1, "dear won") == "partial [(1, 3)] by ear"
  expect placed_by_ear(1, "stop thief") == "ambiguous [(1, 1), (2, 0)] by ear"
  expect placed_by_ear(1, "the moon") == "not found [] by ear"
}

test "if a stale cue's only match by ear is also exact, it keeps the marks at its ends" {
  expect placed_by_ear(1, "! The café") == "moved [(1, 1)]"
  expect placed_by_ear(1, "! The cafe") == "moved [(1, 2)] by ear"
  expect placed_by_ear(1, "dear, won") == "partial [(1, 3)]"
}

test "by ear, a quotation with nothing but marks is only matched exactly" {
  expect placed_by_ear(2, "?") == "in place [(1, 3)]"
  expect placed_by_ear(1, "?") == "moved [(1, 3)]"
  expect placed_by_ear(1, ";") == "not found []"
}

test "dots may stand for words that were left out of one sentence" {
  expect placed_by_ear(2, each("A ... man", "…yes…man…", "a.... sir")) == "in place [(1, 0)] by ear"
  expect placed_by_ear(1, "sir ... sir ...") == "in place [(0, 1)] by ear"
  expect placed_by_ear(1, "come ... tom") == "repeated [(0, 3), (0, 4)] by ear"
  expect placed_by_ear(2, each("man ... yes", "yes ... thief", "man ... man"))
    == "not found [] by ear"
}

test "dots stand for words only if they can't be read as marks, and never in a stale cue" {
  expect placed_by_ear(1, "come ... in tom goes") == "in place [(0, 4)] by ear"
  expect placed_by_ear(1, "could ... come") == "in place [(0, 2)] by ear"
  expect placed_by_ear(1, "they ... thief") == "not found [] by ear"
  expect placed_by_ear(1, "they ... played") == "moved [(2, 0)] by ear"
}

test "a cue that fits its paragraph with words left out isn't moved, even to an exact match" {
  written = script_file.parse("[1] Wait for me now.\n[2] Wait... now.")
  expect described(
    place_by_ear(written, Heard.of(written), 1, Quotation.of("Wait... now")).placement
  ) == "in place [(0, 0)]"
}
