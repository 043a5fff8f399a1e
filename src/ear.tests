fn count(text: Str, quotation: Str) -> Int { wording_of(text).find_all(wording_of(quotation)).size }

// Each of the two is found in the other.
fn are_alike(a: Str, b: Str) -> Bool { count(a, b) == 1 and count(b, a) == 1 }

test "a mark that can't be heard may or may not divide a word" {
  mark = each("'", "’", "ʼ", ".", ",", ";", ":", "!", "?", "…", "(", ")", "_", "*", "...", "?!")
  expect are_alike("now{mark}here", each("nowhere", "now here", "now-\nhere", "now, here"))
  expect are_alike("{mark}now{mark} {mark}here{mark}", "now here")
  expect count("now{mark} here", "nowhere") == 0
  expect wording_of("“{mark} — {mark}”").is_empty()
}

test "by ear, contractions, initials and numbers match without their marks" {
  expect are_alike("dont", "don't")
  expect are_alike("USA", "U.S.A.")
  expect are_alike("1500", "1,500")
}

test "by ear, a full stop between two digits is a space" {
  expect count(each("3.5", "3\u{2060}.\u{2060}5"), "35") == 0
  expect count("35", "3.5") == 0
  expect count("٣.٥", "٣٥") == 0
  expect are_alike("3.5", each("3 5", "3,5", "3. 5"))
  expect are_alike("35", each("3…5", "3..5"))
  expect are_alike("no.5 3.a 1,500", "no5 3a 1500")
}

test "by ear, accents on the letters a to z don't count" {
  expect are_alike("cafe", each("café", "CAFÉ", "cafe\u{301}", "cafe\u{2060}\u{301}"))
  expect are_alike("Nguyen Istanbul garcon q", "Nguyễn İstanbul garçon q\u{301}\u{323}")
}

test "by ear, symbols, spelling and accents on letters outside a to z still count" {
  (text, quotation) = each(
    ("мой", "мои"),
    ("ά", "α"),
    ("д\u{301}", "д"),
    ("が", "か"),
    ("Søren", "Soren"),
    ("was $4", "was 4"),
    ("and/or", "and or"),
    ("see [7] below", "see 7 below"),
    ("好，走", "好走"),
    ("a part", "apart"),
    ("scatter", "cat"),
  )

  expect count(text, quotation) == 0 and count(quotation, text) == 0
}

test "by ear, the stroke in a letter is spelling" {
  (stroked, plain) = each(("Søren", "Soren"), ("Łukasz", "Lukasz"), ("Đakovo", "Dakovo"))
  expect count(stroked, plain) == 0 and count(plain, stroked) == 0
  expect count(stroked, stroked) == 1
}

const tokens: List<Text> = [
  "a",
  "É",
  "q\u{301}",
  "д",
  "\u{301}",
  "3",
  "７",
  "他",
  "$",
  ".",
  ",",
  "，",
  "…",
  "*",
  "'",
  "“",
  " ",
  "\n",
  "-",
  "—",
  "\u{ad}",
  "\u{2060}",
]

fn spelled(picks: [u8]) -> Text { picks.map(pick => tokens[Int(pick) % tokens.size]).join("") }

// Otherwise a stale cue could be moved although it has an exact match somewhere else.
test "every exact match is one by ear" (before: List<u8>, quoted: List<u8>, after: List<u8>) {
  quotation = spelled(quoted)
  text = spelled(before) + quotation + spelled(after)
  if not wording_of(quotation).is_empty() {
    expect count(text, quotation) >= Wording.of(text).find_all(Wording.of(quotation)).size
  }
}

test "dots divide a quotation, and a piece with no words is dropped" {
  expect pieces_of("...a b….c ... (!) … & . . . d...").map(piece => piece.bytes.utf8_lossy())
    == ["ab", "c", "&d"]
}
