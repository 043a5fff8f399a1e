import unicode
import ./script_file

// For each match by ear, the written wording from there on, and whether it's partial.
fn matches(text: Str, quotation: Str) -> List<(Text, Bool)> {
  written = script_file.parse("[1] {text}")
  heard = Heard.of(written)
  sound = ear.wording_of(quotation)
  heard.script.passages(sound).map(passage => {
    rest = written.paragraphs[0].wording.bytes[heard.written_start(passage)..]
    (rest.utf8_lossy(), heard.is_partial(written, passage, sound))
  })
}

test "a match by ear starts at its first word" {
  expect matches("Zoë… (Élan), q\u{301}? Да. _Élan_!", "...elan")
    == [("élan),q\u{301}?да._élan_!", false), ("élan_!", false)]
}

test "a match by ear is partial where the written script ties a word or a number together" {
  text = "No, José’s 1,500 men, 3.5 miles off, won’t. Dogs’ U.S.A. had ７，７ go."
  tied = each("no Jose", "s 1500", "500 men", "men 3", "5 miles", "off won", "had ７", "，７ go")
  expect matches(text, tied) is [(_, true)]
  expect matches(text, each("Joses", "1500 men", "wont", "dogs", "dogs U", "go")) is [(_, false)]
}

fn expect_pairing(text: Str) {
  (written, heard) = (Wording.of(text), ear.wording_of(text))
  expect written_places(written, heard).size == heard.bytes.size + 1
}

test "every character that's heard has a place in the written text" {
  for code in 0..0x20000 {
    c = Char.of(u32(code)) else continue
    if unicode.category(c) is :unassigned | :private_use or unicode.script(c) is :han { continue }

    expect_pairing("{c}\u{301}e{c}.{c}д{c}")
  }
}

test "in any text, all that's heard has a place in what's written" (text: Text) {
  expect_pairing(text)
}
