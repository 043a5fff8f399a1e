// Respells a text without what a listener can't hear. Two texts match by ear when their
// respellings match exactly.
import unicode
import ./characters
import ./ties { Tail }
import ./wording { Wording }

// By ear, these count no more than a double quotation mark. Folding has made "…" three stops.
fn is_silent(c: Char) -> Bool {
  c is '.' | ',' | ';' | ':' | '!' | '?' | '(' | ')' | '_' | '*'
    or characters.kind(c) is :apostrophe
}

// Takes any accents off a folded letter, if that leaves one from a to z.
pub fn unaccented(c: Char) -> Char {
  if Int(c) < 0x80 { return c }
  if unicode.nfd("{c}").chars.first() is some(base) and base is 'a'..='z' { base } else { c }
}

pub fn respelled(text: Str) -> Text {
  var heard = "", tail = Tail.other, is_after_stop = false, do_accents_count = false
  for c in wording.folded(text).chars {
    kind = characters.kind(c)
    next_tail = tail.after(c, kind)
    if is_after_stop and tail.is_tied_to(next_tail) { heard.push(' ') }  // as in "3.5"
    tail = next_tail

    if is_silent(c) {
      heard.push('"')
      is_after_stop = c == '.'
      if kind is :symbol { do_accents_count = false }
    } else if kind is :letter | :symbol {
      plain = unaccented(c)
      heard.push_char(plain)
      is_after_stop = false
      do_accents_count = plain is not 'a'..='z'
    } else if kind is not :accent or do_accents_count {
      heard.push_char(c)
    }
  }

  heard
}

pub fn wording_of(text: Str) -> Wording { Wording.of(respelled(text)) }

// Divides a quotation where dots may stand for words that were left out.
pub fn pieces_of(quotation: Str) -> List<Wording> {
  dotted = quotation.replace("…", "...")
  dotted.split_text("...").map(wording_of).filter(piece => not piece.is_empty())
}
