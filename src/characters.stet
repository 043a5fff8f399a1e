// Sorts characters by the part that they play in prose.
import unicode

pub type Kind =
  | letter  // a letter or digit, in a script that puts spaces between its words
  | accent  // a combining mark, which belongs to the character before it
  | symbol  // anything that stands alone, such as a comma or a Chinese character
  | space
  | quotation_mark
  | apostrophe  // a single quotation mark that looks like one
  | hyphen
  | soft_hyphen  // an unseen place where a line may break inside a word
  | dash
  | invisible

pub fn kind(c: Char) -> Kind {
  if c is 'a'..='z' | 'A'..='Z' | '0'..='9' { return :letter }
  if c.is_space() { return :space }
  if is_apostrophe(c) { return :apostrophe }
  if is_quotation_mark(c) { return :quotation_mark }
  if c is '-' | '\u{2010}' | '\u{2011}' { return :hyphen }
  if c is '\u{ad}' | '\u{200b}' { return :soft_hyphen }
  if unicode.is_default_ignorable(c) { return :invisible }

  category = unicode.category(c)
  if category is :dash_punctuation { return :dash }
  if category is :nonspacing_mark | :spacing_mark | :enclosing_mark { return :accent }
  if (unicode.is_letter(c) or unicode.is_digit(c)) and not wraps_anywhere(c) { return :letter }
  :symbol
}

fn is_apostrophe(c: Char) -> Bool {
  c is '\'' | '`' | '\u{b4}' | '‘' | '’' | '\u{201b}' | '\u{ff07}' | '\u{2032}' | '\u{2035}'
    | '\u{2b9}' | '\u{2bb}'..='\u{2bd}'
}

// Unicode's quotation marks, and the accents, primes and ornaments that people type in their place.
pub table is_quotation_mark(c: Char) -> Bool {
  '"' or '\'' or '`' or '\u{b4}'         => true               // typewriter marks and accents
  '\u{2018}'..='\u{201f}' or '\u{2e42}'  => true               // curly and low marks
  '«' or '»' or '\u{2039}' or '\u{203a}' => true               // guillemets
  '\u{300c}'..='\u{300f}' or '\u{301d}'..='\u{301f}' => true   // East Asian marks
  '\u{fe41}'..='\u{fe44}' or '\u{ff62}' or '\u{ff63}' => true  // their vertical and narrow forms
  '\u{ff02}' or '\u{ff07}'               => true               // wide typewriter marks
  '\u{2032}'..='\u{2037}'                => true               // primes
  '\u{2b9}'..='\u{2bd}' or '\u{2ee}'     => true               // letters that look like apostrophes
  '\u{275b}'..='\u{2760}' or '\u{276e}' or '\u{276f}' => true  // ornaments
  else                                   => false
}

// These mark italics or bold. They may come between a word and its stop, or after the stop.
pub fn is_emphasis(c: Char) -> Bool { c is '_' | '*' }

pub fn trim_end_emphasis(text: Str) -> Str { unicode.split_suffix_where(text, is_emphasis).0 }

// Unicode's letters include six quotation marks, such as ʼ, and four unseen fillers, such as
// U+3164. The next three tests for a letter or digit differ only on those ten.

// Takes all ten. It's for the text that follows a stop, where words are read as Unicode spells
// them, so the ʼ of "ʼcause" is its word's first letter.
pub fn is_alphanumeric(c: Char) -> Bool { unicode.is_letter(c) or unicode.is_digit(c) }

// Leaves out the quotation marks. It's for the word that follows a speech, which is looked for past
// marks of every shape, so there "ʼcause" is in lowercase.
pub fn is_alphanumeric_not_mark(c: Char) -> Bool { is_alphanumeric(c) and not is_quotation_mark(c) }

// Leaves out the fillers too. It's for the word that a sentence or a lead-in has to have, since a
// narrator can't say any of the ten.
pub fn is_spoken(c: Char) -> Bool {
  claim if c is 'a'..='z' | 'A'..='Z' | '0'..='9' { result }
  claim if result { unicode.is_letter(c) or unicode.is_digit(c) }

  is_alphanumeric_not_mark(c) and not unicode.is_default_ignorable(c)
}

// Whether the text gives a narrator something to say.
pub fn has_word(text: Str) -> Bool { text.chars.any(is_spoken) }

// Whether `c` is from a script whose lines may wrap where there's no space.
pub fn wraps_anywhere(c: Char) -> Bool {
  // Wide digits and letters do too, and so do kana's marks, which have no script of their own.
  unicode.char_width(c) == 2
    or c is '\u{ff70}' | '\u{ff9e}' | '\u{ff9f}'
    or unicode.script(c) is :han | :hiragana | :katakana | :hangul | :thai | :lao | :khmer
      | :myanmar | :tibetan
}

test "every character that Unicode calls a quotation mark is one" {
  ranges = unicode.property_ranges("Quotation_Mark") else panic("it's a standard property")
  for range in ranges.chunks(2) {
    for code in range[0]..=range[1] {
      expect Char.of(u32(code)) is some(c) and kind(c) is :quotation_mark | :apostrophe
    }
  }
}
