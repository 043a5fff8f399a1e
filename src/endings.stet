// Finds the places where a sentence might end, and judges each by the words on either side. A
// doubtful one isn't taken, because a retake that's too long costs a few seconds, while one that's
// cut short has to be recorded again.
import unicode
import ./characters

// These come before a name, so their full stop never ends a sentence.
const titles = Set.of(
  word_list(
    "mr mrs ms mx messrs mme mlle dr prof rev revd fr hon capt cpt cmdr col gen lt maj sgt cpl pvt"
  )
    + word_list("adm det insp supt gov sen rep pres mt v vs cf e.g i.e")
    + word_list("lieut cdr ens pfc spc asst atty amb msgr mgr mmes sra srta ste wm thos")
)

// These can come either in the middle of a sentence or at its end.
const abbreviations = Set.of(
  word_list(
    "st ave rd blvd ft jr sr esq bros co corp inc ltd dept etc al approx vol ch chap fig pp"
  ) + word_list("brig chas tues thurs fri feb apr aug sept oct nov dec univ assn hwy")
)

// With a capital, these are very unlikely to be a name, so they settle a doubtful boundary.
const opening_words =
  Set.of(word_list("He She It We You They His Her The This That There Then But And When What"))

fn word_list(text: Str) -> List<Text> { text.words().map(word => Text(word)) }

// Chinese and Japanese have no space after these.
fn is_wide_stop(c: Char) -> Bool { c is '。' | '！' | '？' }

fn is_wide(stops: Str) -> Bool { stops.chars.any(is_wide_stop) }

fn is_stop(c: Char) -> Bool { c is '.' | '!' | '?' | '…' | '؟' | '।' or is_wide_stop(c) }

// A place where a sentence might end. The examples are from `“Stop!” (Anna ran.)`
pub type Ending {
  before: Str,              // the sentence so far: “Stop
  stops: Str,               // the run of stops: !
  closers: Str,             // the marks that close along with it: ”
  after: Str,               // the rest of the paragraph
  pub readonly stop: Size,  // where `stops` start in the paragraph
  pub readonly end: Size,   // where `closers` end, as the sentence would
}

// How the text goes on after an ending. In that example, `marks` is "(" and `word` is "Anna".
// `start` is where the marks start in the paragraph, after any spaces.
pub type Opening { pub readonly start: Size, marks: Str, word: Str }

// Finds the next ending from `from` on, in the sentence that begins at `start`.
pub fn Ending.find(paragraph: Str, start: Size, from: Size) -> Ending? {
  claim if result is some(ending) { from < ending.end }

  (_, from_stops) = unicode.split_prefix_where(paragraph[from..], c => not is_stop(c))
  if from_stops.is_empty() { return none }

  (stops, from_closers) = unicode.split_prefix_where(from_stops, is_stop)
  after = skip_closers(from_closers, is_wide(stops))
  closers = from_closers[..from_closers.size - after.size]
  (stop, end) = (paragraph.size - from_stops.size, paragraph.size - after.size)
  Ending { before: paragraph[start..stop], stops, closers, after, stop, end }
}

fn has_closing_shape(c: Char) -> Bool {
  unicode.category(c) is :close_punctuation | :final_punctuation
}

fn split_marks(text: Str, is_after_wide_stop: Bool) -> (Str, Str) {
  // With no space after the stop, only its shape says whether a mark opens or closes.
  unicode.split_prefix_where(text, c => {
    has_closing_shape(c)
      or (not is_after_wide_stop and (characters.is_quotation_mark(c) or characters.is_emphasis(c)))
  })
}

// Whether marks that follow a space close too, as in `Halte ! »` and `'Go!' " Ben cried`. A
// straight mark does if it's the outer one of two.
fn close_after_space(earlier: Str, marks: Str, after: Str) -> Bool {
  if after.chars.first() is some(c) and characters.is_alphanumeric(c) { return false }
  if earlier.ends_with("'") and marks.starts_with("\"") { return true }
  if earlier.ends_with("\"") and marks.starts_with("'") { return true }
  marks.chars.first() is some(mark) and has_closing_shape(mark)
}

// Skips the quotation marks and brackets that close along with the sentence.
fn skip_closers(text: Str, is_after_wide_stop: Bool) -> Str {
  claim result.size <= text.size

  var rest = split_marks(text, is_after_wide_stop).1
  loop {
    (_, next) = unicode.split_prefix_where(rest, c => c.is_space())
    (marks, after) = split_marks(next, is_after_wide_stop)
    if not close_after_space(text[..text.size - rest.size], marks, after) { return rest }
    rest = after
  }
}

fn is_spelling(c: Char) -> Bool { unicode.is_letter(c) or characters.kind(c) is :accent }

// A word may go on after one of these.
fn is_break(c: Char) -> Bool { characters.kind(c) is :hyphen | :soft_hyphen | :invisible }

fn split_last_word(text: Str) -> (Str, Str) {
  unicode.split_suffix_where(text, c => is_spelling(c) or c == '.')
}

// The ways to read the word before the stop. It's the last part of "ex-Gov", but all of "Mes-srs".
fn Ending.last_words(self) -> List<Text> {
  (start, word) = split_last_word(characters.trim_end_emphasis(@before))
  (line, _) = unicode.split_suffix_where(start, c => c.is_space())
  (head, breaks) = unicode.split_suffix_where(line, is_break)
  if breaks.is_empty() { return [unicode.nfc(word)] }
  [unicode.nfc(word), unicode.nfc(split_last_word(head).1 + word)]
}

// Whether it's an abbreviation, an initial, an ellipsis, or speech that "Anna said" might follow.
fn Ending.is_doubtful(self, last_word: Str) -> Bool {
  if @stops == "。" or @stops == "।" { return false }
  if @stops.contains("..") or @stops.contains("…") { return true }
  if @stops != "." { return not @closers.is_empty() }

  is_initial =
    @closers.is_empty() and last_word.char_count() == 1 and last_word.chars.all(unicode.is_upper)
  is_spaced_ellipsis = unicode.split_suffix_where(@before, c => c.is_space()).1.size > 0
  is_initial
    or is_spaced_ellipsis
    or last_word.has('.')
    or abbreviations.has(last_word.lower_ascii())
}

// Returns none if the text runs on without the space that a new sentence needs, as in "3.5".
pub fn Ending.next_opening(self) -> Opening? {
  (spaces, from_marks) = unicode.split_prefix_where(@after, c => c.is_space())
  if spaces.is_empty() and not is_wide(@stops) { return none }

  (marks, from_word) = unicode.split_prefix_where(from_marks, c => {
    not characters.is_alphanumeric(c) and not is_stop(c)
  })

  (word, _) = unicode.split_prefix_where(from_word, c => is_spelling(c) or is_break(c))
  Opening { start: @end + spaces.size, marks, word }
}

// A letter that has no case counts as a capital. A digit doesn't, as in "No. 5".
pub fn Opening.has_capital(self) -> Bool {
  @word.chars.first() is some(letter) and not unicode.is_lower(letter)
}

// Whether the sentence ends here, given that `next` could start another.
pub fn Ending.is_final(self, next: Opening) -> Bool {
  last_words = @last_words()
  if @stops == "." and last_words.any(word => titles.has(word.lower_ascii())) { return false }

  is_new_speech = not @closers.is_empty() and next.marks.chars.any(characters.is_quotation_mark)
  not last_words.any(word => @is_doubtful(word)) or is_new_speech or opening_words.has(next.word)
}
