// Divides a paragraph into sentences. A doubtful boundary isn't taken, because a retake that's too
// long costs a few seconds, while one that's cut short has to be recorded again.
import unicode
import ./characters
import ./insets { Inset, InsetTracker }

// These come before a name, so their full stop never ends a sentence.
const titles = Set.of(
  word_list(
    "mr mrs ms mx messrs mme mlle dr prof rev revd fr hon capt cpt cmdr col gen lt maj sgt cpl pvt"
  )
    + word_list("adm det insp supt gov sen rep pres mt v vs cf e.g i.e")
    + word_list("lieut cdr ens pfc spc asst atty amb msgr mgr mmes sra srta ste wm thos")
)

// These can come either in the middle of a sentence or at its end.
const abbreviations = Set.of(
  word_list(
    "st ave rd blvd ft jr sr esq bros co corp inc ltd dept etc al approx vol ch chap fig pp"
  ) + word_list("brig chas tues thurs fri feb apr aug sept oct nov dec univ assn hwy")
)

// With a capital, these are very unlikely to be a name, so they settle a doubtful boundary.
const opening_words =
  Set.of(word_list("He She It We You They His Her The This That There Then But And When What"))

fn word_list(text: Str) -> List<Text> { text.words().map(word => Text(word)) }

// A place where a sentence might end. In `"Stop!" she said`, the fields hold `"Stop`, `!`, `"` and
// ` she said`.
type Ending { before: Str, stops: Str, closers: Str, after: Str }

// Chinese and Japanese have no space after these.
fn is_wide_stop(c: Char) -> Bool { c is '。' | '！' | '？' }

fn is_stop(c: Char) -> Bool { c is '.' | '!' | '?' | '…' | '؟' | '।' or is_wide_stop(c) }

fn is_spelling(c: Char) -> Bool { unicode.is_letter(c) or characters.kind(c) is :accent }

// A word may go on after one of these.
fn is_break(c: Char) -> Bool { characters.kind(c) is :hyphen | :soft_hyphen | :invisible }

fn split_last_word(text: Str) -> (Str, Str) {
  unicode.split_suffix_where(text, c => is_spelling(c) or c == '.')
}

// The ways to read the word before the stop. It's the last part of "ex-Gov", but all of "Mes-srs".
fn Ending.last_words(self) -> List<Text> {
  (start, word) = split_last_word(characters.trim_end_emphasis(@before))
  (line, _) = unicode.split_suffix_where(start, c => c.is_space())
  (head, breaks) = unicode.split_suffix_where(line, is_break)
  if breaks.is_empty() { return [unicode.nfc(word)] }
  [unicode.nfc(word), unicode.nfc(split_last_word(head).1 + word)]
}

fn Ending.is_wide(self) -> Bool { @stops.chars.any(is_wide_stop) }

// Whether it's an abbreviation, an initial, an ellipsis, or speech that "Anna said" might follow.
fn Ending.is_doubtful(self, last_word: Str) -> Bool {
  if @stops == "。" or @stops == "।" { return false }
  if @stops.contains("..") or @stops.contains("…") { return true }
  if @stops != "." { return not @closers.is_empty() }

  is_initial =
    @closers.is_empty() and last_word.char_count() == 1 and last_word.chars.all(unicode.is_upper)
  is_spaced_ellipsis = unicode.split_suffix_where(@before, c => c.is_space()).1.size > 0
  is_initial
    or is_spaced_ellipsis
    or last_word.has('.')
    or abbreviations.has(last_word.lower_ascii())
}

// A list number that comes next counts as a name would.
fn Ending.ends_sentence(self, is_before_list_number: Bool) -> Bool {
  (spaces, next) = unicode.split_prefix_where(@after, c => c.is_space())
  if spaces.is_empty() and not @is_wide() { return false }

  (lead, rest) =
    unicode.split_prefix_where(next, c => not characters.is_alphanumeric(c) and not is_stop(c))
  (next_word, _) = unicode.split_prefix_where(rest, c => is_spelling(c) or is_break(c))
  if not is_before_list_number {
    first_letter = next_word.chars.first() else return false  // as in "No. 5"
    if unicode.is_lower(first_letter) { return false }
  }

  last_words = @last_words()
  if @stops == "." and last_words.any(word => titles.has(word.lower_ascii())) { return false }

  is_new_speech = not @closers.is_empty() and lead.chars.any(characters.is_quotation_mark)
  not last_words.any(word => @is_doubtful(word)) or is_new_speech or opening_words.has(next_word)
}

fn has_closing_shape(c: Char) -> Bool {
  unicode.category(c) is :close_punctuation | :final_punctuation
}

fn split_marks(text: Str, is_wide: Bool) -> (Str, Str) {
  // With no space after the stop, only its shape says whether a mark opens or closes.
  unicode.split_prefix_where(text, c => {
    has_closing_shape(c)
      or (not is_wide and (characters.is_quotation_mark(c) or characters.is_emphasis(c)))
  })
}

// Whether marks that follow a space close too, as in `Halte ! »` and `'Go!' " Ben cried`. A
// straight mark does if it's the outer one of two.
fn close_after_space(earlier: Str, marks: Str, after: Str) -> Bool {
  if after.chars.first() is some(c) and characters.is_alphanumeric(c) { return false }
  if earlier.ends_with("'") and marks.starts_with("\"") { return true }
  if earlier.ends_with("\"") and marks.starts_with("'") { return true }
  marks.chars.first() is some(mark) and has_closing_shape(mark)
}

// Skips the quotation marks and brackets that close along with the sentence.
fn skip_closers(text: Str, is_wide: Bool) -> Str {
  claim result.size <= text.size

  var rest = split_marks(text, is_wide).1
  loop {
    (_, next) = unicode.split_prefix_where(rest, c => c.is_space())
    (marks, after) = split_marks(next, is_wide)
    if not close_after_space(text[..text.size - rest.size], marks, after) { return rest }
    rest = after
  }
}

proof fn chars_join(whole: Str, head: Str, tail: Str) {
  require whole.bytes == head.bytes + tail.bytes
  claim whole.char_list() == head.char_list() + tail.char_list()
}

// A text that's cut anywhere after a letter or digit still has it.
proof fn keeps_first_word(text: Str, word: Size, cut: Size) {
  require word < cut <= text.size, text.is_boundary(word), text.is_boundary(cut)
  require text[word..].chars.first() is some(c) and characters.is_spoken(c)
  claim characters.has_word(text[..cut])

  chars_join(text[..cut], text[..word], text[word..cut])
}

// Returns the size of the sentence at `start`, which goes on at least to its first word.
fn sentence_size(paragraph: Str, start: Size, all_insets: [Inset]) -> Size {
  claim start + result == paragraph.size
    or (characters.has_word(paragraph[start..][..result])
      and characters.has_word(paragraph[start..][result..]))

  text = paragraph[start..]
  (marks, words) = unicode.split_prefix_where(text, c => not characters.is_spoken(c))
  var tracker = InsetTracker(all_insets, start + marks.size), rest = words
  loop {
    invariant rest.size <= words.size

    (_, from_stops) = unicode.split_prefix_where(rest, c => not is_stop(c))
    if from_stops.is_empty() { return text.size }

    (stops, from_closers) = unicode.split_prefix_where(from_stops, is_stop)
    rest = skip_closers(from_closers, stops.chars.any(is_wide_stop))
    ending = Ending {
      before: text[..text.size - from_stops.size],
      stops,
      closers: from_closers[..from_closers.size - rest.size],
      after: rest,
    }

    (stop, end) = (paragraph.size - from_stops.size, paragraph.size - rest.size)
    if tracker.encloses(stop, end) { continue }

    (spaces, _) = unicode.split_prefix_where(rest, c => c.is_space())
    if ending.ends_sentence(tracker.has_list_number_at(end + spaces.size)) {
      size = end - start
      if not characters.has_word(text[size..]) { return text.size }

      proof keeps_first_word(text, marks.size, size)
      return size
    }
  }
}

// Each sentence keeps the space before it, so that together they're the whole paragraph.
pub fn split(paragraph: Str) -> List<Str> {
  claim result.flat_map(sentence => sentence.bytes) == paragraph.bytes

  // Marks are only a sentence by themselves if they're the whole paragraph.
  claim result.size == 1 or every sentence in result { characters.has_word(sentence) }

  all_insets = insets.find_all(paragraph)
  var sentences = List<Str>(), rest = paragraph
  while not rest.is_empty() {
    invariant rest.size <= paragraph.size and rest == paragraph[paragraph.size - rest.size..]
    invariant sentences.is_empty() or rest.is_empty() or characters.has_word(rest)
    invariant (sentences.size == 1 and rest.is_empty())
      or every sentence in sentences { characters.has_word(sentence) }

    size = sentence_size(paragraph, paragraph.size - rest.size, all_insets)
    sentences.push(rest[..size])
    rest = rest[size..]
  }

  sentences
}
