// Divides a paragraph into sentences, at each ending that's final and isn't inside an inset.
import unicode
import ./characters
import ./endings { Ending }
import ./insets { Inset, InsetTracker }

// Each sentence keeps the space before it, so that together they're the whole paragraph.
pub fn split(paragraph: Str) -> List<Str> {
  claim result.flat_map(sentence => sentence.bytes) == paragraph.bytes

  // Marks are only a sentence by themselves if they're the whole paragraph.
  claim result.size == 1 or every sentence in result { characters.has_word(sentence) }

  all_insets = insets.find_all(paragraph)
  var sentences = List<Str>(), rest = paragraph
  while not rest.is_empty() {
    invariant rest.size <= paragraph.size and rest == paragraph[paragraph.size - rest.size..]
    invariant sentences.is_empty() or rest.is_empty() or characters.has_word(rest)
    invariant (sentences.size == 1 and rest.is_empty())
      or every sentence in sentences { characters.has_word(sentence) }

    size = sentence_size(paragraph, paragraph.size - rest.size, all_insets)
    sentences.push(rest[..size])
    rest = rest[size..]
  }

  sentences
}

// Returns the size of the sentence at `start`, which goes on at least to its first word.
fn sentence_size(paragraph: Str, start: Size, all_insets: [Inset]) -> Size {
  claim start + result == paragraph.size
    or (characters.has_word(paragraph[start..][..result])
      and characters.has_word(paragraph[start..][result..]))

  text = paragraph[start..]
  (marks, _) = unicode.split_prefix_where(text, c => not characters.is_spoken(c))
  var at = start + marks.size
  var tracker = InsetTracker(all_insets, first_word: at)
  while Ending.find(paragraph, start, at) is some(ending) {
    invariant start + marks.size <= at

    at = ending.end
    if tracker.encloses(ending) { continue }

    next = ending.next_opening() else continue
    could_start = next.has_capital() or tracker.has_list_number_at(next.start)
    if could_start and ending.is_final(next) {
      size = at - start
      if not characters.has_word(text[size..]) { return text.size }

      proof keeps_first_word(text, marks.size, size)
      return size
    }
  }

  text.size
}

proof fn chars_join(whole: Str, head: Str, tail: Str) {
  require whole.bytes == head.bytes + tail.bytes
  claim whole.char_list() == head.char_list() + tail.char_list()
}

// A text that's cut anywhere after a letter or digit still has it.
proof fn keeps_first_word(text: Str, word: Size, cut: Size) {
  require word < cut <= text.size, text.is_boundary(word), text.is_boundary(cut)
  require text[word..].chars.first() is some(c) and characters.is_spoken(c)
  claim characters.has_word(text[..cut])

  chars_join(text[..cut], text[..word], text[word..cut])
}
