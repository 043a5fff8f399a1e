// Proves that line wrapping and quotation marks never hide a match, and where a match may start and
// end. None of this is compiled.
part of wording

// A character that the text and the quotation share, and the filler that each has before it.
pub spec data SharedChar { c: Char, in_text: List<Char>, in_quotation: List<Char> }

pub spec fn text_chars(common: [SharedChar]) -> [Char] {
  last = common.last() else return []
  text_chars(common[..common.size - 1]) + last.in_text + [last.c]
}

pub spec fn quotation_chars(common: [SharedChar]) -> [Char] {
  last = common.last() else return []
  quotation_chars(common[..common.size - 1]) + last.in_quotation + [last.c]
}

// Any mix of spaces, line breaks, quotation marks, hyphens, dashes and unseen characters.
pub spec fn is_filler(chars: [Char]) -> Bool {
  every c in chars { not is_kept(c) }
}

spec fn is_unseen(c: Char) -> Bool { characters.kind(c) is :soft_hyphen | :invisible }
spec fn is_mark(c: Char) -> Bool { characters.kind(c) is :quotation_mark or is_unseen(c) }
spec fn is_any_mark(c: Char) -> Bool { characters.kind(c) is :apostrophe or is_mark(c) }
spec fn is_space(c: Char) -> Bool { characters.kind(c) is :space }

// This filler can come between two words.
pub spec fn can_divide(filler: [Char]) -> Bool {
  any c in filler { not is_unseen(c) }
}

// This filler can come inside a word: quotation marks, or a hyphen that the line may break after.
pub spec fn can_join(filler: [Char]) -> Bool {
  (every c in filler { is_mark(c) }) or any at in 0..filler.size { is_word_break(filler, at) }
}

spec fn is_word_break(filler: [Char], at: Int) -> Bool {
  0 <= at < filler.size
    and (every c in filler[at + 1..] { is_any_mark(c) or is_space(c) })
    and match characters.kind(filler[at]) {
      :hyphen => every c in filler[..at] { is_any_mark(c) }
      :soft_hyphen => every i, c in filler { is_mark(c) or (i > at and is_space(c)) }
      else => false
    }
}

// The fillers may differ in any way, except that they can't make one word of two, or take an accent
// from its letter.
pub spec fn SharedChar.can_follow(self, previous: Char) -> Bool {
  match characters.kind(@c) {
    :letter => characters.kind(previous) is :symbol
      or (can_divide(@in_text) and can_divide(@in_quotation))
      or (can_join(@in_text) and can_join(@in_quotation))
    :accent => @in_text.is_empty() and @in_quotation.is_empty()
    else => true
  }
}

pub spec fn are_same_words(common: [SharedChar]) -> Bool {
  (every each in common {
    is_kept(each.c) and is_filler(each.in_text) and is_filler(each.in_quotation)
  }) and every i in 1..common.size { common[i].can_follow(common[i - 1].c) }
}

// A word or a punctuation mark starts with `next`, when it follows `before` and then `filler`.
pub spec fn is_word_start(before: [Char], filler: [Char], next: Char) -> Bool {
  match characters.kind(next) {
    :symbol => true
    :letter =>
      before.is_empty() or characters.kind(before[before.size - 1]) is :symbol or can_divide(filler)
    else => false
  }
}

// If a quotation has the same words as a part of a text, it matches there. Capitals and accents
// have been folded first.
pub proof fn filler_never_hides_a_match(
  text: Str,
  quotation: Str,
  before: [Char],
  common: [SharedChar],
  text_end: [Char],
  quotation_end: [Char],
  after: [Char],
) {
  require folded(text).char_list() == before + text_chars(common) + text_end + after
  require folded(quotation).char_list() == quotation_chars(common) + quotation_end
  require not common.is_empty(), are_same_words(common)
  require is_filler(text_end), is_filler(quotation_end)
  require is_word_start(before, common[0].in_text, common[0].c)
  require after.is_empty() or is_word_start(before + text_chars(common), text_end, after[0])

  claim Wording.of(text).matches_at(Wording.of(quotation), bytes_of(before).size)

  // The match starts at a word's edge, and from there the two wordings agree.
  middle = text_chars(common)
  start = behind_after(:boundary, before)
  word_start_is_an_edge(before, common[0].in_text, common[0].c)
  wordings_agree(start, common)

  // The quotation has nothing more.
  reads_in_parts(:boundary, quotation_chars(common), quotation_end)
  filler_adds_nothing(behind_after(:boundary, quotation_chars(common)), quotation_end)

  // Whatever follows in the text starts a new word.
  reads_in_parts(:boundary, before, middle)
  reads_in_parts(:boundary, before + middle, text_end)
  filler_adds_nothing(behind_after(:boundary, before + middle), text_end)
  reads_in_parts(:boundary, before + middle + text_end, after)
  if not after.is_empty() {
    // The same fact as at the start of the match makes its end an edge.
    word_start_is_an_edge(before + middle, text_end, after[0])
    first_joint(behind_after(:boundary, before + middle + text_end), after)
  }
}

// The rule above goes by the kinds of characters, so it matters that these are right.
pub proof fn usual_filler_is_known(c: Char) {
  claim if c is ' ' | '\t' | '\n' | '\r' | '\u{a0}' { characters.kind(c) is :space }
  claim if c is '"' | '“' | '”' | '„' | '«' | '»' { characters.kind(c) is :quotation_mark }
  claim if c is '\'' | '‘' | '’' { characters.kind(c) is :apostrophe }
  claim characters.kind('-') is :hyphen
}

// Its conditions can be met, here by `a-\n“b c` in the text and `ab\nc` in the quotation.
pub proof fn wrapped_and_quoted_words_are_the_same() {
  claim are_same_words([
    SharedChar { c: 'a', in_text: [], in_quotation: [] },
    SharedChar { c: 'b', in_text: ['-', '\n', '“'], in_quotation: [] },
    SharedChar { c: 'c', in_text: [' '], in_quotation: ['\n'] },
  ])
}

// The other way round, no match starts or ends between two letters, as "cat" would in "scatter".
pub proof fn words_match_whole(
  text: Str,
  quotation: Wording,
  before: [Char],
  last: Char,
  after: [Char],
) {
  require folded(text).char_list() == before + [last] + after, not after.is_empty()
  require characters.kind(last) is :letter, characters.kind(after[0]) is :letter

  spec between = bytes_of(before + [last]).size
  claim not Wording.of(text).matches_at(quotation, between)
  claim not Wording.of(text).matches_at(quotation, between - quotation.bytes.size)

  reads_in_parts(:boundary, before + [last], after)
  first_joint(:word, after)
}

// A match that starts or ends beside the mark in "won't", "1,500", "10:30" or "1/2" is partial.
pub proof fn tied_words_match_partly(
  text: Str,
  quotation: Wording,
  at: Size,
  before: [Char],
  left: Char,
  mark: Char,
  after: [Char],
) {
  require folded(text).char_list() == before + [left, mark] + after, not after.is_empty()
  require (is_letter(left) and characters.kind(mark) is :apostrophe and is_letter(after[0]))
    or (left is '0'..='9' and mark is ',' | '.' | ':' | '/' and after[0] is '0'..='9')
  require at + quotation.bytes.size <= bytes_for(text).size

  spec sides = [bytes_of(before + [left]).size, bytes_of(before + [left, mark]).size]
  claim if sides.has(at) or sides.has(at + quotation.bytes.size) {
    Wording.of(text).is_partial_at(quotation, at)
  }

  reads_in_parts(:boundary, before + [left, mark], after)
  first_is_tied(before + [left, mark], after)
}

spec fn is_letter(c: Char) -> Bool { characters.kind(c) is :letter and not unicode.is_digit(c) }

// The rest of this file is lemmas for the proofs above.

// A text can be read a part at a time. The proofs on filler, whole words and tied words all use it.
proof fn reads_in_parts(start: Behind, a: [Char], b: [Char]) {
  claim behind_after(start, a + b) == behind_after(behind_after(start, a), b)
  claim bytes_of(a + b) == bytes_of(a) + bytes_of(b)
  claim joints_of(start, a + b) == joints_of(start, a) + joints_of(behind_after(start, a), b)

  if not b.is_empty() { reads_in_parts(start, a, b[..b.size - 1]) }
}

// A text's first joint is its first character's. The proofs on filler and whole words use it.
proof fn first_joint(start: Behind, chars: [Char]) {
  require not chars.is_empty(), is_kept(chars[0])
  claim joints_of(start, chars).size > 0
  claim joint_before(characters.kind(chars[0]), start) == joints_of(start, chars)[0]

  if chars.size > 1 { first_joint(start, chars[..chars.size - 1]) }
}

// Whether a character is tied doesn't depend on later ones. The proof on tied words uses it.
proof fn first_is_tied(before: [Char], after: [Char]) {
  require not after.is_empty(), is_kept(after[0])
  claim bytes_of(before).size < tied_of(before + after).size
  claim tied_of(before + after)[bytes_of(before).size]
    == tail_of(before).is_tied_to(tail_of(before + [after[0]]))

  if after.size > 1 { first_is_tied(before, after[..after.size - 1]) }
}

// Those from here on only serve `filler_never_hides_a_match`.

proof fn filler_adds_nothing(start: Behind, filler: [Char]) {
  require is_filler(filler)
  claim bytes_of(filler).is_empty() and joints_of(start, filler).is_empty()
  claim if start is :boundary { behind_after(start, filler) is :boundary }
  claim if can_divide(filler) { behind_after(start, filler).next_letter != :inside }

  if not filler.is_empty() { filler_adds_nothing(start, filler[..filler.size - 1]) }
}

proof fn word_start_is_an_edge(before: [Char], filler: [Char], next: Char) {
  require is_filler(filler), is_word_start(before, filler, next)
  claim is_edge(behind_after(behind_after(:boundary, before), filler), next)
}

spec fn is_edge(behind: Behind, next: Char) -> Bool {
  joint_before(characters.kind(next), behind) is some(:gap | :either)
}

// What's behind after the first `size` characters of a filler whose hyphen is at `at`.
proof fn word_break_joins(filler: [Char], at: Int, size: Int) {
  require is_word_break(filler, at), 0 <= size <= filler.size
  decreases size

  spec behind = behind_after(:word, filler[..size])
  claim if characters.kind(filler[at]) is :hyphen {
    if size > at { behind is :hyphen } else { behind is not :hyphen | :boundary }
  } else if size > at {
    behind is :soft_hyphen | :soft_and_mark | :hyphen
  } else {
    behind is :word | :soft_hyphen | :mark | :soft_and_mark
  }

  if size > 0 { word_break_joins(filler, at, size - 1) }
}

proof fn joining_leaves_no_gap(filler: [Char]) {
  claim if can_join(filler) { behind_after(:word, filler).next_letter != :gap }

  prove every at in 0..filler.size {
    if is_word_break(filler, at) { behind_after(:word, filler).next_letter != :gap }
  } by {
    word_break_joins(filler, at, filler.size)
  }
}

// Reading a filler and then a character adds that character's bytes.
proof fn reads_filler_and_char(start: Behind, earlier: [Char], filler: [Char], c: Char) {
  require is_filler(filler), is_kept(c)

  spec behind = behind_after(behind_after(start, earlier), filler)
  claim behind_after(start, earlier + filler + [c]) == advance(behind, characters.kind(c))
  claim bytes_of(earlier + filler + [c]) == bytes_of(earlier) + "{c}".bytes
  claim joint_before(characters.kind(c), behind) is some(joint)
    and joints_of(start, earlier + filler + [c])
      == joints_of(start, earlier) + [joint] + [Joint.inside].repeat("{c}".size - 1)

  reads_in_parts(start, earlier, filler)
  filler_adds_nothing(behind_after(start, earlier), filler)
}

spec fn have_no_clash(ours: [Joint], theirs: [Joint]) -> Bool {
  ours.size == theirs.size
    and ours.size > 0
    and ours[0] != :inside
    and every index in 1..ours.size { not is_clash(ours[index], theirs[index]) }
}

proof fn wordings_agree(start: Behind, common: [SharedChar]) {
  require not common.is_empty(), are_same_words(common)
  require is_edge(behind_after(start, common[0].in_text), common[0].c)

  spec ours = text_chars(common)
  spec theirs = quotation_chars(common)
  claim bytes_of(ours) == bytes_of(theirs)
  claim behind_after(start, ours) == behind_after(:boundary, theirs)
  claim behind_after(start, ours) is :word | :boundary
  claim if characters.kind(common[common.size - 1].c) is :symbol {
    behind_after(start, ours) is :boundary
  }

  claim have_no_clash(joints_of(start, ours), joints_of(:boundary, theirs))

  earlier = common[..common.size - 1]
  last = common[common.size - 1]
  reads_filler_and_char(start, text_chars(earlier), last.in_text, last.c)
  reads_filler_and_char(:boundary, quotation_chars(earlier), last.in_quotation, last.c)
  if not earlier.is_empty() {
    wordings_agree(start, earlier)
    behind = behind_after(start, text_chars(earlier))
    filler_adds_nothing(behind, last.in_text)
    filler_adds_nothing(behind, last.in_quotation)
    joining_leaves_no_gap(last.in_text)
    joining_leaves_no_gap(last.in_quotation)
  }
}
