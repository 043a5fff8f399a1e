// Finds a quotation in a text, however either one is wrapped, quoted or capitalized.
part wrapping

import unicode
import ./characters { Kind }
import ./ties { Tail }

// How a byte is joined to the one before it.
pub type Joint =
  | inside  // they're in the same word
  | gap     // a word or a punctuation mark starts here
  | either  // a hyphen or a quotation mark came between, which may not have ended the word

// What's left of a text without its spaces, quotation marks, dashes and capitals. Each byte has a
// joint, so that "a part" isn't "apart", and "cat" isn't found in "scatter".
pub type Wording {
  pub readonly bytes: List<u8> = [],
  pub readonly joints: List<Joint> = [],
  pub readonly tied: List<Bool> = [],  // true at the "t" of "won't", and at the "5" of "1,500"
}
  claim @joints.size == @bytes.size
  claim @tied.size == @bytes.size

// What has come since the last letter.
table Behind    | next_letter: Joint {
  word          | :inside  // nothing
  soft_hyphen   | :inside
  mark          | :either  // a quotation mark, as in un"real"
  soft_and_mark | :either
  hyphen        | :either  // with any quotation marks around it, and any spaces after it
  apostrophe    | :gap
  boundary      | :gap
}

table advance(behind: Behind, kind: Kind) -> Behind {
  _                              | :letter               => :word
  _                              | :accent or :invisible => behind
  _                              | :symbol or :dash      => :boundary
  :boundary                      | _                     => :boundary
  :hyphen                        | :hyphen               => :boundary  // two make a dash
  :hyphen                        | _                     => :hyphen
  _                              | :hyphen               => :hyphen
  :soft_hyphen or :soft_and_mark | :space                => :hyphen
  _                              | :space                => :boundary
  :apostrophe                    | _                     => :apostrophe
  _                              | :apostrophe           => :apostrophe
  :word or :soft_hyphen          | :soft_hyphen          => :soft_hyphen
  :word or :mark                 | :quotation_mark       => :mark
  _                              | _                     => :soft_and_mark
}

// Returns none for the characters that matching ignores.
fn joint_before(kind: Kind, behind: Behind) -> Joint? {
  match kind {
    :letter => behind.next_letter
    :accent => :inside
    :symbol => :gap
    :space | :quotation_mark | :apostrophe | :hyphen | :soft_hyphen | :dash | :invisible => none
  }
}

spec fn behind_after(start: Behind, chars: [Char]) -> Behind {
  last = chars.last() else return start
  advance(behind_after(start, chars[..chars.size - 1]), characters.kind(last))
}

spec fn is_kept(c: Char) -> Bool { characters.kind(c) is :letter | :accent | :symbol }

// The bytes and the joints that these characters add to a wording.
spec fn bytes_of(chars: [Char]) -> [u8] {
  last = chars.last() else return []
  earlier = bytes_of(chars[..chars.size - 1])
  if is_kept(last) { earlier + "{last}".bytes } else { earlier }
}

spec fn joints_of(start: Behind, chars: [Char]) -> [Joint] {
  claim result.size == bytes_of(chars).size

  last = chars.last() else return []
  earlier = chars[..chars.size - 1]
  joint = joint_before(characters.kind(last), behind_after(start, earlier))
    else return joints_of(start, earlier)
  joints_of(start, earlier) + [joint] + [Joint.inside].repeat("{last}".size - 1)
}

spec fn tail_of(chars: [Char]) -> Tail {
  last = chars.last() else return :other
  tail_of(chars[..chars.size - 1]).after(last, characters.kind(last))
}

spec fn tied_of(chars: [Char]) -> [Bool] {
  claim result.size == bytes_of(chars).size

  last = chars.last() else return []
  earlier = chars[..chars.size - 1]
  if not is_kept(last) { return tied_of(earlier) }
  tied_of(earlier)
    + [tail_of(earlier).is_tied_to(tail_of(chars))]
    + [false].repeat("{last}".size - 1)
}

// Gives one spelling to texts that differ only in case, or in how an accent or ellipsis was typed.
pub fn folded(text: Str) -> Text {
  unicode.nfc(unicode.fold_full(unicode.nfd(text))).replace("…", "...")
}

// The three fields of a text's wording.
pub spec fn bytes_for(text: Str) -> [u8] { bytes_of(folded(text).char_list()) }
pub spec fn joints_for(text: Str) -> [Joint] { joints_of(:boundary, folded(text).char_list()) }
pub spec fn tied_for(text: Str) -> [Bool] { tied_of(folded(text).char_list()) }

pub fn Wording.empty() -> Wording { Wording {} }

pub fn Wording.of(text: Str) -> Wording {
  claim result.bytes == bytes_for(text)
  claim result.joints == joints_for(text)
  claim result.tied == tied_for(text)

  var wording = Wording.empty()
  wording.add(text)
  wording
}

// Appends a text, which starts a new word.
pub fn Wording.add(edit self, text: Str) {
  claim @bytes == old @bytes + bytes_for(text)
  claim @joints == old @joints + joints_for(text)
  claim @tied == old @tied + tied_for(text)

  var behind = Behind.boundary, tail = Tail.other
  spelling = folded(text)
  spec var done: [Char] = []
  for c in spelling.chars {
    invariant done + _rest.chars.remaining() == spelling.chars.remaining()
    invariant behind == behind_after(:boundary, done)
    invariant @bytes == old @bytes + bytes_of(done)
    invariant @joints == old @joints + joints_of(:boundary, done)
    invariant tail == tail_of(done)
    invariant @tied == old @tied + tied_of(done)

    kind = characters.kind(c)
    next_tail = tail.after(c, kind)
    if joint_before(kind, behind) is some(joint) {
      @bytes.extend("{c}")
      @joints.push(joint)
      @joints.grow_to(@bytes.size, :inside)
      @tied.push(tail.is_tied_to(next_tail))
      @tied.grow_to(@bytes.size, false)
    }

    behind = advance(behind, kind)
    tail = next_tail
    spec done += [c]
  }
}

pub fn Wording.is_empty(self) -> Bool { @bytes.is_empty() }

// What it means for a quotation to match: the bytes are the same, neither end is inside a word, and
// no word of one is two words of the other.
pub spec fn Wording.matches_at(self, quotation: Wording, at: Int) -> Bool {
  end = at + quotation.bytes.size
  at < end
    and appears_at(@bytes, quotation.bytes, at)
    and @joints[at] != :inside
    and (end == @bytes.size or @joints[end] != :inside)
    and every index in 1..quotation.bytes.size {
      not is_clash(@joints[at + index], quotation.joints[index])
    }
}

pub spec fn is_clash(a: Joint, b: Joint) -> Bool {
  (a is :inside and b is :gap) or (a is :gap and b is :inside)
}

fn Wording.is_word_edge(self, at: Size) -> Bool { at == @joints.size or @joints[at] != :inside }

// Whether the bytes at `at` are whole words, and are divided into words as the quotation is.
fn Wording.has_joints_of(self, quotation: Wording, at: Size) -> Bool {
  size = quotation.joints.size
  if not @is_word_edge(at) or not @is_word_edge(at + size) { return false }

  for index in 1..size {
    (ours, theirs) = (@joints[at + index], quotation.joints[index])
    if ours != theirs and ours != :either and theirs != :either { return false }
  }

  true
}

// Whether `at` is on either side of a mark that ties a word or a number together.
pub fn Wording.is_at_tie(self, at: Size) -> Bool {
  if at == @bytes.size { return false }
  @tied[at]
    or (@bytes.decode_char(at) is some((c, size))
      and ties.is_separator(c)
      and @tied.get(at + size) == true)
}

// Whether the match at `at` is part of a longer word or number, as "won" is of "won't".
pub fn Wording.is_partial_at(self, quotation: Wording, at: Size) -> Bool {
  @is_at_tie(at) or @is_at_tie(at + quotation.bytes.size)
}

// Returns where each match starts, in order. Matches may overlap, as "no no" does in "no no no".
pub fn Wording.find_all(self, quotation: Wording) -> List<Size> {
  claim every at in result { @matches_at(quotation, at) }
  claim every at in 0..@bytes.size {
    if @matches_at(quotation, at) { result.has(at) }
  }

  claim every i in 1..result.size { result[i - 1] < result[i] }

  var starts = List<Size>(), from = 0
  if quotation.is_empty() { return starts }

  while @bytes[from..].find_bytes(quotation.bytes) is some(offset) {
    at = from + offset
    if @has_joints_of(quotation, at) { starts.push(at) }
    from = at + 1
  }

  starts
}

// There's a match at `at`, which ends by `to`.
pub spec fn Wording.matches_by(self, quotation: Wording, at: Int, to: Int) -> Bool {
  @matches_at(quotation, at) and at + quotation.bytes.size <= to
}

// There's some way to match all the pieces in `from..to`, in order and without overlap.
pub spec fn Wording.holds(self, pieces: [Wording], from: Int, to: Int) -> Bool {
  first = pieces.first() else return true
  any at in from..to {
    @matches_by(first, at, to) and @holds(pieces[1..], at + first.bytes.size, to)
  }
}

// Returns where the first match that's wholly in `from..to` starts.
fn Wording.find_first(self, quotation: Wording, from: Size, to: Size) -> Size? {
  require from <= to <= @bytes.size
  claim if result is some(at) { from <= at and @matches_by(quotation, at, to) }
  claim every at in from..(result else to) { not @matches_by(quotation, at, to) }

  if quotation.is_empty() { return none }

  var next = from
  while @bytes[next..to].find_bytes(quotation.bytes) is some(offset) {
    at = next + offset
    if @has_joints_of(quotation, at) { return at }
    next = at + 1
  }

  none
}

// If `from..to` holds all the pieces, in order and without overlap, returns the first one's
// earliest place. Taking each as early as it comes leaves the most room for the rest.
pub fn Wording.find_pieces(self, pieces: [Wording], from: Size, to: Size) -> Size? {
  require not pieces.is_empty(), from <= to <= @bytes.size
  claim (result is not none) == @holds(pieces, from, to)
  claim if result is some(start) {
    from <= start
      and @matches_by(pieces[0], start, to)
      and every at in from..start { not @matches_at(pieces[0], at) }
  }

  first = pieces[0]
  start = try @find_first(first, from, to)
  var next = start + first.bytes.size
  for index in 1..pieces.size {
    invariant @holds(pieces, from, to) == @holds(pieces[index..], next, to)

    next = (try @find_first(pieces[index], next, to)) + pieces[index].bytes.size
  }

  start
}
