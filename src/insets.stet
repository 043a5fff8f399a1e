// Finds a paragraph's insets: the speeches, asides and list numbers that have stops of their own,
// which don't end the sentence around them.
import unicode
import ./characters
import ./endings { Ending }
import ./lines

type Kind = speech | aside | list_number

// `open` and `close` are where its first and last characters are in the paragraph.
pub type Inset { kind: Kind, open: Size, close: Size }

fn Inset.new(kind: Kind, open: Size, close: Size) -> Inset { Inset { kind, open, close } }

// Returns them in the order that they open. They may nest or overlap.
pub fn find_all(paragraph: Str) -> List<Inset> {
  found = speeches_before_lowercase(paragraph) + asides(paragraph) + list_numbers(paragraph)
  found.sorted_by(inset => inset.open)
}

// Finds the speeches in double marks whose next word is in lowercase.
fn speeches_before_lowercase(paragraph: Str) -> List<Inset> {
  var found = List<Inset>(), awaiting_word = List<Inset>()
  var open_curly = List<Size>(), open_straight: Size? = none
  for (at, c) in unicode.char_indices(paragraph) {
    if c == '“' {
      open_curly.push(at)
    } else if c == '”' {
      for open in open_curly { awaiting_word.push(Inset(:speech, open, at)) }
      open_curly.clear()
    } else if c == '"' {
      match open_straight.take() {
        some(open) => awaiting_word.push(Inset(:speech, open, at))
        none => open_straight = at
      }
    } else if not awaiting_word.is_empty() and characters.is_alphanumeric_not_mark(c) {
      if unicode.is_lower(c) { found.extend(awaiting_word) }
      awaiting_word.clear()
    }
  }

  found
}

// Finds the pairs of round and of square brackets. Each shape is paired separately, so that a stray
// bracket can't undo a pair of the other shape.
fn asides(paragraph: Str) -> List<Inset> {
  var found = List<Inset>(), open_round = List<Size>(), open_square = List<Size>()
  for (at, c) in unicode.char_indices(paragraph) {
    match c {
      '(' | '（' => open_round.push(at)
      '[' | '［' => open_square.push(at)
      ')' | '）' => if open_round.pop() is some(open) { found.push(Inset(:aside, open, at)) }
      ']' | '］' => if open_square.pop() is some(open) { found.push(Inset(:aside, open, at)) }
      else => {}
    }
  }

  found
}

// Reads one or two digits and a full stop.
fn parse_list_number(word: Str) -> Int? {
  digits = characters.trim_end_emphasis(try word.strip_suffix("."))
  if digits.size <= 2 { lines.parse_number(digits) } else { none }
}

// A list starts with its paragraph, or at 1 after a colon, and then counts up.
fn list_numbers(paragraph: Str) -> List<Inset> {
  var found = List<Inset>(), last: Int? = none, rest = paragraph
  while not rest.is_empty() {
    before = paragraph[..paragraph.size - rest.size]
    (spaces, from_word) = unicode.split_prefix_where(rest, c => c.is_space())
    (word, after) = unicode.split_prefix_where(from_word, c => not c.is_space())
    rest = after

    number = parse_list_number(word) else continue
    if before.is_empty() or (number == 1 and before.ends_with(":")) or last == number - 1 {
      open = before.size + spaces.size
      found.push(Inset(:list_number, open, open + word.size - 1))
      last = number
    }
  }

  found
}

// Follows a sentence's insets as its endings are read, in order.
pub type InsetTracker { remaining: [Inset] }

// `insets` are from `find_all`. One that opens before the sentence's first word doesn't count, so
// it's divided at its stops like any other text.
pub fn InsetTracker.new(insets: [Inset], first_word: Size) -> InsetTracker {
  InsetTracker { remaining: insets_from(insets, first_word) }
}

fn insets_from(insets: [Inset], at: Size) -> [Inset] {
  insets[insets.partition_point(inset => inset.open < at)..]
}

// Reads on to this ending, and returns whether it's inside an inset.
pub fn InsetTracker.encloses(edit self, ending: Ending) -> Bool {
  while @remaining.first() is some(inset) {
    if not inset.has_closed_by(ending) { return inset.open < ending.stop }
    @remaining = @remaining[1..]
  }

  false
}

fn Inset.has_closed_by(self, ending: Ending) -> Bool {
  match @kind {
    :speech | :list_number => @close < ending.stop
    :aside => @close < ending.end  // It may close after the stop, along with its sentence.
  }
}

pub fn InsetTracker.has_list_number_at(self, at: Size) -> Bool {
  next = insets_from(@remaining, at).first() else return false
  next.kind is :list_number and next.open == at
}
