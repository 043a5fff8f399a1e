// Reads a script, and finds the passages in it that match a quotation.
import ./characters
import ./ear
import ./lines
import ./sentences
import ./wording { Wording }

pub type Script { pub readonly paragraphs: List<Paragraph> }
  // Reading order is the order of the numbers, and no number names two paragraphs.
  claim every later in 0..@paragraphs.size {
    every earlier in 0..later { @paragraphs[earlier].number < @paragraphs[later].number }
  }

pub type Paragraph {
  pub readonly number: Int,
  pub readonly wording: Wording,
  pub readonly sentences: List<Sentence>,
}
  // What's searched is the wording of each sentence in turn, and nothing else.
  claim @wording.bytes == @sentences.flat_map(sentence => wording.bytes_for(sentence.text))
  claim @wording.joints == @sentences.flat_map(sentence => wording.joints_for(sentence.text))
  claim @wording.tied == @sentences.flat_map(sentence => wording.tied_for(sentence.text))
  // All of the wording is in some sentence.
  claim @wording.bytes.size == (@sentences.last()?.end else 0)
  // Each sentence ends where its own wording does.
  claim every index, sentence in @sentences {
    start = if index == 0 { 0 } else { @sentences[index - 1].end }
    sentence.end == start + wording.bytes_for(sentence.text).size
  }
  // No part of it is in two.
  claim every later in 0..@sentences.size {
    every earlier in 0..later { @sentences[earlier].end <= @sentences[later].end }
  }

// `text` is as the script has it, and `end` is where the sentence ends in its paragraph's wording.
pub data Sentence { text: Text, end: Size }

// Whole sentences, from `first` to `last`. All three fields are indexes, not the script's numbers.
pub data Span { paragraph: Size, first: Size, last: Size }

// One match for a quotation: the sentences that it touches, and where it starts in the wording.
pub data Passage { span: Span, start: Size }

pub data Error { line: Int, problem: Problem }

pub type Problem =
  | not_utf8
  | unnumbered
  | out_of_order(number: Int, previous: Int)
  | doubtful_number(Int)  // it may be a paragraph's number, or text that wrapping put there

// A paragraph as the file has it. `line` is where it starts, and `lines` leave out its number.
data Block { line: Int, number: Int, lines: List<Text> }

// No marks are cut off as a sentence by themselves.
spec fn Paragraph.has_no_scraps(self) -> Bool {
  @sentences.size == 1 or every sentence in @sentences { characters.has_word(sentence.text) }
}

pub spec fn Script.has_no_scraps(self) -> Bool {
  every paragraph in @paragraphs { paragraph.has_no_scraps() }
}

pub fn Paragraph.new(number: Int, text: Str) -> Paragraph {
  claim result.number == number
  claim result.has_no_scraps()
  claim result.sentences.flat_map(sentence => sentence.text.bytes) == text.bytes

  Paragraph.of_sentences(number, sentences.split(text))
}

fn Paragraph.of_sentences(number: Int, texts: [Str]) -> Paragraph {
  claim result.number == number
  claim result.sentences.flat_map(sentence => sentence.text.bytes)
    == texts.flat_map(text => text.bytes)
  claim result.sentences.size == texts.size
  claim every index, text in texts { result.sentences[index].text == text }

  var whole = Wording.empty(), found = List<Sentence>()
  for sentence in texts {
    whole.add(sentence)
    found.push(Sentence { text: sentence, end: whole.bytes.size })
  }

  Paragraph { number, wording: whole, sentences: found }
}

fn Paragraph.respelled(self) -> Paragraph {
  texts = @sentences.map(sentence => ear.respelled(sentence.text))
  Paragraph.of_sentences(@number, texts.map(text => text[..]))
}

pub spec fn Script.is_respelling_of(self, written: Script) -> Bool {
  @paragraphs.size == written.paragraphs.size and every index, paragraph in written.paragraphs {
    heard = @paragraphs[index]
    heard.number == paragraph.number
      and heard.sentences.size == paragraph.sentences.size
      and every at, sentence in paragraph.sentences {
        heard.sentences[at].text == ear.respelled(sentence.text)
      }
  }
}

// The same paragraphs and sentences as they're heard, so a Span means the same in both scripts.
pub fn Script.respelled(self) -> Script {
  claim result.is_respelling_of(self)

  Script { paragraphs: @paragraphs.map(paragraph => paragraph.respelled()) }
}

pub spec fn Paragraph.is_in_sentence(self, at: Int, index: Int) -> Bool {
  0 <= index < @sentences.size
    and at < @sentences[index].end
    and (index == 0 or @sentences[index - 1].end <= at)
}

// Returns the index of the sentence that holds this byte of the wording.
fn Paragraph.sentence_at(self, at: Int) -> Size {
  @sentences.partition_point(sentence => sentence.end <= at)
}

// Returns the index of the paragraph that has this number.
pub fn Script.find_paragraph(self, number: Int) -> Int? {
  @paragraphs.find_where(paragraph => paragraph.number == number)
}

// The quotation matches there, and the span runs from the sentence where the match starts to the
// one where it ends.
pub spec fn Script.is_match(self, passage: Passage, quotation: Wording) -> Bool {
  paragraph = @paragraphs.get(passage.span.paragraph) else return false
  paragraph.wording.matches_at(quotation, passage.start)
    and paragraph.is_in_sentence(passage.start, passage.span.first)
    and paragraph.is_in_sentence(passage.start + quotation.bytes.size - 1, passage.span.last)
}

// Whether `passages` has each match in the paragraphs at `from..to` once, and nothing else.
pub spec fn Script.has_exactly(
  self,
  passages: [Passage],
  quotation: Wording,
  from: Int,
  to: Int,
) -> Bool {
  are_matches = every passage in passages {
    from <= passage.span.paragraph < to and @is_match(passage, quotation)
  }

  are_all = every index, paragraph in @paragraphs {
    every at in 0..paragraph.wording.bytes.size {
      if from <= index < to and paragraph.wording.matches_at(quotation, at) {
        any passage in passages { passage.span.paragraph == index and passage.start == at }
      }
    }
  }

  are_in_order = every i in 1..passages.size {
    (passages[i - 1].span.paragraph, passages[i - 1].start)
      < (passages[i].span.paragraph, passages[i].start)
  }

  are_matches and are_all and are_in_order
}

pub fn Script.passages_in(self, index: Size, quotation: Wording) -> List<Passage> {
  require index < @paragraphs.size
  claim @has_exactly(result, quotation, index, index + 1)

  paragraph = @paragraphs[index]
  paragraph.wording.find_all(quotation).map(start => {
    first = paragraph.sentence_at(start)
    last = paragraph.sentence_at(start + quotation.bytes.size - 1)
    Passage { span: Span { paragraph: index, first, last }, start }
  })
}

pub fn Script.passages(self, quotation: Wording) -> List<Passage> {
  claim @has_exactly(result, quotation, 0, @paragraphs.size)

  var passages = List<Passage>()
  for index in 0..@paragraphs.size { passages.append(@passages_in(index, quotation)) }

  passages
}

pub spec fn Paragraph.sentence_holds(self, index: Int, pieces: [Wording]) -> Bool {
  0 <= index < @sentences.size
    and @wording.holds(
      pieces,
      if index == 0 { 0 } else { @sentences[index - 1].end },
      @sentences[index].end,
    )
}

// Whether `passages` has each sentence of the paragraph at `index` that holds the pieces once, and
// nothing else.
pub spec fn Script.are_holders(self, passages: [Passage], index: Int, pieces: [Wording]) -> Bool {
  paragraph = @paragraphs.get(index) else return false
  are_holders = every passage in passages {
    passage.span.paragraph == index
      and passage.span.last == passage.span.first
      and paragraph.sentence_holds(passage.span.first, pieces)
  }

  are_all = every at in 0..paragraph.sentences.size {
    if paragraph.sentence_holds(at, pieces) {
      any passage in passages { passage.span.first == at }
    }
  }

  are_in_order = every i in 1..passages.size { passages[i - 1].span.first < passages[i].span.first }
  are_holders and are_all and are_in_order
}

// Returns a passage for each of the paragraph's sentences that holds all the pieces.
pub fn Script.sentences_holding(self, index: Size, pieces: [Wording]) -> List<Passage> {
  require index < @paragraphs.size, not pieces.is_empty()
  claim @are_holders(result, index, pieces)

  paragraph = @paragraphs[index]
  var passages = List<Passage>(), from = 0
  for at, sentence in paragraph.sentences {
    if paragraph.wording.find_pieces(pieces, from, sentence.end) is some(start) {
      passages.push(Passage { span: Span { paragraph: index, first: at, last: at }, start })
    }

    from = sentence.end
  }

  passages
}

pub fn Script.is_partial(self, passage: Passage, quotation: Wording) -> Bool {
  @paragraphs[passage.span.paragraph].wording.is_partial_at(quotation, passage.start)
}

pub fn Script.text_of(self, span: Span) -> Text {
  claim result.bytes == @paragraphs[span.paragraph].sentences[span.first..span.last + 1].flat_map(
    sentence => sentence.text.bytes
  )

  sentences = @paragraphs[span.paragraph].sentences[span.first..span.last + 1]
  sentences.map(sentence => sentence.text).join("")
}

pub fn Paragraph.text(self) -> Text {
  claim result.bytes == @sentences.flat_map(sentence => sentence.text.bytes)

  @sentences.map(sentence => sentence.text).join("")
}

spec fn Paragraph.is_wordless(self) -> Bool {
  every sentence in @sentences { not characters.has_word(sentence.text) }
}

pub spec fn Script.starts_with(self, span: Span) -> Bool {
  span.first == 0 and every index, paragraph in @paragraphs {
    if index < span.paragraph { paragraph.is_wordless() }
  }
}

// `sentence` is one whole sentence, and no word comes between it and `span`.
pub spec fn Script.is_just_before(self, sentence: Span, span: Span) -> Bool {
  paragraph = @paragraphs.get(sentence.paragraph) else return false
  sentence.first == sentence.last
    and if sentence.paragraph == span.paragraph {
      sentence.last + 1 == span.first
    } else {
      sentence.paragraph < span.paragraph
        and not paragraph.is_wordless()
        and sentence.last + 1 == paragraph.sentences.size
        and span.first == 0
        and every index, between in @paragraphs {
          if sentence.paragraph < index < span.paragraph { between.is_wordless() }
        }
    }
}

fn Paragraph.has_word(self) -> Bool {
  claim result == not @is_wordless()

  @sentences.any(sentence => characters.has_word(sentence.text))
}

// Returns none if the span starts with the script's first sentence.
pub fn Script.sentence_before(self, span: Span) -> Span? {
  require span.paragraph < @paragraphs.size, span.first < @paragraphs[span.paragraph].sentences.size
  claim (result is none) == @starts_with(span)
  claim if result is some(sentence) { @is_just_before(sentence, span) }

  if span.first > 0 {
    return Span { paragraph: span.paragraph, first: span.first - 1, last: span.first - 1 }
  }

  paragraph = try @paragraphs[..span.paragraph].find_last_where(earlier => earlier.has_word())
  last = @paragraphs[paragraph].sentences.size - 1
  Span { paragraph, first: last, last }
}

// Splits a line such as "[12] It rained." into its number and its text.
fn parse_first_line(line: Str) -> (Int, Str)? {
  (digits, text) = (try line.strip_prefix("[")).cut(']')
  (try lines.parse_number(digits), try text)
}

spec fn Block.has_line(self, index: Int) -> Bool { @line <= index + 1 < @line + @lines.size }

// The block is a numbered line of the file, and any that follow it, none of which is blank.
spec fn Block.is_from(self, file: [List<u8>]) -> Bool {
  1 <= @line
    and 1 <= @lines.size
    and @line - 1 + @lines.size <= file.size
    and parse_first_line(file[@line - 1].utf8_lossy()) is some((number, text))
    and number == @number
    and text == @lines[0]
    and every offset in 1..@lines.size {
      @lines[offset].bytes == file[@line - 1 + offset] and not lines.is_blank(@lines[offset])
    }
}

spec fn Block.is_ended(self, file: [List<u8>]) -> Bool {
  below = file.get(@line - 1 + @lines.size) else return true
  lines.is_blank(below.utf8_lossy())
}

fn is_numbered(line: [u8]) -> Bool { parse_first_line(line.utf8_lossy()) is not none }

// Whether every line is numbered, blank or a comment. A line below a numbered one is no comment.
fn has_paragraph_per_line(file: [List<u8>]) -> Bool {
  for index, line in file {
    text = line.utf8_lossy()
    is_comment = lines.is_comment(text) and (index == 0 or not is_numbered(file[index - 1]))
    if not (is_numbered(line) or lines.is_blank(text) or is_comment) { return false }
  }

  true
}

// In a script that's wrapped, only a blank line ends a paragraph, since wrapping can put anything
// at the start of a line.
fn read_blocks(file: [u8]) -> List<Block> {
  claim if succeeds {
    every later in 0..result.size {
      every earlier in 0..later { result[earlier].number < result[later].number }
    }
  }

  // No text is skipped, and no paragraph is cut short.
  spec all = lines.split(file)
  claim if succeeds {
    every index, line in all {
      lines.is_skipped(line) or any block in result { block.has_line(index) }
    }
  }

  claim if succeeds {
    every block in result {
      block.is_from(all)
        and if has_paragraph_per_line(all) { block.lines.size == 1 } else { block.is_ended(all) }
    }
  }

  file_lines = lines.split(file)
  is_wrapped = not has_paragraph_per_line(file_lines)
  var blocks = List<Block>(), is_in_paragraph = false
  for index, bytes in file_lines {
    invariant is_wrapped or not is_in_paragraph
    invariant every block in blocks { block.is_from(all) }
    invariant every at, block in blocks {
      if not is_wrapped {
        block.lines.size == 1
      } else if is_in_paragraph and at == blocks.size - 1 {
        block.line + block.lines.size == index + 1
      } else {
        block.is_ended(all)
      }
    }

    line = bytes.utf8() else fail Error { line: index + 1, problem: :not_utf8 }
    if lines.is_blank(line) {
      is_in_paragraph = false
    } else if is_in_paragraph {
      blocks[blocks.size - 1].lines.push(line)
    } else if parse_first_line(line) is some((number, text)) {
      if blocks.last() is some(previous) and number <= previous.number {
        fail Error { line: index + 1, problem: :out_of_order(number, previous.number) }
      }

      blocks.push(Block { line: index + 1, number, lines: [text] })
      is_in_paragraph = is_wrapped
    } else if not lines.is_comment(line) {
      fail Error { line: index + 1, problem: :unnumbered }
    }
  }

  blocks
}

// Any number that starts a line inside the block is one that no paragraph could have there.
spec fn Block.hides_no_paragraph(self, next: Int?) -> Bool {
  every offset in 1..@lines.size {
    if parse_first_line(@lines[offset]) is some((number, _)) {
      number <= @number or (next is some(limit) and limit <= number)
    }
  }
}

// Refuses a line that could be a paragraph whose blank line was left out. Guessing either way could
// send the narrator to the wrong paragraph. `next` is the number of the block below.
fn Block.check_wrapped_numbers(self, next: Int?) {
  claim succeeds == @hides_no_paragraph(next)

  for offset in 1..@lines.size {
    (number, _) = parse_first_line(@lines[offset]) else continue
    if @number < number and not (next is some(limit) and limit <= number) {
      fail Error { line: @line + offset, problem: :doubtful_number(number) }
    }
  }
}

// Any fault refuses the whole script, since text that was skipped could hold a second match.
pub fn parse(file: [u8]) -> Script {
  claim if succeeds {
    read_blocks(file) returns blocks
      and result.paragraphs.size == blocks.size
      and every index, paragraph in result.paragraphs {
        paragraph.number == blocks[index].number
          and paragraph.sentences.flat_map(sentence => sentence.text.bytes)
            == blocks[index].lines.join("\n")
      }
  }

  // No line that could begin a paragraph is joined to the one above.
  claim if succeeds {
    read_blocks(file) returns blocks
      and every index, block in blocks { block.hides_no_paragraph(blocks.get(index + 1)?.number) }
  }

  claim if succeeds { result.has_no_scraps() }

  blocks = read_blocks(file)
  for index, block in blocks { block.check_wrapped_numbers(blocks.get(index + 1)?.number) }

  Script { paragraphs: blocks.map(block => Paragraph(block.number, block.lines.join("\n"))) }
}
