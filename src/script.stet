// A script's paragraphs and sentences, and the passages in them that match a quotation.
import ./characters
import ./sentences
import ./wording { Wording }

pub type Script { pub readonly paragraphs: List<Paragraph> }
  // Reading order is the order of the numbers, and no number names two paragraphs.
  claim every later in 0..@paragraphs.size {
    every earlier in 0..later { @paragraphs[earlier].number < @paragraphs[later].number }
  }

pub fn Script.new(take paragraphs: List<Paragraph>) -> Script {
  proved require every later in 0..paragraphs.size {
    every earlier in 0..later { paragraphs[earlier].number < paragraphs[later].number }
  }

  Script { paragraphs }
}

pub type Paragraph {
  pub readonly number: Int,
  pub readonly wording: Wording,
  pub readonly sentences: List<Sentence>,
}
  // What's searched is the wording of each sentence in turn, and nothing else.
  claim @wording.bytes == @sentences.flat_map(sentence => wording.bytes_for(sentence.text))
  claim @wording.joints == @sentences.flat_map(sentence => wording.joints_for(sentence.text))
  claim @wording.tied == @sentences.flat_map(sentence => wording.tied_for(sentence.text))
  // All of the wording is in some sentence.
  claim @wording.bytes.size == (@sentences.last()?.end else 0)
  // Each sentence ends where its own wording does.
  claim every index, sentence in @sentences {
    start = if index == 0 { 0 } else { @sentences[index - 1].end }
    sentence.end == start + wording.bytes_for(sentence.text).size
  }
  // No part of it is in two.
  claim every later in 0..@sentences.size {
    every earlier in 0..later { @sentences[earlier].end <= @sentences[later].end }
  }

// `text` is as the script has it, and `end` is where the sentence ends in its paragraph's wording.
pub data Sentence { text: Text, end: Size }

// Whole sentences, from `first` to `last`. All three fields are indexes, not the script's numbers.
pub data Span { paragraph: Size, first: Size, last: Size }

// Whether it ends before `later` begins.
pub fn Span.is_before(self, later: Span) -> Bool {
  (@paragraph, @last) < (later.paragraph, later.first)
}

// One match for a quotation: the sentences that it touches, and where it starts in the wording.
pub data Passage { span: Span, start: Size }

// No marks are cut off as a sentence by themselves.
spec fn Paragraph.has_no_scraps(self) -> Bool {
  @sentences.size == 1 or every sentence in @sentences { characters.has_word(sentence.text) }
}

pub spec fn Script.has_no_scraps(self) -> Bool {
  every paragraph in @paragraphs { paragraph.has_no_scraps() }
}

pub fn Paragraph.new(number: Int, text: Str) -> Paragraph {
  claim result.number == number
  claim result.has_no_scraps()
  claim result.sentences.flat_map(sentence => sentence.text.bytes) == text.bytes

  Paragraph.of_sentences(number, sentences.split(text))
}

pub fn Paragraph.of_sentences(number: Int, texts: [Str]) -> Paragraph {
  claim result.number == number
  claim result.sentences.flat_map(sentence => sentence.text.bytes)
    == texts.flat_map(text => text.bytes)
  claim result.sentences.size == texts.size
  claim every index, text in texts { result.sentences[index].text == text }

  var whole = Wording.empty(), found = List<Sentence>()
  for sentence in texts {
    whole.add(sentence)
    found.push(Sentence { text: sentence, end: whole.bytes.size })
  }

  Paragraph { number, wording: whole, sentences: found }
}

pub spec fn Paragraph.is_in_sentence(self, at: Int, index: Int) -> Bool {
  0 <= index < @sentences.size
    and at < @sentences[index].end
    and (index == 0 or @sentences[index - 1].end <= at)
}

// Returns the index of the sentence that holds this byte of the wording.
fn Paragraph.sentence_at(self, at: Int) -> Size {
  @sentences.partition_point(sentence => sentence.end <= at)
}

// Returns the index of the paragraph that has this number.
pub fn Script.find_paragraph(self, number: Int) -> Int? {
  @paragraphs.find_where(paragraph => paragraph.number == number)
}

// The quotation matches there, and the span runs from the sentence where the match starts to the
// one where it ends.
pub spec fn Script.is_match(self, passage: Passage, quotation: Wording) -> Bool {
  paragraph = @paragraphs.get(passage.span.paragraph) else return false
  paragraph.wording.matches_at(quotation, passage.start)
    and paragraph.is_in_sentence(passage.start, passage.span.first)
    and paragraph.is_in_sentence(passage.start + quotation.bytes.size - 1, passage.span.last)
}

// Whether `passages` has each match in the paragraphs at `from..to` once, and nothing else.
pub spec fn Script.has_exactly(
  self,
  passages: [Passage],
  quotation: Wording,
  from: Int,
  to: Int,
) -> Bool {
  are_matches = every passage in passages {
    from <= passage.span.paragraph < to and @is_match(passage, quotation)
  }

  are_all = every index, paragraph in @paragraphs {
    every at in 0..paragraph.wording.bytes.size {
      if from <= index < to and paragraph.wording.matches_at(quotation, at) {
        any passage in passages { passage.span.paragraph == index and passage.start == at }
      }
    }
  }

  are_in_order = every i in 1..passages.size {
    (passages[i - 1].span.paragraph, passages[i - 1].start)
      < (passages[i].span.paragraph, passages[i].start)
  }

  are_matches and are_all and are_in_order
}

pub fn Script.passages_in(self, index: Size, quotation: Wording) -> List<Passage> {
  require index < @paragraphs.size
  claim @has_exactly(result, quotation, index, index + 1)

  paragraph = @paragraphs[index]
  paragraph.wording.find_all(quotation).map(start => {
    first = paragraph.sentence_at(start)
    last = paragraph.sentence_at(start + quotation.bytes.size - 1)
    Passage { span: Span { paragraph: index, first, last }, start }
  })
}

pub fn Script.passages(self, quotation: Wording) -> List<Passage> {
  claim @has_exactly(result, quotation, 0, @paragraphs.size)

  var passages = List<Passage>()
  for index in 0..@paragraphs.size { passages.append(@passages_in(index, quotation)) }

  passages
}

pub fn Script.is_partial(self, passage: Passage, quotation: Wording) -> Bool {
  @paragraphs[passage.span.paragraph].wording.is_partial_at(quotation, passage.start)
}

pub fn Script.text_of(self, span: Span) -> Text {
  claim result.bytes == @paragraphs[span.paragraph].sentences[span.first..span.last + 1].flat_map(
    sentence => sentence.text.bytes
  )

  sentences = @paragraphs[span.paragraph].sentences[span.first..span.last + 1]
  sentences.map(sentence => sentence.text).join("")
}

pub fn Paragraph.text(self) -> Text {
  claim result.bytes == @sentences.flat_map(sentence => sentence.text.bytes)

  @sentences.map(sentence => sentence.text).join("")
}
