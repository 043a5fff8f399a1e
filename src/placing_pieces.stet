// The third step of placing by ear, for a quotation whose dots divide it into pieces.
part of placing

// The quotation has two or more pieces, and a sentence of the named paragraph holds them.
spec fn fits_in_pieces(script: Script, number: Int, pieces: [Wording]) -> Bool {
  pieces.size >= 2 and any paragraph in script.paragraphs {
    paragraph.number == number
      and any at in 0..paragraph.sentences.size { sentence_holds(paragraph, at, pieces) }
  }
}

spec fn Placement.is_right_for_pieces(
  self,
  script: Script,
  number: Int,
  pieces: [Wording],
) -> Bool {
  passages: [Passage] = match self {
    :in_place(passage) => [passage]
    :refused(:repeated(candidates)) if candidates.size >= 2 => candidates
    else => return false
  }

  index = passages[0].span.paragraph
  script.paragraphs.get(index)?.number == number and are_holders(script, passages, index, pieces)
}

// Places a quotation that leaves words out, which is only looked for in the paragraph it names.
fn place_pieces(script: Script, number: Int, pieces: [Wording]) -> Placement? {
  claim (result is not none) == fits_in_pieces(script, number, pieces)
  claim if result is some(found) { found.is_right_for_pieces(script, number, pieces) }

  if pieces.size < 2 { return none }
  choose(sentences_holding(script, try script.find_paragraph(number), pieces))
}

spec fn sentence_holds(paragraph: Paragraph, index: Int, pieces: [Wording]) -> Bool {
  0 <= index < paragraph.sentences.size
    and paragraph.wording.holds(
      pieces,
      if index == 0 { 0 } else { paragraph.sentences[index - 1].end },
      paragraph.sentences[index].end,
    )
}

// Whether `passages` has each sentence of the paragraph at `index` that holds the pieces once, and
// nothing else.
spec fn are_holders(script: Script, passages: [Passage], index: Int, pieces: [Wording]) -> Bool {
  paragraph = script.paragraphs.get(index) else return false
  are_holders = every passage in passages {
    passage.span.paragraph == index
      and passage.span.last == passage.span.first
      and sentence_holds(paragraph, passage.span.first, pieces)
  }

  are_all = every at in 0..paragraph.sentences.size {
    if sentence_holds(paragraph, at, pieces) {
      any passage in passages { passage.span.first == at }
    }
  }

  are_in_order = every i in 1..passages.size { passages[i - 1].span.first < passages[i].span.first }
  are_holders and are_all and are_in_order
}

// Returns a passage for each of the paragraph's sentences that holds all the pieces.
fn sentences_holding(script: Script, index: Size, pieces: [Wording]) -> List<Passage> {
  require index < script.paragraphs.size, not pieces.is_empty()
  claim are_holders(script, result, index, pieces)

  paragraph = script.paragraphs[index]
  var passages = List<Passage>(), from = 0
  for at, sentence in paragraph.sentences {
    if paragraph.wording.find_pieces(pieces, from, sentence.end) is some(start) {
      passages.push(Passage { span: Span { paragraph: index, first: at, last: at }, start })
    }

    from = sentence.end
  }

  passages
}
