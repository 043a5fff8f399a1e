// Finds a retake's lead-in: the sentence before it, which the narrator records as a run-up.
import ./characters
import ./edit_list { Retake }
import ./script { Paragraph, Script, Span }
import ./script_file

// Returns the lead-in to the retake at `index`. No sentence is recorded twice, so a retake that
// comes straight after another has none.
pub fn find(script: Script, retakes: [Retake], index: Size) -> Span? {
  require index < retakes.size
  spec span = retakes[index].span
  claim if result is some(sentence) { is_just_before(script, sentence, span) }

  // The narrator never goes back over a sentence: a lead-in falls between two retakes.
  claim if result is some(sentence) {
    sentence.is_before(span) and (index == 0 or retakes[index - 1].span.is_before(sentence))
  }

  // It's only left out if no word comes before, or the retake above has reached its sentence.
  claim if result is none and not has_no_word_before(script, span) {
    index > 0 and any sentence: Span {
      above = retakes[index - 1].span
      is_just_before(script, sentence, span)
        and (sentence.paragraph, sentence.first) <= (above.paragraph, above.last)
    }
  }

  sentence = try sentence_before(script, retakes[index].span)
  if index == 0 or retakes[index - 1].span.is_before(sentence) { sentence } else { none }
}

// Whatever the script and the retakes are, a lead-in gives the narrator something to say.
pub proof fn lead_ins_have_words(file: [u8], retakes: List<Retake>, index: Size) {
  require index < retakes.size
  claim if script_file.parse(file) returns parsed {
    if find(parsed, retakes, index) is some(span) {
      characters.has_word(parsed.paragraphs[span.paragraph].sentences[span.first].text)
    }
  }
}

// Passes over paragraphs that have no word, such as scene breaks. Returns none if nothing else
// comes before the span.
fn sentence_before(script: Script, span: Span) -> Span? {
  require span.paragraph < script.paragraphs.size
  require span.first < script.paragraphs[span.paragraph].sentences.size
  claim (result is none) == has_no_word_before(script, span)
  claim if result is some(sentence) { is_just_before(script, sentence, span) }

  if span.first > 0 {
    return Span { paragraph: span.paragraph, first: span.first - 1, last: span.first - 1 }
  }

  paragraph = try script.paragraphs[..span.paragraph].find_last_where(earlier => has_word(earlier))
  last = script.paragraphs[paragraph].sentences.size - 1
  Span { paragraph, first: last, last }
}

fn has_word(paragraph: Paragraph) -> Bool {
  claim result == not is_wordless(paragraph)

  paragraph.sentences.any(sentence => characters.has_word(sentence.text))
}

spec fn is_wordless(paragraph: Paragraph) -> Bool {
  every sentence in paragraph.sentences { not characters.has_word(sentence.text) }
}

// The span starts its paragraph, and no earlier paragraph has a word.
spec fn has_no_word_before(script: Script, span: Span) -> Bool {
  span.first == 0 and every index, paragraph in script.paragraphs {
    if index < span.paragraph { is_wordless(paragraph) }
  }
}

// `sentence` is one whole sentence, and no word comes between it and `span`.
spec fn is_just_before(script: Script, sentence: Span, span: Span) -> Bool {
  paragraph = script.paragraphs.get(sentence.paragraph) else return false
  sentence.first == sentence.last
    and if sentence.paragraph == span.paragraph {
      sentence.last + 1 == span.first
    } else {
      sentence.paragraph < span.paragraph
        and not is_wordless(paragraph)
        and sentence.last + 1 == paragraph.sentences.size
        and span.first == 0
        and every index, between in script.paragraphs {
          if sentence.paragraph < index < span.paragraph { is_wordless(between) }
        }
    }
}
