// A script as it's heard, with the way back to the script as it's written.
import ./ear
import ./script { Paragraph, Passage, Script }
import ./wording { Wording }

pub type Heard {
  pub readonly script: Script,
  places: List<List<Size>>,  // for each paragraph, what `written_places` returns
}

// The two have the same paragraphs and sentences, so a Span means the same in both.
pub spec fn is_respelling_of(heard: Script, written: Script) -> Bool {
  heard.paragraphs.size == written.paragraphs.size
    and every index, paragraph in written.paragraphs {
      respelling = heard.paragraphs[index]
      respelling.number == paragraph.number
        and respelling.sentences.size == paragraph.sentences.size
        and every at, sentence in paragraph.sentences {
          respelling.sentences[at].text == ear.respelled(sentence.text)
        }
    }
}

fn respelled_paragraph(written: Paragraph) -> Paragraph {
  texts = written.sentences.map(sentence => ear.respelled(sentence.text))
  Paragraph.of_sentences(written.number, texts.map(text => text[..]))
}

fn respelled_script(written: Script) -> Script {
  claim is_respelling_of(result, written)

  Script(written.paragraphs.map(paragraph => respelled_paragraph(paragraph)))
}

// Returns where each byte of the heard wording, and then its end, is in the written one. Respelling
// only drops characters and takes accents off them, so the rest pair up in order.
fn written_places(written: Wording, heard: Wording) -> List<Size> {
  var places = List<Size>(), at = 0
  while written.bytes.decode_char(at) is some((c, size)) {
    if heard.bytes.decode_char(places.size) is some((next, next_size))
        and next == ear.unaccented(c) {
      places.grow_by(next_size, at)
    }

    at += size
  }

  places.push(at)
  places
}

pub fn Heard.of(written: Script) -> Heard {
  claim is_respelling_of(result.script, written)

  respelled = respelled_script(written)
  places = List.filled_by(written.paragraphs.size, index => {
    written_places(written.paragraphs[index].wording, respelled.paragraphs[index].wording)
  })

  Heard { script: respelled, places }
}

// Returns where a match by ear starts in the written paragraph's wording.
pub fn Heard.written_start(self, passage: Passage) -> Size {
  @places[passage.span.paragraph][passage.start]
}

// Whether this place in a heard paragraph is beside a mark that ties the written one together.
spec fn Heard.is_at_tie(self, written: Script, index: Int, at: Int) -> Bool {
  paragraph = written.paragraphs.get(index) else return false
  places = @places.get(index) else return false
  place = places.get(at) else return false
  place <= paragraph.wording.bytes.size and paragraph.wording.is_at_tie(place)
}

pub spec fn Heard.cuts_a_tie(self, written: Script, passage: Passage, quotation: Wording) -> Bool {
  @is_at_tie(written, passage.span.paragraph, passage.start)
    or @is_at_tie(written, passage.span.paragraph, passage.start + quotation.bytes.size)
}

// Only the written script still has the marks that tie a word or a number together.
pub fn Heard.is_partial(self, written: Script, passage: Passage, quotation: Wording) -> Bool {
  claim result == @cuts_a_tie(written, passage, quotation)

  index = passage.span.paragraph
  text = written.paragraphs[index].wording
  text.is_at_tie(@written_start(passage))
    or text.is_at_tie(@places[index][passage.start + quotation.bytes.size])
}
