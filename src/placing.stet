// Decides which passage a cue means, or that it can't be told.
import ./script { Passage, Script }
import ./wording { Wording }

pub type Placement = in_place(Passage) | moved(Passage) | refused(Refusal)

pub type Refusal =
  | repeated(List<Passage>)   // the named paragraph has the quotation in different sentences
  | ambiguous(List<Passage>)  // the cue is stale, and several passages match
  | not_found                 // the cue is stale, and none does

spec fn Placement.passages(self) -> [Passage] {
  match self {
    :in_place(passage) | :moved(passage) => [passage]
    :refused(:repeated(passages) | :ambiguous(passages)) => passages
    :refused(:not_found) => []
  }
}

spec fn is_stale(script: Script, number: Int, quotation: Wording) -> Bool {
  every paragraph in script.paragraphs {
    every at in 0..paragraph.wording.bytes.size {
      not (paragraph.number == number and paragraph.wording.matches_at(quotation, at))
    }
  }
}

// Places a cue that names paragraph `number`. It's also stale if there's no such paragraph.
pub fn place(script: Script, number: Int, quotation: Wording) -> Placement {
  // A cue stays with its paragraph exactly when it isn't stale.
  claim (result is :in_place(_) | :refused(:repeated(_))) == not is_stale(script, number, quotation)
  claim if result is :in_place(passage) {
    script.is_match(passage, quotation)
      and script.paragraphs[passage.span.paragraph].number == number
  }

  // A stale cue's fate depends on how many matches the whole script has, and it comes with them
  // all.
  claim if is_stale(script, number, quotation) {
    script.has_exactly(result.passages(), quotation, 0, script.paragraphs.size)
  }

  claim if result is :refused(:ambiguous(candidates)) { candidates.size >= 2 }

  // The narrator is never sent to one place when the proofer may have meant another.
  claim if result is :moved(chosen) {
    every index, paragraph in script.paragraphs {
      every at in 0..paragraph.wording.bytes.size {
        if paragraph.wording.matches_at(quotation, at) {
          index == chosen.span.paragraph and at == chosen.start
        }
      }
    }
  }

  if script.find_paragraph(number) is some(index) {
    here = script.passages_in(index, quotation)
    if here.first() is some(first) {
      is_one_retake = here.all(passage => passage.span == first.span)
      return if is_one_retake { :in_place(first) } else { :refused(:repeated(here)) }
    }
  }

  candidates = script.passages(quotation)
  match candidates {
    [] => :refused(:not_found)
    [only] => :moved(only)
    else => :refused(:ambiguous(candidates))
  }
}
