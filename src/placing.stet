// Decides which passage a cue means, or that it can't be told.
part placing_by_ear, placing_pieces

import ./script { Paragraph, Passage, Script, Span }
import ./wording { Wording }

pub type Placement = in_place(Passage) | moved(Passage) | refused(Refusal)

pub type Refusal =
  | repeated(List<Passage>)   // the named paragraph has the quotation in different sentences
  | ambiguous(List<Passage>)  // the cue is stale, and several passages match
  | partial(Passage)          // the cue is stale, and its one match is part of a word or a number
  | not_found                 // the cue is stale, and nothing matches

pub fn Refusal.candidates(self) -> List<Passage> {
  match self {
    :repeated(passages) | :ambiguous(passages) => passages
    :partial(passage) => [passage]
    :not_found => []
  }
}

spec fn is_stale(script: Script, number: Int, quotation: Wording) -> Bool {
  every paragraph in script.paragraphs {
    every at in 0..paragraph.wording.bytes.size {
      not (paragraph.number == number and paragraph.wording.matches_at(quotation, at))
    }
  }
}

// The rules, as what has to be true of each answer.
pub spec fn Placement.is_right(self, script: Script, number: Int, quotation: Wording) -> Bool {
  match self {
    :in_place(passage) => {
      paragraph = script.paragraphs.get(passage.span.paragraph) else return false
      paragraph.number == number
        and script.is_match(passage, quotation)
        and every at in 0..paragraph.wording.bytes.size {
          if paragraph.wording.matches_at(quotation, at) {
            paragraph.is_in_sentence(at, passage.span.first)
              and paragraph.is_in_sentence(at + quotation.bytes.size - 1, passage.span.last)
          }
        }
    }
    :refused(:repeated(candidates)) => {
      first = candidates.first() else return false
      index = first.span.paragraph
      script.paragraphs.get(index)?.number == number
        and script.has_exactly(candidates, quotation, index, index + 1)
        and any other in candidates { other.span != first.span }
    }
    :moved(passage) => are_stale_matches([passage], script, number, quotation)
      and not script.is_partial(passage, quotation)
    :refused(:partial(passage)) => are_stale_matches([passage], script, number, quotation)
      and script.is_partial(passage, quotation)
    :refused(:ambiguous(candidates)) =>
      candidates.size >= 2 and are_stale_matches(candidates, script, number, quotation)
    :refused(:not_found) => are_stale_matches([], script, number, quotation)
  }
}

// The cue is stale, and these are all the matches in the script.
spec fn are_stale_matches(
  passages: [Passage],
  script: Script,
  number: Int,
  quotation: Wording,
) -> Bool {
  is_stale(script, number, quotation)
    and script.has_exactly(passages, quotation, 0, script.paragraphs.size)
}

// Decides among the matches in the paragraph that a cue names. Returns none if there aren't any.
fn choose(take here: List<Passage>) -> Placement? {
  first = try here.first()
  is_one_retake = here.all(passage => passage.span == first.span)
  if is_one_retake { :in_place(first) } else { :refused(:repeated(here)) }
}

// Returns none if the cue is stale.
fn place_in_paragraph(script: Script, number: Int, quotation: Wording) -> Placement? {
  claim (result is none) == is_stale(script, number, quotation)
  claim if result is some(placement) {
    placement is :in_place(_) | :refused(:repeated(_))
      and placement.is_right(script, number, quotation)
  }

  choose(script.passages_in(try script.find_paragraph(number), quotation))
}

fn move_to(only: Passage, is_partial: Bool) -> Placement {
  if is_partial { :refused(:partial(only)) } else { :moved(only) }
}

// Places a cue that names paragraph `number`. It's also stale if there's no such paragraph.
pub fn place(script: Script, number: Int, quotation: Wording) -> Placement {
  // This gives all the rules, including which passages come with each kind of answer.
  claim result.is_right(script, number, quotation)

  // A cue stays with its paragraph exactly when it isn't stale.
  claim (result is :in_place(_) | :refused(:repeated(_))) == not is_stale(script, number, quotation)

  // The narrator is never sent to one place when the proofer may have meant another.
  claim if result is :moved(chosen) {
    every index, paragraph in script.paragraphs {
      every at in 0..paragraph.wording.bytes.size {
        if paragraph.wording.matches_at(quotation, at) {
          index == chosen.span.paragraph and at == chosen.start
        }
      }
    }
  }

  // Placing by ear starts with the same step, and so gives the same answer.
  claim if result is :in_place(_) { place_in_paragraph(script, number, quotation) == result }

  if place_in_paragraph(script, number, quotation) is some(placement) { return placement }

  candidates = script.passages(quotation)
  match candidates {
    [] => :refused(:not_found)
    [only] => move_to(only, script.is_partial(only, quotation))
    else => :refused(:ambiguous(candidates))
  }
}
