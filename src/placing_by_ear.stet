// Places a cue that may have been quoted by ear.
part of placing

import ./ear
import ./heard { Heard }

// A quotation as it's written, as it's heard, and in the pieces that its dots divide it into.
pub data Quotation { exact: Wording, sound: Wording, pieces: List<Wording> }

pub fn Quotation.of(text: Str) -> Quotation {
  Quotation { exact: Wording.of(text), sound: ear.wording_of(text), pieces: ear.pieces_of(text) }
}

// If `is_by_ear`, no exact match was used, and the passages are those of the script as it's heard.
pub data Finding { placement: Placement, is_by_ear: Bool }

pub fn Finding.exact(take placement: Placement) -> Finding {
  Finding { placement, is_by_ear: false }
}

fn Finding.by_ear(take placement: Placement) -> Finding { Finding { placement, is_by_ear: true } }

spec fn Finding.is_right_if_stale(
  self,
  script: Script,
  heard: Heard,
  exact: Wording,
  sound: Wording,
) -> Bool {
  all = heard.script.paragraphs.size
  match @placement {
    :refused(:not_found) => heard.script.has_exactly([], sound, 0, all)
    :refused(:ambiguous(candidates)) =>
      candidates.size >= 2 and heard.script.has_exactly(candidates, sound, 0, all)
    :moved(passage) | :refused(:partial(passage)) => {
      index = passage.span.paragraph
      is_partial = @placement is :refused(_)
      if @is_by_ear {
        heard.script.has_exactly([passage], sound, 0, all)
          and script.has_exactly([], exact, index, index + 1)
          and is_partial == heard.cuts_a_tie(script, passage, sound)
      } else {
        script.is_match(passage, exact)
          and is_partial == script.is_partial(passage, exact)
          and any only: Passage {
            only.span.paragraph == index and heard.script.has_exactly([only], sound, 0, all)
          }
      }
    }
    :in_place(_) | :refused(:repeated(_)) => false
  }
}

// The four steps, as what has to be true of each answer.
pub spec fn Finding.is_right(
  self,
  script: Script,
  heard: Heard,
  number: Int,
  quotation: Quotation,
) -> Bool {
  (exact, sound, pieces) = (quotation.exact, quotation.sound, quotation.pieces)
  if sound.bytes.is_empty() or not is_stale(script, number, exact) {
    not @is_by_ear and @placement.is_right(script, number, exact)
  } else if not is_stale(heard.script, number, sound) {
    @is_by_ear and @placement.is_right(heard.script, number, sound)
  } else if fits_in_pieces(heard.script, number, pieces) {
    @is_by_ear and @placement.is_right_for_pieces(heard.script, number, pieces)
  } else {
    @is_right_if_stale(script, heard, exact, sound)
  }
}

// Uses the first step that finds anything. `heard` is `script` as it's heard.
pub fn place_by_ear(script: Script, heard: Heard, number: Int, quotation: Quotation) -> Finding {
  claim result.is_right(script, heard, number, quotation)

  // A cue that fits the paragraph it names, in any way, is never moved.
  claim if result.placement is :moved(_) {
    is_stale(script, number, quotation.exact)
      and is_stale(heard.script, number, quotation.sound)
      and (quotation.sound.is_empty() or not fits_in_pieces(heard.script, number, quotation.pieces))
  }

  // The narrator is never sent to one place when another sounds the same.
  claim if result.placement is :moved(chosen) and not quotation.sound.is_empty() {
    any only: Passage {
      only.span.paragraph == chosen.span.paragraph
        and heard.script.has_exactly([only], quotation.sound, 0, heard.script.paragraphs.size)
    }
  }

  // An exact match in the named paragraph settles it.
  claim if place_in_paragraph(script, number, quotation.exact) is some(found) {
    result.placement == found and not result.is_by_ear
  }

  Quotation { exact, sound, pieces } = quotation
  if sound.is_empty() { return Finding.exact(place(script, number, exact)) }

  if place_in_paragraph(script, number, exact) is some(found) { return Finding.exact(found) }
  if place_in_paragraph(heard.script, number, sound) is some(found) { return Finding.by_ear(found) }

  if place_pieces(heard.script, number, pieces) is some(found) { return Finding.by_ear(found) }

  place_stale_by_ear(script, heard, exact, sound)
}

// A cue that's accepted in its own paragraph without the option goes to the same place with it.
pub proof fn accepted_cues_stay(script: Script, heard: Heard, number: Int, quotation: Quotation) {
  claim if place(script, number, quotation.exact) returns placement {
    if placement is :in_place(_) {
      place_by_ear(script, heard, number, quotation) == Finding { placement, is_by_ear: false }
    }
  }
}

fn place_stale_by_ear(script: Script, heard: Heard, exact: Wording, sound: Wording) -> Finding {
  claim result.is_right_if_stale(script, heard, exact, sound)

  candidates = heard.script.passages(sound)
  if candidates.is_empty() { return Finding.by_ear(:refused(:not_found)) }
  [only] = candidates else return Finding.by_ear(:refused(:ambiguous(candidates)))

  // Every exact match is one by ear, so this can only be the same passage.
  if script.passages_in(only.span.paragraph, exact).first() is some(same) {
    return Finding.exact(move_to(same, script.is_partial(same, exact)))
  }

  Finding.by_ear(move_to(only, heard.is_partial(script, only, sound)))
}
