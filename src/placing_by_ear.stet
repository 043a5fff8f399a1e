// Places a cue that may have been quoted by ear.
part of placing

import ./ear
import ./heard { Heard }

// If `is_by_ear`, no exact match was used, and the passages are those of the script as it's heard.
pub data Finding { placement: Placement, is_by_ear: Bool }

pub fn Finding.exact(take placement: Placement) -> Finding {
  Finding { placement, is_by_ear: false }
}

fn Finding.by_ear(take placement: Placement) -> Finding { Finding { placement, is_by_ear: true } }

// Uses the first step that finds anything. `heard` is `script` as it's heard.
pub fn place_by_ear(script: Script, heard: Heard, number: Int, quotation: Str) -> Finding {
  (exact, sound) = (Wording.of(quotation), ear.wording_of(quotation))
  if sound.is_empty() { return Finding.exact(place(script, number, exact)) }

  if place_in_paragraph(script, number, exact) is some(found) { return Finding.exact(found) }
  if place_in_paragraph(heard.script, number, sound) is some(found) { return Finding.by_ear(found) }

  pieces = ear.pieces_of(quotation)
  if place_pieces(heard.script, number, pieces) is some(found) { return Finding.by_ear(found) }

  place_stale_by_ear(script, heard, exact, sound)
}

// Places a quotation that leaves words out, which is only looked for in the paragraph it names.
fn place_pieces(script: Script, number: Int, pieces: [Wording]) -> Placement? {
  if pieces.size < 2 { return none }
  choose(script.sentences_holding(try script.find_paragraph(number), pieces))
}

fn place_stale_by_ear(script: Script, heard: Heard, exact: Wording, sound: Wording) -> Finding {
  candidates = heard.script.passages(sound)
  if candidates.is_empty() { return Finding.by_ear(:refused(:not_found)) }
  [only] = candidates else return Finding.by_ear(:refused(:ambiguous(candidates)))

  // Every exact match is one by ear, so this can only be the same passage.
  if script.passages_in(only.span.paragraph, exact).first() is some(same) {
    return Finding.exact(move_to(same, script.is_partial(same, exact)))
  }

  Finding.by_ear(move_to(only, heard.is_partial(script, only, sound)))
}
