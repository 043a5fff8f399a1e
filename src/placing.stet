// Decides which passage a cue means, or that it can't be told.
import ./script { Passage, Script }
import ./wording { Wording }

pub type Placement = in_place(Passage) | moved(Passage) | refused(Refusal)

pub type Refusal =
  | repeated(List<Passage>)   // the named paragraph has the quotation in different sentences
  | ambiguous(List<Passage>)  // the cue is stale, and several passages match
  | not_found                 // the cue is stale, and none does

// Places a cue that names paragraph `number`. It's also stale if there's no such paragraph.
pub fn place(script: Script, number: Int, quotation: Wording) -> Placement {
  if script.find_paragraph(number) is some(index) {
    here = script.passages_in(index, quotation)
    if here.first() is some(first) {
      is_one_retake = here.all(passage => passage.span == first.span)
      return if is_one_retake { :in_place(first) } else { :refused(:repeated(here)) }
    }
  }

  candidates = script.passages(quotation)
  match candidates {
    [] => :refused(:not_found)
    [only] => :moved(only)
    else => :refused(:ambiguous(candidates))
  }
}
