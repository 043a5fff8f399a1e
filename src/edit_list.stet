// Turns a sheet's entries into retakes in reading order, and rejections.
import ./placing
import ./script { Passage, Script, Span }
import ./sheet { Cue, Entry }
import ./wording { Wording }

pub data EditList { retakes: List<Retake>, rejections: List<Rejection> }

// Sentences to record in one go, with all the cues that quote from them.
pub data Retake { span: Span, edits: List<Edit> }

pub data Edit { cue: Cue, passage: Passage, is_moved: Bool }

pub data Rejection { entry: Entry, reason: Reason }
pub type Reason = malformed(sheet.Fault) | unplaced(Cue, placing.Refusal)

type Outcome = accepted(Edit) | rejected(Reason)

fn judge(script: Script, entry: Entry) -> Outcome {
  cue = entry.parse() catch fault { return :rejected(:malformed(fault)) }
  match placing.place(script, cue.paragraph, Wording.of(cue.quotation)) {
    :in_place(passage) => :accepted(Edit { cue, passage, is_moved: false })
    :moved(passage) => :accepted(Edit { cue, passage, is_moved: true })
    :refused(refusal) => :rejected(:unplaced(cue, refusal))
  }
}

// Whether `span` ends before `later` begins.
fn is_before(span: Span, later: Span) -> Bool {
  (span.paragraph, span.last) < (later.paragraph, later.first)
}

// Cues that share a sentence become one retake, and so does a chain of them.
fn combine(edits: [Edit]) -> List<Retake> {
  in_order = edits.sorted_by(each => {
    (each.passage.span.paragraph, each.passage.span.first, each.passage.start)
  })

  var retakes = List<Retake>()
  for next in in_order {
    span = next.passage.span
    if edit retakes.last() is some(retake) and not is_before(retake.span, span) {
      retake.span.last = max(retake.span.last, span.last)
      retake.edits.push(next)
    } else {
      retakes.push(Retake { span, edits: [next] })
    }
  }

  retakes
}

pub fn build(script: Script, entries: [Entry]) -> EditList {
  var edits = List<Edit>(), rejections = List<Rejection>()
  for entry in entries {
    match judge(script, entry) {
      :accepted(accepted) => edits.push(accepted)
      :rejected(reason) => rejections.push(Rejection { entry, reason })
    }
  }

  EditList { retakes: combine(edits), rejections }
}
