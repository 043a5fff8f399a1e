// Turns a sheet's entries into retakes in reading order, and rejections.
import ./heard { Heard }
import ./placing { Finding, Placement, Quotation }
import ./script { Passage, Script, Span }
import ./sheet { Cue, Entry }
import ./wording { Wording }

// `allows_by_ear` says that `--by-ear` was given, even if no cue needed it.
pub data EditList { retakes: List<Retake>, rejections: List<Rejection>, allows_by_ear: Bool }

// Sentences to record in one go, with all the cues that quote from them.
pub data Retake { span: Span, edits: List<Edit> }

// An accepted cue. `start` is where its match starts in the written paragraph's wording, however it
// was found. `is_by_ear` says that no exact match was used, as it does in a Finding.
pub data Edit { cue: Cue, span: Span, start: Size, is_moved: Bool, is_by_ear: Bool }

pub data Rejection { entry: Entry, reason: Reason }
pub type Reason = malformed(sheet.Fault) | unplaced(Cue, placing.Refusal)

pub spec fn all_edits(retakes: [Retake]) -> [Edit] { retakes.flat_map(retake => retake.edits) }

// Each retake ends before the next begins, so no sentence is in two of them.
pub spec fn are_in_reading_order(retakes: [Retake]) -> Bool {
  every i in 1..retakes.size {
    (earlier, later) = (retakes[i - 1].span, retakes[i].span)
    earlier.paragraph < later.paragraph
      or (earlier.paragraph == later.paragraph and earlier.last < later.first)
  }
}

pub spec fn Retake.has_its_sentences(self) -> Bool {
  every each in @edits {
    quoted = each.span
    quoted.paragraph == @span.paragraph
      and @span.first <= quoted.first
      and quoted.last <= @span.last
  }
}

pub spec fn Retake.has_no_other_sentences(self) -> Bool {
  not @edits.is_empty() and every sentence in @span.first..=@span.last {
    any each in @edits { each.span.first <= sentence <= each.span.last }
  }
}

spec fn follows_rules(script: Script, heard: Heard?, cue: Cue, finding: Finding) -> Bool {
  opaque
  match heard {
    some(as_heard) => Quotation.of(cue.quotation) returns _
      and finding.is_right(script, as_heard, cue.paragraph, Quotation.of(cue.quotation))
    none => not finding.is_by_ear
      and Wording.of(cue.quotation) returns _
      and finding.placement.is_right(script, cue.paragraph, Wording.of(cue.quotation))
  }
}

// The edit has this entry's cue, is where the rules put it, and is marked as moved or as by ear if
// it was.
pub spec fn Edit.is_right(self, script: Script, heard: Heard?, entry: Entry) -> Bool {
  opaque
  entry.parse() returns cue
    and cue == @cue
    and any passage: Passage { @is_placed_at(script, heard, passage) }
}

// The rules put the cue at `passage`. If that's by ear, the passage is one of the heard script.
spec fn Edit.is_placed_at(self, script: Script, heard: Heard?, passage: Passage) -> Bool {
  opaque
  placement: Placement = if @is_moved { :moved(passage) } else { :in_place(passage) }
  passage.span == @span
    and (@is_by_ear or passage.start == @start)
    and follows_rules(script, heard, @cue, Finding { placement, is_by_ear: @is_by_ear })
}

// The reason is true of this entry.
pub spec fn Reason.is_right(self, script: Script, heard: Heard?, entry: Entry) -> Bool {
  opaque
  match self {
    :malformed(named) => entry.parse() fails fault and fault == named
    :unplaced(named, refusal) => entry.parse() returns cue
      and cue == named
      and any is_by_ear: Bool {
        follows_rules(script, heard, cue, Finding { placement: :refused(refusal), is_by_ear })
      }
  }
}

type Outcome = accepted(Edit) | rejected(Reason)

fn find(script: Script, heard: Heard?, cue: Cue) -> Finding {
  claim follows_rules(script, heard, cue, result)

  match heard {
    some(as_heard) =>
      placing.place_by_ear(script, as_heard, cue.paragraph, Quotation.of(cue.quotation))
    none => Finding.exact(placing.place(script, cue.paragraph, Wording.of(cue.quotation)))
  }
}

fn judge(script: Script, heard: Heard?, entry: Entry) -> Outcome {
  claim if result is :accepted(accepted) { accepted.cue.line == entry.line }
  claim match result {
    :accepted(accepted) => accepted.is_right(script, heard, entry)
    :rejected(reason) => reason.is_right(script, heard, entry)
  }

  cue = entry.parse() catch fault { return :rejected(:malformed(fault)) }
  Finding { placement, is_by_ear } = find(script, heard, cue)
  match placement {
    :in_place(passage) | :moved(passage) => {
      start = if is_by_ear and heard is some(as_heard) {
        as_heard.written_start(passage)
      } else {
        passage.start
      }

      is_moved = placement is :moved(_)
      accepted = Edit { cue, span: passage.span, start, is_moved, is_by_ear }
      prove accepted.is_placed_at(script, heard, passage)
      :accepted(accepted)
    }
    :refused(refusal) => :rejected(:unplaced(cue, refusal))
  }
}

proof fn last_edits_come_last(retakes: [Retake]) {
  claim if retakes.last() is some(last) {
    all_edits(retakes) == all_edits(retakes[..retakes.size - 1]) + last.edits
  }
}

// Cues that share a sentence become one retake, and so does a chain of them.
fn combine(edits: [Edit]) -> List<Retake> {
  claim is_permutation(all_edits(result), edits)
  claim every each in edits {
    any retake in result { retake.edits.has(each) }
  }

  claim are_in_reading_order(result)
  claim every retake in result { retake.has_its_sentences() }
  claim every retake in result { retake.has_no_other_sentences() }

  in_order = edits.sorted_by(each => (each.span.paragraph, each.span.first, each.start))
  var retakes = List<Retake>()
  for at, next in in_order {
    invariant all_edits(retakes) == in_order[..at]
    invariant every each in in_order[..at] {
      any retake in retakes { retake.edits.has(each) }
    }

    invariant if retakes.last() is some(retake) {
      every later in in_order[at..] {
        (retake.span.paragraph, retake.span.first) <= (later.span.paragraph, later.span.first)
      }
    }

    proof last_edits_come_last(retakes)
    span = next.span
    if edit retakes.last() is some(retake) and not retake.span.is_before(span) {
      retake.span.last = max(retake.span.last, span.last)
      retake.edits.push(next)
    } else {
      retakes.push(Retake { span, edits: [next] })
    }
  }

  retakes
}

// With `heard`, which is the script as it's heard, cues are also matched by ear.
pub fn build(script: Script, entries: [Entry], heard: Heard? = none) -> EditList {
  // No cue is lost, repeated or invented.
  claim every line: Int {
    all_edits(result.retakes).count(each => each.cue.line == line)
        + result.rejections.count(rejection => rejection.entry.line == line)
      == entries.count(entry => entry.line == line)
  }

  claim every entry in entries {
    (any retake in result.retakes {
      any each in retake.edits { each.cue.line == entry.line }
    }) or any rejection in result.rejections { rejection.entry.line == entry.line }
  }

  // A cue in the list is one from the sheet, and is where the rules put it.
  claim every each in all_edits(result.retakes) {
    any entry in entries { each.is_right(script, heard, entry) }
  }

  // A cue is only rejected for a reason that's true of it.
  claim every rejection in result.rejections {
    entries.has(rejection.entry) and rejection.reason.is_right(script, heard, rejection.entry)
  }

  claim are_in_reading_order(result.retakes)
  claim every retake in result.retakes { retake.has_its_sentences() }
  claim every retake in result.retakes { retake.has_no_other_sentences() }

  var edits = List<Edit>(), rejections = List<Rejection>()
  for at, entry in entries {
    invariant every done in entries[..at] {
      (any each in edits { each.cue.line == done.line })
        or any rejection in rejections { rejection.entry.line == done.line }
    }

    match judge(script, heard, entry) {
      :accepted(accepted) => edits.push(accepted)
      :rejected(reason) => rejections.push(Rejection { entry, reason })
    }
  }

  EditList { retakes: combine(edits), rejections, allows_by_ear: heard is not none }
}
