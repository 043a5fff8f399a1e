// Writes an edit list as text.
import ./display { one_line }
import ./edit_list { EditList, Reason, Rejection, Retake }
import ./script { Passage, Problem, Script, Span }
import ./sheet { Fault }

table explain_fault(fault: Fault) -> Str {
  :not_utf8        => "the cue isn't valid UTF-8"
  :too_few_fields  => "expected PARAGRAPH | QUOTATION | CORRECTION (indent a line to continue a cue)"
  :too_many_fields => `the cue has more than three fields (write \| for a bar in the text)`
  :bad_number      => "the first field isn't a paragraph number"
  :no_quotation    => "the quotation is empty"
  :no_correction   => "the correction is empty"
}

pub fn explain_problem(problem: Problem) -> Text {
  match problem {
    :not_utf8 => "the script isn't valid UTF-8"
    :unnumbered => "expected a paragraph number, such as [12], at the start of the line"
    :out_of_order(number, previous) => "paragraph {number} can't follow paragraph {previous}"
    :doubtful_number(number) => "put a blank line above [{number}] if it starts a paragraph, or indent it if it's part of the text"
  }
}

fn explain_staleness(script: Script, number: Int) -> Text {
  if script.find_paragraph(number) is none { return "the script has no paragraph {number}" }
  "the quotation isn't in paragraph {number}"
}

fn explain(script: Script, reason: Reason) -> Text {
  match reason {
    :malformed(fault) => explain_fault(fault)
    :unplaced(cue, :repeated(passages)) => "the quotation appears {passages.size} times in paragraph {cue.paragraph}, so quote more of it"
    :unplaced(cue, :ambiguous(passages)) =>
      "{explain_staleness(script, cue.paragraph)}, and {passages.size} other passages match"
    :unplaced(cue, :not_found) =>
      "{explain_staleness(script, cue.paragraph)}, and no other passage matches"
  }
}

fn location(script: Script, span: Span) -> Text {
  paragraph = "Paragraph {script.paragraphs[span.paragraph].number}"
  if span.first == span.last { return "{paragraph}, sentence {span.first + 1}" }
  "{paragraph}, sentences {span.first + 1}-{span.last + 1}"
}

fn add_retake(edit out: Text, script: Script, number: Int, retake: Retake) {
  out.add("Retake {number}: {location(script, retake.span)}\n")
  out.add("  Read: {one_line(script.text_of(retake.span))}\n")
  for each in retake.edits {
    cue = each.cue
    moved = if each.is_moved { " (moved from paragraph {cue.paragraph})" } else { "" }
    out.add("  Line {cue.line}{moved}: {one_line(cue.quotation)}\n")
    out.add("    Fix: {one_line(cue.correction)}\n")
  }
}

fn add_candidates(edit out: Text, script: Script, candidates: [Passage]) {
  for same in candidates.chunks_by(passage => passage.span) {
    span = same[0].span
    count = if same.size > 1 { " ({same.size} matches)" } else { "" }
    out.add("  {location(script, span)}{count}: {one_line(script.text_of(span))}\n")
  }
}

fn add_rejection(edit out: Text, script: Script, rejection: Rejection) {
  out.add("Rejected line {rejection.entry.line}: {explain(script, rejection.reason)}\n")
  out.add("  Cue: {one_line(rejection.entry.text())}\n")
  if rejection.reason is :unplaced(_, :repeated(candidates) | :ambiguous(candidates)) {
    add_candidates(edit out, script, candidates)
  }
}

fn summary(list: EditList) -> Text {
  accepted = list.retakes.sum(retake => retake.edits.size)
  moved = list.retakes.sum(retake => retake.edits.count(each => each.is_moved))
  rejected = list.rejections.size
  cues = (accepted + rejected).with_noun("cue", "cues")
  retakes = list.retakes.size.with_noun("retake", "retakes")
  "{cues}: {accepted.with_commas()} accepted ({moved.with_commas()} moved) in {retakes}, "
    + "{rejected.with_commas()} rejected\n"
}

pub fn render(script: Script, list: EditList) -> Text {
  var out = ""
  for index, retake in list.retakes {
    add_retake(edit out, script, index + 1, retake)
    out.add("\n")
  }

  for rejection in list.rejections {
    add_rejection(edit out, script, rejection)
    out.add("\n")
  }

  out + summary(list)
}
