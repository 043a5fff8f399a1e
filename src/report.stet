// Writes an edit list as text.
import ./display { one_line }
import ./edit_list { Edit, EditList, Reason, Rejection, Retake }
import ./lead_ins
import ./script { Script, Span }
import ./sheet { Fault }
import ./script_file { Problem }

table explain_fault(fault: Fault) -> Str {
  :not_utf8        => "the cue isn't valid UTF-8"
  :too_few_fields  => "expected PARAGRAPH | QUOTATION | CORRECTION (indent a line to continue a cue)"
  :too_many_fields => `the cue has more than three fields (write \| for a bar in the text)`
  :bad_number      => "the first field isn't a paragraph number"
  :no_quotation    => "the quotation is empty"
  :no_correction   => "the correction is empty"
}

pub fn explain_problem(problem: Problem) -> Text {
  match problem {
    :not_utf8 => "the script isn't valid UTF-8"
    :unnumbered => "expected a paragraph number, such as [12], at the start of the line"
    :out_of_order(number, previous) => "paragraph {number} can't follow paragraph {previous}"
    :doubtful_number(number) => "put a blank line above [{number}] if it starts a paragraph, or indent it if it's part of the text"
  }
}

fn explain_staleness(script: Script, number: Int) -> Text {
  if script.find_paragraph(number) is none { return "the script has no paragraph {number}" }
  "the quotation isn't in paragraph {number}"
}

fn explain(script: Script, reason: Reason) -> Text {
  match reason {
    :malformed(fault) => explain_fault(fault)
    :unplaced(cue, :repeated(passages)) => "the quotation appears {passages.size} times in paragraph {cue.paragraph}, so quote more of it"
    :unplaced(cue, :ambiguous(passages)) =>
      "{explain_staleness(script, cue.paragraph)}, and {passages.size} other passages match"
    :unplaced(cue, :partial(_)) => "{explain_staleness(script, cue.paragraph)}, and the only match is part of a longer word or number"
    :unplaced(cue, :not_found) =>
      "{explain_staleness(script, cue.paragraph)}, and no other passage matches"
  }
}

fn location(script: Script, span: Span) -> Text {
  claim result.starts_with("Paragraph {script.paragraphs[span.paragraph].number}, ")

  paragraph = "Paragraph {script.paragraphs[span.paragraph].number}"
  if span.first == span.last { return "{paragraph}, sentence {span.first + 1}" }
  "{paragraph}, sentences {span.first + 1}-{span.last + 1}"
}

proof fn listed_in_part(whole: [u8], part: [u8], line: Int) {
  about whole.contains(part), lists_line(part, line)
  claim if whole.contains(part) and lists_line(part, line) { lists_line(whole, line) }
}

proof fn rejected_in_part(whole: [u8], part: [u8], line: Int) {
  about whole.contains(part), rejects_line(part, line)
  claim if whole.contains(part) and rejects_line(part, line) { rejects_line(whole, line) }
}

fn joined(parts: [Text]) -> Text {
  claim every part in parts { result.contains(part) }

  var whole = ""
  for part in parts { whole.add(part) }

  whole
}

fn edit_text(each: Edit) -> Text {
  claim result.starts_with(match (each.is_moved, each.is_by_ear) {
    (false, false) => "  Line {each.cue.line}: "
    (false, true) => "  Line {each.cue.line} (by ear): "
    (true, false) => "  Line {each.cue.line} (moved from paragraph {each.cue.paragraph}): "
    (true, true) => "  Line {each.cue.line} (moved from paragraph {each.cue.paragraph}, by ear): "
  })

  claim lists_line(result, each.cue.line)
  claim result.ends_with("{one_line(each.cue.correction)}\n")

  cue = each.cue
  note = match (each.is_moved, each.is_by_ear) {
    (false, false) => ""
    (false, true) => " (by ear)"
    (true, false) => " (moved from paragraph {cue.paragraph})"
    (true, true) => " (moved from paragraph {cue.paragraph}, by ear)"
  }

  "  Line {cue.line}{note}: {one_line(cue.quotation)}\n    Fix: {one_line(cue.correction)}\n"
}

fn lead_in_text(script: Script, lead_in: Span, retake: Span) -> Text {
  claim result.starts_with(
    if lead_in.paragraph == retake.paragraph {
      "  Lead-in: "
    } else {
      "  Lead-in (paragraph {script.paragraphs[lead_in.paragraph].number}): "
    }
  )

  claim result.ends_with(": {one_line(script.text_of(lead_in))}\n")

  number = script.paragraphs[lead_in.paragraph].number
  note = if lead_in.paragraph == retake.paragraph { "" } else { " (paragraph {number})" }
  "  Lead-in{note}: {one_line(script.text_of(lead_in))}\n"
}

fn retake_text(script: Script, number: Int, retake: Retake, lead_in: Span?) -> Text {
  claim result.contains("Retake {number}: {location(script, retake.span)}\n")
  claim if lead_in is some(span) { result.contains(lead_in_text(script, span, retake.span)) }
  claim result.contains("  Read: {one_line(script.text_of(retake.span))}\n")
  claim every each in retake.edits { result.contains(edit_text(each)) }
  claim every each in retake.edits { lists_line(result, each.cue.line) }

  heading = "Retake {number}: {location(script, retake.span)}\n"
  run_up = if lead_in is some(span) { lead_in_text(script, span, retake.span) } else { "" }
  sentences = "  Read: {one_line(script.text_of(retake.span))}\n"
  joined([heading, run_up, sentences].list() + retake.edits.map(edit_text) + ["\n"])
}

fn candidate_text(script: Script, span: Span, matches: Int) -> Text {
  claim result.starts_with("  {location(script, span)}")
  claim result.ends_with(": {one_line(script.text_of(span))}\n")

  count = if matches > 1 { " ({matches} matches)" } else { "" }
  "  {location(script, span)}{count}: {one_line(script.text_of(span))}\n"
}

// Returns none if there's no such paragraph, or it has no text.
fn paragraph_text(script: Script, number: Int) -> Text? {
  text = one_line(script.paragraphs[try script.find_paragraph(number)].text())
  if text.is_empty() { none } else { "  Paragraph {number} reads: {text}\n" }
}

fn rejection_text(script: Script, rejection: Rejection, allows_by_ear: Bool) -> Text {
  claim rejects_line(result, rejection.entry.line)
  claim result.contains(
    "Rejected line {rejection.entry.line}: {explain(script, rejection.reason)}\n"
  )
  claim if rejection.reason is :unplaced(_, :partial(only)) {
    result.contains(candidate_text(script, only.span, 1))
  }

  claim if rejection.reason is :unplaced(_, :repeated(candidates) | :ambiguous(candidates)) {
    every same in candidates.chunks_by(passage => passage.span) {
      result.contains(candidate_text(script, same[0].span, same.size))
    }
  }

  claim if allows_by_ear and rejection.reason is :unplaced(cue, :not_found) {
    if paragraph_text(script, cue.paragraph) is some(text) { result.contains(text) }
  }

  var lines: List<Text> = [
    "Rejected line {rejection.entry.line}: {explain(script, rejection.reason)}\n",
    "  Cue: {one_line(rejection.entry.text())}\n",
  ]

  if rejection.reason is :unplaced(_, refusal) {
    candidates = refusal.candidates()
    runs = candidates.chunks_by(passage => passage.span)
    lines += runs.map(same => candidate_text(script, same[0].span, same.size))
  }

  if allows_by_ear and rejection.reason is :unplaced(cue, :not_found) {
    if paragraph_text(script, cue.paragraph) is some(text) { lines.push(text) }
  }

  joined(lines + ["\n"])
}

fn summary(list: EditList) -> Text {
  accepted = list.retakes.sum(retake => retake.edits.size)
  moved = list.retakes.sum(retake => retake.edits.count(each => each.is_moved))
  marked = list.retakes.sum(retake => retake.edits.count(each => each.is_by_ear))
  note = if list.allows_by_ear { ", {marked.with_commas()} by ear" } else { "" }
  rejected = list.rejections.size
  cues = (accepted + rejected).with_noun("cue", "cues")
  retakes = list.retakes.size.with_noun("retake", "retakes")
  "{cues}: {accepted.with_commas()} accepted ({moved.with_commas()} moved{note}) in {retakes}, "
    + "{rejected.with_commas()} rejected\n"
}

// The report has an edit for the cue that starts on this line of the sheet.
pub spec fn lists_line(report: [u8], line: Int) -> Bool {
  report.contains("  Line {line}: ")
    or report.contains("  Line {line} (moved from ")
    or report.contains("  Line {line} (by ear): ")
}

pub spec fn rejects_line(report: [u8], line: Int) -> Bool {
  report.contains("Rejected line {line}: ")
}

pub fn render(script: Script, list: EditList, with_lead_ins: Bool = false) -> Text {
  claim every index, retake in list.retakes {
    lead_in = if with_lead_ins { lead_ins.find(script, list.retakes, index) } else { none }
    result.contains(retake_text(script, index + 1, retake, lead_in))
  }

  claim every rejection in list.rejections {
    result.contains(rejection_text(script, rejection, list.allows_by_ear))
  }

  claim every retake in list.retakes {
    every each in retake.edits { lists_line(result, each.cue.line) }
  }

  claim every rejection in list.rejections { rejects_line(result, rejection.entry.line) }

  retakes = List.filled_by(list.retakes.size, index => {
    lead_in = if with_lead_ins { lead_ins.find(script, list.retakes, index) } else { none }
    retake_text(script, index + 1, list.retakes[index], lead_in)
  })

  rejections =
    list.rejections.map(rejection => rejection_text(script, rejection, list.allows_by_ear))
  joined(retakes + rejections + [summary(list)])
}
