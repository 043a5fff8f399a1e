// Reads a pickup sheet, whose cues look like `12 | the words quoted | the correction`.
import unicode
import ./lines
import ./wording { Wording }

// One cue as the proofer wrote it, well formed or not. `line` is where it starts.
pub data Entry { line: Int, lines: List<Text>, is_utf8: Bool = true }

pub fn Entry.text(self) -> Text { @lines.join("\n") }

pub data Cue { line: Int, paragraph: Int, quotation: Text, correction: Text }

pub type Fault =
  | not_utf8
  | too_few_fields
  | too_many_fields
  | bad_number
  | no_quotation
  | no_correction

// Splits at each bar, apart from those written as `\|`.
fn fields(text: Str) -> List<Text> {
  claim result.size >= 1
  claim if not text.has('\\') { result.map(field => field.bytes) == text.bytes.parts('|') }

  var found = List<Text>()
  for part in text.split('|') {
    if edit found.last() is some(field) and field.ends_with("\\") {
      field.truncate(field.size - 1)
      field.add("|{part}")
    } else {
      found.push(part)
    }
  }

  found
}

fn margin(line: Str) -> Str { unicode.split_prefix_where(line, c => c.is_space()).0 }

// It takes the same margin and then more, since a tab's width is anyone's guess.
fn is_indented_past(line: Str, first: Str) -> Bool {
  margin(line).starts_with(margin(first)) and margin(line).size > margin(first).size
}

// A line continues a cue if it's indented further. The only bar that it may hold is the cue's
// second, so that a cue that was indented by accident isn't swallowed by the one above.
fn Entry.is_continued_by(self, line: Str) -> Bool {
  field_count = fields(line).size
  is_indented_past(line, @lines[0])
    and (field_count == 1 or (field_count == 2 and fields(@text()).size == 2))
}

// Whether the entry has the file's line at this index, which counts from 0.
pub spec fn Entry.has_line(self, index: Int) -> Bool { @line <= index + 1 < @line + @lines.size }

// The entry is a run of the file's lines, under the number of the first.
spec fn Entry.is_from(self, file: [List<u8>]) -> Bool {
  1 <= @line
    and 1 <= @lines.size
    and @line - 1 + @lines.size <= file.size
    and every offset, text in @lines {
      text == file[@line - 1 + offset].utf8_lossy()
        and not lines.is_skipped(file[@line - 1 + offset])
    }
    and @is_utf8 == every index in @line - 1..@line - 1 + @lines.size { is_utf8(file[index]) }
}

// Every line that isn't blank or a comment goes into an entry.
pub fn entries(file: [u8]) -> List<Entry> {
  spec all = lines.split(file)
  claim every index, line in all {
    lines.is_skipped(line) or any entry in result { entry.has_line(index) }
  }

  // No line is changed, invented, misnumbered or in two entries.
  claim every entry in result { entry.is_from(all) }
  claim every later in 0..result.size {
    every earlier in 0..later {
      result[earlier].line + result[earlier].lines.size <= result[later].line
    }
  }

  // A cue never swallows a line that could be a whole cue, or that starts no further right.
  claim every entry in result {
    every offset in 1..entry.lines.size {
      fields(entry.lines[offset]).size < 3
        and margin(entry.lines[offset]).size > margin(entry.lines[0]).size
    }
  }

  var found = List<Entry>(), is_in_entry = false
  for index, bytes in lines.split(file) {
    invariant every entry in found {
      entry.is_from(all) and entry.line + entry.lines.size <= index + 1
    }

    invariant if is_in_entry {
      found.last() is some(entry) and entry.line + entry.lines.size == index + 1
    }

    (text, is_valid) = (bytes.utf8_lossy(), bytes.utf8() is not none)
    if lines.is_blank(text) or lines.is_comment(text) {
      is_in_entry = false
    } else if is_in_entry and found[found.size - 1].is_continued_by(text) {
      edit entry = found[found.size - 1]
      entry.lines.push(text)
      entry.is_utf8 = entry.is_utf8 and is_valid
    } else {
      found.push(Entry { line: index + 1, lines: [text], is_utf8: is_valid })
      is_in_entry = true
    }
  }

  found
}

spec fn Entry.has_fault(self, fault: Fault, written: [Text]) -> Bool {
  match fault {
    :not_utf8 => not @is_utf8
    :too_few_fields => written.size < 3
    :too_many_fields => written.size > 3
    :bad_number => written.size == 3 and lines.parse_number(unicode.trim(written[0])) is none
    :no_quotation => written.size == 3 and Wording.of(unicode.trim(written[1])).bytes.is_empty()
    :no_correction => written.size == 3 and unicode.trim(written[2]).is_empty()
  }
}

pub fn Entry.parse(self) -> Cue {
  // It's refused exactly when it has a fault, and for one that it has.
  spec written = fields(@text())
  claim if fails fault { @has_fault(fault, written) }
  claim if succeeds {
    every fault: Fault { not @has_fault(fault, written) }
  }

  claim if succeeds {
    result.line == @line
      and result.paragraph == lines.parse_number(unicode.trim(written[0]))
      and result.quotation == unicode.trim(written[1])
      and result.correction == unicode.trim(written[2])
  }

  if not @is_utf8 { fail Fault.not_utf8 }

  parts = fields(@text()).map(field => Text(unicode.trim(field)))
  if parts.size > 3 { fail Fault.too_many_fields }
  [number, quotation, correction] = parts else fail Fault.too_few_fields
  paragraph = lines.parse_number(number) else fail Fault.bad_number
  if Wording.of(quotation).is_empty() { fail Fault.no_quotation }
  if correction.is_empty() { fail Fault.no_correction }

  Cue { line: @line, paragraph, quotation, correction }
}
