// Reads a pickup sheet, whose cues look like `12 | the words quoted | the correction`.
import unicode
import ./lines
import ./wording { Wording }

// One cue as the proofer wrote it, well formed or not. `line` is where it starts.
pub data Entry { line: Int, text: Text, is_utf8: Bool = true }

pub data Cue { line: Int, paragraph: Int, quotation: Text, correction: Text }

pub type Fault =
  | not_utf8
  | too_few_fields
  | too_many_fields
  | bad_number
  | no_quotation
  | no_correction

// Splits at each bar, apart from those written as `\|`.
fn fields(text: Str) -> List<Text> {
  var found = List<Text>(), field = ""
  for piece in text.split_inclusive('|') {
    if piece.strip_suffix("\\|") is some(start) {
      field.add("{start}|")
    } else if piece.strip_suffix("|") is some(start) {
      found.push(replace(edit field, "") + start)
    } else {
      field.add(piece)
    }
  }

  found + [field]
}

// An indented line continues a cue. The only bar that it may hold is the cue's second, so that a
// cue that was indented by accident isn't swallowed by the one above.
fn Entry.is_continued_by(self, line: Str) -> Bool {
  is_indented = line.chars.first() is some(c) and c.is_space()
  field_count = fields(line).size
  is_indented and (field_count == 1 or (field_count == 2 and fields(@text).size == 2))
}

// Every line that isn't blank or a comment goes into an entry.
pub fn entries(file: [u8]) -> List<Entry> {
  var found = List<Entry>(), is_in_entry = false
  for index, bytes in lines.split(file) {
    (text, is_utf8) = (bytes.utf8_lossy(), bytes.utf8() is not none)
    if lines.is_blank(text) or lines.is_comment(text) {
      is_in_entry = false
    } else if is_in_entry and found[found.size - 1].is_continued_by(text) {
      edit entry = found[found.size - 1]
      entry.text.add("\n{text}")
      entry.is_utf8 = entry.is_utf8 and is_utf8
    } else {
      found.push(Entry { line: index + 1, text, is_utf8 })
      is_in_entry = true
    }
  }

  found
}

pub fn Entry.parse(self) -> Cue {
  if not @is_utf8 { fail Fault.not_utf8 }

  parts = fields(@text).map(field => Text(unicode.trim(field)))
  if parts.size > 3 { fail Fault.too_many_fields }
  [number, quotation, correction] = parts else fail Fault.too_few_fields
  paragraph = lines.parse_number(number) else fail Fault.bad_number
  if Wording.of(quotation).is_empty() { fail Fault.no_quotation }
  if correction.is_empty() { fail Fault.no_correction }

  Cue { line: @line, paragraph, quotation, correction }
}
