// What the script's format and the sheet's have in common.
import unicode

// A page break, a byte order mark or the like.
fn is_unseen(c: Char) -> Bool { c == '\u{c}' or unicode.is_default_ignorable(c) }

// Joining or converting files leaves these at the start of a line, where they'd hide its number.
fn without_unseen_start(line: [u8]) -> List<u8> {
  // Nothing that can be seen is dropped.
  claim result.size <= line.size and result == line[line.size - result.size..]
  claim every dropped in 0..line.size - result.size {
    any at in 0..=dropped {
      line.decode_char(at) is some((c, size)) and is_unseen(c) and dropped < at + size
    }
  }

  var start = 0
  while line.decode_char(start) is some((c, size)) and is_unseen(c) { start += size }

  line[start..].list()
}

// Splits a file at LF, CR LF or CR. The lines stay as bytes, so that one that isn't UTF-8 doesn't
// spoil the rest.
pub fn split(file: [u8]) -> List<List<u8>> {
  claim if not file.has('\r') {
    result == file.parts('\n').map(line => without_unseen_start(line))
  }

  lines = file.replace("\r\n", "\n").replace("\r", "\n").split('\n').map(line => line.list())
  prove if not file.has('\r') { lines == file.parts('\n') }
  lines.map(line => without_unseen_start(line))
}

pub fn is_blank(line: Str) -> Bool {
  claim result == every c in line.chars { c.is_space() }

  line.chars.all(c => c.is_space())
}

// Some editors start a new line at these, and others don't.
fn may_break_line(c: Char) -> Bool { c is '\u{b}' | '\u{c}' | '\u{85}' | '\u{2028}' | '\u{2029}' }

// The space is required, so that a cue for paragraph "#12" isn't skipped without a word. Nor is
// one that its writer saw on a line of its own.
pub fn is_comment(line: Str) -> Bool {
  line == "#"
    or (line.starts_with("# ") and unicode.trim(line).chars.all(c => not may_break_line(c)))
}

// A blank line, or a comment that's one line in any editor.
pub spec fn is_skipped(line: [u8]) -> Bool {
  text = line.utf8_lossy()
  (every c in text.chars { c.is_space() })
    or text == "#"
    or (text.starts_with("# ") and every c in unicode.trim(text).chars { not may_break_line(c) })
}

pub fn parse_number(digits: Str) -> Int? { Int.of(try digits.to_u64()) }

expect split("\u{feff}a\r\nb\r\rc\nd") == ["a", "b", "", "c", "d"].map(line => line.bytes.list())
expect parse_number("007") == 7
expect ["", "-1", "+1", "1a", "9223372036854775808"].all(text => parse_number(text) is none)
